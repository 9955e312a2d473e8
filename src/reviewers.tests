import calls { ExportCall }
import test_tabs { css }
import server/scenarios { Checkpoint, checkpoint, last_as_reply, wait }
import ./employees
import ./flags
import ./helpers/browsing { cells }
import ./helpers/companies { danas_payroll, sample_company, sample_review }
import ./helpers/directory { edit_employee, employee_id, sales_rep }
import ./helpers/reviewing { deciding, flag_for, mail_to, starting }
import ./main { play }
import ./people { address_of, invited }
import ./reviews

with scenarios

fn handing_to(account_id: Str) -> ExportCall<()> {
  Server.reviewers.hand_over(1, danas_payroll, Seen.of("Omar Farouk"), account_id)
}

test "a flag that's handed over moves from one manager to the other" with test_tabs {
  play(() => {
    (admin, (omar, omar_id), (grace, _)) = (sample_review(), invited("omar"), invited("grace"))
    expect not omar.open_tab("/queue/1/3").is_visible("Ask someone else")
    tab = admin.open_tab("/queue/1/3")
    tab.click("Ask someone else")
    tab.type("New reviewer", "grace (grace@example.com)")
    tab.press("enter")
    expect tab.has_text(css("hgroup"), "Asked: Grace Liu")
    expect admin.send(handing_to(omar_id)) fails e and e.code == "changed_elsewhere"
    expect omar.send(deciding(danas_payroll, :keep)) fails e and e.kind is :not_found
    grace.send(deciding(danas_payroll, :keep))
  })
}

test "only an administrator hands a flag over, and never their own or to its subject" {
  play(() => {
    (admin, (dana, dana_id), (sam, sam_id)) =
      (sample_review(), invited("dana", :admin), invited("sam", :security))
    expect sam.send(handing_to(sam_id)) fails e and e.kind is :forbidden
    expect dana.send(handing_to(sam_id)) fails e
      and e.message.starts_with("This is your own access")
    expect admin.send(handing_to(dana_id)) fails e
      and e.message == "dana can't review their own access."
  })
}

test "editing an address can't leave a waiting flag with its own subject" {
  play(() => {
    // Dana's account has an address that the directory doesn't know yet.
    (admin, (dana, dana_id), (_, grace_id)) = (sample_review(), invited("dw"), invited("grace"))
    admin.send(handing_to(dana_id))
    id = employee_id(admin, "Dana Whitfield")
    expect edit_employee(admin, id, it => it.email = address_of("dw")) fails e
      and e.message
        == "That address has been asked to review this person's access. Hand those flags over first."

    handing_on = Server.reviewers.hand_over(1, danas_payroll, Seen.of("dw"), grace_id)
    admin.send(each(handing_on, deciding(danas_payroll, :keep), Server.reviews.close(1)))
    edit_employee(admin, id, it => it.email = address_of("dw"))
    expect dana.send(Server.flags.list(1)).all(flag => flag.status is not :waiting)
  })
}

test "someone who is given a manager's former address doesn't get their flags" {
  play(() => {
    admin = sample_review()
    edit_employee(admin, employee_id(admin, "Omar Farouk"), it => it.email = address_of("farouk"))
    _ = admin.send(Server.employees.add(sales_rep("Omar")))
    (newcomer, _) = invited("omar")
    expect newcomer.send(deciding(danas_payroll, :keep)) fails e and e.kind is :not_found
    expect newcomer.send(Server.flags.list(1)).is_empty()
  })
}

test "a closed review names the manager who was asked, whoever has their address now" {
  play(() => {
    admin = sample_review()
    admin.send(Server.reviews.close(1))
    edit_employee(admin, employee_id(admin, "Omar Farouk"), it => it.email = address_of("farouk"))
    edit_employee(admin, employee_id(admin, "Dana Whitfield"), it => it.email = address_of("omar"))
    expect flag_for(admin, danas_payroll).asked == "Omar Farouk"
  })
}

test "a flag isn't handed to someone who is disabled, or once it's decided" {
  play(() => {
    (admin, (_, grace_id), (_, maya_id)) = (sample_review(), invited("grace"), invited("maya"))
    admin.send(Server.people.set_disabled(grace_id, true))
    expect admin.send(handing_to(grace_id)) fails e and e.message.starts_with("They can't sign in")
    admin.send(deciding(danas_payroll, :keep))
    expect admin.send(handing_to(maya_id)) fails e
      and e.message.starts_with("Admin has already kept")
  })
}

test "a new review is mailed to those who are asked about something, and so is a hand-over" {
  play(() => {
    (admin, _, (_, dana_id)) = (sample_company(), invited("omar"), invited("dana"))
    since = checkpoint()
    _ = admin.send(starting("Spring review"))
    expect mail_to("omar", since) == "Please keep or withdraw 3 permissions by 2027-03-15."
    expect mail_to("admin", since) == "Please keep or withdraw 1 permission by 2027-03-15."
    expect mail_to("dana", since) is none
    admin.send(Server.reviewers.hand_over(1, 11, Seen.of("Omar Farouk"), dana_id))
    expect mail_to("dana", since) == "Please keep or withdraw 1 permission by 2027-03-15."
  })
}

test "the mail names no employee or system, and isn't sent to a disabled account" {
  play(() => {
    (admin, _, (_, maya_id)) = (sample_company(), invited("grace"), invited("maya"))
    admin.send(Server.people.set_disabled(maya_id, true))
    since = checkpoint()
    _ = admin.send(starting("Spring review"))
    expect mail_to("maya", since) is none
    expect last_as_reply(since.outgoing_calls("MAIL grace@example.com")).body
      == "Please keep or withdraw 1 permission by 2027-03-15.\n\nhttps://app.example\n"
  })
}

test "an administrator sees who is behind, and reminds or invites them" with test_tabs {
  play(() => {
    (admin, (omar, _)) = (sample_review(), invited("omar"))
    omar.send(deciding(11, :keep))
    admin.send(deciding(5, :withdraw))
    tab = admin.open_tab("/reviews/1")
    tab.click("Reviewers")
    expect tab.texts(css("tbody .two-lines > div"))[..3]
      == ["Henrik Olsen", "Maya Okafor", "Omar Farouk"]
    expect tab.texts(css("tbody .review-progress"))[..3]
      == ["1 of 5 decided", "0 of 3 decided", "1 of 3 decided"]
    expect cells(tab, 3) == ["4", "3", "2", "1", "1", "1"]

    since = checkpoint()
    tab.click("Remind Omar Farouk")
    tab.click("Invite Maya Okafor")
    expect tab.is_visible("Invite Maya Okafor again") and mail_to("maya", since) is not none
    expect mail_to("omar", since) == "Please keep or withdraw 2 permissions by 2027-03-15."
  })
}

test "an administrator isn't prompted to invite a leaver, or an address that has been corrected"
    with test_tabs {
  play(() => {
    admin = sample_review()
    admin.send(Server.employees.set_left(employee_id(admin, "Maya Okafor"), true))
    admin.send(Server.people.invite("Omar", address_of("omar"), :manager))
    edit_employee(admin, employee_id(admin, "Omar Farouk"), it => it.email = address_of("farouk"))
    tab = admin.open_tab("/reviews/1")
    tab.click("Reviewers")
    expect cells(tab, 4)[..3] == [
      "Invite",
      "Has left, so hand their flags over",
      "Address out of date, so hand their flags over",
    ]
  })
}

test "an outsider whose invitation was canceled isn't offered another" {
  play(() => {
    admin = sample_review()
    admin.send(Server.people.invite("Auditor", address_of("auditor"), :manager))
    id = people.id_of(admin, "auditor")
    admin.send(handing_to(id))
    expect admin.send(Server.reviewers.list(1))[2].standing is :invited
    admin.send(Server.people.withdraw(id))
    expect admin.send(Server.reviewers.list(1))[2].standing is :outdated
  })
}
