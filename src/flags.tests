import calls { ExportCall }
import tasks
import test_tabs { BrowserTab, css }
import server/scenarios { TestClient, anonymous, kill, start, wait }
import ./account { signed_in }
import ./employees
import ./helpers/browsing { decide_in, download }
import ./helpers/companies { danas_payroll, sales_team, sample_company, sample_review, team_file }
import ./helpers/directory { edit_employee, employee_id, headings_without_manager, import_file }
import ./helpers/reviewing { day, deciding, flag_for, march, review_again, starting }
import ./main { play }
import ./people { address_of, invited, invited_at }
import ./queue
import ./removals
import ./reviewers
import ./reviews
import ./roles

with scenarios

test "the sample's flags are those that were worked out by hand, rarest first" {
  play(() => {
    found = sample_review().send(Server.flags.list(1))
    expect found.map(
      it => "{it.name}, {it.system}, {it.holders}/{it.peers} {it.scope.name}, {it.asked}"
    )
      == [
        "Alex Morgan, Okta Admin, 0/46 company, Sam Rivera",
        "Jonas Weber, Salesforce, 0/11 job, Maya Okafor",
        "Dana Whitfield, ADP Payroll, 0/8 job, Omar Farouk",
        "Leo Moreau, Stripe Refunds, 0/6 job, Grace Liu",
        "Farid Azizi, GitHub, 0/5 department, Henrik Olsen",
        "Irene Castillo, ADP Payroll, 0/5 department, Henrik Olsen",
        "Kira Nielsen, Greenhouse, 1/46 company, Henrik Olsen",
        "Luca Bianchi, Greenhouse, 1/46 company, Henrik Olsen",
        "Priya Raman, AWS Production, 1/11 job, Maya Okafor",
        "Tomás Herrera, AWS Production, 1/11 job, Maya Okafor",
        "Quinn Murphy, Zendesk, 1/8 job, Omar Farouk",
        "Rosa Alvarez, Zendesk, 1/8 job, Omar Farouk",
        "Esther Boateng, Bank Portal, 1/5 department, Henrik Olsen",
        "Henrik Olsen, Bank Portal, 1/5 department, Security team",
      ]
  })
}

test "a withdrawal changes the directory and the next review, but not this one's counts" {
  play(() => {
    (admin, (omar, _)) = (sample_review(), invited("omar"))
    omar.send(deciding(11, :withdraw))
    omar.send(deciding(12, :keep))
    quinn = admin.send(Server.employees.one(employee_id(admin, "Quinn Murphy")))
    expect quinn.details.systems == ["DocuSign", "Email", "Salesforce", "Slack"]
    expect flag_for(omar, 12).holders == 1

    next = omar.send(Server.flags.list(review_again(admin, "Summer review")))
    expect next.map(it => "{it.name} {it.holders}") == ["Dana Whitfield 0", "Rosa Alvarez 0"]
  })
}

test "nobody decides their own flag, whatever their role, even after their address is edited" {
  play(() => {
    (admin, role) = (sample_review(), each(roles.Role.manager, :security, :admin))
    (dana, _) = invited("dana", role)
    expect dana.send(deciding(danas_payroll, :keep)) fails e
      and (role is :manager
        or e.message == "This is your own access, so someone else has to review it.")
    edit_employee(admin, employee_id(admin, "Dana Whitfield"), it => it.email = address_of("dw"))
    expect dana.send(deciding(danas_payroll, :keep)) fails e and e.kind is :forbidden | :not_found
    expect flag_for(admin, danas_payroll).status is :waiting
  })
}

test "after several edits of their address, nobody acts on their own flag under any of them" {
  play(() => {
    (admin, (_, grace_id)) = (sample_review(), invited("grace"))
    (dana, _) = invited(each("dana", "dw", "whitfield", "dana.w"), :admin)
    for name in ["dw", "whitfield", "dw", "dana.w"] {
      edit_employee(admin, employee_id(admin, "Dana Whitfield"), it => it.email = address_of(name))
    }

    // An import replaces her whole row.
    import_file(admin, headings_without_manager + "Dana,dana.w@example.com,Sales,Rep,")
    handing = Server.reviewers.hand_over(1, danas_payroll, calls.Seen.of("Omar Farouk"), grace_id)
    for call in [deciding(danas_payroll, :keep), handing] {
      expect dana.send(call) fails e and e.message.starts_with("This is your own access")
    }

    admin.send(deciding(danas_payroll, :withdraw))
    expect dana.send(Server.removals.confirm(1, danas_payroll)) fails e
      and e.message.starts_with("This is your own access")
    dana.send(deciding(1, :keep))
  })
}

test "a tag on an address doesn't let an administrator act on her own flag" {
  play(() => {
    (in_directory, in_account) = each(("ann", "ann+2"), ("ann+hr", "ann"))
    (admin, (mia, mia_id)) = (sales_team(file: team_file(ann: in_directory)), invited("mia"))
    (ann, ann_id) = invited_at(in_account, "Mia", :admin)
    _ = admin.send(starting("Spring"))

    asked = calls.Seen.of(Text("Mia"))
    for call in [deciding(1, :keep), Server.reviewers.hand_over(1, 1, asked, mia_id)] {
      expect ann.send(call) fails e and e.message.starts_with("This is your own access")
    }

    expect admin.send(Server.reviewers.hand_over(1, 1, asked, ann_id)) fails e
      and e.message == "Mia can't review their own access."
    expect ann.send(Server.queue.mine()).waiting.is_empty()

    mia.send(deciding(1, :withdraw))
    expect ann.send(Server.removals.confirm(1, 1)) fails e
      and e.message.starts_with("This is your own access")
  })
}

test "an address that differs by more than a tag is someone else's" {
  play(() => {
    _ = sales_team().send(starting("Spring"))
    (other, _) = invited(each("ann2@example.com", "ann+2@example.org"), :security)
    other.send(deciding(1, :keep))
    expect flag_for(other, 1).status is :kept
  })
}

test "a flag goes to the security team if the manager's address is the employee's with a tag" {
  play(() => {
    admin = sales_team(file: team_file(mia: "ann+boss"))
    _ = admin.send(starting("Spring"))
    expect admin.send(Server.employees.list()).size == 8
    expect flag_for(admin, 1).asked == "Security team"
  })
}

test "a manager can't see or decide a flag that another was asked about, and nor can a visitor" {
  play(() => {
    (_, (grace, _)) = (sample_review(), invited("grace"))
    expect grace.send(Server.flags.list(1)).map(it => it.name) == ["Leo Moreau"]
    expect grace.send(deciding(each(danas_payroll, 99), :keep)) fails e and e.kind is :not_found
    expect anonymous().send(Server.flags.list(1)) fails e and e.kind is :signed_out
    expect anonymous().send(deciding(danas_payroll, :keep)) fails e and e.kind is :signed_out
  })
}

test "of three reviewers who decide at once, the first stands and the others are told" {
  play(() => {
    (admin, names) = (sample_review(), ["Admin", "omar", "sam"])
    reviewers = [copy admin, invited("omar").0, invited("sam", :security).0]
    verdicts = [Verdict.keep, :withdraw, :keep]
    replies = simulate(
      only: [],
      () => tasks.map_index(3, i => reviewers[i].post_call(deciding(danas_payroll, verdicts[i]))),
    )
    first = replies.find_where(reply => reply.status() == 200) else panic("nobody succeeded")
    expect replies.count(reply => reply.contains("{names[first]} has already")) == 2
    expect flag_for(admin, danas_payroll).decided_by == names[first]
    dana = admin.send(Server.employees.one(employee_id(admin, "Dana Whitfield")))
    expect dana.details.systems.has("ADP Payroll") == (verdicts[first] is :keep)
  })
}

test "a decision is saved once and lasts, even if the server crashes or its disk fails" {
  set_time_limit(5m)
  play(() => {
    admin = sample_review()
    same_call = admin.with_header("idempotency-key", "first-decision")
    _ = simulate(() => same_call.post_call(deciding(danas_payroll, :withdraw)))
    same_call.send(deciding(danas_payroll, :withdraw))
    kill()
    start([])
    expect admin.send(deciding(danas_payroll, :keep)) fails e
      and e.message == "Admin has already withdrawn this, and the first decision stands."
  })
}

test "a flag can be decided after the due date, but not once its review is closed" {
  play(() => {
    admin = sample_company()
    _ = admin.send(Server.reviews.start("Rushed review", march(1), comparison.Policy {}))
    wait(48h)
    admin.send(deciding(1, :keep))
    admin.send(Server.reviews.close(1))
    expect admin.send(deciding(2, :keep)) fails e
      and e.message == "The review was closed before anyone decided this."
    expect flag_for(admin, 1).status is :kept and flag_for(admin, 2).status is :lapsed
  })
}

test "a reason with no visible letter or digit is refused, and the flag still waits" {
  play(() => {
    admin = sales_team()
    _ = admin.send(starting("Spring"))
    reason = each("\u{200b}", "\u{3164}", ".", "👍")
    body = `{"review":1,"number":1,"verdict":"keep","reason":"` + reason + `"}`
    expect admin.post("/_calls/flags/decide", body)
      .contains("A reason needs a visible letter or digit.")
    expect flag_for(admin, 1).status is :waiting
  })
}

test "a reason in any script is saved as given" {
  play(() => {
    admin = sales_team()
    _ = admin.send(starting("Spring"))
    reason = each("4711", "必要", "OK.", " \u{200b}٣ ")
    admin.send(deciding(1, :keep, reason: reason))
    expect flag_for(admin, 1).reason == reason
  })
}

test "a keep may have a date that's 1 to 365 days after today in UTC" {
  play(() => {
    admin = sales_team()
    _ = admin.send(starting("Spring"))
    wait(each(0s, 14h + 55m))  // It's still March 1, at 09:00 or 23:55.
    for refused in ["2027-02-28", "2027-03-01", "2028-03-01", "9999-12-31"] {
      expect admin.send(deciding(1, :keep, through: refused)) fails e
        and e.message == "Choose a date from 1 to 365 days after today, which is 2027-03-01 in UTC."
    }

    expect flag_for(admin, 1).status is :waiting
    through = each("2027-03-02", "2028-02-29")
    admin.send(deciding(1, :keep, through: through))
    expect flag_for(admin, 1).status is :kept
      and flag_for(admin, 1).approved_through == day(through)
  })
}

test "a withdrawal with a date is refused, and takes nothing away" {
  play(() => {
    admin = sales_team()
    _ = admin.send(starting("Spring"))
    for through in ["2027-03-01", "2027-09-30"] {
      expect admin.send(deciding(1, :withdraw, reason: "No", through: through)) fails e
        and e.message == "Only a keep can have a date. Clear it to withdraw."
    }

    expect flag_for(admin, 1).status is :waiting and admin.send(Server.flags.one(1, 1)).news is none
  })
}

test "an earlier decision is shown only for the same system, and to those who could see it" {
  play(() => {
    (admin, (grace, _)) = (sample_review(), invited("grace"))
    admin.send(deciding(danas_payroll, :keep))
    admin.send(Server.reviews.close(1))
    grace_id = employee_id(admin, "Grace Liu")
    edit_employee(admin, employee_id(admin, "Dana Whitfield"), dana => {
      dana.manager_id = grace_id
      dana.systems = ["ADP Payroll", "Vault"]
    })

    _ = admin.send(starting("Summer review"))
    (payroll, vault) = (Server.flags.one(2, 3), Server.flags.one(2, 4))
    expect admin.send(payroll).earlier?.status == :kept and grace.send(payroll).earlier is none
    expect admin.send(vault).flag.system == "Vault" and admin.send(vault).earlier is none
  })
}

test "a flag says if its employee has left, and can still be decided" {
  play(() => {
    (admin, (omar, _)) = (sample_review(), invited("omar"))
    expect omar.send(Server.flags.one(1, danas_payroll)).news is none
    admin.send(Server.employees.set_left(employee_id(admin, "Dana Whitfield"), true))
    expect omar.send(Server.flags.one(1, danas_payroll)).news
      == "Dana Whitfield has left the company since this review started."
    omar.send(deciding(danas_payroll, :withdraw))
  })
}

test "a settled flag no longer says what has become of its employee" {
  play(() => {
    (admin, (omar, _)) = (sample_review(), invited("omar"))
    admin.send(each(deciding(danas_payroll, :keep), Server.reviews.close(1)))
    admin.send(Server.employees.set_left(employee_id(admin, "Dana Whitfield"), true))
    expect omar.send(Server.flags.one(1, danas_payroll)).news is none
  })
}

// ## Through the page

test "a flag shows how many peers were compared, how many hold it, and why the group widened"
    with test_tabs {
  play(() => {
    tab = sample_review().open_tab("/reviews/1/flags/9")
    expect tab.is_visible("1 of 11 peers holds AWS Production")
    expect tab.count(css(".dot")) == 11 and tab.count(css(".dot.holder")) == 1
    expect tab.texts(css(".groups dd"))
      == ["1 of 11", "Compared", "7 of 18", "For context", "7 of 46", "For context"]

    tab.visit("/reviews/1/flags/6")
    expect tab.is_visible("0 of 5 peers hold ADP Payroll")
    expect tab.texts(css(".groups dd"))
      == ["Nobody else", "Too small", "0 of 5", "Compared", "1 of 46", "For context"]
    expect tab.has_text(
      css(".explanation"),
      "needs 5 peers, so this one was widened to all of Finance",
    )
  })
}

test "a decision needs a reason, and is shown again in the next review" with test_tabs {
  play(() => {
    admin = sample_review()
    tab = invited("omar").0.open_tab("/reviews/1/flags/3")
    decide_in(tab, "Yes, keep it", " ")
    expect tab.is_visible("Give a reason, in up to 1,000 characters.")
    blank = `{"review":1,"number":3,"verdict":"keep","reason":" "}`
    expect admin.post("/_calls/flags/decide", blank).contains("Give a reason")
    decide_in(tab, "Yes, keep it", "\u{3164}")
    expect tab.is_visible("A reason needs a visible letter or digit.")
    tab.type("Reason", " ")
    tab.click("Part of their duties")
    tab.click("Save decision")
    expect tab.is_visible("Kept") and not tab.is_visible("Save decision")

    tab.visit("/reviews/{review_again(admin, "Summer review")}/flags/3")
    expect tab.is_visible("Earlier, in Spring review") and tab.is_visible("Part of their duties.")
    expect tab.is_visible("Save decision")
  })
}

test "a keep's date is empty at first, is refused with the cause, and is shown with the decision"
    with test_tabs {
  play(() => {
    _ = sales_team().send(starting("Spring"))
    tab = invited("mia").0.open_tab("/reviews/1/flags/1")
    expect tab.value("Don't ask again through") == ""
    decide_in(tab, "No, withdraw it", "On call", through: "2028-03-01")
    expect tab.texts(css(".field-error")) == ["Only a keep can have a date. Clear it to withdraw."]
    decide_in(tab, "Yes, keep it", "On call")
    expect tab.has_text(css(".field-error"), "from 1 to 365 days after today")
    tab.type("Don't ask again through", "2027-09-30")
    tab.click("Save decision")
    expect tab.is_visible("Kept") and tab.is_visible("Approved through Sep 30, 2027")

    tab.visit("/reviews/1")
    expect tab.is_visible("Through Sep 30, 2027")
    expect download(tab).column("Approved through") == ["2027-09-30"]
  })
}

test "a decision gives its account's address, so a namesake can't pass for the manager"
    with test_tabs {
  play(() => {
    admin = sales_team()
    _ = admin.send(starting("Spring"))
    invited_at("x@example.org", "Mia", :security).0.send(deciding(1, :keep))
    tab = admin.open_tab("/reviews/1/flags/1")
    expect tab.has_text(css(".saved-decision"), "by Mia (x@example.org), ")

    tab.visit("/reviews/1")
    expect download(tab).under(["Decided by", "Decider's address"]) == [["Mia", "x@example.org"]]
  })
}

// The next review then asks that manager about Dana's payroll, even if it has been withdrawn.
fn put_dana_under(admin: TestClient, manager: Str) {
  manager_id = employee_id(admin, manager)
  edit_employee(admin, employee_id(admin, "Dana Whitfield"), dana => {
    dana.manager_id = manager_id
    dana.systems = ["ADP Payroll"]
  })
}

// If Grace withdrew it in Summer, Omar mustn't take his keep in Spring for the latest decision.
test "an earlier decision names its review, whatever has happened since" with test_tabs {
  play(() => {
    admin = sample_review()
    admin.send(deciding(danas_payroll, :keep, reason: "Spring"))
    (manager, verdict) =
      (each("Omar Farouk", "Grace Liu"), each(none, some(Verdict.keep), some(:withdraw)))
    put_dana_under(admin, manager)
    _ = review_again(admin, "Summer review")
    if verdict is some(given) {
      admin.send(deciding(danas_payroll, given, reason: "Summer", review: 2))
    }

    put_dana_under(admin, "Omar Farouk")
    _ = review_again(admin, "Fall review")

    season = if manager == "Omar Farouk" and verdict is not none { "Summer" } else { "Spring" }
    tab = invited("omar").0.open_tab("/reviews/3/flags/3")
    expect tab.texts(css(".saved-decision h2")) == ["Earlier, in {season} review"]
    expect tab.texts(css("blockquote")) == [season]
  })
}

test "a reviewer who is overtaken sees the decision that stands" with test_tabs {
  play(() => {
    admin = sample_review()
    tab = invited("omar").0.open_tab("/reviews/1/flags/3")
    tab.set_network(:late_request(2s))
    decide_in(tab, "Yes, keep it", "She runs commissions.")
    admin.send(deciding(danas_payroll, :withdraw, reason: "She left Finance."))
    wait(15s)
    expect tab.has_text(
      css("body"),
      "Admin has already withdrawn this, and the first decision stands.",
    )
    expect tab.is_visible("Withdrawn") and tab.is_visible("She left Finance.")
    expect tab.is_visible("She runs commissions.") and tab.is_visible("Discard")
  })
}

test "a flag says if it's your own, or if the directory has moved on" with test_tabs {
  play(() => {
    admin = sample_review()
    edit_employee(admin, employee_id(admin, "Dana Whitfield"), it => it.systems = [])
    tab = invited("alex", :admin).0.open_tab("/reviews/1/flags/1")
    expect tab.is_visible("This is your own access, so someone else has to review it.")
    expect not tab.is_visible("Save decision")
    tab.visit("/reviews/1/flags/3")
    expect tab.is_visible("The directory no longer lists ADP Payroll for Dana Whitfield.")
  })
}

test "a large group is drawn as a bar, filled by the share who hold the permission" with test_tabs {
  play(() => {
    var file = headings_without_manager
    for number in 1..=81 {
      file.add("Rep,rep{number}@example.com,Sales,Rep,{if number <= 9 { "Vault" } else { "" }}\n")
    }

    admin = signed_in("admin")
    import_file(admin, file)
    tab = admin.open_tab("/reviews/{admin.send(starting("Spring review"))}/flags/1")
    expect tab.is_visible("8 of 80 peers hold Vault")
    expect tab.attribute(css(".bar > span"), "style")?.contains("width: 10%") == true
  })
}
