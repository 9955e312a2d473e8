import calls { ExportCall }
import test_tabs { css }
import server/scenarios
import ./flags { danas_payroll, deciding }
import ./main { play }
import ./people { invited }
import ./reviews { sample_review }

with scenarios

fn handing_to(account_id: Str) -> ExportCall<()> {
  Server.reviewers.hand_over(1, danas_payroll, Seen.of("Omar Farouk"), account_id)
}

test "a flag that's handed over moves from one manager to the other" with test_tabs {
  play(() => {
    (admin, (omar, omar_id), (grace, _)) = (sample_review(), invited("omar"), invited("grace"))
    expect not omar.open_tab("/queue/1/3").is_visible("Ask someone else")
    tab = admin.open_tab("/queue/1/3")
    tab.click("Ask someone else")
    tab.type("New reviewer", "grace (grace@example.com)")
    tab.press("enter")
    expect tab.has_text(css("hgroup"), "Asked: Grace Liu")
    expect admin.send(handing_to(omar_id)) fails e and e.code == "changed_elsewhere"
    expect omar.send(deciding(danas_payroll, :keep)) fails e and e.kind is :not_found
    grace.send(deciding(danas_payroll, :keep))
  })
}

test "only an administrator hands a flag over, and never their own or to its subject" {
  play(() => {
    (admin, (dana, dana_id), (sam, sam_id)) =
      (sample_review(), invited("dana", :admin), invited("sam", :security))
    expect sam.send(handing_to(sam_id)) fails e and e.kind is :forbidden
    expect dana.send(handing_to(sam_id)) fails e
      and e.message.starts_with("This is your own access")
    expect admin.send(handing_to(dana_id)) fails e
      and e.message == "dana can't review their own access."
  })
}

test "a flag isn't handed to someone who is disabled, or once it's decided" {
  play(() => {
    (admin, (_, grace_id), (_, maya_id)) = (sample_review(), invited("grace"), invited("maya"))
    admin.send(Server.people.set_disabled(grace_id, true))
    expect admin.send(handing_to(grace_id)) fails e and e.message.starts_with("They can't sign in")
    admin.send(deciding(danas_payroll, :keep))
    expect admin.send(handing_to(maya_id)) fails e
      and e.message.starts_with("Admin has already kept")
  })
}
