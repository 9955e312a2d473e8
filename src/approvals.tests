import calls { ExportCall, Seen }
import tasks
import test_tabs { BrowserTab, css }
import server/scenarios { TestClient, anonymous, checkpoint, kill, start, wait }
import ../share/comparison { Policy }
import ./account { signed_in }
import ./employees
import ./flags { Status }
import ./helpers/browsing { bar_parts, decide_in, download, names }
import ./helpers/companies { department_file, sales_team, sample_review, spring, team_file }
import ./helpers/directory { edit_employee, employee_id, headings_without_manager, import_file }
import ./helpers/reviewing {
  day, deciding, ending, flag_for, in_force, mail_to, review_again, starting,
}
import ./main { play }
import ./people { address_of, invited }
import ./queue
import ./records { Name }
import ./removals
import ./reviewers
import ./reviews

with scenarios

// In Spring, which is then closed, Mia keeps Ann's Vault through September 30. Returns the
// administrator and Mia.
fn approved_team() -> (TestClient, TestClient) {
  (admin, (mia, _)) = (sales_team(), invited("mia"))
  _ = admin.send(starting("Spring"))
  mia.send(deciding(1, :keep, reason: "On call", through: "2027-09-30"))
  admin.send(Server.reviews.close(1))
  (admin, mia)
}

const mias_approval = "Ann, Vault, 2027-09-30, mia"

// Stops the server until that moment, and returns the administrator, who has signed in again.
fn skip_to(moment: Str) -> TestClient {
  kill()
  wait((time.parse(moment) else panic("that isn't a time")) - Clock.now())
  start([])
  signed_in("admin")
}

// Starts a review, and returns the status of its first flag, which is on Ann's Vault.
fn next_status(admin: TestClient, name: Name) -> Status {
  status_in(admin, admin.send(Server.reviews.start(name, day("2028-12-31"), Policy {})))
}

fn status_in(reader: TestClient, review: Int) -> Status {
  flag = reader.send(Server.flags.one(review, 1)).flag
  expect flag.name == "Ann" and flag.system.lower_ascii() == "vault"
  flag.status
}

fn import_ann(admin: TestClient, job_and_systems: Str) {
  import_file(admin, headings_without_manager + "Ann,ann@example.com,{job_and_systems}")
}

type Detour = title | department | imported_title | system | imported_system | leaving | left_out

// Changes Ann in the directory, and then changes her back.
fn take_detour(admin: TestClient, detour: Detour) {
  id = employee_id(admin, "Ann")
  match detour {
    :title => edit_employee(admin, id, it => it.title = "Lead")
    :department => edit_employee(admin, id, it => it.department = "IT")
    :imported_title => import_ann(admin, "Sales,Lead,Mail;Vault")
    :system => edit_employee(admin, id, it => it.systems = ["Mail"])
    :imported_system => import_ann(admin, "Sales,Rep,Mail")
    :leaving => admin.send(Server.employees.set_left(id, true))
    :left_out => {
      var file = headings_without_manager
      for other in admin.send(Server.employees.list()).filter(it => it.id != id) {
        file.add("{other.name},{other.email},Sales,Rep,Mail\n")
      }

      import_file(admin, file, is_everyone: true)
    }
  }

  import_ann(admin, "Sales,Rep,Mail;Vault")
}

type HarmlessEdit = respelled | new_address | new_manager | other_systems | mia_leaves

fn make_edit(admin: TestClient, harmless: HarmlessEdit) {
  (id, other_id) = (employee_id(admin, "Ann"), employee_id(admin, "Rep 1"))
  match harmless {
    :respelled => import_ann(admin, " sales,REP,Mail;vault")
    :new_address => edit_employee(admin, id, it => it.email = address_of("annie"))
    :new_manager => edit_employee(admin, id, it => it.manager_id = other_id)
    :other_systems => import_ann(admin, "Sales,Rep,Vault")
    :mia_leaves => admin.send(Server.employees.set_left(employee_id(admin, "Mia"), true))
  }
}

test "an approval is in force through its last day in UTC" {
  play(() => {
    _ = approved_team()
    admin = skip_to("2027-09-30T23:59:00Z")
    expect in_force(admin) == [mias_approval]
    wait(1m)
    expect in_force(admin).is_empty()
  })
}

test "an approval ends for good if its employee leaves, changes job or loses the system" {
  play(() => {
    (admin, _) = approved_team()
    take_detour(admin, each(Detour.all))
    expect in_force(admin).is_empty()
    expect flag_for(admin, 1).approved_through == day("2027-09-30")
    expect next_status(admin, "Summer") is :waiting
  })
}

test "no other edit ends an approval" {
  play(() => {
    (admin, _) = approved_team()
    make_edit(admin, each(HarmlessEdit.all))
    expect in_force(admin) == [mias_approval] and next_status(admin, "Summer") is :carried
  })
}

test "an approval stays in force if its employee is given its decider's address" {
  play(() => {
    (admin, (sam, _)) = (sales_team(), invited("sam", :security))
    _ = admin.send(starting("Spring"))
    sam.send(deciding(1, :keep, through: "2027-09-30"))
    edit_employee(admin, employee_id(admin, "Ann"), it => it.email = address_of("sam"))
    expect in_force(admin) == ["Ann, Vault, 2027-09-30, sam"]
  })
}

test "an approval ends at once if the directory has already moved on, but not if it has moved back" {
  play(() => {
    (admin, (mia, _), is_back) = (sales_team(), invited("mia"), each(false, true))
    _ = admin.send(starting("Spring"))
    import_ann(admin, each("Sales,Lead,Mail;Vault", "Sales,Rep,Mail"))
    if is_back { import_ann(admin, "Sales,Rep,Mail;Vault") }
    mia.send(deciding(1, :keep, through: "2027-09-30"))
    import_ann(admin, "Sales,Rep,Mail;Vault")
    expect flag_for(admin, 1).approved_through == day("2027-09-30")
    expect in_force(admin).size == if is_back { 1 } else { 0 }
    admin.send(Server.reviews.close(1))
    expect next_status(admin, "Summer") == if is_back { :carried } else { :waiting }
  })
}

test "a later decision ends the approval of that system, and of no other" {
  play(() => {
    admin = sales_team(file: team_file(vault: "Vault;Zoom"))
    _ = admin.send(starting("Spring"))
    admin.send(deciding(1, :keep, through: "2027-09-30"))
    admin.send(deciding(2, :keep, reason: "Webinars", through: "2027-10-31"))
    _ = review_again(admin, "Summer", file: team_file(vault: "VAULT;Zoom"))
    admin.send(deciding(1, each(:keep, :withdraw), review: 2))
    expect in_force(admin) == ["Ann, Zoom, 2027-10-31, Admin"]
  })
}

test "Approvals is refused to a manager and a visitor" with test_tabs {
  play(() => {
    (_, mia) = approved_team()
    expect mia.send(Server.approvals.list()) fails e
      and e.kind is :forbidden
      and e.message == "Approvals are for security reviewers and administrators."
    expect anonymous().send(Server.approvals.list()) fails e and e.kind is :signed_out
    expect not mia.open_tab("/").is_visible("Approvals")
  })
}

test "Approvals lists those in force, soonest date first and then by name" with test_tabs {
  play(() => {
    (admin, (omar, _)) = (sample_review(), invited("omar"))
    tab = invited("sam", :security).0.open_tab("/reviews")
    tab.click("Approvals")
    expect tab.is_visible("No approval is in force.")

    admin.send(deciding(4, :keep))
    for (number, through) in [(1, "2028-01-31"), (2, "2027-09-30"), (5, "2027-09-30")] {
      admin.send(deciding(number, :keep, reason: "On call", through: through))
    }

    omar.send(deciding(12, :keep, reason: "Escalations", through: "2027-04-01"))
    tab.reload()
    expect names(tab) == ["Rosa Alvarez", "Farid Azizi", "Jonas Weber", "Alex Morgan"]
    for text in ["Zendesk", "Apr 1, 2027", "Escalations", "omar (omar@example.com)"] {
      expect tab.has_text(css("tbody tr:first-child"), text)
    }
  })
}

// ## Carrying over

test "after a keep with no date, the next review's flag waits" {
  play(() => {
    admin = sales_team()
    _ = admin.send(starting("Spring"))
    admin.send(deciding(1, :keep))
    admin.send(Server.reviews.close(1))
    expect next_status(admin, "Summer") is :waiting
  })
}

// Bo reports to Mia, and gains Vault.
fn add_bo(admin: TestClient) {
  mia_id = employee_id(admin, "Mia")
  edit_employee(admin, employee_id(admin, "Rep 1"), bo => {
    (bo.name, bo.manager_id) = ("Bo", mia_id)
    bo.systems = ["Mail", "Vault"]
  })
}

test "a carried flag is found as usual, but is in no queue or mail, and isn't handed over" {
  play(() => {
    ((admin, mia), (_, sam_id)) = (approved_team(), invited("sam", :security))
    add_bo(admin)
    coming = admin.send(Server.reviews.forecast(Policy {}))
    expect coming.scopes.size == 2 and coming.carried == 1

    since = checkpoint()
    _ = admin.send(starting("Summer"))
    expect mia.send(Server.flags.list(2))
        .map(it => "{it.number} {it.name} {it.holders}/{it.peers} {it.asked} {it.status.name}")
      == ["1 Ann 1/7 Mia carried", "2 Bo 1/7 Mia waiting"]
    for reviewer in [copy mia, copy admin] {
      expect reviewer.send(Server.queue.mine()).waiting.map(it => it.name) == ["Bo"]
    }

    expect mail_to("mia", since) == "Please keep or withdraw 1 permission by 2027-03-15."
    expect not admin.send(Server.flags.one(2, 1)).may_hand_over
    expect admin.send(Server.reviewers.hand_over(2, 1, Seen.of("Mia"), sam_id)) fails e
      and e.message == "A flag that's carried over can't be handed over."
  })
}

test "a review on an approval's last day carries it over for good, and the next one doesn't" {
  play(() => {
    _ = approved_team()
    (admin, since) = (skip_to("2027-09-30T23:59:00Z"), checkpoint())
    expect next_status(admin, "Summer") is :carried
    wait(2m)
    expect mail_to("mia", since) is none and mail_to("admin", since) is none
    expect status_in(admin, 2) is :carried and in_force(admin).is_empty()
    admin.send(Server.reviews.close(2))
    expect next_status(admin, "Autumn") is :waiting and status_in(admin, 2) is :carried
  })
}

test "a change to the directory leaves the open review's flag carried over" {
  play(() => {
    (admin, _) = approved_team()
    _ = admin.send(starting("Summer"))
    take_detour(admin, :title)
    expect status_in(admin, 2) is :carried and in_force(admin).is_empty()
  })
}

test "carrying over isn't a decision, so each review carries the original" {
  play(() => {
    (admin, _) = approved_team()
    admin.send(Server.reviews.close(admin.send(starting("Summer"))))
    expect admin.send(deciding(1, :keep, through: "2027-12-31", review: 2)) fails e
      and e.message == "The review has been closed, so this stays carried over."
    autumn = admin.send(Server.flags.one(admin.send(starting("Autumn")), 1))
    expect autumn.flag.carried_from == "Spring" and autumn.earlier_review_name == "Spring"
    expect autumn.flag.approved_through == day("2027-09-30") and in_force(admin) == [mias_approval]
  })
}

test "a carried flag blocks the same edits of an address as a waiting one" {
  play(() => {
    (admin, _) = approved_team()
    (_, id) = (admin.send(starting("Summer")), employee_id(admin, "Ann"))
    expect edit_employee(admin, id, it => it.email = address_of("mia+2")) fails e
      and e.message.ends_with("has to be decided first, or its review closed.")
    admin.send(each(deciding(1, :keep, reason: "Fine", review: 2), Server.reviews.close(2)))
    edit_employee(admin, id, it => it.email = address_of("mia+2"))
  })
}

// Ann now reports to Noa, and Summer is open. Returns the administrator and Noa.
fn under_noa() -> (TestClient, TestClient) {
  (admin, _) = approved_team()
  noa_id = employee_id(admin, "Rep 2")
  edit_employee(admin, noa_id, noa => (noa.name, noa.email) = ("Noa", address_of("noa")))
  edit_employee(admin, employee_id(admin, "Ann"), it => it.manager_id = noa_id)
  _ = admin.send(starting("Summer"))
  (admin, invited("noa").0)
}

test "deciding a carried flag with no date ends its approval" {
  play(() => {
    ((admin, noa), verdict) = (under_noa(), each(records.Verdict.keep, :withdraw))
    noa.send(deciding(1, verdict, review: 2))
    decided = admin.send(Server.flags.one(2, 1)).flag
    expect decided.decided_by == "noa" and decided.approved_through is none
    expect decided.carried_from is none and admin.send(Server.reviews.one(2)).carried == 0
    to_do = admin.send(Server.removals.list()).count(it => it.kept_in is none)
    expect (to_do, decided.status) == if verdict is :keep { (0, :kept) } else { (1, :withdrawn) }
    expect in_force(admin).is_empty()

    admin.send(Server.reviews.close(2))
    import_ann(admin, "Sales,Rep,Mail;Vault")
    expect next_status(admin, "Autumn") is :waiting
  })
}

test "a new approval of a carried flag replaces the old, even if its date is sooner" {
  play(() => {
    ((admin, noa), through) = (under_noa(), each("2027-12-31", "2027-03-02"))
    noa.send(deciding(1, :keep, through: through, review: 2))
    expect in_force(admin) == ["Ann, Vault, {through}, noa"]
    admin.send(Server.reviews.close(2))
    expect next_status(admin, "Autumn") is :carried
    expect admin.send(Server.flags.one(3, 1)).flag.carried_from == "Summer"
    expect in_force(skip_to("2027-03-03T00:00:00Z")).size
      == if through == "2027-12-31" { 1 } else { 0 }
  })
}

const outcome_headings: [Str] = [
  "Status", "Decided by", "Decider's address", "Decided at", "Reason", "Approved through",
  "Carried from", "Employee's address",
]

test "the forecast, the totals and the download count a carried flag apart" with test_tabs {
  play(() => {
    (admin, _) = approved_team()
    add_bo(admin)
    wait(1h)
    tab = admin.open_tab("/reviews/new")
    expect tab.has_text(css("output"), "2 of 10 permissions")
    expect tab.has_text(css("output"), "1 of them would be carried over")
    tab.click("Start the review")
    expect tab.texts(css("tbody .badge")) == ["Carried over", "Waiting"]
    expect tab.is_visible("0 of 1 decided")
    tab.click("Reviewers")
    expect tab.texts(css("tbody td"))[1..4] == ["0 of 1 decided", "1", "1"]

    tab.click("Close the review")
    expect tab.has_text(css("dialog"), "1 flag will be recorded as not decided.")
    tab.click("Close it")
    expect tab.texts(css(".stats dt"))
      == ["Flagged", "Kept", "Withdrawn", "Carried over", "Not decided"]
    expect tab.texts(css(".stats dd")) == ["2", "0", "0", "1", "1"]

    in_spring = flag_for(admin, 1).decided_at else panic("it was kept")
    tab.visit("/reviews/2")
    rows = download(tab).under(outcome_headings)
    expect rows[0] == [
      "Carried over",
      "mia",
      "mia@example.com",
      "{in_spring}",
      "On call",
      "2027-09-30",
      "Spring",
      "ann@example.com",
    ]
    expect rows[1] == ["Not decided", "", "", "", "", "", "", "rep1@example.com"]
  })
}

test "the progress bar leaves out carried flags, unless they're all that there is" with test_tabs {
  play(() => {
    (admin, mia) = approved_team()
    _ = admin.send(starting("Summer"))
    tab = mia.open_tab("/reviews/2")
    expect tab.is_visible("All carried over")
    expect bar_parts(tab) == ["carried 1", "kept 0", "withdrawn 0", "empty 0"]

    admin.send(Server.reviews.close(2))
    add_bo(admin)
    tab.visit("/reviews/{admin.send(starting("Autumn"))}")
    expect tab.is_visible("0 of 1 decided")
    expect bar_parts(tab) == ["kept 0", "withdrawn 0", "empty 1"]
  })
}

test "a carried flag's page gives its approval, and takes a decision" with test_tabs {
  play(() => {
    (admin, mia) = approved_team()
    _ = admin.send(starting("Summer"))
    tab = mia.open_tab("/")
    expect tab.is_visible("Nothing is waiting for you") and tab.is_visible("All carried over")
    tab.visit("/reviews/2/flags/1")
    expect tab.texts(css(".saved-decision h2")) == ["Approved in Spring"]
    expect tab.has_text(css(".saved-decision"), "by mia (mia@example.com), Mar 1, 2027")
    expect tab.is_visible("Carried over") and tab.is_visible("Approved through Sep 30, 2027")
    expect tab.texts(css("blockquote")) == ["On call"]
      and tab.value("Don't ask again through") == ""
    decide_in(tab, "No, withdraw it", "Off the rota")
    expect tab.texts(css(".saved-decision h2")) == ["Earlier, in Spring", "Decision"]
  })
}

test "an earlier decision's date is what it was originally approved through" with test_tabs {
  play(() => {
    (admin, mia) = approved_team()
    _ = admin.send(starting("Summer"))
    admin.send(ending())
    tab = mia.open_tab("/reviews/2/flags/1")
    expect tab.texts(css(".saved-decision p")) == ["Originally approved through Sep 30, 2027"]
    decide_in(tab, "Yes, keep it", "On call", through: "2027-12-31")
    expect tab.texts(css(".saved-decision p"))
      == ["Originally approved through Sep 30, 2027", "Approved through Dec 31, 2027"]
  })
}

test "a manager who may not see the original flag is sent only its date" with test_tabs {
  play(() => {
    (_, noa) = under_noa()
    for reply in [noa.post_call(Server.flags.one(2, 1)), noa.post_call(Server.flags.list(2))] {
      expect reply.contains("2027-09-30")
      for secret in ["mia", "Mia", "On call", "Spring", "2027-03-01"] {
        expect not reply.contains(secret)
      }
    }

    tab = noa.open_tab("/reviews/2/flags/1")
    expect tab.is_visible("Carried over") and tab.is_visible("Approved through Sep 30, 2027")
    tab.visit("/reviews/2")
    expect download(tab).under(outcome_headings)[0]
      == ["Carried over", "", "", "", "", "2027-09-30", "", "ann@example.com"]
  })
}

test "a manager sees her own earlier keep, and only the date of another's approval since"
    with test_tabs {
  play(() => {
    ((admin, mia), (ned, ned_id)) = (spring(), invited("ned"))
    mia.send(deciding(2, :keep, reason: "On call"))
    _ = review_again(admin, "Summer", file: department_file())
    admin.send(Server.reviewers.hand_over(2, 2, Seen.of("Mia"), ned_id))
    ned.send(deciding(2, :keep, reason: "Audit", through: "2027-09-30", review: 2))
    _ = review_again(admin, "Autumn", file: department_file())

    parts = css(".saved-decision :is(h2, .badge, p, blockquote)")
    hers = mia.open_tab("/reviews/3/flags/2")
    expect hers.texts(parts) == [
      "Earlier, in Spring", "Kept", "On call",
      "Approved earlier", "Carried over", "Approved through Sep 30, 2027",
    ]
    expect not hers.received_text().contains("Audit")

    tab = admin.open_tab("/reviews/3/flags/2")
    expect tab.texts(parts)
      == ["Approved in Summer", "Carried over", "Approved through Sep 30, 2027", "Audit"]
    expect tab.has_text(css(".saved-decision"), "by ned (ned@example.com)")
  })
}

test "a review that asks about everything carries nothing over, and ends no approval"
    with test_tabs {
  play(() => {
    (admin, mia) = approved_team()
    tab = admin.open_tab("/reviews/new")
    expect tab.has_text(css("output"), "1 of them would be carried over")
    tab.click("Ask about everything")
    expect tab.has_text(css("output"), "0 of them would be carried over")
    tab.click("Start the review")
    expect tab.is_visible("Asks about everything") and status_in(admin, 2) is :waiting
    expect mia.send(Server.queue.mine()).waiting.size == 1 and in_force(admin) == [mias_approval]

    admin.send(Server.reviews.close(2))
    expect status_in(admin, 2) is :lapsed
    tab.visit("/reviews/new")
    tab.click("Start the review")
    expect admin.send(Server.flags.one(3, 1)).flag.carried_from == "Spring"
    expect not tab.is_visible("Asks about everything")
  })
}

// ## Ending one by hand

test "nobody ends or replaces their own approval, and a manager ends none" with test_tabs {
  play(() => {
    ((admin, mia), (ann, _)) = (approved_team(), invited("ann+2", :admin))
    _ = admin.send(starting("Summer"))
    expect mia.send(ending()) fails e and e.kind is :forbidden
    for call in [ending(), deciding(1, :keep, through: "2027-12-31", review: 2)] {
      expect ann.send(call) fails e and e.message.starts_with("This is your own access")
    }

    tab = ann.open_tab("/approvals")
    expect tab.is_visible("Your own access") and not tab.is_visible("End now")
    expect in_force(admin) == [mias_approval] and status_in(admin, 2) is :carried
  })
}

test "ending an approval takes a reason, and its carried flag starts waiting" with test_tabs {
  play(() => {
    ((admin, mia), (sam, _)) = (approved_team(), invited("sam", :security))
    _ = admin.send(starting("Summer"))
    wait(1h)
    expect sam.post("/_calls/approvals/end", `{"review":1,"number":1,"reason":"."}`)
      .contains("A reason needs a visible letter or digit.")
    (tab, since) = (sam.open_tab("/approvals"), checkpoint())
    tab.click("End the approval of Vault for Ann")
    tab.type("Reason", ".")
    tab.click("End the approval")
    expect tab.is_visible("A reason needs a visible letter or digit.")
    tab.type("Reason", "Rota changed")
    tab.click("End the approval")
    expect tab.has_text(css("tbody"), "Rota changed") and not tab.is_visible("End now")
    expect tab.has_text(css("tbody"), "sam (sam@example.com), Mar 1, 2027, 10:0")

    expect mia.send(Server.queue.mine()).waiting.map(it => it.name) == ["Ann"]
    expect mail_to("mia", since) == "Please keep or withdraw 1 permission by 2027-03-15."
    expect admin.send(Server.flags.one(2, 1)).flag.approved_through is none
    expect admin.send(ending()) fails e and e.message == "sam has already ended that approval."
    original = flag_for(mia, 1)
    expect original.status is :kept and original.approved_through == day("2027-09-30")
  })
}

test "ending an approval changes no closed review, and the next one asks" {
  play(() => {
    (admin, _) = approved_team()
    admin.send(Server.reviews.close(admin.send(starting("Summer"))))
    admin.send(ending())
    expect next_status(admin, "Autumn") is :waiting and status_in(admin, 2) is :carried
  })
}

test "ending an approval mails just those whom its flag is asked of" {
  play(() => {
    ((admin, _), _, _) = (approved_team(), invited("sam", :security), invited("ann", :admin))
    add_bo(admin)
    has_manager = each(true, false)
    if not has_manager {
      edit_employee(admin, employee_id(admin, "Ann"), it => it.manager_id = none)
    }

    edit_employee(admin, employee_id(admin, "Bo"), it => it.manager_id = none)
    _ = admin.send(starting("Summer"))  // Bo's flag waits for the security team.
    wait(1m)
    since = checkpoint()
    admin.send(ending())
    expect ["mia", "sam", "admin", "ann"].map(name => mail_to(name, since) is not none)
      == [has_manager, not has_manager, not has_manager, false]
  })
}

test "only an approval that's in force can be ended" {
  play(() => {
    (admin, _) = approved_team()
    _ = admin.send(starting("Summer"))
    var ender = copy admin
    match each("expired", "outdated", "replaced") {
      "expired" => ender = skip_to("2027-10-01T00:00:00Z")
      "outdated" => take_detour(admin, :title)
      else => admin.send(deciding(1, :keep, review: 2))
    }

    for call in [ending(), Server.approvals.end(2, 1, "Rota changed")] {
      expect ender.send(call) fails e and e.message == "That approval isn't in force."
    }

    expect ender.send(Server.approvals.list()).is_empty() and status_in(ender, 2) is not :waiting
  })
}

test "those ended by hand are listed last, even after their date" {
  play(() => {
    admin = sample_review()
    for (number, through) in [(1, "2027-04-01"), (2, "2027-09-30"), (3, "2027-03-15")] {
      admin.send(deciding(number, :keep, reason: "On call", through: through))
    }

    for number in [1, 3] { admin.send(ending(number: number)) }
    admin.send(Server.employees.set_left(employee_id(admin, "Alex Morgan"), true))
    expect skip_to("2027-05-01T00:00:00Z")
        .send(Server.approvals.list())
        .map(it => "{it.name} {it.ended_by}")
      == ["Jonas Weber ", "Dana Whitfield Admin", "Alex Morgan Admin"]
  })
}

test "of two who end an approval while a review starts, one succeeds, and the flag waits" {
  play(() => {
    ((admin, _), (sam, _)) = (approved_team(), invited("sam", :security))
    replies = simulate(only: [], () => tasks.map_index(3, i => match i {
      0 => admin.post_call(starting("Summer"))
      1 => admin.post_call(ending())
      else => sam.post_call(ending())
    }))

    expect replies.count(it => it.status() == 200) == 2
    expect replies.any(it => it.contains("has already ended")) and status_in(admin, 2) is :waiting
  })
}
