import calls { ExportCall, Seen }
import tasks
import test_tabs { BrowserTab, css }
import server/scenarios { TestClient, becomes_true, kill, start, wait }
import ./employees
import ./flags
import ./helpers/browsing { bar_parts, decide_in, download }
import ./helpers/companies { department_file, spring, spring_of }
import ./helpers/directory { edit_employee, employee_id, headings }
import ./helpers/reviewing { deciding, ending, in_force, review_again, starting }
import ./main { play }
import ./people { address_of, invited }
import ./queue
import ./records { Name, Verdict }
import ./removals
import ./reviewers
import ./reviews

with scenarios

// Mia has 600 Reps, and flags 1 to 102 are on the Vault of P001 to P102.
fn large_spring() -> (TestClient, TestClient) {
  var file = headings + "Mia,mia@example.com,Sales,Lead,,Mail\n"
  for number in 1..=600 {
    (name, vault) = ("P{number.zero_pad(3)}", if number <= 102 { "Vault" } else { "" })
    file.add("{name},p{number}@example.com,Sales,Rep,mia@example.com,Mail;{vault}\n")
  }

  spring_of(file)
}

fn names_on(reader: TestClient, number: Int) -> List<Text> {
  reader.send(Server.flags.one(1, number)).alike.map(it => it.name)
}

fn hand_to_ned(admin: TestClient, number: Int) -> TestClient {
  (ned, ned_id) = invited("ned")
  admin.send(Server.reviewers.hand_over(1, number, Seen.of("Mia"), ned_id))
  ned
}

// ## The list

test "a flag lists the others with its job and system, however those are spelled" {
  play(() => {
    (_, mia) = spring()
    expect mia.send(Server.flags.list(1)).map(it => "{it.name} {it.system} {it.holders}/{it.peers}")
      == ["Bo Wiki 0/15", "Ann Vault 2/15", "Bo Vault 2/15", "Cy vault 2/15", "Di Vault 3/17"]
    expect [1, 2, 3, 4, 5].map(number => names_on(mia, number).join(" "))
      == ["", "Bo Cy", "Ann Cy", "Ann Bo", ""]
  })
}

test "the same title in another department is another job" {
  play(() => {
    (admin, _) = spring(more_rows: "Abe,abe@example.com,IT,Rep,mia@example.com,Mail;Wiki\n")
    wikis = admin.send(Server.flags.list(1)).filter(it => it.system == "Wiki")
    expect wikis.size == 2 and wikis.all(it => names_on(admin, it.number).is_empty())
  })
}

test "only a waiting flag has a list, or is in one" {
  play(() => {
    (admin, mia) = spring()
    mia.send(deciding(3, each(:keep, :withdraw)))
    expect names_on(mia, 2) == ["Cy"] and names_on(mia, 3).is_empty()
    admin.send(Server.reviews.close(1))
    expect names_on(mia, 2).is_empty()
  })
}

test "nobody is offered their own access, or a flag that they may not see" {
  play(() => {
    (admin, mia) = spring()
    (bo, _) = invited(each("bo", "bo+2"), :admin)
    expect names_on(bo, 2) == ["Cy"] and names_on(bo, 3).is_empty()
    ned = hand_to_ned(admin, 4)
    expect names_on(mia, 2) == ["Bo"] and names_on(ned, 4).is_empty()
    expect names_on(admin, 2) == ["Bo", "Cy"]
  })
}

test "a line says what its own flag's page does of its employee" {
  play(() => {
    (admin, mia) = spring()
    admin.send(Server.employees.set_left(employee_id(admin, "Bo"), true))
    edit_employee(admin, employee_id(admin, "Cy"), it => it.systems = ["Mail"])
    expect mia.send(Server.flags.one(1, 2)).alike.map(it => it.news else "") == [
      "Bo has left the company since this review started.",
      "The directory no longer lists vault for Cy.",
    ]
  })
}

test "a list has the first 100 that the reviewer could decide" {
  play(() => {
    (admin, mia) = large_spring()
    expect names_on(mia, 1) == List.filled_by(100, i => "P{(i + 2).zero_pad(3)}")
    expect names_on(mia, 102) == List.filled_by(100, i => "P{(i + 1).zero_pad(3)}")
    if each(true, false) { mia.send(deciding(2, :keep)) } else { _ = hand_to_ned(admin, 2) }
    expect names_on(mia, 1) == List.filled_by(100, i => "P{(i + 3).zero_pad(3)}")
  })
}

// ## Saving

fn waiting(reviewer: TestClient) -> List<Int> {
  reviewer.send(Server.queue.mine()).waiting.map(it => it.number)
}

fn vault_holders(admin: TestClient) -> List<Text> {
  admin.send(Server.employees.list())
    .filter(it => it.systems.has("Vault") or it.systems.has("vault"))
    .map(it => it.name)
}

// Returns all that the administrator is shown of the decisions and their effects, but for the time.
// Removals is in order of time, so that's sorted here.
fn effects(admin: TestClient) -> List<Text> {
  admin.send(Server.flags.list(1)).map(it => Text("{it.status.name} {it.decided_by} {it.reason}"))
    + admin.send(Server.removals.list()).map(it => Text("remove {it.name}")).sorted()
    + vault_holders(admin)
    + in_force(admin)
}

test "decisions that are saved together have the effects of those that are saved one by one" {
  (verdict, through) =
    each<(Verdict, Str?)>((:keep, none), (:keep, "2027-09-30"), (:withdraw, none))
  (leaver, ticked) = (each("Ann", "Bo", "Di"), each<List<Int>>([3, 4], [4, 3], [4]))
  var outcomes = List<List<Text>>()
  for is_together in [true, false] {
    play(() => {
      (admin, mia) = spring()
      admin.send(Server.employees.set_left(employee_id(admin, leaver), true))
      if is_together {
        mia.send(deciding(2, verdict, reason: "OK", through: through, ticked: ticked))
      } else {
        for number in [2] + ticked {
          mia.send(deciding(number, verdict, reason: "OK", through: through))
        }
      }

      outcomes.push(effects(admin))
    })
  }

  expect outcomes[0] == outcomes[1]
}

test "a save is refused whole if any ticked flag couldn't have been listed" {
  play(() => {
    (admin, mia) = spring()
    before = effects(admin)
    refusals: List<(Int, Text)> = [
      (1, "because of the tick for Bo. That flag has another job or system."),
      (5, "because of the tick for Di. That flag has another job or system."),
      (2, "because of the tick for Ann. That flag was given twice."),
      (3, "because of the tick for Bo. That flag was given twice."),
      (99, "since a ticked flag isn't one that's asked of you."),
    ]

    for (number, cause) in refusals {
      expect mia.send(deciding(2, :withdraw, ticked: [3, number])) fails e
        and e.message == "Nothing was saved, {cause}"
    }

    expect effects(admin) == before
  })
}

test "a tick doesn't let anyone decide their own access, or another manager's flag" {
  play(() => {
    (admin, mia) = spring()
    (cy, _) = invited(each("cy", "cy+2"), :admin)
    expect cy.send(deciding(2, :keep, ticked: [3, 4])) fails e
      and e.message.ends_with("Cy. This is your own access, so someone else has to review it.")
    expect cy.send(deciding(4, :keep, ticked: [2, 3])) fails e
      and e.message.starts_with("This is your own access")
    _ = hand_to_ned(admin, 4)
    expect mia.send(deciding(2, :keep, ticked: [3, 4])) fails e
      and e.message == "Nothing was saved, since a ticked flag isn't one that's asked of you."
    expect waiting(admin) == [1, 2, 3, 4, 5]
  })
}

test "a carried flag has no list, is in none, and can only be decided alone" {
  play(() => {
    (admin, mia) = spring()
    mia.send(deciding(2, :keep, through: "2027-09-30"))
    _ = review_again(admin, "Summer")
    expect [2, 3].map(number => mia.send(Server.flags.one(2, number)).alike.map(it => it.number))
      == [[], [4]]
    for call in [
      deciding(2, :keep, through: "2027-09-30", ticked: [3], review: 2),
      deciding(3, :keep, through: "2027-09-30", ticked: [4, 2], review: 2),
    ] {
      expect mia.send(call) fails e and e.message.ends_with("has to be decided alone.")
    }

    expect waiting(mia) == [1, 3, 4, 5]
    admin.send(ending(number: 2))
    mia.send(deciding(3, :keep, through: "2027-09-30", ticked: [4, 2], review: 2))
    expect waiting(mia) == [1, 5]
  })
}

test "one answer covers at most 100 other flags" {
  play(() => {
    (_, mia) = large_spring()
    expect mia.send(deciding(1, :keep, ticked: List.filled_by(101, i => i + 2))) fails e
      and e.message == "One answer can cover at most 100 other flags."
    mia.send(deciding(1, :keep, ticked: List.filled_by(100, i => i + 3)))
    expect waiting(mia) == [2]
  })
}

test "of two saves at once that share a flag, one decides all of its own and the other none" {
  play(() => {
    (admin, mia) = spring()
    replies = simulate(only: [], () => tasks.map_index(2, i => match i {
      0 => mia.post_call(deciding(2, :keep, ticked: [3]))
      else => admin.post_call(deciding(4, :withdraw, ticked: [3]))
    }))

    expect replies.count(it => it.status() == 200) == 1
    if replies[0].status() == 200 {
      expect replies[1].contains("the tick for Bo. mia has already kept this")
      expect waiting(mia) == [1, 4, 5] and vault_holders(admin) == ["Ann", "Bo", "Cy", "Di"]
    } else {
      expect replies[0].contains("the tick for Bo. Admin has already withdrawn this")
      expect waiting(mia) == [1, 2, 5] and vault_holders(admin) == ["Ann", "Di"]
    }
  })
}

test "a save is all or none, even if the server crashes or its disk fails" {
  set_time_limit(5m)
  play(() => {
    (admin, mia) = spring()
    reply = simulate(() => mia.post_call(deciding(2, :withdraw, ticked: [3, 4])))
    kill()
    start([])
    outcome = (waiting(mia), vault_holders(admin))
    expect outcome == ([1, 5], ["Di"])
      or (reply.end != :status(200) and outcome == ([1, 2, 3, 4, 5], ["Ann", "Bo", "Cy", "Di"]))
  })
}

// ## Through the page

fn lines(tab: BrowserTab) -> List<Text> { tab.texts(css(".alike li label")) }

fn names_in(tab: BrowserTab) -> List<Text> { lines(tab).map(it => Text(it.cut(' ').0)) }

fn box_of(name: Str) -> Text { "{name} ({address_of(name)})" }

test "nothing is ticked at first, and a save then decides only the open flag" with test_tabs {
  play(() => {
    (_, mia) = spring()
    tab = mia.open_tab("/queue/1/4")
    expect tab.is_visible("Same answer for") and names_in(tab) == ["Ann", "Bo"]
    for number in [1, 5] {
      tab.visit("/queue/1/{number}")
      expect not tab.is_visible("Same answer for") and not tab.is_visible("Tick all")
    }

    tab.visit("/queue/1/2")
    expect names_in(tab) == ["Bo", "Cy"]
      and not tab.is_checked(box_of("Bo"))
      and not tab.is_checked(box_of("Cy"))
    decide_in(tab, "Yes, keep it", "On call")
    expect waiting(mia) == [1, 3, 4, 5] and tab.is_visible("Saved your decision on Ann.")
  })
}

test "ticking all gives each flag an approval of its own, and the queue moves past them"
    with test_tabs {
  play(() => {
    (admin, mia) = spring()
    tab = mia.open_tab("/queue/1/2")
    tab.click("Tick all")
    decide_in(tab, "Yes, keep it", "On call", through: "2027-09-30", button: "Save 3 decisions")
    expect tab.address() == "/queue/1/5" and tab.texts(css("aside strong")) == ["Bo", "Di"]
    expect waiting(mia) == [1, 5] and tab.is_visible("Saved your decisions on Ann and 2 others.")

    tab.visit("/reviews/1")
    sheet = download(tab)
    expect sheet.column("Status") == ["Waiting", "Kept", "Kept", "Kept", "Waiting"]
    expect sheet.under(["Decided by", "Decider's address", "Reason", "Approved through"])[1..4]
      .all(row => row == ["mia", "mia@example.com", "On call", "2027-09-30"])
    expect Set.of(sheet.column("Decided at")[1..4]).size == 1

    expect in_force(admin).size == 3
    admin.send(ending(number: 3))
    expect in_force(admin) == ["Ann, Vault, 2027-09-30, mia", "Cy, vault, 2027-09-30, mia"]
  })
}

test "a withdrawal takes the system from just those who were ticked" with test_tabs {
  play(() => {
    (admin, mia) = spring()
    tab = mia.open_tab("/queue/1/2")
    tab.click(box_of("Cy"))
    decide_in(tab, "No, withdraw it", "Off the rota", button: "Save 2 decisions")
    expect vault_holders(admin) == ["Bo", "Di"]
    expect admin.send(Server.removals.list()).map(it => (it.name, it.removed_at, it.kept_in))
      == [("Ann", none, none), ("Cy", none, none)]
    expect tab.address() == "/queue/1/3" and tab.is_visible("2 of 15 peers hold Vault")
    expect not tab.is_visible("Same answer for") and tab.is_visible("Save decision")
  })
}

test "a refusal gives the cause, and leaves what was typed and ticked" with test_tabs {
  play(() => {
    (_, mia) = spring()
    tab = mia.open_tab("/queue/1/2")
    for name in ["Bo", "Cy"] { tab.click(box_of(name)) }
    (choice, reason, cause) = each(
      ("Yes, keep it", ".", "A reason needs a visible letter or digit."),
      ("No, withdraw it", "Off the rota", "Only a keep can have a date. Clear it to withdraw."),
    )

    decide_in(tab, choice, reason, through: "2027-09-30", button: "Save 3 decisions")
    expect tab.texts(css(".field-error")) == [cause] and waiting(mia) == [1, 2, 3, 4, 5]
    expect tab.value("Reason") == reason and tab.value("Don't ask again through") == "2027-09-30"
    expect tab.is_checked(choice) and tab.is_checked(box_of("Bo")) and tab.is_checked(box_of("Cy"))
  })
}

test "those who have left or changed job are listed and kept, but get no approval" with test_tabs {
  play(() => {
    (admin, mia) = spring()
    admin.send(Server.employees.set_left(employee_id(admin, "Bo"), true))
    edit_employee(admin, employee_id(admin, "Cy"), it => it.title = "Lead")
    tab = mia.open_tab("/reviews/1/flags/2")
    expect names_in(tab) == ["Bo", "Cy"]
    expect tab.texts(css(".alike small")) == ["Bo has left the company since this review started."]
    tab.click("Tick all")
    decide_in(tab, "Yes, keep it", "On call", through: "2027-09-30", button: "Save 3 decisions")
    expect mia.send(Server.flags.list(1)).filter(it => it.status is :kept).size == 3
    expect tab.is_visible("Kept") and in_force(admin) == ["Ann, Vault, 2027-09-30, mia"]
  })
}

test "a carried flag is left out of the list and the bar, and its approval can end" with test_tabs {
  play(() => {
    (admin, mia) = spring()
    mia.send(deciding(2, :keep, through: "2027-09-30"))
    admin.send(Server.reviews.close(1))
    wait(24h)
    _ = admin.send(starting("Summer"))
    tab = mia.open_tab("/reviews/2/flags/2")
    expect tab.is_visible("Save decision") and not tab.is_visible("Same answer for")
    tab.visit("/")
    expect tab.is_visible("0 of 4 decided")
      and bar_parts(tab) == ["kept 0", "withdrawn 0", "empty 4"]

    tab.visit("/queue/2/3")
    expect names_in(tab) == ["Cy"]
    tab.click(box_of("Cy"))
    decide_in(tab, "Yes, keep it", "On call", button: "Save 2 decisions")
    tab.visit("/")
    expect tab.is_visible("2 of 4 decided")
      and bar_parts(tab) == ["kept 2", "withdrawn 0", "empty 2"]

    admin.send(ending(number: 2))
    tab.visit("/queue/2/2")
    expect tab.texts(css(".saved-decision h2")) == ["Earlier, in Spring"]
    expect tab.is_visible("Originally approved through Sep 30, 2027")
  })
}

test "ticking all of a full list saves 101 decisions" with test_tabs {
  play(() => {
    (_, mia) = large_spring()
    tab = mia.open_tab("/queue/1/1")
    expect names_in(tab) == List.filled_by(100, i => "P{(i + 2).zero_pad(3)}")
    tab.click("Tick all")
    decide_in(tab, "Yes, keep it", "On call", button: "Save 101 decisions")
    expect waiting(mia) == [102] and tab.address() == "/queue/1/102"
  })
}

test "a tick can be taken back, and doesn't follow the reviewer to another flag" with test_tabs {
  play(() => {
    tab = spring().1.open_tab("/queue/1/2")
    for label in [Text("Tick all"), box_of("Bo")] { tab.click(label) }
    expect tab.is_visible("Save 2 decisions") and not tab.is_checked("Tick all")
    for label in ["Tick all", "Tick all"] { tab.click(label) }
    expect tab.is_visible("Save decision") and not tab.is_checked(box_of("Cy"))

    tab.click(box_of("Cy"))
    tab.type("Reason", "On call")
    tab.click("Next flag")
    expect names_in(tab) == ["Ann", "Cy"] and not tab.is_checked(box_of("Cy"))
    tab.click("Previous flag")
    tab.click(box_of("Bo"))
    tab.reload()
    expect tab.value("Reason") == "On call" and tab.is_visible("Save decision")
    expect not tab.is_checked(box_of("Bo")) and not tab.is_checked(box_of("Cy"))
  })
}

test "a flag that joins the list after all were ticked isn't ticked, or decided" with test_tabs {
  play(() => {
    (admin, mia) = large_spring()
    tab = mia.open_tab("/queue/1/1")
    tab.click("Tick all")
    admin.send(deciding(2, :keep))
    expect becomes_true(15s, () => names_in(tab).has("P102"))
    decide_in(tab, "No, withdraw it", "Off the rota", button: "Save 100 decisions")
    expect waiting(mia) == [102] and vault_holders(admin) == ["P002", "P102"]
  })
}

test "a reviewer who is overtaken on a ticked flag is told, and can save the rest" with test_tabs {
  play(() => {
    (admin, mia) = spring()
    tab = mia.open_tab("/queue/1/2")
    tab.click("Tick all")
    tab.set_network(:late_request(2s))
    decide_in(tab, "Yes, keep it", "On call", button: "Save 3 decisions")
    is_decided = each(true, false)
    if is_decided { admin.send(deciding(3, :withdraw)) } else { _ = hand_to_ned(admin, 3) }
    wait(15s)
    tab.set_network(:ok)
    expect tab.has_text(
      css("form"),
      if is_decided {
        "the tick for Bo. Admin has already withdrawn"
      } else {
        "a ticked flag isn't"
      },
    )

    expect waiting(mia) == [1, 2, 4, 5] and tab.value("Reason") == "On call"
    tab.click("Save 2 decisions")
    expect waiting(mia) == [1, 5]
  })
}

test "a save whose reply is lost is made once, and the queue still moves past its flags"
    with test_tabs {
  set_time_limit(5m)
  play(() => {
    (_, mia) = spring()
    tab = mia.open_tab("/queue/1/2")
    tab.click("Tick all")
    tab.set_network(each(:lost_request(1), :lost_reply(1), :repeat(5s)))
    decide_in(tab, "Yes, keep it", "On call", button: "Save 3 decisions")
    wait(45s)
    expect tab.address() == "/queue/1/5" and not tab.has_text(css("body"), "already")
    expect waiting(mia) == [1, 5]
  })
}

// ## Namesakes

const second_bo = "Bo,bo2@example.com,Sales,Rep,mia@example.com,Mail;Vault\n"

test "a manager can tell which of two namesakes she's withdrawing" with test_tabs {
  play(() => {
    (admin, mia) = spring(more_rows: second_bo)
    tab = mia.open_tab("/queue/1/2")
    expect tab.is_visible("3 of 16 peers hold Vault")
    expect lines(tab) == ["Bo (bo@example.com)", "Bo (bo2@example.com)", "Cy (cy@example.com)"]
    tab.click("Bo (bo2@example.com)")
    decide_in(tab, "No, withdraw it", "Off the rota", button: "Save 2 decisions")
    expect admin.send(Server.removals.list()).map(it => it.email)
      == ["ann@example.com", "bo2@example.com"]

    id = employee_id(admin, "bo2@example.com")
    for name in ["bo2", "robert"] {
      edit_employee(admin, id, it => it.email = address_of(name))
      tab.visit("/reviews/1/flags/4")
      expect tab.has_text(css(".subject"), "Rep, Sales · {name}@example.com · ")
      tab.visit("/reviews/1")
      expect download(tab).column("Employee's address")[3] == "{name}@example.com"
    }
  })
}

// Flags 1 to 3 are on the Vault of three Reps called Bo, in both reviews. In Spring they're
// approved, kept and never decided, and so in Summer they're carried over, waiting and waiting.
test "whatever a flag's status, its page, line and row give its employee's address as it is now"
    with test_tabs {
  play(() => {
    var file = headings + "Mia,mia@example.com,Sales,Lead,,\n"
    for number in 1..=12 {
      file.add(
        "Bo,bo{number}@example.com,Sales,Rep,mia@example.com,{if number <= 3 { "Vault" } else { "" }}\n"
      )
    }

    (admin, mia) = spring_of(file)
    mia.send(deciding(1, :keep, through: "2027-09-30"))
    mia.send(deciding(2, :keep))
    _ = review_again(admin, "Summer")

    // Each takes an address that another had when they were flagged.
    for (was, now) in [("bo3", "bo0"), ("bo2", "bo3"), ("bo1", "bo2")] {
      edit_employee(
        admin,
        employee_id(admin, "{was}@example.com"),
        it => it.email = address_of(now),
      )
    }

    admin.send(Server.employees.set_left(employee_id(admin, "bo0@example.com"), each(false, true)))
    addresses: List<Text> = ["bo2@example.com", "bo3@example.com", "bo0@example.com"]
    tab = (if each(true, false) { mia } else { admin }).open_tab("/")
    for review in [1, 2] {
      tab.visit("/reviews/{review}")
      expect download(tab).column("Employee's address") == addresses
      for position, address in addresses {
        tab.visit("/reviews/{review}/flags/{position + 1}")
        expect tab.has_text(css(".subject"), " {address} ")
      }
    }

    expect lines(tab) == ["Bo (bo3@example.com)"]
  })
}

// ## Earlier decisions

// Returns what each line says under its tick box.
fn notes(tab: BrowserTab, count: Int) -> List<Text> {
  List.filled_by(count, i => tab.texts(css(".alike li:nth-child({i + 1}) small")).join(" "))
}

test "a line warns of an earlier withdrawal, and gives an earlier keep" with test_tabs {
  play(() => {
    (admin, mia) = spring()
    mia.send(deciding(3, :withdraw, reason: "Misused it"))
    mia.send(deciding(4, :keep, reason: "On call"))
    _ = review_again(admin, "Summer", file: department_file())
    tab = mia.open_tab("/queue/2/2")
    expect names_in(tab) == ["Bo", "Cy"]
    expect notes(tab, 2) == ["Withdrawn in Spring: “Misused it”", "Kept in Spring: “On call”"]
    expect tab.texts(css(".alike .warning")) == ["Withdrawn in Spring: “Misused it”"]
    tab.visit("/queue/2/3")
    expect names_in(tab) == ["Ann", "Cy"] and notes(tab, 2) == ["", "Kept in Spring: “On call”"]
  })
}

test "a line gives its earlier decision and then the news, but nothing of an ended approval"
    with test_tabs {
  play(() => {
    (admin, mia) = spring()
    mia.send(deciding(3, :withdraw, reason: "Misused it"))
    mia.send(deciding(4, :keep, reason: "On call", through: "2027-09-30"))
    _ = review_again(admin, "Summer", file: department_file())
    admin.send(ending(number: 4))
    admin.send(Server.employees.set_left(employee_id(admin, "Bo"), true))
    tab = mia.open_tab("/queue/2/2")
    expect names_in(tab) == ["Bo", "Cy"]
      and notes(tab, 2) == [
        "Withdrawn in Spring: “Misused it” Bo has left the company since this review started.",
        "Kept in Spring: “On call”",
      ]
  })
}

test "a line doesn't give a manager the decision on a flag that was taken from them"
    with test_tabs {
  play(() => {
    (admin, mia) = spring()
    hand_to_ned(admin, 3).send(deciding(3, :withdraw, reason: "Misused it"))
    _ = review_again(admin, "Summer", file: department_file())
    tab = mia.open_tab("/queue/2/2")
    expect names_in(tab) == ["Bo", "Cy"] and notes(tab, 2) == ["", ""]
    expect not tab.received_text().contains("Misused it")
    expect notes(admin.open_tab("/queue/2/2"), 2) == ["Withdrawn in Spring: “Misused it”", ""]
  })
}

// What becomes of a flag that Mia is asked about. She can't see the last two.
table Fate      | verdict: Verdict? | is_handed_over: Bool {
  undecided     | none              | false
  kept          | some(:keep)       | false
  withdrawn     | some(:withdraw)   | false
  ned_keeps     | some(:keep)       | true
  ned_withdraws | some(:withdraw)   | true
}

// Flags 1 to 25 each have their own pair of fates, in Spring and Summer. Flag 26 lists them.
test "whatever has gone before, a line gives the earlier decision that its flag's page does"
    with test_tabs {
  set_time_limit(5m)
  play(() => {
    var file = headings + "Mia,mia@example.com,Sales,Lead,,\n"
    for number in 1..=130 {
      file.add("P{number},p{number}@example.com,Sales,Rep,mia@example.com,")
      file.add(if number <= 26 { "Vault\n" } else { "\n" })
    }

    ((admin, mia), (ned, ned_id)) = (spring_of(file), invited("ned"))
    for review in [1, 2] {
      for number in 1..=25 {
        fate = Fate.all[if review == 1 { number % 5 } else { (number - 1) / 5 }]
        verdict = fate.verdict else continue
        if fate.is_handed_over {
          admin.send(Server.reviewers.hand_over(review, number, Seen.of("Mia"), ned_id))
        }

        call = deciding(number, verdict, reason: "Reason {review}/{number}", review: review)
        if fate.is_handed_over { ned.send(call) } else { mia.send(call) }
      }

      next_file = if review == 1 { file.replace("Vault", "vault") } else { file }
      _ = review_again(admin, if review == 1 { "Summer" } else { "Autumn" }, file: next_file)
    }

    (reader, with_decision) = if each(true, false) { (mia, 16) } else { (admin, 24) }
    tab = reader.open_tab("/reviews/3/flags/26")
    (shown, warnings) = (notes(tab, 25), tab.texts(css(".alike .warning")))
    for position, note in shown {
      tab.visit("/reviews/3/flags/{position + 1}")
      expect note == earlier_on_page(tab)
    }

    expect shown.count(it => not it.is_empty()) == with_decision
    expect warnings == shown.filter(it => it.starts_with("Withdrawn"))
  })
}

// Puts the page's earlier decision in a line's words.
fn earlier_on_page(tab: BrowserTab) -> Text {
  [heading, verdict, reason] =
    tab.texts(css(".saved-decision :is(h2, .badge, blockquote)")) else return ""
  "{verdict} {heading.replace("Earlier, ", "")}: “{reason}”"
}
