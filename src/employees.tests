import test_tabs { BrowserTab, css }
import server/scenarios { TestClient, anonymous }
import ./account { signed_in }
import ./flags
import ./helpers/browsing { cells, names }
import ./helpers/directory { edit_employee, listed_employee, sales_rep }
import ./helpers/reviewing { starting }
import ./main { play }
import ./people { address_of, invited }
import ./records { Name }

with scenarios

test "the directory starts empty, and only an administrator can read it" with test_tabs {
  play(() => {
    expect signed_in("admin").open_tab("/employees").is_visible("Nobody is listed yet.")
    (other, _) = invited("ann", each(:manager, :security))
    expect other.send(Server.employees.list()) fails e and e.kind is :forbidden
    expect anonymous().send(Server.employees.list()) fails e and e.kind is :signed_out
  })
}

test "only an administrator can add or change an employee" {
  play(() => {
    id = signed_in("admin").send(Server.employees.add(sales_rep("Ann")))
    (ann, _) = invited("ann", :security)
    change = Edit.of(sales_rep("Ann"), sales_rep("Ann", systems: ["Vault"]))
    expect ann.send(Server.employees.add(sales_rep("Bo"))) fails e and e.kind is :forbidden
    expect ann.send(Server.employees.update(id, change)) fails e and e.kind is :forbidden
    expect ann.send(Server.employees.set_left(id, true)) fails e and e.kind is :forbidden
  })
}

test "two employees can't share an address, and a manager has to be someone else who's listed" {
  play(() => {
    admin = signed_in("admin")
    id = admin.send(Server.employees.add(sales_rep("Ann")))
    expect admin.send(Server.employees.add(sales_rep("ANN"))) fails e
      and e.message == "Ann already has that address."
    expect edit_employee(admin, id, ann => ann.manager_id = id) fails e
      and e.message == "Nobody can be their own manager."
    expect edit_employee(admin, id, ann => ann.manager_id = "nobody") fails e
      and e.kind is :not_found
  })
}

test "an edit from a form that's out of date is refused" {
  play(() => {
    admin = signed_in("admin")
    as_it_was = sales_rep("Ann", systems: ["Vault"])
    id = admin.send(Server.employees.add(as_it_was))
    edit_employee(admin, id, ann => ann.systems = [])
    late = Edit.of(as_it_was, Details { ..as_it_was, title: "Lead" })
    expect admin.send(Server.employees.update(id, late)) fails _
    expect admin.send(Server.employees.one(id)).details.systems.is_empty()
  })
}

test "someone who has left can't sign in, even under a former address" {
  play(() => {
    (admin, (ann, _)) = (signed_in("admin"), invited("ann"))
    id = admin.send(Server.employees.add(sales_rep("Ann")))
    address = address_of(each("ann", "annie"))
    edit_employee(admin, id, leaver => leaver.email = address)
    admin.send(Server.employees.set_left(id, true))
    expect ann.send(Server.account.me()) fails e and e.kind is :signed_out

    own_id = admin.send(Server.employees.add(sales_rep("Admin")))
    expect admin.send(Server.employees.set_left(own_id, true)) fails e
      and e.message == "You can't mark yourself as having left."
  })
}

test "when someone leaves, whoever now has their former address can still sign in" {
  play(() => {
    admin = signed_in("admin")
    id = admin.send(Server.employees.add(sales_rep("Ann")))
    edit_employee(admin, id, leaver => leaver.email = address_of("annie"))
    _ = admin.send(Server.employees.add(sales_rep("Ann")))
    (new_ann, _) = invited("ann")
    admin.send(Server.employees.set_left(id, true))
    expect new_ann.send(Server.account.me()).name == "ann"
  })
}

test "an address isn't given to someone else while its last holder can still sign in with it" {
  play(() => {
    (admin, (ann, _)) = (signed_in("admin"), invited("ann", :security))
    id = admin.send(Server.employees.add(sales_rep("Ann")))
    edit_employee(admin, id, leaver => leaver.email = address_of("annie"))
    refusal = admin.post_call(Server.employees.add(sales_rep("Ann")))
    admin.send(Server.employees.set_left(id, true))
    expect ann.send(Server.account.me()) fails e and e.kind is :signed_out
    expect refusal.contains("Ann had that address, and may still sign in with it.")
    _ = admin.send(Server.employees.add(sales_rep("Ann")))
  })
}

// ## Through the page

test "an administrator adds an employee, edits them, and marks them as having left" with test_tabs {
  play(() => {
    admin = signed_in("admin")
    _ = admin.send(Server.employees.add(sales_rep("Mia", systems: ["Slack"])))
    tab = admin.open_tab("/employees/new")
    tab.type("Name", "Ann")
    tab.type("Email", "mia@example.com")
    tab.type("Department", "Sales")
    tab.type("Job title", "Rep")
    tab.type("Manager", "Mia (mia@example.com)")
    tab.type("Systems", "Vault, Slack,")
    tab.click("Save")
    expect tab.has_text(css("form"), "Mia already has that address.")
    tab.type("Email", "Ann@example.com")
    tab.click("Save")
    expect tab.is_visible("Rep, Sales · ann@example.com · Reports to Mia")

    tab.click("Edit")
    tab.type("Job title", "Lead")
    tab.click(css(".chip:first-child .chip-remove"))
    tab.click("Save")
    tab.click("Mark as left")
    tab.click("They've left")
    tab.click("Employees")
    expect names(tab) == ["Mia"]
    expect tab.is_visible("1 person, and the systems that they can use.")
    tab.click("Show 1 who left")
    expect cells(tab, 3) == ["Lead", "Rep"]
    expect cells(tab, 4) == ["Vault", "Slack"]
    tab.type("Search", "vault")
    expect names(tab) == ["Ann"]
  })
}

test "the form and the directory keep a saved name that has a comma whole" with test_tabs {
  play(() => {
    admin = signed_in("admin")
    id = admin.send(Server.employees.add(sales_rep("Ann", systems: ["Payroll, admin"])))
    _ = admin.send(Server.employees.add(sales_rep("Bo", systems: ["Wiki, admin"])))
    _ = admin.send(Server.employees.add(sales_rep("Cy", systems: ["Mail", "Vault"])))
    tab = admin.open_tab("/employees/{id}/edit")
    tab.click("Payroll, admin")  // This puts it back in the field, to be corrected.
    tab.press("enter")
    tab.type("Systems", "Wiki")
    tab.click("Wiki, admin")
    tab.click("Save")
    tab.click("Employees")
    expect cells(tab, 4) == ["Payroll, admin; Wiki, admin", "Wiki, admin", "Mail, Vault"]
  })
}

// ## Entering systems

fn enter_system(tab: BrowserTab, text: Str) {
  tab.type("Systems", text)
  tab.press("enter")
}

test "Enter adds the system that was typed, unless the arrows have moved to a suggestion"
    with test_tabs {
  play(() => {
    admin = signed_in("admin")
    for name in ["Bo", "Cy", "Di", "Ed", "Fay", "Gus", "Hal", "Ida"] {
      _ = admin.send(Server.employees.add(sales_rep(name, systems: [
        "Mail",
        "Payroll Self Service",
      ])))
    }

    tab = admin.open_tab("/employees/new")
    tab.type("Name", "Ann")
    tab.type("Email", "ann@example.com")
    tab.type("Department", "Sales")
    tab.type("Job title", "Rep")
    enter_system(tab, "Mail")
    tab.type("Systems", "Payroll")
    moves_down = each(false, true)
    if moves_down { tab.press("down") }
    tab.press("enter")
    tab.click("Save")

    found = admin.send(Server.flags.list(admin.send(starting("Spring"))))
    if moves_down {
      expect listed_employee(admin, "Ann").systems == ["Mail", "Payroll Self Service"]
        and found.is_empty()
    } else {
      expect listed_employee(admin, "Ann").systems == ["Mail", "Payroll"]
      expect found.map(it => "{it.name} {it.system} {it.holders}/{it.peers}") == ["Ann Payroll 0/8"]
    }
  })
}

test "Enter adds just the name that was typed in full, and keeps a corrected one whole"
    with test_tabs {
  play(() => {
    admin = signed_in("admin")
    _ = admin.send(Server.employees.add(sales_rep("Bo", systems: ["Azure Key Vault", "Vault"])))
    id = admin.send(Server.employees.add(sales_rep("Ann", systems: ["Payroll, admin"])))
    tab = admin.open_tab("/employees/{id}/edit")
    enter_system(tab, "Vault")
    tab.click("Payroll, admin")
    tab.press("enter")
    tab.click("Save")
    expect listed_employee(admin, "Ann").systems == ["Payroll, admin", "Vault"]
  })
}

// These are in use, and sort before the shorter names that they contain.
const in_use: List<Name> = ["A Payroll", "Azure Key Vault", "Key Vault", "Vault"]

type Gesture = enter | enter_while_pointing | comma | leave | arrow | click

// Types the text and makes the gesture. Returns the system that the administrator meant by that.
fn make_entry(tab: BrowserTab, text: Str, gesture: Gesture) -> Text {
  tab.type("Systems", "{text}x")
  tab.press("backspace")  // This leaves the list open, even if the field is empty.
  suggested = tab.texts(css("[role=option]")).filter(shown => in_use.any(it => it == shown))
  match (gesture, suggested.last()) {
    (:arrow, some(picked)) => {
      for key in ["up", "enter"] { tab.press(key) }
      return picked
    }
    (:click, some(picked)) => {
      tab.click(css("[role=option]", text: picked))
      return picked
    }
    (:enter_while_pointing, some(passed)) => {
      tab.hover(css("[role=option]", text: passed))
      tab.press("enter")
    }
    (:comma, _) => tab.press(",")
    (:leave, _) => tab.focus("Name")
    (_, none) if text.is_empty() => {}  // Enter would send the form.
    else => tab.press("enter")
  }

  text.trim()
}

test "the form gains just the systems that were typed or picked, by any gesture" with test_tabs {
  play(() => {
    admin = signed_in("admin")
    _ = admin.send(Server.employees.add(sales_rep("Bo", systems: in_use)))
    tab = admin.open_tab("/employees/new")
    gesture = each(Gesture.enter, :enter_while_pointing, :comma, :leave, :arrow, :click)
    var meant = List<Text>()

    // These are a part of a name, a whole one, nothing, and one that's already chosen.
    for text in ["Payroll", "Vault", "Key", "", " Key Vault ", "Vault", "Key"] {
      system = make_entry(tab, text, gesture)
      if not system.is_empty() and not meant.has(system) { meant.push(system) }
      expect tab.texts(css(".chip")).map(it => Text(it.replace("×", "").trim())) == meant
    }
  })
}

test "a name that's corrected becomes just what was typed, even while others are suggested"
    with test_tabs {
  play(() => {
    admin = signed_in("admin")
    _ = admin.send(Server.employees.add(sales_rep("Bo", systems: in_use + ["A Payroll, admin"])))
    id = admin.send(Server.employees.add(sales_rep("Ann", systems: ["Payroll, admin", "Vaults"])))
    tab = admin.open_tab("/employees/{id}/edit")
    tab.click("Vaults")
    for key in ["end", "backspace", "enter"] { tab.press(key) }
    tab.click("Payroll, admin")
    tab.press("enter")
    tab.click("Save")
    expect listed_employee(admin, "Ann").systems == ["Payroll, admin", "Vault"]
  })
}
