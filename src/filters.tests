// The tables' filters by system, department and job title.
import test_tabs { BrowserTab, css }
import server/scenarios { TestClient, becomes_true }
import ../share/comparison { Policy }
import ./account { signed_in }
import ./employees
import ./helpers/browsing { cells, names }
import ./helpers/companies { spring }
import ./helpers/directory { employee_id, headings_without_manager, import_file }
import ./helpers/reviewing { deciding, in_force, starting }
import ./main { play }
import ./removals

with scenarios

// Opens the filter, and returns each choice's label and count. Any spelling will do as the label.
fn choices(tab: BrowserTab, filter: Str) -> List<Text> {
  tab.click("Filter by {filter}")
  tab.texts(css("[popover] label")).map(it => it.lower_ascii())
}

fn toggle_choice(tab: BrowserTab, position: Int) {
  tab.click(css("[popover] label:nth-of-type({position + 1})"))
}

test "a system's choice shows all of its rows, each in its own spelling" with test_tabs {
  play(() => {
    (admin, mia) = spring()
    page = each("/removals", "/approvals")
    if page == "/removals" {
      mia.send(deciding(2, :withdraw, reason: "Off the rota", ticked: [3, 4]))
    } else {
      mia.send(deciding(2, :keep, reason: "On call", through: "2027-09-30", ticked: [3, 4]))
    }

    tab = admin.open_tab(page)
    expect choices(tab, "System") == ["vault 3"]
    toggle_choice(tab, 0)
    expect names(tab) == ["Ann", "Bo", "Cy"]
    expect cells(tab, 2) == ["Vault", "Vault", "vault"]
    tab.type("Search", "cy vault")
    expect names(tab) == ["Cy"]
  })
}

test "a review's systems and the directory's titles have one choice for each name" with test_tabs {
  play(() => {
    tab = spring().0.open_tab("/reviews/1")
    expect choices(tab, "System") == ["vault 4", "wiki 1"]
    toggle_choice(tab, 0)
    expect names(tab) == ["Ann", "Bo", "Cy", "Di"]
    expect cells(tab, 2) == ["Vault", "Vault", "vault", "Vault"]

    tab.visit("/employees")
    expect choices(tab, "Job title") == ["analyst 1", "lead 1", "rep 16"]
    toggle_choice(tab, 2)
    expect names(tab).size == 16 and cells(tab, 3)[..3] == ["Rep", "Rep", "REP"]
  })
}

test "systems sort without regard to case or accents, and numbers by their value" with test_tabs {
  play(() => {
    row = "Eve,eve@example.com,Sales,Rep,mia@example.com,Mail;Zoom;App 10;app 9;Écran;Bank\n"
    (admin, mia) = spring(more_rows: row)
    in_order: List<Text> = [
      "app 9", "App 10", "Bank", "Écran", "Vault", "Vault", "vault", "Vault", "Wiki", "Zoom",
    ]
    tab = admin.open_tab("/reviews/1")
    tab.click(css("th button", text: "System"))
    expect cells(tab, 2) == in_order

    for number in 1..=10 { mia.send(deciding(number, :withdraw)) }
    tab.visit("/removals")
    tab.click(css("th button", text: "System"))
    expect cells(tab, 2) == in_order
    tab.click(css("th button", text: "System"))
    expect cells(tab, 2)
      == ["Zoom", "Wiki", "Vault", "Vault", "vault", "Vault", "Écran", "Bank", "App 10", "app 9"]
  })
}

test "the filter stays when an approval is ended from its rows" with test_tabs {
  play(() => {
    (admin, mia) = spring()
    for number in 1..=4 { mia.send(deciding(number, :keep, through: "2027-09-30")) }
    tab = admin.open_tab("/approvals")
    expect choices(tab, "System") == ["vault 3", "wiki 1"]
    toggle_choice(tab, 0)
    tab.press("escape")
    expect names(tab) == ["Ann", "Bo", "Cy"]

    tab.click("End the approval of Vault for Bo")
    tab.type("Reason", "Rota changed")
    tab.click("End the approval")
    expect names(tab) == ["Ann", "Cy", "Bo"]
    expect cells(tab, 5)[2].starts_with("Ended Rota changed")
    expect in_force(admin).has("Bo, Wiki, 2027-09-30, mia")
  })
}

test "a leaver's title is only offered while leavers are shown" with test_tabs {
  play(() => {
    (admin, _) = spring()
    admin.send(Server.employees.set_left(employee_id(admin, "Di"), true))
    tab = admin.open_tab("/employees")
    expect choices(tab, "Job title") == ["lead 1", "rep 16"]
    tab.press("escape")
    tab.click("Show 1 who left")
    expect choices(tab, "Job title") == ["analyst 1", "lead 1", "rep 16"]
  })
}

// ## Every filter, with every kind of respelling

// Each of these people has the spelling for their department, title and only system. Those with the
// same initial have the same name, and so are peers.
const spellings: List<(Text, Text)> = [
  ("A1", "Satış Ekibi"), ("A2", "SATIŞ EKİBİ"), ("A3", "Satış \u{a0}Ekibi"),
  ("A4", "Sa\u{200b}tıs\u{327} Ekibi"), ("B1", "Satis Ekibi"), ("B2", "SATIS EKIBI"),
  ("C1", "Straße, 100%"), ("C2", "STRASSE, 100%"), ("D1", "\u{200b}"), ("D2", "\u{ad}"),
]

// All ten are compared with the whole company, and flagged. Returns the administrator.
fn respelled_review() -> TestClient {
  var file = headings_without_manager
  for (name, spelling) in spellings {
    file.add("{name},{name}@example.com,\"{spelling}\",\"{spelling}\",\"{spelling};\"\n")
  }

  admin = signed_in("admin")
  import_file(admin, file)
  _ = admin.send(starting("Spring", policy: Policy { least_peers: 9, rare_percent: 50 }))
  admin
}

test "each choice of each filter counts and shows just one peer group" with test_tabs {
  play(() => {
    admin = respelled_review()
    (page, filter) = each(
      ("/employees", "Department"),
      ("/employees", "Job title"),
      ("/reviews/1", "System"),
      ("/approvals", "System"),
      ("/removals", "System"),
    )

    for number in 1..=spellings.size {
      admin.send(
        if page == "/removals" {
          deciding(number, :withdraw, reason: "No")
        } else {
          deciding(number, :keep, reason: "Yes", through: "2027-09-30")
        }
      )
    }

    tab = admin.open_tab(page)
    var groups = List<Text>()
    for position, choice in choices(tab, filter) {
      toggle_choice(tab, position)
      expect choice.ends_with("{names(tab).size}")
      groups.push(names(tab).sorted().join(" "))
      toggle_choice(tab, position)
    }

    expect groups.sorted() == ["A1 A2 A3 A4", "B1 B2", "C1 C2", "D1 D2"]
  })
}

test "a choice keeps all of its rows when another spelling comes first" with test_tabs {
  play(() => {
    (admin, mia) = spring()
    mia.send(deciding(2, :withdraw, reason: "Off the rota", ticked: [4]))
    tab = admin.open_tab("/removals")
    _ = choices(tab, "System")
    toggle_choice(tab, 0)
    admin.send(Server.removals.confirm(1, 2))
    expect becomes_true(15s, () => names(tab) == ["Cy", "Ann"])
  })
}

test "a link that filters by any one spelling shows them all" with test_tabs {
  play(() => {
    tab = spring().0.open_tab("/reviews/1?filter=system:{each("Vault", "vault")}&sort=-name")
    expect names(tab) == ["Di", "Cy", "Bo", "Ann"]
  })
}

test "the search finds a name as it's spelled in the row" with test_tabs {
  play(() => {
    tab = respelled_review().open_tab(each("/employees", "/reviews/1"))
    tab.type("Search", "100% c2")
    expect names(tab) == ["C2"]
  })
}

test "a review's filters and order are in its address, under the names that links use"
    with test_tabs {
  play(() => {
    tab = spring().0.open_tab("/reviews/1?filter=status:waiting,asked:Mia")
    _ = choices(tab, "System")
    toggle_choice(tab, 0)
    tab.press("escape")
    tab.click(css("th button", text: "System"))
    expect tab.address()
      == "/reviews/1?filter=status%3Awaiting%2Casked%3AMia%2Csystem%3Avault&sort=system"

    tab.visit("/reviews/1?sort=-system,-name")
    expect names(tab) == ["Bo", "Di", "Cy", "Bo", "Ann"]
  })
}
