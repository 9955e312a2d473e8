// The tables' filters by system, department and job title.
import test_tabs { BrowserTab, css }
import server/scenarios { TestClient, becomes_true }
import ../share/comparison { Policy }
import ./account { signed_in }
import ./helpers/companies { spring }
import ./helpers/directory { headings_without_manager, import_file }
import ./helpers/reviewing { deciding, starting }
import ./main { play }
import ./removals

with scenarios

// Opens the filter, and returns each choice's label and count. Any spelling will do as the label.
fn choices(tab: BrowserTab, filter: Str) -> List<Text> {
  tab.click("Filter by {filter}")
  tab.texts(css("[popover] label")).map(it => it.lower_ascii())
}

fn toggle_choice(tab: BrowserTab, position: Int) {
  tab.click(css("[popover] label:nth-of-type({position + 1})"))
}

fn names(tab: BrowserTab) -> List<Text> { tab.texts(css("tbody a")) }

test "a system's choice shows all of its rows, each in its own spelling" with test_tabs {
  play(() => {
    (admin, mia) = spring()
    page = each("/removals", "/approvals")
    if page == "/removals" {
      mia.send(deciding(2, :withdraw, reason: "Off the rota", ticked: [3, 4]))
    } else {
      mia.send(deciding(2, :keep, reason: "On call", through: "2027-09-30", ticked: [3, 4]))
    }

    tab = admin.open_tab(page)
    expect choices(tab, "System") == ["vault 3"]
    toggle_choice(tab, 0)
    expect names(tab) == ["Ann", "Bo", "Cy"]
    expect tab.texts(css("tbody td:nth-child(2)")) == ["Vault", "Vault", "vault"]
    tab.type("Search", "cy vault")
    expect names(tab) == ["Cy"]
  })
}

test "a review's systems and the directory's titles have one choice for each name" with test_tabs {
  play(() => {
    tab = spring().0.open_tab("/reviews/1")
    expect choices(tab, "System") == ["vault 4", "wiki 1"]
    toggle_choice(tab, 0)
    expect names(tab) == ["Ann", "Bo", "Cy", "Di"]
    expect tab.texts(css("tbody td:nth-child(2)")) == ["Vault", "Vault", "vault", "Vault"]

    tab.visit("/employees")
    expect choices(tab, "Job title") == ["analyst 1", "lead 1", "rep 16"]
    toggle_choice(tab, 2)
    expect names(tab).size == 16
      and tab.texts(css("tbody td:nth-child(3)"))[..3] == ["Rep", "Rep", "REP"]
  })
}

// ## Every filter, with every kind of respelling

// Each of these people has the spelling for their department, title and only system. Those with the
// same initial have the same name, and so are peers.
const spellings: List<(Text, Text)> = [
  ("A1", "Satış Ekibi"), ("A2", "SATIŞ EKİBİ"), ("A3", "Satış \u{a0}Ekibi"),
  ("A4", "Sa\u{200b}tıs\u{327} Ekibi"), ("B1", "Satis Ekibi"), ("B2", "SATIS EKIBI"),
  ("C1", "Straße, 100%"), ("C2", "STRASSE, 100%"), ("D1", "\u{200b}"), ("D2", "\u{ad}"),
]

// All ten are compared with the whole company, and flagged. Returns the administrator.
fn respelled_review() -> TestClient {
  var file = headings_without_manager
  for (name, spelling) in spellings {
    file.add("{name},{name}@example.com,\"{spelling}\",\"{spelling}\",\"{spelling};\"\n")
  }

  admin = signed_in("admin")
  import_file(admin, file)
  _ = admin.send(starting("Spring", policy: Policy { least_peers: 9, rare_percent: 50 }))
  admin
}

test "each choice of each filter counts and shows just one peer group" with test_tabs {
  play(() => {
    admin = respelled_review()
    (page, filter) = each(
      ("/employees", "Department"),
      ("/employees", "Job title"),
      ("/reviews/1", "System"),
      ("/approvals", "System"),
      ("/removals", "System"),
    )

    for number in 1..=spellings.size {
      admin.send(
        if page == "/removals" {
          deciding(number, :withdraw, reason: "No")
        } else {
          deciding(number, :keep, reason: "Yes", through: "2027-09-30")
        }
      )
    }

    tab = admin.open_tab(page)
    var groups = List<Text>()
    for position, choice in choices(tab, filter) {
      toggle_choice(tab, position)
      expect choice.ends_with("{names(tab).size}")
      groups.push(names(tab).sorted().join(" "))
      toggle_choice(tab, position)
    }

    expect groups.sorted() == ["A1 A2 A3 A4", "B1 B2", "C1 C2", "D1 D2"]
  })
}

test "a choice keeps all of its rows when another spelling comes first" with test_tabs {
  play(() => {
    (admin, mia) = spring()
    mia.send(deciding(2, :withdraw, reason: "Off the rota", ticked: [4]))
    tab = admin.open_tab("/removals")
    _ = choices(tab, "System")
    toggle_choice(tab, 0)
    admin.send(Server.removals.confirm(1, 2))
    expect becomes_true(15s, () => names(tab) == ["Cy", "Ann"])
  })
}

test "a link that filters by any one spelling shows them all" with test_tabs {
  play(() => {
    tab = spring().0.open_tab("/reviews/1?filter=system:{each("Vault", "vault")}&sort=-name")
    expect names(tab) == ["Di", "Cy", "Bo", "Ann"]
  })
}
