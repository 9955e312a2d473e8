// The tables' filters by system, department and job title.
import test_tabs { BrowserTab, css }
import server/scenarios
import ./alike { spring }
import ./flags { day }
import ./main { play }

with scenarios

// Opens the filter, and returns each choice's label and count. Any spelling will do as the label.
fn choices(tab: BrowserTab, filter: Str) -> List<Text> {
  tab.click("Filter by {filter}")
  tab.texts(css("[popover] label")).map(it => it.lower_ascii())
}

fn toggle_choice(tab: BrowserTab, position: Int) {
  tab.click(css("[popover] label", text: tab.texts(css("[popover] label"))[position]))
}

fn names(tab: BrowserTab) -> List<Text> { tab.texts(css("tbody a")) }

test "a system's choice shows all of its rows, each in its own spelling" with test_tabs {
  play(() => {
    (admin, mia) = spring()
    page = each("/removals", "/approvals")
    if page == "/removals" {
      mia.send(Server.flags.decide(1, 2, :withdraw, "Off the rota", ticked: [3, 4]))
    } else {
      mia.send(Server.flags.decide(1, 2, :keep, "On call", through: day("2027-09-30"), ticked: [
        3, 4,
      ]))
    }

    tab = admin.open_tab(page)
    expect choices(tab, "System") == ["vault 3"]
    toggle_choice(tab, 0)
    expect names(tab) == ["Ann", "Bo", "Cy"]
    expect tab.texts(css("tbody td:nth-child(2)")) == ["Vault", "Vault", "vault"]
  })
}

test "a review's systems and the directory's titles have one choice for each name" with test_tabs {
  play(() => {
    tab = spring().0.open_tab("/reviews/1")
    expect choices(tab, "System") == ["vault 4", "wiki 1"]
    toggle_choice(tab, 0)
    expect names(tab) == ["Ann", "Bo", "Cy", "Di"]
    expect tab.texts(css("tbody td:nth-child(2)")) == ["Vault", "Vault", "vault", "Vault"]

    tab.visit("/employees")
    expect choices(tab, "Job title") == ["analyst 1", "lead 1", "rep 16"]
    toggle_choice(tab, 2)
    expect names(tab).size == 16
      and tab.texts(css("tbody td:nth-child(3)"))[..3] == ["Rep", "Rep", "REP"]
  })
}
