import tasks
import test_tabs { BrowserTab, css }
import server/scenarios { TestClient }
import ./account { signed_in }
import ./flags
import ./helpers/browsing { cells, names }
import ./helpers/companies { department_file, sales_team, sample_review, spring, team_file }
import ./helpers/directory { headings_without_manager, import_file }
import ./helpers/reviewing { deciding, flag_for, review_again, starting }
import ./main { play }
import ./people { invited, invited_at }
import ./records { Name, Verdict }
import ./reviews

with scenarios

test "withdrawals wait on a list until they're confirmed, even after the review is closed"
    with test_tabs {
  play(() => {
    admin = sample_review()
    for number in [3, 4] { admin.send(deciding(number, :withdraw)) }
    admin.send(deciding(2, :keep))
    admin.send(Server.reviews.close(1))
    tab = invited("sam", :security).0.open_tab("/removals")
    expect names(tab) == ["Dana Whitfield", "Leo Moreau"] and tab.is_visible("2 to do")
    tab.click("Confirm removal of ADP Payroll from Dana Whitfield")
    tab.click("It's removed")
    expect names(tab) == ["Leo Moreau", "Dana Whitfield"] and tab.is_visible("1 to do")
    expect admin.send(Server.removals.confirm(1, 3)) fails e
      and e.message == "sam has already confirmed that."
  })
}

test "a removal isn't confirmed by a manager or by its subject, or if nothing was withdrawn" {
  play(() => {
    (admin, (sam, _), (alex, _)) = (sample_review(), invited("sam"), invited("alex", :admin))
    sam.send(deciding(1, :withdraw))
    admin.send(deciding(2, :keep))
    expect sam.send(Server.removals.list()) fails e
      and e.kind is :forbidden
      and e.message == "Removals are for security reviewers and administrators."
    expect sam.send(Server.removals.confirm(1, 1)) fails e and e.kind is :forbidden
    expect alex.send(Server.removals.confirm(1, 1)) fails e
      and e.message == "This is your own access, so someone else has to confirm that it's gone."
    expect admin.send(Server.removals.confirm(1, each(2, 3))) fails e
      and e.message == "That permission hasn't been withdrawn."
  })
}

// This gives Ann her Vault again, in lower case.
fn vault_is_back() -> Text { team_file(vault: "vault") }

test "namesakes are told apart, whichever of them withdraws and whichever confirms" with test_tabs {
  play(() => {
    (admin, addresses) = (sales_team(), ["mia@example.com", "x+mia@example.org"])
    accounts = addresses.map(address => invited_at(address, "Mia", :security).0)
    (decider, confirmer) = each((0, 1), (1, 0))
    _ = admin.send(starting("Spring"))
    accounts[decider].send(deciding(1, :withdraw))
    accounts[confirmer].send(Server.removals.confirm(1, 1))
    tab = admin.open_tab("/removals")
    expect tab.texts(css("tbody small"))
      == ["ann@example.com", "Mia ({addresses[decider]})", "Mia ({addresses[confirmer]})"]

    // The next review's flag shows it as the earlier decision.
    _ = review_again(admin, "Summer", file: vault_is_back())
    for review in [1, 2] {
      tab.visit("/reviews/{review}/flags/1")
      expect tab.has_text(css(".saved-decision"), "by Mia ({addresses[decider]}), ")
    }
  })
}

test "a removal is set aside once its permission is kept, until it's withdrawn again"
    with test_tabs {
  play(() => {
    admin = sales_team()
    _ = admin.send(starting("Spring"))
    admin.send(deciding(1, :withdraw))
    _ = review_again(admin, "Summer", file: vault_is_back())
    tab = admin.open_tab("/removals")
    expect tab.is_visible("1 to do")

    admin.send(deciding(1, :keep, reason: "She needs it after all.", review: 2))
    expect_set_aside(admin, tab)
    _ = review_again(admin, "Autumn", file: vault_is_back())
    _ = review_again(admin, "Winter", file: vault_is_back())
    expect_set_aside(admin, tab)

    admin.send(deciding(1, :withdraw, reason: "The project has ended.", review: 4))
    tab.reload()
    expect tab.is_visible("2 to do") and not tab.is_visible("Kept since, in Summer")
    admin.send(Server.removals.confirm(1, 1))
  })
}

fn expect_set_aside(admin: TestClient, tab: BrowserTab) {
  tab.reload()
  expect tab.count(css("hgroup .badge")) == 0 and tab.count(css("tbody button")) == 0
  expect tab.is_visible("Kept since, in Summer")
  expect admin.send(Server.removals.confirm(1, 1)) fails e
    and e.message
      == "That permission has been kept since, in Summer, so it should stay switched on."
  expect flag_for(admin, 1).status is :withdrawn
}

test "removals that were saved together are each to do, set aside or confirmed" with test_tabs {
  play(() => {
    (admin, mia) = spring()
    mia.send(deciding(2, :withdraw, ticked: [3, 4]))
    admin.send(Server.removals.confirm(1, 2))
    _ = review_again(admin, "Summer", file: department_file())
    mia.send(deciding(2, :keep, through: "2027-09-30", ticked: [3], review: 2))

    tab = admin.open_tab("/removals")
    expect tab.is_visible("1 to do") and names(tab) == ["Cy", "Bo", "Ann"]
    expect cells(tab, 4)
      == ["Confirm removal", "Kept since, in Summer", "Mar 1, 2027 Admin (admin@example.com)"]
    tab.visit("/approvals")
    expect names(tab) == ["Ann", "Bo"]
  })
}

test "if one person keeps a permission as another confirms its removal, the earlier counts" {
  play(() => {
    (admin, (mia, _)) = (sales_team(), invited("mia"))
    _ = admin.send(starting("Spring"))
    mia.send(deciding(1, :withdraw))
    _ = review_again(admin, "Summer", file: vault_is_back())
    racing = [
      (mia, deciding(1, :keep, reason: "Needed", review: 2)),
      (copy admin, Server.removals.confirm(1, 1)),
    ]
    replies = simulate(only: [], () => tasks.map_index(2, i => racing[i].0.post_call(racing[i].1)))
    [removal] = admin.send(Server.removals.list()) else panic("there's one withdrawal")
    is_confirmed = replies[1].status() == 200
    expect replies[0].status() == 200 and (is_confirmed or replies[1].contains("kept since"))
    expect (removal.removed_at is not none) == is_confirmed
      and (removal.kept_in is none) == is_confirmed
  })
}

// ## Generated histories

// What one review decides of its three flags, and which decision so far someone tries to confirm.
data Round { anns_vault: Verdict?, anns_ledger: Verdict?, bos_vault: Verdict?, confirmed: u8? }
type Rounds = List<Round> where 2 <= it.size <= 5

// A history has these in the order that they were made.
data Decided {
  review: Int,
  number: Int,
  permission: Text,
  verdict: Verdict,
  is_removed: Bool = false,
}

fn start_round(admin: TestClient, review: Int) {
  vault = if review % 2 == 0 { "vault" } else { "Vault" }
  var file = headings_without_manager
  file.add("Ann,ann@example.com,Sales,Rep,Ledger;{vault}\nBo,bo@example.com,Sales,Rep,{vault}\n")
  for number in 1..=4 { file.add("Rep,rep{number}@example.com,Sales,Rep,\n") }
  import_file(admin, file)
  _ = admin.send(starting("Review {review}"))
}

fn Round.verdict_on(self, permission: Str) -> Verdict? {
  match permission {
    "ann vault" => @anns_vault
    "ann ledger" => @anns_ledger
    else => @bos_vault
  }
}

// Returns the removal's part of the list, and what it says.
fn standing_of(withdrawal: Decided, history: [Decided]) -> (Int, Text) {
  if withdrawal.is_removed { return (3, "removed") }
  latest = history.last_where(it => it.permission == withdrawal.permission) else panic("it's there")
  if latest.verdict is :keep { (2, "Review {latest.review}") } else { (1, "to do") }
}

fn expect_removals(admin: TestClient, history: [Decided]) {
  withdrawals =
    history.filter(it => it.verdict is :withdraw).sorted_by(it => standing_of(it, history).0)
  expect withdrawals.map(it => (it.review, it.number, standing_of(it, history).1))
    == admin.send(Server.removals.list()).map(it => {
      (
        it.review,
        it.number,
        it.kept_in else Text(if it.removed_at is none { "to do" } else { "removed" }),
      )
    })
}

test "each removal follows the latest decision on its own employee and system" (rounds: Rounds) {
  play(() => {
    admin = signed_in("admin")
    var history = List<Decided>()
    for done, round in rounds {
      review = done + 1
      start_round(admin, review)
      for flag in admin.send(Server.flags.list(review)) {
        permission = "{flag.name} {flag.system}".lower_ascii()
        verdict = round.verdict_on(permission) else continue
        admin.send(deciding(flag.number, verdict, review: review))
        history.push(Decided { review, number: flag.number, permission, verdict })
      }

      if round.confirmed is some(choice) { try_confirming(admin, edit history, choice) }
      expect_removals(admin, history)
      admin.send(Server.reviews.close(review))
    }
  })
}

fn try_confirming(admin: TestClient, edit history: List<Decided>, choice: u8) {
  if history.is_empty() { return }
  place = Int(choice) % history.size
  confirming = Server.removals.confirm(history[place].review, history[place].number)
  if history[place].verdict is :withdraw and standing_of(history[place], history).1 == "to do" {
    admin.send(confirming)
    history[place].is_removed = true
  } else {
    expect admin.send(confirming) fails e and e.kind is :invalid
  }
}
