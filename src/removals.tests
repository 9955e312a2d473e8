import test_tabs { BrowserTab, css }
import server/scenarios { TestClient }
import ./flags { deciding, flag_for }
import ./main { play }
import ./people { invited, invited_at }
import ./records { Name }
import ./reviews { sales_team, sample_review, starting }

with scenarios

test "withdrawals wait on a list until they're confirmed, even after the review is closed"
    with test_tabs {
  play(() => {
    admin = sample_review()
    for number in [3, 4] { admin.send(deciding(number, :withdraw)) }
    admin.send(deciding(2, :keep))
    admin.send(Server.reviews.close(1))
    tab = invited("sam", :security).0.open_tab("/removals")
    expect tab.texts(css("tbody a")) == ["Dana Whitfield", "Leo Moreau"]
      and tab.is_visible("2 to do")
    tab.click("Confirm removal of ADP Payroll from Dana Whitfield")
    tab.click("It's removed")
    expect tab.texts(css("tbody a")) == ["Leo Moreau", "Dana Whitfield"]
      and tab.is_visible("1 to do")
    expect admin.send(Server.removals.confirm(1, 3)) fails e
      and e.message == "sam has already confirmed that."
  })
}

test "a removal isn't confirmed by a manager or by its subject, or if nothing was withdrawn" {
  play(() => {
    (admin, (sam, _), (alex, _)) = (sample_review(), invited("sam"), invited("alex", :admin))
    sam.send(deciding(1, :withdraw))
    admin.send(deciding(2, :keep))
    expect sam.send(Server.removals.list()) fails e and e.kind is :forbidden
    expect sam.send(Server.removals.confirm(1, 1)) fails e and e.kind is :forbidden
    expect alex.send(Server.removals.confirm(1, 1)) fails e
      and e.message == "This is your own access, so someone else has to confirm that it's gone."
    expect admin.send(Server.removals.confirm(1, each(2, 3))) fails e
      and e.message == "That permission hasn't been withdrawn."
  })
}

// Closes this review, imports Ann's Vault again in lower case, and starts the next.
fn review_again(admin: TestClient, review: Int, name: Name) {
  admin.send(Server.reviews.close(review))
  _ = sales_team(vault: "vault").send(starting(name))
}

test "namesakes are told apart, whichever of them withdraws and whichever confirms" with test_tabs {
  play(() => {
    (admin, addresses) = (sales_team(), ["mia@example.com", "x+mia@example.org"])
    accounts = addresses.map(address => invited_at(address, "Mia", :security).0)
    (decider, confirmer) = each((0, 1), (1, 0))
    _ = admin.send(starting("Spring"))
    accounts[decider].send(deciding(1, :withdraw))
    accounts[confirmer].send(Server.removals.confirm(1, 1))
    tab = admin.open_tab("/removals")
    expect tab.texts(css("tbody small"))
      == ["ann@example.com", "Mia ({addresses[decider]})", "Mia ({addresses[confirmer]})"]

    // The next review's flag shows it as the earlier decision.
    review_again(admin, 1, "Summer")
    for review in [1, 2] {
      tab.visit("/reviews/{review}/flags/1")
      expect tab.has_text(css(".saved-decision"), "by Mia ({addresses[decider]}), ")
    }
  })
}

test "a removal is set aside once its permission is kept, until it's withdrawn again"
    with test_tabs {
  play(() => {
    admin = sales_team()
    _ = admin.send(starting("Spring"))
    admin.send(deciding(1, :withdraw))
    review_again(admin, 1, "Summer")
    tab = admin.open_tab("/removals")
    expect tab.is_visible("1 to do")

    admin.send(Server.flags.decide(2, 1, :keep, "She needs it after all."))
    expect_set_aside(admin, tab)
    review_again(admin, 2, "Autumn")
    review_again(admin, 3, "Winter")
    expect_set_aside(admin, tab)

    admin.send(Server.flags.decide(4, 1, :withdraw, "The project has ended."))
    tab.reload()
    expect tab.is_visible("2 to do") and not tab.is_visible("Kept since, in Summer")
    admin.send(Server.removals.confirm(1, 1))
  })
}

fn expect_set_aside(admin: TestClient, tab: BrowserTab) {
  tab.reload()
  expect tab.count(css("hgroup .badge")) == 0 and tab.count(css("tbody button")) == 0
  expect tab.is_visible("Kept since, in Summer")
  expect admin.send(Server.removals.confirm(1, 1)) fails e
    and e.message
      == "That permission has been kept since, in Summer, so it should stay switched on."
  expect flag_for(admin, 1).status is :withdrawn
}
