import tasks
import test_tabs { css }
import server/scenarios { TestClient }
import ./employees
import ./helpers/browsing { download, names }
import ./helpers/companies { sample_company, sample_review }
import ./helpers/directory { employee_id }
import ./helpers/reviewing { deciding, march, starting }
import ./main { play }
import ./people { address_of, invited }

with scenarios

test "a review's counts cover just the flags that each person may see" {
  play(() => {
    expect sample_review().send(Server.reviews.list())[0].flagged == 14
    expect invited("sam", :security).0.send(Server.reviews.list())[0].flagged == 14
    expect invited("henrik").0.send(Server.reviews.list())[0].flagged == 5  // not his own
    expect invited("dana").0.send(Server.reviews.list())[0].flagged == 0
  })
}

test "someone who has left isn't flagged, counted as a peer or asked" {
  play(() => {
    admin = sample_company()
    for name in ["Dana Whitfield", "Zoe Adams", "Grace Liu"] {
      admin.send(Server.employees.set_left(employee_id(admin, name), true))
    }

    // Support is down to six, which leaves Leo one peer short. Finance is as small.
    coming = admin.send(Server.reviews.forecast(Policy { least_peers: 6, rare_percent: 0 }))
    expect coming.headcount == 44 and coming.scopes == [:company, :company, :company, :job]
    _ = admin.send(starting("Spring review"))
    expect invited("grace").0.send(Server.reviews.list())[0].flagged == 0
  })
}

test "a review doesn't start with too few employees, or a date that has passed" {
  play(() => {
    admin = sample_company()
    expect admin.send(starting("Too strict", policy: Policy { least_peers: 47 })) fails e
      and e.message
        == "For everyone to have enough peers, the directory needs 48 employees. It has 47."
    scenarios.wait(30h)
    expect admin.send(Server.reviews.start("Late", march(1), Policy {})) fails e
      and e.message == "That date has passed."
    expect admin.send(Server.reviews.start("Today", march(2), Policy { least_peers: 46 })) == 1
  })
}

test "a date hasn't passed until it has in the last time zone" {
  play(() => {
    admin = sample_company()
    due_on_the_first = Server.reviews.start("Rushed review", march(1), Policy {})
    scenarios.wait(26h + 55m)  // It's now 11:55 UTC on March 2.
    admin.send(Server.reviews.close(admin.send(due_on_the_first)))
    scenarios.wait(10m)
    expect admin.send(due_on_the_first) fails e and e.message == "That date has passed."
  })
}

test "of two administrators who start a review at once, one succeeds" {
  play(() => {
    admins = [sample_company(), invited("alex", :admin).0]
    replies = tasks.map_index(2, i => admins[i].post_call(starting("Spring review")))
    expect replies.count(reply => reply.status() == 200) == 1
    expect replies.any(reply => reply.contains("A review is already open."))
  })
}

test "a review is closed once, and the next can then start" {
  play(() => {
    admin = sample_review()
    admin.send(Server.reviews.close(1))
    expect admin.send(starting("Summer review")) == 2
    expect admin.send(Server.reviews.close(1)) fails e
      and e.message == "That review has already been closed."
    expect admin.send(Server.reviews.list()).map(it => it.closed is none) == [true, false]
  })
}

test "only an administrator runs reviews" {
  play(() => {
    (admin, (sam, _)) = (sample_company(), invited("sam", :security))
    expect sam.send(Server.reviews.forecast(Policy {})) fails e and e.kind is :forbidden
    expect sam.send(starting("Mine")) fails e and e.kind is :forbidden
    expect sam.send(Server.reviews.close(admin.send(starting("Spring review")))) fails e
      and e.kind is :forbidden
  })
}

// ## Through the page

test "the form forecasts what each policy would flag, and starts the review" with test_tabs {
  play(() => {
    tab = sample_company().open_tab("/reviews")
    tab.click("Start a review")
    expect tab.texts(css("output dd")) == ["7", "4", "3"]
    expect tab.has_text(css("output"), "14 of 223 permissions")
    tab.type("Rare means at most this percentage of peers", "0")
    expect tab.texts(css("output dd")) == ["3", "2", "1"]
    tab.type("A comparison needs this many peers", "50")
    expect tab.has_text(css("output"), "the directory needs 51 employees. It has 47.")
    tab.type("A comparison needs this many peers", "0")
    tab.click("Start the review")
    expect tab.is_visible("Choose a number from 1 to 1,000.")
    tab.type("A comparison needs this many peers", "5")
    tab.click("Start the review")
    tab.visit("/reviews")
    expect tab.is_visible("March 2027 review") and tab.is_visible("0 of 6 decided")
  })
}

test "the list shows a review's progress, and says when it's overdue" with test_tabs {
  play(() => {
    admin = sample_company()
    _ = admin.send(Server.reviews.start("Rushed review", march(1), Policy {}))
    for number in 1..=7 { admin.send(deciding(number, :keep)) }
    admin.send(deciding(8, :withdraw))
    today = admin.open_tab("/reviews")
    expect today.is_visible("8 of 14 decided") and today.is_visible("Due Mar 1")
    for (part, share) in [(".kept", 7), (".withdrawn", 1), (":last-child", 6)] {
      expect today.attribute(css(".meter > {part}"), "style")?.contains("flex-grow: {share};")
        == true
    }

    expect not today.is_visible("Start a review")
    today.close()
    scenarios.wait(24h)
    expect admin.open_tab("/reviews").is_visible("Overdue since Mar 1")
  })
}

test "a review's report adds up, can be filtered and downloaded, and is closed" with test_tabs {
  play(() => {
    admin = sample_review()
    for number in [1, 2, 6] { admin.send(deciding(number, :keep)) }
    invited("maya").0.send(deciding(9, :withdraw, reason: "=On call no more"))
    tab = admin.open_tab("/reviews/1")
    expect tab.has_text(
      css("hgroup"),
      "223 permissions across 47 people · Flagged if at most 20% of peers hold one · Peer groups of 5",
    )
    expect tab.texts(css(".stats dd")) == ["14", "3", "1", "10"]
    expect names(tab)[..3] == ["Alex Morgan", "Jonas Weber", "Dana Whitfield"]
    tab.type("Search", "on call")
    tab.click("Priya Raman")
    tab.back()
    expect names(tab) == ["Priya Raman"]
    expect tab.is_visible("1 of 11 peers") and tab.texts(css("tbody .badge")) == ["Withdrawn"]

    sheet = download(tab)
    expect sheet.rows.size == 14
      and sheet.headings == [
        "Flag", "Employee", "Department", "Title", "System", "Peer group", "Peers", "Holders",
        "Asked", "Status", "Decided by", "Decider's address", "Decided at", "Reason",
        "Approved through", "Carried from", "Employee's address",
      ]
    expect sheet.under(["Flag", "Employee", "Department", "Title", "System"])[8]
      == ["9", "Priya Raman", "Engineering", "Software Engineer", "AWS Production"]
    expect sheet.under(["Peer group", "Peers", "Holders", "Asked", "Status"])[8]
      == ["Same job", "11", "1", "Maya Okafor", "Withdrawn"]
    expect sheet.under(["Decided by", "Decider's address", "Reason"])[8]
      == ["maya", "maya@example.com", "'=On call no more"]
    expect sheet.column("Decided at")[8].starts_with("2027-03-01T")

    tab.click("Close the review")
    expect tab.has_text(css("dialog"), "10 flags will be recorded as not decided.")
    tab.click("Close it")
    expect tab.is_visible("Closed Mar 1, 2027") and not tab.is_visible("Close the review")
  })
}

test "a manager's report has just their own flags" with test_tabs {
  play(() => {
    sample_review().send(deciding(1, :keep))
    tab = invited("omar").0.open_tab("/reviews/1")
    expect tab.texts(css(".stats dd")) == ["3", "0", "0", "3"]
    expect names(tab) == ["Dana Whitfield", "Quinn Murphy", "Rosa Alvarez"]
    expect not tab.is_visible("Close the review")
  })
}
