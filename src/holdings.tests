import test_tabs { css }
import server/scenarios
import ./employees
import ./helpers/browsing { cells }
import ./helpers/companies { sample_review, spring }
import ./helpers/directory { employee_id, headings }
import ./helpers/reviewing { deciding, review_again, starting }
import ./main { play }
import ./reviews

test "an employee's page compares each system as it is today" with scenarios, test_tabs {
  play(() => {
    admin = sample_review()
    admin.send(deciding(10, :withdraw))
    tab = admin.open_tab("/employees/{employee_id(admin, "Priya Raman")}")
    expect cells(tab, 2)[..3] == ["0 of 11 peers", "7 of 11 peers", "11 of 11 peers"]
    expect tab.texts(css("tbody .badge")) == ["Unusual", "Waiting"]

    tab.visit("/employees/{employee_id(admin, "Tomás Herrera")}")
    expect tab.texts(css("tbody del")) == ["AWS Production"]
    expect tab.texts(css("tbody .badge")) == ["Withdrawn"]
  })
}

test "what's unusual goes by the latest review's policy" with scenarios {
  play(() => {
    admin = sample_review()
    asking = Server.holdings.list(employee_id(admin, "Priya Raman"))
    expect admin.send(asking).filter(it => it.is_unusual).map(it => it.system) == ["AWS Production"]
    admin.send(Server.reviews.close(1))
    _ = admin.send(starting("Summer review", policy: Policy { rare_percent: 0 }))
    expect not admin.send(asking).any(it => it.is_unusual)
  })
}

test "a leaver's page has their systems and last flags, but no counts" with scenarios, test_tabs {
  play(() => {
    (admin, _) = spring()
    id = employee_id(admin, "Di")
    admin.send(Server.employees.set_left(id, true))
    tab = admin.open_tab("/employees/{id}")
    expect cells(tab, 1) == ["Mail", "Vault"] and cells(tab, 2) == ["", ""]
    expect cells(tab, 4) == ["", "Waiting Open the flag"]
  })
}

test "a system that's spelled anew has one row, with its last flag" with scenarios, test_tabs {
  play(() => {
    (admin, mia) = spring()
    mia.send(deciding(1, :withdraw))
    mia.send(deciding(3, :keep, through: "2027-09-30"))
    file = headings + "Bo,bo@example.com,Sales,Rep,mia@example.com,Mail;VAULT"
    _ = review_again(admin, "Summer", file: file)
    tab = admin.open_tab("/employees/{employee_id(admin, "Bo")}")
    expect cells(tab, 1) == ["Wiki", "VAULT Unusual", "Mail"]
    expect tab.texts(css("tbody del")) == ["Wiki"]
    expect cells(tab, 2) == ["", "2 of 15 peers", "15 of 15 peers"]
    expect cells(tab, 4) == ["Withdrawn Open the flag", "Carried over Open the flag", ""]
  })
}
