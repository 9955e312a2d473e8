import test_tabs { css }
import server/scenarios
import ./helpers/companies { sample_review }
import ./helpers/directory { employee_id }
import ./helpers/reviewing { deciding, starting }
import ./main { play }
import ./reviews

test "an employee's page compares each system as it is today" with scenarios, test_tabs {
  play(() => {
    admin = sample_review()
    admin.send(deciding(10, :withdraw))
    tab = admin.open_tab("/employees/{employee_id(admin, "Priya Raman")}")
    expect tab.texts(css("tbody td:nth-child(2)"))[..3]
      == ["0 of 11 peers", "7 of 11 peers", "11 of 11 peers"]
    expect tab.texts(css("tbody .badge")) == ["Unusual", "Waiting"]

    tab.visit("/employees/{employee_id(admin, "Tomás Herrera")}")
    expect tab.texts(css("tbody del")) == ["AWS Production"]
    expect tab.texts(css("tbody .badge")) == ["Withdrawn"]
  })
}

test "what's unusual goes by the latest review's policy" with scenarios {
  play(() => {
    admin = sample_review()
    asking = Server.holdings.list(employee_id(admin, "Priya Raman"))
    expect admin.send(asking).filter(it => it.is_unusual).map(it => it.system) == ["AWS Production"]
    admin.send(Server.reviews.close(1))
    _ = admin.send(starting("Summer review", policy: Policy { rare_percent: 0 }))
    expect not admin.send(asking).any(it => it.is_unusual)
  })
}
