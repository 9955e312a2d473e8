fn colleague(department: records.Name, title: records.Name, systems: [records.Name]) -> Colleague {
  Colleague(Employee { name: "Someone", email: "", department, title, systems })
}

// The first person has two peers in their job, three in their department and five in the company.
fn sample_census() -> Census {
  var census = Census {}
  census.add(colleague("Sales", "Rep", ["Vault", "Mail"]))
  census.add(colleague("Sales", "Rep", ["Mail"]))
  census.add(colleague("sales ", "REP", ["mail", "MAIL"]))
  census.add(colleague("Sales", "Lead", ["Vault"]))
  census.add(colleague("Support", "Rep", ["Vault"]))
  census.add(colleague("Support", "Lead", []))
  census
}

test "each group's tally leaves out the person under review" {
  compared = sample_census().compare(0, "vault", 1)
  expect compared.job == Tally { peers: 2, holders: 0 }
  expect compared.department == Tally { peers: 3, holders: 1 }
  expect compared.company == Tally { peers: 5, holders: 2 }
}

test "case and stray spaces don't split a group, or count a holder twice" {
  expect sample_census().compare(0, "mail", 1).job == Tally { peers: 2, holders: 2 }
}

test "a group that's too small widens to the department, and then the company" {
  least: [LeastPeers] = [2, 3, 4, 6]
  scopes = least.map(least_peers => sample_census().compare(0, "vault", least_peers).scope)
  expect scopes == [:job, :department, :company, :company]
}
