// The claims take text_order's word for which name comes first, so this checks it by hand.
test "tied flags go by name, whatever its case or accents, and numbers go by their value" {
  names: [records.Name] = ["Zoe", "Temp 10", "Émile", "ben", "Temp 2", "Farid"]
  var directory = Directory()
  for name in names {
    directory[name] = Employee {
      name,
      email: name,
      department: "Sales",
      title: "Rep",
      systems: [name],
    }
  }

  expect Scan(directory, Policy {}).flags.map(flag => flag.finding.name)
    == ["ben", "Émile", "Farid", "Temp 2", "Temp 10", "Zoe"]
}
