// The claims take text_order's word for which name comes first, so this checks it by hand.
test "tied flags go by name, whatever its case or accents, and numbers go by their value" {
  names: [records.Name] = ["Zoe", "Temp 10", "Émile", "ben", "Temp 2", "Farid"]
  var directory = Directory()
  for name in names {
    directory[name] = Employee {
      name,
      email: name,
      department: "Sales",
      title: "Rep",
      systems: [name],
    }
  }

  expect Scan(directory, Policy {}).flags.map(flag => flag.finding.name)
    == ["ben", "Émile", "Farid", "Temp 2", "Temp 10", "Zoe"]
}

// Everyone is in Engineering. Six SREs use production, and of seven developers only Ann does.
fn engineering() -> Directory {
  var directory = Directory()
  for number in 0..13 {
    id: Text = if number == 0 { "ann" } else { "e{number}" }
    directory[id] = Employee {
      name: id,
      email: id,
      department: "Engineering",
      title: if number < 7 { "Software Engineer" } else { "SRE" },
      systems: if 0 < number < 7 { [] } else { ["AWS Production"] },
    }
  }

  directory
}

test "a doubled space in a title doesn't hide someone's unusual access" {
  var directory = engineering()
  if edit directory.get("ann") is some(ann) { ann.title = "Software  Engineer" }
  expect Scan(directory, Policy {}).flags.map(flag => flag.finding.name) == ["ann"]
}
