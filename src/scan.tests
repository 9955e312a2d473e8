// The claims take text_order's word for which name comes first, so this checks it by hand.
test "tied flags go by name, whatever its case or accents, and numbers go by their value" {
  names: [records.Name] = ["Zoe", "Temp 10", "Émile", "ben", "Temp 2", "Farid"]
  var directory = Directory()
  for name in names {
    directory[name] = Employee {
      name,
      email: name,
      department: "Sales",
      title: "Rep",
      systems: [name],
    }
  }

  expect Scan(directory, Policy {}).flags.map(flag => flag.finding.name)
    == ["ben", "Émile", "Farid", "Temp 2", "Temp 10", "Zoe"]
}

// Everyone is in Engineering. Six SREs use production, and of seven developers only Ann does.
fn engineering() -> Directory {
  var directory = Directory()
  for number in 0..13 {
    id: Text = if number == 0 { "ann" } else { "e{number}" }
    directory[id] = Employee {
      name: id,
      email: id,
      department: "Engineering",
      title: if number < 7 { "Software Engineer" } else { "SRE" },
      systems: if 0 < number < 7 { [] } else { ["AWS Production"] },
    }
  }

  directory
}

test "a doubled space in a title doesn't hide someone's unusual access" {
  var directory = engineering()
  if edit directory.get("ann") is some(ann) { ann.title = "Software  Engineer" }
  expect Scan(directory, Policy {}).flags.map(flag => flag.finding.name) == ["ann"]
}

// These are drawn as one space, and as nothing.
table Gap    | text: Str {
  doubled    | "  "
  no_break   | "\u{a0}"
  tab        | "\t"
  line_break | "\r\n"
}

table Hidden       | text: Str {
  zero_width_space | "\u{200b}"
  soft_hyphen      | "\u{ad}"
  left_to_right    | "\u{200e}"
}

type Respelling = capitals | padded(Gap) | spaced(Gap) | marked(Hidden, u8)

fn respelled(name: records.Name, respellings: [Respelling]) -> records.Name {
  var text = Text(name)
  for respelling in respellings {
    text = match respelling {
      :capitals => text.upper_ascii()
      :padded(gap) => "{gap.text}{text}{gap.text}"
      :spaced(gap) => text.replace(" ", gap.text)
      :marked(mark, place) => {
        start = text.first_bytes(Int(place) % (text.size + 1))
        "{start}{mark.text}{text[start.size..]}"
      }
    }
  }

  text
}

type Respellings = List<Respelling> where it.size <= 4

test "names that read the same give the same flags" (respellings: Respellings) {
  var directory = engineering()
  if edit directory.get(each("ann", "e1", "e7")) is some(employee) {
    employee.department = respelled(employee.department, respellings)
    employee.title = respelled(employee.title, respellings)
    employee.systems = employee.systems.map(system => respelled(system, respellings))
    expect employee.without("AWS Production").systems.is_empty()
  }

  expect Scan(directory, Policy {}).flags.map(it => (it.finding.name, it.finding.comparison))
    == Scan(engineering(), Policy {}).flags.map(it => (it.finding.name, it.finding.comparison))
}

// Six Reps in the department have Mail, and six Clerks in Finans have Vault too. So does Ali, a
// Rep.
fn flags_with(department: records.Name, alis_department: records.Name) -> List<Text> {
  var directory = Directory()
  for number in 0..13 {
    id: Text = if number == 0 { "Ali" } else { "e{number}" }
    directory[id] = Employee {
      name: id,
      email: id,
      department: if number == 0 {
        alis_department
      } else if number < 7 {
        department
      } else {
        "Finans"
      },
      title: if number < 7 { "Rep" } else { "Clerk" },
      systems: if 0 < number < 7 { ["Mail"] } else { ["Mail", "Vault"] },
    }
  }

  Scan(directory, Policy {}).flags.map(flag => {
    tally = flag.finding.comparison.tally()
    "{flag.finding.name} {flag.finding.system} {tally.holders}/{tally.peers}"
  })
}

test "a Turkish department in capitals doesn't hide someone's unusual access" {
  expect flags_with("Satış", "SATIŞ") == ["Ali Vault 0/6"]
  expect flags_with("Bilişim", "BİLİŞİM") == ["Ali Vault 0/6"]
  expect flags_with("Satış", "Satis").is_empty()
}
