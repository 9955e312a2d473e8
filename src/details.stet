// What an administrator enters about an employee, and how that becomes a saved row.
import email { Email }
import unicode
import ../share/names { key_of }
import ./records { Employee, Name }

pub type Systems = List<Name> where it.size <= 200, "List up to 200 systems."

pub data Details {
  name: Name,
  email: Email,
  department: Name,
  title: Name,
  manager_id: Text? = none,
  systems: Systems = [],
}

pub fn details_of(employee: Employee) -> Details {
  Details {
    name: employee.name,
    email: Email.read(employee.email) else panic("it was saved from an Email"),
    department: employee.department,
    title: employee.title,
    manager_id: employee.manager_id,
    systems: employee.systems,
  }
}

// `saved` is the row that this replaces, if any. `put_employee` fills in the former addresses.
pub fn Details.to_row(self, saved: Employee?) -> Employee {
  Employee {
    name: trimmed(@name),
    email: "{@email}",
    department: trimmed(@department),
    title: trimmed(@title),
    manager_id: @manager_id,
    systems: distinct(@systems),
    has_left: saved?.has_left else false,
  }
}

// Returns the first spelling of each name, in alphabetical order.
pub fn distinct(names: [Name]) -> List<Name> {
  var keys = Set<Text>(), kept = List<Name>()
  for name in names {
    if keys.add(key_of(name)) { kept.push(trimmed(name)) }
  }

  kept.sorted_by(name => key_of(name))
}

fn trimmed(name: Name) -> Name { Name.of(unicode.trim(name)) else panic("a Name isn't blank") }

expect distinct([" Slack", "jira", "SLACK", "Jira "]) == ["jira", "Slack"]
