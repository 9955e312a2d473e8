// The directory of employees, which administrators keep.
import fields
import server/backend { Staff }
import ./state { State }

pub data ListedEmployee {
  key id: Text,
  name: Text,
  email: Text,
  department: Text,
  title: Text,
  systems: List<Text>,
}

pub ListedEmployee is fields.Fields

export query list(admin: Staff, db: State) -> List<ListedEmployee> {
  db.directory(admin).map((id, employee) => ListedEmployee {
    id,
    name: employee.name,
    email: employee.email,
    department: employee.department,
    title: employee.title,
    systems: employee.systems.map(system => Text(system)),
  })
}
