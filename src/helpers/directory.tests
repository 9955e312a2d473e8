// Filling and editing the directory, as an administrator.
import calls { Edit, Seen }
import server/scenarios { TestClient }
import ../details { Details }
import ../employees
import ../imports
import ../people { address_of }
import ../records { Name }

pub fn import_file(admin: TestClient, text: Str, is_everyone: Bool = false) {
  shown = admin.send(Server.imports.preview(text, is_everyone))
  admin.send(Server.imports.apply(text, is_everyone, Seen.of(shown.digest)))
}

pub fn employee_id(admin: TestClient, name: Str) -> Text {
  admin.send(Server.employees.list()).first_where(it => it.name == name)?.id
    else panic("not listed")
}

pub fn sales_rep(name: Name, systems: [Name] = [], manager_id: Text? = none) -> Details {
  Details { name, email: address_of(name), department: "Sales", title: "Rep", manager_id, systems }
}

pub fn edit_employee(admin: TestClient, id: Str, change: fn(edit Details)) {
  was = admin.send(Server.employees.one(id)).details
  var now = copy was
  change(edit now)
  _ = admin.send(Server.employees.update(id, Edit.of(was, now)))
}
