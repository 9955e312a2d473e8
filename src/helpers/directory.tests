// Filling and editing the directory, as an administrator.
import calls { Edit, Seen }
import server/scenarios { TestClient }
import ../details { Details }
import ../employees { ListedEmployee }
import ../imports
import ../people { address_of }
import ../records { Name }

pub const headings: Text = "name,email,department,title,manager,systems\n"

// Such a file leaves everyone's manager as it was.
pub const headings_without_manager: Text = "name,email,department,title,systems\n"

pub fn import_file(admin: TestClient, text: Str, is_everyone: Bool = false) {
  shown = admin.send(Server.imports.preview(text, is_everyone))
  admin.send(Server.imports.apply(text, is_everyone, Seen.of(shown.digest)))
}

// Finds the one employee who has this name or this address.
pub fn listed_employee(admin: TestClient, who: Str) -> ListedEmployee {
  [only] = admin.send(Server.employees.list()).filter(it => it.name == who or it.email == who)
    else panic("that isn't just one employee")
  only
}

pub fn employee_id(admin: TestClient, who: Str) -> Text { listed_employee(admin, who).id }

pub fn sales_rep(name: Name, systems: [Name] = [], manager_id: Text? = none) -> Details {
  Details { name, email: address_of(name), department: "Sales", title: "Rep", manager_id, systems }
}

pub fn edit_employee(admin: TestClient, id: Str, change: fn(edit Details)) {
  was = admin.send(Server.employees.one(id)).details
  var now = copy was
  change(edit now)
  _ = admin.send(Server.employees.update(id, Edit.of(was, now)))
}
