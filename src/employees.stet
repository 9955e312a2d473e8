// The directory of employees, which administrators keep.
import calls { Edit }
import fields
import server/backend { Staff, Tx }
import server/members
import ./details { Details, details_of }
import ./records { Employee }
import ./state { database, State }

pub data ListedEmployee {
  key id: Text,
  name: Text,
  email: Text,
  department: Text,
  title: Text,
  systems: List<Text>,
  has_left: Bool,
}

pub ListedEmployee is fields.Fields

export query list(admin: Staff, db: State) -> List<ListedEmployee> {
  db.directory(admin).map((id, employee) => ListedEmployee {
    id,
    name: employee.name,
    email: employee.email,
    department: employee.department,
    title: employee.title,
    systems: employee.systems.map(system => Text(system)),
    has_left: employee.has_left,
  })
}

pub data Profile { details: Details, manager: Text?, has_left: Bool }

export query one(admin: Staff, db: State, id: Text) -> Profile {
  employee = db.employee(admin, id)
  Profile {
    details: details_of(employee),
    manager: employee.manager_id.map(manager_id => Text(db.employee(admin, manager_id).name)),
    has_left: employee.has_left,
  }
}

export mutation add(admin: Staff, edit db: State, edit tx: Tx, entered: Details) -> Text {
  id = tx.new_id()
  check_details(db, admin, tx, id, entered)
  db.put_employee(admin, id, entered.to_row(none))
  id
}

// An Edit is refused if the row has changed, so an old form can't bring back a withdrawn system.
export mutation update(
  admin: Staff,
  edit db: State,
  edit tx: Tx,
  id: Text,
  change: Edit<Details>,
) -> Details {
  saved = db.employee(admin, id)
  entered = change.over(details_of(saved))
  check_details(db, admin, tx, id, entered)
  edited = entered.to_row(saved)
  db.put_employee(admin, id, edited)
  details_of(edited)
}

fn check_details(db: State, admin: Staff, tx: Tx, id: Str, entered: Details) {
  check_address(db, admin, tx, id, "{entered.email}")
  manager_id = entered.manager_id else return
  if manager_id == id {
    fail calls.invalid("Nobody can be their own manager.", field: "manager_id")
  }

  _ = db.employee(admin, manager_id)
}

fn check_address(db: State, admin: Staff, tx: Tx, id: Str, address: Str) {
  if db.employee_with_email(admin, address) is some((holder_id, holder)) {
    if holder_id == id { return }
    fail calls.invalid("{holder.name} already has that address.", field: "email")
  }

  // An account keeps its address, so an earlier holder's would be taken for this employee's.
  if db.former_holders(admin, address).first_where(((other_id, _)) => other_id != id)
        is some((_, other))
      and db.account_with_email(admin, address) is some(account_id)
      and tx.members.get(account_id)?.disabled == false {
    fail calls.invalid(
      "{other.name} had that address, and may still sign in with it. Disable its account first.",
      field: "email",
    )
  }
}

export mutation set_left(admin: Staff, edit db: State, edit tx: Tx, id: Text, has_left: Bool) {
  if has_left { return mark_as_left(admin, edit db, edit tx, id) }
  db.put_employee(admin, id, Employee { ..db.employee(admin, id), has_left: false })
}

// Someone who has left shouldn't go on reviewing, so this disables their account too.
pub fn mark_as_left(admin: Staff, edit db: State, edit tx: Tx, id: Str) {
  employee = db.employee(admin, id)
  for address in employee.former_emails + [employee.email] {
    // A former address may have been given to someone else since.
    if db.employee_with_email(admin, address) is some((owner_id, _)) and owner_id != id { continue }
    account_id = db.account_with_email(admin, address) else continue
    if account_id == admin.id {
      fail calls.forbidden("You can't mark yourself as having left.")
    }

    members.disable(edit tx, account_id, members.as_staff(admin), database)
  }

  db.put_employee(admin, id, Employee { ..employee, has_left: true })
}
