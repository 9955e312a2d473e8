// Who may see and do what. State's tables are private, so queries and mutations get their rows from
// these functions. One that takes `Staff` can only be called for an administrator.
part of state

// ## Accounts

// The caller. Only this module can make one, so a query can't ask as someone else.
pub check Viewer {
  pub readonly id: Text,
  pub readonly name: Text,
  pub readonly email: Text,
  pub readonly role: Role,
}

pub fn State.viewer(self, user: User) -> Viewer {
  account = @accounts.get(user.id) else fail calls.forbidden("Your account has been removed.")
  Viewer { id: user.id, name: account.name, email: account.email, role: roles.with_rank(user.role) }
}

pub fn State.account_name(self, id: Str) -> Text { @accounts.get(id)?.name else "" }

pub fn State.account_with_email(self, _admin: Staff, email: Str) -> Text? {
  @accounts.find(it => it.email, email).map(((id, _)) => id)
}

pub fn State.put_account(edit self, id: Str, take account: Account) { @accounts.put(id, account) }
pub fn State.remove_account(edit self, _admin: Staff, id: Str) { @accounts.remove(id) }

// ## The directory

pub fn State.directory(self, _admin: Staff) -> Map<Text, Employee> { @employees.all().to_map() }

pub fn State.employee(self, _admin: Staff, id: Str) -> Employee {
  @employees.get(id) else fail calls.not_found("That employee isn't in the directory.")
}

pub fn State.employee_with_email(self, _admin: Staff, email: Str) -> (Text, Employee)? {
  @employees.find(it => it.email, email)
}

pub fn State.put_employee(edit self, _admin: Staff, id: Str, take employee: Employee) {
  @employees.put(id, employee)
}
