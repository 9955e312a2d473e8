// Who may see and do what. State's tables are private, so queries and mutations get their rows from
// these functions. One that takes `Staff` can only be called for an administrator.
part of state

// ## Accounts

// The caller. Only this module can make one, so a query can't ask as someone else.
pub check Viewer {
  pub readonly id: Text,
  pub readonly name: Text,
  pub readonly email: Text,
  pub readonly role: Role,
}

pub fn State.viewer(self, user: User) -> Viewer {
  account = @accounts.get(user.id) else fail calls.forbidden("Your account has been removed.")
  Viewer { id: user.id, name: account.name, email: account.email, role: roles.with_rank(user.role) }
}

pub fn State.account_name(self, id: Str) -> Text { @accounts.get(id)?.name else "" }

pub fn State.account_with_email(self, _admin: Staff, email: Str) -> Text? {
  @accounts.find(it => it.email, email).map(((id, _)) => id)
}

pub fn State.put_account(edit self, id: Str, take account: Account) { @accounts.put(id, account) }
pub fn State.remove_account(edit self, _admin: Staff, id: Str) { @accounts.remove(id) }

// ## The directory

pub fn State.directory(self, _admin: Staff) -> Map<Text, Employee> { @employees.all().to_map() }

pub fn State.employee(self, _admin: Staff, id: Str) -> Employee {
  @employees.get(id) else fail calls.not_found("That employee isn't in the directory.")
}

pub fn State.employee_with_email(self, _admin: Staff, email: Str) -> (Text, Employee)? {
  @employees.find(it => it.email, email)
}

pub fn State.put_employee(edit self, _admin: Staff, id: Str, take employee: Employee) {
  @employees.put(id, employee)
}

// ## Reviews
// Everyone who is signed in may see a review's name, dates and policy.

pub fn State.latest_review(self) -> Int { @reviews.size() }

pub fn State.is_open(self, number: Int) -> Bool {
  @reviews.get(number) is some(review) and review.closed is none
}

pub fn State.review(self, _viewer: Viewer, number: Int) -> Review {
  @reviews.get(number) else fail calls.not_found("There's no such review.")
}

pub fn State.add_review(edit self, _admin: Staff, take review: Review, flags: [Flag]) -> Int {
  if @is_open(@latest_review()) {
    fail calls.invalid("A review is already open. Close that one first.")
  }

  number = @latest_review() + 1
  @reviews.insert(number, review)
  for position, flag in flags { @flags.insert((number, position + 1), flag) }
  number
}

pub fn State.close_review(edit self, _admin: Staff, tx: Tx, number: Int) {
  review = @reviews.get(number) else fail calls.not_found("There's no such review.")
  if review.closed is not none { fail calls.invalid("That review has already been closed.") }
  @reviews.put(number, Review { ..review, closed: stamp(tx) })
}

pub fn stamp(tx: Tx) -> Stamp { Stamp { user_id: tx.user_id, at: tx.now } }

// ## Flags

pub fn Viewer.sees_everything(self) -> Bool { @role is not :manager }

fn Viewer.may_see(self, flag: Flag) -> Bool { @sees_everything() or flag.asked == @email }

// Returns those that the viewer may see, rarest first.
pub fn State.flags_in(self, viewer: Viewer, review: Int) -> List<(FlagKey, Flag)> {
  @flags.all().under(review).to_list().filter(((_, flag)) => viewer.may_see(flag))
}
