// Who may see and do what. State's tables are private, so queries and mutations get their rows from
// these functions. One that takes `Staff` can only be called for an administrator.
part of state

// ## Accounts

// The caller. Only this module can make one, so a query can't ask as someone else.
pub check Viewer {
  pub readonly name: Text,
  pub readonly email: Text,
  pub readonly role: Role,
  employee_id: Text?,
}

pub fn State.viewer(self, user: User) -> Viewer {
  claim every key: FlagKey {
    if succeeds and @flags.row(key) is some(flag) { result.may_see(flag) == @shows(user, key) }
  }

  @viewer_for(user.id, user.role)
}

fn State.viewer_for(self, id: Str, rank: Int) -> Viewer {
  account = @accounts.get(id) else fail calls.forbidden("Your account has been removed.")
  Viewer {
    name: account.name,
    email: account.email,
    role: roles.with_rank(rank),
    employee_id: @employee_at(account.email),
  }
}

pub fn State.account_name(self, id: Str) -> Text { @accounts.get(id)?.name else "" }
pub fn State.account_email(self, id: Str) -> Text { @accounts.get(id)?.email else "" }

pub fn State.account_with_email(self, _admin: Staff, email: Str) -> Text? {
  @accounts.find(it => it.email, email).map(((id, _)) => id)
}

// An account that's already there, as when someone is invited again, only takes the new name.
pub fn State.put_account(edit self, id: Str, account: Account) {
  @accounts.put(id, Account { ..account, email: @accounts.get(id)?.email else account.email })
}

pub fn State.remove_account(edit self, _admin: Staff, id: Str) { @accounts.remove(id) }

// ## The directory

pub fn State.directory(self, _admin: Staff) -> Map<Text, Employee> { @employees.all().to_map() }

pub fn State.employee(self, _admin: Staff, id: Str) -> Employee {
  @employees.get(id) else fail calls.not_found("That employee isn't in the directory.")
}

pub fn State.employee_with_email(self, _admin: Staff, email: Str) -> (Text, Employee)? {
  @employees.find(it => it.email, email)
}

pub fn State.former_holders(self, _admin: Staff, email: Str) -> List<(Text, Employee)> {
  @employees.all_with_key(it => it.former_email, email).to_list()
}

// Returns the id of whoever has the address, or else of the only employee who has ever had it. The
// rules and the code both call this, so model.tests checks it.
fn State.employee_at(self, address: Str) -> Text? {
  if @employees.find(it => it.email, address) is some((id, _)) { return id }
  [only] = @employees.all_with_key(it => it.former_email, address).keys() else return none
  only
}

// Their former addresses come from the saved row, so that no caller can drop one.
pub fn State.put_employee(edit self, _admin: Staff, id: Str, take employee: Employee) {
  claim @keeps_address_rules(old self)
  claim @keeps_ending_rules(old self)

  // No other edit ends an approval.
  claim every key: FlagKey {
    if @endings.row(key) != (old @endings).row(key) { @is_outdated(key) }
  }

  if @employees.get(id) is some(saved) {
    if employee.email != saved.email and @flag_asked_of(employee.email, id) is some(key) {
      remedy: Str = if @is_carried(key) {
        "A flag that's carried over has to be decided first, or its review closed."
      } else {
        "Hand those flags over first."
      }

      fail calls.invalid(
        "That address has been asked to review this person's access. {remedy}",
        field: "email",
      )
    }

    employee.former_emails = saved.emails_except(employee.email)
  }

  @employees.put(id, employee)
  @end_outdated_approvals(id)
}

// Finds a flag on this employee that's asked of the address, and can still be decided.
fn State.flag_asked_of(self, address: Str, employee_id: Str) -> FlagKey? {
  found = @flags
    .all_with_key(it => it.employee, employee_id)
    .to_list()
    .first_where(((key, flag)) => {
      flag.asked is some(asked)
        and are_one_persons(asked, address)
        and @is_open(key.0)
        and not @decisions.has(key)
    })

  found.map(((key, _)) => key)
}

// A loop that puts employees needs this as its invariant.
pub spec fn State.keeps_address_rules(self, earlier: State) -> Bool {
  @knows_addresses_in(earlier) and @asks_no_subject_since(earlier)
}

spec fn State.asks_no_subject_since(self, earlier: State) -> Bool {
  every key: FlagKey {
    if @flags.row(key) is some(flag)
        and flag.asked is some(address)
        and is_decidable(self, key)
        and earlier.employees.row(flag.finding.employee_id) is some(was)
        and @employees.row(flag.finding.employee_id) is some(now) {
      was.owns(address) or not now.owns(address)
    }
  }
}

spec fn State.knows_addresses_in(self, earlier: State) -> Bool {
  every id: Text {
    if earlier.employees.row(id) is some(was) {
      @employees.row(id) is some(now)
        and now.answers_to(was.email)
        and every former in was.former_emails { now.answers_to(former) }
    }
  }
}

// ## Reviews
// Everyone who is signed in may see a review's name, dates and policy.

pub fn State.latest_review(self) -> Int { @reviews.size() }

pub fn State.is_open(self, number: Int) -> Bool {
  @reviews.get(number) is some(review) and review.closed is none
}

pub fn State.review(self, _viewer: Viewer, number: Int) -> Review {
  @reviews.get(number) else fail calls.not_found("There's no such review.")
}

pub fn State.review_name(self, number: Int) -> Text { @reviews.get(number)?.name else "" }

pub fn State.newest_reviews(self, _viewer: Viewer) -> List<(Int, Review)> {
  @reviews.all().to_list().reversed()
}

pub fn State.add_review(edit self, admin: Staff, take review: Review, flags: [Flag]) -> Int {
  if @is_open(@latest_review()) {
    fail calls.invalid("A review is already open. Close that one first.")
  }

  carries = @carries_for(admin, flags, time.date(review.started.at), review.asks_everything)
  number = @latest_review() + 1
  @reviews.insert(number, review)
  for position, flag in flags {
    invariant has_gained(old self, self, number, flags[..position])
    invariant has_gained_carries(old self, self, number, carries[..position])

    @flags.insert((number, position + 1), flag)
    if carries[position] is some(carry) { @carries.insert((number, position + 1), carry) }
  }

  number
}

pub fn State.close_review(edit self, _admin: Staff, tx: Tx, number: Int) {
  review = @reviews.get(number) else fail calls.not_found("There's no such review.")
  if review.closed is not none { fail calls.invalid("That review has already been closed.") }
  @reviews.put(number, Review { ..review, closed: stamp(tx) })
}

pub fn stamp(tx: Tx) -> Stamp { Stamp { user_id: tx.user_id, at: tx.now } }

// ## Flags

// Who may see a flag, for claims. It shares only `employee_at` with `may_see`.
pub spec fn State.shows(self, user: User, key: FlagKey) -> Bool {
  user.role >= Role.security.rank() or is_asked_of(self, key, user.id)
}

pub spec fn State.saved_flag(self, key: FlagKey) -> Flag? { @flags.row(key) }
pub spec fn State.saved_decision(self, key: FlagKey) -> Decision? { @decisions.row(key) }
pub spec fn State.saved_carry(self, key: FlagKey) -> Carry? { @carries.row(key) }
pub spec fn State.saved_employee(self, id: Text) -> Employee? { @employees.row(id) }
pub spec fn State.saved_account(self, id: Text) -> Account? { @accounts.row(id) }

fn Viewer.sees_everything(self) -> Bool { @role is not :manager }

// A flag that no manager was asked about is asked of everyone who sees everything.
pub fn Viewer.was_asked(self, flag: Flag) -> Bool {
  address = flag.asked else return @sees_everything()
  address == @email and (flag.asked_id is none or flag.asked_id == @employee_id)
}

fn Viewer.may_see(self, flag: Flag) -> Bool { @sees_everything() or @was_asked(flag) }

// Returns those that the viewer may see, rarest first.
pub fn State.flags_in(self, viewer: Viewer, review: Int) -> List<(FlagKey, Flag)> {
  claim every (key, flag) in result {
    key.0 == review and @flags.row(key) == flag and viewer.may_see(flag)
  }

  claim every number: Int {
    if @flags.row((review, number)) is some(flag) and viewer.may_see(flag) {
      result.has(((review, number), flag))
    }
  }

  claim is_in_order(result)

  @flags.all().under(review).to_list().filter(((_, flag)) => viewer.may_see(flag))
}

spec fn is_in_order(flags: [(FlagKey, Flag)]) -> Bool {
  every j in 0..flags.size {
    every i in 0..j { flags[i].0.1 < flags[j].0.1 }
  }
}

pub fn State.flags_about(self, viewer: Viewer, employee_id: Str) -> List<(FlagKey, Flag)> {
  @flags
    .all_with_key(it => it.employee, employee_id)
    .to_list()
    .filter(((_, flag)) => viewer.may_see(flag))
}

// A flag that the viewer may not see is refused just as one that doesn't exist is.
pub fn State.flag(self, viewer: Viewer, key: FlagKey) -> Flag {
  if @flags.get(key) is some(flag) and viewer.may_see(flag) { return flag }
  fail calls.not_found("That isn't one of the flags that you've been asked about.")
}

// The employee who was asked, as the directory has them today.
pub fn State.asked_employee(self, _admin: Staff, flag: Flag) -> Employee? {
  @known_employee(flag.asked_id else try @employee_at(try flag.asked))
}

// Whether another employee has or has had the address, so that its account can't see the flag.
pub fn State.has_changed_hands(self, _admin: Staff, flag: Flag) -> Bool {
  flag.asked is some(address) and flag.asked_id is some(id) and @employee_at(address) != id
}

pub fn State.asked_name(self, flag: Flag) -> Text {
  address = flag.asked else return "Security team"
  if flag.asked_id is some(id) { return @known_employee(id).name }
  if @employees.find(it => it.email, address) is some((_, manager)) { return manager.name }
  if @accounts.find(it => it.email, address) is some((_, account)) { account.name } else { address }
}

// Apart from the employee's address, this is all that a manager learns of what has changed in the
// directory since a flag was raised, and they only learn it while the flag is waiting.
pub fn State.news(self, key: FlagKey, flag: Flag) -> Text? {
  if not is_waiting(self, key) { return none }

  (subject, finding) = (@subject(flag), flag.finding)
  if subject.has_left {
    return "{finding.name} has left the company since this review started."
  }

  if subject.holds(finding.system) { return none }
  "The directory no longer lists {finding.system} for {finding.name}."
}

// The address that a flag's employee has today, which tells namesakes apart.
pub fn State.subject_email(self, flag: Flag) -> Text {
  @employees.read(flag.finding.employee_id, it => it.email)
    else panic("no employee is ever removed")
}

pub fn State.is_own(self, viewer: Viewer, flag: Flag) -> Bool { @subject(flag).owns(viewer.email) }

fn State.subject(self, flag: Flag) -> Employee { @known_employee(flag.finding.employee_id) }

fn State.known_employee(self, id: Str) -> Employee {
  @employees.get(id) else panic("no employee is ever removed")
}
