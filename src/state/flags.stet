// Who may see which flags, and what a flag tells them of its employee.
part of state

fn Viewer.may_see(self, flag: Flag) -> Bool { @sees_everything() or @was_asked(flag) }

// Returns those that the viewer may see, rarest first.
pub fn State.flags_in(self, viewer: Viewer, review: Int) -> List<(FlagKey, Flag)> {
  claim every (key, flag) in result {
    key.0 == review and @flags.row(key) == flag and viewer.may_see(flag)
  }

  claim every number: Int {
    if @flags.row((review, number)) is some(flag) and viewer.may_see(flag) {
      result.has(((review, number), flag))
    }
  }

  claim is_in_order(result)

  @flags.all().under(review).to_list().filter(((_, flag)) => viewer.may_see(flag))
}

spec fn is_in_order(flags: [(FlagKey, Flag)]) -> Bool {
  every j in 0..flags.size {
    every i in 0..j { flags[i].0.1 < flags[j].0.1 }
  }
}

pub fn State.flags_about(self, viewer: Viewer, employee_id: Str) -> List<(FlagKey, Flag)> {
  @flag_keys_on(employee_id)
    .map(key => (key, @known_flag(key)))
    .filter(((_, flag)) => viewer.may_see(flag))
}

// A flag that the viewer may not see is refused just as one that doesn't exist is.
pub fn State.flag(self, viewer: Viewer, key: FlagKey) -> Flag {
  if @flags.get(key) is some(flag) and viewer.may_see(flag) { return flag }
  fail calls.not_found("That isn't one of the flags that you've been asked about.")
}

// ## A flag's employee

pub fn State.is_own(self, viewer: Viewer, flag: Flag) -> Bool { @subject(flag).owns(viewer.email) }

// The address that a flag's employee has today, which tells namesakes apart.
pub fn State.subject_email(self, flag: Flag) -> Text {
  @employees.read(flag.finding.employee_id, it => it.email)
    else panic("no employee is ever removed")
}

// Apart from the employee's address, this is all that a manager learns of what has changed in the
// directory since a flag was raised, and they only learn it while the flag is waiting.
pub fn State.news(self, key: FlagKey, flag: Flag) -> Text? {
  if @is_settled(key) or @is_carried(key) { return none }

  (subject, finding) = (@subject(flag), flag.finding)
  if subject.has_left {
    return "{finding.name} has left the company since this review started."
  }

  if subject.holds(finding.system) { return none }
  "The directory no longer lists {finding.system} for {finding.name}."
}

// ## For claims

// Whether the user may see the flag. It shares only `employee_at` with `may_see`.
pub spec fn State.shows(self, user: User, key: FlagKey) -> Bool {
  user.role >= Role.security.rank() or is_asked_of(self, key, user.id)
}

// The same for a Viewer, which does go by `may_see`.
pub spec fn State.is_visible(self, viewer: Viewer, key: FlagKey) -> Bool {
  @flags.row(key) is some(flag) and viewer.may_see(flag)
}

pub spec fn State.saved_flag(self, key: FlagKey) -> Flag? { @flags.row(key) }
pub spec fn State.saved_decision(self, key: FlagKey) -> Decision? { @decisions.row(key) }
pub spec fn State.saved_carry(self, key: FlagKey) -> Carry? { @carries.row(key) }
pub spec fn State.saved_employee(self, id: Text) -> Employee? { @employees.row(id) }
pub spec fn State.saved_account(self, id: Text) -> Account? { @accounts.row(id) }
