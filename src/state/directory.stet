// The employees, and the addresses that they have and have had.
part of state

pub fn State.directory(self, _admin: Staff) -> Map<Text, Employee> { @employees.all().to_map() }

pub fn State.employee(self, _admin: Staff, id: Str) -> Employee {
  @employees.get(id) else fail calls.not_found("That employee isn't in the directory.")
}

pub fn State.employee_with_email(self, _admin: Staff, email: Str) -> (Text, Employee)? {
  @employees.find(it => it.email, email)
}

pub fn State.former_holders(self, _admin: Staff, email: Str) -> List<(Text, Employee)> {
  @employees.all_with_key(it => it.former_email, email).to_list()
}

// Returns the id of whoever has the address, or else of the only employee who has ever had it. The
// rules and the code both call this, so model.tests checks it.
fn State.employee_at(self, address: Str) -> Text? {
  if @employees.find(it => it.email, address) is some((id, _)) { return id }
  [only] = @employees.all_with_key(it => it.former_email, address).keys() else return none
  only
}

// Their former addresses come from the saved row, so that no caller can drop one.
pub fn State.put_employee(edit self, _admin: Staff, id: Str, take employee: Employee) {
  claim @keeps_address_rules(old self)
  claim @keeps_ending_rules(old self)

  // No other edit ends an approval.
  claim every key: FlagKey {
    if @endings.row(key) != (old @endings).row(key) { @is_outdated(key) }
  }

  if @employees.get(id) is some(saved) {
    if employee.email != saved.email and @flag_asked_of(employee.email, id) is some(key) {
      remedy: Str = if @is_carried(key) {
        "A flag that's carried over has to be decided first, or its review closed."
      } else {
        "Hand those flags over first."
      }

      fail calls.invalid(
        "That address has been asked to review this person's access. {remedy}",
        field: "email",
      )
    }

    employee.former_emails = saved.emails_except(employee.email)
  }

  @employees.put(id, employee)
  @end_outdated_approvals(id)
}

// Finds a flag on this employee that's asked of the address, and can still be decided.
fn State.flag_asked_of(self, address: Str, employee_id: Str) -> FlagKey? {
  @flag_keys_on(employee_id).first_where(key => {
    @known_flag(key).asked is some(asked)
      and are_one_persons(asked, address)
      and not @is_settled(key)
  })
}

// A loop that puts employees needs this as its invariant.
pub spec fn State.keeps_address_rules(self, earlier: State) -> Bool {
  @knows_addresses_in(earlier) and @asks_no_subject_since(earlier)
}

spec fn State.asks_no_subject_since(self, earlier: State) -> Bool {
  every key: FlagKey {
    if @flags.row(key) is some(flag)
        and flag.asked is some(address)
        and is_decidable(self, key)
        and earlier.employees.row(flag.finding.employee_id) is some(was)
        and @employees.row(flag.finding.employee_id) is some(now) {
      was.owns(address) or not now.owns(address)
    }
  }
}

spec fn State.knows_addresses_in(self, earlier: State) -> Bool {
  every id: Text {
    if earlier.employees.row(id) is some(was) {
      @employees.row(id) is some(now)
        and now.answers_to(was.email)
        and every former in was.former_emails { now.answers_to(former) }
    }
  }
}
