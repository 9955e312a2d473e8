// The lookups that the other parts share. They don't test who is asking, so none of them is pub.
part of state

fn State.known_employee(self, id: Str) -> Employee {
  @employees.get(id) else panic("no employee is ever removed")
}

fn State.known_flag(self, key: FlagKey) -> Flag {
  @flags.get(key) else panic("no flag is ever removed")
}

fn State.subject(self, flag: Flag) -> Employee { @known_employee(flag.finding.employee_id) }

// Returns the keys of an employee's flags, from the oldest review on.
fn State.flag_keys_on(self, employee_id: Str) -> List<FlagKey> {
  claim every key: FlagKey {
    result.has(key) == (@flags.row(key)?.finding.employee_id == employee_id)
  }

  @flags.all_with_key(it => it.employee, employee_id).keys()
}
