// The lookups that the other parts share. They don't test who is asking, so none of them is pub.
part of state

fn State.known_employee(self, id: Str) -> Employee {
  @employees.get(id) else panic("no employee is ever removed")
}

fn State.known_flag(self, key: FlagKey) -> Flag {
  @flags.get(key) else panic("only a flag is ever decided")
}

fn State.subject(self, flag: Flag) -> Employee { @known_employee(flag.finding.employee_id) }
