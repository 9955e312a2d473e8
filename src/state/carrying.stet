// Carrying an approval over to a later review, which then spares its flag from being asked about.
part of state

// A flag that has since been decided is no longer carried over.
pub fn State.is_carried(self, key: FlagKey) -> Bool {
  @carries.has(key) and not @decisions.has(key)
}

pub fn State.carry(self, viewer: Viewer, key: FlagKey) -> Carry? {
  if @is_carried(key) and viewer.may_see(try @flags.get(key)) { @carries.get(key) } else { none }
}

// Returns what each of these flags would carry over, in a review that started today.
pub fn State.carries_for(
  self,
  _admin: Staff,
  flags: [Flag],
  today: time.Date,
  asks_everything: Bool,
) -> List<Carry?> {
  claim result.size == flags.size
  claim every i, flag in flags {
    if asks_everything {
      result[i] is none
    } else {
      @is_right_carry(result[i], flag.finding, today)
    }
  }

  approvals = if asks_everything { Map<Permission, FlagKey>() } else { @approvals_in_force(today) }
  flags.map(flag => @carry_for(flag.finding, approvals))
}

fn State.carry_for(self, finding: Finding, approvals: Map<Permission, FlagKey>) -> Carry? {
  claim every today: time.Date {
    if @are_in_force(approvals, today) { @is_right_carry(result, finding, today) }
  }

  if approvals.is_empty() { return none }  // This saves working out the system's key.
  approval = try approvals.get(permission_of(finding))

  // A change of job has already ended the approval, but this way the proof needn't rely on that.
  approved = @known_flag(approval).finding
  if not JobKey(approved.department, approved.title).fits(finding) { return none }

  Carry {
    approval,
    through: @decisions.get(approval)?.through else panic("an approval has a date"),
  }
}

// `carry` is of the approval in force for this person, job and system, or is none if there's none.
spec fn State.is_right_carry(self, carry: Carry?, finding: Finding, today: time.Date) -> Bool {
  if carry is some(given) {
    @approves(given.approval, finding, today)
      and @decisions.row(given.approval)?.through == given.through
  } else {
    every key: FlagKey { not @approves(key, finding, today) }
  }
}

spec fn State.approves(self, key: FlagKey, finding: Finding, today: time.Date) -> Bool {
  @is_in_force(key, today)
    and @flags.row(key)?.finding is some(approved)
    and approved.employee_id == finding.employee_id
    and folded(approved.department) == folded(finding.department)
    and folded(approved.title) == folded(finding.title)
    and folded(approved.system) == folded(finding.system)
}
