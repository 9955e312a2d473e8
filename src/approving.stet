// Approvals, which are keeps that last until a date. This goes on from decisions.stet.
part of state

// ## Giving one

fn check_approval_date(verdict: Verdict, through: time.Date, today: time.Date) {
  if verdict is :withdraw {
    fail calls.invalid("Only a keep can have a date. Clear it to withdraw.", field: "through")
  }

  if not (1 <= through.day_number() - today.day_number() <= max_approval_days) {
    fail calls.invalid(
      "Choose a date from 1 to {max_approval_days} days after today, which is {today} in UTC.",
      field: "through",
    )
  }
}

// ## Being in force

// Whether this flag has an approval that's in force, unless there has been a later decision.
fn State.is_running(self, key: FlagKey, today: time.Date) -> Bool {
  @decisions.get(key)?.through is some(last_day) and today <= last_day and not @endings.has(key)
}

fn State.approvals_in_force(self, today: time.Date) -> Map<Permission, FlagKey> {
  // Older decisions make no difference, however many years of them there are.
  oldest = @decisions.all().keys().first_where(key => @is_running(key, today)) else return Map()
  var latest = @latest_decisions(@decisions.all().from(oldest).keys())
  latest.retain((_, key) => @is_running(key, today))
  latest
}

pub data Approval { key: FlagKey, flag: Flag, decision: Decision, ended: HandEnding? }

// Returns those in force, and those that were ended by hand.
pub fn State.approvals(self, viewer: Viewer, today: time.Date) -> List<Approval> {
  viewer.check_handles_approvals()
  ended = @endings.all().keys().filter(key => @hand_ending(key) is not none)
  (@approvals_in_force(today).values() + ended).map(key => Approval {
    key,
    flag: @known_flag(key),
    decision: @decisions.get(key) else panic("an approval is a decision"),
    ended: @hand_ending(key),
  })
}

fn State.hand_ending(self, key: FlagKey) -> HandEnding? {
  if @endings.get(key) is some(:by_hand(ended)) { ended } else { none }
}

fn Viewer.check_handles_approvals(self) {
  if not @sees_everything() {
    fail calls.forbidden("Approvals are for security reviewers and administrators.")
  }
}

fn State.known_flag(self, key: FlagKey) -> Flag {
  @flags.get(key) else panic("only a flag is ever decided")
}

// ## Carrying over

// Returns what each of these flags would carry over, in a review that started today.
pub fn State.carries_for(
  self,
  _admin: Staff,
  flags: [Flag],
  today: time.Date,
  asks_everything: Bool,
) -> List<Carry?> {
  approvals = if asks_everything { Map<Permission, FlagKey>() } else { @approvals_in_force(today) }
  flags.map(flag => @carry_for(flag.finding, approvals))
}

fn State.carry_for(self, finding: Finding, approvals: Map<Permission, FlagKey>) -> Carry? {
  if approvals.is_empty() { return none }  // This saves working out the system's key.
  approval = try approvals.get((finding.employee_id, key_of(finding.system)))

  // A change of job has already ended the approval, but this way the proof needn't rely on that.
  approved = @known_flag(approval).finding
  if job_key(approved.department, approved.title) != job_key(finding.department, finding.title) {
    return none
  }

  Carry {
    approval,
    through: @decisions.get(approval)?.through else panic("an approval has a date"),
  }
}

// A flag that has since been decided is no longer carried over.
pub fn State.is_carried(self, key: FlagKey) -> Bool {
  @carries.has(key) and not @decisions.has(key)
}

pub fn State.carry(self, viewer: Viewer, key: FlagKey) -> Carry? {
  if @is_carried(key) and viewer.may_see(try @flags.get(key)) { @carries.get(key) } else { none }
}

// ## Ending one

// Returns the flag that starts waiting, if the open review had carried the approval over.
pub fn State.end_approval(edit self, tx: Tx, key: FlagKey, reason: NewReason) -> FlagKey? {
  viewer = @viewer_for(tx.user_id, tx.role)
  viewer.check_handles_approvals()
  flag = @flag(viewer, key)
  if @is_own(viewer, flag) {
    fail calls.forbidden("This is your own access, so someone else has to end its approval.")
  }

  if @hand_ending(key) is some(first) {
    fail calls.invalid("{@account_name(first.made.user_id)} has already ended that approval.")
  }

  their_flags = @flags.all_with_key(it => it.employee, flag.finding.employee_id).keys()
  latest =
    @latest_decisions(their_flags).get((flag.finding.employee_id, key_of(flag.finding.system)))
  if latest != key or not @is_running(key, time.date(tx.now)) {
    fail calls.invalid("That approval isn't in force.")
  }

  carrier =
    their_flags.first_where(it => is_decidable(self, it) and @carries.get(it)?.approval == key)
  @endings.insert(key, :by_hand(HandEnding { reason, made: stamp(tx) }))
  if carrier is some(carried) { @carries.remove(carried) }
  carrier
}

// The ending is saved, so that changing the directory back revives nothing.
fn State.end_outdated_approvals(edit self, employee_id: Str) {
  for key in @outdated_approvals(employee_id) { @endings.put(key, :by_directory) }
}

fn State.outdated_approvals(self, employee_id: Str) -> List<FlagKey> {
  approvals = @flags
    .all_with_key(it => it.employee, employee_id)
    .keys()
    .filter(key => @decisions.get(key)?.through is not none and not @endings.has(key))
  if approvals.is_empty() { return [] }

  // Calling `holds` for each approval would be too slow for a large import.
  employee = @known_employee(employee_id)
  held = Set.of(employee.systems.map(system => key_of(system)))
  job = job_key(employee.department, employee.title)
  approvals.filter(key => {
    finding = @known_flag(key).finding
    employee.has_left
      or not held.has(key_of(finding.system))
      or job_key(finding.department, finding.title) != job
  })
}

fn job_key(department: Str, title: Str) -> (Text, Text) { (key_of(department), key_of(title)) }
