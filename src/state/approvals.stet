// Approvals, which are keeps that last until a date.
part of state

// ## Giving one

fn check_approval_date(verdict: Verdict, through: time.Date, today: time.Date) {
  if verdict is :withdraw {
    fail calls.invalid("Only a keep can have a date. Clear it to withdraw.", field: "through")
  }

  if not (1 <= through.day_number() - today.day_number() <= max_approval_days) {
    fail calls.invalid(
      "Choose a date from 1 to {max_approval_days} days after today, which is {today} in UTC.",
      field: "through",
    )
  }
}

// ## Being in force

// This flag was kept through today or later, and the approval hasn't ended early.
pub spec fn State.is_in_force(self, key: FlagKey, today: time.Date) -> Bool {
  @flags.row(key) is not none
    and @decisions.row(key)?.through is some(last_day)
    and today <= last_day
    and @endings.row(key) is none
    and every later: FlagKey {
      if @turn(key) < @turn(later) and @is_same_permission(key, later) {
        @decisions.row(later) is none
      }
    }
}

// Whether this flag has an approval that's in force, unless there has been a later decision.
fn State.is_running(self, key: FlagKey, today: time.Date) -> Bool {
  @decisions.get(key)?.through is some(last_day) and today <= last_day and not @endings.has(key)
}

fn State.approvals_in_force(self, today: time.Date) -> Map<Permission, FlagKey> {
  claim @are_in_force(result, today)

  // Older reviews' decisions make no difference, however many years of them there are.
  decided = @decisions.all().keys()
  oldest = decided.first_where(key => @is_running(key, today)) else return Map()
  var latest = @latest_decisions(decided.filter(key => oldest.0 <= key.0))
  prove every key: FlagKey {
    if @is_running(key, today) { oldest.0 <= key.0 }
  }

  prove every key: FlagKey {
    if oldest.0 <= key.0 { @covers(latest, key) }
  }

  prove every _, key in latest {
    if @is_running(key, today) { @is_in_force(key, today) }
  }

  prove every key: FlagKey {
    if @is_in_force(key, today) and @flags.row(key) is some(flag) {
      latest.get((flag.finding.employee_id, folded(flag.finding.system))) == key
    }
  }

  latest.retain((_, key) => @is_running(key, today))
  latest
}

pub data Approval { key: FlagKey, flag: Flag, decision: Decision, ended: HandEnding? }

// Returns those in force, and those that were ended by hand.
pub fn State.approvals(self, viewer: Viewer, today: time.Date) -> List<Approval> {
  claim if succeeds {
    every it in result { @is_fairly_listed(it.key, it.ended is not none, today) }
  }

  claim every key: FlagKey {
    if succeeds and @is_in_force(key, today) {
      any it in result { it.key == key and it.ended is none }
    }
  }

  viewer.check_sees_everything("Approvals")
  ended = @endings.all().keys().filter(key => @hand_ending(key) is not none)
  (@approvals_in_force(today).values() + ended).map(key => Approval {
    key,
    flag: @known_flag(key),
    decision: @decisions.get(key) else panic("an approval is a decision"),
    ended: @hand_ending(key),
  })
}

pub spec fn State.is_fairly_listed(self, key: FlagKey, is_ended: Bool, today: time.Date) -> Bool {
  if is_ended { @endings.row(key) is some(:by_hand(_)) } else { @is_in_force(key, today) }
}

fn State.hand_ending(self, key: FlagKey) -> HandEnding? {
  if @endings.get(key) is some(:by_hand(ended)) { ended } else { none }
}

// ## Ending one by hand

// Returns the flag that starts waiting, if the open review had carried the approval over.
pub fn State.end_approval(edit self, tx: Tx, key: FlagKey, reason: NewReason) -> FlagKey? {
  claim succeeds == may_end(old self, key, tx)  // The rules would let this refuse everyone.
  claim @endings.differs_only_at(old @endings, key)
  claim if succeeds {
    @endings.row(key) == Ending.by_hand(HandEnding { reason, made: stamp(tx) })
  }

  viewer = @viewer_for(tx.user_id, tx.role)
  viewer.check_sees_everything("Approvals")
  flag = @flag(viewer, key)
  if @is_own(viewer, flag) {
    fail calls.forbidden("This is your own access, so someone else has to end its approval.")
  }

  if @hand_ending(key) is some(first) {
    fail calls.invalid("{@account_name(first.made.user_id)} has already ended that approval.")
  }

  their_flags = @flag_keys_on(flag.finding.employee_id)
  latest = @latest_decisions(their_flags).get(permission_of(flag.finding))
  if latest != key or not @is_running(key, time.date(tx.now)) {
    fail calls.invalid("That approval isn't in force.")
  }

  carrier = their_flags.first_where(it => not @is_settled(it) and @carries.get(it)?.approval == key)
  @endings.insert(key, :by_hand(HandEnding { reason, made: stamp(tx) }))
  if carrier is some(carried) { @carries.remove(carried) }
  carrier
}

spec fn may_end(db: State, key: FlagKey, tx: Tx) -> Bool {
  is_by_security(tx)
    and is_about_someone_else(db, key, tx)
    and db.is_in_force(key, time.date(tx.now))
}

// ## Ending those that the directory has outdated

// This is an approval whose employee has left, no longer has the system, or has another job than
// its flag shows.
spec fn State.is_outdated(self, key: FlagKey) -> Bool {
  finding = @flags.row(key)?.finding else return false
  employee = @employees.row(finding.employee_id) else return false
  @decisions.row(key)?.through is not none
    and (employee.has_left
      or not scan_spec.has_system(employee, folded(finding.system))
      or folded(employee.department) != folded(finding.department)
      or folded(employee.title) != folded(finding.title))
}

// It's outdated and has no ending yet.
spec fn State.is_due_to_end(self, key: FlagKey) -> Bool {
  @is_outdated(key) and @endings.row(key) is none
}

// The ending is saved, so that changing the directory back revives nothing.
fn State.end_outdated_approvals(edit self, employee_id: Str) {
  claim identical(self, State { ..old self, endings: @endings })
  claim every key: FlagKey {
    if old @is_due_to_end(key) and @flags.row(key)?.finding.employee_id == employee_id {
      @endings.row(key) == Ending.by_directory
    } else {
      @endings.row(key) == (old @endings).row(key)
    }
  }

  their_flags = @flag_keys_on(employee_id)
  if not their_flags.any(key => @has_unended_approval(key)) { return }

  // Calling `holds` for each approval would be too slow for a large import.
  employee = @known_employee(employee_id)
  held = Set.of(employee.system_keys())
  for done, key in their_flags {
    invariant every other: FlagKey {
      if old @is_due_to_end(other) and their_flags[..done].has(other) {
        @endings.row(other) == Ending.by_directory
      } else {
        @endings.row(other) == (old @endings).row(other)
      }
    }

    if @has_unended_approval(key) and has_moved_on(employee, held, @known_flag(key).finding) {
      @endings.put(key, :by_directory)
    }
  }
}

fn State.has_unended_approval(self, key: FlagKey) -> Bool {
  @decisions.get(key)?.through is not none and not @endings.has(key)
}

fn has_moved_on(employee: Employee, held: Set<Text>, finding: Finding) -> Bool {
  employee.has_left
    or not held.has(key_of(finding.system))
    or not JobKey(employee.department, employee.title).fits(finding)
}

// A loop that puts employees needs this as its invariant.
pub spec fn State.keeps_ending_rules(self, earlier: State) -> Bool {
  every key: FlagKey {
    (if @is_due_to_end(key) { earlier.is_due_to_end(key) })
      and (@endings.row(key) == earlier.endings.row(key)
        or (earlier.endings.row(key) is none and @endings.row(key) == Ending.by_directory))
  }
}
