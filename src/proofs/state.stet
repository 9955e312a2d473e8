// The definitions and lemmas that only the proofs of the parts in state/ need. What a user relies
// on is claimed in those parts, and in rules.stet.
part of state

spec fn State.are_latest_of(self, latest: Map<Permission, FlagKey>, keys: [FlagKey]) -> Bool {
  @has_only_decisions(latest) and every key in keys { @covers(latest, key) }
}

spec fn State.has_only_decisions(self, latest: Map<Permission, FlagKey>) -> Bool {
  every permission, key in latest {
    @decisions.row(key) is not none
      and @flags.row(key) is some(flag)
      and permission == (flag.finding.employee_id, folded(flag.finding.system))
  }
}

// If the flag has been decided, `latest` has it or a later one.
spec fn State.covers(self, latest: Map<Permission, FlagKey>, key: FlagKey) -> Bool {
  if @decisions.row(key) is not none and @flags.row(key) is some(flag) {
    latest.get((flag.finding.employee_id, folded(flag.finding.system))) is some(last)
      and @turn(key) <= @turn(last)
  }
}

// `approvals` has each one that's in force, under its permission, and no other.
spec fn State.are_in_force(self, approvals: Map<Permission, FlagKey>, today: time.Date) -> Bool {
  @has_only_decisions(approvals)
    and (every _, key in approvals { @is_in_force(key, today) })
    and every key: FlagKey {
      if @is_in_force(key, today) and @flags.row(key) is some(flag) {
        approvals.get((flag.finding.employee_id, folded(flag.finding.system))) == key
      }
    }
}

spec fn has_gained_carries(before: State, after: State, number: Int, carries: [Carry?]) -> Bool {
  every key: FlagKey {
    if key.0 == number and 1 <= key.1 <= carries.size and carries[key.1 - 1] is not none {
      after.carries.row(key) == carries[key.1 - 1]
    } else {
      after.carries.row(key) == before.carries.row(key)
    }
  }
}

pub spec fn are_ascending(keys: [FlagKey]) -> Bool {
  every j in 0..keys.size {
    every i in 0..j { keys[i].1 < keys[j].1 }
  }
}

// All that `save_decision` does.
spec fn State.is_one_decision_after(
  self,
  earlier: State,
  key: FlagKey,
  decision: Decision,
) -> Bool {
  finding = earlier.flags.row(key)?.finding else return false
  identical(self, State {
    ..earlier,
    decisions: @decisions,
    employees: @employees,
    endings: @endings,
  })
    and @decisions.differs_only_at(earlier.decisions, key)
    and @decisions.row(key) == decision
    and (every id: Text {
      if decision.verdict is :withdraw and id == finding.employee_id {
        earlier.employees.row(id) is some(was)
          and @employees.row(id) is some(now)
          and now.is_without(was, folded(finding.system))
      } else {
        @employees.row(id) == earlier.employees.row(id)
      }
    })
    and every approval: FlagKey {
      if earlier.endings.row(approval) is none
          and @is_outdated(approval)
          and @flags.row(approval)?.finding.employee_id == finding.employee_id {
        @endings.row(approval) == Ending.by_directory
      } else {
        @endings.row(approval) == earlier.endings.row(approval)
      }
    }
}

proof fn one_more_subject(db: State, key: FlagKey, ticked: [Int], done: Int) {
  require 0 <= done < ticked.size
  claim every id: Text {
    db.is_on_any(id, key, ticked[..done + 1])
      == (db.is_on_any(id, key, ticked[..done])
        or db.flags.row((key.0, ticked[done]))?.finding.employee_id == id)
  }
}

proof fn removing_twice(was: Employee, once: Employee, twice: Employee, system: Text) {
  require once.is_without(was, system) and twice.is_without(once, system)
  claim twice == once and twice.is_without(was, system)

  filter_all(once.systems, held => folded(held) != system)
}

proof fn directory_step(
  first: State,
  previous: State,
  db: State,
  key: FlagKey,
  ticked: [Int],
  done: Int,
  decision: Decision,
) {
  require 0 <= done < ticked.size and identical(previous.flags, first.flags)
  require first.are_alike(key, (key.0, ticked[done]))
  require previous.has_directory_effects(first, key, ticked[..done], decision.verdict)
  require db.is_one_decision_after(previous, (key.0, ticked[done]), decision)
  claim db.has_directory_effects(first, key, ticked[..done + 1], decision.verdict)

  one_more_subject(first, key, ticked, done)
  if first.flags.row((key.0, ticked[done]))?.finding is some(finding)
      and decision.verdict is :withdraw
      and first.is_on_any(finding.employee_id, key, ticked[..done])
      and first.employees.row(finding.employee_id) is some(was)
      and previous.employees.row(finding.employee_id) is some(once)
      and db.employees.row(finding.employee_id) is some(twice) {
    removing_twice(was, once, twice, folded(finding.system))
  }
}

proof fn approval_step(
  first: State,
  previous: State,
  db: State,
  key: FlagKey,
  ticked: [Int],
  done: Int,
  decision: Decision,
) {
  require 0 <= done < ticked.size and identical(previous.flags, first.flags)
  require previous.decisions.row((key.0, ticked[done])) is none
  require previous.has_approval_effects(first, key, ticked[..done])
  require db.is_one_decision_after(previous, (key.0, ticked[done]), decision)
  claim db.has_approval_effects(first, key, ticked[..done + 1])

  one_more_subject(first, key, ticked, done)
  prove every approval: FlagKey {
    if previous.is_outdated(approval) { db.is_outdated(approval) }
  }

  prove every approval: FlagKey {
    if db.flags.row(approval)?.finding.employee_id
        != db.flags.row((key.0, ticked[done]))?.finding.employee_id {
      previous.is_outdated(approval) == db.is_outdated(approval)
    }
  }
}

// Each new withdrawal has taken its system away.
spec fn State.has_lost_withdrawn(self, earlier: State) -> Bool {
  every key: FlagKey {
    if @decisions.row(key) != earlier.decisions.row(key)
        and @decisions.row(key)?.verdict == :withdraw {
      @flags.row(key) is some(flag)
        and @employees.row(flag.finding.employee_id) is some(subject)
        and not scan_spec.has_system(subject, folded(flag.finding.system))
    }
  }
}

proof fn withdrawals_are_followed(
  first: State,
  db: State,
  key: FlagKey,
  ticked: [Int],
  decision: Decision,
) {
  require identical(db.flags, first.flags)
    and first.flags.row(key) is not none
    and first.decisions.row(key) is none
  require every number in ticked {
    first.are_alike(key, (key.0, number)) and first.decisions.row((key.0, number)) is none
  }

  require db.has_decided(first, key, ticked, decision)
  require db.has_directory_effects(first, key, ticked, decision.verdict)
  claim every id: Text {
    if db.employees.row(id) != first.employees.row(id) { is_withdrawal(first, db, id) }
  }

  claim db.has_lost_withdrawn(first)

  prove every other: FlagKey {
    if other.0 == key.0 and (other.1 == key.1 or ticked.has(other.1)) {
      first.flags.row(other) is some(flag)
        and first.is_on_any(flag.finding.employee_id, key, ticked)
    }
  }

  prove every other: FlagKey {
    if decision.verdict is :withdraw
        and other.0 == key.0
        and (other.1 == key.1 or ticked.has(other.1))
        and db.flags.row(other) is some(flag) {
      is_withdrawal(first, db, flag.finding.employee_id)
    }
  } by {
    if db.flags.row(other) is some(flag) {
      prove flags_on(db, flag.finding.employee_id).has((other, flag))
      prove first.employees.row(flag.finding.employee_id) is some(was)
        and db.employees.row(flag.finding.employee_id) == was.without(flag.finding.system)
    }
  }

  prove every id: Text {
    if decision.verdict is :withdraw and first.is_on_any(id, key, ticked) {
      is_withdrawal(first, db, id)
    }
  } by {
    if ticked.first_where(number => first.flags.row((key.0, number))?.finding.employee_id == id)
        is some(number) {
      prove db.flags.row((key.0, number)) is some(flag) and flag.finding.employee_id == id
    }
  }
}

// This is for privacy.stet.
pub proof fn earlier_decision_hides(
  one: State,
  other: State,
  viewer: Viewer,
  key: FlagKey,
  flag: Flag,
) {
  require one.looks_like(other, viewer) and one.saved_flag(key) == flag
  claim if one.is_visible(viewer, key)
      and one.earlier_decision(viewer, key, flag) returns was
      and other.earlier_decision(viewer, key, flag) returns now {
    was == now
  }
}
