// What the proofs need to know of `latest_decisions` and `approvals_in_force`.
part of state

spec fn State.are_latest_of(self, latest: Map<Permission, FlagKey>, keys: [FlagKey]) -> Bool {
  @has_only_decisions(latest) and every key in keys { @covers(latest, key) }
}

spec fn State.has_only_decisions(self, latest: Map<Permission, FlagKey>) -> Bool {
  every permission, key in latest {
    @decisions.row(key) is not none
      and @flags.row(key) is some(flag)
      and permission == (flag.finding.employee_id, folded(flag.finding.system))
  }
}

// If the flag has been decided, `latest` has it or a later one.
spec fn State.covers(self, latest: Map<Permission, FlagKey>, key: FlagKey) -> Bool {
  if @decisions.row(key) is not none and @flags.row(key) is some(flag) {
    latest.get((flag.finding.employee_id, folded(flag.finding.system))) is some(last)
      and key <= last
  }
}

// `approvals` has each one that's in force, under its permission, and no other.
spec fn State.are_in_force(self, approvals: Map<Permission, FlagKey>, today: time.Date) -> Bool {
  @has_only_decisions(approvals)
    and (every _, key in approvals { @is_in_force(key, today) })
    and every key: FlagKey {
      if @is_in_force(key, today) and @flags.row(key) is some(flag) {
        approvals.get((flag.finding.employee_id, folded(flag.finding.system))) == key
      }
    }
}

spec fn has_gained_carries(before: State, after: State, number: Int, carries: [Carry?]) -> Bool {
  every key: FlagKey {
    if key.0 == number and 1 <= key.1 <= carries.size and carries[key.1 - 1] is not none {
      after.carries.row(key) == carries[key.1 - 1]
    } else {
      after.carries.row(key) == before.carries.row(key)
    }
  }
}
