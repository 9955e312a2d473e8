// Deciding a flag, along with any that are ticked.
part of state

pub fn State.decision(self, viewer: Viewer, key: FlagKey) -> Decision? {
  if viewer.may_see(try @flags.get(key)) { @decisions.get(key) } else { none }
}

// Gives the open flag and each ticked one a decision of its own. `ticked` has their numbers.
pub fn State.decide(
  edit self,
  tx: Tx,
  key: FlagKey,
  verdict: Verdict,
  reason: NewReason,
  through: time.Date? = none,
  ticked: [Int] = [],
) {
  // The rules would let this refuse everyone, or save another verdict.
  claim succeeds
    == (may_decide(old self, key, tx)
      and may_tick(old self, key, ticked, tx)
      and is_well_dated(verdict, through, tx))

  // It decides the open flag and the ticked ones, all or none, and no other.
  claim if fails { identical(self, old self) }
  claim if succeeds {
    @has_decided(old self, key, ticked, Decision { verdict, reason, made: stamp(tx), through })
  }

  // However many are ticked, each decision has the same effects, and there are no others.
  claim if succeeds { @has_directory_effects(old self, key, ticked, verdict) }
  claim if succeeds { @has_approval_effects(old self, key, ticked) }

  // No tick gets a flag decided that the caller couldn't have decided alone.
  claim every other: FlagKey {
    if @decisions.row(other) != (old @decisions).row(other) { may_decide(old self, other, tx) }
  }

  // The proofs of the rules need these. The first repeats the 365 of `is_well_dated`.
  claim if succeeds and through is some(last_day) {
    verdict is :keep and 1 <= last_day.day_number() - time.date(tx.now).day_number() <= 365
  }

  claim if succeeds { @has_lost_withdrawn(old self) }

  claim every id: Text {
    if @employees.row(id) != (old @employees).row(id) { is_withdrawal(old self, self, id) }
  }

  @check_ticked(tx, key, @flag_to_act_on(tx, key), ticked)
  if through is some(last_day) { check_approval_date(verdict, last_day, time.date(tx.now)) }
  decision = Decision { verdict, reason, made: stamp(tx), through }
  @save_decision(key, decision)
  for done, number in ticked {
    invariant @has_decided(old self, key, ticked[..done], decision)
    invariant @has_directory_effects(old self, key, ticked[..done], verdict)
    invariant @has_approval_effects(old self, key, ticked[..done])

    spec previous = self
    prove (old self).are_alike(key, (key.0, number))
    @save_decision((key.0, number), decision)
    proof directory_step(old self, previous, self, key, ticked, done, decision)
    proof approval_step(old self, previous, self, key, ticked, done, decision)
  }

  prove ticked[..ticked.size] == ticked
  proof withdrawals_are_followed(old self, self, key, ticked, decision)
}

fn State.save_decision(edit self, key: FlagKey, decision: Decision) {
  claim @is_one_decision_after(old self, key, decision)

  flag = @known_flag(key)
  @decisions.insert(key, decision)
  if decision.verdict is :withdraw {
    @employees.put(flag.finding.employee_id, @subject(flag).without(flag.finding.system))
  }

  @end_outdated_approvals(flag.finding.employee_id)
}

spec fn may_decide(db: State, key: FlagKey, tx: Tx) -> Bool {
  is_decidable(db, key)
    and is_about_someone_else(db, key, tx)
    and (is_by_security(tx) or is_asked_of(db, key, tx.user_id))
}

// ## What a save does

// The open flag and the ticked ones have this decision, and no other decision has changed.
spec fn State.has_decided(
  self,
  earlier: State,
  key: FlagKey,
  ticked: [Int],
  decision: Decision,
) -> Bool {
  every other: FlagKey {
    if other.0 == key.0 and (other.1 == key.1 or ticked.has(other.1)) {
      @decisions.row(other) == decision
    } else {
      @decisions.row(other) == earlier.decisions.row(other)
    }
  }
}

// The open flag or a ticked one is on this employee.
spec fn State.is_on_any(self, id: Text, key: FlagKey, ticked: [Int]) -> Bool {
  opaque

  @flags.row(key)?.finding.employee_id == id
    or any number in ticked { @flags.row((key.0, number))?.finding.employee_id == id }
}

// A withdrawal has taken the system from each of their employees, and nothing else has changed.
spec fn State.has_directory_effects(
  self,
  earlier: State,
  key: FlagKey,
  ticked: [Int],
  verdict: Verdict,
) -> Bool {
  system = earlier.flags.row(key)?.finding.system else return false
  every id: Text {
    if verdict is :withdraw and earlier.is_on_any(id, key, ticked) {
      earlier.employees.row(id) is some(was)
        and @employees.row(id) is some(now)
        and now.is_without(was, folded(system))
    } else {
      @employees.row(id) == earlier.employees.row(id)
    }
  }
}

// Their employees' outdated approvals have ended, and no other has.
spec fn State.has_approval_effects(self, earlier: State, key: FlagKey, ticked: [Int]) -> Bool {
  every approval: FlagKey {
    if earlier.endings.row(approval) is none
        and @is_outdated(approval)
        and @flags.row(approval) is some(flag)
        and earlier.is_on_any(flag.finding.employee_id, key, ticked) {
      @endings.row(approval) == Ending.by_directory
    } else {
      @endings.row(approval) == earlier.endings.row(approval)
    }
  }
}
