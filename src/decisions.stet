// Who may decide a flag, hand it over or confirm its removal. This goes on from access.stet.
part of state

// ## Decisions

pub fn State.decision(self, viewer: Viewer, key: FlagKey) -> Decision? {
  if viewer.may_see(try @flags.get(key)) { @decisions.get(key) } else { none }
}

// Where a flag comes among the decisions on its permission. A review that an earlier release
// started can have a flag for each of two spellings. Those go by when they're decided.
fn State.turn(self, key: FlagKey) -> (Int, Int, Int) {
  made_at: Int? = @decisions.read(key, it => Int(it.made.at.ms()))
  (key.0, made_at else Int.max_value(), key.1)
}

// `found` has the last decision on this flag's permission, before its own, that the viewer may see.
pub spec fn State.is_earlier_decision(self, viewer: Viewer, key: FlagKey, found: FlagKey?) -> Bool {
  (if found is some(last) { @is_seen_before(viewer, key, last) }) and every other: FlagKey {
    if @is_seen_before(viewer, key, other) { found is some(last) and @turn(other) <= @turn(last) }
  }
}

spec fn State.is_seen_before(self, viewer: Viewer, key: FlagKey, other: FlagKey) -> Bool {
  @is_same_permission(key, other)
    and @is_visible(viewer, other)
    and @decisions.row(other) is not none
    and @turn(other) < @turn(key)
}

pub fn State.earlier_decision(self, viewer: Viewer, key: FlagKey, flag: Flag) -> FlagKey? {
  proved require @flags.row(key) == flag
  claim @is_earlier_decision(viewer, key, result)

  (system, own_turn) = (key_of(flag.finding.system), @turn(key))
  their_flags = @flags.all_with_key(it => it.employee, flag.finding.employee_id).keys()
  var found: FlagKey? = none

  // This starts with the newest, so that once it has found one it works out few more keys.
  for position, other in reverse their_flags {
    invariant if found is some(last) { @is_seen_before(viewer, key, last) }
    invariant every done in their_flags[position..] {
      if @is_seen_before(viewer, key, done) { found is some(last) and @turn(done) <= @turn(last) }
    }

    if not @decisions.has(other) or own_turn <= @turn(other) { continue }
    if found is some(last) and @turn(other) <= @turn(last) { continue }
    decided = @known_flag(other)
    if viewer.may_see(decided) and key_of(decided.finding.system) == system { found = other }
  }

  found
}

// Returns why the viewer can't act on a flag that they can see, or none if they can. The page shows
// this in place of the form.
pub fn State.obstacle(self, viewer: Viewer, key: FlagKey, flag: Flag) -> Text? {
  claim (result is none)
    == (not @is_own(viewer, flag) and not @decisions.has(key) and @is_open(key.0))

  if @decisions.get(key) is some(first) {
    verb = if first.verdict is :keep { "kept" } else { "withdrawn" }
    return "{@account_name(first.made.user_id)} has already {verb} this, and the first decision stands."
  }

  if not @is_open(key.0) {
    if @is_carried(key) {
      return "The review has been closed, so this stays carried over."
    }

    return "The review was closed before anyone decided this."
  }

  if @is_own(viewer, flag) {
    return "This is your own access, so someone else has to review it."
  }

  none
}

// A flag that's carried over can be decided, but is in nobody's queue.
pub fn State.is_in_queue(self, viewer: Viewer, key: FlagKey, flag: Flag) -> Bool {
  @obstacle(viewer, key, flag) is none and not @is_carried(key)
}

// Returns the open review and how many of its flags wait for this member, if any do. It's for their
// reminder, which is sent with no caller.
pub fn State.waiting_for(self, member: members.Member) -> (Review, Int)? {
  if member.disabled { return none }
  viewer = @viewer_for(member.id, member.role) catch _ { return none }
  count = @flags_in(viewer, @latest_review())
    .count(((key, flag)) => { viewer.was_asked(flag) and @is_in_queue(viewer, key, flag) })

  if count == 0 { none } else { (try @reviews.get(@latest_review()), count) }
}

// Whether this flag is one of those that `waiting_for` counts.
pub fn State.waits_for(self, key: FlagKey, member: members.Member) -> Bool {
  viewer = @viewer_for(member.id, member.role) catch _ { return false }
  @flags.get(key) is some(flag) and viewer.was_asked(flag) and @is_in_queue(viewer, key, flag)
}

fn State.flag_to_act_on(self, tx: Tx, key: FlagKey) -> Flag {
  viewer = @viewer_for(tx.user_id, tx.role)
  flag = @flag(viewer, key)
  if @obstacle(viewer, key, flag) is some(obstacle) { fail calls.forbidden(obstacle) }
  flag
}

// Gives the open flag and each ticked one a decision of its own. `ticked` has their numbers.
pub fn State.decide(
  edit self,
  tx: Tx,
  key: FlagKey,
  verdict: Verdict,
  reason: NewReason,
  through: time.Date? = none,
  ticked: [Int] = [],
) {
  // The rules would let this refuse everyone, or save another verdict.
  claim succeeds
    == (may_decide(old self, key, tx)
      and may_tick(old self, key, ticked, tx)
      and is_well_dated(verdict, through, tx))

  // It decides the open flag and the ticked ones, all or none, and no other.
  claim if fails { identical(self, old self) }
  claim if succeeds {
    @has_decided(old self, key, ticked, Decision { verdict, reason, made: stamp(tx), through })
  }

  // However many are ticked, each decision has the same effects, and there are no others.
  claim if succeeds { @has_directory_effects(old self, key, ticked, verdict) }
  claim if succeeds { @has_approval_effects(old self, key, ticked) }

  // No tick gets a flag decided that the caller couldn't have decided alone.
  claim every other: FlagKey {
    if @decisions.row(other) != (old @decisions).row(other) { may_decide(old self, other, tx) }
  }

  // The proofs of the rules need these.
  claim if succeeds and through is some(last_day) {
    verdict is :keep and 1 <= last_day.day_number() - time.date(tx.now).day_number() <= 365
  }

  claim if succeeds { @has_lost_withdrawn(old self) }

  claim every id: Text {
    if @employees.row(id) != (old @employees).row(id) { is_withdrawal(old self, self, id) }
  }

  @check_ticked(tx, key, @flag_to_act_on(tx, key), ticked)
  if through is some(last_day) { check_approval_date(verdict, last_day, time.date(tx.now)) }
  decision = Decision { verdict, reason, made: stamp(tx), through }
  @save_decision(key, decision)
  for done, number in ticked {
    invariant @has_decided(old self, key, ticked[..done], decision)
    invariant @has_directory_effects(old self, key, ticked[..done], verdict)
    invariant @has_approval_effects(old self, key, ticked[..done])

    spec previous = self
    prove (old self).are_alike(key, (key.0, number))
    @save_decision((key.0, number), decision)
    proof directory_step(old self, previous, self, key, ticked, done, decision)
    proof approval_step(old self, previous, self, key, ticked, done, decision)
  }

  prove ticked[..ticked.size] == ticked
  proof withdrawals_are_followed(old self, self, key, ticked, decision)
}

fn State.save_decision(edit self, key: FlagKey, decision: Decision) {
  claim @is_one_decision_after(old self, key, decision)

  flag = @known_flag(key)
  @decisions.insert(key, decision)
  if decision.verdict is :withdraw {
    @employees.put(flag.finding.employee_id, @subject(flag).without(flag.finding.system))
  }

  @end_outdated_approvals(flag.finding.employee_id)
}

spec fn may_decide(db: State, key: FlagKey, tx: Tx) -> Bool {
  is_decidable(db, key)
    and is_about_someone_else(db, key, tx)
    and (is_by_security(tx) or is_asked_of(db, key, tx.user_id))
}

// ## Removals

pub data Withdrawal {
  key: FlagKey,
  finding: Finding,
  email: Text,
  made: Stamp,
  removed: Stamp?,
  kept_in: Text?,
}

// `kept_in` names the review that has set this removal aside, and is none if none has.
pub spec fn State.is_rightly_set_aside(self, key: FlagKey, kept_in: Text?) -> Bool {
  if @removals.row(key) is not none { return kept_in is none }
  name = kept_in else return every kept: FlagKey { not @is_kept_since(key, kept) }
  any kept: FlagKey {
    @is_kept_since(key, kept) and @reviews.row(kept.0)?.name == name
  }
}

// Whether `kept` is a later flag on the same permission, and keeping it is the latest
// decision on that permission.
spec fn State.is_kept_since(self, key: FlagKey, kept: FlagKey) -> Bool {
  @turn(key) < @turn(kept)
    and @is_same_permission(key, kept)
    and @decisions.row(kept)?.verdict == :keep
    and every later: FlagKey {
      if @turn(kept) < @turn(later) and @is_same_permission(key, later) {
        @decisions.row(later) is none
      }
    }
}

spec fn State.is_same_permission(self, key: FlagKey, other_key: FlagKey) -> Bool {
  @flags.row(key) is some(flag)
    and @flags.row(other_key) is some(other)
    and flag.finding.employee_id == other.finding.employee_id
    and folded(flag.finding.system) == folded(other.finding.system)
}

// An employee's id, and a system's key.
type Permission = (Text, Text)

fn State.permission_at(self, key: FlagKey) -> Permission? {
  @flags.get(key).map(flag => (flag.finding.employee_id, key_of(flag.finding.system)))
}

// Finds which of these flags has the latest decision on each permission.
fn State.latest_decisions(self, keys: [FlagKey]) -> Map<Permission, FlagKey> {
  claim @are_latest_of(result, keys)

  var latest = Map<Permission, FlagKey>()
  for done, key in keys {
    invariant @are_latest_of(latest, keys[..done])

    if not @decisions.has(key) { continue }
    permission = @permission_at(key) else panic("only a flag is ever decided")
    if latest.get(permission) is some(known) and @turn(key) < @turn(known) { continue }
    latest[permission] = key
  }

  latest
}

// If this flag's removal is set aside, returns the name of the review that kept the permission.
fn State.kept_in(self, key: FlagKey, latest: Map<Permission, FlagKey>) -> Text? {
  proved require @has_only_decisions(latest)
  proved require every other: FlagKey {
    if @is_same_permission(key, other) { @covers(latest, other) }
  }

  claim @is_rightly_set_aside(key, result)

  if @removals.has(key) { return none }
  last = try latest.get(try @permission_at(key))
  if @turn(last) <= @turn(key) or @decisions.get(last)?.verdict != :keep { return none }
  @reviews.get(last.0)?.name else panic("no review is ever removed")
}

fn Viewer.check_handles_removals(self) {
  if not @sees_everything() {
    fail calls.forbidden("Removals are for security reviewers and administrators.")
  }
}

pub fn State.withdrawals(self, viewer: Viewer) -> List<Withdrawal> {
  claim if succeeds {
    every it in result { @is_rightly_set_aside(it.key, it.kept_in) }
  }

  viewer.check_handles_removals()
  latest = @latest_decisions(@decisions.all().keys())
  var withdrawals = List<Withdrawal>()
  for row in @decisions.all() {
    invariant every it in withdrawals { @is_rightly_set_aside(it.key, it.kept_in) }

    (key, decision) = (row.key(), row.value())
    if decision.verdict is :keep { continue }
    flag = @flag(viewer, key)
    withdrawals.push(Withdrawal {
      key,
      finding: flag.finding,
      email: @subject(flag).email,
      made: decision.made,
      removed: @removals.get(key),
      kept_in: @kept_in(key, latest),
    })
  }

  withdrawals
}

pub fn State.confirm_removal(edit self, tx: Tx, key: FlagKey) {
  claim succeeds == may_confirm(old self, key, tx)  // The rules would let this refuse everyone.

  viewer = @viewer_for(tx.user_id, tx.role)
  viewer.check_handles_removals()
  flag = @flag(viewer, key)
  if @is_own(viewer, flag) {
    fail calls.forbidden("This is your own access, so someone else has to confirm that it's gone.")
  }

  if @decisions.get(key)?.verdict != :withdraw {
    fail calls.invalid("That permission hasn't been withdrawn.")
  }

  if @removals.get(key) is some(first) {
    fail calls.invalid("{@account_name(first.user_id)} has already confirmed that.")
  }

  their_flags = @flags.all_with_key(it => it.employee, flag.finding.employee_id).keys()
  if @kept_in(key, @latest_decisions(their_flags)) is some(review) {
    fail calls.invalid(
      "That permission has been kept since, in {review}, so it should stay switched on."
    )
  }

  @removals.insert(key, stamp(tx))
}

spec fn may_confirm(db: State, key: FlagKey, tx: Tx) -> Bool {
  is_by_security(tx)
    and is_about_someone_else(db, key, tx)
    and db.decisions.row(key)?.verdict == :withdraw
    and db.removals.row(key) is none
    and every kept: FlagKey { not db.is_kept_since(key, kept) }
}

// ## For privacy.stet

// What has become of a flag.
pub data Fate { key: FlagKey, decision: Decision?, removal: Stamp?, ending: Ending? }

// No mutation can use this, since the rules couldn't be proved of it.
pub fn State.suppose(edit self, fate: Fate) {
  Fate { key, decision, removal, ending } = fate
  if decision is some(made) { @decisions.put(key, made) } else { @decisions.remove(key) }
  if removal is some(made) { @removals.put(key, made) } else { @removals.remove(key) }
  if ending is some(made) { @endings.put(key, made) } else { @endings.remove(key) }
}

// All that differs is what has become of flags that the viewer may not see.
pub spec fn State.looks_like(self, other: State, viewer: Viewer) -> Bool {
  identical(self, State { ..other, decisions: @decisions, removals: @removals, endings: @endings })
    and every key: FlagKey {
      if @is_visible(viewer, key) { identical(@decisions.row(key), other.decisions.row(key)) }
    }
}
