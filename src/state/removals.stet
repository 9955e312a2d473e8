// The withdrawn permissions, and confirming that each has been switched off.
part of state

// `email` is the employee's current address. If the removal is set aside, `kept_in` names the
// review that has since kept the permission.
pub data Withdrawal {
  key: FlagKey,
  finding: Finding,
  email: Text,
  made: Stamp,
  removed: Stamp?,
  kept_in: Text?,
}

pub fn State.withdrawals(self, viewer: Viewer) -> List<Withdrawal> {
  claim if succeeds {
    every it in result { @is_rightly_set_aside(it.key, it.kept_in) }
  }

  viewer.check_sees_everything("Removals")
  latest = @latest_decisions(@decisions.all().keys())
  var withdrawals = List<Withdrawal>()
  for row in @decisions.all() {
    invariant every it in withdrawals { @is_rightly_set_aside(it.key, it.kept_in) }

    (key, decision) = (row.key(), row.value())
    if decision.verdict is :keep { continue }
    flag = @flag(viewer, key)
    withdrawals.push(Withdrawal {
      key,
      finding: flag.finding,
      email: @subject(flag).email,
      made: decision.made,
      removed: @removals.get(key),
      kept_in: @kept_in(key, latest),
    })
  }

  withdrawals
}

pub fn State.confirm_removal(edit self, tx: Tx, key: FlagKey) {
  claim succeeds == may_confirm(old self, key, tx)  // The rules would let this refuse everyone.

  viewer = @viewer_for(tx.user_id, tx.role)
  viewer.check_sees_everything("Removals")
  flag = @flag(viewer, key)
  if @is_own(viewer, flag) {
    fail calls.forbidden("This is your own access, so someone else has to confirm that it's gone.")
  }

  if @decisions.get(key)?.verdict != :withdraw {
    fail calls.invalid("That permission hasn't been withdrawn.")
  }

  if @removals.get(key) is some(first) {
    fail calls.invalid("{@account_name(first.user_id)} has already confirmed that.")
  }

  their_flags = @flag_keys_on(flag.finding.employee_id)
  if @kept_in(key, @latest_decisions(their_flags)) is some(review) {
    fail calls.invalid(
      "That permission has been kept since, in {review}, so it should stay switched on."
    )
  }

  @removals.insert(key, stamp(tx))
}

spec fn may_confirm(db: State, key: FlagKey, tx: Tx) -> Bool {
  is_by_security(tx)
    and is_about_someone_else(db, key, tx)
    and db.decisions.row(key)?.verdict == :withdraw
    and db.removals.row(key) is none
    and every kept: FlagKey { not db.is_kept_since(key, kept) }
}

// ## Setting one aside

// If this flag's removal is set aside, returns the name of the review that kept the permission.
fn State.kept_in(self, key: FlagKey, latest: Map<Permission, FlagKey>) -> Text? {
  proved require @has_only_decisions(latest)
  proved require every other: FlagKey {
    if @is_same_permission(key, other) { @covers(latest, other) }
  }

  claim @is_rightly_set_aside(key, result)

  if @removals.has(key) { return none }
  last = try latest.get(try @permission_at(key))
  if @turn(last) <= @turn(key) or @decisions.get(last)?.verdict != :keep { return none }
  @reviews.get(last.0)?.name else panic("no review is ever removed")
}

// `kept_in` names the review that has set this removal aside, and is none if none has.
pub spec fn State.is_rightly_set_aside(self, key: FlagKey, kept_in: Text?) -> Bool {
  if @removals.row(key) is not none { return kept_in is none }
  name = kept_in else return every kept: FlagKey { not @is_kept_since(key, kept) }
  any kept: FlagKey {
    @is_kept_since(key, kept) and @reviews.row(kept.0)?.name == name
  }
}

// Whether `kept` is a later flag on the same permission, and keeping it is the latest
// decision on that permission.
spec fn State.is_kept_since(self, key: FlagKey, kept: FlagKey) -> Bool {
  @turn(key) < @turn(kept)
    and @is_same_permission(key, kept)
    and @decisions.row(kept)?.verdict == :keep
    and every later: FlagKey {
      if @turn(kept) < @turn(later) and @is_same_permission(key, later) {
        @decisions.row(later) is none
      }
    }
}
