// Which of the decisions on a permission came first, and which is the latest. A flag's page, the
// approvals and the removals all go by this order.
part of state

// An employee's id, and a system's key.
type Permission = (Text, Text)

fn permission_of(finding: Finding) -> Permission { (finding.employee_id, key_of(finding.system)) }

fn State.permission_at(self, key: FlagKey) -> Permission? {
  @flags.get(key).map(flag => permission_of(flag.finding))
}

spec fn State.is_same_permission(self, key: FlagKey, other_key: FlagKey) -> Bool {
  @flags.row(key) is some(flag)
    and @flags.row(other_key) is some(other)
    and flag.finding.employee_id == other.finding.employee_id
    and folded(flag.finding.system) == folded(other.finding.system)
}

// Where a flag comes among the decisions on its permission. A review that an earlier release
// started can have a flag for each of two spellings. Those go by when they're decided.
fn State.turn(self, key: FlagKey) -> (Int, Int, Int) {
  made_at: Int? = @decisions.read(key, it => Int(it.made.at.ms()))
  (key.0, made_at else Int.max_value(), key.1)
}

// Finds which of these flags has the latest decision on each permission.
fn State.latest_decisions(self, keys: [FlagKey]) -> Map<Permission, FlagKey> {
  claim @are_latest_of(result, keys)

  var latest = Map<Permission, FlagKey>()
  for done, key in keys {
    invariant @are_latest_of(latest, keys[..done])

    if not @decisions.has(key) { continue }
    permission = @permission_at(key) else panic("only a flag is ever decided")
    if latest.get(permission) is some(known) and @turn(key) < @turn(known) { continue }
    latest[permission] = key
  }

  latest
}

// ## The decision before a flag's own

pub fn State.earlier_decision(self, viewer: Viewer, key: FlagKey, flag: Flag) -> FlagKey? {
  proved require @flags.row(key) == flag
  claim @is_earlier_decision(viewer, key, result)

  (system, own_turn) = (key_of(flag.finding.system), @turn(key))
  their_flags = @flag_keys_on(flag.finding.employee_id)
  var found: FlagKey? = none

  // This starts with the newest, so that once it has found one it works out few more keys.
  for position, other in reverse their_flags {
    invariant if found is some(last) { @is_seen_before(viewer, key, last) }
    invariant every done in their_flags[position..] {
      if @is_seen_before(viewer, key, done) { found is some(last) and @turn(done) <= @turn(last) }
    }

    if not @decisions.has(other) or own_turn <= @turn(other) { continue }
    if found is some(last) and @turn(other) <= @turn(last) { continue }
    decided = @known_flag(other)
    if viewer.may_see(decided) and key_of(decided.finding.system) == system { found = other }
  }

  found
}

// `found` has the last decision on this flag's permission, before its own, that the viewer may see.
pub spec fn State.is_earlier_decision(self, viewer: Viewer, key: FlagKey, found: FlagKey?) -> Bool {
  (if found is some(last) { @is_seen_before(viewer, key, last) }) and every other: FlagKey {
    if @is_seen_before(viewer, key, other) { found is some(last) and @turn(other) <= @turn(last) }
  }
}

spec fn State.is_seen_before(self, viewer: Viewer, key: FlagKey, other: FlagKey) -> Bool {
  @is_same_permission(key, other)
    and @is_visible(viewer, other)
    and @decisions.row(other) is not none
    and @turn(other) < @turn(key)
}
