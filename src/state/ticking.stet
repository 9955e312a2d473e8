// Which flags one answer can cover.
part of state

// The keys of a flag's job and system. Flags are alike if these are the same.
data Likeness { job: JobKey, system: Text }

spec fn Likeness.is_of(self, finding: Finding) -> Bool {
  @job.department == folded(finding.department)
    and @job.title == folded(finding.title)
    and @system == folded(finding.system)
}

fn Likeness.of(finding: Finding) -> Likeness {
  claim result.is_of(finding)

  Likeness { job: JobKey(finding.department, finding.title), system: key_of(finding.system) }
}

// The system comes first, since it differs more often than the job.
fn Likeness.fits(self, finding: Finding) -> Bool {
  claim result == @is_of(finding)

  key_of(finding.system) == @system and @job.fits(finding)
}

// They're two flags of one review, and show the same department, title and system.
pub spec fn State.are_alike(self, key: FlagKey, other_key: FlagKey) -> Bool {
  key.0 == other_key.0
    and key.1 != other_key.1
    and @flags.row(key)?.finding is some(one)
    and @flags.row(other_key)?.finding is some(other)
    and folded(one.department) == folded(other.department)
    and folded(one.title) == folded(other.title)
    and folded(one.system) == folded(other.system)
}

// ## Listing them

// Returns the review's other flags that are like this one and that the viewer may see, in order.
pub fn State.flags_like(self, viewer: Viewer, key: FlagKey, flag: Flag) -> List<FlagKey> {
  proved require @flags.row(key) == flag
  claim every other in result { @are_alike(key, other) and @is_visible(viewer, other) }
  claim every other: FlagKey {
    if @are_alike(key, other) and @is_visible(viewer, other) { result.has(other) }
  }

  claim are_ascending(result)

  keys_like(@flags, viewer, key, Likeness.of(flag.finding))
}

// This is given only the flags, so that privacy.stet's proof can see that it reads no decision.
fn keys_like(
  flags: store.Table<FlagKey, Flag, store.InMemory, FlagIndexes>,
  viewer: Viewer,
  key: FlagKey,
  likeness: Likeness,
) -> List<FlagKey> {
  claim every it in result {
    it.0 == key.0 and it != key and is_match(flags.row(it), viewer, likeness)
  }

  claim every it: FlagKey {
    if it.0 == key.0 and it != key and is_match(flags.row(it), viewer, likeness) { result.has(it) }
  }

  claim are_ascending(result)

  keys = flags.all().under(key.0).keys()
  prove every it in keys { it.0 == key.0 }
  prove are_ascending(keys)
  keys.filter(it => it != key and is_match(flags.get(it), viewer, likeness))
}

fn is_match(flag: Flag?, viewer: Viewer, likeness: Likeness) -> Bool {
  claim result == (flag is some(other) and viewer.may_see(other) and likeness.is_of(other.finding))

  flag is some(other) and viewer.may_see(other) and likeness.fits(other.finding)
}

// ## Ticking them

// A ticked flag needn't still be among the first that are listed, since another may have started
// waiting.
fn State.check_ticked(self, tx: Tx, key: FlagKey, flag: Flag, ticked: [Int]) {
  proved require may_decide(self, key, tx) and @flags.row(key) == flag
  claim succeeds == may_tick(self, key, ticked, tx)

  (viewer, likeness) = (@viewer_for(tx.user_id, tx.role), Likeness.of(flag.finding))
  if ticked.size > max_alike {
    fail calls.invalid("One answer can cover at most {max_alike} other flags.")
  }

  for position, number in ticked {
    invariant may_tick(self, key, ticked[..position], tx)

    other_key = (key.0, number)
    other = @flag(viewer, other_key) catch _ {
      fail calls.not_found("Nothing was saved, since a ticked flag isn't one that's asked of you.")
    }

    refusal = "Nothing was saved, because of the tick for {other.finding.name}."
    if @obstacle(viewer, other_key, other) is some(obstacle) {
      fail calls.forbidden("{refusal} {obstacle}")
    }

    if @is_carried(key) or @is_carried(other_key) {
      fail calls.invalid("{refusal} A flag that's carried over has to be decided alone.")
    }

    if not likeness.fits(other.finding) {
      fail calls.invalid("{refusal} That flag has another job or system.")
    }

    if number == key.1 or ticked[..position].has(number) {
      fail calls.invalid("{refusal} That flag was given twice.")
    }
  }
}

// This has 100 in place of `max_alike`, so that it would catch a slip in the constant.
spec fn may_tick(db: State, key: FlagKey, ticked: [Int], tx: Tx) -> Bool {
  ticked.size <= 100 and every position, number in ticked {
    is_waiting(db, key)
      and is_waiting(db, (key.0, number))
      and may_decide(db, (key.0, number), tx)
      and db.are_alike(key, (key.0, number))
      and not ticked[..position].has(number)
  }
}
