// Which flags are waiting, and for whom. A waiting flag is in the queue of everyone who may decide
// it, but is only in the reminder of those who were asked.
part of state

// ## Whether a flag can still be decided

// It has been decided, or its review has been closed. Any other flag is waiting or is carried over.
fn State.is_settled(self, key: FlagKey) -> Bool {
  claim result == not is_decidable(self, key)

  not @is_open(key.0) or @decisions.has(key)
}

// Returns why the viewer can't act on a flag that they can see, or none if they can. The page shows
// this in place of the form.
pub fn State.obstacle(self, viewer: Viewer, key: FlagKey, flag: Flag) -> Text? {
  claim (result is none)
    == (not @is_own(viewer, flag) and not @decisions.has(key) and @is_open(key.0))

  if @decisions.get(key) is some(first) {
    verb = if first.verdict is :keep { "kept" } else { "withdrawn" }
    return "{@account_name(first.made.user_id)} has already {verb} this, and the first decision stands."
  }

  if not @is_open(key.0) {
    if @is_carried(key) {
      return "The review has been closed, so this stays carried over."
    }

    return "The review was closed before anyone decided this."
  }

  if @is_own(viewer, flag) {
    return "This is your own access, so someone else has to review it."
  }

  none
}

fn State.flag_to_act_on(self, tx: Tx, key: FlagKey) -> Flag {
  viewer = @viewer_for(tx.user_id, tx.role)
  flag = @flag(viewer, key)
  if @obstacle(viewer, key, flag) is some(obstacle) { fail calls.forbidden(obstacle) }
  flag
}

// ## The queue

// This is for a flag that the viewer may see. One that's carried over can be decided, but is in
// nobody's queue.
pub fn State.is_in_queue(self, viewer: Viewer, key: FlagKey, flag: Flag) -> Bool {
  @obstacle(viewer, key, flag) is none and not @is_carried(key)
}

// This is for any key, even one that the viewer may not see.
pub fn State.key_if_in_queue(self, viewer: Viewer, key: FlagKey) -> FlagKey? {
  claim result is none or result == key
  claim (result is not none) == @belongs_in_viewers_queue(viewer, key)

  flag = try @flags.get(key)
  if viewer.may_see(flag) and @is_in_queue(viewer, key, flag) { key } else { none }
}

// What the queue should have, for claims. It goes by `may_see`, as the code does.
pub spec fn State.belongs_in_viewers_queue(self, viewer: Viewer, key: FlagKey) -> Bool {
  is_waiting(self, key)
    and @flags.row(key) is some(flag)
    and viewer.may_see(flag)
    and @employees.row(flag.finding.employee_id) is some(subject)
    and not subject.owns(viewer.email)
}

// The same for a query's claims, which go by the user's saved account and not by a Viewer.
pub spec fn State.belongs_in_users_queue(self, user: User, key: FlagKey) -> Bool {
  is_waiting(self, key)
    and @shows(user, key)
    and @flags.row(key) is some(flag)
    and @employees.row(flag.finding.employee_id) is some(subject)
    and @accounts.row(user.id) is some(account)
    and not subject.owns(account.email)
}

// ## Reminders

// Returns the open review and how many of its flags wait for this member, if any do. It's for their
// reminder, which is sent with no caller.
pub fn State.count_for_reminder(self, member: members.Member) -> (Review, Int)? {
  if member.disabled { return none }
  viewer = @viewer_for(member.id, member.role) catch _ { return none }
  count = @flags_in(viewer, @latest_review())
    .count(((key, flag)) => viewer.was_asked(flag) and @is_in_queue(viewer, key, flag))

  if count == 0 { none } else { (try @reviews.get(@latest_review()), count) }
}

// Whether this flag is one of those that `count_for_reminder` counts.
pub fn State.is_in_reminder(self, key: FlagKey, member: members.Member) -> Bool {
  viewer = @viewer_for(member.id, member.role) catch _ { return false }
  @flags.get(key) is some(flag) and viewer.was_asked(flag) and @is_in_queue(viewer, key, flag)
}
