// Starting, listing and closing reviews.
import calls
import fields
import time
import server/backend { Now, Staff, Tx, User }
import ../share/comparison { Policy, Scope }
import ./records { Name, Review, max_flags }
import ./reminders
import ./scan { Scan, TooManyFlags }
import ./state { State, Viewer }

// The counts of flags cover only those that the viewer may see.
pub data Summary {
  key number: Int,
  name: Text,
  due: time.Date,
  policy: Policy,
  asks_everything: Bool,
  started: Moment,
  closed: Moment?,
  headcount: Int,
  permission_count: Int,
  flagged: Int,
  kept: Int,
  withdrawn: Int,
  carried: Int,
}

pub Summary is fields.Fields

pub fn summary(db: State, viewer: Viewer, number: Int) -> Summary {
  summary_of(db, viewer, number, db.review(viewer, number))
}

fn summary_of(db: State, viewer: Viewer, number: Int, review: Review) -> Summary {
  flags = db.flags_in(viewer, number)
  verdicts = flags.map(((key, _)) => db.decision(viewer, key)?.verdict)
  are_carried = flags.map(((key, _)) => db.is_carried(key))
  Summary {
    number,
    name: review.name,
    due: review.due,
    policy: review.policy,
    asks_everything: review.asks_everything,
    started: review.started.at,
    closed: review.closed?.at,
    headcount: review.headcount,
    permission_count: review.permission_count,
    flagged: verdicts.size,
    kept: verdicts.count(verdict => verdict is some(:keep)),
    withdrawn: verdicts.count(verdict => verdict is some(:withdraw)),
    carried: are_carried.count(it => it),
  }
}

export query one(user: User, db: State, review: Int) -> Summary {
  summary(db, db.viewer(user), review)
}

// Gives the newest first.
export query list(user: User, db: State) -> List<Summary> {
  viewer = db.viewer(user)
  db.newest_reviews(viewer).map(((number, review)) => summary_of(db, viewer, number, review))
}

// What a review would find if it started now. `scopes` has the peer group of each flag. If there
// are too many flags, it has only the problem.
pub data Forecast {
  headcount: Int = 0,
  permission_count: Int = 0,
  scopes: List<Scope> = [],
  carried: Int = 0,
  problem: Text?,
}

export query forecast(
  admin: Staff,
  db: State,
  now: Now,
  policy: Policy,
  asks_everything: Bool = false,
) -> Forecast {
  found = Scan(db.directory(admin), policy) catch e { return Forecast { problem: excess(e) } }
  carries = db.carries_for(admin, found.flags, time.date(now), asks_everything)
  Forecast {
    headcount: found.headcount,
    permission_count: found.permission_count,
    scopes: found.flags.map(flag => flag.finding.comparison.scope),
    carried: carries.count(it => it is not none),
    problem: shortage(found, policy),
  }
}

// Such a review would flag nothing, and so look like a clean bill of health.
fn shortage(found: Scan, policy: Policy) -> Text? {
  if found.headcount > policy.least_peers { return none }
  "For everyone to have enough peers, the directory needs {policy.least_peers + 1} employees. It has {found.headcount}."
}

fn excess(refusal: TooManyFlags) -> Text {
  "This review would have {refusal.count.with_commas()} flags, and the limit is {max_flags.with_commas()}."
}

// Returns the review's number.
export mutation start(
  admin: Staff,
  edit db: State,
  edit tx: Tx,
  name: Name,
  due: time.Date,
  policy: Policy,
  asks_everything: Bool = false,
) -> Int {
  // A day ends in the last time zone twelve hours after it does in UTC.
  if due < time.date(tx.now - 12h) { fail calls.invalid("That date has passed.", field: "due") }

  found = Scan(db.directory(admin), policy) catch e { fail calls.invalid(excess(e)) }
  if shortage(found, policy) is some(problem) { fail calls.invalid(problem) }

  for member in tx.members.list().items { reminders.add(edit tx, member.id) }
  Scan { headcount, permission_count, flags } = found
  db.add_review(
    admin,
    Review {
      name,
      due,
      policy,
      headcount,
      permission_count,
      started: state.stamp(tx),
      asks_everything,
    },
    flags,
  )
}

export mutation close(admin: Staff, edit db: State, edit tx: Tx, review: Int) {
  db.close_review(admin, tx, review)
}
