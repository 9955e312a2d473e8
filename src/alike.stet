// The other flags that one answer can cover, which a flag's form lists under "Same answer for".
part proofs/alike

import server/backend { User }
import ./records { Flag, FlagKey, Verdict, max_alike }
import ./state { State, Viewer, are_ascending }

pub data AlikeFlag {
  key number: Int,
  name: Text,
  email: Text,
  earlier: EarlierDecision?,
  news: Text?,
}

pub data EarlierDecision { verdict: Verdict, review_name: Text, reason: Text }

// The list has the first 100 flags that the user could decide along with this one, in order. This
// and the steps toward it have 100 in place of `max_alike`, so that they'd catch a slip in that.
pub spec fn is_fair_list(shown: [AlikeFlag], db: State, user: User, key: FlagKey) -> Bool {
  shown.size <= 100
    and (every it in shown {
      is_offered(db, user, key, it.number) and is_fair_line(it, db, (key.0, it.number))
    })
    and (every i in 1..shown.size { shown[i - 1].number < shown[i].number })
    and every number: Int {
      if is_offered(db, user, key, number) {
        (any it in shown { it.number == number })
          or (shown.size == 100 and shown[99].number < number)
      }
    }
}

// It gives the same name and address as that flag's own page.
spec fn is_fair_line(shown: AlikeFlag, db: State, key: FlagKey) -> Bool {
  saved = db.saved_flag(key)?.finding else return false
  shown.name == saved.name and shown.email == db.saved_employee(saved.employee_id)?.email
}

pub spec fn gives_earlier_decision(
  shown: AlikeFlag,
  db: State,
  viewer: Viewer,
  key: FlagKey,
) -> Bool {
  given = shown.earlier else return db.is_earlier_decision(viewer, key, none)
  any decided: FlagKey {
    db.is_earlier_decision(viewer, key, decided)
      and db.saved_decision(decided) is some(decision)
      and given.verdict == decision.verdict
      and given.reason == decision.reason
      and given.review_name == db.review_name(decided.0)
  }
}

spec fn is_offered(db: State, user: User, key: FlagKey, number: Int) -> Bool {
  opaque

  db.belongs_in_users_queue(user, key)
    and db.belongs_in_users_queue(user, (key.0, number))
    and db.are_alike(key, (key.0, number))
}

pub fn list(db: State, viewer: Viewer, key: FlagKey, flag: Flag) -> List<AlikeFlag> {
  proved require db.saved_flag(key) == flag
  claim every user: User {
    if db.viewer(user) returns caller and caller == viewer { is_fair_list(result, db, user, key) }
  }

  claim every it in result { gives_earlier_decision(it, db, viewer, (key.0, it.number)) }

  keys = listed_keys(db, viewer, key, flag)
  lines = keys.map(other => line(db, viewer, other))
  prove every user: User {
    if db.viewer(user) returns caller and caller == viewer { is_fair_list(lines, db, user, key) }
  } by {
    prove every other: FlagKey {
      db.belongs_in_users_queue(user, other) == db.belongs_in_viewers_queue(viewer, other)
    }

    fair_lines(lines, keys, db, user, viewer, key)
  }

  lines
}

fn listed_keys(db: State, viewer: Viewer, key: FlagKey, flag: Flag) -> List<FlagKey> {
  proved require db.saved_flag(key) == flag
  claim are_first_queued(result, db, viewer, key)

  if db.key_if_in_queue(viewer, key) is none { return [] }
  keys = db.flags_like(viewer, key, flag)
  queued = keys.map(other => db.key_if_in_queue(viewer, other))
  prove every i in 0..keys.size {
    queued[i] == if db.belongs_in_viewers_queue(viewer, keys[i]) { some(keys[i]) } else { none }
  }

  first_present(queued)
}

// This is kept apart from the State, since privacy.stet's proof can't follow that into a filter.
fn first_present(keys: [FlagKey?]) -> List<FlagKey> {
  proved require every j in 0..keys.size {
    every i in 0..j {
      if keys[i] is some(a) and keys[j] is some(b) { a.1 < b.1 }
    }
  }

  claim result.size <= 100 and are_ascending(result)
  claim every key in result { keys.has(key) }
  claim every it in keys {
    if it is some(key) {
      result.has(key) or (result.size == 100 and result[99].1 < key.1)
    }
  }

  var present = keys.filter_map(it => it)
  prove are_ascending(present)
  present.truncate(max_alike)
  present
}

fn line(db: State, viewer: Viewer, key: FlagKey) -> AlikeFlag {
  claim result.number == key.1 and is_fair_line(result, db, key)
  claim gives_earlier_decision(result, db, viewer, key)

  flag = db.flag(viewer, key) catch _ { panic("only a flag that the viewer may see is listed") }
  AlikeFlag {
    number: key.1,
    name: flag.finding.name,
    email: db.subject_email(flag),
    earlier: described(db, viewer, db.earlier_decision(viewer, key, flag)),
    news: db.news(key, flag),
  }
}

fn described(db: State, viewer: Viewer, decided: FlagKey?) -> EarlierDecision? {
  key = try decided
  decision = db.decision(viewer, key) else panic("the viewer may see an earlier decision")
  EarlierDecision {
    verdict: decision.verdict,
    review_name: db.review_name(key.0),
    reason: decision.reason,
  }
}
