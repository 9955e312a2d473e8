// What's waiting for a reviewer.
import server/backend { User }
import ./records { Flag, FlagKey }
import ./reviews { Summary }
import ./state { State, Viewer }

pub data Waiting {
  key number: Int,
  name: Text,
  system: Text,
  peers: Int,
  holders: Int,
  is_asked_of_me: Bool,
}

// `review` is the one that's open, if any.
pub data Queue { review: Summary? = none, waiting: List<Waiting> = [] }

// Gives every waiting flag that the user could decide now, rarest first.
export query mine(user: User, db: State) -> Queue {
  claim if succeeds {
    every it in result.waiting { is_fairly_shown(it, db, user) }
  }

  claim if succeeds { is_in_order(result.waiting) }

  (viewer, number) = (db.viewer(user), db.latest_review())
  if not db.is_open(number) { return Queue {} }

  entries = db.flags_in(viewer, number).map(((key, flag)) => entry(db, viewer, key, flag))
  Queue { review: reviews.summary(db, viewer, number), waiting: present(entries) }
}

// The user may see this flag, it isn't carried over, and it has the saved one's employee, system
// and figures.
spec fn is_fairly_shown(shown: Waiting, db: State, user: User) -> Bool {
  key = (db.latest_review(), shown.number)
  saved = db.saved_flag(key)?.finding else return false
  tally = saved.comparison.tally_in(saved.comparison.scope)
  db.shows(user, key)
    and db.saved_carry(key) is none
    and shown.name == saved.name
    and shown.system == saved.system
    and shown.peers == tally.peers
    and shown.holders == tally.holders
}

fn entry(db: State, viewer: Viewer, key: FlagKey, flag: Flag) -> Waiting? {
  if not db.is_in_queue(viewer, key, flag) { return none }
  Waiting {
    number: key.1,
    name: flag.finding.name,
    system: flag.finding.system,
    peers: flag.finding.comparison.tally().peers,
    holders: flag.finding.comparison.tally().holders,
    is_asked_of_me: viewer.was_asked(flag),
  }
}

// This is kept apart from the State, since privacy.stet's proof can't follow that into a filter.
fn present(entries: [Waiting?]) -> List<Waiting> {
  proved require every j in 0..entries.size {
    every i in 0..j {
      if entries[i] is some(a) and entries[j] is some(b) { a.number < b.number }
    }
  }

  claim is_in_order(result)

  entries.filter_map(it => it)
}

spec fn is_in_order(waiting: [Waiting]) -> Bool {
  every j in 0..waiting.size {
    every i in 0..j { waiting[i].number < waiting[j].number }
  }
}
