// What's waiting for a reviewer.
import server/backend { User }
import ./reviews { Summary }
import ./state { State }

pub data Waiting {
  key number: Int,
  name: Text,
  system: Text,
  peers: Int,
  holders: Int,
  is_asked_of_me: Bool,
}

// `review` is the one that's open, if any.
pub data Queue { review: Summary? = none, waiting: List<Waiting> = [] }

// Gives every flag that the user could decide now, rarest first.
export query mine(user: User, db: State) -> Queue {
  (viewer, number) = (db.viewer(user), db.latest_review())
  if not db.is_open(number) { return Queue {} }

  decidable =
    db.flags_in(viewer, number).filter(((key, flag)) => db.obstacle(viewer, key, flag) is none)
  waiting = decidable.map(((key, flag)) => Waiting {
    number: key.1,
    name: flag.finding.name,
    system: flag.finding.system,
    peers: flag.finding.comparison.tally().peers,
    holders: flag.finding.comparison.tally().holders,
    is_asked_of_me: viewer.was_asked(flag),
  })

  Queue { review: reviews.summary(db, viewer, number), waiting }
}
