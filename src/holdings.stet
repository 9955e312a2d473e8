// One employee's permissions as they compare today, and those that have been withdrawn.
import fields
import server/backend { Staff, User }
import ../share/comparison { Policy, Scope }
import ../share/names { key_of }
import ./flags { ListedFlag }
import ./scan
import ./state { State }

// `scope` is none if there's nothing to compare, since the system or the employee has gone.
pub data Holding {
  key system: Text,
  is_held: Bool = true,
  scope: Scope? = none,
  peers: Int = 0,
  holders: Int = 0,
  is_unusual: Bool = false,
  last_flag: ListedFlag? = none,
}

pub Holding is fields.Fields

// This goes by the latest review's policy.
export query list(admin: Staff, db: State, id: Text) -> List<Holding> {
  (viewer, latest) = (db.viewer(User.of_staff(admin)), db.latest_review())
  policy = if latest == 0 { Policy {} } else { db.review(viewer, latest).policy }
  comparisons = scan.compare_all(db.directory(admin), id, policy)

  var by_system = Map<Text, Holding>()
  for position, system in db.employee(admin, id).systems {
    by_system[key_of(system)] = if comparisons.get(position) is some(compared) {
      tally = compared.tally()
      Holding {
        system,
        scope: compared.scope,
        peers: tally.peers,
        holders: tally.holders,
        is_unusual: policy.flags(tally),
      }
    } else {
      Holding { system }
    }
  }

  for flag in flags.history(db, viewer, id) {
    edit holding =
      by_system.get_or_insert(key_of(flag.system), Holding { system: flag.system, is_held: false })
    holding.last_flag = flag
  }

  by_system.values()
}
