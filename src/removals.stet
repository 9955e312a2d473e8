// The withdrawn permissions, which someone has to switch off in the systems themselves.
import fields
import server/backend { Tx, User }
import ./roles { Role }
import ./state { State }

// If it's set aside, `kept_in` names the review that has since kept the permission.
pub data Removal {
  review: Int,
  number: Int,
  name: Text,
  email: Text,
  system: Text,
  withdrawn_by: Text,
  withdrawn_by_email: Text,
  withdrawn_at: Moment,
  removed_by: Text,
  removed_by_email: Text,
  removed_at: Moment?,
  kept_in: Text?,
}

pub Removal is fields.Fields

// Gives those that are to do, then those set aside, and then those confirmed, each oldest first.
export query list(user: User, db: State) -> List<Removal> {
  claim if user.role < Role.security.rank() { fails }

  // Nobody is told to switch off a permission that was last kept, and no other removal is put off.
  claim if succeeds {
    every it in result { db.is_rightly_set_aside((it.review, it.number), it.kept_in) }
  }

  removals = db.withdrawals(db.viewer(user)).map(withdrawal => Removal {
    review: withdrawal.key.0,
    number: withdrawal.key.1,
    name: withdrawal.finding.name,
    email: withdrawal.email,
    system: withdrawal.finding.system,
    withdrawn_by: db.account_name(withdrawal.made.user_id),
    withdrawn_by_email: db.account_email(withdrawal.made.user_id),
    withdrawn_at: withdrawal.made.at,
    removed_by: withdrawal.removed.map(removed => db.account_name(removed.user_id)) else "",
    removed_by_email: withdrawal.removed.map(removed => db.account_email(removed.user_id)) else "",
    removed_at: withdrawal.removed?.at,
    kept_in: withdrawal.kept_in,
  })

  removals.sorted_by(
    removal => (removal.removed_at is not none, removal.kept_in is not none, removal.withdrawn_at)
  )
}

export mutation confirm(edit db: State, edit tx: Tx, review: Int, number: Int) {
  db.confirm_removal(tx, (review, number))
}
