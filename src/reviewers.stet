// What administrators do about who is asked.
import calls { Seen }
import server/backend { Staff, Tx }
import ./state { State }

// `seen` is who was being asked when the administrator chose someone else.
export mutation hand_over(
  admin: Staff,
  edit db: State,
  edit tx: Tx,
  review: Int,
  number: Int,
  seen: Seen<Text>,
  account_id: Text,
) {
  if tx.members.get(account_id)?.disabled != false {
    fail calls.invalid("They can't sign in, so choose someone else.")
  }

  flag = db.flag(db.viewer(backend.User.of_staff(admin)), (review, number))
  seen.check_unchanged(db.asked_name(flag))
  db.hand_over(admin, tx, (review, number), account_id)
}
