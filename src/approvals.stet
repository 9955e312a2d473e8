// The keeps that spare a permission from being asked about again.
import fields
import time
import extra/text_order
import server/backend { Now, Tx, User }
import ./records { FlagKey, NewReason }
import ./reminders
import ./roles { Role }
import ./state { Approval, State, Viewer }

// The employee and their job are as the flag shows them. It's in force unless it has `ended_at`.
pub data ListedApproval {
  review: Int,
  number: Int,
  name: Text,
  department: Text,
  title: Text,
  system: Text,
  through: time.Date,
  decided_by: Text,
  decided_by_email: Text,
  reason: Text,
  is_own: Bool,
  ended_by: Text,
  ended_by_email: Text,
  ended_at: Moment?,
  ending_reason: Text,
}

pub ListedApproval is fields.Fields

// Gives those in force and then those ended by hand, each soonest date first and then by name.
export query list(user: User, db: State, now: Now) -> List<ListedApproval> {
  claim if user.role < Role.security.rank() { fails }
  claim if succeeds {
    every it in result {
      db.is_fairly_listed((it.review, it.number), it.ended_at is not none, time.date(now))
    }
  }

  claim every key: FlagKey {
    if succeeds and db.is_in_force(key, time.date(now)) {
      any it in result { (it.review, it.number) == key and it.ended_at is none }
    }
  }

  viewer = db.viewer(user)
  approvals = db.approvals(viewer, time.date(now)).map(approval => listed(db, viewer, approval))
  approvals.sorted_by(it => (it.ended_at is not none, it.through, text_order.sort_key(it.name)))
}

fn listed(db: State, viewer: Viewer, approval: Approval) -> ListedApproval {
  (finding, decision, ended) = (approval.flag.finding, approval.decision, approval.ended)
  ListedApproval {
    review: approval.key.0,
    number: approval.key.1,
    name: finding.name,
    department: finding.department,
    title: finding.title,
    system: finding.system,
    through: decision.through else panic("an approval has a date"),
    decided_by: db.account_name(decision.made.user_id),
    decided_by_email: db.account_email(decision.made.user_id),
    reason: decision.reason,
    is_own: db.is_own(viewer, approval.flag),
    ended_by: ended.map(it => db.account_name(it.made.user_id)) else "",
    ended_by_email: ended.map(it => db.account_email(it.made.user_id)) else "",
    ended_at: ended?.made.at,
    ending_reason: ended?.reason else "",
  }
}

// This needs no `Seen`, since an approval never changes and one that isn't in force is refused.
export mutation end(edit db: State, edit tx: Tx, review: Int, number: Int, reason: NewReason) {
  waiting = db.end_approval(tx, (review, number), reason) else return
  for member in tx.members.list().items {
    if db.is_in_reminder(waiting, member) { reminders.add(edit tx, member.id) }
  }
}
