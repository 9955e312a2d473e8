// The keeps that spare a permission from being asked about again.
import fields
import time
import extra/text_order
import server/backend { Now, User }
import ./state { Approval, State }

// The employee and their job are as the flag shows them.
pub data ListedApproval {
  review: Int,
  number: Int,
  name: Text,
  department: Text,
  title: Text,
  system: Text,
  through: time.Date,
  decided_by: Text,
  decided_by_email: Text,
  reason: Text,
}

pub ListedApproval is fields.Fields

// Gives those in force, soonest date first and then by name.
export query list(user: User, db: State, now: Now) -> List<ListedApproval> {
  approvals = db.approvals(db.viewer(user), time.date(now)).map(approval => listed(db, approval))
  approvals.sorted_by(it => (it.through, text_order.sort_key(it.name)))
}

fn listed(db: State, approval: Approval) -> ListedApproval {
  (finding, decision) = (approval.flag.finding, approval.decision)
  ListedApproval {
    review: approval.key.0,
    number: approval.key.1,
    name: finding.name,
    department: finding.department,
    title: finding.title,
    system: finding.system,
    through: decision.through else panic("an approval has a date"),
    decided_by: db.account_name(decision.made.user_id),
    decided_by_email: db.account_email(decision.made.user_id),
    reason: decision.reason,
  }
}
