// The flags as reviewers see them, and deciding one.
import fields
import time
import server/backend { Tx, User }
import ../share/comparison { Comparison, Policy, Scope }
import ./alike { AlikeFlag }
import ./records { Decision, Flag, FlagKey, NewReason, Verdict }
import ./state { State, Viewer }

// A flag has `lapsed` if its review was closed before anyone decided it.
pub type Status = waiting | lapsed | withdrawn | kept | carried

// `email` is the employee's current address. A flag that's carried over has its approval's date. If
// the user may see the approval's own flag, it has that decision too, and `carried_from` names its
// review.
pub data ListedFlag {
  review: Int,
  key number: Int,
  name: Text,
  email: Text,
  department: Text,
  title: Text,
  system: Text,
  scope: Scope,
  peers: Int,
  holders: Int,
  asked: Text,
  status: Status,
  reason: Text,
  decided_by: Text,
  decided_by_email: Text,
  decided_at: Moment?,
  approved_through: time.Date?,
  carried_from: Text?,
}

pub ListedFlag is fields.Fields

pub fn listed(db: State, viewer: Viewer, key: FlagKey, flag: Flag) -> ListedFlag {
  (finding, carry) = (flag.finding, db.carry(viewer, key))
  decided_key = carry?.approval else key
  decision = db.decision(viewer, decided_key)
  ListedFlag {
    review: key.0,
    number: key.1,
    name: finding.name,
    email: db.subject_email(flag),
    department: finding.department,
    title: finding.title,
    system: finding.system,
    scope: finding.comparison.scope,
    peers: finding.comparison.tally().peers,
    holders: finding.comparison.tally().holders,
    asked: db.asked_name(flag),
    status: if carry is none { status_of(decision?.verdict, db.is_open(key.0)) } else { :carried },
    reason: decision?.reason else "",
    decided_by: decision.map(it => db.account_name(it.made.user_id)) else "",
    decided_by_email: decision.map(it => db.account_email(it.made.user_id)) else "",
    decided_at: decision?.made.at,
    approved_through: if carry is none { decision?.through } else { carry?.through },
    carried_from: if carry is none or decision is none {
      none
    } else {
      db.review_name(decided_key.0)
    },
  }
}

table status_of(verdict: Verdict?, is_open: Bool) -> Status {
  some(:keep)     | _     => :kept
  some(:withdraw) | _     => :withdrawn
  none            | true  => :waiting
  none            | false => :lapsed
}

// The user may see this flag, and it has the saved one's employee, system, figures and decision.
spec fn is_fairly_shown(shown: ListedFlag, db: State, user: User) -> Bool {
  key = (shown.review, shown.number)
  saved = db.saved_flag(key)?.finding else return false
  db.shows(user, key)
    and shown.name == saved.name
    and shown.email == db.saved_employee(saved.employee_id)?.email
    and shown.system == saved.system
    and shown.scope == saved.comparison.scope
    and shown.peers == saved.comparison.tally_in(shown.scope).peers
    and shown.holders == saved.comparison.tally_in(shown.scope).holders
    and if db.saved_decision(key) is none and db.saved_carry(key) is some(carry) {
      shown.status is :carried
        and shown.approved_through == carry.through
        and if db.shows(user, carry.approval) and db.saved_flag(carry.approval) is not none {
          gives_decision(shown, db, db.saved_decision(carry.approval))
        } else {
          gives_decision(shown, db, none) and shown.carried_from is none
        }
    } else {
      decision = db.saved_decision(key)
      shown.status is not :carried
        and (shown.status is :kept) == (decision?.verdict == :keep)
        and (shown.status is :withdrawn) == (decision?.verdict == :withdraw)
        and shown.approved_through == decision?.through
        and gives_decision(shown, db, decision)
    }
}

spec fn gives_decision(shown: ListedFlag, db: State, decision: Decision?) -> Bool {
  shown.reason == (decision?.reason else "")
    and shown.decided_at == decision?.made.at
    and if decision is some(first) {
      if db.saved_account(first.made.user_id) is some(decider) {
        shown.decided_by == decider.name and shown.decided_by_email == decider.email
      }
    } else {
      shown.decided_by == "" and shown.decided_by_email == ""
    }
}

// Gives the rarest first.
export query list(user: User, db: State, review: Int) -> List<ListedFlag> {
  // It has just the flags that the user may see, as they were saved, and in that order.
  claim if succeeds {
    every it in result { it.review == review and is_fairly_shown(it, db, user) }
  }

  claim every number: Int {
    if succeeds
        and db.saved_flag((review, number)) is not none
        and db.shows(user, (review, number)) {
      any it in result { it.number == number }
    }
  }

  claim if succeeds {
    every i in 1..result.size { result[i - 1].number < result[i].number }
  }

  viewer = db.viewer(user)
  db.flags_in(viewer, review).map(((key, flag)) => listed(db, viewer, key, flag))
}

// `earlier` is the last decision on the same permission that the user may see. There may have been
// others since.
pub data FlagDetail {
  flag: ListedFlag,
  comparison: Comparison,
  policy: Policy,
  review_name: Text,
  earlier: ListedFlag?,
  earlier_review_name: Text?,
  news: Text?,
  obstacle: Text?,
  may_hand_over: Bool,
  alike: List<AlikeFlag>,
}

export query one(user: User, db: State, review: Int, number: Int) -> FlagDetail {
  claim if succeeds {
    result.flag.review == review and result.flag.number == number
  }

  claim if succeeds { is_fairly_shown(result.flag, db, user) }

  // The page draws its counts from this, and not from `flag`.
  claim if succeeds {
    result.comparison == db.saved_flag((review, number))?.finding.comparison
  }

  claim if succeeds and result.earlier is some(earlier) { is_fairly_shown(earlier, db, user) }
  claim if succeeds and db.viewer(user) returns caller {
    db.is_earlier_decision(
      caller,
      (review, number),
      result.earlier.map(it => (it.review, it.number)),
    )
  }

  claim if succeeds {
    result.earlier_review_name == result.earlier.map(it => db.review_name(it.review))
  }

  claim if succeeds and result.flag.status is not :waiting { result.news is none }
  claim if succeeds { alike.is_fair_list(result.alike, db, user, (review, number)) }
  claim if succeeds and db.viewer(user) returns caller {
    every it in result.alike {
      alike.gives_earlier_decision(it, db, caller, (review, it.number))
    }
  }

  viewer = db.viewer(user)
  key = (review, number)
  flag = db.flag(viewer, key)
  earlier =
    db.earlier_decision(viewer, key, flag).map(it => listed(db, viewer, it, db.flag(viewer, it)))
  FlagDetail {
    flag: listed(db, viewer, key, flag),
    comparison: flag.finding.comparison,
    policy: db.review(viewer, review).policy,
    review_name: db.review(viewer, review).name,
    earlier,
    earlier_review_name: earlier.map(it => Text(db.review(viewer, it.review).name)),
    news: db.news(key, flag),
    obstacle: db.obstacle(viewer, key, flag),
    may_hand_over: db.may_hand_over(viewer, key, flag),
    alike: alike.list(db, viewer, key, flag),
  }
}

// A line under "Same answer for" gives the same address and earlier decision as its flag's page.
pub proof fn lines_agree_with_pages(
  user: User,
  db: State,
  review: Int,
  number: Int,
  position: Int,
) {
  claim if one(user, db, review, number) returns open
      and open.alike.get(position) is some(line)
      and one(user, db, review, line.number) returns page {
    line.email == page.flag.email
      and line.earlier?.review_name == page.earlier_review_name
      and line.earlier?.reason == page.earlier?.reason
      and (line.earlier?.verdict == :withdraw) == (page.earlier?.status == :withdrawn)
  }

  if one(user, db, review, number) returns open
      and open.alike.get(position) is some(line)
      and one(user, db, review, line.number) returns page
      and db.viewer(user) returns viewer {
    (key, found) = ((review, line.number), page.earlier.map(it => (it.review, it.number)))
    prove alike.gives_earlier_decision(line, db, viewer, key)
      and db.is_earlier_decision(viewer, key, found)
    prove every other: FlagKey? {
      if db.is_earlier_decision(viewer, key, other) { other == found }
    }

    prove line.email == page.flag.email
  }
}

// Returns an employee's flags, from the oldest review on.
pub fn history(db: State, viewer: Viewer, employee_id: Str) -> List<ListedFlag> {
  db.flags_about(viewer, employee_id).map(((key, flag)) => listed(db, viewer, key, flag))
}

// `ticked` has the numbers of the other flags that get the same answer.
// This needs no `Seen`, since a finding never changes and a second decision is refused.
export mutation decide(
  edit db: State,
  edit tx: Tx,
  review: Int,
  number: Int,
  verdict: Verdict,
  reason: NewReason,
  through: time.Date? = none,
  ticked: List<Int> = [],
) {
  db.decide(tx, (review, number), verdict, reason, through: through, ticked: ticked)
}
