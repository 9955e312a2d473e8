// What administrators do about who is asked.
import calls { Seen }
import fields
import server/backend { After, Staff, Tx, User }
import server/members { Member }
import ./account_mail
import ./records { Employee, Flag }
import ./reminders
import ./roles { Role }
import ./state { database, State }

// `team` stands for everyone who gets the flags that no manager was asked about. `outdated` is
// for an address that no longer reaches whoever was asked.
pub type Standing = left | outdated | no_account | invited | disabled | active | team

// Two may have the same address, if it has changed hands. `waiting` counts every flag that's
// neither decided nor carried over, so in a closed review it counts those that were never decided.
pub data Reviewer {
  key id: Text,
  email: Text,
  name: Text,
  role: Role,
  standing: Standing,
  flagged: Int = 0,
  kept: Int = 0,
  withdrawn: Int = 0,
  carried: Int = 0,
  waiting: Int = 0,
}

pub Reviewer is fields.Fields

export query list(admin: Staff, review: Int) -> List<Reviewer> {
  db = database.state()
  viewer = db.viewer(User.of_staff(admin))
  var by_id = Map<Text, Reviewer>()
  for (key, flag) in db.flags_in(viewer, review) {
    asked = reviewer_of(db, admin, flag)
    edit reviewer = by_id.get_or_insert(asked.id, asked)
    reviewer.flagged += 1
    match db.decision(viewer, key)?.verdict {
      some(:keep) => reviewer.kept += 1
      some(:withdraw) => reviewer.withdrawn += 1
      none if db.is_carried(key) => reviewer.carried += 1
      none => reviewer.waiting += 1
    }
  }

  by_id.values()
}

fn reviewer_of(db: State, admin: Staff, flag: Flag) -> Reviewer {
  name = db.asked_name(flag)
  email = flag.asked
    else return Reviewer { id: "", email: "", name, role: :security, standing: :team }
  member = database.members().get(db.account_with_email(admin, email) else "")
  employee = db.asked_employee(admin, flag)
  Reviewer {
    id: "{email} {employee?.email else ""}",
    email,
    name,
    role: roles.with_rank(member?.role else 0),
    standing: if db.has_changed_hands(admin, flag) {
      :outdated
    } else {
      standing_of(email, employee, member)
    },
  }
}

// The page offers an invitation for `no_account` and `invited`.
fn standing_of(email: Str, employee: Employee?, account: Member?) -> Standing {
  if account is some(member) and not member.disabled and not member.invited { return :active }
  if employee is some(asked) {
    if asked.has_left { return :left }
    if asked.email != email { return :outdated }
    if account is none { return :no_account }
  }

  // With neither an employee nor an account, their invitation has been canceled.
  if (account else return :outdated).disabled { :disabled } else { :invited }
}

// Checking the mail settings needs a port, so Reminding's `save` is the transaction.
export mutation remind(_: Staff, email: Text) -> After<Reminding, ()> {
  account_mail.check_can_send()
  After(Reminding { email })
}

data Reminding { email: Text }

Reminding is backend.Change {
  fn save(self, admin: Staff, edit db: State, edit tx: Tx) {
    account_id =
      db.account_with_email(admin, @email) else fail calls.invalid("They have no account yet.")
    reminders.add(edit tx, account_id)
  }
}

// `seen` is who was being asked when the administrator chose someone else.
export mutation hand_over(
  admin: Staff,
  edit db: State,
  edit tx: Tx,
  review: Int,
  number: Int,
  seen: Seen<Text>,
  account_id: Text,
) {
  if tx.members.get(account_id)?.disabled != false {
    fail calls.invalid("They can't sign in, so choose someone else.")
  }

  flag = db.flag(db.viewer(User.of_staff(admin)), (review, number))
  seen.check_unchanged(db.asked_name(flag))
  db.hand_over(admin, tx, (review, number), account_id)
  reminders.add(edit tx, account_id)
}
