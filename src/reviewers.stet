// What administrators do about who is asked.
import calls { Seen }
import fields
import server/backend { After, Staff, Tx, User }
import server/members { Member }
import ./account_mail
import ./records { Flag }
import ./reminders
import ./roles { Role }
import ./state { database, State }

// `team` stands for everyone who gets the flags that no manager was asked about.
pub type Standing = no_account | invited | disabled | active | team

pub data Reviewer {
  key email: Text,
  name: Text,
  role: Role,
  standing: Standing,
  flagged: Int = 0,
  kept: Int = 0,
  withdrawn: Int = 0,
  waiting: Int = 0,
}

pub Reviewer is fields.Fields

export query list(admin: Staff, review: Int) -> List<Reviewer> {
  db = database.state()
  viewer = db.viewer(User.of_staff(admin))
  var by_email = Map<Text, Reviewer>()
  for (key, flag) in db.flags_in(viewer, review) {
    edit reviewer = by_email.get_or_insert(flag.asked else "", reviewer_of(db, admin, flag))
    reviewer.flagged += 1
    match db.decision(viewer, key)?.verdict {
      some(:keep) => reviewer.kept += 1
      some(:withdraw) => reviewer.withdrawn += 1
      none => reviewer.waiting += 1
    }
  }

  by_email.values()
}

fn reviewer_of(db: State, admin: Staff, flag: Flag) -> Reviewer {
  name = db.asked_name(flag)
  email = flag.asked else return Reviewer { email: "", name, role: :security, standing: :team }
  member = database.members().get(db.account_with_email(admin, email) else "")
  Reviewer {
    email,
    name,
    role: roles.with_rank(member?.role else 0),
    standing: standing_of(member),
  }
}

fn standing_of(found: Member?) -> Standing {
  member = found else return :no_account
  if member.disabled { :disabled } else if member.invited { :invited } else { :active }
}

// Checking the mail settings needs a port, so Reminding's `save` is the transaction.
export mutation remind(_: Staff, email: Text) -> After<Reminding, ()> {
  account_mail.check_can_send()
  After(Reminding { email })
}

data Reminding { email: Text }

Reminding is backend.Change {
  fn save(self, admin: Staff, edit db: State, edit tx: Tx) {
    account_id =
      db.account_with_email(admin, @email) else fail calls.invalid("They have no account yet.")
    reminders.add(edit tx, account_id)
  }
}

// `seen` is who was being asked when the administrator chose someone else.
export mutation hand_over(
  admin: Staff,
  edit db: State,
  edit tx: Tx,
  review: Int,
  number: Int,
  seen: Seen<Text>,
  account_id: Text,
) {
  if tx.members.get(account_id)?.disabled != false {
    fail calls.invalid("They can't sign in, so choose someone else.")
  }

  flag = db.flag(db.viewer(User.of_staff(admin)), (review, number))
  seen.check_unchanged(db.asked_name(flag))
  db.hand_over(admin, tx, (review, number), account_id)
  reminders.add(edit tx, account_id)
}
