// What administrators do to other people's accounts. They can demote or disable each other, but
// nobody can change their own, so one is always left.
//
// Nothing here sets a password or an address, since whoever can do that can sign in as anyone, and
// read what's private to them. People choose their own passwords, by a link that's mailed to them.
import email { Email }
import fields
import unicode
import server/backend { After, Staff, Tx }
import server/members
import server/password_reset
import ./account_mail
import ./records { Account, Name }
import ./roles
import ./roles { Role }
import ./state { database, State }

// If the role went to whoever joined first, a stranger could take over a new server. If no admin
// can sign in, a new ADMIN_EMAIL adds another, who can then disable the old ones.
pub fn add_first_admin() {
  members.add_admin_from_env_with(
    "ADMIN_EMAIL",
    "ADMIN_PASSWORD",
    database,
    Role.admin.rank(),
    (draft, admin) => {
      draft.state.put_account(admin.id, Account { name: "Admin", email: unicode.lower(admin.name) })
    },
  )
}

pub data Person {
  key id: Text,
  name: Text,
  email: Text,
  role: Role,
  job: Text?,  // This is none if no employee has their address.
  has_left: Bool,
  is_invited: Bool,
  is_disabled: Bool,
  may_change: Bool,
}

pub Person is fields.Fields

export query list(admin: Staff) -> List<Person> {
  db = database.state()
  database.members().list().items.map(member => {
    employee = db.employee_with_email(admin, unicode.lower(member.name)).map(((_, row)) => row)
    Person {
      id: member.id,
      name: db.account_name(member.id),
      email: member.name,
      role: roles.with_rank(member.role),
      job: employee.map(it => "{it.title}, {it.department}"),
      has_left: employee?.has_left == true,
      is_invited: member.invited,
      is_disabled: member.disabled,
      may_change: member.id != admin.id,
    }
  })
}

// Adds a member, and mails them a link. Until they've used it, inviting them again sends a new one.
// Checking the mail settings needs a port, which a transaction can't use. So this returns `After`,
// and Invitation's `save` is the transaction.
export mutation invite(_: Staff, name: Name, email: Email, role: Role) -> After<Invitation, ()> {
  account_mail.check_can_send()
  After(Invitation { name, email, role })
}

data Invitation { name: Name, email: Email, role: Role }

Invitation is backend.Change {
  fn save(self, admin: Staff, edit db: State, edit tx: Tx) {
    address: Text = "{@email}"
    member = password_reset.invite(edit tx, address, members.as_staff(admin), database)
    members.set_role(edit tx, member.id, @role.rank(), members.as_staff(admin), database)
    db.put_account(member.id, Account { name: @name, email: address })
  }
}

// Removes someone who hasn't accepted, which ends their link and frees their address.
export mutation withdraw(admin: Staff, edit db: State, edit tx: Tx, id: Text) {
  members.withdraw_invitation(edit tx, id, members.as_staff(admin), database)
  db.remove_account(admin, id)
}

export mutation set_role(admin: Staff, edit _db: State, edit tx: Tx, id: Text, role: Role) {
  members.set_role(edit tx, id, role.rank(), members.as_staff(admin), database)
}

// For someone who has left. They're signed out and can't sign in, and their rows stay.
export mutation set_disabled(
  admin: Staff,
  edit _db: State,
  edit tx: Tx,
  id: Text,
  is_disabled: Bool,
) {
  if is_disabled {
    members.disable(edit tx, id, members.as_staff(admin), database)
  } else {
    members.enable(edit tx, id, members.as_staff(admin), database)
  }
}
