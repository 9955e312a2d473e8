// The accounts, and who is calling.
part of state

// The caller. Only this module can make one, so a query can't ask as someone else.
pub check Viewer {
  pub readonly name: Text,
  pub readonly email: Text,
  pub readonly role: Role,
  employee_id: Text?,
}

pub fn State.viewer(self, user: User) -> Viewer {
  claim every key: FlagKey {
    if succeeds and @flags.row(key) is some(flag) { result.may_see(flag) == @shows(user, key) }
  }

  @viewer_for(user.id, user.role)
}

fn State.viewer_for(self, id: Str, rank: Int) -> Viewer {
  account = @accounts.get(id) else fail calls.forbidden("Your account has been removed.")
  Viewer {
    name: account.name,
    email: account.email,
    role: roles.with_rank(rank),
    employee_id: @employee_at(account.email),
  }
}

fn Viewer.sees_everything(self) -> Bool { @role is not :manager }

// `section` is the part of the app that a manager is refused.
fn Viewer.check_sees_everything(self, section: Str) {
  if not @sees_everything() {
    fail calls.forbidden("{section} are for security reviewers and administrators.")
  }
}

pub fn State.account_name(self, id: Str) -> Text { @accounts.get(id)?.name else "" }

pub fn State.account_email(self, id: Str) -> Text { @accounts.get(id)?.email else "" }

pub fn State.account_with_email(self, _admin: Staff, email: Str) -> Text? {
  @accounts.find(it => it.email, email).map(((id, _)) => id)
}

// An account that's already there, as when someone is invited again, only takes the new name.
pub fn State.put_account(edit self, id: Str, account: Account) {
  @accounts.put(id, Account { ..account, email: @accounts.get(id)?.email else account.email })
}

pub fn State.remove_account(edit self, _admin: Staff, id: Str) { @accounts.remove(id) }
