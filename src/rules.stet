// The rules that every change has to follow. Each is checked before the change is saved, and those
// with a `proved require` are also proved of every mutation.
part of state

fn is_by_admin(tx: Tx) -> Bool { tx.role >= Role.admin.rank() }

fn account_rules(before: State, after: State, edit tx: Tx) {
  // The address says which employee an account is, so a new one would shed their own flags.
  keeps_address = after.accounts.all_changes(before.accounts, (_, was, now) => {
    was is none or now is none or was?.email == now?.email
  })

  tx.guard_rule("an account keeps its email address", keeps_address)
}

fn directory_rules(before: State, after: State, edit tx: Tx) {
  is_unchanged = after.employees.all_changes(before.employees, (_, _, _) => false)
  tx.guard_rule("only an administrator changes the directory", is_by_admin(tx) or is_unchanged)

  keeps_addresses = after.employees.all_changes(before.employees, (_, was, now) => {
    earlier = was else return true
    later = now else return false
    later.answers_to(earlier.email)
      and earlier.former_emails.all(former => later.answers_to(former))
  })

  tx.guard_rule("no employee or address of theirs is forgotten", keeps_addresses)
}
