// The rules that every change has to follow. Each is checked before the change is saved, and those
// with a `proved require` are also proved of every mutation.
part of state

fn is_by_admin(tx: Tx) -> Bool { tx.role >= Role.admin.rank() }

fn account_rules(before: State, after: State, edit tx: Tx) {
  // The address says which employee an account is, so a new one would shed their own flags.
  keeps_address = after.accounts.all_changes(before.accounts, (_, was, now) => {
    was is none or now is none or was?.email == now?.email
  })

  tx.guard_rule("an account keeps its email address", keeps_address)
}

fn directory_rules(before: State, after: State, edit tx: Tx) {
  is_unchanged = after.employees.all_changes(before.employees, (_, _, _) => false)
  tx.guard_rule("only an administrator changes the directory", is_by_admin(tx) or is_unchanged)

  keeps_addresses = after.employees.all_changes(before.employees, (_, was, now) => {
    earlier = was else return true
    later = now else return false
    later.answers_to(earlier.email)
      and earlier.former_emails.all(former => later.answers_to(former))
  })

  tx.guard_rule("no employee or address of theirs is forgotten", keeps_addresses)
}

fn review_rules(before: State, after: State, edit tx: Tx) {
  is_unchanged = after.reviews.all_changes(before.reviews, (_, _, _) => false)
  tx.guard_rule("only an administrator starts or closes a review", is_by_admin(tx) or is_unchanged)

  is_in_turn = after.reviews.all_changes(before.reviews, (number, was, _) => {
    was is not none or (number == before.reviews.size() + 1 and not before.is_open(number - 1))
  })

  tx.guard_rule("one review is open at a time", is_in_turn)

  only_closes = after.reviews.all_changes(before.reviews, (_, was, now) => {
    earlier = was else return true
    later = now else return false
    earlier == Review { ..later, closed: none }
  })

  tx.guard_rule("a review only changes by being closed, once", only_closes)
}

fn flag_rules(before: State, after: State, edit tx: Tx) {
  is_fixed = after.flags.all_changes(before.flags, (key, was, now) => {
    if was is none { not before.reviews.has(key.0) } else { was?.finding == now?.finding }
  })

  tx.guard_rule("a review's findings are fixed when it starts", is_fixed)

  is_rare = after.flags.all_changes(before.flags, (key, _, now) => {
    compared = now?.finding.comparison else return true
    after.reviews.get(key.0) is some(review) and review.policy.flags(compared.tally())
  })

  tx.guard_rule("a flag has enough peers, and few of them hold it", is_rare)
}
