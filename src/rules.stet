// The rules that every change has to follow. If one is broken, nothing is saved.
part of state

pub State is saved_state.Stored {
  keeps_members = true
  keeps_jobs = true
  staff_role = Role.admin.rank()  // An export that takes `Staff` is only for administrators.

  fn rules(before: State, after: State, edit tx: Tx) {
    // A new table won't compile until it's listed here, as a reminder to give it rules.
    State {
      accounts: _,
      employees: _,
      reviews: _,
      flags: _,
      decisions: _,
      removals: _,
      endings: _,
      carries: _,
    } = after

    // These are checked as each change is made, and proved of every mutation too.
    account_rules(before, after, edit tx)
    directory_rules(before, after, edit tx)
    review_rules(before, after, edit tx)
    finding_rules(before, after, edit tx)
    asking_rules(before, after, edit tx)
    hand_over_rules(before, after, edit tx)
    decision_rules(before, after, edit tx)
    withdrawal_rules(before, after, edit tx)
    removal_rules(before, after, edit tx)
    approval_rules(before, after, edit tx)
    carrying_rules(before, after, edit tx)

    // These are only proved, since checking them would do the change's work a second time. They
    // stand here because a function only passes its helpers' `proved require` lines on to the
    // mutations if it has one of its own.
    if not tx.skips_proof {
      proved require leaves_closed_reviews_alone(before, after)
      proved require saves_what_the_scan_finds(before, after)
      proved require confirms_none_set_aside(before, after)
      proved require ends_what_it_outdates(before, after)
      proved require carries_just_what_is_approved(before, after, tx)
    }
  }
}

// ## Accounts and the directory

fn account_rules(before: State, after: State, edit tx: Tx) {
  // The address says which employee an account is, so a new one would shed their own flags.
  keeps_address = after.accounts.all_changes(before.accounts, (_, was, now) => {
    was is none or now is none or was?.email == now?.email
  })

  kept_address = tx.keeps_rule("an account keeps its email address", keeps_address)
  proved require kept_address
}

fn directory_rules(before: State, after: State, edit tx: Tx) {
  is_allowed = is_by_admin(tx)
    or after.employees.all_changes(before.employees, (id, _, _) => is_withdrawal(before, after, id))
  kept_allowed =
    tx.keeps_rule("only an administrator or a withdrawal changes the directory", is_allowed)
  proved require kept_allowed

  keeps_addresses = after.employees.all_changes(before.employees, (_, was, now) => {
    earlier = was else return true
    later = now else return false
    later.answers_to(earlier.email)
      and earlier.former_emails.all(former => later.answers_to(former))
  })

  kept_addresses = tx.keeps_rule("no employee or address of theirs is forgotten", keeps_addresses)
  proved require kept_addresses
}

// Whether this change withdraws one of the employee's systems, and does nothing else to them.
fn is_withdrawal(before: State, after: State, employee_id: Str) -> Bool {
  earlier = before.employees.get(employee_id) else return false
  flags_on(after, employee_id).any(((key, flag)) => {
    not before.decisions.has(key)
      and after.decisions.get(key)?.verdict == :withdraw
      and after.employees.get(employee_id) == earlier.without(flag.finding.system)
  })
}

fn flags_on(db: State, employee_id: Str) -> List<(FlagKey, Flag)> {
  claim every key: FlagKey {
    if db.flags.row(key) is some(flag) and flag.finding.employee_id == employee_id {
      result.has((key, flag))
    }
  }

  db.flags.all_with_key(it => it.employee, employee_id).to_list()
}

// ## Reviews and their findings

fn review_rules(before: State, after: State, edit tx: Tx) {
  is_unchanged = after.reviews.all_changes(before.reviews, (_, _, _) => false)
  kept_by_admin = tx.keeps_rule(
    "only an administrator starts or closes a review",
    is_by_admin(tx) or is_unchanged,
  )
  proved require kept_by_admin

  is_in_turn = after.reviews.all_changes(before.reviews, (number, was, _) => {
    was is not none or (number == before.reviews.size() + 1 and not before.is_open(number - 1))
  })

  kept_in_turn = tx.keeps_rule("one review is open at a time", is_in_turn)
  proved require kept_in_turn

  only_closes = after.reviews.all_changes(before.reviews, (_, was, now) => {
    earlier = was else return true
    later = now else return false
    earlier == Review { ..later, closed: none }
  })

  kept_closing = tx.keeps_rule("a review only changes by being closed, once", only_closes)
  proved require kept_closing

  is_signed = after.reviews.all_new_values(
    before.reviews,
    it => it.started,
    it => is_true_stamp(it, tx),
  )
    and after.reviews.all_new_values(
      before.reviews,
      it => it.closed,
      closed => is_true_stamp(closed else return true, tx),
    )
  kept_signed = tx.keeps_rule("a review says who started and closed it, and when", is_signed)
  proved require kept_signed
}

// A flag's status goes by these rows alone, so it never changes once its review is closed.
spec fn leaves_closed_reviews_alone(before: State, after: State) -> Bool {
  every key: FlagKey {
    if before.reviews.row(key.0)?.closed is not none {
      after.reviews.row(key.0) == before.reviews.row(key.0)
        and after.decisions.row(key) == before.decisions.row(key)
        and after.carries.row(key) == before.carries.row(key)
    }
  }
}

fn finding_rules(before: State, after: State, edit tx: Tx) {
  is_fixed = after.flags.all_changes(before.flags, (key, was, now) => {
    if was is none { not before.reviews.has(key.0) } else { was?.finding == now?.finding }
  })

  kept_fixed = tx.keeps_rule("a review's findings are fixed when it starts", is_fixed)
  proved require kept_fixed

  is_bounded =
    after.flags.all_changes(before.flags, (key, was, _) => was is not none or key.1 <= max_flags)
  kept_bounded = tx.keeps_rule("a new review doesn't have too many flags", is_bounded)
  proved require kept_bounded

  is_rare = after.flags.all_changes(before.flags, (key, was, now) => {
    compared = now?.finding.comparison else return true
    if was?.finding.comparison == compared { return true }
    after.reviews.get(key.0) is some(review) and review.policy.flags(compared.tally())
  })

  kept_rare = tx.keeps_rule("a flag has enough peers, and few of them hold it", is_rare)
  proved require kept_rare
}

spec fn saves_what_the_scan_finds(before: State, after: State) -> Bool {
  every number: Int {
    if before.reviews.row(number) is none and after.reviews.row(number) is some(review) {
      Scan(before.employees.all().to_map(), review.policy) returns found
        and is_saved_as(found, before, after, number)
    }
  }
}

// The review has the scan's totals, and its flags numbered from 1, and has gained no others.
spec fn is_saved_as(found: Scan, before: State, after: State, number: Int) -> Bool {
  after.reviews.row(number) is some(review)
    and review.headcount == found.headcount
    and review.permission_count == found.permission_count
    and has_gained(before, after, number, found.flags)
}

spec fn has_gained(before: State, after: State, number: Int, flags: [Flag]) -> Bool {
  every key: FlagKey {
    if key.0 == number and 1 <= key.1 <= flags.size {
      after.flags.row(key) == flags[key.1 - 1]
    } else {
      after.flags.row(key) == before.flags.row(key)
    }
  }
}

// ## Who is asked

// A flag could reach its own subject by a change to either of them, so this takes two rules.
fn asking_rules(before: State, after: State, edit tx: Tx) {
  asks_another = after.flags.all_changes(before.flags, (_, _, now) => {
    flag = now else return true
    address = flag.asked else return true
    after.employees.get(flag.finding.employee_id) is some(subject) and not subject.owns(address)
  })

  kept_asking = tx.keeps_rule("a flag is never asked of its own subject", asks_another)
  proved require kept_asking

  stays_apart = after.employees.all_changes(before.employees, (id, was, now) => {
    (some(earlier), some(later)) = (was, now) else return true
    after.flags.all_with_key(it => it.employee, id).to_list().all(((key, flag)) => {
      address = flag.asked else return true
      earlier.owns(address) or not later.owns(address) or not is_decidable(after, key)
    })
  })

  kept_apart =
    tx.keeps_rule("nobody gets the address that a flag on them is waiting for", stays_apart)
  proved require kept_apart
}

fn hand_over_rules(before: State, after: State, edit tx: Tx) {
  is_in_time =
    after.flags.all_changes(before.flags, (key, was, _) => was is none or is_waiting(before, key))
  kept_in_time = tx.keeps_rule("a flag is only handed over while it's waiting", is_in_time)
  proved require kept_in_time

  is_fair_hand_over = after.flags.all_changes(before.flags, (key, was, _) => {
    was is none or (is_by_admin(tx) and is_about_someone_else(before, key, tx))
  })

  kept_hand_over =
    tx.keeps_rule("only an administrator hands a flag over, and never their own", is_fair_hand_over)
  proved require kept_hand_over
}

// ## Decisions and removals

fn decision_rules(before: State, after: State, edit tx: Tx) {
  stands = after.decisions.all_old_rows(before.decisions, _ => false)
  kept_standing = tx.keeps_rule("the first decision on a flag stands", stands)
  proved require kept_standing

  is_independent = after.decisions.all_changes(
    before.decisions,
    (key, _, _) => is_about_someone_else(before, key, tx),
  )
  kept_independent = tx.keeps_rule("nobody reviews their own access", is_independent)
  proved require kept_independent

  is_entitled = after.decisions.all_changes(
    before.decisions,
    (key, _, _) => is_by_security(tx) or is_asked_of(before, key, tx.user_id),
  )
  kept_entitled =
    tx.keeps_rule("a manager decides only the flags that they were asked about", is_entitled)
  proved require kept_entitled

  is_in_time = after.decisions.all_changes(before.decisions, (key, _, _) => {
    before.reviews.get(key.0) is some(review) and review.closed is none
  })

  kept_in_time = tx.keeps_rule("a flag is only decided while its review is open", is_in_time)
  proved require kept_in_time

  is_signed = after.decisions.all_new_values(
    before.decisions,
    decision => decision.made,
    made => is_true_stamp(made, tx),
  )
  kept_signed = tx.keeps_rule("a decision says who made it, and when", is_signed)
  proved require kept_signed

  is_explained = after.decisions.all_new_values(
    before.decisions,
    decision => decision.reason,
    reason => reasons.has_visible_letter_or_digit(reason),
  )
  kept_explained = tx.keeps_rule("a new reason has a visible letter or digit", is_explained)
  proved require kept_explained
}

fn withdrawal_rules(before: State, after: State, edit tx: Tx) {
  takes_effect = after.decisions.all_changes(before.decisions, (key, _, decision) => {
    if decision?.verdict != :withdraw { return true }
    after.flags.get(key) is some(flag)
      and after.employees.get(flag.finding.employee_id) is some(subject)
      and not subject.holds(flag.finding.system)
  })

  kept_effect =
    tx.keeps_rule("a withdrawal takes the permission out of the directory", takes_effect)
  proved require kept_effect
}

fn removal_rules(before: State, after: State, edit tx: Tx) {
  is_due = after.removals.all_changes(before.removals, (key, was, _) => {
    was is none and is_by_security(tx) and before.decisions.get(key)?.verdict == :withdraw
  })

  kept_due = tx.keeps_rule("the security team confirms each withdrawal's removal once", is_due)
  proved require kept_due

  is_signed = after.removals.all_new_values(before.removals, it => it, it => is_true_stamp(it, tx))
  kept_signed = tx.keeps_rule("a removal says who confirmed it, and when", is_signed)
  proved require kept_signed

  is_fair_removal = after.removals.all_changes(
    before.removals,
    (key, _, _) => is_about_someone_else(before, key, tx),
  )
  kept_removal = tx.keeps_rule("nobody confirms the removal of their own access", is_fair_removal)
  proved require kept_removal
}

// No removal is confirmed while the latest decision on its permission is to keep it.
spec fn confirms_none_set_aside(before: State, after: State) -> Bool {
  every key: FlagKey, kept: FlagKey {
    if before.is_kept_since(key, kept) { after.removals.row(key) == before.removals.row(key) }
  }
}

// ## Approvals and carrying them over

fn approval_rules(before: State, after: State, edit tx: Tx) {
  is_dated = after.decisions.all_changes(before.decisions, (_, _, now) => {
    decision = now else return true
    is_well_dated(decision.verdict, decision.through, tx)
  })

  kept_dated = tx.keeps_rule("only a keep has a date, which is 1 to 365 days away", is_dated)
  proved require kept_dated

  is_final = after.endings.all_old_rows(before.endings, _ => false)
  kept_final = tx.keeps_rule("an approval that has ended stays ended", is_final)
  proved require kept_final

  is_fair = after.endings.all_changes(before.endings, (key, _, now) => {
    now is not some(:by_hand(_)) or (is_by_security(tx) and is_about_someone_else(before, key, tx))
  })

  kept_fair =
    tx.keeps_rule("only the security team ends an approval by hand, and never their own", is_fair)
  proved require kept_fair

  is_explained = after.endings.all_changes(before.endings, (_, _, now) => {
    some(:by_hand(ended)) = now else return true
    is_true_stamp(ended.made, tx) and reasons.has_visible_letter_or_digit(ended.reason)
  })

  kept_explained = tx.keeps_rule("an ending by hand says who, when and why", is_explained)
  proved require kept_explained
}

// This has 365 in place of `max_approval_days`, so that it would catch a slip in the constant.
fn is_well_dated(verdict: Verdict, through: time.Date?, tx: Tx) -> Bool {
  (last_day, today) = ((through else return true).day_number(), time.date(tx.now).day_number())
  verdict is :keep and today < last_day and last_day <= today + 365
}

// No change outdates an approval, or saves one that's already outdated, without ending it.
spec fn ends_what_it_outdates(before: State, after: State) -> Bool {
  every key: FlagKey {
    if before.flags.row(key) is not none and after.is_due_to_end(key) { before.is_due_to_end(key) }
  }
}

fn carrying_rules(before: State, after: State, edit tx: Tx) {
  is_at_start = after.carries.all_changes(before.carries, (key, _, now) => {
    now is none or not before.reviews.has(key.0)
  })

  kept_at_start = tx.keeps_rule("a flag is only carried over as its review starts", is_at_start)
  proved require kept_at_start

  stays = after.carries.all_changes(before.carries, (key, was, _) => {
    carry = was else return true
    is_decidable(before, key) and after.endings.get(carry.approval) is some(:by_hand(_))
  })

  kept_staying = tx.keeps_rule(
    "a carried flag only starts waiting in the open review, when its approval is ended by hand",
    stays,
  )
  proved require kept_staying

  is_wanted = after.carries.all_changes(before.carries, (key, _, now) => {
    now is none or after.reviews.get(key.0)?.asks_everything == false
  })

  kept_wanted = tx.keeps_rule("a review that asks about everything carries nothing", is_wanted)
  proved require kept_wanted

  is_approved = after.carries.all_changes(before.carries, (_, _, now) => {
    carry = now else return true
    before.decisions.get(carry.approval)?.through == carry.through
      and time.date(tx.now) <= carry.through
      and not before.endings.has(carry.approval)
  })

  kept_approved =
    tx.keeps_rule("a carried flag has its approval's date, and that hasn't run out", is_approved)
  proved require kept_approved
}

// A new flag is carried over just if an approval is in force for that person, job and system.
spec fn carries_just_what_is_approved(before: State, after: State, tx: Tx) -> Bool {
  every key: FlagKey {
    if before.flags.row(key) is none
        and before.carries.row(key) is none
        and after.flags.row(key) is some(flag)
        and after.reviews.row(key.0)?.asks_everything == false {
      before.is_right_carry(after.carries.row(key), flag.finding, time.date(tx.now))
    }
  }
}

// ## The terms that rules and claims share
// The code that they check calls none of these, so that one slip can't get past both.

fn is_by_admin(tx: Tx) -> Bool { tx.role >= Role.admin.rank() }
fn is_by_security(tx: Tx) -> Bool { tx.role >= Role.security.rank() }
fn is_true_stamp(made: Stamp, tx: Tx) -> Bool { made.user_id == tx.user_id and made.at == tx.now }

fn is_waiting(db: State, key: FlagKey) -> Bool { is_decidable(db, key) and not db.carries.has(key) }

// It's waiting, or is carried over in the open review.
fn is_decidable(db: State, key: FlagKey) -> Bool {
  db.reviews.get(key.0) is some(review) and review.closed is none and not db.decisions.has(key)
}

fn is_asked_of(db: State, key: FlagKey, user_id: Str) -> Bool {
  db.accounts.get(user_id) is some(account)
    and db.flags.get(key) is some(flag)
    and flag.asked == account.email
    and (flag.asked_id is none or flag.asked_id == db.employee_at(account.email))
}

fn is_about_someone_else(db: State, key: FlagKey, tx: Tx) -> Bool {
  db.flags.get(key) is some(flag)
    and db.employees.get(flag.finding.employee_id) is some(subject)
    and db.accounts.get(tx.user_id) is some(caller)
    and not are_one_persons(subject.email, caller.email)
    and subject.former_emails.all(former => not are_one_persons(former, caller.email))
}
