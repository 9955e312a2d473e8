// These tests break each rule on purpose. The mutations never do, so nothing else would notice if
// one were weakened.
import ../share/comparison { Comparison, Policy, Tally }
import ./flags { listed }

fn employee(name: records.Name) -> Employee {
  Employee {
    name,
    email: "{name}@example.com",
    department: "Sales",
    title: "Rep",
    systems: ["Vault"],
  }
}

table role_of(user_id: Str) -> Role {
  "admin" or "ann" => :admin
  "sec"            => :security
  else             => :manager
}

fn by(user_id: Str) -> Stamp { Stamp { user_id, at: Moment.epoch() } }

fn tx_of(user_id: Str) -> Tx {
  saved_state.fake_tx(user_id, Moment.epoch(), role_of(user_id).rank())
}

fn review(closed: Stamp? = none) -> Review {
  due = time.date(Moment.epoch())
  Review {
    name: "Spring",
    due,
    policy: Policy {},
    headcount: 6,
    permission_count: 6,
    started: by("admin"),
    closed,
  }
}

fn anns_flag(peers: Size = 5, holders: Size = 0, asked: Str = "mia") -> Flag {
  tally = Tally { peers, holders }
  finding = records.Finding {
    employee_id: "e1",
    name: "ann",
    department: "Sales",
    title: "Rep",
    system: "Vault",
    comparison: Comparison { scope: :job, job: tally, department: tally, company: tally },
  }

  Flag { finding, asked: "{asked}@example.com" }
}

// Review 1 is closed, and review 2 is open. Each asks Mia about Ann's access to the vault.
fn sample_state() -> State {
  var sample = State {}
  for id in ["admin", "sec", "ann", "mia", "bo"] {
    sample.accounts.insert(id, Account { name: "Someone", email: "{id}@example.com" })
  }

  sample.employees.insert("e1", employee("ann"))
  sample.reviews.insert(1, review(closed: by("admin")))
  sample.reviews.insert(2, review())
  for number in [1, 2] { sample.flags.insert((number, 1), anns_flag()) }
  sample
}

// Returns the name of the first rule that this edit of the sample breaks.
fn broken_rule(user_id: Str, make_edit: fn(edit State)) -> Text? {
  broken_rule_from(sample_state(), user_id, make_edit)
}

fn broken_rule_from(before: State, user_id: Str, make_edit: fn(edit State)) -> Text? {
  var after = copy before
  var tx = tx_of(user_id)
  make_edit(edit after)
  saved_state.run_rules(before, after, edit tx)
  tx.broken_rule.map(rule => "{rule.text()}")
}

test "an account keeps its email address" {
  renamed = Account { name: "Annie", email: "ann@example.com" }
  expect broken_rule("admin", db => db.accounts.put("ann", renamed)) is none
  moved = Account { name: "Ann", email: "other@example.com" }
  expect broken_rule("admin", db => db.accounts.put("ann", moved))
    == "an account keeps its email address"
}

test "only an administrator or a withdrawal changes the directory" {
  expect broken_rule("admin", db => db.employees.put("e2", employee("bo"))) is none
  expect broken_rule(each("mia", "sec", ""), db => db.employees.put("e2", employee("bo")))
    == "only an administrator or a withdrawal changes the directory"
}

test "no employee or address of theirs is forgotten" {
  rule = "no employee or address of theirs is forgotten"
  moved = ann_as("amy")
  expect broken_rule("admin", db => db.employees.put("e1", moved)) is none
  expect broken_rule("admin", db => db.employees.put("e1", employee(each("amy", "ann+2")))) == rule
  expect broken_rule("admin", db => db.employees.remove("e1")) == rule

  var before = sample_state()
  before.employees.put("e1", moved)
  forgetful = Employee { ..employee("ada"), former_emails: ["{each("ann", "amy")}@example.com"] }
  expect broken_rule_from(before, "admin", db => db.employees.put("e1", forgetful)) == rule
}

test "only an administrator starts or closes a review" {
  closed = review(closed: by("admin"))
  expect broken_rule("admin", db => db.reviews.put(2, closed)) is none
  expect broken_rule("sec", db => db.reviews.put(2, closed))
    == "only an administrator starts or closes a review"
}

test "one review is open at a time" {
  expect broken_rule("admin", db => db.reviews.put(each(3, 4), review()))
    == "one review is open at a time"
}

test "a review only changes by being closed, once" {
  rule = "a review only changes by being closed, once"
  expect broken_rule("admin", db => db.reviews.put(1, review())) == rule
  expect broken_rule("admin", db => db.reviews.put(2, Review { ..review(), headcount: 9 })) == rule
  expect broken_rule("admin", db => db.reviews.remove(2)) == rule
}

test "a review's findings are fixed when it starts" {
  rule = "a review's findings are fixed when it starts"
  expect broken_rule("admin", db => db.flags.put((2, each(1, 2)), anns_flag(holders: 1))) == rule
  expect broken_rule("admin", db => db.flags.remove((2, 1))) == rule
}

fn start_next_review(edit db: State, flag: Flag) {
  db.reviews.put(3, review())
  db.flags.put((3, 1), flag)
}

test "a flag has enough peers, and few of them hold it" {
  var before = sample_state()
  before.reviews.put(2, review(closed: by("admin")))
  expect broken_rule_from(before, "admin", db => start_next_review(edit db, anns_flag())) is none
  flag = each(anns_flag(peers: 4), anns_flag(holders: 2))
  expect broken_rule_from(before, "admin", db => start_next_review(edit db, flag))
    == "a flag has enough peers, and few of them hold it"
}

test "a new review has at most 200,000 flags, though an older one's can all be handed over" {
  var before = sample_state()
  before.flags.put((2, 200_001), anns_flag())
  handed = anns_flag(asked: "bo")
  expect broken_rule_from(before, "admin", db => db.flags.put((2, 200_001), handed)) is none

  before.reviews.put(2, review(closed: by("admin")))
  last = each(200_000, 200_001)
  broken = broken_rule_from(before, "admin", db => {
    db.reviews.put(3, review())
    db.flags.put((3, last), anns_flag())
  })

  expect broken
    == if last > 200_000 { some("a new review doesn't have too many flags") } else { none }
}

// Saves a decision without any of the checks in `decide`.
fn force_decision(edit db: State, user_id: Str, verdict: Verdict, number: Int = 2) {
  db.decisions.put((number, 1), Decision { verdict, reason: "Because", made: by(user_id) })
}

fn withdraw_leaving(edit db: State, row: Employee) {
  force_decision(edit db, "mia", :withdraw)
  db.employees.put("e1", row)
}

test "a withdrawal takes away its system, and does nothing else" {
  rule = "only an administrator or a withdrawal changes the directory"
  stripped = Employee { ..employee("ann"), systems: [] }
  expect broken_rule("mia", db => withdraw_leaving(edit db, stripped)) is none
  expect broken_rule("mia", db => withdraw_leaving(edit db, Employee {
    ..stripped,
    title: "Intern",
  })) == rule

  expect broken_rule("mia", db => db.employees.put("e1", stripped)) == rule
}

test "a withdrawal takes the permission out of the directory, however it's spelled there" {
  holder = Employee { ..employee("ann"), systems: [each("Vault", "VAULT")] }
  var before = sample_state()
  before.employees.put("e1", holder)
  user_id = each("mia", "admin")
  expect broken_rule_from(before, user_id, db => force_decision(edit db, user_id, :withdraw))
    == "a withdrawal takes the permission out of the directory"
}

test "the first decision on a flag stands" {
  rule = "the first decision on a flag stands"
  var before = sample_state()
  force_decision(edit before, "mia", :keep)
  user_id = each("mia", "admin")
  expect broken_rule_from(before, user_id, db => force_decision(edit db, user_id, :withdraw))
    == rule
  expect broken_rule_from(before, user_id, db => db.decisions.remove((2, 1))) == rule
}

test "a decision is made by the right person, in time and in their own name" {
  reviewer = each("mia", "sec", "admin")
  expect broken_rule(reviewer, db => force_decision(edit db, reviewer, :keep)) is none
  expect broken_rule("ann", db => force_decision(edit db, "ann", :keep))
    == "nobody reviews their own access"
  expect broken_rule("bo", db => force_decision(edit db, "bo", :keep))
    == "a manager decides only the flags that they were asked about"
  expect broken_rule(reviewer, db => force_decision(edit db, reviewer, :keep, number: 1))
    == "a flag is only decided while its review is open"
  expect broken_rule(reviewer, db => force_decision(edit db, "bo", :keep))
    == "a decision says who made it, and when"
}

test "a withdrawal's removal is confirmed once, by the security team, and not by its subject" {
  rule = "the security team confirms each withdrawal's removal once"
  expect broken_rule("sec", db => db.removals.put((2, 1), by("sec"))) == rule

  var before = sample_state()
  force_decision(edit before, "mia", :withdraw)
  expect broken_rule_from(before, "sec", db => db.removals.put((2, 1), by("sec"))) is none
  expect broken_rule_from(before, "mia", db => db.removals.put((2, 1), by("mia"))) == rule
  expect broken_rule_from(before, "ann", db => db.removals.put((2, 1), by("ann")))
    == "nobody confirms the removal of their own access"
  before.removals.put((2, 1), by("sec"))
  expect broken_rule_from(before, "admin", db => db.removals.remove((2, 1))) == rule
}

test "only an administrator hands a flag over, and never their own" {
  expect broken_rule("admin", db => db.flags.put((2, 1), anns_flag(asked: "bo"))) is none
  expect broken_rule(each("ann", "sec", "mia"), db => db.flags.put((2, 1), anns_flag(asked: "bo")))
    == "only an administrator hands a flag over, and never their own"
}

test "a flag is only handed over while it's waiting" {
  var before = sample_state()
  force_decision(edit before, "mia", :keep)
  key = (each(1, 2), 1)
  expect broken_rule_from(before, "admin", db => db.flags.put(key, anns_flag(asked: "bo")))
    == "a flag is only handed over while it's waiting"
}

test "nothing is saved in another's name, or with another time" {
  forged = each(by("sec"), Stamp { user_id: "admin", at: Moment.epoch() + 1s })
  decision = Decision { verdict: :keep, reason: "Because", made: forged }
  expect broken_rule("admin", db => db.decisions.put((2, 1), decision))
    == "a decision says who made it, and when"

  rule = "a review says who started and closed it, and when"
  expect broken_rule("admin", db => db.reviews.put(2, review(closed: forged))) == rule
  var before = sample_state()
  force_decision(edit before, "mia", :withdraw)
  before.reviews.put(2, review(closed: by("admin")))
  next = Review { ..review(), started: forged }
  expect broken_rule_from(before, "admin", db => db.reviews.put(3, next)) == rule
  expect broken_rule_from(before, "admin", db => db.removals.put((2, 1), forged))
    == "a removal says who confirmed it, and when"
}

// Ann's address has been edited.
fn ann_as(name: records.Name) -> Employee {
  Employee { ..employee(name), former_emails: ["ann@example.com"] }
}

test "a flag is never asked of its own subject" {
  rule = "a flag is never asked of its own subject"
  var before = sample_state()
  before.employees.put("e1", ann_as("amy"))
  flag = anns_flag(asked: each("ann", "amy"))
  expect broken_rule_from(before, "admin", db => db.flags.put((2, 1), flag)) == rule
  before.reviews.put(2, review(closed: by("admin")))
  expect broken_rule_from(before, "admin", db => start_next_review(edit db, flag)) == rule
}

test "nobody gets the address that a flag on them is waiting for" {
  expect broken_rule("admin", db => db.employees.put("e1", ann_as(each("mia", "mia+2"))))
    == "nobody gets the address that a flag on them is waiting for"

  var before = sample_state()
  force_decision(edit before, "mia", :keep)
  expect broken_rule_from(before, "admin", db => db.employees.put("e1", ann_as("mia"))) is none
}

test "a flag isn't decided by someone who has since been given the address that was asked" {
  var before = sample_state()
  before.flags.put((2, 1), Flag { ..anns_flag(), asked_id: "e2" })
  before.employees.put("e2", Employee { ..employee("maria"), former_emails: ["mia@example.com"] })
  expect broken_rule_from(before, "mia", db => force_decision(edit db, "mia", :keep)) is none

  before.employees.put("e3", employee("mia"))
  expect broken_rule_from(before, "mia", db => force_decision(edit db, "mia", :keep))
    == "a manager decides only the flags that they were asked about"
}

test "the rules on someone's own access see through a tag, even on a former address" {
  var before = sample_state()
  moved = Employee { ..employee("amy"), former_emails: ["ann+hr@example.com"] }
  before.employees.put("e1", each(employee("ann+hr"), moved))
  expect broken_rule_from(before, "ann", db => force_decision(edit db, "ann", :keep))
    == "nobody reviews their own access"
  expect broken_rule_from(before, "ann", db => db.flags.put((2, 1), anns_flag(asked: "bo")))
    == "only an administrator hands a flag over, and never their own"
  expect broken_rule_from(before, "admin", db => db.flags.put((2, 1), anns_flag(asked: "ann+2")))
    == "a flag is never asked of its own subject"
  force_decision(edit before, "mia", :withdraw)
  expect broken_rule_from(before, "ann", db => db.removals.put((2, 1), by("ann")))
    == "nobody confirms the removal of their own access"
}

fn unexplained() -> Decision { Decision { verdict: :keep, reason: ".", made: by("mia") } }

test "a new reason has a visible letter or digit" {
  expect broken_rule("mia", db => db.decisions.put((2, 1), unexplained()))
    == "a new reason has a visible letter or digit"
}

test "a reason that an earlier release saved without one is still shown, and holds nothing up" {
  var before = sample_state()
  before.decisions.put((1, 1), unexplained())
  shown = listed(before, before.viewer_for("mia", Role.manager.rank()), (1, 1), anns_flag())
  expect shown.reason == "." and shown.decided_by_email == "mia@example.com"
  expect broken_rule_from(before, "mia", db => force_decision(edit db, "mia", :keep)) is none
}

test "a flag that an earlier release asked of its subject's tagged address waits for someone else" {
  var db = sample_state()
  db.accounts.insert("boss", Account { name: "Mia", email: "ann+boss@example.com" })
  db.flags.put((2, 1), anns_flag(asked: "ann+boss"))
  expect db.decide(tx_of("boss"), (2, 1), :keep, "Mine") fails e
    and e.message.starts_with("This is your own access")
  expect broken_rule_from(db, "sec", after => after.decide(tx_of("sec"), (2, 1), :withdraw, "No"))
    is none
  expect broken_rule_from(db, "admin", after => after.flags.put((2, 1), anns_flag())) is none
}

// Mia's decision at the start of 1970, with a date that many days later.
fn dated(days: Int, verdict: Verdict = :keep) -> Decision {
  through = time.date(Moment.epoch()).plus_days(days)
  Decision { verdict, reason: "On call", made: by("mia"), through }
}

test "only a keep has a date, which is 1 to 365 days away" {
  rule = "only a keep has a date, which is 1 to 365 days away"
  expect broken_rule("mia", db => db.decisions.put((2, 1), dated(each(1, 365)))) is none
  expect broken_rule("mia", db => db.decisions.put((2, 1), dated(each(0, 366)))) == rule
  expect broken_rule("mia", db => {
    db.decisions.put((2, 1), dated(30, verdict: :withdraw))
    db.employees.put("e1", Employee { ..employee("ann"), systems: [] })
  }) == rule
}

test "an approval that has ended stays ended" {
  var before = sample_state()
  before.decisions.put((1, 1), dated(30))
  before.endings.put((1, 1), :by_directory)
  expect broken_rule_from(before, "admin", db => db.endings.remove((1, 1)))
    == "an approval that has ended stays ended"
}

const carry = Carry { approval: (1, 1), through: time.date(Moment.epoch()) }

// Review 1's flag was kept through today, and review 2's is carried over.
fn carried_state() -> State {
  var db = sample_state()
  db.decisions.put((1, 1), dated(0))
  db.carries.put((2, 1), carry)
  db
}

test "a flag is only carried over as its review starts" {
  rule = "a flag is only carried over as its review starts"
  var before = carried_state()
  before.carries.remove((2, 1))
  expect broken_rule_from(before, "admin", db => db.carries.put((2, 1), carry)) == rule
}

fn broken_by_carrying(before: State, carried: Carry) -> Text? {
  broken_rule_from(before, "admin", db => {
    start_next_review(edit db, anns_flag())
    db.carries.put((3, 1), carried)
  })
}

test "a carried flag has its approval's date, and that hasn't run out" {
  rule = "a carried flag has its approval's date, and that hasn't run out"
  var before = carried_state()
  before.reviews.put(2, review(closed: by("admin")))
  expect broken_by_carrying(before, carry) is none

  (yesterday, tomorrow) = (time.date(Moment.epoch() - 24h), time.date(Moment.epoch() + 24h))
  expect broken_by_carrying(before, Carry { ..carry, through: tomorrow }) == rule
  expect broken_by_carrying(before, Carry { ..carry, approval: (2, 1) }) == rule
  var expired = copy before
  expired.decisions.put((1, 1), dated(-1))
  expect broken_by_carrying(expired, Carry { ..carry, through: yesterday }) == rule
  before.endings.put((1, 1), :by_directory)
  expect broken_by_carrying(before, carry) == rule
}

test "a review that asks about everything carries nothing" {
  var before = carried_state()
  before.reviews.put(2, review(closed: by("admin")))
  expect broken_rule_from(before, "admin", db => {
    db.reviews.put(3, Review { ..review(), asks_everything: true })
    db.flags.put((3, 1), anns_flag())
    db.carries.put((3, 1), carry)
  }) == "a review that asks about everything carries nothing"
}

test "a carried flag isn't handed over, and its subject doesn't get the address that it's asked of" {
  expect broken_rule_from(
    carried_state(),
    "admin",
    db => db.flags.put((2, 1), anns_flag(asked: "bo")),
  ) == "a flag is only handed over while it's waiting"
  expect broken_rule_from(carried_state(), "admin", db => db.employees.put("e1", ann_as("mia")))
    == "nobody gets the address that a flag on them is waiting for"
}

fn force_ending(edit db: State, made: Stamp, reason: records.Reason = "Rota changed") {
  db.endings.put((1, 1), :by_hand(HandEnding { reason, made }))
}

test "only the security team ends an approval by hand, never their own, and says who, when and why" {
  before = carried_state()
  for user_id in ["sec", "admin"] {
    expect broken_rule_from(before, user_id, db => force_ending(edit db, by(user_id))) is none
  }

  for user_id in ["mia", "ann"] {
    expect broken_rule_from(before, user_id, db => force_ending(edit db, by(user_id)))
      == "only the security team ends an approval by hand, and never their own"
  }

  rule = "an ending by hand says who, when and why"
  forged = each(by("admin"), Stamp { user_id: "sec", at: Moment.epoch() + 1s })
  expect broken_rule_from(before, "sec", db => force_ending(edit db, forged)) == rule
  expect broken_rule_from(before, "sec", db => force_ending(edit db, by("sec"), reason: "."))
    == rule
}

test "a carried flag only starts waiting in the open review, when its approval is ended by hand" {
  rule = "a carried flag only starts waiting in the open review, when its approval is ended by hand"
  var before = carried_state()
  expect broken_rule_from(before, "sec", db => db.carries.remove((2, 1))) == rule
  before.endings.put((1, 1), :by_directory)
  expect broken_rule_from(before, "sec", db => db.carries.remove((2, 1))) == rule
  force_ending(edit before, by("sec"))
  expect broken_rule_from(before, "sec", db => db.carries.remove((2, 1))) is none
  before.reviews.put(2, review(closed: by("admin")))
  expect broken_rule_from(before, "sec", db => db.carries.remove((2, 1))) == rule
}

// ## Two spellings of one system

fn tx_at(user_id: Str, minute: Int) -> Tx {
  saved_state.fake_tx(user_id, Moment.epoch() + 1m * minute, role_of(user_id).rank())
}

// An earlier release took these for two systems of Ann's, and so flagged each in both reviews. She
// is one of 14 Reps.
fn twice_flagged_state() -> State {
  var db = sample_state()
  spellings: List<records.Name> = ["Işık", "IŞIK"]
  db.employees.put("e1", Employee { ..employee("ann"), systems: spellings })
  for number in 2..=14 {
    db.employees.put("e{number}", Employee { ..employee("rep"), email: "{number}", systems: [] })
  }

  for position, system in spellings {
    var flag = anns_flag(peers: 13)
    flag.finding.system = system
    for review in [1, 2] { db.flags.put((review, position + 1), flag) }
  }

  db
}

test "two flags on what is now one system are each decided, and the next review has one" {
  var before = twice_flagged_state()
  before.decide(tx_at("mia", 0), (2, 1), :keep, "On call")
  expect flags.list(backend.fake_user("mia"), before, 2).map(it => {
    "{it.system} {it.holders}/{it.peers} {it.status.name} {it.reason}"
  }) == ["Işık 0/13 kept On call", "IŞIK 0/13 waiting "]

  verdict = each(Verdict.keep, :withdraw)
  var after = copy before
  after.decide(tx_of("mia"), (2, 2), verdict, "I checked.")
  expect broken_rule_from(before, "mia", db => db = copy after) is none
  next = Scan(after.employees.all().to_map(), Policy {})
  systems: List<Text> = if verdict is :keep { ["Işık"] } else { [] }
  expect next.flags.map(it => it.finding.system) == systems
    and next.permission_count == systems.size
}

fn security_viewer(db: State) -> Viewer { db.viewer_for("sec", Role.security.rank()) }

test "if one of two such flags is withdrawn and the other then kept, the removal is set aside" {
  var db = twice_flagged_state()
  (withdrawn, kept) = each((1, 2), (2, 1))
  db.decide(tx_at("mia", 1), (2, withdrawn), :withdraw, "Listed twice")
  db.decide(tx_at("mia", 2), (2, kept), :keep, "On call")
  expect db.withdrawals(security_viewer(db)).map(it => it.kept_in) == [some("Spring")]
  expect db.confirm_removal(tx_at("sec", 3), (2, withdrawn)) fails e
    and e.message.starts_with("That permission has been kept since")
}

type Answer = keep | approve | withdraw

// These are in the order that they're given. One on a flag that has been decided is skipped.
type Answers = List<(Bool, Bool, Answer)> where it.size <= 8

// They're saved as an earlier release would have, with no effect on the other spelling.
fn save_answers(edit db: State, answers: Answers) -> List<(FlagKey, Answer)> {
  var history = List<(FlagKey, Answer)>()
  for minute, (is_second_review, is_second_flag, answer) in answers.sorted_by(it => it.0) {
    key: FlagKey = (1 + Int(is_second_review), 1 + Int(is_second_flag))
    if db.decisions.has(key) { continue }
    history.push((key, answer))
    db.decisions.put(key, Decision {
      verdict: if answer is :withdraw { :withdraw } else { :keep },
      reason: "I checked.",
      made: stamp(tx_at("mia", minute)),
      through: if answer is :approve { dated(30).through } else { none },
    })
  }

  history
}

test "whichever flag it's on, the decision that was made last counts" (answers: Answers) {
  var db = twice_flagged_state()
  history = save_answers(edit db, answers)
  (viewer, last) = (security_viewer(db), history.last())
  expect db.withdrawals(viewer).all(it => (it.kept_in is none) == (last?.1 == :withdraw))
  expect db.approvals(viewer, time.date(Moment.epoch())).map(it => it.key)
    == history.filter(it => it == last and it.1 is :approve).map(it => it.0)

  for key in db.flags.all().keys() {
    own_turn = history.find_where(it => it.0 == key) else history.count(it => it.0.0 <= key.0)
    earlier = flags.one(backend.fake_user("mia"), db, key.0, key.1).earlier
    expect earlier.map(it => (it.review, it.number)) == history[..own_turn].last()?.0
  }
}
