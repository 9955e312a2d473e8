// Runs generated actions on the server and on a plain model of NOTES.md, and after each one
// compares what everyone is sent. The model calls none of the server's code.
import calls { Seen }
import time
import server/scenarios { TestClient, kill, start, wait }
import ../share/comparison { Policy }
import ./account { signed_in }
import ./approvals
import ./details { Details }
import ./employees
import ./flags
import ./helpers/directory { edit_employee }
import ./helpers/reviewing { march }
import ./main { play }
import ./people { address_of, invited }
import ./queue
import ./records { Name, Verdict }
import ./removals
import ./reviewers
import ./reviews
import ./roles { Role }

// Each of these is an account and its address.
table Login  | address: Str | role: Role {
  ann        | "ann"        | :admin
  ann_tagged | "ann+2"      | :admin
  bo         | "bo"         | :security
  cy         | "cy"         | :manager
  di         | "di"         | :manager
  di_tagged  | "di+a+b"     | :security
  eve        | "eve"        | :manager
  gus        | "gus"        | :manager
}

table person_at(address: Str) -> Text {
  "ann+2"  => "ann"
  "di+a+b" => "di"
  else     => address
}

// The employees, in order of name. At first Ann has the address ann, and so on. Fay has no account.
table Who | department: Name | title: Name {
  ann     | "Sales"          | "Rep"
  bo      | "Sales"          | "Rep"
  cy      | "Sales"          | "Rep"
  di      | "Sales"          | "Lead"
  fay     | "IT"             | "Rep"
}

table System | label: Name {
  ledger     | "Ledger"
  payroll    | "Payroll"
  vault      | "Vault"
}

type Number = Int where 1 <= it <= 4
type Least = Int where 1 <= it <= 4
type Days = Int where 0 <= it <= 3

type Action =
  | toggle(Who, System)
  | readdress(Who, Login)
  | report_to(Who, Who)
  | fay_leaves_or_returns
  | disable_or_enable(Login)
  | start_review(Least)
  | close_review
  | decide(Login, Number, Verdict)
  | hand_over(Login, Number, Login)
  | confirm(Login, Number)
  | crash
  | approve(Login, Number, Days)
  | end_approval(Login, Number)
  | retitle(Who)
  | start_audit
  | next_day
  | tick_one(Login, Number, Number, Verdict)  // The open flag comes first.
  | tick_all(Login, Number, Verdict, Days?)

// ## The model

// Their current address is the last.
data Worker {
  who: Who,
  title: Name,
  addresses: List<Text>,
  systems: List<System>,
  manager: Who? = none,
  has_left: Bool = false,
}

// `asked` is an address, and `asked_worker` is whose it was at the time.
data ModelFlag {
  who: Who,
  title: Name,
  system: System,
  peers: Int,
  holders: Int,
  asked: Text?,
  asked_worker: Who?,
  verdict: Verdict? = none,
  decided_by: Text = "",
  is_removed: Bool = false,
  through: Int? = none,
  carried: Int? = none,  // This is its approval's position.
}

// Days are counted from the first. `is_over` says that it has ended early.
data ModelApproval {
  review: Int,
  number: Int,
  flag: ModelFlag,
  through: Int,
  is_over: Bool = false,
  ended_by: Text = "",
}

// `flags` has those of the latest review, and `past` those that were decided before it.
data Model {
  workers: List<Worker>,
  disabled: List<Text> = [],
  review: Int = 0,
  is_open: Bool = false,
  flags: List<ModelFlag> = [],
  past: List<ModelFlag> = [],
  approvals: List<ModelApproval> = [],
  today: Int = 0,
}

fn date_of(day: Int) -> time.Date { march(1).plus_days(day) else panic("it isn't that far off") }

fn other_title(title: Name) -> Name {
  if title == "Rep" { "Lead" } else { "Rep" }
}

fn Worker.new(who: Who, systems: [System]) -> Worker {
  Worker { who, title: who.title, addresses: [who.name], systems }
}

fn Worker.address(self) -> Text { @addresses[@addresses.size - 1] }

fn Worker.owns(self, address: Str) -> Bool {
  @addresses.any(it => person_at(it) == person_at(address))
}

// A permission is rare if at most half of the peers hold it.
fn Model.flags_by_hand(self, least: Int) -> List<ModelFlag> {
  staff = @workers.filter(it => not it.has_left)
  var found = List<ModelFlag>()
  for worker in staff {
    others = staff.filter(it => it.who != worker.who)
    department = others.filter(it => it.who.department == worker.who.department)
    job = department.filter(it => it.title == worker.title)
    group = if job.size >= least {
      job
    } else if department.size >= least {
      department
    } else {
      others
    }

    askable = others.filter(it => not worker.owns(it.address()))
    manager = askable.first_where(it => it.who == worker.manager)
    for system in System.all.filter(it => worker.systems.has(it)) {
      holders = group.count(it => it.systems.has(system))
      if 2 * holders <= group.size {
        found.push(ModelFlag {
          who: worker.who,
          title: worker.title,
          system,
          peers: group.size,
          holders,
          asked: manager?.address(),
          asked_worker: manager?.who,
        })
      }
    }
  }

  // Every group's size divides 12.
  found.sorted_by(it => (it.holders * 12 / it.peers, -it.peers, Int(it.who)))
}

fn Model.is_own(self, login: Login, flag: ModelFlag) -> Bool {
  @workers[Int(flag.who)].owns(login.address)
}

fn Model.address_on(self, flag: ModelFlag) -> Text {
  "{@workers[Int(flag.who)].address()}@example.com"
}

fn Model.is_undecided(self, flag: ModelFlag) -> Bool { @is_open and flag.verdict is none }

fn Model.is_in_force(self, approval: ModelApproval) -> Bool {
  not approval.is_over and @today <= approval.through
}

fn Model.worker_at(self, address: Str) -> Who? {
  if @workers.first_where(it => it.address() == address) is some(worker) { return worker.who }
  [only] = @workers.filter(it => it.addresses.has(address)) else return none
  only.who
}

fn Model.was_asked(self, login: Login, flag: ModelFlag) -> Bool {
  flag.asked == login.address
    and (flag.asked_worker is none or flag.asked_worker == @worker_at(login.address))
}

fn Model.sees(self, login: Login, flag: ModelFlag) -> Bool {
  login.role != :manager or @was_asked(login, flag)
}

// Each account is named after its address.
fn Model.asked_name(self, flag: ModelFlag) -> Text {
  address = flag.asked else return "Security team"
  if flag.asked_worker is some(who) { return who.name }
  @workers.first_where(it => it.address() == address)?.who.name else address
}

fn Model.may_decide(self, login: Login, flag: ModelFlag) -> Bool {
  @is_undecided(flag) and @sees(login, flag) and not @is_own(login, flag)
}

// Returns the numbers of the flags under "Same answer for". There are never as many as 100.
fn Model.alike(self, login: Login, number: Int) -> List<Int> {
  open = @flags.get(number - 1) else return []
  var found = List<Int>()
  for position, other in @flags {
    if position + 1 != number
        and [open, other].all(it => it.carried is none and @may_decide(login, it))
        and (other.who.department, other.title, other.system)
          == (open.who.department, open.title, open.system) {
      found.push(position + 1)
    }
  }

  found
}

fn Model.earlier_verdict(self, login: Login, flag: ModelFlag) -> Verdict? {
  @past.last_where(
    it => it.who == flag.who and it.system == flag.system and @sees(login, it)
  )?.verdict
}

fn Model.takes_anothers_account(self, who: Who, login: Login) -> Bool {
  @workers[Int(who)].address() != login.address
    and @workers.any(it => it.who != who and it.addresses.has(login.address))
    and not @disabled.has(login.address)
}

fn Model.is_reviewing(self, login: Login, who: Who) -> Bool {
  asked = @flags.filter(it => it.who == who and @is_undecided(it)).filter_map(it => it.asked)
  asked.any(address => person_at(address) == person_at(login.address))
}

fn Model.allows(self, action: Action) -> Bool {
  match action {
    :decide(login, _, _) | :hand_over(login, _, _) | :confirm(login, _) | :end_approval(login, _)
      if @disabled.has(login.address) => false
    :readdress(who, login) => @workers.all(it => it.who == who or it.address() != login.address)
      and not @takes_anothers_account(who, login)
      and not @is_reviewing(login, who)
    :report_to(who, manager) => who != manager
    :start_review(least) => not @is_open and @workers.count(it => not it.has_left) > least
    :close_review => @is_open
    :decide(login, number, _) => @flags.get(number - 1) is some(flag) and @may_decide(login, flag)
    :hand_over(login, number, chosen) => @flags.get(number - 1) is some(flag)
      and login.role == :admin
      and flag.carried is none
      and @may_decide(login, flag)
      and not @is_own(chosen, flag)
      and not @disabled.has(chosen.address)
    :confirm(login, number) => @flags.get(number - 1) is some(flag)
      and login.role != :manager
      and flag.verdict == :withdraw
      and not flag.is_removed
      and not @is_own(login, flag)
    :approve(login, number, days) => days > 0 and @allows(:decide(login, number, :keep))
    :end_approval(login, nth) => @approvals.get(nth - 1) is some(approval)
      and login.role != :manager
      and @is_in_force(approval)
      and not @is_own(login, approval.flag)
    :tick_one(login, number, other, verdict) =>
      @allows(:decide(login, number, verdict)) and @alike(login, number).has(other)
    :tick_all(login, number, verdict, none) => @allows(:decide(login, number, verdict))
    :tick_all(login, number, verdict, some(days)) =>
      verdict == :keep and @allows(:approve(login, number, days))
    :start_audit => @allows(:start_review(2))
    :toggle(_, _) | :fay_leaves_or_returns | :disable_or_enable(_) | :crash => true
    :retitle(_) | :next_day => true
  }
}

fn Model.leave_or_return(edit self, who: Who) {
  in_use = @workers.filter(it => it.who != who).map(it => it.address())
  edit worker = @workers[Int(who)]
  worker.has_left = not worker.has_left
  if worker.has_left {
    @disabled.append(worker.addresses.filter(it => not in_use.has(it)))
  }
}

fn Model.start(edit self, least: Int, carries_over: Bool) {
  flags = @flags_by_hand(least).map(flag => {
    approval = @approvals.find_where(
      it => @is_in_force(it) and it.flag.who == flag.who and it.flag.system == flag.system
    )
    ModelFlag { ..flag, carried: if carries_over { approval } else { none } }
  })

  @past.append(@flags.filter(it => it.verdict is not none))
  (@review, @is_open, @flags) = (@review + 1, true, flags)
}

fn Model.decide(edit self, login: Login, number: Int, verdict: Verdict, through: Int?) {
  flag = ModelFlag {
    ..@flags[number - 1],
    verdict,
    decided_by: login.address,
    through,
    carried: none,
  }

  @flags[number - 1] = flag
  if verdict == :withdraw {
    @workers[Int(flag.who)].systems.retain(it => it != flag.system)
  }

  for edit earlier in @approvals {
    if earlier.flag.who == flag.who and earlier.flag.system == flag.system {
      earlier.is_over = true
    }
  }

  if through is some(day) {
    @approvals.push(ModelApproval { review: @review, number, flag, through: day })
  }
}

fn Model.apply(edit self, action: Action) {
  match action {
    :toggle(who, system) => {
      edit worker = @workers[Int(who)]
      worker.systems = System.all.filter(it => worker.systems.has(it) != (it == system))
    }
    :readdress(who, login) => @workers[Int(who)].addresses.push(login.address)
    :report_to(who, manager) => @workers[Int(who)].manager = manager
    :fay_leaves_or_returns => @leave_or_return(:fay)
    :disable_or_enable(login) => if @disabled.has(login.address) {
      @disabled.retain(it => it != login.address)
    } else {
      @disabled.push(login.address)
    }
    :start_review(least) => @start(least, true)
    :close_review => @is_open = false
    :decide(login, number, verdict) => @decide(login, number, verdict, none)
    :hand_over(_, number, chosen) => {
      @flags[number - 1].asked = chosen.address
      @flags[number - 1].asked_worker = @worker_at(chosen.address)
    }
    :confirm(_, number) => @flags[number - 1].is_removed = true
    :crash => {}
    :approve(login, number, days) => @decide(login, number, :keep, @today + days)
    :end_approval(login, nth) => {
      @approvals[nth - 1].is_over = true
      @approvals[nth - 1].ended_by = login.address
      for edit flag in @flags {
        if @is_open and flag.carried == nth - 1 { flag.carried = none }
      }
    }
    :retitle(who) => @workers[Int(who)].title = other_title(@workers[Int(who)].title)
    :start_audit => @start(2, false)
    :next_day => @today += 1
    :tick_one(login, number, other, verdict) => for chosen in [number, other] {
      @decide(login, chosen, verdict, none)
    }
    :tick_all(login, number, verdict, days) => {
      (numbers, through) = ([number] + @alike(login, number), days.map(it => @today + it))
      for chosen in numbers { @decide(login, chosen, verdict, through) }
    }
  }

  for edit approval in @approvals {
    (worker, flag) = (@workers[Int(approval.flag.who)], approval.flag)
    if worker.has_left or worker.title != flag.title or not worker.systems.has(flag.system) {
      approval.is_over = true
    }
  }
}

// ## The server

// `accounts` has each Login's client and id, and `ids` has each Who's.
data Company { admin: TestClient, accounts: List<(TestClient, Text)>, ids: List<Text> }

fn Company.new(model: Model) -> Company {
  admin = signed_in("admin")
  ids = model.workers.map(worker => admin.send(Server.employees.add(Details {
    name: Name.of(worker.who.name) else panic("it isn't blank"),
    email: address_of(worker.address()),
    department: worker.who.department,
    title: worker.who.title,
    systems: worker.systems.map(it => it.label),
  })))

  Company { admin, accounts: Login.all.map(login => invited(login.address, login.role)), ids }
}

fn Company.client(self, login: Login) -> TestClient { @accounts[Int(login)].0 }

fn Company.start(self, least: Least, asks_everything: Bool) {
  policy = Policy { least_peers: least, rare_percent: 50 }
  _ = @admin.send(
    Server.reviews.start("Review", date_of(99), policy, asks_everything: asks_everything)
  )
}

fn Company.apply(edit self, action: Action, model: Model) {
  review = model.review
  match action {
    :toggle(who, system) => edit_employee(@admin, @ids[Int(who)], entered => {
      entered.systems =
        System.all.filter(it => entered.systems.has(it.label) != (it == system)).map(it => it.label)
    })
    :readdress(who, login) =>
      edit_employee(@admin, @ids[Int(who)], it => it.email = address_of(login.address))
    :report_to(who, manager) =>
      edit_employee(@admin, @ids[Int(who)], it => it.manager_id = @ids[Int(manager)])
    :fay_leaves_or_returns => {
      id = @ids[Int(Who.fay)]
      @admin.send(Server.employees.set_left(id, not @admin.send(Server.employees.one(id)).has_left))
    }
    :disable_or_enable(login) => {
      id = @accounts[Int(login)].1
      is_enabled = @admin.send(Server.people.list()).any(it => it.id == id and not it.is_disabled)
      @admin.send(Server.people.set_disabled(id, is_enabled))
      if not is_enabled { @accounts[Int(login)].0 = signed_in(login.address) }
    }
    :start_review(least) => @start(least, false)
    :close_review => @admin.send(Server.reviews.close(review))
    :decide(login, number, verdict) =>
      @client(login).send(Server.flags.decide(review, number, verdict, "I checked."))
    :hand_over(login, number, chosen) => {
      seen = Seen.of(@admin.send(Server.flags.one(review, number)).flag.asked)
      @client(login)
        .send(Server.reviewers.hand_over(review, number, seen, @accounts[Int(chosen)].1))
    }
    :confirm(login, number) => @client(login).send(Server.removals.confirm(review, number))
    :crash => {
      kill()
      start([])
    }
    :approve(login, number, days) => @client(login).send(
      Server.flags.decide(review, number, :keep, "I checked.", through: date_of(model.today + days))
    )
    :end_approval(login, nth) => {
      chosen = model.approvals.get(nth - 1)
      @client(login)
        .send(Server.approvals.end(chosen?.review else 0, chosen?.number else 0, "No more."))
    }
    :retitle(who) => edit_employee(@admin, @ids[Int(who)], it => it.title = other_title(it.title))
    :start_audit => @start(2, true)
    :next_day => wait(24h)
    :tick_one(login, number, other, verdict) => @client(login)
      .send(Server.flags.decide(review, number, verdict, "I checked.", ticked: [other]))
    :tick_all(login, number, verdict, days) => {
      (through, ticked) = (days.map(it => date_of(model.today + it)), model.alike(login, number))
      @client(login).send(
        Server.flags.decide(review, number, verdict, "I checked.", through: through, ticked: ticked)
      )
    }
  }
}

// ## Comparing them

fn expect_same_view(company: Company, model: Model, login: Login) {
  client = company.client(login)
  if model.disabled.has(login.address) {
    expect client.send(Server.queue.mine()) fails e and e.kind is :signed_out
    return
  }

  var listed = List<Text>(), waiting = List<Int>()
  for position, flag in model.flags {
    if model.may_decide(login, flag) and flag.carried is none { waiting.push(position + 1) }
    if not model.sees(login, flag) { continue }
    if model.flags.count(it => it.system == flag.system) > 1 {
      expect client.send(Server.flags.one(model.review, position + 1)).alike
          .map(it => (it.number, it.email, it.earlier?.verdict))
        == model.alike(login, position + 1).map(number => {
          other = model.flags[number - 1]
          (number, model.address_on(other), model.earlier_verdict(login, other))
        })
    }

    status = match flag.verdict {
      some(:keep) => "kept"
      some(:withdraw) => "withdrawn"
      none if flag.carried is not none => "carried"
      none => if model.is_open { "waiting" } else { "lapsed" }
    }

    decided = flag.carried.map(it => model.approvals[it].flag) else flag
    decided_by: Text = if model.sees(login, decided) { decided.decided_by } else { "" }
    through = shown_date(decided.through.map(day => date_of(day)))

    listed.push(
      "{position + 1} {flag.who.name} {model.address_on(flag)} {flag.system.label} {flag.holders}/{flag.peers} {model.asked_name(flag)} {status} {decided_by} {through}"
    )
  }

  expect client.send(Server.queue.mine()).waiting.map(it => it.number) == waiting
  expect listed == client.send(Server.flags.list(model.review)).map(it => {
    "{it.number} {it.name} {it.email} {it.system} {it.holders}/{it.peers} {it.asked} {it.status.name} {it.decided_by} {shown_date(it.approved_through)}"
  })
}

fn shown_date(date: time.Date?) -> Text {
  if date is some(day) { "{day}" } else { "" }
}

// One person's approvals that have the same date are in no promised order.
fn expect_same_approvals(company: Company, model: Model) {
  expected = model.approvals
    .filter(it => model.is_in_force(it) or it.ended_by != "")
    .sorted_by(it => (it.ended_by != "", it.through, Int(it.flag.who)))
  rows = company.admin.send(Server.approvals.list())
  expect rows.map(it => "{it.through} {it.name}")
    == expected.map(it => "{date_of(it.through)} {it.flag.who.name}")
  expect rows.map(it => (it.review, it.number, it.decided_by, it.ended_by)).sorted()
    == expected.map(it => (it.review, it.number, it.flag.decided_by, it.ended_by)).sorted()
}

// An administrator is offered an invitation or a reminder just if it would reach whoever was asked.
fn expect_same_follow_ups(company: Company, model: Model) {
  rows = company.admin.send(Server.reviewers.list(model.review))
  expect rows.sum(it => it.carried) == model.flags.count(it => it.carried is not none)
  fay = model.workers[Int(Who.fay)]
  expect rows.filter(it => it.standing is :no_account | :invited).sum(it => it.flagged)
    == model.flags.count(it => it.asked == "fay" and fay.address() == "fay" and not fay.has_left)
  for login in Login.all {
    theirs = rows.filter(it => it.email == "{login.address}@example.com" and it.standing is :active)
    expect theirs.sum(it => it.flagged) == model.flags.count(
      it => model.was_asked(login, it) and not model.disabled.has(login.address)
    )
  }
}

fn take_step(edit company: Company, edit model: Model, action: Action) {
  if model.allows(action) {
    company.apply(action, model)
    model.apply(action)
  } else {
    // A 500 would mean that only a saved rule had stopped it.
    expect company.apply(action, model) fails e
      and e.kind is :invalid | :forbidden | :not_found | :signed_out
  }

  for login in Login.all { expect_same_view(company, model, login) }
  expect_same_follow_ups(company, model)
  expect_same_approvals(company, model)
  expect company.admin.send(Server.employees.list()).map(it => it.systems)
    == model.workers.map(worker => worker.systems.map(it => Text(it.label)))
  removed = company.admin.send(Server.removals.list()).filter(it => it.review == model.review)
  expect removed
      .sorted_by(it => it.number)
      .map(it => "{it.name} {it.system} {it.removed_at is not none}")
    == model.flags
      .filter(it => it.verdict == :withdraw)
      .map(it => "{it.who.name} {it.system.label} {it.is_removed}")
}

fn compare(actions: [Action]) {
  play(() => {
    var model = Model {
      workers: [
        Worker(:ann, [:vault]), Worker(:bo, [:ledger]), Worker(:cy, [:vault]),
        Worker(:di, []), Worker(:fay, [:payroll]),
      ],
    }

    var company = Company(model)
    opening: [Action] = [
      :report_to(:ann, :cy), :report_to(:cy, :di), :report_to(:di, :fay), :report_to(:bo, :fay),
      :start_review(2),
    ]
    for action in opening + actions { take_step(edit company, edit model, action) }
  })
}

type Actions = List<Action> where 10 <= it.size <= 30

test "the server agrees with a plain model of the rules" (actions: Actions) with scenarios {
  set_time_limit(5m)
  compare(actions)
}

const carrying_three: List<Action> = [
  :approve(:cy, 3, 1), :approve(:ann, 2, 2), :approve(:di, 4, 3), :close_review, :start_review(2),
]

// A last review shows which approvals have survived.
test "they agree once flags have been carried over" (actions: Actions) with scenarios {
  set_time_limit(5m)
  compare(carrying_three + actions + [:close_review, :start_review(2)])
}

test "they agree as approvals expire, are ended and are replaced" with scenarios {
  compare(
    carrying_three + [
      :hand_over(:ann, 2, :eve), :end_approval(:ann_tagged, 1), :end_approval(:bo, 2),
      :end_approval(:ann, 2), :hand_over(:ann, 2, :eve), :approve(:eve, 2, 1), :next_day,
      :close_review, :start_audit, :end_approval(:bo, 3), :close_review, :start_review(2),
      :next_day, :end_approval(:bo, 1), :retitle(:bo), :retitle(:bo), :close_review,
      :start_review(2),
    ]
  )
}

// Flags 3 and 4 are on the Vault of Ann and Cy, who are both Sales Reps.
test "they agree on one answer for several flags, whoever gives it" with scenarios {
  set_time_limit(5m)
  login = each(Login.ann_tagged, :bo, :cy, :di)
  compare([
    :tick_one(login, 3, 2, :keep), :tick_one(login, 4, 4, :keep), :hand_over(:ann, 4, :eve),
    :hand_over(:ann, 4, :di), :tick_all(login, 4, :withdraw, 1), :tick_all(login, 4, :keep, 2),
    :close_review, :start_review(2), :tick_one(:bo, 3, 4, :keep), :end_approval(:bo, 1),
    :tick_one(:bo, 3, 4, :keep), :end_approval(:bo, 2), :retitle(:cy),
    :tick_all(:bo, 3, :withdraw, none), :confirm(:bo, 4),
  ])
}

// The first try is refused, since the address's account is still enabled.
fn passing_on(login: Login, who: Who) -> List<Action> {
  [
    :readdress(who, login),
    :disable_or_enable(login),
    :readdress(who, login),
    :disable_or_enable(login),
  ]
}

// Generated actions seldom line up like these.
test "they agree when two people swap addresses during a review" with scenarios {
  compare(
    [Action.readdress(:di, :eve)]
      + passing_on(:di, :cy)
      + [:decide(:di, 4, :withdraw)]
      + passing_on(:di, :cy)
      + passing_on(:cy, :di)
      + [:toggle(:cy, :payroll), :confirm(:bo, 4), :close_review, :start_review(2)]
  )
}

test "they agree when someone who was handed a flag leaves, and then returns" with scenarios {
  compare([
    :readdress(:fay, :eve), :hand_over(:ann, 2, :eve), :hand_over(:ann, 1, :eve),
    :fay_leaves_or_returns, :decide(:eve, 2, :keep), :decide(:bo, 1, :withdraw), :close_review,
    :start_review(4), :start_review(3), :fay_leaves_or_returns,
  ])
}

test "they agree when a manager's address passes through other hands" with scenarios {
  compare(
    [Action.readdress(:di, :gus), :hand_over(:ann, 2, :di)]
      + passing_on(:di, :fay)
      + [:readdress(:fay, :eve), :decide(:di, 4, :keep)]
      + passing_on(:di, :di)
      + [:decide(:di, 2, :keep)]
  )
}

// Flag 4 is on Cy, and is asked of Di.
test "they agree when someone takes their reviewer's address with a tag, and then drops it"
    with scenarios {
  compare([
    :readdress(:cy, :di_tagged), :hand_over(:ann, 4, :eve), :readdress(:cy, :di_tagged),
    :readdress(:cy, :gus), :hand_over(:ann, 4, :di), :decide(:di_tagged, 4, :keep),
    :decide(:ann_tagged, 4, :withdraw), :confirm(:di_tagged, 4), :toggle(:cy, :vault),
    :close_review, :start_review(2),
  ])
}
