// Runs generated actions on the server and on a plain model of NOTES.md, and after each one
// compares what everyone is sent. The model calls none of the server's code.
import calls { Seen }
import server/scenarios { TestClient, kill, start }
import ../share/comparison { Policy }
import ./account { signed_in }
import ./details { Details }
import ./employees { edit_employee }
import ./flags
import ./main { play }
import ./people { address_of, invited }
import ./queue
import ./records { Name, Verdict }
import ./removals
import ./reviewers
import ./reviews { starting }
import ./roles { Role }

// Each of these is an account and its address.
table Login  | address: Str | role: Role {
  ann        | "ann"        | :admin
  ann_tagged | "ann+2"      | :admin
  bo         | "bo"         | :security
  cy         | "cy"         | :manager
  di         | "di"         | :manager
  di_tagged  | "di+a+b"     | :security
  eve        | "eve"        | :manager
  gus        | "gus"        | :manager
}

table person_at(address: Str) -> Text {
  "ann+2"  => "ann"
  "di+a+b" => "di"
  else     => address
}

// The employees, in order of name. At first Ann has the address ann, and so on. Fay has no account.
table Who | department: Name | title: Name {
  ann     | "Sales"          | "Rep"
  bo      | "Sales"          | "Rep"
  cy      | "Sales"          | "Rep"
  di      | "Sales"          | "Lead"
  fay     | "IT"             | "Rep"
}

table System | label: Name {
  ledger     | "Ledger"
  payroll    | "Payroll"
  vault      | "Vault"
}

type Number = Int where 1 <= it <= 4
type Least = Int where 1 <= it <= 4

type Action =
  | toggle(Who, System)
  | readdress(Who, Login)
  | report_to(Who, Who)
  | fay_leaves_or_returns
  | disable_or_enable(Login)
  | start_review(Least)
  | close_review
  | decide(Login, Number, Verdict)
  | hand_over(Login, Number, Login)
  | confirm(Login, Number)
  | crash

// ## The model

// Their current address is the last.
data Worker {
  who: Who,
  addresses: List<Text>,
  systems: List<System>,
  manager: Who? = none,
  has_left: Bool = false,
}

// `asked` is an address, and `asked_worker` is whose it was at the time.
data ModelFlag {
  who: Who,
  system: System,
  peers: Int,
  holders: Int,
  asked: Text?,
  asked_worker: Who?,
  verdict: Verdict? = none,
  decided_by: Text = "",
  is_removed: Bool = false,
}

// `flags` has those of the latest review.
data Model {
  workers: List<Worker>,
  disabled: List<Text> = [],
  review: Int = 0,
  is_open: Bool = false,
  flags: List<ModelFlag> = [],
}

fn Worker.new(who: Who, systems: [System]) -> Worker {
  Worker { who, addresses: [who.name], systems }
}

fn Worker.address(self) -> Text { @addresses[@addresses.size - 1] }

fn Worker.owns(self, address: Str) -> Bool {
  @addresses.any(it => person_at(it) == person_at(address))
}

// A permission is rare if at most half of the peers hold it.
fn Model.flags_by_hand(self, least: Int) -> List<ModelFlag> {
  staff = @workers.filter(it => not it.has_left)
  var found = List<ModelFlag>()
  for worker in staff {
    others = staff.filter(it => it.who != worker.who)
    department = others.filter(it => it.who.department == worker.who.department)
    job = department.filter(it => it.who.title == worker.who.title)
    group = if job.size >= least {
      job
    } else if department.size >= least {
      department
    } else {
      others
    }

    askable = others.filter(it => not worker.owns(it.address()))
    manager = askable.first_where(it => it.who == worker.manager)
    for system in System.all.filter(it => worker.systems.has(it)) {
      holders = group.count(it => it.systems.has(system))
      if 2 * holders <= group.size {
        found.push(ModelFlag {
          who: worker.who,
          system,
          peers: group.size,
          holders,
          asked: manager?.address(),
          asked_worker: manager?.who,
        })
      }
    }
  }

  // Every group's size divides 12.
  found.sorted_by(it => (it.holders * 12 / it.peers, -it.peers, Int(it.who)))
}

fn Model.is_own(self, login: Login, flag: ModelFlag) -> Bool {
  @workers[Int(flag.who)].owns(login.address)
}

fn Model.is_waiting(self, flag: ModelFlag) -> Bool { @is_open and flag.verdict is none }

fn Model.worker_at(self, address: Str) -> Who? {
  if @workers.first_where(it => it.address() == address) is some(worker) { return worker.who }
  [only] = @workers.filter(it => it.addresses.has(address)) else return none
  only.who
}

fn Model.was_asked(self, login: Login, flag: ModelFlag) -> Bool {
  flag.asked == login.address
    and (flag.asked_worker is none or flag.asked_worker == @worker_at(login.address))
}

fn Model.sees(self, login: Login, flag: ModelFlag) -> Bool {
  login.role != :manager or @was_asked(login, flag)
}

// Each account is named after its address.
fn Model.asked_name(self, flag: ModelFlag) -> Text {
  address = flag.asked else return "Security team"
  if flag.asked_worker is some(who) { return who.name }
  @workers.first_where(it => it.address() == address)?.who.name else address
}

fn Model.may_decide(self, login: Login, flag: ModelFlag) -> Bool {
  @is_waiting(flag) and @sees(login, flag) and not @is_own(login, flag)
}

fn Model.takes_anothers_account(self, who: Who, login: Login) -> Bool {
  @workers[Int(who)].address() != login.address
    and @workers.any(it => it.who != who and it.addresses.has(login.address))
    and not @disabled.has(login.address)
}

fn Model.is_reviewing(self, login: Login, who: Who) -> Bool {
  asked = @flags.filter(it => it.who == who and @is_waiting(it)).filter_map(it => it.asked)
  asked.any(address => person_at(address) == person_at(login.address))
}

fn Model.allows(self, action: Action) -> Bool {
  match action {
    :decide(login, _, _) | :hand_over(login, _, _) | :confirm(login, _)
      if @disabled.has(login.address) => false
    :readdress(who, login) => @workers.all(it => it.who == who or it.address() != login.address)
      and not @takes_anothers_account(who, login)
      and not @is_reviewing(login, who)
    :report_to(who, manager) => who != manager
    :start_review(least) => not @is_open and @workers.count(it => not it.has_left) > least
    :close_review => @is_open
    :decide(login, number, _) => @flags.get(number - 1) is some(flag) and @may_decide(login, flag)
    :hand_over(login, number, chosen) => @flags.get(number - 1) is some(flag)
      and login.role == :admin
      and @may_decide(login, flag)
      and not @is_own(chosen, flag)
      and not @disabled.has(chosen.address)
    :confirm(login, number) => @flags.get(number - 1) is some(flag)
      and login.role != :manager
      and flag.verdict == :withdraw
      and not flag.is_removed
      and not @is_own(login, flag)
    :toggle(_, _) | :fay_leaves_or_returns | :disable_or_enable(_) | :crash => true
  }
}

fn Model.leave_or_return(edit self, who: Who) {
  in_use = @workers.filter(it => it.who != who).map(it => it.address())
  edit worker = @workers[Int(who)]
  worker.has_left = not worker.has_left
  if worker.has_left {
    @disabled.append(worker.addresses.filter(it => not in_use.has(it)))
  }
}

fn Model.apply(edit self, action: Action) {
  match action {
    :toggle(who, system) => {
      edit worker = @workers[Int(who)]
      worker.systems = System.all.filter(it => worker.systems.has(it) != (it == system))
    }
    :readdress(who, login) => @workers[Int(who)].addresses.push(login.address)
    :report_to(who, manager) => @workers[Int(who)].manager = manager
    :fay_leaves_or_returns => @leave_or_return(:fay)
    :disable_or_enable(login) => if @disabled.has(login.address) {
      @disabled.retain(it => it != login.address)
    } else {
      @disabled.push(login.address)
    }
    :start_review(least) => (@review, @is_open, @flags) = (@review + 1, true, @flags_by_hand(least))
    :close_review => @is_open = false
    :decide(login, number, verdict) => {
      edit flag = @flags[number - 1]
      (flag.verdict, flag.decided_by) = (verdict, login.address)
      if verdict == :withdraw {
        @workers[Int(flag.who)].systems.retain(it => it != flag.system)
      }
    }
    :hand_over(_, number, chosen) => {
      @flags[number - 1].asked = chosen.address
      @flags[number - 1].asked_worker = @worker_at(chosen.address)
    }
    :confirm(_, number) => @flags[number - 1].is_removed = true
    :crash => {}
  }
}

// ## The server

// `accounts` has each Login's client and id, and `ids` has each Who's.
data Company { admin: TestClient, accounts: List<(TestClient, Text)>, ids: List<Text> }

fn Company.new(model: Model) -> Company {
  admin = signed_in("admin")
  ids = model.workers.map(worker => admin.send(Server.employees.add(Details {
    name: Name.of(worker.who.name) else panic("it isn't blank"),
    email: address_of(worker.address()),
    department: worker.who.department,
    title: worker.who.title,
    systems: worker.systems.map(it => it.label),
  })))

  Company { admin, accounts: Login.all.map(login => invited(login.address, login.role)), ids }
}

fn Company.client(self, login: Login) -> TestClient { @accounts[Int(login)].0 }

fn Company.apply(edit self, action: Action, review: Int) {
  match action {
    :toggle(who, system) => edit_employee(@admin, @ids[Int(who)], entered => {
      entered.systems =
        System.all.filter(it => entered.systems.has(it.label) != (it == system)).map(it => it.label)
    })
    :readdress(who, login) =>
      edit_employee(@admin, @ids[Int(who)], it => it.email = address_of(login.address))
    :report_to(who, manager) =>
      edit_employee(@admin, @ids[Int(who)], it => it.manager_id = @ids[Int(manager)])
    :fay_leaves_or_returns => {
      id = @ids[Int(Who.fay)]
      @admin.send(Server.employees.set_left(id, not @admin.send(Server.employees.one(id)).has_left))
    }
    :disable_or_enable(login) => {
      id = @accounts[Int(login)].1
      is_enabled = @admin.send(Server.people.list()).any(it => it.id == id and not it.is_disabled)
      @admin.send(Server.people.set_disabled(id, is_enabled))
      if not is_enabled { @accounts[Int(login)].0 = signed_in(login.address) }
    }
    :start_review(least) =>
      _ = @admin.send(starting("Review", policy: Policy { least_peers: least, rare_percent: 50 }))
    :close_review => @admin.send(Server.reviews.close(review))
    :decide(login, number, verdict) =>
      @client(login).send(Server.flags.decide(review, number, verdict, "I checked."))
    :hand_over(login, number, chosen) => {
      seen = Seen.of(@admin.send(Server.flags.one(review, number)).flag.asked)
      @client(login)
        .send(Server.reviewers.hand_over(review, number, seen, @accounts[Int(chosen)].1))
    }
    :confirm(login, number) => @client(login).send(Server.removals.confirm(review, number))
    :crash => {
      kill()
      start([])
    }
  }
}

// ## Comparing them

fn expect_same_view(company: Company, model: Model, login: Login) {
  client = company.client(login)
  if model.disabled.has(login.address) {
    expect client.send(Server.queue.mine()) fails e and e.kind is :signed_out
    return
  }

  var listed = List<Text>(), waiting = List<Int>()
  for position, flag in model.flags {
    if model.may_decide(login, flag) { waiting.push(position + 1) }
    if not model.sees(login, flag) { continue }
    status = match flag.verdict {
      some(:keep) => "kept"
      some(:withdraw) => "withdrawn"
      none => if model.is_open { "waiting" } else { "lapsed" }
    }

    listed.push(
      "{position + 1} {flag.who.name} {flag.system.label} {flag.holders}/{flag.peers} {model.asked_name(flag)} {status} {flag.decided_by}"
    )
  }

  expect client.send(Server.queue.mine()).waiting.map(it => it.number) == waiting
  expect listed == client.send(Server.flags.list(model.review)).map(it => {
    "{it.number} {it.name} {it.system} {it.holders}/{it.peers} {it.asked} {it.status.name} {it.decided_by}"
  })
}

// An administrator is offered an invitation or a reminder just if it would reach whoever was asked.
fn expect_same_follow_ups(company: Company, model: Model) {
  rows = company.admin.send(Server.reviewers.list(model.review))
  fay = model.workers[Int(Who.fay)]
  expect rows.filter(it => it.standing is :no_account | :invited).sum(it => it.flagged)
    == model.flags.count(it => it.asked == "fay" and fay.address() == "fay" and not fay.has_left)
  for login in Login.all {
    theirs = rows.filter(it => it.email == "{login.address}@example.com" and it.standing is :active)
    expect theirs.sum(it => it.flagged) == model.flags.count(
      it => model.was_asked(login, it) and not model.disabled.has(login.address)
    )
  }
}

fn take_step(edit company: Company, edit model: Model, action: Action) {
  if model.allows(action) {
    company.apply(action, model.review)
    model.apply(action)
  } else {
    // A 500 would mean that only a saved rule had stopped it.
    expect company.apply(action, model.review) fails e
      and e.kind is :invalid | :forbidden | :not_found | :signed_out
  }

  for login in Login.all { expect_same_view(company, model, login) }
  expect_same_follow_ups(company, model)
  expect company.admin.send(Server.employees.list()).map(it => it.systems)
    == model.workers.map(worker => worker.systems.map(it => Text(it.label)))
  removed = company.admin.send(Server.removals.list()).filter(it => it.review == model.review)
  expect removed
      .sorted_by(it => it.number)
      .map(it => "{it.name} {it.system} {it.removed_at is not none}")
    == model.flags
      .filter(it => it.verdict == :withdraw)
      .map(it => "{it.who.name} {it.system.label} {it.is_removed}")
}

fn compare(actions: [Action]) {
  play(() => {
    var model = Model {
      workers: [
        Worker(:ann, [:vault]), Worker(:bo, [:ledger]), Worker(:cy, [:vault]),
        Worker(:di, []), Worker(:fay, [:payroll]),
      ],
    }

    var company = Company(model)
    opening: [Action] = [
      :report_to(:ann, :cy), :report_to(:cy, :di), :report_to(:di, :fay), :report_to(:bo, :fay),
      :start_review(2),
    ]
    for action in opening + actions { take_step(edit company, edit model, action) }
  })
}

type Actions = List<Action> where 10 <= it.size <= 30

test "the server agrees with a plain model of the rules" (actions: Actions) with scenarios {
  set_time_limit(5m)
  compare(actions)
}

// The first try is refused, since the address's account is still enabled.
fn passing_on(login: Login, who: Who) -> List<Action> {
  [
    :readdress(who, login),
    :disable_or_enable(login),
    :readdress(who, login),
    :disable_or_enable(login),
  ]
}

// Generated actions seldom line up like these.
test "they agree when two people swap addresses during a review" with scenarios {
  compare(
    [Action.readdress(:di, :eve)]
      + passing_on(:di, :cy)
      + [:decide(:di, 4, :withdraw)]
      + passing_on(:di, :cy)
      + passing_on(:cy, :di)
      + [:toggle(:cy, :payroll), :confirm(:bo, 4), :close_review, :start_review(2)]
  )
}

test "they agree when someone who was handed a flag leaves, and then returns" with scenarios {
  compare([
    :readdress(:fay, :eve), :hand_over(:ann, 2, :eve), :hand_over(:ann, 1, :eve),
    :fay_leaves_or_returns, :decide(:eve, 2, :keep), :decide(:bo, 1, :withdraw), :close_review,
    :start_review(4), :start_review(3), :fay_leaves_or_returns,
  ])
}

test "they agree when a manager's address passes through other hands" with scenarios {
  compare(
    [Action.readdress(:di, :gus), :hand_over(:ann, 2, :di)]
      + passing_on(:di, :fay)
      + [:readdress(:fay, :eve), :decide(:di, 4, :keep)]
      + passing_on(:di, :di)
      + [:decide(:di, 2, :keep)]
  )
}

// Flag 4 is on Cy, and is asked of Di.
test "they agree when someone takes their reviewer's address with a tag, and then drops it"
    with scenarios {
  compare([
    :readdress(:cy, :di_tagged), :hand_over(:ann, 4, :eve), :readdress(:cy, :di_tagged),
    :readdress(:cy, :gus), :hand_over(:ann, 4, :di), :decide(:di_tagged, 4, :keep),
    :decide(:ann_tagged, 4, :withdraw), :confirm(:di_tagged, 4), :toggle(:cy, :vault),
    :close_review, :start_review(2),
  ])
}
