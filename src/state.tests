// These tests break each rule on purpose. The mutations never do, so nothing else would notice if
// one were weakened.

fn employee(name: records.Name) -> Employee {
  Employee {
    name,
    email: "{name}@example.com",
    department: "Sales",
    title: "Rep",
    systems: ["Vault"],
  }
}

table role_of(user_id: Str) -> Role {
  "admin" => :admin
  "sec"   => :security
  else    => :manager
}

fn sample_state() -> State {
  var sample = State {}
  sample.accounts.insert("ann", Account { name: "Ann", email: "ann@example.com" })
  sample.employees.insert("e1", employee("ann"))
  sample
}

// Returns the name of the first rule that this edit of the sample breaks.
fn broken_rule(user_id: Str, make_edit: fn(edit State)) -> Text? {
  before = sample_state()
  var after = copy before
  var tx = saved_state.fake_tx(user_id, Moment.epoch(), role_of(user_id).rank())
  make_edit(edit after)
  saved_state.run_rules(before, after, edit tx)
  tx.broken_rule.map(rule => "{rule.text()}")
}

test "an account keeps its email address" {
  renamed = Account { name: "Annie", email: "ann@example.com" }
  expect broken_rule("admin", db => db.accounts.put("ann", renamed)) is none
  moved = Account { name: "Ann", email: "other@example.com" }
  expect broken_rule("admin", db => db.accounts.put("ann", moved))
    == "an account keeps its email address"
}

test "only an administrator changes the directory" {
  expect broken_rule("admin", db => db.employees.put("e2", employee("bo"))) is none
  expect broken_rule(each("ann", "sec", ""), db => db.employees.put("e2", employee("bo")))
    == "only an administrator changes the directory"
}

test "no employee or address of theirs is forgotten" {
  rule = "no employee or address of theirs is forgotten"
  moved = Employee { ..employee("amy"), former_emails: ["ann@example.com"] }
  expect broken_rule("admin", db => db.employees.put("e1", moved)) is none
  expect broken_rule("admin", db => db.employees.put("e1", employee("amy"))) == rule
  expect broken_rule("admin", db => db.employees.remove("e1")) == rule
}
