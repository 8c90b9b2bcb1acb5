// These tests break each rule in `State.rules` on purpose. The mutations never do, so nothing else
// would notice if a rule were weakened or removed.

const abbey = CountingTable { area: "Abbey", first_bundle: 1, last_bundle: 20 }

// Ann leads table 1, and Bo leads table 2.
fn sample_state() -> State {
  var sample = State {}
  for number in 1..=2 { sample.tables.insert(number, abbey) }
  sample.seats.insert("ann", 1)
  sample.seats.insert("bo", 2)
  sample
}

// Returns the name of the rule that this edit breaks, if any. Sue is the only supervisor.
fn broken_rule(user_id: Str, make_edit: fn(edit State)) -> Text? {
  role = if user_id == "sue" { Role.supervisor } else { Role.leader }
  before = sample_state()
  var after = copy before, tx = saved_state.fake_tx(user_id, Moment.epoch(), role.rank())
  make_edit(edit after)
  saved_state.run_rules(before, after, edit tx)
  tx.broken_rule.map(rule => "{rule.text()}")
}

test "only a supervisor can set someone else's name" {
  expect broken_rule(each("ann", "sue"), db => db.names.put("ann", "Ann")) is none
  expect broken_rule("bo", db => db.names.put("ann", "Ann")) is not none
}

test "only a supervisor sets up the hall" {
  rule = "only a supervisor sets up the hall"
  expect broken_rule("sue", db => db.tables.put(3, abbey)) is none
  expect broken_rule("ann", db => db.tables.put(3, abbey)) == rule
  expect broken_rule("ann", db => db.seats.put("ann", 2)) == rule
  expect broken_rule("ann", db => db.seats.remove("bo")) == rule
}
