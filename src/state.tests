// These tests break each rule in `State.rules` on purpose. The mutations never do, so nothing else
// would notice if a rule were weakened or removed.
import server/private_rows { Private }
import ./rows { Reach, Stamp, Wording }

const abbey = CountingTable { area: "Abbey", first_bundle: 1, last_bundle: 20 }

fn stamp(by: Str = "ann") -> Stamp { Stamp { by, at: Moment.epoch() } }

fn instruction(reach: Reach) -> Instruction {
  Instruction {
    wording: Wording { headline: "Count ticks", details: "", reach },
    stamp: stamp("sue"),
  }
}

fn heard_after(last_finished: Int, turn: Int = 2, by: Str = "ann") -> Acknowledgement {
  Acknowledgement { last_finished, turn, stamp: stamp(by) }
}

fn corrected_to(last_finished: Int, turn: Int) -> Acknowledgement {
  Acknowledgement { ..heard_after(last_finished, turn), correction: stamp() }
}

fn question() -> Question {
  Question { table: 1, bundle: none, text: Private("1", "Is a tick a vote?"), stamp: stamp() }
}

fn entry(by: Str, table: Int? = none) -> Entry { Entry { table, what: "Did it", stamp: stamp(by) } }

// Ann leads table 1, and Bo leads table 2. Instruction 2 is the only one that's just from now on.
// Ann heard the first two after bundle 5, ticked off bundle 1 and asked a question.
fn sample_state() -> State {
  var sample = State {}
  sample.tables.insert(1, abbey)
  sample.tables.insert(2, CountingTable { area: "Castle", first_bundle: 101, last_bundle: 110 })
  sample.seats.insert("ann", 1)
  sample.seats.insert("bo", 2)
  sample.instructions.insert(1, instruction(:work_done))
  sample.instructions.insert(2, instruction(:from_now))
  sample.instructions.insert(3, instruction(:work_done))
  for number in 1..=2 {
    sample.acknowledgements.insert((1, 0, number), heard_after(5, turn: number - 1))
  }

  sample.ticks.insert((1, 1, 1), Tick { stamp: stamp() })
  sample.questions.insert("asked", question())
  sample.questions.insert("answered", Question { ..question(), answer: 2 })
  sample.journal.insert(1, entry("sue"))
  sample
}

// Returns the name of the rule that this edit breaks, if any. Sue is the only supervisor.
fn broken_rule(user_id: Str, is_recorded: Bool = true, make_edit: fn(edit State)) -> Text? {
  broken_rule_in(sample_state(), user_id, is_recorded: is_recorded, make_edit)
}

fn broken_rule_in(
  before: State,
  user_id: Str,
  is_recorded: Bool = true,
  make_edit: fn(edit State),
) -> Text? {
  role = if user_id == "sue" { Role.supervisor } else { Role.leader }
  var after = copy before, tx = saved_state.fake_tx(user_id, Moment.epoch(), role.rank())
  make_edit(edit after)
  if is_recorded {
    after.journal.insert(2, entry(user_id, before.seats.get(user_id)))
  }

  saved_state.run_rules(before, after, edit tx)
  tx.broken_rule.map(rule => "{rule.text()}")
}

fn broken_by_report(number: Int, heard: Acknowledgement) -> Text? {
  broken_rule("ann", db => db.acknowledgements.put((1, 0, number), heard))
}

test "only a supervisor can set someone else's name" {
  expect broken_rule(each("ann", "sue"), db => db.names.put("ann", "Ann")) is none
  expect broken_rule("bo", db => db.names.put("ann", "Ann")) is not none
}

test "only a supervisor sets up the hall" {
  rule = "only a supervisor sets up the hall"
  expect broken_with_line("sue", 3, db => db.tables.put(3, abbey)) is none
  expect broken_rule("ann", db => db.tables.put(3, abbey)) == rule
  expect broken_rule("ann", db => db.seats.put("ann", 2)) == rule
  expect broken_rule("ann", db => db.seats.remove("bo")) == rule
  expect broken_rule("ann", db => db.holders.put((2, 0), 1)) == rule
}

test "a table keeps the bundles that it has finished" {
  rule = "a table keeps the bundles that it has finished"
  expect broken_with_line("sue", 1, db => db.tables.put(1, CountingTable {
    ..abbey,
    last_bundle: 5,
  })) is none

  var from_bundle_3 = sample_state()
  from_bundle_3.tables.put(1, CountingTable { ..abbey, first_bundle: 3 })
  expect broken_rule_in(from_bundle_3, "sue", is_recorded: false, db => {
    db.tables.put(1, abbey)
    db.journal.insert(2, entry("sue", 1))
  }) is none

  expect broken_rule("sue", db => db.tables.put(1, CountingTable { ..abbey, last_bundle: 4 }))
    == rule
  expect broken_rule("sue", db => db.tables.put(1, CountingTable { ..abbey, first_bundle: 2 }))
    == rule
  expect broken_rule("sue", db => db.tables.remove(1)) == rule
}

test "a change to the set-up undoes no tick" {
  var covered = sample_state()
  covered.seats.insert("sue", 1)
  longer = CountingTable { ..abbey, last_bundle: 30 }
  expect broken_rule_in(covered, "sue", db => db.tables.put(1, longer)) is none
  expect broken_rule_in(covered, "sue", db => db.ticks.remove((1, 1, 1))) is none
  expect broken_rule_in(covered, "sue", db => {
    db.tables.put(1, longer)
    db.ticks.remove((1, 1, 1))
  }) == "a change to the set-up undoes no tick"
}

test "only a table that's unused is removed" {
  rule = "only a table that's unused is removed"
  expect broken_by_removing_table_3(_ => {}) is none
  expect broken_by_removing_table_3(db => db.seats.put("cy", 3)) == rule
  expect broken_by_removing_table_3(db => db.acknowledgements.put((3, 0, 1), heard_after(0)))
    == rule

  expect broken_by_removing_table_3(db => db.givers.put(3, ())) == rule

  asked = Question { ..question(), table: 3 }
  expect broken_by_removing_table_3(db => db.questions.put("new", asked)) == rule
}

fn broken_by_removing_table_3(use_it: fn(edit State)) -> Text? {
  var before = sample_state()
  before.tables.insert(3, abbey)
  use_it(edit before)
  broken_rule_in(before, "sue", is_recorded: false, db => {
    db.tables.remove(3)
    db.journal.insert(2, entry("sue", 3))
  })
}

test "a leader's table exists" {
  expect broken_with_line("sue", 2, db => db.seats.put("cy", 2)) is none
  expect broken_with_line("sue", 3, db => db.seats.put("cy", 3)) == "a leader's table exists"
}

// Sue hands table 1's bundles to table 2 from this one, and then does something more.
fn broken_by_handing(first: Int, also: fn(edit State)) -> Text? {
  broken_with_line("sue", 1, db => {
    db.holders.insert((1, first), 2)
    db.givers.insert(1, ())
    for number in 1..=2 {
      db.acknowledgements.insert((1, first, number), heard_after(0, turn: number - 1))
    }

    db.journal.insert(3, entry("sue", 2))
    also(edit db)
  })
}

test "runs never join, and a part starts with nothing finished" {
  rule = "runs never join, and a part starts with nothing finished"
  expect broken_by_handing(each(6, 20), _ => {}) is none
  expect broken_by_handing(each(-1, 1, 5, 21), _ => {}) == rule
  expect broken_by_handing(6, db => db.acknowledgements.remove((1, 6, 2))) == rule
  expect broken_by_handing(6, db => db.acknowledgements.put((1, 6, 3), heard_after(0))) == rule
  wrong = each(heard_after(6, turn: 1), heard_after(0, turn: 1, by: "sue"))
  expect broken_by_handing(6, db => db.acknowledgements.put((1, 6, 2), wrong)) == rule

  var in_two = sample_state()
  in_two.holders.insert((1, 6), 1)
  expect broken_rule_in(in_two, "sue", db => db.holders.remove((1, 6))) == rule
}

test "handing on changes nothing that a list depends on" {
  rule = "handing on changes nothing that a list depends on"
  expect broken_by_handing(6, db => db.ticks.put((1, 2, 1), Tick { stamp: stamp("sue") })) == rule
  expect broken_by_handing(6, db => db.replacements.put(1, 3)) == rule
  expect broken_by_handing(6, db => db.acknowledgements.put((1, 0, 3), heard_after(5))) == rule
  expect broken_by_handing(6, db => db.tables.put(3, abbey)) == rule
  expect broken_by_handing(6, db => db.ticks.remove((1, 1, 1)))
    == "a change to the set-up undoes no tick"
}

test "handing on needs a line under each of the two tables" {
  rule = "what's done goes in the record"
  expect broken_by_handing(6, db => db.journal.put(3, entry("sue", 1))) == rule
  expect broken_with_line("sue", 2, db => {
    db.holders.put((1, 0), 2)
    db.givers.put(1, ())
  }) == rule
}

test "once bundles are handed on, more only go before them" {
  var handed = sample_state()
  handed.holders.insert((2, 0), 1)
  castle = CountingTable { area: "Castle", first_bundle: 100, last_bundle: 110 }
  expect broken_rule_in(handed, "sue", is_recorded: false, db => {
    db.tables.put(2, castle)
    db.journal.insert(2, entry("sue", 2))
  }) is none

  rule = "once bundles are handed on, more only go before them"
  (first_bundle, last_bundle) = each((102, 110), (101, 109), (101, 111))
  changed = CountingTable { area: "Castle", first_bundle, last_bundle }
  expect broken_rule_in(handed, "sue", db => db.tables.put(2, changed)) == rule
  expect broken_rule_in(handed, "sue", db => db.tables.remove(2)) == rule
}

test "a table that has given a run is remembered" {
  rule = "a table that has given a run is remembered"
  expect broken_by_handing(6, db => db.givers.remove(1)) == rule

  var gave = sample_state()
  gave.givers.insert(2, ())
  expect broken_rule_in(gave, "sue", db => db.givers.remove(2)) == rule
}

test "a run's holder exists" {
  rule = "a run's holder exists"
  expect broken_by_handing(6, db => {
    db.holders.put((1, 6), 3)
    db.journal.put(3, entry("sue", 3))
  }) == rule

  expect broken_by_removing_table_3(db => db.holders.put((2, 0), 3)) == rule
}

// Table 3 has bundles 1 to 20 too. The runs are saved out of order.
test "a table's runs end where the next begins, and its own come first" {
  var db = sample_state()
  db.tables.insert(3, abbey)
  for (origin, start, holder) in [(3, 0, 2), (1, 16, 2), (1, 11, 2), (2, 106, 1), (1, 19, 1)] {
    db.holders.insert((origin, start), holder)
  }

  expect spans_at(db, 1) == [(1, 1, 10), (1, 19, 20), (2, 106, 110)]
  expect spans_at(db, 2) == [(2, 101, 105), (1, 11, 15), (1, 16, 18), (3, 1, 20)]
  expect spans_at(db, each(3, 4)).is_empty()
  expect [1, 10, 11, 18, 19].map(bundle => db.find_holder(1, bundle)) == [1, 1, 2, 2, 1]
}

fn spans_at(db: State, table: Int) -> List<(Int, Int, Int)> {
  db.runs_at(table).map(run => (run.origin, run.first_bundle, run.last_bundle))
}

test "only a supervisor issues an instruction" {
  expect broken_rule("sue", db => db.instructions.put(4, instruction(:from_now))) is none
  expect broken_rule("ann", db => db.instructions.put(4, instruction(:from_now)))
    == "only a supervisor issues an instruction"
}

test "an instruction is never changed or removed" {
  rule = "an instruction is never changed or removed"
  expect broken_rule("sue", db => db.instructions.put(1, instruction(:from_now))) == rule
  expect broken_rule("sue", db => db.instructions.remove(1)) == rule
}

test "it takes a new instruction to end an old one" {
  expect broken_rule("sue", db => db.replacements.put(1, each(3, 4)))
    == "it takes a new instruction to end an old one"
  expect broken_rule("sue", db => {
    db.instructions.put(4, instruction(:work_done))
    db.replacements.put(1, 4)
  }) is none
}

test "an instruction can't replace itself, or one that doesn't exist" {
  expect broken_rule("sue", db => {
    db.instructions.put(4, instruction(:work_done))
    db.replacements.put(each(0, 4, 5), 4)
  }) == "it takes a new instruction to end an old one"
}

test "an instruction is only replaced by a later one" {
  expect broken_rule("sue", db => {
    db.instructions.put(0, instruction(:work_done))
    db.replacements.put(1, 0)
  }) == "an instruction is only replaced by a later one"
}

test "only its holder's leaders acknowledge for a run" {
  (rule, outsider) =
    ("only its holder's leaders acknowledge for a run", each("bo", "sue", "mal", ""))
  expect broken_rule("ann", db => db.acknowledgements.put((1, 0, 3), heard_after(6))) is none
  expect broken_rule(outsider, db => db.acknowledgements.put((1, 0, each(1, 3)), heard_after(6)))
    == rule
  expect broken_rule(outsider, db => db.acknowledgements.remove((1, 0, 1))) == rule
}

test "only an acknowledgement's number ever changes" {
  (rule, saved) = ("only an acknowledgement's number ever changes", heard_after(5, turn: 0))
  expect broken_by_report(1, corrected_to(4, turn: 0)) is none
  expect broken_by_report(1, Acknowledgement { ..saved, turn: 2 }) == rule
  expect broken_by_report(1, Acknowledgement { ..saved, stamp: stamp("bo") }) == rule
  expect broken_rule("ann", db => db.acknowledgements.remove((1, 0, each(1, 2)))) == rule
}

test "a table acknowledges what's in force, in turn" {
  rule = "a table acknowledges what's in force, in turn"
  var replaced = sample_state()
  replaced.instructions.insert(4, instruction(:work_done))
  replaced.replacements.insert(3, 4)
  expect broken_rule_in(replaced, "ann", db => db.acknowledgements.put((1, 0, 3), heard_after(6)))
    == rule
  expect broken_by_report(4, heard_after(6)) == rule
  expect broken_by_report(3, heard_after(each(4, 5), turn: each(-1, 0, 1))) == rule
}

test "a run's number is one of its bundles, or 0" {
  rule = "a run's number is one of its bundles, or 0"
  expect broken_rule(
    "bo",
    db => db.acknowledgements.put((2, 0, 1), heard_after(each(0, 101, 110), by: "bo")),
  ) is none
  expect broken_rule(
    "bo",
    db => db.acknowledgements.put((2, 0, 1), heard_after(each(1, 100, 111), by: "bo")),
  ) == rule
}

test "a run's numbers never go down" {
  rule = "a run's numbers never go down"
  expect broken_by_report(3, heard_after(5)) is none
  expect broken_by_report(3, heard_after(each(0, 4))) == rule
  expect broken_by_report(1, corrected_to(6, turn: 0)) == rule
  expect broken_by_report(2, corrected_to(4, turn: 1)) == rule
}

test "only its holder's leaders tick a bundle off" {
  (rule, outsider) = ("only its holder's leaders tick a bundle off", each("bo", "sue", "mal", ""))
  expect broken_rule("ann", db => db.ticks.put((1, 5, 1), Tick { stamp: stamp() })) is none
  expect broken_rule(outsider, db => db.ticks.put((1, 5, 1), Tick { stamp: stamp() })) == rule
  expect broken_rule(outsider, db => db.ticks.remove((1, 1, 1))) == rule
}

test "a run's list, and the right to act on it, are with its holder" {
  var handed = sample_state()
  handed.holders.insert((1, 0), 2)
  expect rechecks.for_table(handed, 1).is_empty() and handed.unheard_at(1).is_empty()
  expect rechecks.for_table(handed, 2).map(it => (it.origin, it.bundle))
    == [(1, 2), (1, 3), (1, 4), (1, 5)]

  expect broken_rule_in(handed, "bo", db => db.ticks.remove((1, 1, 1))) is none
  expect broken_rule_in(handed, "ann", db => db.ticks.remove((1, 1, 1)))
    == "only its holder's leaders tick a bundle off"
  expect broken_rule_in(handed, "ann", db => db.acknowledgements.put((1, 0, 3), heard_after(6)))
    == "only its holder's leaders acknowledge for a run"
}

test "nobody ticks a bundle off in advance" {
  key = each((1, 6, 1), (1, 0, 1), (1, 5, 2), (1, 5, 3), (1, 5, 4))
  expect broken_rule("ann", db => db.ticks.put(key, Tick { stamp: stamp() }))
    == "nobody ticks a bundle off in advance"
}

test "only a table's leaders ask for it" {
  (rule, outsider) = ("only a table's leaders ask for it", each("bo", "sue", ""))
  expect broken_rule("ann", db => db.questions.put("new", question())) is none
  expect broken_rule(outsider, db => db.questions.put("new", question())) == rule
  expect broken_rule(outsider, db => db.questions.remove("asked")) == rule
  expect broken_rule(outsider, db => db.questions.put("asked", Question {
    ..question(),
    bundle: 4,
  })) == rule
}

test "only a supervisor answers a question" {
  answered = Question { ..question(), answer: 1 }
  expect broken_with_line("sue", 1, db => db.questions.put("asked", answered)) is none
  expect broken_rule("ann", db => db.questions.put("asked", answered)) is not none
}

test "an answer is an instruction in force, and it stays" {
  rule = "an answer is an instruction in force, and it stays"
  answered = Question { ..question(), answer: 1 }
  expect broken_rule("sue", db => db.questions.put("asked", Question { ..answered, answer: 4 }))
    == rule
  expect broken_rule("sue", db => {
    db.instructions.put(4, instruction(:work_done))
    db.replacements.put(1, 4)
    db.questions.put("asked", answered)
  }) == rule

  expect broken_rule("ann", db => db.questions.put("new", answered)) == rule
  expect broken_rule("ann", db => db.questions.remove("asked")) is none
  expect broken_rule("ann", db => db.questions.remove("answered")) == rule
  expect broken_rule("sue", db => db.questions.put("answered", each(question(), answered)))
    is not none
}

test "what's done goes in the record" {
  rule = "what's done goes in the record"
  expect broken_rule(
    "sue",
    is_recorded: false,
    db => db.instructions.put(4, instruction(:from_now)),
  ) == rule
  expect broken_rule(
    "ann",
    is_recorded: false,
    db => db.acknowledgements.put((1, 0, 1), corrected_to(2, turn: 0)),
  ) == rule
  expect broken_rule("ann", is_recorded: false, db => db.ticks.remove((1, 1, 1))) == rule
}

test "a line in the record only counts under the right table" {
  (rule, filed_under) = ("what's done goes in the record", each(none, some(1), some(2)))
  unless_hall = if filed_under is none { none } else { some(rule) }
  unless_table_1 = if filed_under == 1 { none } else { some(rule) }

  expect broken_with_line("sue", filed_under, db => db.instructions.put(4, instruction(:from_now)))
    == unless_hall
  expect broken_with_line(
    "ann",
    filed_under,
    db => db.acknowledgements.put((1, 0, 3), heard_after(6)),
  ) == unless_table_1
  expect broken_with_line("ann", filed_under, db => db.ticks.remove((1, 1, 1))) == unless_table_1
  expect broken_with_line("sue", filed_under, db => db.seats.put("sue", 1)) == unless_table_1
  expect broken_with_line("sue", filed_under, db => db.seats.remove("ann")) == unless_table_1

  (longer, answered) =
    (CountingTable { ..abbey, last_bundle: 30 }, Question { ..question(), answer: 1 })
  expect broken_with_line("sue", filed_under, db => db.tables.put(1, longer)) == unless_table_1
  expect broken_with_line("ann", filed_under, db => db.questions.put("new", question()))
    == unless_table_1
  expect broken_with_line("ann", filed_under, db => db.questions.remove("asked")) == unless_table_1
  expect broken_with_line("sue", filed_under, db => db.questions.put("asked", answered))
    == unless_table_1

  // A new instruction's own line doesn't stand for the questions that it answers.
  expect broken_with_line("sue", filed_under, db => {
    db.instructions.put(4, instruction(:from_now))
    db.journal.insert(3, entry("sue"))
    db.questions.put("asked", Question { ..question(), answer: 4 })
  }) == unless_table_1

  // A move needs a line under each of the two tables.
  expect broken_with_line("sue", filed_under, db => db.seats.put("ann", 2)) == rule
}

fn broken_with_line(user_id: Str, table: Int?, make_edit: fn(edit State)) -> Text? {
  broken_rule(user_id, is_recorded: false, db => {
    make_edit(edit db)
    db.journal.insert(2, entry(user_id, table))
  })
}

test "the record is never edited" {
  rule = "the record is never edited"
  expect broken_rule("sue", db => db.journal.put(1, Entry { ..entry("sue"), what: "Didn't" }))
    == rule
  expect broken_rule("sue", db => db.journal.remove(1)) == rule
}

test "a line goes at the end of the record" {
  expect broken_rule("sue", db => db.journal.put(3, entry("sue"))) is none
  expect broken_rule("sue", db => db.journal.put(each(0, 4), entry("sue")))
    == "a line goes at the end of the record"
}

test "a row says who really made it, and when" {
  rule = "a row says who really made it, and when"
  forged = each(stamp("bo"), Stamp { ..stamp(), at: Moment.epoch() + 1s })
  expect broken_rule("ann", db => db.journal.put(3, Entry { ..entry("ann", 1), stamp: forged }))
    == rule
  expect broken_rule("ann", db => db.ticks.put((1, 5, 1), Tick { stamp: forged })) == rule
  expect broken_by_report(3, Acknowledgement { ..heard_after(6), stamp: forged }) == rule
  expect broken_by_report(3, Acknowledgement { ..heard_after(6), at_table: 2 }) == rule

  asked = Question { ..question(), stamp: forged }
  expect broken_rule("ann", db => db.questions.put("new", asked)) == rule
  issued = Instruction { ..instruction(:from_now), stamp: forged }
  expect broken_rule("sue", db => db.instructions.put(4, issued)) == rule
}

test "a corrected number says who corrected it" {
  rule = "a corrected number says who corrected it"
  correction = each(none, some(stamp("bo")), some(Stamp { ..stamp(), at: Moment.epoch() + 1s }))
  expect broken_by_report(1, Acknowledgement { ..corrected_to(4, turn: 0), correction }) == rule
  expect broken_by_report(3, corrected_to(6, turn: 2)) == rule
}

test "an earlier release's acknowledgement is the table's own, for its one run" {
  var db = sample_state()
  db.acknowledgements.insert(for_lowest_run((2, 3)) else panic("no key"), heard_after(102))
  expect rechecks.for_table(db, 2).map(it => it.bundle) == [101, 102]
  expect db.has_acknowledged(2, 3) and not db.has_acknowledged(1, 3)
}
