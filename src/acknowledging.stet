// How a leader says that their table has heard an instruction, and where each run had got to by
// then.
import calls { Edit }
import server/backend { Tx, User }
import ../share/phrases { bundle_name, run_name, when_heard }
import ../share/runs { Run }
import ./access
import ./account
import ./instructions
import ./journal
import ./rechecks { is_owed }
import ./rows { Acknowledgement, LastFinished, Stamp }
import ./state { AcknowledgementKey, Acknowledgements, State }

// The last bundle that was finished in one run.
pub data RunNumber { origin: Int, start: Int, last_finished: LastFinished }

fn RunNumber.is_for(self, origin: Int, start: Int) -> Bool { @origin == origin and @start == start }

export mutation acknowledge(
  user: User,
  edit db: State,
  edit tx: Tx,
  table: Int,
  instruction: Int,
  numbers: List<RunNumber>,
) {
  claim succeeds
    == ((old db).leads(user.id, table)
      and (old db).tables.row(table) is not none
      and (old db).is_unheard(table, instruction)
      and are_acceptable(old db, table, instruction, numbers))
  claim if succeeds { relists(old db, db, instruction, numbers) }
  claim if succeeds { saves_only(old db, db, instruction, numbers) }

  _ = access.own_table(db, user, table)
  check_is_awaited(db, table, instruction)
  whens = check_numbers(db, table, instruction, numbers)

  stamp = Stamp { by: tx.user_id, at: tx.now }
  added = numbers.map(
    given => (
      (given.origin, given.start, instruction),
      Acknowledgement {
        last_finished: given.last_finished,
        turn: next_turn(db, given.origin, given.start),
        stamp,
        at_table: table,
      },
    )
  )

  add_all(edit db.acknowledgements, added)
  journal.write(
    edit db,
    tx,
    table,
    "Acknowledged instruction {instruction} {phrases.listed(whens)}",
  )
}

pub fn add_all(edit saved: Acknowledgements, added: [(AcknowledgementKey, Acknowledgement)]) {
  claim every (key, heard) in added { saved.row(key) == heard and (old saved).row(key) is none }
  claim every key: AcknowledgementKey {
    saved.row(key) == (old saved).row(key) or any (new_key, _) in added { new_key == key }
  }

  for done, (key, heard) in added {
    invariant every (new_key, row) in added[..done] {
      saved.row(new_key) == row and (old saved).row(new_key) is none
    }

    invariant every other: AcknowledgementKey {
      saved.row(other) == (old saved).row(other)
        or any (new_key, _) in added[..done] { new_key == other }
    }

    saved.insert(key, heard)
  }
}

// For a number that was mistyped. The list follows at once, since it's derived from these.
export mutation correct(
  user: User,
  edit db: State,
  edit tx: Tx,
  table: Int,
  origin: Int,
  start: Int,
  instruction: Int,
  last_finished: Edit<LastFinished>,
) -> LastFinished {
  spec earlier = (old db).acknowledgements.row((origin, start, instruction))
  claim succeeds
    == ((old db).leads(user.id, table)
      and (old db).tables.row(table) is not none
      and (old db).holds_run(table, origin, start)
      and earlier is some(heard)
      and typed_over(last_finished, heard) is some(number)
      and (number == heard.last_finished
        or (is_in_run(old db, origin, start, number)
          and is_in_order(old db, origin, start, heard.turn, number))))
  claim if succeeds and earlier is some(heard) { typed_over(last_finished, heard) == result }

  claim if succeeds {
    relists(old db, db, instruction, [RunNumber { origin, start, last_finished: result }])
  }

  claim if succeeds {
    saves_only(old db, db, instruction, [RunNumber { origin, start, last_finished: result }])
  }

  run = access.own_run(db, user, table, origin, start)
  saved = db.acknowledgements.get((origin, start, instruction))
    else fail calls.not_found("Your table hasn't acknowledged instruction {instruction}.")
  corrected = last_finished.over(saved.last_finished)
  if corrected == saved.last_finished { return corrected }

  held = db.runs_at(table)
  entry = NumberField { name: "last_finished", table, held, run }
  entry.check_is_in_run(corrected)
  entry.check_is_in_order(db, saved.turn, corrected)
  db.acknowledgements.put((origin, start, instruction), Acknowledgement {
    ..saved,
    last_finished: corrected,
    correction: Stamp { by: tx.user_id, at: tx.now },
  })

  change = "heard {entry.when_heard(corrected)}, and not {entry.when_heard(saved.last_finished)}"
  journal.write(edit db, tx, table, "Corrected instruction {instruction}: {change}")
  corrected
}

// This instruction now lists each of these runs' bundles up to its number, unless they're ticked
// off for it or it sends nothing back. Nothing else on any table's list has changed.
spec fn relists(before: State, after: State, instruction: Int, numbers: [RunNumber]) -> Bool {
  every origin: Int, bundle: Int, missed: Int {
    start = before.start_of(origin, bundle)
    is_owed(after, origin, bundle, missed)
      == if missed == instruction and any given in numbers { given.is_for(origin, start) } {
        before.sends_back(instruction)
          and before.tables.row(origin) is some(setup)
          and setup.first_bundle <= bundle <= setup.last_bundle
          and before.ticks.row((origin, bundle, instruction)) is none
          and any given in numbers {
            given.is_for(origin, start) and bundle <= given.last_finished
          }
      } else {
        is_owed(before, origin, bundle, missed)
      }
  }
}

// These numbers are saved, and no other row has changed, outside the record.
spec fn saves_only(before: State, after: State, instruction: Int, numbers: [RunNumber]) -> Bool {
  State { acknowledgements, journal, .. } = after
  every given in numbers {
    acknowledgements.row((given.origin, given.start, instruction))?.last_finished
      == given.last_finished
  }
    and every key: AcknowledgementKey {
      (origin, start, heard) = key
      acknowledgements.row(key) == before.acknowledgements.row(key)
        or (heard == instruction and any given in numbers { given.is_for(origin, start) })
    }
    and identical(after, State { ..before, acknowledgements, journal })
}

// What the leader typed, or none if their form began from a number that has since changed.
spec fn typed_over(change: Edit<LastFinished>, heard: Acknowledgement) -> LastFinished? {
  change.over(heard.last_finished) catch _ { return none }
}

fn next_turn(db: State, origin: Int, start: Int) -> Int {
  claim every instruction: Int {
    if db.acknowledgements.row((origin, start, instruction)) is some(heard) { heard.turn < result }
  }

  latest = db.reports_of(origin, start).map(((_, it)) => it.turn).max() else return 0
  latest + 1
}

fn check_is_awaited(db: State, table: Int, instruction: Int) {
  claim succeeds == db.is_unheard(table, instruction)

  instructions.check_in_force(db, instruction)
  if db.unheard_at(table).has(instruction) { return }
  for run in db.runs_at(table) {
    earlier = db.acknowledgements.get((run.origin, run.start, instruction)) else continue
    name = account.name_of(db, earlier.stamp.by)
    fail calls.invalid("{name} has already acknowledged instruction {instruction} for your table.")
  }

  fail calls.invalid("Your table is closed, so it has nothing to acknowledge.")
}

// There's one number for each of the table's runs that awaits the instruction, and no other.
spec fn are_acceptable(db: State, table: Int, instruction: Int, numbers: [RunNumber]) -> Bool {
  every position in 0..numbers.size { is_acceptable(db, table, instruction, numbers, position) }
    and every origin: Int, start: Int {
      if db.holds_run(table, origin, start) and db.awaits(origin, start, instruction) {
        any given in numbers { given.is_for(origin, start) }
      }
    }
}

spec fn is_acceptable(
  db: State,
  table: Int,
  instruction: Int,
  numbers: [RunNumber],
  position: Int,
) -> Bool {
  RunNumber { origin, start, last_finished } = numbers[position]
  db.holds_run(table, origin, start)
    and db.awaits(origin, start, instruction)
    and every earlier in 0..position { not numbers[earlier].is_for(origin, start) }
    and is_in_run(db, origin, start, last_finished)
    and every other: Int {
      if db.acknowledgements.row((origin, start, other)) is some(heard) {
        heard.last_finished <= last_finished
      }
    }
}

// Returns the record's words for each number.
fn check_numbers(db: State, table: Int, instruction: Int, numbers: [RunNumber]) -> List<Text> {
  claim succeeds == are_acceptable(db, table, instruction, numbers)

  held = db.runs_at(table)
  awaiting = held.filter(run => db.awaits(run.origin, run.start, instruction))
  var whens = List<Text>()
  for position, given in numbers {
    invariant every earlier in 0..position {
      is_acceptable(db, table, instruction, numbers, earlier)
    }

    run = awaiting.first_where(it => given.is_for(it.origin, it.start))
      else fail calls.invalid("Your table's runs have changed. Check the numbers, and try again.")
    entry = NumberField { name: "numbers[{position}].last_finished", table, held, run }
    if numbers[..position].any(it => it.is_for(run.origin, run.start)) {
      fail calls.invalid("Give just one number for each run.", field: entry.name)
    }

    entry.check_is_in_run(given.last_finished)
    entry.check_is_in_order(db, next_turn(db, run.origin, run.start), given.last_finished)
    whens.push(entry.when_heard(given.last_finished))
  }

  if awaiting.first_where(run => not numbers.any(it => it.is_for(run.origin, run.start)))
      is some(run) {
    fail calls.invalid("Enter a number for {run_name(table, run)} too.")
  }

  whens
}

// The field in which a run's number was typed. `held` has all of the table's runs.
data NumberField { name: Text, table: Int, held: [Run], run: Run }

fn NumberField.subject(self) -> Str {
  if phrases.is_plain(@table, @held) { "Your table" } else { "This run" }
}

fn NumberField.when_heard(self, last_finished: Int) -> Text {
  when_heard(@table, @held, @run, last_finished)
}

spec fn is_in_run(db: State, origin: Int, start: Int, last_finished: Int) -> Bool {
  db.tables.row(origin) is some(setup)
    and (last_finished == 0
      or (setup.first_bundle <= last_finished <= setup.last_bundle
        and db.start_of(origin, last_finished) == start))
}

fn NumberField.check_is_in_run(self, last_finished: Int) {
  if last_finished == 0 or @run.has(last_finished) { return }
  bundles = "{@subject()} has {run_name(@table, @run)}."
  fail calls.invalid("{bundles} Enter one of those, or 0 for none.", field: @name)
}

// A run never goes backward, so of two numbers that say it did, one is mistyped. Taking the lower
// one would leave bundles off the list.
fn NumberField.check_is_in_order(self, db: State, turn: Int, last_finished: Int) {
  claim succeeds == is_in_order(db, @run.origin, @run.start, turn, last_finished)

  reports = db.reports_of(@run.origin, @run.start)
  too_far = reports.filter(((_, it)) => it.turn < turn and it.last_finished > last_finished)
  if too_far.max_by(((_, it)) => it.turn) is some(((_, _, instruction), previous)) {
    bundle = bundle_name(@table, @run.origin, previous.last_finished)
    fail @out_of_order("had already finished {bundle} at instruction {instruction}")
  }

  too_short = reports.filter(((_, it)) => it.turn > turn and it.last_finished < last_finished)
  if too_short.min_by(((_, it)) => it.turn) is some(((_, _, instruction), next)) {
    fail @out_of_order(
      "heard instruction {instruction} later, and that was {@when_heard(next.last_finished)}"
    )
  }
}

spec fn is_in_order(db: State, origin: Int, start: Int, turn: Int, last_finished: Int) -> Bool {
  every instruction: Int {
    if db.acknowledgements.row((origin, start, instruction)) is some(other) {
      if other.turn < turn {
        other.last_finished <= last_finished
      } else if other.turn > turn {
        last_finished <= other.last_finished
      }
    }
  }
}

fn NumberField.out_of_order(self, reason: Str) -> calls.CallError {
  calls.invalid("{@subject()} {reason}. If that was wrong, correct it first.", field: @name)
}
