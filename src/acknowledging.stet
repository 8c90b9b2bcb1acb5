// How a leader says that their table has heard an instruction, and where it had got to by then.
import calls { Edit }
import server/backend { Tx, User }
import ../share/phrases { when_heard }
import ./access
import ./account
import ./instructions
import ./journal
import ./rechecks { is_owed }
import ./rows { Acknowledgement, CountingTable, LastFinished, Stamp }
import ./state { State }

export mutation acknowledge(
  user: User,
  edit db: State,
  edit tx: Tx,
  table: Int,
  instruction: Int,
  last_finished: LastFinished,
) {
  spec is_furthest = every earlier: Int {
    if (old db).acknowledgements.row((table, earlier)) is some(heard) {
      heard.last_finished <= last_finished
    }
  }

  claim succeeds
    == ((old db).leads(user.id, table)
      and (old db).is_unheard(table, instruction)
      and is_in_run(old db, table, last_finished)
      and is_furthest)
  claim if succeeds { relists(old db, db, table, instruction, last_finished) }
  claim if succeeds { saves_only(old db, db, table, instruction, last_finished) }

  setup = access.own_table(db, user, table)
  check_is_awaited(db, table, instruction)
  check_is_at_table(setup, last_finished)
  turn = next_turn(db, table)
  check_is_in_order(db, table, turn, last_finished)

  stamp = Stamp { by: tx.user_id, at: tx.now }
  db.acknowledgements.insert((table, instruction), Acknowledgement { last_finished, turn, stamp })
  what = "Acknowledged instruction {instruction} {when_heard(last_finished)}"
  journal.write(edit db, tx, table, what)
}

// For a number that was mistyped. The list follows at once, since it's derived from these.
export mutation correct(
  user: User,
  edit db: State,
  edit tx: Tx,
  table: Int,
  instruction: Int,
  last_finished: Edit<LastFinished>,
) -> LastFinished {
  claim succeeds
    == ((old db).leads(user.id, table)
      and (old db).tables.row(table) is not none
      and (old db).acknowledgements.row((table, instruction)) is some(heard)
      and typed_over(last_finished, heard) is some(number)
      and (number == heard.last_finished
        or (is_in_run(old db, table, number) and is_in_order(old db, table, heard.turn, number))))
  claim if succeeds and (old db).acknowledgements.row((table, instruction)) is some(heard) {
    typed_over(last_finished, heard) == result
  }

  claim if succeeds { relists(old db, db, table, instruction, result) }
  claim if succeeds { saves_only(old db, db, table, instruction, result) }

  setup = access.own_table(db, user, table)
  saved = db.acknowledgements.get((table, instruction))
    else fail calls.not_found("Your table hasn't acknowledged instruction {instruction}.")
  corrected = last_finished.over(saved.last_finished)
  if corrected == saved.last_finished { return corrected }

  check_is_at_table(setup, corrected)
  check_is_in_order(db, table, saved.turn, corrected)
  db.acknowledgements.put((table, instruction), Acknowledgement {
    ..saved,
    last_finished: corrected,
    correction: Stamp { by: tx.user_id, at: tx.now },
  })

  change = "heard {when_heard(corrected)}, and not {when_heard(saved.last_finished)}"
  journal.write(edit db, tx, table, "Corrected instruction {instruction}: {change}")
  corrected
}

// This instruction now lists the table's bundles up to this one, unless they're ticked off for it
// or it sends nothing back. Nothing else on any table's list has changed.
spec fn relists(
  before: State,
  after: State,
  table: Int,
  instruction: Int,
  last_finished: Int,
) -> Bool {
  every at: Int, bundle: Int, missed: Int {
    is_owed(after, at, bundle, missed)
      == if at == table and missed == instruction {
        before.sends_back(instruction)
          and before.tables.row(table) is some(setup)
          and setup.first_bundle <= bundle <= last_finished
          and before.ticks.row((table, bundle, instruction)) is none
      } else {
        is_owed(before, at, bundle, missed)
      }
  }
}

// This number is saved, and no other row has changed, outside the record.
spec fn saves_only(
  before: State,
  after: State,
  table: Int,
  instruction: Int,
  last_finished: Int,
) -> Bool {
  State { acknowledgements, journal, .. } = after
  acknowledgements.row((table, instruction))?.last_finished == last_finished
    and every key: (Int, Int) {
      key == (table, instruction) or acknowledgements.row(key) == before.acknowledgements.row(key)
    }
    and identical(after, State { ..before, acknowledgements, journal })
}

// What the leader typed, or none if their form began from a number that has since changed.
spec fn typed_over(change: Edit<LastFinished>, heard: Acknowledgement) -> LastFinished? {
  change.over(heard.last_finished) catch _ { return none }
}

spec fn is_in_run(db: State, table: Int, last_finished: Int) -> Bool {
  db.tables.row(table) is some(setup)
    and (last_finished == 0 or setup.first_bundle <= last_finished <= setup.last_bundle)
}

fn next_turn(db: State, table: Int) -> Int {
  claim every instruction: Int {
    if db.acknowledgements.row((table, instruction)) is some(heard) { heard.turn < result }
  }

  latest = db.reports_of(table).map(((_, it)) => it.turn).max() else return 0
  latest + 1
}

fn check_is_awaited(db: State, table: Int, instruction: Int) {
  instructions.check_in_force(db, instruction)
  if db.acknowledgements.get((table, instruction)) is some(earlier) {
    name = account.name_of(db, earlier.stamp.by)
    fail calls.invalid("{name} has already acknowledged instruction {instruction} for your table.")
  }
}

fn check_is_at_table(setup: CountingTable, last_finished: Int) {
  if last_finished == 0 or setup.first_bundle <= last_finished <= setup.last_bundle { return }
  run = "Your table has bundles {setup.first_bundle} to {setup.last_bundle}."
  fail calls.invalid("{run} Enter one of those, or 0 for none.", field: "last_finished")
}

// A table never goes backward, so of two numbers that say it did, one is mistyped. Taking the lower
// one would leave bundles off the list.
fn check_is_in_order(db: State, table: Int, turn: Int, last_finished: Int) {
  claim succeeds == is_in_order(db, table, turn, last_finished)

  reports = db.reports_of(table)
  too_far = reports.filter(((_, it)) => it.turn < turn and it.last_finished > last_finished)
  if too_far.max_by(((_, it)) => it.turn) is some(((_, instruction), previous)) {
    report = "bundle {previous.last_finished} at instruction {instruction}"
    fail out_of_order("Your table had already finished {report}.")
  }

  too_short = reports.filter(((_, it)) => it.turn > turn and it.last_finished < last_finished)
  if too_short.min_by(((_, it)) => it.turn) is some(((_, instruction), next)) {
    fail out_of_order(
      "Your table heard instruction {instruction} later, and that was {when_heard(next.last_finished)}."
    )
  }
}

spec fn is_in_order(db: State, table: Int, turn: Int, last_finished: Int) -> Bool {
  every instruction: Int {
    if db.acknowledgements.row((table, instruction)) is some(other) {
      if other.turn < turn {
        other.last_finished <= last_finished
      } else if other.turn > turn {
        last_finished <= other.last_finished
      }
    }
  }
}

fn out_of_order(reason: Str) -> calls.CallError {
  calls.invalid("{reason} If that was wrong, correct it first.", field: "last_finished")
}
