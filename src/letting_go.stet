// The work that's let go when a "from now on" instruction replaces one that sends bundles back.
import calls
import server/backend { Staff, Tx }
import ../share/phrases { from_table, numbered, run_name }
import ../share/runs { Run }
import ./journal
import ./rechecks { is_listed }
import ./state { State }

// What one table has left to do for an instruction. `bundles` has each listed one's origin and
// number. Nobody knows which bundles missed it in the runs that are `awaiting` it.
pub data WorkLeft {
  table: Int,
  instruction: Int,
  bundles: List<(Int, Int)>,
  awaiting: List<Run>,
  is_plain: Bool,
}

pub spec fn has_work_left(db: State, table: Int, instruction: Int) -> Bool {
  db.tables.row(table) is not none
    and (any origin: Int, bundle: Int { is_listed(db, table, origin, bundle, instruction) }
      or (db.instructions.row(instruction)?.wording.reach == :work_done
        and db.is_unheard(table, instruction)))
}

// Gives all that's left to do for an instruction, and fails if there's any and the supervisor
// hasn't agreed to let it go.
pub fn agreed_work(db: State, instruction: Int, lets_go: Bool) -> List<WorkLeft> {
  dropped = work_left(db, instruction)
  if not dropped.is_empty() and not lets_go {
    fail calls.invalid(
      "Instruction {instruction} still has work outstanding. Tick “Let these go without another look”, or choose “Yes, look again”."
    )
  }

  dropped
}

fn work_left(db: State, instruction: Int) -> List<WorkLeft> {
  claim every table: Int {
    has_work_left(db, table, instruction) == any work in result { work.table == table }
  }

  claim every work in result { work.instruction == instruction and work.is_true_of(db) }

  db.tables.all().keys().filter_map(table => work_left_at(db, table, instruction))
}

fn work_left_at(db: State, table: Int, instruction: Int) -> WorkLeft? {
  claim if db.tables.row(table) is not none {
    (result is not none) == has_work_left(db, table, instruction)
  }

  if not db.sends_back(instruction) { return none }
  work = WorkLeft(db, table, instruction)
  if work.bundles.is_empty() and work.awaiting.is_empty() { none } else { work }
}

spec fn WorkLeft.is_true_of(self, db: State) -> Bool {
  every origin: Int, bundle: Int {
    @bundles.has((origin, bundle)) == is_listed(db, @table, origin, bundle, @instruction)
  }
    and every origin: Int, start: Int {
      (db.holds_run(@table, origin, start) and db.awaits(origin, start, @instruction))
        == any run in @awaiting { run.origin == origin and run.start == start }
    }
}

fn WorkLeft.new(db: State, table: Int, instruction: Int) -> WorkLeft {
  claim result.table == table and result.instruction == instruction and result.is_true_of(db)
  claim result.awaiting.is_empty() != db.is_unheard(table, instruction)

  held = db.runs_at(table)
  WorkLeft {
    table,
    instruction,
    bundles: bundles_listed(db, table, instruction),
    awaiting: held.filter(run => db.awaits(run.origin, run.start, instruction)),
    is_plain: phrases.is_plain(table, held),
  }
}

fn bundles_listed(db: State, table: Int, instruction: Int) -> List<(Int, Int)> {
  claim every origin: Int, bundle: Int {
    result.has((origin, bundle)) == is_listed(db, table, origin, bundle, instruction)
  }

  listed = rechecks.for_table(db, table).filter(it => it.instructions.has(instruction))
  listed.map(it => (it.origin, it.bundle))
}

// `waiting_for` has the tables that may have more, since they've yet to acknowledge it.
pub data AtStake { bundle_count: Int, waiting_for: List<Int> }

// Says what a "from now on" replacement of this instruction would let go.
export query at_stake(_: Staff, db: State, instruction: Int) -> AtStake {
  claim succeeds
    and result.bundle_count == db.tables.all().keys().sum(table => {
      rechecks.for_table(db, table).count(it => it.instructions.has(instruction))
    })

  claim succeeds and every table: Int {
    result.waiting_for.has(table)
      == (has_work_left(db, table, instruction) and db.is_unheard(table, instruction))
  }

  tables = db.tables.all().keys()
  AtStake {
    bundle_count: tables.sum(table => bundles_listed(db, table, instruction).size),
    waiting_for: tables.filter(
      it => db.sends_back(instruction) and db.unheard_at(it).has(instruction)
    ),
  }
}

pub fn record(edit db: State, tx: Tx, dropped: [WorkLeft], replacement: Int) {
  claim every work in dropped {
    gained_line(old db, db, work.table, described(work, replacement))
  }

  spec earlier = db.journal
  for done, work in dropped {
    invariant db.journal.size() == earlier.size() + done
    invariant every position: Int {
      db.journal.row(position) == earlier.row(position)
        or (earlier.row(position) is none and earlier.size() < position <= db.journal.size())
    }

    journal.write(edit db, tx, work.table, described(work, replacement))
  }
}

// The table has a new line, which was written from all that it had left to do for this instruction.
pub spec fn is_recorded(
  before: State,
  after: State,
  table: Int,
  instruction: Int,
  replacement: Int,
) -> Bool {
  opaque

  any work: WorkLeft {
    (work.table, work.instruction) == (table, instruction)
      and work.is_true_of(before)
      and gained_line(before, after, table, described(work, replacement))
  }
}

spec fn gained_line(before: State, after: State, table: Int, what: Str) -> Bool {
  any position: Int {
    before.journal.row(position) is none
      and after.journal.row(position) is some(line)
      and line.table == table
      and line.what == what
  }
}

fn described(work: WorkLeft, replacement: Int) -> Text {
  reason = "instruction {work.instruction}, which instruction {replacement} replaced"
  listed = "Let {named(work.table, work.bundles)} go without another look for {reason}"
  if work.awaiting.is_empty() { return listed }

  runs = phrases.listed(work.awaiting.map(run => run_name(work.table, run)))
  among = if work.is_plain { "" } else { " among {runs}" }
  for_them = if work.is_plain { "" } else { ", for those" }
  unknown = "Let any finished bundles{among} go without another look"
  unheard = "{unknown}. The table hadn't acknowledged {reason}{for_them}"
  if work.bundles.is_empty() { unheard } else { "{listed}. {unheard}" }
}

// Each bundle is written out, so that a search of the record for its number finds the line.
fn named(table: Int, bundles: [(Int, Int)]) -> Text {
  var by_origin = Map<Int, List<Int>>()
  for (origin, bundle) in bundles { by_origin.get_or_insert(origin, []).push(bundle) }

  groups =
    by_origin.map((origin, numbers) => numbered("bundle", numbers) + from_table(table, origin))
  groups.join(", and ")
}
