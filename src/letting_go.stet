// The work that's let go when a "from now on" instruction replaces one that sends bundles back.
import server/backend { Staff, Tx }
import ../share/phrases { numbered }
import ./journal
import ./rechecks { is_owed }
import ./state { State }

// What one table has left to do for an instruction. Until it acknowledges, nobody knows which of
// its bundles missed that, so `bundles` is empty.
pub data WorkLeft { table: Int, instruction: Int, bundles: List<Int> }

pub spec fn has_work_left(db: State, table: Int, instruction: Int) -> Bool {
  any bundle: Int { is_owed(db, table, bundle, instruction) }
    or (db.tables.row(table) is not none
      and db.instructions.row(instruction)?.wording.reach == :work_done
      and db.is_unheard(table, instruction))
}

pub fn work_left(db: State, instruction: Int) -> List<WorkLeft> {
  claim every table: Int {
    has_work_left(db, table, instruction) == any work in result { work.table == table }
  }

  claim every work in result {
    work.instruction == instruction and work.bundles == bundles_listed(db, work.table, instruction)
  }

  db.tables.all().keys().filter_map(table => work_left_at(db, table, instruction))
}

fn work_left_at(db: State, table: Int, instruction: Int) -> WorkLeft? {
  claim if db.tables.row(table) is not none {
    (result is not none) == has_work_left(db, table, instruction)
  }

  if not db.sends_back(instruction) { return none }
  bundles = bundles_listed(db, table, instruction)
  if bundles.is_empty() and not db.is_unheard(table, instruction) { return none }
  WorkLeft { table, instruction, bundles }
}

fn bundles_listed(db: State, table: Int, instruction: Int) -> List<Int> {
  claim every bundle: Int {
    result.has(bundle) == is_owed(db, table, bundle, instruction)
  }

  rechecks.for_table(db, table).filter(it => it.instructions.has(instruction)).map(it => it.bundle)
}

// `waiting_for` has the tables that may have more, since they've yet to acknowledge it.
pub data AtStake { bundle_count: Int, waiting_for: List<Int> }

// Says what a "from now on" replacement of this instruction would let go.
export query at_stake(_: Staff, db: State, instruction: Int) -> AtStake {
  claim succeeds
    and result.bundle_count == db.tables.all().keys().sum(table => {
      rechecks.for_table(db, table).count(it => it.instructions.has(instruction))
    })

  claim succeeds and every table: Int {
    result.waiting_for.has(table)
      == (has_work_left(db, table, instruction) and db.is_unheard(table, instruction))
  }

  tables = db.tables.all().keys()
  AtStake {
    bundle_count: tables.sum(table => bundles_listed(db, table, instruction).size),
    waiting_for: tables.filter(it => db.sends_back(instruction) and db.is_unheard(it, instruction)),
  }
}

pub fn record(edit db: State, tx: Tx, dropped: [WorkLeft], replacement: Int) {
  claim every work in dropped {
    gained_line(old db, db, work.table, described(work.instruction, work.bundles, replacement))
  }

  spec earlier = db.journal
  for done, work in dropped {
    invariant db.journal.size() == earlier.size() + done
    invariant every position: Int {
      db.journal.row(position) == earlier.row(position)
        or (earlier.row(position) is none and earlier.size() < position <= db.journal.size())
    }

    invariant every it in dropped[..done] {
      gained_line(old db, db, it.table, described(it.instruction, it.bundles, replacement))
    }

    journal.write(edit db, tx, work.table, described(work.instruction, work.bundles, replacement))
  }
}

// The table has a new line, which was written from all that it had listed for this instruction.
pub spec fn is_recorded(
  before: State,
  after: State,
  table: Int,
  instruction: Int,
  replacement: Int,
) -> Bool {
  bundles = bundles_listed(before, table, instruction)
  gained_line(before, after, table, described(instruction, bundles, replacement))
}

spec fn gained_line(before: State, after: State, table: Int, what: Str) -> Bool {
  any position: Int {
    before.journal.row(position) is none
      and after.journal.row(position) is some(line)
      and line.table == table
      and line.what == what
  }
}

// Each bundle is written out, so that a search of the record for its number finds the line.
fn described(instruction: Int, bundles: [Int], replacement: Int) -> Text {
  reason = "instruction {instruction}, which instruction {replacement} replaced"
  if bundles.is_empty() {
    "Let any finished bundles go without another look. The table hadn't acknowledged {reason}"
  } else {
    "Let {numbered("bundle", bundles)} go without another look for {reason}"
  }
}
