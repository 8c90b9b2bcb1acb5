// The work that's let go when a "from now on" instruction replaces one that sends bundles back.
import server/backend { Staff, Tx }
import ../share/phrases { numbered }
import ./journal
import ./rechecks { is_owed }
import ./state { State }

// What one table has left to do for an instruction. Until it acknowledges, nobody knows which of
// its bundles missed that, so `bundles` is empty.
pub data WorkLeft { table: Int, instruction: Int, bundles: List<Int> }

pub spec fn has_work_left(db: State, table: Int, instruction: Int) -> Bool {
  any bundle: Int { is_owed(db, table, bundle, instruction) }
    or (db.tables.row(table) is not none
      and db.instructions.row(instruction)?.wording.reach == :work_done
      and db.is_unheard(table, instruction))
}

pub fn work_left(db: State, instruction: Int) -> List<WorkLeft> {
  claim every table: Int {
    has_work_left(db, table, instruction) == any work in result { work.table == table }
  }

  claim every work in result {
    work.instruction == instruction and work.bundles == bundles_listed(db, work.table, instruction)
  }

  if not db.sends_back(instruction) { return [] }
  db.tables.all()
    .keys()
    .map(table => WorkLeft { table, instruction, bundles: bundles_listed(db, table, instruction) })
    .filter(work => not work.bundles.is_empty() or db.is_unheard(work.table, instruction))
}

pub fn bundles_listed(db: State, table: Int, instruction: Int) -> List<Int> {
  claim every bundle: Int {
    result.has(bundle) == is_owed(db, table, bundle, instruction)
  }

  rechecks.for_table(db, table).filter(it => it.instructions.has(instruction)).map(it => it.bundle)
}

// `waiting_for` has the tables that may have more, since they've yet to acknowledge it.
pub data AtStake { bundle_count: Int, waiting_for: List<Int> }

// Says what a "from now on" replacement of this instruction would let go.
export query at_stake(_: Staff, db: State, instruction: Int) -> AtStake {
  left = work_left(db, instruction)
  AtStake {
    bundle_count: left.sum(work => work.bundles.size),
    waiting_for: left.map(work => work.table).filter(table => db.is_unheard(table, instruction)),
  }
}

pub fn record(edit db: State, tx: Tx, dropped: [WorkLeft], replacement: Int) {
  for work in dropped {
    journal.write(edit db, tx, work.table, described(work, replacement))
  }
}

// Each bundle is written out, so that a search of the record for its number finds the line.
fn described(work: WorkLeft, replacement: Int) -> Text {
  reason = "instruction {work.instruction}, which instruction {replacement} replaced"
  if work.bundles.is_empty() {
    "Let any finished bundles go without another look. The table hadn't acknowledged {reason}"
  } else {
    "Let {numbered("bundle", work.bundles)} go without another look for {reason}"
  }
}
