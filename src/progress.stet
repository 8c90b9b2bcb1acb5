// Where each of a table's bundles stands, for drawing.
import ./rechecks { Recheck }
import ./rows { CountingTable }
import ./state { State }

// The app only learns how far a table has got when it acknowledges, so a bundle that's
// `not_reported` may well be finished.
pub type Mark = needs_look | ticked_off | finished | not_reported

// `marks` has one for each bundle, from the first.
pub data Progress { first_bundle: Int, marks: List<Mark> }

pub fn of_table(db: State, table: Int, setup: CountingTable, listed: [Recheck]) -> Progress {
  claim result.first_bundle == setup.first_bundle
    and result.marks.size == setup.last_bundle - setup.first_bundle + 1

  // A bundle is only drawn as ticked off if a tick is what keeps it off the list.
  claim every i, drawn in result.marks {
    bundle = setup.first_bundle + i
    has_had_look = any instruction: Int {
      db.has_missed(table, bundle, instruction)
        and db.ticks.row((table, bundle, instruction)) is not none
    }

    (drawn is :ticked_off) == (has_had_look and every it in listed { it.bundle != bundle })
  }

  owed = Set.of(listed.map(recheck => recheck.bundle))
  (furthest, instructions) = (db.furthest_bundle(table), db.instructions.all().keys())
  marks = List.filled_by(setup.last_bundle - setup.first_bundle + 1, i => {
    bundle = setup.first_bundle + i
    if bundle > furthest { return Mark.not_reported }
    if owed.has(bundle) { return Mark.needs_look }
    is_ticked =
      instructions.any(it => db.ticks.has((table, bundle, it)) and db.has_missed(table, bundle, it))
    if is_ticked { Mark.ticked_off } else { Mark.finished }
  })

  Progress { first_bundle: setup.first_bundle, marks }
}
