// Where each of a table's bundles stands, for drawing.
import ../share/runs { Run }
import ./rechecks { Recheck }
import ./state { State }

// The app only learns how far a table has got when it acknowledges, so a bundle that's
// `not_reported` may well be finished.
pub type Mark = needs_look | ticked_off | finished | not_reported

// `marks` has one for each of the run's bundles, from the first.
pub data Progress { run: Run, marks: List<Mark> }

// Gives one for each run that the table holds.
pub fn of_table(db: State, table: Int, listed: [Recheck]) -> List<Progress> {
  claim result.map(it => it.run) == db.runs_at(table)
  claim every drawn in result { drawn.is_true_of(db, listed) }

  db.runs_at(table).map(run => of_run(db, run, listed))
}

// A bundle is only drawn as ticked off if a tick is what keeps it off the list.
spec fn Progress.is_true_of(self, db: State, listed: [Recheck]) -> Bool {
  @marks.size == @run.last_bundle - @run.first_bundle + 1 and every i, drawn in @marks {
    (origin, bundle) = (@run.origin, @run.first_bundle + i)
    has_had_look = any instruction: Int {
      db.has_missed(origin, bundle, instruction)
        and db.ticks.row((origin, bundle, instruction)) is not none
    }

    (drawn is :ticked_off)
      == (has_had_look and every it in listed { it.origin != origin or it.bundle != bundle })
  }
}

fn of_run(db: State, run: Run, listed: [Recheck]) -> Progress {
  claim result.run == run
  claim if db.run(run.origin, run.start) == run { result.is_true_of(db, listed) }

  origin = run.origin
  owed = Set.of(
    listed.filter(it => it.origin == origin and run.has(it.bundle)).map(recheck => recheck.bundle)
  )
  (furthest, instructions) = (db.furthest_in(origin, run.start), db.instructions.all().keys())
  marks = List.filled_by(run.last_bundle - run.first_bundle + 1, i => {
    bundle = run.first_bundle + i
    if bundle > furthest { return Mark.not_reported }
    if owed.has(bundle) { return Mark.needs_look }
    is_ticked =
      instructions.any(it => db.ticks.has((origin, bundle, it)) and db.did_miss(origin, bundle, it))
    if is_ticked { Mark.ticked_off } else { Mark.finished }
  })

  Progress { run, marks }
}
