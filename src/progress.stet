// Where each of a table's bundles stands, for drawing.
import ./rechecks { Recheck }
import ./rows { CountingTable }
import ./state { State }

// The app only learns how far a table has got when it acknowledges, so a bundle that's
// `not_reported` may well be finished.
pub type Mark = needs_look | ticked_off | finished | not_reported

// `marks` has one for each bundle, from the first.
pub data Progress { first_bundle: Int, marks: List<Mark> }

pub fn of_table(db: State, table: Int, setup: CountingTable, listed: [Recheck]) -> Progress {
  claim result.first_bundle == setup.first_bundle
    and result.marks.size == setup.last_bundle - setup.first_bundle + 1

  // A bundle is only drawn as ticked off if a tick is what keeps it off the list.
  claim every i, drawn in result.marks {
    bundle = setup.first_bundle + i
    has_had_look = any instruction: Int {
      db.has_missed(table, bundle, instruction)
        and db.ticks.row((table, bundle, instruction)) is not none
    }

    (drawn is :ticked_off) == (has_had_look and every it in listed { it.bundle != bundle })
  }

  owed = Set.of(listed.map(recheck => recheck.bundle))
  ticked = Set.of(db.ticks.all().under(table).map(row => row.key().1))
  furthest = db.furthest_bundle(table)
  var marks = List<Mark>()
  for bundle in setup.first_bundle..=setup.last_bundle {
    marks.push(mark(bundle <= furthest, owed.has(bundle), ticked.has(bundle)))
  }

  Progress { first_bundle: setup.first_bundle, marks }
}

table mark(is_finished: Bool, is_listed: Bool, has_tick: Bool) -> Mark {
  false | _     | _     => :not_reported
  true  | true  | _     => :needs_look
  true  | false | true  => :ticked_off
  true  | false | false => :finished
}
