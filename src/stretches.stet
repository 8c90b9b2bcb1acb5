// How a leader ticks off a stretch of bundles in one go.
import calls { Seen }
import server/backend { Tx, User }
import ./access
import ./rechecks { Recheck }
import ./rows { BundleNumber }
import ./state { State }
import ./ticking

// `origin` is the table where its bundles began. Its ends needn't be listed, or even exist.
pub data Stretch { origin: Int, first_bundle: BundleNumber, last_bundle: BundleNumber }
  where first_bundle <= last_bundle, "The last bundle can't be below the first."

fn Stretch.has(self, origin: Int, bundle: Int) -> Bool {
  origin == @origin and @first_bundle <= bundle <= @last_bundle
}

// The instructions that a leader's screen listed with each of a stretch's bundles, by its number.
pub type OnScreen = Map<Int, List<Int>>

// `left` has the instructions that any of the stretch's bundles are still listed for.
pub data Outcome { ticked_count: Int, left: List<Int> }

// As with one bundle, a screen that's behind isn't refused, but only counts for what was on it.
// `_gains` lets the page stop this call once if the leader may not have noticed a new instruction.
export mutation tick_off(
  user: User,
  edit db: State,
  edit tx: Tx,
  table: Int,
  stretch: Stretch,
  shown: OnScreen,
  _gains: Seen<Int>,
) -> Outcome {
  _ = access.own_table(db, user, table)
  listed = rechecks.for_table(db, table).filter(it => stretch.has(it.origin, it.bundle))
  cleared = listed.filter_map(it => part_shown(it, shown))
  if cleared.is_empty() {
    fail calls.invalid(
      "None of those bundles is listed for that now. They may have been ticked off or handed on."
    )
  }

  for recheck in cleared { ticking.clear(edit db, tx, table, recheck) }

  left = db.instructions.all().keys().filter(instruction => {
    listed.any(
      it => it.instructions.has(instruction) and not was_shown(shown, it.bundle, instruction)
    )
  })

  Outcome { ticked_count: cleared.size, left }
}

fn was_shown(shown: OnScreen, bundle: Int, instruction: Int) -> Bool {
  shown.get(bundle) is some(instructions) and instructions.has(instruction)
}

// Returns none if the bundle wasn't shown with anything that it's listed for.
fn part_shown(listed: Recheck, shown: OnScreen) -> Recheck? {
  instructions = listed.instructions.filter(it => was_shown(shown, listed.bundle, it))
  if instructions.is_empty() { none } else { Recheck { ..listed, instructions } }
}
