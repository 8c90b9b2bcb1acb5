// How a leader ticks off a stretch of bundles in one go.
import calls
import server/backend { Tx, User }
import ./access
import ./rechecks { Recheck, is_listed, is_owed, shows }
import ./rows { BundleNumber }
import ./state { State, TickKey }
import ./ticking

// `origin` is the table where its bundles began. Its ends needn't be listed, or even exist.
pub data Stretch { origin: Int, first_bundle: BundleNumber, last_bundle: BundleNumber }
  where first_bundle <= last_bundle, "The last bundle can't be below the first."

fn Stretch.has(self, origin: Int, bundle: Int) -> Bool {
  origin == @origin and @first_bundle <= bundle <= @last_bundle
}

// The instructions that a leader's screen listed with each of a stretch's bundles, by its number.
pub type OnScreen = Map<Int, List<Int>>

// `left` has the instructions that any of the stretch's bundles are still listed for.
pub data Outcome { ticked_count: Int, left: List<Int> }

// As with one bundle, a screen that's behind isn't refused, but only counts for what was on it.
export mutation tick_off(
  user: User,
  edit db: State,
  edit tx: Tx,
  table: Int,
  stretch: Stretch,
  shown: OnScreen,
) -> Outcome {
  // It clears what was both shown and listed within the stretch, and changes no list otherwise.
  claim if succeeds {
    every key: TickKey {
      (origin, bundle, instruction) = key
      is_owed(db, origin, bundle, instruction)
        == (is_owed(old db, origin, bundle, instruction)
          and not clears(old db, table, stretch, shown, key))
    }
  }

  claim succeeds
    == ((old db).leads(user.id, table)
      and (old db).tables.row(table) is not none
      and any key: TickKey { clears(old db, table, stretch, shown, key) })

  // No bundle changes that began elsewhere, is outside the numbers or is another table's.
  claim if succeeds {
    State { ticks, journal, .. } = db
    identical(db, State { ..old db, ticks, journal }) and every key: TickKey {
      (origin, bundle, _) = key
      ticks.row(key) == (old db).ticks.row(key)
        or (origin == stretch.origin
          and stretch.first_bundle <= bundle <= stretch.last_bundle
          and db.holder_of(origin, bundle) == table
          and (old db).ticks.row(key) is none)
    }
  }

  // Each bundle that it clears is counted once, and gets a line, in order of number.
  claim if succeeds {
    any cleared: List<Recheck> {
      is_rising(cleared)
        and result.ticked_count == cleared.size
        and ticking.are_cleared(old db, db, tx, table, cleared)
        and every it in cleared { not it.instructions.is_empty() }
        and every key: TickKey {
          (origin, bundle, instruction) = key
          shows(cleared, origin, bundle, instruction) == clears(old db, table, stretch, shown, key)
        }
    }
  }

  // The leader is told what's still to do.
  claim if succeeds {
    every instruction: Int {
      result.left.has(instruction) == any bundle: Int {
        stretch.has(stretch.origin, bundle)
          and is_listed(db, table, stretch.origin, bundle, instruction)
      }
    }
  }

  _ = access.own_table(db, user, table)
  listed = listed_in(db, table, stretch)
  cleared = all_as_shown(listed, shown)
  prove every key: TickKey {
    (origin, bundle, instruction) = key
    clears(db, table, stretch, shown, key) == shows(cleared, origin, bundle, instruction)
  }

  if cleared.is_empty() {
    fail calls.invalid(
      "None of those bundles is listed for that now. They may have been ticked off or handed on."
    )
  }

  spec first = cleared[0]
  prove clears(db, table, stretch, shown, (first.origin, first.bundle, first.instructions[0]))

  ticking.clear_all(edit db, tx, table, cleared)
  prove every bundle: Int, instruction: Int {
    (stretch.has(stretch.origin, bundle)
        and is_listed(db, table, stretch.origin, bundle, instruction))
      == (shows(listed, stretch.origin, bundle, instruction)
        and not was_shown(shown, bundle, instruction))
  }

  Outcome { ticked_count: cleared.size, left: not_shown(listed, shown) }
}

// Whether the stretch should make this tick.
spec fn clears(db: State, table: Int, stretch: Stretch, shown: OnScreen, key: TickKey) -> Bool {
  (origin, bundle, instruction) = key
  origin == stretch.origin
    and stretch.first_bundle <= bundle <= stretch.last_bundle
    and is_listed(db, table, origin, bundle, instruction)
    and shown.get(bundle) is some(instructions)
    and instructions.has(instruction)
}

spec fn is_rising(listed: [Recheck]) -> Bool {
  every j in 0..listed.size {
    every i in 0..j { listed[i].bundle < listed[j].bundle }
  }
}

fn listed_in(db: State, table: Int, stretch: Stretch) -> List<Recheck> {
  claim is_rising(result)
  claim every origin: Int, bundle: Int, instruction: Int {
    shows(result, origin, bundle, instruction)
      == (stretch.has(origin, bundle) and is_listed(db, table, origin, bundle, instruction))
  }

  rechecks.for_table(db, table).filter(it => stretch.has(it.origin, it.bundle))
}

fn was_shown(shown: OnScreen, bundle: Int, instruction: Int) -> Bool {
  shown.get(bundle) is some(instructions) and instructions.has(instruction)
}

fn all_as_shown(listed: [Recheck], shown: OnScreen) -> List<Recheck> {
  claim if is_rising(listed) { is_rising(result) }
  claim every it in result { not it.instructions.is_empty() }
  claim every origin: Int, bundle: Int, instruction: Int {
    shows(result, origin, bundle, instruction)
      == (shows(listed, origin, bundle, instruction) and was_shown(shown, bundle, instruction))
  }

  listed.filter_map(it => as_shown(it, shown))
}

fn not_shown(listed: [Recheck], shown: OnScreen) -> List<Int> {
  claim every instruction: Int {
    result.has(instruction) == any origin: Int, bundle: Int {
      shows(listed, origin, bundle, instruction) and not was_shown(shown, bundle, instruction)
    }
  }

  missed =
    listed.flat_map(it => it.instructions.filter(number => not was_shown(shown, it.bundle, number)))
  prove every it in listed {
    every number in it.instructions { shows(listed, it.origin, it.bundle, number) }
  }

  prove every number: Int {
    missed.has(number) == any it in listed {
      it.instructions.has(number) and not was_shown(shown, it.bundle, number)
    }
  }

  Set.of(missed).into_list().sorted()
}

// Keeps just the instructions that the bundle was shown with, and returns none if none is left.
fn as_shown(listed: Recheck, shown: OnScreen) -> Recheck? {
  claim if result is some(kept) {
    (kept.origin, kept.bundle) == (listed.origin, listed.bundle)
      and not kept.instructions.is_empty()
  }

  claim every instruction: Int {
    (result is some(kept) and kept.instructions.has(instruction))
      == (listed.instructions.has(instruction) and was_shown(shown, listed.bundle, instruction))
  }

  instructions = listed.instructions.filter(it => was_shown(shown, listed.bundle, it))
  if instructions.is_empty() { none } else { Recheck { ..listed, instructions } }
}
