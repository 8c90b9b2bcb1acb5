// How a leader ticks a bundle off, and puts it back if that was a slip.
import calls { Seen }
import server/backend { Tx, User }
import ../share/phrases { bundle_name, capitalized }
import ./access
import ./account
import ./journal
import ./rechecks { Recheck, is_listed, is_owed }
import ./rows { Stamp, Tick }
import ./state { State, TickKey, Ticks }

// `seen` is the bundle as the leader's screen listed it. A screen that's behind isn't refused,
// since the look was real, but it only counts for the instructions that were on it. Returns those
// that the bundle is still listed for.
export mutation tick_off(
  user: User,
  edit db: State,
  edit tx: Tx,
  table: Int,
  seen: Seen<Recheck>,
) -> List<Int> {
  // A tick clears what was shown, and changes nothing else on any table's list.
  claim if succeeds {
    every origin: Int, bundle: Int, instruction: Int {
      is_owed(db, origin, bundle, instruction)
        == (is_owed(old db, origin, bundle, instruction)
          and not (origin == seen.value.origin
            and bundle == seen.value.bundle
            and seen.value.instructions.has(instruction)))
    }
  }

  // A leader of the bundle's holder is never refused while anything that was shown is still listed.
  spec is_still_listed = any instruction in seen.value.instructions {
    is_listed(old db, table, seen.value.origin, seen.value.bundle, instruction)
  }

  claim succeeds
    == ((old db).leads(user.id, table)
      and (old db).tables.row(table) is not none
      and is_still_listed)
  claim if succeeds {
    changes_only_ticks(old db, db, seen.value.origin, seen.value.bundle, seen.value.instructions)
  }

  claim if succeeds {
    every instruction: Int {
      result.has(instruction) == is_owed(db, seen.value.origin, seen.value.bundle, instruction)
    }
  }

  shown = seen.value
  access.check_own_bundle(db, user, table, shown.origin, shown.bundle)
  owed = db.instructions.all().keys().filter(it => db.needs_look(shown.origin, shown.bundle, it))
  cleared = owed.filter(it => shown.instructions.has(it))
  if cleared.is_empty() { fail calls.invalid(why_not_listed(db, table, shown)) }

  clear(edit db, tx, table, Recheck { ..shown, instructions: cleared })
  owed.filter(it => not cleared.has(it))
}

// Saves a bundle's ticks for these instructions, and its line in the record.
fn clear(edit db: State, tx: Tx, table: Int, cleared: Recheck) {
  Recheck { origin, bundle, instructions } = cleared
  tick = Tick { stamp: Stamp { by: tx.user_id, at: tx.now } }
  set_ticks(edit db.ticks, origin, bundle, instructions, tick)
  journal.write(edit db, tx, table, "Ticked off {described(table, origin, bundle, instructions)}")
}

pub fn clear_all(edit db: State, tx: Tx, table: Int, cleared: [Recheck]) {
  claim are_cleared(old db, db, tx, table, cleared)

  spec before = db
  for done, recheck in cleared {
    invariant are_cleared(before, db, tx, table, cleared[..done])

    clear(edit db, tx, table, recheck)
  }
}

// These bundles have gained their ticks and a line each, in this order, and nothing else has
// changed.
pub spec fn are_cleared(
  before: State,
  after: State,
  tx: Tx,
  table: Int,
  cleared: [Recheck],
) -> Bool {
  State { ticks, journal, .. } = after
  (stamp, size) = (Stamp { by: tx.user_id, at: tx.now }, before.journal.size())
  has_ticks = every key: TickKey {
    ticks.row(key)
      == if any it in cleared { is_among(key, it.origin, it.bundle, it.instructions) } {
        some(Tick { stamp })
      } else {
        before.ticks.row(key)
      }
  }

  has_lines = journal.size() == size + cleared.size and every position: Int {
    if size < position <= journal.size() {
      it = cleared[position - size - 1]
      before.journal.row(position) is none
        and journal.row(position) is some(line)
        and line.table == table
        and line.stamp == stamp
        and line.what == "Ticked off {described(table, it.origin, it.bundle, it.instructions)}"
    } else {
      journal.row(position) == before.journal.row(position)
    }
  }

  identical(after, State { ..before, ticks, journal }) and has_ticks and has_lines
}

// Gives a bundle this tick for each of these instructions, or takes their ticks away if it's none.
fn set_ticks(edit ticks: Ticks, origin: Int, bundle: Int, instructions: [Int], tick: Tick?) {
  claim every key: TickKey {
    ticks.row(key)
      == if is_among(key, origin, bundle, instructions) { tick } else { (old ticks).row(key) }
  }

  for done, instruction in instructions {
    invariant every key: TickKey {
      ticks.row(key)
        == if is_among(key, origin, bundle, instructions[..done]) {
          tick
        } else {
          (old ticks).row(key)
        }
    }

    match tick {
      some(given) => ticks.put((origin, bundle, instruction), given)
      none => ticks.remove((origin, bundle, instruction))
    }
  }
}

// No row has changed but this bundle's ticks for these instructions, outside the record.
spec fn changes_only_ticks(
  before: State,
  after: State,
  origin: Int,
  bundle: Int,
  instructions: [Int],
) -> Bool {
  State { ticks, journal, .. } = after
  identical(after, State { ..before, ticks, journal }) and every key: TickKey {
    is_among(key, origin, bundle, instructions) or ticks.row(key) == before.ticks.row(key)
  }
}

spec fn is_among(key: TickKey, origin: Int, bundle: Int, instructions: [Int]) -> Bool {
  (_, _, instruction) = key
  key == (origin, bundle, instruction) and instructions.has(instruction)
}

fn why_not_listed(db: State, table: Int, shown: Recheck) -> Text {
  name = bundle_name(table, shown.origin, shown.bundle)
  for instruction in shown.instructions {
    tick = db.ticks.get((shown.origin, shown.bundle, instruction)) else continue
    return "{account.name_of(db, tick.stamp.by)} has already ticked off {name}."
  }

  "{capitalized(name)} isn't listed for that any more."
}

// This only ever adds to the list, so it's safe from a screen that's behind.
export mutation put_back(
  user: User,
  edit db: State,
  edit tx: Tx,
  table: Int,
  origin: Int,
  bundle: Int,
  instructions: List<Int>,
) {
  spec has_tick = any instruction in instructions { is_ticked(old db, origin, bundle, instruction) }
  claim succeeds
    == ((old db).leads(user.id, table)
      and (old db).tables.row(table) is not none
      and (old db).holder_of(origin, bundle) == table
      and has_tick)

  // The bundle is listed again for each of these that it missed, and no list changes otherwise.
  claim if succeeds {
    every key: TickKey {
      (its_origin, its_bundle, instruction) = key
      is_owed(db, its_origin, its_bundle, instruction)
        == (is_owed(old db, its_origin, its_bundle, instruction)
          or (is_among(key, origin, bundle, instructions)
            and (old db).has_missed(origin, bundle, instruction)))
    }
  }

  claim if succeeds { changes_only_ticks(old db, db, origin, bundle, instructions) }

  access.check_own_bundle(db, user, table, origin, bundle)
  ticked = db.instructions.all().keys().filter(it => db.ticks.has((origin, bundle, it)))
  undone = ticked.filter(it => instructions.has(it))
  prove every instruction: Int {
    undone.has(instruction)
      == (instructions.has(instruction) and is_ticked(db, origin, bundle, instruction))
  }

  if undone.is_empty() {
    name = bundle_name(table, origin, bundle)
    fail calls.invalid("{capitalized(name)} has already been put back.")
  }

  set_ticks(edit db.ticks, origin, bundle, undone, none)
  journal.write(edit db, tx, table, "Put back {described(table, origin, bundle, undone)}")
}

spec fn is_ticked(db: State, origin: Int, bundle: Int, instruction: Int) -> Bool {
  db.instructions.row(instruction) is not none
    and db.ticks.row((origin, bundle, instruction)) is not none
}

fn described(table: Int, origin: Int, bundle: Int, instructions: [Int]) -> Text {
  "{bundle_name(table, origin, bundle)} for {phrases.numbered("instruction", instructions)}"
}
