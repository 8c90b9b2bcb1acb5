// How a leader ticks a bundle off, and puts it back if that was a slip.
import calls { Seen }
import server/backend { Tx, User }
import ../share/phrases
import ./access
import ./account
import ./journal
import ./rechecks { Recheck, is_owed }
import ./rows { Stamp, Tick }
import ./state { State, Ticks }

// `seen` is the bundle as the leader's screen listed it. A screen that's behind isn't refused,
// since the look was real, but it only counts for the instructions that were on it. Returns those
// that the bundle is still listed for.
export mutation tick_off(
  user: User,
  edit db: State,
  edit tx: Tx,
  table: Int,
  seen: Seen<Recheck>,
) -> List<Int> {
  // A tick clears what was shown, and changes nothing else on any table's list.
  claim if succeeds {
    every at: Int, bundle: Int, instruction: Int {
      is_owed(db, at, bundle, instruction)
        == (is_owed(old db, at, bundle, instruction)
          and not (at == table
            and bundle == seen.value.bundle
            and seen.value.instructions.has(instruction)))
    }
  }

  // A table's leader is never refused while anything that was shown is still listed.
  spec is_listed = any instruction in seen.value.instructions {
    is_owed(old db, table, seen.value.bundle, instruction)
  }

  claim succeeds == ((old db).leads(user.id, table) and is_listed)
  claim if succeeds {
    changes_only_ticks(old db, db, table, seen.value.bundle, seen.value.instructions)
  }

  claim if succeeds {
    every instruction: Int {
      result.has(instruction) == is_owed(db, table, seen.value.bundle, instruction)
    }
  }

  _ = access.own_table(db, user, table)
  shown = seen.value
  owed = db.instructions.all().keys().filter(it => db.needs_look(table, shown.bundle, it))
  cleared = owed.filter(it => shown.instructions.has(it))
  if cleared.is_empty() { fail calls.invalid(why_not_listed(db, table, shown)) }

  tick = Tick { stamp: Stamp { by: tx.user_id, at: tx.now } }
  set_ticks(edit db.ticks, table, shown.bundle, cleared, tick)
  journal.write(edit db, tx, table, "Ticked off {described(shown.bundle, cleared)}")

  owed.filter(it => not cleared.has(it))
}

// Gives a bundle this tick for each of these instructions, or takes their ticks away if it's none.
fn set_ticks(edit ticks: Ticks, table: Int, bundle: Int, instructions: [Int], tick: Tick?) {
  claim every key: (Int, Int, Int) {
    ticks.row(key)
      == if is_among(key, table, bundle, instructions) { tick } else { (old ticks).row(key) }
  }

  for done, instruction in instructions {
    invariant every key: (Int, Int, Int) {
      ticks.row(key)
        == if is_among(key, table, bundle, instructions[..done]) {
          tick
        } else {
          (old ticks).row(key)
        }
    }

    match tick {
      some(given) => ticks.put((table, bundle, instruction), given)
      none => ticks.remove((table, bundle, instruction))
    }
  }
}

// No row has changed but this bundle's ticks for these instructions, outside the record.
spec fn changes_only_ticks(
  before: State,
  after: State,
  table: Int,
  bundle: Int,
  instructions: [Int],
) -> Bool {
  State { ticks, journal, .. } = after
  identical(after, State { ..before, ticks, journal }) and every key: (Int, Int, Int) {
    is_among(key, table, bundle, instructions) or ticks.row(key) == before.ticks.row(key)
  }
}

spec fn is_among(key: (Int, Int, Int), table: Int, bundle: Int, instructions: [Int]) -> Bool {
  key.0 == table and key.1 == bundle and instructions.has(key.2)
}

fn why_not_listed(db: State, table: Int, shown: Recheck) -> Text {
  for instruction in shown.instructions {
    tick = db.ticks.get((table, shown.bundle, instruction)) else continue
    return "{account.name_of(db, tick.stamp.by)} has already ticked off bundle {shown.bundle}."
  }

  "Bundle {shown.bundle} isn't listed for that any more."
}

// This only ever adds to the list, so it's safe from a screen that's behind.
export mutation put_back(
  user: User,
  edit db: State,
  edit tx: Tx,
  table: Int,
  bundle: Int,
  instructions: List<Int>,
) {
  spec has_tick = any instruction in instructions { is_ticked(old db, table, bundle, instruction) }
  claim succeeds
    == ((old db).leads(user.id, table) and (old db).tables.row(table) is not none and has_tick)

  // The bundle is listed again for each of these that it missed, and no list changes otherwise.
  claim if succeeds {
    every key: (Int, Int, Int) {
      is_owed(db, key.0, key.1, key.2)
        == (is_owed(old db, key.0, key.1, key.2)
          or (is_among(key, table, bundle, instructions)
            and (old db).has_missed(table, bundle, key.2)))
    }
  }

  claim if succeeds { changes_only_ticks(old db, db, table, bundle, instructions) }

  _ = access.own_table(db, user, table)
  ticked = db.instructions.all().keys().filter(it => db.ticks.has((table, bundle, it)))
  undone = ticked.filter(it => instructions.has(it))
  prove every instruction: Int {
    undone.has(instruction)
      == (instructions.has(instruction) and is_ticked(db, table, bundle, instruction))
  }

  if undone.is_empty() {
    fail calls.invalid("Bundle {bundle} has already been put back.")
  }

  set_ticks(edit db.ticks, table, bundle, undone, none)
  journal.write(edit db, tx, table, "Put back {described(bundle, undone)}")
}

spec fn is_ticked(db: State, table: Int, bundle: Int, instruction: Int) -> Bool {
  db.instructions.row(instruction) is not none
    and db.ticks.row((table, bundle, instruction)) is not none
}

fn described(bundle: Int, instructions: [Int]) -> Text {
  "bundle {bundle} for {phrases.numbered("instruction", instructions)}"
}

// One time that a bundle was ticked off, with the instructions that this cleared.
pub data Look { bundle: Int, instructions: List<Int>, by: Text, at: Moment }

// This person made each of these ticks at this time, and each keeps the bundle off the list.
spec fn Look.is_true_of(self, db: State, table: Int) -> Bool {
  not @instructions.is_empty() and every instruction in @instructions {
    db.has_missed(table, @bundle, instruction)
      and db.ticks.row((table, @bundle, instruction)) is some(tick)
      and @by == account.name_of(db, tick.stamp.by)
      and @at == tick.stamp.at
  }
}

// Gives the newest look first. It leaves out any tick that no longer keeps a bundle off the list.
pub fn looks(db: State, table: Int) -> List<Look> {
  claim every look in result { look.is_true_of(db, table) }
  claim every bundle: Int, instruction: Int {
    if db.has_missed(table, bundle, instruction) and is_ticked(db, table, bundle, instruction) {
      any look in result { look.bundle == bundle and look.instructions.has(instruction) }
    }
  }

  var found = Map<(Int, Stamp), Look>()
  ticks = db.ticks.all().under(table).to_list()
  for done, ((_, bundle, instruction), tick) in ticks {
    invariant every earlier in ticks[..done] {
      if db.has_missed(table, earlier.0.1, earlier.0.2) {
        found.get((earlier.0.1, earlier.1.stamp)) is some(look)
          and look.instructions.has(earlier.0.2)
      }
    }

    invariant every key, look in found {
      look.is_true_of(db, table)
        and (look.bundle, look.by, look.at) == (key.0, account.name_of(db, key.1.by), key.1.at)
    }

    if not db.has_missed(table, bundle, instruction) { continue }
    Stamp { by, at } = tick.stamp
    look = Look { bundle, instructions: [], by: account.name_of(db, by), at }
    found.get_or_insert((bundle, tick.stamp), look).instructions.push(instruction)
  }

  prove every bundle: Int, instruction: Int {
    if db.ticks.row((table, bundle, instruction)) is some(tick) {
      ticks.has(((table, bundle, instruction), tick))
    }
  }

  prove every bundle: Int, instruction: Int {
    if db.has_missed(table, bundle, instruction)
        and db.ticks.row((table, bundle, instruction)) is some(tick) {
      found.get((bundle, tick.stamp)) is some(look)
        and look.bundle == bundle
        and look.instructions.has(instruction)
    }
  }

  newest_first = found.values().sorted_by(look => look.at).reversed()
  prove every _, look in found { newest_first.has(look) }
  newest_first
}
