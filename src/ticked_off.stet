// Works out a table's list of ticked-off bundles. A tick *counts* while it's what keeps a bundle
// off the list of those that need another look, and this leaves out any other.
import ../share/runs { Run }
import ./account
import ./rechecks
import ./rows { Stamp }
import ./state { State }

// One time that a bundle was ticked off, with the instructions that this cleared.
pub data TickedOff { origin: Int, bundle: Int, instructions: List<Int>, by: Text, at: Moment }

// A row of `State.ticks`, together with its key.
data SavedTick { origin: Int, bundle: Int, instruction: Int, stamp: Stamp }

// Groups the ticks that were made together, and gives the newest first.
pub fn for_table(db: State, table: Int) -> List<TickedOff> {
  claim every shown in result { shown.is_true_of(db, table) }
  claim every origin: Int, bundle: Int, instruction: Int {
    if counts(db, origin, bundle, instruction) and db.holder_of(origin, bundle) == table {
      any shown in result { shown.covers(origin, bundle, instruction) }
    }
  }

  var groups = Map<(Int, Int, Stamp), TickedOff>()
  ticks = counting_at_table(db, table)
  for done, SavedTick { origin, bundle, instruction, stamp } in ticks {
    invariant every earlier in ticks[..done] {
      groups.get((earlier.origin, earlier.bundle, earlier.stamp)) is some(group)
        and group.instructions.has(earlier.instruction)
    }

    invariant every key, group in groups {
      (its_origin, its_bundle, made) = key
      group.is_true_of(db, table)
        and (group.origin, group.bundle) == (its_origin, its_bundle)
        and (group.by, group.at) == (account.name_of(db, made.by), made.at)
    }

    if edit groups.get((origin, bundle, stamp)) is some(group) {
      group.instructions.push(instruction)
    } else {
      (by, at) = (account.name_of(db, stamp.by), stamp.at)
      groups[(origin, bundle, stamp)] = TickedOff {
        origin,
        bundle,
        instructions: [instruction],
        by,
        at,
      }
    }
  }

  prove every origin: Int, bundle: Int, instruction: Int {
    if counts(db, origin, bundle, instruction)
        and db.holder_of(origin, bundle) == table
        and db.ticks.row((origin, bundle, instruction)) is some(tick) {
      groups.get((origin, bundle, tick.stamp)) is some(group)
        and group.covers(origin, bundle, instruction)
    }
  }

  groups.values().sorted_by(group => group.at).reversed()
}

// This person made each of these ticks at this time, and each counts at this table.
spec fn TickedOff.is_true_of(self, db: State, table: Int) -> Bool {
  db.holder_of(@origin, @bundle) == table
    and not @instructions.is_empty()
    and every instruction in @instructions {
      db.has_missed(@origin, @bundle, instruction)
        and db.ticks.row((@origin, @bundle, instruction)) is some(tick)
        and @by == account.name_of(db, tick.stamp.by)
        and @at == tick.stamp.at
    }
}

spec fn TickedOff.covers(self, origin: Int, bundle: Int, instruction: Int) -> Bool {
  @origin == origin and @bundle == bundle and @instructions.has(instruction)
}

spec fn counts(db: State, origin: Int, bundle: Int, instruction: Int) -> Bool {
  db.ticks.row((origin, bundle, instruction)) is not none
    and db.has_missed(origin, bundle, instruction)
}

spec fn SavedTick.is_saved(self, db: State) -> Bool {
  db.ticks.row((@origin, @bundle, @instruction)) is some(tick) and tick.stamp == @stamp
}

// If the bundle has a tick for this instruction, it's among these.
spec fn includes(all: [SavedTick], db: State, origin: Int, bundle: Int, instruction: Int) -> Bool {
  if db.ticks.row((origin, bundle, instruction)) is some(tick) {
    all.has(SavedTick { origin, bundle, instruction, stamp: tick.stamp })
  }
}

fn counting_at_table(db: State, table: Int) -> List<SavedTick> {
  claim every tick in result {
    tick.is_saved(db)
      and db.has_missed(tick.origin, tick.bundle, tick.instruction)
      and db.holder_of(tick.origin, tick.bundle) == table
  }

  claim every origin: Int, bundle: Int, instruction: Int {
    if db.has_missed(origin, bundle, instruction) and db.holder_of(origin, bundle) == table {
      includes(result, db, origin, bundle, instruction)
    }
  }

  var found = List<SavedTick>()
  held = db.runs_at(table)
  for done, run in held {
    invariant every origin: Int, bundle: Int, instruction: Int {
      if db.has_missed(origin, bundle, instruction)
          and any earlier in held[..done] { earlier.origin == origin and earlier.has(bundle) } {
        includes(found, db, origin, bundle, instruction)
      }
    }

    found.append(counting_in_run(db, run))
  }

  found
}

// What a run has heard is looked up once, since one stretch can leave it thousands of ticks.
fn counting_in_run(db: State, run: Run) -> List<SavedTick> {
  proved require db.run(run.origin, run.start) == run
  claim every tick in result {
    tick.is_saved(db)
      and db.has_missed(tick.origin, tick.bundle, tick.instruction)
      and tick.origin == run.origin
      and run.has(tick.bundle)
  }

  claim every bundle: Int, instruction: Int {
    if run.has(bundle) and db.has_missed(run.origin, bundle, instruction) {
      includes(result, db, run.origin, bundle, instruction)
    }
  }

  heard = Map.of(rechecks.cutoffs(db, run), it => (it.instruction, it.last_finished))
  prove every bundle: Int, instruction: Int {
    if run.has(bundle) {
      db.has_missed(run.origin, bundle, instruction)
        == (heard.get(instruction) is some(last) and bundle <= last)
    }
  }

  var found = List<SavedTick>()
  for bundle in run.first_bundle..=run.last_bundle {
    invariant every earlier: Int, instruction: Int {
      if run.first_bundle <= earlier < bundle and db.has_missed(run.origin, earlier, instruction) {
        includes(found, db, run.origin, earlier, instruction)
      }
    }

    found.append(counting_on_bundle(db, run.origin, bundle, heard))
  }

  found
}

// `heard` has the run's last finished bundle, by each instruction that sends bundles back.
fn counting_on_bundle(
  db: State,
  origin: Int,
  bundle: Int,
  heard: Map<Int, Int>,
) -> List<SavedTick> {
  claim every tick in result {
    tick.is_saved(db)
      and (tick.origin, tick.bundle) == (origin, bundle)
      and heard.get(tick.instruction) is some(last)
      and bundle <= last
  }

  claim every instruction: Int {
    if heard.get(instruction) is some(last) and bundle <= last {
      includes(result, db, origin, bundle, instruction)
    }
  }

  db.ticks.all().under((origin, bundle)).to_list().filter_map((((_, _, instruction), tick)) => {
    if bundle > try heard.get(instruction) { return none }
    SavedTick { origin, bundle, instruction, stamp: tick.stamp }
  })
}
