// Works out which bundles need another look. The list is never saved, but derived each time from
// the instructions and what each table has said, so it can't fall out of step with them.
import ../share/runs { Run }
import ./state { State, comes_before }

// A bundle, with the table where it began and the numbers of the instructions that it missed.
pub data Recheck { origin: Int, bundle: Int, instructions: List<Int> }

// The rule itself, which `for_table` is proved to follow.
pub spec fn is_owed(db: State, origin: Int, bundle: Int, instruction: Int) -> Bool {
  db.tables.row(origin) is some(setup)
    and setup.first_bundle <= bundle <= setup.last_bundle
    and db.instructions.row(instruction) is some(issued)
    and issued.wording.reach is :work_done
    and db.replacements.row(instruction) is none
    and db.acknowledgements.row((origin, db.start_of(origin, bundle), instruction)) is some(heard)
    and bundle <= heard.last_finished
    and db.ticks.row((origin, bundle, instruction)) is none
}

// The bundle is on this table's list for the instruction.
pub spec fn is_listed(db: State, table: Int, origin: Int, bundle: Int, instruction: Int) -> Bool {
  is_owed(db, origin, bundle, instruction) and db.holder_of(origin, bundle) == table
}

pub fn for_table(db: State, table: Int) -> List<Recheck> {
  // No bundle is listed twice.
  claim is_in_order(table, result)

  // Nobody is sent back to a bundle for nothing, or to one that another table holds.
  claim every listed in result {
    not listed.instructions.is_empty() and every instruction in listed.instructions {
      is_listed(db, table, listed.origin, listed.bundle, instruction)
    }
  }

  // No bundle is left out, and nor is any instruction that it missed.
  claim every origin: Int, bundle: Int, instruction: Int {
    if is_listed(db, table, origin, bundle, instruction) {
      shows(result, origin, bundle, instruction)
    }
  }

  var listed = List<Recheck>()
  held = db.runs_at(table)
  for done, run in held {
    invariant every it in listed {
      any earlier in held[..done] { earlier.origin == it.origin and earlier.has(it.bundle) }
    }

    invariant every origin: Int, bundle: Int, instruction: Int {
      if is_owed(db, origin, bundle, instruction)
          and any earlier in held[..done] { earlier.origin == origin and earlier.has(bundle) } {
        shows(listed, origin, bundle, instruction)
      }
    }

    listed.append(for_run(db, run))
  }

  listed
}

fn for_run(db: State, run: Run) -> List<Recheck> {
  proved require db.run(run.origin, run.start) == run
  claim every j in 0..result.size {
    every i in 0..j { result[i].bundle < result[j].bundle }
  }

  claim every listed in result {
    listed.origin == run.origin
      and run.has(listed.bundle)
      and not listed.instructions.is_empty()
      and every instruction in listed.instructions {
        is_owed(db, run.origin, listed.bundle, instruction)
      }
  }

  claim every bundle: Int, instruction: Int {
    if run.has(bundle) and is_owed(db, run.origin, bundle, instruction) {
      shows(result, run.origin, bundle, instruction)
    }
  }

  (origin, heard) = (run.origin, cutoffs(db, run))
  furthest = heard.map(it => it.last_finished).max() else 0
  var listed = List<Recheck>()
  for bundle in run.first_bundle..=min(furthest, run.last_bundle) {
    invariant every earlier: Int, instruction: Int {
      if run.first_bundle <= earlier < bundle and is_owed(db, origin, earlier, instruction) {
        shows(listed, origin, earlier, instruction)
      }
    }

    ticked = ticked_for(db, origin, bundle)
    instructions = missed_by(heard, bundle).filter(it => not ticked.has(it))
    prove every instruction: Int {
      instructions.has(instruction) == is_owed(db, origin, bundle, instruction)
    }

    if not instructions.is_empty() { listed.push(Recheck { origin, bundle, instructions }) }
  }

  listed
}

// One walk is far quicker than a lookup for each instruction.
fn ticked_for(db: State, origin: Int, bundle: Int) -> List<Int> {
  claim every instruction: Int {
    result.has(instruction) == (db.ticks.row((origin, bundle, instruction)) is not none)
  }

  db.ticks.all().under((origin, bundle)).keys().map(((_, _, instruction)) => instruction)
}

spec fn is_in_order(table: Int, listed: [Recheck]) -> Bool {
  every j in 0..listed.size {
    every i in 0..j {
      comes_before(
        table,
        (listed[i].origin, listed[i].bundle),
        (listed[j].origin, listed[j].bundle),
      )
    }
  }
}

pub spec fn shows(listed: [Recheck], origin: Int, bundle: Int, instruction: Int) -> Bool {
  any recheck in listed {
    recheck.origin == origin and recheck.bundle == bundle and recheck.instructions.has(instruction)
  }
}

// How far a run had got when it heard an instruction that applies to work already done.
pub data Cutoff { instruction: Int, last_finished: Int }

pub fn cutoffs(db: State, run: Run) -> List<Cutoff> {
  claim every found in result { cutoff(db, run, found.instruction) == found }
  claim every instruction: Int {
    if cutoff(db, run, instruction) is some(wanted) { result.has(wanted) }
  }

  db.instructions.all().keys().filter_map(instruction => cutoff(db, run, instruction))
}

fn cutoff(db: State, run: Run, instruction: Int) -> Cutoff? {
  if not db.sends_back(instruction) { return none }
  heard = try db.acknowledgements.get((run.origin, run.start, instruction))
  Cutoff { instruction, last_finished: heard.last_finished }
}

fn missed_by(heard: [Cutoff], bundle: Int) -> List<Int> {
  claim every instruction: Int {
    result.has(instruction)
      == any it in heard { it.instruction == instruction and bundle <= it.last_finished }
  }

  heard.filter(it => bundle <= it.last_finished).map(it => it.instruction)
}
