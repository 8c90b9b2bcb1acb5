// Works out which bundles need another look. The list is never saved, but derived each time from
// the instructions and what each table has said, so it can't fall out of step with them.
import ./state { State }

// A bundle, with the numbers of the instructions that it missed.
pub data Recheck { key bundle: Int, instructions: List<Int> }

// The rule itself, which `for_table` is proved to follow.
pub spec fn is_owed(db: State, origin: Int, bundle: Int, instruction: Int) -> Bool {
  db.tables.row(origin) is some(setup)
    and setup.first_bundle <= bundle <= setup.last_bundle
    and db.instructions.row(instruction) is some(issued)
    and issued.wording.reach is :work_done
    and db.replacements.row(instruction) is none
    and db.acknowledgements.row((origin, db.start_of(origin, bundle), instruction)) is some(heard)
    and bundle <= heard.last_finished
    and db.ticks.row((origin, bundle, instruction)) is none
}

pub fn for_table(db: State, table: Int) -> List<Recheck> {
  // No bundle is listed twice.
  claim every j in 0..result.size {
    every i in 0..j { result[i].bundle < result[j].bundle }
  }

  // Nobody is sent back to a bundle for nothing.
  claim every listed in result {
    not listed.instructions.is_empty() and every instruction in listed.instructions {
      is_owed(db, table, listed.bundle, instruction)
    }
  }

  // No bundle is left out, and nor is any instruction that it missed.
  claim every bundle: Int, instruction: Int {
    if is_owed(db, table, bundle, instruction) { shows(result, bundle, instruction) }
  }

  setup = db.tables.get(table) else return []
  heard = cutoffs(db, table)
  furthest = heard.map(it => it.last_finished).max() else 0
  var listed = List<Recheck>()
  for bundle in setup.first_bundle..=furthest {
    invariant every earlier: Int, instruction: Int {
      if earlier < bundle and is_owed(db, table, earlier, instruction) {
        shows(listed, earlier, instruction)
      }
    }

    instructions = missed_by(heard, bundle).filter(it => not db.ticks.has((table, bundle, it)))
    prove every instruction: Int {
      instructions.has(instruction) == is_owed(db, table, bundle, instruction)
    }

    if not instructions.is_empty() { listed.push(Recheck { bundle, instructions }) }
  }

  listed
}

spec fn shows(listed: [Recheck], bundle: Int, instruction: Int) -> Bool {
  any recheck in listed {
    recheck.bundle == bundle and recheck.instructions.has(instruction)
  }
}

// How far a table had got when it heard an instruction that applies to work already done.
data Cutoff { instruction: Int, last_finished: Int }

fn cutoffs(db: State, table: Int) -> List<Cutoff> {
  claim every found in result { cutoff(db, table, found.instruction) == found }
  claim every instruction: Int {
    if cutoff(db, table, instruction) is some(wanted) { result.has(wanted) }
  }

  db.instructions.all().keys().filter_map(instruction => cutoff(db, table, instruction))
}

fn cutoff(db: State, table: Int, instruction: Int) -> Cutoff? {
  if not db.sends_back(instruction) { return none }
  heard = try db.acknowledgements.get((table, 0, instruction))
  Cutoff { instruction, last_finished: heard.last_finished }
}

fn missed_by(heard: [Cutoff], bundle: Int) -> List<Int> {
  claim every instruction: Int {
    result.has(instruction)
      == any it in heard { it.instruction == instruction and bundle <= it.last_finished }
  }

  heard.filter(it => bundle <= it.last_finished).map(it => it.instruction)
}
