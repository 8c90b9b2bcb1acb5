// What follows from the saved rows. The rules, the mutations and the queries all ask these,
// so only the claims here would notice a mistake in one.
part of state

pub fn State.leads(self, user_id: Str, table: Int) -> Bool {
  claim result == (@seats.row(user_id) == some(table))

  @seats.get(user_id) == some(table)
}

pub fn State.is_in_force(self, instruction: Int) -> Bool {
  claim result
    == (@instructions.row(instruction) is not none and @replacements.row(instruction) is none)

  @instructions.has(instruction) and not @replacements.has(instruction)
}

pub fn State.awaits(self, origin: Int, start: Int, instruction: Int) -> Bool {
  claim result
    == (@is_in_force(instruction) and @acknowledgements.row((origin, start, instruction)) is none)

  @is_in_force(instruction) and not @acknowledgements.has((origin, start, instruction))
}

// Whether any run that this table holds awaits the instruction.
pub spec fn State.is_unheard(self, table: Int, instruction: Int) -> Bool {
  any origin: Int, start: Int {
    @holds_run(table, origin, start) and @awaits(origin, start, instruction)
  }
}

pub fn State.unheard_at(self, table: Int) -> List<Int> {
  claim every instruction: Int { result.has(instruction) == @is_unheard(table, instruction) }

  held = @runs_at(table)
  @instructions.all().keys().filter(it => held.any(run => @awaits(run.origin, run.start, it)))
}

// Whether the table itself has acknowledged the instruction, for any run that it held at the time.
pub fn State.has_acknowledged(self, table: Int, instruction: Int) -> Bool {
  claim result == any origin: Int, start: Int {
    @acknowledgements.row((origin, start, instruction)) is some(heard)
      and (heard.at_table else origin) == table
  }

  not @acknowledgements.all_with_key(it => it.made_at, (table, instruction)).keys().is_empty()
}

// The acknowledgement that a new part of this run starts with, if any.
pub fn State.inherited(self, origin: Int, start: Int, instruction: Int) -> Acknowledgement? {
  spec whole = @acknowledgements.row((origin, start, instruction))
  claim (result is not none) == (whole is not none and @instructions.row(instruction) is not none)
  claim if result is some(part) { part.last_finished == 0 and part.stamp == whole?.stamp }

  if not @instructions.has(instruction) { return none }
  Acknowledgement { ..try @acknowledgements.get((origin, start, instruction)), last_finished: 0 }
}

// Gives a run's acknowledgements, with their keys.
pub fn State.reports_of(
  self,
  origin: Int,
  start: Int,
) -> List<(AcknowledgementKey, Acknowledgement)> {
  claim every (key, heard) in result {
    (_, _, instruction) = key
    key == (origin, start, instruction) and @acknowledgements.row(key) == some(heard)
  }

  claim every instruction: Int {
    if @acknowledgements.row((origin, start, instruction)) is some(heard) {
      result.has(((origin, start, instruction), heard))
    }
  }

  @acknowledgements.all().under((origin, start)).to_list()
}

// Returns the last bundle of a run that's known to be finished, or 0.
pub fn State.furthest_in(self, origin: Int, start: Int) -> Int {
  claim result >= 0 and every instruction: Int {
    if @acknowledgements.row((origin, start, instruction)) is some(heard) {
      heard.last_finished <= result
    }
  }

  claim result == 0 or any instruction: Int {
    @acknowledgements.row((origin, start, instruction))?.last_finished == result
  }

  @reports_of(origin, start).map(((_, heard)) => Int(heard.last_finished)).max() else 0
}

// The same, of all the bundles that began at a table.
pub fn State.furthest_bundle(self, origin: Int) -> Int {
  claim every start: Int, instruction: Int {
    if @acknowledgements.row((origin, start, instruction)) is some(heard) {
      heard.last_finished <= result
    }
  }

  @acknowledgements.all().under(origin).values().map(heard => Int(heard.last_finished)).max() else 0
}

// Whether the bundles that were finished before a table heard this instruction need another look.
pub fn State.sends_back(self, instruction: Int) -> Bool {
  @is_in_force(instruction) and @instructions.get(instruction)?.wording.reach == :work_done
}

pub spec fn State.has_missed(self, origin: Int, bundle: Int, instruction: Int) -> Bool {
  @sends_back(instruction)
    and @tables.row(origin) is some(setup)
    and setup.first_bundle <= bundle <= setup.last_bundle
    and @acknowledgements.row((origin, @start_of(origin, bundle), instruction)) is some(heard)
    and bundle <= heard.last_finished
}

pub fn State.did_miss(self, origin: Int, bundle: Int, instruction: Int) -> Bool {
  claim result == @has_missed(origin, bundle, instruction)

  setup = @tables.get(origin) else return false
  heard =
    @acknowledgements.get((origin, @find_start(origin, bundle), instruction)) else return false
  @sends_back(instruction)
    and setup.first_bundle <= bundle <= setup.last_bundle
    and bundle <= heard.last_finished
}

pub fn State.needs_look(self, origin: Int, bundle: Int, instruction: Int) -> Bool {
  claim result == is_owed(self, origin, bundle, instruction)

  @did_miss(origin, bundle, instruction) and not @ticks.has((origin, bundle, instruction))
}

// Whether the record has gained a line under this table, or under the whole hall if it's none.
fn State.has_new_line(self, before: State, table: Int?) -> Bool {
  claim result == any position in before.journal.size() + 1..=@journal.size() {
    @journal.row(position) is some(line) and line.table == table
  }

  for position in before.journal.size() + 1..=@journal.size() {
    if @journal.get(position) is some(line) and line.table == table { return true }
  }

  false
}

// `State.invariants` proves that the saved rows are always like this.
pub spec fn State.replacements_go_forward(self) -> Bool {
  every replaced: Int {
    if @replacements.row(replaced) is some(newer) {
      replaced < newer
        and @instructions.row(replaced) is not none
        and @instructions.row(newer) is not none
    }
  }
}

// And like this.
pub spec fn State.heard_only_what_was_issued(self) -> Bool {
  every key: AcknowledgementKey {
    (_, _, instruction) = key
    if @acknowledgements.row(key) is not none { @instructions.row(instruction) is not none }
  }
}
