// What follows from the saved rows. The rules, the mutations and the queries all ask these,
// so only the claims here would notice a mistake in one.
part of state

pub fn State.leads(self, user_id: Str, table: Int) -> Bool {
  claim result == (@seats.row(user_id) == some(table))

  @seats.get(user_id) == some(table)
}

pub fn State.is_in_force(self, instruction: Int) -> Bool {
  claim result
    == (@instructions.row(instruction) is not none and @replacements.row(instruction) is none)

  @instructions.has(instruction) and not @replacements.has(instruction)
}

pub fn State.is_unheard(self, table: Int, instruction: Int) -> Bool {
  claim result
    == (@is_in_force(instruction) and @acknowledgements.row((table, instruction)) is none)

  @is_in_force(instruction) and not @acknowledgements.has((table, instruction))
}

pub fn State.unheard_at(self, table: Int) -> List<Int> {
  claim every instruction: Int { result.has(instruction) == @is_unheard(table, instruction) }

  @instructions.all().keys().filter(instruction => @is_unheard(table, instruction))
}

// Gives a table's acknowledgements, with their keys.
pub fn State.reports_of(self, table: Int) -> List<((Int, Int), Acknowledgement)> {
  claim every report in result {
    report.0.0 == table and @acknowledgements.row(report.0) == some(report.1)
  }

  claim every instruction: Int {
    if @acknowledgements.row((table, instruction)) is some(heard) {
      result.has(((table, instruction), heard))
    }
  }

  @acknowledgements.all().under(table).to_list()
}

// Returns the last bundle that a table is known to have finished, or 0.
pub fn State.furthest_bundle(self, table: Int) -> Int {
  claim every instruction: Int {
    if @acknowledgements.row((table, instruction)) is some(heard) { heard.last_finished <= result }
  }

  @acknowledgements.all().under(table).values().map(heard => Int(heard.last_finished)).max() else 0
}

// Whether the bundles that were finished before a table heard this instruction need another look.
pub fn State.sends_back(self, instruction: Int) -> Bool {
  @is_in_force(instruction) and @instructions.get(instruction)?.wording.reach == :work_done
}

pub fn State.has_missed(self, table: Int, bundle: Int, instruction: Int) -> Bool {
  setup = @tables.get(table) else return false
  heard = @acknowledgements.get((table, instruction)) else return false
  @sends_back(instruction) and setup.first_bundle <= bundle <= heard.last_finished
}

pub fn State.needs_look(self, table: Int, bundle: Int, instruction: Int) -> Bool {
  claim result == is_owed(self, table, bundle, instruction)

  @has_missed(table, bundle, instruction) and not @ticks.has((table, bundle, instruction))
}

// Whether the record has gained a line under this table, or under the whole hall if it's none.
fn State.has_new_line(self, before: State, table: Int?) -> Bool {
  claim result == any position in before.journal.size() + 1..=@journal.size() {
    @journal.row(position) is some(line) and line.table == table
  }

  for position in before.journal.size() + 1..=@journal.size() {
    if @journal.get(position) is some(line) and line.table == table { return true }
  }

  false
}

// `State.invariants` proves that the saved rows are always like this.
pub spec fn State.replacements_go_forward(self) -> Bool {
  every replaced: Int {
    if @replacements.row(replaced) is some(newer) {
      replaced < newer
        and @instructions.row(replaced) is not none
        and @instructions.row(newer) is not none
    }
  }
}

// And like this.
pub spec fn State.heard_only_what_was_issued(self) -> Bool {
  every key: (Int, Int) {
    if @acknowledgements.row(key) is not none { @instructions.row(key.1) is not none }
  }
}
