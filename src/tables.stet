// How a supervisor sets up the hall's tables, and gives them leaders.
import calls { Edit, Seen }
import fields
import server/backend { Staff, Tx }
import ../share/limits { max_bundles }
import ../share/phrases { numbered }
import ../share/runs { Run }
import ./account
import ./journal
import ./rechecks { is_owed }
import ./rows { Area, BundleNumber, CountingTable, TableNumber }
import ./state { State }

// What a supervisor types about a table, before its numbers are compared with each other.
pub data Details { area: Area, first_bundle: BundleNumber, last_bundle: BundleNumber }

// `details` has the bundles that began there, and `runs` those that it holds now. `unheard` has the
// instructions that it has yet to acknowledge.
pub data ListedTable {
  key number: Int,
  details: Details,
  is_handed_on: Bool,
  runs: List<Run>,
  leaders: List<Text>,
  unheard: List<Int>,
}

pub ListedTable is fields.Fields

pub fn Details.new(saved: CountingTable) -> Details {
  Details { area: saved.area, first_bundle: saved.first_bundle, last_bundle: saved.last_bundle }
}

fn Details.checked(self) -> CountingTable {
  if @last_bundle < @first_bundle {
    fail calls.invalid("The last bundle can't come before the first.", field: "last_bundle")
  }

  if @last_bundle >= @first_bundle + max_bundles {
    limit = max_bundles.with_commas()
    fail calls.invalid("A table can have up to {limit} bundles.", field: "last_bundle")
  }

  CountingTable { area: @area, first_bundle: @first_bundle, last_bundle: @last_bundle }
}

pub fn leader_names(db: State, table: Int) -> List<Text> {
  db.seats.all_with_key(it => it.table, table).keys().map(id => account.name_of(db, id)).sorted()
}

fn ListedTable.new(db: State, number: Int, saved: CountingTable) -> ListedTable {
  ListedTable {
    number,
    details: Details(saved),
    is_handed_on: db.is_handed_on(number),
    runs: db.runs_at(number),
    leaders: leader_names(db, number),
    unheard: db.unheard_at(number),
  }
}

export query list(_: Staff, db: State) -> List<ListedTable> {
  db.tables.all().map(row => ListedTable(db, row.key(), row.value()))
}

export mutation add(_: Staff, edit db: State, edit tx: Tx, number: TableNumber, details: Details) {
  if db.tables.has(number) {
    fail calls.invalid("There's already a table {number}.", field: "number")
  }

  added = details.checked()
  db.tables.insert(number, added)
  journal.write(edit db, tx, number, "Added the table, with {described(added)}")
}

export mutation update(
  _: Staff,
  edit db: State,
  edit tx: Tx,
  number: Int,
  change: Edit<Details>,
) -> Details {
  // A list loses nothing, and only gains bundles that were added before this table's first.
  claim if succeeds {
    every origin: Int, bundle: Int, instruction: Int {
      is_owed(db, origin, bundle, instruction)
        == (is_owed(old db, origin, bundle, instruction)
          or (origin == number
            and result.first_bundle <= bundle
            and is_owed_once_added(old db, origin, bundle, instruction)))
    }
  }

  // Ticks and acknowledgements stay, and so do the runs, so added bundles join the lowest.
  claim if succeeds {
    identical(db, State { ..old db, tables: db.tables, journal: db.journal })
  }

  saved = db.tables.get(number) else fail calls.not_found("There's no table {number}.")
  edited = change.over(Details(saved)).checked()
  if db.is_handed_on(number) { check_only_lowers(saved, edited) }
  furthest = db.furthest_bundle(number)
  if furthest != 0 and edited.first_bundle > saved.first_bundle {
    fail calls.invalid(
      "This table has started, so its first bundle can't be raised.",
      field: "first_bundle",
    )
  }

  if edited.last_bundle < furthest {
    fail calls.invalid("This table has already finished bundle {furthest}.", field: "last_bundle")
  }

  if edited != saved {
    db.tables.put(number, edited)
    what = "Gave the table {described(edited)}, in place of {described(saved)}"
    journal.write(edit db, tx, number, what)
  }

  Details(edited)
}

fn check_only_lowers(saved: CountingTable, edited: CountingTable) {
  reason = "This table has handed bundles on"
  if edited.first_bundle > saved.first_bundle {
    fail calls.invalid("{reason}, so its first bundle can't be raised.", field: "first_bundle")
  }

  if edited.last_bundle != saved.last_bundle {
    fail calls.invalid(
      "{reason}, so its last has to stay {saved.last_bundle}.",
      field: "last_bundle",
    )
  }
}

// Says how many more bundles these details would list, if they lower the first bundle of a table
// that has started or handed its bundles on. That can't be undone, so the page asks first.
export query listed_by_lowering(_: Staff, db: State, number: Int, details: Details) -> Int? {
  claim if succeeds and db.tables.row(number) is some(setup) {
    (result is not none)
      == ((db.furthest_bundle(number) != 0 or db.is_handed_on(number))
        and details.first_bundle < setup.first_bundle)
  }

  claim if succeeds and result is some(count) and db.tables.row(number) is some(setup) {
    count == range_list(details.first_bundle, setup.first_bundle).count(bundle => {
      any instruction: Int { is_owed_once_added(db, number, bundle, instruction) }
    })
  }

  saved = db.tables.get(number) else fail calls.not_found("There's no table {number}.")
  edited = details.checked()
  if db.is_handed_on(number) { check_only_lowers(saved, edited) }
  is_final = db.furthest_bundle(number) != 0 or db.is_handed_on(number)
  if not is_final or edited.first_bundle >= saved.first_bundle { return none }

  var count = 0
  for bundle in edited.first_bundle..saved.first_bundle {
    if would_be_listed(db, number, bundle) { count += 1 }
  }

  count
}

// Whether a bundle would be listed for an instruction, if its origin's bundles began at or before
// it. It may have a tick from when it was in the run before.
spec fn is_owed_once_added(db: State, origin: Int, bundle: Int, instruction: Int) -> Bool {
  db.sends_back(instruction)
    and db.acknowledgements.row((origin, db.start_of(origin, bundle), instruction)) is some(heard)
    and bundle <= heard.last_finished
    and db.ticks.row((origin, bundle, instruction)) is none
}

fn would_be_listed(db: State, origin: Int, bundle: Int) -> Bool {
  claim result == any instruction: Int { is_owed_once_added(db, origin, bundle, instruction) }

  db.reports_of(origin, db.find_start(origin, bundle)).any((((_, _, instruction), heard)) => {
    db.sends_back(instruction)
      and bundle <= heard.last_finished
      and not db.ticks.has((origin, bundle, instruction))
  })
}

export mutation remove(_: Staff, edit db: State, edit tx: Tx, seen: Seen<ListedTable>) {
  number = seen.value.number
  saved = db.tables.get(number) else return
  seen.check_unchanged(ListedTable(db, number, saved))
  if db.givers.has(number)
      or db.is_handed_on(number)
      or db.holders.count_by(it => it.table, number) > 0 {
    fail calls.invalid("Table {number} has given or taken a run, so it has to stay.")
  }

  if has_taken_part(db, number) {
    fail calls.invalid("Table {number} has taken part in the count, so it has to stay.")
  }

  if db.seats.count_by(it => it.table, number) > 0 {
    fail calls.invalid("Table {number} has a leader. Move them on the People screen first.")
  }

  unheard = db.unheard_at(number)
  behind = if unheard.is_empty() {
    ""
  } else {
    ", and had yet to acknowledge {numbered("instruction", unheard)}"
  }

  db.tables.remove(number)
  journal.write(edit db, tx, number, "Removed the table, which had {described(saved)}{behind}")
}

fn described(setup: CountingTable) -> Text {
  area = if setup.area.is_blank() { "" } else { " ({setup.area})" }
  "bundles {setup.first_bundle} to {setup.last_bundle}{area}"
}

fn has_taken_part(db: State, table: Int) -> Bool {
  db.acknowledgements.count_under(table) > 0
    or db.questions.all().values().any(it => it.table == table)
}

// Makes someone a leader of this table, in place of any that they led.
export mutation seat(_: Staff, edit db: State, edit tx: Tx, person_id: Text, table: Int?) {
  if not db.names.has(person_id) {
    fail calls.not_found("That person no longer has an account.")
  }

  if table is some(number) and not db.tables.has(number) {
    fail calls.not_found("There's no table {number}.")
  }

  if table is not none and tx.members.get(person_id)?.disabled == true {
    fail calls.invalid("They can't sign in. Enable their account before you give them a table.")
  }

  set_seat(edit db, tx, person_id, table)
}

pub fn set_seat(edit db: State, tx: Tx, person_id: Str, table: Int?) {
  previous = db.seats.get(person_id)
  if previous == table { return }

  name = journal.identified(db, tx, person_id)
  if previous is not none {
    db.seats.remove(person_id)
    journal.write(edit db, tx, previous, "Took {name} off the table")
  }

  if table is some(number) {
    db.seats.put(person_id, number)
    journal.write(edit db, tx, number, "Made {name} a leader")
  }
}
