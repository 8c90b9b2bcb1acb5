// How a supervisor sets up the hall's tables, and gives them leaders.
import calls
import fields
import server/backend { Staff }
import ../share/limits { max_bundles }
import ./account
import ./rows { Area, BundleNumber, CountingTable, TableNumber }
import ./state { State }

// What a supervisor types about a table, before its numbers are compared with each other.
pub data Details { area: Area, first_bundle: BundleNumber, last_bundle: BundleNumber }

pub data ListedTable { key number: Int, details: Details, leaders: List<Text> }

pub ListedTable is fields.Fields

pub fn Details.new(saved: CountingTable) -> Details {
  Details { area: saved.area, first_bundle: saved.first_bundle, last_bundle: saved.last_bundle }
}

fn Details.checked(self) -> CountingTable {
  if @last_bundle < @first_bundle {
    fail calls.invalid("The last bundle can't come before the first.", field: "last_bundle")
  }

  if @last_bundle >= @first_bundle + max_bundles {
    limit = max_bundles.with_commas()
    fail calls.invalid("A table can have up to {limit} bundles.", field: "last_bundle")
  }

  CountingTable { area: @area, first_bundle: @first_bundle, last_bundle: @last_bundle }
}

pub fn leader_names(db: State, table: Int) -> List<Text> {
  db.seats.all_with_key(it => it.table, table).keys().map(id => account.name_of(db, id)).sorted()
}

export query list(_: Staff, db: State) -> List<ListedTable> {
  db.tables.all().map(row => ListedTable {
    number: row.key(),
    details: Details(row.value()),
    leaders: leader_names(db, row.key()),
  })
}

export mutation add(_: Staff, edit db: State, number: TableNumber, details: Details) {
  if db.tables.has(number) {
    fail calls.invalid("There's already a table {number}.", field: "number")
  }

  db.tables.insert(number, details.checked())
}

// Makes someone a leader of this table, in place of any that they led.
export mutation seat(_: Staff, edit db: State, person_id: Text, table: Int?) {
  if not db.names.has(person_id) {
    fail calls.not_found("That person no longer has an account.")
  }

  if table is some(number) and not db.tables.has(number) {
    fail calls.not_found("There's no table {number}.")
  }

  set_seat(edit db, person_id, table)
}

pub fn set_seat(edit db: State, person_id: Str, table: Int?) {
  if table is some(number) { db.seats.put(person_id, number) } else { db.seats.remove(person_id) }
}
