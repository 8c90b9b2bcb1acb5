// How a supervisor sets up the hall's tables.
import calls
import fields
import server/backend { Staff }
import ./rows { Area, BundleNumber, CountingTable, TableNumber, max_bundles }
import ./state { State }

// What a supervisor types about a table, before its numbers are compared with each other.
pub data Details { area: Area, first_bundle: BundleNumber, last_bundle: BundleNumber }

pub data ListedTable { key number: Int, details: Details }

pub ListedTable is fields.Fields

fn Details.new(saved: CountingTable) -> Details {
  Details { area: saved.area, first_bundle: saved.first_bundle, last_bundle: saved.last_bundle }
}

fn Details.checked(self) -> CountingTable {
  if @last_bundle < @first_bundle {
    fail calls.invalid("The last bundle can't come before the first.", field: "last_bundle")
  }

  if @last_bundle >= @first_bundle + max_bundles {
    limit = max_bundles.with_commas()
    fail calls.invalid("A table can have up to {limit} bundles.", field: "last_bundle")
  }

  CountingTable { area: @area, first_bundle: @first_bundle, last_bundle: @last_bundle }
}

export query list(_: Staff, db: State) -> List<ListedTable> {
  db.tables.all().map(row => ListedTable { number: row.key(), details: Details(row.value()) })
}

export mutation add(_: Staff, edit db: State, number: TableNumber, details: Details) {
  if db.tables.has(number) {
    fail calls.invalid("There's already a table {number}.", field: "number")
  }

  db.tables.insert(number, details.checked())
}
