// The record of the night, for supervisors.
import icons { Icon }
import locale
import extra/data_table { DataTable, FilterOption, Query }
import ../../share/phrases { place_name }
import ../../src/journal { Line }
import ../../src/tables
import ./layout { Shell }

// The reverse of `Query.parts`.
fn query_of(search: Str, filter: Str, sort: Str, page: Int, page_size: Int) -> Query {
  Query { search, filter, sort, page, page_size }
}

view RecordScreen(
  edit search: Text = "",
  edit filter: Text = "",
  edit sort: Text = "",
  edit page: Int = 1,
  edit page_size: Int = 25,
) at "/record" in Shell {
  live query = query_of(@search, @filter, @sort, @page, @page_size)

  // An awaited call can only use the screen's parameters, so this can't say `@query`.
  live found = await Server.journal.page(query_of(@search, @filter, @sort, @page, @page_size))
  live hall_tables = await Server.tables.list()
  live places =
    @hall_tables.map(it => FilterOption { value: "{it.number}", label: place_name(it.number) })
  live columns = [
    data_table.column("at", "When", sortable: false),
    data_table.column("place", "Table", sortable: false, options: @places),
    data_table.column("who", "Who", sortable: false),
    data_table.column("what", "What", sortable: false, cell_class: "wrap"),
  ]
  live table = data_table.table(
    @found.rows,
    line => "{line.number}",
    @columns,
    @query,
    server_total: @found.total,
    is_loading: @found.query != @query,
    on.query: (@search, @filter, @sort, @page, @page_size) = value.parts(),
  )

  <title>"Record"</title>
  <header>
    <hgroup>
      <h1>"Record"</h1>
      <p>"What was done tonight and by whom, newest first. Nobody can edit it."</p>
    </hgroup>
    <a class="button" href="/record.csv" download="record.csv">
      <Icon name={icons.download}/>"Download"
    </a>
  </header>
  <DataTable table={@table} label="Record" empty="Nothing has happened yet.">
    view cell(line, field) { <LineCell line={line} field={field}/> }
  </DataTable>
}

view LineCell(line: Line, field: Str) {
  match field {
    "at" => "{locale.date_time(line.at, :month_and_day)}"
    "place" => if line.table is some(number) {
      "{place_name(number)}"
    } else {
      <span class="badge primary">{place_name(none)}</span>
    }
    "who" => "{line.who}"
    else => <span class="what">{line.what}</span>
  }
}
