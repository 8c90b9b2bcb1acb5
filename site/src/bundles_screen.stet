// Every bundle in the hall that needs another look, for a supervisor to search.
import extra/data_table { DataTable }
import ../../share/phrases
import ../../src/hall
import ./layout { Shell }
import ./notice { NumberedHeadline }

view BundlesScreen() at "/bundles" in Shell {
  live outstanding = await Server.hall.outstanding()
  live columns = [
    data_table.column("place", "Table", sortable: false, filter: true),
    data_table.column("bundle", "Bundle", width: 190),
    data_table.column("missed", "Instructions missed", cell_class: "wrap", has_data: false),
  ]
  live table = data_table.table(@outstanding.bundles, row => "{row.origin}/{row.bundle}", @columns)

  <title>"Bundles needing another look"</title>
  <header>
    <hgroup>
      <h1>"Bundles needing another look"</h1>
      <p>"A table's bundles are listed for an instruction once it has acknowledged it."</p>
    </hgroup>
  </header>
  <DataTable table={@table} label="Bundles" empty="No bundle is listed at the moment.">
    view cell(row, field) {
      match field {
        "place" => <a href="/tables/{row.table}">{row.place}</a>
        "bundle" => <strong>"{row.bundle}{phrases.from_table(row.table, row.origin)}"</strong>
        else => for notice in @outstanding.notices if row.instructions.has(notice.number) {
          <NumberedHeadline number={notice.number} headline={notice.wording.headline}/>
        }
      }
    }
  </DataTable>
}
