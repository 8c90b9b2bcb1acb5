// Every bundle in the hall that needs another look, for a supervisor to search.
import fields
import text_search
import extra/data_table { DataTable, Query }
import ../../share/phrases
import ../../src/hall { ListedBundle }
import ../../src/instructions { Notice }
import ./layout { Shell }
import ./notice { NumberedHeadline }

// The table only searches a row's fields, so `name` is the bundle as its cell draws it. `missed`
// has just those of the search's words that are in its instructions, since a large hall takes
// seconds to search if every row has whole headlines.
data Row { listed: ListedBundle, name: Text, missed: Text }

Row is fields.Fields

// `words_found` is by instruction.
fn rows_of(bundles: [ListedBundle], words_found: Map<Int, List<Text>>) -> List<Row> {
  bundles.map(listed => Row {
    listed,
    name: phrases.bundle_number(listed.table, listed.origin, listed.bundle),
    missed: listed.instructions.flat_map(it => words_found[it]).join(" "),
  })
}

fn words_in(notice: Notice, query: Query) -> List<Text> {
  shown = "{notice.number} {notice.wording.headline}"
  query.search_words().filter(word => text_search.contains(shown, word))
}

view BundlesScreen() at "/bundles" in Shell {
  var query = Query {}
  live outstanding = await Server.hall.outstanding()
  live columns = [
    data_table.column("listed.place", "Table", sortable: false, filter: true),
    data_table.column("listed.bundle", "Bundle", width: 190, also_shows: ["name"]),
    data_table.column("missed", "Instructions missed", sortable: false, cell_class: "wrap"),
  ]
  live words_found = Map.of(@outstanding.notices, it => (it.number, words_in(it, @query)))
  live rows = rows_of(@outstanding.bundles, @words_found)
  live table = data_table.table(
    @rows,
    row => "{row.listed.origin}/{row.listed.bundle}",
    @columns,
    @query,
    on.query: @query = value,
  )

  <title>"Bundles needing another look"</title>
  <header>
    <hgroup>
      <h1>"Bundles needing another look"</h1>
      <p>"A table's bundles are listed for an instruction once it has acknowledged it."</p>
    </hgroup>
  </header>
  <DataTable table={@table} label="Bundles" empty="No bundle is listed at the moment.">
    view cell(row, field) {
      match field {
        "listed.place" => <a href="/tables/{row.listed.table}">{row.listed.place}</a>
        "listed.bundle" => <strong>{row.name}</strong>
        else => for notice in @outstanding.notices if row.listed.instructions.has(notice.number) {
          <NumberedHeadline number={notice.number} headline={notice.wording.headline}/>
        }
      }
    }
  </DataTable>
}
