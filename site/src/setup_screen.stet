// Where a supervisor sets up the hall's tables.
import icons { Icon }
import extra/data_table
import ../../share/phrases
import ../../src/tables { ListedTable }
import ./layout { Field, Shell }
import ./leaders { Leaders }
import ./offers
import ./table_editor { TableEditor }

view SetupScreen() at "/tables" in Shell {
  live listed = await Server.tables.list()
  live columns = [
    data_table.column("name", "Table", has_data: false),
    data_table.column("details.area", "Area", sortable: false),
    data_table.column("bundles", "Bundles", has_data: false),
    data_table.column("leaders", "Led by", has_data: false),
    data_table.actions_column("Edit"),
  ]
  live table = data_table.table(@listed, row => "{row.number}", @columns, is_paged: false)

  <title>"Set-up"</title>
  <header>
    <hgroup>
      <h1>"Set-up"</h1>
      <p>"Give each table the run of bundles that it will work through, in order."</p>
    </hgroup>
  </header>
  <NewTableForm next_number={(@listed.last()?.number else 0) + 1}/>
  <data_table.Table table={@table} label="Tables" empty="There are no tables yet.">
    view cell(row, field) { <TableCell row={row} field={field}/> }
  </data_table.Table>
}

view TableCell(row: ListedTable, field: Str) {
  (first, last) = (row.details.first_bundle, row.details.last_bundle)

  match field {
    "name" => <strong class="table-name">"Table {row.number}"</strong>
    "bundles" => {
      <span class="bundle-run">
        "{first}–{last} "
        <span class="muted">"({(last - first + 1).with_noun("bundle", "bundles")})"</span>
      </span>
      if row.is_handed_on or row.runs.size > 1 {
        <small class="holds-now muted">"Holds now: {phrases.holdings(row.number, row.runs)}"</small>
      }
    }
    "leaders" => <Leaders names={row.leaders}/>
    "actions" => <EditButton listed={row}/>
    else => "{row.details.area}"
  }
}

view EditButton(listed: ListedTable) {
  var is_editing = false

  <button
    class="ghost icon small"
    aria-label="Edit table {listed.number}"
    on.click={@is_editing = true}
  >
    <Icon name={icons.pencil}/>
  </button>
  if @is_editing {
    <TableEditor listed={listed} on.close={@is_editing = false}/>
  }
}

view NewTableForm(next_number: Int) {
  live number = offers.offer([next_number])

  // allow(unchecked-edit): The next number is only a suggestion, and replaces nothing.
  <form
    class="card fields-in-a-row"
    on.input={@number.begin()}
    on.submit={
      await Server.tables.add(form)
      form.reset()
      @number.reset()
    }
  >
    <Field
      label="Table number"
      name="number"
      inputmode="numeric"
      value="{@number.default else next_number}"
      required
    />
    <Field label="Ward or box" name="area" autocomplete="off"/>
    <Field label="First bundle" name="first_bundle" inputmode="numeric" value="1" required/>
    <Field label="Last bundle" name="last_bundle" inputmode="numeric" required/>
    <button class="primary">"Add table"</button>
  </form>
}
