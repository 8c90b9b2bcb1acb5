// The dialog in which a supervisor changes or removes a table.
import calls
import editing { Draft }
import widgets/dialog
import ../../src/tables { ListedTable }
import ./layout { Field }

pub view TableEditor(listed: ListedTable, on.close) {
  var draft = Draft.of(listed.details)

  <dialog.Dialog aria-label="Edit table {listed.number}" on.close={on.close()}>
    <form
      edits={edit @draft}
      key={listed.number}
      on.submit={
        await Server.tables.update(listed.number, form)
        on.close()
      }
    >
      <h2>"Table {listed.number}"</h2>
      <Field label="Its ward or box" value={edit @draft.area}/>
      <Field
        label="Its first bundle"
        value={edit @draft.first_bundle}
        inputmode="numeric"
        required
      />
      <Field label="Its last bundle" value={edit @draft.last_bundle} inputmode="numeric" required/>
      <footer>
        <button class="primary">"Save"</button>
        <button type="button" on.click={on.close()}>"Cancel"</button>
        <RemoveButton listed={listed}/>
      </footer>
    </form>
  </dialog.Dialog>
}

view RemoveButton(listed: ListedTable) {
  live decision = calls.deciding_on(listed)

  <button
    type="button"
    class="ghost danger end"
    on.click={
      if await dialog.confirm(
        "Remove table {listed.number}?",
        accept: "Remove",
        is_destructive: true,
      ) {
        await Server.tables.remove(@decision.seen)
      }
    }
  >
    "Remove table"
  </button>
}
