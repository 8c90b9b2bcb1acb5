// The dialog in which a supervisor changes or removes a table.
import calls { Edit }
import editing { Draft }
import form_state
import widgets/dialog
import ../../share/phrases
import ../../src/tables { Details, ListedTable }
import ./layout { Field }

pub view TableEditor(listed: ListedTable, on.close) {
  var draft = Draft.of(listed.details)

  fn save(change: Edit<Details>) {
    if not await agrees_to_any_lowering(listed, form_state.typed(change)) { return }
    await Server.tables.update(listed.number, change)
    on.close()
  }

  <dialog.Dialog aria-label="Edit table {listed.number}" on.close={on.close()}>
    <form edits={edit @draft} key={listed.number} on.submit={await save(form)}>
      <h2>"Table {listed.number}"</h2>
      <Field label="Its ward or box" value={edit @draft.area}/>
      <Field
        label="Its first bundle"
        value={edit @draft.first_bundle}
        inputmode="numeric"
        required
      />
      <Field label="Its last bundle" value={edit @draft.last_bundle} inputmode="numeric" required/>
      <footer>
        <button class="primary">"Save"</button>
        <button type="button" on.click={on.close()}>"Cancel"</button>
        <RemoveButton listed={listed}/>
      </footer>
    </form>
  </dialog.Dialog>
}

fn agrees_to_any_lowering(listed: ListedTable, typed: Details) -> Bool {
  if typed.first_bundle >= listed.details.first_bundle { return true }
  count = await Server.tables.listed_by_lowering(listed.number, typed) else return true
  reason = if listed.is_handed_on { "has handed bundles on" } else { "has started" }
  await dialog.confirm(
    "Lower table {listed.number}'s first bundle to {typed.first_bundle}?",
    detail: "This lists {count.with_noun("more bundle", "more bundles")} for another look. The table {reason}, so its first bundle can't be raised again.",
    accept: "Lower it",
    decline: "Keep editing",
  )
}

view RemoveButton(listed: ListedTable) {
  live decision = calls.deciding_on(listed)
  live warning = if listed.unheard.is_empty() {
    ""
  } else {
    "It has yet to acknowledge {phrases.numbered("instruction", listed.unheard)}."
  }

  <button
    type="button"
    class="ghost danger end"
    on.click={
      if await dialog.confirm(
        "Remove table {listed.number}?",
        detail: @warning,
        accept: "Remove",
        is_destructive: true,
      ) {
        await Server.tables.remove(@decision.seen)
      }
    }
  >
    "Remove table"
  </button>
}
