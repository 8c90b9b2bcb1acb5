// The dialog in which a leader ticks off a stretch of bundles.
import calls
import icons { Icon }
import widgets/dialog
import widgets/toasts
import ../../share/phrases { from_table, numbered }
import ../../src/rechecks { Recheck }
import ../../src/stretches { Outcome, Stretch }
import ../../src/worksheet { Worksheet }
import ./layout { Field }
import ./list_watch { watcher }
import ./offers
import ./origin_field { OriginField, origins_at }

pub view TickSeveralButton(sheet: Worksheet, watch: watcher) {
  var is_open = false

  if sheet.rechecks.size >= 2 {
    <button class="end" on.click={@is_open = true}>
      <Icon name={icons.check_check}/>"Tick off several"
    </button>
  }
  if @is_open {
    <StretchDialog sheet={sheet} watch={watch} on.close={@is_open = false}/>
  }
}

view StretchDialog(sheet: Worksheet, watch: watcher, on.close) {
  live origins = offers.offer(origins_at(sheet))

  // This sends what was on the screen when it asked, whatever has come since.
  fn tick_off(stretch: Stretch) {
    listed = sheet.rechecks.filter(it => {
      it.origin == stretch.origin and stretch.first_bundle <= it.bundle <= stretch.last_bundle
    })

    if not await agrees_to(sheet, stretch, listed) { return }
    watch.check_stretch(listed)
    shown = Map.of(listed, it => (it.bundle, it.instructions))
    outcome = await Server.stretches.tick_off(sheet.number, stretch, shown)
    report(outcome, listed.size)
    on.close()
  }

  <dialog.Dialog aria-label="Tick off a stretch of bundles" on.close={on.close()}>
    // allow(unchecked-edit): Its fields only say which bundles, and replace nothing that's saved.
    <form on.input={@origins.begin()} on.submit={await tick_off(form)}>
      <h2>"Tick off a stretch of bundles"</h2>
      <OriginField
        label="They began at"
        table={sheet.number}
        origins={@origins}
        is_shown={@origins.choices.size > 1}
      />
      <Field label="First bundle" name="first_bundle" inputmode="numeric" autocomplete="off"/>
      <Field label="Last bundle" name="last_bundle" inputmode="numeric" autocomplete="off"/>
      <footer>
        <button class="primary">"Continue"</button>
        <button type="button" on.click={on.close()}>"Cancel"</button>
      </footer>
    </form>
  </dialog.Dialog>
}

// Fails if there's nothing to ask about.
fn agrees_to(sheet: Worksheet, stretch: Stretch, listed: [Recheck]) -> Bool {
  // Once its own bundles have gone, a bare number would be taken for one that's on the list.
  is_held = origins_at(sheet).has(stretch.origin)
  began = if is_held {
    from_table(sheet.number, stretch.origin)
  } else {
    " from table {stretch.origin}"
  }

  (some(lowest), some(highest)) = (listed.first()?.bundle, listed.last()?.bundle)
    else fail calls.invalid(
      "No bundle{began} is listed from {stretch.first_bundle} to {stretch.last_bundle}."
    )

  ends = if lowest == highest { "number {lowest}" } else { "from {lowest} to {highest}" }
  missed = Set.of(listed.flat_map(it => it.instructions)).into_list().sorted()
  subject = if listed.size == 1 { "It's" } else { "Between them, they're" }
  await dialog.confirm(
    "Tick off {listed.size.with_noun("bundle", "bundles")}{began}, {ends}?",
    detail: "{subject} listed for {numbered("instruction", missed)}.",
    accept: "Yes, tick off",
    decline: "Go back",
  )
}

fn report(outcome: Outcome, asked_count: Int) {
  var sentences = List<Text>()
  sentences.push("{outcome.ticked_count.with_noun("bundle is", "bundles are")} ticked off.")
  if outcome.ticked_count < asked_count {
    passed_over = (asked_count - outcome.ticked_count).with_noun("other was", "others were")
    sentences.push("{passed_over} no longer listed for that.")
  }

  if not outcome.left.is_empty() {
    sentences.push("That stretch still needs a look for {numbered("instruction", outcome.left)}.")
  }

  if sentences.size == 1 {
    toasts.show(sentences[0], kind: :success)
  } else {
    toasts.show(sentences.join(" "), kind: :warning, duration: 15s)
  }
}
