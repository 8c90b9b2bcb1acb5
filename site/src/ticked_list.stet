// The bundles that one table has ticked off, newest first.
import icons { Icon }
import locale
import ../../share/phrases
import ../../src/ticking { Look }
import ../../src/worksheet { Worksheet }
import ./list_watch { Listing, watcher }

const shown_at_first = 4

pub view TickedList(sheet: Worksheet, watch: watcher) {
  var shows_all = false

  if sheet.looks.is_empty() { return }
  <div class="stack">
    <h2>"Ticked off"</h2>
    <ul class="list ticked">
      for i, look in sheet.looks
          if @shows_all or i < shown_at_first
          key (look.origin, look.bundle, look.instructions.first() else 0) {
        <TickedRow table={sheet.number} look={look} is_mine={sheet.is_mine} watch={watch}/>
      }
    </ul>
    if sheet.looks.size > shown_at_first {
      <button class="ghost small" on.click={@shows_all = not @shows_all}>
        if @shows_all { "Show only the latest" } else { "Show all {sheet.looks.size}" }
      </button>
    }
  </div>
}

view TickedRow(table: Int, look: Look, is_mine: Bool, watch: watcher) {
  fn put_back() {
    Look { origin, bundle, instructions, .. } = look
    listing = Listing { origin, first_bundle: bundle, last_bundle: bundle, instructions }
    await watch.save_own(
      [listing],
      () => await Server.ticking.put_back(table, origin, bundle, instructions),
    )
  }

  reason = phrases.numbered("instruction", look.instructions)
  ticked = "{phrases.bundle_name(table, look.origin, look.bundle)}, for {reason}"

  <li>
    <Icon name={icons.circle_check} class="success"/>
    <div>
      <span>{phrases.capitalized(ticked)}</span>
      <small>"{locale.moment_time(look.at)} · {look.by}"</small>
    </div>
    if is_mine {
      <button class="ghost small" aria-label="Put back {ticked}" on.click={await put_back()}>
        <Icon name={icons.undo_2}/>"Put back"
      </button>
    }
  </li>
}
