// The bundles that one table has ticked off, newest first.
import icons { Icon }
import locale
import ../../share/phrases
import ../../src/ticked_off { TickedOff }
import ../../src/ticking
import ../../src/worksheet { Worksheet }
import ./list_watch { Listing, watcher }

const shown_at_first = 4

pub view TickedList(sheet: Worksheet, watch: watcher) {
  var shows_all = false

  if sheet.ticked_off.is_empty() { return }
  <div class="stack">
    <h2>"Ticked off"</h2>
    <ul class="list ticked">
      for i, ticked in sheet.ticked_off
          if @shows_all or i < shown_at_first
          key (ticked.origin, ticked.bundle, ticked.instructions.first() else 0) {
        <TickedRow table={sheet.number} ticked={ticked} is_mine={sheet.is_mine} watch={watch}/>
      }
    </ul>
    if sheet.ticked_off.size > shown_at_first {
      <button class="ghost small" on.click={@shows_all = not @shows_all}>
        if @shows_all { "Show only the latest" } else { "Show all {sheet.ticked_off.size}" }
      </button>
    }
  </div>
}

view TickedRow(table: Int, ticked: TickedOff, is_mine: Bool, watch: watcher) {
  fn put_back() {
    TickedOff { origin, bundle, instructions, .. } = ticked
    listing = Listing { origin, first_bundle: bundle, last_bundle: bundle, instructions }
    await watch.save_own(
      [listing],
      () => await Server.ticking.put_back(table, origin, bundle, instructions),
    )
  }

  reason = phrases.numbered("instruction", ticked.instructions)
  subject = "{phrases.bundle_name(table, ticked.origin, ticked.bundle)}, for {reason}"

  <li>
    <Icon name={icons.circle_check} class="success"/>
    <div>
      <span>{phrases.capitalized(subject)}</span>
      <small>"{locale.moment_time(ticked.at)} · {ticked.by}"</small>
    </div>
    if is_mine {
      <button class="ghost small" aria-label="Put back {subject}" on.click={await put_back()}>
        <Icon name={icons.undo_2}/>"Put back"
      </button>
    }
  </li>
}
