// The bundles that need another look at one table.
import calls { Seen }
import icons { Icon }
import widgets/toasts
import ../../share/phrases
import ../../src/rechecks { Recheck }
import ../../src/ticking
import ../../src/worksheet { Worksheet }
import ./list_watch { watcher }
import ./notice { InstructionLine }
import ./stretch_dialog { TickSeveralButton }

pub view RecheckList(sheet: Worksheet, watch: watcher) {
  <div class="stack">
    <div class="row">
      <h2>"Needs another look"</h2>
      if not sheet.rechecks.is_empty() {
        <span class="badge warning">{sheet.rechecks.size.with_noun("bundle", "bundles")}</span>
      }
      if sheet.is_mine { <TickSeveralButton sheet={sheet} watch={watch}/> }
    </div>
    if sheet.rechecks.is_empty() { <NoRechecks sheet={sheet}/> }
    <ul class="rechecks" tabindex="-1">
      for recheck in sheet.rechecks key (recheck.origin, recheck.bundle) {
        <RecheckRow sheet={sheet} recheck={recheck} watch={watch}/>
      }
    </ul>
  </div>
}

view NoRechecks(sheet: Worksheet) {
  <div class="empty card">
    if sheet.runs.is_empty() {
      <Icon name={icons.door_closed}/>
      <h3>"This table is closed"</h3>
      <p>"Its bundles have been handed on, so it has nothing to acknowledge or look at."</p>
    } else if sheet.unheard.is_empty() {
      <Icon name={icons.circle_check}/>
      <h3>"Nothing needs another look"</h3>
      <p>"Every finished bundle is up to date with the instructions."</p>
    } else {
      <Icon name={icons.hourglass}/>
      <h3>"Nothing is listed yet"</h3>
      <p>"Bundles that missed an instruction are listed once it's acknowledged."</p>
    }
  </div>
}

view RecheckRow(sheet: Worksheet, recheck: Recheck, watch: watcher) {
  name = phrases.bundle_name(sheet.number, recheck.origin, recheck.bundle)

  <li>
    <p class="bundle-tag">
      <small>"Bundle "</small><strong>"{recheck.bundle}"</strong>
      if recheck.origin != sheet.number {
        <small class="origin">{phrases.from_table(sheet.number, recheck.origin)}</small>
      }
    </p>
    <ul class="missed" aria-label="Instructions that {name} missed">
      for number in recheck.instructions {
        <li><InstructionLine sheet={sheet} number={number}/></li>
      }
    </ul>
    if sheet.is_mine {
      <button
        aria-label="Tick off {name}"
        on.click={
          watch.check_tick(recheck, event)
          await tick_off(sheet.number, recheck)
        }
      >
        <Icon name={icons.check}/>"Tick off"
      </button>
    }
  </li>
}

fn tick_off(table: Int, shown: Recheck) {
  name = phrases.capitalized(phrases.bundle_name(table, shown.origin, shown.bundle))

  // allow(unchecked-edit): `check_tick` has stopped the leader if this gained an instruction.
  left = await Server.ticking.tick_off(table, Seen.of(shown))
  if left.is_empty() {
    toasts.show("{name} is ticked off.", kind: :success, duration: 2s)
  } else {
    reason = phrases.numbered("instruction", left)
    toasts.show("{name} stays on the list for {reason}.", kind: :warning, duration: 15s)
  }
}
