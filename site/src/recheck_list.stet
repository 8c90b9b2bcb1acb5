// The bundles that need another look at one table.
import calls
import icons { Icon }
import widgets/toasts
import ../../share/phrases
import ../../src/rechecks { Recheck }
import ../../src/ticking
import ../../src/worksheet { Worksheet }
import ./notice { InstructionLine }

pub view RecheckList(sheet: Worksheet) {
  live missed = Map.of(sheet.rechecks, it => (it.bundle, it.instructions))

  <div class="stack">
    <div class="row">
      <h2>"Needs another look"</h2>
      if not sheet.rechecks.is_empty() {
        <span class="badge warning">{sheet.rechecks.size.with_noun("bundle", "bundles")}</span>
      }
    </div>
    if sheet.rechecks.is_empty() { <NoRechecks has_heard_all={sheet.unheard.is_empty()}/> }
    <ul class="rechecks" tabindex="-1">
      for bundle in sheet.setup.first_bundle..=sheet.setup.last_bundle {
        recheck = Recheck { bundle, instructions: @missed.get(bundle) else [] }
        <RecheckRow sheet={sheet} recheck={recheck}/>
      }
    </ul>
  </div>
}

view NoRechecks(has_heard_all: Bool) {
  <div class="empty card">
    if has_heard_all {
      <Icon name={icons.circle_check}/>
      <h3>"Nothing needs another look"</h3>
      <p>"Every finished bundle is up to date with the instructions."</p>
    } else {
      <Icon name={icons.hourglass}/>
      <h3>"Nothing is listed yet"</h3>
      <p>"Bundles that missed an instruction are listed once it's acknowledged."</p>
    }
  </div>
}

// Every bundle has one of these, even while it isn't listed. Otherwise its decision would start
// afresh if it left the list and came back for another instruction, and wouldn't stop the tick.
view RecheckRow(sheet: Worksheet, recheck: Recheck) {
  var last_listed = recheck
  live is_listed = not recheck.instructions.is_empty()

  // Leaving the list isn't itself a change that should stop a tick.
  live decision = calls.deciding_on(if @is_listed { recheck } else { @last_listed })

  task remember {
    restart on recheck

    if @is_listed { @last_listed = recheck }
  }

  if not @is_listed { return }
  <li>
    <p class="bundle-tag"><small>"Bundle "</small><strong>"{recheck.bundle}"</strong></p>
    <ul class="missed" aria-label="Instructions that bundle {recheck.bundle} missed">
      for number in recheck.instructions {
        <li><InstructionLine sheet={sheet} number={number}/></li>
      }
    </ul>
    if sheet.is_mine {
      <button
        aria-label="Tick off bundle {recheck.bundle}"
        on.click={await tick_off(sheet.number, @decision.seen)}
      >
        <Icon name={icons.check}/>"Tick off"
      </button>
    }
  </li>
}

fn tick_off(table: Int, seen: calls.Seen<Recheck>) {
  bundle = seen.value.bundle
  left = await Server.ticking.tick_off(table, seen)
  if left.is_empty() {
    toasts.show("Bundle {bundle} is ticked off.", kind: :success, duration: 2s)
  } else {
    reason = phrases.numbered("instruction", left)
    toasts.show("Bundle {bundle} stays on the list for {reason}.", kind: :warning, duration: 15s)
  }
}
