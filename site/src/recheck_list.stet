// The bundles that need another look at one table.
import calls
import icons { Icon }
import widgets/toasts
import ../../share/phrases
import ../../src/rechecks { Recheck }
import ../../src/ticking
import ../../src/worksheet { Worksheet }
import ./notice { InstructionLine }
import ./stretch_dialog { TickSeveralButton }

pub view RecheckList(sheet: Worksheet) {
  var ever_listed: List<(Int, Int)> = []
  live missed = Map.of(sheet.rechecks, it => ((it.origin, it.bundle), it.instructions))
  live rows = (@ever_listed.filter(it => not @missed.has(it)) + @missed.keys()).sorted_by(
    it => (it.0 != sheet.number, it.0, it.1)
  )

  task remember {
    restart on @missed

    @ever_listed = @rows
  }

  <div class="stack">
    <div class="row">
      <h2>"Needs another look"</h2>
      if not sheet.rechecks.is_empty() {
        <span class="badge warning">{sheet.rechecks.size.with_noun("bundle", "bundles")}</span>
      }
      if sheet.is_mine { <TickSeveralButton sheet={sheet}/> }
    </div>
    if sheet.rechecks.is_empty() { <NoRechecks sheet={sheet}/> }
    <ul class="rechecks" tabindex="-1">
      for (origin, bundle) in @rows key (origin, bundle) {
        recheck = Recheck { origin, bundle, instructions: @missed.get((origin, bundle)) else [] }
        <RecheckRow sheet={sheet} recheck={recheck}/>
      }
    </ul>
  </div>
}

view NoRechecks(sheet: Worksheet) {
  <div class="empty card">
    if sheet.runs.is_empty() {
      <Icon name={icons.door_closed}/>
      <h3>"This table is closed"</h3>
      <p>"Its bundles have been handed on, so it has nothing to acknowledge or look at."</p>
    } else if sheet.unheard.is_empty() {
      <Icon name={icons.circle_check}/>
      <h3>"Nothing needs another look"</h3>
      <p>"Every finished bundle is up to date with the instructions."</p>
    } else {
      <Icon name={icons.hourglass}/>
      <h3>"Nothing is listed yet"</h3>
      <p>"Bundles that missed an instruction are listed once it's acknowledged."</p>
    }
  </div>
}

// A bundle keeps one of these, even once it isn't listed or held. Otherwise its decision would
// start afresh if it left the list and came back for another instruction, and wouldn't stop the
// tick.
view RecheckRow(sheet: Worksheet, recheck: Recheck) {
  var last_listed = recheck
  live is_listed = not recheck.instructions.is_empty()

  // Leaving the list isn't itself a change that should stop a tick.
  live decision = calls.deciding_on(if @is_listed { recheck } else { @last_listed })

  task remember {
    restart on recheck

    if @is_listed { @last_listed = recheck }
  }

  if not @is_listed { return }

  name = phrases.bundle_name(sheet.number, recheck.origin, recheck.bundle)

  <li>
    <p class="bundle-tag">
      <small>"Bundle "</small><strong>"{recheck.bundle}"</strong>
      if recheck.origin != sheet.number {
        <small class="origin">{phrases.from_table(sheet.number, recheck.origin)}</small>
      }
    </p>
    <ul class="missed" aria-label="Instructions that {name} missed">
      for number in recheck.instructions {
        <li><InstructionLine sheet={sheet} number={number}/></li>
      }
    </ul>
    if sheet.is_mine {
      <button aria-label="Tick off {name}" on.click={await tick_off(sheet.number, @decision.seen)}>
        <Icon name={icons.check}/>"Tick off"
      </button>
    }
  </li>
}

fn tick_off(table: Int, seen: calls.Seen<Recheck>) {
  bundle = "{seen.value.bundle}{phrases.from_table(table, seen.value.origin)}"
  left = await Server.ticking.tick_off(table, seen)
  if left.is_empty() {
    toasts.show("Bundle {bundle} is ticked off.", kind: :success, duration: 2s)
  } else {
    reason = phrases.numbered("instruction", left)
    toasts.show("Bundle {bundle} stays on the list for {reason}.", kind: :warning, duration: 15s)
  }
}
