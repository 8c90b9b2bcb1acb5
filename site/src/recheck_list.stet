// The bundles that need another look at one table.
import icons { Icon }
import ../../src/rechecks { Recheck }
import ../../src/worksheet { Worksheet }

pub view RecheckList(sheet: Worksheet) {
  <div class="stack">
    <div class="row">
      <h2>"Needs another look"</h2>
      if not sheet.rechecks.is_empty() {
        <span class="badge warning">{sheet.rechecks.size.with_noun("bundle", "bundles")}</span>
      }
    </div>
    if sheet.rechecks.is_empty() { <NoRechecks has_heard_all={sheet.unheard.is_empty()}/> }
    <ul class="rechecks" tabindex="-1">
      for recheck in sheet.rechecks { <RecheckRow sheet={sheet} recheck={recheck}/> }
    </ul>
  </div>
}

view NoRechecks(has_heard_all: Bool) {
  <div class="empty card">
    if has_heard_all {
      <Icon name={icons.circle_check}/>
      <h3>"Nothing needs another look"</h3>
      <p>"Every finished bundle is up to date with the instructions."</p>
    } else {
      <Icon name={icons.hourglass}/>
      <h3>"Nothing is listed yet"</h3>
      <p>"Bundles that missed an instruction are listed once it's acknowledged."</p>
    }
  </div>
}

view RecheckRow(sheet: Worksheet, recheck: Recheck) {
  <li>
    <p class="bundle-tag"><small>"Bundle "</small><strong>"{recheck.bundle}"</strong></p>
    <ul class="missed" aria-label="Instructions that bundle {recheck.bundle} missed">
      for number in recheck.instructions {
        heard = sheet.heard.first_where(it => it.notice.number == number)
        <li>
          <span class="instruction-number">"{number}"</span>
          <span class="headline">{heard?.notice.wording.headline else ""}</span>
        </li>
      }
    </ul>
  </li>
}
