// One table's screen. Its leaders work from it, and a supervisor sees it without their buttons.
import icons { Icon }
import ../../share/phrases
import ../../src/worksheet { Worksheet }
import ./acknowledgements { HeardList, UnheardCard }
import ./bundle_map { BundleMap, Legend }
import ./handing_dialog { HandOnButton }
import ./layout { Shell }
import ./leaders { Leaders }
import ./list_watch
import ./recheck_list { RecheckList }
import ./table_questions { TableQuestions }
import ./ticked_list { TickedList }

view TableScreen(number: Int) at "/tables/{number}" in Shell {
  live sheet = await Server.worksheet.of_table(number)

  <TableSheet sheet={@sheet}/>
}

pub view TableSheet(sheet: Worksheet) {
  live held = sheet.runs.map(it => it.run)
  live watch = list_watch.watcher(sheet.rechecks)

  <title>"Table {sheet.number}"</title>
  <header>
    <hgroup>
      <h1>"Table {sheet.number}"</h1>
      <p>
        if not sheet.setup.area.is_blank() { "{sheet.setup.area} · " }
        "{phrases.holdings(sheet.number, @held)} · "
        <Leaders names={sheet.leaders}/>
      </p>
    </hgroup>
    if sheet.may_hand_on { <HandOnButton giver={sheet.number} held={@held}/> }
    // On a phone the form is below a list that may be long.
    if sheet.is_mine {
      <button class="narrow-only" on.click={Window.focus("doubt")}>
        <Icon name={icons.hand}/>"Ask a question"
      </button>
    }
  </header>
  for notice in sheet.unheard {
    <UnheardCard sheet={sheet} notice={notice} watch={@watch}/>
  }
  <div class="main-and-side">
    <div class="stack sections">
      <RecheckList sheet={sheet} watch={@watch}/>
      if not @held.is_empty() {
        <div class="stack">
          <h2>"All bundles"</h2>
          <BundleMap table={sheet.number} runs={sheet.progress}/>
          <Legend/>
        </div>
      }
      <TickedList sheet={sheet} watch={@watch}/>
    </div>
    <div class="stack sections">
      <TableQuestions sheet={sheet}/>
      if not @held.is_empty() { <HeardList sheet={sheet} watch={@watch}/> }
    </div>
  </div>
}
