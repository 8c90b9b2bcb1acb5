// What scenes do on a page, and read from it.
import test_tabs { BrowserTab, css }
import server/scenarios { TestClient, wait }
import ../rows { Reach }

// ## A leader's screen

// Reads a table's list from its screen, in the form that `listed_for` gives.
pub fn listed_on(tab: BrowserTab) -> List<Text> {
  var lines = List<Text>()
  for i, bundle in tab.texts(css(".rechecks .bundle-tag")) {
    missed = tab.texts(css(".rechecks > li:nth-child({i + 1}) .instruction-number"))
    lines.push("{bundle.words().list()[1..].join(" ")}: {missed.join(" ")}")
  }

  lines
}

pub fn hear_by_form(tab: BrowserTab, instruction: Int, last_finished: Str) {
  tab.type("Last bundle finished before instruction {instruction}", last_finished)
  tab.click("Acknowledge instruction {instruction}")
}

// Fills in the form, but doesn't save it. `run` is its name, if the table has to say which.
pub fn begin_correction(tab: BrowserTab, instruction: Int, last_finished: Str, run: Str? = none) {
  for_run = run.map(it => ", for {it}") else ""
  tab.click("Correct the bundle for instruction {instruction}{for_run}")
  tab.type("The last bundle finished was", last_finished)
}

pub fn correct_by_form(tab: BrowserTab, instruction: Int, last_finished: Str, run: Str? = none) {
  begin_correction(tab, instruction, last_finished, run)
  tab.click("Save")
}

pub fn open_stretch_form(leader: TestClient) -> BrowserTab {
  tab = leader.open_tab("/")
  tab.click("Tick off several")
  tab
}

// Fills in the open form, and leaves its question unanswered.
pub fn give_stretch(tab: BrowserTab, first: Str, last: Str) {
  tab.type("First bundle", first)
  tab.type("Last bundle", last)
  tab.click("Continue")
}

// Asks for a stretch and says yes. It closes the form again if the stretch is stopped.
pub fn try_stretch(tab: BrowserTab, first: Int, last: Int) {
  tab.click("Tick off several")
  give_stretch(tab, "{first}", "{last}")
  tab.click("Yes, tick off")
  if tab.is_visible("Continue") { tab.click("Cancel") }
}

// ## A supervisor's screens

// Gives the tables yet to acknowledge, the bundles to look at, and the questions waiting.
pub fn figures(tab: BrowserTab) -> List<Text> { tab.texts(css(".stats dd")) }

pub fn search_for(tab: BrowserTab, words: Str) {
  tab.type(css("input[type=search]"), words)
  wait(2s)
}

// Fills in the open dialog, but doesn't send it.
pub fn write_instruction(tab: BrowserTab, headline: Str, reach: Reach = :work_done) {
  tab.type("Instruction", headline)
  choose_reach(tab, reach)
}

pub fn choose_reach(tab: BrowserTab, reach: Reach) { tab.click(css("input[value={reach.name}]")) }
