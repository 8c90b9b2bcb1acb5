// What scenes do on a page, and read from it.
import test_tabs { BrowserTab, css }

pub fn hear_by_form(tab: BrowserTab, instruction: Int, last_finished: Str) {
  tab.type("Last bundle finished before instruction {instruction}", last_finished)
  tab.click("Acknowledge instruction {instruction}")
}

// Reads a table's list from its screen, in the form that `listed_for` gives.
pub fn listed_on(tab: BrowserTab) -> List<Text> {
  var lines = List<Text>()
  for i, bundle in tab.texts(css(".rechecks .bundle-tag")) {
    missed = tab.texts(css(".rechecks > li:nth-child({i + 1}) .instruction-number"))
    lines.push("{bundle.words().list()[1..].join(" ")}: {missed.join(" ")}")
  }

  lines
}
