import test_tabs { BrowserTab, css }
import server/scenarios { TestClient }
import ../share/phrases { from_table }
import ./acknowledging { hear, hear_by_form }
import ./instructions { announce }
import ./main { play }
import ./tables { two_tables }
import ./worksheet

// Gives a line for each listed bundle, such as "3: 1 2" for a bundle 3 that missed two
// instructions, or "3 from table 4: 1 2".
pub fn listed_for(viewer: TestClient, table: Int) -> List<Text> {
  viewer.send(Server.worksheet.of_table(table)).rechecks.map(recheck => {
    "{recheck.bundle}{from_table(table, recheck.origin)}: {recheck.instructions.map(number => "{number}").join(" ")}"
  })
}

// Reads the same lines from a table's screen.
pub fn listed_on(tab: BrowserTab) -> List<Text> {
  var lines = List<Text>()
  for i, bundle in tab.texts(css(".rechecks .bundle-tag")) {
    missed = tab.texts(css(".rechecks > li:nth-child({i + 1}) .instruction-number"))
    lines.push("{bundle.words().list()[1..].join(" ")}: {missed.join(" ")}")
  }

  lines
}

test "a bundle is listed once, with each instruction that it missed" with scenarios, test_tabs {
  play(() => {
    (sue, _, bo) = two_tables()
    tab = bo.open_tab("/")
    expect tab.is_visible("Nothing needs another look")

    hear(bo, 2, announce(sue, "Count ticks"), 102)
    hear(bo, 2, announce(sue, "Use green bands", :from_now), 103)
    _ = announce(sue, "Reject initials")
    tab.reload()
    expect listed_on(tab) == ["101: 1", "102: 1"]

    hear_by_form(tab, 3, "104")
    expect listed_on(tab) == ["101: 1 3", "102: 1 3", "103: 3", "104: 3"]
    expect tab.texts(css(".rechecks > li:first-child .headline"))
      == ["Count ticks", "Reject initials"]
    expect tab.is_visible("4 bundles")
  })
}

test "each table's list goes by its own acknowledgement" with scenarios {
  play(() => {
    (sue, ann, bo) = two_tables()
    instruction = announce(sue, "Count ticks")
    hear(ann, 1, instruction, 1)
    hear(bo, 2, instruction, 0)
    expect listed_for(sue, 1) == ["1: 1"] and listed_for(sue, 2).is_empty()
  })
}

test "an empty list isn't called clear while an instruction is unheard" with scenarios, test_tabs {
  play(() => {
    (sue, ann, _) = two_tables()
    _ = announce(sue, "Count ticks")
    tab = ann.open_tab("/")
    expect tab.is_visible("Nothing is listed yet")
      and not tab.is_visible("Nothing needs another look")
  })
}
