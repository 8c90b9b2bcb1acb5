import test_tabs { css }
import server/scenarios
import ./main { play }
import ./testing/halls { two_tables }
import ./testing/requests { announce, hear, listed_for }
import ./testing/screens { hear_by_form, listed_on }

test "a bundle is listed once, with each instruction that it missed" with scenarios, test_tabs {
  play(() => {
    (sue, _, bo) = two_tables()
    tab = bo.open_tab("/")
    expect tab.is_visible("Nothing needs another look")

    hear(bo, 2, announce(sue, "Count ticks"), 102)
    hear(bo, 2, announce(sue, "Use green bands", :from_now), 103)
    _ = announce(sue, "Reject initials")
    tab.reload()
    expect listed_on(tab) == ["101: 1", "102: 1"]

    hear_by_form(tab, 3, "104")
    expect listed_on(tab) == ["101: 1 3", "102: 1 3", "103: 3", "104: 3"]
    expect tab.texts(css(".rechecks > li:first-child .headline"))
      == ["Count ticks", "Reject initials"]
    expect tab.is_visible("4 bundles")
  })
}

test "each table's list goes by its own acknowledgement" with scenarios {
  play(() => {
    (sue, ann, bo) = two_tables()
    instruction = announce(sue, "Count ticks")
    hear(ann, 1, instruction, 1)
    hear(bo, 2, instruction, 0)
    expect listed_for(sue, 1) == ["1: 1"] and listed_for(sue, 2).is_empty()
  })
}

test "an empty list isn't called clear while an instruction is unheard" with scenarios, test_tabs {
  play(() => {
    (sue, ann, _) = two_tables()
    _ = announce(sue, "Count ticks")
    tab = ann.open_tab("/")
    expect tab.is_visible("Nothing is listed yet")
      and not tab.is_visible("Nothing needs another look")
  })
}
