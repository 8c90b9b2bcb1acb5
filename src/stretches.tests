import tasks
import test_tabs { css }
import server/scenarios { TestClient, anonymous, becomes_true, kill, start, wait }
import ./account { joined }
import ./main { play }
import ./testing/halls { three_tables_told_twice }
import ./testing/requests {
  add_table, announce, hand, hear, hear_runs, listed_for, seated, stretch_call, tick, whole_record,
}
import ./testing/screens { figures, give_stretch, listed_on, open_stretch_form }
import ./ticking

const anns_list: List<Text> = [
  "1: 1 2", "2: 2", "3: 1 2", "4: 1 2", "5: 1 2", "6: 2", "7: 2", "8: 2",
]

const cys_list: List<Text> = ["1: 1 2", "2: 1 2", "3: 2", "4: 2"]

// Table 2 then lists 101, and 11, 12, 31 and 32 from table 1. Table 3 has 21 and 22 from there.
fn spread_table_1(sue: TestClient, ann: TestClient, bo: TestClient, cy: TestClient) {
  for (first, taker) in [(31, 2), (21, 3), (11, 2)] { hand(sue, 1, taker, from_bundle: first) }
  hear(ann, 1, announce(sue, "Count circles"), 8)
  hear_runs(bo, 2, 3, [(2, 0, 101), (1, 11, 12), (1, 31, 32)])
  hear_runs(cy, 3, 3, [(3, 0, 4), (1, 21, 22)])
}

test "a stretch clears what was both shown and listed within it, in order of number"
    with scenarios {
  play(() => {
    (sue, ann, _, _) = three_tables_told_twice()
    earlier = whole_record(sue)
    var shown = OnScreen()
    for bundle in [7, 6, 3, 2, 1] { shown[bundle] = [2, 1, 9] }
    shown[5] = [2]
    stretch = Stretch { origin: 1, first_bundle: 2, last_bundle: 6 }
    expect ann.send(Server.stretches.tick_off(1, stretch, shown))
      == Outcome { ticked_count: 4, left: [1, 2] }
    expect listed_for(sue, 1) == ["1: 1 2", "4: 1 2", "5: 1", "7: 2", "8: 2"]
    expect listed_for(sue, 3) == cys_list
    expect whole_record(sue)
      == earlier + [
        "Table 1: Ticked off bundle 2 for instruction 2",
        "Table 1: Ticked off bundle 3 for instructions 1 and 2",
        "Table 1: Ticked off bundle 5 for instruction 2",
        "Table 1: Ticked off bundle 6 for instruction 2",
      ]
  })
}

test "a stretch leaves out another table's run that lies within it" with scenarios {
  play(() => {
    (sue, ann, bo, cy) = three_tables_told_twice()
    spread_table_1(sue, ann, bo, cy)
    others = [listed_for(sue, 1), listed_for(sue, 3)]
    expect bo.send(stretch_call(2, 1, 1, 101, [1, 2, 3])) == Outcome { ticked_count: 4, left: [] }
    expect listed_for(sue, 2) == ["101: 2 3"]
    expect [listed_for(sue, 1), listed_for(sue, 3)] == others
  })
}

test "the server refuses numbers that the page wouldn't send" with scenarios {
  play(() => {
    (sue, ann, _, _) = three_tables_told_twice()
    ends = [("6", "2"), ("9", "40"), ("0", "5"), ("1", "1000000"), ("1", "null"), ("3", "3")]
    for (first, last) in ends {
      expect listed_for(sue, 1) == anns_list
      stretch = `{"origin":1,"first_bundle":` + first + `,"last_bundle":` + last + `}`
      body = `{"table":1,"shown":[[3,[1,2]]],"stretch":` + stretch + `}`
      status = ann.post("/_calls/stretches/tick_off", body).status()
      expect status == if first == "3" { 200 } else { 400 }
    }
  })
}

test "only the leaders of the table that holds a stretch can tick it off" with scenarios {
  play(() => {
    (sue, ann, bo, cy) = three_tables_told_twice()
    (earlier, call) = (whole_record(sue), stretch_call(1, 1, 2, 6, [1, 2]))
    for outsider in [bo, cy, sue, joined("mal")] {
      expect outsider.send(call) fails e and e.message == "Only table 1's leaders can do that."
    }

    expect anonymous().send(call) fails e and e.kind is :signed_out
    for (outsider, own) in [(bo, 2), (cy, 3)] {
      expect outsider.send(stretch_call(own, 1, 2, 6, [1, 2])) fails e and e.kind is :invalid
    }

    expect whole_record(sue) == earlier
    expect listed_for(sue, 1) == anns_list and listed_for(sue, 3) == cys_list
    hand(sue, 1, 3)
    expect ann.send(call) fails e and e.message.contains("may have been ticked off or handed on")
    expect listed_for(sue, 3).size == 12
  })
}

test "of leaders whose stretches and ticks overlap at once, one clears each bundle" with scenarios {
  play(() => {
    (sue, ann, _, _) = three_tables_told_twice()
    (di, ed) = (seated(sue, "di", 1), seated(sue, "ed", 1))
    (earlier, first_turn) = (whole_record(sue).size, each(0..3))
    counts = tasks.map_index(3, i => match (first_turn + i) % 3 {
      0 => ann.send(stretch_call(1, 1, 1, 5, [1, 2])).ticked_count
      1 => di.send(stretch_call(1, 1, 4, 8, [1, 2])).ticked_count
      else => if tick(ed, 1, 4, [1, 2]) fails _ { 0 } else { 1 }
    })

    expect counts.sum() == 8 and listed_for(sue, 1).is_empty()
    expect whole_record(sue).size == earlier + 8
  })
}

test "a stretch is saved whole or not at all, even if the server crashes or its disk fails"
    with scenarios {
  play(() => {
    (sue, ann, _, _) = three_tables_told_twice()
    earlier = whole_record(sue).size
    is_confirmed = simulate(() => not (ann.send(stretch_call(1, 1, 2, 6, [1, 2])) fails _))
    (listed, new_lines) = (listed_for(sue, 1), whole_record(sue).size - earlier)
    is_saved = listed == ["1: 1 2", "7: 2", "8: 2"] and new_lines == 5
    expect is_saved or (not is_confirmed and listed == anns_list and new_lines == 0)
  })
}

// ## On the page

test "a leader is asked about a stretch, and each of its bundles gets its own line"
    with scenarios, test_tabs {
  play(() => {
    (sue, ann, _, _) = three_tables_told_twice()
    (earlier, tab) = (whole_record(sue), open_stretch_form(ann))
    expect figures(sue.open_tab("/"))[1] == "13"
    expect not tab.is_visible("They began at")
    wait(2m)
    give_stretch(tab, "2", "6")
    expect tab.is_visible("Tick off 5 bundles, from 2 to 6?")
    expect tab.is_visible("Between them, they're listed for instructions 1 and 2.")
    tab.click("Yes, tick off")
    expect tab.is_visible("5 bundles are ticked off.") and not tab.is_visible("First bundle")
    expect listed_on(tab) == ["1: 1 2", "7: 2", "8: 2"] and listed_for(sue, 3) == cys_list
    expect figures(sue.open_tab("/"))[1] == "8"
    expect whole_record(sue)
      == earlier + [
        "Table 1: Ticked off bundle 2 for instruction 2",
        "Table 1: Ticked off bundle 3 for instructions 1 and 2",
        "Table 1: Ticked off bundle 4 for instructions 1 and 2",
        "Table 1: Ticked off bundle 5 for instructions 1 and 2",
        "Table 1: Ticked off bundle 6 for instruction 2",
      ]

    tab.click("Show all 6")
    expect tab.texts(css(".ticked div small"))
      == List.filled(5, Text("9:02 AM · ann")) + ["9:00 AM · ann"]
    tab.click("Tick off several")
    expect tab.value("First bundle") == "" and tab.value("Last bundle") == ""
  })
}

test "saying no keeps the numbers, and one of a stretch's bundles can be put back alone"
    with scenarios, test_tabs {
  play(() => {
    (sue, ann, _, _) = three_tables_told_twice()
    tab = ann.open_tab("/")
    tab.click("Tick off bundle 4")
    earlier = (whole_record(sue), listed_for(sue, 1))
    tab.click("Tick off several")
    give_stretch(tab, "3", "999")
    expect tab.is_visible("Tick off 5 bundles, from 3 to 8?")
    tab.click("Go back")
    expect (whole_record(sue), listed_for(sue, 1)) == earlier
    expect tab.value("First bundle") == "3" and tab.value("Last bundle") == "999"

    tab.click("Continue")
    tab.click("Yes, tick off")
    expect listed_on(tab) == ["1: 1 2", "2: 2"]
    tab.click("Show all 7")
    tab.click("Put back bundle 5, for instructions 1 and 2")
    expect listed_on(tab) == ["1: 1 2", "2: 2", "5: 1 2"]
  })
}

test "a stretch that's refused says why, and saves nothing" with scenarios, test_tabs {
  play(() => {
    (sue, ann, _, _) = three_tables_told_twice()
    (earlier, tab) = (whole_record(sue), open_stretch_form(ann))
    refusals = [
      ("6", "2", "The last bundle can't be below the first."),
      ("9", "40", "No bundle is listed from 9 to 40."),
      ("0", "5", "Enter a number from 1 to 999,999."),
      ("1", "1000000", "Enter a number from 1 to 999,999."),
      ("1", "x", "Enter a whole number."),
      ("1.5", "3", "Enter a whole number."),
      ("1", "", "This is required."),
    ]
    for (first, last, reason) in refusals {
      give_stretch(tab, first, last)
      expect tab.texts(css(".field-error, .form-error")) == [reason]
    }

    expect whole_record(sue) == earlier and listed_for(sue, 1) == anns_list
    give_stretch(tab, "7", "7")
    expect tab.is_visible("Tick off 1 bundle, number 7?")
    tab.click("Yes, tick off")
    expect tab.is_visible("1 bundle is ticked off.")
    expect listed_on(tab) == anns_list[..6] + ["8: 2"]
  })
}

test "a leader chooses where a stretch began, and the same numbers from elsewhere stay"
    with scenarios, test_tabs {
  play(() => {
    (sue, _, _, cy) = three_tables_told_twice()
    tab = cy.open_tab("/")
    hand(sue, 1, 3)
    earlier = whole_record(sue)
    expect becomes_true(15s, () => listed_on(tab).size == 12)
    tab.click("Tick off several")
    expect tab.texts(css("dialog option")) == ["Table 3", "Table 1"]
    give_stretch(tab, "1", "8")
    expect tab.is_visible("Tick off 4 bundles, from 1 to 4?")
    tab.click("Go back")

    tab.type("They began at", "Table 1")
    give_stretch(tab, "1", "3")
    expect tab.is_visible("Tick off 3 bundles from table 1, from 1 to 3?")
    tab.click("Yes, tick off")
    expect listed_on(tab) == cys_list + anns_list[3..].map(it => it.replace(":", " from table 1:"))
    expect whole_record(sue)
      == earlier + [
        "Table 3: Ticked off bundle 1 from table 1 for instructions 1 and 2",
        "Table 3: Ticked off bundle 2 from table 1 for instruction 2",
        "Table 3: Ticked off bundle 3 from table 1 for instructions 1 and 2",
      ]
  })
}

test "there's nothing to choose if all that a table holds began at one other"
    with scenarios, test_tabs {
  play(() => {
    (sue, _, bo, _) = three_tables_told_twice()
    hand(sue, 2, 3)
    hand(sue, 1, 2)
    tab = open_stretch_form(bo)
    expect not tab.is_visible("They began at")
    give_stretch(tab, "1", "999999")
    tab.click("Yes, tick off")
    expect tab.is_visible("8 bundles are ticked off.") and listed_on(tab).is_empty()
  })
}

test "a stretch crosses from one run into another" with scenarios, test_tabs {
  play(() => {
    (sue, ann, bo, cy) = three_tables_told_twice()
    spread_table_1(sue, ann, bo, cy)
    tab = open_stretch_form(bo)
    tab.type("They began at", "Table 1")
    give_stretch(tab, "12", "31")
    expect tab.is_visible("Tick off 2 bundles from table 1, from 12 to 31?")
    tab.click("Yes, tick off")
    expect listed_on(tab) == ["101: 2 3", "11 from table 1: 3", "32 from table 1: 3"]
    expect listed_for(sue, 3)[4..] == ["21 from table 1: 3", "22 from table 1: 3"]
  })
}

test "only a leader with two or more bundles listed is offered a stretch"
    with scenarios, test_tabs {
  play(() => {
    (sue, _, bo, cy) = three_tables_told_twice()
    _ = cy.send(stretch_call(3, 3, 1, 2, [1, 2]))
    tabs = [bo.open_tab("/"), sue.open_tab("/tables/1"), cy.open_tab("/")]
    expect tabs.map(tab => (Int(listed_on(tab).size), tab.is_visible("Tick off several")))
      == [(1, false), (8, false), (2, true)]
  })
}

test "a stretch passes over what left the list while the leader was asked"
    with scenarios, test_tabs {
  play(() => {
    (sue, ann, _, _) = three_tables_told_twice()
    (di, tab) = (seated(sue, "di", 1), open_stretch_form(ann))
    give_stretch(tab, "2", "6")
    tick(di, 1, 3, [1, 2])
    wait(each(0s, 15s))
    tab.click("Yes, tick off")
    expect tab.is_visible("4 bundles are ticked off. 1 other was no longer listed for that.")
    expect listed_on(tab) == ["1: 1 2", "7: 2", "8: 2"]
    expect whole_record(sue).count(it => it.contains("bundle 3 for")) == 1
  })
}

test "a stretch leaves a bundle that joined the list while the leader was asked"
    with scenarios, test_tabs {
  play(() => {
    (sue, ann, _, _) = three_tables_told_twice()
    tick(ann, 1, 6, [2])
    (di, tab) = (seated(sue, "di", 1), open_stretch_form(ann))
    give_stretch(tab, "2", "7")
    di.send(Server.ticking.put_back(1, 1, 6, [2]))
    expect becomes_true(15s, () => listed_on(tab).size == 8)
    tab.click("Yes, tick off")
    expect tab.is_visible(
      "5 bundles are ticked off. That stretch still needs a look for instruction 2."
    )
    expect listed_on(tab) == ["1: 1 2", "6: 2", "8: 2"]
  })
}

test "a stretch that's overtaken by a new instruction stays listed for that one"
    with scenarios, test_tabs {
  play(() => {
    (sue, ann, _, _) = three_tables_told_twice()
    (di, tab) = (seated(sue, "di", 1), open_stretch_form(ann))
    give_stretch(tab, "2", "7")
    tab.set_network(:late_request(3s))
    tab.click("Yes, tick off")
    tab.set_network(:ok)
    hear(di, 1, announce(sue, "Count circles"), 8)

    message = "6 bundles are ticked off. That stretch still needs a look for instruction 3."
    expect becomes_true(10s, () => tab.is_visible(message))
    wait(5s)  // The page has sent its request again, and the first is still on its way.
    expect listed_on(tab) == ["1: 1 2 3", "2: 3", "3: 3", "4: 3", "5: 3", "6: 3", "7: 3", "8: 2 3"]
  })
}

test "a stretch whose reply is lost is saved once, and lasts through a restart"
    with scenarios, test_tabs {
  play(() => {
    (sue, ann, _, _) = three_tables_told_twice()
    (earlier, tab) = (whole_record(sue).size, open_stretch_form(ann))
    give_stretch(tab, "2", "6")
    tab.set_network(:lost_reply(1))
    tab.click("Yes, tick off")
    kill()
    start([])
    expect becomes_true(45s, () => tab.is_visible("5 bundles are ticked off."))
    expect listed_on(tab) == ["1: 1 2", "7: 2", "8: 2"] and whole_record(sue).size == earlier + 5
  })
}

test "1,000 bundles that missed 30 instructions are ticked off in one go on a phone"
    with scenarios, test_tabs {
  set_time_limit(10m)
  play(() => {
    (sue, _, _, _) = three_tables_told_twice()
    add_table(sue, 4, 1, 1000)
    di = seated(sue, "di", 4)
    for _ in 0..28 { _ = announce(sue, "A ruling") }
    for instruction in 1..=30 { hear(di, 4, instruction, 1000) }
    earlier = whole_record(sue).size

    tab = di.open_tab("/")
    tab.resize(390, 800)
    expect not tab.overflows_horizontally(css("html"))
    tab.click("Tick off several")
    expect not tab.overflows_horizontally(css("dialog[open]"))
    give_stretch(tab, "1", "1000")
    expect tab.is_visible("Tick off 1,000 bundles, from 1 to 1000?")
    expect not tab.overflows_horizontally(css("html"))
    tab.click("Yes, tick off")
    expect tab.is_visible("1,000 bundles are ticked off.")
    expect tab.is_visible("Nothing needs another look") and listed_for(sue, 4).is_empty()
    expect not tab.overflows_horizontally(css("html"))
    expect whole_record(sue).size == earlier + 1000
  })
}
