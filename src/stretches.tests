import tasks
import server/scenarios { TestClient, anonymous }
import ./account { joined }
import ./acknowledging { hear }
import ./handing_on { hand, hear_runs, three_tables }
import ./instructions { announce }
import ./journal { whole_record }
import ./main { play }
import ./rechecks { listed_for }
import ./tables { seated }
import ./ticking { tick }

// As if every bundle from the first to the last had been shown with these instructions.
pub fn stretch_call(
  table: Int,
  origin: Int,
  first_bundle: BundleNumber,
  last_bundle: BundleNumber,
  instructions: List<Int>,
) -> calls.ExportCall<Outcome> {
  var shown = OnScreen()
  for bundle in Int(first_bundle)..=Int(last_bundle) { shown[bundle] = instructions }
  Server.stretches.tick_off(table, Stretch { origin, first_bundle, last_bundle }, shown)
}

// As `three_tables`, but they've then heard instruction 2 after bundles 8, 101 and 4.
fn thirteen_listed() -> (TestClient, TestClient, TestClient, TestClient) {
  (sue, ann, bo, cy) = three_tables()
  hear(ann, 1, announce(sue, "Reject initials"), 8)
  hear(bo, 2, 2, 101)
  hear(cy, 3, 2, 4)
  (sue, ann, bo, cy)
}

const anns_list: List<Text> = [
  "1: 1 2", "2: 2", "3: 1 2", "4: 1 2", "5: 1 2", "6: 2", "7: 2", "8: 2",
]

const cys_list: List<Text> = ["1: 1 2", "2: 1 2", "3: 2", "4: 2"]

// Table 2 then lists 101, and 11, 12, 31 and 32 from table 1. Table 3 has 21 and 22 from there.
fn spread_table_1(sue: TestClient, ann: TestClient, bo: TestClient, cy: TestClient) {
  for (first, taker) in [(31, 2), (21, 3), (11, 2)] { hand(sue, 1, taker, from_bundle: first) }
  hear(ann, 1, announce(sue, "Count circles"), 8)
  hear_runs(bo, 2, 3, [(2, 0, 101), (1, 11, 12), (1, 31, 32)])
  hear_runs(cy, 3, 3, [(3, 0, 4), (1, 21, 22)])
}

test "a stretch clears what was both shown and listed within it, in order of number"
    with scenarios {
  play(() => {
    (sue, ann, _, _) = thirteen_listed()
    earlier = whole_record(sue)
    var shown = OnScreen()
    for bundle in [7, 6, 3, 2, 1] { shown[bundle] = [2, 1, 9] }
    shown[5] = [2]
    stretch = Stretch { origin: 1, first_bundle: 2, last_bundle: 6 }
    expect ann.send(Server.stretches.tick_off(1, stretch, shown))
      == Outcome { ticked_count: 4, left: [1, 2] }
    expect listed_for(sue, 1) == ["1: 1 2", "4: 1 2", "5: 1", "7: 2", "8: 2"]
    expect listed_for(sue, 3) == cys_list
    expect whole_record(sue)
      == earlier + [
        "Table 1: Ticked off bundle 2 for instruction 2",
        "Table 1: Ticked off bundle 3 for instructions 1 and 2",
        "Table 1: Ticked off bundle 5 for instruction 2",
        "Table 1: Ticked off bundle 6 for instruction 2",
      ]
  })
}

test "a stretch leaves out another table's run that lies within it" with scenarios {
  play(() => {
    (sue, ann, bo, cy) = thirteen_listed()
    spread_table_1(sue, ann, bo, cy)
    others = [listed_for(sue, 1), listed_for(sue, 3)]
    expect bo.send(stretch_call(2, 1, 1, 101, [1, 2, 3])) == Outcome { ticked_count: 4, left: [] }
    expect listed_for(sue, 2) == ["101: 2 3"]
    expect [listed_for(sue, 1), listed_for(sue, 3)] == others
  })
}

test "only the leaders of the table that holds a stretch can tick it off" with scenarios {
  play(() => {
    (sue, ann, bo, cy) = thirteen_listed()
    (earlier, call) = (whole_record(sue), stretch_call(1, 1, 2, 6, [1, 2]))
    for outsider in [bo, cy, sue, joined("mal")] {
      expect outsider.send(call) fails e and e.message == "Only table 1's leaders can do that."
    }

    expect anonymous().send(call) fails e and e.kind is :signed_out
    for (outsider, own) in [(bo, 2), (cy, 3)] {
      expect outsider.send(stretch_call(own, 1, 2, 6, [1, 2])) fails e and e.kind is :invalid
    }

    expect whole_record(sue) == earlier
    expect listed_for(sue, 1) == anns_list and listed_for(sue, 3) == cys_list
    hand(sue, 1, 3)
    expect ann.send(call) fails e and e.message.contains("may have been ticked off or handed on")
    expect listed_for(sue, 3).size == 12
  })
}

test "of leaders whose stretches and ticks overlap at once, one clears each bundle" with scenarios {
  play(() => {
    (sue, ann, _, _) = thirteen_listed()
    (di, ed) = (seated(sue, "di", 1), seated(sue, "ed", 1))
    (earlier, first_turn) = (whole_record(sue).size, each(0..3))
    counts = tasks.map_index(3, i => match (first_turn + i) % 3 {
      0 => ann.send(stretch_call(1, 1, 1, 5, [1, 2])).ticked_count
      1 => di.send(stretch_call(1, 1, 4, 8, [1, 2])).ticked_count
      else => if tick(ed, 1, 4, [1, 2]) fails _ { 0 } else { 1 }
    })

    expect counts.sum() == 8 and listed_for(sue, 1).is_empty()
    expect whole_record(sue).size == earlier + 8
  })
}

test "a stretch is saved whole or not at all, even if the server crashes or its disk fails"
    with scenarios {
  play(() => {
    (sue, ann, _, _) = thirteen_listed()
    earlier = whole_record(sue).size
    is_confirmed = simulate(() => not (ann.send(stretch_call(1, 1, 2, 6, [1, 2])) fails _))
    (listed, new_lines) = (listed_for(sue, 1), whole_record(sue).size - earlier)
    is_saved = listed == ["1: 1 2", "7: 2", "8: 2"] and new_lines == 5
    expect is_saved or (not is_confirmed and listed == anns_list and new_lines == 0)
  })
}
