import tasks
import test_tabs { BrowserTab, css }
import server/scenarios { TestClient, wait }
import ./instructions
import ./main { play }
import ./rows { Wording }
import ./testing/halls { three_tables_with_a_tick, two_tables_behind, two_tables_listing }
import ./testing/requests {
  add_table, announce, hand, hear, listed_for, tick, waiting_for, whole_record,
}
import ./testing/screens { choose_reach, write_instruction }
import ./ticking

const box = "Let these go without another look"

const refusal =
  "Instruction 1 still has work outstanding. Tick “{box}”, or choose “Yes, look again”."

// Opens the dialog and fills it in, but doesn't send it.
fn replacing_from_now(supervisor: TestClient, instruction: Int) -> BrowserTab {
  tab = supervisor.open_tab("/instructions")
  tab.click("Replace instruction {instruction}")
  write_instruction(tab, "Reject ticks", :from_now)
  tab
}

fn warning(tab: BrowserTab) -> Text { tab.texts(css(".at-stake")).join("") }

test "work is only let go by agreement, and the record names it" with scenarios, test_tabs {
  play(() => {
    (sue, ann, _) = two_tables_listing(up_to: 5)
    tick(ann, 1, 2, [1])
    earlier = whole_record(sue)
    tab = replacing_from_now(sue, 1)
    expect warning(tab)
      == "4 bundles are listed for instruction 1, and table 2 has yet to acknowledge it."
    expect not tab.is_checked(box)

    tab.click("Send to the hall")
    expect tab.is_visible(refusal) and tab.value("Instruction") == "Reject ticks"
    expect sue.send(Server.instructions.board()).size == 1 and whole_record(sue) == earlier
    expect listed_for(sue, 1) == ["1: 1", "3: 1", "4: 1", "5: 1"]

    tab.click(box)
    tab.click("Send to the hall")
    expect listed_for(sue, 1).is_empty()
    expect whole_record(sue)
      == earlier + [
        "Hall: Issued instruction 2 in place of 1, from now on: Reject ticks",
        "Table 1: Let bundles 1, 3, 4 and 5 go without another look for instruction 1, which instruction 2 replaced",
        "Table 2: Let any finished bundles go without another look. The table hadn't acknowledged instruction 1, which instruction 2 replaced",
      ]
  })
}

test "only what's listed for the replaced instruction is let go" with scenarios, test_tabs {
  play(() => {
    (sue, ann, bo) = two_tables_listing(up_to: 2)
    hear(ann, 1, announce(sue, "Reject initials"), 3)
    for instruction in 1..=2 { hear(bo, 2, instruction, 0) }
    earlier = whole_record(sue)

    tab = replacing_from_now(sue, 1)
    expect warning(tab) == "2 bundles are listed for instruction 1."
    tab.click(box)
    tab.click("Send to the hall")
    expect listed_for(sue, 1) == ["1: 2", "2: 2", "3: 2"]
    expect whole_record(sue)
      == earlier + [
        "Hall: Issued instruction 3 in place of 1, from now on: Reject ticks",
        "Table 1: Let bundles 1 and 2 go without another look for instruction 1, which instruction 3 replaced",
      ]
  })
}

// Table 1 has ticked off the two bundles that missed instruction 1, and table 2 had none.
fn nothing_left() -> (TestClient, TestClient) {
  (sue, ann, bo) = two_tables_listing(up_to: 2)
  for bundle in 1..=2 { tick(ann, 1, bundle, [1]) }
  hear(bo, 2, 1, 0)
  (sue, ann)
}

test "a replacement that lets nothing go needs no agreement" with scenarios, test_tabs {
  play(() => {
    (sue, _) = nothing_left()
    (earlier, tab) = (whole_record(sue), replacing_from_now(sue, 1))
    expect not tab.is_visible(box)
    tab.click("Send to the hall")
    expect whole_record(sue)
      == earlier + ["Hall: Issued instruction 2 in place of 1, from now on: Reject ticks"]
  })
}

test "a bundle that's put back after the dialog opened isn't let go unasked"
    with scenarios, test_tabs {
  play(() => {
    (sue, ann) = nothing_left()
    tab = replacing_from_now(sue, 1)
    tab.set_network(:late_request(5s))
    tab.click("Send to the hall")
    expect not tab.is_visible(box)
    ann.send(Server.ticking.put_back(1, 1, 2, [1]))
    tab.set_network(:ok)

    wait(30s)
    expect tab.is_visible(refusal) and tab.is_visible(box)
    expect warning(tab) == "1 bundle is listed for instruction 1." and not tab.is_checked(box)
    expect tab.value("Instruction") == "Reject ticks" and listed_for(sue, 1) == ["2: 1"]
  })
}

test "an unagreed replacement that races a put-back is only accepted if it's first" with scenarios {
  play(() => {
    (sue, ann) = nothing_left()
    wording = Wording { headline: "Reject ticks", details: "", reach: :from_now }
    (earlier, sues_turn) = (whole_record(sue), each(0, 1))
    replies = tasks.map_index(2, i => if i == sues_turn {
      sue.post_call(Server.instructions.issue(1, wording, []))
    } else {
      ann.post_call(Server.ticking.put_back(1, 1, 2, [1]))
    })

    put_back = "Table 1: Put back bundle 2 for instruction 1"
    if replies[sues_turn].status() == 200 {
      issued = "Hall: Issued instruction 2 in place of 1, from now on: Reject ticks"
      expect whole_record(sue) == earlier + [issued, put_back] and listed_for(sue, 1).is_empty()
    } else {
      expect whole_record(sue) == earlier + [put_back] and listed_for(sue, 1) == ["2: 1"]
    }
  })
}

test "the agreement covers what's outstanding when the instruction is saved"
    with scenarios, test_tabs {
  play(() => {
    (sue, ann, bo) = two_tables_behind()
    tab = replacing_from_now(sue, 1)
    expect warning(tab)
      == "0 bundles are listed for instruction 1, and tables 1 and 2 have yet to acknowledge it."
    tab.click("Send to the hall")
    expect tab.is_visible(refusal)

    tab.click(box)
    hear(bo, 2, 1, 101)
    hear(ann, 1, 1, 0)
    wait(each(0s, 15s))
    earlier = whole_record(sue)
    tab.click("Send to the hall")
    expect whole_record(sue)
      == earlier + [
        "Hall: Issued instruction 2 in place of 1, from now on: Reject ticks",
        "Table 2: Let bundle 101 go without another look for instruction 1, which instruction 2 replaced",
      ]
  })
}

test "the box is unticked each time that it's offered" with scenarios, test_tabs {
  play(() => {
    (sue, ann, _) = two_tables_listing(up_to: 5)
    tick(ann, 1, 2, [1])
    tab = replacing_from_now(sue, 1)
    tab.click(box)
    choose_reach(tab, :work_done)
    choose_reach(tab, :from_now)
    expect not tab.is_checked(box)

    tab.click(box)
    if each(true, false) { tab.reload() } else { tab.click("Cancel") }
    tab.click("Replace instruction 1")
    choose_reach(tab, :from_now)
    expect not tab.is_checked(box)
  })
}

test "other replacements need no agreement, and add only the hall's line"
    with scenarios, test_tabs {
  play(() => {
    (sue, _, _) = two_tables_listing(up_to: 5)
    (earlier, first) = (whole_record(sue), replacing_from_now(sue, 1))
    choose_reach(first, :work_done)
    expect not first.is_visible(box)
    first.click("Send to the hall")

    second = replacing_from_now(sue, announce(sue, "Use green bands", :from_now))
    expect not second.is_visible(box)
    second.click("Send to the hall")
    expect whole_record(sue)
      == earlier + [
        "Hall: Issued instruction 2 in place of 1, applying to work already done: Reject ticks",
        "Hall: Issued instruction 3, from now on: Use green bands",
        "Hall: Issued instruction 4 in place of 3, from now on: Reject ticks",
      ]
  })
}

test "work that's let go is recorded under its holder" with scenarios, test_tabs {
  play(() => {
    (sue, _, _, _) = three_tables_with_a_tick()
    hand(sue, 1, 2)
    (earlier, tab) = (whole_record(sue), replacing_from_now(sue, 1))
    expect warning(tab) == "6 bundles are listed for instruction 1."
    tab.click(box)
    tab.click("Send to the hall")
    expect whole_record(sue)
      == earlier + [
        "Hall: Issued instruction 2 in place of 1, from now on: Reject ticks",
        "Table 2: Let bundles 1, 3, 4 and 5 from table 1 go without another look for instruction 1, which instruction 2 replaced",
        "Table 3: Let bundles 1 and 2 go without another look for instruction 1, which instruction 2 replaced",
      ]
    expect waiting_for(sue) == [2, 3]
  })
}

test "a table's line names both its listed bundles and a run that hadn't heard"
    with scenarios, test_tabs {
  play(() => {
    (sue, _, _, _) = three_tables_with_a_tick()
    add_table(sue, 4, 1, 9)
    hand(sue, 1, 3)
    hand(sue, 4, 3)
    (earlier, tab) = (whole_record(sue), replacing_from_now(sue, 1))
    expect warning(tab)
      == "6 bundles are listed for instruction 1, and table 3 has yet to acknowledge it."
    tab.click(box)
    tab.click("Send to the hall")

    reason = "instruction 1, which instruction 2 replaced"
    listed = "Let bundles 1 and 2, and bundles 1, 3, 4 and 5 from table 1 go without another look"
    unknown = "Let any finished bundles among bundles 1 to 9 from table 4 go without another look"
    expect whole_record(sue)[earlier.size + 1..] == [
      "Table 3: {listed} for {reason}. {unknown}. The table hadn't acknowledged {reason}, for those",
    ]
  })
}
