import tasks
import test_tabs { css }
import server/scenarios { anonymous, becomes_true, kill, start, wait }
import ./account { joined }
import ./main { play }
import ./testing/halls { three_tables_listing, two_tables, two_tables_listing }
import ./testing/requests { announce, hand, hear, listed_for, seated, tick }
import ./testing/screens { correct_by_form, listed_on }
import ./worksheet

test "a tick clears every instruction that's shown, for just that bundle"
    with scenarios, test_tabs {
  play(() => {
    (sue, ann, _) = two_tables_listing(up_to: 3)
    hear(ann, 1, announce(sue, "Reject initials"), 4)
    tab = ann.open_tab("/")
    tab.click("Tick off bundle 2")
    expect listed_on(tab) == ["1: 1 2", "3: 1 2", "4: 2"]
  })
}

test "a tick that's overtaken by a new instruction leaves the bundle listed for that one"
    with scenarios, test_tabs {
  play(() => {
    (sue, ann, _) = two_tables_listing(up_to: 3)
    (cy, tab) = (seated(sue, "cy", 1), ann.open_tab("/"))
    tab.set_network(:late_request(3s))
    tab.click("Tick off bundle 2")
    tab.set_network(:ok)
    hear(cy, 1, announce(sue, "Reject initials"), 3)

    expect becomes_true(10s, () => tab.is_visible("Bundle 2 stays on the list for instruction 2."))
    wait(5s)  // The page has sent its request again, and the first is still on its way.
    expect listed_on(tab) == ["1: 1 2", "2: 2", "3: 1 2"]
  })
}

test "a ticked bundle comes back for a later instruction, even if the tick named that too"
    with scenarios {
  play(() => {
    (sue, ann, _) = two_tables_listing(up_to: 3)
    later = announce(sue, "Reject initials")
    tick(ann, 1, 2, [1, later])
    expect tick(ann, 1, 4, [1, later]) fails e and e.message.contains("isn't listed")
    hear(ann, 1, later, 4)
    expect listed_for(ann, 1) == ["1: 1 2", "2: 2", "3: 1 2", "4: 2"]
  })
}

test "nobody ticks off for a table that they don't lead" with scenarios, test_tabs {
  play(() => {
    (sue, _, bo) = two_tables_listing(up_to: 3)
    tab = sue.open_tab("/tables/1")
    expect listed_on(tab).size == 3 and not tab.is_visible("Tick off bundle 2")
    for outsider in [sue, bo, joined("mal")] {
      expect tick(outsider, 1, 2, [1]) fails e
        and e.message == "Only table 1's leaders can do that."
    }

    expect tick(anonymous(), 1, 2, [1]) fails e and e.kind is :signed_out
  })
}

test "of two leaders who tick a bundle at once, one is told that the other has" with scenarios {
  play(() => {
    (sue, ann, _) = two_tables_listing(up_to: 3)
    leaders = [ann, seated(sue, "cy", 1)]
    call = Server.ticking.tick_off(1, Seen.of(Recheck { origin: 1, bundle: 2, instructions: [1] }))
    replies = tasks.map_index(2, i => leaders[i].post_call(call))
    expect replies.count(reply => reply.status() == 200) == 1
    expect replies.count(reply => reply.contains("has already ticked off bundle 2.")) == 1
  })
}

test "two leaders who tick a bundle at once for different instructions are each named"
    with scenarios {
  play(() => {
    (sue, ann, _) = two_tables_listing(up_to: 3)
    leaders = [ann, seated(sue, "cy", 1)]
    hear(ann, 1, announce(sue, "Reject initials"), 3)
    _ = tasks.map_index(2, i => {
      shown = Recheck { origin: 1, bundle: 2, instructions: [i + 1] }
      leaders[i].post_call(Server.ticking.tick_off(1, Seen.of(shown)))
    })

    ticked = ann.send(Server.worksheet.of_table(1)).ticked_off.sorted_by(it => it.by)
    expect ticked.map(it => it.by) == ["ann", "cy"]
    expect ticked.map(it => it.instructions) == [[1], [2]]
  })
}

test "a tick whose reply is lost shows no error, and lasts through a restart"
    with scenarios, test_tabs {
  play(() => {
    (_, ann, _) = two_tables_listing(up_to: 3)
    tab = ann.open_tab("/")
    tab.set_network(:lost_reply(1))
    tab.click("Tick off bundle 2")
    kill()
    start([])
    wait(45s)
    expect listed_on(tab) == ["1: 1", "3: 1"] and not tab.has_text(css("body"), "already ticked")
  })
}

test "a tick is saved whole or not at all, even if the server crashes or its disk fails"
    with scenarios {
  play(() => {
    (sue, ann, _) = two_tables_listing(up_to: 3)
    hear(ann, 1, announce(sue, "Reject initials"), 3)
    call =
      Server.ticking.tick_off(1, Seen.of(Recheck { origin: 1, bundle: 1, instructions: [1, 2] }))
    is_confirmed = simulate(() => not (ann.send(call) fails _))
    listed = listed_for(ann, 1)
    is_saved = listed == ["2: 1 2", "3: 1 2"]
    expect is_saved or (not is_confirmed and listed == ["1: 1 2", "2: 1 2", "3: 1 2"])
  })
}

test "putting a bundle back undoes one tick, and leaves an earlier one" with scenarios, test_tabs {
  play(() => {
    (sue, ann, _) = two_tables_listing(up_to: 3)
    tick(ann, 1, 2, [1])
    hear(ann, 1, announce(sue, "Reject initials"), 3)
    tab = ann.open_tab("/")
    for bundle in [2, 1] {
      wait(1m)
      tab.click("Tick off bundle {bundle}")
    }

    expect tab.texts(css(".ticked div span")) == [
      "Bundle 1, for instructions 1 and 2",
      "Bundle 2, for instruction 2",
      "Bundle 2, for instruction 1",
    ]
    tab.click("Put back bundle 2, for instruction 2")
    expect listed_on(tab) == ["2: 2", "3: 1 2"]
  })
}

test "only the latest ticks are shown until the leader asks for all" with scenarios, test_tabs {
  play(() => {
    (sue, ann, _) = two_tables()
    hear(ann, 1, announce(sue, "Count ticks"), 6)
    for bundle in 1..=6 { tick(ann, 1, bundle, [1]) }
    tab = ann.open_tab("/")
    expect tab.count(css(".ticked li")) == 4
    tab.click("Show all 6")
    expect tab.count(css(".ticked li")) == 6
  })
}

test "a bundle is put back once, and only by its own table" with scenarios {
  play(() => {
    (sue, ann, bo) = two_tables_listing(up_to: 3)
    tick(ann, 1, 2, [1])
    call = Server.ticking.put_back(1, 1, 2, [1])
    for outsider in [sue, bo] { expect outsider.send(call) fails e and e.kind is :forbidden }
    ann.send(call)
    expect ann.send(call) fails e and e.message == "Bundle 2 has already been put back."
  })
}

test "each message about a tick names a bundle by where it began" with scenarios, test_tabs {
  play(() => {
    (sue, _, _, cy) = three_tables_listing(up_to: 8)
    ed = seated(sue, "ed", 3)
    hand(sue, 1, 3)
    tab = cy.open_tab("/")
    tab.click("Tick off bundle 3 from table 1")
    expect tab.is_visible("Bundle 3 from table 1 is ticked off.")
    expect tab.texts(css(".ticked div span")) == ["Bundle 3 from table 1, for instruction 1"]
    expect tick(ed, 3, 3, [1], origin: 1) fails e
      and e.message == "cy has already ticked off bundle 3 from table 1."

    tab.click("Put back bundle 3 from table 1, for instruction 1")
    expect ed.send(Server.ticking.put_back(3, 1, 3, [1])) fails e
      and e.message == "Bundle 3 from table 1 has already been put back."

    correct_by_form(tab, 1, "2", run: "bundles 1 to 40 from table 1")
    expect tick(ed, 3, 3, [1], origin: 1) fails e
      and e.message == "Bundle 3 from table 1 isn't listed for that any more."
  })
}

test "a request that's far larger than any page sends is refused" with scenarios {
  play(() => {
    (_, ann, _) = two_tables_listing(up_to: 3)
    instructions = List.filled(50_000, 1)
    ticking_off =
      Server.ticking.tick_off(1, Seen.of(Recheck { origin: 1, bundle: 2, instructions }))
    expect ann.post_call(ticking_off).status() == 413
    expect ann.post_call(Server.ticking.put_back(1, 1, 2, instructions)).status() == 413
  })
}
