import calls { Edit }
import tasks
import test_tabs { BrowserTab, css }
import server/scenarios { TestClient, becomes_true }
import ./home
import ./main { play }
import ./tables
import ./testing/halls { three_tables_listing, three_tables_with_a_tick }
import ./testing/requests {
  announce, correction, hand, hear, hear_runs, listed_for, tick, waiting_for, whole_record,
}
import ./testing/screens { correct_by_form, figures, listed_on }
import ./ticking
import ./worksheet

fn is_clear(supervisor: TestClient) -> Bool {
  supervisor.send(Server.home.screen()) is :whole_hall(overview) and overview.is_clear
}

fn lists(sue: TestClient) -> List<List<Text>> { [1, 2, 3].map(table => listed_for(sue, table)) }

test "the taker reports a part, and its bundles are listed there" with scenarios {
  play(() => {
    (sue, ann, bo, _) = three_tables_with_a_tick()
    (earlier, listed) = (whole_record(sue), lists(sue))
    hand(sue, 1, 2, from_bundle: 31)
    expect lists(sue) == listed and waiting_for(sue).is_empty()

    expect hear(ann, 1, announce(sue, "Reject initials"), 31) fails e
      and e.message == "Your table has bundles 1 to 30. Enter one of those, or 0 for none."
    hear(ann, 1, 2, 6)
    hear_runs(bo, 2, 2, [(2, 0, 102), (1, 31, 33)])
    expect listed_for(sue, 1) == ["1: 1 2", "2: 2", "3: 1 2", "4: 1 2", "5: 1 2", "6: 2"]
    expect listed_for(sue, 2)
      == ["101: 2", "102: 2", "31 from table 1: 2", "32 from table 1: 2", "33 from table 1: 2"]

    for (outsider, table) in [(ann, 1), (ann, 2), (sue, 1), (sue, 2)] {
      expect tick(outsider, table, 31, [2], origin: 1) fails e and e.kind is :forbidden
    }

    tick(bo, 2, 31, [2], origin: 1)
    expect whole_record(sue)
      == earlier + [
        "Table 1: Handed bundles 31 to 40 on to table 2",
        "Table 2: Took over bundles 31 to 40 from table 1, which table 1 held",
        "Hall: Issued instruction 2, applying to work already done: Reject initials",
        "Table 1: Acknowledged instruction 2 after bundle 6",
        "Table 2: Acknowledged instruction 2 after bundle 102 and after bundle 33 from table 1",
        "Table 2: Ticked off bundle 31 from table 1 for instruction 2",
      ]
  })
}

test "a refusal says why, and saves nothing" with scenarios {
  play(() => {
    (sue, ann, bo, _) = three_tables_with_a_tick()
    earlier = whole_record(sue)
    allowed = Proposal { giver: 1, origin: 1, start: 0, from_bundle: 6, taker: 2 }
    shown = sue.send(Server.handing_on.preview(allowed))
    refusals = [
      (Proposal { ..allowed, from_bundle: 5 }, "has to begin above bundle 5, which is reported"),
      (Proposal { ..allowed, from_bundle: 41 }, "This run has bundles 1 to 40."),
      (Proposal { ..allowed, taker: 1 }, "Choose a different table."),
      (Proposal { ..allowed, taker: 9 }, "There's no table 9."),
      (Proposal { ..allowed, giver: 3 }, "Table 3 doesn't hold that run."),
      (Proposal { ..allowed, start: 6 }, "There's no such run."),
      (
        Proposal { giver: 2, origin: 2, start: 0, from_bundle: 101, taker: 1 },
        "run's first bundle",
      ),
    ]

    for (proposal, reason) in refusals {
      expect sue.send(Server.handing_on.preview(proposal)) fails e and e.message.contains(reason)
      expect sue.send(Server.handing_on.hand_on(Seen.of(Handover { ..shown, proposal }))) fails e
        and e.message.contains(reason)
    }

    call = Server.handing_on.hand_on(Seen.of(shown))
    for leader in [ann, bo] { expect leader.send(call) fails e and e.kind is :forbidden }
    expect whole_record(sue) == earlier

    _ = announce(sue, "Reject initials")
    expect sue.send(call) fails e and e.message == "Table 2 has yet to acknowledge instruction 2."
    hear(bo, 2, 2, 0)
    sue.send(call)
    expect waiting_for(sue) == [1, 2, 3]
  })
}

test "a table that has gone home isn't waited for, and can't take its run back" with scenarios {
  play(() => {
    (sue, ann, bo, cy) = three_tables_with_a_tick()
    hear(bo, 2, announce(sue, "Reject initials"), 0)
    hear(cy, 3, 2, 2)
    hand(sue, 1, 2)
    expect waiting_for(sue) == [2]
    expect hear(ann, 1, 2, 7) fails e and e.message.contains("is closed")
    expect hand(sue, 3, 2) fails e and e.message == "Table 2 has yet to acknowledge instruction 2."

    expect hear_runs(bo, 2, 2, [(1, 0, 4)]) fails e
      and e.message.contains("already finished bundle 5 from table 1 at instruction 1")
    hear_runs(bo, 2, 2, [(1, 0, 7)])
    missed = ["1 2", "2", "1 2", "1 2", "1 2", "2", "2"]
    expect listed_for(sue, 2) == List.filled_by(7, i => "{i + 1} from table 1: {missed[i]}")

    for bundle in 1..=2 { tick(cy, 3, bundle, [1, 2]) }
    for bundle in 1..=7 {
      expect not is_clear(sue)
      tick(bo, 2, bundle, [1, 2], origin: 1)
    }

    expect is_clear(sue)
    expect hand(sue, 2, 1, run: (1, 0)) fails e
      and e.message == "Table 1 never acknowledged instruction 2, so it can't take a run."
  })
}

test "a run can be handed back or on, and never joins another" with scenarios {
  play(() => {
    (sue, _, bo, _) = three_tables_with_a_tick()
    listed = lists(sue)
    hand(sue, 1, 2)
    hand(sue, 2, 1, run: (1, 0))
    expect lists(sue) == listed

    hand(sue, 1, 2, from_bundle: 31)
    hand(sue, 2, 3, from_bundle: 36, run: (1, 31))
    _ = announce(sue, "Reject initials")
    earlier = whole_record(sue)
    expect hear_runs(bo, 2, 2, [(2, 0, 102), (1, 31, 36)]) fails e
      and e.message.contains("This run has bundles 31 to 35 from table 1.")
    expect hear_runs(bo, 2, 2, [(2, 0, 102)]) fails e
      and e.message == "Enter a number for bundles 31 to 35 from table 1 too."
    expect whole_record(sue) == earlier and lists(sue) == listed

    hear_runs(bo, 2, 2, [(2, 0, 102), (1, 31, 35)])
    hand(sue, 3, 2, run: (1, 36))
    expect bo.send(Server.worksheet.of_table(2)).runs.map(it => it.run.last_bundle) == [110, 35, 40]
  })
}

// Fills in the dialog, and leaves its question open.
fn propose(tab: BrowserTab, from_bundle: Str, taker: Str) {
  if not tab.is_visible("Continue") { tab.click("Hand bundles on") }
  tab.type("From bundle (optional)", from_bundle)
  tab.type("To table", taker)
  tab.click("Continue")
}

test "a whole run goes with its list, ticks and numbers, once the supervisor has agreed"
    with scenarios, test_tabs {
  play(() => {
    (sue, ann, _, cy) = three_tables_with_a_tick()
    (office, behind, floor) = (sue.open_tab("/tables/1"), ann.open_tab("/"), cy.open_tab("/"))
    expect not behind.is_visible("Hand bundles on")
    propose(office, "", "3")
    expect office.is_visible("Hand bundles 1 to 40 on to table 3?")
    expect office.is_visible("Of those, 4 bundles are listed for another look. Table 1 will close.")
    office.click("Go back")
    expect listed_for(sue, 1).size == 4

    office.click("Continue")
    behind.set_network(:offline)
    office.click("Hand them on")
    behind.click("Tick off bundle 3")
    behind.set_network(:ok)
    refusal = "Your table doesn't hold bundle 3. It may have been handed on."
    expect becomes_true(15s, () => behind.has_text(css("body"), refusal))

    handed = [1, 3, 4, 5].map(bundle => "{bundle} from table 1: 1")
    expect becomes_true(15s, () => listed_on(floor) == ["1: 1", "2: 1"] + handed)
    for tab in [office, behind] { expect tab.is_visible("This table is closed") }
    expect not office.is_visible("Hand bundles on")
    office.click("Hall")
    expect figures(office) == ["0 of 3", "6", "0"]
    expect office.texts(css(".table-card .status"))
      == ["Closed", "Up to date", "6 bundles to look at"]
    expect office.count(css("a[href='/tables/3'] .bundle-strip span")) == 60

    expect floor.texts(css(".run-name")) == ["Bundles 1 to 20", "Bundles 1 to 40 from table 1"]
    expect floor.texts(css(".bundle-map .mark-needs_look")) == ["1", "2", "1", "3", "4", "5"]
    expect floor.texts(css(".ticked div small")) == ["9:00 AM · ann"]
    expect floor.texts(css(".heard small")) == ["9:00 AM · cy", "9:00 AM · ann"]
    floor.click("Tick off bundle 1 from table 1")
    expect listed_on(floor) == ["1: 1", "2: 1"] + handed[1..]

    floor.click("Put back bundle 2 from table 1, for instruction 1")
    correct_by_form(floor, 1, "6", run: "bundles 1 to 40 from table 1")
    expect listed_on(floor) == ["1: 1", "2: 1"] + List.filled_by(5, i => "{i + 2} from table 1: 1")
    expect whole_record(sue).last()
      == "Table 3: Corrected instruction 1: heard after bundle 6 from table 1, and not after bundle 5 from table 1"
    expect ann.send(Server.ticking.put_back(1, 1, 1, [1])) fails e and e.kind is :forbidden
    expect ann.send(correction(1, 1, Edit.of(6, 0))) fails e and e.kind is :forbidden
  })
}

test "each table's form asks about the runs that await the instruction" with scenarios, test_tabs {
  play(() => {
    (sue, ann, bo, _) = three_tables_with_a_tick()
    (_, office) = (announce(sue, "Reject initials"), sue.open_tab("/tables/1"))
    propose(office, "6", "2")
    expect office.texts(css(".field-error")) == ["Table 2 has yet to acknowledge instruction 2."]
    hear(bo, 2, 2, 0)
    office.click("Continue")
    expect office.is_visible("Hand bundles 6 to 40 on to table 2?")
    expect office.has_text(
      css("body"),
      "0 bundles are listed for another look. Table 1 will stay open.",
    )
    office.click("Hand them on")

    (giver, taker, field) =
      (ann.open_tab("/"), bo.open_tab("/"), "Last bundle finished before instruction 2")
    expect giver.texts(css("hgroup p")) == ["Ward 1 · Bundles 1–5 · ann"]
      and giver.value(field) == "5"
    expect taker.count(css(".run-field")) == 1
    expect taker.value("{field}, for bundles 6 to 40 from table 1") == ""
    expect taker.texts(css(".heard strong")).last()
      == "Heard before any of bundles 6 to 40 from table 1"
    expect taker.texts(css(".heard small")).last() == "9:00 AM · ann"
  })
}

test "a heading names up to three runs, and then only counts them" with scenarios, test_tabs {
  play(() => {
    (sue, _, bo, _) = three_tables_listing(up_to: 8)
    for first in [31, 21] { hand(sue, 1, 2, from_bundle: first) }
    tab = bo.open_tab("/")
    expect tab.texts(css("hgroup p"))
      == ["Ward 2 · Bundles 101–110, and 21–30 from table 1, and 31–40 from table 1 · bo"]

    hand(sue, 3, 2)
    expect becomes_true(
      15s,
      () => tab.texts(css("hgroup p")) == ["Ward 2 · 4 runs of bundles · bo"],
    )
    expect sue.open_tab("/tables").texts(css(".holds-now"))[1] == "Holds now: 4 runs of bundles"
    expect tab.texts(css(".run-name")) == [
      "Bundles 101 to 110",
      "Bundles 21 to 30 from table 1",
      "Bundles 31 to 40 from table 1",
      "Bundles 1 to 20 from table 3",
    ]
  })
}

test "a refused number is marked at its own run, and a finished run's is filled in"
    with scenarios, test_tabs {
  play(() => {
    (sue, _, bo, _) = three_tables_with_a_tick()
    hand(sue, 1, 2, from_bundle: 31)
    office = sue.open_tab("/tables/2")
    office.click("Hand bundles on")
    office.type("Run", "Bundles 31 to 40 from table 1")
    propose(office, "36", "3")
    office.click("Hand them on")

    (_, tab) = (announce(sue, "Reject initials"), bo.open_tab("/"))
    (own, taken) = ("for bundles 101 to 110", "for bundles 31 to 35 from table 1")
    tab.type("Last bundle finished before instruction 2, {own}", "102")
    for number in ["", "36", "35"] {
      expect listed_for(sue, 2).is_empty()
      tab.type("Last bundle finished before instruction 2, {taken}", number)
      tab.click("Acknowledge instruction 2")
      expect tab.count(css(".run-field:nth-of-type(2) .field-error"))
        == if number == "35" { 0 } else { 1 }
    }

    _ = announce(sue, "Count circles")
    tab.reload()
    expect listed_on(tab).size == 7
    expect tab.value("Last bundle finished before instruction 3, {own}") == ""
    expect tab.value("Last bundle finished before instruction 3, {taken}") == "35"
  })
}

test "a table holds up to 20 runs, and acknowledges for them all on a phone"
    with scenarios, test_tabs {
  set_time_limit(2m)
  play(() => {
    (sue, _, bo, _) = three_tables_with_a_tick()
    for first in reverse 22..=40 { hand(sue, 1, 2, from_bundle: first) }
    expect hand(sue, 1, 2, from_bundle: 21) fails e and e.message.contains("already holds 20 runs")

    (_, tab) = (announce(sue, "Reject initials"), bo.open_tab("/"))
    tab.resize(390, 800)
    names = ["bundles 101 to 110"] + List.filled_by(19, i => "bundle {22 + i} from table 1")
    expect tab.texts(css(".run-field label")) == names.map(it => "Last finished of {it}")
    for i, name in names {
      tab.type(
        "Last bundle finished before instruction 2, for {name}",
        if i == 0 { "0" } else { "{21 + i}" },
      )
    }

    expect not tab.overflows_horizontally(css("html"))
    tab.click("Acknowledge instruction 2")
    expect listed_on(tab) == List.filled_by(19, i => "{22 + i} from table 1: 2")
    expect not tab.overflows_horizontally(css("html"))
  })
}

test "nothing is handed on if the question no longer says what would go" with scenarios, test_tabs {
  play(() => {
    (sue, ann, _, _) = three_tables_with_a_tick()
    office = sue.open_tab("/tables/1")
    propose(office, "", "3")
    if each(true, false) { hand(sue, 1, 2, from_bundle: 31) } else { tick(ann, 1, 1, [1]) }
    earlier = whole_record(sue)
    office.click("Hand them on")
    expect office.has_text(css("body"), "so nothing was handed on") and whole_record(sue) == earlier

    office.click("Continue")
    office.click("Hand them on")
    expect office.is_visible("This table is closed")
  })
}

test "of two hand-overs and a report that are sent at once, only one is accepted" with scenarios {
  play(() => {
    (sue, ann, _, _) = three_tables_with_a_tick()
    shown = [2, 3].map(taker => {
      proposal = Proposal { giver: 1, origin: 1, start: 0, from_bundle: 31, taker }
      sue.send(Server.handing_on.preview(proposal))
    })

    anns_turn = each(0..3)
    replies = tasks.map_index(3, i => if i == anns_turn {
      ann.post_call(correction(1, 1, Edit.of(5, 33)))
    } else {
      sue.post_call(
        Server.handing_on.hand_on(Seen.of(shown[if i < anns_turn { i } else { i - 1 }]))
      )
    })

    expect replies.count(reply => reply.status() == 200) == 1
    is_reported = replies[anns_turn].status() == 200
    expect listed_for(sue, 1).size == if is_reported { 32 } else { 4 }
    run_count = sue.send(Server.tables.list()).sum(it => it.runs.size)
    expect run_count == if is_reported { 3 } else { 4 }
  })
}

test "a part is handed on whole or not at all, even if the server crashes or its disk fails"
    with scenarios {
  play(() => {
    (sue, _, _, _) = three_tables_with_a_tick()
    proposal = Proposal { giver: 1, origin: 1, start: 0, from_bundle: 31, taker: 2 }
    call = Server.handing_on.hand_on(Seen.of(sue.send(Server.handing_on.preview(proposal))))
    earlier = whole_record(sue).size
    is_confirmed = simulate(() => not (sue.send(call) fails _))
    gained = (sue.send(Server.tables.list())[1].runs.size - 1, whole_record(sue).size - earlier)
    expect gained == (1, 2) or (not is_confirmed and gained == (0, 0))
    expect waiting_for(sue).is_empty()
  })
}
