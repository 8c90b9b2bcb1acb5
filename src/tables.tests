import test_tabs { BrowserTab, css }
import server/scenarios { TestClient, becomes_true, wait }
import ./account { joined, signed_in }
import ./main { play }
import ./people { id_of }
import ./testing/halls {
  three_tables_with_a_tick, two_tables, two_tables_behind, two_tables_listing,
}
import ./testing/requests {
  add_table, announce, correction, hand, hear, hear_runs, listed_for, seated, tick, waiting_for,
  whole_record,
}
import ./testing/screens { listed_on }
import ./worksheet

fn add_by_form(tab: BrowserTab, area: Str, first: Str, last: Str) {
  tab.type("Ward or box", area)
  tab.type("First bundle", first)
  tab.type("Last bundle", last)
  tab.click("Add table")
}

test "a supervisor adds tables, and each is offered the next number" with scenarios, test_tabs {
  play(() => {
    tab = signed_in("admin").open_tab("/tables")
    expect tab.has_text(css("main"), "There are no tables yet.")
    add_by_form(tab, "Abbey", "1", "40")
    add_by_form(tab, "Castle", "201", "225")
    expect tab.texts(css("td .table-name")) == ["Table 1", "Table 2"]
    expect tab.texts(css("td .bundle-run")) == ["1–40 (40 bundles)", "201–225 (25 bundles)"]
  })
}

test "a mistake in a table's numbers is explained" with scenarios, test_tabs {
  play(() => {
    tab = signed_in("admin").open_tab("/tables")
    add_by_form(tab, "Abbey", "40", "39")
    expect tab.is_visible("The last bundle can't come before the first.")
    add_by_form(tab, "Abbey", "1", "1001")
    expect tab.is_visible("A table can have up to 1,000 bundles.")
    add_by_form(tab, "Abbey", "1", "1000")
    tab.type("Table number", "1")
    add_by_form(tab, "Castle", "1", "5")
    expect tab.is_visible("There's already a table 1.")
  })
}

test "only a supervisor sees the set-up or adds a table" with scenarios {
  play(() => {
    stranger = joined("mal")
    expect stranger.send(Server.tables.list()) fails e and e.kind is :forbidden
    expect add_table(stranger, 1, 1, 10) fails e and e.kind is :forbidden
  })
}

test "a newcomer waits until a supervisor gives them a table" with scenarios, test_tabs {
  play(() => {
    (sue, _, _) = two_tables()
    newcomer = joined("cy").open_tab("/")
    expect newcomer.is_visible("You don't have a table yet")

    office = sue.open_tab("/people")
    office.click("Table for cy@example.com")
    office.click("Table 2 Ward 2")
    expect becomes_true(15s, () => newcomer.texts(css("h1")) == ["Table 2"])
    office.click("Set-up")
    expect office.texts(css("td .leaders")) == ["ann", "bo and cy"]
  })
}

test "a leader can't move to another table, and nobody leads one that isn't there" with scenarios {
  play(() => {
    (sue, ann, _) = two_tables()
    expect ann.send(Server.tables.seat(id_of(sue, "ann"), 2)) fails e and e.kind is :forbidden
    expect sue.send(Server.tables.seat(id_of(sue, "ann"), 3)) fails e
      and e.message == "There's no table 3."
  })
}

test "a leader who is disabled loses their table" with scenarios {
  play(() => {
    (sue, _, _) = two_tables()
    sue.send(Server.people.set_disabled(id_of(sue, "ann"), true))
    expect sue.send(Server.tables.list())[0].leaders.is_empty()
    expect sue.send(Server.tables.seat(id_of(sue, "ann"), 1)) fails e
      and e.message.contains("Enable their account")
  })
}

test "a table that has started can get more bundles, but not lose a finished one"
    with scenarios, test_tabs {
  play(() => {
    (sue, _, _) = two_tables_listing(up_to: 3)
    tab = sue.open_tab("/tables")
    tab.click("Edit table 1")
    tab.type("Its last bundle", "2")
    tab.click("Save")
    expect tab.is_visible("This table has already finished bundle 3.")

    tab.type("Its last bundle", "30")
    tab.type("Its first bundle", "2")
    tab.click("Save")
    expect tab.is_visible("This table has started, so its first bundle can't be raised.")

    tab.type("Its first bundle", "1")
    tab.click("Save")
    expect tab.texts(css("td .bundle-run")) == ["1–30 (30 bundles)", "101–110 (10 bundles)"]
  })
}

fn save_first_bundle(tab: BrowserTab, first: Str) {
  tab.type("Its first bundle", first)
  tab.click("Save")
}

fn asks_to_list(tab: BrowserTab, bundles: Str) -> Bool {
  warning = "The table has started, so its first bundle can't be raised again."
  tab.is_visible("This lists {bundles} for another look. {warning}")
}

test "lowering a started table's first bundle asks, and lists what the added ones missed"
    with scenarios, test_tabs {
  play(() => {
    (sue, _, bo) = two_tables_behind()
    hear(bo, 2, 1, 0)
    hear(bo, 2, announce(sue, "Reject initials"), 101)
    hear(bo, 2, announce(sue, "Count circles"), 103)
    tick(bo, 2, 101, [2, 3])
    (office, floor) = (sue.open_tab("/tables"), bo.open_tab("/"))
    office.click("Edit table 2")
    save_first_bundle(office, "92")
    expect asks_to_list(office, "9 more bundles")
    office.click("Keep editing")
    expect office.value("Its first bundle") == "92" and listed_for(sue, 2) == ["102: 3", "103: 3"]

    office.click("Save")
    office.click("Lower it")
    added = List.filled_by(9, i => "{92 + i}: 2 3")
    expect becomes_true(15s, () => listed_on(floor) == added + ["102: 3", "103: 3"])
    ticked = bo.send(Server.worksheet.of_table(2)).ticked_off
    expect ticked.map(it => it.bundle) == [101] and ticked[0].instructions == [2, 3]

    office.click("Edit table 2")
    save_first_bundle(office, "93")
    expect office.is_visible("This table has started, so its first bundle can't be raised.")
    expect sue.send(Server.tables.list())[1].details.first_bundle == 92
  })
}

test "a first bundle can be lowered until the table has 1,000" with scenarios, test_tabs {
  play(() => {
    (sue, _, _) = two_tables_behind()
    add_table(sue, 3, 1_001, 1_040)
    hear(seated(sue, "cy", 3), 3, 1, 1_001)
    tab = sue.open_tab("/tables")
    tab.click("Edit table 3")
    save_first_bundle(tab, "40")
    expect tab.texts(css(".field-error")) == ["A table can have up to 1,000 bundles."]
    details = sue.send(Server.tables.list())[2].details
    expect sue.send(Server.tables.update(3, Edit.of(details, Details {
      ..details,
      first_bundle: 40,
    }))) fails e and e.message == "A table can have up to 1,000 bundles."

    save_first_bundle(tab, "41")
    expect asks_to_list(tab, "960 more bundles")
    tab.click("Lower it")
    expect listed_for(sue, 3).size == 961
  })
}

test "lowering asks just if the table has started, even when it lists nothing"
    with scenarios, test_tabs {
  play(() => {
    (sue, _, bo) = two_tables()
    hear(bo, 2, announce(sue, "Count ticks"), 0)
    tab = sue.open_tab("/tables")
    tab.click("Edit table 2")
    save_first_bundle(tab, "100")

    tab.click("Edit table 2")
    hear(bo, 2, announce(sue, "Use green bands", :from_now), 103)
    save_first_bundle(tab, "99")
    expect asks_to_list(tab, "0 more bundles")
    tab.click("Lower it")
    expect tab.is_visible("99–110 (12 bundles)") and listed_for(sue, 2).is_empty()
  })
}

test "a bundle that leaves the run and comes back keeps its tick" with scenarios, test_tabs {
  play(() => {
    (sue, ann, _) = two_tables_listing(up_to: 3)
    tick(ann, 1, 1, [1])
    _ = ann.send(correction(1, 1, Edit.of(3, 0)))
    tab = sue.open_tab("/tables")
    tab.click("Edit table 1")
    save_first_bundle(tab, "3")
    _ = ann.send(correction(1, 1, Edit.of(0, 3)))

    tab.click("Edit table 1")
    save_first_bundle(tab, "1")
    expect asks_to_list(tab, "1 more bundle")
    tab.click("Lower it")
    expect listed_for(sue, 1) == ["2: 1", "3: 1"]
  })
}

test "a lowering doesn't undo a change that was saved while it was asking"
    with scenarios, test_tabs {
  play(() => {
    (sue, _, bo) = two_tables_behind()
    hear(bo, 2, 1, 103)
    (tab, details) = (sue.open_tab("/tables"), sue.send(Server.tables.list())[1].details)
    tab.click("Edit table 2")
    save_first_bundle(tab, "92")
    _ = sue.send(Server.tables.update(2, Edit.of(details, Details { ..details, last_bundle: 141 })))
    tab.click("Lower it")
    expect sue.send(Server.tables.list())[1].details == Details { ..details, last_bundle: 141 }

    tab.click("Save")
    tab.click("Lower it")
    expect tab.is_visible("92–141 (50 bundles)")
  })
}

test "only a table that's unused can be removed" with scenarios, test_tabs {
  play(() => {
    (sue, _, _) = two_tables_listing(up_to: 3)
    add_table(sue, 3, 1, 5)
    tab = sue.open_tab("/tables")
    tab.click("Edit table 3")
    tab.click("Remove table")
    tab.click("Remove")
    expect tab.texts(css("td .table-name")) == ["Table 1", "Table 2"]

    listed = sue.send(Server.tables.list())
    expect sue.send(Server.tables.remove(Seen.of(listed[0]))) fails e
      and e.message.contains("has taken part")
    expect sue.send(Server.tables.remove(Seen.of(listed[1]))) fails e
      and e.message.contains("has a leader")
  })
}

fn about_to_remove_table_3(supervisor: TestClient) -> BrowserTab {
  add_table(supervisor, 3, 1, 5)
  tab = supervisor.open_tab("/tables")
  tab.click("Edit table 3")
  tab.click("Remove table")
  tab
}

const table_3_removed = "Table 3: Removed the table, which had bundles 1 to 5 (Ward 3)"

test "the question and the record both say that a removed table was behind"
    with scenarios, test_tabs {
  play(() => {
    (sue, _, _) = two_tables_behind()
    tab = about_to_remove_table_3(sue)
    expect tab.is_visible("It has yet to acknowledge instruction 1.")
    tab.click("Remove")
    expect whole_record(sue).last() == "{table_3_removed}, and had yet to acknowledge instruction 1"
  })
}

test "a table with nothing to acknowledge is removed with no warning" with scenarios, test_tabs {
  play(() => {
    sue = signed_in("admin")
    tab = about_to_remove_table_3(sue)
    expect not tab.screen().contains("acknowledge")
    tab.click("Remove")
    expect whole_record(sue).last() == table_3_removed
  })
}

test "a table isn't removed on a question that named other instructions" with scenarios, test_tabs {
  play(() => {
    (sue, _, _) = two_tables_behind()
    tab = about_to_remove_table_3(sue)
    _ = announce(sue, "Count ticks inside the box", replaces: 1)
    _ = announce(sue, "Use green bands", :from_now)
    wait(each(0s, 15s))
    tab.click("Remove")
    expect sue.send(Server.tables.list()).size == 3

    tab.click("Remove table")
    expect tab.is_visible("It has yet to acknowledge instructions 2 and 3.")
    tab.click("Remove")
    expect whole_record(sue).last()
      == "{table_3_removed}, and had yet to acknowledge instructions 2 and 3"
  })
}

test "once a table's bundles are handed on, more can only join the lowest run"
    with scenarios, test_tabs {
  play(() => {
    (sue, _, _, _) = three_tables_with_a_tick()
    add_table(sue, 4, 210, 240)
    hear(seated(sue, "di", 4), 4, 1, 211)
    hand(sue, 4, 3, from_bundle: 231)
    hand(sue, 4, 2)
    tab = sue.open_tab("/tables")
    tab.click("Edit table 4")
    for last in ["239", "241"] {
      tab.type("Its last bundle", last)
      tab.click("Save")
      expect tab.is_visible("This table has handed bundles on, so its last has to stay 240.")
    }

    tab.type("Its last bundle", "240")
    save_first_bundle(tab, "208")
    expect tab.has_text(css("body"), "This lists 2 more bundles for another look.")
    tab.click("Lower it")
    expect listed_for(sue, 2) == List.filled_by(4, i => "{208 + i} from table 4: 1")
    expect tab.texts(css(".holds-now")) == [
      "Holds now: Bundles 101–110, and 208–230 from table 4",
      "Holds now: Bundles 1–20, and 231–240 from table 4",
      "Holds now: No bundles",
    ]
  })
}

test "bundles that were handed on stay fixed, even if they're back and none is finished"
    with scenarios, test_tabs {
  play(() => {
    sue = signed_in("admin")
    for table in 1..=2 { add_table(sue, table, 1_001, 1_040) }
    hand(sue, 1, 2, from_bundle: 1_002)
    hand(sue, 2, 1, run: (1, 1_002))
    tab = sue.open_tab("/tables")
    tab.click("Edit table 1")
    save_first_bundle(tab, "1002")
    expect tab.is_visible("This table has handed bundles on, so its first bundle can't be raised.")
    save_first_bundle(tab, "40")
    expect tab.is_visible("A table can have up to 1,000 bundles.")
    save_first_bundle(tab, "41")
    expect tab.has_text(css("body"), "The table has handed bundles on, so its first bundle can't")
    tab.click("Lower it")

    // Table 2 only passed on another's bundles, so its own can still be changed.
    tab.click("Edit table 2")
    tab.type("Its last bundle", "1050")
    save_first_bundle(tab, "1002")
    expect tab.texts(css(".bundle-run")) == ["41–1040 (1,000 bundles)", "1002–1050 (49 bundles)"]
  })
}

test "a table that has given or taken a run can't be removed" with scenarios {
  play(() => {
    sue = signed_in("admin")
    for table in 1..=3 { add_table(sue, table, 1, 5) }
    hand(sue, 1, 2)
    hand(sue, 2, 3, run: (1, 0))
    for listed in sue.send(Server.tables.list()) {
      expect sue.send(Server.tables.remove(Seen.of(listed))) fails e
        and e.message == "Table {listed.number} has given or taken a run, so it has to stay."
    }
  })
}

test "a late table's run brings what it has yet to acknowledge" with scenarios {
  play(() => {
    (sue, _, bo, _) = three_tables_with_a_tick()
    add_table(sue, 5, 1, 9)
    hand(sue, 5, 2)
    expect waiting_for(sue) == [2] and bo.send(Server.account.me()).unheard == [1]
    expect sue.send(Server.tables.remove(Seen.of(sue.send(Server.tables.list())[3]))) fails e
      and e.message.contains("has given or taken a run")

    hear_runs(bo, 2, 1, [(5, 0, 1)])
    expect waiting_for(sue).is_empty() and listed_for(sue, 2) == ["1 from table 5: 1"]
  })
}
