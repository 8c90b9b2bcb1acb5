import test_tabs { BrowserTab, css }
import server/scenarios { TestClient, becomes_true }
import ./account { joined, signed_in }
import ./instructions { announce }
import ./main { play }
import ./people { id_of }
import ./ticking { three_to_recheck }

pub fn add_table(
  supervisor: TestClient,
  number: TableNumber,
  first: BundleNumber,
  last: BundleNumber,
) {
  details = Details { area: "Ward {number}", first_bundle: first, last_bundle: last }
  supervisor.send(Server.tables.add(number, details))
}

// Has someone join, and gives them a table.
pub fn seated(supervisor: TestClient, name: Str, table: Int) -> TestClient {
  leader = joined(name)
  supervisor.send(Server.tables.seat(id_of(supervisor, name), table))
  leader
}

// Returns a supervisor, Ann and Bo. Ann leads table 1, with bundles 1 to 20, and Bo leads table 2,
// with bundles 101 to 110.
pub fn two_tables() -> (TestClient, TestClient, TestClient) {
  supervisor = signed_in("admin")
  add_table(supervisor, 1, 1, 20)
  add_table(supervisor, 2, 101, 110)
  (ann, bo) = (seated(supervisor, "ann", 1), seated(supervisor, "bo", 2))
  (supervisor, ann, bo)
}

// As `two_tables`, but with bundles 1 to 40 and 210 to 240. Instruction 1 applies to work done, and
// neither table has heard it.
pub fn told_to_look_again() -> (TestClient, TestClient, TestClient) {
  supervisor = signed_in("admin")
  add_table(supervisor, 1, 1, 40)
  add_table(supervisor, 2, 210, 240)
  (ann, bo) = (seated(supervisor, "ann", 1), seated(supervisor, "bo", 2))
  _ = announce(supervisor, "Count ticks")
  (supervisor, ann, bo)
}

fn add_by_form(tab: BrowserTab, area: Str, first: Str, last: Str) {
  tab.type("Ward or box", area)
  tab.type("First bundle", first)
  tab.type("Last bundle", last)
  tab.click("Add table")
}

test "a supervisor adds tables, and each is offered the next number" with scenarios, test_tabs {
  play(() => {
    tab = signed_in("admin").open_tab("/tables")
    expect tab.has_text(css("main"), "There are no tables yet.")
    add_by_form(tab, "Abbey", "1", "40")
    add_by_form(tab, "Castle", "201", "225")
    expect tab.texts(css("td .table-name")) == ["Table 1", "Table 2"]
    expect tab.texts(css("td .bundle-run")) == ["1–40 (40 bundles)", "201–225 (25 bundles)"]
  })
}

test "a mistake in a table's numbers is explained" with scenarios, test_tabs {
  play(() => {
    tab = signed_in("admin").open_tab("/tables")
    add_by_form(tab, "Abbey", "40", "39")
    expect tab.is_visible("The last bundle can't come before the first.")
    add_by_form(tab, "Abbey", "1", "1001")
    expect tab.is_visible("A table can have up to 1,000 bundles.")
    add_by_form(tab, "Abbey", "1", "1000")
    tab.type("Table number", "1")
    add_by_form(tab, "Castle", "1", "5")
    expect tab.is_visible("There's already a table 1.")
  })
}

test "only a supervisor sees the set-up or adds a table" with scenarios {
  play(() => {
    stranger = joined("mal")
    expect stranger.send(Server.tables.list()) fails e and e.kind is :forbidden
    expect add_table(stranger, 1, 1, 10) fails e and e.kind is :forbidden
  })
}

test "a newcomer waits until a supervisor gives them a table" with scenarios, test_tabs {
  play(() => {
    (sue, _, _) = two_tables()
    newcomer = joined("cy").open_tab("/")
    expect newcomer.is_visible("You don't have a table yet")

    office = sue.open_tab("/people")
    office.click("Table for cy@example.com")
    office.click("Table 2 Ward 2")
    expect becomes_true(15s, () => newcomer.texts(css("h1")) == ["Table 2"])
    office.click("Set-up")
    expect office.texts(css("td .leaders")) == ["ann", "bo and cy"]
  })
}

test "a leader can't move to another table, and nobody leads one that isn't there" with scenarios {
  play(() => {
    (sue, ann, _) = two_tables()
    expect ann.send(Server.tables.seat(id_of(sue, "ann"), 2)) fails e and e.kind is :forbidden
    expect sue.send(Server.tables.seat(id_of(sue, "ann"), 3)) fails e
      and e.message == "There's no table 3."
  })
}

test "a leader who is disabled loses their table" with scenarios {
  play(() => {
    (sue, _, _) = two_tables()
    sue.send(Server.people.set_disabled(id_of(sue, "ann"), true))
    expect sue.send(Server.tables.list())[0].leaders.is_empty()
    expect sue.send(Server.tables.seat(id_of(sue, "ann"), 1)) fails e
      and e.message.contains("Enable their account")
  })
}

test "a table that has started can get more bundles, but not lose a finished one"
    with scenarios, test_tabs {
  play(() => {
    (sue, _, _) = three_to_recheck()
    tab = sue.open_tab("/tables")
    tab.click("Edit table 1")
    tab.type("Its last bundle", "2")
    tab.click("Save")
    expect tab.is_visible("This table has already finished bundle 3.")

    tab.type("Its last bundle", "30")
    tab.type("Its first bundle", "2")
    tab.click("Save")
    expect tab.is_visible("This table has started, so its first bundle is fixed.")

    tab.type("Its first bundle", "1")
    tab.click("Save")
    expect tab.texts(css("td .bundle-run")) == ["1–30 (30 bundles)", "101–110 (10 bundles)"]
  })
}

test "only a table that's unused can be removed" with scenarios, test_tabs {
  play(() => {
    (sue, _, _) = three_to_recheck()
    add_table(sue, 3, 1, 5)
    tab = sue.open_tab("/tables")
    tab.click("Edit table 3")
    tab.click("Remove table")
    tab.click("Remove")
    expect tab.texts(css("td .table-name")) == ["Table 1", "Table 2"]

    listed = sue.send(Server.tables.list())
    expect sue.send(Server.tables.remove(Seen.of(listed[0]))) fails e
      and e.message.contains("has taken part")
    expect sue.send(Server.tables.remove(Seen.of(listed[1]))) fails e
      and e.message.contains("has a leader")
  })
}
