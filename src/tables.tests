import test_tabs { BrowserTab, css }
import server/scenarios { TestClient }
import ./account { joined, signed_in }
import ./main { play }

pub fn add_table(
  supervisor: TestClient,
  number: TableNumber,
  first: BundleNumber,
  last: BundleNumber,
) {
  details = Details { area: "Ward {number}", first_bundle: first, last_bundle: last }
  supervisor.send(Server.tables.add(number, details))
}

fn add_by_form(tab: BrowserTab, area: Str, first: Str, last: Str) {
  tab.type("Ward or box", area)
  tab.type("First bundle", first)
  tab.type("Last bundle", last)
  tab.click("Add table")
}

test "a supervisor adds tables, and each is offered the next number" with scenarios, test_tabs {
  play(() => {
    tab = signed_in("admin").open_tab("/tables")
    expect tab.has_text(css("main"), "There are no tables yet.")
    add_by_form(tab, "Abbey", "1", "40")
    add_by_form(tab, "Castle", "201", "225")
    expect tab.texts(css("td .table-name")) == ["Table 1", "Table 2"]
    expect tab.texts(css("td .bundle-run")) == ["1–40 (40 bundles)", "201–225 (25 bundles)"]
  })
}

test "a mistake in a table's numbers is explained" with scenarios, test_tabs {
  play(() => {
    tab = signed_in("admin").open_tab("/tables")
    add_by_form(tab, "Abbey", "40", "39")
    expect tab.is_visible("The last bundle can't come before the first.")
    add_by_form(tab, "Abbey", "1", "1001")
    expect tab.is_visible("A table can have up to 1,000 bundles.")
    add_by_form(tab, "Abbey", "1", "1000")
    tab.type("Table number", "1")
    add_by_form(tab, "Castle", "1", "5")
    expect tab.is_visible("There's already a table 1.")
  })
}

test "only a supervisor sees the set-up or adds a table" with scenarios {
  play(() => {
    stranger = joined("mal")
    expect stranger.send(Server.tables.list()) fails e and e.kind is :forbidden
    expect add_table(stranger, 1, 1, 10) fails e and e.kind is :forbidden
  })
}
