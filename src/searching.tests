// Searching, sorting and filtering the listed bundles, the people and the record.
import test_tabs { BrowserTab, css }
import server/scenarios
import ./main { play }
import ./people { invited }
import ./testing/halls { three_tables_listing, three_tables_with_a_tick }
import ./testing/requests { announce, hand, hear, tick }
import ./testing/screens { search_for }

test "a listed bundle is found by where it began, and by its instructions"
    with scenarios, test_tabs {
  play(() => {
    (sue, _, _, _) = three_tables_listing(up_to: 8)
    hand(sue, 1, 3)
    tab = sue.open_tab("/bundles")
    taken = List.filled_by(8, i => "{i + 1} from table 1")
    search_for(tab, "from table 1")
    expect tab.texts(css("td strong")) == taken
    search_for(tab, "3 from table 1")
    found = tab.texts(css("td strong"))
    expect found.has("3 from table 1") and not found.has("1") and not found.has("2")
    search_for(tab, "ticks")
    expect tab.texts(css("td strong")) == ["1", "2"] + taken
    search_for(tab, "initials")
    expect tab.count(css("td strong")) == 0
  })
}

test "a listed bundle is only found by the instructions that it's still listed for"
    with scenarios, test_tabs {
  play(() => {
    (sue, ann, _, _) = three_tables_listing(up_to: 8)
    hear(ann, 1, announce(sue, "Reject initials"), 10)
    tick(ann, 1, 4, [1])
    tab = sue.open_tab("/")
    tab.click("See every listed bundle")
    expect tab.count(css("tbody tr")) == 12

    search_for(tab, "initials")
    expect bundles_found(tab) == List.filled_by(10, i => "Table 1 {i + 1}")
    missed_both = [1, 2, 3, 5, 6, 7, 8].map(it => "Table 1 {it}")
    search_for(tab, "INITIALS ticks")
    expect bundles_found(tab) == missed_both
    search_for(tab, "ticks")
    expect bundles_found(tab) == missed_both + ["Table 3 1", "Table 3 2"]
  })
}

// Gives each row's table and bundle.
fn bundles_found(tab: BrowserTab) -> List<Text> { rows_on(tab, "td:not(:last-child)") }

test "the listed bundles sort by their numbers alone, and filter by their holder"
    with scenarios, test_tabs {
  play(() => {
    (sue, ann, _, _) = three_tables_with_a_tick()
    hand(sue, 3, 2)
    hear(ann, 1, announce(sue, "Reject initials"), 10)
    tab = sue.open_tab("/bundles")
    expect tab.texts(css("th button")) == ["Bundle"]
    tab.click(css("th button"))
    expect tab.texts(css("td strong"))
      == ["1", "1 from table 3", "2", "2 from table 3"] + List.filled_by(8, i => "{i + 3}")
    tab.click("Filter by Table")
    tab.click(css("span", text: "Table 2"))
    expect tab.texts(css("td strong")) == ["1 from table 3", "2 from table 3"]
  })
}

// The words come from the screen, so this covers a column that's added later too.
test "on each screen with a search, a row is found by all the words that it shows"
    with scenarios, test_tabs {
  set_time_limit(5m)

  // The record's times are left out, since its search is on the server, which doesn't know the
  // zone.
  (address, cells) =
    each(("/bundles", "td"), ("/people", "td"), ("/record", "td:not(:first-child)"))
  play(() => {
    (sue, ann, _, _) = three_tables_with_a_tick()
    hear(ann, 1, announce(sue, "Reject “Zoë”, 1,000 times"), 6)
    hand(sue, 3, 1)
    sue.send(Server.people.set_disabled(invited("di", :supervisor).1, true))
    sue.send(Server.people.invite("Ed", "ed@example.com", :leader))

    tab = sue.open_tab(address)
    rows = rows_on(tab, cells)
    expect rows.size >= 6
    for row in rows {
      search_for(tab, row)
      expect rows_on(tab, cells).has(row)
    }
  })
}

fn rows_on(tab: BrowserTab, cells: Str) -> List<Text> {
  (texts, row_count) = (tab.texts(css("tbody {cells}")), tab.count(css("tbody tr")))
  if texts.is_empty() { return [] }
  texts.chunks(texts.size / row_count).map(it => it.join(" "))
}
