import test_tabs { css }
import server/scenarios { becomes_true }
import ./account { signed_in }
import ./main { play }
import ./people { id_of }
import ./questions
import ./tables
import ./testing/halls { three_tables_with_a_tick, two_tables, two_tables_listing }
import ./testing/requests { add_table, announce, hand, hear, put_question, tick }
import ./testing/screens { figures }

test "the hall counts each table and each bundle once" with scenarios, test_tabs {
  play(() => {
    (sue, ann, bo) = two_tables_listing(up_to: 3)
    add_table(sue, 3, 1, 5)
    hear(ann, 1, announce(sue, "Reject initials"), 5)
    tick(ann, 1, 1, [1, 2])
    hear(bo, 2, 2, 101)
    _ = put_question(bo, 2, "Is a circle a vote?")

    tab = sue.open_tab("/")
    expect figures(tab) == ["2 of 3", "5", "1"]
    expect tab.texts(css("a[href='/tables/1'] .status")) == ["4 bundles to look at"]
    expect tab.texts(css("a[href='/tables/2'] .status"))
      == ["Hasn't acknowledged instruction 1", "1 bundle to look at"]
    expect tab.texts(css("a[href='/tables/3'] .status"))
      == ["Hasn't acknowledged instructions 1 and 2"]
    expect tab.texts(css(".leaders")) == ["ann", "bo", "No leader"]

    tab.click("See every listed bundle")
    expect tab.texts(css("td a")) == ["Table 1", "Table 1", "Table 1", "Table 1", "Table 2"]
    expect tab.texts(css("td strong")) == ["2", "3", "4", "5", "101"]
    expect tab.texts(css("td .instruction-number")) == ["1", "2", "1", "2", "2", "2", "2"]
  })
}

test "the hall is clear only when nothing at all is left" with scenarios, test_tabs {
  play(() => {
    (sue, ann, bo) = two_tables()
    tab = sue.open_tab("/")
    hear(ann, 1, announce(sue, "Count ticks"), 0)
    expect becomes_true(15s, () => figures(tab) == ["1 of 2", "0", "0"])
    expect not tab.is_visible("All clear.")

    hear(bo, 2, 1, 101)
    expect becomes_true(15s, () => figures(tab) == ["0 of 2", "1", "0"])
    expect not tab.is_visible("All clear.")

    tick(bo, 2, 101, [1])
    expect becomes_true(15s, () => tab.is_visible("All clear."))
    expect tab.texts(css(".table-card .status")) == ["Up to date", "Up to date"]

    id = put_question(ann, 1, "Is a tick a vote?")
    expect becomes_true(15s, () => not tab.is_visible("All clear."))
    sue.send(Server.questions.point_to(id, 1))
    expect becomes_true(15s, () => tab.is_visible("All clear."))
  })
}

test "an empty hall says how to begin, and isn't called clear" with scenarios, test_tabs {
  play(() => {
    tab = signed_in("admin").open_tab("/")
    expect tab.is_visible("Set up the tables") and not tab.is_visible("All clear.")
  })
}

test "a supervisor who covers a table can tick off there" with scenarios, test_tabs {
  play(() => {
    (sue, _, _) = two_tables_listing(up_to: 3)
    sue.send(Server.tables.seat(id_of(sue, "admin"), 1))
    tab = sue.open_tab("/")
    tab.click("My table")
    tab.click("Tick off bundle 1")
    tab.click("Hall")
    expect figures(tab) == ["1 of 2", "2", "0"]
  })
}

test "every listed bundle is shown under its holder" with scenarios, test_tabs {
  play(() => {
    (sue, _, _, _) = three_tables_with_a_tick()
    hand(sue, 3, 1)
    tab = sue.open_tab("/bundles")
    expect tab.texts(css("td a")) == List.filled(6, "Table 1")
    expect tab.texts(css("td strong")) == ["1", "3", "4", "5", "1 from table 3", "2 from table 3"]
  })
}
