import calls { Edit }
import test_tabs { css }
import server/scenarios { anonymous, wait }
import ./acknowledging { hear }
import ./instructions { announce }
import ./main { play }
import ./ticking { three_to_recheck, tick }

test "the record says what was done, including what was later put right" with scenarios, test_tabs {
  play(() => {
    (sue, ann, bo) = three_to_recheck()
    tick(ann, 1, 2, [1, 9])
    ann.send(Server.ticking.put_back(1, 2, [1]))
    _ = ann.send(Server.acknowledging.correct(1, 1, Edit.of(3, 0)))
    hear(bo, 2, announce(sue, "Reject ticks", :from_now, replaces: 1), 104)

    tab = sue.open_tab("/record")
    expect tab.texts(css("td .what")) == [
      "Acknowledged instruction 2 after bundle 104",
      "Issued instruction 2 in place of 1, from now on: Reject ticks",
      "Corrected instruction 1: heard before any bundle, and not after bundle 3",
      "Put back bundle 2 for instruction 1",
      "Ticked off bundle 2 for instruction 1",
      "Acknowledged instruction 1 after bundle 3",
      "Issued instruction 1, applying to work already done: Count ticks",
      "Made bo a leader",
      "Made ann a leader",
    ]

    tab.type(css("input[type=search]"), "ann ticked")
    wait(2s)
    expect tab.texts(css("td .what")) == ["Ticked off bundle 2 for instruction 1"]
    tab.visit("/record?filter=place:2")
    expect tab.texts(css("td .what"))
      == ["Acknowledged instruction 2 after bundle 104", "Made bo a leader"]
  })
}

test "only a supervisor reads or downloads the record" with scenarios {
  play(() => {
    (sue, ann, _) = three_to_recheck()
    sheet = sue.get("/record.csv").body
    expect sheet.lines().size == 5
      and sheet.contains(",1,ann,Acknowledged instruction 1 after bundle 3")
    expect ann.get("/record.csv").status() == 403 and anonymous().get("/record.csv").status() == 401
    expect ann.send(Server.journal.page(Query {})) fails e and e.kind is :forbidden
  })
}
