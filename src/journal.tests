import calls { Edit, Seen }
import test_tabs { css }
import server/scenarios { anonymous, wait }
import ./main { play }
import ./people { id_of, invited }
import ./questions
import ./tables { Details }
import ./testing/halls { three_tables_listing, two_tables_listing }
import ./testing/requests {
  announce, correction, hear, put_question, record_lines, tick, whole_record,
}
import ./testing/screens { search_for, write_instruction }
import ./ticking

test "the record says what was done, including what was later put right" with scenarios, test_tabs {
  play(() => {
    (sue, ann, bo) = two_tables_listing(up_to: 3)
    tick(ann, 1, 2, [1, 9])
    ann.send(Server.ticking.put_back(1, 1, 2, [1]))
    _ = ann.send(correction(1, 1, Edit.of(3, 0)))
    hear(bo, 2, announce(sue, "Reject ticks", :from_now, replaces: 1, lets_go: true), 104)

    tab = sue.open_tab("/record")
    expect tab.texts(css("td .what")) == [
      "Acknowledged instruction 2 after bundle 104",
      "Let any finished bundles go without another look. The table hadn't acknowledged instruction 1, which instruction 2 replaced",
      "Issued instruction 2 in place of 1, from now on: Reject ticks",
      "Corrected instruction 1: heard before any bundle, and not after bundle 3",
      "Put back bundle 2 for instruction 1",
      "Ticked off bundle 2 for instruction 1",
      "Acknowledged instruction 1 after bundle 3",
      "Issued instruction 1, applying to work already done: Count ticks",
      "Made bo (bo@example.com) a leader",
      "Made ann (ann@example.com) a leader",
      "Added the table, with bundles 101 to 110 (Ward 2)",
      "Added the table, with bundles 1 to 20 (Ward 1)",
    ]

    search_for(tab, "ann ticked")
    expect tab.texts(css("td .what")) == ["Ticked off bundle 2 for instruction 1"]
    for (words, count) in [("made 2", 0), ("made table 2", 1)] {
      expect sue.send(Server.journal.page(Query { search: words })).total == count
    }

    tab.visit("/record?filter=place:2")
    expect tab.texts(css("td .what")) == [
      "Acknowledged instruction 2 after bundle 104",
      "Let any finished bundles go without another look. The table hadn't acknowledged instruction 1, which instruction 2 replaced",
      "Made bo (bo@example.com) a leader",
      "Added the table, with bundles 101 to 110 (Ward 2)",
    ]
  })
}

test "the record shows that a table which was behind was cut short, and then removed"
    with scenarios {
  play(() => {
    (sue, _, _) = two_tables_listing(up_to: 3)
    details = sue.send(Server.tables.list())[1].details
    for first_bundle in [101, 105] {
      _ = sue.send(Server.tables.update(2, Edit.of(details, Details { ..details, first_bundle })))
    }

    sue.send(Server.tables.seat(id_of(sue, "bo"), none))
    sue.send(Server.tables.remove(Seen.of(sue.send(Server.tables.list())[1])))
    expect record_lines(sue, table: 2).map(it => it.what) == [
      "Added the table, with bundles 101 to 110 (Ward 2)",
      "Made bo (bo@example.com) a leader",
      "Gave the table bundles 105 to 110 (Ward 2), in place of bundles 101 to 110 (Ward 2)",
      "Took bo (bo@example.com) off the table",
      "Removed the table, which had bundles 105 to 110 (Ward 2), and had yet to acknowledge instruction 1",
    ]
  })
}

test "the record shows what became of a question, but not its words" with scenarios {
  play(() => {
    (sue, _, bo) = two_tables_listing(up_to: 3)
    earlier = record_lines(sue, table: 2).map(it => it.what)
    bo.send(Server.questions.withdraw(put_question(bo, 2, "It's signed J. Smith.")))
    sue.send(Server.questions.point_to(put_question(bo, 2, "Is a tick a vote?"), 1))
    bo.send(Server.questions.ask(2, "And a circle?", 104))
    expect record_lines(sue, table: 2).map(it => it.what)
      == earlier + [
        "Asked a question",
        "Withdrew a question",
        "Asked a question",
        "Answered a question with instruction 1",
        "Asked a question about bundle 104",
      ]
  })
}

test "each question that a new instruction answers gets a line under its table"
    with scenarios, test_tabs {
  play(() => {
    (sue, ann, bo, _) = three_tables_listing(up_to: 8)
    bos = [1, 2, 3].map(it => put_question(bo, 2, "Doubt {it}"))
    _ = put_question(ann, 1, "Doubt 4")
    office = sue.open_tab("/")
    office.click("Answer table 1")
    for picked in ["Doubt 1", "Doubt 2"] { office.click(css("dialog small", text: picked)) }
    write_instruction(office, "Reject initials")
    bo.send(Server.questions.withdraw(bos[1]))
    wait(5s)
    earlier = whole_record(sue)
    office.click("Send to the hall")
    expect whole_record(sue)
      == earlier + [
        "Hall: Issued instruction 2, applying to work already done: Reject initials",
        "Table 1: Answered a question with instruction 2",
        "Table 2: Answered a question with instruction 2",
      ]
    expect office.texts(css(".question .as-typed")) == ["Doubt 3"]
    newest = sue.send(Server.journal.page(Query { page_size: 3 })).rows
    expect newest.map(it => it.who) == List.filled(3, "Admin (admin@example.com)")

    office.click("Record")
    for shown in [office.screen(), sue.get("/record.csv").body.utf8_lossy()] {
      expect shown.contains("Answered a question with instruction 2")
        and not shown.contains("Doubt")
    }
  })
}

test "the record tells apart two people who have the same name" with scenarios {
  play(() => {
    (sue, ann, _) = two_tables_listing(up_to: 3)
    (namesake, id) = invited("cy", called: "ann")
    sue.send(Server.tables.seat(id, 1))
    tick(ann, 1, 1, [1])
    tick(namesake, 1, 2, [1])
    sue.send(Server.people.set_disabled(id, true))

    sheet = sue.get("/record.csv").body
    expect sheet.contains(`"Made ann (cy@example.com) a leader"`)
    expect sheet.contains(`"ann (ann@example.com)","Ticked off bundle 1 `)
    expect sheet.contains(`"ann (cy@example.com)","Ticked off bundle 2 `)
    expect sheet.contains(`"Took ann (cy@example.com) off the table"`)
  })
}

test "only a supervisor reads or downloads the record" with scenarios {
  play(() => {
    (sue, ann, _) = two_tables_listing(up_to: 3)
    sheet = sue.get("/record.csv").body
    expect sheet.lines().size == 7
      and sheet.contains(`,"1","ann (ann@example.com)","Acknowledged instruction 1 after bundle 3"`)
    expect ann.get("/record.csv").status() == 403 and anonymous().get("/record.csv").status() == 401
    expect ann.send(Server.journal.page(Query {})) fails e and e.kind is :forbidden
  })
}
