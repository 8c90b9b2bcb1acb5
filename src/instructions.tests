import test_tabs { BrowserTab, css }
import server/scenarios { anonymous, becomes_true, wait }
import ./account { joined, signed_in }
import ./main { play }
import ./questions
import ./testing/halls { two_tables, two_tables_listing }
import ./testing/requests { add_table, announce, hear, listed_for, put_question, tick }
import ./testing/screens { hear_by_form, listed_on, write_instruction }

test "an instruction reaches an open board, and says how far it applies" with scenarios, test_tabs {
  play(() => {
    (sue, ann, _) = two_tables()
    (office, floor) = (sue.open_tab("/instructions"), ann.open_tab("/instructions"))
    expect floor.is_visible("No instructions yet") and not floor.is_visible("New instruction")

    office.click("New instruction")
    write_instruction(office, "A tick counts as a cross")
    office.click("Send to the hall")
    _ = announce(sue, "Use green bands", :from_now)

    expect becomes_true(15s, () => floor.count(css(".notice")) == 2)
    expect floor.texts(css(".notice .instruction-number")) == ["2", "1"]
    expect floor.texts(css(".notice h3")) == ["Use green bands", "A tick counts as a cross"]
    expect floor.texts(css(".notice .reach")) == ["From now on", "Applies to work already done"]
  })
}

test "a supervisor has to say whether an instruction applies to work done"
    with scenarios, test_tabs {
  play(() => {
    (sue, _, _) = two_tables()
    tab = sue.open_tab("/instructions")
    tab.click("New instruction")
    tab.type("Instruction", "A tick counts as a cross")
    tab.click("Send to the hall")
    expect tab.count(css(".field-error")) == 1
    expect sue.send(Server.instructions.board()).is_empty()
  })
}

test "Escape asks before it throws away an instruction, wherever that was begun"
    with scenarios, test_tabs {
  (address, button) = each(
    ("/", "New instruction"),
    ("/", "Answer table 1"),
    ("/instructions", "Replace instruction 1"),
  )
  field = each("Instruction", "More detail (optional)")
  play(() => {
    (sue, ann, _) = two_tables_listing(up_to: 3)
    (_, tab) = (put_question(ann, 1, "Is a tick a vote?"), sue.open_tab(address))
    tab.click(button)
    tab.press("escape")
    expect tab.count(css("dialog")) == 0

    tab.click(button)
    tab.type(field, "Reject ticks")
    for _ in 0..2 {
      tab.press("escape")
      tab.click("Keep writing")
      expect tab.value(field) == "Reject ticks"
    }

    tab.press("escape")
    tab.click("Discard")
    expect tab.count(css("dialog")) == 0
  })
}

test "an instruction is issued once, whatever the network does" with scenarios, test_tabs {
  play(() => {
    (sue, _, _) = two_tables()
    tab = sue.open_tab("/instructions")
    tab.click("New instruction")
    write_instruction(tab, "Use green bands", :from_now)
    tab.set_network(each(:lost_request(1), :lost_reply(1), :repeat(5s)))
    tab.click("Send to the hall")
    wait(45s)
    expect sue.send(Server.instructions.board()).size == 1
  })
}

test "a leader can't issue an instruction, and a stranger can't read one" with scenarios {
  play(() => {
    (_, ann, _) = two_tables()
    expect announce(ann, "Go home") fails e and e.kind is :forbidden
    expect joined("mal").send(Server.instructions.board()) fails e and e.kind is :forbidden
    expect anonymous().send(Server.instructions.board()) fails e and e.kind is :signed_out
  })
}

test "a replacement takes the old instruction's place on every list" with scenarios, test_tabs {
  play(() => {
    (sue, ann, bo) = two_tables_listing(up_to: 3)
    tick(ann, 1, 1, [1])
    sue.send(Server.questions.point_to(put_question(ann, 1, "Is a tick a vote?"), 1))
    office = sue.open_tab("/instructions")
    office.click("Replace instruction 1")
    expect office.value("Instruction") == "Count ticks"
    write_instruction(office, "Count ticks inside the box")
    office.click("Send to the hall")
    expect office.is_visible("Replaces 1") and office.is_visible("Replaced by 2")
    expect office.texts(css(".waiting-for")) == ["Waiting for tables 1 and 2"]
    expect not bo.open_tab("/").is_visible("Acknowledge instruction 1")

    tab = ann.open_tab("/")
    hear_by_form(tab, 2, "3")
    expect listed_on(tab) == ["1: 2", "2: 2", "3: 2"]
    expect tab.texts(css(".question .headline")) == ["Count ticks inside the box"]
  })
}

test "a screen that still shows a replaced instruction is told so" with scenarios {
  play(() => {
    (sue, ann, bo) = two_tables_listing(up_to: 3)
    hear(ann, 1, announce(sue, "Count ticks inside the box", replaces: 1), 3)
    reason = "Instruction 1 has been replaced by instruction 2."
    expect hear(bo, 2, 1, 0) fails e and e.message == reason
    expect announce(sue, "Reject ticks", replaces: 1) fails e and e.message == reason
    expect tick(ann, 1, 2, [1]) fails e and e.message == "Bundle 2 isn't listed for that any more."
    expect listed_for(ann, 1).size == 3
  })
}

test "the wall shows what's in force, and every table that's behind" with scenarios, test_tabs {
  play(() => {
    (sue, ann, bo) = two_tables_listing(up_to: 3)
    _ = announce(sue, "Use green bands", :from_now)
    _ = announce(sue, "Use blue bands", :from_now, replaces: 2)
    wall = sue.open_tab("/wall")
    expect wall.texts(css("h3")) == ["Use blue bands", "Count ticks"]
    expect wall.texts(css(".table-tile")) == ["Table 1", "Table 2"]

    hear(bo, 2, 3, 0)
    hear(ann, 1, 3, 3)
    expect becomes_true(15s, () => wall.texts(css(".table-tile")) == ["Table 2"])
    hear(bo, 2, 1, 0)
    expect becomes_true(15s, () => wall.is_visible("Every table has acknowledged"))
  })
}

test "an instruction of any length fits on the wall, with the tables that are behind"
    with scenarios, test_tabs {
  set_time_limit(2m)
  words = "Put each doubtful paper in the tray. ".repeat(30)
  (headline_size, details_size) = each((40, 200), (140, 0), (140, 400), (140, 1_000))
  play(() => {
    sue = signed_in("admin")
    for table in 1..=24 { add_table(sue, table, 1, 5) }
    (headline, details) = (words.first_bytes(headline_size), words.first_bytes(details_size))
    _ = sue.send(
      Server.instructions.issue(none, Wording { headline, details, reach: :work_done }, [])
    )

    wall = sue.open_tab("/wall")
    wall.resize(1920, 1080)
    behind = wall.bounding_box(css(".behind"))
    expect behind.y + behind.height <= 1080.0
    expect not behind.overlaps(wall.bounding_box(css(".latest .notice")))
  })
}

test "sixty waiting tables fit on the wall" with scenarios, test_tabs {
  set_time_limit(2m)
  play(() => {
    sue = signed_in("admin")
    for table in 1..=60 { add_table(sue, table, 1, 5) }
    _ = announce(sue, "Count a tick in the box as a vote for that candidate")

    wall = sue.open_tab("/wall")
    wall.resize(1920, 1080)
    tiles = wall.bounding_boxes(css(".table-tile"))
    expect tiles.count(tile => tile.y + tile.height <= 1080.0) == 60
  })
}

// Nothing is off the screen, covered or tiny, and these are the tables that are called.
fn expect_wall_fits(wall: BrowserTab, latest: Wording, waiting: [Int]) {
  (text, tiles) = (css(".latest :is(h3, .as-typed)"), css(".table-tile"))
  typed = "{latest.headline} {latest.details}"
  expect wall.texts(text).join(" ").words().list() == typed.words().list()
  expect wall.texts(tiles).map(it => it.replace("Table ", ""))
    == waiting[..min(waiting.size, 100)].map(it => "{it}")
  expect wall.texts(css(".more-tables")).join("")
    == if waiting.size > 100 { "and {waiting.size - 100} more" } else { "" }

  expect wall.bounding_box(css(".wall")).height <= 1080.0
  parts = wall.bounding_boxes(css(".notice, .table-tile, .more-tables"))
  for i, box in parts {
    expect box.x >= 0.0 and box.x + box.width <= 1920.0
    expect box.y >= 0.0 and box.y + box.height <= 1080.0
    expect not parts[..i].any(other => other.overlaps(box))
  }

  // A tile is at most twice as high as its type, and the instruction's number 2.3 times the
  // detail's. So those are at least 20 and 18 pixels.
  expect wall.bounding_boxes(tiles).all(tile => tile.height >= 40.0)
  expect wall.bounding_box(css(".latest .instruction-number")).height >= 41.0
}

fn longest_wording(words: Str) -> Wording {
  text = words.repeat(1_000)
  headline = text.replace("\n", " ").first_bytes(140)
  Wording { headline, details: text.first_bytes(1_000), reach: :work_done }
}

test "the wall fits any hall, however its instructions were typed" with scenarios, test_tabs {
  set_time_limit(5m)
  (first, last) = each((1, 1), (988, 999), (987, 999), (1, 100), (899, 999), (1, 130))
  wordings = [
    longest_wording("Put each doubtful paper in the tray. "),
    longest_wording("MOVE WOMBWELL WARD'S DOUBTFUL PAPERS NOW. "),
    longest_wording("Put each doubtful paper in the tray, and call the supervisor over to it.\n"),
    longest_wording("A tick\n\n"),
    longest_wording("W"),
    Wording { headline: "Count ticks", details: "", reach: :from_now },
  ]

  play(() => {
    sue = signed_in("admin")
    waiting = List.filled_by(last - first + 1, i => first + i)
    for table in waiting.reversed() { add_table(sue, table, 1, 5) }
    wall = sue.open_tab("/wall")
    wall.resize(1920, 1080)

    // Each one stays on the wall as an earlier instruction.
    for wording in wordings {
      number = sue.send(Server.instructions.issue(none, wording, []))
      expect becomes_true(15s, () => wall.texts(css(".latest .instruction-number")) == ["{number}"])
      expect_wall_fits(wall, wording, waiting)
    }
  })
}
