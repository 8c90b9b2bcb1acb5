// The wall display, in site/src/wall_screen.stet.
import test_tabs { BrowserTab, css }
import server/scenarios { becomes_true }
import ./account { signed_in }
import ./instructions
import ./main { play }
import ./rows { Wording }
import ./testing/halls { two_tables_listing }
import ./testing/requests { add_table, announce, hear }

test "the wall shows what's in force, and every table that's behind" with scenarios, test_tabs {
  play(() => {
    (sue, ann, bo) = two_tables_listing(up_to: 3)
    _ = announce(sue, "Use green bands", :from_now)
    _ = announce(sue, "Use blue bands", :from_now, replaces: 2)
    wall = sue.open_tab("/wall")
    expect wall.texts(css("h3")) == ["Use blue bands", "Count ticks"]
    expect wall.texts(css(".table-tile")) == ["Table 1", "Table 2"]

    hear(bo, 2, 3, 0)
    hear(ann, 1, 3, 3)
    expect becomes_true(15s, () => wall.texts(css(".table-tile")) == ["Table 2"])
    hear(bo, 2, 1, 0)
    expect becomes_true(15s, () => wall.is_visible("Every table has acknowledged"))
  })
}

// Nothing is off the screen, covered or tiny, and these are the tables that are called.
fn expect_wall_fits(wall: BrowserTab, latest: Wording, waiting: [Int]) {
  (text, tiles) = (css(".latest :is(h3, .as-typed)"), css(".table-tile"))
  typed = "{latest.headline} {latest.details}"
  expect wall.texts(text).join(" ").words().list() == typed.words().list()
  expect wall.texts(tiles).map(it => it.replace("Table ", ""))
    == waiting[..min(waiting.size, 100)].map(it => "{it}")
  expect wall.texts(css(".more-tables")).join("")
    == if waiting.size > 100 { "and {waiting.size - 100} more" } else { "" }

  expect wall.bounding_box(css(".wall")).height <= 1080.0
  behind = wall.bounding_box(css(".behind"))
  expect behind.y + behind.height <= 1080.0
  expect not behind.overlaps(wall.bounding_box(css(".latest .notice")))
  boxes = wall.bounding_boxes(css(".notice, .table-tile, .more-tables"))
  for i, box in boxes {
    expect box.x >= 0.0 and box.x + box.width <= 1920.0
    expect box.y >= 0.0 and box.y + box.height <= 1080.0
    expect not boxes[..i].any(other => other.overlaps(box))
  }

  // A tile is at most twice as high as its type, and the instruction's number 2.3 times the
  // detail's. So those are at least 20 and 18 pixels.
  expect wall.bounding_boxes(tiles).all(tile => tile.height >= 40.0)
  expect wall.bounding_box(css(".latest .instruction-number")).height >= 41.0
}

fn longest_wording(words: Str) -> Wording {
  text = words.repeat(1_000)
  headline = text.replace("\n", " ").first_bytes(140)
  Wording { headline, details: text.first_bytes(1_000), reach: :work_done }
}

test "the wall fits any hall, however its instructions were typed" with scenarios, test_tabs {
  set_time_limit(5m)
  (first, last) = each((1, 1), (988, 999), (987, 999), (1, 100), (899, 999), (1, 130))
  wordings = [
    longest_wording("Put each doubtful paper in the tray. "),
    longest_wording("MOVE WOMBWELL WARD'S DOUBTFUL PAPERS NOW. "),
    longest_wording("Put each doubtful paper in the tray, and call the supervisor over to it.\n"),
    longest_wording("A tick\n\n"),
    longest_wording("W"),
    Wording { headline: "Count ticks", details: "", reach: :from_now },
  ]

  play(() => {
    sue = signed_in("admin")
    waiting = List.filled_by(last - first + 1, i => first + i)
    for table in waiting.reversed() { add_table(sue, table, 1, 5) }
    wall = sue.open_tab("/wall")
    wall.resize(1920, 1080)

    // Each one stays on the wall as an earlier instruction.
    for wording in wordings {
      number = sue.send(Server.instructions.issue(none, wording, []))
      expect becomes_true(15s, () => wall.texts(css(".latest .instruction-number")) == ["{number}"])
      expect_wall_fits(wall, wording, waiting)
    }
  })
}

test "a wall that's opened on an instruction fits once it's given the projector's size"
    with scenarios, test_tabs {
  set_time_limit(2m)
  words = "Put each doubtful paper in the tray. ".repeat(30)
  (table_count, headline_size, details_size) =
    each((24, 40, 200), (24, 140, 0), (24, 140, 400), (24, 140, 1_000), (60, 52, 0))
  play(() => {
    sue = signed_in("admin")
    waiting = List.filled_by(table_count, i => i + 1)
    for table in waiting { add_table(sue, table, 1, 5) }
    (headline, details) = (words.first_bytes(headline_size), words.first_bytes(details_size))
    wording = Wording { headline, details, reach: :work_done }
    _ = sue.send(Server.instructions.issue(none, wording, []))

    wall = sue.open_tab("/wall")
    wall.resize(1920, 1080)
    expect_wall_fits(wall, wording, waiting)
  })
}
