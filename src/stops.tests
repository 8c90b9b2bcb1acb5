// The stop in site/src/list_watch.stet, which makes a leader notice an instruction that someone
// else has added to their open list.
import calls { Edit }
import test_tabs { BrowserTab, css }
import server/scenarios { TestClient, becomes_true, kill, start, wait }
import ./main { play }
import ./rows { LastFinished }
import ./stretches { OnScreen }
import ./testing/halls {
  three_tables_listing, three_tables_with_a_tick, two_tables, two_tables_listing,
}
import ./testing/requests {
  announce, correction, hand, hear, hear_runs, listed_for, seated, stretch_call, tick, whole_record,
}
import ./testing/screens {
  begin_correction, correct_by_form, give_stretch, hear_by_form, listed_on, try_stretch,
}
import ./ticking
import ./worksheet

// What may happen to the listed bundles before they're listed for a new instruction.
type Meanwhile = nothing | ticked_off | corrected_away | instruction_replaced | one_left

// Gives the lines that `listed_for` has for these bundles.
fn lines(first: Int, last: Int, instructions: Str) -> List<Text> {
  List.filled_by(last - first + 1, i => "{first + i}: {instructions}")
}

// ## A single tick

test "a tick is stopped once if its bundle gained an instruction while the leader looked away"
    with scenarios, test_tabs {
  play(() => {
    (sue, ann, _) = two_tables_listing(up_to: 3)
    (cy, tab) = (seated(sue, "cy", 1), ann.open_tab("/"))
    hear(cy, 1, announce(sue, "Reject initials"), 3)
    wait(15s)
    tab.click("Tick off bundle 2")
    expect tab.has_text(css("body"), "has changed since") and listed_for(sue, 1).size == 3
    tab.click("Tick off bundle 2")
    expect listed_for(sue, 1) == ["1: 1 2", "3: 1 2"]
  })
}

test "a tick is stopped once if its instruction was replaced while the leader looked away"
    with scenarios, test_tabs {
  play(() => {
    (sue, ann, _) = two_tables_listing(up_to: 3)
    (cy, tab) = (seated(sue, "cy", 1), ann.open_tab("/"))
    replacement = announce(sue, "Reject ticks", replaces: 1)
    expect becomes_true(15s, () => listed_on(tab).is_empty())
    hear(cy, 1, replacement, 3)
    wait(15s)
    tab.click("Tick off bundle 2")
    expect listed_for(sue, 1) == ["1: 2", "2: 2", "3: 2"]
    expect tab.has_text(css("body"), "has changed since")
    tab.click("Tick off bundle 2")
    expect listed_for(sue, 1) == ["1: 2", "3: 2"]
  })
}

test "a tick is stopped once if its bundle gained an instruction while another table held it"
    with scenarios, test_tabs {
  play(() => {
    (sue, ann, bo, _) = three_tables_with_a_tick()
    (di, tab) = (seated(sue, "di", 1), ann.open_tab("/"))
    hand(sue, 1, 2, from_bundle: 31)
    hand(sue, 2, 1, run: (1, 31))
    hand(sue, 1, 2)
    expect becomes_true(15s, () => listed_on(tab).is_empty())
    hear_runs(di, 1, announce(sue, "Reject initials"), [(1, 31, 0)])
    hear_runs(bo, 2, 2, [(2, 0, 0), (1, 0, 5)])
    hand(sue, 2, 1, run: (1, 0))
    wait(15s)

    tab.click("Tick off bundle 3")
    expect tab.has_text(css("body"), "has changed since") and listed_for(sue, 1).size == 5
    tab.click("Tick off bundle 3")
    expect listed_for(sue, 1).size == 4
  })
}

test "one press never clears an instruction that came while the leader looked away" (
  events: [Meanwhile; 2],
) with scenarios, test_tabs {
  play(() => {
    (sue, ann, _) = two_tables_listing(up_to: 3)
    (cy, tab) = (seated(sue, "cy", 1), ann.open_tab("/"))
    var latest = 1
    for event in events {
      match event {
        :nothing | :instruction_replaced => {}
        :ticked_off => tick(cy, 1, 3, [latest])
        :one_left => _ = cy.send(stretch_call(1, 1, 1, 2, [latest]))
        :corrected_away => for heard in cy.send(Server.worksheet.of_table(1)).heard.reversed() {
          change = Edit.of(heard.reports[0].last_finished, 2)
          _ = cy.send(correction(1, heard.notice.number, change))
        }
      }

      replaces = if event is :instruction_replaced { some(latest) } else { none }
      latest = announce(sue, "A ruling", replaces: replaces)
      wait(5s)
      hear(cy, 1, latest, 3)
      wait(5s)
    }

    listed = listed_for(sue, 1)
    tab.click("Tick off bundle 3")
    expect listed_for(sue, 1) == listed
    tab.click("Tick off bundle 3")
    expect listed_for(sue, 1) == listed[..2]
  })
}

test "a tick isn't stopped for a bundle that's new to the list, or by one's own acknowledgement"
    with scenarios, test_tabs {
  play(() => {
    (sue, ann, _) = two_tables()
    (cy, tab) = (seated(sue, "cy", 1), ann.open_tab("/"))
    hear(cy, 1, announce(sue, "Count ticks"), 2)
    wait(5s)
    tab.click("Tick off bundle 1")
    expect listed_on(tab) == ["2: 1"]

    _ = announce(sue, "Reject ticks", replaces: each(none, some(1)))
    wait(5s)
    hear_by_form(tab, 2, "2")
    for bundle in 1..=2 {
      wait(5s)
      tab.click("Tick off bundle {bundle}")
    }

    expect listed_on(tab).is_empty()
  })
}

// ## A stretch

// Where the leader is when that happens.
type Stage = at_list | in_form | being_asked

test "a stretch is stopped once if its bundles gained an instruction while the leader looked away"
    with scenarios, test_tabs {
  play(() => {
    (event, stage) = (Meanwhile.all[each(0..5)], Stage.all[each(0..3)])
    (sue, ann, _) = two_tables_listing(up_to: 3)
    (di, tab) = (seated(sue, "di", 1), ann.open_tab("/"))
    if stage is not :at_list { tab.click("Tick off several") }
    if stage is :being_asked { give_stretch(tab, "1", "3") }
    match event {
      :nothing | :instruction_replaced => {}
      :ticked_off => _ = di.send(stretch_call(1, 1, 1, 3, [1]))
      :one_left => _ = di.send(stretch_call(1, 1, 1, 2, [1]))
      :corrected_away => _ = di.send(correction(1, 1, Edit.of(3, 0)))
    }

    _ = announce(
      sue,
      "A ruling",
      replaces: if event is :instruction_replaced { some(1) } else { none },
    )
    wait(5s)
    hear(di, 1, 2, 3)
    wait(5s)

    listed = listed_for(sue, 1)
    if stage is :at_list { tab.click("Tick off several") }
    if stage is not :being_asked { give_stretch(tab, "1", "3") }
    tab.click("Yes, tick off")
    expect listed.size == 3 and listed_for(sue, 1) == listed
    expect tab.has_text(css(".form-error"), "listed for another instruction, so nothing was ticked")
    tab.click("Continue")
    tab.click("Yes, tick off")
    expect listed_for(sue, 1).is_empty()
  })
}

test "a stretch is stopped once even if the change brought its button, or the leader has saved since"
    with scenarios, test_tabs {
  play(() => {
    (sue, ann, _) = two_tables_listing(up_to: 3)
    _ = ann.send(stretch_call(1, 1, 1, 2, [1]))
    (di, tab) = (seated(sue, "di", 1), ann.open_tab("/"))
    hear(di, 1, announce(sue, "Reject initials"), 3)
    wait(15s)
    if each(false, true) { tab.click("Put back bundle 1, for instruction 1") }
    tab.click("Tick off several")
    for count in [0, 3] {
      give_stretch(tab, "1", "3")
      tab.click("Yes, tick off")
      expect listed_for(sue, 1).size == 3 - count
    }
  })
}

test "a stretch isn't stopped for bundles that are new to the list, or by one's own changes"
    with scenarios, test_tabs {
  play(() => {
    (sue, ann, _) = two_tables_listing(up_to: 3)
    (di, tab) = (seated(sue, "di", 1), ann.open_tab("/"))
    _ = di.send(correction(1, 1, Edit.of(3, 8)))
    expect becomes_true(15s, () => listed_on(tab).size == 8)
    tab.click("Tick off several")
    give_stretch(tab, "2", "5")
    tab.click("Yes, tick off")
    expect listed_on(tab) == ["1: 1", "6: 1", "7: 1", "8: 1"]

    _ = announce(sue, "Reject initials")
    wait(5s)
    hear_by_form(tab, 2, "9")
    wait(5s)
    tab.click("Put back bundle 4, for instruction 1")
    wait(5s)
    tab.click("Tick off several")
    give_stretch(tab, "1", "8")
    tab.click("Yes, tick off")
    expect listed_on(tab) == ["9: 2"]
  })
}

// ## A lost instruction, and the leader's own changes

test "a bundle that only loses an instruction stops nothing" with scenarios, test_tabs {
  play(() => {
    (sue, ann, _, _) = three_tables_listing(up_to: 8)
    hear(ann, 1, announce(sue, "Reject initials"), 8)
    (di, tab) = (seated(sue, "di", 1), ann.open_tab("/"))
    tick(di, 1, 3, [1])
    expect becomes_true(
      15s,
      () => listed_on(tab) == lines(1, 2, "1 2") + ["3: 2"] + lines(4, 8, "1 2"),
    )
    tab.click("Tick off bundle 3")
    expect listed_on(tab) == lines(1, 2, "1 2") + lines(4, 8, "1 2")
    try_stretch(tab, 1, 8)
    expect listed_on(tab).is_empty()
  })
}

test "one's own acknowledgement and correction stop nothing in a part that was handed on"
    with scenarios, test_tabs {
  play(() => {
    (sue, _, bo, _) = three_tables_listing(up_to: 8)
    hand(sue, 1, 2, from_bundle: 31)
    hear_runs(bo, 2, announce(sue, "Reject initials"), [(2, 0, 101), (1, 31, 32)])
    (tab, taken) = (bo.open_tab("/"), "bundles 31 to 40 from table 1")
    _ = announce(sue, "Count circles")
    wait(5s)
    expect tab.texts(css(".run-field small")) == ["Last reported: 101", "Last reported: 32"]

    tab.type("Last bundle finished before instruction 3, for bundles 101 to 110", "102")
    tab.type("Last bundle finished before instruction 3, for {taken}", "34")
    tab.click("Acknowledge instruction 3")
    correct_by_form(tab, 2, "33", run: taken)
    for bundle in ["101", "31 from table 1", "33 from table 1"] {
      tab.click("Tick off bundle {bundle}")
    }

    expect listed_on(tab) == ["102: 3", "32 from table 1: 2 3", "34 from table 1: 3"]
  })
}

// ## How long a stop lasts

test "a stop lasts for hours, even if the leader ticks off another bundle first"
    with scenarios, test_tabs {
  (pause, is_stretch) = (each(11m, 3h), each(true, false))
  play(() => {
    (sue, ann, _, _) = three_tables_listing(up_to: 8)
    (di, tab) = (seated(sue, "di", 1), ann.open_tab("/"))
    hear(di, 1, announce(sue, "Reject initials"), 9)
    wait(pause)
    tab.click("Tick off bundle 9")
    for _ in 0..2 {
      expect listed_on(tab) == lines(1, 8, "1 2")
      if is_stretch { try_stretch(tab, 1, 8) } else { tab.click("Tick off bundle 3") }
    }

    expect listed_on(tab) == if is_stretch { [] } else { lines(1, 2, "1 2") + lines(4, 8, "1 2") }
  })
}

test "an instruction that's added during the leader's own save stops their next stretch"
    with scenarios, test_tabs {
  last_sent = each(4, 2)
  play(() => {
    (sue, ann, _, _) = three_tables_listing(up_to: 8)
    (di, tab) = (seated(sue, "di", 1), ann.open_tab("/"))
    tab.set_network(:late_request(3s))
    if last_sent == 2 {
      tab.click("Tick off bundle 2")
    } else {
      tab.click("Tick off several")
      give_stretch(tab, "2", "4")
      tab.click("Yes, tick off")
    }

    hear(di, 1, announce(sue, "Reject initials"), 9)
    wait(10s)
    (earlier, before_5) =
      (whole_record(sue), ["1: 1 2"] + lines(2, last_sent, "2") + lines(last_sent + 1, 4, "1 2"))
    try_stretch(tab, 5, 8)
    expect listed_on(tab) == before_5 + lines(5, 8, "1 2") + ["9: 2"]
      and whole_record(sue) == earlier
    try_stretch(tab, 5, 8)
    expect listed_on(tab) == before_5 + ["9: 2"]
  })
}

test "one's own acknowledgement stops nothing, even after someone else's tick"
    with scenarios, test_tabs {
  play(() => {
    (sue, ann, _, _) = three_tables_listing(up_to: 8)
    (di, tab) = (seated(sue, "di", 1), ann.open_tab("/"))
    tick(di, 1, 1, [1])
    _ = announce(sue, "Reject initials")
    wait(5s)
    hear_by_form(tab, 2, "9")
    tab.click("Tick off bundle 3")
    try_stretch(tab, 4, 9)
    expect listed_on(tab) == ["1: 2", "2: 1 2"]
  })
}

// Whether the first press on this bundle is stopped, and the second goes through.
fn is_stopped_once(tab: BrowserTab, bundle: Int) -> Bool {
  earlier = listed_on(tab)
  tab.click("Tick off bundle {bundle}")
  if listed_on(tab) != earlier { return false }
  tab.click("Tick off bundle {bundle}")
  listed_on(tab).size == earlier.size - 1
}

test "a double press doesn't get past a stop" with scenarios, test_tabs {
  play(() => {
    (sue, ann, _, _) = three_tables_listing(up_to: 8)
    (di, tab) = (seated(sue, "di", 1), ann.open_tab("/"))
    hear(di, 1, announce(sue, "Reject initials"), 8)
    wait(5s)
    tab.double_click("Tick off bundle 1")
    wait(2s)
    for _ in 0..2 { tab.tap("Tick off bundle 2") }
    wait(2s)
    tab.focus("Tick off bundle 3")
    for _ in 0..2 { tab.press("enter") }
    wait(2s)
    expect listed_on(tab) == lines(1, 8, "1 2")
    tab.press("enter")
    expect listed_on(tab) == lines(1, 2, "1 2") + lines(4, 8, "1 2")
  })
}

test "an acknowledgement that someone else's has beaten isn't taken for the leader's own"
    with scenarios, test_tabs {
  play(() => {
    (sue, ann, _, _) = three_tables_listing(up_to: 8)
    (di, later, tab) = (seated(sue, "di", 1), announce(sue, "Reject initials"), ann.open_tab("/"))
    tab.set_network(:late_request(3s))
    hear_by_form(tab, later, "9")
    hear(di, 1, later, 9)
    wait(10s)
    expect is_stopped_once(tab, 3)
  })
}

test "of what comes with the answer to a correction, only what that listed is the leader's own"
    with scenarios, test_tabs {
  trouble = each(0..3)
  play(() => {
    (sue, ann, _, _) = three_tables_listing(up_to: 8)
    di = seated(sue, "di", 1)
    hear(di, 1, announce(sue, "Reject initials"), 8)
    _ = di.send(correction(1, 1, Edit.of(8, 2)))
    tab = ann.open_tab("/")
    begin_correction(tab, 1, "4")
    tab.set_network(if trouble == 0 { :late_reply(3s) } else { :lost_reply(trouble) })
    tab.click("Save")
    _ = di.send(correction(1, 1, Edit.of(4, 6)))
    tab.click("Tick off bundle 1")
    wait(30s)
    expect listed_on(tab) == lines(2, 6, "1 2") + lines(7, 8, "2")
    expect [2, 3, 4, 5, 6, 7].filter(it => is_stopped_once(tab, it)) == [5, 6]
  })
}

test "one's own acknowledgement stops nothing, even if the phone is then locked or cut off"
    with scenarios, test_tabs {
  is_locked = each(true, false)
  play(() => {
    (sue, ann, _, _) = three_tables_listing(up_to: 8)
    (later, tab) = (announce(sue, "Reject initials"), ann.open_tab("/"))
    tab.set_network(:late_reply(1s))
    hear_by_form(tab, later, "8")
    if is_locked { tab.hide() } else { tab.set_network(:offline) }
    wait(1m)
    if is_locked { tab.show() } else { tab.set_network(:ok) }
    expect becomes_true(1m, () => listed_on(tab) == lines(1, 8, "1 2"))
    wait(5s)
    expect not is_stopped_once(tab, 3)
  })
}

test "only reloading or leaving the screen starts afresh" with scenarios, test_tabs {
  way = each(0..4)
  play(() => {
    (sue, ann, _, _) = three_tables_listing(up_to: 8)
    (di, tab) = (seated(sue, "di", 1), ann.open_tab("/"))
    hear(di, 1, announce(sue, "Reject initials"), 9)
    _ = announce(sue, "Count circles")
    wait(5s)
    match way {
      0 => tab.reload()
      1 => for link in ["Instructions", "My table"] { tab.click(link) }
      2 => tab.click("Your table hasn't acknowledged instruction 3")
      else => {
        tab.hide()
        kill()
        wait(1h)
        start([])
        tab.show()
      }
    }

    wait(1m)
    expect is_stopped_once(tab, 3) == (way >= 2)
  })
}

// ## Generated shifts at one open list
//
// The model never asks what a move should have listed. It reads the server's list after each
// person's move, and whatever that added is theirs.

type Bundle = Int where 1 <= it <= 4

type Move =
  | acknowledge
  | acknowledge_replacement
  | correct(Bundle)
  | tick_one(Bundle)
  | tick_from(Bundle)
  | put_back_latest

type Pause = a_moment | a_while

// Di's move comes first, or else while Ann's is on its way to the server.
data Turn { dis: Move?, pause: Pause, anns: Move, do_overlap: Bool }

// `last_listed` has what each bundle was last listed for on Ann's screen. `unnoticed` has the
// instructions that Di has since added to one, and that Ann hasn't been stopped at it for.
data Shift {
  sue: TestClient,
  di: TestClient,
  tab: BrowserTab,
  latest: Int = 1,
  last_listed: OnScreen = Map(),
  unnoticed: List<(Int, Int)> = [],
  owes_stretch_a_stop: Bool = false,
}

fn Shift.listed(self) -> OnScreen {
  Map.of(@di.send(Server.worksheet.of_table(1)).rechecks, it => (it.bundle, it.instructions))
}

// `after_di` is the list as Di left it, so anything that's been added since is Ann's own.
fn Shift.settle(edit self, after_di: OnScreen) {
  wait(10s)
  for bundle, instructions in @listed() {
    for added in instructions {
      if @last_listed.get(bundle)?.has(added) == false
          and after_di.get(bundle)?.has(added) == true {
        @unnoticed.push((bundle, added))
        @owes_stretch_a_stop = true
      }
    }

    @last_listed[bundle] = instructions
  }
}

fn Shift.issue(edit self, move: Move) {
  // Instruction 1 is kept, so that it can be corrected.
  is_replacing = move is :acknowledge_replacement and @latest > 1
  @latest = announce(@sue, "A ruling", replaces: if is_replacing { some(@latest) } else { none })
}

fn Shift.move_di(edit self, move: Move) {
  (sheet, listed) = (@di.send(Server.worksheet.of_table(1)), @listed())
  match move {
    :acknowledge | :acknowledge_replacement => {
      @issue(move)
      hear(@di, 1, @latest, 4)
    }
    :correct(last) => if sheet.heard.last() is some(first) {
      _ = @di.send(correction(1, 1, Edit.of(first.reports[0].last_finished, LastFinished(last))))
    }
    :tick_one(bundle) | :tick_from(bundle) => if listed.get(bundle) is some(instructions) {
      tick(@di, 1, bundle, instructions[..1])
    }
    :put_back_latest => if sheet.ticked_off.first() is some(latest) {
      @di.send(Server.ticking.put_back(1, 1, latest.bundle, latest.instructions))
    }
  }
}

// Returns what Ann's press should clear, which is none if her move isn't a tick.
fn Shift.move_ann(edit self, move: Move) -> OnScreen? {
  var shown = @listed()
  match move {
    :acknowledge | :acknowledge_replacement => hear_by_form(@tab, @latest, "4")
    :correct(last) => correct_by_form(@tab, 1, "{last}")
    :put_back_latest => if @tab.count(css(".ticked li")) > 0 {
      @tab.click(css(".ticked li:first-child button"))
    }
    :tick_one(picked) => if shown.get(picked) is some(instructions) {
      @tab.click("Tick off bundle {picked}")
      if not instructions.any(it => @unnoticed.has((picked, it))) {
        return Map.of([picked], it => (Int(it), instructions))
      }

      @unnoticed.retain(it => it.0 != picked)
      return OnScreen()
    }
    :tick_from(first) => if shown.size >= 2 and shown.any((bundle, _) => bundle >= first) {
      @tab.click("Tick off several")
      give_stretch(@tab, "{first}", "4")
      @tab.click("Yes, tick off")
      if replace(edit @owes_stretch_a_stop, false) { return OnScreen() }
      shown.retain((bundle, _) => bundle >= first)
      @unnoticed.retain(it => shown.get(it.0)?.has(it.1) != true)
      return shown
    }
  }

  none
}

fn Shift.take_turn(edit self, turn: Turn) {
  // Two corrections at once would have Ann's form ask which to keep.
  do_overlap = turn.do_overlap and not (turn.anns is :correct(_) and turn.dis is some(:correct(_)))
  if not do_overlap and turn.dis is some(move) { @move_di(move) }
  @settle(@listed())
  if turn.anns is :acknowledge | :acknowledge_replacement {
    @issue(turn.anns)
    @settle(@listed())
  }

  if turn.pause is :a_while { wait(11m) }
  var expected = @listed()
  if do_overlap { @tab.set_network(:late_request(3s), optional: true) }
  cleared = @move_ann(turn.anns)
  if do_overlap and turn.dis is some(move) {
    @move_di(move)
    expected = @listed()
  }

  @settle(expected)
  @tab.set_network(:ok)
  if @tab.is_visible("Continue") { @tab.click("Cancel") }
  for bundle, instructions in cleared else return {
    if edit expected.get(bundle) is some(left) { left.retain(it => not instructions.has(it)) }
  }

  expected.retain((_, left) => not left.is_empty())
  expect @listed() == expected
}

test "a leader is stopped once for what someone else adds to their open list, and for nothing else" (
  turns: [Turn; 8],
) with scenarios, test_tabs {
  set_time_limit(5m)
  play(() => {
    (sue, ann, _) = two_tables_listing(up_to: 3)
    var shift = Shift { sue, di: seated(sue, "di", 1), tab: ann.open_tab("/") }
    shift.settle(shift.listed())

    // These find any stop that's still owed, or has been kept for too long.
    last_moves: List<Move> = [:tick_one(1), :tick_one(2), :tick_from(3), :tick_one(3), :tick_one(4)]
    last_turns =
      last_moves.map(anns => Turn { dis: none, pause: :a_moment, anns, do_overlap: false })
    for turn in turns + last_turns { shift.take_turn(turn) }
  })
}
