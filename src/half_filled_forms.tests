// Someone else's change never alters what a half-filled form is about (site/src/offers.stet).
import calls { Seen }
import test_tabs { BrowserTab, css }
import server/scenarios { TestClient, becomes_true, wait }
import ../share/phrases { from_table }
import ./account { signed_in }
import ./main { play }
import ./people { id_of, invited }
import ./tables
import ./testing/halls { three_tables_listing, three_tables_told_twice, three_tables_with_a_tick }
import ./testing/requests { add_table, announce, hand, hear, listed_for, whole_record }
import ./testing/screens { give_stretch, listed_on, open_stretch_form }

// ## A stretch

test "numbers typed for bundles that are then handed on aren't taken for the table's own"
    with scenarios, test_tabs {
  play(() => {
    (sue, _, _, cy) = three_tables_told_twice()
    hand(sue, 1, 3)
    tab = open_stretch_form(cy)
    tab.type("They began at", "Table 1")
    hand(sue, 3, 2, run: (1, 0))
    expect becomes_true(15s, () => listed_on(tab) == ["1: 1 2", "2: 1 2", "3: 2", "4: 2"])
    give_stretch(tab, "1", "3")
    expect tab.texts(css(".form-error")) == ["No bundle from table 1 is listed from 1 to 3."]
  })
}

test "numbers typed with no choice showing stay with their table when another's run comes"
    with scenarios, test_tabs {
  play(() => {
    (sue, _, _, cy) = three_tables_listing(up_to: 8)
    hand(sue, 3, 2)
    hand(sue, 1, 3)
    tab = open_stretch_form(cy)
    expect not tab.is_visible("They began at")
    tab.type("First bundle", "1")
    tab.type("Last bundle", "3")
    hand(sue, 2, 3, run: (3, 0))
    wait(5s)
    expect tab.texts(css("dialog option")) == ["Table 3", "Table 1"]
    expect tab.value("They began at") == "1"
    tab.click("Continue")
    expect tab.is_visible("Tick off 3 bundles from table 1, from 1 to 3?")
    tab.click("Yes, tick off")
    expect listed_on(tab) == ["1: 1", "2: 1"] + List.filled_by(5, i => "{i + 4} from table 1: 1")
  })
}

// ## A question

fn begin_question(leader: TestClient) -> BrowserTab {
  tab = leader.open_tab("/")
  tab.type("What's in doubt?", "Is a tick a vote?")
  tab.type("Bundle (optional)", "3")
  tab
}

test "a question about a bundle that's then handed on is refused, and what was typed stays"
    with scenarios, test_tabs {
  origin = each(1, 3)
  play(() => {
    (sue, _, _, cy) = three_tables_listing(up_to: 8)
    hand(sue, 1, 3)
    tab = begin_question(cy)
    if origin == 1 { tab.type("It began at", "Table 1") }
    hand(sue, 3, 2, run: (origin, 0))
    wait(5s)
    earlier = whole_record(sue)
    tab.click("Ask")
    expect whole_record(sue) == earlier
    expect tab.value("What's in doubt?") == "Is a tick a vote?"
      and tab.value("Bundle (optional)") == "3"

    held = if origin == 1 { "bundles 1 to 20" } else { "bundles 1 to 40 from table 1" }
    expect tab.texts(css(".field-error"))
      == ["Your table has {held}, and none that began at table {origin}."]
    if origin == 1 { tab.type("It began at", "Table 3") } else { tab.type("Bundle (optional)", "") }
    tab.click("Ask")
    about = if origin == 1 { " about bundle 3" } else { "" }
    expect whole_record(sue) == earlier + ["Table 3: Asked a question{about}"]

    // The next question starts from what the table holds now.
    expect tab.texts(css(".asking label option")) == if origin == 1 { [] } else { ["Table 1"] }
  })
}

test "a half-typed question that's put back on the screen is still about the same bundle"
    with scenarios, test_tabs {
  way = each(0..3)
  play(() => {
    (sue, _, _, cy) = three_tables_listing(up_to: 8)
    hand(sue, 3, 2)
    hand(sue, 1, 3)
    tab = begin_question(cy)
    hand(sue, 2, 3, run: (3, 0))
    wait(5s)
    if way == 0 { tab.reload() } else { tab.click("Instructions") }
    if way == 1 { tab.back() } else if way == 2 { tab.click("My table") }
    wait(5s)
    tab.click("Ask")
    expect whole_record(sue).last() == "Table 3: Asked a question about bundle 3 from table 1"
  })
}

test "a choice that's put back after a reload can be changed again" with scenarios, test_tabs {
  by_keys = each(true, false)
  play(() => {
    (sue, _, _, cy) = three_tables_listing(up_to: 8)
    hand(sue, 1, 3)
    tab = begin_question(cy)
    tab.type("It began at", "Table 1")
    tab.reload()
    expect tab.value("It began at") == "1"
    if by_keys {
      tab.press_in("It began at", "up")
    } else {
      tab.tap("It began at")
      tab.type("It began at", "Table 3")
    }

    tab.click("Ask")
    expect whole_record(sue).last() == "Table 3: Asked a question about bundle 3"
  })
}

// ## A hand-over

test "a half-filled hand-over doesn't move on to another run if its own has gone"
    with scenarios, test_tabs {
  play(() => {
    (sue, _, _, _) = three_tables_listing(up_to: 8)
    hand(sue, 1, 3)
    office = sue.open_tab("/tables/3")
    office.click("Hand bundles on")
    office.type("To table", "2")
    hand(sue, 3, 1)
    wait(5s)
    office.click("Continue")
    expect office.texts(css(".form-error")) == ["Table 3 no longer holds that run."]
    expect office.value("To table") == "2"
  })
}

test "a half-filled hand-over stays with a run that's cut short, and names what's left of it"
    with scenarios, test_tabs {
  play(() => {
    (sue, _, _, _) = three_tables_listing(up_to: 8)
    office = sue.open_tab("/tables/1")
    office.click("Hand bundles on")
    office.type("To table", "3")
    hand(sue, 1, 2, from_bundle: 31)
    wait(5s)
    expect office.texts(css("dialog option")) == ["Bundles 1 to 30"]
    office.click("Continue")
    expect office.is_visible("Hand bundles 1 to 30 on to table 3?")
    expect office.is_visible("Of those, 8 bundles are listed for another look. Table 1 will close.")
    office.click("Hand them on")
    expect listed_for(sue, 3).size == 10
  })
}

// ## All three, while runs move at random

type Origin = Int where 1 <= it <= 3
type RunForm = stretch | question | hand_over

// A run that `moves` leaves table 2 if it's there, and otherwise comes to it.
type WhileFilling = moves(Origin) | chooses(Origin) | reloads

// `holders` has the table that holds each table's run.
fn move_run(sue: TestClient, edit holders: List<Int>, origin: Origin) {
  giver = holders[origin - 1]
  holders[origin - 1] = if giver == 2 { 3 } else { 2 }
  hand(sue, giver, holders[origin - 1], run: (origin, 0))
  wait(5s)
}

test "a half-filled form is about the bundles that it began with, or that were then chosen" (
  before_opening: [Origin; 2],
  before_typing: Origin?,
  events: [WhileFilling; 5],
) with scenarios, test_tabs {
  set_time_limit(2m)
  kind = RunForm.all[each(0..3)]
  play(() => {
    sue = signed_in("admin")
    sue_id = id_of(sue, "admin")
    _ = announce(sue, "Count ticks")
    for table in [1, 3, 2] {
      add_table(sue, table, 1, 20)
      sue.send(Server.tables.seat(sue_id, table))
      hear(sue, table, 1, 2)
    }

    var holders: List<Int> = [1, 2, 3]
    for origin in before_opening { move_run(sue, edit holders, origin) }
    if not holders.has(2) { move_run(sue, edit holders, 3) }
    tab = sue.open_tab("/tables/2")
    if kind is :stretch { tab.click("Tick off several") }
    if kind is :hand_over { tab.click("Hand bundles on") }
    if before_typing is some(origin) and holders[origin - 1] != 2 {
      move_run(sue, edit holders, origin)
    }

    (typed, select, send): (List<(Text, Text)>, Text, Text) = match kind {
      :stretch => ([("First bundle", "1"), ("Last bundle", "1")], "They began at", "Continue")
      :question =>
        ([("What's in doubt?", "Why?"), ("Bundle (optional)", "1")], "It began at", "Ask")
      :hand_over => ([("To table", "1")], "Run", "Continue")
    }

    var meant = [2, 1, 3].first_where(it => holders[it - 1] == 2) else panic("table 2 is open")
    var has_chosen = false
    for (field, text) in typed { tab.type(field, text) }
    for event in events {
      match event {
        :moves(origin) => move_run(sue, edit holders, origin)
        :chooses(origin) => if origin != meant and holders[origin - 1] == 2 {
          run_name = "Bundles 1 to 20{from_table(2, origin)}"

          // A choice that a reload has put back only gives way after a press, which `type` leaves
          // out.
          tab.click(select)
          tab.type(select, if kind is :hand_over { run_name } else { "Table {origin}" })
          (meant, has_chosen) = (origin, true)
        }

        // The dialogs close at a reload. Typing that can't safely go back is quoted instead.
        :reloads => if kind is :question {
          tab.reload()
          wait(5s)
          if tab.value("What's in doubt?") == "" {
            expect has_chosen or holders[meant - 1] != 2
            expect tab.texts(css("#notices")).any(it => it.contains("You had typed: “Why? 1”"))
            return
          }
        }
      }
    }

    earlier = whole_record(sue)
    tab.click(send)
    for yes in ["Yes, tick off", "Hand them on"] {
      if tab.is_visible(yes) { tab.click(yes) }
    }

    if holders[meant - 1] == 2 {
      began = from_table(2, meant)
      closing = if holders.count(it => it == 2) == 1 { ", which closed this table" } else { "" }
      expect whole_record(sue).get(earlier.size) == match kind {
        :stretch => "Table 2: Ticked off bundle 1{began} for instruction 1"
        :question => "Table 2: Asked a question about bundle 1{began}"
        :hand_over => "Table 2: Handed bundles 1 to 20{began} on to table 1{closing}"
      }
    } else {
      expect whole_record(sue) == earlier and tab.count(css(".field-error, .form-error")) == 1
      expect typed.all(((field, text)) => tab.value(field) == text)
    }
  })
}

// ## A new table

const new_table_fields: List<Text> = ["Table number", "Ward or box", "First bundle", "Last bundle"]

test "a new table keeps the number that its form was filled in for" with scenarios, test_tabs {
  sams_table = each(11, 4)
  play(() => {
    (sue, _, _, _) = three_tables_with_a_tick()
    (sam, tab) = (invited("sam", :supervisor).0, sue.open_tab("/tables"))
    typed: List<Text> = ["4", "Ward 4", "401", "440"]
    for i in 1..4 { tab.type(new_table_fields[i], typed[i]) }
    add_table(sam, sams_table, 1, 5)
    wait(5s)
    expect tab.value("Table number") == "4"
    earlier = whole_record(sue)
    tab.click("Add table")
    if sams_table == 4 {
      expect tab.texts(css(".field-error")) == ["There's already a table 4."]
      expect whole_record(sue) == earlier and new_table_fields.map(it => tab.value(it)) == typed
    } else {
      expect whole_record(sue)
        == earlier + ["Table 4: Added the table, with bundles 401 to 440 (Ward 4)"]
      expect new_table_fields.map(it => tab.value(it)) == ["12", "", "1", ""]
    }
  })
}

type FewTables = Int where 1 <= it <= 5

// Sam adds that table, or removes it if it's there.
type AtSetUp = sam_changes(FewTables) | sue_types_ward | sue_types_number(FewTables) | sue_adds

test "the form offers the next number until it's typed in, and only its typist then changes that" (
  events: [AtSetUp; 10],
) with scenarios, test_tabs {
  set_time_limit(2m)
  play(() => {
    sue = signed_in("admin")
    (sam, tab) = (invited("sam", :supervisor).0, sue.open_tab("/tables"))
    var taken = Set<Int>(), meant: Int? = none
    for event in events {
      shown = meant else ((taken.into_list().max() else 0) + 1)
      expect tab.value("Table number") == "{shown}"
      match event {
        :sam_changes(number) => if sam.send(Server.tables.list())
              .first_where(it => it.number == number)
            is some(listed) {
          sam.send(Server.tables.remove(Seen.of(listed)))
          taken.swap_remove(number)
        } else {
          add_table(sam, number, 1, 5)
          taken.add(number)
        }
        :sue_types_ward => {
          tab.type("Ward or box", "Abbey")
          meant = shown
        }
        :sue_types_number(number) => if number != shown {
          tab.type("Table number", "{number}")
          meant = number
        }
        :sue_adds => {
          tab.type("Last bundle", "40")
          tab.click("Add table")
          expect tab.is_visible("There's already a table {shown}.") == taken.has(shown)
          meant = if taken.has(shown) { some(shown) } else { none }
          taken.add(shown)
        }
      }

      wait(5s)
      expect sue.send(Server.tables.list()).map(it => it.number) == taken.into_list().sorted()
    }
  })
}
