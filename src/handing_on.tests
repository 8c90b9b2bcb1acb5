import server/scenarios { TestClient }
import ./account { signed_in }
import ./acknowledging { RunNumber, hear }
import ./home
import ./instructions { announce }
import ./journal { whole_record }
import ./main { play }
import ./rechecks { listed_for }
import ./tables { add_table, seated }
import ./ticking { tick }
import ./worksheet

// Returns a supervisor, Ann, Bo and Cy, whose tables have bundles 1 to 40, 101 to 110 and 1 to 20.
// Table 1 lists 1, 3, 4 and 5 for instruction 1, and table 3 lists 1 and 2.
pub fn three_tables() -> (TestClient, TestClient, TestClient, TestClient) {
  sue = signed_in("admin")
  add_table(sue, 1, 1, 40)
  add_table(sue, 2, 101, 110)
  add_table(sue, 3, 1, 20)
  (ann, bo, cy) = (seated(sue, "ann", 1), seated(sue, "bo", 2), seated(sue, "cy", 3))
  hear(ann, 1, announce(sue, "Count ticks"), 5)
  hear(bo, 2, 1, 0)
  hear(cy, 3, 1, 2)
  tick(ann, 1, 2, [1])
  (sue, ann, bo, cy)
}

// Unless it's told the run's origin and start, this hands on the lowest that began at the giver.
pub fn hand(
  supervisor: TestClient,
  giver: Int,
  taker: Int,
  from_bundle: Int? = none,
  run: (Int, Int)? = none,
) {
  (origin, start) = run else (giver, 0)
  proposal = Proposal { giver, origin, start, from_bundle, taker }
  shown = supervisor.send(Server.handing_on.preview(proposal))
  supervisor.send(Server.handing_on.hand_on(Seen.of(shown)))
}

// Each number comes after its run's origin and start.
pub fn hear_runs(leader: TestClient, table: Int, instruction: Int, numbers: [(Int, Int, Int)]) {
  given = numbers.map(it => RunNumber { origin: it.0, start: it.1, last_finished: it.2 })
  leader.send(Server.acknowledging.acknowledge(table, instruction, given))
}

pub fn waiting_for(viewer: TestClient) -> List<Int> {
  viewer.send(Server.instructions.board()).flat_map(it => it.waiting_for)
}

fn is_clear(supervisor: TestClient) -> Bool {
  supervisor.send(Server.home.screen()) is :whole_hall(overview) and overview.is_clear
}

fn lists(sue: TestClient) -> List<List<Text>> { [1, 2, 3].map(table => listed_for(sue, table)) }

test "the taker reports a part, and its bundles are listed there" with scenarios {
  play(() => {
    (sue, ann, bo, _) = three_tables()
    (earlier, listed) = (whole_record(sue), lists(sue))
    hand(sue, 1, 2, from_bundle: 31)
    expect lists(sue) == listed and waiting_for(sue).is_empty()

    expect hear(ann, 1, announce(sue, "Reject initials"), 31) fails e
      and e.message == "Your table has bundles 1 to 30. Enter one of those, or 0 for none."
    hear(ann, 1, 2, 6)
    hear_runs(bo, 2, 2, [(2, 0, 102), (1, 31, 33)])
    expect listed_for(sue, 1) == ["1: 1 2", "2: 2", "3: 1 2", "4: 1 2", "5: 1 2", "6: 2"]
    expect listed_for(sue, 2)
      == ["101: 2", "102: 2", "31 from table 1: 2", "32 from table 1: 2", "33 from table 1: 2"]

    for (outsider, table) in [(ann, 1), (ann, 2), (sue, 1), (sue, 2)] {
      expect tick(outsider, table, 31, [2], origin: 1) fails e and e.kind is :forbidden
    }

    tick(bo, 2, 31, [2], origin: 1)
    expect whole_record(sue)
      == earlier + [
        "Table 1: Handed bundles 31 to 40 on to table 2",
        "Table 2: Took over bundles 31 to 40 from table 1, which table 1 held",
        "Hall: Issued instruction 2, applying to work already done: Reject initials",
        "Table 1: Acknowledged instruction 2 after bundle 6",
        "Table 2: Acknowledged instruction 2 after bundle 102 and after bundle 33 from table 1",
        "Table 2: Ticked off bundle 31 from table 1 for instruction 2",
      ]
  })
}

test "a refusal says why, and saves nothing" with scenarios {
  play(() => {
    (sue, ann, bo, _) = three_tables()
    earlier = whole_record(sue)
    allowed = Proposal { giver: 1, origin: 1, start: 0, from_bundle: 6, taker: 2 }
    shown = sue.send(Server.handing_on.preview(allowed))
    refusals = [
      (Proposal { ..allowed, from_bundle: 5 }, "has to begin above bundle 5, which is reported"),
      (Proposal { ..allowed, from_bundle: 41 }, "This run has bundles 1 to 40."),
      (Proposal { ..allowed, taker: 1 }, "Choose a different table."),
      (Proposal { ..allowed, taker: 9 }, "There's no table 9."),
      (Proposal { ..allowed, giver: 3 }, "Table 3 doesn't hold that run."),
      (Proposal { ..allowed, start: 6 }, "There's no such run."),
      (
        Proposal { giver: 2, origin: 2, start: 0, from_bundle: 101, taker: 1 },
        "run's first bundle",
      ),
    ]

    for (proposal, reason) in refusals {
      expect sue.send(Server.handing_on.preview(proposal)) fails e and e.message.contains(reason)
      expect sue.send(Server.handing_on.hand_on(Seen.of(Handover { ..shown, proposal }))) fails e
        and e.message.contains(reason)
    }

    call = Server.handing_on.hand_on(Seen.of(shown))
    for leader in [ann, bo] { expect leader.send(call) fails e and e.kind is :forbidden }
    expect whole_record(sue) == earlier

    _ = announce(sue, "Reject initials")
    expect sue.send(call) fails e and e.message == "Table 2 has yet to acknowledge instruction 2."
    hear(bo, 2, 2, 0)
    sue.send(call)
    expect waiting_for(sue) == [1, 2, 3]
  })
}

test "a table that has gone home isn't waited for, and can't take its run back" with scenarios {
  play(() => {
    (sue, ann, bo, cy) = three_tables()
    hear(bo, 2, announce(sue, "Reject initials"), 0)
    hear(cy, 3, 2, 2)
    hand(sue, 1, 2)
    expect waiting_for(sue) == [2]
    expect hear(ann, 1, 2, 7) fails e and e.message.contains("is closed")
    expect hand(sue, 3, 2) fails e and e.message == "Table 2 has yet to acknowledge instruction 2."

    expect hear_runs(bo, 2, 2, [(1, 0, 4)]) fails e
      and e.message.contains("already finished bundle 5 from table 1 at instruction 1")
    hear_runs(bo, 2, 2, [(1, 0, 7)])
    missed = ["1 2", "2", "1 2", "1 2", "1 2", "2", "2"]
    expect listed_for(sue, 2) == List.filled_by(7, i => "{i + 1} from table 1: {missed[i]}")

    for bundle in 1..=2 { tick(cy, 3, bundle, [1, 2]) }
    for bundle in 1..=7 {
      expect not is_clear(sue)
      tick(bo, 2, bundle, [1, 2], origin: 1)
    }

    expect is_clear(sue)
    expect hand(sue, 2, 1, run: (1, 0)) fails e
      and e.message == "Table 1 never acknowledged instruction 2, so it can't take a run."
  })
}

test "a run can be handed back or on, and never joins another" with scenarios {
  play(() => {
    (sue, _, bo, _) = three_tables()
    listed = lists(sue)
    hand(sue, 1, 2)
    hand(sue, 2, 1, run: (1, 0))
    expect lists(sue) == listed

    hand(sue, 1, 2, from_bundle: 31)
    hand(sue, 2, 3, from_bundle: 36, run: (1, 31))
    _ = announce(sue, "Reject initials")
    earlier = whole_record(sue)
    expect hear_runs(bo, 2, 2, [(2, 0, 102), (1, 31, 36)]) fails e
      and e.message.contains("This run has bundles 31 to 35 from table 1.")
    expect hear_runs(bo, 2, 2, [(2, 0, 102)]) fails e
      and e.message == "Enter a number for bundles 31 to 35 from table 1 too."
    expect whole_record(sue) == earlier and lists(sue) == listed

    hear_runs(bo, 2, 2, [(2, 0, 102), (1, 31, 35)])
    hand(sue, 3, 2, run: (1, 36))
    expect bo.send(Server.worksheet.of_table(2)).runs.map(it => it.run.last_bundle) == [110, 35, 40]
  })
}
