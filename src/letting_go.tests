import server/scenarios { TestClient }
import ./acknowledging { hear }
import ./instructions { announce }
import ./journal { whole_record }
import ./main { play }
import ./rechecks { listed_for }
import ./tables { told_to_look_again }
import ./ticking { tick }

// Table 1 has bundles 1, 3, 4 and 5 listed for instruction 1, and table 2 hasn't heard it.
fn four_listed() -> (TestClient, TestClient, TestClient) {
  (sue, ann, bo) = told_to_look_again()
  hear(ann, 1, 1, 5)
  tick(ann, 1, 2, [1])
  (sue, ann, bo)
}

test "the record names what a replacement lets go, under each table" with scenarios {
  play(() => {
    (sue, _, _) = four_listed()
    earlier = whole_record(sue)
    _ = announce(sue, "Reject ticks", :from_now, replaces: 1)
    expect listed_for(sue, 1).is_empty()
    expect whole_record(sue)
      == earlier + [
        "Hall: Issued instruction 2 in place of 1, from now on: Reject ticks",
        "Table 1: Let bundles 1, 3, 4 and 5 go without another look for instruction 1, which instruction 2 replaced",
        "Table 2: Let any finished bundles go without another look. The table hadn't acknowledged instruction 1, which instruction 2 replaced",
      ]
  })
}

test "only what's listed for the replaced instruction is let go" with scenarios {
  play(() => {
    (sue, ann, bo) = told_to_look_again()
    hear(ann, 1, 1, 2)
    hear(ann, 1, announce(sue, "Reject initials"), 3)
    for instruction in 1..=2 { hear(bo, 2, instruction, 0) }
    earlier = whole_record(sue)

    _ = announce(sue, "Reject ticks", :from_now, replaces: 1)
    expect listed_for(sue, 1) == ["1: 2", "2: 2", "3: 2"]
    expect whole_record(sue)
      == earlier + [
        "Hall: Issued instruction 3 in place of 1, from now on: Reject ticks",
        "Table 1: Let bundles 1 and 2 go without another look for instruction 1, which instruction 3 replaced",
      ]
  })
}
