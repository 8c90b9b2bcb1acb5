// The halls that scenes start from.
import server/scenarios { TestClient }
import ../account { signed_in }
import ./requests { add_table, announce, hear, seated, tick }

// Returns a supervisor, Ann and Bo. Ann leads table 1, with bundles 1 to 20, and Bo leads table 2,
// with bundles 101 to 110.
pub fn two_tables() -> (TestClient, TestClient, TestClient) {
  supervisor = signed_in("admin")
  add_table(supervisor, 1, 1, 20)
  add_table(supervisor, 2, 101, 110)
  (ann, bo) = (seated(supervisor, "ann", 1), seated(supervisor, "bo", 2))
  (supervisor, ann, bo)
}

// As `two_tables`, but with bundles 1 to 40 and 210 to 240. Instruction 1 applies to work done, and
// neither table has heard it.
pub fn told_to_look_again() -> (TestClient, TestClient, TestClient) {
  supervisor = signed_in("admin")
  add_table(supervisor, 1, 1, 40)
  add_table(supervisor, 2, 210, 240)
  (ann, bo) = (seated(supervisor, "ann", 1), seated(supervisor, "bo", 2))
  _ = announce(supervisor, "Count ticks")
  (supervisor, ann, bo)
}

// As `two_tables`, but Ann has heard instruction 1 after bundle 3, and Bo hasn't heard it.
pub fn three_to_recheck() -> (TestClient, TestClient, TestClient) {
  (sue, ann, bo) = two_tables()
  hear(ann, 1, announce(sue, "Count ticks"), 3)
  (sue, ann, bo)
}

// Table 1 has bundles 1, 3, 4 and 5 listed for instruction 1, and table 2 hasn't heard it.
pub fn four_listed() -> (TestClient, TestClient, TestClient) {
  (sue, ann, bo) = told_to_look_again()
  hear(ann, 1, 1, 5)
  tick(ann, 1, 2, [1])
  (sue, ann, bo)
}

// Returns a supervisor, Ann, Bo and Cy, whose tables have bundles 1 to 40, 101 to 110 and 1 to 20.
// Table 1 lists 1, 3, 4 and 5 for instruction 1, and table 3 lists 1 and 2.
pub fn three_tables() -> (TestClient, TestClient, TestClient, TestClient) {
  (sue, ann, bo, cy) = three_tables_with(5)
  tick(ann, 1, 2, [1])
  (sue, ann, bo, cy)
}

// The same, but table 1 lists 1 to 8.
pub fn ten_listed() -> (TestClient, TestClient, TestClient, TestClient) { three_tables_with(8) }

fn three_tables_with(anns_last: Int) -> (TestClient, TestClient, TestClient, TestClient) {
  sue = signed_in("admin")
  add_table(sue, 1, 1, 40)
  add_table(sue, 2, 101, 110)
  add_table(sue, 3, 1, 20)
  (ann, bo, cy) = (seated(sue, "ann", 1), seated(sue, "bo", 2), seated(sue, "cy", 3))
  hear(ann, 1, announce(sue, "Count ticks"), anns_last)
  hear(bo, 2, 1, 0)
  hear(cy, 3, 1, 2)
  (sue, ann, bo, cy)
}

// As `three_tables`, but they've then heard instruction 2 after bundles 8, 101 and 4.
pub fn thirteen_listed() -> (TestClient, TestClient, TestClient, TestClient) {
  (sue, ann, bo, cy) = three_tables()
  hear(ann, 1, announce(sue, "Reject initials"), 8)
  hear(bo, 2, 2, 101)
  hear(cy, 3, 2, 4)
  (sue, ann, bo, cy)
}
