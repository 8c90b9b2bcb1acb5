// The two halls that scenes start from, at several points in the night. Each function returns Sue,
// who supervises, and then each table's leader. Every instruction here applies to work done.
import server/scenarios { TestClient }
import ../account { signed_in }
import ../rows { LastFinished }
import ./requests { add_table, announce, hear, seated, tick }

// ## Two tables
//
// Ann leads table 1, with bundles 1 to 20, and Bo leads table 2, with 101 to 110.

pub type TwoTables = (TestClient, TestClient, TestClient)

pub fn two_tables() -> TwoTables {
  sue = signed_in("admin")
  add_table(sue, 1, 1, 20)
  add_table(sue, 2, 101, 110)
  (sue, seated(sue, "ann", 1), seated(sue, "bo", 2))
}

// Neither table has heard instruction 1.
pub fn two_tables_behind() -> TwoTables {
  (sue, ann, bo) = two_tables()
  _ = announce(sue, "Count ticks")
  (sue, ann, bo)
}

// Table 1 lists its bundles up to this one for instruction 1, and table 2 hasn't heard it.
pub fn two_tables_listing(up_to: LastFinished) -> TwoTables {
  (sue, ann, bo) = two_tables_behind()
  hear(ann, 1, 1, up_to)
  (sue, ann, bo)
}

// ## Three tables
//
// Ann leads table 1, with bundles 1 to 40, Bo leads table 2, with 101 to 110, and Cy leads table 3,
// with 1 to 20. They've all heard instruction 1, and table 3 lists bundles 1 and 2 for it.

pub type ThreeTables = (TestClient, TestClient, TestClient, TestClient)

// Table 1 lists its bundles up to this one, and table 2 lists none.
pub fn three_tables_listing(up_to: LastFinished) -> ThreeTables {
  sue = signed_in("admin")
  add_table(sue, 1, 1, 40)
  add_table(sue, 2, 101, 110)
  add_table(sue, 3, 1, 20)
  (ann, bo, cy) = (seated(sue, "ann", 1), seated(sue, "bo", 2), seated(sue, "cy", 3))
  hear(ann, 1, announce(sue, "Count ticks"), up_to)
  hear(bo, 2, 1, 0)
  hear(cy, 3, 1, 2)
  (sue, ann, bo, cy)
}

// Table 1 has ticked off bundle 2, and lists 1, 3, 4 and 5.
pub fn three_tables_with_a_tick() -> ThreeTables {
  (sue, ann, bo, cy) = three_tables_listing(up_to: 5)
  tick(ann, 1, 2, [1])
  (sue, ann, bo, cy)
}

// After that tick, the tables have heard instruction 2 after bundles 8, 101 and 4.
pub fn three_tables_told_twice() -> ThreeTables {
  (sue, ann, bo, cy) = three_tables_with_a_tick()
  hear(ann, 1, announce(sue, "Reject initials"), 8)
  hear(bo, 2, 2, 101)
  hear(cy, 3, 2, 4)
  (sue, ann, bo, cy)
}
