// Which table holds which bundles. Only where each run starts is saved, and it ends where the next
// one starts, so no bundle can be in two runs or in none.
part of state

// Whether such a run exists. A table's lowest run has no row until it's handed on.
pub fn State.is_run(self, origin: Int, start: Int) -> Bool {
  claim result
    == (@tables.row(origin) is not none
      and (start == 0 or (start > 0 and @holders.row((origin, start)) is not none)))

  @tables.has(origin) and (start == 0 or (start > 0 and @holders.has((origin, start))))
}

pub fn State.holder(self, origin: Int, start: Int) -> Int {
  claim result == (@holders.row((origin, start)) else origin)

  @holders.get((origin, start)) else origin
}

pub fn State.holds_run(self, table: Int, origin: Int, start: Int) -> Bool {
  @is_run(origin, start) and @holder(origin, start) == table
}

// The start of the run that has this bundle.
pub spec fn State.start_of(self, origin: Int, bundle: Int) -> Int {
  nearest_start(@holders, origin, bundle)
}

spec fn nearest_start(holders: Holders, origin: Int, bundle: Int) -> Int {
  claim result == 0 or (0 < result <= bundle and holders.row((origin, result)) is not none)
  claim every start: Int {
    if result < start <= bundle { holders.row((origin, start)) is none }
  }

  if bundle <= 0 { return 0 }
  if holders.row((origin, bundle)) is not none { return bundle }
  nearest_start(holders, origin, bundle - 1)
}

pub fn State.find_start(self, origin: Int, bundle: Int) -> Int {
  claim result == @start_of(origin, bundle)

  for row in @holders.all().after((origin, 0)).through((origin, bundle)).reversed() {
    start = row.key().1
    prove 0 < start <= bundle and @holders.row((origin, start)) is not none
    prove every later: Int {
      if start < later <= bundle { @holders.row((origin, later)) is none }
    }

    return start
  }

  prove every start: Int {
    if 0 < start <= bundle { @holders.row((origin, start)) is none }
  }

  0
}

pub spec fn State.holder_of(self, origin: Int, bundle: Int) -> Int {
  @holders.row((origin, @start_of(origin, bundle))) else origin
}

pub spec fn State.holds_bundle(self, table: Int, origin: Int, bundle: Int) -> Bool {
  @tables.row(origin) is some(setup)
    and setup.first_bundle <= bundle <= setup.last_bundle
    and @holder_of(origin, bundle) == table
}

pub fn State.find_holder(self, origin: Int, bundle: Int) -> Int {
  claim result == @holder_of(origin, bundle)

  @holder(origin, @find_start(origin, bundle))
}

fn State.next_start(self, origin: Int, start: Int) -> Int? {
  claim if result is some(next) { start < next and @holders.row((origin, next)) is not none }
  claim every later: Int {
    if start < later and @holders.row((origin, later)) is not none {
      result is some(next) and next <= later
    }
  }

  for row in @holders.all().under(origin).after((origin, start)) { return row.key().1 }

  none
}

pub fn State.run(self, origin: Int, start: Int) -> Run? {
  claim (result is not none) == @is_run(origin, start)
  claim if result is some(found) { (found.origin, found.start) == (origin, start) }
  claim if result is some(found) and @tables.row(origin) is some(setup) {
    every bundle: Int {
      found.has(bundle)
        == (setup.first_bundle <= bundle <= setup.last_bundle
          and @start_of(origin, bundle) == start)
    }
  }

  claim if result is some(found) {
    found.first_bundle >= max(1, start) and every later: Int {
      if start < later and @holders.row((origin, later)) is not none { found.last_bundle < later }
    }
  }

  if not @is_run(origin, start) { return none }
  setup = try @tables.get(origin)
  Run {
    origin,
    start,
    first_bundle: max(start, Int(setup.first_bundle)),
    last_bundle: if @next_start(origin, start) is some(next) {
      min(next - 1, Int(setup.last_bundle))
    } else {
      setup.last_bundle
    },
  }
}

// A table's own bundles come first, and then the others by the table where they began.
pub spec fn comes_before(table: Int, a: (Int, Int), b: (Int, Int)) -> Bool {
  if a.0 == b.0 { a.1 < b.1 } else { a.0 == table or (b.0 != table and a.0 < b.0) }
}

pub fn State.runs_at(self, table: Int) -> List<Run> {
  claim every held in result {
    @holds_run(table, held.origin, held.start) and @run(held.origin, held.start) == held
  }

  claim every origin: Int, start: Int {
    if @holder(origin, start) == table and @run(origin, start) is some(held) { result.has(held) }
  }

  // They have just the bundles that the table holds.
  claim every origin: Int, bundle: Int {
    @holds_bundle(table, origin, bundle)
      == any held in result { held.origin == origin and held.has(bundle) }
  }

  claim every j in 0..result.size {
    every i in 0..j {
      comes_before(
        table,
        (result[i].origin, result[i].last_bundle),
        (result[j].origin, result[j].first_bundle),
      )
    }
  }

  @run_keys(table).filter_map(((origin, start)) => @run(origin, start))
}

fn State.run_keys(self, table: Int) -> List<(Int, Int)> {
  claim every key: (Int, Int) {
    result.has(key)
      == (@holders.row(key) == table or (key == (table, 0) and @holders.row(key) is none))
  }

  claim every j in 0..result.size {
    every i in 0..j { comes_before(table, result[i], result[j]) }
  }

  var keys = @holders.all_with_key(it => it.table, table).keys()
  if not @holders.has((table, 0)) { keys.push((table, 0)) }
  keys.sorted_by(key => (key.0 != table, key.0, key.1))
}

// Whether any of the bundles that began at this table have been handed on, even if they're back.
pub fn State.is_handed_on(self, origin: Int) -> Bool {
  claim result == any start: Int { @holders.row((origin, start)) is not none }

  @holders.count_under(origin) > 0
}

// Whether this is a part that has just been cut from another run.
fn State.is_new_part(self, before: State, origin: Int, start: Int) -> Bool {
  start != 0 and @holders.has((origin, start)) and not before.holders.has((origin, start))
}

// `State.invariants` proves that the saved rows are always like this.
pub spec fn State.holders_exist(self) -> Bool {
  every key: (Int, Int) {
    if @holders.row(key) is some(table) { @tables.row(table) is not none }
  }
}

// Each bundle is among the runs of one table in the hall, and of no other.
pub proof fn is_held_once(db: State, origin: Int, bundle: Int) {
  require db.holders_exist()
  require db.tables.row(origin) is some(setup) and setup.first_bundle <= bundle <= setup.last_bundle
  claim db.tables.row(db.holder_of(origin, bundle)) is not none
  claim every table: Int {
    (table == db.holder_of(origin, bundle))
      == any held in db.runs_at(table) { held.origin == origin and held.has(bundle) }
  }
}
