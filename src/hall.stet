// The supervisor's view of every table, and of whether anything is left to do.
import fields
import server/backend { Staff, User }
import ./access
import ./instructions { Notice }
import ./progress { Progress }
import ./questions { Asked }
import ./rechecks { Recheck, is_listed, is_owed }
import ./state { State }
import ./tables

// `unheard` has the instructions that it has yet to acknowledge. `progress` has each run that it
// holds, so it's empty if the table is closed.
pub data TableSummary {
  key number: Int,
  area: Text,
  leaders: List<Text>,
  unheard: List<Int>,
  recheck_count: Int,
  progress: List<Progress>,
}

// `open_questions` and `in_force` have the oldest first.
pub data Overview {
  tables: List<TableSummary>,
  open_questions: List<Asked>,
  in_force: List<Notice>,
  is_clear: Bool,
}

// It has every table, with what that has left to do, and is clear just when nothing is left.
pub spec fn Overview.is_true_of(self, db: State) -> Bool {
  @tables.map(it => it.number) == db.tables.all().keys()
    and every shown in @tables { shown.is_true_of(db) }
    and @is_clear == is_all_done(db)
}

spec fn TableSummary.is_true_of(self, db: State) -> Bool {
  @progress.map(it => it.run) == db.runs_at(@number)
    and @unheard == db.unheard_at(@number)
    and @recheck_count == rechecks.for_table(db, @number).size
}

pub fn overview(db: State, user: User) -> Overview {
  claim if access.is_supervisor(user) { succeeds }
  claim if succeeds { result.is_true_of(db) }

  Overview {
    tables: db.tables.all().keys().map(number => summary(db, user, number)),
    open_questions: questions.readable(db, user).filter(it => it.answer is none),
    in_force: instructions.notices(db).filter(it => it.replaced_by is none),
    is_clear: is_clear(db),
  }
}

fn summary(db: State, user: User, table: Int) -> TableSummary {
  claim succeeds == access.may_see(db, user, table)
  claim if succeeds { result.number == table and result.is_true_of(db) }

  setup = access.table_to_see(db, user, table)
  listed = rechecks.for_table(db, table)
  TableSummary {
    number: table,
    area: setup.area,
    leaders: tables.leader_names(db, table),
    unheard: db.unheard_at(table),
    recheck_count: listed.size,
    progress: progress.of_table(db, table, listed),
  }
}

spec fn is_all_done(db: State) -> Bool {
  every origin: Int, bundle: Int, instruction: Int { not is_owed(db, origin, bundle, instruction) }
    and every origin: Int, start: Int, instruction: Int {
      if db.is_run(origin, start) and db.instructions.row(instruction) is not none {
        db.acknowledgements.row((origin, start, instruction)) is not none
          or db.replacements.row(instruction) is not none
      }
    }
    and every id: Text {
      if db.questions.row(id) is some(question) { question.answer is not none }
    }
}

// A result may be declared on the strength of this, so it looks at every run, whoever holds it.
fn is_clear(db: State) -> Bool {
  claim result == is_all_done(db)

  holders = Set.of(db.tables.all().keys() + db.holders.all().values())
  prove every origin: Int, start: Int {
    if db.tables.row(origin) is not none { holders.has(db.holder(origin, start)) }
  }

  prove every origin: Int, bundle: Int, instruction: Int {
    if is_owed(db, origin, bundle, instruction) {
      holder = db.holder_of(origin, bundle)
      holders.has(holder) and is_listed(db, holder, origin, bundle, instruction)
    }
  }

  prove every origin: Int, start: Int, instruction: Int {
    if db.is_run(origin, start) and db.awaits(origin, start, instruction) {
      db.is_unheard(db.holder(origin, start), instruction)
    }
  }

  db.questions.all().values().all(question => question.answer is not none)
    and holders.all(table => is_up_to_date(db, table))
}

fn is_up_to_date(db: State, table: Int) -> Bool {
  claim result == every origin: Int, bundle: Int, instruction: Int {
    not is_listed(db, table, origin, bundle, instruction) and not db.is_unheard(table, instruction)
  }

  db.unheard_at(table).is_empty() and rechecks.for_table(db, table).is_empty()
}

// `table` holds the bundle, and `place` is that table's name, to filter by.
pub data ListedBundle { table: Int, place: Text, origin: Int, bundle: Int, instructions: List<Int> }

pub ListedBundle is fields.Fields

pub data Outstanding { bundles: List<ListedBundle>, notices: List<Notice> }

// Gives every table's list, one after another.
export query outstanding(_: Staff, db: State) -> Outstanding {
  spec all_lists = db.tables.all().keys().flat_map(table => listed_at(db, table))
  claim succeeds and result.bundles == all_lists

  Outstanding {
    bundles: db.tables.all().keys().flat_map(table => listed_at(db, table)),
    notices: instructions.notices(db),
  }
}

fn listed_at(db: State, table: Int) -> List<ListedBundle> {
  claim result.map(it => (it.table, it.origin, it.bundle, it.instructions))
    == rechecks.for_table(db, table).map(it => (table, it.origin, it.bundle, it.instructions))

  rechecks.for_table(db, table).map(recheck => {
    Recheck { origin, bundle, instructions } = recheck
    ListedBundle { table, place: "Table {table}", origin, bundle, instructions }
  })
}
