// The supervisor's view of every table, and of whether anything is left to do.
import fields
import server/backend { Staff, User }
import ./access
import ./instructions { Notice }
import ./progress { Progress }
import ./questions { Asked }
import ./rechecks { Recheck, is_owed }
import ./state { State }
import ./tables

// `unheard` has the instructions that it has yet to acknowledge.
pub data TableSummary {
  key number: Int,
  area: Text,
  leaders: List<Text>,
  unheard: List<Int>,
  recheck_count: Int,
  progress: Progress,
}

// `open_questions` and `in_force` have the oldest first.
pub data Overview {
  tables: List<TableSummary>,
  open_questions: List<Asked>,
  in_force: List<Notice>,
  is_clear: Bool,
}

pub fn overview(db: State, user: User) -> Overview {
  Overview {
    tables: db.tables.all().keys().map(number => summary(db, user, number)),
    open_questions: questions.readable(db, user).filter(it => it.answer is none),
    in_force: instructions.notices(db).filter(it => it.replaced_by is none),
    is_clear: is_clear(db),
  }
}

fn summary(db: State, user: User, table: Int) -> TableSummary {
  setup = access.table_to_see(db, user, table)
  listed = rechecks.for_table(db, table)
  TableSummary {
    number: table,
    area: setup.area,
    leaders: tables.leader_names(db, table),
    unheard: db.unheard_at(table),
    recheck_count: listed.size,
    progress: progress.of_table(db, table, setup, listed),
  }
}

// A result may be declared on the strength of this.
fn is_clear(db: State) -> Bool {
  claim if result {
    every table: Int, bundle: Int, instruction: Int { not is_owed(db, table, bundle, instruction) }
  }

  claim if result {
    every table: Int, instruction: Int {
      if db.tables.row(table) is not none and db.instructions.row(instruction) is not none {
        db.acknowledgements.row((table, instruction)) is not none
          or db.replacements.row(instruction) is not none
      }
    }
  }

  claim if result {
    every id: Text {
      if db.questions.row(id) is some(question) { question.answer is not none }
    }
  }

  db.questions.all().values().all(question => question.answer is not none)
    and db.tables.all().keys().all(table => is_up_to_date(db, table))
}

fn is_up_to_date(db: State, table: Int) -> Bool {
  claim if result {
    every bundle: Int, instruction: Int {
      not is_owed(db, table, bundle, instruction) and not db.is_unheard(table, instruction)
    }
  }

  db.unheard_at(table).is_empty() and rechecks.for_table(db, table).is_empty()
}

// `place` is the table's name, to filter by.
pub data ListedBundle { table: Int, place: Text, bundle: Int, instructions: List<Int> }

pub ListedBundle is fields.Fields

pub data Outstanding { bundles: List<ListedBundle>, notices: List<Notice> }

// Gives every table's list, one after another.
export query outstanding(_: Staff, db: State) -> Outstanding {
  var bundles = List<ListedBundle>()
  for table in db.tables.all().keys() {
    for recheck in rechecks.for_table(db, table) {
      Recheck { bundle, instructions } = recheck
      bundles.push(ListedBundle { table, place: "Table {table}", bundle, instructions })
    }
  }

  Outstanding { bundles, notices: instructions.notices(db) }
}
