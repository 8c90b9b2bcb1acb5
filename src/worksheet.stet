// All that's shown about one table, to its leaders or to a supervisor.
import server/backend { User }
import ./access
import ./account
import ./instructions { Notice }
import ./progress { Progress }
import ./questions { Asked }
import ./rechecks { Recheck }
import ./rows { LastFinished }
import ./state { State }
import ./tables
import ./ticking { Look }

// An instruction that the table has acknowledged.
pub data Heard {
  notice: Notice,
  last_finished: LastFinished,
  by: Text,
  at: Moment,
  correction: Correction?,
}

// Who last changed an acknowledgement's number, and when.
pub data Correction { by: Text, at: Moment }

// `unheard` has the oldest instruction first, and `heard`, `looks` and `questions` have the newest.
pub data Worksheet {
  number: Int,
  setup: tables.Details,
  leaders: List<Text>,
  is_mine: Bool,
  furthest_bundle: Int,
  unheard: List<Notice>,
  heard: List<Heard>,
  rechecks: List<Recheck>,
  looks: List<Look>,
  questions: List<Asked>,
  progress: Progress,
}

export query of_table(user: User, db: State, table: Int) -> Worksheet {
  claim succeeds == access.may_see(db, user, table)
  claim if succeeds { result.is_true_of(db, table) }

  build(db, user, table)
}

// It has this table's list, and each instruction that the table has heard or has yet to hear. The
// page looks among those for the words to show with a listed bundle.
pub spec fn Worksheet.is_true_of(self, db: State, table: Int) -> Bool {
  has_unheard = every instruction: Int {
    db.is_unheard(table, instruction) == any notice in @unheard { notice.number == instruction }
  }

  has_heard = every instruction: Int {
    if db.instructions.row(instruction) is not none
        and db.acknowledgements.row((table, instruction)) is not none {
      any it in @heard { it.notice.number == instruction }
    }
  }

  are_as_saved = every notice in @unheard { notice.is_true_of(db) } and every it in @heard {
    it.notice.is_true_of(db)
      and db.acknowledgements.row((table, it.notice.number))?.last_finished == it.last_finished
  }

  @number == table
    and @rechecks == rechecks.for_table(db, table)
    and has_unheard
    and has_heard
    and are_as_saved
}

pub fn build(db: State, user: User, table: Int) -> Worksheet {
  claim succeeds == access.may_see(db, user, table)
  claim if succeeds { result.is_true_of(db, table) }

  setup = access.table_to_see(db, user, table)
  notices = instructions.notices(db)
  listed = rechecks.for_table(db, table)
  Worksheet {
    number: table,
    setup: tables.Details(setup),
    leaders: tables.leader_names(db, table),
    is_mine: db.leads(user.id, table),
    furthest_bundle: db.furthest_bundle(table),
    unheard: notices.filter(notice => db.is_unheard(table, notice.number)),
    heard: notices.reversed().filter_map(notice => heard(db, table, notice)),
    rechecks: listed,
    looks: ticking.looks(db, table),
    questions: questions.readable(db, user).filter(it => it.table == table).reversed(),
    progress: progress.of_table(db, table, setup, listed),
  }
}

fn heard(db: State, table: Int, notice: Notice) -> Heard? {
  saved = try db.acknowledgements.get((table, notice.number))
  by = account.name_of(db, saved.stamp.by)
  correction = saved.correction.map(it => Correction { by: account.name_of(db, it.by), at: it.at })
  Heard { notice, last_finished: saved.last_finished, by, at: saved.stamp.at, correction }
}
