// All that's shown about one table, to its leaders or to a supervisor.
import server/backend { User }
import ./access
import ./account
import ./instructions { Notice }
import ./progress { Progress }
import ./questions { Asked }
import ./rechecks { Recheck }
import ./rows { LastFinished }
import ./state { State }
import ./tables
import ./ticking { Look }

// An instruction that the table has acknowledged.
pub data Heard { notice: Notice, last_finished: LastFinished, by: Text, at: Moment }

// `unheard` has the oldest instruction first, and `heard`, `looks` and `questions` have the newest.
pub data Worksheet {
  number: Int,
  setup: tables.Details,
  leaders: List<Text>,
  is_mine: Bool,
  furthest_bundle: Int,
  unheard: List<Notice>,
  heard: List<Heard>,
  rechecks: List<Recheck>,
  looks: List<Look>,
  questions: List<Asked>,
  progress: Progress,
}

export query of_table(user: User, db: State, table: Int) -> Worksheet { build(db, user, table) }

pub fn build(db: State, user: User, table: Int) -> Worksheet {
  setup = access.table_to_see(db, user, table)
  notices = instructions.notices(db)
  listed = rechecks.for_table(db, table)
  Worksheet {
    number: table,
    setup: tables.Details(setup),
    leaders: tables.leader_names(db, table),
    is_mine: db.leads(user.id, table),
    furthest_bundle: db.furthest_bundle(table),
    unheard: notices.filter(notice => db.is_unheard(table, notice.number)),
    heard: notices.reversed().filter_map(notice => heard(db, table, notice)),
    rechecks: listed,
    looks: ticking.looks(db, table),
    questions: questions.readable(db, user).filter(it => it.table == table).reversed(),
    progress: progress.of_table(db, table, setup, listed),
  }
}

fn heard(db: State, table: Int, notice: Notice) -> Heard? {
  saved = try db.acknowledgements.get((table, notice.number))
  by = account.name_of(db, saved.stamp.by)
  Heard { notice, last_finished: saved.last_finished, by, at: saved.stamp.at }
}
