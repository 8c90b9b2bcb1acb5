// All that's shown about one table, to its leaders or to a supervisor.
import json { Json }
import server/backend { User }
import ../share/runs { Run }
import ./access
import ./account
import ./instructions { Notice }
import ./progress { Progress }
import ./questions { Asked }
import ./rechecks { Recheck }
import ./rows { LastFinished }
import ./state { State }
import ./tables
import ./ticked_off { TickedOff }

// `unheard` has the instructions that the run awaits.
pub data HeldRun { run: Run, furthest_bundle: Int, unheard: List<Int> }

// An instruction, with its number for each of the table's runs that it's acknowledged for.
pub data Heard { notice: Notice, reports: List<Reported> }

pub data Reported {
  run: Run,
  last_finished: LastFinished,
  by: Text,
  at: Moment,
  correction: Correction?,
}

// Who last changed an acknowledgement's number, and when.
pub data Correction { by: Text, at: Moment }

// `unheard` has the oldest instruction first, and `heard`, `ticked_off` and `questions` have the
// newest. `answers` has the instructions that answer its questions, which a closed table may not
// have heard.
pub data Worksheet {
  number: Int,
  setup: tables.Details,
  leaders: List<Text>,
  is_mine: Bool,
  may_hand_on: Bool,
  questions: List<Asked>,  // The request search in access.tests misses their ids if they're later.
  runs: List<HeldRun>,
  unheard: List<Notice>,
  heard: List<Heard>,
  rechecks: List<Recheck>,
  ticked_off: List<TickedOff>,
  answers: List<Notice>,
  progress: List<Progress>,
}

// The reply keeps the name that earlier releases sent.
pub Worksheet is Json { ticked_off as "looks" }

export query of_table(user: User, db: State, table: Int) -> Worksheet {
  claim succeeds == access.may_see(db, user, table)
  claim if succeeds { result.is_true_of(db, table) }

  build(db, user, table)
}

// It has this table's runs and list, and each instruction that the table has heard or has yet to
// hear. The page looks among those for the words to show with a listed bundle.
pub spec fn Worksheet.is_true_of(self, db: State, table: Int) -> Bool {
  has_unheard = every instruction: Int {
    db.is_unheard(table, instruction) == any notice in @unheard { notice.number == instruction }
  }

  has_heard = every origin: Int, start: Int, instruction: Int {
    if db.holds_run(table, origin, start)
        and db.instructions.row(instruction) is not none
        and db.acknowledgements.row((origin, start, instruction)) is not none {
      any it in @heard { it.notice.number == instruction }
    }
  }

  are_as_saved = every notice in @unheard { notice.is_true_of(db) }
    and every it in @heard { it.notice.is_true_of(db) and it.is_true_of(db, table) }

  @number == table
    and @runs.map(it => it.run) == db.runs_at(table)
    and every held in @runs { held.is_true_of(db) }
    and @rechecks == rechecks.for_table(db, table)
    and has_unheard
    and has_heard
    and are_as_saved
}

spec fn HeldRun.is_true_of(self, db: State) -> Bool {
  @furthest_bundle == db.furthest_in(@run.origin, @run.start) and every instruction: Int {
    @unheard.has(instruction) == db.awaits(@run.origin, @run.start, instruction)
  }
}

spec fn Heard.is_true_of(self, db: State, table: Int) -> Bool {
  not @reports.is_empty() and every report in @reports {
    Run { origin, start, .. } = report.run
    db.holds_run(table, origin, start)
      and db.acknowledgements.row((origin, start, @notice.number))?.last_finished
        == report.last_finished
  }
}

pub fn build(db: State, user: User, table: Int) -> Worksheet {
  claim succeeds == access.may_see(db, user, table)
  claim if succeeds { result.is_true_of(db, table) }

  setup = access.table_to_see(db, user, table)
  notices = instructions.notices(db)
  listed = rechecks.for_table(db, table)
  unheard = db.unheard_at(table)
  asked = questions.readable(db, user).filter(it => it.table == table).reversed()
  Worksheet {
    number: table,
    setup: tables.Details(setup),
    leaders: tables.leader_names(db, table),
    is_mine: db.leads(user.id, table),
    may_hand_on: access.is_supervisor(user),
    runs: db.runs_at(table).map(run => HeldRun(db, run)),
    unheard: notices.filter(notice => unheard.has(notice.number)),
    heard: notices.reversed().filter_map(notice => heard(db, table, notice)),
    rechecks: listed,
    ticked_off: ticked_off.for_table(db, table),
    answers: notices.filter(notice => asked.any(it => it.answer == notice.number)),
    questions: asked,
    progress: progress.of_table(db, table, listed),
  }
}

fn HeldRun.new(db: State, run: Run) -> HeldRun {
  claim result.run == run and result.is_true_of(db)

  HeldRun {
    run,
    furthest_bundle: db.furthest_in(run.origin, run.start),
    unheard: db.instructions.all().keys().filter(it => db.awaits(run.origin, run.start, it)),
  }
}

fn heard(db: State, table: Int, notice: Notice) -> Heard? {
  claim if result is some(it) { it.notice == notice and it.is_true_of(db, table) }
  claim every origin: Int, start: Int {
    if db.holds_run(table, origin, start)
        and db.acknowledgements.row((origin, start, notice.number)) is not none {
      result is not none
    }
  }

  reports = db.runs_at(table).filter_map(run => report(db, run, notice.number))
  if reports.is_empty() { none } else { Heard { notice, reports } }
}

fn report(db: State, run: Run, instruction: Int) -> Reported? {
  saved = try db.acknowledgements.get((run.origin, run.start, instruction))
  by = account.name_of(db, saved.stamp.by)
  correction = saved.correction.map(it => Correction { by: account.name_of(db, it.by), at: it.at })
  Reported { run, last_finished: saved.last_finished, by, at: saved.stamp.at, correction }
}
