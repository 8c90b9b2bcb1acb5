// The supervisor's instructions to the whole hall.
part issuing_claims

import calls
import server/backend { Staff, Tx, User }
import ./access
import ./account
import ./journal
import ./letting_go
import ./questions { answers_just, can_answer }
import ./rechecks { is_owed }
import ./roles { Role }
import ./rows { Instruction, Stamp, Wording }
import ./state { State }

// An instruction as the hall reads it.
pub data Notice {
  key number: Int,
  wording: Wording,
  author: Text,
  issued: Moment,
  replaces: Int?,
  replaced_by: Int?,
}

fn notice(db: State, number: Int, saved: Instruction) -> Notice {
  Notice {
    number,
    wording: saved.wording,
    author: account.name_of(db, saved.stamp.by),
    issued: saved.stamp.at,
    replaces: db.replacements.all().keys().first_where(it => db.replacements.get(it) == number),
    replaced_by: db.replacements.get(number),
  }
}

// Gives the oldest instruction first.
pub fn notices(db: State) -> List<Notice> {
  claim every shown in result { shown.is_true_of(db) }
  claim every number: Int {
    if db.instructions.row(number) is not none {
      any shown in result { shown.number == number }
    }
  }

  db.instructions.all().to_list().map(((number, saved)) => notice(db, number, saved))
}

pub spec fn Notice.is_true_of(self, db: State) -> Bool {
  db.instructions.row(@number)?.wording == @wording and db.replacements.row(@number) == @replaced_by
}

// `waiting_for` has the tables that haven't acknowledged it.
pub data Posting { notice: Notice, waiting_for: List<Int> }

// Gives the newest instruction first.
pub fn postings(db: State) -> List<Posting> {
  behind = db.tables.all().keys().map(table => (table, db.unheard_at(table)))
  notices(db).reversed().map(notice => Posting {
    notice,
    waiting_for: behind.filter(it => it.1.has(notice.number)).map(it => it.0),
  })
}

export query board(user: User, db: State) -> List<Posting> {
  claim succeeds == (user.role >= Role.supervisor.rank() or db.seats.row(user.id) is not none)

  access.check_in_hall(db, user)
  postings(db)
}

// Returns the new instruction's number. `answers` has the ids of the questions that it settles.
// `lets_go` is the supervisor's agreement to drop whatever is left to do for the one it replaces.
// What each claim means is in issuing_claims.stet.
export mutation issue(
  _: Staff,
  edit db: State,
  edit tx: Tx,
  replaces: Int?,
  wording: Wording,
  answers: List<Text>,
  lets_go: Bool = false,
) -> Int {
  spec is_from_now = wording.reach is :from_now
  claim succeeds == may_issue(old db, replaces, is_from_now, answers, lets_go)
  claim if succeeds { saves_as_typed(old db, db, wording, result) }
  claim if succeeds { awaited_by_every_run(old db, db, result) }
  claim if succeeds { replaces_just(old db, db, replaces, result) }
  claim if succeeds { lists_lose_just(old db, db, replaces, result) }
  claim if succeeds {
    answers_just((old db).questions, db.questions, answers, result)
  }

  claim if succeeds { answers_follow_its_line(old db, db, answers, result) }
  claim if succeeds { changes_nothing_else(old db, db) }
  claim if succeeds and is_from_now { every_table_gets_its_line(old db, db, replaces, result) }
  claim if succeeds and is_from_now { no_bundle_goes_unnoticed(old db, db, lets_go, result) }

  spec before = db
  number = next_number(db)
  var dropped = List<letting_go.WorkLeft>()
  if replaces is some(earlier) {
    check_in_force(db, earlier)
    if wording.reach is :from_now { dropped = letting_go.agreed_work(db, earlier, lets_go) }
    db.replacements.insert(earlier, number)
  }

  stamp = Stamp { by: tx.user_id, at: tx.now }
  db.instructions.insert(number, Instruction { wording, stamp })
  journal.write(edit db, tx, none, "Issued {described(number, replaces, wording)}")
  questions.answer(edit db, tx, answers, number)
  spec answered = db
  letting_go.record(edit db, tx, dropped, number)

  // These two are for `every_table_gets_its_line`. The lines that `record` added are new since
  // `before` too.
  prove every position: Int {
    if answered.journal.row(position) is none { before.journal.row(position) is none }
  }

  prove every work in dropped {
    letting_go.is_recorded(before, db, work.table, work.instruction, number)
  }

  // This is for `no_bundle_goes_unnoticed`.
  proof lost_bundles_were_work_left(before, db, replaces, number)

  number
}

fn next_number(db: State) -> Int {
  claim every earlier: Int {
    if db.instructions.row(earlier) is not none { earlier < result }
  }

  (db.instructions.all().keys().max() else 0) + 1
}

fn described(number: Int, replaces: Int?, wording: Wording) -> Text {
  in_place_of = replaces.map(earlier => " in place of {earlier}") else ""
  reach = if wording.reach is :work_done { "applying to work already done" } else { "from now on" }
  details = if wording.details.is_blank() { "" } else { " ({wording.details})" }
  "instruction {number}{in_place_of}, {reach}: {wording.headline}{details}"
}

pub fn check_in_force(db: State, instruction: Int) {
  if not db.instructions.has(instruction) {
    fail calls.not_found("There's no instruction {instruction}.")
  }

  if db.replacements.get(instruction) is some(newer) {
    fail calls.invalid("Instruction {instruction} has been replaced by instruction {newer}.")
  }
}

// Follows an instruction's replacements to the one that's in force.
pub fn latest_version(db: State, instruction: Int) -> Int {
  claim terminates
  claim if db.replacements_go_forward() and db.instructions.row(instruction) is not none {
    db.is_in_force(result)
  }

  var latest = instruction
  while db.replacements.get(latest) is some(newer) {
    decreases Int.max_value() - latest

    if newer <= latest { panic("an instruction is only replaced by a later one") }
    latest = newer
  }

  latest
}
