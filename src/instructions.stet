// The supervisor's instructions to the whole hall.
import calls
import server/backend { Staff, Tx, User }
import ./access
import ./account
import ./journal
import ./letting_go
import ./questions { answers_just, can_answer }
import ./rechecks { is_owed }
import ./roles { Role }
import ./rows { Instruction, Stamp, Wording }
import ./state { State }

// An instruction as the hall reads it.
pub data Notice {
  key number: Int,
  wording: Wording,
  author: Text,
  issued: Moment,
  replaces: Int?,
  replaced_by: Int?,
}

fn notice(db: State, number: Int, saved: Instruction) -> Notice {
  Notice {
    number,
    wording: saved.wording,
    author: account.name_of(db, saved.stamp.by),
    issued: saved.stamp.at,
    replaces: db.replacements.all().keys().first_where(it => db.replacements.get(it) == number),
    replaced_by: db.replacements.get(number),
  }
}

// Gives the oldest instruction first.
pub fn notices(db: State) -> List<Notice> {
  claim every shown in result { shown.is_true_of(db) }
  claim every number: Int {
    if db.instructions.row(number) is not none {
      any shown in result { shown.number == number }
    }
  }

  db.instructions.all().to_list().map(((number, saved)) => notice(db, number, saved))
}

pub spec fn Notice.is_true_of(self, db: State) -> Bool {
  db.instructions.row(@number)?.wording == @wording and db.replacements.row(@number) == @replaced_by
}

// `waiting_for` has the tables that haven't acknowledged it.
pub data Posting { notice: Notice, waiting_for: List<Int> }

// Gives the newest instruction first.
pub fn postings(db: State) -> List<Posting> {
  behind = db.tables.all().keys().map(table => (table, db.unheard_at(table)))
  notices(db).reversed().map(notice => Posting {
    notice,
    waiting_for: behind.filter(it => it.1.has(notice.number)).map(it => it.0),
  })
}

export query board(user: User, db: State) -> List<Posting> {
  claim succeeds == (user.role >= Role.supervisor.rank() or db.seats.row(user.id) is not none)

  access.check_in_hall(db, user)
  postings(db)
}

// Returns the new instruction's number. `answers` has the ids of the questions that it settles.
// `lets_go` is the supervisor's agreement to drop whatever is left to do for the one it replaces.
export mutation issue(
  _: Staff,
  edit db: State,
  edit tx: Tx,
  replaces: Int?,
  wording: Wording,
  answers: List<Text>,
  lets_go: Bool = false,
) -> Int {
  // A list only loses the instruction that's replaced, and gains nothing until it's acknowledged.
  claim if succeeds {
    every origin: Int, bundle: Int, instruction: Int {
      if instruction != result {
        is_owed(db, origin, bundle, instruction)
          == (is_owed(old db, origin, bundle, instruction) and replaces != instruction)
      }
    }
  }

  // No bundle goes by accident, or without a trace under the table that holds it.
  claim if succeeds and wording.reach is :from_now and (old db).holders_exist() {
    every origin: Int, bundle: Int, instruction: Int {
      if is_owed(old db, origin, bundle, instruction)
          and not is_owed(db, origin, bundle, instruction) {
        holder = (old db).holder_of(origin, bundle)
        lets_go and letting_go.is_recorded(old db, db, holder, instruction, result)
      }
    }
  }

  // A table that hadn't acknowledged gets its line too.
  claim if succeeds and wording.reach is :from_now and replaces is some(earlier) {
    every table: Int {
      if letting_go.has_work_left(old db, table, earlier) {
        letting_go.is_recorded(old db, db, table, earlier, result)
      }
    }
  }

  // It's a new instruction, as it was typed, and every run awaits it.
  claim if succeeds {
    (old db).instructions.row(result) is none and db.instructions.row(result)?.wording == wording
  }

  claim if succeeds
      and (old db).replacements_go_forward()
      and (old db).heard_only_what_was_issued() {
    every origin: Int, start: Int { db.awaits(origin, start, result) }
  }

  claim if succeeds {
    every instruction: Int {
      db.replacements.row(instruction)
        == if replaces == instruction {
          some(result)
        } else {
          (old db).replacements.row(instruction)
        }
    }
  }

  claim if succeeds {
    answers_just((old db).questions, db.questions, answers, result)
  }

  // Their lines come straight after the instruction's own.
  claim if succeeds {
    position = (old db).journal.size() + 1
    db.journal.row(position) is some(line)
      and line.table is none
      and questions.has_answer_lines(old db, db, answers, result, position)
  }

  claim if succeeds {
    identical(db, State {
      ..old db,
      instructions: db.instructions,
      replacements: db.replacements,
      questions: db.questions,
      journal: db.journal,
    })
  }

  spec may_replace = if replaces is some(earlier) { (old db).is_in_force(earlier) }
  spec drops_work = wording.reach is :from_now
    and replaces is some(earlier)
    and any table: Int { letting_go.has_work_left(old db, table, earlier) }
  claim succeeds
    == (may_replace and can_answer((old db).questions, answers) and (lets_go or not drops_work))

  spec before = db
  number = next_number(db)
  var dropped = List<letting_go.WorkLeft>()
  if replaces is some(earlier) {
    check_in_force(db, earlier)
    if wording.reach is :from_now { dropped = letting_go.work_left(db, earlier) }
    if not dropped.is_empty() and not lets_go {
      fail calls.invalid(
        "Instruction {earlier} still has work outstanding. Tick “Let these go without another look”, or choose “Yes, look again”."
      )
    }

    db.replacements.insert(earlier, number)
  }

  stamp = Stamp { by: tx.user_id, at: tx.now }
  db.instructions.insert(number, Instruction { wording, stamp })
  journal.write(edit db, tx, none, "Issued {described(number, replaces, wording)}")
  questions.answer(edit db, tx, answers, number)
  spec answered = db
  letting_go.record(edit db, tx, dropped, number)
  prove every position: Int {
    if answered.journal.row(position) is none { before.journal.row(position) is none }
  }

  prove every work in dropped {
    letting_go.is_recorded(before, db, work.table, work.instruction, number)
  }

  prove every origin: Int, bundle: Int, instruction: Int {
    if before.holders_exist() and is_owed(before, origin, bundle, instruction) {
      letting_go.has_work_left(before, before.holder_of(origin, bundle), instruction)
    }
  }

  prove every origin: Int, bundle: Int, instruction: Int {
    if is_owed(before, origin, bundle, instruction)
        and not is_owed(db, origin, bundle, instruction) {
      replaces == instruction
    }
  }

  prove every origin: Int, bundle: Int, instruction: Int {
    if wording.reach is :from_now
        and before.holders_exist()
        and is_owed(before, origin, bundle, instruction)
        and replaces == instruction {
      lets_go and any work in dropped {
        (work.table, work.instruction) == (before.holder_of(origin, bundle), instruction)
      }
    }
  }

  number
}

fn next_number(db: State) -> Int {
  claim every earlier: Int {
    if db.instructions.row(earlier) is not none { earlier < result }
  }

  (db.instructions.all().keys().max() else 0) + 1
}

fn described(number: Int, replaces: Int?, wording: Wording) -> Text {
  in_place_of = replaces.map(earlier => " in place of {earlier}") else ""
  reach = if wording.reach is :work_done { "applying to work already done" } else { "from now on" }
  details = if wording.details.is_blank() { "" } else { " ({wording.details})" }
  "instruction {number}{in_place_of}, {reach}: {wording.headline}{details}"
}

pub fn check_in_force(db: State, instruction: Int) {
  if not db.instructions.has(instruction) {
    fail calls.not_found("There's no instruction {instruction}.")
  }

  if db.replacements.get(instruction) is some(newer) {
    fail calls.invalid("Instruction {instruction} has been replaced by instruction {newer}.")
  }
}

// Follows an instruction's replacements to the one that's in force.
pub fn latest_version(db: State, instruction: Int) -> Int {
  claim terminates
  claim if db.replacements_go_forward() and db.instructions.row(instruction) is not none {
    db.is_in_force(result)
  }

  var latest = instruction
  while db.replacements.get(latest) is some(newer) {
    decreases Int.max_value() - latest

    if newer <= latest { panic("an instruction is only replaced by a later one") }
    latest = newer
  }

  latest
}
