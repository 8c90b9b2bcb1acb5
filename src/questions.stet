// The tables' questions about doubtful papers.
import calls
import server/backend { Staff, Tx, User }
import server/private_rows { Private }
import server/store
import ../share/phrases { bundle_name, run_name }
import ./access
import ./account
import ./instructions
import ./journal
import ./rows { BundleNumber, Question, QuestionText, Stamp }
import ./state { State }

// By id.
pub type Questions = store.Table<Text, Question>

// A question as its table or a supervisor reads it. `origin` is where its bundle began.
pub data Asked {
  key id: Text,
  table: Int,
  origin: Int,
  bundle: Int?,
  text: Text,
  by: Text,
  at: Moment,
  answer: Int?,
}

// Gives every question that this user may read, oldest first.
pub fn readable(db: State, user: User) -> List<Asked> {
  db.questions.all().to_list().filter_map(((id, saved)) => Asked {
    id,
    table: saved.table,
    origin: saved.origin else saved.table,
    bundle: saved.bundle,
    text: try access.question_text(db, user, saved),
    by: account.name_of(db, saved.stamp.by),
    at: saved.stamp.at,
    answer: saved.answer.map(it => instructions.latest_version(db, it)),
  })
}

// `origin` is the table where the bundle began, if that's not this one.
export mutation ask(
  user: User,
  edit db: State,
  edit tx: Tx,
  table: Int,
  text: QuestionText,
  bundle: BundleNumber?,
  origin: Int? = none,
) {
  claim succeeds
    == ((old db).leads(user.id, table)
      and (old db).tables.row(table) is not none
      and if bundle is some(number) { (old db).holds_bundle(table, origin else table, number) })

  _ = access.own_table(db, user, table)
  began_at = origin else table
  if bundle is some(number) { check_holds_bundle(db, table, began_at, number) }

  stamp = Stamp { by: tx.user_id, at: tx.now }
  db.questions.insert(tx.new_id(), Question {
    table,
    bundle,
    text: Private("{table}", text),
    stamp,
    origin,
  })

  // The words stay out of the record, since that can be downloaded and passed on.
  about = bundle.map(number => " about {bundle_name(table, began_at, number)}") else ""
  journal.write(edit db, tx, table, "Asked a question{about}")
}

fn check_holds_bundle(db: State, table: Int, origin: Int, bundle: Int) {
  claim succeeds == db.holds_bundle(table, origin, bundle)

  held = db.runs_at(table)
  if held.any(run => run.origin == origin and run.has(bundle)) { return }
  bundles = if held.is_empty() {
    "no bundles"
  } else {
    phrases.listed(held.map(run => run_name(table, run)))
  }

  has_only_others = not held.is_empty() and held.all(run => run.origin != origin)
  missing = if has_only_others { ", and none that began at table {origin}" } else { "" }
  fail calls.invalid("Your table has {bundles}{missing}.", field: "bundle")
}

export mutation withdraw(user: User, edit db: State, edit tx: Tx, id: Text) {
  claim succeeds
    == ((old db).questions.row(id) is some(asked)
      and (old db).leads(user.id, asked.table)
      and asked.answer is none)

  question = access.own_question(db, user, id)
  if question.answer is some(instruction) {
    fail calls.invalid("That question has been answered, by instruction {instruction}.")
  }

  db.questions.remove(id)
  journal.write(edit db, tx, question.table, "Withdrew a question")
}

// Answers a question with an instruction that the hall has already been given.
export mutation point_to(_: Staff, edit db: State, edit tx: Tx, id: Text, instruction: Int) {
  claim succeeds
    == ((old db).is_in_force(instruction)
      and (old db).questions.row(id) is some(asked)
      and asked.answer is none)
  claim if succeeds {
    answers_just((old db).questions, db.questions, [id], instruction)
      and has_answer_lines(old db, db, [id], instruction, (old db).journal.size())
  }

  instructions.check_in_force(db, instruction)
  if not db.questions.has(id) { fail calls.not_found("That question has been withdrawn.") }
  answer(edit db, tx, [id], instruction)
}

// Passes over any of these questions that has been withdrawn.
pub fn answer(edit db: State, tx: Tx, ids: [Text], instruction: Int) {
  claim succeeds == can_answer((old db).questions, ids)
  claim if succeeds {
    answers_just((old db).questions, db.questions, ids, instruction)
  }

  claim if succeeds {
    has_answer_lines(old db, db, ids, instruction, (old db).journal.size())
  }

  claim identical(db, State { ..old db, questions: db.questions, journal: db.journal })

  // No table's record goes without its answer.
  claim if succeeds {
    every id in ids {
      if (old db).questions.row(id) is some(asked) {
        any position in (old db).journal.size() + 1..=db.journal.size() {
          db.journal.row(position)?.table == asked.table
        }
      }
    }
  }

  tables = Set.of(ids).into_list().filter_map(id => db.questions.get(id)?.table).sorted()
  prove every id in ids {
    if db.questions.row(id) is some(asked) { tables.has(asked.table) }
  }

  set_answers(edit db.questions, ids, instruction)
  spec earlier = db.journal
  for done, table in tables {
    invariant db.journal.size() == earlier.size() + done
    invariant every position: Int {
      if earlier.size() < position <= db.journal.size() {
        earlier.row(position) is none
          and db.journal.row(position) is some(line)
          and line.table == tables[position - earlier.size() - 1]
          and line.stamp == Stamp { by: tx.user_id, at: tx.now }
          and line.what == "Answered a question with instruction {instruction}"
      } else {
        db.journal.row(position) == earlier.row(position)
      }
    }

    journal.write(edit db, tx, table, "Answered a question with instruction {instruction}")
  }
}

// Refusing a second answer keeps two supervisors from ruling on one question at the same moment.
fn set_answers(edit questions: Questions, ids: [Text], instruction: Int) {
  claim succeeds == can_answer(old questions, ids)
  claim if succeeds { answers_just(old questions, questions, ids, instruction) }

  for id in ids {
    if questions.get(id) is some(saved) and saved.answer is some(earlier) {
      fail calls.invalid(
        "Instruction {earlier} has already answered table {saved.table}'s question."
      )
    }
  }

  for id in ids {
    saved = questions.get(id) else continue
    questions.put(id, Question { ..saved, answer: instruction })
  }
}

// Each of these is still waiting, or has been withdrawn.
pub spec fn can_answer(questions: Questions, ids: [Text]) -> Bool {
  every id in ids { questions.row(id)?.answer is none }
}

// These questions have been given this answer, and nothing else about any question has changed.
pub spec fn answers_just(before: Questions, after: Questions, ids: [Text], answer: Int) -> Bool {
  every id: Text {
    if ids.has(id) and before.row(id) is some(asked) {
      after.row(id) == Question { ..asked, answer }
    } else {
      after.row(id) == before.row(id)
    }
  }
}

// After this position, the record has a line for each of these questions that's still there, in
// order of table. None has a question's words.
pub spec fn has_answer_lines(
  before: State,
  after: State,
  ids: [Text],
  answer: Int,
  position: Int,
) -> Bool {
  asked_at = Set.of(ids).into_list().filter_map(id => before.questions.row(id)?.table)
  any tables: List<Int> {
    is_permutation(tables, asked_at) and every i in 0..tables.size {
      (i == 0 or tables[i - 1] <= tables[i])
        and after.journal.row(position + 1 + i) is some(line)
        and line.table == tables[i]
        and line.what == "Answered a question with instruction {answer}"
    }
  }
}
