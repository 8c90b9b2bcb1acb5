// What's proved about `issue`, in the order of its claims. Throughout, `number` is the new
// instruction's.
part of instructions

spec fn may_issue(
  db: State,
  replaces: Int?,
  is_from_now: Bool,
  answers: [Text],
  lets_go: Bool,
) -> Bool {
  may_replace = if replaces is some(earlier) { db.is_in_force(earlier) }
  drops_work = is_from_now
    and replaces is some(earlier)
    and any table: Int { letting_go.has_work_left(db, table, earlier) }
  may_replace and can_answer(db.questions, answers) and (lets_go or not drops_work)
}

spec fn saves_as_typed(before: State, after: State, wording: Wording, number: Int) -> Bool {
  before.instructions.row(number) is none and after.instructions.row(number)?.wording == wording
}

// `State.invariants` proves that the saved rows always meet this condition.
spec fn awaited_by_every_run(before: State, after: State, number: Int) -> Bool {
  if before.replacements_go_forward() and before.heard_only_what_was_issued() {
    every origin: Int, start: Int { after.awaits(origin, start, number) }
  }
}

spec fn replaces_just(before: State, after: State, replaces: Int?, number: Int) -> Bool {
  every instruction: Int {
    after.replacements.row(instruction)
      == if replaces == instruction { some(number) } else { before.replacements.row(instruction) }
  }
}

// A list only loses the instruction that's replaced, and gains nothing until it's acknowledged.
spec fn lists_lose_just(before: State, after: State, replaces: Int?, number: Int) -> Bool {
  every origin: Int, bundle: Int, instruction: Int {
    if instruction != number {
      is_owed(after, origin, bundle, instruction)
        == (is_owed(before, origin, bundle, instruction) and replaces != instruction)
    }
  }
}

// The answers' lines come straight after the instruction's own, which is under the whole hall.
spec fn answers_follow_its_line(before: State, after: State, answers: [Text], number: Int) -> Bool {
  position = before.journal.size() + 1
  after.journal.row(position) is some(line)
    and line.table is none
    and questions.has_answer_lines(before, after, answers, number, position)
}

spec fn changes_nothing_else(before: State, after: State) -> Bool {
  identical(after, State {
    ..before,
    instructions: after.instructions,
    replacements: after.replacements,
    questions: after.questions,
    journal: after.journal,
  })
}

// That's each one whose work is let go, even if it only had yet to acknowledge.
spec fn every_table_gets_its_line(
  before: State,
  after: State,
  replaces: Int?,
  number: Int,
) -> Bool {
  if replaces is some(earlier) {
    every table: Int {
      if letting_go.has_work_left(before, table, earlier) {
        letting_go.is_recorded(before, after, table, earlier, number)
      }
    }
  }
}

// No bundle goes by accident, or without a trace under the table that holds it.
spec fn no_bundle_goes_unnoticed(before: State, after: State, lets_go: Bool, number: Int) -> Bool {
  if before.holders_exist() {
    every origin: Int, bundle: Int, instruction: Int {
      if is_owed(before, origin, bundle, instruction)
          and not is_owed(after, origin, bundle, instruction) {
        holder = before.holder_of(origin, bundle)
        lets_go and letting_go.is_recorded(before, after, holder, instruction, number)
      }
    }
  }
}

// A bundle that leaves a list was among its holder's work for the replaced instruction, which is
// what the supervisor is asked about and the record names.
proof fn lost_bundles_were_work_left(before: State, after: State, replaces: Int?, number: Int) {
  require before.instructions.row(number) is none
  require lists_lose_just(before, after, replaces, number)
  claim every origin: Int, bundle: Int, instruction: Int {
    if before.holders_exist()
        and is_owed(before, origin, bundle, instruction)
        and not is_owed(after, origin, bundle, instruction) {
      replaces == instruction
        and letting_go.has_work_left(before, before.holder_of(origin, bundle), instruction)
    }
  }
}
