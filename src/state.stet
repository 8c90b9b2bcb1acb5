// What the server saves, and the rules that it follows. Rows are held in memory, and each change is
// synced to a log on disk before the reply is sent.
part facts
part runs

import server/members
import server/saved_state
import server/store
import ../share/runs { Run }
import ./rechecks { is_owed }
import ./roles { Role }
import ./rows {
  Acknowledgement, CountingTable, Entry, Instruction, Question, Stamp, Tick, UserName,
}

// The table that holds each run that's been handed on, by the run's origin and start.
pub type Holders = store.Table<(Int, Int), Int, store.InMemory, HolderIndexes>

// A run's origin and *start*, and then the instruction. A TickKey looks the same, so take either
// apart into names before reading it.
pub type AcknowledgementKey = (Int, Int, Int)

// A bundle's origin and *number*, and then the instruction.
pub type TickKey = (Int, Int, Int)

// By AcknowledgementKey. These two tables spell their keys out, as saved/ has recorded them.
pub type Acknowledgements =
  store.Table<(Int, Int, Int), Acknowledgement, store.InMemory, AcknowledgementIndexes>

// By TickKey.
pub type Ticks = store.Table<(Int, Int, Int), Tick>

pub type State {
  // By user id. Show these to others, and not email addresses.
  pub names: store.Table<Text, UserName> = store.Table(),
  pub tables: store.Table<Int, CountingTable> = store.Table(),  // by number

  // The number of the table that each person leads, by user id.
  pub seats: store.Table<Text, Int, store.InMemory, SeatIndexes> = store.Table(),

  pub holders: Holders = store.Table(),

  pub givers: store.Table<Int, ()> = store.Table(),  // each table that has ever handed a run on

  // By number, which counts up from 1.
  pub instructions: store.Table<Int, Instruction> = store.Table(),

  // From the number of each instruction that's been replaced to that of its replacement.
  pub replacements: store.Table<Int, Int> = store.Table(),

  pub acknowledgements: Acknowledgements = store.Table(),
  pub ticks: Ticks = store.Table(),
  pub questions: store.Table<Text, Question> = store.Table(),  // by id
  pub journal: store.Table<Int, Entry> = store.Table(),        // by position, from 1
}

pub State is store.Tables { acknowledgements as store.key_version(2, by: for_lowest_run) }

// An earlier release had one run at each table, and saved these by table and instruction.
fn for_lowest_run(old_key: (Int, Int)) -> (Int, Int, Int)? { (old_key.0, 0, old_key.1) }

pub data SeatIndexes { table: store.Index<Int> }

pub SeatIndexes is store.Indexes<Text, Int> {
  fn add_keys(edit self, _user_id: Text, table: Int) { @table.add(table) }
}

pub data HolderIndexes { table: store.Index<Int> }

pub HolderIndexes is store.Indexes<(Int, Int), Int> {
  fn add_keys(edit self, _run: (Int, Int), table: Int) { @table.add(table) }
}

// By the table that acknowledged, and the instruction.
pub data AcknowledgementIndexes { made_at: store.Index<(Int, Int)> }

pub AcknowledgementIndexes is store.Indexes<(Int, Int, Int), Acknowledgement> {
  fn add_keys(edit self, key: (Int, Int, Int), heard: Acknowledgement) {
    @made_at.add((heard.made_at(key.0), key.2))
  }
}

pub const database = saved_state.Database<State>.new()

// Users sign in with an email address that they've shown is theirs. Their session is in a cookie.
pub const store_options: saved_state.Options = saved_state.Options {
  members: members.Options {
    token_transport: :cookie,
    names: :confirmed_emails,
    // This lets an admin who leaves be removed by another.
    top_role: Role.admin.rank(),
  },
}

pub State is saved_state.Stored {
  keeps_members = true
  keeps_jobs = true
  staff_role = Role.supervisor.rank()  // The lowest rank for an export that takes `Staff`.

  // This runs after every change, whichever mutation, job or sign-up made it. If a rule is broken,
  // nothing is saved. Each `proved require` shows that no mutation can break its rule. That's
  // only proved of one that's written here and not in a helper, so this is all one function.
  fn rules(before: State, after: State, edit tx: saved_state.Tx) {
    State {
      names,
      tables,
      seats,
      holders,
      givers,
      instructions,
      replacements,
      acknowledgements,
      ticks,
      questions,
      journal,
    } = after

    is_supervisor = tx.role >= Role.supervisor.rank()
    own_stamp = Stamp { by: tx.user_id, at: tx.now }

    // ## People and the set-up

    only_own_name = names.all_changes(before.names, (member_id, _, _) => member_id == tx.user_id)
    kept_names =
      tx.keeps_rule("only a supervisor can set someone else's name", only_own_name or is_supervisor)
    proved require kept_names

    is_none_handed = holders.all_changes(before.holders, (_, _, _) => false)
    is_same_hall = tables.all_changes(before.tables, (_, _, _) => false)
      and seats.all_changes(before.seats, (_, _, _) => false)
      and givers.all_changes(before.givers, (_, _, _) => false)
      and is_none_handed
    kept_set_up = tx.keeps_rule("only a supervisor sets up the hall", is_supervisor or is_same_hall)
    proved require kept_set_up

    keep_finished_bundles = tables.all_changes(before.tables, (origin, old_setup, new_setup) => {
      was = old_setup else return true
      furthest = before.furthest_bundle(origin)
      furthest == 0
        or (new_setup is some(now)
          and now.first_bundle <= was.first_bundle
          and now.last_bundle >= furthest)
    })

    kept_bundles =
      tx.keeps_rule("a table keeps the bundles that it has finished", keep_finished_bundles)
    proved require kept_bundles

    are_pinned = tables.all_changes(before.tables, (origin, old_setup, new_setup) => {
      was = old_setup else return true
      not before.is_handed_on(origin)
        or (new_setup is some(now)
          and now.first_bundle <= was.first_bundle
          and now.last_bundle == was.last_bundle)
    })

    kept_pinned = tx.keeps_rule("once bundles are handed on, more only go before them", are_pinned)
    proved require kept_pinned

    // A supervisor may lead a table too, so the rule about who ticks off doesn't cover this.
    ticks_stand = is_same_hall or ticks.all_old_rows(before.ticks, _ => false)
    kept_ticks = tx.keeps_rule("a change to the set-up undoes no tick", ticks_stand)
    proved require kept_ticks

    // A new table with the same number would inherit whatever was left behind.
    were_unused = tables.all_changes(before.tables, (table, _, setup) => {
      setup is not none
        or (seats.all().values().all(it => it != table)
          and not givers.has(table)
          and acknowledgements.count_under(table) == 0
          and questions.all().values().all(it => it.table != table))
    })

    kept_tables = tx.keeps_rule("only a table that's unused is removed", were_unused)
    proved require kept_tables

    // ## Runs that are handed on

    // Removing a run's row would join it to the one before.
    parts_are_fresh = holders.all_changes(before.holders, ((origin, start), _, holder) => {
      if holder is none { return false }
      if not after.is_new_part(before, origin, start) { return true }
      whole = before.run(origin, before.find_start(origin, start)) else return false
      whole.first_bundle < start <= whole.last_bundle
        and before.furthest_in(origin, whole.start) < start
        and instructions.all().keys().all(it => {
          acknowledgements.get((origin, start, it)) == before.inherited(origin, whole.start, it)
        })
    })

    kept_parts =
      tx.keeps_rule("runs never join, and a part starts with nothing finished", parts_are_fresh)
    proved require kept_parts

    only_moves = is_none_handed
      or (tables.all_changes(before.tables, (_, _, _) => false)
        and replacements.all_changes(before.replacements, (_, _, _) => false)
        and ticks.all_changes(before.ticks, (_, _, _) => false)
        and acknowledgements.all_changes(before.acknowledgements, (key, _, _) => {
          (origin, start, _) = key
          after.is_new_part(before, origin, start)
        }))

    kept_lists = tx.keeps_rule("handing on changes nothing that a list depends on", only_moves)
    proved require kept_lists

    // A table that has taken a run either still holds it or is one of these, so it stays too.
    know_givers = givers.all_old_rows(before.givers, _ => false)
      and holders.all_changes(
        before.holders,
        ((origin, start), _, _) => givers.has(before.find_holder(origin, start)),
      )
    kept_givers = tx.keeps_rule("a table that has given a run is remembered", know_givers)
    proved require kept_givers

    // ## Instructions

    are_authorized = instructions.all_changes(before.instructions, (_, _, _) => is_supervisor)
    kept_authority = tx.keeps_rule("only a supervisor issues an instruction", are_authorized)
    proved require kept_authority

    are_fixed = instructions.all_old_rows(before.instructions, _ => false)
    kept_wording = tx.keeps_rule("an instruction is never changed or removed", are_fixed)
    proved require kept_wording

    // If an instruction could just be withdrawn, a table might never hear that it had been.
    are_announced = replacements.all_changes(before.replacements, (replaced, earlier, newer) => {
      earlier is none
        and before.instructions.has(replaced)
        and newer is some(number)
        and instructions.has(number)
        and not before.instructions.has(number)
    })

    kept_announced = tx.keeps_rule("it takes a new instruction to end an old one", are_announced)
    proved require kept_announced

    // ## Acknowledgements
    //
    // A new part's are copies, which "runs never join" has checked, so the rules about who made one
    // and in what turn leave them out.

    acknowledged_by_leader = acknowledgements.all_changes(before.acknowledgements, (key, _, _) => {
      (origin, start, _) = key
      after.is_new_part(before, origin, start)
        or before.leads(tx.user_id, before.holder(origin, start))
    })

    kept_own_acknowledgements =
      tx.keeps_rule("only its holder's leaders acknowledge for a run", acknowledged_by_leader)
    proved require kept_own_acknowledgements

    // Removing an acknowledgement would take its bundles off the list.
    reports_stand = acknowledgements.all_changes(before.acknowledgements, (_, old_row, new_row) => {
      was = old_row else return true
      new_row is some(now)
        and now
          == Acknowledgement { ..was, last_finished: now.last_finished, correction: now.correction }
    })

    kept_reports = tx.keeps_rule("only an acknowledgement's number ever changes", reports_stand)
    proved require kept_reports

    come_last = acknowledgements.all_changes(before.acknowledgements, (key, old_row, new_row) => {
      (origin, start, instruction) = key
      (none, some(added)) = (old_row, new_row) else return true
      if after.is_new_part(before, origin, start) { return true }
      before.is_in_force(instruction)
        and after.reports_of(origin, start)
          .all(((other, it)) => other == key or it.turn < added.turn)
    })

    kept_turns = tx.keeps_rule("a table acknowledges what's in force, in turn", come_last)
    proved require kept_turns

    name_corrector = acknowledgements.all_changes(
      before.acknowledgements,
      ((origin, start, _), old_row, new_row) => {
        if after.is_new_part(before, origin, start) { return true }
        if old_row is none { new_row?.correction is none } else { new_row?.correction == own_stamp }
      },
    )

    kept_corrections = tx.keeps_rule("a corrected number says who corrected it", name_corrector)
    proved require kept_corrections

    // ## Ticks

    ticked_by_leader = ticks.all_changes(before.ticks, ((origin, bundle, _), _, _) => {
      before.leads(tx.user_id, before.find_holder(origin, bundle))
    })

    kept_own_ticks = tx.keeps_rule("only its holder's leaders tick a bundle off", ticked_by_leader)
    proved require kept_own_ticks

    were_listed = ticks.all_changes(before.ticks, ((origin, bundle, instruction), _, tick) => {
      tick is none or before.needs_look(origin, bundle, instruction)
    })

    kept_ticks_listed = tx.keeps_rule("nobody ticks a bundle off in advance", were_listed)
    proved require kept_ticks_listed

    // ## Questions

    // All that a supervisor can do to a question is answer it, once.
    asked_by_leader = questions.all_changes(before.questions, (_, old_question, new_question) => {
      match (old_question, new_question) {
        (none, some(question)) | (some(question), none) => before.leads(tx.user_id, question.table)
        (some(question), some(edited)) => is_supervisor
          and question.answer is none
          and edited == Question { ..question, answer: edited.answer }
        (none, none) => true
      }
    })

    kept_own_questions = tx.keeps_rule("only a table's leaders ask for it", asked_by_leader)
    proved require kept_own_questions

    answers_stand = questions.all_changes(before.questions, (_, old_question, new_question) => {
      if old_question?.answer is not none { return false }
      answer = new_question?.answer else return true
      is_just_issued = instructions.has(answer) and not before.instructions.has(answer)
      old_question is not none and (is_just_issued or after.is_in_force(answer))
    })

    kept_answers =
      tx.keeps_rule("an answer is an instruction in force, and it stays", answers_stand)
    proved require kept_answers

    // ## The record, and who did what

    // A line has to be under the table that it's about, or it's missing from that table's record.
    has_hall_line = instructions.all_changes(before.instructions, (_, _, _) => {
      after.has_new_line(before, none)
    })

    has_heard_lines = acknowledgements.all_changes(before.acknowledgements, (key, _, _) => {
      (origin, start, _) = key
      after.has_new_line(before, after.holder(origin, start))
    })

    has_tick_lines = ticks.all_changes(before.ticks, ((origin, bundle, _), _, _) => {
      after.has_new_line(before, after.find_holder(origin, bundle))
    })

    has_seat_lines = seats.all_changes(before.seats, (_, left, joined) => {
      (left is none or after.has_new_line(before, left))
        and (joined is none or after.has_new_line(before, joined))
    })

    has_handing_lines = holders.all_changes(before.holders, ((origin, start), _, taker) => {
      after.has_new_line(before, before.find_holder(origin, start))
        and after.has_new_line(before, taker)
    })

    has_table_lines =
      tables.all_changes(before.tables, (table, _, _) => after.has_new_line(before, table))

    has_question_lines = questions.all_changes(before.questions, (_, old_row, new_row) => {
      (old_row is none or after.has_new_line(before, old_row?.table))
        and (new_row is none or after.has_new_line(before, new_row?.table))
    })

    is_recorded = has_hall_line
      and has_heard_lines
      and has_tick_lines
      and has_seat_lines
      and has_handing_lines
      and has_table_lines
      and has_question_lines
    kept_recorded = tx.keeps_rule("what's done goes in the record", is_recorded)
    proved require kept_recorded

    record_is_fixed = journal.all_old_rows(before.journal, _ => false)
    kept_record = tx.keeps_rule("the record is never edited", record_is_fixed)
    proved require kept_record

    are_at_end = journal.all_changes(before.journal, (position, _, _) => {
      before.journal.size() < position <= journal.size()
    })

    kept_at_end = tx.keeps_rule("a line goes at the end of the record", are_at_end)
    proved require kept_at_end

    are_signed = journal.all_new_values(before.journal, it => it.stamp, it => it == own_stamp)
      and instructions.all_new_values(before.instructions, it => it.stamp, it => it == own_stamp)
      and acknowledgements.all_changes(before.acknowledgements, (key, old_row, new_row) => {
        (origin, start, _) = key
        (none, some(added)) = (old_row, new_row) else return true
        after.is_new_part(before, origin, start)
          or (added.stamp == own_stamp and before.leads(tx.user_id, added.made_at(origin)))
      })
      and ticks.all_new_values(before.ticks, it => it.stamp, it => it == own_stamp)
      and questions.all_new_values(before.questions, it => it.stamp, it => it == own_stamp)
    kept_stamps = tx.keeps_rule("a row says who really made it, and when", are_signed)
    proved require kept_stamps
  }

  // How the rows agree with one another. This runs after every change too, and a new release runs
  // it on all the saved rows before it starts.
  fn invariants(before: State, after: State, edit checks: saved_state.Checks) {
    State { tables, seats, holders, instructions, replacements, acknowledgements, .. } = after

    tables_exist = seats.all_new_values(before.seats, table => table, table => tables.has(table))
    kept_seats = checks.keeps_rule("a leader's table exists", tables_exist)
    proved require kept_seats

    are_held = holders.all_new_values(before.holders, table => table, table => tables.has(table))
      and tables.all_changes(before.tables, (table, _, setup) => {
        setup is not none or holders.count_by(it => it.table, table) == 0
      })

    kept_holders = checks.keeps_rule("a run's holder exists", are_held)
    proved require kept_holders
    proved require if before.holders_exist() and checks.have_passed() { after.holders_exist() }

    go_forward = replacements.all_changes(before.replacements, (replaced, _, replacement) => {
      newer = replacement else return true
      replaced < newer and instructions.has(replaced) and instructions.has(newer)
    })

    kept_forward = checks.keeps_rule("an instruction is only replaced by a later one", go_forward)
    proved require kept_forward
    proved require if before.replacements_go_forward() and checks.have_passed() {
      after.replacements_go_forward()
    }

    were_issued = acknowledgements.all_changes(before.acknowledgements, (key, old_row, _) => {
      (_, _, instruction) = key
      old_row is not none or instructions.has(instruction)
    })

    kept_issued = checks.keeps_rule("an acknowledgement's instruction exists", were_issued)
    proved require kept_issued
    proved require if before.heard_only_what_was_issued() and checks.have_passed() {
      after.heard_only_what_was_issued()
    }

    are_in_run = acknowledgements.all_changes(before.acknowledgements, (key, _, heard) => {
      (origin, start, _) = key
      number = heard?.last_finished else return true
      run = after.run(origin, start) else return false
      number == 0 or run.has(number)
    })

    kept_in_run = checks.keeps_rule("a run's number is one of its bundles, or 0", are_in_run)
    proved require kept_in_run

    never_go_down = acknowledgements.all_changes(before.acknowledgements, (key, _, new_row) => {
      (origin, start, _) = key
      heard = new_row else return true
      after.reports_of(origin, start).all(((_, other)) => {
        (other.turn >= heard.turn or other.last_finished <= heard.last_finished)
          and (other.turn <= heard.turn or other.last_finished >= heard.last_finished)
      })
    })

    kept_order = checks.keeps_rule("a run's numbers never go down", never_go_down)
    proved require kept_order
  }
}
