// How a supervisor hands a run of bundles, or the end of one, from one table to another.
import calls { Seen }
import server/backend { Staff, Tx }
import ../share/limits { max_runs }
import ../share/phrases { bundle_name, numbered, run_name }
import ../share/runs { Run }
import ./acknowledging
import ./journal
import ./rechecks { is_owed }
import ./state { AcknowledgementKey, State }

// `origin` and `start` say which run. `from_bundle` is none if all of it is to go.
pub data Proposal { giver: Int, origin: Int, start: Int, from_bundle: Int?, taker: Int }

// What the supervisor is asked to agree to. `going` is the run as the taker would hold it.
pub data Handover { proposal: Proposal, going: Run, listed_count: Int, closes_giver: Bool }

export query preview(_: Staff, db: State, proposal: Proposal) -> Handover {
  claim succeeds == proposal.is_allowed(db)
  claim if succeeds { result.proposal == proposal and result.is_true_of(db) }

  Handover(db, proposal)
}

export mutation hand_on(_: Staff, edit db: State, edit tx: Tx, seen: Seen<Handover>) {
  spec agreed = seen.value
  claim succeeds == (agreed.proposal.is_allowed(old db) and agreed.is_true_of(old db))

  // The same bundles need another look, for the same instructions.
  claim if succeeds {
    every origin: Int, bundle: Int, instruction: Int {
      is_owed(db, origin, bundle, instruction) == is_owed(old db, origin, bundle, instruction)
    }
  }

  // The bundles that the supervisor agreed to are now the taker's, and no other has moved.
  claim if succeeds {
    every origin: Int, bundle: Int {
      if db.tables.row(origin) is some(setup)
          and setup.first_bundle <= bundle <= setup.last_bundle {
        db.holder_of(origin, bundle)
          == if origin == agreed.going.origin and agreed.going.has(bundle) {
            agreed.proposal.taker
          } else {
            (old db).holder_of(origin, bundle)
          }
      }
    }
  }

  // No bundle is excused an acknowledgement that it awaited, or asked for one again.
  claim if succeeds {
    every origin: Int, bundle: Int, instruction: Int {
      db.awaits(origin, db.start_of(origin, bundle), instruction)
        == (old db).awaits(origin, (old db).start_of(origin, bundle), instruction)
    }
  }

  // Ticks, questions and the acknowledgements that there were all stay as they were.
  claim if succeeds {
    State { holders, givers, acknowledgements, journal, .. } = db
    identical(db, State { ..old db, holders, givers, acknowledgements, journal })
      and every key: AcknowledgementKey {
        (old db).acknowledgements.row(key) is none
          or acknowledgements.row(key) == (old db).acknowledgements.row(key)
      }
  }

  handover = Handover(db, seen.value.proposal)
  seen.check_unchanged(
    handover,
    message: "Those bundles changed while you were being asked, so nothing was handed on. Try again.",
  )

  Proposal { giver, start, taker, .. } = handover.proposal
  going = handover.going
  spec before = db
  prove before.start_of(going.origin, going.start) == start
  prove before.holder_of(going.origin, going.start) == giver
  if going.start != start { start_part(edit db, going.origin, start, going.start) }
  cut = (going.origin, going.start)
  db.holders.put(cut, taker)
  prove every origin: Int, bundle: Int {
    db.start_of(origin, bundle) == start_after_cut(before, cut, origin, bundle)
  } by {
    cut_moves_only_the_end(before, db, cut, origin, bundle)
  }

  db.givers.put(giver, ())

  closing = if handover.closes_giver { ", which closed this table" } else { "" }
  gave = "Handed {run_name(giver, going)} on to table {taker}{closing}"
  journal.write(edit db, tx, giver, gave)
  journal.write(edit db, tx, taker, "Took over {run_name(taker, going)}, which table {giver} held")
  prove db.journal.row(before.journal.size() + 1)?.table == giver
}

spec fn start_after_cut(before: State, cut: (Int, Int), origin: Int, bundle: Int) -> Int {
  (start, (cut_origin, cut_start)) = (before.start_of(origin, bundle), cut)
  if origin == cut_origin and start <= cut_start <= bundle { cut_start } else { start }
}

proof fn cut_moves_only_the_end(
  before: State,
  after: State,
  cut: (Int, Int),
  origin: Int,
  bundle: Int,
) {
  require after.holders.row(cut) is not none
  require every key: (Int, Int) {
    key == cut or after.holders.row(key) == before.holders.row(key)
  }

  claim after.start_of(origin, bundle) == start_after_cut(before, cut, origin, bundle)
}

// None of a part's bundles was finished before anything that its run has heard.
fn start_part(edit db: State, origin: Int, start: Int, part_start: Int) {
  claim every key: AcknowledgementKey {
    (_, _, instruction) = key
    db.acknowledgements.row(key)
      == if key == (origin, part_start, instruction) {
        (old db).inherited(origin, start, instruction)
      } else {
        (old db).acknowledgements.row(key)
      }
  }

  claim every instruction: Int {
    (old db).acknowledgements.row((origin, part_start, instruction)) is none
  }

  if not db.reports_of(origin, part_start).is_empty() { panic("only a run is acknowledged for") }
  added = db.instructions.all().keys().filter_map(instruction => {
    ((origin, part_start, instruction), try db.inherited(origin, start, instruction))
  })

  acknowledging.add_all(edit db.acknowledgements, added)
}

spec fn Proposal.is_allowed(self, db: State) -> Bool {
  db.holds_run(@giver, @origin, @start)
    and db.run(@origin, @start) is some(run)
    and @taker != @giver
    and may_take(db, @taker)
    and if @from_bundle is some(first) { may_begin_part(db, run, first) }
}

spec fn Handover.is_true_of(self, db: State) -> Bool {
  Proposal { giver, origin, start, from_bundle, .. } = @proposal
  db.run(origin, start) is some(run)
    and @going == Run {
      ..run,
      start: from_bundle else start,
      first_bundle: from_bundle else run.first_bundle,
    }
    and @listed_count
      == rechecks.for_table(db, giver).count(it => it.origin == origin and @going.has(it.bundle))
    and @closes_giver == (from_bundle is none and db.runs_at(giver).size == 1)
}

fn Handover.new(db: State, proposal: Proposal) -> Handover {
  claim succeeds == proposal.is_allowed(db)
  claim if succeeds { result.proposal == proposal and result.is_true_of(db) }

  Proposal { giver, origin, start, from_bundle, taker } = proposal
  var going = db.run(origin, start) else fail calls.not_found("There's no such run.")
  if db.holder(origin, start) != giver {
    fail calls.invalid("Table {giver} doesn't hold that run. It may have been handed on already.")
  }

  if from_bundle is some(first) {
    check_may_begin_part(db, giver, going, first)
    (going.start, going.first_bundle) = (first, first)
  }

  if taker == giver {
    fail calls.invalid("Choose a different table.", field: "taker")
  }

  check_may_take(db, taker)

  listed = rechecks.for_table(db, giver)
  Handover {
    proposal,
    going,
    listed_count: listed.count(it => it.origin == origin and going.has(it.bundle)),
    closes_giver: from_bundle is none and db.runs_at(giver).size == 1,
  }
}

spec fn may_begin_part(db: State, run: Run, first: Int) -> Bool {
  run.first_bundle < first <= run.last_bundle and every instruction: Int {
    if db.acknowledgements.row((run.origin, run.start, instruction)) is some(heard) {
      heard.last_finished < first
    }
  }
}

fn check_may_begin_part(db: State, giver: Int, run: Run, first: Int) {
  claim if run.first_bundle > 0 { succeeds == may_begin_part(db, run, first) }

  furthest = db.furthest_in(run.origin, run.start)
  reason = if not run.has(first) {
    "This run has {run_name(giver, run)}."
  } else if first == run.first_bundle {
    "That's the run's first bundle. Leave this blank to hand on all of it."
  } else if first <= furthest {
    "A part has to begin above {bundle_name(giver, run.origin, furthest)}, which is reported finished."
  } else {
    return
  }

  fail calls.invalid(reason, field: "from_bundle")
}

// A table that hadn't heard an instruction would count its new bundles without it.
spec fn may_take(db: State, table: Int) -> Bool {
  db.tables.row(table) is not none and db.runs_at(table).size < 20 and every instruction: Int {
    if db.is_in_force(instruction) {
      db.has_acknowledged(table, instruction) and not db.is_unheard(table, instruction)
    }
  }
}

fn check_may_take(db: State, table: Int) {
  claim succeeds == may_take(db, table)

  waiting = db.unheard_at(table)
  missed = db.instructions.all()
    .keys()
    .filter(it => db.is_in_force(it) and not db.has_acknowledged(table, it))
  reason = if not db.tables.has(table) {
    "There's no table {table}."
  } else if not waiting.is_empty() {
    "Table {table} has yet to acknowledge {numbered("instruction", waiting)}."
  } else if not missed.is_empty() {
    "Table {table} never acknowledged {numbered("instruction", missed)}, so it can't take a run."
  } else if db.runs_at(table).size >= max_runs {
    "Table {table} already holds {max_runs} runs, which is as many as a table can."
  } else {
    return
  }

  fail calls.invalid(reason, field: "taker")
}
