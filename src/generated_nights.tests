// Plays generated nights against the real server, and compares what it shows with a model.
//
// The model doesn't compare bundle numbers, as the server does. It follows the paper: each finished
// bundle carries the instructions that were really applied to it. Only while a number stands
// mistyped does the model go by what the table said.
import calls { CallError, CallErrorKind, Edit, Seen }
import server/scenarios { TestClient, kill, start }
import ./acknowledging { RunNumber }
import ./hall
import ./handing_on { Proposal }
import ./home
import ./letting_go { AtStake }
import ./main { play }
import ./people { id_of, invited }
import ./rechecks { Recheck }
import ./rows { LastFinished, Reach }
import ./stretches { Outcome, Stretch }
import ./tables { Details }
import ./testing/halls { two_tables }
import ./testing/requests { announce, record_lines, tick }
import ./ticking
import ./worksheet

// ## What's generated

type Pick = Int where 0 <= it <= 2
type Slip = too_low | too_high | past_the_end

type Move =
  | finish_bundles(Pick)
  | acknowledge(Pick)
  | mistype(Pick, Slip)
  | correct(Pick, Slip?)
  | refresh_screen
  | tick_from_screen(Pick)
  | tick_stretch(Pick, Pick)
  | put_back(Pick)

// Each table has a leader of its own. Cy is a second leader, whom the supervisor moves about, and
// who goes by someone else's name. `run` picks one of those that the table holds.
data Turn { move: Move, run: Pick, is_offered_to_cy: Bool }

type SetUpChange =
  | send_cy
  | take_cy_off
  | add_bundles(Pick)
  | cut_short(Pick)
  | renumber
  | lower_first(Pick)

// `replaces` picks one of the instructions in force, if there are that many.
data Announcement { reach: Reach, replaces: Pick? }

// A part begins this many bundles on from the last that was reported, or with the run's last
// bundle.
type Cut = whole | after_reported(Pick) | last_bundle

// A taker that `catches_up` first acknowledges all that it can.
data Handing { run: Pick, cut: Cut, catches_up: Bool }

// It may end with the table handing something to the other one.
data Shift { change: SetUpChange, turns: [Turn; 10], handing: Handing? }

// The supervisor speaks, and then each table works a shift.
data Round { announcement: Announcement, shifts: [Shift; 2] }

// ## The model

data Ruling { number: Int, reach: Reach }

// How many of a run's bundles were `finished` when it heard an instruction, and how many were
// `said`.
data Report { instruction: Int, finished: Int, said: Int }

data Person { name: Text, email: Text, client: TestClient }

fn Person.in_record(self) -> Text { "{@name} ({@email})" }

const supervisor_in_record = "Admin (admin@example.com)"

// `looked` has each bundle and instruction that's ticked off.
data ModelRun {
  origin: Int,
  holder: Int,
  first_bundle: Int,
  bundle_count: Int,
  is_part: Bool = false,
  reports: List<Report> = [],
  applied: List<List<Int>> = [],
  looked: List<(Int, Int)> = [],
}

// `heard` has what the table itself has acknowledged. `screens` has each leader's list, as it was
// when they last refreshed it. `record` has the person on each of the table's lines.
data ModelTable {
  leader: Person,
  has_cy: Bool = false,
  is_handed_on: Bool = false,
  heard: List<Int> = [],
  screens: Map<Text, List<Recheck>> = Map(),
  record: List<Text> = [supervisor_in_record, supervisor_in_record],
}

// Table 1 and its lowest run come first in these lists, and then table 2 and its.
data Night {
  sue: TestClient,
  tables: List<ModelTable>,
  runs: List<ModelRun>,
  in_force: List<Ruling> = [],
  sent_ticks: List<Recheck> = [],
}

fn ModelRun.heard(self) -> List<Int> { @reports.map(it => it.instruction) }

fn ModelRun.start(self) -> Int {
  if @is_part { @first_bundle } else { 0 }
}

fn ModelRun.has_missed(self, position: Int, report: Report) -> Bool {
  if report.said != report.finished { return position < report.said }
  @applied.get(position) is some(applied) and not applied.has(report.instruction)
}

fn ModelRun.list(self, in_force: [Ruling]) -> List<Recheck> {
  due = @reports.filter(it => in_force.has(Ruling { number: it.instruction, reach: :work_done }))
  var listed = List<Recheck>()
  for position in 0..@bundle_count {
    bundle = @first_bundle + position
    missed = due.filter(it => @has_missed(position, it)).map(it => it.instruction)
    owed = missed.filter(it => not @looked.has((bundle, it)))
    if not owed.is_empty() {
      listed.push(Recheck { origin: @origin, bundle, instructions: owed.sorted() })
    }
  }

  listed
}

// Whether all of these could be true of this run.
fn ModelRun.could_say(self, reports: [Report]) -> Bool {
  counts = reports.map(it => it.said)
  counts == counts.sorted() and counts.all(it => it <= @bundle_count)
}

fn ModelRun.slipped(self, finished: Int, slip: Slip?) -> Int {
  match slip {
    none => finished
    some(:too_low) => max(0, finished - 2)
    some(:too_high) => finished + 1
    some(:past_the_end) => @bundle_count + 1
  }
}

fn ModelRun.last_of(self, count: Int) -> Int {
  if count == 0 { 0 } else { @first_bundle + count - 1 }
}

// Keeps this many bundles, and returns the rest as a run of their own.
fn ModelRun.cut(edit self, kept: Int) -> ModelRun {
  part = ModelRun {
    ..self,
    first_bundle: @first_bundle + kept,
    bundle_count: @bundle_count - kept,
    is_part: true,
    reports: @reports.map(it => Report { ..it, finished: max(0, it.finished - kept), said: 0 }),
    applied: @applied[min(kept, @applied.size)..],
  }

  @bundle_count = kept
  @applied.truncate(kept)
  for edit report in @reports { report.finished = min(report.finished, kept) }

  part
}

// Gives the positions of a table's runs, in the order that its screen has them.
fn Night.held(self, table: Int) -> List<Int> {
  held = List.filled_by(@runs.size, at => at).filter(at => @runs[at].holder == table)
  held.sorted_by(at => {
    (if @runs[at].origin == table { 0 } else { @runs[at].origin }, @runs[at].first_bundle)
  })
}

// A bundle that has dropped out of its table's set-up goes with the nearest run.
fn Night.run_with(self, origin: Int, bundle: Int) -> Int {
  began_there = List.filled_by(@runs.size, at => at).filter(at => @runs[at].origin == origin)
  below = began_there.filter(at => @runs[at].first_bundle <= bundle)
  below.max_by(at => @runs[at].first_bundle) else origin - 1
}

fn Night.list(self, table: Int) -> List<Recheck> {
  @held(table).flat_map(at => @runs[at].list(@in_force))
}

fn Night.awaiting(self, table: Int, instruction: Int) -> List<Int> {
  @held(table).filter(at => not @runs[at].heard().has(instruction))
}

fn Night.unheard(self, table: Int) -> List<Int> {
  @in_force.map(it => it.number).filter(it => not @awaiting(table, it).is_empty())
}

fn Night.listed_count(self, table: Int, instruction: Int) -> Int {
  @list(table).count(it => it.instructions.has(instruction))
}

fn Night.is_awaited(self, table: Int, instruction: Int) -> Bool {
  @in_force.has(Ruling { number: instruction, reach: :work_done })
    and @unheard(table).has(instruction)
}

fn Night.details(self, table: Int) -> Details {
  first_bundle = @runs[table - 1].first_bundle
  count = @runs.filter(it => it.origin == table).sum(it => it.bundle_count)
  Details { area: "Ward {table}", first_bundle, last_bundle: first_bundle + count - 1 }
}

fn Night.note(edit self, table: Int, who: Str) { @tables[table - 1].record.push(who) }

// ## A leader's moves, made on both the model and the server

// A call that only `State.rules` stops gets a 500, and that fails the test.
fn is_turned_down(call: fn() fails CallError, kind: CallErrorKind = :invalid) -> Bool {
  call() catch refusal {
    expect refusal.kind == kind
    return true
  }

  false
}

fn Night.make(edit self, table: Int, turn: Turn, leader: Person) {
  held = @held(table)
  picked = held.get(turn.run % max(1, held.size))
  match turn.move {
    :finish_bundles(extra) => if picked is some(at) {
      edit run = @runs[at]
      for _ in 0..=extra {
        if run.applied.size < run.bundle_count { run.applied.push(run.heard()) }
      }
    }
    :acknowledge(pick) => @acknowledge(table, leader, pick, turn.run, none)
    :mistype(pick, slip) => @acknowledge(table, leader, pick, turn.run, slip)
    :correct(pick, slip) => if picked is some(at) { @correct(at, leader, pick, slip) }
    :refresh_screen => @tables[table - 1].screens[leader.email] = @list(table)
    :tick_from_screen(pick) => @tick_from_screen(table, leader, pick)
    :tick_stretch(pick, length) => @tick_stretch(table, leader, pick, length)
    :put_back(pick) => @put_back(table, leader, pick)
  }
}

// Any slip is in the number for the run that `slipped_run` picks.
fn Night.acknowledge(
  edit self,
  table: Int,
  leader: Person,
  pick: Pick,
  slipped_run: Pick,
  slip: Slip?,
) {
  unheard = @unheard(table)
  if unheard.is_empty() { return }
  instruction = unheard[pick % unheard.size]
  awaiting = @awaiting(table, instruction)
  var changed = copy @runs, numbers = List<RunNumber>()
  for i, at in awaiting {
    edit run = changed[at]
    finished = run.applied.size
    said = if i == slipped_run % awaiting.size { run.slipped(finished, slip) } else { finished }
    run.reports.push(Report { instruction, finished, said })
    numbers.push(RunNumber {
      origin: run.origin,
      start: run.start(),
      last_finished: run.last_of(said),
    })
  }

  call = Server.acknowledging.acknowledge(table, instruction, numbers)
  is_refused = is_turned_down(() => leader.client.send(call))
  expect is_refused != changed.all(it => it.could_say(it.reports))
  if is_refused { return }
  @runs = changed
  @tables[table - 1].heard.push(instruction)
  @note(table, leader.in_record())
}

fn Night.correct(edit self, at: Int, leader: Person, pick: Pick, slip: Slip?) {
  run = copy @runs[at]
  if run.reports.is_empty() { return }
  position = run.reports.size - 1 - pick % run.reports.size
  Report { instruction, finished, said } = run.reports[position]
  var corrected = copy run.reports
  corrected[position].said = run.slipped(finished, slip)
  change =
    Edit.of(LastFinished(run.last_of(said)), LastFinished(run.last_of(corrected[position].said)))
  call = Server.acknowledging.correct(run.holder, run.origin, run.start(), instruction, change)
  is_refused = is_turned_down(() => _ = leader.client.send(call))
  expect is_refused != run.could_say(corrected)
  if is_refused or corrected == run.reports { return }
  @runs[at].reports = corrected
  @note(run.holder, leader.in_record())
}

// A leader is forbidden what their table has handed on.
fn Night.refusal_for(self, table: Int, at: Int) -> CallErrorKind {
  if @runs[at].holder == table { :invalid } else { :forbidden }
}

// A leader whose screen has nothing on it refreshes it.
fn Night.screen_of(edit self, table: Int, leader: Person) -> List<Recheck> {
  listed = @list(table)
  edit screen = @tables[table - 1].screens.get_or_insert(leader.email, [])
  if screen.is_empty() { screen = listed }
  screen
}

fn Night.tick_from_screen(edit self, table: Int, leader: Person, pick: Pick) {
  (listed, screen) = (@list(table), @screen_of(table, leader))
  if screen.is_empty() { return }

  // The picks reach both ends of the list, since other tables' bundles come last.
  shown = copy screen[(screen.size - 1 + pick) % screen.size]
  Recheck { origin, bundle, instructions } = shown
  cleared = instructions.filter(instruction => {
    listed.any(
      it => (it.origin, it.bundle) == (origin, bundle) and it.instructions.has(instruction)
    )
  })

  at = @run_with(origin, bundle)
  is_refused = is_turned_down(
    () => tick(leader.client, table, bundle, instructions, origin: origin),
    kind: @refusal_for(table, at),
  )
  expect is_refused == cleared.is_empty()
  if is_refused { return }
  @runs[at].looked.extend(cleared.map(it => (bundle, it)))
  @sent_ticks.push(shown)
  @note(table, leader.in_record())
}

// The stretch is some way either side of a bundle on the screen. All that's on the screen from that
// table is sent, so it's for the server to keep within the stretch.
fn Night.tick_stretch(edit self, table: Int, leader: Person, pick: Pick, reach: Pick) {
  (listed, screen) = (@list(table), @screen_of(table, leader))
  if screen.is_empty() { return }
  Recheck { origin, bundle: middle, .. } = screen[(screen.size - 1 + pick) % screen.size]
  (first, last) = (max(1, middle - reach * reach), middle + reach * reach)
  shown = Map.of(screen.filter(it => it.origin == origin), it => (it.bundle, it.instructions))

  var expected = Outcome { ticked_count: 0, left: [] }
  for bundle in first..=last {
    recheck = listed.first_where(it => (it.origin, it.bundle) == (origin, bundle)) else continue
    instructions = recheck.instructions.filter(it => shown.get(bundle)?.has(it) == true)
    expected.left.extend(
      recheck.instructions.filter(it => not instructions.has(it) and not expected.left.has(it))
    )

    if instructions.is_empty() { continue }
    expected.ticked_count += 1
    @runs[@run_with(origin, bundle)].looked.extend(instructions.map(it => (bundle, it)))
    @sent_ticks.push(Recheck { origin, bundle, instructions })
    @note(table, leader.in_record())
  }

  expected.left.sort()
  stretch = Stretch { origin, first_bundle: first, last_bundle: last }
  call = Server.stretches.tick_off(table, stretch, shown)
  if expected.ticked_count == 0 {
    expect is_turned_down(() => _ = leader.client.send(call))
  } else {
    expect leader.client.send(call) == expected
  }
}

// Picks one of the hall's latest ticks, which may have been put back already.
fn Night.put_back(edit self, table: Int, leader: Person, pick: Pick) {
  sent = copy @sent_ticks
  if sent.is_empty() { return }
  Recheck { origin, bundle, instructions } = sent[sent.size - 1 - pick % sent.size]
  at = @run_with(origin, bundle)
  kept = @runs[at].looked.filter(it => it.0 != bundle or not instructions.has(it.1))
  is_refused = is_turned_down(
    () => leader.client.send(Server.ticking.put_back(table, origin, bundle, instructions)),
    kind: @refusal_for(table, at),
  )
  expect is_refused == (@runs[at].holder != table or kept == @runs[at].looked)
  if is_refused { return }
  @runs[at].looked = kept
  @note(table, leader.in_record())
}

// ## The supervisor's moves

fn Night.speak(edit self, announcement: Announcement) {
  reach = announcement.reach
  replaces = if announcement.replaces is some(pick) { @in_force.get(pick)?.number } else { none }
  var lets_go = false
  if reach is :from_now and replaces is some(earlier) {
    expect @sue.send(Server.letting_go.at_stake(earlier)) == AtStake {
      bundle_count: [1, 2].sum(table => @listed_count(table, earlier)),
      waiting_for: [1, 2].filter(table => @is_awaited(table, earlier)),
    }

    for table in 1..=2 {
      if @listed_count(table, earlier) == 0 and not @is_awaited(table, earlier) { continue }
      @note(table, supervisor_in_record)
      lets_go = true
    }
  }

  if lets_go {
    expect is_turned_down(() => _ = announce(@sue, "A ruling", reach, replaces))
  }

  @in_force.retain(it => it.number != replaces)
  number = announce(@sue, "A ruling", reach, replaces, lets_go: lets_go)
  @in_force.push(Ruling { number, reach })
}

fn Night.hand_on(edit self, giver: Int, handing: Handing) {
  (taker, held) = (3 - giver, @held(giver))
  if held.is_empty() { return }
  if handing.catches_up {
    for _ in @unheard(taker) {
      @acknowledge(taker, copy @tables[taker - 1].leader, 0, 0, none)
    }
  }

  at = held[handing.run % held.size]
  run = copy @runs[at]
  reported = run.reports.map(it => it.said).max() else 0
  kept = match handing.cut {
    :whole => none
    :after_reported(gap) => some(reported - 1 + gap)
    :last_bundle => some(run.bundle_count - 1)
  }

  is_allowed = @unheard(taker).is_empty()
    and @in_force.all(it => @tables[taker - 1].heard.has(it.number))
    and (kept.map(count => max(1, reported) <= count < run.bundle_count) else true)
  from_bundle = kept.map(count => run.first_bundle + count)
  proposal = Proposal { giver, origin: run.origin, start: run.start(), from_bundle, taker }
  expect is_turned_down(() => _ = @sue.send(Server.handing_on.preview(proposal))) != is_allowed
  if not is_allowed { return }

  if kept is some(count) {
    part = @runs[at].cut(count)
    @runs.push(part)
  }

  edit going = @runs[if kept is none { at } else { @runs.size - 1 }]
  going.holder = taker
  expected = (going.first_bundle, going.last_of(going.bundle_count), going.list(@in_force).size)
  shown = @sue.send(Server.handing_on.preview(proposal))
  expect (shown.going.first_bundle, shown.going.last_bundle, shown.listed_count) == expected
  expect shown.closes_giver == @held(giver).is_empty()
  @sue.send(Server.handing_on.hand_on(Seen.of(shown)))
  @tables[run.origin - 1].is_handed_on = true
  for table in 1..=2 { @note(table, supervisor_in_record) }
}

fn Night.change_set_up(edit self, table: Int, change: SetUpChange) {
  ModelRun { first_bundle, reports, .. } = copy @runs[table - 1]
  bundle_count = @details(table).last_bundle - first_bundle + 1
  match change {
    :send_cy => @move_cy(table)
    :take_cy_off => if @tables[table - 1].has_cy { @move_cy(none) }
    :add_bundles(extra) => @set_run(table, first_bundle, bundle_count + 4 + extra)
    :renumber => @set_run(table, first_bundle + 1, bundle_count)
    :lower_first(extra) => @lower_first(table, min(1 + extra, first_bundle - 1))

    // This ends the run just before, at or just after the last bundle that was reported.
    :cut_short(pick) => {
      reported = reports.last()?.said else 0
      if reported > 1 { @set_run(table, first_bundle, reported - 1 + pick) }
    }
  }
}

fn Night.move_cy(edit self, table: Int?) {
  @sue.send(Server.tables.seat(id_of(@sue, "cy"), table))
  for at, edit model in @tables {
    is_here = table == at + 1
    if is_here != model.has_cy { model.record.push(supervisor_in_record) }
    model.has_cy = is_here
  }
}

fn Night.set_run(edit self, table: Int, first_bundle: Int, bundle_count: Int) {
  (run, saved) = (copy @runs[table - 1], @details(table))
  changed = ModelRun { ..run, first_bundle, bundle_count }
  typed = Details { ..saved, first_bundle, last_bundle: changed.last_of(bundle_count) }
  keeps_reports = changed.could_say(run.reports)
    and run.reports.all(it => changed.last_of(it.said) == run.last_of(it.said))
  is_refused =
    is_turned_down(() => _ = @sue.send(Server.tables.update(table, Edit.of(saved, typed))))
  expect is_refused != if @tables[table - 1].is_handed_on { typed == saved } else { keeps_reports }
  if is_refused or typed == saved { return }
  @runs[table - 1] = changed
  @note(table, supervisor_in_record)
}

// If the lowest run has started, the added bundles were finished along with its first one.
fn Night.lower_first(edit self, table: Int, added: Int) {
  (run, saved) = (copy @runs[table - 1], @details(table))
  var changed = ModelRun {
    ..run,
    first_bundle: run.first_bundle - added,
    bundle_count: run.bundle_count + added,
  }

  has_started = run.reports.any(it => it.said != 0)
  if has_started {
    heard_first = run.reports.filter(it => it.finished == 0).map(it => it.instruction)
    changed.applied = List.filled(added, heard_first) + run.applied
    for edit report in changed.reports {
      if report.finished != 0 { report.finished += added }
      if report.said != 0 { report.said += added }
    }
  }

  is_final = added > 0 and (has_started or @tables[table - 1].is_handed_on)
  gained = changed.list(@in_force).size - run.list(@in_force).size
  @runs[table - 1] = changed
  expect @sue.send(Server.tables.listed_by_lowering(table, @details(table)))
    == if is_final { some(gained) } else { none }
  _ = @sue.send(Server.tables.update(table, Edit.of(saved, @details(table))))
  if added > 0 { @note(table, supervisor_in_record) }
}

// ## Comparing

fn Night.expect_own_screen(self, table: Int, leader: Person) {
  :own_table(sheet) = leader.client.send(Server.home.screen()) else panic("they have no table")
  expect sheet.number == table and sheet.rechecks == @list(table)
  expect sheet.unheard.map(it => it.number) == @unheard(table)
  expect sheet.progress.map(it => (it.run.origin, it.run.first_bundle, Int(it.marks.size)))
    == @held(table).map(at => (@runs[at].origin, @runs[at].first_bundle, @runs[at].bundle_count))
}

fn Night.expect_shut_out(self, table: Int, outsider: TestClient) {
  expect outsider.send(Server.worksheet.of_table(table)) fails e and e.kind is :forbidden
  if @list(table).first() is some(listed) {
    for claimed in 1..=2 {
      expect tick(
        outsider,
        claimed,
        listed.bundle,
        listed.instructions,
        origin: listed.origin,
      ) fails e and e.kind is :forbidden
    }
  }
}

fn Night.expect_supervisor_screens(self) {
  :whole_hall(overview) = @sue.send(Server.home.screen()) else panic("they aren't a supervisor")
  outstanding = @sue.send(Server.hall.outstanding()).bundles
  for at, model in @tables {
    (table, listed) = (at + 1, @list(at + 1))
    expect @sue.send(Server.worksheet.of_table(table)).rechecks == listed
    expect overview.tables[at].recheck_count == listed.size
    expect overview.tables[at].unheard == @unheard(table)

    here = outstanding.filter(it => it.table == table)
    expect here.map(it => (it.origin, it.bundle, it.instructions))
      == listed.map(it => (it.origin, it.bundle, it.instructions))

    expect record_lines(@sue, table).map(it => it.who) == model.record
  }

  expect overview.is_clear == @runs.all(run => {
    run.list(@in_force).is_empty() and @in_force.all(it => run.heard().has(it.number))
  })
}

test "each table's list has just the bundles that really missed an instruction" (
  rounds: [Round; 6],
  namesake: Pick,
) with scenarios {
  set_time_limit(5m)
  play(() => {
    (sue, ann, bo) = two_tables()
    taken_name = ["ann", "bo", "Admin"][namesake]
    cy = Person {
      name: taken_name,
      email: "cy@example.com",
      client: invited("cy", called: taken_name).0,
    }

    var night = Night {
      sue,
      tables: [
        ModelTable { leader: Person { name: "ann", email: "ann@example.com", client: ann } },
        ModelTable { leader: Person { name: "bo", email: "bo@example.com", client: bo } },
      ],
      runs: [
        ModelRun { origin: 1, holder: 1, first_bundle: 1, bundle_count: 20 },
        ModelRun { origin: 2, holder: 2, first_bundle: 101, bundle_count: 10 },
      ],
    }

    night.move_cy(1)
    for i, round in rounds {
      night.speak(round.announcement)
      for at, shift in round.shifts {
        table = at + 1
        night.change_set_up(table, shift.change)
        ModelTable { leader: own, has_cy, .. } = copy night.tables[at]
        if not has_cy { night.expect_shut_out(table, cy.client) }
        for turn in shift.turns {
          leader = if turn.is_offered_to_cy and has_cy { cy } else { own }
          night.make(table, turn, leader)
          night.expect_own_screen(table, leader)
        }

        if shift.handing is some(handing) { night.hand_on(table, handing) }
      }

      if i == 3 {
        kill()
        start([])
      }

      night.expect_supervisor_screens()
    }
  })
}
