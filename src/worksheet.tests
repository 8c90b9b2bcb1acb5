// Plays generated nights against the real server, and compares what it shows with a model.
//
// The model doesn't compare bundle numbers, as the server does. It follows the paper: each finished
// bundle carries the instructions that were really applied to it. Only while a number stands
// mistyped does the model go by what the table said.
import calls { CallError, Edit }
import extra/data_table { Query }
import server/scenarios { TestClient, kill, start }
import ./acknowledging { correction, hear }
import ./hall
import ./home
import ./instructions { announce }
import ./journal
import ./letting_go { AtStake }
import ./main { play }
import ./people { id_of, invited }
import ./rows { Reach }
import ./tables { Details, two_tables }
import ./ticking { tick }

// ## What's generated

type Pick = Int where 0 <= it <= 2
type Slip = too_low | too_high | past_the_end

type Move =
  | finish_bundles(Pick)
  | acknowledge(Pick)
  | mistype(Pick, Slip)
  | correct(Pick, Slip?)
  | refresh_screen
  | tick_from_screen(Pick)
  | put_back(Pick)

// Each table has a leader of its own. Cy is a second leader, whom the supervisor moves about, and
// who goes by someone else's name.
data Turn { move: Move, is_offered_to_cy: Bool }

type SetUpChange =
  | send_cy
  | take_cy_off
  | add_bundles(Pick)
  | cut_short(Pick)
  | renumber
  | lower_first(Pick)

// `replaces` picks one of the instructions in force, if there are that many.
data Announcement { reach: Reach, replaces: Pick? }

data Shift { change: SetUpChange, turns: [Turn; 10] }

// The supervisor speaks, and then each table works a shift.
data Round { announcement: Announcement, shifts: [Shift; 2] }

// ## The model

data Ruling { number: Int, reach: Reach }

// How many bundles a table had `finished` when it heard an instruction, and how many it `said`.
data Report { instruction: Int, finished: Int, said: Int }

data Person { name: Text, email: Text, client: TestClient }

fn Person.in_record(self) -> Text { "{@name} ({@email})" }

const supervisor_in_record = "Admin (admin@example.com)"

// `looked` has each bundle and instruction that's ticked off. `screens` has each leader's list, as
// it was when they last refreshed it. `record` has the person on each of the table's lines.
data ModelTable {
  number: Int,
  first_bundle: Int,
  bundle_count: Int,
  has_cy: Bool = false,
  reports: List<Report> = [],
  applied: List<List<Int>> = [],
  looked: List<(Int, Int)> = [],
  screens: Map<Text, List<Recheck>> = Map(),
  sent_ticks: List<Recheck> = [],
  record: List<Text> = [supervisor_in_record, supervisor_in_record],
}

fn ModelTable.heard(self) -> List<Int> { @reports.map(it => it.instruction) }

fn ModelTable.unheard(self, in_force: [Ruling]) -> List<Int> {
  in_force.map(it => it.number).filter(it => not @heard().has(it))
}

fn ModelTable.has_missed(self, position: Int, report: Report) -> Bool {
  if report.said != report.finished { return position < report.said }
  @applied.get(position) is some(applied) and not applied.has(report.instruction)
}

fn ModelTable.list(self, in_force: [Ruling]) -> List<Recheck> {
  due = @reports.filter(it => in_force.has(Ruling { number: it.instruction, reach: :work_done }))
  var listed = List<Recheck>()
  for position in 0..@bundle_count {
    bundle = @first_bundle + position
    missed = due.filter(it => @has_missed(position, it)).map(it => it.instruction)
    owed = missed.filter(it => not @looked.has((bundle, it)))
    if not owed.is_empty() {
      listed.push(Recheck { origin: @number, bundle, instructions: owed.sorted() })
    }
  }

  listed
}

fn ModelTable.listed_count(self, instruction: Int, in_force: [Ruling]) -> Int {
  @list(in_force).count(it => it.instructions.has(instruction))
}

fn ModelTable.is_awaited(self, instruction: Int, in_force: [Ruling]) -> Bool {
  in_force.has(Ruling { number: instruction, reach: :work_done }) and not @heard().has(instruction)
}

fn ModelTable.has_work_left(self, instruction: Int, in_force: [Ruling]) -> Bool {
  @listed_count(instruction, in_force) > 0 or @is_awaited(instruction, in_force)
}

// Whether all of these could be true of this table.
fn ModelTable.could_say(self, reports: [Report]) -> Bool {
  counts = reports.map(it => it.said)
  counts == counts.sorted() and counts.all(it => it <= @bundle_count)
}

fn ModelTable.slipped(self, finished: Int, slip: Slip?) -> Int {
  match slip {
    none => finished
    some(:too_low) => max(0, finished - 2)
    some(:too_high) => finished + 1
    some(:past_the_end) => @bundle_count + 1
  }
}

fn ModelTable.last_of(self, count: Int) -> Int {
  if count == 0 { 0 } else { @first_bundle + count - 1 }
}

fn ModelTable.details(self) -> Details {
  Details {
    area: "Ward {@number}",
    first_bundle: @first_bundle,
    last_bundle: @last_of(@bundle_count),
  }
}

// ## A leader's moves, made on both the model and the server

// A call that only `State.rules` stops gets a 500, and that fails the test.
fn is_turned_down(call: fn() fails CallError) -> Bool {
  call() catch refusal {
    expect refusal.kind is :invalid
    return true
  }

  false
}

fn ModelTable.make(edit self, move: Move, leader: Person, in_force: [Ruling]) {
  match move {
    :finish_bundles(extra) => for _ in 0..=extra {
      if @applied.size < @bundle_count { @applied.push(@heard()) }
    }
    :acknowledge(pick) => @acknowledge(leader, in_force, pick, none)
    :mistype(pick, slip) => @acknowledge(leader, in_force, pick, slip)
    :correct(pick, slip) => @correct(leader, pick, slip)
    :refresh_screen => @screens[leader.email] = @list(in_force)
    :tick_from_screen(pick) => @tick_from_screen(leader, in_force, pick)
    :put_back(pick) => @put_back(leader, pick)
  }
}

fn ModelTable.acknowledge(edit self, leader: Person, in_force: [Ruling], pick: Pick, slip: Slip?) {
  unheard = @unheard(in_force)
  if unheard.is_empty() { return }
  (instruction, finished) = (unheard[pick % unheard.size], @applied.size)
  report = Report { instruction, finished, said: @slipped(finished, slip) }
  is_refused =
    is_turned_down(() => hear(leader.client, @number, instruction, @last_of(report.said)))
  @settle(leader, @reports + [report], is_refused)
}

fn ModelTable.correct(edit self, leader: Person, pick: Pick, slip: Slip?) {
  if @reports.is_empty() { return }
  position = @reports.size - 1 - pick % @reports.size
  Report { instruction, finished, said } = @reports[position]
  var corrected = copy @reports
  corrected[position].said = @slipped(finished, slip)
  change = Edit.of(LastFinished(@last_of(said)), LastFinished(@last_of(corrected[position].said)))
  is_refused =
    is_turned_down(() => _ = leader.client.send(correction(@number, instruction, change)))
  @settle(leader, corrected, is_refused)
}

fn ModelTable.settle(edit self, leader: Person, proposed: [Report], is_refused: Bool) {
  expect is_refused != @could_say(proposed)
  if is_refused or proposed == @reports { return }
  @reports = proposed
  @record.push(leader.in_record())
}

fn ModelTable.tick_from_screen(edit self, leader: Person, in_force: [Ruling], pick: Pick) {
  listed = @list(in_force)
  edit screen = @screens.get_or_insert(leader.email, [])
  if screen.is_empty() { screen = listed }
  if screen.is_empty() { return }
  shown = copy screen[pick % screen.size]
  cleared = shown.instructions.filter(instruction => {
    listed.any(it => it.bundle == shown.bundle and it.instructions.has(instruction))
  })

  is_refused = is_turned_down(() => tick(leader.client, @number, shown.bundle, shown.instructions))
  expect is_refused == cleared.is_empty()
  if is_refused { return }
  @looked.extend(cleared.map(it => (shown.bundle, it)))
  @sent_ticks.push(shown)
  @record.push(leader.in_record())
}

// Picks one of the latest ticks, which may have been put back already.
fn ModelTable.put_back(edit self, leader: Person, pick: Pick) {
  if @sent_ticks.is_empty() { return }
  Recheck { bundle, instructions, .. } = @sent_ticks[@sent_ticks.size - 1 - pick % @sent_ticks.size]
  kept = @looked.filter(it => it.0 != bundle or not instructions.has(it.1))
  is_refused = is_turned_down(
    () => leader.client.send(Server.ticking.put_back(@number, @number, bundle, instructions))
  )
  expect is_refused == (kept == @looked)
  if is_refused { return }
  @looked = kept
  @record.push(leader.in_record())
}

// ## The supervisor's moves

fn speak(
  sue: TestClient,
  announcement: Announcement,
  edit models: [ModelTable],
  edit in_force: List<Ruling>,
) {
  reach = announcement.reach
  replaces = if announcement.replaces is some(pick) { in_force.get(pick)?.number } else { none }
  var lets_go = false
  if reach is :from_now and replaces is some(earlier) {
    expect sue.send(Server.letting_go.at_stake(earlier)) == AtStake {
      bundle_count: models.sum(it => it.listed_count(earlier, in_force)),
      waiting_for: models.filter(it => it.is_awaited(earlier, in_force)).map(it => it.number),
    }

    for edit model in models {
      if not model.has_work_left(earlier, in_force) { continue }
      model.record.push(supervisor_in_record)
      lets_go = true
    }
  }

  if lets_go {
    expect is_turned_down(() => _ = announce(sue, "A ruling", reach, replaces))
  }

  in_force.retain(it => it.number != replaces)
  in_force.push(Ruling {
    number: announce(sue, "A ruling", reach, replaces, lets_go: lets_go),
    reach,
  })
}

fn change_set_up(
  sue: TestClient,
  change: SetUpChange,
  edit models: [ModelTable],
  at: Int,
  in_force: [Ruling],
) {
  ModelTable { number, first_bundle, bundle_count, .. } = copy models[at]
  match change {
    :send_cy => move_cy(sue, edit models, number)
    :take_cy_off => if models[at].has_cy { move_cy(sue, edit models, none) }
    :add_bundles(extra) => models[at].set_run(sue, first_bundle, bundle_count + 4 + extra)
    :renumber => models[at].set_run(sue, first_bundle + 1, bundle_count)
    :lower_first(extra) => models[at].lower_first(sue, min(1 + extra, first_bundle - 1), in_force)

    // This ends the run just before, at or just after the last bundle that was reported.
    :cut_short(pick) => {
      reported = models[at].reports.last()?.said else 0
      if reported > 1 { models[at].set_run(sue, first_bundle, reported - 1 + pick) }
    }
  }
}

fn move_cy(sue: TestClient, edit models: [ModelTable], table: Int?) {
  sue.send(Server.tables.seat(id_of(sue, "cy"), table))
  for edit model in models {
    is_here = table == model.number
    if is_here != model.has_cy { model.record.push(supervisor_in_record) }
    model.has_cy = is_here
  }
}

fn ModelTable.set_run(edit self, sue: TestClient, first_bundle: Int, bundle_count: Int) {
  changed = ModelTable { ..self, first_bundle, bundle_count }
  keeps_reports = changed.could_say(@reports)
    and @reports.all(it => changed.last_of(it.said) == @last_of(it.said))
  change = Edit.of(@details(), changed.details())
  is_refused = is_turned_down(() => _ = sue.send(Server.tables.update(@number, change)))
  expect is_refused != keeps_reports
  if is_refused or changed.details() == @details() { return }
  self = changed
  @record.push(supervisor_in_record)
}

// At a table that has started, the added bundles were finished along with its first one.
fn ModelTable.lower_first(edit self, sue: TestClient, added: Int, in_force: [Ruling]) {
  var changed = ModelTable {
    ..self,
    first_bundle: @first_bundle - added,
    bundle_count: @bundle_count + added,
  }

  is_final = added > 0 and @reports.any(it => it.said != 0)
  if is_final {
    heard_first = @reports.filter(it => it.finished == 0).map(it => it.instruction)
    changed.applied = List.filled(added, heard_first) + @applied
    for edit report in changed.reports {
      if report.finished != 0 { report.finished += added }
      if report.said != 0 { report.said += added }
    }
  }

  gained = changed.list(in_force).size - @list(in_force).size
  expect sue.send(Server.tables.listed_by_lowering(@number, changed.details()))
    == if is_final { some(gained) } else { none }
  _ = sue.send(Server.tables.update(@number, Edit.of(@details(), changed.details())))
  self = changed
  if added > 0 { @record.push(supervisor_in_record) }
}

// ## Comparing

fn ModelTable.expect_own_screen(self, leader: Person, in_force: [Ruling]) {
  :own_table(sheet) = leader.client.send(Server.home.screen()) else panic("they have no table")
  expect sheet.number == @number and sheet.rechecks == @list(in_force)
  expect sheet.unheard.map(it => it.number) == @unheard(in_force)
}

fn ModelTable.expect_shut_out(self, outsider: TestClient, in_force: [Ruling]) {
  expect outsider.send(Server.worksheet.of_table(@number)) fails e and e.kind is :forbidden
  if @list(in_force).first() is some(listed) {
    expect tick(outsider, @number, listed.bundle, listed.instructions) fails e
      and e.kind is :forbidden
  }
}

fn expect_supervisor_screens(sue: TestClient, models: [ModelTable], in_force: [Ruling]) {
  :whole_hall(overview) = sue.send(Server.home.screen()) else panic("they aren't a supervisor")
  outstanding = sue.send(Server.hall.outstanding()).bundles
  for at, model in models {
    listed = model.list(in_force)
    expect sue.send(Server.worksheet.of_table(model.number)).rechecks == listed
    expect overview.tables[at].recheck_count == listed.size
    expect overview.tables[at].unheard == model.unheard(in_force)

    here = outstanding.filter(it => it.table == model.number)
    expect here.map(it => Recheck {
      origin: it.origin,
      bundle: it.bundle,
      instructions: it.instructions,
    }) == listed

    lines = sue.send(Server.journal.page(Query { filter: "place:{model.number}", page_size: 100 }))
    expect lines.rows.map(it => it.who) == model.record.reversed()
  }

  expect overview.is_clear
    == models.all(it => it.list(in_force).is_empty() and it.unheard(in_force).is_empty())
}

test "each table's list has just the bundles that really missed an instruction" (
  rounds: [Round; 6],
  namesake: Pick,
) with scenarios {
  set_time_limit(5m)
  play(() => {
    (sue, ann, bo) = two_tables()
    leaders = [
      Person { name: "ann", email: "ann@example.com", client: ann },
      Person { name: "bo", email: "bo@example.com", client: bo },
    ]
    taken_name = ["ann", "bo", "Admin"][namesake]
    cy = Person {
      name: taken_name,
      email: "cy@example.com",
      client: invited("cy", called: taken_name).0,
    }

    var in_force = List<Ruling>()
    var models = [
      ModelTable { number: 1, first_bundle: 1, bundle_count: 20 },
      ModelTable { number: 2, first_bundle: 101, bundle_count: 10 },
    ]

    move_cy(sue, edit models, 1)
    for i, round in rounds {
      speak(sue, round.announcement, edit models, edit in_force)
      for at, shift in round.shifts {
        change_set_up(sue, shift.change, edit models, at, in_force)
        if not models[at].has_cy { models[at].expect_shut_out(cy.client, in_force) }
        for turn in shift.turns {
          leader = if turn.is_offered_to_cy and models[at].has_cy { cy } else { leaders[at] }
          models[at].make(turn.move, leader, in_force)
          models[at].expect_own_screen(leader, in_force)
        }
      }

      if i == 3 {
        kill()
        start([])
      }

      expect_supervisor_screens(sue, models, in_force)
    }
  })
}
