// Plays generated nights against the real server, and compares each table's list with a model.
//
// The model doesn't compare bundle numbers, as the server does. It follows the paper: each finished
// bundle carries the instructions that have really been applied to it.
import server/scenarios { TestClient, kill, start }
import ./acknowledging { hear }
import ./instructions { announce }
import ./main { play }
import ./rows { Reach }
import ./tables { two_tables }
import ./ticking { tick }

type Pick = Int where 0 <= it <= 2
type Move = finish_bundles(Pick) | acknowledge(Pick) | refresh_screen | tick_from_screen(Pick)

// `replaces` picks one of the instructions in force, if there are that many.
data Announcement { reach: Reach, replaces: Pick? }

// The supervisor speaks, and then each table makes its moves.
data Round { announcement: Announcement, moves: [[Move; 5]; 2] }

data Ruling { number: Int, reach: Reach }

// `screen` is the list as it was when the leader last refreshed it.
data ModelTable {
  number: Int,
  first_bundle: Int,
  heard: List<Int> = [],
  applied: List<List<Int>> = [],
  screen: List<Recheck> = [],
}

const bundles_each = 10

fn ModelTable.list(self, in_force: [Ruling]) -> List<Recheck> {
  due = in_force.filter(it => it.reach is :work_done and @heard.has(it.number)).map(it => it.number)
  var listed = List<Recheck>()
  for i, applied in @applied {
    missing = due.filter(it => not applied.has(it))
    if not missing.is_empty() {
      listed.push(Recheck { bundle: @first_bundle + i, instructions: missing })
    }
  }

  listed
}

fn ModelTable.make(edit self, move: Move, leader: TestClient, in_force: [Ruling]) {
  match move {
    :finish_bundles(extra) => for _ in 0..=extra {
      if @applied.size < bundles_each { @applied.push(copy @heard) }
    }
    :acknowledge(pick) => @acknowledge(leader, in_force, pick)
    :refresh_screen => @screen = @list(in_force)
    :tick_from_screen(pick) => @tick_from_screen(leader, in_force, pick)
  }
}

fn ModelTable.acknowledge(edit self, leader: TestClient, in_force: [Ruling], pick: Pick) {
  unheard = in_force.filter(it => not @heard.has(it.number))
  if unheard.is_empty() { return }
  instruction = unheard[pick % unheard.size].number
  last_finished = if @applied.is_empty() { 0 } else { @first_bundle + @applied.size - 1 }
  hear(leader, @number, instruction, last_finished)
  @heard.push(instruction)
}

fn ModelTable.tick_from_screen(edit self, leader: TestClient, in_force: [Ruling], pick: Pick) {
  before = @list(in_force)
  if @screen.is_empty() { @screen = before }
  if @screen.is_empty() { return }
  shown = copy @screen[pick % @screen.size]
  @applied[shown.bundle - @first_bundle].extend(shown.instructions)
  is_refused = tick(leader, @number, shown.bundle, shown.instructions) fails _
  expect is_refused == (@list(in_force) == before)
}

fn speak(sue: TestClient, announcement: Announcement, edit in_force: List<Ruling>) {
  reach = announcement.reach
  replaces = if announcement.replaces is some(pick) { in_force.get(pick)?.number } else { none }
  in_force.retain(it => it.number != replaces)
  in_force.push(Ruling { number: announce(sue, "A ruling", reach, replaces), reach })
}

test "each table's list has just the bundles that really missed an instruction" (rounds: [Round; 6])
    with scenarios {
  set_time_limit(5m)
  play(() => {
    (sue, ann, bo) = two_tables()
    var in_force = List<Ruling>()
    var models = [
      ModelTable { number: 1, first_bundle: 1 },
      ModelTable { number: 2, first_bundle: 101 },
    ]
    leaders = [ann, bo]
    for i, round in rounds {
      speak(sue, round.announcement, edit in_force)
      for at, moves in round.moves {
        for move in moves { models[at].make(move, leaders[at], in_force) }
      }

      if i == 3 {
        kill()
        start([])
      }

      for model in models {
        expect sue.send(Server.worksheet.of_table(model.number)).rechecks == model.list(in_force)
      }
    }
  })
}
