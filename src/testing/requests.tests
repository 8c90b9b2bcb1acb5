// The requests that scenes send to the server, as a page would.
import calls { Edit, Seen }
import extra/data_table { Query }
import server/scenarios { TestClient }
import ../../share/phrases { from_table }
import ../account { joined }
import ../acknowledging { RunNumber }
import ../handing_on { Proposal }
import ../instructions
import ../journal { Line }
import ../people { id_of }
import ../questions
import ../rechecks { Recheck }
import ../rows { BundleNumber, Headline, LastFinished, QuestionText, Reach, TableNumber, Wording }
import ../stretches { OnScreen, Outcome, Stretch }
import ../tables { Details }
import ../ticking
import ../worksheet

// ## A supervisor's

pub fn add_table(
  supervisor: TestClient,
  number: TableNumber,
  first: BundleNumber,
  last: BundleNumber,
) {
  details = Details { area: "Ward {number}", first_bundle: first, last_bundle: last }
  supervisor.send(Server.tables.add(number, details))
}

// Has someone join, and gives them a table.
pub fn seated(supervisor: TestClient, name: Str, table: Int) -> TestClient {
  leader = joined(name)
  supervisor.send(Server.tables.seat(id_of(supervisor, name), table))
  leader
}

pub fn announce(
  supervisor: TestClient,
  headline: Headline,
  reach: Reach = :work_done,
  replaces: Int? = none,
  lets_go: Bool = false,
) -> Int {
  wording = Wording { headline, details: "", reach }
  supervisor.send(Server.instructions.issue(replaces, wording, [], lets_go))
}

// Unless it's told the run's origin and start, this hands on the lowest that began at the giver.
pub fn hand(
  supervisor: TestClient,
  giver: Int,
  taker: Int,
  from_bundle: Int? = none,
  run: (Int, Int)? = none,
) {
  (origin, start) = run else (giver, 0)
  proposal = Proposal { giver, origin, start, from_bundle, taker }
  shown = supervisor.send(Server.handing_on.preview(proposal))
  supervisor.send(Server.handing_on.hand_on(Seen.of(shown)))
}

// ## A leader's

// `hear` and `correction` are for the lowest run that began at the table.
pub fn hear(leader: TestClient, table: Int, instruction: Int, last_finished: LastFinished) {
  numbers = [RunNumber { origin: table, start: 0, last_finished }]
  leader.send(Server.acknowledging.acknowledge(table, instruction, numbers))
}

pub fn correction(
  table: Int,
  instruction: Int,
  change: Edit<LastFinished>,
) -> calls.ExportCall<LastFinished> {
  Server.acknowledging.correct(table, table, 0, instruction, change)
}

// Each number comes after its run's origin and start.
pub fn hear_runs(leader: TestClient, table: Int, instruction: Int, numbers: [(Int, Int, Int)]) {
  given = numbers.map(it => RunNumber { origin: it.0, start: it.1, last_finished: it.2 })
  leader.send(Server.acknowledging.acknowledge(table, instruction, given))
}

pub fn tick(leader: TestClient, table: Int, bundle: Int, instructions: [Int], origin: Int? = none) {
  shown = Recheck { origin: origin else table, bundle, instructions }
  _ = leader.send(Server.ticking.tick_off(table, Seen.of(shown)))
}

// As if every bundle from the first to the last had been shown with these instructions.
pub fn stretch_call(
  table: Int,
  origin: Int,
  first_bundle: BundleNumber,
  last_bundle: BundleNumber,
  instructions: List<Int>,
) -> calls.ExportCall<Outcome> {
  var shown = OnScreen()
  for bundle in Int(first_bundle)..=Int(last_bundle) { shown[bundle] = instructions }
  Server.stretches.tick_off(table, Stretch { origin, first_bundle, last_bundle }, shown)
}

// Returns the question's id.
pub fn put_question(leader: TestClient, table: Int, text: QuestionText) -> Text {
  leader.send(Server.questions.ask(table, text, none))
  copy leader.send(Server.worksheet.of_table(table)).questions[0].id
}

// ## Reading back

// Gives a line for each listed bundle, such as "3: 1 2" for a bundle 3 that missed two
// instructions, or "3 from table 4: 1 2".
pub fn listed_for(viewer: TestClient, table: Int) -> List<Text> {
  viewer.send(Server.worksheet.of_table(table)).rechecks.map(recheck => {
    "{recheck.bundle}{from_table(table, recheck.origin)}: {recheck.instructions.map(number => "{number}").join(" ")}"
  })
}

pub fn waiting_for(viewer: TestClient) -> List<Int> {
  viewer.send(Server.instructions.board()).flat_map(it => it.waiting_for)
}

// Gives every line, oldest first, or just those that are under this table.
pub fn record_lines(supervisor: TestClient, table: Int? = none) -> List<Line> {
  var query = Query { filter: table.map(it => "place:{it}") else "", page_size: 1_000 }
  var lines = List<Line>()
  loop {
    found = supervisor.send(Server.journal.page(query))
    lines.extend(found.rows)
    if lines.size >= found.total { return lines.reversed() }
    query.page += 1
  }
}

// Gives the words of every line, after what it's filed under.
pub fn whole_record(supervisor: TestClient) -> List<Text> {
  record_lines(supervisor)
    .map(line => "{line.table.map(it => "Table {it}") else "Hall"}: {line.what}")
}
