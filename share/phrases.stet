// Wording that's used in more than one place.
import ./runs { Run }

// What follows a bundle's number at this table. That's nothing at the table where it began.
pub fn from_table(table: Int, origin: Int) -> Text {
  if origin == table { "" } else { " from table {origin}" }
}

// Such as "3" or "3 from table 1", for a column that's already headed "Bundle".
pub fn bundle_number(table: Int, origin: Int, bundle: Int) -> Text {
  "{bundle}{from_table(table, origin)}"
}

pub fn bundle_name(table: Int, origin: Int, bundle: Int) -> Text {
  "bundle {bundle_number(table, origin, bundle)}"
}

pub fn run_name(table: Int, run: Run) -> Text {
  if run.first_bundle == run.last_bundle { return bundle_name(table, run.origin, run.first_bundle) }
  "bundles {run.first_bundle} to {run.last_bundle}{from_table(table, run.origin)}"
}

// Sums up a table's runs, for a heading.
pub fn holdings(table: Int, held: [Run]) -> Text {
  if held.is_empty() { return "No bundles" }
  if held.size > 3 { return "{held.size} runs of bundles" }
  spans = held.map(it => "{it.first_bundle}–{it.last_bundle}{from_table(table, it.origin)}")
  "Bundles {spans.join(", and ")}"
}

// A table that holds just one run, which began there, needn't be told which run is meant.
pub fn is_plain(table: Int, held: [Run]) -> Bool { held.size == 1 and held[0].origin == table }

// Ends the label of a control that a table has one of for each run. Here and below, `held` has all
// of the table's runs.
pub fn for_run(table: Int, held: [Run], run: Run) -> Text {
  if is_plain(table, held) { "" } else { ", for {run_name(table, run)}" }
}

pub fn when_heard(table: Int, held: [Run], run: Run, last_finished: Int) -> Text {
  if last_finished != 0 {
    return "after {bundle_name(table, run.origin, last_finished)}"
  }

  if is_plain(table, held) { return "before any bundle" }
  any_of = if run.first_bundle == run.last_bundle { "" } else { "any of " }
  "before {any_of}{run_name(table, run)}"
}

// What a line of the record is under. The screen shows this, and the server's search reads it.
pub fn place_name(table: Int?) -> Text { table.map(it => "Table {it}") else "Whole hall" }

// Names some numbered things, such as tables or instructions.
pub fn numbered(noun: Str, numbers: [Int]) -> Text {
  if numbers.is_empty() { return "no {noun}s" }
  "{noun}{if numbers.size == 1 { "" } else { "s" }} {listed(numbers.map(number => "{number}"))}"
}

pub fn capitalized(phrase: Str) -> Text {
  first = phrase.first_bytes(1)
  "{first.upper_ascii()}{phrase[first.size..]}"
}

pub fn listed(items: [Text]) -> Text {
  last = items.last() else return ""
  if items.size == 1 { last } else { "{items[..items.size - 1].join(", ")} and {last}" }
}

expect numbered("table", [4]) == "table 4"
expect numbered("table", [1, 4, 7]) == "tables 1, 4 and 7"
