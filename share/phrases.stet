// Wording that's used in more than one place.

pub fn when_heard(last_finished: Int) -> Text {
  if last_finished == 0 { "before any bundle" } else { "after bundle {last_finished}" }
}

// Names some numbered things, such as tables or instructions.
pub fn numbered(noun: Str, numbers: [Int]) -> Text {
  last = numbers.last() else return "no {noun}s"
  if numbers.size == 1 { return "{noun} {last}" }
  others = numbers[..numbers.size - 1].map(number => "{number}").join(", ")
  "{noun}s {others} and {last}"
}

expect numbered("table", [4]) == "table 4"
expect numbered("table", [1, 4, 7]) == "tables 1, 4 and 7"
