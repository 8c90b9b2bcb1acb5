// The rows that the server saves. A form shows the message that follows each `where`.
import server/private_rows { Private }
import ../share/limits { max_bundles }

pub type UserName = Text
  where not it.is_blank() and it.char_count() <= 100, "Enter a name of up to 100 characters."

pub type TableNumber = Int where 1 <= it <= 999, "Enter a number from 1 to 999."
pub type BundleNumber = Int where 1 <= it <= 999_999, "Enter a number from 1 to 999,999."
pub type Area = Text where it.char_count() <= 60, "Keep the area's name to 60 characters."

// A table works through its bundles in order, from the first to the last.
pub data CountingTable { area: Area, first_bundle: BundleNumber, last_bundle: BundleNumber }
  where first_bundle <= last_bundle < first_bundle + max_bundles

// Who did something, by their user id, and when.
pub data Stamp { by: Text, at: Moment }

pub type Headline = Text
  where not it.is_blank() and it.char_count() <= 140,
    "Give the instruction in up to 140 characters."

pub type Explanation = Text where it.char_count() <= 1_000, "Keep the detail to 1,000 characters."

// Whether an instruction also applies to the bundles that are already finished.
pub type Reach = work_done | from_now

pub data Wording { headline: Headline, details: Explanation, reach: Reach }

pub data Instruction { wording: Wording, stamp: Stamp }

// This is 0 if none of the run's bundles is finished.
pub type LastFinished = Int where 0 <= it <= 999_999, "Enter a bundle's number, or 0 for none."

// `turn` is how many instructions were acknowledged for its run before this one. `correction` says
// who last changed its number, if anyone has. `at_table` held the run when it was made, and is none
// in a row that an earlier release saved.
pub data Acknowledgement {
  last_finished: LastFinished,
  turn: Int,
  stamp: Stamp,
  correction: Stamp? = none,
  at_table: Int? = none,
}

pub fn Acknowledgement.made_at(self, origin: Int) -> Int { @at_table else origin }

// Says that a bundle has had another look for one instruction.
pub data Tick { stamp: Stamp }

pub type QuestionText = Text
  where not it.is_blank() and it.char_count() <= 500, "Describe the doubt in up to 500 characters."

// The text is private, since it may describe a mark that identifies a voter. `answer` is an
// instruction's number. `origin` is the table where the bundle began, or none for the one that
// asked.
pub data Question {
  table: Int,
  bundle: BundleNumber?,
  text: Private<QuestionText>,
  stamp: Stamp,
  answer: Int? = none,
  origin: Int? = none,
}

// A line of the night's record. `table` is none if it concerns the whole hall. `who` has the
// person's name and address as they were then, and is none in a line that an early release saved.
pub data Entry { table: Int?, what: Text, stamp: Stamp, who: Text? = none }
