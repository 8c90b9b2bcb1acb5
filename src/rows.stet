// The rows that the server saves. A form shows the message that follows each `where`.

pub type UserName = Text
  where not it.is_blank() and it.char_count() <= 100, "Enter a name of up to 100 characters."

pub type TableNumber = Int where 1 <= it <= 999, "Enter a number from 1 to 999."
pub type BundleNumber = Int where 1 <= it <= 999_999, "Enter a number from 1 to 999,999."
pub type Area = Text where it.char_count() <= 60, "Keep the area's name to 60 characters."

pub const max_bundles = 1_000

// A table works through its bundles in order, from the first to the last.
pub data CountingTable { area: Area, first_bundle: BundleNumber, last_bundle: BundleNumber }
  where first_bundle <= last_bundle < first_bundle + max_bundles
