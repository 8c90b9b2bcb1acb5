// How many bundles one table can have. This keeps a mistyped number from listing thousands.
pub const max_bundles = 1_000

// How many runs one table can hold.
pub const max_runs = 20
