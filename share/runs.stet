// A run of bundles, which one table holds and works through in order.

// `origin` is the table where its bundles began. `start` tells it from the others that began there:
// it's the first bundle of a part that was handed on, and 0 for the lowest run, whose first bundle
// can be lowered.
pub data Run { origin: Int, start: Int, first_bundle: Int, last_bundle: Int }

pub fn Run.has(self, bundle: Int) -> Bool { @first_bundle <= bundle <= @last_bundle }
