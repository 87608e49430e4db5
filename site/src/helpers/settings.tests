// Settings for the tests that run a restaurant without a page.
import ../restaurant { Settings }

// No guests come but those that the test seats.
pub const quiet = Settings { has_walk_ins: false }

// With the first of these the rival keeps silent, and with the second he speaks at the next
// silence.
pub const patient = Settings { ..quiet, patience: 100_000 }
pub const hasty = Settings { ..quiet, patience: 1 }
