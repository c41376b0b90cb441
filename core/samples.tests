// Values that the tests of several modules share.

import ./click { Click, Clutter, Heard }
import ./settings { Settings }

// The default settings, for hydrophones 3 meters apart.
pub const usual = Settings { spacing_m: 3.0 }

// A sea with a few stray clicks.
pub const light_clutter = Clutter { log_density: -10.0, has_like_unexplained: true }

// Its number is its time, so that a test can tell which click a number means.
pub fn heard_at(time_us: Int, strength_db: F64 = 120.0, difference_us: F64 = 500.0) -> Heard {
  Heard { number: time_us, click: Click { time_us, strength_db, difference_us } }
}
