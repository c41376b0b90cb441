// Values that the tests of several modules share.

import ./click { Click, Heard }
import ./settings { Settings }

pub const towed = Settings { spacing_m: 3.0 }

// The log density of a quiet sea's other clicks.
pub const background = -10.0

// Its number is its time, so that a test can tell which click a number means.
pub fn heard_at(time_us: Int, strength_db: F64 = 120.0, difference_us: F64 = 500.0) -> Heard {
  Heard { number: time_us, click: Click { time_us, strength_db, difference_us } }
}
