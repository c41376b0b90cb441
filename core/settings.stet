// What the crew tells the library about its hydrophones and its whales.

import ./click { Decibels }

// A length of time in microseconds, of at most an hour.
pub type Span = Int where 1 <= it <= 3_600_000_000

// A size, a speed or a spread.
pub type Amount = F64 where 0.000_001 <= it <= 1_000_000.0

// The defaults suit the regular clicks of diving sperm whales, heard from a small boat.
pub data Settings {
  // The longest that an echo trails its click. That's twice the hydrophones' depth over the speed
  // of sound, so the default covers 30 meters.
  max_echo_delay_us: Span = 40_000,
  // How far an echo's arrival difference can be from its click's.
  max_echo_shift_us: Amount = 200.0,
  // How much stronger than its click an echo can be. Most are weaker, but a whale's beam may point
  // at the surface.
  max_echo_gain_db: Decibels = 3.0,
  // How long a click waits for its verdict, so that later clicks can bear on it.
  settle_delay_us: Span = 15_000_000,
}
