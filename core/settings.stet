// What the crew tells the library about its hydrophones and its whales.

import ./click { Decibels }

// A length of time in microseconds, of at most an hour.
pub type Span = Int where 1 <= it <= 3_600_000_000

// A size, a speed or a spread.
pub type Amount = F64 where 0.000_001 <= it <= 1_000_000.0

// The angle between two bearings, in degrees.
pub type Swing = F64 where 0.0 <= it <= 180.0

// The angle from the line of the hydrophones, in degrees: 0 ahead, 90 abeam and 180 astern.
pub type Bearing = F64 where 0.0 <= it <= 180.0

// The bearings from the lower to the upper, both included, on either side of the boat.
pub data Sector { lower_degrees: Bearing, upper_degrees: Bearing }

// More misses than this can't be told from chance, so a train could live on light noise for good.
pub type MissCount = Int where 0 <= it <= 5

// It takes three clicks to show a rhythm.
pub type ClickCount = Int where 3 <= it <= 100

pub type HypothesisCount = Int where 1 <= it <= 10_000

// The defaults suit the regular clicks of diving sperm whales, heard from a small boat.
pub data Settings {
  // The distance between the two hydrophones.
  spacing_m: Amount,
  sound_speed_m_per_s: Amount = 1500.0,
  // The standard deviation of the error in an arrival difference, with the swell's share.
  difference_jitter_us: Amount = 20.0,
  // How much a bearing's rate of turn typically changes in a second. Raise it if the boat swerves.
  turn_jitter_degrees_per_s: Amount = 0.3,
  // Clicks that are closer together than this are never in the same train.
  min_interval_us: Span = 250_000,
  // The slowest rhythm that a train can have.
  max_interval_us: Span = 2_500_000,
  // The fewest clicks that make a train.
  min_clicks: ClickCount = 5,
  // How many clicks in a row a train can miss and carry on.
  max_missed: MissCount = 3,
  // The standard deviation of an interval, as a share of its length. A train is allowed more, if
  // it turns out to be less steady.
  rhythm_jitter: Amount = 0.05,
  // The standard deviation of a click's strength about its whale's recent level.
  strength_jitter_db: Amount = 3.0,
  // The longest that an echo trails its click. That's twice the hydrophones' depth over the speed
  // of sound, so the default covers 30 meters.
  max_echo_delay_us: Span = 40_000,
  // How far an echo's arrival difference can be from its click's. Unless it's set, it's 200 for
  // each 3 meters of spacing, and never less than 200.
  max_echo_shift_us: Amount? = none,
  // How much stronger than its click an echo can be. Most are weaker, but a whale's beam may point
  // at the surface.
  max_echo_gain_db: Decibels = 3.0,
  // How long a click waits for its verdict, so that later clicks can bear on it.
  settle_delay_us: Span = 15_000_000,
  // How many competing assignments are kept. Time and memory grow in step with it.
  max_hypotheses: HypothesisCount = 32,
  // The longest that a whale can be quiet between two of its trains. After that it's gone.
  max_pause_us: Span = 60_000_000,
  // How far a whale's bearing can change during a pause.
  max_swing_degrees: Swing = 15.0,
  // Clicks from these bearings are left unassigned. Set it to where the boat's own sounder lies.
  ignored_sector: Sector? = none,
}

// The arrival difference of a sound from dead ahead.
pub fn Settings.widest_difference_us(self) -> F64 { @spacing_m / @sound_speed_m_per_s * 1e6 }

// The limit on an echo's shift that's in force. On a very wide array, it's more than an Amount.
pub fn Settings.echo_shift_limit_us(self) -> F64 {
  @max_echo_shift_us else (200.0 * max(@spacing_m, 3.0) / 3.0)
}

// The longest gap that a train with this interval survives. A click can be up to half an interval
// late before it counts as missed.
pub fn Settings.patience_us(self, interval_us: Span) -> Int {
  (@max_missed + 1) * interval_us + interval_us / 2
}

pub type BadSettings =
  // The minimum interval isn't below the maximum.
  | no_interval_range
  // The settle delay is too short for the slowest train to show itself, or to be seen to end.
  | delay_too_short(needed_us: Int)
  // The ignored sector's lower bearing is above its upper.
  | backward_sector

BadSettings is Shown {
  fn text(self) -> Text {
    match self {
      :no_interval_range => "min_interval_us has to be below max_interval_us"
      :delay_too_short(needed_us) => "settle_delay_us has to be at least {needed_us}"
      :backward_sector => "the ignored sector's lower bearing can't be above its upper"
    }
  }
}

pub fn Settings.check(self) fails BadSettings {
  if @min_interval_us >= @max_interval_us { fail :no_interval_range }

  needed_us = max((@min_clicks - 1) * @max_interval_us, @patience_us(@max_interval_us))
  if @settle_delay_us < needed_us { fail :delay_too_short(needed_us) }

  if @ignored_sector is some(sector) and sector.lower_degrees > sector.upper_degrees {
    fail :backward_sector
  }
}
