// What the host's detector says about a click.

pub const latest_time = 1_000_000_000_000_000_000

// A moment on the host's clock, in microseconds from any start, such as 1970 or the first sample.
pub type Time = Int where 0 <= it <= latest_time

// One time less another.
pub type Elapsed = Int where -latest_time <= it <= latest_time

pub fn seconds(microseconds: Int) -> F64 { F64(microseconds) / 1e6 }

// A level in decibels. Only differences matter, so any fixed reference will do.
pub type Decibels = F64 where -1000.0 <= it <= 1000.0

// The microseconds between a sound's arrivals at the two hydrophones.
pub type Difference = F64 where -1_000_000.0 <= it <= 1_000_000.0

// One detected click.
pub data Click {
  time_us: Time,
  strength_db: Decibels,
  // Its arrival at the rear hydrophone, less its arrival at the front one.
  difference_us: Difference,
}

// A click, with what the clicks just before it say about it.
pub data Heard {
  number: Size,
  click: Click,
  // Whether it came from the ignored sector. If so, it isn't compared with any earlier click.
  is_ignored: Bool = false,
  // The number of an earlier click that this one may be an echo of.
  echo_of: Size? = none,
  // Whether it may be an echo of an ignored click, which `echo_of` never names.
  trails_ignored: Bool = false,
  // Whether clicks like it are coming too fast for a train, as they do in a whale's creak.
  is_in_creak: Bool = false,
}

// Whether it trails any earlier click, ignored or not.
pub fn Heard.may_be_echo(self) -> Bool { @echo_of is not none or @trails_ignored }

// How much of the background is like a click.
pub data Clutter {
  // The log of the density of other clicks like it, per second, per decibel and per microsecond of
  // arrival difference.
  log_density: F64,
  // Whether it's like a recent click that nothing explains.
  has_like_unexplained: Bool,
  // When the latest direct click like it came, even if that's a whale's.
  last_like_us: Time? = none,
}
