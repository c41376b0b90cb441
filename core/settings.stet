// What the crew tells the library about its hydrophones and its whales.

// A length of time in microseconds, of at most an hour.
pub type Span = Int where 1 <= it <= 3_600_000_000

// The defaults suit the regular clicks of diving sperm whales, heard from a small boat.
pub data Settings {
  // How long a click waits for its verdict, so that later clicks can bear on it.
  settle_delay_us: Span = 15_000_000,
}
