// Estimates how thickly clicks fall that belong to no train. A track has to beat that to score.

import ./click { Heard, Time }
import ./settings { Settings }

// The rate of clicks is measured over this long, which is short enough to notice a burst of noise.
const rate_window_us = 5_000_000

// Background clicks are taken to be spread over this range of strengths.
const strength_range_db = 30.0

// The chance that a click's echo is detected.
const echo_chance = 0.5

pub type Background { settings: Settings, recent: Deque<Time> = Deque() }

pub fn Background.new(settings: Settings) -> Background { Background { settings } }

// Counts a click, and returns the log of the density of background like it, in `Track.fit`'s units.
pub fn Background.add(edit self, heard: Heard) -> F64 {
  now = heard.click.time_us
  @recent.push_back(now)
  while @recent.first() is some(time) and now - time > rate_window_us { @recent.pop_front() }

  per_second = F64(@recent.size) / (F64(rate_window_us) / 1e6)
  scattered = per_second / (2.0 * @settings.widest_difference_us() * strength_range_db)
  echoed = if heard.echo_of is none { 0.0 } else { echo_density(@settings) }
  (scattered + echoed).ln()
}

fn echo_density(settings: Settings) -> F64 {
  seconds = F64(settings.max_echo_delay_us) / 1e6
  echo_chance / (seconds * settings.max_echo_shift_us * strength_range_db)
}
