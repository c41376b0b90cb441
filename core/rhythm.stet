// Judges whether a click keeps a rough rhythm with those like it. That's a far looser test than a
// track's, and only says whether the click is a sign of noise.

import ./click { Time }
import ./orphans { Echo, echo_delay_spread_us }
import ./settings { Settings }

// A rhythm is judged by at most this many of the latest gaps.
pub const gaps_judged = 3

// Two gaps in a row keep a rhythm if neither is more than this many times the other.
const even_ratio = 1.35

// A longer gap keeps it too, if it's within this share of a whole number of beats.
const beat_share = 0.1

// Returns the latest gaps, going back from a click at `now` through the times of those like it.
pub fn latest_gaps(now: Time, take times: List<Time>, like_echoes: [Echo]) -> List<Int> {
  times.push(now)

  // If the limit on an echo's delay is long, many of a whale's clicks trail a neighbor's by chance,
  // and its rhythm only shows with those. Real echoes keep to one delay.
  if differ_in_delay(like_echoes) { times += like_echoes.map(echo => echo.click.time_us) }
  times.sort_by(time_us => -time_us)
  List.filled_by(min(times.size - 1, gaps_judged), at => times[at] - times[at + 1])
}

pub fn keep_a_rhythm(gaps: [Int], settings: Settings) -> Bool {
  is_even(gaps, settings) or is_even_with_misses(gaps, settings)
}

fn differ_in_delay(echoes: [Echo]) -> Bool {
  first = echoes.first() else return false
  echoes.any(echo => (echo.delay_us - first.delay_us).abs() > 2 * echo_delay_spread_us)
}

fn is_even(gaps: [Int], settings: Settings) -> Bool {
  [a, b, ..] = gaps else return false
  is_usual_interval(a, settings)
    and is_usual_interval(b, settings)
    and F64(max(a, b)) <= even_ratio * F64(min(a, b))
}

// Chance makes multiples of a gap more easily than equal ones, so this takes three gaps.
fn is_even_with_misses(gaps: [Int], settings: Settings) -> Bool {
  [a, b, c] = gaps else return false
  interval_us = min(a, min(b, c))
  is_usual_interval(interval_us, settings) and gaps.all(gap_us => {
    beats = F64(gap_us) / F64(interval_us)
    beats.round() <= F64(settings.max_missed + 1)
      and (beats - beats.round()).abs() <= beat_share * beats
  })
}

// Gaps near the minimum are left out, since thick noise or the start of a creak often makes them. A
// whale that's so fast has clicks enough to be found by its rhythm alone.
fn is_usual_interval(gap_us: Int, settings: Settings) -> Bool {
  settings.min_interval_us + settings.min_interval_us / 2 <= gap_us <= settings.max_interval_us
}
