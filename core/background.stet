// Estimates how thickly clicks fall that belong to no train. A track has to beat that to score.

import math { tau }
import ./click { Click, Clutter, Heard, Time, seconds }
import ./direction { source_spread_us }
import ./hearing { is_alike }
import ./settings { Settings }

// The rate of clicks is measured over this long, which is short enough to notice a burst of noise.
const rate_window_us = 5_000_000

// Scattered clicks are taken to be spread over this range of strengths.
const strength_range_db = 30.0

// The chance that a click's echo is detected.
const echo_chance = 0.5

// Clusters of like clicks are remembered for this long.
const cluster_window_us = 15_000_000

// A click is clustered if it follows another like it this closely, and keeps no rhythm.
const cluster_gap_us = 1_000_000

// Two gaps in a row keep a rhythm if neither is more than this many times the other.
const even_ratio = 1.35

// A click that's more jitters away than this adds next to nothing to a density.
const max_jitters = 5.0

data Recent { heard: Heard, is_clustered: Bool }

pub type Background {
  settings: Settings,
  // When the latest direct clicks came. Echoes aren't scattered, so they don't count.
  times: Deque<Time> = Deque(),
  // The clicks that nothing explains so far.
  recent: Deque<Recent> = Deque(),
  // The clicks that are no echoes, whether or not they're explained.
  direct: Deque<Click> = Deque(),
}

pub fn Background.new(settings: Settings) -> Background { Background { settings } }

// Counts a click, and says how much of the background is like it.
pub fn Background.add(edit self, heard: Heard) -> Clutter {
  now = heard.click.time_us
  if heard.echo_of is none { @times.push_back(now) }
  while @times.first() is some(time) and now - time > rate_window_us { @times.pop_front() }
  while @recent.first() is some(oldest) and now - oldest.heard.click.time_us > cluster_window_us {
    @recent.pop_front()
  }

  while @direct.first() is some(oldest) and now - oldest.time_us > cluster_window_us {
    @direct.pop_front()
  }

  echoed = if heard.echo_of is none { 0.0 } else { @echo_density() }
  density = @scattered_density() + @clustered_density(heard) + echoed
  has_like_stray = @recent.any(each => is_alike(heard.click, each.heard.click, @settings))
  last_like_us = @last_like_us(heard.click)
  if heard.echo_of is none {
    @direct.push_back(heard.click)
    @recent.push_back(@judged(heard))
  }

  Clutter { log_density: density.ln(), has_like_stray, last_like_us }
}

fn Background.last_like_us(self, click: Click) -> Time? {
  for at in reverse 0..@direct.size {
    if is_alike(click, @direct[at], @settings) { return @direct[at].time_us }
  }

  none
}

// Forgets clicks that seem to be a whale's, so that they don't hide a second whale behind it.
pub fn Background.forget(edit self, numbers: Set<Size>) {
  @recent.retain(each => not numbers.has(each.heard.number))
}

fn Background.scattered_density(self) -> F64 {
  per_second = F64(@times.size) / seconds(rate_window_us)
  per_second / (2.0 * @settings.widest_difference_us() * strength_range_db)
}

fn Background.echo_density(self) -> F64 {
  echo_chance
    / (seconds(@settings.max_echo_delay_us) * @settings.echo_shift_limit_us() * strength_range_db)
}

// Noise from one source, such as a loose shackle, keeps to a direction just as a whale does. So
// where clicks have been falling thickly, a track has to earn its score by rhythm.
fn Background.clustered_density(self, heard: Heard) -> F64 {
  spread_us = source_spread_us(@settings)
  var weight = 0.0, age_us = cluster_window_us / 2
  for each in @recent {
    if not each.is_clustered { continue }
    in_direction = (heard.click.difference_us - each.heard.click.difference_us) / spread_us
    in_strength =
      (heard.click.strength_db - each.heard.click.strength_db) / @settings.strength_jitter_db
    distance_squared = in_direction * in_direction + in_strength * in_strength
    if distance_squared > max_jitters * max_jitters { continue }
    weight += (-0.5 * distance_squared).exp()
    age_us = max(age_us, heard.click.time_us - each.heard.click.time_us)
  }

  // The rate is taken over the cluster's own age, so that a noise that has just begun isn't
  // underrated.
  area = tau * spread_us * @settings.strength_jitter_db
  weight / (area * seconds(age_us))
}

// A click that keeps a rhythm with those like it is no sign of noise. If it counted, a whale that
// hadn't been found yet would be hidden by its own clicks, and an unsteady one would stay hidden.
fn Background.judged(self, heard: Heard) -> Recent {
  gaps = @latest_like_gaps(heard.click)
  is_random = not is_rhythm(gaps, @settings)
  Recent {
    heard,
    is_clustered: is_random and gaps.first() is some(gap_us) and gap_us < cluster_gap_us,
  }
}

// Returns up to two gaps, going back from this click through the unexplained ones like it.
fn Background.latest_like_gaps(self, click: Click) -> List<Int> {
  var gaps = List<Int>(), later_us = click.time_us
  for at in reverse 0..@recent.size {
    earlier = @recent[at].heard.click
    if not is_alike(click, earlier, @settings) { continue }
    gaps.push(later_us - earlier.time_us)
    later_us = earlier.time_us
    if gaps.size == 2 { break }
  }

  gaps
}

// Gaps near the minimum are left out, since thick noise or the start of a creak often makes them. A
// whale that's so fast has clicks enough to be found by its rhythm alone.
fn is_rhythm(gaps: [Int], settings: Settings) -> Bool {
  [a, b] = gaps else return false
  min(a, b) >= settings.min_interval_us + settings.min_interval_us / 2
    and max(a, b) <= settings.max_interval_us
    and F64(max(a, b)) <= even_ratio * F64(min(a, b))
}
