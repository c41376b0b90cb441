// Estimates how thickly clicks fall that belong to no train. A track has to beat that to score.

import math { tau }
import ./click { Click, Clutter, Heard, Time, seconds }
import ./direction { source_spread_us }
import ./hearing { is_alike }
import ./orphans { Echo }
import ./rhythm { gaps_judged, keep_a_rhythm, latest_gaps }
import ./settings { Settings }
import ./window { Timed, Window }

// The rate of clicks is measured over this long, which is short enough to notice a sudden noise.
const rate_window_us = 5_000_000

// Scattered clicks are taken to be spread over this range of strengths.
const strength_range_db = 30.0

// The chance that a click's echo is detected.
const echo_chance = 0.5

// A click that nothing explains is remembered for this long, in case more like it follow.
const unexplained_window_us = 15_000_000

// A direct click is remembered for this long, as a rival to any track whose gap it fell in.
const rival_window_us = 15_000_000

// A click is clustered if it follows another like it this closely, and keeps no rhythm.
const cluster_gap_us = 1_000_000

// A band of noise is spread thinly, so it's measured over this long, and this many times as widely
// in direction as one source.
const band_window_us = 30_000_000
const band_spreads = 5.0

// A band's density is taken to be this much more than is measured, since the measure flattens its
// peak and leaves out the clicks that keep a rhythm by chance.
const band_margin = 1.3

// A click that's more jitters away than this adds next to nothing to a density.
const max_jitters = 5.0

data Unexplained { heard: Heard, is_clustered: Bool }

Unexplained is Timed {
  fn time_us(self) -> Time { @heard.click.time_us }
}

data Stray { number: Size, click: Click }

Stray is Timed {
  fn time_us(self) -> Time { @click.time_us }
}

// Only direct clicks count, which are those that echo no other. An echo has a density of its own.
pub type Background {
  settings: Settings,
  // All of the latest, for their rate.
  latest: Window<Heard> = Window.new(rate_window_us),
  // All of them for longer, even those that are a whale's.
  rivals: Window<Heard> = Window.new(rival_window_us),
  // Those that no track explains so far.
  unexplained: Window<Unexplained> = Window.new(unexplained_window_us),
  // The unexplained ones that keep no rhythm and are in no creak.
  strays: Window<Stray> = Window.new(band_window_us),
}

pub fn Background.new(settings: Settings) -> Background { Background { settings } }

// Counts a click, and says how much of the background is like it.
pub fn Background.add(edit self, heard: Heard, like_echoes: [Echo]) -> Clutter {
  click = heard.click
  is_direct = heard.echo_of is none
  @slide_to(click.time_us)

  // A click counts toward the rate that it's judged by, but isn't its own neighbor.
  if is_direct { @latest.items.push_back(heard) }
  density = @noise_density(click) + if is_direct { 0.0 } else { @echo_density() }
  clutter = Clutter {
    log_density: density.ln(),
    has_like_unexplained: @has_like_unexplained(click),
    last_like_us: @last_like_us(click),
  }

  if is_direct { @remember(heard, like_echoes) }
  clutter
}

// Forgets clicks that seem to be a whale's, so that they don't hide a second whale behind it.
pub fn Background.forget(edit self, numbers: Set<Size>) {
  @unexplained.items.retain(each => not numbers.has(each.heard.number))
  @strays.items.retain(each => not numbers.has(each.number))
}

fn Background.slide_to(edit self, now: Time) {
  @latest.slide_to(now)
  @rivals.slide_to(now)
  @unexplained.slide_to(now)
  @strays.slide_to(now)
}

// A click that keeps a rhythm with those like it is no sign of noise. If it counted, a whale that
// hadn't been found yet would be hidden by its own clicks, and an unsteady one would stay hidden.
fn Background.remember(edit self, heard: Heard, like_echoes: [Echo]) {
  @rivals.items.push_back(heard)

  gaps = latest_gaps(heard.click.time_us, @latest_like_times(heard.click), like_echoes)
  is_random = not keep_a_rhythm(gaps, @settings)
  is_clustered = is_random and gaps.first() is some(gap_us) and gap_us < cluster_gap_us
  @unexplained.items.push_back(Unexplained { heard, is_clustered })

  // A creak would otherwise hide its own whale and those beside it, long after it had ended.
  if is_random and not heard.is_in_creak {
    @strays.items.push_back(Stray { number: heard.number, click: heard.click })
  }
}

// Returns when the latest few unexplained clicks like this one came.
fn Background.latest_like_times(self, click: Click) -> List<Time> {
  var times = List<Time>()
  for at in reverse 0..@unexplained.items.size {
    earlier = @unexplained.items[at].heard.click
    if is_alike(click, earlier, @settings) { times.push(earlier.time_us) }
    if times.size == gaps_judged { break }
  }

  times
}

fn Background.has_like_unexplained(self, click: Click) -> Bool {
  @unexplained.items.any(each => is_alike(click, each.heard.click, @settings))
}

fn Background.last_like_us(self, click: Click) -> Time? {
  for at in reverse 0..@rivals.items.size {
    earlier = @rivals.items[at].click
    if is_alike(click, earlier, @settings) { return earlier.time_us }
  }

  none
}

// A cluster is one source on top of the noise from all around, so those two add up. A band is no
// third source, but another measure of the same strays, so adding it would count them twice.
fn Background.noise_density(self, click: Click) -> F64 {
  max(@scattered_density() + @clustered_density(click), @band_density(click))
}

fn Background.scattered_density(self) -> F64 {
  per_second = F64(@latest.items.size) / seconds(rate_window_us)
  per_second / (2.0 * @settings.widest_difference_us() * strength_range_db)
}

fn Background.echo_density(self) -> F64 {
  echo_chance
    / (seconds(@settings.max_echo_delay_us) * @settings.echo_shift_limit_us() * strength_range_db)
}

// Noise from one source, such as a loose shackle, keeps to a direction just as a whale does. So
// where clicks have been falling thickly, a track has to earn its score by rhythm.
fn Background.clustered_density(self, click: Click) -> F64 {
  var neighbors = Neighbors.new(click, source_spread_us(@settings), @settings)
  for each in @unexplained.items {
    if each.is_clustered { neighbors.add(each.heard.click) }
  }

  neighbors.weight / neighbors.extent()
}

// Noise may fill just some bearings, as from shrimp on a reef, or keep to one strength. It's then
// far thicker there than if it were scattered, though it seldom makes a cluster.
fn Background.band_density(self, click: Click) -> F64 {
  var neighbors = Neighbors.new(click, band_spreads * source_spread_us(@settings), @settings)
  for each in @strays.items { neighbors.add(each.click) }

  // One click makes no band, and a whale's first has no rhythm to keep yet.
  band_margin * max(neighbors.weight - 1.0, 0.0) / neighbors.extent()
}

// A count of the earlier clicks around one, each weighted by how near it is.
type Neighbors {
  center: Click,
  spread_us: F64,
  spread_db: F64,
  weight: F64 = 0.0,
  age_us: Int = unexplained_window_us / 2,
}

fn Neighbors.new(center: Click, spread_us: F64, settings: Settings) -> Neighbors {
  Neighbors { center, spread_us, spread_db: settings.strength_jitter_db }
}

fn Neighbors.add(edit self, earlier: Click) {
  in_direction = (@center.difference_us - earlier.difference_us) / @spread_us
  in_strength = (@center.strength_db - earlier.strength_db) / @spread_db
  distance_squared = in_direction * in_direction + in_strength * in_strength
  if distance_squared > max_jitters * max_jitters { return }
  @weight += (-0.5 * distance_squared).exp()
  @age_us = max(@age_us, @center.time_us - earlier.time_us)
}

// The directions, strengths and time that the weight is spread over. The time is the neighbors' own
// age, so that a noise that has just begun isn't underrated.
fn Neighbors.extent(self) -> F64 { tau * @spread_us * @spread_db * seconds(@age_us) }
