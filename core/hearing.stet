// Numbers each click. Unless it's from the ignored sector, it's compared with those just before it
// to see whether it may be an echo, or part of a creak.

import ./click { Click, Heard, Time }
import ./direction { source_spread_us }
import ./rules { echoes, is_ignored, trails }
import ./settings { Settings }

// Two clicks are alike if they're within this many standard deviations in direction and strength.
const alike_jitters = 4.0

// A creak shows in the latest gaps between like clicks: some are equal, to within a share of their
// length, and too short for a train. It needn't be all of them, so a missed click doesn't hide it.
// But every other gap isn't enough, since two whales that keep in step make that pattern.
const creak_gaps = 6
const even_gaps = 4
const even_share = 0.25

// It's a creak whatever its rhythm if, in this many of the shortest intervals, there are more like
// clicks than a few whales make. The fastest creaks look like chains of echoes, so those count too.
const dense_intervals = 4
const dense_direct_clicks = 7
const dense_clicks_in_all = 20

// Rounding can put a click that's on a sector's end this far outside it. It's a slack in the
// cosine, since that's what is rounded. As an angle it's widest dead ahead, at 0.00001 degrees.
const cosine_slack = 1e-14

pub type Hearing {
  pub readonly settings: Settings,
  pub readonly latest_us: Time = 0,
  recent: List<Heard> = [],
  count: Size = 0,
  pub readonly history: ProofOnly<List<Heard>> = proof_only([]),
}
  claim @recent.size <= @count == @history.size
  claim every at, heard in @history {
    heard.number == at and is_judged_right(heard, @history, @settings)
  }
  claim every at, heard in @history {
    heard.click.time_us <= @latest_us
      and every earlier in 0..at { @history[earlier].click.time_us <= heard.click.time_us }
  }
  // The only clicks that are forgotten are too old to have any more echoes.
  claim identical(@recent, @history[@count - @recent.size..])
  claim every at in 0..@count - @recent.size {
    @history[at].click.time_us + @settings.max_echo_delay_us < @latest_us
  }

// A click names a source exactly when it echoes an earlier click, and then it echoes that source.
// Unless it's ignored, one that trails any click is known as a possible echo.
pub spec fn is_judged_right(heard: Heard, history: [Heard], settings: Settings) -> Bool {
  heard.number <= history.size
    and heard.is_ignored == is_ignored(heard.click, settings)
    and (heard.is_ignored
      or heard.may_be_echo()
      or every at in 0..heard.number { not trails(heard.click, history[at].click, settings) })
    and if heard.echo_of is some(source) {
      source < heard.number and echoes(heard.click, history[source].click, settings)
    } else {
      every at in 0..heard.number { not echoes(heard.click, history[at].click, settings) }
    }
}

pub fn Hearing.new(settings: Settings) -> Hearing { Hearing { settings } }

pub fn Hearing.hear(edit self, click: Click) -> Heard {
  require click.time_us >= @latest_us
  claim identical(result.click, click) and identical(@history, old @history + [result])
  claim identical(@settings, old @settings) and @latest_us == click.time_us

  memory = max(@settings.max_echo_delay_us, creak_span_us(@settings))
  first_kept = @recent.find_where(earlier => click.time_us - earlier.click.time_us <= memory)
  @recent.remove_range(0, first_kept else @recent.size)

  heard = if is_in_ignored_sector(click, @settings) {
    Heard { number: @count, click, is_ignored: true }
  } else {
    Heard {
      number: @count,
      click,
      echo_of: find_source(click, @recent, @settings),
      trails_ignored: trails_ignored(click, @recent, @settings),
      is_in_creak: is_in_creak(click, @recent, @settings),
    }
  }

  @recent.push(heard)
  @count += 1
  @latest_us = click.time_us
  @history = proof_only(@history + [heard])
  heard
}

fn is_in_ignored_sector(click: Click, settings: Settings) -> Bool {
  claim result == is_ignored(click, settings)

  sector = settings.ignored_sector else return false
  cosine = (click.difference_us / settings.widest_difference_us()).clamp(-1.0, 1.0)
  sector.upper_degrees.to_radians().cos() - cosine_slack
    <= cosine
    <= sector.lower_degrees.to_radians().cos() + cosine_slack
}

// Of the clicks that this one may echo, picks the nearest in direction. One that's an echo itself
// is only picked if there's no other.
fn find_source(click: Click, recent: [Heard], settings: Settings) -> Size? {
  claim if result is some(number) {
    any earlier in recent {
      earlier.number == number and not earlier.is_ignored and trails(click, earlier.click, settings)
    }
  } else {
    every earlier in recent {
      earlier.is_ignored or not trails(click, earlier.click, settings)
    }
  }

  sources =
    recent.filter(earlier => not earlier.is_ignored and is_trailing(click, earlier.click, settings))
  source = try sources.min_by(earlier => (earlier.echo_of is not none, shift(click, earlier.click)))
  source.number
}

fn trails_ignored(click: Click, recent: [Heard], settings: Settings) -> Bool {
  claim result == any earlier in recent {
    earlier.is_ignored and trails(click, earlier.click, settings)
  }

  recent.any(earlier => earlier.is_ignored and is_trailing(click, earlier.click, settings))
}

// The claims check this against their own `trails`, so the two have to stay apart.
fn is_trailing(click: Click, earlier: Click, settings: Settings) -> Bool {
  click.time_us - earlier.time_us <= settings.max_echo_delay_us
    and shift(click, earlier) <= settings.echo_shift_limit_us()
    and click.strength_db - earlier.strength_db <= settings.max_echo_gain_db
}

fn is_in_creak(click: Click, recent: [Heard], settings: Settings) -> Bool {
  alike = recent.filter(
    earlier => not earlier.is_ignored
      and click.time_us - earlier.click.time_us < creak_span_us(settings)
      and is_alike(click, earlier.click, settings)
  )
  has_creak_density(click, alike, settings) or has_creak_rhythm(click, alike, settings)
}

fn has_creak_density(click: Click, alike: [Heard], settings: Settings) -> Bool {
  span_us = dense_intervals * settings.min_interval_us
  latest = alike.filter(earlier => click.time_us - earlier.click.time_us < span_us)
  latest.count(earlier => earlier.echo_of is none) >= dense_direct_clicks
    or latest.size >= dense_clicks_in_all
}

// A few whales on one bearing can make as many clicks as a slow creak, but not so evenly.
fn has_creak_rhythm(click: Click, alike: [Heard], settings: Settings) -> Bool {
  direct = alike.filter(earlier => earlier.echo_of is none)
  times = direct.last_items(creak_gaps).map(earlier => earlier.click.time_us) + [click.time_us]
  gaps = List.filled_by(times.size - 1, at => F64(times[at + 1] - times[at]))
  gaps.any(
    gap => gap < F64(settings.min_interval_us)
      and gaps.count(other => (other - gap).abs() <= even_share * gap) >= even_gaps
  )
}

fn creak_span_us(settings: Settings) -> Int { (creak_gaps + 1) * settings.min_interval_us }

pub fn is_alike(click: Click, earlier: Click, settings: Settings) -> Bool {
  is_slight(shift(click, earlier), click.strength_db - earlier.strength_db, settings)
}

// Whether one source's clicks can differ by this much in direction and strength.
pub fn is_slight(shift_us: F64, change_db: F64, settings: Settings) -> Bool {
  shift_us.abs() <= alike_jitters * source_spread_us(settings)
    and change_db.abs() <= alike_jitters * settings.strength_jitter_db
}

fn shift(click: Click, earlier: Click) -> F64 {
  (click.difference_us - earlier.difference_us).abs()
}
