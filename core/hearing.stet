// Numbers each click, and compares it with those just before it to see whether it may be an echo,
// or part of a burst.

import ./click { Click, Heard, Time }
import ./rules { trails }
import ./settings { Settings }

// Two clicks are alike if they're within this many jitters in direction and in strength.
const alike_jitters = 4.0

// A burst's rate is judged over this many clicks, so that a missed one doesn't hide it.
const burst_clicks = 4

pub type Hearing {
  pub readonly settings: Settings,
  pub readonly latest_us: Time = 0,
  recent: List<Heard> = [],
  count: Size = 0,
  pub readonly history: ProofOnly<List<Heard>> = proof_only([]),
}
  claim @recent.size <= @count == @history.size
  claim every at, heard in @history {
    heard.number == at and is_judged_right(heard, @history, @settings)
  }
  claim every at, heard in @history {
    heard.click.time_us <= @latest_us
      and every earlier in 0..at { @history[earlier].click.time_us <= heard.click.time_us }
  }
  // The only clicks that are forgotten are too old to have any more echoes.
  claim identical(@recent, @history[@count - @recent.size..])
  claim every at in 0..@count - @recent.size {
    @history[at].click.time_us + @settings.max_echo_delay_us < @latest_us
  }

// A click names a source exactly when it trails an earlier click, and then it trails that source.
pub spec fn is_judged_right(heard: Heard, history: [Heard], settings: Settings) -> Bool {
  heard.number <= history.size
    and if heard.echo_of is some(source) {
      source < heard.number and trails(heard.click, history[source].click, settings)
    } else {
      every at in 0..heard.number { not trails(heard.click, history[at].click, settings) }
    }
}

pub fn Hearing.new(settings: Settings) -> Hearing { Hearing { settings } }

pub fn Hearing.hear(edit self, click: Click) -> Heard {
  require click.time_us >= @latest_us
  claim identical(result.click, click) and identical(@history, old @history + [result])
  claim identical(@settings, old @settings) and @latest_us == click.time_us

  memory = max(@settings.max_echo_delay_us, burst_span_us(@settings))
  first_kept = @recent.find_where(earlier => click.time_us - earlier.click.time_us <= memory)
  @recent.remove_range(0, first_kept else @recent.size)

  heard = Heard {
    number: @count,
    click,
    echo_of: find_source(click, @recent, @settings),
    is_crowded: is_crowded(click, @recent, @settings),
  }

  @recent.push(heard)
  @count += 1
  @latest_us = click.time_us
  @history = proof_only(@history + [heard])
  heard
}

// Of the clicks that this one may echo, picks the nearest in direction. One that's an echo itself
// is only picked if there's no other.
fn find_source(click: Click, recent: [Heard], settings: Settings) -> Size? {
  claim if result is some(number) {
    any earlier in recent {
      earlier.number == number and trails(click, earlier.click, settings)
    }
  } else {
    every earlier in recent { not trails(click, earlier.click, settings) }
  }

  sources = recent.filter(earlier => may_echo(click, earlier.click, settings))
  source = try sources.min_by(earlier => (earlier.echo_of is not none, shift(click, earlier.click)))
  source.number
}

fn may_echo(click: Click, earlier: Click, settings: Settings) -> Bool {
  click.time_us - earlier.time_us <= settings.max_echo_delay_us
    and shift(click, earlier) <= settings.max_echo_shift_us
    and click.strength_db - earlier.strength_db <= settings.max_echo_gain_db
}

// The fastest bursts look like chains of echoes, so those count too, once there are more of them
// than two bounces of each click would explain.
fn is_crowded(click: Click, recent: [Heard], settings: Settings) -> Bool {
  alike = recent.filter(
    earlier => click.time_us - earlier.click.time_us < burst_span_us(settings)
      and is_alike(click, earlier.click, settings)
  )
  alike.count(earlier => earlier.echo_of is none) >= burst_clicks or alike.size >= 3 * burst_clicks
}

fn burst_span_us(settings: Settings) -> Int { burst_clicks * settings.min_interval_us }

pub fn is_alike(click: Click, earlier: Click, settings: Settings) -> Bool {
  shift(click, earlier) <= alike_jitters * settings.difference_jitter_us
    and (click.strength_db - earlier.strength_db).abs()
      <= alike_jitters * settings.strength_jitter_db
}

fn shift(click: Click, earlier: Click) -> F64 {
  (click.difference_us - earlier.difference_us).abs()
}
