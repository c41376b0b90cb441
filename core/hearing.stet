// Numbers each click, and compares it with those just before it to see whether it may be an echo,
// or part of a burst.

import ./click { Click, Heard }
import ./settings { Settings }

// Two clicks are alike if they're within this many jitters in direction and in strength.
const alike_jitters = 4.0

// A burst's rate is judged over this many clicks, so that a missed one doesn't hide it.
const burst_clicks = 4

pub type Hearing { settings: Settings, recent: List<Heard> = [], count: Size = 0 }

pub fn Hearing.new(settings: Settings) -> Hearing { Hearing { settings } }

// Clicks have to be given in order of time.
pub fn Hearing.hear(edit self, click: Click) -> Heard {
  memory = max(@settings.max_echo_delay_us, burst_span_us(@settings))
  @recent.retain(earlier => click.time_us - earlier.click.time_us <= memory)

  heard = Heard {
    number: @count,
    click,
    echo_of: find_source(click, @recent, @settings),
    is_crowded: is_crowded(click, @recent, @settings),
  }

  @recent.push(heard)
  @count += 1
  heard
}

// Of the clicks that this one may echo, picks the nearest in direction. One that's an echo itself
// is only picked if there's no other.
fn find_source(click: Click, recent: [Heard], settings: Settings) -> Size? {
  sources = recent.filter(earlier => may_echo(click, earlier.click, settings))
  source = try sources.min_by(earlier => (earlier.echo_of is not none, shift(click, earlier.click)))
  source.number
}

fn may_echo(click: Click, earlier: Click, settings: Settings) -> Bool {
  click.time_us - earlier.time_us <= settings.max_echo_delay_us
    and shift(click, earlier) <= settings.max_echo_shift_us
    and click.strength_db - earlier.strength_db <= settings.max_echo_gain_db
}

// The fastest bursts look like chains of echoes, so those count too, once there are more of them
// than two bounces of each click would explain.
fn is_crowded(click: Click, recent: [Heard], settings: Settings) -> Bool {
  alike = recent.filter(
    earlier => click.time_us - earlier.click.time_us < burst_span_us(settings)
      and is_alike(click, earlier.click, settings)
  )
  alike.count(earlier => earlier.echo_of is none) >= burst_clicks or alike.size >= 3 * burst_clicks
}

fn burst_span_us(settings: Settings) -> Int { burst_clicks * settings.min_interval_us }

pub fn is_alike(click: Click, earlier: Click, settings: Settings) -> Bool {
  shift(click, earlier) <= alike_jitters * settings.difference_jitter_us
    and (click.strength_db - earlier.strength_db).abs()
      <= alike_jitters * settings.strength_jitter_db
}

fn shift(click: Click, earlier: Click) -> F64 {
  (click.difference_us - earlier.difference_us).abs()
}
