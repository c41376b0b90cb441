// Numbers each click, and compares it with those just before it to see whether it may be an echo.

import ./click { Click, Heard }
import ./settings { Settings }

pub type Hearing { settings: Settings, recent: List<Heard> = [], count: Size = 0 }

pub fn Hearing.new(settings: Settings) -> Hearing { Hearing { settings } }

// Clicks have to be given in order of time.
pub fn Hearing.hear(edit self, click: Click) -> Heard {
  memory = @settings.max_echo_delay_us
  @recent.retain(earlier => click.time_us - earlier.click.time_us <= memory)

  heard = Heard { number: @count, click, echo_of: find_source(click, @recent, @settings) }
  @recent.push(heard)
  @count += 1
  heard
}

// Of the clicks that this one may echo, picks the nearest in direction. One that's an echo itself
// is only picked if there's no other.
fn find_source(click: Click, recent: [Heard], settings: Settings) -> Size? {
  sources = recent.filter(earlier => may_echo(click, earlier.click, settings))
  source = try sources.min_by(earlier => (earlier.echo_of is not none, shift(click, earlier.click)))
  source.number
}

fn may_echo(click: Click, earlier: Click, settings: Settings) -> Bool {
  click.time_us - earlier.time_us <= settings.max_echo_delay_us
    and shift(click, earlier) <= settings.max_echo_shift_us
    and click.strength_db - earlier.strength_db <= settings.max_echo_gain_db
}

fn shift(click: Click, earlier: Click) -> F64 {
  (click.difference_us - earlier.difference_us).abs()
}
