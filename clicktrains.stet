// Untangles overlapping whale clicks into separate trains.

import ./core/click { Click, Heard, Time }
import ./core/hearing { Hearing }
import ./core/settings { Settings }

// An echo holds the number of the click that it trails.
pub type Verdict = echo(Size) | unassigned

// The final word on one click.
pub data Label {
  // Clicks are numbered from 0, in the order that they were pushed.
  number: Size,
  click: Click,
  verdict: Verdict,
}

// What a call has settled.
pub data Report {
  // The clicks that got their verdicts in this call, in order.
  labels: List<Label> = [],
}

// A time was earlier than one that the separator had already been given.
pub data OutOfOrder { time_us: Time, latest_us: Time }

OutOfOrder is Shown {
  fn text(self) -> Text {
    "time went back from {@latest_us} to {@time_us} microseconds"
  }
}

// Separates the clicks of one spell of listening.
pub type Separator {
  settings: Settings,
  now: Time = 0,
  hearing: Hearing,
  waiting: Deque<Heard> = Deque(),
}

export fn Separator.new(settings: Settings) -> Separator {
  Separator { settings, hearing: Hearing.new(settings) }
}

// Takes the next clicks, in order of time, and settles those that have now waited long enough. If
// any is out of order, it takes none of them.
export fn Separator.push(edit self, clicks: [Click]) -> Report fails OutOfOrder {
  check_order(clicks, @now)

  var report = Report {}
  for click in clicks {
    @move_clock(click.time_us, edit report)
    @waiting.push_back(@hearing.hear(click))
  }

  report
}

// Says that every click before `now_us` has been pushed. Call it while the sea is quiet, so that
// the last clicks are settled.
export fn Separator.advance(edit self, now_us: Time) -> Report fails OutOfOrder {
  if now_us < @now { fail OutOfOrder { time_us: now_us, latest_us: @now } }

  var report = Report {}
  @move_clock(now_us, edit report)
  report
}

// Ends the listening, and settles every click that's still waiting.
export fn Separator.finish(take self) -> Report {
  var report = Report {}
  while not @waiting.is_empty() { @settle_oldest(edit report) }
  report
}

fn check_order(clicks: [Click], now: Time) {
  for index, click in clicks {
    latest_us = if index == 0 { now } else { clicks[index - 1].time_us }
    if click.time_us < latest_us { fail OutOfOrder { time_us: click.time_us, latest_us } }
  }
}

fn Separator.move_clock(edit self, now: Time, edit report: Report) {
  @now = now
  while @waiting.first() is some(oldest)
      and now - oldest.click.time_us > @settings.settle_delay_us {
    @settle_oldest(edit report)
  }
}

fn Separator.settle_oldest(edit self, edit report: Report) {
  heard = @waiting.pop_front() else panic("a click is waiting")
  verdict: Verdict = if heard.echo_of is some(source) { :echo(source) } else { :unassigned }
  report.labels.push(Label { number: heard.number, click: heard.click, verdict })
}
