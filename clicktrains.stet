// Untangles overlapping whale clicks into separate trains.

import ./core/background { Background }
import ./core/click { Click, Heard, Time }
import ./core/hearing { Hearing }
import ./core/ledger { Ledger }
import ./core/report { Report }
import ./core/search { Search }
import ./core/settings { BadSettings, Settings }

// A time was earlier than one that the separator had already been given.
pub data OutOfOrder { time_us: Time, latest_us: Time }

OutOfOrder is Shown {
  fn text(self) -> Text {
    "time went back from {@latest_us} to {@time_us} microseconds"
  }
}

// Separates the clicks of one spell of listening.
pub type Separator {
  settings: Settings,
  now: Time = 0,
  hearing: Hearing,
  background: Background,
  search: Search,
  waiting: Deque<Heard> = Deque(),
  ledger: Ledger,
}

export fn Separator.new(settings: Settings) -> Separator fails BadSettings {
  settings.check()
  Separator {
    settings,
    hearing: Hearing.new(settings),
    background: Background.new(settings),
    search: Search.new(settings),
    ledger: Ledger.new(settings),
  }
}

// Takes the next clicks, in order of time, and settles those that have now waited long enough. If
// any is out of order, it takes none of them.
export fn Separator.push(edit self, clicks: [Click]) -> Report fails OutOfOrder {
  check_order(clicks, @now)

  for click in clicks {
    @move_clock(click.time_us)
    heard = @hearing.hear(click)
    @search.add(heard, @background.add(heard))
    @background.forget(@search.explained())
    @waiting.push_back(heard)
  }

  @ledger.report()
}

// Says that every click before `now_us` has been pushed. Call it while the sea is quiet, so that
// the last clicks are settled and their trains are seen to fall silent.
export fn Separator.advance(edit self, now_us: Time) -> Report fails OutOfOrder {
  if now_us < @now { fail OutOfOrder { time_us: now_us, latest_us: @now } }

  @move_clock(now_us)
  @ledger.report()
}

// Ends the listening, and settles every click that's still waiting. A train that might have gone on
// is reported as clicking, and not as silent.
export fn Separator.finish(take self) -> Report {
  while not @waiting.is_empty() { @settle_oldest() }
  @ledger.report()
}

fn check_order(clicks: [Click], now: Time) {
  for index, click in clicks {
    latest_us = if index == 0 { now } else { clicks[index - 1].time_us }
    if click.time_us < latest_us { fail OutOfOrder { time_us: click.time_us, latest_us } }
  }
}

fn Separator.move_clock(edit self, now: Time) {
  @now = now
  while @waiting.first() is some(oldest)
      and now - oldest.click.time_us > @settings.settle_delay_us {
    @settle_oldest()
  }
}

fn Separator.settle_oldest(edit self) {
  heard = @waiting.pop_front() else panic("a click is waiting")

  // It's judged as of the moment when its wait ran out, so that the verdict doesn't depend on how
  // the host batches its calls.
  judged_at = min(heard.click.time_us + @settings.settle_delay_us + 1, @now)
  @ledger.record(heard, @search.settle(heard.number, judged_at))
}
