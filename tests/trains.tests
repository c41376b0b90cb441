// How a train begins, survives missed clicks and falls silent.

import /clicktrains { Separator }
import /core/click { Click }
import /core/report { Report }
import /core/samples { usual }
import /core/settings { Settings }
import ./helpers { click_at, report_on, second, silent_after, sizes_of }
import ./scenes { lone, seed_count, timely_silences }
import ./sea { Clicker, listen, sounds }

// Returns the report on a click at each second from 0 to 11, but for one.
fn report_without(missed_second: Int) -> Report {
  seconds = List.filled_by(12, n => n).filter(at => at != missed_second)
  report_on(seconds.map(at => Click {
    time_us: at * second,
    strength_db: 130.0,
    difference_us: 1000.0,
  }))
}

fn starts_and_sizes(report: Report) -> List<(Int, Size)> {
  (report.silent + report.clicking).map(train => (train.first_click_us, train.click_count))
}

test "a train can miss its third click, but not its second" {
  expect starts_and_sizes(report_without(2)) == [(0, 11)]

  late_start = report_without(1)
  expect starts_and_sizes(late_start) == [(2 * second, 10)]
  expect late_start.labels[0].verdict == :unassigned
}

// Returns the size of each train, for a whale that clicks every second but misses some in a row.
fn sizes_after_missing(missed: Size, settings: Settings = usual) -> List<Size> {
  clicks = List.filled_by(20, n => click_at((if n < 10 { n } else { n + missed }) * second))
  sizes_of(silent_after(clicks, settings))
}

test sizes_after_missing {
  1 => [20]
  3 => [20]
  4 => [10, 10]
}

test "with max_missed at 5, a train survives five missed clicks and not six" {
  settings = Settings { ..usual, max_missed: 5, settle_delay_us: 30_000_000 }
  expect sizes_after_missing(5, settings) == [20]
  expect sizes_after_missing(6, settings) == [10, 10]
}

// Returns the second at which each train falls silent, for clicks at 0 to 9 seconds and some more.
fn silences_after(later_seconds: [Int]) -> List<Int> {
  seconds = List.filled_by(10, n => n) + later_seconds
  silent_after(seconds.map(at => click_at(at * second))).map(train => train.last_click_us / second)
}

test silences_after {
  [13]             => [13]
  [13, 17, 21, 25] => [25]
  [14]             => [9]
  [13, 18]         => [13]
}

test "a steady whale survives max_missed clicks, however few follow, and never one more" {
  max_missed = each(0, 1, 3, 5)
  interval_us = each(250_000, 400_000, 1_000_000, 2_500_000)
  spacing_m = each(0.5, 3.0, 30.0)
  missed = each(0..=max_missed + 1)
  gap_count = each(1, 4)

  settings = Settings { spacing_m, max_missed, settle_delay_us: 20_000_000 }
  beats = List.filled_by(10, n => n) + List.filled_by(gap_count, n => 9 + (n + 1) * (missed + 1))
  silent = silent_after(beats.map(beat => click_at(beat * interval_us)), settings)
  expect sizes_of(silent) == [if missed <= max_missed { 10 + gap_count } else { 10 }]
}

test "a whale's last click is in its train, even after three missed ones" {
  fading = Clicker { ..lone, miss_chance: 0.0, skipped: [10, 11, 12, 14, 15, 16, 17], until: 16.0 }
  others = List.filled_by(4, n => Clicker {
    bearing: 80.0 + 15.0 * F64(n),
    interval: 0.6 + 0.2 * F64(n),
    until: 25.0,
  })

  expect timely_silences(40, [fading], []) >= 38
  expect timely_silences(20, [fading] + others) >= 15
}

test "a train is reported silent as soon as its last click has waited for the delay" {
  // The slowest train's longest gap takes up all of the shortest delay.
  settle_delay_us = each(11_250_000, 15_000_000)
  interval_us = each(250_000, 2_500_000)
  var separator = Separator.new(Settings { ..usual, settle_delay_us })
  _ = separator.push(List.filled_by(10, n => click_at(n * interval_us)))

  due_us = 9 * interval_us + settle_delay_us
  before = separator.advance(due_us)
  expect before.silent.is_empty() and sizes_of(before.clicking) == [9]
  after = separator.advance(due_us + 1)
  expect after.clicking.is_empty() and sizes_of(after.silent) == [10]
}

test "each train falls silent when its whale does" {
  whales = [
    Clicker { ..lone, until: 20.0 },
    Clicker { bearing: 120.0, interval: 0.8, from: 10.0, until: 35.0 },
    Clicker { bearing: 90.0, interval: 1.3 },
  ]
  outcome = listen(sounds(each(0..seed_count), whales))
  expect outcome.trains.size == 3
  for whale in 0..3 {
    last = outcome.sounds.last_where(sound => sound.cause == :whale(whale))
    expect outcome.trains[whale].last_click_us == last?.click.time_us
  }
}

test "a train seldom lives on a like whale's clicks after its own has stopped" {
  faint = Clicker { ..lone, interval: 0.9, strength: 124.0, until: 25.0 }
  other = Clicker { ..lone, from: 3.0, echo_chance: 1.0 }
  overruns = List
    .filled_by(200, seed => listen(sounds(seed, [faint, other])))
    .count(outcome => outcome.trains.all(train => train.last_click_us > 35_000_000))
  expect overruns <= 5
}
