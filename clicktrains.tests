import ./core/samples { usual }
import ./tests/helpers { click_at, report_on, run, second, silent_after, sizes_of }

test "a click is settled once it has waited for the delay" {
  var separator = Separator.new(usual)
  expect separator.push([click_at(0), click_at(7_000_000)]).labels.is_empty()
  expect separator.advance(15_000_000).labels.is_empty()
  expect separator.advance(15_000_001).labels
    == [Label { number: 0, click: click_at(0), verdict: :unassigned }]
  expect separator.finish().labels.map(label => label.number) == [1]
}

test "a batch with a click out of order is refused whole" {
  var separator = Separator.new(usual)
  _ = separator.push([click_at(5)])
  expect separator.push([click_at(4)]) fails OutOfOrder { time_us: 4, latest_us: 5 }
  expect separator.push([click_at(9), click_at(8)]) fails OutOfOrder { time_us: 8, latest_us: 9 }
  expect separator.advance(4) fails OutOfOrder { time_us: 4, latest_us: 5 }

  _ = separator.push([click_at(5)])
  expect separator.finish().labels.map(label => label.click.time_us) == [5, 5]
}

test "an echo is traced to its click, even one from an earlier batch" {
  var separator = Separator.new(usual)
  _ = separator.push([click_at(0)])
  _ = separator.push([Click { ..click_at(20_000), strength_db: 112.0 }])
  expect separator.finish().labels.map(label => label.verdict) == [:unassigned, :echo(0)]
}

test "a whale's train is reported as clicking, and then once as silent" {
  var separator = Separator.new(usual)
  _ = separator.push(List.filled_by(10, n => click_at(n * 1_000_000)))

  early = separator.advance(17_500_000)
  train = Train {
    id: 0,
    whale: 0,
    first_click_us: 0,
    last_click_us: 2_000_000,
    click_count: 3,
    bearing_degrees: 90.0,
  }

  expect early.labels.all(label => label.verdict == :in_train(0, 90.0))
  expect early.clicking == [train] and early.silent.is_empty()

  late = separator.advance(60_000_000)
  expect late.silent == [Train { ..train, last_click_us: 9_000_000, click_count: 10 }]
  expect late.clicking.is_empty()
  expect separator.finish()
    == Report { labels: [], silent: [], clicking: [], gone: [], present: late.present }
}

test "a train that's cut off by the end of listening isn't called silent" {
  report = report_on(List.filled_by(10, n => click_at(n * second)))
  expect report.silent.is_empty() and sizes_of(report.clicking) == [10]
}

// Returns the size of each train, for a whale that clicks every second but misses some in a row.
fn sizes_after_missing(missed: Size, settings: Settings = usual) -> List<Size> {
  clicks = List.filled_by(20, n => click_at((if n < 10 { n } else { n + missed }) * second))
  sizes_of(silent_after(clicks, settings))
}

test sizes_after_missing {
  1 => [20]
  3 => [20]
  4 => [10, 10]
}

test "with max_missed at 5, a train survives five missed clicks and not six" {
  settings = Settings { ..usual, max_missed: 5, settle_delay_us: 30_000_000 }
  expect sizes_after_missing(5, settings) == [20]
  expect sizes_after_missing(6, settings) == [10, 10]
}

// Returns the second at which each train falls silent, for clicks at 0 to 9 seconds and some more.
fn silences_after(later_seconds: [Int]) -> List<Int> {
  seconds = List.filled_by(10, n => n) + later_seconds
  silent_after(seconds.map(at => click_at(at * second))).map(train => train.last_click_us / second)
}

test silences_after {
  [13]             => [13]
  [13, 17, 21, 25] => [25]
  [14]             => [9]
  [13, 18]         => [13]
}

test "a steady whale survives max_missed clicks, however few follow, and never one more" {
  max_missed = each(0, 1, 3, 5)
  interval_us = each(250_000, 400_000, 1_000_000, 2_500_000)
  spacing_m = each(0.5, 3.0, 30.0)
  missed = each(0..=max_missed + 1)
  gap_count = each(1, 4)

  settings = Settings { spacing_m, max_missed, settle_delay_us: 20_000_000 }
  beats = List.filled_by(10, n => n) + List.filled_by(gap_count, n => 9 + (n + 1) * (missed + 1))
  silent = silent_after(beats.map(beat => click_at(beat * interval_us)), settings)
  expect sizes_of(silent) == [if missed <= max_missed { 10 + gap_count } else { 10 }]
}

type Pace = Int where 250_000 <= it <= 2_500_000
type Missed = Int where 0 <= it <= 4

// Returns the size of each train, for 20 clicks at one pace and 40 at another, with some missed
// halfway through those.
fn sizes_after_change(earlier_us: Pace, later_us: Pace, missed: Missed) -> List<Size> {
  beats = List.filled_by(40, n => if n < 20 { n + 1 } else { n + 1 + missed })
  times =
    List.filled_by(20, n => n * earlier_us) + beats.map(beat => 19 * earlier_us + beat * later_us)
  sizes_of(silent_after(times.map(click_at)))
}

test sizes_after_change {
  500_000, 1_500_000, 1 => [60]
  // The first new interval only just passes for one missed click.
  937_991, 1_610_679, 0 => [60]
}

test "after a change of pace, missed clicks are counted at the new pace" (
  earlier_us: Pace,
  later_us: Pace,
  missed: Missed,
) {
  // Any slower, and the first new interval is itself more than three missed clicks.
  sizes = sizes_after_change(earlier_us, min(later_us, 4 * earlier_us), missed)
  expect sizes == if missed <= 3 { [60] } else { [40, 20] }
}

test "a train is reported silent as soon as its last click has waited for the delay" {
  // The slowest train's longest gap takes up all of the shortest delay.
  settle_delay_us = each(11_250_000, 15_000_000)
  interval_us = each(250_000, 2_500_000)
  var separator = Separator.new(Settings { ..usual, settle_delay_us })
  _ = separator.push(List.filled_by(10, n => click_at(n * interval_us)))

  due_us = 9 * interval_us + settle_delay_us
  before = separator.advance(due_us)
  expect before.silent.is_empty() and sizes_of(before.clicking) == [9]
  after = separator.advance(due_us + 1)
  expect after.clicking.is_empty() and sizes_of(after.silent) == [10]
}

// Returns the bearing of each train that ten steady clicks make.
fn bearings_at(difference_us: F64) -> List<F64> {
  report_on(run(0, difference_us, 120.0)).clicking.map(train => train.bearing_degrees)
}

test "a difference can be a little wider than the spacing allows, but not much" {
  expect bearings_at(2080.0) == [0.0] and bearings_at(-2080.0) == [180.0]
  expect bearings_at(each(2081.0, -2081.0)).is_empty()
}

test "a whale whose intervals go between 0.7 and 0.9 seconds is one whale" {
  intervals_us = [800_000, 900_000, 700_000, 800_000, 700_000, 900_000, 900_000, 700_000]
  var separator = Separator.new(usual), time_us = 0
  for n in 0..100 {
    _ = separator.push([Click { time_us, strength_db: 130.0, difference_us: 1000.0 }])
    time_us += intervals_us[n % intervals_us.size]
  }

  whales = separator.finish().present
  expect whales.map(whale => whale.id) == [0] and whales[0].click_count >= 90
}
