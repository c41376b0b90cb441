// Joining trains into whales, and seeing those go, on exact clicks.

import /clicktrains { Separator }
import /core/click { Click }
import /core/report { Report, Whale }
import /core/samples { usual }
import /core/settings { Settings }
import ./helpers { report_on, reports_on, run, second, whales_of }
import ./model { Model }

fn taking_turns() -> List<Click> {
  run(0, 1000.0) + run(15 * second, -1000.0) + run(30 * second, 1000.0) + run(45 * second, -1000.0)
}

test "two whales that take turns are two whales" {
  expect whales_of(taking_turns()) == [0, 1, 0, 1]

  present = report_on(taking_turns()).present
  expect present.map(whale => whale.bearing_degrees.round()) == [60.0, 120.0]
  expect present.map(whale => (whale.id, whale.click_count, whale.train_count, whale.is_pausing))
    == [(0, 20, 2, true), (1, 20, 2, false)]
  expect present.map(whale => (whale.first_click_us, whale.last_click_us))
    == [(0, 39 * second), (15 * second, 54 * second)]
}

test "a pause can be as long as the longest pause, and no longer" {
  expect whales_of(run(0, 1000.0) + run(69 * second, 1000.0)) == [0, 0]

  later = run(0, 1000.0) + run(69 * second + 1, 1000.0)
  expect whales_of(later) == [0, 1]
  expect whales_of(later, Settings { ..usual, max_pause_us: 61 * second }) == [0, 0]
  expect whales_of(taking_turns(), Settings { ..usual, max_pause_us: 1 }) == [0, 1, 2, 3]
}

test "a pause is at least the minimum interval" {
  // The second run is too strong to carry on the first one's train.
  expect whales_of(run(0, 1000.0) + run(9_250_000, 1000.0, 150.0)) == [0, 0]
  expect whales_of(run(0, 1000.0) + run(9_249_999, 1000.0, 150.0)) == [0, 1]
}

test "a bearing can change in a pause by the widest swing, and no more" {
  expect whales_of(run(0, 1000.0) + run(30 * second, 520.0)) == [0, 0]

  wider = run(0, 1000.0) + run(30 * second, 510.0)
  expect whales_of(wider) == [0, 1]
  expect report_on(wider).present.map(whale => whale.is_pausing) == [true, false]
  expect whales_of(wider, Settings { ..usual, max_swing_degrees: 16.0 }) == [0, 0]
}

test "the widest swing can be nothing, or from ahead to astern" {
  narrowest = Settings { ..usual, max_swing_degrees: 0.0 }
  expect whales_of(run(0, 1000.0) + run(30 * second, 1000.0), narrowest) == [0, 0]
  expect whales_of(run(0, 1000.0) + run(30 * second, 1000.001), narrowest) == [0, 1]

  widest = Settings { ..usual, max_swing_degrees: 180.0 }
  expect whales_of(run(0, 2000.0) + run(30 * second, -2000.0), widest) == [0, 0]
}

test "a train joins the nearest whale that's pausing" {
  clicks = run(0, 1000.0) + run(300_000, 500.0) + run(30 * second, 700.0) + run(33_300_000, 520.0)
  expect whales_of(clicks) == [0, 1, 1, 0]
}

test "in a tie a train joins the lowest numbered whale" {
  first_two = run(0, 1000.0) + run(300_000, 1000.0, 150.0)
  expect whales_of(first_two + run(30 * second, 1000.0, 150.0)) == [0, 1, 0]

  // Here whale 0 is the later to pause.
  last_click = Click { time_us: 10 * second, strength_db: 130.0, difference_us: 1000.0 }
  expect whales_of(first_two + [last_click] + run(30 * second, 1000.0, 150.0)) == [0, 1, 0]
}

// The whale of a run from 0 seconds with a difference of 0.
const paused = Whale {
  id: 0,
  first_click_us: 0,
  last_click_us: 9 * second,
  click_count: 10,
  train_count: 1,
  bearing_degrees: 90.0,
  is_pausing: true,
}

test "a whale is gone once the longest pause is settled, whatever strays and echoes came in it" {
  difference_us = each(0.0, 1000.0)
  var separator = Separator.new(usual)
  _ = separator.push(
    run(0, difference_us) + [
      Click { time_us: 40 * second, strength_db: 130.0, difference_us },
      Click { time_us: 40_015_000, strength_db: 124.0, difference_us },
    ]
  )

  before = separator.advance(84 * second)
  expect before.labels.map(label => label.verdict) == [:unassigned, :echo(10)]
  expect before.gone.is_empty() and before.present.size == 1
  expect Whale { ..before.present[0], bearing_degrees: 90.0 } == paused

  after = separator.advance(84 * second + 1)
  expect after.gone == before.present and after.present.is_empty()

  nothing = Report { labels: [], silent: [], clicking: [], gone: [], present: [] }
  expect separator.push([]) == nothing and separator.advance(999 * second) == nothing
  expect separator.finish() == nothing
}

test "a whale that comes back at the last moment isn't gone while that click waits" {
  var separator = Separator.new(usual)
  _ = separator.push(run(0, 0.0) + run(69 * second, 0.0))
  expect separator.advance(84 * second).present == [paused]

  after = separator.advance(84 * second + 1)
  expect after.gone.is_empty()
  expect after.present == [
    Whale {
      ..paused,
      last_click_us: 69 * second,
      click_count: 11,
      train_count: 2,
      is_pausing: false,
    },
  ]
}

test "at the end of listening, a whale is gone after just the longest pause" {
  difference_us = each(0.0, 1000.0)
  late_us = each(0, 1)
  var separator = Separator.new(usual)
  _ = separator.push(run(0, difference_us))
  present = separator.advance(69 * second + late_us).present
  expect present.map(whale => whale.is_pausing) == [true]

  last = separator.finish()
  expect (last.present, last.gone) == if late_us == 0 { (present, []) } else { ([], present) }
}

test "a whale whose train is cut off isn't gone, however short the longest pause" {
  var separator = Separator.new(Settings { ..usual, max_pause_us: 1 })
  _ = separator.push(run(0, 0.0))
  _ = separator.advance(10 * second)
  last = separator.finish()
  expect last.gone.is_empty() and last.present == [Whale { ..paused, is_pausing: false }]
}

test "whales that go in one call are in the order of their last clicks, and then by number" {
  // Whale 0 clicks the longest. Whales 1 and 2 stop together, and whale 2's click is pushed first.
  clicks = run(0, 0.0)
    + run(10 * second, 0.0)
    + run(second, 1000.0)[1..]
    + run(second, -1000.0)
    + [Click { time_us: each(80, 999) * second, strength_db: 130.0, difference_us: 0.0 }]
  (early, late) = reports_on(clicks)
  expect (early.gone + late.gone).map(whale => whale.id) == [1, 2, 0]
  expect early.gone.is_empty() or late.gone.is_empty()
}

// There are few values of each kind, so that bearings tie, and pauses often fall right on a limit.
table Wait      | us: Int {
  tie           | 0
  instant       | 1
  beat          | 1_000_000
  minimum_pause | 9_250_000
  short_pause   | 19_000_000
  settled_pause | 34_000_000
  usual_pause   | 69_000_000
}

table Source      | difference_us: F64 | strength_db: F64 {
  abeam           | 0.0                | 130.0
  loud_abeam      | 0.0                | 150.0
  before_the_beam | 400.0              | 130.0
  behind_the_beam | -400.0             | 130.0
  ahead           | 2000.0             | 130.0
}

table Limits | pause_us: Int | swing_degrees: F64 {
  defaults   | 60_000_000    | 15.0
  short      | 10_000_000    | 90.0
  shortest   | 1             | 180.0
  longest    | 3_600_000_000 | 0.0
}

fn Limits.settings(self) -> Settings {
  Settings { ..usual, max_pause_us: @pause_us, max_swing_degrees: @swing_degrees }
}

// A run begins some time after the previous run began.
data Run { wait: Wait, source: Source }

// This is enough runs to collide in every way, and few enough to be quick.
type Runs = List<Run> where it.size <= 16

fn clicks_of(runs: [Run]) -> List<Click> {
  var clicks = List<Click>(), start_us = 0
  for each in runs {
    start_us += each.wait.us
    clicks += run(start_us, each.source.difference_us, each.source.strength_db)
  }

  clicks.sorted_by(click => click.time_us)
}

type BatchSize = Int where 1 <= it <= 40

test "each report's whales are the model's, however the clicks are batched" (
  runs: Runs,
  limits: Limits,
  batch_size: BatchSize,
  last_wait: Wait,
) {
  settings = limits.settings()
  var separator = Separator.new(settings), model = Model.new(settings), now = 0
  for batch in clicks_of(runs).chunks(batch_size) {
    model.expect_report(separator.advance(batch[0].time_us), batch[0].time_us)
    now = batch[batch.size - 1].time_us
    model.expect_report(separator.push(batch), now)
  }

  now += last_wait.us
  model.expect_report(separator.advance(now), now)
  model.expect_last_report(separator.finish(), now)
}

test "the limits on a pause change no verdict" (runs: Runs, limits: Limits) {
  (early, late) = reports_on(clicks_of(runs), limits.settings())
  (usual_early, usual_late) = reports_on(clicks_of(runs))
  expect early.labels == usual_early.labels and late.labels == usual_late.labels
}
