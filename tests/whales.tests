// Joining trains into whales, on exact clicks.

import /clicktrains { Separator }
import /core/click { Click }
import /core/report { Report, Whale }
import /core/settings { Settings }

const second = 1_000_000
const usual = Settings { spacing_m: 3.0 }

// Ten clicks, a second apart. A difference of 1000 is a bearing of 60, and 0 is exactly 90.
fn run(from_us: Int, difference_us: F64, strength_db: F64 = 130.0) -> List<Click> {
  List.filled_by(10, n => Click { time_us: from_us + n * second, strength_db, difference_us })
}

// Returns the reports of one push and of the end of listening.
fn reports_on(clicks: [Click], settings: Settings = usual) -> (Report, Report) {
  var separator = Separator.new(settings)
  early = separator.push(clicks.sorted_by(click => click.time_us))
  (early, separator.finish())
}

// Returns the whale of each train.
fn whales_of(clicks: [Click], settings: Settings = usual) -> List<Size> {
  (early, late) = reports_on(clicks, settings)
  (early.silent + late.silent + late.clicking)
    .sorted_by(train => train.id)
    .map(train => train.whale)
}

fn taking_turns() -> List<Click> {
  run(0, 1000.0) + run(15 * second, -1000.0) + run(30 * second, 1000.0) + run(45 * second, -1000.0)
}

test "two whales that take turns are two whales" {
  expect whales_of(taking_turns()) == [0, 1, 0, 1]

  present = reports_on(taking_turns()).1.present
  expect present.map(whale => whale.bearing_degrees.round()) == [60.0, 120.0]
  expect present.map(whale => (whale.id, whale.click_count, whale.train_count, whale.is_pausing))
    == [(0, 20, 2, true), (1, 20, 2, false)]
  expect present.map(whale => (whale.first_click_us, whale.last_click_us))
    == [(0, 39 * second), (15 * second, 54 * second)]
}

test "a pause can be as long as the longest pause, and no longer" {
  expect whales_of(run(0, 1000.0) + run(69 * second, 1000.0)) == [0, 0]

  later = run(0, 1000.0) + run(69 * second + 1, 1000.0)
  expect whales_of(later) == [0, 1]
  expect whales_of(later, Settings { ..usual, max_pause_us: 61 * second }) == [0, 0]
  expect whales_of(taking_turns(), Settings { ..usual, max_pause_us: 1 }) == [0, 1, 2, 3]
}

test "a pause is at least the minimum interval" {
  // The second run is too strong to carry on the first one's train.
  expect whales_of(run(0, 1000.0) + run(9_250_000, 1000.0, 150.0)) == [0, 0]
  expect whales_of(run(0, 1000.0) + run(9_249_999, 1000.0, 150.0)) == [0, 1]
}

test "a bearing can change in a pause by the widest swing, and no more" {
  expect whales_of(run(0, 1000.0) + run(30 * second, 520.0)) == [0, 0]

  wider = run(0, 1000.0) + run(30 * second, 510.0)
  expect whales_of(wider) == [0, 1]
  expect reports_on(wider).1.present.map(whale => whale.is_pausing) == [true, false]
  expect whales_of(wider, Settings { ..usual, max_swing_degrees: 16.0 }) == [0, 0]
}

test "the widest swing can be nothing, or from ahead to astern" {
  narrowest = Settings { ..usual, max_swing_degrees: 0.0 }
  expect whales_of(run(0, 1000.0) + run(30 * second, 1000.0), narrowest) == [0, 0]
  expect whales_of(run(0, 1000.0) + run(30 * second, 1000.001), narrowest) == [0, 1]

  widest = Settings { ..usual, max_swing_degrees: 180.0 }
  expect whales_of(run(0, 2000.0) + run(30 * second, -2000.0), widest) == [0, 0]
}

test "a train joins the nearest whale that's pausing" {
  clicks = run(0, 1000.0) + run(300_000, 500.0) + run(30 * second, 700.0) + run(33_300_000, 520.0)
  expect whales_of(clicks) == [0, 1, 1, 0]
}

test "in a tie a train joins the lowest numbered whale" {
  first_two = run(0, 1000.0) + run(300_000, 1000.0, 150.0)
  expect whales_of(first_two + run(30 * second, 1000.0, 150.0)) == [0, 1, 0]

  // Here whale 0 is the later to pause.
  last_click = Click { time_us: 10 * second, strength_db: 130.0, difference_us: 1000.0 }
  expect whales_of(first_two + [last_click] + run(30 * second, 1000.0, 150.0)) == [0, 1, 0]
}
