// Echoes from the surface, which trail their clicks and mustn't be counted as whales.

import /core/click { Click }
import ./helpers { report_on, second, sizes_of }

// A click from 60 degrees at each of 20 seconds, and another from 65 degrees behind each.
fn in_step(lag_us: Int) -> List<Click> {
  List.filled_by(20, n => n * second).flat_map(time_us => [
    Click { time_us, strength_db: 130.0, difference_us: 1000.0 },
    Click { time_us: time_us + lag_us, strength_db: 130.0, difference_us: 845.0 },
  ])
}

test "a whale in step behind another is taken for its echoes, unless it's beyond their limit" {
  close = report_on(in_step(20_000))
  expect sizes_of(close.silent + close.clicking) == [20]
  for label in close.labels {
    if label.number % 2 == 1 { expect label.verdict == :echo(label.number - 1) }
  }

  apart = report_on(in_step(50_000))
  trains = apart.silent + apart.clicking
  expect sizes_of(trains) == [20, 20]
  expect trains.map(train => train.bearing_degrees.round()) == [60.0, 65.0]
}
