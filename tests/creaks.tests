// Creaks, whose clicks come too fast for a train and mustn't be counted as whales.

import /core/click { Click }
import ./helpers { report_on, sizes_of }

// A hundred clicks 0.3 seconds apart, each followed by pulses that grow weaker.
fn with_pulses(pulse_count: Size) -> List<Click> {
  List
    .filled_by(100, n => n * 300_000)
    .flat_map(time_us => List.filled_by(pulse_count + 1, n => Click {
      time_us: time_us + n * 4000,
      strength_db: 130.0 - F64(n),
      difference_us: 1000.0,
    }))
}

test "a fast whale with five pulses after each click is a train, and with six it's a creak" {
  five = report_on(with_pulses(5))
  expect sizes_of(five.silent + five.clicking) == [100]

  six = report_on(with_pulses(6))
  expect six.silent.is_empty() and six.clicking.is_empty() and six.labels.size == 700
  for label in six.labels {
    if label.number % 7 == 0 {
      expect label.verdict == :unassigned
    } else {
      expect label.verdict is :echo(_)
    }
  }
}
