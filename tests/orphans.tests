// Orphans, the echoes of missed clicks, which trail nothing and mustn't be counted as whales.

import /core/click { Click }
import ./helpers { report_on, sizes_of }

test "the echoes of every fourth click make no second whale when those clicks are missed" {
  clicks = List.filled_by(120, n => n).flat_map(n => {
    click = Click { time_us: n * 500_000, strength_db: 130.0, difference_us: 1000.0 }
    echo = Click { time_us: click.time_us + 30_000, strength_db: 124.0, difference_us: 850.0 }
    both: List<Click> = [click, echo]
    if n % 4 == 3 { [echo] } else { both }
  })

  report = report_on(clicks)
  expect report.present.map(whale => whale.click_count) == [90]
  expect sizes_of(report.silent + report.clicking) == [90]

  for label in report.labels {
    is_echo = label.click.time_us % 500_000 != 0
    is_missed = label.click.time_us / 500_000 % 4 == 3
    if not is_echo {
      expect label.verdict is :in_train(0, _)
    } else {
      expect label.verdict == if is_missed { :unassigned } else { :echo(label.number - 1) }
    }
  }
}
