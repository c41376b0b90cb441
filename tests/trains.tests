// One whale's train: how it begins, crosses gaps, changes its pace and falls silent.

import /core/click { Click }
import /core/report { Report }
import ./helpers { report_on, second }

// Returns the report on a click at each second from 0 to 11, but for one.
fn report_without(missed_second: Int) -> Report {
  seconds = List.filled_by(12, n => n).filter(at => at != missed_second)
  report_on(seconds.map(at => Click {
    time_us: at * second,
    strength_db: 130.0,
    difference_us: 1000.0,
  }))
}

fn starts_and_sizes(report: Report) -> List<(Int, Size)> {
  (report.silent + report.clicking).map(train => (train.first_click_us, train.click_count))
}

test "a train can miss its third click, but not its second" {
  expect starts_and_sizes(report_without(2)) == [(0, 11)]

  late_start = report_without(1)
  expect starts_and_sizes(late_start) == [(2 * second, 10)]
  expect late_start.labels[0].verdict == :unassigned
}
