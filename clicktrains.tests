import ./core/samples { usual }
import ./tests/helpers { click_at, report_on, second, sizes_of }

test "a click is settled once it has waited for the delay" {
  var separator = Separator.new(usual)
  expect separator.push([click_at(0), click_at(7_000_000)]).labels.is_empty()
  expect separator.advance(15_000_000).labels.is_empty()
  expect separator.advance(15_000_001).labels
    == [Label { number: 0, click: click_at(0), verdict: :unassigned }]
  expect separator.finish().labels.map(label => label.number) == [1]
}

test "a batch with a click out of order is refused whole" {
  var separator = Separator.new(usual)
  _ = separator.push([click_at(5)])
  expect separator.push([click_at(4)]) fails OutOfOrder { time_us: 4, latest_us: 5 }
  expect separator.push([click_at(9), click_at(8)]) fails OutOfOrder { time_us: 8, latest_us: 9 }
  expect separator.advance(4) fails OutOfOrder { time_us: 4, latest_us: 5 }

  _ = separator.push([click_at(5)])
  expect separator.finish().labels.map(label => label.click.time_us) == [5, 5]
}

test "an echo is traced to its click, even one from an earlier batch" {
  var separator = Separator.new(usual)
  _ = separator.push([click_at(0)])
  _ = separator.push([Click { ..click_at(20_000), strength_db: 112.0 }])
  expect separator.finish().labels.map(label => label.verdict) == [:unassigned, :echo(0)]
}

test "a whale's train is reported as clicking, and then once as silent" {
  var separator = Separator.new(usual)
  _ = separator.push(List.filled_by(10, n => click_at(n * 1_000_000)))

  early = separator.advance(17_500_000)
  train = Train {
    id: 0,
    whale: 0,
    first_click_us: 0,
    last_click_us: 2_000_000,
    click_count: 3,
    bearing_degrees: 90.0,
  }

  expect early.labels.all(label => label.verdict == :in_train(0, 90.0))
  expect early.clicking == [train] and early.silent.is_empty()

  late = separator.advance(60_000_000)
  expect late.silent == [Train { ..train, last_click_us: 9_000_000, click_count: 10 }]
  expect late.clicking.is_empty()
  expect separator.finish()
    == Report { labels: [], silent: [], clicking: [], gone: [], present: late.present }
}

test "a train that's cut off by the end of listening isn't called silent" {
  report = report_on(List.filled_by(10, n => click_at(n * second)))
  expect report.silent.is_empty() and sizes_of(report.clicking) == [10]
}
