fn click_at(time_us: Time) -> Click { Click { time_us, strength_db: 120.0, difference_us: 0.0 } }

test "a click is settled once it has waited for the delay" {
  var separator = Separator.new(Settings { spacing_m: 3.0 })
  expect separator.push([click_at(0), click_at(7_000_000)]).labels.is_empty()
  expect separator.advance(15_000_000).labels.is_empty()
  expect separator.advance(15_000_001).labels
    == [Label { number: 0, click: click_at(0), verdict: :unassigned }]
  expect separator.finish().labels.map(label => label.number) == [1]
}

test "a batch with a click out of order is refused whole" {
  var separator = Separator.new(Settings { spacing_m: 3.0 })
  _ = separator.push([click_at(5)])
  expect separator.push([click_at(4)]) fails OutOfOrder { time_us: 4, latest_us: 5 }
  expect separator.push([click_at(9), click_at(8)]) fails OutOfOrder { time_us: 8, latest_us: 9 }
  expect separator.advance(4) fails OutOfOrder { time_us: 4, latest_us: 5 }

  _ = separator.push([click_at(5)])
  expect separator.finish().labels.map(label => label.click.time_us) == [5, 5]
}

test "an echo is traced to its click, even one from an earlier batch" {
  var separator = Separator.new(Settings { spacing_m: 3.0 })
  _ = separator.push([click_at(0)])
  _ = separator.push([Click { ..click_at(20_000), strength_db: 112.0 }])
  expect separator.finish().labels.map(label => label.verdict) == [:unassigned, :echo(0)]
}
