import ./samples { usual }

test "the intervals have to span a range" {
  usual.check()
  expect Settings {
    ..usual,
    min_interval_us: each(2_500_000, 2_500_001),
  }.check() fails :no_interval_range
}

test "the delay has to cover the slowest train's longest gap, and its first clicks" {
  Settings { ..usual, settle_delay_us: 11_250_000 }.check()
  expect Settings { ..usual, settle_delay_us: 11_249_999 }.check() fails :delay_too_short(
    11_250_000
  )
  expect Settings { ..usual, min_clicks: 8 }.check() fails :delay_too_short(17_500_000)
}

fn check_sector(lower_degrees: Bearing, upper_degrees: Bearing) {
  Settings { ..usual, ignored_sector: Sector { lower_degrees, upper_degrees } }.check()
}

test "a sector's bearings may be equal, but not backward" {
  check_sector(0.0, 180.0)
  check_sector(90.0, 90.0)
  expect check_sector(20.0, 10.0) fails :backward_sector
}
