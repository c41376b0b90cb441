import ./samples { usual }

// Each row is a click's time, strength and arrival difference.
fn hear_all(rows: [(Int, F64, F64)]) -> List<Heard> {
  var hearing = Hearing.new(usual), heard = List<Heard>()
  for (time_us, strength_db, difference_us) in rows {
    heard.push(hearing.hear(Click { time_us, strength_db, difference_us }))
  }

  heard
}

// Returns whether a click may echo one that came at time 0, with 120 dB and a difference of 500.
fn is_echo(time_us: Int, strength_db: F64, difference_us: F64) -> Bool {
  hear_all([(0, 120.0, 500.0), (time_us, strength_db, difference_us)])[1].echo_of == 0
}

test is_echo {
  20_000, 110.0, 490.0 => true
  0, 120.0, 500.0      => true
  40_000, 110.0, 500.0 => true
  40_001, 110.0, 500.0 => false
  20_000, 123.0, 500.0 => true
  20_000, 123.1, 500.0 => false
  20_000, 110.0, 300.0 => true
  20_000, 110.0, 299.0 => false
  20_000, 110.0, 701.0 => false
}

test "echoes that cross are each traced to the click that's nearest in direction" {
  heard = hear_all([
    (0, 120.0, 500.0),
    (5_000, 130.0, 650.0),
    (20_000, 115.0, 640.0),
    (25_000, 110.0, 510.0),
  ])

  expect heard.map(each => each.echo_of) == [none, none, 1, 0]
}

test "a second bounce is traced to the direct click, while that's in reach" {
  heard = hear_all([
    (0, 120.0, 500.0),
    (15_000, 114.0, 480.0),
    (30_000, 108.0, 480.0),
    (60_000, 102.0, 480.0),
  ])

  expect heard.map(each => each.echo_of) == [none, 0, 0, 2]
}

// Returns whether the last of some evenly spaced clicks from one direction is in a creak.
fn ends_in_creak(count: Size, interval_us: Int) -> Bool {
  hear_all(List.filled_by(count, n => (n * interval_us, 120.0, 500.0)))[count - 1].is_in_creak
}

test ends_in_creak {
  4, 100_000  => false
  5, 100_000  => true
  20, 249_999 => true
  20, 250_000 => false
  20, 20_000  => false
  21, 20_000  => true
}

test "uneven clicks are only a creak once there are more than a few whales make" {
  times = [0, 50_000, 130_000, 240_000, 390_000, 590_000, 880_000, 945_000]
  heard = hear_all(times.map(time_us => (time_us, 120.0, 500.0)))
  expect heard.find_where(each => each.is_in_creak) == 7
}
