import ./samples { usual }

fn bearing_of(difference_us: F64) -> F64 {
  Direction.new(difference_us, usual).bearing_degrees(usual).round_to(6)
}

test "a bearing runs from 0 ahead to 180 astern" {
  expect [2000.0, 1000.0, 0.0, -1000.0, -2000.0].map(bearing_of) == [0.0, 60.0, 90.0, 120.0, 180.0]
  expect bearing_of(2030.0) == 0.0
}

test "a steady turn is carried on through a gap, with less certainty" {
  var direction = Direction.new(0.0, usual)
  for second in 1..=20 {
    direction = direction.after(1.0, usual).corrected(30.0 * F64(second), usual)
  }

  expect direction.after(4.0, usual).difference_us.is_near(720.0, 0.1)
  expect direction.after(4.0, usual).spread_us(usual) > direction.after(1.0, usual).spread_us(usual)
}

test "errors of measurement are smoothed" {
  var direction = Direction.new(500.0, usual)
  for second in 1..=20 {
    error = if second % 2 == 0 { 20.0 } else { -20.0 }
    direction = direction.after(1.0, usual).corrected(500.0 + error, usual)
  }

  expect direction.difference_us.is_near(500.0, 10.0)
}

test "a prediction is less sure if the boat swerves" {
  direction = Direction.new(0.0, usual)
  swerving = Settings { ..usual, turn_jitter_degrees_per_s: 3.0 }
  expect direction.after(4.0, swerving).spread_us(swerving)
    > 2.0 * direction.after(4.0, usual).spread_us(usual)
}
