// Follows one whale's arrival difference as it changes, with a Kalman filter. The filter knows the
// rate of change too, which is what tells two whales apart when their bearings cross.

import ./settings { Settings }

// How fast a bearing typically turns, before anything is known of it.
const usual_turn_degrees_per_s = 1.0

pub type Direction {
  pub readonly difference_us: F64,
  rate: F64,  // This is in microseconds a second.
  variance: F64,
  covariance: F64,
  rate_variance: F64,
}

pub fn Direction.new(difference_us: F64, settings: Settings) -> Direction {
  Direction {
    difference_us,
    rate: 0.0,
    variance: settings.difference_jitter_us.powi(2),
    covariance: 0.0,
    rate_variance: rate_of_turn(usual_turn_degrees_per_s, settings).powi(2),
  }
}

// Predicts the direction after some seconds without a click.
pub fn Direction.after(self, seconds: F64, settings: Settings) -> Direction {
  wander = rate_of_turn(settings.turn_jitter_degrees_per_s, settings).powi(2) * seconds
  Direction {
    difference_us: @difference_us + @rate * seconds,
    rate: @rate,
    variance: @variance + seconds * (2.0 * @covariance + seconds * (@rate_variance + wander / 3.0)),
    covariance: @covariance + seconds * (@rate_variance + wander / 2.0),
    rate_variance: @rate_variance + wander,
  }
}

// The standard deviation of a measurement about this direction.
pub fn Direction.spread_us(self, settings: Settings) -> F64 {
  (@variance + settings.difference_jitter_us.powi(2)).sqrt()
}

pub fn Direction.corrected(self, measured_us: F64, settings: Settings) -> Direction {
  total_variance = @variance + settings.difference_jitter_us.powi(2)
  gain = @variance / total_variance
  rate_gain = @covariance / total_variance
  error = measured_us - @difference_us
  Direction {
    difference_us: @difference_us + gain * error,
    rate: @rate + rate_gain * error,
    variance: @variance * (1.0 - gain),
    covariance: @covariance * (1.0 - gain),
    rate_variance: @rate_variance - rate_gain * @covariance,
  }
}

// The angle from the line of the hydrophones, which is 0 ahead, 90 abeam and 180 astern.
pub fn Direction.bearing_degrees(self, settings: Settings) -> F64 {
  // Measurement error can put a whale that's dead ahead a little past the widest difference.
  cosine = (@difference_us / settings.widest_difference_us()).clamp(-1.0, 1.0)
  cosine.acos().to_degrees()
}

// How much one source's arrival difference varies from click to click. With a wide array or a
// precise detector, its turning in half a second or so outweighs the detector's error.
pub fn source_spread_us(settings: Settings) -> F64 {
  turned_us = 0.5 * rate_of_turn(settings.turn_jitter_degrees_per_s, settings)
  max(settings.difference_jitter_us, turned_us)
}

// How fast a turn changes the arrival difference of a whale abeam, where it changes most.
fn rate_of_turn(degrees_per_s: F64, settings: Settings) -> F64 {
  degrees_per_s.to_radians() * settings.widest_difference_us()
}
