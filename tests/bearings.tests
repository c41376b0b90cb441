// A train's bearing, and arrays of other widths.

import /core/settings { Settings }
import ./helpers { report_on, run }
import ./scenes { lone, seed_count, trains_on_a_wide_array }
import ./sea { Clicker, Noise, listen, sounds, stretched }

// Returns the bearing of each train that ten steady clicks make.
fn bearings_at(difference_us: F64) -> List<F64> {
  report_on(run(0, difference_us, 120.0)).clicking.map(train => train.bearing_degrees)
}

test "a difference can be a little wider than the spacing allows, but not much" {
  expect bearings_at(2080.0) == [0.0] and bearings_at(-2080.0) == [180.0]
  expect bearings_at(each(2081.0, -2081.0)).is_empty()
}

test "a train's bearing follows its whale through a turn" {
  outcome = listen(sounds(each(0..seed_count), [Clicker { ..lone, turn_per_second: 1.0 }]))
  expect outcome.agreement(0) >= 0.97
  for label in outcome.labels {
    if label.verdict is :in_train(_, bearing) {
      expect bearing.is_near(outcome.sounds[label.number].bearing, 2.0)
    }
  }
}

test "a wider array or a slower sound gives the same verdicts, if the settings say so" {
  whales = [lone, Clicker { bearing: 64.0, interval: 0.7, turn_per_second: -0.2 }]
  heard = sounds(each(0..seed_count), whales, [Noise { per_second: 2.0 }])
  (spacing_m, sound_speed_m_per_s) = each((12.0, 1500.0), (3.0, 375.0))
  settings = Settings {
    spacing_m,
    sound_speed_m_per_s,
    difference_jitter_us: 80.0,
    max_echo_shift_us: 800.0,
  }

  expect listen(stretched(heard, 4.0), settings).labels.map(label => label.verdict)
    == listen(heard).labels.map(label => label.verdict)
}

test "a lone whale is found on a wide array" {
  expect trains_on_a_wide_array(each(0..30), Clicker { bearing: 90.0, interval: 0.8 }) == 1
}
