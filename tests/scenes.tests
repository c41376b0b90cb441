// Whole scenes, judged against the truth. Each is played with several fixed seeds.

import random
import /core/samples { usual }
import /core/settings { Settings }
import ./sea { Clicker, Noise, listen, sounds, stretched }

pub const seed_count = 4
pub const lone = Clicker { bearing: 60.0, interval: 1.0 }

// Expects one train for each whale, with at least this agreement.
pub fn expect_separated(least: F64, whales: [Clicker], noises: [Noise] = []) {
  outcome = listen(sounds(each(0..seed_count), whales, noises))
  expect outcome.trains.size == whales.size
  for whale in 0..whales.size { expect outcome.agreement(whale) >= least }
}

// This one's rhythm, strength and direction vary by all that the default settings allow for.
pub const unsteady = Clicker {
  ..lone,
  jitter: 0.05,
  wander: 0.0,
  strength_jitter: 3.0,
  difference_jitter: 20.0,
  until: 600.0,
}

test "four such whales are counted as four" {
  whales = List.filled_by(4, n => Clicker {
    ..unsteady,
    bearing: 40.0 + 25.0 * F64(n),
    interval: 0.6 + 0.3 * F64(n),
    until: 120.0,
  })

  expect_separated(0.9, whales, [Noise { per_second: 1.0, until: 120.0 }])
}

test "whales that differ only in rhythm are separated" {
  expect_separated(0.8, [lone, Clicker { ..lone, interval: 0.7 }])
}

test "whales that differ only in strength are separated" {
  outcome = listen(sounds(each(0..seed_count), [lone, Clicker { ..lone, strength: 118.0 }]))
  expect outcome.trains.size == 2 and outcome.agreement(0) >= 0.9

  // While the weaker whale clicks just behind the stronger, it can't be told from an echo, and it's
  // set aside. But it's never taken for the stronger whale.
  expect outcome.agreement(1) >= 0.7
  expect outcome.trains.all(train => outcome.whales_in(train).size == 1)
}

test "whales that differ only in direction are separated" {
  expect_separated(0.95, [lone, Clicker { ..lone, bearing: 68.0 }])
}

test "whales whose bearings cross keep their own trains" {
  expect_separated(0.85, [
    Clicker { ..lone, turn_per_second: 0.5 },
    Clicker { bearing: 90.0, interval: 1.2, turn_per_second: -0.5 },
  ])
}

test "six whales in noise are counted as six" {
  whales = List.filled_by(6, n => Clicker {
    bearing: 30.0 + 22.0 * F64(n),
    interval: 0.5 + 0.25 * F64(n),
    strength: 120.0 + 3.0 * F64(n),
    turn_per_second: 0.1,
  })

  expect_separated(0.9, whales, [Noise { per_second: 2.0 }])
}

test "a train's bearing follows its whale through a turn" {
  outcome = listen(sounds(each(0..seed_count), [Clicker { ..lone, turn_per_second: 1.0 }]))
  expect outcome.agreement(0) >= 0.97
  for label in outcome.labels {
    if label.verdict is :in_train(_, bearing) {
      expect bearing.is_near(outcome.sounds[label.number].bearing, 2.0)
    }
  }
}

// Returns in how many of some scenes a train falls silent at the first whale's last click.
pub fn timely_silences(scene_count: Size, whales: [Clicker], noises: [Noise] = []) -> Size {
  List.filled_by(scene_count, seed => listen(sounds(seed, whales, noises))).count(outcome => {
    last = outcome.sounds.last_where(sound => sound.cause == :whale(0))
    outcome.trains.any(train => train.last_click_us == last?.click.time_us)
  })
}

test "a slow, faint whale is found behind two others" {
  expect_separated(0.7, [
    lone,
    Clicker { ..lone, interval: 0.7, strength: 124.0 },
    Clicker { ..lone, interval: 1.4, strength: 118.0 },
  ])
}

test "a wider array or a slower sound gives the same verdicts, if the settings say so" {
  whales = [lone, Clicker { bearing: 64.0, interval: 0.7, turn_per_second: -0.2 }]
  heard = sounds(each(0..seed_count), whales, [Noise { per_second: 2.0 }])
  (spacing_m, sound_speed_m_per_s) = each((12.0, 1500.0), (3.0, 375.0))
  settings = Settings {
    spacing_m,
    sound_speed_m_per_s,
    difference_jitter_us: 80.0,
    max_echo_shift_us: 800.0,
  }

  expect listen(stretched(heard, 4.0), settings).labels.map(label => label.verdict)
    == listen(heard).labels.map(label => label.verdict)
}

// Plays a scene on hydrophones 30 meters apart, with a detector that's good to 5 microseconds.
pub fn trains_on_a_wide_array(seed: Int, whale: Clicker) -> Size {
  heard = sounds(seed, [Clicker { ..whale, difference_jitter: 0.4 }])
  settings = Settings { spacing_m: 30.0, difference_jitter_us: 5.0 }
  listen(stretched(heard, 10.0), settings).trains.size
}

test "a lone whale is found on a wide array" {
  expect trains_on_a_wide_array(each(0..30), Clicker { bearing: 90.0, interval: 0.8 }) == 1
}

pub const dive_seconds = 600

pub data Dive {
  whales: List<Clicker>,
  // These are heard, but shouldn't be counted.
  creaks: List<Clicker> = [],
  settings: Settings = usual,
}

// Returns the seeds for which the trains aren't one for each whale, all clicking at once.
pub fn miscounted(dive_count: Size, draw: fn(edit random.Rng) -> Dive) -> List<Int> {
  List.filled_by(dive_count, seed => seed).filter(seed => {
    var rng = random.new(seed)
    dive = draw(edit rng)
    heard = stretched(sounds(seed, dive.whales + dive.creaks), dive.settings.spacing_m / 3.0)
    outcome = listen(heard, dive.settings)
    outcome.trains.size != dive.whales.size or outcome.most_trains_at_once() != dive.whales.size
  })
}
