// The scenes in the simulated sea that several files of tests share, and ways to judge them against
// the truth. Each is played with fixed seeds.

import random
import /core/samples { usual }
import /core/settings { Settings }
import ./sea { Clicker, Noise, Sound, between, listen, sounds, stretched }

pub const seed_count = 4
pub const lone = Clicker { bearing: 60.0, interval: 1.0 }

// Expects one train for each whale, with at least this agreement.
pub fn expect_separated(least: F64, whales: [Clicker], noises: [Noise] = []) {
  outcome = listen(sounds(each(0..seed_count), whales, noises))
  expect outcome.trains.size == whales.size
  for whale in 0..whales.size { expect outcome.agreement(whale) >= least }
}

// This one's rhythm, strength and direction vary by all that the default settings allow for.
pub const unsteady = Clicker {
  ..lone,
  jitter: 0.05,
  wander: 0.0,
  strength_jitter: 3.0,
  difference_jitter: 20.0,
  until: 600.0,
}

// Returns in how many of some scenes a train falls silent at the first whale's last click.
pub fn timely_silences(scene_count: Size, whales: [Clicker], noises: [Noise] = []) -> Size {
  List.filled_by(scene_count, seed => listen(sounds(seed, whales, noises))).count(outcome => {
    last = outcome.sounds.last_where(sound => sound.cause == :whale(0))
    outcome.trains.any(train => train.last_click_us == last?.click.time_us)
  })
}

// Plays a scene on hydrophones 30 meters apart, with a detector that's good to 5 microseconds.
pub fn trains_on_a_wide_array(seed: Int, whale: Clicker) -> Size {
  heard = sounds(seed, [Clicker { ..whale, difference_jitter: 0.4 }])
  settings = Settings { spacing_m: 30.0, difference_jitter_us: 5.0 }
  listen(stretched(heard, 10.0), settings).trains.size
}

pub const dive_seconds = 600

pub data Dive {
  whales: List<Clicker>,
  // These are heard, but shouldn't be counted.
  creaks: List<Clicker> = [],
  settings: Settings = usual,
}

// Returns the seeds for which the trains aren't one for each whale, all clicking at once.
pub fn miscounted(dive_count: Size, draw: fn(edit random.Rng) -> Dive) -> List<Int> {
  List.filled_by(dive_count, seed => seed).filter(seed => {
    var rng = random.new(seed)
    dive = draw(edit rng)
    heard = stretched(sounds(seed, dive.whales + dive.creaks), dive.settings.spacing_m / 3.0)
    outcome = listen(heard, dive.settings)
    outcome.trains.size != dive.whales.size or outcome.most_trains_at_once() != dive.whales.size
  })
}

// One whale, which clicks for 30 to 90 seconds at a time, and pauses for 5 to 30.
fn spells(bearing: F64, edit rng: random.Rng) -> List<Clicker> {
  whale = Clicker { bearing, interval: between(edit rng, 0.5, 1.2) }
  var all = List<Clicker>(), from = 0.0
  while from < F64(dive_seconds) {
    until = min(from + between(edit rng, 30.0, 90.0), F64(dive_seconds))
    all.push(Clicker { ..whale, from, until })
    from = until + between(edit rng, 5.0, 30.0)
  }

  all
}

// Four whales, some degrees apart, among one stray click a second.
pub fn dive(seed: Int, apart_degrees: F64) -> List<Sound> {
  var rng = random.new(seed), whales = List<Clicker>()
  for n in 0..4 {
    whales += spells(90.0 + apart_degrees * (F64(n) - 1.5), edit rng)
  }

  sounds(seed, whales, [Noise { per_second: 1.0, until: F64(dive_seconds) }])
}
