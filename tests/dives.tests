// Dives with pauses, in the simulated sea. README.md gives figures from a hundred of each kind.

import random
import /core/samples { usual }
import /core/settings { Sector, Settings }
import ./scenes { dive_seconds }
import ./sea { Clicker, Noise, Sound, between, listen, sounds }

// One whale, which clicks for 30 to 90 seconds at a time, and pauses for 5 to 30.
fn spells(bearing: F64, edit rng: random.Rng) -> List<Clicker> {
  whale = Clicker { bearing, interval: between(edit rng, 0.5, 1.2) }
  var all = List<Clicker>(), from = 0.0
  while from < F64(dive_seconds) {
    until = min(from + between(edit rng, 30.0, 90.0), F64(dive_seconds))
    all.push(Clicker { ..whale, from, until })
    from = until + between(edit rng, 5.0, 30.0)
  }

  all
}

// Four whales, some degrees apart, among one stray click a second.
fn dive(seed: Int, apart_degrees: F64) -> List<Sound> {
  var rng = random.new(seed), whales = List<Clicker>()
  for n in 0..4 {
    whales += spells(90.0 + apart_degrees * (F64(n) - 1.5), edit rng)
  }

  sounds(seed, whales, [Noise { per_second: 1.0, until: F64(dive_seconds) }])
}

// One whale from 60 degrees, which is heard from another bearing after a pause.
fn coming_back(seed: Int, pause_seconds: F64, bearing: F64) -> List<Sound> {
  from = 60.0 + pause_seconds
  whale = Clicker { bearing: 60.0, interval: 0.8 }
  sounds(seed, [whale, Clicker { ..whale, bearing, from, until: from + 60.0 }])
}

test "four whales that pause make many trains, and are counted as four throughout" {
  outcome = listen(dive(each(0..4), 30.0))
  expect outcome.trains.size >= 25 and outcome.whales.size == 4
  expect outcome.present[20..].all(count => count == 4)
}

test "a whale is followed through a small turn of the boat, but not a large one" {
  seed = each(0..4)
  expect listen(coming_back(seed, 20.0, 72.0)).whales.size == 1
  expect listen(coming_back(seed, 20.0, 78.0)).whales.size == 2
}

test "a whale's next dive is a new whale, which isn't present along with the old" {
  outcome = listen(coming_back(each(0..4), 600.0, 60.0))
  expect outcome.whales.size == 2 and outcome.present.max() == 1
}

const ignoring_the_bow = Settings {
  ..usual,
  ignored_sector: Sector { lower_degrees: 0.0, upper_degrees: 30.0 },
}

// It pings once a second from 12 degrees, which is 225 microseconds inside that sector.
const sounder = Clicker {
  bearing: 12.0,
  interval: 1.0,
  jitter: 0.0,
  wander: 0.0,
  until: F64(dive_seconds),
}

test "four whales and a sounder are counted as five, or as four if its sector is ignored" {
  seed = each(0..2)
  heard = (dive(seed, 30.0) + sounds(seed, [sounder])).sorted_by(sound => sound.click.time_us)
  expect listen(heard).present[20..].all(count => count == 5)

  outcome = listen(heard, ignoring_the_bow)
  expect outcome.whales.size == 4 and outcome.present[20..].all(count => count == 4)
}

test "a sounder isn't counted by its echoes, though they come from outside the sector" {
  near_the_edge = Clicker { ..sounder, bearing: 25.0, echo_shift: -120.0 }
  expect listen(sounds(each(0..4), [near_the_edge]), ignoring_the_bow).whales.size == 0
}

test "a whale on the sector's edge isn't counted twice by the echoes of its ignored clicks" {
  whale = Clicker {
    bearing: 30.0,
    interval: 1.0,
    echo_chance: 1.0,
    echo_shift: -120.0,
    until: 600.0,
  }

  expect listen(sounds(each(0..8), [whale]), ignoring_the_bow).present.max() == 1
}

test "a train doesn't live on a sounder's echoes after its own whale has stopped" {
  near_the_edge = Clicker { ..sounder, bearing: 25.0, echo_chance: 1.0, echo_shift: -120.0 }
  whale = Clicker { bearing: 32.0, interval: 0.8, strength: 124.0 }
  heard = sounds(each(0..8), [Clicker { ..near_the_edge, miss_chance: 0.0 }, whale])
  outcome = listen(heard, ignoring_the_bow)
  expect outcome.whales.size == 1 and outcome.present.last() == 0
}

test "a whale that moves into the ignored sector is reported gone while it's still clicking" {
  whale = Clicker { bearing: 40.0, interval: 0.8, turn_per_second: -0.2, until: 180.0 }
  heard = sounds(each(0..4), [whale])
  expect listen(heard).present.last() == 1

  outcome = listen(heard, ignoring_the_bow)
  expect outcome.whales.size == 1 and outcome.present.last() == 0
}
