// Ignoring the boat's sounder in simulated dives. sector.tests has the sector's exact rules.

import /core/samples { usual }
import /core/settings { Sector, Settings }
import ./scenes { dive, dive_seconds }
import ./sea { Clicker, listen, sounds }

const ignoring_the_bow = Settings {
  ..usual,
  ignored_sector: Sector { lower_degrees: 0.0, upper_degrees: 30.0 },
}

// It pings once a second from 12 degrees, which is 225 microseconds inside that sector.
const sounder = Clicker {
  bearing: 12.0,
  interval: 1.0,
  jitter: 0.0,
  wander: 0.0,
  until: F64(dive_seconds),
}

test "four whales and a sounder are counted as five, or as four if its sector is ignored" {
  seed = each(0..2)
  heard = (dive(seed, 30.0) + sounds(seed, [sounder])).sorted_by(sound => sound.click.time_us)
  expect listen(heard).present[20..].all(count => count == 5)

  outcome = listen(heard, ignoring_the_bow)
  expect outcome.whales.size == 4 and outcome.present[20..].all(count => count == 4)
}

test "a sounder isn't counted by its echoes, though they come from outside the sector" {
  near_the_edge = Clicker { ..sounder, bearing: 25.0, echo_shift: -120.0 }
  expect listen(sounds(each(0..4), [near_the_edge]), ignoring_the_bow).whales.size == 0
}

test "a whale on the sector's edge isn't counted twice by the echoes of its ignored clicks" {
  whale = Clicker {
    bearing: 30.0,
    interval: 1.0,
    echo_chance: 1.0,
    echo_shift: -120.0,
    until: 600.0,
  }

  expect listen(sounds(each(0..8), [whale]), ignoring_the_bow).present.max() == 1
}

test "a train doesn't live on a sounder's echoes after its own whale has stopped" {
  near_the_edge = Clicker { ..sounder, bearing: 25.0, echo_chance: 1.0, echo_shift: -120.0 }
  whale = Clicker { bearing: 32.0, interval: 0.8, strength: 124.0 }
  heard = sounds(each(0..8), [Clicker { ..near_the_edge, miss_chance: 0.0 }, whale])
  outcome = listen(heard, ignoring_the_bow)
  expect outcome.whales.size == 1 and outcome.present.last() == 0
}

test "a whale that moves into the ignored sector is reported gone while it's still clicking" {
  whale = Clicker { bearing: 40.0, interval: 0.8, turn_per_second: -0.2, until: 180.0 }
  heard = sounds(each(0..4), [whale])
  expect listen(heard).present.last() == 1

  outcome = listen(heard, ignoring_the_bow)
  expect outcome.whales.size == 1 and outcome.present.last() == 0
}
