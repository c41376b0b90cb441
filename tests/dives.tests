// Following whales through their pauses, in the simulated sea. whales.tests has the exact rules.

import ./scenes { dive }
import ./sea { Clicker, Sound, listen, sounds }

// One whale from 60 degrees, which is heard from another bearing after a pause.
fn coming_back(seed: Int, pause_seconds: F64, bearing: F64) -> List<Sound> {
  from = 60.0 + pause_seconds
  whale = Clicker { bearing: 60.0, interval: 0.8 }
  sounds(seed, [whale, Clicker { ..whale, bearing, from, until: from + 60.0 }])
}

test "four whales that pause make many trains, and are counted as four throughout" {
  outcome = listen(dive(each(0..4), 30.0))
  expect outcome.trains.size >= 25 and outcome.whales.size == 4
  expect outcome.present[20..].all(count => count == 4)
}

test "a whale is followed through a small turn of the boat, but not a large one" {
  seed = each(0..4)
  expect listen(coming_back(seed, 20.0, 72.0)).whales.size == 1
  expect listen(coming_back(seed, 20.0, 78.0)).whales.size == 2
}

test "a whale's next dive is a new whale, which isn't present along with the old" {
  outcome = listen(coming_back(each(0..4), 600.0, 60.0))
  expect outcome.whales.size == 2 and outcome.present.max() == 1
}
