// Telling apart several whales that click at once.

import ./scenes { Dive, expect_separated, lone, miscounted, seed_count, unsteady }
import ./sea { Clicker, Noise, between, listen, sounds }

test "whales that differ only in rhythm are separated" {
  expect_separated(0.8, [lone, Clicker { ..lone, interval: 0.7 }])
}

test "two or three whales that differ only in rhythm are all counted" {
  wrong = miscounted(60, (edit rng) => {
    bearing = between(edit rng, 5.0, 175.0)
    whale_count = rng.between(2, 3)
    quickest = if whale_count == 2 {
      between(edit rng, 0.3, 0.6)
    } else {
      between(edit rng, 0.45, 0.6)
    }

    ratio = between(edit rng, 1.25, 1.45)
    Dive {
      whales: List.filled_by(whale_count, n => Clicker {
        bearing,
        interval: quickest * ratio.powi(n),
      }),
    }
  })

  expect wrong == []
}

test "whales that differ only in strength are separated" {
  outcome = listen(sounds(each(0..seed_count), [lone, Clicker { ..lone, strength: 118.0 }]))
  expect outcome.trains.size == 2 and outcome.agreement(0) >= 0.9

  // While the weaker whale clicks just behind the stronger, it can't be told from an echo, and it's
  // set aside. But it's never taken for the stronger whale.
  expect outcome.agreement(1) >= 0.7
  expect outcome.trains.all(train => outcome.whales_in(train).size == 1)
}

test "whales that differ only in direction are separated" {
  expect_separated(0.95, [lone, Clicker { ..lone, bearing: 68.0 }])
}

test "whales whose bearings cross keep their own trains" {
  expect_separated(0.85, [
    Clicker { ..lone, turn_per_second: 0.5 },
    Clicker { bearing: 90.0, interval: 1.2, turn_per_second: -0.5 },
  ])
}

test "six whales in noise are counted as six" {
  whales = List.filled_by(6, n => Clicker {
    bearing: 30.0 + 22.0 * F64(n),
    interval: 0.5 + 0.25 * F64(n),
    strength: 120.0 + 3.0 * F64(n),
    turn_per_second: 0.1,
  })

  expect_separated(0.9, whales, [Noise { per_second: 2.0 }])
}

test "four whales that are as unsteady as the settings say are counted as four" {
  whales = List.filled_by(4, n => Clicker {
    ..unsteady,
    bearing: 40.0 + 25.0 * F64(n),
    interval: 0.6 + 0.3 * F64(n),
    until: 120.0,
  })

  expect_separated(0.9, whales, [Noise { per_second: 1.0, until: 120.0 }])
}

test "a slow, faint whale is found behind two others" {
  expect_separated(0.7, [
    lone,
    Clicker { ..lone, interval: 0.7, strength: 124.0 },
    Clicker { ..lone, interval: 1.4, strength: 118.0 },
  ])
}
