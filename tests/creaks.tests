// Creaks, whose clicks come too fast for a train and mustn't be counted as whales.

import random
import /core/click { Click }
import /core/settings { Settings }
import ./helpers { click_at, report_on, sizes_of }
import ./scenes { Dive, expect_separated, lone, miscounted, seed_count, trains_on_a_wide_array }
import ./sea { Clicker, between, listen, sounds }

// A hundred clicks 0.3 seconds apart, each followed by pulses that grow weaker.
fn with_pulses(pulse_count: Size) -> List<Click> {
  List
    .filled_by(100, n => n * 300_000)
    .flat_map(time_us => List.filled_by(pulse_count + 1, n => Click {
      time_us: time_us + n * 4000,
      strength_db: 130.0 - F64(n),
      difference_us: 1000.0,
    }))
}

test "a fast whale with five pulses after each click is a train, and with six it's a creak" {
  five = report_on(with_pulses(5))
  expect sizes_of(five.silent + five.clicking) == [100]

  six = report_on(with_pulses(6))
  expect six.silent.is_empty() and six.clicking.is_empty() and six.labels.size == 700
  for label in six.labels {
    if label.number % 7 == 0 {
      expect label.verdict == :unassigned
    } else {
      expect label.verdict is :echo(_)
    }
  }
}

test "two whales that keep in step, one just behind the other, aren't taken for a creak" {
  interval_us = each(400_000, 500_000, 600_000, 1_000_000)
  lag_us = each(60_000, 100_000, 150_000)
  clicks = List.filled_by(40, n => n * interval_us).flat_map(time_us => [
    click_at(time_us),
    Click { ..click_at(time_us + lag_us), strength_db: 112.0 },
  ])

  expect sizes_of(report_on(clicks).clicking) == [40, 40]
}

test "whales on one bearing aren't taken for a creak" {
  expect_separated(0.6, [0.31, 0.43].map(interval => Clicker { ..lone, interval }))

  // Three that are so alike may swap trains, so only their count is sure.
  three = [0.5, 0.7, 0.9].map(interval => Clicker { ..lone, interval })
  expect listen(sounds(each(0..seed_count), three)).trains.size == 3
}

test "a creak isn't split into many trains" {
  creak = Clicker { ..lone, interval: each(0.02, 0.05, 0.1, 0.18), until: 12.0 }
  expect listen(sounds(each(0..seed_count), [creak])).trains.is_empty()
}

test "a creak makes no train on a wide array, while its bearing turns" {
  creak = Clicker { bearing: 80.0, interval: 0.12, turn_per_second: 0.5, until: 12.0 }
  expect trains_on_a_wide_array(each(0..seed_count), creak) == 0
}

test "a whale is counted and a creak isn't, whatever the spacing, the detector and the boat" {
  wrong = miscounted(60, (edit rng) => {
    settings = Settings {
      spacing_m: between(edit rng, 1.0, 50.0),
      difference_jitter_us: between(edit rng, 1.0, 20.0),
      turn_jitter_degrees_per_s: between(edit rng, 0.3, 3.0),
    }

    // The error is stretched along with the differences.
    difference_jitter = settings.difference_jitter_us * 3.0 / settings.spacing_m
    whale = Clicker {
      bearing: between(edit rng, 30.0, 80.0),
      interval: between(edit rng, 0.4, 1.2),
      difference_jitter,
    }

    creak = Clicker {
      bearing: 120.0,
      interval: between(edit rng, 0.05, 0.15),
      difference_jitter,
      turn_per_second: between(edit rng, -0.5, 0.5),
      until: 10.0,
    }

    Dive { whales: [whale], creaks: [creak], settings }
  })

  expect wrong == []
}

test "a whale that speeds up into a creak is seldom counted twice" {
  whale = Clicker { ..lone, interval: 0.6, halving_time: 2.0, until: 45.0 }
  counts = List.filled_by(40, seed => listen(sounds(seed, [whale])).trains.size)
  expect counts.count(count => count == 1) >= 38
}

test "a creak seldom adds a whale, however quickly the clicks speed up into it" {
  wrong = miscounted(100, (edit rng) => {
    halving_time = between(edit rng, 0.5, 8.0)
    whale = Clicker {
      bearing: between(edit rng, 20.0, 160.0),
      interval: between(edit rng, 0.5, 1.0),
      halving_time,
      until: 35.0 + 5.0 * halving_time,
    }

    Dive { whales: [whale] }
  })

  expect wrong.size <= 3
}

test "a lone whale is found, and found again after a creak, at any pace and however unsteady" {
  seed = each(0..40)
  var rng = random.new(seed)
  whale = Clicker {
    bearing: between(edit rng, 20.0, 160.0),
    interval: between(edit rng, 0.4, 1.8),
    jitter: between(edit rng, 0.05, 0.15),
    wander: 0.0,
    strength_jitter: 3.0,
    difference_jitter: 20.0,
    echo_chance: between(edit rng, 0.0, 0.7),
  }

  creak_end = 60.0 + between(edit rng, 2.0, 10.0)
  creak = Clicker { ..whale, interval: between(edit rng, 0.05, 0.1), from: 60.0, until: creak_end }
  again = Clicker { ..whale, from: creak_end + between(edit rng, 1.0, 10.0), until: 180.0 }
  heard = sounds(seed, [whale, again, creak])

  outcome = listen(heard)
  expect outcome.whales.size == 1 and outcome.present.last() == 1
  expect outcome.share_in_trains(0) >= 0.7 and outcome.share_in_trains(1) >= 0.7
}
