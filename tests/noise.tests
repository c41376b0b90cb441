// Noise, which mustn't be counted as a whale, hide one, or keep one from going.

import random
import /core/samples { usual }
import /core/settings { MissCount, Sector, Settings }
import ./scenes { dive_seconds, expect_separated, lone, seed_count, timely_silences }
import ./sea { Clicker, Noise, between, listen, sounds }

fn expect_no_train(noises: [Noise]) {
  expect listen(sounds(each(0..seed_count), [], noises)).trains.is_empty()
}

test "scattered noise makes no train" { expect_no_train([Noise { per_second: each(1.0, 10.0) }]) }

test "noise from one bearing makes no train" {
  expect_no_train([Noise { per_second: each(1.0, 3.0, 10.0), bearing: 20.0 }])
}

const reef = Noise { per_second: 1.0, bearing: 90.0, reach: 10.0, strength_jitter: 3.0 }

test "noise from a band of bearings makes no train" {
  expect_no_train([Noise { ..reef, per_second: each(1.0, 3.0), until: 600.0 }])
}

test "noise seldom adds a whale, whatever its bearings, its strengths and the ignored sector" {
  set_time_limit(120s)
  wrong = List.filled_by(60, seed => seed).filter(seed => {
    var rng = random.new(seed)
    bearing = between(edit rng, 0.0, 180.0)
    noise = Noise {
      per_second: 10.0.pow(between(edit rng, -0.5, 0.7)),
      bearing,
      reach: 90.0 * rng.float().powi(3),
      strength_jitter: between(edit rng, 0.0, 6.0),
      until: 300.0,
    }

    sector = Sector { lower_degrees: 0.0, upper_degrees: bearing }
    settings = Settings { ..usual, ignored_sector: if seed % 3 == 0 { sector } else { none } }

    not listen(sounds(seed, [], [noise]), settings).trains.is_empty()
  })

  expect wrong.size <= 3
}

test "a whale is found in a band of noise" {
  whale = Clicker { ..lone, bearing: 90.0, strength: 125.0 }
  expect listen(sounds(each(0..seed_count), [whale], [reef])).share_in_trains(0) >= 0.9
}

test "a whale is found on a noisy bearing" {
  expect_separated(0.85, [lone], [Noise { per_second: 2.0, bearing: lone.bearing }])
}

test "a whale is found among thirty stray clicks a second" {
  expect_separated(
    0.85,
    [Clicker { ..lone, until: 30.0 }],
    [Noise { per_second: 30.0, until: 30.0 }],
  )
}

test "a train seldom lives on stray clicks after its whale has stopped" {
  noise = Noise { per_second: 10.0, until: 25.0 }
  expect timely_silences(60, [Clicker { ..lone, until: 15.0 }], [noise]) >= 48
}

test "a whale that stops among strays is reported gone, with any max_missed that's allowed" {
  max_missed = MissCount.of(each(0..=100)) else return
  settings = Settings {
    ..usual,
    max_missed,
    settle_delay_us: max((max_missed + 2) * 2_500_000, 15_000_000),
  }

  whale = Clicker { bearing: 60.0, interval: 1.0 }
  noise = Noise { per_second: 1.0, until: F64(dive_seconds) }
  outcome = listen(sounds(each(0..8), [whale], [noise]), settings)
  expect outcome.whales.size == 1 and outcome.present.last() == 0
}
