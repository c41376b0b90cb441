// The crew has to get the right count of whales. Each test here draws many dives of one kind, from
// fixed seeds, and lists the seeds of those that are miscounted.

import random
import /core/samples { usual }
import /core/settings { Settings }
import ./scenes { Dive, miscounted }
import ./sea { Clicker, between, listen, sounds }

test "echoes within the limits add no whale, whatever the limits and the detector" {
  wrong = miscounted(60, (edit rng) => {
    settings = Settings {
      ..usual,
      max_echo_delay_us: rng.between(20_000, 200_000),
      max_echo_shift_us: between(edit rng, 200.0, 2000.0),
      difference_jitter_us: between(edit rng, 3.0, 20.0),
    }

    whale = Clicker {
      bearing: between(edit rng, 20.0, 160.0),
      interval: between(edit rng, 0.4, 1.5),
      difference_jitter: settings.difference_jitter_us,
      echo_chance: between(edit rng, 0.7, 1.0),
      echo_delay: between(edit rng, 0.002, 0.02),
      until: 180.0,
    }

    Dive { whales: [whale], settings }
  })

  expect wrong == []
}

test "echoes within the default limits add no whale, at any spacing" {
  wrong = miscounted(60, (edit rng) => {
    // Much wider, and the arrival differences wouldn't fit in a click.
    spacing_m = 10.0.pow(between(edit rng, -0.3, 3.0))
    stretch = spacing_m / 3.0

    // This leaves room for the detector's error, which would take an echo outside the limit.
    widest_shift_us = 200.0 * max(stretch, 1.0) - 100.0
    whales = List.filled_by(rng.between(1, 3), n => Clicker {
      bearing: 45.0 * F64(n) + between(edit rng, 35.0, 55.0),
      interval: between(edit rng, 0.4, 1.5),
      difference_jitter: 15.0 / stretch,
      echo_chance: between(edit rng, 0.7, 1.0),
      echo_delay: between(edit rng, 0.002, 0.039),
      echo_shift: between(edit rng, -widest_shift_us, widest_shift_us) / stretch,
    })

    Dive { whales, settings: Settings { spacing_m } }
  })

  expect wrong == []
}

// A whale with echoes from anywhere within the limits, which are heard even if their clicks aren't.
fn often_missed(edit rng: random.Rng) -> Clicker {
  Clicker {
    bearing: between(edit rng, 40.0, 140.0),
    interval: between(edit rng, 0.4, 1.5),
    miss_chance: between(edit rng, 0.1, 0.25),
    echo_chance: between(edit rng, 0.6, 1.0),
    echo_delay: between(edit rng, 0.002, 0.039),
    echo_shift: between(edit rng, -160.0, 160.0),
    echo_loss: between(edit rng, 3.0, 15.0),
    has_orphans: true,
    until: 300.0,
  }
}

test "the echoes of missed clicks seldom add a whale, wherever they fall within the limits" {
  expect miscounted(100, (edit rng) => Dive { whales: [often_missed(edit rng)] }).size <= 2
}

test "a real whale is counted where another's echoes fall" {
  wrong = List.filled_by(30, seed => seed).filter(seed => {
    var rng = random.new(seed)
    whale = Clicker { ..often_missed(edit rng), bearing: 60.0, echo_shift: -150.0, until: 90.0 }
    behind = Clicker {
      bearing: 65.0,
      interval: between(edit rng, 0.5, 1.3),
      strength: whale.strength - whale.echo_loss,
      from: 20.0,
      until: 90.0,
    }

    outcome = listen(sounds(seed, [whale, behind]))
    outcome.most_trains_at_once() != 2 or outcome.share_in_trains(1) < 0.7
  })

  expect wrong.size <= 1
}

test "a whale that's near another is mostly counted, even if the limit on echoes is long" {
  set_time_limit(120s)
  whale = Clicker { bearing: 60.0, interval: 0.5, echo_delay: 0.26, until: 300.0 }
  near = Clicker { ..whale, bearing: 65.0, interval: 0.65, strength: 124.0 }
  settings = Settings { ..usual, max_echo_delay_us: 270_000 }
  counts =
    List.filled_by(60, seed => listen(sounds(seed, [whale, near]), settings).most_trains_at_once())

  // It's about four in five, and this leaves room for chance.
  expect counts.count(count => count == 2) >= 38
}

test "a whale is one train at any pace, even if it's three times as unsteady as the settings say" {
  wrong = miscounted(60, (edit rng) => {
    whale = Clicker {
      bearing: between(edit rng, 20.0, 160.0),
      interval: between(edit rng, 0.5, 1.8),
      jitter: between(edit rng, 0.05, 0.15),
      wander: 0.0,
      until: 300.0,
    }

    Dive { whales: [whale] }
  })

  expect wrong == []
}

test "two or three whales that differ only in rhythm are all counted" {
  wrong = miscounted(60, (edit rng) => {
    bearing = between(edit rng, 5.0, 175.0)
    whale_count = rng.between(2, 3)
    quickest = if whale_count == 2 {
      between(edit rng, 0.3, 0.6)
    } else {
      between(edit rng, 0.45, 0.6)
    }

    ratio = between(edit rng, 1.25, 1.45)
    Dive {
      whales: List.filled_by(whale_count, n => Clicker {
        bearing,
        interval: quickest * ratio.powi(n),
      }),
    }
  })

  expect wrong == []
}
