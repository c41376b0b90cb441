// Echoes from the surface, which trail their clicks and mustn't be counted as whales.

import random
import /core/click { Click }
import /core/report { Verdict }
import /core/samples { usual }
import /core/settings { Settings }
import ./helpers { report_on, second, sizes_of, whales_of }
import ./scenes { Dive, lone, miscounted, seed_count }
import ./sea { Clicker, Noise, between, listen, sounds, stretched }

// A click from 60 degrees at each of 20 seconds, and another from 65 degrees behind each.
fn in_step(lag_us: Int) -> List<Click> {
  List.filled_by(20, n => n * second).flat_map(time_us => [
    Click { time_us, strength_db: 130.0, difference_us: 1000.0 },
    Click { time_us: time_us + lag_us, strength_db: 130.0, difference_us: 845.0 },
  ])
}

test "a whale in step behind another is taken for its echoes, unless it's beyond their limit" {
  close = report_on(in_step(20_000))
  expect sizes_of(close.silent + close.clicking) == [20]
  for label in close.labels {
    if label.number % 2 == 1 { expect label.verdict == :echo(label.number - 1) }
  }

  apart = report_on(in_step(50_000))
  trains = apart.silent + apart.clicking
  expect sizes_of(trains) == [20, 20]
  expect trains.map(train => train.bearing_degrees.round()) == [60.0, 65.0]
}

test "one whale and its echoes make one train, on hydrophones 20 meters apart" {
  clicks = List.filled_by(30, n => n * 1_000_000).flat_map(time_us => [
    Click { time_us, strength_db: 130.0, difference_us: 6000.0 },
    Click { time_us: time_us + 15_000, strength_db: 124.0, difference_us: 5500.0 },
  ])

  report = report_on(clicks, Settings { spacing_m: 20.0 })
  expect sizes_of(report.clicking) == [30]
  for label in report.labels {
    if label.number % 2 == 1 { expect label.verdict == :echo(label.number - 1) }
  }
}

// Returns the verdict on a weaker click that comes just after one with a difference of 0.
fn verdict_when_shifted(settings: Settings, difference_us: F64) -> Verdict {
  click = Click { time_us: 0, strength_db: 130.0, difference_us: 0.0 }
  weaker = Click { time_us: 15_000, strength_db: 124.0, difference_us }
  report_on([click, weaker], settings).labels[1].verdict
}

test verdict_when_shifted {
  Settings { spacing_m: 30.0 }, 2000.0                          => :echo(0)
  Settings { spacing_m: 30.0 }, 2001.0                          => :unassigned
  Settings { spacing_m: 3.0 }, 200.0                            => :echo(0)
  Settings { spacing_m: 3.0 }, 201.0                            => :unassigned
  Settings { spacing_m: 0.5 }, 200.0                            => :echo(0)
  Settings { spacing_m: 0.5 }, 201.0                            => :unassigned
  Settings { spacing_m: 30.0, max_echo_shift_us: 200.0 }, 200.0 => :echo(0)
  Settings { spacing_m: 30.0, max_echo_shift_us: 200.0 }, 201.0 => :unassigned
  Settings { spacing_m: 3.0, max_echo_shift_us: 50.0 }, 51.0    => :unassigned
  Settings { spacing_m: 1_000_000.0 }, 1_000_000.0              => :echo(0)
}

// Any wider, and no arrival difference is outside the limit.
type Spacing = F64 where 0.000_001 <= it <= 14_000.0
type Shift = F64 where 0.000_001 <= it <= 900_000.0

fn expect_shift_limit(settings: Settings, limit_us: F64) {
  side = each(-1.0, 1.0)
  expect verdict_when_shifted(settings, side * 0.999_999 * limit_us) == :echo(0)
  expect verdict_when_shifted(settings, side * 1.000_001 * limit_us) == :unassigned
}

test "an echo may shift by 200 microseconds for each 3 meters, and by 200 at least" (
  spacing_m: Spacing,
) {
  expect_shift_limit(Settings { spacing_m }, 200.0 * max(spacing_m / 3.0, 1.0))
}

test "a limit on the shift that the crew sets holds at any spacing" (
  spacing_m: Spacing,
  limit_us: Shift,
) {
  expect_shift_limit(Settings { spacing_m, max_echo_shift_us: limit_us }, limit_us)
}

test "the default limit on an echo's shift gives the same verdicts as setting it" {
  whales = [
    Clicker { ..lone, echo_shift: 150.0 },
    Clicker { ..lone, interval: 0.7, strength: 124.0 },
  ]
  (spacing_m, limit_us) = each((1.5, 200.0), (3.0, 200.0), (30.0, 2000.0))
  at_3_meters = sounds(each(0..seed_count), whales, [Noise { per_second: 5.0, bearing: 62.0 }])
  heard = stretched(at_3_meters, spacing_m / 3.0)
  settings = Settings { spacing_m, difference_jitter_us: 20.0 * spacing_m / 3.0 }
  expect listen(heard, settings).labels
    == listen(heard, Settings { ..settings, max_echo_shift_us: limit_us }).labels
}

test "a whale and its echoes make one train" {
  outcome = listen(sounds(each(0..seed_count), [Clicker { ..lone, echo_chance: 1.0 }]))
  expect outcome.trains.size == 1 and outcome.agreement(0) >= 0.97
  expect outcome.echoes_found() >= 0.97
}

test "a whale and its echoes make one train, when the limits on an echo are wide" {
  whale = Clicker { ..lone, interval: 0.5, echo_chance: 1.0, echo_delay: 0.01, until: 300.0 }
  settings = Settings { ..usual, max_echo_delay_us: 130_000, max_echo_shift_us: 1000.0 }
  expect listen(sounds(each(0..seed_count), [whale]), settings).trains.size == 1
}

test "echoes within the limits add no whale, whatever the limits and the detector" {
  wrong = miscounted(60, (edit rng) => {
    settings = Settings {
      ..usual,
      max_echo_delay_us: rng.between(20_000, 200_000),
      max_echo_shift_us: between(edit rng, 200.0, 2000.0),
      difference_jitter_us: between(edit rng, 3.0, 20.0),
    }

    whale = Clicker {
      bearing: between(edit rng, 20.0, 160.0),
      interval: between(edit rng, 0.4, 1.5),
      difference_jitter: settings.difference_jitter_us,
      echo_chance: between(edit rng, 0.7, 1.0),
      echo_delay: between(edit rng, 0.002, 0.02),
      until: 180.0,
    }

    Dive { whales: [whale], settings }
  })

  expect wrong == []
}

test "echoes within the default limits add no whale, at any spacing" {
  wrong = miscounted(60, (edit rng) => {
    // Much wider, and the arrival differences wouldn't fit in a click.
    spacing_m = 10.0.pow(between(edit rng, -0.3, 3.0))
    stretch = spacing_m / 3.0

    // This leaves room for the detector's error, which would take an echo outside the limit.
    widest_shift_us = 200.0 * max(stretch, 1.0) - 100.0
    whales = List.filled_by(rng.between(1, 3), n => Clicker {
      bearing: 45.0 * F64(n) + between(edit rng, 35.0, 55.0),
      interval: between(edit rng, 0.4, 1.5),
      difference_jitter: 15.0 / stretch,
      echo_chance: between(edit rng, 0.7, 1.0),
      echo_delay: between(edit rng, 0.002, 0.039),
      echo_shift: between(edit rng, -widest_shift_us, widest_shift_us) / stretch,
    })

    Dive { whales, settings: Settings { spacing_m } }
  })

  expect wrong == []
}

test "a faint whale's train ends with it, and doesn't go on with another's echoes" {
  faint = Clicker { ..lone, interval: 0.9, strength: 124.0, until: 25.0 }
  outcome = listen(sounds(each(0..seed_count), [faint, Clicker { ..lone, echo_chance: 1.0 }]))
  expect outcome.trains.size == 2
  expect outcome.trains[0].last_click_us < 27_000_000
    and outcome.trains[1].last_click_us > 57_000_000
}

test "echoes add no whale to one that pauses briefly and changes its pace" {
  set_time_limit(120s)
  wrong = List.filled_by(500, seed => seed).filter(seed => {
    var rng = random.new(seed)
    (earlier_us, later_us) = (rng.between(400_000, 1_000_000), rng.between(400_000, 1_000_000))
    restart_us = 9 * earlier_us + rng.between(earlier_us, 4 * earlier_us)
    times = List.filled_by(10, n => n * earlier_us)
      + List.filled_by(rng.between(8, 14), n => restart_us + n * later_us)
    clicks = times.map(time_us => Click { time_us, strength_db: 130.0, difference_us: 1000.0 })

    var echoes = List<Click>()
    echo_chance = rng.float()
    for click in clicks {
      if not rng.chance(echo_chance) { continue }
      time_us = click.time_us + rng.between(1, 40_000)
      echoes.push(Click { ..click, time_us, strength_db: 130.0 - 6.0 * rng.float() })
    }

    Set.of(whales_of(clicks + echoes)).size != Set.of(whales_of(clicks)).size
  })

  expect wrong == []
}
