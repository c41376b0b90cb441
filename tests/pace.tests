// One whale's pace, which may be slow or fast, unsteady, or suddenly changed.

import /clicktrains { Separator }
import /core/click { Click }
import /core/samples { usual }
import /core/settings { Settings }
import ./helpers { click_at, silent_after, sizes_of }
import ./scenes { Dive, expect_separated, lone, miscounted, seed_count, unsteady }
import ./sea { Clicker, Noise, between, listen, sounds }

type Pace = Int where 250_000 <= it <= 2_500_000
type Missed = Int where 0 <= it <= 4

// Returns the size of each train, for 20 clicks at one pace and 40 at another, with some missed
// halfway through those.
fn sizes_after_change(earlier_us: Pace, later_us: Pace, missed: Missed) -> List<Size> {
  beats = List.filled_by(40, n => if n < 20 { n + 1 } else { n + 1 + missed })
  times =
    List.filled_by(20, n => n * earlier_us) + beats.map(beat => 19 * earlier_us + beat * later_us)
  sizes_of(silent_after(times.map(click_at)))
}

test sizes_after_change {
  500_000, 1_500_000, 1 => [60]
  // The first new interval only just passes for one missed click.
  937_991, 1_610_679, 0 => [60]
}

test "after a change of pace, missed clicks are counted at the new pace" (
  earlier_us: Pace,
  later_us: Pace,
  missed: Missed,
) {
  // Any slower, and the first new interval is itself more than three missed clicks.
  sizes = sizes_after_change(earlier_us, min(later_us, 4 * earlier_us), missed)
  expect sizes == if missed <= 3 { [60] } else { [40, 20] }
}

test "a whale that suddenly changes its pace is still one train" {
  whale = Clicker { ..lone, later_interval: each(0.5, 0.7, 1.4) }
  expect_separated(0.9, [whale], [Noise { per_second: 1.0 }])
}

test "a slow, a fast or an often missed whale makes one train, in light noise" {
  whale = each(
    Clicker { ..lone, interval: 2.2 },
    Clicker { ..lone, interval: 0.3 },
    Clicker { ..lone, miss_chance: 0.3 },
  )
  expect_separated(0.9, [whale], [Noise { per_second: 1.0 }])
}

test "a whale whose intervals go between 0.7 and 0.9 seconds is one whale" {
  intervals_us = [800_000, 900_000, 700_000, 800_000, 700_000, 900_000, 900_000, 700_000]
  var separator = Separator.new(usual), time_us = 0
  for n in 0..100 {
    _ = separator.push([Click { time_us, strength_db: 130.0, difference_us: 1000.0 }])
    time_us += intervals_us[n % intervals_us.size]
  }

  whales = separator.finish().present
  expect whales.map(whale => whale.id) == [0] and whales[0].click_count >= 90
}

test "a whale that's as unsteady as the settings say makes one train for ten minutes" {
  jitter = each(0.05, 0.1)
  whale = Clicker { ..unsteady, jitter, interval: each(0.5, 1.0, 2.0) }
  settings = Settings { ..usual, rhythm_jitter: jitter }
  outcome = listen(sounds(each(0..seed_count), [whale]), settings)
  expect outcome.trains.size == 1 and outcome.agreement(0) >= 0.95
}

// Returns in how many of twenty dives a lone whale is counted as one, with the default settings.
fn counted_once(jitter: F64) -> Size {
  List
    .filled_by(20, seed => listen(sounds(seed, [Clicker { ..unsteady, jitter }])))
    .count(outcome => outcome.most_trains_at_once() == 1)
}

test "a rhythm can be somewhat less steady than the settings say" {
  expect counted_once(0.075) == 20
  expect counted_once(0.1) == 20
}

test "a whale is one train at any pace, even if it's three times as unsteady as the settings say" {
  wrong = miscounted(60, (edit rng) => {
    whale = Clicker {
      bearing: between(edit rng, 20.0, 160.0),
      interval: between(edit rng, 0.5, 1.8),
      jitter: between(edit rng, 0.05, 0.15),
      wander: 0.0,
      until: 300.0,
    }

    Dive { whales: [whale] }
  })

  expect wrong == []
}
