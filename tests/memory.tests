// A crew listens all day, so what the separator keeps mustn't grow with the time. These tests weigh
// the whole separator, so they cover any list that's added to it later. They play the same lap of
// clicks over and over, so that no lap needs more than another, and even a slow leak shows.

import bytes
import /clicktrains { Separator }
import /core/click { Click }
import /core/samples { usual }
import /core/settings { Sector, Settings }
import ./sea { Clicker, Noise, sounds }

// No click is kept for longer than this, with the default settings.
const lap_us = 30_000_000
const lap_count = 8

// Expects no lap to need more memory than the first two did. Returns the size of each train.
fn expect_no_growth(lap: [Click], settings: Settings = usual) -> List<Size> {
  var separator = Separator.new(settings), sizes = List<Size>(), early_peak = 0
  for n in 0..lap_count {
    var peak = 0
    for click in lap {
      time_us = n * lap_us + click.time_us
      silent =
        separator.advance(time_us).silent + separator.push([Click { ..click, time_us }]).silent
      sizes += silent.map(train => train.click_count)
      peak = max(peak, bytes.memory_size(separator) else panic("a separator can be weighed"))
    }

    if n < 2 { early_peak = max(early_peak, peak) } else { expect peak <= early_peak }
  }

  last = separator.finish()
  sizes + (last.silent + last.clicking).map(train => train.click_count)
}

fn lap_of(whales: [Clicker], noises: [Noise]) -> List<Click> {
  sounds(each(0..4), whales, noises)
    .map(sound => sound.click)
    .filter(click => click.time_us < lap_us)
}

test "memory doesn't grow while one whale clicks on and on" {
  // An echo that's unlike its click is remembered, and one that's like it isn't.
  difference_us = each(1000.0, 850.0)
  lap = List.filled_by(60, n => n * 500_000).flat_map(time_us => [
    Click { time_us, strength_db: 130.0, difference_us: 1000.0 },
    Click { time_us: time_us + 15_000, strength_db: 124.0, difference_us },
  ])

  expect expect_no_growth(lap) == [60 * lap_count]
}

test "memory doesn't grow while whales come and go, among creaks and strays" {
  whales = [
    Clicker { bearing: 40.0, interval: 0.5 },
    Clicker { bearing: 80.0, interval: 0.7, until: 12.0 },
    Clicker { bearing: 110.0, interval: 1.0, from: 10.0, until: 25.0 },
    Clicker { bearing: 140.0, interval: 0.1, from: 20.0, until: 24.0 },
  ]

  expect expect_no_growth(lap_of(whales, [Noise { per_second: 2.0 }])).size > 2 * lap_count
}

test "memory doesn't grow while each train is a new whale, which then goes" {
  lap = List.filled_by(10, n => Click {
    time_us: n * 500_000,
    strength_db: 130.0,
    difference_us: 0.0,
  })

  settings = Settings { ..usual, max_pause_us: 5_000_000 }
  expect expect_no_growth(lap, settings) == List.filled(lap_count, 10)
}

test "memory doesn't grow while there's only noise" {
  noises = [Noise { per_second: 2.0 }, Noise { per_second: 3.0, bearing: 20.0 }]
  expect expect_no_growth(lap_of([], noises)).is_empty()
}

test "memory doesn't grow while some or all of the clicks are ignored" {
  sector = Sector { lower_degrees: 0.0, upper_degrees: each(30.0, 180.0) }
  lap = lap_of([Clicker { bearing: 12.0, interval: 1.0 }], [Noise { per_second: 2.0 }])
  expect expect_no_growth(lap, Settings { ..usual, ignored_sector: sector }).is_empty()
}
