// Ignoring the clicks from one sector of bearings.

import /clicktrains { OutOfOrder, Separator }
import /core/click { Click }
import /core/report { Label, Report, Verdict }
import /core/samples { usual }
import /core/settings { Bearing, Sector, Settings }
import ./helpers { report_on, run, second, sizes_of }
import ./model { is_ignored, trails }
import ./sea { Clicker, Noise, sounds }

fn ignoring(lower_degrees: Bearing, upper_degrees: Bearing) -> Settings {
  Settings { ..usual, ignored_sector: Sector { lower_degrees, upper_degrees } }
}

fn verdicts_on(clicks: [Click], settings: Settings) -> List<Verdict> {
  report_on(clicks, settings).labels.map(label => label.verdict)
}

test "a sounder in the sector isn't counted as a whale" {
  clicks = run(0, 1000.0) + run(500_000, 1950.0)
  expect report_on(clicks, usual).present.size == 2
  expect report_on(clicks, ignoring(0.0, 20.0)).present == report_on(run(0, 1000.0), usual).present
}

// Returns whether a run is all unassigned. If it isn't, it has to be one train.
fn ignores_run(difference_us: F64, settings: Settings) -> Bool {
  report = report_on(run(0, difference_us), settings)
  if report.labels.count(label => label.verdict == :unassigned) == 10 { return true }
  expect sizes_of(report.clicking) == [10]
  false
}

test ignores_run {
  // Both ends are included, and the bearing isn't rounded.
  0.0, ignoring(80.0, 90.0)       => true
  0.0, ignoring(90.0, 100.0)      => true
  0.0, ignoring(90.0, 90.0)       => true
  0.0, ignoring(90.1, 100.0)      => false
  0.0, ignoring(80.0, 89.999_999) => false
  1000.0, ignoring(60.0, 60.0)    => true
  -1000.0, ignoring(120.0, 120.0) => true
  1950.0, ignoring(12.83, 12.84)  => true
  1950.0, ignoring(12.84, 13.0)   => false
  // A difference that's too wide is from dead ahead or dead astern.
  2050.0, usual                   => false
  2050.0, ignoring(0.0, 0.0)      => true
  2050.0, ignoring(0.001, 180.0)  => false
  -2050.0, ignoring(0.0, 0.0)     => false
  -2050.0, ignoring(170.0, 180.0) => true
  -2050.0, ignoring(180.0, 180.0) => true
  // The bearing follows the spacing and the speed of sound.
  1000.0, Settings { ..ignoring(0.0, 20.0), spacing_m: 1.5 } => true
  1000.0, Settings { ..ignoring(0.0, 20.0), sound_speed_m_per_s: 3000.0 } => true
  // The ends are included even where the widest difference isn't exact.
  400.0, Settings { ..ignoring(60.0, 70.0), spacing_m: 1.2 } => true
  -400.0, Settings { ..ignoring(110.0, 120.0), spacing_m: 1.2 } => true
  1800.0, Settings { ..ignoring(0.0, 0.0), spacing_m: 2.7 } => true
  -1800.0, Settings { ..ignoring(180.0, 180.0), spacing_m: 2.7 } => true
  400.0, Settings { ..ignoring(60.001, 70.0), spacing_m: 1.2 } => false
  1799.0, Settings { ..ignoring(0.0, 0.0), spacing_m: 2.7 } => false
}

type InnerBearing = F64 where 0.01 <= it <= 179.99

test "a narrow sector holds just the clicks from its own bearing" (bearing: InnerBearing) {
  difference_us = 2000.0 * bearing.to_radians().cos()
  expect ignores_run(difference_us, ignoring(bearing - 0.001, bearing + 0.001))
  expect not ignores_run(difference_us, ignoring(0.0, bearing - 0.001))
  expect not ignores_run(difference_us, ignoring(bearing + 0.001, 180.0))
}

// On a much shorter array, ten clicks make no train even if they're not ignored.
type Millimeters = Int where 100 <= it <= 1_000_000
type SoundSpeed = Int where 1400 <= it <= 1600
type Degrees = Int where 0 <= it <= 180

test "a sector has both its ends at any spacing, and nothing a thousandth of a degree outside" (
  millimeters: Millimeters,
  speed: SoundSpeed,
  drawn: Degrees,
) {
  bearing = F64(each(0, 60, 90, 120, 180, drawn))
  difference_us = F64(millimeters * 1000) / F64(speed) * bearing.to_radians().cos()
  array = Settings { spacing_m: F64(millimeters) / 1000.0, sound_speed_m_per_s: F64(speed) }
  for (lower_degrees, upper_degrees, is_inside) in [
    (bearing, 180.0, true),
    (0.0, bearing, true),
    (bearing + 0.001, 180.0, false),
    (0.0, bearing - 0.001, false),
  ] {
    if lower_degrees > upper_degrees { continue }
    settings = Settings { ..array, ignored_sector: Sector { lower_degrees, upper_degrees } }
    expect ignores_run(difference_us, settings) == is_inside
  }
}

test "an ignored click is no echo, and no echo names it" {
  // A difference of 1900 is just inside the sector, and 1850 is just outside it.
  differences = each((1950.0, 1950.0), (1850.0, 1900.0), (1900.0, 1850.0), (9000.0, 9000.0))
  clicks = [
    Click { time_us: 0, strength_db: 130.0, difference_us: differences.0 },
    Click { time_us: 15_000, strength_db: 124.0, difference_us: differences.1 },
  ]

  expect verdicts_on(clicks, usual) == [:unassigned, :echo(0)]
  expect verdicts_on(clicks, ignoring(0.0, 20.0)) == [:unassigned, :unassigned]
}

test "the echoes of ignored clicks start no train, even from outside the sector" {
  // A missed ping leaves its echo with nothing to trail, and that mustn't start one either.
  pings = run(0, 1900.0)[each(0, 1, 4)..]
  clicks = pings + run(15_000, 1850.0, 124.0)
  expect verdicts_on(clicks, ignoring(0.0, 20.0)) == List.filled(clicks.size, Verdict.unassigned)
}

test "a run that's just beyond a limit on the echoes of ignored clicks is a train" {
  beyond = each(run(40_001, 1850.0), run(15_000, 1699.0), run(15_000, 1850.0, 133.1))
  report = report_on(run(0, 1900.0) + beyond, ignoring(0.0, 20.0))
  expect sizes_of(report.clicking) == [10]
}

// Returns the size of each train, for a run that's just behind an ignored click at some seconds.
fn sizes_behind_pings(seconds: [Size]) -> List<Size> {
  clicks = seconds.map(at => run(0, 1900.0)[at]) + run(15_000, 1850.0)
  sizes_of(report_on(clicks, ignoring(0.0, 20.0)).clicking)
}

test "a train that has begun takes clicks that trail ignored ones, but no two in a row" {
  expect sizes_behind_pings([5, 7]) == [10]
  expect sizes_behind_pings([6, 7]) == [9]
}

test "a click is ignored by its own bearing, so a train that moves into the sector falls silent" {
  clicks = List.filled_by(20, n => Click {
    time_us: n * second,
    strength_db: 130.0,
    difference_us: 1000.0 + 10.0 * F64(n),
  })

  report = report_on(clicks, ignoring(0.0, 56.5))
  expect report.silent.map(train => (train.click_count, train.last_click_us)) == [(11, 10 * second)]
  expect report.labels[11..].all(label => label.verdict == :unassigned)
}

test "an ignored click moves the clock, has to be in order and waits for its turn" {
  var separator = Separator.new(ignoring(0.0, 20.0))
  _ = separator.push(run(0, 1000.0))

  ping = Click { time_us: 85 * second, strength_db: 130.0, difference_us: 1950.0 }
  report = separator.push([ping])
  expect report.gone.map(whale => whale.id) == [0] and report.labels.size == 10
  expect separator.push([Click { ..ping, time_us: 84 * second }]) fails OutOfOrder {
    time_us: 84_000_000,
    latest_us: 85_000_000,
  }

  label = Label { number: 10, click: ping, verdict: :unassigned }
  if each(true, false) {
    expect separator.finish().labels == [label]
  } else {
    expect separator.advance(100 * second).labels.is_empty()
    expect separator.advance(100 * second + 1).labels == [label]
  }
}

// Each report has to match that of a separator with no sector, which is told only the time of an
// ignored click.
fn expect_as_if_unheard(clicks: [Click], settings: Settings) {
  var separator = Separator.new(settings)
  var plain = Separator.new(Settings { ..settings, ignored_sector: none })
  var numbers = List<Size>()
  for number, click in clicks {
    expected = if is_ignored(click, settings) {
      plain.advance(click.time_us)
    } else {
      numbers.push(number)
      plain.push([click])
    }

    expect without_ignored(separator.push([click]), settings) == renumbered(expected, numbers)
  }

  expect without_ignored(separator.finish(), settings) == renumbered(plain.finish(), numbers)
}

fn without_ignored(report: Report, settings: Settings) -> Report {
  Report { ..report, labels: report.labels.filter(label => not is_ignored(label.click, settings)) }
}

fn renumbered(report: Report, numbers: [Size]) -> Report {
  labels = report.labels.map(label => Label {
    number: numbers[label.number],
    click: label.click,
    verdict: if label.verdict is :echo(source) { :echo(numbers[source]) } else { label.verdict },
  })

  Report { ..report, labels }
}

// Leaves out the one exception, which is a click outside the sector that trails one inside it.
fn without_escaped_echoes(clicks: [Click], settings: Settings) -> List<Click> {
  var kept = List<Click>(), ignored = List<Click>()
  for click in clicks {
    if is_ignored(click, settings) {
      ignored.push(click)
    } else if ignored.any(earlier => trails(click, earlier, settings)) {
      continue
    }

    kept.push(click)
  }

  kept
}

// With few hypotheses, any change in their ranking is likelier to show.
type Hypotheses = Int where 1 <= it <= 8

test "the other clicks are sorted as though the ignored ones had never been heard" (
  seed: Int,
  max_hypotheses: Hypotheses,
) {
  // Around the sector's edge are a whale that crosses it, a creak just inside and a whale outside.
  whales = [
    Clicker { bearing: 66.0, interval: 0.7, turn_per_second: -0.4, until: 30.0, miss_chance: 0.2 },
    Clicker { bearing: 59.0, interval: 0.12, from: 5.0, until: 15.0 },
    Clicker { bearing: 61.0, interval: 0.5, from: 8.0, until: 25.0 },
    Clicker { bearing: 20.0, interval: 1.0, until: 40.0 },
  ]

  clicks = sounds(seed, whales, [Noise { per_second: 3.0, until: 40.0 }]).map(sound => sound.click)
  settings = Settings { ..ignoring(0.0, 60.0), max_hypotheses }
  expect_as_if_unheard(without_escaped_echoes(clicks, settings), settings)
}
