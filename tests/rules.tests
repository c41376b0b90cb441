// Checks the rules in NOTES.md on generated calls, from the outside and by brute force.

import /clicktrains { Separator }
import /core/click { Click }
import /core/report { Label, Report, Train }
import /core/samples { usual }
import /core/settings { Sector, Settings }
import ./helpers { joined, reports_on }
import ./model { Model, is_ignored, trails }
import ./sea { Clicker, Noise, sounds }

// There are few values of each kind, so that runs collide, and gaps often fall right on a limit.
table Gap       | us: Int {
  tie           | 0
  echo_limit    | 40_000
  under_minimum | 249_999
  minimum       | 250_000
  usual         | 500_000
  slow          | 2_500_000
}

table Source | strength_db: F64 | difference_us: F64 {
  near       | 130.0            | 500.0
  behind_it  | 122.0            | 500.0
  beside_it  | 130.0            | 560.0
  astern     | 125.0            | -2000.0
}

type Count = Int where 1 <= it <= 12

type Missed = Int where 0 <= it <= 6

// Evenly spaced clicks, which begin some time after the previous run began. Some more follow after
// a gap of missed ones.
data Run { offset: Gap, gap: Gap, count: Count, source: Source, missed: Missed, later: Missed }

// This is enough runs to collide in every way, and few enough to be quick.
type Runs = List<Run> where it.size <= 24

data Tuning { min_clicks: Int, max_missed: Int, max_hypotheses: Int }
  where 3 <= min_clicks <= 5 and 0 <= max_missed <= 4 and 1 <= max_hypotheses <= 8

fn clicks_of(runs: [Run]) -> List<Click> {
  var clicks = List<Click>(), start = 0
  for run in runs {
    start += run.offset.us
    for n in 0..run.count + run.later {
      beat = if n < run.count { n } else { n + run.missed }
      clicks.push(Click {
        time_us: start + beat * run.gap.us,
        strength_db: run.source.strength_db,
        difference_us: run.source.difference_us,
      })
    }
  }

  clicks.sorted_by(click => click.time_us)
}

fn in_one_batch(clicks: [Click], settings: Settings) -> Report {
  (early, late) = reports_on(clicks, settings)
  var model = Model.new(settings)
  end_us = clicks.last()?.time_us else 0
  model.expect_report(early, end_us)
  model.expect_last_report(late, end_us)
  joined([early, late])
}

// It also advances the clock between clicks, and makes calls that are refused.
fn one_by_one(clicks: [Click], settings: Settings) -> Report {
  var separator = Separator.new(settings), reports = List<Report>(), now = 0
  var told = Told {}
  for click in clicks {
    halfway = now + (click.time_us - now) / 2
    reports.push(told.checked(separator.advance(halfway), halfway, settings))
    out_of_order = [click, Click { ..click, time_us: 10.pow(18) }, Click { ..click, time_us: 0 }]
    expect separator.push(out_of_order) fails _
    reports.push(told.checked(separator.push([click]), click.time_us, settings))
    now = click.time_us
  }

  joined(reports + [separator.finish()])
}

// What the host has been told so far: the labels in each train that hasn't fallen silent.
type Told { members: Map<Size, List<Label>> = Map() }

// Checks the trains of a report that came at `now`, and returns it.
fn Told.checked(edit self, take report: Report, now: Int, settings: Settings) -> Report {
  for label in report.labels {
    if label.verdict is :in_train(id, _) { @members.get_or_insert(id, []).push(label) }
  }

  for train in report.silent + report.clicking { expect_summary(train, @members[train.id]) }
  @members.retain((id, _) => not report.silent.any(train => train.id == id))
  expect report.clicking.map(train => train.id) == @members.keys()

  // A train is only clicking if its next click may still be waiting for a verdict.
  for train in report.clicking {
    expect now - train.last_click_us
      <= settings.settle_delay_us + longest_gap_after(@members[train.id], settings)
  }

  report
}

// A train's interval is no longer than the widest gap that it has had. It can miss `max_missed`
// clicks, and the next can be half an interval late.
fn longest_gap_after(members: [Label], settings: Settings) -> Int {
  gaps = List.filled_by(members.size - 1, at => gap_before(members, at + 1))
  widest = gaps.max() else return settings.max_interval_us
  (2 * settings.max_missed + 3) * min(widest, settings.max_interval_us) / 2
}

fn gap_before(members: [Label], index: Size) -> Int {
  members[index].click.time_us - members[index - 1].click.time_us
}

fn expect_rules(clicks: [Click], settings: Settings) {
  report = in_one_batch(clicks, settings)
  expect one_by_one(clicks, settings) == report
  expect report.labels.map(label => label.click) == clicks

  var members = Map<Size, List<Label>>()
  for number, label in report.labels {
    expect label.number == number
    if is_ignored(label.click, settings) {
      expect label.verdict == :unassigned
      continue
    }

    match label.verdict {
      :in_train(id, bearing) => {
        expect 0.0 <= bearing <= 180.0
        members.get_or_insert(id, []).push(label)
      }
      :echo(source) => {
        expect source < number and trails(label.click, clicks[source], settings)
        expect not is_ignored(clicks[source], settings)
      }
      :unassigned => {
        for earlier in clicks[..number] {
          if trails(label.click, earlier, settings) { expect is_ignored(earlier, settings) }
        }
      }
    }
  }

  trains = (report.silent + report.clicking).sorted_by(train => train.id)
  expect trains.map(train => train.id) == members.keys()
  for train in trains { expect_train(train, members[train.id], clicks, settings) }

  // At the end, a train is only clicking if it could have gone on, and only silent if it couldn't.
  end_us = clicks.last()?.time_us else 0
  for train in report.clicking {
    expect end_us - train.last_click_us <= longest_gap_after(members[train.id], settings)
  }

  for train in report.silent {
    expect end_us - train.last_click_us > (settings.max_missed + 1) * settings.min_interval_us
  }
}

fn may_be_echo(number: Size, clicks: [Click], settings: Settings) -> Bool {
  clicks[..number].any(earlier => trails(clicks[number], earlier, settings))
}

fn expect_summary(train: Train, members: [Label]) {
  last = members[members.size - 1]
  expect train.click_count == members.size
  expect train.first_click_us == members[0].click.time_us
    and train.last_click_us == last.click.time_us
  expect last.verdict == :in_train(train.id, train.bearing_degrees)
}

fn expect_train(train: Train, members: [Label], clicks: [Click], settings: Settings) {
  expect_summary(train, members)
  expect members.size >= settings.min_clicks
  expect not members[..settings.min_clicks].any(
    label => may_be_echo(label.number, clicks, settings)
  )
  for index in 1..members.size {
    expect settings.min_interval_us
      <= gap_before(members, index)
      <= longest_gap_after(members[..index], settings)
    expect not (may_be_echo(members[index - 1].number, clicks, settings)
      and may_be_echo(members[index].number, clicks, settings))
  }
}

test "the rules hold for runs of clicks that collide" (runs: Runs, tuning: Tuning) {
  expect_rules(clicks_of(runs), Settings {
    ..usual,
    min_clicks: tuning.min_clicks,
    max_missed: tuning.max_missed,
    max_hypotheses: tuning.max_hypotheses,
  })
}

// The sources are at 75.5, 73.7 and 180 degrees, so a sector's edge can fall between a click and
// its echo.
table Ignored | lower_degrees: F64 | upper_degrees: F64 {
  near        | 75.0               | 80.0
  beside_it   | 0.0                | 75.0
  astern      | 180.0              | 180.0
}

test "the rules hold when some of the runs are ignored" (runs: Runs, ignored: Ignored) {
  sector = Sector { lower_degrees: ignored.lower_degrees, upper_degrees: ignored.upper_degrees }
  expect_rules(clicks_of(runs), Settings { ..usual, ignored_sector: sector })
}

test "the rules hold in a busy sea" (seed: Int) {
  whales = [0.26, 0.6, 1.1].map(interval => Clicker {
    bearing: 60.0,
    interval,
    until: 25.0,
    miss_chance: 0.2,
  })

  clicks = sounds(seed, whales, [Noise { per_second: 2.0, until: 40.0 }]).map(sound => sound.click)
  expect_rules(clicks, Settings { ..usual, max_hypotheses: 8 })
}

test "the rules hold with any settings that are accepted" (settings: Settings, runs: Runs) {
  settings.check() catch _ { return }

  // Thousands of hypotheses would only make the test slow.
  expect_rules(clicks_of(runs), Settings {
    ..settings,
    max_hypotheses: min(settings.max_hypotheses, 64),
  })
}

test "the rules hold for any clicks" (clicks: List<Click>) {
  expect_rules(clicks.sorted_by(click => click.time_us), usual)
}
