// A slow model of the echoes, the ignored clicks and the whales, from the words of NOTES.md. It
// works the whales out afresh from the verdicts at each report, and never forgets one.

import /core/click { Click }
import /core/report { Label, Report, Train, Whale }
import /core/settings { Settings }

pub fn trails(click: Click, earlier: Click, settings: Settings) -> Bool {
  widest_shift_us = settings.max_echo_shift_us else max(200.0 * settings.spacing_m / 3.0, 200.0)
  click.time_us <= earlier.time_us + settings.max_echo_delay_us
    and (earlier.difference_us - click.difference_us).abs() <= widest_shift_us
    and click.strength_db - earlier.strength_db <= settings.max_echo_gain_db
}

pub fn is_ignored(click: Click, settings: Settings) -> Bool {
  sector = settings.ignored_sector else return false
  widest_us = settings.spacing_m / settings.sound_speed_m_per_s * 1e6

  // A difference is on an end if rounding could have moved it off.
  difference_us = min(max(click.difference_us, -widest_us), widest_us)
  lowest = bearing_of(difference_us + 1e-14 * widest_us, widest_us)
  highest = bearing_of(difference_us - 1e-14 * widest_us, widest_us)
  not (highest < sector.lower_degrees or lowest > sector.upper_degrees)
}

fn bearing_of(difference_us: F64, widest_us: F64) -> F64 {
  if difference_us >= widest_us { return 0.0 }
  if difference_us <= -widest_us { return 180.0 }
  (difference_us / widest_us).acos().to_degrees()
}

// All that the host has been told so far.
pub type Model {
  settings: Settings,
  labels: List<Label> = [],
  silent: List<Train> = [],
  gone: List<Whale> = [],
}

pub fn Model.new(settings: Settings) -> Model { Model { settings } }

// Checks the report of a push or an advance that came at `now`.
pub fn Model.expect_report(edit self, report: Report, now: Int) {
  @expect_whales(report, now, @settings.max_pause_us + @settings.settle_delay_us)
}

pub fn Model.expect_last_report(edit self, report: Report, now: Int) {
  @expect_whales(report, now, @settings.max_pause_us)
}

fn Model.expect_whales(edit self, report: Report, now: Int, patience_us: Int) {
  @labels += report.labels
  @silent += report.silent
  (whales, owners) = @replayed()
  trains = (@silent + report.clicking).sorted_by(train => train.id)
  expect trains.map(train => train.whale) == owners

  due = whales.filter(whale => whale.is_pausing and now > whale.last_click_us + patience_us)
  @gone += report.gone
  expect @gone == due.sorted_by(whale => (whale.last_click_us, whale.id))
  expect report.present == whales.filter(whale => not due.has(whale))
}

// Returns every whale that there has been, and the whale of each train.
fn Model.replayed(self) -> (List<Whale>, List<Size>) {
  var whales = List<Whale>(), owners = List<Size>()
  for label in @labels {
    :in_train(id, bearing_degrees) = label.verdict else continue
    time_us = label.click.time_us
    is_first = id == owners.size
    if is_first {
      owners.push(nearest_fit(whales, time_us, bearing_degrees, @settings) else whales.size)
    }

    earlier = whales.get(owners[id])
    whale = Whale {
      id: owners[id],
      first_click_us: earlier?.first_click_us else time_us,
      last_click_us: time_us,
      click_count: (earlier?.click_count else 0) + 1,
      train_count: owners.count(owner => owner == owners[id]),
      bearing_degrees,
      is_pausing: @silent.any(train => train.id == id and train.last_click_us == time_us),
    }

    if whale.id == whales.size { whales.push(whale) } else { whales[whale.id] = whale }
  }

  (whales, owners)
}

fn nearest_fit(whales: [Whale], time_us: Int, bearing: F64, settings: Settings) -> Size? {
  var nearest: Size? = none, least_swing = F64.infinity()
  for whale in whales {
    swing = max(whale.bearing_degrees, bearing) - min(whale.bearing_degrees, bearing)
    if not whale.is_pausing or swing > settings.max_swing_degrees { continue }
    if time_us < whale.last_click_us + settings.min_interval_us { continue }
    if time_us > whale.last_click_us + settings.max_pause_us { continue }
    if swing < least_swing {
      nearest = whale.id
      least_swing = swing
    }
  }

  nearest
}
