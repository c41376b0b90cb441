// Exact clicks, and the calls that most tests make on them.

import /clicktrains { Separator }
import /core/click { Click, Time }
import /core/report { Report, Train }
import /core/samples { usual }
import /core/settings { Settings }

pub const second = 1_000_000

// Ten clicks, a second apart. A difference of 0 is a bearing of exactly 90, 1000 is one of 60, and
// 1950 is one of 12.84.
pub fn run(from_us: Int, difference_us: F64, strength_db: F64 = 130.0) -> List<Click> {
  List.filled_by(10, n => Click { time_us: from_us + n * second, strength_db, difference_us })
}

// Pushes the clicks in order of time, and returns that report and the one from ending the
// listening.
pub fn reports_on(clicks: [Click], settings: Settings = usual) -> (Report, Report) {
  var separator = Separator.new(settings)
  early = separator.push(clicks.sorted_by(click => click.time_us))
  (early, separator.finish())
}

// Returns those two reports as one.
pub fn report_on(clicks: [Click], settings: Settings = usual) -> Report {
  (early, late) = reports_on(clicks, settings)
  joined([early, late])
}

// Returns the trains that fall silent, if the listening goes on long after these clicks.
pub fn silent_after(clicks: [Click], settings: Settings = usual) -> List<Train> {
  var separator = Separator.new(settings)
  early = separator.push(clicks)
  early.silent + separator.advance(999 * second).silent
}

// Returns all that some reports said had happened, and who was there at the last of them.
pub fn joined(reports: [Report]) -> Report {
  Report {
    labels: reports.flat_map(report => report.labels),
    silent: reports.flat_map(report => report.silent),
    clicking: reports[reports.size - 1].clicking,
    gone: reports.flat_map(report => report.gone),
    present: reports[reports.size - 1].present,
  }
}

pub fn sizes_of(trains: [Train]) -> List<Size> { trains.map(train => train.click_count) }

pub fn click_at(time_us: Time) -> Click {
  Click { time_us, strength_db: 120.0, difference_us: 0.0 }
}

// Returns the whale of each train.
pub fn whales_of(clicks: [Click], settings: Settings = usual) -> List<Size> {
  report = report_on(clicks, settings)
  (report.silent + report.clicking).sorted_by(train => train.id).map(train => train.whale)
}
