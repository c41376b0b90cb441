//! Reads a detector's clicks from standard input, and says how many whales were diving.
use std::error::Error;
use std::io::{self, BufRead, Write};
use std::process::ExitCode;
use stet_clicktrains::{Click, Label, Report, Separator, Settings, Train, Verdict};

type Result<T> = std::result::Result<T, Box<dyn Error>>;

const USAGE: &str = "usage: listen SPACING_METERS [--clicks] < clicks.csv";
const HEADER: &str = "time_us,strength_db,difference_us";

/// A spreadsheet puts this at the start of a file that it saves.
const BYTE_ORDER_MARK: char = '\u{feff}';

fn main() -> ExitCode {
    match run() {
        Ok(()) => ExitCode::SUCCESS,
        Err(error) => {
            eprintln!("listen: {error}");
            ExitCode::FAILURE
        }
    }
}

fn run() -> Result<()> {
    let args: Vec<String> = std::env::args().skip(1).collect();
    let (spacing, shows_clicks) = match &args[..] {
        [spacing] => (spacing, false),
        [spacing, flag] if flag == "--clicks" => (spacing, true),
        _ => return Err(USAGE.into()),
    };
    let spacing_m = spacing.parse().map_err(|_| USAGE)?;
    let mut separator = Separator::new(&Settings::with_defaults(spacing_m))?;
    let mut log = Log { out: io::stdout().lock(), shows_clicks, trains: Vec::new() };

    for (index, line) in io::stdin().lock().lines().enumerate() {
        let line = line?;
        let line = match line.strip_prefix(BYTE_ORDER_MARK) {
            Some(rest) if index == 0 => rest,
            _ => &line,
        };
        if !["", HEADER].contains(&line.trim()) {
            let report = push_line(&mut separator, line)
                .map_err(|why| format!("line {}: {why}", index + 1))?;
            log.write(&report)?;
        }
    }

    log.close(&separator.finish()?)
}

fn push_line(separator: &mut Separator, line: &str) -> Result<Report> {
    let [time, strength, difference] = line.split(',').map(str::trim).collect::<Vec<_>>()[..]
    else {
        return Err(format!("expected {HEADER}").into());
    };
    let click = Click {
        time_us: time.parse()?,
        strength_db: strength.parse()?,
        difference_us: difference.parse()?,
    };
    Ok(separator.push(&[click])?)
}

struct Log<W> {
    out: W,
    shows_clicks: bool,
    /// The trains that have been written so far.
    trains: Vec<Train>,
}

impl<W: Write> Log<W> {
    fn write(&mut self, report: &Report) -> Result<()> {
        if self.shows_clicks {
            report.labels.iter().try_for_each(|label| self.write_click(label))?;
        }
        report.silent.iter().try_for_each(|train| self.write_train(train, "fell silent"))
    }

    fn close(mut self, last: &Report) -> Result<()> {
        self.write(last)?;
        last.clicking.iter().try_for_each(|train| self.write_train(train, "still clicking"))?;
        Ok(writeln!(self.out, "most whales at once: {}", most_at_once(&self.trains))?)
    }

    fn write_click(&mut self, label: &Label) -> Result<()> {
        let verdict = match label.verdict {
            Verdict::InTrain { id, bearing_degrees } => {
                format!("train {id}, bearing {bearing_degrees:.0}")
            }
            Verdict::Echo(source) => format!("echo of click {source}"),
            Verdict::Unassigned => "unassigned".to_string(),
        };
        Ok(writeln!(
            self.out,
            "click {} at {:.3} s: {verdict}",
            label.number,
            seconds(label.click.time_us)
        )?)
    }

    fn write_train(&mut self, train: &Train, fate: &str) -> Result<()> {
        self.trains.push(train.clone());
        let Train { id, click_count, bearing_degrees, .. } = train;
        let (first, last) = (seconds(train.first_click_us), seconds(train.last_click_us));
        Ok(writeln!(
            self.out,
            "train {id}: {click_count} clicks from {first:.1} s, {fate} at {last:.1} s, bearing {bearing_degrees:.0}"
        )?)
    }
}

/// A whale starts a new train after each pause, so it's the overlapping trains that count the whales.
fn most_at_once(trains: &[Train]) -> usize {
    let clicking_at = |time| {
        trains
            .iter()
            .filter(|train| (train.first_click_us..=train.last_click_us).contains(&time))
            .count()
    };
    trains.iter().map(|train| clicking_at(train.first_click_us)).max().unwrap_or(0)
}

fn seconds(microseconds: i64) -> f64 {
    microseconds as f64 / 1e6
}
