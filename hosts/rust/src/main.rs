//! Reads a detector's clicks from standard input, and says how many whales were diving.
use std::error::Error;
use std::io::{self, BufRead, Write};
use std::ops::RangeInclusive;
use std::process::ExitCode;
use stet_clicktrains::{Click, Label, Report, Sector, Separator, Settings, Train, Verdict, Whale};

type Result<T> = std::result::Result<T, Box<dyn Error>>;

const USAGE: &str =
    "usage: listen SPACING_METERS [--clicks] [--whales] [--ignore FROM TO] < clicks.csv";
const HEADER: &str = "time_us,strength_db,difference_us";

/// A spreadsheet puts this at the start of a file that it saves.
const BYTE_ORDER_MARK: char = '\u{feff}';

fn main() -> ExitCode {
    match run() {
        Ok(()) => ExitCode::SUCCESS,
        Err(error) => {
            eprintln!("listen: {error}");
            ExitCode::FAILURE
        }
    }
}

fn run() -> Result<()> {
    let args: Vec<String> = std::env::args().skip(1).collect();
    let (spacing, flags) = args.split_first().ok_or(USAGE)?;
    let (mut shows_clicks, mut shows_whales) = (false, false);
    let mut ignored_sector = None;
    let mut flags = flags.iter();
    while let Some(flag) = flags.next() {
        match flag.as_str() {
            "--clicks" if !shows_clicks => shows_clicks = true,
            "--whales" if !shows_whales => shows_whales = true,
            "--ignore" if ignored_sector.is_none() => {
                let lower_degrees = parse_bearing(flags.next())?;
                let upper_degrees = parse_bearing(flags.next())?;
                ignored_sector = Some(Sector { lower_degrees, upper_degrees });
            }
            _ => return Err(USAGE.into()),
        }
    }
    let spacing_m = spacing.parse().map_err(|_| USAGE)?;
    let settings = Settings { ignored_sector, ..Settings::with_defaults(spacing_m) };
    let mut separator = Separator::new(&settings)?;
    let mut log = Log { out: io::stdout().lock(), shows_clicks, shows_whales, spans: Vec::new() };

    for (index, line) in io::stdin().lock().lines().enumerate() {
        let line = line?;
        let line = match line.strip_prefix(BYTE_ORDER_MARK) {
            Some(rest) if index == 0 => rest,
            _ => &line,
        };
        if !["", HEADER].contains(&line.trim()) {
            let report = push_line(&mut separator, line)
                .map_err(|why| format!("line {}: {why}", index + 1))?;
            log.write(&report)?;
        }
    }

    log.close(&separator.finish()?)
}

fn parse_bearing(arg: Option<&String>) -> Result<f64> {
    let text = arg.ok_or("--ignore needs two bearings, and one is missing")?;
    Ok(text.parse().map_err(|_| format!("--ignore needs two bearings, and {text:?} isn't one"))?)
}

fn push_line(separator: &mut Separator, line: &str) -> Result<Report> {
    let [time, strength, difference] = line.split(',').map(str::trim).collect::<Vec<_>>()[..]
    else {
        return Err(format!("expected {HEADER}").into());
    };
    let click = Click {
        time_us: time.parse()?,
        strength_db: strength.parse()?,
        difference_us: difference.parse()?,
    };
    Ok(separator.push(&[click])?)
}

struct Log<W> {
    out: W,
    shows_clicks: bool,
    /// Whether it writes whales in place of trains.
    shows_whales: bool,
    /// From the first click to the last, for each train or whale that has been written so far.
    spans: Vec<RangeInclusive<i64>>,
}

impl<W: Write> Log<W> {
    fn write(&mut self, report: &Report) -> Result<()> {
        if self.shows_clicks {
            report.labels.iter().try_for_each(|label| self.write_click(label, report))?;
        }
        if self.shows_whales {
            report.gone.iter().try_for_each(|whale| self.write_whale(whale, "gone since"))
        } else {
            report.silent.iter().try_for_each(|train| self.write_train(train, "fell silent"))
        }
    }

    fn close(mut self, last: &Report) -> Result<()> {
        self.write(last)?;
        if self.shows_whales {
            for whale in &last.present {
                let fate = if whale.is_pausing { "pausing since" } else { "still clicking at" };
                self.write_whale(whale, fate)?;
            }
            Ok(writeln!(self.out, "most whales diving at once: {}", most_at_once(&self.spans))?)
        } else {
            last.clicking.iter().try_for_each(|train| self.write_train(train, "still clicking"))?;
            Ok(writeln!(self.out, "most whales at once: {}", most_at_once(&self.spans))?)
        }
    }

    fn write_click(&mut self, label: &Label, report: &Report) -> Result<()> {
        let verdict = match label.verdict {
            Verdict::InTrain { id, bearing_degrees } if self.shows_whales => {
                let mut trains = report.silent.iter().chain(&report.clicking);
                let train = trains.find(|train| train.id == id).expect("a report lists its trains");
                format!("train {id}, whale {}, bearing {bearing_degrees:.0}", train.whale)
            }
            Verdict::InTrain { id, bearing_degrees } => {
                format!("train {id}, bearing {bearing_degrees:.0}")
            }
            Verdict::Echo(source) => format!("echo of click {source}"),
            Verdict::Unassigned => "unassigned".to_string(),
        };
        Ok(writeln!(
            self.out,
            "click {} at {:.3} s: {verdict}",
            label.number,
            seconds(label.click.time_us)
        )?)
    }

    fn write_train(&mut self, train: &Train, fate: &str) -> Result<()> {
        self.spans.push(train.first_click_us..=train.last_click_us);
        let Train { id, click_count, bearing_degrees, .. } = train;
        let (first, last) = (seconds(train.first_click_us), seconds(train.last_click_us));
        Ok(writeln!(
            self.out,
            "train {id}: {click_count} clicks from {first:.1} s, {fate} at {last:.1} s, bearing {bearing_degrees:.0}"
        )?)
    }

    fn write_whale(&mut self, whale: &Whale, fate: &str) -> Result<()> {
        self.spans.push(whale.first_click_us..=whale.last_click_us);
        let Whale { id, click_count, train_count, bearing_degrees, .. } = whale;
        let trains = if *train_count == 1 { "train" } else { "trains" };
        let (first, last) = (seconds(whale.first_click_us), seconds(whale.last_click_us));
        Ok(writeln!(
            self.out,
            "whale {id}: {click_count} clicks in {train_count} {trains} from {first:.1} s, {fate} {last:.1} s, bearing {bearing_degrees:.0}"
        )?)
    }
}

/// One whale may make many trains, and is a new whale on its next dive. So it's those that overlap
/// that count.
fn most_at_once(spans: &[RangeInclusive<i64>]) -> usize {
    let count_at = |time| spans.iter().filter(|span| span.contains(time)).count();
    spans.iter().map(|span| count_at(span.start())).max().unwrap_or(0)
}

fn seconds(microseconds: i64) -> f64 {
    microseconds as f64 / 1e6
}
