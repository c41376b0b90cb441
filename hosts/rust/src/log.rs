//! Prints what the separator reports.
use crate::options::Options;
use std::io::{Result, Write};
use std::ops::RangeInclusive;
use stet_clicktrains::{Label, Report, Train, Verdict, Whale};

pub struct Log<W> {
    out: W,
    shows_clicks: bool,
    listing: &'static dyn Listing,
    /// The span of each entry that has been written so far.
    spans: Vec<RangeInclusive<i64>>,
}

impl<W: Write> Log<W> {
    pub fn new(out: W, options: &Options) -> Self {
        let listing: &dyn Listing = if options.shows_whales { &Whales } else { &Trains };
        Log { out, shows_clicks: options.shows_clicks, listing, spans: Vec::new() }
    }

    pub fn write(&mut self, report: &Report) -> Result<()> {
        if self.shows_clicks {
            report.labels.iter().try_for_each(|label| self.write_click(label, report))?;
        }
        self.listing.ended(report).into_iter().try_for_each(|entry| self.write_entry(entry))
    }

    pub fn close(mut self, last: &Report) -> Result<()> {
        self.write(last)?;
        self.listing.remaining(last).into_iter().try_for_each(|entry| self.write_entry(entry))?;
        writeln!(self.out, "{}: {}", self.listing.count_title(), most_at_once(&self.spans))
    }

    fn write_click(&mut self, label: &Label, report: &Report) -> Result<()> {
        let verdict = match label.verdict {
            Verdict::InTrain { id, bearing_degrees } => {
                format!("{}, bearing {bearing_degrees:.0}", self.listing.train_name(id, report))
            }
            Verdict::Echo(source) => format!("echo of click {source}"),
            Verdict::Unassigned => "unassigned".to_string(),
        };
        let time = seconds(label.click.time_us);
        writeln!(self.out, "click {} at {time:.3} s: {verdict}", label.number)
    }

    fn write_entry(&mut self, entry: Entry) -> Result<()> {
        let Entry { title, span, fate, bearing_degrees } = entry;
        let (first, last) = (seconds(*span.start()), seconds(*span.end()));
        self.spans.push(span);
        writeln!(
            self.out,
            "{title} from {first:.1} s, {fate} {last:.1} s, bearing {bearing_degrees:.0}"
        )
    }
}

/// The line for one train or whale.
struct Entry {
    title: String,
    /// From its first click to its last.
    span: RangeInclusive<i64>,
    /// All the words that come before the time of its last click, such as "gone since".
    fate: &'static str,
    bearing_degrees: f64,
}

/// All that differs between listing trains and listing whales.
trait Listing {
    /// Those that this report says are over.
    fn ended(&self, report: &Report) -> Vec<Entry>;
    /// Those that aren't over when the listening ends.
    fn remaining(&self, last: &Report) -> Vec<Entry>;
    /// How a click's line names its train.
    fn train_name(&self, id: usize, report: &Report) -> String;
    fn count_title(&self) -> &'static str;
}

struct Trains;

impl Listing for Trains {
    fn ended(&self, report: &Report) -> Vec<Entry> {
        report.silent.iter().map(|train| train_entry(train, "fell silent at")).collect()
    }

    fn remaining(&self, last: &Report) -> Vec<Entry> {
        last.clicking.iter().map(|train| train_entry(train, "still clicking at")).collect()
    }

    fn train_name(&self, id: usize, _: &Report) -> String {
        format!("train {id}")
    }

    fn count_title(&self) -> &'static str {
        "most whales at once"
    }
}

fn train_entry(train: &Train, fate: &'static str) -> Entry {
    Entry {
        title: format!("train {}: {} clicks", train.id, train.click_count),
        span: train.first_click_us..=train.last_click_us,
        fate,
        bearing_degrees: train.bearing_degrees,
    }
}

struct Whales;

impl Listing for Whales {
    fn ended(&self, report: &Report) -> Vec<Entry> {
        report.gone.iter().map(|whale| whale_entry(whale, "gone since")).collect()
    }

    fn remaining(&self, last: &Report) -> Vec<Entry> {
        let fate = |it: &Whale| if it.is_pausing { "pausing since" } else { "still clicking at" };
        last.present.iter().map(|whale| whale_entry(whale, fate(whale))).collect()
    }

    fn train_name(&self, id: usize, report: &Report) -> String {
        let mut trains = report.silent.iter().chain(&report.clicking);
        let train = trains.find(|train| train.id == id).expect("a report lists its trains");
        format!("train {id}, whale {}", train.whale)
    }

    fn count_title(&self) -> &'static str {
        "most whales diving at once"
    }
}

fn whale_entry(whale: &Whale, fate: &'static str) -> Entry {
    let Whale { id, click_count, train_count, .. } = whale;
    let trains = if *train_count == 1 { "train" } else { "trains" };
    Entry {
        title: format!("whale {id}: {click_count} clicks in {train_count} {trains}"),
        span: whale.first_click_us..=whale.last_click_us,
        fate,
        bearing_degrees: whale.bearing_degrees,
    }
}

/// One whale may make many trains, and is a new whale on its next dive. So it's those that overlap
/// that count.
fn most_at_once(spans: &[RangeInclusive<i64>]) -> usize {
    let count_at = |time| spans.iter().filter(|span| span.contains(time)).count();
    spans.iter().map(|span| count_at(span.start())).max().unwrap_or(0)
}

fn seconds(microseconds: i64) -> f64 {
    microseconds as f64 / 1e6
}
