//! The figures that the crew has asked for, each from 100 drawn runs of ten minutes. They're slow,
//! so they're only run by slow/figures.sh.
mod common;

use common::usual;
use stet_clicktrains::{Click, Report, Sector, Separator, Settings, Verdict};

const RUN_SECONDS: f64 = 600.0;

/// The SplitMix64 generator.
struct Rng(u64);

impl Rng {
    fn between(&mut self, low: f64, high: f64) -> f64 {
        self.0 = self.0.wrapping_add(0x9e37_79b9_7f4a_7c15);
        let bits = (self.0 ^ (self.0 >> 30)).wrapping_mul(0xbf58_476d_1ce4_e5b9);
        let bits = (bits ^ (bits >> 27)).wrapping_mul(0x94d0_49bb_1331_11eb);
        low + (high - low) * ((bits ^ (bits >> 31)) >> 11) as f64 / (1u64 << 53) as f64
    }

    fn normal(&mut self, mean: f64, deviation: f64) -> f64 {
        let radius = (-2.0 * self.between(1.0, 0.0).ln()).sqrt();
        mean + deviation * radius * self.between(0.0, std::f64::consts::TAU).cos()
    }
}

fn click(seconds: f64, strength_db: f64, difference_us: f64) -> Click {
    Click { time_us: (seconds * 1e6) as i64, strength_db, difference_us }
}

/// Returns the last report, with every label and every whale that has gone.
fn listen(mut clicks: Vec<Click>, settings: &Settings) -> Report {
    clicks.sort_by_key(|click| click.time_us);
    let mut separator = Separator::new(settings).unwrap();
    let early = separator.push(&clicks).unwrap();
    let late = separator.finish().unwrap();
    Report {
        labels: [early.labels, late.labels].concat(),
        gone: [early.gone, late.gone].concat(),
        ..late
    }
}

/// Prints in how many of 100 runs something happens, and returns that.
fn runs_in_100(name: &str, happens: impl Fn(&mut Rng) -> bool) -> usize {
    let count = (0..100).filter(|&seed| happens(&mut Rng(seed))).count();
    println!("{count:3} of 100: {name}");
    count
}

/// If it creaks, it does so for 10 seconds in each 105, and is then quiet for 5.
fn unsteady_whale(rng: &mut Rng, interval: f64, jitter: f64, creaks: bool) -> Vec<Click> {
    let (mut clicks, mut time) = (Vec::new(), 0.0);
    while time < RUN_SECONDS {
        clicks.push(click(time, rng.normal(130.0, 3.0), rng.normal(1000.0, 20.0)));
        time += match time % 105.0 {
            phase if creaks && phase >= 100.0 => 5.0,
            phase if creaks && phase >= 90.0 => 0.05,
            _ => rng.normal(interval, jitter * interval),
        };
    }
    clicks
}

#[test]
#[ignore = "slow"]
fn an_unsteady_whale_is_one_whale_throughout() {
    for (jitter, creaks) in [(0.1, true), (0.15, false)] {
        for interval in [0.5, 0.6, 0.7, 0.8, 0.9, 1.0, 1.5] {
            let name = format!("one whale at {interval} s, jitter {jitter}, creaks {creaks}");
            let count = runs_in_100(&name, |rng| {
                let report = listen(unsteady_whale(rng, interval, jitter, creaks), &usual());
                report.present.len() == 1 && report.gone.is_empty()
            });
            assert!(count >= 95, "{name}");
        }
    }
}

fn all_around(rng: &mut Rng) -> f64 {
    rng.between(-2000.0, 2000.0)
}

fn abeam(rng: &mut Rng) -> f64 {
    2000.0 * rng.between(80.0, 100.0).to_radians().cos()
}

fn noise(rng: &mut Rng, rate: f64, spread_db: f64, difference: fn(&mut Rng) -> f64) -> Vec<Click> {
    let (mut clicks, mut time) = (Vec::new(), 0.0);
    loop {
        time -= rng.between(1.0, 0.0).ln() / rate;
        if time >= RUN_SECONDS {
            return clicks;
        }
        clicks.push(click(time, rng.normal(122.0, spread_db), difference(rng)));
    }
}

#[test]
#[ignore = "slow"]
fn noise_is_seldom_a_whale() {
    let check = |name, rate, spread_db, difference, settings| {
        let name = format!("a whale in noise {name}, {rate} a second, {spread_db} dB");
        let count = runs_in_100(&name, |rng| {
            let report = listen(noise(rng, rate, spread_db, difference), &settings);
            !report.present.is_empty() || !report.gone.is_empty()
        });
        assert!(count <= 10, "{name}");
    };
    check("abeam", 1.0, 3.0, abeam as fn(&mut Rng) -> f64, usual());
    check("abeam", 3.0, 3.0, abeam, usual());
    check("all around", 10.0, 3.0, all_around, usual());
    check("all around", 10.0, 0.0, all_around, usual());

    let ignored_sector = Some(Sector { lower_degrees: 0.0, upper_degrees: 130.0 });
    check("outside a sector", 10.0, 6.0, all_around, Settings { ignored_sector, ..usual() });
}

/// The times of a whale's clicks, whose intervals vary by 3%.
fn beats(rng: &mut Rng, interval: f64) -> Vec<f64> {
    let first = rng.between(0.0, interval);
    std::iter::successors(Some(first), |time| Some(time + rng.normal(interval, 0.03 * interval)))
        .take_while(|&time| time < RUN_SECONDS)
        .collect()
}

#[test]
#[ignore = "slow"]
fn a_whale_is_found_in_a_band_of_noise() {
    let count = runs_in_100("nine tenths of a whale's clicks found in noise abeam", |rng| {
        let whale: Vec<_> =
            beats(rng, 1.0).iter().map(|&time| click(time, rng.normal(125.0, 2.0), 0.0)).collect();
        let report = listen([whale.clone(), noise(rng, 1.0, 3.0, abeam)].concat(), &usual());
        let found = report.labels.iter().filter(|label| {
            matches!(label.verdict, Verdict::InTrain { .. }) && whale.contains(&label.click)
        });
        10 * found.count() >= 9 * whale.len()
    });
    assert!(count >= 95);
}

/// A whale whose clicks are each missed with a chance of 1 in 5, whether or not they're echoed.
fn often_missed(rng: &mut Rng, interval: f64, (db, us): (f64, f64), echoes: f64) -> Vec<Click> {
    let mut clicks = Vec::new();
    for time in beats(rng, interval) {
        let strength_db = rng.normal(db, 2.0);
        if rng.between(0.0, 1.0) >= 0.2 {
            clicks.push(click(time, strength_db, rng.normal(us, 15.0)));
        }
        if rng.between(0.0, 1.0) < echoes {
            clicks.push(click(time + 0.03, strength_db - 6.0, rng.normal(us - 150.0, 15.0)));
        }
    }
    clicks
}

fn most_at_once(clicks: Vec<Click>) -> usize {
    let report = listen(clicks, &usual());
    let whales = [report.gone, report.present].concat();
    let spans: Vec<_> = whales.iter().map(|it| it.first_click_us..=it.last_click_us).collect();
    let count_at = |time| spans.iter().filter(|span| span.contains(time)).count();
    spans.iter().map(|span| count_at(span.start())).max().unwrap_or(0)
}

#[test]
#[ignore = "slow"]
fn the_echoes_of_missed_clicks_seldom_add_a_whale() {
    let count = runs_in_100("one whale miscounted by the echoes of its missed clicks", |rng| {
        most_at_once(often_missed(rng, 1.0, (130.0, 1000.0), 0.8)) != 1
    });
    assert!(count <= 5);
}

#[test]
#[ignore = "slow"]
fn a_real_whale_where_echoes_might_be_is_counted() {
    let count = runs_in_100("two often missed whales counted as two", |rng| {
        let whales = [(130.0, 60.0_f64), (124.0, 65.0)].map(|(db, bearing)| {
            let interval = rng.between(0.5, 1.3);
            often_missed(rng, interval, (db, 2000.0 * bearing.to_radians().cos()), 0.0)
        });
        most_at_once(whales.concat()) == 2
    });
    assert!(count >= 95);
}
