//! The figures that the crew has asked for, each from 100 drawn runs of ten minutes. They're slow,
//! so they're only run by slow/figures.sh.
use stet_clicktrains::{Click, Report, Separator, Settings};

const RUN_SECONDS: f64 = 600.0;

/// The SplitMix64 generator.
struct Rng(u64);

impl Rng {
    fn between(&mut self, low: f64, high: f64) -> f64 {
        self.0 = self.0.wrapping_add(0x9e37_79b9_7f4a_7c15);
        let bits = (self.0 ^ (self.0 >> 30)).wrapping_mul(0xbf58_476d_1ce4_e5b9);
        let bits = (bits ^ (bits >> 27)).wrapping_mul(0x94d0_49bb_1331_11eb);
        low + (high - low) * ((bits ^ (bits >> 31)) >> 11) as f64 / (1u64 << 53) as f64
    }

    fn normal(&mut self, mean: f64, deviation: f64) -> f64 {
        let radius = (-2.0 * self.between(1.0, 0.0).ln()).sqrt();
        mean + deviation * radius * self.between(0.0, std::f64::consts::TAU).cos()
    }
}

fn click(seconds: f64, strength_db: f64, difference_us: f64) -> Click {
    Click { time_us: (seconds * 1e6) as i64, strength_db, difference_us }
}

fn usual() -> Settings {
    Settings::with_defaults(3.0)
}

/// Returns the last report, with every label and every whale that has gone.
fn listen(mut clicks: Vec<Click>, settings: &Settings) -> Report {
    clicks.sort_by_key(|click| click.time_us);
    let mut separator = Separator::new(settings).unwrap();
    let early = separator.push(&clicks).unwrap();
    let late = separator.finish().unwrap();
    Report {
        labels: [early.labels, late.labels].concat(),
        gone: [early.gone, late.gone].concat(),
        ..late
    }
}

/// Prints in how many of 100 runs something happens, and returns that.
fn runs_in_100(name: &str, happens: impl Fn(&mut Rng) -> bool) -> usize {
    let count = (0..100).filter(|&seed| happens(&mut Rng(seed))).count();
    println!("{count:3} of 100: {name}");
    count
}

/// If it creaks, it does so for 10 seconds in each 105, and is then quiet for 5.
fn unsteady_whale(rng: &mut Rng, interval: f64, jitter: f64, creaks: bool) -> Vec<Click> {
    let (mut clicks, mut time) = (Vec::new(), 0.0);
    while time < RUN_SECONDS {
        clicks.push(click(time, rng.normal(130.0, 3.0), rng.normal(1000.0, 20.0)));
        time += match time % 105.0 {
            phase if creaks && phase >= 100.0 => 5.0,
            phase if creaks && phase >= 90.0 => 0.05,
            _ => rng.normal(interval, jitter * interval),
        };
    }
    clicks
}

#[test]
#[ignore = "slow"]
fn an_unsteady_whale_is_one_whale_throughout() {
    for (jitter, creaks) in [(0.1, true), (0.15, false)] {
        for interval in [0.5, 0.6, 0.7, 0.8, 0.9, 1.0, 1.5] {
            let name = format!("one whale at {interval} s, jitter {jitter}, creaks {creaks}");
            let count = runs_in_100(&name, |rng| {
                let report = listen(unsteady_whale(rng, interval, jitter, creaks), &usual());
                report.present.len() == 1 && report.gone.is_empty()
            });
            assert!(count >= 95, "{name}");
        }
    }
}
