//! Calls the library as a crew's own program would.
mod common;

use common::usual;
use stet_clicktrains::{
    stet, BadSettings, Click, OutOfOrder, Sector, Separator, Settings, Verdict,
};

fn separator() -> Separator {
    Separator::new(&usual()).unwrap()
}

fn click_at(time_us: i64) -> Click {
    Click { time_us, strength_db: 120.0, difference_us: 1000.0 }
}

#[test]
fn a_click_out_of_order_is_a_failure_of_its_own_type() {
    let result = separator().push(&[click_at(9), click_at(8)]);
    assert!(matches!(result, Err(stet::Error::Failed(OutOfOrder { time_us: 8, latest_us: 9 }))));
}

#[test]
fn a_bad_number_is_refused_and_the_separator_carries_on() {
    let mut separator = separator();
    separator.push(&[click_at(1)]).unwrap();
    for bad in [
        click_at(-1),
        click_at(i64::MAX),
        Click { strength_db: f64::NAN, ..click_at(3) },
        Click { difference_us: f64::INFINITY, ..click_at(3) },
    ] {
        assert!(matches!(separator.push(&[click_at(2), bad]), Err(stet::Error::Call(_))));
    }
    assert_eq!(separator.finish().unwrap().labels.len(), 1);
}

#[test]
fn settings_that_contradict_each_other_are_refused() {
    let hasty = Settings { settle_delay_us: 1_000_000, ..usual() };
    let Err(stet::Error::Failed(problem)) = Separator::new(&hasty) else {
        panic!("it was accepted")
    };
    assert_eq!(problem, BadSettings::DelayTooShort { needed_us: 11_250_000 });
    assert_eq!(problem.to_string(), "settle_delay_us has to be at least 11250000");
}

#[test]
fn the_limit_on_an_echos_shift_follows_the_spacing_unless_it_is_set() {
    let verdict = |settings: &Settings, difference_us| {
        let mut separator = Separator::new(settings).unwrap();
        let click = Click { time_us: 0, strength_db: 130.0, difference_us: 0.0 };
        let weaker = Click { time_us: 15_000, strength_db: 124.0, difference_us };
        separator.push(&[click, weaker]).unwrap();
        separator.finish().unwrap().labels.remove(1).verdict
    };

    let respaced = Settings { spacing_m: 30.0, ..usual() };
    for wide in [Settings::with_defaults(30.0), respaced] {
        assert_eq!(verdict(&wide, 2000.0), Verdict::Echo(0));
        assert_eq!(verdict(&wide, 2001.0), Verdict::Unassigned);

        let set = Settings { max_echo_shift_us: Some(200.0), ..wide };
        assert_eq!(verdict(&set, 200.0), Verdict::Echo(0));
        assert_eq!(verdict(&set, 201.0), Verdict::Unassigned);
    }
}

/// This counts the bytes that the separator's values take, along with their spare room.
#[test]
fn no_more_is_kept_after_ten_hours_than_after_one() {
    const HOUR_US: i64 = 3_600_000_000;
    let mut separator = separator();
    let mut kept = Vec::new();
    for hour in 0..10 {
        for time_us in (hour * HOUR_US..(hour + 1) * HOUR_US).step_by(500_000) {
            let click = Click { strength_db: 130.0, ..click_at(time_us) };
            let echo = Click { strength_db: 124.0, ..click_at(time_us + 15_000) };
            assert!(separator.push(&[click, echo]).unwrap().silent.is_empty());
        }
        kept.push(stet::held(&separator).unwrap().0);
        assert!(kept.iter().all(|&bytes| bytes <= kept[0]), "bytes after each hour: {kept:?}");
    }

    let last = separator.finish().unwrap();
    assert!(last.silent.is_empty());
    assert_eq!(last.clicking.iter().map(|train| train.click_count).collect::<Vec<_>>(), [72_000]);
}

#[test]
fn a_longest_pause_or_a_widest_swing_that_is_out_of_range_is_refused() {
    let new = |max_pause_us, max_swing_degrees| {
        Separator::new(&Settings { max_pause_us, max_swing_degrees, ..usual() })
    };
    for pause_us in [-1, 0, 3_600_000_001] {
        assert!(matches!(new(pause_us, 15.0), Err(stet::Error::Call(_))));
    }
    for swing in [-1.0, 181.0, f64::NAN, f64::INFINITY] {
        assert!(matches!(new(60_000_000, swing), Err(stet::Error::Call(_))));
    }
    assert!(new(1, 0.0).is_ok() && new(3_600_000_000, 180.0).is_ok());
}

#[test]
fn more_than_five_misses_are_refused() {
    let new = |max_missed| {
        Separator::new(&Settings { max_missed, settle_delay_us: 30_000_000, ..usual() })
    };
    for max_missed in [6, 100] {
        assert!(matches!(new(max_missed), Err(stet::Error::Call(_))));
    }
    assert!(new(5).is_ok());
}

#[test]
fn a_sector_that_is_backward_or_out_of_range_is_refused() {
    let new = |lower_degrees, upper_degrees| {
        Separator::new(&Settings {
            ignored_sector: Some(Sector { lower_degrees, upper_degrees }),
            ..usual()
        })
    };
    assert!(matches!(new(20.0, 10.0), Err(stet::Error::Failed(BadSettings::BackwardSector))));
    for bad in [-1.0, 181.0, f64::NAN, f64::INFINITY] {
        assert!(matches!(new(bad, 20.0), Err(stet::Error::Call(_))));
        assert!(matches!(new(0.0, bad), Err(stet::Error::Call(_))));
    }
    assert!(new(0.0, 0.0).is_ok() && new(0.0, 180.0).is_ok() && new(180.0, 180.0).is_ok());
    assert!(usual().ignored_sector.is_none());
}
