//! Runs the built caller.
use std::io::Write;
use std::process::{Command, Output, Stdio};

const HEADER: &str = "time_us,strength_db,difference_us";
const BYTE_ORDER_MARK: char = '\u{feff}';

fn output_of(args: &[&str], input: &str) -> Output {
    let mut child = Command::new(env!("CARGO_BIN_EXE_listen"))
        .args(args)
        .stdin(Stdio::piped())
        .stdout(Stdio::piped())
        .stderr(Stdio::piped())
        .spawn()
        .unwrap();
    child.stdin.take().unwrap().write_all(input.as_bytes()).unwrap();
    child.wait_with_output().unwrap()
}

/// Returns what it printed, or its complaint if it failed.
fn listen(args: &[&str], input: &str) -> Result<String, String> {
    let output = output_of(args, input);
    let text = |bytes| String::from_utf8(bytes).unwrap();
    if output.status.success() {
        Ok(text(output.stdout))
    } else {
        Err(text(output.stderr))
    }
}

/// Returns what it printed before it failed, and its complaint.
fn failure_of(args: &[&str], input: &str) -> (String, String) {
    let output = output_of(args, input);
    assert!(!output.status.success(), "{args:?}");
    (String::from_utf8(output.stdout).unwrap(), String::from_utf8(output.stderr).unwrap())
}

/// The sample is simulated. Its whales' last clicks came at 17.2, 29.8 and 29.1 seconds, from 57, 66
/// and 130 degrees.
#[test]
fn the_sample_dive_has_three_whales() {
    assert_eq!(
        listen(&["3"], include_str!("../dive.csv")).unwrap(),
        "train 0: 16 clicks from 1.9 s, fell silent at 17.2 s, bearing 57\n\
         train 1: 23 clicks from 3.3 s, still clicking at 29.8 s, bearing 66\n\
         train 2: 10 clicks from 14.9 s, still clicking at 29.1 s, bearing 130\n\
         most whales at once: 3\n"
    );
}

#[test]
fn the_readme_shows_what_the_sample_dive_prints() {
    for args in [&["3", "--whales"][..], &["3", "--whales", "--ignore", "120", "140"]] {
        let output = listen(args, include_str!("../dive.csv")).unwrap();
        let indented: String = output.lines().map(|line| format!("    {line}\n")).collect();
        assert!(
            include_str!("../../../README.md").contains(&format!("\n\n{indented}\n")),
            "{output}"
        );
    }
}

#[test]
fn the_sample_dive_can_be_saved_from_a_spreadsheet() {
    let dive = include_str!("../dive.csv");
    let (header, rows) = dive.split_once('\n').unwrap();
    for input in [dive, rows] {
        assert_eq!(listen(&["3"], &format!("{BYTE_ORDER_MARK}{input}")), listen(&["3"], dive));
    }

    let complaint = listen(&["3"], &format!("{header}\n{BYTE_ORDER_MARK}{rows}")).unwrap_err();
    assert!(complaint.starts_with("listen: line 2: "), "{complaint}");
}

#[test]
fn one_byte_order_mark_is_ignored_at_the_start_and_nowhere_else() {
    let run = |input: &str| listen(&["3", "--clicks"], input);
    for plain in
        ["", "\n9,130,0", " 9, 130,0\n\n", "time_us,strength_db,difference_us\r\n9,130,0\r\n"]
    {
        let marked = format!("{BYTE_ORDER_MARK}{plain}");
        assert_eq!(run(&marked), Ok(run(plain).unwrap()), "{marked:?}");

        for input in [plain, &marked] {
            for at in (1..=input.len()).filter(|&at| input.is_char_boundary(at)) {
                let (before, after) = input.split_at(at);
                let line = before.matches('\n').count() + 1;
                let complaint = run(&format!("{before}{BYTE_ORDER_MARK}{after}")).unwrap_err();
                assert!(complaint.starts_with(&format!("listen: line {line}: ")), "{complaint}");
            }
        }
    }
}

#[test]
fn each_click_can_be_shown() {
    assert_eq!(
        listen(&["3", "--clicks"], "1000000,130,500\n1015000,124,490\n").unwrap(),
        "click 0 at 1.000 s: unassigned\nclick 1 at 1.015 s: echo of click 0\nmost whales at once: 0\n"
    );
}

#[test]
fn bad_input_is_named() {
    let complaint = |input| listen(&["3"], input).unwrap_err();
    assert_eq!(
        complaint("9,130,0\n8,130,0\n"),
        "listen: line 2: time went back from 9 to 8 microseconds\n"
    );
    assert_eq!(
        complaint("9,130\n"),
        "listen: line 1: expected time_us,strength_db,difference_us\n"
    );
    assert!(listen(&[], "").unwrap_err().starts_with("listen: usage:"));
}

/// Four whales click for an hour, by a clock that counts from 1970. Each pauses once, halfway.
#[test]
fn an_hour_with_pauses_counts_each_whale_once() {
    const START: i64 = 1_800_000_000_000_000;
    let mut clicks = Vec::new();
    for (interval, difference) in
        [(610_000, 1500), (830_000, 500), (1_070_000, -500), (1_490_000, -1500)]
    {
        for time in (0..3_600_000_000)
            .step_by(interval)
            .filter(|time| !(1_800_000_000..1_820_000_000).contains(time))
        {
            clicks.push((START + time, 130, difference));
            clicks.push((START + time + 15_000, 124, difference));
        }
    }
    clicks.sort();
    let input: String = clicks
        .iter()
        .map(|(time, strength, difference)| format!("{time},{strength},{difference}\n"))
        .collect();

    let output = listen(&["3"], &input).unwrap();
    assert_eq!(output.matches("fell silent").count(), 4);
    assert_eq!(output.matches("still clicking").count(), 4);
    assert!(output.ends_with("most whales at once: 4\n"));

    let output = listen(&["3", "--whales"], &input).unwrap();
    assert_eq!(output.lines().count(), 5);
    assert_eq!(output.matches("in 2 trains").count(), 4);
    assert!(output.ends_with("most whales diving at once: 4\n"));
}

#[test]
fn echoes_on_a_wide_array_are_not_a_second_whale() {
    let input: String = (0..30)
        .map(|second| second * 1_000_000)
        .map(|time| format!("{time},130,6000\n{},124,5500\n", time + 15_000))
        .collect();
    assert_eq!(
        listen(&["20"], &input).unwrap(),
        "train 0: 30 clicks from 0.0 s, still clicking at 29.0 s, bearing 63\n\
         most whales at once: 1\n"
    );
}

#[test]
fn the_widest_spacing_is_accepted() {
    assert_eq!(listen(&["1000000"], "").unwrap(), "most whales at once: 0\n");
}

/// Each run is ten clicks a second apart, given by its first time and its arrival difference.
fn runs(starts: &[(i64, i64)]) -> String {
    let mut clicks: Vec<_> = starts
        .iter()
        .flat_map(|&(from, difference)| (0..10).map(move |n| (from + n * 1_000_000, difference)))
        .collect();
    clicks.sort();
    clicks.iter().map(|(time, difference)| format!("{time},130,{difference}\n")).collect()
}

fn taking_turns() -> String {
    runs(&[(0, 1000), (15_000_000, -1000), (30_000_000, 1000), (45_000_000, -1000)])
}

#[test]
fn whales_can_be_shown_in_place_of_trains() {
    assert_eq!(
        listen(&["3", "--whales"], &taking_turns()).unwrap(),
        "whale 0: 20 clicks in 2 trains from 0.0 s, pausing since 39.0 s, bearing 60\n\
         whale 1: 20 clicks in 2 trains from 15.0 s, still clicking at 54.0 s, bearing 120\n\
         most whales diving at once: 2\n"
    );
    assert_eq!(
        listen(&["3"], &taking_turns()).unwrap(),
        "train 0: 10 clicks from 0.0 s, fell silent at 9.0 s, bearing 60\n\
         train 1: 10 clicks from 15.0 s, fell silent at 24.0 s, bearing 120\n\
         train 2: 10 clicks from 30.0 s, fell silent at 39.0 s, bearing 60\n\
         train 3: 10 clicks from 45.0 s, still clicking at 54.0 s, bearing 120\n\
         most whales at once: 1\n"
    );
    assert_eq!(listen(&["3", "--whales"], "").unwrap(), "most whales diving at once: 0\n");
}

#[test]
fn a_click_names_its_whale_only_if_whales_are_shown() {
    let run = |args: &[&str]| listen(args, &taking_turns()).unwrap();
    let both = run(&["3", "--clicks", "--whales"]);
    assert!(both.contains("\nclick 20 at 30.000 s: train 2, whale 0, bearing 60\n"));
    assert_eq!(both, run(&["3", "--whales", "--clicks"]));
    assert!(run(&["3", "--clicks"]).contains("\nclick 20 at 30.000 s: train 2, bearing 60\n"));
}

#[test]
fn an_unknown_or_repeated_flag_is_refused() {
    for flags in [["--whales", "--whale"], ["--whales", "--whales"], ["--clicks", "--clicks"]] {
        assert!(listen(&["3", flags[0], flags[1]], "").unwrap_err().starts_with("listen: usage:"));
    }
}

#[test]
fn a_whale_that_pauses_for_too_long_is_gone() {
    let run = |second_us| listen(&["3", "--whales"], &runs(&[(0, 1000), (second_us, 1000)]));
    assert_eq!(
        run(69_000_000).unwrap(),
        "whale 0: 20 clicks in 2 trains from 0.0 s, still clicking at 78.0 s, bearing 60\n\
         most whales diving at once: 1\n"
    );
    assert_eq!(
        run(69_000_001).unwrap(),
        "whale 0: 10 clicks in 1 train from 0.0 s, gone since 9.0 s, bearing 60\n\
         whale 1: 10 clicks in 1 train from 69.0 s, still clicking at 78.0 s, bearing 60\n\
         most whales diving at once: 1\n"
    );
}

#[test]
fn a_whale_is_shown_as_it_goes() {
    let output = listen(&["3", "--whales", "--clicks"], &runs(&[(0, 1000), (99_000_000, 1000)]));
    assert!(output.unwrap().contains("gone since 9.0 s, bearing 60\nclick 10 at 99.000 s"));
}

#[test]
fn a_whale_is_diving_at_both_its_first_click_and_its_last() {
    for (second_us, most) in [(9_000_000, 2), (9_000_001, 1)] {
        let output = listen(&["3", "--whales"], &runs(&[(0, 1000), (second_us, -1000)])).unwrap();
        assert!(output.ends_with(&format!("most whales diving at once: {most}\n")), "{output}");
    }
}

#[test]
fn an_echo_after_a_gap_does_not_make_one_whale_two() {
    let mut times: Vec<_> = (0..10).flat_map(|n| [n * 600_000, 6_900_000 + n * 500_000]).collect();
    times.push(6_915_000);
    times.sort();
    let input: String = times.iter().map(|time| format!("{time},130,1000\n")).collect();
    let output = listen(&["3", "--whales"], &input).unwrap();
    assert_eq!(output.lines().count(), 2, "{output}");
    assert!(output.ends_with("clicking at 11.4 s, bearing 60\nmost whales diving at once: 1\n"));
}

#[test]
fn a_sounder_in_the_ignored_sector_is_not_a_whale() {
    let run = |args: &[&str]| listen(args, &runs(&[(0, 1000), (500_000, 1950)])).unwrap();
    assert!(run(&["3", "--whales"]).ends_with("most whales diving at once: 2\n"));
    for args in [["3", "--ignore", "0", "20", "--whales"], ["3", "--whales", "--ignore", "0", "20"]]
    {
        assert_eq!(
            run(&args),
            "whale 0: 10 clicks in 1 train from 0.0 s, still clicking at 9.0 s, bearing 60\n\
             most whales diving at once: 1\n"
        );
    }
}

#[test]
fn ignored_clicks_and_their_echoes_keep_their_numbers() {
    let input: String = (0..20)
        .map(|n| (n * 500_000, if n % 2 == 0 { 1000 } else { 1950 }))
        .map(|(time, difference)| {
            format!("{time},130,{difference}\n{},124,{difference}\n", time + 15_000)
        })
        .collect();
    let output = listen(&["3", "--ignore", "0", "20", "--clicks"], &input).unwrap();
    assert_eq!(
        output.lines().take(6).collect::<Vec<_>>(),
        [
            "click 0 at 0.000 s: train 0, bearing 60",
            "click 1 at 0.015 s: echo of click 0",
            "click 2 at 0.500 s: unassigned",
            "click 3 at 0.515 s: unassigned",
            "click 4 at 1.000 s: train 0, bearing 60",
            "click 5 at 1.015 s: echo of click 4",
        ]
    );
}

#[test]
fn a_train_that_moves_into_the_ignored_sector_falls_silent() {
    let input: String =
        (0..20).map(|n| format!("{},130,{}\n", n * 1_000_000, 1000 + 10 * n)).collect();
    assert_eq!(
        listen(&["3", "--ignore", "0", "56.5"], &input).unwrap(),
        "train 0: 11 clicks from 0.0 s, fell silent at 10.0 s, bearing 57\n\
         most whales at once: 1\n"
    );
}

#[test]
fn a_sector_that_is_incomplete_refused_or_repeated_is_named() {
    for (args, problem) in [
        ("3 --ignore", "missing"),
        ("3 --ignore 20", "missing"),
        ("3 --ignore 20 --whales", "\"--whales\" isn't one"),
        ("3 --ignore 20 10", "lower bearing can't be above"),
        ("3 --ignore -1 20", "lower_degrees"),
        ("3 --ignore 0 181", "upper_degrees"),
        ("3 --ignore 0 NaN", "upper_degrees"),
        ("3 --ignore 0 20 --ignore 160 180", "usage:"),
        ("--ignore 0 20 3", "usage:"),
    ] {
        let (printed, complaint) = failure_of(&args.split(' ').collect::<Vec<_>>(), "");
        assert_eq!(printed, "", "{args}");
        assert!(complaint.contains(problem), "{args}: {complaint}");
    }
}

/// A click from 60 degrees at each of these seconds.
fn clicks_at(seconds: impl IntoIterator<Item = i64>) -> String {
    seconds.into_iter().map(|second| format!("{},130,1000\n", second * 1_000_000)).collect()
}

#[test]
fn two_files_can_be_joined_and_their_lines_are_numbered_as_one() {
    let joined = format!("{HEADER}\n{}\n{HEADER}\n{}", clicks_at(0..5), clicks_at(5..10));
    assert_eq!(
        listen(&["3"], &joined).unwrap(),
        "train 0: 10 clicks from 0.0 s, still clicking at 9.0 s, bearing 60\n\
         most whales at once: 1\n"
    );

    let (printed, complaint) = failure_of(&["3"], &(joined + &clicks_at([8])));
    assert_eq!(printed, "");
    assert_eq!(complaint, "listen: line 14: time went back from 9000000 to 8000000 microseconds\n");
}

#[test]
fn a_whale_that_has_gone_is_shown_even_if_a_bad_line_follows() {
    let input = clicks_at((0..10).chain([100])) + "101000000,130\n";
    let (printed, complaint) = failure_of(&["3", "--whales"], &input);
    assert_eq!(printed, "whale 0: 10 clicks in 1 train from 0.0 s, gone since 9.0 s, bearing 60\n");
    assert_eq!(complaint, format!("listen: line 12: expected {HEADER}\n"));
}

#[test]
fn a_spacing_that_is_refused_or_is_no_number_is_named() {
    for (spacing, problem) in [("0", "spacing_m"), ("x", "listen: usage:")] {
        let (printed, complaint) = failure_of(&[spacing], "");
        assert_eq!(printed, "");
        assert!(complaint.contains(problem), "{spacing}: {complaint}");
    }
}
