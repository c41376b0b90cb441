# Whale Click Train Separator

A library for Rust programs that untangles overlapping sperm whale clicks into separate trains, by
rhythm, strength and direction, and sets aside the echoes from the sea surface. Your program keeps
the two hydrophones and detects the clicks. About 15 seconds after each click, the library says which
train it's in and at what bearing, or that it's an echo, or that it's unassigned.

## Try it
Build the crate, and run the small caller in hosts/rust on a simulated dive. The 3 is the distance
between the hydrophones in meters, and `--clicks` after it shows each click's verdict too.

    stet release --lib rust clicktrains.stet -o dist/rust
    cargo run --quiet --release --manifest-path hosts/rust/Cargo.toml -- 3 < hosts/rust/dive.csv

It prints:

    train 0: 16 clicks from 1.9 s, fell silent at 17.2 s, bearing 57
    train 1: 23 clicks from 3.3 s, still clicking at 29.8 s, bearing 66
    train 2: 10 clicks from 14.9 s, still clicking at 29.1 s, bearing 130
    most whales at once: 3

## Call it
Add `stet_clicktrains = { path = "dist/rust" }` to your dependencies.

```rust
use stet_clicktrains::{Click, Report, Separator, Settings, Verdict};

fn main() -> Result<(), Box<dyn std::error::Error>> {
    let mut separator = Separator::new(&Settings::with_defaults(3.0))?;
    for second in 0..20 {
        let click = Click { time_us: second * 1_000_000, strength_db: 130.0, difference_us: 1000.0 };
        show(separator.push(&[click])?);
    }

    show(separator.advance(30_000_000)?); // Call this every second or so while the sea is quiet.
    show(separator.finish()?);
    Ok(())
}

fn show(report: Report) {
    for label in report.labels {
        if let Verdict::InTrain { id, bearing_degrees } = label.verdict {
            println!("click {} is in train {id}, at {bearing_degrees:.0} degrees", label.number);
        }
    }
    for train in report.silent {
        println!("train {} fell silent at {} us", train.id, train.last_click_us);
    }
    println!("{} clicking", report.clicking.len());
}
```

- Push clicks in order of time. `difference_us` is a click's arrival at the rear hydrophone, less its
  arrival at the front one. How you batch the clicks makes no difference to the verdicts.
- A bearing is 0 ahead, 90 abeam and 180 astern. It's an angle from the line of the hydrophones, so it
  can't tell port from starboard, or from straight down.
- To count whales, take `report.clicking.len()`, which is as of the settled clicks. A whale begins a new
  train after each long pause.
- core/settings.stet explains each setting. Set `difference_jitter_us` to your detector's real error.
- The default limits on an echo suit a level pair up to 30 meters deep, and an echo outside them may be
  counted as another whale. Set `max_echo_delay_us` by the depth.
- The limit on an echo's shift is 200 microseconds for each 3 meters of spacing, and never less than 200.
  If five times your detector's error is more, set it to that. A limit that you set is used as given:
  `Settings { max_echo_shift_us: Some(300.0), ..Settings::with_defaults(3.0) }`.

## How it works
Each click is first compared with those just before it, to see if it may be an echo. Five clicks in
rhythm make a seed for a train. The search keeps 32 competing assignments of the waiting clicks, and
scores each by how much better it explains them than background noise does. When a click's wait is
over, the best assignment settles it, and those that disagree are dropped.

## What's proved and what's tested
A click *trails* an earlier one if it's within the three `max_echo` limits of it, where the limit on
the shift follows the spacing unless you set it. The *longest gap* is (`max_missed` + 1.5) ×
`max_interval_us`, which is 11.25 seconds by default.

**Proved,** over any series of calls, with any settings:
- Every click that's accepted comes back exactly once, unchanged and in order, with one verdict. That's
  no later than the first call after its settle delay has passed, or `finish`.
- A click that's called an echo trails the click that it names. No click that trails another is left
  unassigned.
- A click that trails another never starts a train.
- Clicks closer together than `min_interval_us` are never in the same train, and no gap in a train is
  more than the longest gap.
- Every train that a verdict names has been reported silent or is listed as clicking, and not both. Its
  count, first click, last click and bearing are those of its verdicts so far. No other train is listed.
- A train leaves the clicking list once it has been quiet for more than the settle delay and the
  longest gap together. `finish` lists none that has been quiet for more than the longest gap.
- No train is reported silent twice, or has a click later than the moment that it fell silent.
- A train that falls silent, or that `finish` lists, has at least `min_clicks` clicks.
- `push` and `advance` fail exactly when time goes backward, and then they change nothing. `new` fails
  exactly when the settings contradict each other, as NOTES.md says.
- No index, sum or check in this library's code can panic, short of a count passing 2^56.

**Where the proofs stop.** They say what a train may never be, and not that any is found: a library
that made no trains would meet them all, and so would one that counted a whale twice or ended its train
early. An echo is only what the three limits describe, and a train that has begun may take one. The
longest gap is the slowest train's, and a faster train's own limit is only tested in the reports. The
proofs take Stet's standard library as given, and don't cover running out of memory or time. `stet
release` checks them, and `stet build` doesn't. No rule rests on a check at run time, except that each
number from Rust is tested against its range as it comes in.

**Only tested:**
- The trains are the real whales, one whale makes one train, and noise makes none.
- A whale's echoes that are within the limits add no whale, at spacings from 0.5 to 1000 meters.
- A train survives `max_missed` clicks, and falls silent after more, at its own pace. Its silence is
  reported with its last click's verdict.
- The bearings are right, and batching makes no difference.
- A train takes no two possible echoes in a row, and none among its first `min_clicks`.
- What the separator keeps doesn't grow with the time that it has listened.
- A number that's out of range has the call refused, and the Rust caller works.

The tests use a simulated sea, and no real recordings.

## Limits
These figures are from simulation, with the default settings.
- Twelve whales 10 degrees apart are counted rightly, as are three that differ only in rhythm, though
  those may swap trains. Four such whales are mostly counted as one or two. Two with a like rhythm and
  strength swap trains in 1 of 5 slow crossings of their bearings.
- Directions are harder to tell apart ahead of the boat, or on a short array. Up to five whales within
  25 degrees of the bow are undercounted in 1 of 8 dives. So are up to five at any bearings in 1 of 3,
  with hydrophones half a meter apart and three stray clicks a second.
- A lone whale whose intervals vary by a standard deviation of 10% is counted as one in 99 of 100
  ten-minute runs, and at 15% in 98. Six whales at 7.5% are counted rightly in 29 of 30 two-minute runs.
- A whale that slows down suddenly, to a half or a quarter of its pace, begins a new train up to 1 time
  in 10, mostly when a click is missed just then.
- A whale's last click is kept after three missed ones 97 times in 100 in a quiet sea, 84 among four
  other whales, 65 among one stray click a second and 12 among five. Otherwise its train falls silent
  before the gap.
- A train may go on with stray clicks after its whale has stopped: 1 in 40 does among one a second, and
  1 in 11 among ten. Among one a second from its own bearing, 1 in 4 does, and 1 in 11 for over half a
  minute, which can be for as long as the noise lasts. If those strays also have the whale's strength,
  with a spread of 3 dB, 84 of 200 trains outlive their whale by over half a minute.
- A whale is found among 30 stray clicks a second. At 60 it's sometimes missed, and at 200 it's lost.
  Random clicks from one bearing, once a second, make a false train every four hours or so, and one
  every three seconds makes one an hour. A thicker noise makes one as it begins, about 1 time in 100.
- Any steady clicker, such as an echo sounder, makes a train.
- A whale that clicks at about `min_interval_us` may be counted twice or not at all, so keep that well
  under the fastest regular rhythm. One whose interval is under `max_echo_delay_us` is often not found.
- A creak starts no train, except that a slow one with a third of its clicks missed does 1 time in 4. A
  whale that speeds up into a creak is counted twice about 1 time in 100. Two like whales whose
  clicks fall evenly between each other's, and faster than `min_interval_us`, look like a creak.
- Ten hours of eight whales, or 600,000 clicks, take about 45 seconds, and memory doesn't grow with
  the time spent listening.
