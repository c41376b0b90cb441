# Whale Click Train Separator

This library tells a boat's crew how many sperm whales are diving nearby, from the clicks that two
hydrophones hear. Your Rust program detects the clicks and pushes them in. The library sets aside the
echoes from the sea surface, and sorts the rest into *trains*, which are runs of clicks with one rhythm,
strength and direction. It joins the trains into whales across their pauses, and says when a whale has
stopped for good.

## Count the whales in a dive
Run these from the project's top. They build the library, and run the small caller in hosts/rust on a
simulated dive. The 3 is the distance between the hydrophones in meters.

    stet release --lib rust clicktrains.stet -o dist/rust
    cargo run --quiet --release --manifest-path hosts/rust/Cargo.toml -- 3 --whales < hosts/rust/dive.csv

The caller prints each whale, and then the count:

    whale 0: 16 clicks in 1 train from 1.9 s, pausing since 17.2 s, bearing 57
    whale 1: 23 clicks in 1 train from 3.3 s, still clicking at 29.8 s, bearing 66
    whale 2: 10 clicks in 1 train from 14.9 s, still clicking at 29.1 s, bearing 130
    most whales diving at once: 3

A whale that has stopped for good is shown with `gone since`. A bearing is 0 ahead, 90 abeam and 180
astern. It's an angle from the line of the hydrophones, so it can't tell port from starboard, or from
straight down.

Each line of the input is one click, as `time_us,strength_db,difference_us`, in order of time. The
difference is the click's arrival at the rear hydrophone, less its arrival at the front one.

Without `--whales` the caller lists trains, and with `--clicks` it also shows what became of each click.
`--ignore FROM TO` leaves out every click from a sector of bearings, both ends included, which is how you
keep the boat's own echo sounder from being counted. Adding `--ignore 120 140` above drops the third whale:

    whale 0: 16 clicks in 1 train from 1.9 s, pausing since 17.2 s, bearing 57
    whale 1: 23 clicks in 1 train from 3.3 s, still clicking at 29.8 s, bearing 66
    most whales diving at once: 2

## What most often misleads a crew
These come from simulation, since the library hasn't been tried on real recordings. [LIMITS.md](LIMITS.md)
has the other limits, and all the figures.

- **The library doesn't know the boat's heading, so hold your course.** If you turn more than 15 degrees
  while a whale pauses, it comes back as a new whale, and the old one is wrongly reported gone.
- **A yawing boat can lose a whale, as well as count it twice.** When the boat yawed 5 degrees each way
  every 8 seconds, a lone whale was never found in 8 of 100 ten-minute runs, and was reported gone in 26.
  With `turn_jitter_degrees_per_s` at 1 it was one whale in all 100, but the small caller can't set that.
- **Any steady clicker is counted as a whale,** such as your sounder. If you ignore its sector, a whale
  there isn't counted either, on either side of the boat, and one that moves into it is reported gone. So
  keep the sector narrow, but leave a margin of some degrees around the sounder.
- **Whales at like bearings can be taken for one.** That happens if one begins within 15 degrees and a
  minute of where another stopped, or if one keeps in step just behind another, like an echo.
- **The whales' numbers count dives, and not animals.** A whale that's quiet for over a minute comes back
  as a new one, so count those that are present at once.
- **Noise can keep a whale from going.** Stray clicks from its own bearing may carry its train on for
  minutes after it has stopped.
- **The last list can have a whale twice,** if listening ends seconds after a slow whale takes a much
  faster pace. Ten clicks 2 seconds apart from 0, and six half a second apart from 19, show it.

## Count whales in your own program
Add `stet_clicktrains = { path = "dist/rust" }` to your dependencies.

```rust
use stet_clicktrains::{Click, Report, Separator, Settings};

fn main() -> Result<(), Box<dyn std::error::Error>> {
    let mut separator = Separator::new(&Settings::with_defaults(3.0))?;
    for second in 0..20 {
        let click = Click { time_us: second * 1_000_000, strength_db: 130.0, difference_us: 1000.0 };
        show(separator.push(&[click])?);
    }

    show(separator.advance(99_000_000)?); // Call this every second or so while the sea is quiet.
    show(separator.finish()?);
    Ok(())
}

fn show(report: Report) {
    for whale in report.gone {
        println!("whale {} is gone, last heard at {:.0} degrees", whale.id, whale.bearing_degrees);
    }
    println!("whales present: {}", report.present.len());
}
```

Each click waits 15 seconds for its verdict, so that later clicks can bear on it. That's the *settle delay*,
and every report is that far behind the sea.

- `report.present` is the count that you want. It includes whales that are pausing.
- A whale in `report.gone` is your cue to head for the surfacing. It comes 75 seconds after the whale's
  last click, which is the longest pause and the settle delay together.
- `report.labels` says whether each click is in a train, an echo or unassigned. To find a click's whale,
  look up its train in the same report's `silent` or `clicking`.

core/settings.stet explains every setting. These are the ones that a crew is likeliest to need:
- Set `difference_jitter_us` to your detector's real error.
- No bearings are ignored unless you set a sector, as in
  `ignored_sector: Some(Sector { lower_degrees: 0.0, upper_degrees: 20.0 })`.
- A click *trails* an earlier one, and so may be its echo, if it comes soon after, from about the same
  direction, and isn't much stronger. An echo outside those three `max_echo` limits may be counted as
  another whale. The defaults suit hydrophones up to 30 meters deep, so set `max_echo_delay_us` by your
  depth. The pair has to lie level, since an upright pair hears the echo from another direction.
- An echo's difference may shift by 200 microseconds for each 3 meters of spacing, and always by 200. If
  five times your detector's error is more, set a limit of your own, such as
  `max_echo_shift_us: Some(300.0)`, which is used as given.
- A whale may pause for `max_pause_us` (60 seconds), and move `max_swing_degrees` (15) meanwhile. A train
  may miss `max_missed` clicks in a row, which is 3 unless you set it, and can be from 0 to 5.

## What's proved and what's only tested
**The bookkeeping is proved, but that the count is right is only tested.** A library that made no trains
would meet every proof, and so would one that took noise for a whale, counted a whale twice or ended its
train early.

### Proved
These hold for any settings, and any series of calls whose numbers are within their ranges. The *longest
gap* is (`max_missed` + 1.5) × `max_interval_us`, which is 11.25 seconds by default.

- Every click that's accepted comes back exactly once, unchanged and in order, with one verdict. That's
  no later than the first call after its settle delay has passed, or `finish`.
- An ignored click always comes back unassigned. With no sector, no click is ignored.
- A click that trails another, even an ignored one, never starts a train. A click that's called an echo
  trails the click that it names, which isn't ignored. No click that trails another is left unassigned,
  unless one of the two is ignored.
- Clicks closer together than `min_interval_us` are never in the same train, and no gap in a train is
  more than the longest gap.
- The trains that are reported are just those that the verdicts name, and each is either silent or
  clicking. Its count, first click, last click and bearing are those of its verdicts so far.
- A train falls silent at most once, and has no click after that. One that falls silent, or that `finish`
  lists, has at least `min_clicks` clicks.
- A train leaves the clicking list once it has been quiet for more than the settle delay and the longest
  gap together. `finish` lists none that has been quiet for more than the longest gap.
- Every train belongs to one whale, for good. A whale never has two trains going at once, and each begins
  from `min_interval_us` to `max_pause_us` after the last click of the one before.
- A whale's counts are the sums over its trains, and its first click, last click and bearing are theirs.
  It's pausing exactly when none of them is clicking.
- Every train's whale is either present or has been reported gone, once, and has no click after that. No
  other whale is listed, and those present are in the order of their numbers.
- Only a pausing whale goes, and it does so in the first call that's more than `max_pause_us` and the
  settle delay after its last click. At `finish`, it goes exactly if more than `max_pause_us` has passed.
- The function that chooses a new train's whale looks at the pausing whales that are within the limits on
  a pause and a swing. It takes the nearest in bearing, the lowest numbered in a tie, and a new whale only
  if there's none. That each train gets that choice is only tested.
- `push` and `advance` fail exactly when time goes backward, and then they change nothing. `new` fails
  exactly when the settings contradict each other, as NOTES.md says.
- No index, sum or check in this library's code can panic, short of a count passing 2^56.

The proofs know an echo only as a click that trails another. So a real echo can still start a train if it's
outside the limits or its click was missed, and a train that has begun may take one. They take Stet's
standard library as given, and don't cover running out of memory or time. `stet release` checks them, and
`stet build` doesn't.

### Only tested
- The trains and the whales are the real ones, and their bearings are right. An unsteady whale is found at
  any ordinary pace, and found again after a *creak*, the rapid clicking of a whale that's closing on prey.
- Noise seldom makes a train, whether it's from all around, a band of bearings or a single one.
- A whale's echoes that are within the limits add no whale, at spacings from 0.5 to 1000 meters, and those
  of missed clicks seldom do. An echo doesn't carry a whale's old train on past the start of its new one.
- A train takes no two trailing clicks in a row, and none among its first `min_clicks`.
- A train survives `max_missed` clicks, and falls silent after more, at its own pace. Its silence is
  reported with its last click's verdict.
- The whales in each report are those that a slow model of the rules gives. Following them changes no
  verdict and no train, and how you batch the clicks makes no difference.
- The sector holds the right clicks, with both its ends at every spacing. The other clicks are sorted as
  though those had never been heard, so long as none of them trails an ignored one.
- What the separator keeps doesn't grow with the time that it has listened.
- A number from Rust that's out of range has the call refused. No other rule rests on a check at run time.
- The small caller prints what this page and NOTES.md say.

## How it works
Each click is first compared with those just before it, to see if it may be an echo or part of a creak
(core/hearing.stet), or the echo of a missed click (core/orphans.stet). Five clicks in rhythm make a seed
for a train. The search keeps 32 competing assignments of the waiting clicks (core/search.stet), and scores
each by how much better it explains them than the noise around them does (core/background.stet). When a
click's wait is over, the best assignment settles it, and those that disagree are dropped. Only then is a
new train given its whale (core/ledger.stet). [NOTES.md](NOTES.md) has the finer rules.
