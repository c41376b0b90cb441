# Whale Click Train Separator

A library for Rust programs that untangles overlapping sperm whale clicks into separate trains, by
rhythm, strength and direction, and sets aside the echoes from the sea surface. Your program keeps
the two hydrophones and detects the clicks. About 15 seconds after each click, the library says which
train it's in and at what bearing, or that it's an echo, or that it's unassigned. It also joins the
trains into whales across their pauses, and says when a whale has stopped for good.

## Try it
Build the crate, and run the small caller in hosts/rust on a simulated dive. The 3 is the distance
between the hydrophones in meters, and `--clicks` after it shows each click's verdict too.

    stet release --lib rust clicktrains.stet -o dist/rust
    cargo run --quiet --release --manifest-path hosts/rust/Cargo.toml -- 3 < hosts/rust/dive.csv

It prints:

    train 0: 16 clicks from 1.9 s, fell silent at 17.2 s, bearing 57
    train 1: 23 clicks from 3.3 s, still clicking at 29.8 s, bearing 66
    train 2: 10 clicks from 14.9 s, still clicking at 29.1 s, bearing 130
    most whales at once: 3

With `--whales` after the 3, it prints whales in place of trains. A whale that has stopped for good is
printed as it goes, with `gone since`.

    whale 0: 16 clicks in 1 train from 1.9 s, pausing since 17.2 s, bearing 57
    whale 1: 23 clicks in 1 train from 3.3 s, still clicking at 29.8 s, bearing 66
    whale 2: 10 clicks in 1 train from 14.9 s, still clicking at 29.1 s, bearing 130
    most whales diving at once: 3

The boat's own echo sounder pings steadily, and is counted as a whale. `--ignore FROM TO` after the 3
leaves every click from those bearings unassigned, both ends included. For a sounder near the bow, that
might be `--ignore 0 20`. On the sample, `--ignore 120 140 --whales` drops the third whale:

    whale 0: 16 clicks in 1 train from 1.9 s, pausing since 17.2 s, bearing 57
    whale 1: 23 clicks in 1 train from 3.3 s, still clicking at 29.8 s, bearing 66
    most whales diving at once: 2

That's what it costs: **a whale in the sector isn't counted, on either side of the boat, and one that
moves into it is reported gone.** So keep the sector narrow, but see Limits for the margin that it needs.

## Call it
Add `stet_clicktrains = { path = "dist/rust" }` to your dependencies.

```rust
use stet_clicktrains::{Click, Report, Separator, Settings, Verdict};

fn main() -> Result<(), Box<dyn std::error::Error>> {
    let mut separator = Separator::new(&Settings::with_defaults(3.0))?;
    for second in 0..20 {
        let click = Click { time_us: second * 1_000_000, strength_db: 130.0, difference_us: 1000.0 };
        show(separator.push(&[click])?);
    }

    show(separator.advance(99_000_000)?); // Call this every second or so while the sea is quiet.
    show(separator.finish()?);
    Ok(())
}

fn show(report: Report) {
    for label in report.labels {
        if let Verdict::InTrain { id, bearing_degrees } = label.verdict {
            println!("click {} is in train {id}, at {bearing_degrees:.0} degrees", label.number);
        }
    }
    for train in report.silent {
        println!("train {} of whale {} fell silent at {} us", train.id, train.whale, train.last_click_us);
    }
    for whale in report.gone {
        println!("whale {} is gone, last heard at {:.0} degrees", whale.id, whale.bearing_degrees);
    }
    println!("{} whales present", report.present.len());
}
```

- Push clicks in order of time. `difference_us` is a click's arrival at the rear hydrophone, less its
  arrival at the front one. How you batch the clicks makes no difference to the verdicts or
  the whales.
- A bearing is 0 ahead, 90 abeam and 180 astern. It's an angle from the line of the hydrophones, so it
  can't tell port from starboard, or from straight down.
- To count whales, take `report.present.len()`, which is as of the settled clicks. It includes those
  that are pausing, which have `is_pausing` set. `report.clicking` has only the trains that are going.
- A whale in `report.gone` is your cue to head for the surfacing. It comes 75 seconds after the whale's
  last click, which is `max_pause_us` and `settle_delay_us` together. Until then it's counted as present.
- A new train joins the pausing whale of the nearest bearing, within `max_swing_degrees` (15) and
  `max_pause_us` (60 seconds). That's a guess, so see Limits. NOTES.md has the exact rule.
- To find a click's whale, look up its train in the same report's `silent` or `clicking`.
- To ignore a sector, set `ignored_sector: Some(Sector { lower_degrees: 0.0, upper_degrees: 20.0 })`.
  Push its clicks like any others, and they come back in their turn as unassigned.
- core/settings.stet explains each setting. Set `difference_jitter_us` to your detector's real error.
- `max_missed` can be 5 at most. More misses can't be told from chance, so a train could live on light
  noise for good, and its whale would never be reported gone.
- The default limits on an echo suit a level pair up to 30 meters deep, and an echo outside them may be
  counted as another whale. Set `max_echo_delay_us` by the depth.
- The limit on an echo's shift is 200 microseconds for each 3 meters of spacing, and never less than 200.
  If five times your detector's error is more, set it to that. A limit that you set is used as given:
  `Settings { max_echo_shift_us: Some(300.0), ..Settings::with_defaults(3.0) }`.

## How it works
Each click is first compared with those just before it, to see if it may be an echo. Five clicks in
rhythm make a seed for a train. The search keeps 32 competing assignments of the waiting clicks, and
scores each by how much better it explains them than background noise does. The noise is measured near
each click's own direction and strength, from the clicks that keep no rhythm. The echo of a missed click
is known by being like its whale's other echoes, and coming when one is due.

When a click's wait is over, the best assignment settles it, and those that disagree are dropped. A train
is given its whale when its first click is settled, and that has no effect on the search. An ignored click
takes no part in the search or the background, and is only remembered so that its echoes make no train.

## What's proved and what's tested
A click *trails* an earlier one if it's within the three `max_echo` limits of it, where the limit on
the shift follows the spacing unless you set it. The *settle delay* is how long a click waits for its
verdict, 15 seconds by default. The *longest gap* is (`max_missed` + 1.5) × `max_interval_us`, which is
11.25 seconds by default.

**Proved,** for any settings and any series of calls whose numbers are within their ranges:
- Every click that's accepted comes back exactly once, unchanged and in order, with one verdict. That's
  no later than the first call after its settle delay has passed, or `finish`.
- An ignored click always comes back unassigned, so it's in no train and counts toward no whale. With no
  sector, no click is ignored. That the formula for a click's own bearing is right, and takes in both of
  the sector's ends at every spacing, is only tested.
- A click that's called an echo trails the click that it names, which isn't ignored. No click that
  trails another is left unassigned, unless one of the two is ignored.
- A click that trails another, even an ignored one, never starts a train.
- Clicks closer together than `min_interval_us` are never in the same train, and no gap in a train is
  more than the longest gap.
- Every train that a verdict names has been reported silent or is listed as clicking, and not both. Its
  count, first click, last click and bearing are those of its verdicts so far. No other train is listed.
- A train leaves the clicking list once it has been quiet for more than the settle delay and the
  longest gap together. `finish` lists none that has been quiet for more than the longest gap.
- No train is reported silent twice, or has a click later than the moment that it fell silent.
- A train that falls silent, or that `finish` lists, has at least `min_clicks` clicks.
- Every train belongs to one whale, which is the same in every report.
- A whale never has two trains going at once. Each of its trains begins from `min_interval_us` to
  `max_pause_us` after the last click of the one before.
- A whale's counts are the sums over its trains, and its first click, last click and bearing are
  theirs. It's pausing exactly when none of them is clicking.
- Every train's whale is either present or has been reported gone, once, and has no click after that.
  No other whale is listed, and those present are in the order of their numbers.
- Only a pausing whale goes, and it does so in the first call that's more than `max_pause_us` and the
  settle delay after its last click. At `finish`, it goes exactly if more than `max_pause_us` has passed.
- The function that chooses a new train's whale looks at the pausing whales that are within the limits on
  a pause and on `max_swing_degrees`. It takes the nearest in bearing, the lowest numbered in a tie, and a
  new whale only if there's none. That each train gets that choice is only tested.
- `push` and `advance` fail exactly when time goes backward, and then they change nothing. `new` fails
  exactly when the settings contradict each other, as NOTES.md says.
- No index, sum or check in this library's code can panic, short of a count passing 2^56.

**Where the proofs stop.**
- They don't say that the count is right. A library that made no trains would meet them all. So would one
  that took noise for a whale, counted a whale twice or ended its train early.
- They know an echo only as a click that trails another. A real echo can still start a train, if it's
  outside the three limits or the detector missed its click. And a train that has begun may take an echo.
- The longest gap is that of the slowest train allowed. That a faster one ends sooner is only tested.
- They take Stet's standard library as given, and don't cover running out of memory or time.

`stet release` checks the proofs, and `stet build` doesn't. No rule rests on a check at run time, except
that each number from Rust is tested against its range as it comes in.

**Only tested:**
- The trains are the real whales, and one whale makes one train. An unsteady one is found at any ordinary
  pace, and found again after a creak.
- Noise seldom makes a train, whether it's from all around, a band of bearings or a single one.
- The whales in each report are those that a slow model of the rules gives, with their numbers and the
  order in which they go. That they're the real whales is tested in simulated dives.
- A whale's echoes that are within the limits add no whale, at spacings from 0.5 to 1000 meters, so long
  as their clicks are heard too. Those of missed clicks seldom do.
- An echo doesn't carry a whale's old train on past the start of its new one.
- A train survives `max_missed` clicks, and falls silent after more, at its own pace. Its silence is
  reported with its last click's verdict.
- The other clicks are sorted as though the ignored ones had never been heard, so long as none of them
  trails an ignored one. Those that do can't start a train, so a fast sounder can hide a whale that's just
  outside the sector. NOTES.md has the exact rule.
- The bearings are right, and batching makes no difference.
- A train takes no two possible echoes in a row, and none among its first `min_clicks`.
- What the separator keeps doesn't grow with the time that it has listened.
- A number that's out of range has the call refused, and the Rust caller works.

The tests use a simulated sea, and no real recordings. slow/figures.sh measures the main figures below for
unsteady whales, noise and missed clicks.

## Limits
These figures are from simulation, with the default settings.

### Joining trains into whales
Each figure is from 100 dives. The dives of four whales last ten minutes, among one stray click a second.
Each whale clicks for 30 to 90 seconds at a time and pauses for 5 to 30, which makes about 33 trains.
- **Whales 30 degrees apart.** After the first 20 seconds, four are present 99.7% of the time, where
  four trains are clicking 37% of the time. No train joins another animal's whale. In 3 dives one is
  split in two, as when stray clicks carry its train on through a pause.
- **Whales at like bearings.** The count holds up better than who is who, as the table shows. Two
  animals within 15 degrees are one whale if one begins within a minute after the other stops, whatever
  their rhythm and strength, and the first isn't reported gone.

  | Degrees apart | Dives with just four whales | Time with four present | Joins to the wrong animal |
  |-|-|-|-|
  | 10 | 95 | 99.8% | 1 in 77 |
  | 5 | 92 | 99.8% | 1 in 7 |
  | 2 | 44 | 97% | 4 in 9 |
  | 0 | 7 | 57% | not measured |

- **A boat that turns during a pause.** The library doesn't know the boat's heading. A lone whale is
  followed through a turn of 12 degrees in all 100 dives, of 14 in 96, of 16 in 3 and of 18 in none. It
  then comes back as a new whale, so the count is one too high until the old one is wrongly reported
  gone. The same goes for a whale that moves that far itself. With four whales 30 degrees apart, one
  turn at a degree a second leaves just four whales in 96 dives if it's of 10 degrees, in 60 if it's of
  20, and in 37 if it's of 30. Hold your course, or raise `max_swing_degrees` if the whales are far apart.
- **A quick turn.** A turn of 60 degrees at 10 degrees a second has a clicking whale reported gone, unless
  you raise `turn_jitter_degrees_per_s`, which the small caller can't set.
- **A whale's next dive.** After a pause of 55 seconds a whale is the same one in all 100 dives. After
  61 seconds, or ten minutes at the surface, it's a new one in all 100, even on the same bearing. So the
  whales' numbers count dives, and not animals. Count those that are present at once.

### Ignoring a sector
Each figure is from 100 ten-minute dives, with a sector of 0 to 30 degrees.
- With a sounder at 12 degrees, the four whales above are counted as five or more in every dive. With
  the sector set, the most that are present is four in 97, and five in the rest.
- Each click is judged by its own bearing, error and all, so leave a margin around the sounder. A source
  that's 2 degrees inside the edge is never counted, but 1 degree inside it's counted in up to 20 dives.
  Nearer the bow or the stern, the same error is more degrees, so the margin has to be wider.
- A whale that's right on the edge loses half of its clicks, and is counted twice in up to 7 dives.
- An echo that's outside the sector can still make a train if the detector keeps missing its click.
- A fast sounder can hide a whale that's just outside the sector: at 20 pings a second, one that's 13
  degrees from it is mostly lost.

### Noise
Each figure is the number of ten-minute runs, out of 100, in which random clicks alone make a whale.

| Bearings | Clicks a second | Spread of strength | Runs with a whale |
|-|-|-|-|
| 80 to 100 | 1 | 3 dB | 0 |
| 80 to 100 | 3 | 3 dB | 0 |
| All around | 10 | 3 dB | 4 |
| All around | 10 | None | 1 |
| All around, with 0 to 130 ignored | 10 | 6 dB | 0 |
| One bearing | 1, or 1 in 3 seconds | 6 dB | 1 |
| One bearing | 3 | 6 dB | 2 |
| One bearing | 3 | 3 dB | 5 |

A band is harder to measure on a wide array or with a precise detector. At 30 meters the first row is 8,
and with `difference_jitter_us` at 4 the second is 10. A whale of 125 dB amid the first row's noise has
nine tenths of its clicks in trains in all 100 runs.

### Echoes
- If the detector misses a fifth of a whale's clicks and still hears their echoes, the whale is counted
  as two in 1 to 3 of 100 ten-minute runs, and in up to 6 with fainter echoes. At three tenths it's 17.
  Such echoes are known by those of the clicks that were heard, so if there are none of those it's 29 at
  a fifth.
- **A real whale that keeps in step just behind another may go uncounted,** since it can't be told from
  that one's echoes. Two that are 5 degrees apart and each keep their own pace, with a fifth of their
  clicks missed, are two in 98 of 100 runs.
- A long `max_echo_delay_us` can hide a second whale: at 270 ms, one that's 5 degrees from another and
  6 dB weaker is missed in about 1 of 5 five-minute runs.
- A whale that clicks every 0.3 seconds, with six echoes or pulses to each click, is taken for a creak
  and makes no train.

### Finding the trains
- Twelve whales 10 degrees apart are counted rightly, as are three that differ only in rhythm, though
  those may swap trains. Four such whales are mostly counted as one or two. Two with a like rhythm and
  strength swap trains in 1 of 5 slow crossings of their bearings.
- Directions are harder to tell apart ahead of the boat, or on a short array. Up to five whales within
  25 degrees of the bow are undercounted in 1 of 8 dives. So are up to five at any bearings in 1 of 3,
  with hydrophones half a meter apart and three stray clicks a second.
- A lone whale whose intervals vary by a standard deviation of 10%, with a creak and a short pause now
  and then, is one whale throughout in at least 98 of 100 ten-minute runs, at each pace from 0.5 to 1.5
  seconds. At 15%, without the creaks, it's at least 97. Six whales at 7.5% are counted rightly in 29 of
  30 two-minute runs.
- A whale with half of its clicks missed is often lost or counted twice: in about 1 of 5 five-minute runs
  at a pace of a second, and in 3 of 5 at two seconds.
- A whale that varies more than the settings allow may be counted twice, as when the boat yaws 5 degrees
  each way, or the whale's strength swings by 15 dB.
- Raising `max_missed` loses short trains: eight clicks among one stray a second are found 92 times in
  100 by default, and 83 at 5.
- A whale that slows down suddenly, to a half or a quarter of its pace, begins a new train up to 1 time
  in 10, mostly when a click is missed just then.
- A whale's last click is kept after three missed ones 97 times in 100 in a quiet sea, 84 among four
  other whales, 65 among one stray click a second and 12 among five. Otherwise its train falls silent
  before the gap.
- A train may go on with stray clicks after its whale has stopped: 1 in 40 does among one a second, and
  1 in 11 among ten. Among one a second from its own bearing, 1 in 4 does, and 1 in 11 for over half a
  minute, which can be for as long as the noise lasts. If those strays also have the whale's strength,
  with a spread of 3 dB, 70 of 200 trains outlive their whale by over half a minute. Among ten strays a
  second, a lone whale that pauses is counted twice in about 1 of 8 ten-minute dives.
- A whale is found among 30 stray clicks a second. At 60 it's sometimes missed, and at 200 it's lost.
- Any steady clicker, such as an echo sounder, makes a train, unless its sector is ignored.
- Codas, the short runs of clicks of a whale that's socializing, are counted as a diving whale.
- A whale that clicks at about `min_interval_us` may be counted twice or not at all, so keep that well
  under the fastest regular rhythm. One whose interval is under `max_echo_delay_us` is often not found.
- A creak starts no train, except that a slow one with a third of its clicks missed does 1 time in 4. A
  whale that speeds up into a creak is counted twice about 1 time in 100. Two like whales whose
  clicks fall evenly between each other's, and faster than `min_interval_us`, look like a creak.
- Ten hours of eight whales, or 600,000 clicks, take about 50 seconds, and memory doesn't grow with
  the time spent listening.

### Bad input and the small caller
- One click with a time far ahead has every whale reported gone, and the true clicks after it are refused.
- On a live pipe the caller never reports the last whale gone, since only a click moves its clock.
- A bad line stops the caller with an error, and it prints no count of what it had heard.
