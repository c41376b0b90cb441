# Notes

## Rules that must always hold
1. Every click that we push comes back once, in order, as part of one train, an echo or unassigned.
2. An echo never starts its own train.
3. Clicks closer together than our minimum are never in the same train.
4. A train survives a few missed clicks (`max_missed` in a row). After more it falls silent, once and
   for good.
5. A call that's refused changes nothing.
6. One whale is counted once, with one train from each pause to the next, and isn't reported gone while
   it's clicking regularly. Noise is seldom counted as a whale, wherever it comes from.
7. A whale's echoes that are within the limits don't add a whale, at any spacing, and nor do the echoes
   of ignored clicks. Those of missed clicks seldom do.
8. What the separator keeps doesn't grow with the time that it has listened.
9. Every train belongs to exactly one whale, for good. A whale never has two trains going at once, and
   its counts are the sums over its trains.
10. Every whale is either present or has been reported gone, once, and has no click after that.
11. How the clicks are batched makes no difference to the verdicts, the trains or the whales.
12. A click is only ignored if it's in a sector that we set. It's then never in a train, and so never
    counts toward a whale.

## Other rules that a user would notice

### Trains
- No click is missed between a train's first two.
- A train survives missed clicks even if just one follows, so long as that one fits its rhythm, strength
  and direction better than it fits the background. The gap counts against it as one miss. It counts as
  every miss if an unexplained click like it came in the last 15 seconds, or another whale's like it came
  in the gap.
- A train can change its pace suddenly, once it has held a pace for five clicks. If it slows to near a
  multiple of its interval, that's taken for missed clicks until it has happened twice in a row.
- A train that turns out to be less steady than `rhythm_jitter` is judged by its own unsteadiness.
- The moment that a train falls silent is the time of its last click. If it could still have gone on when
  `finish` is called, it's listed as clicking, and so is its whale.
- A click whose arrival difference is wider than the spacing allows has a bearing of 0 or 180. If it's
  wider by over four times `difference_jitter_us`, it's in no train.

### Noise and creaks
- A train has to stand out from the strays of the last 30 seconds that were near its direction and
  strength, however the noise is spread elsewhere.
- Clicks that keep a rough rhythm, even with some missed, aren't taken for noise. But those of a creak
  are, so an unsteady whale may take some 10 seconds to be found again after one.
- Like clicks are a creak if they come evenly and faster than `min_interval_us`, or if there are 8 of
  them in four such intervals, or 21 with echoes. They start no train. A train may go on with some of
  them, but they add nothing to its score.

### Echoes
- A click that trails another, even an ignored one or one that was pushed before it with the same time,
  can still carry on a train whose rhythm it fits, since one whale may click just behind another. It adds
  nothing to the train's score. If it's in no train, it's an echo of a direct click, which may be
  unassigned, or of another echo if no direct click is in reach. If it trails only ignored clicks, it's
  unassigned.
- If a train begins in another's gap, the older one's next click can't be the echo of one of the new
  one's, or have its own echo in the new one.
- A click that trails none may still be an *orphan*, the echo of a missed click. It's taken for one if
  it's like the echoes that a third of a train's waiting clicks had at one delay, is unlike the train's
  own clicks, and comes when an echo is due. That train doesn't take it, and another gains nothing by
  the second of two in a row. If it's in no train, it's unassigned.

### Whales
- A train is given its whale when its first click is settled, by that click's unrounded bearing and that
  of the whale's last. Whales are numbered from 0, in the order that they begin.
- Echoes and unassigned clicks belong to no whale, and don't end a pause.
- Whales that go in one call are in the order of their last clicks, then by number.

### The ignored sector
- A click is ignored if the unrounded bearing of its own arrival difference is in the sector. So that
  rounding can't lose an end, the sector reaches up to 0.00001 degrees further.
- An ignored click keeps its number, has to be pushed in order and moves the clock.

### What's refused
- A number that isn't finite, or is outside its type's range, has the whole call refused. `max_pause_us`
  may be from a microsecond to an hour, whatever the other settings are. `max_swing_degrees` and the
  sector's two bearings may be from 0 to 180.
- Settings are refused unless `min_interval_us` is below `max_interval_us`, `settle_delay_us` covers both
  the first `min_clicks` and the longest gap of the slowest train, and the sector's lower bearing is at
  most its upper.

### The small caller
- Its options come after the spacing, in any order, and each once at most. If an argument is missing or
  refused, it says so on standard error and fails, with nothing on standard output.
- It skips empty lines and headers anywhere, and one byte-order mark at the very start of its input. A
  mark anywhere else is an error that names its line.
- With `--whales`, it prints each whale as it goes, and then those still present. Its last line is the
  most that were diving at once, where a whale is diving from its first click to its last, both included.
