# Notes

## Open questions about the spec
None.

## Rules that must always hold
1. Every click that we push comes back once, in order, as part of one train, an echo or unassigned.
2. An echo never starts its own train.
3. Clicks closer together than our minimum are never in the same train.
4. A train survives a few missed clicks (`max_missed` in a row). After more it falls silent, once and
   for good.
5. A call that's refused changes nothing.
6. One whale is counted as one train, and isn't reported gone while it's clicking regularly. Noise is
   seldom counted as a whale, wherever it comes from.
7. A whale's echoes that are within the limits don't add a whale, at any spacing, even if their clicks
   are missed. Nor do the echoes of ignored clicks.
8. What the separator keeps doesn't grow with the time that it has listened.
9. Every train belongs to exactly one whale, for good. A whale never has two trains going at once, and
   its counts are the sums over its trains.
10. Every whale is either present or has been reported gone, once, and has no click after that.
11. Following the whales changes no verdict and no train, and how the clicks are batched makes no
    difference to the whales.
12. An ignored click is never in a train, and so never counts toward a whale.
13. With no sector set, no click is ignored.

## Other rules that a user would notice
- `ignored_sector` has a lower and an upper bearing, each from 0 to 180, which may be equal. A lower
  bearing above the upper is refused. Unless it's set, there is no sector.
- A click is ignored if the unrounded bearing of its own arrival difference is in the sector, both ends
  included at every spacing. So that rounding can't lose an end, it reaches up to 0.00001 degrees
  further. A difference that's wider than the spacing allows, by any amount, counts as 0 or 180.
- An ignored click keeps its number, has to be pushed in order and moves the clock. It comes back in its
  turn as unassigned, even if it trails another click, and no echo names it.
- The other clicks are sorted as though the ignored ones had never been heard, with one exception. A
  train treats a click that trails an ignored one as any possible echo: it takes no two in a row, and
  none among its first `min_clicks`, and they add nothing to its score. If such a click is in no train,
  it's unassigned, unless it also trails a click that's not ignored.
- A pause begins a new train. When that train's first click is settled, an earlier whale fits it if the
  whale's latest train has fallen silent, the time from its last click is from `min_interval_us` to
  `max_pause_us`, and the two clicks' unrounded bearings differ by at most `max_swing_degrees`.
- A train joins the fitting whale of the nearest bearing, and in a tie the lowest numbered. If none
  fits, it begins a new whale. Whales are numbered from 0, in the order that they begin.
- Echoes and unassigned clicks belong to no whale, and don't end a pause.
- Each report lists the whales that are present, lowest number first. One is pausing if its latest train
  has fallen silent, so a whale whose train is cut off by `finish` is still clicking.
- A pausing whale is reported gone by the first call that's more than `max_pause_us` and
  `settle_delay_us` together after its last click. `finish` settles every click, and then needs only more
  than `max_pause_us`. Whales that go in one call are in the order of their last clicks, then by number.
- `max_pause_us` is 60 seconds unless set, and may be from a microsecond to an hour, whatever the other
  settings are. `max_swing_degrees` is 15 unless set, and may be from 0 to 180.
- An echo is what the three limits describe: a click that comes soon after another, from about the same
  direction, and isn't much stronger. The pair of hydrophones has to lie level, since an upright pair
  hears the surface's echo from another direction.
- `max_missed` is 3 unless set, and may be from 0 to 5.
- A train survives missed clicks even if just one follows. But that lone click may be lost among strays
  or another whale's clicks of a like direction and strength, where it takes several to cross a long gap.
- A train that noise from its own bearing carries on isn't ended, so it can outlive its whale by minutes.
- A click that trails another can still carry on a train whose rhythm it fits, since one whale may
  click just behind another. But a train takes no two such clicks in a row, and none among its first
  `min_clicks`, and they add nothing to its score.
- If a train begins in another's gap, the older one's next click can't be the echo of one of the new
  one's, or have its own echo in the new one.
- A click that trails none may still be an *orphan*, the echo of a missed click. It's taken for one if
  it's like the echoes that a third of a train's waiting clicks had at one delay, is unlike the train's
  own clicks, and comes when an echo is due. That train doesn't take it, and another gains nothing by
  the second of two in a row. If it's in no train, it's unassigned.
- An echo may name a click that's unassigned, or another echo if no direct click is in reach.
- The moment that a train falls silent is the time of its last click. It's reported with that click's
  verdict. A train that could still have gone on when `finish` is called is listed as clicking.
- A train has at least `min_clicks` clicks, and no click is missed between its first two.
- A click after a gap has to fit the train's rhythm, strength and direction better than it fits the
  background. The gap counts against it as one miss. It counts as every miss if a stray click like it
  came in the last 15 seconds, or another whale's like it came in the gap.
- A train can change its pace suddenly, once it has held a pace for five clicks. If it slows to
  near a multiple of its interval, that's taken for missed clicks until it has happened twice in a row.
- A train that turns out to be less steady than `rhythm_jitter` is judged by its own unsteadiness.
- Clicks that keep a rough rhythm, even with some missed, aren't taken for noise. But those of a creak
  are, so an unsteady whale may take some 10 seconds to be found again after one.
- A train has to stand out from the strays of the last 30 seconds that were near its direction and
  strength, however the noise is spread elsewhere.
- Like clicks are a creak, and start no train, if they come evenly and faster than `min_interval_us`,
  or if there are 8 of them in four such intervals, or 21 with echoes.
- A train may go on through a creak with some of its clicks, but they add nothing to its score.
- Clicks may share a time. The later one in the order of pushing can then be an echo of the earlier.
- A click whose arrival difference is wider than the spacing allows, by over four times
  `difference_jitter_us`, is in no train. Within that margin its bearing is 0 or 180.
- A number that isn't finite, or is outside its type's range, has the whole call refused.
- Settings are refused unless `min_interval_us` is below `max_interval_us`, and `settle_delay_us` covers
  both the first `min_clicks` and the longest gap of the slowest train.
- The caller ignores one byte-order mark at the very start of its input. A mark anywhere else is an
  error that names its line.
- With `--whales`, before or after `--clicks`, the caller prints whales in place of trains: each as it
  goes, and then those still present. Its last line is the most that were diving at once, where a whale
  is diving from its first click to its last, both included.
- `--ignore FROM TO` sets the caller's sector. It comes after the spacing, before or after the other
  options, and once at most. If a bearing is missing or refused, the caller says so on standard error
  and fails, with nothing on standard output.
