# Limits
These figures are from simulation, with the default settings, and none is from a real recording.
README.md has the few limits that most often mislead a crew. slow/figures.sh measures the main figures for
unsteady whales, noise and missed clicks.

## Joining trains into whales
Each figure is from 100 dives. The dives of four whales last ten minutes, among one stray click a second.
Each whale clicks for 30 to 90 seconds at a time and pauses for 5 to 30, which makes about 33 trains.
- **Whales 30 degrees apart.** After the first 20 seconds, four are present 99.7% of the time, where
  four trains are clicking 37% of the time. No train joins another animal's whale. In 3 dives one is
  split in two, as when stray clicks carry its train on through a pause.
- **Whales at like bearings.** The count holds up better than who is who, as the table shows. Two
  animals within 15 degrees are one whale if one begins within a minute after the other stops, whatever
  their rhythm and strength, and the first isn't reported gone.

  | Degrees apart | Dives with just four whales | Time with four present | Joins to the wrong animal |
  |-|-|-|-|
  | 10 | 95 | 99.8% | 1 in 77 |
  | 5 | 92 | 99.8% | 1 in 7 |
  | 2 | 44 | 97% | 4 in 9 |
  | 0 | 7 | 57% | not measured |

- **A boat that turns during a pause.** The library doesn't know the boat's heading. A lone whale is
  followed through a turn of 12 degrees in all 100 dives, of 14 in 96, of 16 in 3 and of 18 in none. It
  then comes back as a new whale, so the count is one too high until the old one is wrongly reported
  gone. The same goes for a whale that moves that far itself. With four whales 30 degrees apart, one
  turn at a degree a second leaves just four whales in 96 dives if it's of 10 degrees, in 60 if it's of
  20, and in 37 if it's of 30. Hold your course, or raise `max_swing_degrees` if the whales are far apart.
- **A quick turn.** A turn of 60 degrees at 10 degrees a second has a clicking whale reported gone, unless
  you raise `turn_jitter_degrees_per_s`, which the small caller can't set.
- **A boat that yaws.** When the boat yaws 5 degrees each way every 8 seconds, a lone whale may be counted
  twice, but it may also be lost. In 100 ten-minute runs it was never found in 8, and reported gone in 26.
  With `turn_jitter_degrees_per_s` at 1, it was one whale in all 100.
- **A faster pace just before the end.** If listening ends seconds after a slow whale takes a much faster
  pace, it can be listed as two, since its old train could still have gone on. Ten clicks 2 seconds apart
  from 0, and six half a second apart from 19, show it.
- **A whale's next dive.** After a pause of 55 seconds a whale is the same one in all 100 dives. After
  61 seconds, or ten minutes at the surface, it's a new one in all 100, even on the same bearing. So the
  whales' numbers count dives, and not animals. Count those that are present at once.

## Ignoring a sector
Each figure is from 100 ten-minute dives, with a sector of 0 to 30 degrees.
- With a sounder at 12 degrees, the four whales above are counted as five or more in every dive. With
  the sector set, the most that are present is four in 97, and five in the rest.
- Each click is judged by its own bearing, error and all, so leave a margin around the sounder. A source
  that's 2 degrees inside the edge is never counted, but 1 degree inside it's counted in up to 20 dives.
  Nearer the bow or the stern, the same error is more degrees, so the margin has to be wider.
- A whale that's right on the edge loses half of its clicks, and is counted twice in up to 7 dives.
- An echo that's outside the sector can still make a train if the detector keeps missing its click.
- A fast sounder can hide a whale that's just outside the sector: at 20 pings a second, one that's 13
  degrees from it is mostly lost.

## Noise
Each figure is the number of ten-minute runs, out of 100, in which random clicks alone make a whale.

| Bearings | Clicks a second | Spread of strength | Runs with a whale |
|-|-|-|-|
| 80 to 100 | 1 | 3 dB | 0 |
| 80 to 100 | 3 | 3 dB | 0 |
| All around | 10 | 3 dB | 4 |
| All around | 10 | None | 1 |
| All around, with 0 to 130 ignored | 10 | 6 dB | 0 |
| One bearing | 1, or 1 in 3 seconds | 6 dB | 1 |
| One bearing | 3 | 6 dB | 2 |
| One bearing | 3 | 3 dB | 5 |

A band is harder to measure on a wide array or with a precise detector. At 30 meters the first row is 8,
and with `difference_jitter_us` at 4 the second is 10. A whale of 125 dB amid the first row's noise has
nine tenths of its clicks in trains in all 100 runs.

## Echoes
- If the detector misses a fifth of a whale's clicks and still hears their echoes, the whale is counted
  as two in 1 to 3 of 100 ten-minute runs, and in up to 6 with fainter echoes. At three tenths it's 17.
  Such echoes are known by those of the clicks that were heard, so if there are none of those it's 29 at
  a fifth.
- **A real whale that keeps in step just behind another may go uncounted,** since it can't be told from
  that one's echoes. Two that are 5 degrees apart and each keep their own pace, with a fifth of their
  clicks missed, are two in 98 of 100 runs.
- A long `max_echo_delay_us` can hide a second whale: at 270 ms, one that's 5 degrees from another and
  6 dB weaker is missed in about 1 of 5 five-minute runs.
- A whale that clicks every 0.3 seconds, with six echoes or pulses to each click, is taken for a creak
  and makes no train.

## Finding the trains
- Twelve whales 10 degrees apart are counted rightly, as are three that differ only in rhythm, though
  those may swap trains. Four such whales are mostly counted as one or two. Two with a like rhythm and
  strength swap trains in 1 of 5 slow crossings of their bearings.
- Directions are harder to tell apart ahead of the boat, or on a short array. Up to five whales within
  25 degrees of the bow are undercounted in 1 of 8 dives. So are up to five at any bearings in 1 of 3,
  with hydrophones half a meter apart and three stray clicks a second.
- A lone whale whose intervals vary by a standard deviation of 10%, with a creak and a short pause now
  and then, is one whale throughout in at least 98 of 100 ten-minute runs, at each pace from 0.5 to 1.5
  seconds. At 15%, without the creaks, it's at least 97. Six whales at 7.5% are counted rightly in 29 of
  30 two-minute runs.
- A whale with half of its clicks missed is often lost or counted twice: in about 1 of 5 five-minute runs
  at a pace of a second, and in 3 of 5 at two seconds.
- A whale that varies more than the settings allow may be counted twice, as when its strength swings by
  15 dB.
- `max_missed` can be 5 at most. More misses can't be told from chance, so a train could live on light
  noise for good, and its whale would never be reported gone.
- Raising `max_missed` loses short trains: eight clicks among one stray a second are found 92 times in
  100 by default, and 83 at 5.
- A whale that slows down suddenly, to a half or a quarter of its pace, begins a new train up to 1 time
  in 10, mostly when a click is missed just then.
- A whale's last click is kept after three missed ones 97 times in 100 in a quiet sea, 84 among four
  other whales, 65 among one stray click a second and 12 among five. Otherwise its train falls silent
  before the gap, since among like clicks it takes several to cross a long one.
- A train may go on with stray clicks after its whale has stopped: 1 in 40 does among one a second, and
  1 in 11 among ten. Among one a second from its own bearing, 1 in 4 does, and 1 in 11 for over half a
  minute, which can be for as long as the noise lasts. If those strays also have the whale's strength,
  with a spread of 3 dB, 70 of 200 trains outlive their whale by over half a minute. Among ten strays a
  second, a lone whale that pauses is counted twice in about 1 of 8 ten-minute dives.
- A whale is found among 30 stray clicks a second. At 60 it's sometimes missed, and at 200 it's lost.
- Any steady clicker, such as an echo sounder, makes a train, unless its sector is ignored.
- Codas, the short runs of clicks of a whale that's socializing, are counted as a diving whale.
- A whale that clicks at about `min_interval_us` may be counted twice or not at all, so keep that well
  under the fastest regular rhythm. One whose interval is under `max_echo_delay_us` is often not found.
- A creak starts no train, except that a slow one with a third of its clicks missed does 1 time in 4. A
  whale that speeds up into a creak is counted twice about 1 time in 100. Two like whales whose
  clicks fall evenly between each other's, and faster than `min_interval_us`, look like a creak.
- Ten hours of eight whales, or 600,000 clicks, take about 50 seconds, and memory doesn't grow with
  the time spent listening.

## Bad input and the small caller
- One click with a time far ahead has every whale reported gone, and the true clicks after it are refused.
- On a live pipe the caller never reports the last whale gone, since only a click moves its clock.
- A bad line stops the caller with an error, and it prints no count of what it had heard.
