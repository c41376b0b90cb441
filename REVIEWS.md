# Reviews

## 2027-01-09, at 263b8fb
I ran the release through the Rust caller, and through a scratch caller that takes any settings. The
spacing is 3 meters and the settings are the defaults, unless others are given. All of it is simulated.

**Tried, with nothing wrong found:** one whale and four, under 30 choices of settings; up to 16 whales;
spacings from 0.02 to 1000 meters; pauses, deep echoes and missed clicks; 8,000 clicks at one time, every
line twice, and the latest time allowed; 500 strays a second and an hour's settle delay, for speed; and
bad lines and options. In 3,000 drawn scenes with many ties, half of them with extreme settings, one
batch gave the same answers as single clicks with `advance` and refused calls between them.

### Bugs
**1. Random noise from a band of bearings is counted as whales.** This makes ten minutes of clicks at
random times, one a second, from 80 to 100 degrees, as from shrimp on a reef abeam. There's no whale.

```python
import sys, random, math
r = random.Random(int(sys.argv[1])); t = 0
while (t := t + r.expovariate(1)) < 600:
    d = 2000 * math.cos(math.radians(r.uniform(80, 100)))
    print(f"{int(t * 1e6)},{r.gauss(122, 3):.1f},{d:.0f}")
```

- **Right answer:** no whale. Rule 6 counts noise as none, and the clicks have no rhythm. README's figure
  for noise at this rate, from one bearing, is a false train every four hours or so.
- **What it did:** with seed 4, `listen 3 --whales` prints `whale 0: 153 clicks in 1 train from 83.8 s,
  still clicking at 599.1 s, bearing 86`. With seed 1, a whale of 93 clicks is reported gone, which is the
  crew's cue to head for a surfacing. Of seeds 1 to 100, 75 count a whale and 9 of those count two at once.
  That's 98 false trains, or one every ten minutes.
- Other noise, in 100 ten-minute runs each. A spread of 6 dB is that of the tests' own noise.

  | Bearings | Clicks a second | Spread of strength | Runs with a whale | Most at once |
  |-|-|-|-|-|
  | 85 to 95 | 1 | 6 dB | 40 | 2 |
  | 80 to 100 | 3 | 6 dB | 50 | 2 |
  | 80 to 100 | 3 | 3 dB | 85 | 4 |
  | 90, for comparison | 1 | 6 dB | 6 | 1 |
  | All around, for comparison | 10 | 6 dB | 5 | 1 |
  | The same, with `--ignore 0 20` | 10 | 6 dB | 5 | 1 |
  | The same, with `--ignore 0 90` | 10 | 6 dB | 24 | 2 |
  | The same, with `--ignore 0 130` | 10 | 6 dB | 49 | 2 |

**2. At some spacings, a click that's exactly on a sector's end isn't ignored.** This is slight, since a
sector needs a margin anyway. Take ten clicks of 130 dB, a second apart.
- **Right answer:** all unassigned, since both ends are included. At 1.2 meters, a difference of 400 is half
  of the widest, so its bearing is 60. At 2.7 meters, 1800 is the widest, so its bearing is 0.
- **What it did:** `listen 1.2 --ignore 60 70` and `listen 2.7 --ignore 0 0` each print a train of 10 clicks,
  at bearings 60 and 0. The same bearings are ignored at 3 meters. The first also fails at 0.3, 0.6, 2.4
  and 3.3 meters, and so do the mirror cases at 120 and 180 degrees.

### For the owner to decide
These follow from rules or limits that NOTES.md or README.md gives, but could mislead a crew.
1. **An ignored sounder can hide a whale that's outside the sector.** With `--ignore 0 20` and a 140 dB
   sounder at 12 degrees, a 130 dB whale at 25 degrees is found in every one-minute run at up to 5 pings a
   second. It's lost in 31 of 100 at 10 pings, and in all 100 at 20. With no pings, it's always found. This
   is the price of NOTES.md's open question. The ticket's own rule would count the whale, and README gives
   only whales inside the sector as the cost.
2. **The echoes of missed clicks add a whale.** Take a lone whale, with 4 in 5 echoes heard whether or not
   their clicks are. They're 30 ms late, 6 dB weaker and shifted by 150 microseconds, so within the limits.
   It's counted as two in 1 of 100 ten-minute runs if a tenth of its clicks are missed, in 60 at a fifth,
   and as two or more in 97 at three tenths. With no shift, it's 0 at a fifth. Rule 7 reads as forbidding
   this, and README mentions it only under the sector's limits.
3. **A train can outlive its whale.** Among one stray a second of its bearing and a like strength, a whale
   that stops at 60 s is still taken to be clicking at 135 s in about 1 run in 4, so the cue to head for the
   surfacing comes late. And among ten strays a second from all around, a lone whale that pauses is counted
   as two at once in 10 of 40 ten-minute dives.
4. **Joining by bearing alone.** A 130 dB whale at 60 degrees stops. After 51 seconds a 110 dB one at 70
   degrees begins, at another pace. They're one whale, and the first is never reported gone. A whale that
   moves 18 degrees in an 11-second pause is reported gone, and comes back as a new one.
5. **A whale in step just behind another isn't counted.** Two that click once a second, 20 ms and 5 degrees
   apart, are one whale for as long as they keep in step.
6. **A fast whale with many echoes is taken for a creak.** One that clicks every 0.3 seconds, with six
   echoes or pulses 4 ms apart and each 1 dB weaker, makes no train at all.
7. **A whale that varies more than the default settings allow is counted twice.** A lone whale is two in 7
   of 40 two-minute runs if the boat yaws 5 degrees each way every 8 seconds, and in 11 of 40 if its
   strength swings 15 dB each way every 20 seconds. README's limits give neither case.

## 2027-01-09, at d865349
A second review of the same code, which looks where the first didn't. The first's bugs are still open. I
ran the release through the Rust caller and a scratch caller, at 3 meters and with the default settings
unless others are given. All of it is simulated.

**Tried, with nothing wrong found:** sudden changes of pace and strength; turns of up to 3 degrees a
second; half of the clicks missed; steady whales that creak and pause; exact gaps of `max_missed` clicks,
for `max_missed` up to 5; arrival differences rounded to a sample; echoes up to 130 ms late from two
whales; 20 whales; 500 clicks a second from astern, and large `min_clicks` and `max_hypotheses`, for speed;
a million clicks in one batch; eight separators on threads with small stacks; and CRLF and times from 1970.

### Bugs
**1. A lone whale in a silent sea is reported gone while it's clicking, or is never found.** This whale
clicks every 0.8 seconds, give or take 10%. After each 90 seconds it creaks for 10, and pauses for 5.
There's no noise, no echo and no missed click.

```python
import sys, random
r = random.Random(int(sys.argv[1])); t = 0
while t < 600:
    print(f"{int(t * 1e6)},{r.gauss(130, 3):.1f},{r.gauss(1000, 20):.0f}")
    t += 0.05 if 90 <= t % 105 < 100 else 5 if t % 105 >= 100 else r.gauss(0.8, 0.08)
```

- **Right answer:** one whale, still clicking at the end. It's never quiet for more than 5 seconds, and
  `gone` is the crew's cue to head for a surfacing. README has a lone whale that varies by 10% counted as
  one in 99 of 100 ten-minute runs, and by 15% in 98, and names no pace.
- **What it did:** with seed 1, `listen 3 --whales` prints `whale 0: 363 clicks in 4 trains from 0.0 s, gone
  since 413.6 s, bearing 61`, and then a whale 1 from 547.6 s. All 111 regular clicks from 420 to 510 s are
  unassigned. Of seeds 1 to 100, 92 report the whale gone, and 85 count it as two or more in turn.
- It depends sharply on the pace. Each row is of seeds 1 to 100.

  | Interval | Varies by | Other change | Reported gone | Never found |
  |-|-|-|-|-|
  | 0.8 s | 10% | | 92 | 0 |
  | 0.8 s | 10% | `rhythm_jitter` is 0.1, to match | 70 | 0 |
  | 0.8 s | 10% | Silence in place of the creaks | 24 | 0 |
  | 0.8 s | 7.5% | | 8 | 0 |
  | 0.8 s | 5% | | 0 | 0 |
  | 0.5 s | 10% | | 8 | 0 |
  | 1 s | 10% | | 10 | 0 |
  | 1.5 s | 10% | | 0 | 0 |
  | 0.8 s | 15% | No creaks or pauses | 0 | 17, such as seed 2 |
  | 1 s | 15% | No creaks or pauses | 0 | 0 |

**2. With `max_missed` raised, a train can live on light noise for good, so its whale never goes.** This
whale clicks for a minute and stops. One stray click a second comes from all around, for half an hour.
Push the clicks with `max_missed: 10` and `settle_delay_us: 28_750_000`, the least that's then allowed.

```python
import sys, random
r = random.Random(int(sys.argv[1])); t = 0; clicks = [(s, 130, 1000) for s in range(60)]
while (t := t + r.expovariate(1)) < 1800:
    clicks.append((t, r.gauss(122, 6), r.uniform(-2000, 2000)))
for t, db, d in sorted(clicks): print(f"{int(t * 1e6)},{db:.1f},{d:.0f}")
```

- **Right answer:** a train of 60 clicks that falls silent at 59 s, at a bearing of 60, and a whale that's
  then gone. Rule 6 counts noise as no whale. NOTES.md allows for noise from a train's own bearing, but
  this is from all around, and nothing warns against raising `max_missed`, which may be up to 100.
- **What it did:** with seed 3, the train has 216 clicks, its last is at 1799.1 s, and its bearing has
  wandered to 116. The whale is never reported gone. The default settings give the right answer.
- Of seeds 1 to 100, each with the least settle delay that's allowed and at least 15 seconds:

  | `max_missed` | 3 | 5 | 6 | 8 | 10 | 12 | 20 |
  |-|-|-|-|-|-|-|-|
  | Outlives its whale by over five minutes | 0 | 2 | 3 | 12 | 37 | 83 | 100 |
  | Not gone when the half hour ends | 0 | 0 | 0 | 11 | 36 | 83 | 100 |

**3. Noise from all around is counted as whales too, if its strength is even.** This widens the first
review's bug 1, since README still says that such noise seldom makes a train. Take ten minutes of clicks
at random times, ten a second, with differences spread evenly from -2000 to 2000.
- **Right answer:** no whale, by rule 6.
- **What it did:** it counts a whale in 4 of 100 runs if the strengths have a standard deviation of 6 dB,
  as in the tests. It does so in 38 at 3 dB, and in 84 if they're all equal, as from a detector that clips.

### For the owner to decide
1. **On a live pipe, the caller doesn't report the last whale gone.** Only a click moves its clock. After 20
   clicks and 100 seconds of real silence, it has printed nothing, and at the end it says `still clicking`.
   README says that a whale is printed as it goes. A program that calls `advance` isn't affected.
2. **One time that's far ahead ends the listening.** A click at 100,000 s after one at 9 s is accepted, and
   the clicking whale is reported gone. The next true click is refused, as any before 100,000 s would be.
3. **A bad line loses what the caller has heard.** After 60 good clicks, a last line that's cut short gives
   an error that names it, and no whale or count.
4. **A quick turn of the boat reports a clicking whale gone.** README covers only turns during a pause. A
   turn of 60 degrees does it in 13 of 100 runs at 5 degrees a second, and in all at 10. With
   `turn_jitter_degrees_per_s` at 3 it's in none, but the caller can't set that.
5. **Codas are counted as a diving whale.** Five clicks 0.3 seconds apart, about every 5 seconds for 200
   seconds, as from a whale that's socializing, make a whale in all 100 runs. It's reported gone in 61.
6. **A long limit on echoes hides a second whale.** Two that are 5 degrees and 6 dB apart click every 0.5
   and 0.65 seconds, with echoes 260 ms late, as at 200 meters deep. With `max_echo_delay_us` at 270 ms,
   they're never two at once in 19 of 100 five-minute runs, and one is reported gone in 26.
7. **Raising `max_missed` also loses short trains.** Eight clicks a second apart, among one stray a second,
   make a train in 88 of 100 runs by default, in 59 with `max_missed` at 6, and in 45 at 10.
