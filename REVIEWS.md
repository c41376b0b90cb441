# Reviews

## 2027-01-09, at 263b8fb
I ran the release through the Rust caller, and through a scratch caller that takes any settings. The
spacing is 3 meters and the settings are the defaults, unless others are given. All of it is simulated.

**Tried, with nothing wrong found:** one whale and four, under 30 choices of settings; up to 16 whales;
spacings from 0.02 to 1000 meters; pauses, deep echoes and missed clicks; 8,000 clicks at one time, every
line twice, and the latest time allowed; 500 strays a second and an hour's settle delay, for speed; and
bad lines and options. In 3,000 drawn scenes with many ties, half of them with extreme settings, one
batch gave the same answers as single clicks with `advance` and refused calls between them.

### Bugs
**1. Random noise from a band of bearings is counted as whales.** This makes ten minutes of clicks at
random times, one a second, from 80 to 100 degrees, as from shrimp on a reef abeam. There's no whale.

```python
import sys, random, math
r = random.Random(int(sys.argv[1])); t = 0
while (t := t + r.expovariate(1)) < 600:
    d = 2000 * math.cos(math.radians(r.uniform(80, 100)))
    print(f"{int(t * 1e6)},{r.gauss(122, 3):.1f},{d:.0f}")
```

- **Right answer:** no whale. Rule 6 counts noise as none, and the clicks have no rhythm. README's figure
  for noise at this rate, from one bearing, is a false train every four hours or so.
- **What it did:** with seed 4, `listen 3 --whales` prints `whale 0: 153 clicks in 1 train from 83.8 s,
  still clicking at 599.1 s, bearing 86`. With seed 1, a whale of 93 clicks is reported gone, which is the
  crew's cue to head for a surfacing. Of seeds 1 to 100, 75 count a whale and 9 of those count two at once.
  That's 98 false trains, or one every ten minutes.
- Other noise, in 100 ten-minute runs each. A spread of 6 dB is that of the tests' own noise.

  | Bearings | Clicks a second | Spread of strength | Runs with a whale | Most at once |
  |-|-|-|-|-|
  | 85 to 95 | 1 | 6 dB | 40 | 2 |
  | 80 to 100 | 3 | 6 dB | 50 | 2 |
  | 80 to 100 | 3 | 3 dB | 85 | 4 |
  | 90, for comparison | 1 | 6 dB | 6 | 1 |
  | All around, for comparison | 10 | 6 dB | 5 | 1 |
  | The same, with `--ignore 0 20` | 10 | 6 dB | 5 | 1 |
  | The same, with `--ignore 0 90` | 10 | 6 dB | 24 | 2 |
  | The same, with `--ignore 0 130` | 10 | 6 dB | 49 | 2 |

**2. At some spacings, a click that's exactly on a sector's end isn't ignored.** This is slight, since a
sector needs a margin anyway. Take ten clicks of 130 dB, a second apart.
- **Right answer:** all unassigned, since both ends are included. At 1.2 meters, a difference of 400 is half
  of the widest, so its bearing is 60. At 2.7 meters, 1800 is the widest, so its bearing is 0.
- **What it did:** `listen 1.2 --ignore 60 70` and `listen 2.7 --ignore 0 0` each print a train of 10 clicks,
  at bearings 60 and 0. The same bearings are ignored at 3 meters. The first also fails at 0.3, 0.6, 2.4
  and 3.3 meters, and so do the mirror cases at 120 and 180 degrees.

### For the owner to decide
These follow from rules or limits that NOTES.md or README.md gives, but could mislead a crew.
1. **An ignored sounder can hide a whale that's outside the sector.** With `--ignore 0 20` and a 140 dB
   sounder at 12 degrees, a 130 dB whale at 25 degrees is found in every one-minute run at up to 5 pings a
   second. It's lost in 31 of 100 at 10 pings, and in all 100 at 20. With no pings, it's always found. This
   is the price of NOTES.md's open question. The ticket's own rule would count the whale, and README gives
   only whales inside the sector as the cost.
2. **The echoes of missed clicks add a whale.** Take a lone whale, with 4 in 5 echoes heard whether or not
   their clicks are. They're 30 ms late, 6 dB weaker and shifted by 150 microseconds, so within the limits.
   It's counted as two in 1 of 100 ten-minute runs if a tenth of its clicks are missed, in 60 at a fifth,
   and as two or more in 97 at three tenths. With no shift, it's 0 at a fifth. Rule 7 reads as forbidding
   this, and README mentions it only under the sector's limits.
3. **A train can outlive its whale.** Among one stray a second of its bearing and a like strength, a whale
   that stops at 60 s is still taken to be clicking at 135 s in about 1 run in 4, so the cue to head for the
   surfacing comes late. And among ten strays a second from all around, a lone whale that pauses is counted
   as two at once in 10 of 40 ten-minute dives.
4. **Joining by bearing alone.** A 130 dB whale at 60 degrees stops. After 51 seconds a 110 dB one at 70
   degrees begins, at another pace. They're one whale, and the first is never reported gone. A whale that
   moves 18 degrees in an 11-second pause is reported gone, and comes back as a new one.
5. **A whale in step just behind another isn't counted.** Two that click once a second, 20 ms and 5 degrees
   apart, are one whale for as long as they keep in step.
6. **A fast whale with many echoes is taken for a creak.** One that clicks every 0.3 seconds, with six
   echoes or pulses 4 ms apart and each 1 dB weaker, makes no train at all.
7. **A whale that varies more than the default settings allow is counted twice.** A lone whale is two in 7
   of 40 two-minute runs if the boat yaws 5 degrees each way every 8 seconds, and in 11 of 40 if its
   strength swings 15 dB each way every 20 seconds. README's limits give neither case.
