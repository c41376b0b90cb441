import ./samples { heard_at, light_clutter, usual }

// A track of five clicks that ends at 10 seconds.
fn steady(interval_us: Int) -> Track {
  var track = Track.start(heard_at(10_000_000 - 4 * interval_us), usual) else panic("it's no echo")
  for left in reverse 0..4 {
    track = track.followed_by(heard_at(10_000_000 - left * interval_us))
  }

  track
}

// Where a click fits in two ways, this is the one that keeps the pace.
fn Track.fit(self, heard: Heard, clutter: Clutter, settings: Settings) -> Fit? {
  @fits(heard, clutter, none, settings).first()
}

fn Track.followed_by(self, heard: Heard) -> Track {
  @extended(heard, @fit(heard, light_clutter, usual) else panic("it fits"), none, usual)
}

fn Track.gain(self, heard: Heard) -> F64? { @fit(heard, light_clutter, usual)?.gain }

test "a click scores less when its rhythm, strength or direction is off" {
  track = steady(1_000_000)
  best = track.gain(heard_at(11_000_000)) else panic("it fits")
  worse =
    each(heard_at(11_080_000), heard_at(11_000_000, 125.0), heard_at(11_000_000, 120.0, 560.0))
  expect track.gain(worse) is some(gain) and 0.0 < gain < best
}

test "a click of quite another strength or direction doesn't fit" {
  expect steady(1_000_000).gain(heard_at(11_000_000, 100.0)) is none
  expect steady(1_000_000).gain(heard_at(11_000_000, 120.0, 900.0)) is none
}

test "a click that's under the minimum interval doesn't fit, however good its rhythm" {
  expect steady(250_000).gain(heard_at(10_250_000)) is not none
  expect steady(250_000).gain(heard_at(10_249_999)) is none
}

test "a track survives three missed clicks, but not four" {
  track = steady(1_000_000)
  expect track.followed_by(heard_at(14_000_000)).interval_us == 1_000_000
  expect track.gain(heard_at(15_000_000)) is none
  expect not track.is_over(14_500_000, usual) and track.is_over(14_500_001, usual)
}

test "each missed click costs the same, until the track is over" {
  track = steady(1_000_000)
  for (now, missed) in [
    (11_500_000, 0.0),
    (11_500_001, 1.0),
    (14_500_001, 4.0),
    (99_000_000, 4.0),
  ] {
    expect track.score_at(now, usual).is_near(track.score + missed * miss_chance.ln(), 1e-9)
  }
}

test "a track follows a whale that slows down" {
  var track = steady(1_000_000), time_us = 10_000_000
  for interval_us in 1_000_000..=2_000_000 by 40_000 {
    time_us += interval_us
    track = track.followed_by(heard_at(time_us))
  }

  expect track.interval_us is some(interval_us) and 1_950_000 < interval_us < 2_000_000
}

test "a possible echo can carry a track on once, but can't start one" {
  echo = Heard { ..heard_at(11_000_000), echo_of: 0 }
  expect Track.start(echo, usual) is none

  track = steady(1_000_000).followed_by(echo)
  expect track.gain(heard_at(12_000_000)) is not none
  expect track.gain(Heard { ..heard_at(12_000_000), echo_of: 0 }) is none
}

test "a track can change its pace, but not twice running" {
  track = steady(1_000_000).followed_by(heard_at(10_600_000))
  expect track.interval_us == 600_000
  expect track.gain(heard_at(11_200_000)) is not none
  expect track.gain(heard_at(11_500_000)) is none
}

test "a train's gap costs as much as one miss, unless there are other clicks like it" {
  clear = Clutter { ..light_clutter, has_like_unexplained: false }
  for (time_us, misses_spared) in [(11_000_000, 0.0), (12_000_000, 0.0), (14_000_000, 2.0)] {
    charged = steady(1_000_000).gain(heard_at(time_us)) else panic("it fits")
    spared = steady(1_000_000).fit(heard_at(time_us), clear, usual) else panic("it fits")
    expect charged.is_near(spared.gain + misses_spared * miss_chance.ln(), 1e-9)
  }

  // It isn't spared if a like click came in the gap, which may be another whale's.
  late = heard_at(14_000_000)
  expect steady(1_000_000).fit(late, Clutter { ..clear, last_like_us: 10_000_001 }, usual)?.gain
    == steady(1_000_000).gain(late)
  expect steady(1_000_000).fit(late, Clutter { ..clear, last_like_us: 10_000_000 }, usual)
    == steady(1_000_000).fit(late, clear, usual)

  // A run that's still too short for a train isn't spared, so noise starts no more of them.
  demanding = Settings { ..usual, min_clicks: 6 }
  expect steady(1_000_000).fit(heard_at(14_000_000), clear, demanding)?.gain
    == steady(1_000_000).gain(heard_at(14_000_000))
}

test "a pace has to be held for five clicks before it can change" {
  var track = steady(1_000_000).followed_by(heard_at(10_600_000))
  for time_us in [11_200_000, 11_800_000, 12_400_000] {
    expect track.gain(heard_at(time_us - 250_000)) is none
    track = track.followed_by(heard_at(time_us))
  }

  expect track.gain(heard_at(12_750_000)) is not none
}

test "a strength fits up to four times the jitter that the settings give" {
  strength_jitter_db = each(1.0, 6.0)
  settings = Settings { ..usual, strength_jitter_db }
  limit_db = 120.0 + 4.0 * strength_jitter_db
  track = steady(1_000_000)
  expect track.fit(heard_at(11_000_000, limit_db), light_clutter, settings) is not none
  expect track.fit(heard_at(11_000_000, limit_db + 0.1), light_clutter, settings) is none
}

test "a click with an impossible difference doesn't carry on a track that's dead ahead" {
  track = Track.start(heard_at(0, 120.0, 2050.0), usual) else panic("it's within the margin")
  expect track.gain(heard_at(1_000_000, 120.0, 2080.0)) is not none
  expect track.gain(heard_at(1_000_000, 120.0, 2081.0)) is none
}
