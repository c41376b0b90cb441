// A simulated sea, where it's known what made each click. It's heard on hydrophones 3 meters apart.

import random
import /clicktrains { Separator }
import /core/click { Click }
import /core/report { Label, Report, Train, Whale }
import /core/samples { usual }
import /core/settings { Settings }
import ./helpers { joined, second }

// Anything that clicks in rhythm, such as a whale, a creak or a sounder. Times are in seconds here.
pub data Clicker {
  bearing: F64,
  interval: F64,
  // If this is given, the whale changes to it suddenly, at 30 seconds.
  later_interval: F64? = none,
  // If this is given, it speeds up from 30 seconds into a creak, and halves its interval this
  // often.
  halving_time: F64? = none,
  // The standard deviations of each interval's own error, and of each step in the pace, as shares
  // of the interval.
  jitter: F64 = 0.025,
  wander: F64 = 0.015,
  strength: F64 = 130.0,
  strength_jitter: F64 = 2.0,
  difference_jitter: F64 = 15.0,
  turn_per_second: F64 = 0.0,
  from: F64 = 0.0,
  until: F64 = 60.0,
  miss_chance: F64 = 0.05,
  // The clicks that are missed for certain, counted from 0.
  skipped: List<Size> = [],
  echo_chance: F64 = 0.7,
  echo_delay: F64 = 0.015,
  // The microseconds by which an echo's arrival difference is off its click's, before any error.
  echo_shift: F64 = 0.0,
  // The decibels by which an echo is weaker than its click, before any error.
  echo_loss: F64 = 6.0,
  // Whether a missed click's echo can still be heard.
  has_orphans: Bool = false,
}

// Clicks at random times, such as those of snapping shrimp, or of a loose shackle on one bearing.
pub data Noise {
  per_second: F64,
  bearing: F64? = none,
  // How many degrees they reach to either side of that bearing.
  reach: F64 = 0.0,
  strength_jitter: F64 = 6.0,
  until: F64 = 60.0,
}

pub type Cause = whale(Size) | echo | noise

pub data Sound { cause: Cause, click: Click, bearing: F64 }

pub fn sounds(seed: Int, whales: [Clicker], noises: [Noise] = []) -> List<Sound> {
  var rng = random.new(seed), all = List<Sound>()
  for index, whale in whales { all.append(whale.sounds(index, edit rng)) }
  for noise in noises { all.append(noise.sounds(edit rng)) }
  all.sorted_by(each => each.click.time_us)
}

fn Clicker.sounds(self, index: Size, edit rng: random.Rng) -> List<Sound> {
  var all = List<Sound>(), time = @from + @interval * rng.float(), pace = 1.0, missed = 0
  var beat = 0
  while time < @until {
    bearing = @bearing + @turn_per_second * time
    strength = @strength + @strength_jitter * rng.normal()

    // The scenes expect whole trains, so a whale never misses more than "a few" in a row.
    missed = if missed < 3 and rng.chance(@miss_chance) { missed + 1 } else { 0 }
    is_heard = missed == 0 and not @skipped.has(beat)
    if is_heard {
      all.push(sound(:whale(index), time, strength, bearing, @difference_jitter, edit rng))
    }

    if (is_heard or @has_orphans) and rng.chance(@echo_chance) {
      echo_strength = strength - @echo_loss + 2.0 * rng.normal()
      var echo =
        sound(:echo, time + @echo_delay, echo_strength, bearing, @difference_jitter, edit rng)
      echo.click.difference_us += @echo_shift
      all.push(echo)
    }

    // The pace wanders, and each click is a little early or late besides.
    pace += 0.05 * (1.0 - pace) + @wander * rng.normal()
    time += @interval_at(time) * (pace + @jitter * rng.normal())
    beat += 1
  }

  all
}

const creak_interval = 0.03

fn Clicker.interval_at(self, time: F64) -> F64 {
  if time < 30.0 { return @interval }
  halving_time = @halving_time else return @later_interval else @interval
  max(@interval * 0.5.pow((time - 30.0) / halving_time), creak_interval)
}

fn Noise.sounds(self, edit rng: random.Rng) -> List<Sound> {
  var all = List<Sound>(), time = 0.0
  loop {
    time -= (1.0 - rng.float()).ln() / @per_second
    if time >= @until { return all }
    side = 2.0 * rng.float() - 1.0
    bearing = @bearing.map(middle => middle + side * @reach) else side.acos().to_degrees()
    all.push(sound(:noise, time, 122.0 + @strength_jitter * rng.normal(), bearing, 15.0, edit rng))
  }
}

fn sound(
  cause: Cause,
  time: F64,
  strength_db: F64,
  bearing: F64,
  jitter_us: F64,
  edit rng: random.Rng,
) -> Sound {
  time_us = (time * 1e6).to_int() else panic("a scene is short")
  difference_us = 2000.0 * bearing.to_radians().cos() + jitter_us * rng.normal()
  Sound { cause, bearing, click: Click { time_us, strength_db, difference_us } }
}

pub fn between(edit rng: random.Rng, low: F64, high: F64) -> F64 {
  low + (high - low) * rng.float()
}

// Returns the same sounds on hydrophones that are some times as far apart.
pub fn stretched(heard: [Sound], factor: F64) -> List<Sound> {
  heard.map(sound => Sound {
    ..sound,
    click: Click { ..sound.click, difference_us: factor * sound.click.difference_us },
  })
}

// What the library made of a scene, beside the truth.
pub data Outcome {
  sounds: List<Sound>,
  labels: List<Label>,
  trains: List<Train>,
  // Every whale that was reported, whether it went or stayed.
  whales: List<Whale>,
  // The crew's count, which is how many whales were present, after each second that had a click.
  present: List<Size>,
}

// Plays a scene to the library as a crew would, a second at a time.
pub fn listen(sounds: [Sound], settings: Settings = usual) -> Outcome {
  var separator = Separator.new(settings), reports = List<Report>()
  for batch in sounds.chunks_by(each => each.click.time_us / second) {
    reports.push(separator.push(batch.map(each => each.click)))
  }

  present: List<Size> = reports.map(report => report.present.size)
  all = joined(reports + [separator.finish()])
  Outcome {
    sounds,
    labels: all.labels,
    trains: all.silent + all.clicking,
    whales: all.gone + all.present,
    present,
  }
}

// For the train that has most of a whale's clicks, returns the clicks that the two have in common,
// as a share of those that either has.
pub fn Outcome.agreement(self, whale: Size) -> F64 {
  own_count = @sounds.count(each => each.cause == :whale(whale))
  shares = @trains.map(train => {
    common = @labels.count(
      label => label.verdict is :in_train(id, _)
        and id == train.id
        and @sounds[label.number].cause == :whale(whale)
    )
    F64(common) / F64(own_count + train.click_count - common)
  })

  shares.max_by(share => share) else 0.0
}

// The share of a whale's clicks that are in any train.
pub fn Outcome.share_in_trains(self, whale: Size) -> F64 {
  own = @labels.filter(label => @sounds[label.number].cause == :whale(whale))
  F64(own.count(label => label.verdict is :in_train(_, _))) / F64(own.size)
}

// The most trains that were going at one time.
pub fn Outcome.most_trains_at_once(self) -> Size {
  counts = @trains.map(
    train => @trains.count(
      other => other.first_click_us <= train.first_click_us <= other.last_click_us
    )
  )
  counts.max() else 0
}

// The share of the echoes that were marked as echoes.
pub fn Outcome.echoes_found(self) -> F64 {
  echoes = @labels.filter(label => @sounds[label.number].cause is :echo)
  F64(echoes.count(label => label.verdict is :echo(_))) / F64(echoes.size)
}

// The whales that made any of a train's clicks.
pub fn Outcome.whales_in(self, train: Train) -> Set<Size> {
  var whales = Set<Size>()
  for label in @labels {
    if label.verdict is :in_train(id, _)
        and id == train.id
        and @sounds[label.number].cause is :whale(whale) {
      whales.add(whale)
    }
  }

  whales
}
