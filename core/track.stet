// A track is a run of clicks that may be one whale's. It predicts the next click, and keeps a
// score.
//
// A score is the log of how much likelier the clicks are to be one whale's than to be background.

part proofs/track

import math { tau }
import ./click { Clutter, Elapsed, Heard, Time, seconds }
import ./direction { Direction }
import ./orphans { Orphan, OrphanStreak, disowns }
import ./rules { is_step, longest_gap_us }
import ./settings { Settings, Span }

// The chance that the detector misses one of a whale's clicks.
const miss_chance = 0.1

// The chance that a whale suddenly changes its pace. A track has to hold a pace for some clicks
// before it can change, or it could follow clicks that have no rhythm at all.
const pace_change_chance = 0.01
const clicks_before_change = 5

// A click doesn't fit if it's more standard deviations than this from what was predicted.
const max_deviations = 4.0

// The share of a new click in a track's running level, interval and unsteadiness.
const strength_gain = 0.3
const interval_gain = 0.5
const unsteadiness_gain = 0.1

// The time between a track's clicks in a row.
type Gap = Elapsed where it >= 1

// One of a track's clicks, and where the whale seemed to be then.
pub data Member { number: Size, echo_of: Size?, is_in_creak: Bool, direction: Direction }

fn member_of(heard: Heard, direction: Direction) -> Member {
  Member { number: heard.number, echo_of: heard.echo_of, is_in_creak: heard.is_in_creak, direction }
}

pub type Track {
  // The number of its first click, which names the track.
  pub readonly first: Size,
  // Its clicks that aren't settled yet, oldest first.
  pub readonly members: List<Member>,
  pub readonly score: F64,
  // This counts the settled ones too.
  pub readonly click_count: Size,
  // Whether it takes the gap before its last click for missed clicks.
  pub readonly has_just_missed: Bool = false,
  orphan_streak: OrphanStreak = OrphanStreak.at_first_click(),
  pub readonly last: Heard,
  // This is none until the second click.
  pub readonly interval_us: Span?,
  pub readonly strength_db: F64,
  pub readonly direction: Direction,
  // The mean square of its intervals' errors, as shares of the interval.
  unsteadiness: F64,
  clicks_at_pace: Size,
}

// How a click would carry a track on.
pub data Fit {
  gain: F64,
  interval_us: Span,
  unsteadiness: F64,
  has_missed: Bool,
  is_new_pace: Bool,
}

// Returns none for a click that may be an echo, or that came from no direction.
pub fn Track.start(heard: Heard, settings: Settings) -> Track? {
  if heard.may_be_echo() or not has_direction(heard, settings) { return none }
  direction = Direction.new(heard.click.difference_us, settings)
  Track {
    first: heard.number,
    members: [member_of(heard, direction)],
    score: 0.0,
    click_count: 1,
    last: heard,
    interval_us: none,
    unsteadiness: settings.rhythm_jitter.powi(2),
    clicks_at_pace: 1,
    strength_db: heard.click.strength_db,
    direction,
  }
}

// Returns each way in which the click can be this track's next. It's inline because it's asked of
// every track and seed for every click, and mostly returns at once.
pub inline fn Track.fits(
  self,
  heard: Heard,
  clutter: Clutter,
  orphan: Orphan?,
  settings: Settings,
) -> List<Fit> {
  proved require @has_allowed_pace(settings)
  claim every fit in result {
    is_step(@last.click.time_us, heard.click.time_us, settings)
      and is_allowed_pace(fit.interval_us, settings)
  }

  click = heard.click
  gap_us = click.time_us - @last.click.time_us
  if gap_us < settings.min_interval_us or @is_over(click.time_us, settings) { return [] }
  if not has_direction(heard, settings) { return [] }

  // One may be a real click that fell just behind another whale's. But a track that took more could
  // live on another whale's echoes after its own had stopped.
  if heard.may_be_echo() and @last.may_be_echo() { return [] }
  if disowns(self, orphan, settings) { return [] }

  predicted = @direction.after(seconds(gap_us), settings)
  shift_us = click.difference_us - predicted.difference_us
  by_direction = log_normal(shift_us, predicted.spread_us(settings)) else return []
  change_db = click.strength_db - @strength_db
  by_strength = log_normal(change_db, settings.strength_jitter_db) else return []
  by_likeness = by_direction + by_strength - clutter.log_density
  by_rhythm = @rhythm_fits(gap_us, clutter, settings)
  by_rhythm.map(fit => Fit { ..fit, gain: @credited(fit.gain + by_likeness, heard, orphan) })
}

// An echo has its whale's rhythm and direction, and a creak has a click for any rhythm, so a good
// fit is no sign of another whale. If they scored, two tracks could do better than one by sharing
// a whale's clicks between them.
fn Track.credited(self, gain: F64, heard: Heard, orphan: Orphan?) -> F64 {
  is_suspect = heard.may_be_echo() or heard.is_in_creak or @orphan_streak.goes_on_with(orphan)
  if is_suspect { min(gain, 0.0) } else { gain }
}

// Returns this track with one more click, given one of its `fits`.
pub fn Track.extended(self, heard: Heard, fit: Fit, orphan: Orphan?, settings: Settings) -> Track {
  click = heard.click
  predicted = @direction.after(seconds(click.time_us - @last.click.time_us), settings)
  direction = predicted.corrected(click.difference_us, settings)
  var longer = Track {
    first: @first,
    members: @members + [member_of(heard, direction)],
    score: @score + fit.gain,
    click_count: @click_count,
    has_just_missed: fit.has_missed,
    orphan_streak: @orphan_streak.after(heard, orphan),
    last: heard,
    interval_us: fit.interval_us,
    unsteadiness: fit.unsteadiness,
    clicks_at_pace: if fit.is_new_pace { 1 } else { @clicks_at_pace },
    strength_db: @strength_db + strength_gain * (click.strength_db - @strength_db),
    direction,
  }

  // `must only panic explicitly` only excuses a count that's written as `+= 1`. With `+ 1` in the
  // fields above, it would ask for a proof that these can never overflow.
  longer.click_count += 1
  longer.clicks_at_pace += 1
  longer
}

// Forgets the oldest member, once that's settled.
pub fn Track.drop_oldest(edit self) {
  proved require @members.size > 0

  @members.remove_range(0, 1)
}

pub fn Track.overlaps(self, other: Track) -> Bool {
  proved require every at, member in @members {
    every earlier in 0..at { @members[earlier].number < member.number }
  }

  claim result == not @is_apart_from(other)

  other.members.any(member => @holds(member.number))
}

// Whether this track only gets past a later one's start by sharing a click and its echo with it.
// The two are then likely to be one whale's, from before and after a pause.
pub fn Track.is_carried_past(self, later: Track) -> Bool {
  at = @members.partition_point(member => member.number < later.first)
  if at == 0 { return false }
  next = @members.get(at) else return false
  later.members.any(member => next.echo_of == member.number or member.echo_of == next.number)
}

pub fn Track.holds(self, number: Size) -> Bool {
  @members.get(@members.partition_point(member => member.number < number))?.number == number
}

// Returns whether it's too late for another click.
pub fn Track.is_over(self, now: Time, settings: Settings) -> Bool {
  // It's over exactly when it has missed all the clicks that it may, and the next is more than half
  // an interval late.
  claim if @interval_us is some(interval_us) {
    result == (2 * (now - @last.click.time_us) > (2 * settings.max_missed + 3) * interval_us)
  }

  claim if not result and @has_allowed_pace(settings) {
    now - @last.click.time_us <= longest_gap_us(settings)
  }

  quiet_us = now - @last.click.time_us
  if @interval_us is some(interval_us) {
    quiet_us > settings.patience_us(interval_us)
  } else {
    quiet_us > settings.max_interval_us
  }
}

// The score, less the cost of the clicks that have been missed since the last.
pub fn Track.score_at(self, now: Time, settings: Settings) -> F64 {
  interval_us = @interval_us else return @score
  missed = min(missed_in(now - @last.click.time_us, interval_us), settings.max_missed + 1)
  @score + F64(missed) * miss_chance.ln()
}

// A difference that's wider than the spacing allows is the detector's mistake, and has no bearing.
fn has_direction(heard: Heard, settings: Settings) -> Bool {
  error_us = heard.click.difference_us.abs() - settings.widest_difference_us()
  error_us <= max_deviations * settings.difference_jitter_us
}

fn Track.rhythm_fits(self, gap_us: Gap, clutter: Clutter, settings: Settings) -> List<Fit> {
  proved require @has_allowed_pace(settings)

  var fits = List<Fit>()
  interval_us = @interval_us else {
    if @fit_new_pace(gap_us, 1.0, settings) is some(first) { fits.push(first) }
    return fits
  }

  if @fit_same_pace(gap_us, interval_us, clutter, settings) is some(same) { fits.push(same) }
  if @clicks_at_pace < clicks_before_change { return fits }
  changed = @fit_new_pace(gap_us, pace_change_chance, settings) else return fits

  // A second long gap in a row may be more misses or a slower pace. Later clicks will tell.
  if fits.all(fit => fit.gain < changed.gain or (fit.has_missed and @has_just_missed)) {
    fits.push(changed)
  }

  fits
}

// A few misses cost more than the click after them earns, which would end a train at the gap. So
// for a train, a whole gap costs as much as one. But each miss counts among like clicks that are
// unexplained, or if any like click came in the gap, or the train would live on those after its own
// whale had stopped.
fn Track.most_misses_charged(self, clutter: Clutter, settings: Settings) -> Int {
  has_rival = clutter.has_like_unexplained or (clutter.last_like_us else 0) > @last.click.time_us
  if @click_count >= settings.min_clicks and not has_rival { 1 } else { settings.max_missed }
}

fn Track.fit_same_pace(
  self,
  gap_us: Gap,
  expected_us: Span,
  clutter: Clutter,
  settings: Settings,
) -> Fit? {
  proved require is_allowed_pace(expected_us, settings)

  missed = missed_in(gap_us, expected_us)
  beats = missed + 1
  error = seconds(gap_us - beats * expected_us)
  scale = seconds(expected_us) * F64(beats).sqrt()
  by_timing = try log_normal(error, @jitter(settings) * scale)

  charged = min(missed, @most_misses_charged(clutter, settings))
  change = interval_gain * F64(gap_us / beats - expected_us)
  Fit {
    gain: by_timing + F64(charged) * miss_chance.ln() + (1.0 - miss_chance).ln(),
    interval_us: (F64(expected_us) + change).to_int_clamped(
      settings.min_interval_us, settings.max_interval_us,
    ),
    unsteadiness: @unsteadiness + unsteadiness_gain * ((error / scale).powi(2) - @unsteadiness),
    has_missed: missed > 0,
    is_new_pace: false,
  }
}

// Every other click of a whale makes a steadier rhythm than all of them. So if a track were held to
// a jitter that its whale exceeds, two tracks would explain that whale better than one.
pub fn Track.jitter(self, settings: Settings) -> F64 {
  max(settings.rhythm_jitter, @unsteadiness.sqrt())
}

// Takes the gap as the interval, when any in the allowed range is as likely as another.
fn Track.fit_new_pace(self, gap_us: Gap, chance: F64, settings: Settings) -> Fit? {
  if gap_us > settings.max_interval_us { return none }
  Fit {
    gain: chance.ln() - seconds(settings.max_interval_us - settings.min_interval_us).ln(),
    interval_us: gap_us,
    unsteadiness: @unsteadiness,
    has_missed: false,
    is_new_pace: true,
  }
}

// How many clicks were due in a gap, apart from one at its end.
fn missed_in(gap_us: Elapsed, interval_us: Span) -> Int {
  max((gap_us - interval_us / 2 - 1) / interval_us, 0)
}

// The log of a normal density, or none if the error is too large to believe.
fn log_normal(error: F64, spread: F64) -> F64? {
  deviations = error / spread
  if deviations.abs() <= max_deviations {
    -0.5 * deviations * deviations - (spread * tau.sqrt()).ln()
  } else {
    none
  }
}
