// An orphan is the echo of a click that the detector missed. With no click to trail, it passes for
// a direct one, so a whale's orphans could make a second train. This is all that's done about it:
//
// 1. `EchoMemory` finds the recent echoes that a new click is like.
// 2. `find_orphan` uses those to ask whether the click may be from one of the leading tracks.
// 3. No track takes an orphan that it `disowns`, which is one that may be its own.
// 4. Any other track can, but its `OrphanStreak` denies it a score for the second of two in a row.

import ./click { Click, Elapsed, Heard, Time, seconds }
import ./hearing { is_alike, is_slight }
import ./settings { Settings }
import ./track { Track }
import ./window { Timed, Window }

// An echo is remembered for this long, which is about as long as its click waits in a track.
const echo_window_us = 15_000_000

// How far the swell and the dive move an echo's delay while a click waits.
pub const echo_delay_spread_us = 20_000

// An orphan comes within this many standard deviations of when an echo was due.
const due_deviations = 3.0

// An echo, with the number of the click that it trailed and by how long.
pub data Echo { click: Click, source: Size, delay_us: Elapsed }

Echo is Timed {
  fn time_us(self) -> Time { @click.time_us }
}

pub type EchoMemory {
  settings: Settings,
  // The direct clicks, which an echo may name.
  sources: Window<Heard> = Window.new(echo_window_us),
  // The echoes that are unlike their own clicks, and so could pass for another whale's.
  echoes: Window<Echo> = Window.new(echo_window_us),
}

pub fn EchoMemory.new(settings: Settings) -> EchoMemory { EchoMemory { settings } }

// Remembers a click, and returns the earlier echoes that are like it.
pub fn EchoMemory.add(edit self, heard: Heard) -> List<Echo> {
  click = heard.click
  @sources.slide_to(click.time_us)
  @echoes.slide_to(click.time_us)
  like_echoes = @echoes.items.filter(echo => is_alike(click, echo.click, @settings)).into_list()

  if heard.echo_of is some(source) {
    @remember_echo(click, source)
  } else {
    @sources.items.push_back(heard)
  }

  like_echoes
}

fn EchoMemory.remember_echo(edit self, click: Click, source: Size) {
  earlier = @direct_click(source) else return
  if is_alike(click, earlier, @settings) { return }
  @echoes.items.push_back(Echo { click, source, delay_us: click.time_us - earlier.time_us })
}

// Returns none if that click was an echo itself, or has been forgotten.
fn EchoMemory.direct_click(self, number: Size) -> Click? {
  for at in reverse 0..@sources.items.size {
    earlier = @sources.items[at]
    if earlier.number == number { return earlier.click }
    if earlier.number < number { break }
  }

  none
}

// A click that's taken for an orphan, with the recent echoes that it's like.
pub type Orphan { click: Click, like_echoes: [Echo] }

// Returns none unless the click may be an orphan of one of these tracks. One that happens to trail
// some other click is judged like any other.
pub fn find_orphan(
  click: Click,
  like_echoes: [Echo],
  tracks: [Frozen<Track>],
  settings: Settings,
) -> Orphan? {
  suspect = Orphan { click, like_echoes }
  if tracks.any(track => suspect.may_be_from(track.value, settings)) { suspect } else { none }
}

// Its own orphan would pull a track off its whale's bearing, and leave the whale to a second track.
pub fn disowns(track: Track, orphan: Orphan?, settings: Settings) -> Bool {
  orphan is some(found) and found.may_be_from(track, settings)
}

// A track's orphan is like its echoes and unlike its clicks, and comes when an echo is due. Either
// sign alone would lose real whales at like bearings.
fn Orphan.may_be_from(self, track: Track, settings: Settings) -> Bool {
  delay_us = echo_delay_us(track, @like_echoes) else return false
  gap_us = @click.time_us - track.last.click.time_us
  not is_like_its_clicks(track, @click, gap_us, settings)
    and is_echo_due(track, gap_us, delay_us, settings)
}

// The delay at which a track's clicks have been having these echoes, if they have. A neighbor's
// clicks trail some by chance, so it takes a good share of them, all at much the same delay.
fn echo_delay_us(track: Track, echoes: [Echo]) -> Elapsed? {
  delays_us = echoes.filter(echo => track.holds(echo.source)).map(echo => echo.delay_us).sorted()
  median_us = try delays_us.get(delays_us.size / 2)
  count = delays_us.count(delay_us => (delay_us - median_us).abs() <= echo_delay_spread_us)
  if count >= max(track.members.size / 3, 2) { median_us } else { none }
}

fn is_like_its_clicks(track: Track, click: Click, gap_us: Elapsed, settings: Settings) -> Bool {
  shift_us = click.difference_us - track.direction.after(seconds(gap_us), settings).difference_us
  is_slight(shift_us, click.strength_db - track.strength_db, settings)
    or is_alike(click, track.last.click, settings)
}

// Echoes are due for a little after the track is over, until its whale's next has had time to form.
fn is_echo_due(track: Track, gap_us: Elapsed, delay_us: Elapsed, settings: Settings) -> Bool {
  interval_us = track.interval_us else return false
  beats = max((gap_us - delay_us + interval_us / 2) / interval_us, 0)
  if beats > settings.max_missed + settings.min_clicks { return false }

  error_us = gap_us - delay_us - beats * interval_us
  spread_us = track.jitter(settings) * F64(interval_us) * F64(beats).sqrt()
  F64(error_us.abs() - echo_delay_spread_us) <= due_deviations * spread_us
}

// Whether a track's latest click counts as an orphan. A real whale's click often looks like one by
// chance, so it takes two in a row to cost a track its score.
pub type OrphanStreak { is_running: Bool }

// A track starts from any direct click, without asking whether it's an orphan. So that click is
// counted as one, and the track only gets the benefit of the doubt once it has taken a plain click.
pub fn OrphanStreak.at_first_click() -> OrphanStreak { OrphanStreak { is_running: true } }

pub fn OrphanStreak.goes_on_with(self, orphan: Orphan?) -> Bool {
  @is_running and orphan is not none
}

// A possible echo says nothing either way, so it neither begins a streak nor ends one.
pub fn OrphanStreak.after(self, heard: Heard, orphan: Orphan?) -> OrphanStreak {
  if heard.may_be_echo() { self } else { OrphanStreak { is_running: orphan is not none } }
}
