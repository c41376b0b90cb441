// Keeps competing assignments of the unsettled clicks to tracks. Each new click branches every
// hypothesis, and the best branches are kept. Settling a click drops those that disagree with the
// best one about it.

part proofs/search

import ./click { Clutter, Heard, Time }
import ./direction { Direction }
import ./orphans { Echo, Orphan, find_orphan }
import ./rules { is_step, longest_gap_us }
import ./seeds { Seeds, is_seed }
import ./settings { Settings }
import ./track { Track }

// What a track has to score before it's a better explanation than chance.
const birth_cost = 9.0

// Hypotheses whose live tracks end in the same few clicks, at the same pace, have much the same
// future, so only the best of them is kept. Otherwise small variations on the past would crowd out
// the real rivals.
const clicks_compared = 3

// No two of its tracks share a click, and a click that's in none of them is background.
type Hypothesis { tracks: List<Frozen<Track>> = [] }

// What follows a click in its track. A track is only cut off when the listening ends.
pub type Sequel = more_clicks | silence | cut_off

// Where a settled click belongs.
pub data Place {
  // The number of its track's first click.
  first: Size,
  direction: Direction,
  sequel: Sequel,
}

// For the claims: the settled part of a track that has more clicks to come.
pub spec data Begun { last_us: Int, click_count: Int }

pub type Search {
  pub readonly settings: Settings,
  seeds: Seeds,
  // These are in order of their scores at the latest click, best first.
  hypotheses: List<Hypothesis> = [Hypothesis {}],
  pub readonly first_waiting: Size = 0,
  // The tracks that are partly settled, by the numbers of their first clicks.
  pub readonly begun: ProofOnly<SpecMap<Size, Begun>> = proof_only(SpecMap()),
}
  claim identical(@seeds.settings, @settings) and @first_waiting <= @history().size
  claim every at, heard in @history() { heard.number == at }
  claim every first, _ in @begun { first < @first_waiting }
  claim @hypotheses.size > 0
  claim every hypothesis in @hypotheses { hypothesis.is_sound(@shared()) }

// Every click that has been added.
pub spec fn Search.history(self) -> [Heard] { @seeds.history }

// A track that has begun has a click waiting, which is a step from its last settled one.
pub proof fn begun_tracks_go_on(search: Search) {
  claim every _, track in search.begun {
    any number in search.first_waiting..search.history().size {
      is_step(track.last_us, search.history()[number].click.time_us, search.settings)
    }
  }
}

pub fn Search.new(settings: Settings) -> Search { Search { settings, seeds: Seeds.new(settings) } }

pub fn Search.add(edit self, heard: Heard, clutter: Clutter, like_echoes: [Echo]) {
  proved require heard.number == @history().size and not heard.is_ignored
  claim identical(@history(), (old self).history() + [heard])
  claim identical(@settings, old @settings) and identical(@begun, old @begun)
  claim @first_waiting == old @first_waiting

  orphan = find_orphan(heard.click, like_echoes, @hypotheses[0].tracks, @settings)
  before: ProofOnly<Shared> = proof_only(@shared())
  seeds = @seeds.add(heard, clutter, orphan, @first_waiting).map(seed => Frozen.of(seed))
  branches =
    @hypotheses.flat_map(each => each.branches(heard, clutter, orphan, seeds, @settings, before))
  prove every branch in branches { branch.is_sound(@shared()) }
  @hypotheses = strongest(branches, heard.click.time_us, @settings)
}

// Lets a click's number go by. No hypothesis gains it, or is ranked again because of it.
pub fn Search.skip(edit self, heard: Heard) {
  proved require heard.number == @history().size
  claim identical(@history(), (old self).history() + [heard])
  claim identical(@settings, old @settings) and identical(@begun, old @begun)
  claim @first_waiting == old @first_waiting

  @seeds.skip(heard)
}

// The numbers of the waiting clicks that are in the leading hypothesis's tracks.
pub fn Search.explained(self) -> Set<Size> {
  var numbers = Set<Size>()
  for track in @hypotheses[0].tracks {
    for member in track.members { numbers.add(member.number) }
  }

  numbers
}

// Settles the oldest waiting click by what's known at `now`, and returns its place if it has one.
pub fn Search.settle(edit self, number: Size, now: Time) -> Place? {
  proved require number == @first_waiting < @history().size
  spec heard = (old @history())[number]
  claim identical(@history(), (old self).history()) and identical(@settings, old @settings)
  claim @first_waiting == number + 1
  claim identical(@begun, begun_after(old @begun, heard, result))
  claim if result is some(place) { may_settle(heard, place, old @begun, @settings) }
  claim if result?.sequel is some(:cut_off) {
    now - heard.click.time_us <= longest_gap_us(@settings)
  }

  spec before = @shared()
  best = @hypotheses.max_by(each => each.score_at(now, @settings)) else never
  place = best.place_of(number, now, @settings)

  @hypotheses.retain(each => agree(each.place_of(number, now, @settings), place))
  spec agreeing = @hypotheses
  for at, edit hypothesis in @hypotheses {
    invariant @hypotheses.size == agreeing.size
    invariant every done in 0..at { @hypotheses[done].is_sound(before.after(place)) }
    invariant every left in at..agreeing.size { identical(@hypotheses[left], agreeing[left]) }

    hypothesis.forget(number, proof_only(before), proof_only(place))
  }

  @first_waiting += 1
  @begun = proof_only(begun_after(@begun, heard, place))
  place
}

// A click isn't ignored, and either is a step from its train's last, or is no echo and starts one.
// A train that ends there has enough clicks.
pub spec fn may_settle(
  heard: Heard,
  place: Place,
  begun: SpecMap<Size, Begun>,
  settings: Settings,
) -> Bool {
  if heard.is_ignored { return false }
  if begun.get(place.first) is some(train) {
    is_step(train.last_us, heard.click.time_us, settings)
      and (place.sequel is :more_clicks or train.click_count + 1 >= settings.min_clicks)
  } else {
    place.first == heard.number and not heard.may_be_echo() and place.sequel is :more_clicks
  }
}

// Returns the tracks that are partly settled, once this click is.
pub spec fn begun_after(
  begun: SpecMap<Size, Begun>,
  heard: Heard,
  settled: Place?,
) -> SpecMap<Size, Begun> {
  place = settled else return begun
  if place.sequel is not :more_clicks { return begun.without(place.first) }
  click_count = (begun.get(place.first)?.click_count else 0) + 1
  begun.with_entry(place.first, Begun { last_us: heard.click.time_us, click_count })
}

// The click may be background, the next in one of the tracks, or the end of a seed that's then
// born.
fn Hypothesis.branches(
  self,
  heard: Heard,
  clutter: Clutter,
  orphan: Orphan?,
  seeds: [Frozen<Track>],
  settings: Settings,
  before: ProofOnly<Shared>,
) -> List<Hypothesis> {
  spec after = Shared { ..before, history: before.history + [heard] }
  proved require @is_sound(before) and identical(settings, before.settings)
  proved require heard.number == before.history.size and not heard.is_ignored
  proved require every first, _ in before.begun { first < before.first_waiting }
  proved require every seed in seeds {
    is_seed(seed.value, after.history, before.first_waiting, settings)
  }

  claim result.size > 0 and every branch in result { branch.is_sound(after) }

  prove @is_sound(after)
  var branches: List<Hypothesis> = [self]
  for index, track in @tracks {
    for fit in track.fits(heard, clutter, orphan, settings) {
      longer = track.extended(heard, fit, orphan, settings)
      if heard.echo_of is not none and @would_double(longer) { continue }

      var tracks = @tracks
      tracks[index] = Frozen.of(longer)
      prove tracks[index].carries_on(track.value, heard, settings)
      prove follows_the_settled(tracks[index].value, after)
      prove Hypothesis { tracks }.is_sound(after)
      branches.push(Hypothesis { tracks })
    }
  }

  for seed in seeds {
    if not @tracks.any(track => track.overlaps(seed.value)) and not @would_double(seed.value) {
      prove follows_the_settled(seed.value, after)
      born = Hypothesis { tracks: @tracks + [seed] }
      prove born.is_sound(after)
      branches.push(born)
    }
  }

  branches
}

// Whether an echo would make two whales at once of this track and another.
fn Hypothesis.would_double(self, track: Track) -> Bool {
  @tracks.any(other => other.is_carried_past(track) or track.is_carried_past(other.value))
}

fn strongest(branches: [Hypothesis], now: Time, settings: Settings) -> List<Hypothesis> {
  claim result.is_empty() == branches.is_empty()
  claim every each in result {
    any branch in branches { identical(each, branch) }
  }

  scores = branches.map(branch => branch.score_at(now, settings))
  ranking = List.filled_by(branches.size, index => index).sorted_by(index => -scores[index])

  var kept = List<Hypothesis>(), seen = Set<u64>()
  for rank, index in ranking {
    // The best branch is always kept.
    invariant kept.size == seen.size and kept.is_empty() == (rank == 0)

    if kept.size == settings.max_hypotheses { break }
    if seen.add(branches[index].fingerprint(now, settings)) { kept.push(branches[index]) }
  }

  kept
}

fn Hypothesis.score_at(self, now: Time, settings: Settings) -> F64 {
  var total = 0.0
  for track in @tracks { total += track.score_at(now, settings) - birth_cost }
  total
}

// A hash of the live tracks' latest clicks, in any order of tracks. A collision only costs a rival.
fn Hypothesis.fingerprint(self, now: Time, settings: Settings) -> u64 {
  var total: u64 = 0
  for track in @tracks {
    if track.is_over(now, settings) { continue }
    var hash = mixed(if track.has_just_missed { 2 } else { 1 })
    for member in track.members.last_items(clicks_compared) {
      hash = mixed(hash +% u64(member.number))
    }

    total = total +% hash
  }

  total
}

fn mixed(hash: u64) -> u64 {
  product = hash *% 0x9e37_79b9_7f4a_7c15
  product ^ (product >> 32)
}

// The oldest waiting click can only be at the front of a track.
fn Hypothesis.holder_of(self, number: Size) -> Size? {
  @tracks.find_where(track => track.members.first()?.number == number)
}

fn Hypothesis.place_of(self, number: Size, now: Time, settings: Settings) -> Place? {
  claim @gives(number, result)

  track = @tracks[try @holder_of(number)]
  Place {
    first: track.first,
    direction: track.members[0].direction,
    sequel: if track.members.size > 1 {
      :more_clicks
    } else if track.is_over(now, settings) {
      :silence
    } else {
      :cut_off
    },
  }
}

fn Hypothesis.forget(edit self, number: Size, before: ProofOnly<Shared>, place: ProofOnly<Place?>) {
  proved require @is_sound(before) and @gives(number, place) and number == before.first_waiting
  claim @is_sound(before.after(place))

  index = @holder_of(number) else return
  if @tracks[index].members.size == 1 {
    _ = @tracks.remove(index)
  } else {
    @tracks[index].edit_value(track => track.drop_oldest())
  }
}

// They have to agree on the sequel too, since a track's score goes with it when it's forgotten.
fn agree(a: Place?, b: Place?) -> Bool { a?.first == b?.first and a?.sequel == b?.sequel }
