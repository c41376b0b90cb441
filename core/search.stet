// Keeps competing assignments of the unsettled clicks to tracks. Each new click branches every
// hypothesis, and the best branches are kept. Settling a click drops those that disagree with the
// best one about it.

import ./click { Clutter, Heard, Time }
import ./direction { Direction }
import ./seeds { Seeds }
import ./settings { Settings }
import ./track { Track }

// What a track has to score before it's a better explanation than chance.
const birth_cost = 9.0

// Hypotheses whose live tracks end in the same few clicks have much the same future, so only the
// best of them is kept. Otherwise small variations on the past would crowd out the real rivals.
const clicks_compared = 3

// No two of its tracks share a click, and a click that's in none of them is background.
type Hypothesis { tracks: List<Frozen<Track>> = [] }

// What follows a click in its track. A track is only cut off when the listening ends.
pub type Sequel = more_clicks | silence | cut_off

// Where a settled click belongs.
pub data Place {
  // The number of its track's first click.
  first: Size,
  direction: Direction,
  sequel: Sequel,
}

pub type Search {
  settings: Settings,
  seeds: Seeds,
  // These are in order of their scores at the latest click, best first.
  hypotheses: List<Hypothesis> = [Hypothesis {}],
  first_waiting: Size = 0,
}

pub fn Search.new(settings: Settings) -> Search { Search { settings, seeds: Seeds.new(settings) } }

pub fn Search.add(edit self, heard: Heard, background: Clutter) {
  seeds = @seeds.add(heard, background, @first_waiting).map(seed => Frozen.of(seed))
  branches = @hypotheses.flat_map(each => each.branches(heard, background, seeds, @settings))
  @hypotheses = strongest(branches, heard.click.time_us, @settings)
}

// The numbers of the waiting clicks that are in the leading hypothesis's tracks.
pub fn Search.explained(self) -> Set<Size> {
  var numbers = Set<Size>()
  for track in @hypotheses[0].tracks {
    for member in track.members { numbers.add(member.number) }
  }

  numbers
}

// Settles the oldest waiting click by what's known at `now`, and returns its place if it has one.
pub fn Search.settle(edit self, number: Size, now: Time) -> Place? {
  best = @hypotheses.max_by(each => each.score_at(now, @settings))
    else panic("there's always a hypothesis")
  place = best.place_of(number, now, @settings)

  @hypotheses.retain(each => agree(each.place_of(number, now, @settings), place))
  for edit hypothesis in @hypotheses { hypothesis.forget(number) }
  @first_waiting = number + 1
  place
}

// The click may be background, the next in one of the tracks, or the end of a seed that's then
// born.
fn Hypothesis.branches(
  self,
  heard: Heard,
  background: Clutter,
  seeds: [Frozen<Track>],
  settings: Settings,
) -> List<Hypothesis> {
  var branches: List<Hypothesis> = [self]
  for index, track in @tracks {
    fit = track.fit(heard, background, settings) else continue
    var tracks = @tracks
    tracks[index] = Frozen.of(track.extended(heard, fit, settings))
    branches.push(Hypothesis { tracks })
  }

  for seed in seeds {
    if not @tracks.any(track => track.overlaps(seed.value)) {
      branches.push(Hypothesis { tracks: @tracks + [seed] })
    }
  }

  branches
}

fn strongest(branches: [Hypothesis], now: Time, settings: Settings) -> List<Hypothesis> {
  scores = branches.map(branch => branch.score_at(now, settings))
  ranking = List.filled_by(branches.size, index => index).sorted_by(index => -scores[index])

  var kept = List<Hypothesis>(), seen = Set<u64>()
  for index in ranking {
    if kept.size == settings.max_hypotheses { break }
    if seen.add(branches[index].fingerprint(now, settings)) { kept.push(branches[index]) }
  }

  kept
}

fn Hypothesis.score_at(self, now: Time, settings: Settings) -> F64 {
  var total = 0.0
  for track in @tracks { total += track.score_at(now, settings) - birth_cost }
  total
}

// A hash of the live tracks' latest clicks, in any order of tracks. A collision only costs a rival.
fn Hypothesis.fingerprint(self, now: Time, settings: Settings) -> u64 {
  var total: u64 = 0
  for track in @tracks {
    if track.is_over(now, settings) { continue }
    var hash: u64 = 1
    for member in track.members.last_items(clicks_compared) {
      hash = (hash +% u64(member.number)) *% 0x9e37_79b9_7f4a_7c15
      hash ^= hash >> 32
    }

    total = total +% hash
  }

  total
}

// The oldest waiting click can only be at the front of a track.
fn Hypothesis.holder_of(self, number: Size) -> Size? {
  @tracks.find_where(track => track.members.first()?.number == number)
}

fn Hypothesis.place_of(self, number: Size, now: Time, settings: Settings) -> Place? {
  track = @tracks[try @holder_of(number)]
  Place {
    first: track.first,
    direction: track.members[0].direction,
    sequel: if track.members.size > 1 {
      :more_clicks
    } else if track.is_over(now, settings) {
      :silence
    } else {
      :cut_off
    },
  }
}

fn Hypothesis.forget(edit self, number: Size) {
  index = @holder_of(number) else return
  if @tracks[index].members.size == 1 {
    _ = @tracks.remove(index)
  } else {
    @tracks[index].edit_value(track => track.drop_oldest())
  }
}

// They have to agree on the sequel too, since a track's score goes with it when it's forgotten.
fn agree(a: Place?, b: Place?) -> Bool { a?.first == b?.first and a?.sequel == b?.sequel }
