// What every hypothesis keeps true, so that settling a click by any of them breaks no rule.

part of search

// What all the hypotheses have in common.
spec data Shared {
  settings: Settings,
  history: List<Heard>,
  first_waiting: Int,
  begun: SpecMap<Size, Begun>,
}

spec fn Search.shared(self) -> Shared {
  Shared { settings: @settings, history: @history(), first_waiting: @first_waiting, begun: @begun }
}

// Whichever hypothesis wins, it carries on each train that has begun, and it breaks no rule.
spec fn Hypothesis.is_sound(self, shared: Shared) -> Bool {
  every track in @tracks { follows_the_settled(track.value, shared) }
    and every at, track in @tracks {
      every other_at, other in @tracks {
        if at != other_at {
          track.first != other.first and track.is_apart_from(other.value)
        }
      }
    }
    and every first, _ in shared.begun {
      any track in @tracks { track.first == first }
    }
}

// A track holds only waiting clicks. Either they're all that it has, or the first is a step from
// its last settled one.
spec fn follows_the_settled(track: Track, shared: Shared) -> Bool {
  track.is_sound(shared.history, shared.settings)
    and track.members[0].number >= shared.first_waiting
    and track.click_count >= shared.settings.min_clicks
    and if shared.begun.get(track.first) is some(begun) {
      is_step(begun.last_us, track.time_us(0, shared.history), shared.settings)
        and track.click_count == begun.click_count + track.members.size
    } else {
      track.is_whole()
    }
}

// Returns what they have in common once the oldest waiting click is settled.
spec fn Shared.after(self, place: Place?) -> Shared {
  heard = @history.get(@first_waiting) else return self
  Shared { ..self, first_waiting: @first_waiting + 1, begun: begun_after(@begun, heard, place) }
}

// Whether the oldest waiting click has this place in the hypothesis.
spec fn Hypothesis.gives(self, number: Size, settled: Place?) -> Bool {
  if settled is some(place) {
    any track in @tracks {
      track.members.first()?.number == number
        and track.first == place.first
        and (track.members.size > 1) == (place.sequel is :more_clicks)
    }
  } else {
    every track in @tracks { track.members.first()?.number != number }
  }
}
