// What's true of a track, given the clicks that have been heard.

part of track

// Its members are clicks of the history, in order and each a step from the last. None is ignored,
// and it began with a click that's no echo.
pub spec fn Track.is_sound(self, history: [Heard], settings: Settings) -> Bool {
  @members.size > 0
    and every at, member in @members {
      member.number < history.size
        and not history[member.number].is_ignored
        and every earlier in 0..at { @members[earlier].number < member.number }
    }
    and every at in 1..@members.size {
      is_step(@time_us(at - 1, history), @time_us(at, history), settings)
    }
    and @last.click.time_us == @time_us(@members.size - 1, history)
    and @has_allowed_pace(settings)
    and @first <= @members[0].number
    and not history[@first].may_be_echo()
}

pub spec fn Track.has_allowed_pace(self, settings: Settings) -> Bool {
  if @interval_us is some(interval_us) { is_allowed_pace(interval_us, settings) }
}

spec fn is_allowed_pace(interval_us: Int, settings: Settings) -> Bool {
  settings.min_interval_us <= interval_us <= settings.max_interval_us
}

// The time of one of its members.
pub spec fn Track.time_us(self, at: Int, history: [Heard]) -> Int {
  history.get(@members.get(at)?.number else history.size)?.click.time_us else 0
}

// Whether none of its clicks is settled yet.
pub spec fn Track.is_whole(self) -> Bool {
  @members.first()?.number == @first and @members.size == @click_count
}

pub spec fn Track.is_apart_from(self, other: Track) -> Bool {
  every member in @members {
    every rival in other.members { member.number != rival.number }
  }
}

// Whether it's the shorter track with one more click, which is a step from the last.
pub spec fn Track.carries_on(self, shorter: Track, heard: Heard, settings: Settings) -> Bool {
  @first == shorter.first
    and @click_count == shorter.click_count + 1
    and @members.last() is some(member)
    and member.number == heard.number
    and identical(@members, shorter.members + [member])
    and @last.click.time_us == heard.click.time_us
    and is_step(shorter.last.click.time_us, heard.click.time_us, settings)
    and @has_allowed_pace(settings)
}

proof fn stays_sound(track: Track, history: [Heard], heard: Heard, settings: Settings) {
  about track.is_sound(history + [heard], settings)

  require track.is_sound(history, settings)

  claim track.is_sound(history + [heard], settings)
}

proof fn grows_sound(
  longer: Track,
  shorter: Track,
  history: [Heard],
  heard: Heard,
  settings: Settings,
) {
  about longer.carries_on(shorter, heard, settings), shorter.is_sound(history, settings)

  require shorter.is_sound(history, settings)
    and heard.number == history.size
    and not heard.is_ignored
  require longer.carries_on(shorter, heard, settings)

  claim longer.is_sound(history + [heard], settings)
}
