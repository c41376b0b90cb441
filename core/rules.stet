// The rules of NOTES.md, as the claims state them. Nothing here is shared with the code.

import ./click { Click }
import ./report { Label, Train, Verdict, Whale }
import ./settings { Settings }

pub spec fn is_in_order(clicks: [Click], now: Int) -> Bool {
  every at, click in clicks {
    click.time_us >= if at == 0 { now } else { clicks[at - 1].time_us }
  }
}

// Whether a click has the marks of an echo of an earlier one.
pub spec fn trails(click: Click, earlier: Click, settings: Settings) -> Bool {
  click.time_us <= earlier.time_us + settings.max_echo_delay_us
    and (click.difference_us - earlier.difference_us).abs() <= widest_shift_us(settings)
    and click.strength_db - earlier.strength_db <= settings.max_echo_gain_db
}

// The crew's own limit, or else 200 microseconds for each 3 meters, and never less than 200.
spec fn widest_shift_us(settings: Settings) -> F64 {
  if settings.max_echo_shift_us is some(limit_us) { return limit_us }
  if settings.spacing_m <= 3.0 { 200.0 } else { 200.0 * settings.spacing_m / 3.0 }
}

// Whether a click's own bearing is in the sector, give or take rounding. With no sector, none is
// (rule 12).
pub spec fn is_ignored(click: Click, settings: Settings) -> Bool {
  settings.ignored_sector is some(sector)
    and own_cosine(click, settings) <= sector.lower_degrees.to_radians().cos() + 1e-14
    and own_cosine(click, settings) >= sector.upper_degrees.to_radians().cos() - 1e-14
}

// A difference that's wider than the spacing allows counts as the widest that it does.
spec fn own_cosine(click: Click, settings: Settings) -> F64 {
  widest_us = settings.spacing_m / settings.sound_speed_m_per_s * 1e6
  (click.difference_us / widest_us).clamp(-1.0, 1.0)
}

// Whether a click trails an earlier one, and neither is ignored.
pub spec fn echoes(click: Click, earlier: Click, settings: Settings) -> Bool {
  trails(click, earlier, settings)
    and not is_ignored(click, settings)
    and not is_ignored(earlier, settings)
}

// Rule 1. The first clicks that were pushed have one label each, in order.
pub spec fn labels_each_once(labels: [Label], pushed: [Click]) -> Bool {
  labels.size <= pushed.size
    and every at, label in labels { label.number == at and identical(label.click, pushed[at]) }
}

pub spec fn train_of(label: Label) -> Size? {
  if label.verdict is :in_train(id, _) { id } else { none }
}

pub spec fn share_a_train(a: Label, b: Label) -> Bool {
  train_of(a) is not none and train_of(a) == train_of(b)
}

// Rule 2. A click that trails another, even an ignored one, is only ever in a train that had
// already begun.
pub spec fn no_echo_starts_a_train(labels: [Label], settings: Settings) -> Bool {
  every at, label in labels {
    if train_of(label) is not none
        and any source in 0..at { trails(label.click, labels[source].click, settings) } {
      any earlier in 0..at { share_a_train(labels[earlier], label) }
    }
  }
}

// Only a click that echoes another is called an echo, and no such click is left unassigned.
pub spec fn echoes_are_marked(labels: [Label], settings: Settings) -> Bool {
  every at, label in labels {
    match label.verdict {
      :in_train(_, _) => true
      :echo(source) => source < at and echoes(label.click, labels[source].click, settings)
      :unassigned => every source in 0..at {
        not echoes(label.click, labels[source].click, settings)
      }
    }
  }
}

// Rule 12.
pub spec fn ignored_are_unassigned(labels: [Label], settings: Settings) -> Bool {
  every label in labels {
    if is_ignored(label.click, settings) { label.verdict is :unassigned }
  }
}

// Rule 3.
pub spec fn close_clicks_are_apart(labels: [Label], settings: Settings) -> Bool {
  every at, label in labels {
    every earlier in 0..at {
      if share_a_train(labels[earlier], label) {
        label.click.time_us - labels[earlier].click.time_us >= settings.min_interval_us
      }
    }
  }
}

// The gap that the slowest train leaves if it misses all the clicks that it may, and the next is
// half an interval late.
pub spec fn longest_gap_us(settings: Settings) -> Int {
  (2 * settings.max_missed + 3) * settings.max_interval_us / 2
}

// The intervals span a range, a click waits long enough for the slowest train to show itself or to
// be seen to end, and the sector's ends are in order.
pub spec fn are_consistent(settings: Settings) -> Bool {
  settings.min_interval_us < settings.max_interval_us
    and settings.settle_delay_us >= (settings.min_clicks - 1) * settings.max_interval_us
    and settings.settle_delay_us >= longest_gap_us(settings)
    and if settings.ignored_sector is some(sector) { sector.lower_degrees <= sector.upper_degrees }
}

// Whether clicks at these times may follow one another in a train.
pub spec fn is_step(earlier_us: Int, later_us: Int, settings: Settings) -> Bool {
  settings.min_interval_us <= later_us - earlier_us <= longest_gap_us(settings)
}

// Rule 4. Each click of a train, after its first, comes within the longest gap of an earlier one.
pub spec fn gaps_are_short(labels: [Label], settings: Settings) -> Bool {
  every at, label in labels {
    if any earlier in 0..at { share_a_train(labels[earlier], label) } {
      any earlier in 0..at {
        share_a_train(labels[earlier], label)
          and label.click.time_us - labels[earlier].click.time_us <= longest_gap_us(settings)
      }
    }
  }
}

// Rule 4. None of these trains has been quiet for more than the longest gap at this moment.
pub spec fn may_all_go_on(trains: [Train], moment_us: Int, settings: Settings) -> Bool {
  every train in trains { moment_us - train.last_click_us <= longest_gap_us(settings) }
}

// A little of rule 6.
pub spec fn are_long_enough(trains: [Train], settings: Settings) -> Bool {
  every train in trains { train.click_count >= settings.min_clicks }
}

// Rule 4. No train falls silent twice, or has a click after the moment that was given.
pub spec fn silence_is_final(labels: [Label], silent: [Train]) -> Bool {
  every at, train in silent {
    every earlier in 0..at { silent[earlier].id != train.id } and has_no_later_click(train, labels)
  }
}

pub spec fn has_no_later_click(train: Train, labels: [Label]) -> Bool {
  every label in labels {
    if train_of(label) == train.id { label.click.time_us <= train.last_click_us }
  }
}

pub spec fn labels_in(id: Size, labels: [Label]) -> [Label] {
  labels.filter(label => train_of(label) == id)
}

// A train's count, first click, last click and bearing are those of the labels that name it.
pub spec fn sums_up(train: Train, labels: [Label]) -> Bool {
  own = labels_in(train.id, labels)
  train.click_count == own.size > 0
    and train.first_click_us == own[0].click.time_us
    and train.last_click_us == own[own.size - 1].click.time_us
    and identical(own[own.size - 1].verdict, Verdict.in_train(train.id, train.bearing_degrees))
}

// Each train that a label names is either silent or clicking, and there are no others.
pub spec fn lists_every_train(labels: [Label], silent: [Train], clicking: [Train]) -> Bool {
  every train in silent { sums_up(train, labels) }
    and every at, train in clicking {
      sums_up(train, labels)
        and every earlier in 0..at { clicking[earlier].id < train.id }
        and every other in silent { other.id != train.id }
    }
    and every label in labels {
      if train_of(label) is some(id) { has_train(silent, id) or has_train(clicking, id) }
    }
}

pub spec fn has_train(trains: [Train], id: Size) -> Bool {
  any train in trains { train.id == id }
}

pub spec fn keeps_the_rules(
  pushed: [Click],
  labels: [Label],
  silent: [Train],
  clicking: [Train],
  settings: Settings,
) -> Bool {
  labels_each_once(labels, pushed)
    and no_echo_starts_a_train(labels, settings)
    and echoes_are_marked(labels, settings)
    and ignored_are_unassigned(labels, settings)
    and close_clicks_are_apart(labels, settings)
    and gaps_are_short(labels, settings)
    and are_long_enough(silent, settings)
    and silence_is_final(labels, silent)
    and lists_every_train(labels, silent, clicking)
}

// Whether a train that begins at this time and bearing fits a whale.
pub spec fn may_join(whale: Whale, time_us: Int, bearing: F64, settings: Settings) -> Bool {
  whale.is_pausing
    and time_us >= whale.last_click_us + settings.min_interval_us
    and time_us <= whale.last_click_us + settings.max_pause_us
    and swing_from(whale, bearing) <= settings.max_swing_degrees
}

pub spec fn swing_from(whale: Whale, bearing: F64) -> F64 {
  (bearing - whale.bearing_degrees).abs()
}

pub spec fn are_in_order(whales: [Whale]) -> Bool {
  every at, whale in whales {
    every earlier in 0..at { whales[earlier].id < whale.id }
  }
}

pub spec fn trains_of(id: Size, trains: [Train]) -> [Train] {
  trains.filter(train => train.whale == id)
}

// Rule 9. A whale's facts are those of these trains, and each of them begins after a pause.
pub spec fn is_made_of(whale: Whale, own: [Train], settings: Settings) -> Bool {
  whale.train_count == own.size > 0
    and whale.click_count == own.sum(train => train.click_count)
    and whale.first_click_us == own[0].first_click_us
    and whale.last_click_us == own[own.size - 1].last_click_us
    and identical(whale.bearing_degrees, own[own.size - 1].bearing_degrees)
    and every at in 1..own.size {
      settings.min_interval_us
        <= own[at].first_click_us - own[at - 1].last_click_us
        <= settings.max_pause_us
    }
}

// Rule 9. A whale is made of its silent trains, and of one that's clicking unless it's pausing.
pub spec fn owns_its_trains(
  whale: Whale,
  silent: [Train],
  clicking: [Train],
  settings: Settings,
) -> Bool {
  if whale.is_pausing {
    is_made_of(whale, trains_of(whale.id, silent), settings)
      and every train in clicking { train.whale != whale.id }
  } else {
    any train in clicking {
      train.whale == whale.id and is_made_of(whale, trains_of(whale.id, silent) + [train], settings)
    }
  }
}

pub spec fn has_whale(whales: [Whale], id: Size) -> Bool {
  any whale in whales { whale.id == id }
}

// Rule 10. No whale is listed twice, and only a pausing one is gone.
pub spec fn lists_each_whale_once(gone: [Whale], present: [Whale]) -> Bool {
  are_in_order(present) and every at, whale in gone {
    whale.is_pausing
      and every earlier in 0..at { gone[earlier].id != whale.id }
      and every other in present { other.id != whale.id }
  }
}

// Rules 9 and 10. Each train's whale is either gone or present, and agrees with its trains.
pub spec fn follows_every_whale(
  silent: [Train],
  clicking: [Train],
  gone: [Whale],
  present: [Whale],
  settings: Settings,
) -> Bool {
  lists_each_whale_once(gone, present)
    and every whale in gone { owns_its_trains(whale, silent, clicking, settings) }
    and every whale in present { owns_its_trains(whale, silent, clicking, settings) }
    and every train in silent {
      has_whale(gone, train.whale) or has_whale(present, train.whale)
    }
    and every at, train in clicking {
      has_whale(present, train.whale)
        and every earlier in 0..at { clicking[earlier].whale != train.whale }
    }
}

// Rule 9. A train has the whale that it had whenever it was listed before.
pub spec fn keep_their_whales(trains: [Train], listed: [Train]) -> Bool {
  every train in trains {
    every was in listed {
      if was.id == train.id { was.whale == train.whale }
    }
  }
}

// Each of these whales has been quiet for more than the longest pause at this moment.
pub spec fn are_overdue(whales: [Whale], moment_us: Int, settings: Settings) -> Bool {
  every whale in whales { moment_us - whale.last_click_us > settings.max_pause_us }
}

// None of these whales has paused for more than the longest pause at this moment.
pub spec fn may_all_come_back(whales: [Whale], moment_us: Int, settings: Settings) -> Bool {
  every whale in whales {
    if whale.is_pausing { moment_us - whale.last_click_us <= settings.max_pause_us }
  }
}
