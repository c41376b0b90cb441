// The record of what's settled. The search finds a place for each click, and the ledger turns that
// into a verdict, and keeps the trains and their whales.

import ./click { Heard }
import ./pod { Pod }
import ./report { Label, Report, Train, Verdict }
import ./rules {
  are_long_enough, close_clicks_are_apart, echoes, echoes_are_marked, follows_every_whale,
  gaps_are_short, has_no_later_click, has_train, ignored_are_unassigned, is_ignored,
  lists_every_train, no_echo_starts_a_train, silence_is_final, sums_up, train_of, trails,
}
import ./search { Begun, Place, begun_after, may_settle }
import ./settings { Settings }

// `first` is the search's name for the train.
pub data Open { first: Size, train: Train }

pub type Ledger {
  pub readonly settings: Settings,
  pub readonly open: List<Open> = [],
  train_count: Size = 0,
  pub readonly pod: Pod,
  // These two hold what hasn't been reported yet.
  pub readonly labels: List<Label> = [],
  pub readonly silent: List<Train> = [],
  // These two hold all that has been recorded, whether or not it's reported.
  pub readonly all_labels: ProofOnly<List<Label>> = proof_only([]),
  pub readonly all_silent: ProofOnly<List<Train>> = proof_only([]),
  // The whale that each train was given when it began.
  pub readonly owners: ProofOnly<List<Size>> = proof_only([]),
}
  claim no_echo_starts_a_train(@all_labels, @settings)
  claim echoes_are_marked(@all_labels, @settings)
  claim ignored_are_unassigned(@all_labels, @settings)
  claim close_clicks_are_apart(@all_labels, @settings)
  claim gaps_are_short(@all_labels, @settings)
  claim are_long_enough(@all_silent, @settings)
  claim silence_is_final(@all_labels, @all_silent)
  // No two open trains have the same name, and no later click has it.
  claim every at, each in @open {
    each.first < @all_labels.size and every earlier in 0..at { @open[earlier].first != each.first }
  }
  // No id is used twice.
  claim every label in @all_labels {
    if train_of(label) is some(id) { id < @train_count }
  }
  claim every train in @all_silent { train.id < @train_count }
  claim every at, each in @open {
    each.train.id < @train_count
      and every earlier in 0..at { @open[earlier].train.id < each.train.id }
      and every train in @all_silent { train.id != each.train.id }
  }
  // An open train has begun, and knows its latest click.
  claim every each in @open {
    any label in @all_labels {
      train_of(label) == each.train.id and label.click.time_us == each.train.last_click_us
    }
  }
  claim every each in @open { has_no_later_click(each.train, @all_labels) }
  // Every train is either open or silent, and agrees with its labels.
  claim every each in @open { sums_up(each.train, @all_labels) }
  claim every train in @all_silent { sums_up(train, @all_labels) }
  claim every id in 0..@train_count {
    has_train(@all_silent, id) or any each in @open { each.train.id == id }
  }
  // The pod has the same trains.
  claim identical(@pod.settings, @settings) and identical(@pod.silent, @all_silent)
  claim every each in @open {
    @pod.going.get(each.train.whale) is some(train) and identical(train, each.train)
  }
  claim every id, _ in @pod.going {
    any each in @open { each.train.whale == id }
  }
  // No train changes its whale.
  claim @owners.size == @train_count
  claim every each in @open { @is_as_given(each.train) }
  claim every train in @all_silent { @is_as_given(train) }

pub spec fn Ledger.is_as_given(self, train: Train) -> Bool { @owners.get(train.id) == train.whale }

// Each track that the search has begun is an open train, with the same count and last click.
pub spec fn Ledger.agrees_with(self, begun: SpecMap<Size, Begun>) -> Bool {
  every first, _ in begun {
    any each in @open { each.first == first }
  }
    and every each in @open {
      if begun.get(each.first) is some(track) {
        track.last_us == each.train.last_click_us and track.click_count == each.train.click_count
      }
    }
}

pub fn Ledger.new(settings: Settings) -> Ledger { Ledger { settings, pod: Pod.new(settings) } }

pub fn Ledger.record(
  edit self,
  heard: Heard,
  proposed: Place?,
  begun: ProofOnly<SpecMap<Size, Begun>>,
) {
  proved require heard.number == @all_labels.size and @agrees_with(begun)
  proved require if proposed is some(place) { may_settle(heard, place, begun, @settings) }
  proved require if heard.echo_of is some(source) {
    source < @all_labels.size and echoes(heard.click, @all_labels[source].click, @settings)
  } else {
    every label in @all_labels { not echoes(heard.click, label.click, @settings) }
  }

  proved require heard.is_ignored == is_ignored(heard.click, @settings)
  proved require heard.is_ignored
    or heard.may_be_echo()
    or every label in @all_labels { not trails(heard.click, label.click, @settings) }

  claim identical(@settings, old @settings) and @agrees_with(begun_after(begun, heard, proposed))

  // An open train that the search has no more clicks for was either so before, or is cut off here.
  claim every each in @open {
    begun_after(begun, heard, proposed).has(each.first)
      or (not begun.has(each.first) and any was in old @open { identical(was, each) })
      or (proposed?.sequel is some(:cut_off)
        and each.train.last_click_us == heard.click.time_us
        and each.train.click_count >= @settings.min_clicks)
  }

  claim @labels.last() is some(label)
    and label.number == heard.number
    and identical(label.click, heard.click)
    and identical(@labels, old @labels + [label])
    and identical(@all_labels, old @all_labels + [label])
  claim (old @silent).size <= @silent.size
    and identical(@silent[..(old @silent).size], old @silent)
    and identical(@all_silent, old @all_silent + @silent[(old @silent).size..])
  claim identical(@pod.gone, old @pod.gone) and identical(@pod.all_gone, old @pod.all_gone)
  claim every id, whale in old @owners { @owners.get(id) == whale }
  claim every whale in @pod.present {
    whale.last_click_us == heard.click.time_us
      or any was in old @pod.present { identical(was, whale) }
  }

  var verdict: Verdict = if heard.echo_of is some(source) { :echo(source) } else { :unassigned }
  if proposed is some(place) {
    bearing_degrees = place.direction.bearing_degrees(@settings)
    index = @open.find_where(each => each.first == place.first) else @open.size
    if index == @open.size {
      whale = @pod.whale_for(heard.click.time_us, bearing_degrees)
      new_train = begun_by(heard, @train_count, whale, bearing_degrees)
      @open.push(Open { first: place.first, train: new_train })
      @train_count += 1
      @owners = proof_only(@owners + [whale])
    } else {
      carry_on(edit @open[index].train, heard, bearing_degrees)
    }

    prove @open[index].first == place.first
    prove every first, _ in begun {
      any each in @open { each.first == first }
    }

    train = @open[index].train
    verdict = :in_train(train.id, bearing_degrees)
    prove every id, _ in @pod.going {
      any each in @open { each.train.whale == id }
    }

    @pod.add_click(train, place.sequel is :silence)

    if place.sequel is :silence {
      _ = @open.remove(index)
      prove every first, _ in begun {
        first == place.first or any each in @open { each.first == first }
      }

      prove every id, _ in old @pod.going {
        id == train.whale or any each in @open { each.train.whale == id }
      }

      @silent.push(train)
      @all_silent = proof_only(@all_silent + [train])
    }
  }

  label = Label { number: heard.number, click: heard.click, verdict }
  @labels.push(label)
  @all_labels = proof_only(@all_labels + [label])
}

// Finds the whales that have gone, given that every click before this moment is recorded.
pub fn Ledger.see_off(edit self, moment_us: Int) { @pod.see_off(moment_us) }

// Hands over what has been recorded since the last report.
pub fn Ledger.report(edit self) -> Report {
  claim lists_every_train(@all_labels, @all_silent, result.clicking)
  claim follows_every_whale(@all_silent, result.clicking, @pod.all_gone, result.present, @settings)

  Report {
    labels: replace(edit @labels, []),
    silent: replace(edit @silent, []),
    clicking: @open.map(each => each.train),
    gone: @pod.report_gone(),
    present: @pod.present,
  }
}

fn begun_by(heard: Heard, id: Size, whale: Size, bearing_degrees: F64) -> Train {
  time_us = heard.click.time_us
  Train {
    id,
    whale,
    first_click_us: time_us,
    last_click_us: time_us,
    click_count: 1,
    bearing_degrees,
  }
}

fn carry_on(edit train: Train, heard: Heard, bearing_degrees: F64) {
  train.last_click_us = heard.click.time_us
  train.click_count += 1
  train.bearing_degrees = bearing_degrees
}
