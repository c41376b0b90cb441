// The record of what's settled. The search finds a place for each click, and the ledger turns that
// into a verdict, and keeps the trains and their whales.

import ./click { Heard }
import ./pod { Pod }
import ./report { Label, Report, Train, Verdict }
import ./rules {
  are_long_enough, close_clicks_are_apart, echoes, echoes_are_marked, follows_every_whale,
  gaps_are_short, has_no_later_click, has_train, ignored_are_unassigned, is_ignored, is_step,
  lists_every_train, no_echo_starts_a_train, silence_is_final, sums_up, train_of, trails,
}
import ./search { Begun, Place, begun_after, may_settle }
import ./settings { Settings }

// `first` is the search's name for the train.
pub data Open { first: Size, train: Train }

pub type Ledger {
  pub readonly settings: Settings,
  pub readonly open: List<Open> = [],
  train_count: Size = 0,
  pub readonly pod: Pod,
  // These two hold what hasn't been reported yet.
  pub readonly labels: List<Label> = [],
  pub readonly silent: List<Train> = [],
  // These two hold all that has been recorded, whether or not it's reported.
  pub readonly all_labels: ProofOnly<List<Label>> = proof_only([]),
  pub readonly all_silent: ProofOnly<List<Train>> = proof_only([]),
  // The whale that each train was given when it began.
  pub readonly owners: ProofOnly<List<Size>> = proof_only([]),
}
  claim no_echo_starts_a_train(@all_labels, @settings)
  claim echoes_are_marked(@all_labels, @settings)
  claim ignored_are_unassigned(@all_labels, @settings)
  claim close_clicks_are_apart(@all_labels, @settings)
  claim gaps_are_short(@all_labels, @settings)
  claim are_long_enough(@all_silent, @settings)
  claim silence_is_final(@all_labels, @all_silent)
  // No two open trains have the same name, and no later click has it.
  claim every at, each in @open {
    each.first < @all_labels.size and every earlier in 0..at { @open[earlier].first != each.first }
  }
  // No id is used twice.
  claim every label in @all_labels {
    if train_of(label) is some(id) { id < @train_count }
  }
  claim every train in @all_silent { train.id < @train_count }
  claim every at, each in @open {
    each.train.id < @train_count
      and every earlier in 0..at { @open[earlier].train.id < each.train.id }
      and every train in @all_silent { train.id != each.train.id }
  }
  // An open train has begun, and knows its latest click.
  claim every each in @open { has_its_last_click(each.train, @all_labels) }
  claim every each in @open { has_no_later_click(each.train, @all_labels) }
  // Every train is either open or silent, and agrees with its labels.
  claim every each in @open { sums_up(each.train, @all_labels) }
  claim every train in @all_silent { sums_up(train, @all_labels) }
  claim every id in 0..@train_count {
    has_train(@all_silent, id) or any each in @open { each.train.id == id }
  }
  // The pod has the same trains.
  claim identical(@pod.settings, @settings) and identical(@pod.silent, @all_silent)
  claim every each in @open {
    @pod.going.get(each.train.whale) is some(train) and identical(train, each.train)
  }
  claim every id, _ in @pod.going {
    any each in @open { each.train.whale == id }
  }
  // No train changes its whale.
  claim @owners.size == @train_count
  claim every each in @open { @is_as_given(each.train) }
  claim every train in @all_silent { @is_as_given(train) }

spec fn has_its_last_click(train: Train, labels: [Label]) -> Bool {
  any label in labels {
    train_of(label) == train.id and label.click.time_us == train.last_click_us
  }
}

pub spec fn Ledger.is_as_given(self, train: Train) -> Bool { @owners.get(train.id) == train.whale }

// Each track that the search has begun is an open train, with the same count and last click.
pub spec fn Ledger.agrees_with(self, begun: SpecMap<Size, Begun>) -> Bool {
  every first, _ in begun {
    any each in @open { each.first == first }
  }
    and every each in @open {
      if begun.get(each.first) is some(track) {
        track.last_us == each.train.last_click_us and track.click_count == each.train.click_count
      }
    }
}

// The click is the next to be recorded, and was judged against all of those before it.
pub spec fn Ledger.is_next(self, heard: Heard) -> Bool {
  heard.number == @all_labels.size
    and heard.is_ignored == is_ignored(heard.click, @settings)
    and (heard.is_ignored
      or heard.may_be_echo()
      or every label in @all_labels { not trails(heard.click, label.click, @settings) })
    and if heard.echo_of is some(source) {
      source < @all_labels.size and echoes(heard.click, @all_labels[source].click, @settings)
    } else {
      every label in @all_labels { not echoes(heard.click, label.click, @settings) }
    }
}

pub fn Ledger.new(settings: Settings) -> Ledger { Ledger { settings, pod: Pod.new(settings) } }

// Gives the oldest waiting click its verdict, from the place that the search has proposed for it.
pub fn Ledger.record(
  edit self,
  heard: Heard,
  proposed: Place?,
  begun: ProofOnly<SpecMap<Size, Begun>>,
) {
  proved require @is_next(heard) and @agrees_with(begun)
  proved require if proposed is some(place) { may_settle(heard, place, begun, @settings) }
  claim @has_labeled(heard, old self)
  claim (old @silent).size <= @silent.size
    and identical(@silent[..(old @silent).size], old @silent)
    and identical(@all_silent, old @all_silent + @silent[(old @silent).size..])

  // The steps show that each track that goes on still has an open train.
  claim @agrees_with(begun_after(begun, heard, proposed)) by {
    prove every first, _ in begun {
      first == proposed?.first or any each in @open { each.first == first }
    }

    prove every first, _ in begun_after(begun, heard, proposed) {
      if first == proposed?.first {
        proposed?.sequel is some(:more_clicks)
      } else {
        begun.has(first)
      }
    }

    prove every first, _ in begun_after(begun, heard, proposed) {
      any each in @open { each.first == first }
    }
  }

  // An open train that the search has no more clicks for was either so before, or is cut off here.
  claim every each in @open {
    begun_after(begun, heard, proposed).has(each.first)
      or (not begun.has(each.first) and any was in old @open { identical(was, each) })
      or (proposed?.sequel is some(:cut_off)
        and each.train.last_click_us == heard.click.time_us
        and each.train.click_count >= @settings.min_clicks)
  }

  place = proposed else return @leave_out(heard)
  bearing_degrees = place.direction.bearing_degrees(@settings)
  if @open.find_where(each => each.first == place.first) is some(index) {
    @extend_train(index, heard, bearing_degrees)
    if place.sequel is :silence { @close_train(index) }
  } else {
    @open_train(heard, bearing_degrees)
  }
}

// The click's label has been added. No train has changed its whale, and no whale has gone.
pub spec fn Ledger.has_labeled(self, heard: Heard, before: Ledger) -> Bool {
  @labels.last() is some(label)
    and label.number == heard.number
    and identical(label.click, heard.click)
    and identical(@labels, before.labels + [label])
    and identical(@all_labels, before.all_labels + [label])
    and identical(@settings, before.settings)
    and @pod.has_only_changed_at(heard.click.time_us, before.pod)
    and every id, whale in before.owners { @owners.get(id) == whale }
}

// Records a click that's in no train.
fn Ledger.leave_out(edit self, heard: Heard) {
  proved require @is_next(heard)

  verdict: Verdict = if heard.echo_of is some(source) { :echo(source) } else { :unassigned }
  write_label(edit @labels, edit @all_labels, heard, verdict)
}

// Records a train's first click, and gives the train its whale.
fn Ledger.open_train(edit self, heard: Heard, bearing_degrees: F64) {
  proved require @is_next(heard) and not heard.is_ignored and not heard.may_be_echo()
  claim @has_labeled(heard, old self)
  claim identical(@silent, old @silent) and identical(@all_silent, old @all_silent)
  claim @open.last() is some(new)
    and identical(@open, old @open + [new])
    and new.first == heard.number
    and new.train.last_click_us == heard.click.time_us
    and new.train.click_count == 1

  whale = @pod.whale_for(heard.click.time_us, bearing_degrees)
  train = begun_by(heard, @train_count, whale, bearing_degrees)
  @open.push(Open { first: heard.number, train })
  @train_count += 1
  @owners = proof_only(@owners + [whale])
  @pod.add_click(train)
  write_label(edit @labels, edit @all_labels, heard, :in_train(train.id, bearing_degrees))
  prove train_of(@all_labels[heard.number]) == train.id
  prove every each in old @open { has_its_last_click(each.train, @all_labels) }
}

// Records the next click of an open train.
fn Ledger.extend_train(edit self, index: Size, heard: Heard, bearing_degrees: F64) {
  proved require @is_next(heard) and not heard.is_ignored and index < @open.size
  proved require is_step(@open[index].train.last_click_us, heard.click.time_us, @settings)
  spec was = (old @open)[index]
  claim @has_labeled(heard, old self)
  claim identical(@silent, old @silent) and identical(@all_silent, old @all_silent)
  claim @open.size == (old @open).size
    and @open[index].first == was.first
    and @open[index].train.last_click_us == heard.click.time_us
    and @open[index].train.click_count == was.train.click_count + 1
  claim every at, each in old @open { at == index or identical(@open[at], each) }

  carry_on(edit @open[index].train, heard, bearing_degrees)
  train = @open[index].train
  @pod.add_click(train)
  write_label(edit @labels, edit @all_labels, heard, :in_train(train.id, bearing_degrees))
  prove train_of(@all_labels[heard.number]) == train.id
  prove every each in old @open { has_its_last_click(each.train, @all_labels) }
}

// Records that an open train has fallen silent, and so that its whale is pausing.
fn Ledger.close_train(edit self, index: Size) {
  proved require index < @open.size and @open[index].train.click_count >= @settings.min_clicks

  train = @open.remove(index).train
  @pod.end_train(train)
  @silent.push(train)
  @all_silent = proof_only(@all_silent + [train])
}

// This takes just two fields, since the ledger's claims don't hold partway through a change.
fn write_label(
  edit labels: List<Label>,
  edit all_labels: ProofOnly<List<Label>>,
  heard: Heard,
  verdict: Verdict,
) {
  label = Label { number: heard.number, click: heard.click, verdict }
  labels.push(label)
  all_labels = proof_only(all_labels + [label])
}

// Finds the whales that have gone, given that every click before this moment is recorded.
pub fn Ledger.see_off(edit self, moment_us: Int) { @pod.see_off(moment_us) }

// Hands over what has been recorded since the last report.
pub fn Ledger.report(edit self) -> Report {
  claim lists_every_train(@all_labels, @all_silent, result.clicking)
  claim follows_every_whale(@all_silent, result.clicking, @pod.all_gone, result.present, @settings)

  Report {
    labels: replace(edit @labels, []),
    silent: replace(edit @silent, []),
    clicking: @open.map(each => each.train),
    gone: @pod.report_gone(),
    present: @pod.present,
  }
}

fn begun_by(heard: Heard, id: Size, whale: Size, bearing_degrees: F64) -> Train {
  time_us = heard.click.time_us
  Train {
    id,
    whale,
    first_click_us: time_us,
    last_click_us: time_us,
    click_count: 1,
    bearing_degrees,
  }
}

fn carry_on(edit train: Train, heard: Heard, bearing_degrees: F64) {
  train.last_click_us = heard.click.time_us
  train.click_count += 1
  train.bearing_degrees = bearing_degrees
}
