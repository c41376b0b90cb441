// The record of what's settled. The search proposes a place for each click, and the ledger checks
// that against the rules before it gives a verdict.

import ./click { Heard }
import ./report { Label, Report, Train, Verdict }
import ./search { Place }
import ./settings { Settings }

// `first` is the search's name for the train.
data Open { first: Size, train: Train }

pub type Ledger {
  settings: Settings,
  open: List<Open> = [],
  train_count: Size = 0,
  // These two hold what hasn't been reported yet.
  labels: List<Label> = [],
  silent: List<Train> = [],
}

pub fn Ledger.new(settings: Settings) -> Ledger { Ledger { settings } }

pub fn Ledger.record(edit self, heard: Heard, proposed: Place?) {
  verdict = if proposed is some(place) {
    train = @add_to_train(heard, place)
    Verdict.in_train(train.id, train.bearing_degrees)
  } else if heard.echo_of is some(source) {
    Verdict.echo(source)
  } else {
    Verdict.unassigned
  }

  @labels.push(Label { number: heard.number, click: heard.click, verdict })
}

// Hands over what has been recorded since the last report.
pub fn Ledger.report(edit self) -> Report {
  Report {
    labels: replace(edit @labels, []),
    silent: replace(edit @silent, []),
    clicking: @open.map(each => each.train),
  }
}

fn Ledger.add_to_train(edit self, heard: Heard, place: Place) -> Train {
  time_us = heard.click.time_us
  bearing_degrees = place.direction.bearing_degrees(@settings)

  var index = @open.size
  if @open.find_where(each => each.first == place.first) is some(found) {
    index = found
    edit train = @open[index].train
    if time_us - train.last_click_us < @settings.min_interval_us {
      panic("the search put two clicks too close together in a train")
    }

    train = Train {
      ..train,
      last_click_us: time_us,
      click_count: train.click_count + 1,
      bearing_degrees,
    }
  } else {
    if heard.echo_of is not none { panic("the search started a train with an echo") }
    train = Train {
      id: @train_count,
      first_click_us: time_us,
      last_click_us: time_us,
      click_count: 1,
      bearing_degrees,
    }

    @open.push(Open { first: place.first, train })
    @train_count += 1
  }

  latest = @open[index].train
  if place.sequel is :silence { @silent.push(@open.remove(index).train) }
  latest
}
