// What the library tells its host.

import ./click { Click, Time }

// A train, as far as it's settled.
pub data Train {
  // Trains are numbered from 0, in the order that they begin.
  id: Size,
  // The number of the whale that it belongs to, which never changes.
  whale: Size,
  first_click_us: Time,
  // If the train has fallen silent, this is the moment when it did.
  last_click_us: Time,
  click_count: Size,
  // The bearing at its last click.
  bearing_degrees: F64,
}

// A whale, as far as its trains are settled.
pub data Whale {
  // Whales are numbered from 0, in the order that they begin.
  id: Size,
  first_click_us: Time,
  last_click_us: Time,
  click_count: Size,
  train_count: Size,
  // The bearing at its last click.
  bearing_degrees: F64,
  // Whether its latest train has fallen silent. If not, it's clicking.
  is_pausing: Bool,
}

pub type Verdict =
  // The bearing is the train's at this click, from 0 ahead through 90 abeam to 180 astern.
  | in_train(id: Size, bearing_degrees: F64)
  // This holds the number of the click that it trails.
  | echo(Size)
  | unassigned

// The final word on one click.
pub data Label {
  // Clicks are numbered from 0, in the order that they were pushed.
  number: Size,
  click: Click,
  verdict: Verdict,
}

// What a call has settled.
pub data Report {
  // The clicks that got their verdicts in this call, in order.
  labels: List<Label>,
  // The trains whose last clicks are among those, in the order that they fell silent.
  silent: List<Train>,
  // The trains that have begun and haven't fallen silent, oldest first.
  clicking: List<Train>,
  // The whales that this call found to have paused for too long, in the order of their last clicks'
  // times, and then by number.
  gone: List<Whale>,
  // The whales that are clicking or pausing, lowest number first.
  present: List<Whale>,
}
