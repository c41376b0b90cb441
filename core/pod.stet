// Follows the whales through their pauses, by joining each new train to a whale.

import ./click { Time }
import ./report { Train, Whale }
import ./settings { Settings }

pub type Pod {
  pub readonly settings: Settings,
  // These are in the order of their numbers.
  pub readonly present: List<Whale> = [],
  whale_count: Size = 0,
  // The whales that have gone and haven't been reported yet.
  pub readonly gone: List<Whale> = [],
}

pub fn Pod.new(settings: Settings) -> Pod { Pod { settings } }

// Returns the number of the whale that a train belongs to, given its first click. If no whale fits,
// that's the next number.
pub fn Pod.whale_for(self, time_us: Time, bearing_degrees: F64) -> Size {
  fitting = @present.filter(whale => fits(whale, time_us, bearing_degrees, @settings))

  // In a tie this takes the first, which has the lowest number.
  fitting.min_by(whale => swing_degrees(whale, bearing_degrees))?.id else @whale_count
}

// Gives a train's latest click to its whale.
pub fn Pod.add_click(edit self, train: Train, has_fallen_silent: Bool) {
  index = @present.find_where(whale => whale.id == train.whale) else {
    @present.push(begun_by(train, has_fallen_silent))
    @whale_count += 1
    return
  }

  carry_on(edit @present[index], train, has_fallen_silent)
}

// Finds the whales that have gone, given that every click before this moment is settled.
pub fn Pod.see_off(edit self, moment_us: Int) {
  leaving = @present.filter(whale => has_gone(whale, moment_us, @settings))
  @gone.append(leaving.sorted_by(whale => (whale.last_click_us, whale.id)))
  @present.retain(whale => not has_gone(whale, moment_us, @settings))
}

// Hands over the whales that have gone since the last report.
pub fn Pod.report_gone(edit self) -> List<Whale> { replace(edit @gone, []) }

fn has_gone(whale: Whale, moment_us: Int, settings: Settings) -> Bool {
  whale.is_pausing and moment_us - whale.last_click_us > settings.max_pause_us
}

fn fits(whale: Whale, time_us: Time, bearing_degrees: F64, settings: Settings) -> Bool {
  whale.is_pausing
    and settings.min_interval_us <= time_us - whale.last_click_us <= settings.max_pause_us
    and swing_degrees(whale, bearing_degrees) <= settings.max_swing_degrees
}

fn swing_degrees(whale: Whale, bearing_degrees: F64) -> F64 {
  (bearing_degrees - whale.bearing_degrees).abs()
}

fn begun_by(train: Train, is_pausing: Bool) -> Whale {
  Whale {
    id: train.whale,
    first_click_us: train.first_click_us,
    last_click_us: train.last_click_us,
    click_count: 1,
    train_count: 1,
    bearing_degrees: train.bearing_degrees,
    is_pausing,
  }
}

fn carry_on(edit whale: Whale, train: Train, is_pausing: Bool) {
  if whale.is_pausing { whale.train_count += 1 }
  whale.last_click_us = train.last_click_us
  whale.click_count += 1
  whale.bearing_degrees = train.bearing_degrees
  whale.is_pausing = is_pausing
}
