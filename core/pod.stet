// Follows the whales through their pauses, by joining each new train to a whale.

import ./click { Time }
import ./report { Train, Whale }
import ./rules {
  are_overdue, has_whale, is_made_of, lists_each_whale_once, may_all_come_back, may_join,
  swing_from, trains_of,
}
import ./settings { Settings }

pub type Pod {
  pub readonly settings: Settings,
  pub readonly present: List<Whale> = [],
  pub readonly whale_count: Size = 0,
  // The whales that have gone and haven't been reported yet.
  pub readonly gone: List<Whale> = [],
  // For the claims: every whale that has gone, every train that has fallen silent, and the train
  // that each clicking whale has going.
  pub readonly all_gone: ProofOnly<List<Whale>> = proof_only([]),
  pub readonly silent: ProofOnly<List<Train>> = proof_only([]),
  pub readonly going: ProofOnly<SpecMap<Size, Train>> = proof_only(SpecMap()),
}
  claim lists_each_whale_once(@all_gone, @present)
  claim every whale in @present { whale.id < @whale_count and @accounts_for(whale) }
  claim every whale in @all_gone { whale.id < @whale_count and @accounts_for(whale) }
  claim every id in 0..@whale_count { has_whale(@all_gone, id) or has_whale(@present, id) }
  claim every train in @silent { train.whale < @whale_count }
  claim every id, train in @going { train.whale == id and has_whale(@present, id) }

spec fn Pod.accounts_for(self, whale: Whale) -> Bool {
  if @going.get(whale.id) is some(train) {
    not whale.is_pausing and is_made_of(whale, trains_of(whale.id, @silent) + [train], @settings)
  } else {
    whale.is_pausing and is_made_of(whale, trains_of(whale.id, @silent), @settings)
  }
}

// The click either carries on its whale's train, or begins one that may have this whale.
spec fn Pod.may_add(self, train: Train) -> Bool {
  if @going.get(train.whale) is some(was) {
    train.first_click_us == was.first_click_us and train.click_count == was.click_count + 1
  } else {
    train.first_click_us == train.last_click_us
      and train.click_count == 1
      and (train.whale == @whale_count or any whale in @present {
        whale.id == train.whale
          and may_join(whale, train.first_click_us, train.bearing_degrees, @settings)
      })
  }
}

pub fn Pod.new(settings: Settings) -> Pod { Pod { settings } }

// Returns the number of the whale that a train belongs to, given its first click. If no whale fits,
// that's the next number.
pub fn Pod.whale_for(self, time_us: Time, bearing_degrees: F64) -> Size {
  spec candidates = @present.filter(whale => may_join(whale, time_us, bearing_degrees, @settings))
  claim if candidates.is_empty() {
    result == @whale_count
  } else {
    any chosen in candidates {
      chosen.id == result and every other in candidates {
        swing_from(chosen, bearing_degrees) <= swing_from(other, bearing_degrees)
          and (chosen.id <= other.id
            or swing_from(chosen, bearing_degrees) < swing_from(other, bearing_degrees))
      }
    }
  }

  claim not @going.has(result)

  fitting = @present.filter(whale => fits(whale, time_us, bearing_degrees, @settings))

  // In a tie this takes the first, which has the lowest number.
  fitting.min_by(whale => swing_degrees(whale, bearing_degrees))?.id else @whale_count
}

// Gives a train's latest click to its whale.
pub fn Pod.add_click(edit self, train: Train) {
  proved require @may_add(train)
  claim @has_only_changed_at(train.last_click_us, old self)
  claim identical(@silent, old @silent)
    and identical(@going, (old @going).with_entry(train.whale, train))

  spec own = trains_of(train.whale, @silent) + [train]
  if @present.find_where(whale => whale.id == train.whale) is some(index) {
    carry_on(edit @present[index], train)
    prove is_made_of(@present[index], own, @settings)
  } else {
    @present.push(begun_by(train))
    @whale_count += 1
    prove own.size == 1
  }

  // Only the train's own whale has changed.
  prove every whale in @present {
    if whale.id == train.whale {
      not whale.is_pausing and is_made_of(whale, own, @settings)
    } else {
      @accounts_for(whale)
    }
  }

  @going = proof_only(@going.with_entry(train.whale, train))
}

// Has a whale pause, now that its train has fallen silent.
pub fn Pod.end_train(edit self, train: Train) {
  proved require @going.get(train.whale) is some(was) and identical(was, train)
  claim @has_only_changed_at(train.last_click_us, old self)
  claim identical(@silent, old @silent + [train])
    and identical(@going, (old @going).without(train.whale))

  index = @present.find_where(whale => whale.id == train.whale) else never
  @present[index].is_pausing = true
  @silent = proof_only(@silent + [train])
  @going = proof_only(@going.without(train.whale))
}

// No whale has gone, and any that has changed last clicked at this time.
pub spec fn Pod.has_only_changed_at(self, time_us: Int, before: Pod) -> Bool {
  identical(@settings, before.settings)
    and identical(@gone, before.gone)
    and identical(@all_gone, before.all_gone)
    and every whale in @present {
      whale.last_click_us == time_us or any was in before.present { identical(was, whale) }
    }
}

// Finds the whales that have gone, given that every click before this moment is settled.
pub fn Pod.see_off(edit self, moment_us: Int) {
  claim (old @gone).size <= @gone.size
    and identical(@gone[..(old @gone).size], old @gone)
    and identical(@all_gone, old @all_gone + @gone[(old @gone).size..])
  claim are_overdue(@gone[(old @gone).size..], moment_us, @settings)
  claim may_all_come_back(@present, moment_us, @settings)

  leaving = @present
    .filter(whale => has_gone(whale, moment_us, @settings))
    .sorted_by(whale => (whale.last_click_us, whale.id))
  @all_gone = proof_only(@all_gone + leaving)
  @gone.append(leaving)
  @present.retain(whale => not has_gone(whale, moment_us, @settings))
}

// Hands over the whales that have gone since the last report.
pub fn Pod.report_gone(edit self) -> List<Whale> { replace(edit @gone, []) }

fn has_gone(whale: Whale, moment_us: Int, settings: Settings) -> Bool {
  whale.is_pausing and moment_us > whale.last_click_us + settings.max_pause_us
}

fn fits(whale: Whale, time_us: Time, bearing_degrees: F64, settings: Settings) -> Bool {
  whale.is_pausing
    and settings.min_interval_us <= time_us - whale.last_click_us <= settings.max_pause_us
    and swing_degrees(whale, bearing_degrees) <= settings.max_swing_degrees
}

fn swing_degrees(whale: Whale, bearing_degrees: F64) -> F64 {
  (bearing_degrees - whale.bearing_degrees).abs()
}

fn begun_by(train: Train) -> Whale {
  Whale {
    id: train.whale,
    first_click_us: train.first_click_us,
    last_click_us: train.last_click_us,
    click_count: 1,
    train_count: 1,
    bearing_degrees: train.bearing_degrees,
    is_pausing: false,
  }
}

fn carry_on(edit whale: Whale, train: Train) {
  if whale.is_pausing { whale.train_count += 1 }
  whale.last_click_us = train.last_click_us
  whale.click_count += 1
  whale.bearing_degrees = train.bearing_degrees
  whale.is_pausing = false
}
