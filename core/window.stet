// Keeps what has happened in the last so many microseconds.

import ./click { Heard, Time }

pub trait Timed { time_us(self) -> Time }

pub Heard is Timed {
  fn time_us(self) -> Time { @click.time_us }
}

// Its items are pushed in order of time.
pub type Window<T: Timed + Owned> { span_us: Int, pub items: Deque<T> }

pub fn Window.new(span_us: Int) -> Window<T> { Window { span_us, items: Deque() } }

// Forgets the items that are more than its span before `now`.
pub fn Window.slide_to(edit self, now: Time) {
  while @items.first() is some(oldest) and now - oldest.time_us() > @span_us {
    _ = @items.pop_front()
  }
}
