// Orphans, the echoes of missed clicks, which trail nothing and mustn't be counted as whales.

import random
import /core/click { Click }
import /core/samples { usual }
import /core/settings { Settings }
import ./helpers { report_on, sizes_of }
import ./scenes { Dive, miscounted }
import ./sea { Clicker, between, listen, sounds }

test "the echoes of every fourth click make no second whale when those clicks are missed" {
  clicks = List.filled_by(120, n => n).flat_map(n => {
    click = Click { time_us: n * 500_000, strength_db: 130.0, difference_us: 1000.0 }
    echo = Click { time_us: click.time_us + 30_000, strength_db: 124.0, difference_us: 850.0 }
    both: List<Click> = [click, echo]
    if n % 4 == 3 { [echo] } else { both }
  })

  report = report_on(clicks)
  expect report.present.map(whale => whale.click_count) == [90]
  expect sizes_of(report.silent + report.clicking) == [90]

  for label in report.labels {
    is_echo = label.click.time_us % 500_000 != 0
    is_missed = label.click.time_us / 500_000 % 4 == 3
    if not is_echo {
      expect label.verdict is :in_train(0, _)
    } else {
      expect label.verdict == if is_missed { :unassigned } else { :echo(label.number - 1) }
    }
  }
}

// A whale with echoes from anywhere within the limits, which are heard even if their clicks aren't.
fn often_missed(edit rng: random.Rng) -> Clicker {
  Clicker {
    bearing: between(edit rng, 40.0, 140.0),
    interval: between(edit rng, 0.4, 1.5),
    miss_chance: between(edit rng, 0.1, 0.25),
    echo_chance: between(edit rng, 0.6, 1.0),
    echo_delay: between(edit rng, 0.002, 0.039),
    echo_shift: between(edit rng, -160.0, 160.0),
    echo_loss: between(edit rng, 3.0, 15.0),
    has_orphans: true,
    until: 300.0,
  }
}

test "the echoes of missed clicks seldom add a whale, wherever they fall within the limits" {
  expect miscounted(100, (edit rng) => Dive { whales: [often_missed(edit rng)] }).size <= 2
}

test "a real whale is counted where another's echoes fall" {
  wrong = List.filled_by(30, seed => seed).filter(seed => {
    var rng = random.new(seed)
    whale = Clicker { ..often_missed(edit rng), bearing: 60.0, echo_shift: -150.0, until: 90.0 }
    behind = Clicker {
      bearing: 65.0,
      interval: between(edit rng, 0.5, 1.3),
      strength: whale.strength - whale.echo_loss,
      from: 20.0,
      until: 90.0,
    }

    outcome = listen(sounds(seed, [whale, behind]))
    outcome.most_trains_at_once() != 2 or outcome.share_in_trains(1) < 0.7
  })

  expect wrong.size <= 1
}

test "a whale that's near another is mostly counted, even if the limit on echoes is long" {
  set_time_limit(120s)
  whale = Clicker { bearing: 60.0, interval: 0.5, echo_delay: 0.26, until: 300.0 }
  near = Clicker { ..whale, bearing: 65.0, interval: 0.65, strength: 124.0 }
  settings = Settings { ..usual, max_echo_delay_us: 270_000 }
  counts =
    List.filled_by(60, seed => listen(sounds(seed, [whale, near]), settings).most_trains_at_once())

  // It's about four in five, and this leaves room for chance.
  expect counts.count(count => count == 2) >= 38
}
