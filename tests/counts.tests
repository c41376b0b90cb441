// The crew has to get the right count of whales. Each test here draws many dives of one kind, from
// fixed seeds, and lists the seeds of those that are miscounted.

import ./scenes { Dive, miscounted }
import ./sea { Clicker, between }

test "two or three whales that differ only in rhythm are all counted" {
  wrong = miscounted(60, (edit rng) => {
    bearing = between(edit rng, 5.0, 175.0)
    whale_count = rng.between(2, 3)
    quickest = if whale_count == 2 {
      between(edit rng, 0.3, 0.6)
    } else {
      between(edit rng, 0.45, 0.6)
    }

    ratio = between(edit rng, 1.25, 1.45)
    Dive {
      whales: List.filled_by(whale_count, n => Clicker {
        bearing,
        interval: quickest * ratio.powi(n),
      }),
    }
  })

  expect wrong == []
}
