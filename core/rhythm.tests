import ./click { Click }
import ./samples { usual }

fn is_rhythm(gaps_ms: [Int]) -> Bool { keep_a_rhythm(gaps_ms.map(gap_ms => 1000 * gap_ms), usual) }

test is_rhythm {
  [1000]             => false
  [1000, 1350]       => true
  [1000, 1351]       => false
  [300, 300]         => false
  // It takes three gaps to show missed clicks, and there can't be too many in a row.
  [1000, 2000]       => false
  [1000, 2000, 4000] => true
  [1000, 2000, 5000] => false
}

fn echo_at(time_us: Time, delay_us: Int) -> Echo {
  Echo { click: Click { time_us, strength_db: 120.0, difference_us: 500.0 }, source: 0, delay_us }
}

test "echoes only count toward a rhythm if their delays differ, as when they trail by chance" {
  (delay_us, gaps) = each((50_000, [3000].list()), (50_001, [1000, 1000, 1000].list()))
  echoes = [echo_at(1000, 10_000), echo_at(2000, delay_us)]
  expect latest_gaps(3000, [0], echoes) == gaps
}
