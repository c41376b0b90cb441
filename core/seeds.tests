import ./samples { heard_at, light_clutter, usual }

// Returns the seconds at which each ripe run's clicks came.
fn ripe_runs(clicks: [Heard], first_waiting: Size = 0) -> List<List<Int>> {
  var seeds = Seeds.new(usual), runs = List<Track>()
  for heard in clicks {
    runs.append(seeds.add(heard, light_clutter, none, first_waiting))
  }

  runs.map(run => run.members.map(member => member.number / 1_000_000))
}

fn at_seconds(times: [Int]) -> List<Heard> { times.map(time => heard_at(time * 1_000_000)) }

test "five clicks in rhythm make a seed, and four don't" {
  expect ripe_runs(at_seconds([0, 1, 2, 3])).is_empty()
  expect ripe_runs(at_seconds([0, 1, 2, 3, 4])) == [[0, 1, 2, 3, 4]]
}

test "a seed can have a missed click" {
  expect ripe_runs(at_seconds([0, 1, 2, 4, 5])) == [[0, 1, 2, 4, 5]]
}

test "clicks with no rhythm make no seed" {
  expect ripe_runs([0, 700_000, 1_750_000, 2_100_000, 3_600_000].map(time => heard_at(time)))
    .is_empty()
}

test "a seed holds no possible echo" {
  var clicks = at_seconds([0, 1, 2, 3, 4])
  clicks[each(0..5)].echo_of = 0
  expect ripe_runs(clicks).is_empty()
}

test "a seed holds no click that's already settled" {
  expect ripe_runs(at_seconds([0, 1, 2, 3, 4, 5]), first_waiting: 1) == [[1, 2, 3, 4, 5]]
}
