import ./samples { heard_at, light_clutter, usual }

fn search_of(clicks: [Heard]) -> Search {
  var search = Search.new(usual)
  for heard in clicks { search.add(heard, light_clutter, []) }
  search
}

// Returns the first click of each click's track.
fn firsts(clicks: [Heard]) -> List<Size?> {
  var search = search_of(clicks), found = List<Size?>()
  now = clicks[clicks.size - 1].click.time_us
  for heard in clicks { found.push(search.settle(heard.number, now)?.first) }
  found
}

fn every_second(count: Size) -> List<Heard> { List.filled_by(count, n => heard_at(n * 1_000_000)) }

test "two whales in one direction, at one strength, are told apart by rhythm" {
  slower = List.filled_by(8, n => heard_at(450_001 + n * 1_300_000))
  clicks = (every_second(10) + slower).sorted_by(heard => heard.number)
  expect firsts(clicks)
    == clicks.map(heard => Size.of(if heard.number % 2 == 0 { 0 } else { 450_001 }))
}

test "a click that seemed to be the next is given up when a better one follows" {
  early = heard_at(5_900_000)
  expect firsts(every_second(6) + [early])[6] == 0
  expect firsts(every_second(6) + [early, heard_at(6_000_000)])[6..] == [none, 0]
}

test "a track's last click is followed by silence only once the track is over" {
  clicks = every_second(6)
  now = each(9_500_000, 9_500_001)
  var search = search_of(clicks)
  for heard in clicks {
    ending: Sequel = if now > 9_500_000 { :silence } else { :cut_off }
    sequel: Sequel = if heard.number == 5_000_000 { ending } else { :more_clicks }
    expect search.settle(heard.number, now)?.sequel == sequel
  }

  expect search.hypotheses.all(hypothesis => hypothesis.tracks.is_empty())
}

test "rivals are kept up to the limit, and none gives a click to two tracks" {
  search = search_of(List.filled_by(60, n => heard_at(n * 130_000)))
  expect search.hypotheses.size == usual.max_hypotheses
  for hypothesis in search.hypotheses {
    numbers = hypothesis.tracks.flat_map(track => track.members.map(member => member.number))
    expect Set.of(numbers).size == numbers.size
  }
}

test "a short run that leads while it's fresh is given up when no more clicks come" {
  var search = Search.new(usual)
  for heard in every_second(5) {
    search.add(heard, Clutter { ..light_clutter, log_density: -9.0 }, [])
  }

  expect search.explained().size == 5
  expect search.settle(0, 15_000_001) is none
}
