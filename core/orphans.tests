import ./samples { heard_at, usual }

test "an echo is only remembered if it's unlike its own click" {
  (difference_us, count) = each((350.0, 1), (490.0, 0))
  var memory = EchoMemory.new(usual)
  _ = memory.add(heard_at(0))
  _ = memory.add(Heard { ..heard_at(30_000, 114.0, difference_us), echo_of: 0 })
  expect memory.add(heard_at(15_030_000, 114.0, difference_us)).size == count
  expect memory.add(heard_at(15_030_001, 114.0, difference_us)).is_empty()
}

test "a streak runs from the first click or an orphan, until a plain click" {
  plain = heard_at(0)
  trailing = Heard { ..plain, echo_of: 0 }
  orphan = Orphan { click: plain.click, like_echoes: [] }

  first = OrphanStreak.at_first_click()
  expect first.goes_on_with(orphan) and not first.goes_on_with(none)
  expect first.after(trailing, none).goes_on_with(orphan)

  ended = first.after(plain, none)
  expect not ended.goes_on_with(orphan) and not ended.after(trailing, orphan).goes_on_with(orphan)
  expect ended.after(plain, orphan).goes_on_with(orphan)
}
