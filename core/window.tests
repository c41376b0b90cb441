import ./samples { heard_at }

test "an item is kept for just the window's span" {
  var window = Window<Heard>.new(100)
  for time_us in [0, 0, 1, 50] { window.items.push_back(heard_at(time_us)) }

  window.slide_to(100)
  expect window.items.size == 4
  window.slide_to(101)
  expect window.items.map(heard => heard.click.time_us) == [1, 50]
  window.slide_to(151)
  expect window.items.is_empty()
}
