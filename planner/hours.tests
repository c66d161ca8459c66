test "a visit takes the first window with room for all of it" {
  hours = [Window { opens: 14, closes: 18 }, Window { opens: 9, closes: 12 }]
  shop = with_tidy_hours(Stop { place: 0, reward: 1, visit_length: 2, hours })
  expect shop.earliest_end(0) == 11
  expect shop.earliest_end(10) == 12
  expect shop.earliest_end(11) == 16
  expect shop.earliest_end(17) is none
  expect Stop { ..shop, hours: [] }.earliest_end(0) is none
}

test "tidying drops short, repeated and nested windows, and doesn't join the others" {
  spells = [(14, 18), (10, 11), (9, 11), (9, 12), (15, 17), (20, 21), (9, 12), (11, 14)]
  hours = spells.map(((opens, closes)) => Window { opens, closes })
  shop = with_tidy_hours(Stop { place: 0, reward: 1, visit_length: 2, hours })
  expect shop.hours.map(window => (window.opens, window.closes)) == [(9, 12), (11, 14), (14, 18)]
}
