expect Travel.of([[0, 4], [7, 0]]).time(1, 0) == 7
expect Travel.of([[0, 4], [7]]) fails :travel_not_square
expect Travel.of([[0, -1], [7, 0]]) fails :travel_out_of_range(0, 1)
expect Travel.of([[0, 1], [max_time + 1, 0]]) fails :travel_out_of_range(1, 0)

fn with_stops(stops: [Stop]) -> Problem {
  Problem { stops, travel: Travel.of([[0, 4], [7, 0]]), allowance: 60 }
}

test "a place has to be in the travel times" {
  problem = with_stops([Stop { place: 1, reward: 1 }])
  validate(problem)
  expect validate(Problem { ..problem, start: 2 }) fails :unknown_start
  expect validate(Problem { ..problem, finish: :at_place(2) }) fails :unknown_finish
  expect validate(with_stops([Stop { place: 2, reward: 1 }])) fails :unknown_place(0)
}

test "a window can't close before it opens" {
  stop = Stop { place: 1, reward: 1, hours: [Window { opens: 22, closes: 2 }] }
  expect validate(with_stops([stop])) fails :backward_window(0)
}

test "the rewards have to add up in 64 bits, whatever their signs" {
  largest = Stop { place: 1, reward: Int.max_value() }
  validate(with_stops([largest]))
  other = Stop { place: 1, reward: each(1, -1, Int.min_value()) }
  expect validate(with_stops([largest, other])) fails :rewards_too_large
}
