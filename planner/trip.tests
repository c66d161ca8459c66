import ./samples { day_at, open_between, shop, street_trip }
import ./trip_model

test "a proposal is topped up with the rewarding stops that fit on any day" {
  stops = [shop(1, 3), shop(2, 4), shop(1, 0), shop(6, 50)]
  trip = complete(street_trip(stops, [day_at(0, 25), day_at(1000, 45)]), [[0], []], false)
  expect trip_model.orders_of(trip) == [[0], [1]]
  expect trip.days.map(day => (day.finishes, day.reward)) == [(25, 3), (1045, 4)]
  expect trip.reward == 7 and trip.omitted.map(omission => omission.stop) == [2, 3]
}

test "an insertion may end its day as the next one departs, and no later" {
  next_departure = each(64, 65)
  problem = street_trip([open_between(shop(3), 0, 50)], [day_at(0, 60), day_at(next_departure, 60)])
  expect complete(problem, [[], []], false).omitted[0].insertion?.overrun
    == if next_departure == 65 { 5 } else { none }
}

test "the last day has no next departure to keep" {
  problem = street_trip([shop(6)], [day_at(0, 10), day_at(10, 10)])
  expect complete(problem, [[], []], false).omitted[0].insertion
    == TripInsertion { day: 1, position: 0, extra_time: 125, overrun: 115 }
}

test "odd trips are timed and explained as the model says" {
  var tried = 0
  for seed in 0..600 {
    var problem = trip_model.odd_problem(seed, seed % 11, 1 + seed % 4)
    for edit stop in problem.stops { stop.is_required = false }
    empty = List.filled(problem.days.size, List<Size>())
    if trip_model.outcome(problem, empty) is none { continue }
    trip_model.check(problem, complete(trip_problem.tidied(problem), empty, false))
    tried += 1
  }

  expect tried >= 400
}
