import random
import ./problem { Stop, Travel, max_time }
import ./samples { day_at, open_between, shop }
import ./trip_model { Outcome }
import ./trip_problem { Day }

fn searched(problem: TripProblem, exact_up_to: StopCount, attempts: Size) -> Outcome? {
  orders = try good_orders(trip_problem.tidied(problem), exact_up_to, attempts, 0)
  trip_model.outcome(problem, orders) else panic("the search keeps the limits")
}

test "a few required stops are fitted in with no attempts" {
  stops = [Stop { ..shop(3, -1), is_required: true }, Stop { ..shop(2, -1), is_required: true }]
  problem = samples.street_trip(stops + [shop(6)], [day_at(0, 65), day_at(100, 45)])
  expect searched(problem, 2, 0) == Outcome { reward: -2, time_out: 110 }
}

test "days that are full of required stops are found again" {
  problem = samples.town_trip(each(0..4), 80, 4, 2000, each(false, true))
  orders = good_orders(trip_problem.tidied(problem), 0, 100, 1) else panic("staying put fits")
  var stops = orders.flat_map(order => order.map(index => problem.stops[index]))
  for edit stop in stops { stop.is_required = true }
  var rng = random.new(0)
  rng.shuffle(edit stops)

  expect stops.size > 25
  full = TripProblem { ..problem, stops }
  tidy = trip_problem.tidied(full)
  found = first_itinerary(tidy, search_days(tidy), 16, 10_000, 0) else panic("none was found")
  expect trip_model.outcome(full, found.orders()) is not none
}

test "each day finds its own shortcut to its finish, among many stops that are no use" {
  // From place 0 to place 1 there's no road, except through place 2 or place 3.
  travel = Travel.measured(5, (from, to) => match (from, to) {
    (0, 2 | 3) | (2 | 3, 1) => 1
    else => max_time
  })

  stops = List.filled(30, shop(4)) + [shop(2, 0), open_between(shop(3, -1), 0, 50)]
  days = List.filled_by(2, day => Day { departure: 100 * day, allowance: 7, finish: :at_place(1) })
  expect searched(TripProblem { stops, travel, days }, 16, 1000)
    == Outcome { reward: -1, time_out: 14 }
}

test "a required stop is reached through a stop with a penalty, on the only day long enough" {
  travel = Travel.of([[0, 1, max_time], [max_time, 0, 1], [1, max_time, 0]])
  stops = [shop(1, -1), Stop { ..shop(2, 0), is_required: true }]
  days = [day_at(0, 12), day_at(100, 13), day_at(200, 0)]
  expect searched(TripProblem { stops, travel, days }, each(0, 1), 300)
    == Outcome { reward: -1, time_out: 13 }
}
