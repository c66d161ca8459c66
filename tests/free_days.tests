// Days that can stay free don't weaken a trip's search.

import random
import rounds { Day, Options, Stop, TripProblem, plan_trip }
import ../planner/samples { call, days_of, open_between, street_trip, two_places }
import ../planner/trip_model { orders_of }

// Each stop has an hour's appointment on a day of its own. Every second one could take its
// neighbor's instead, which is earlier in the day and so takes less time out.
fn scattered_appointments(seed: Int, day_count: Size) -> TripProblem {
  var rng = random.new(seed), stops = List<Stop>()
  days = List.filled_by(day_count, day => Day { departure: 1440 * day, allowance: 600 })
  for index, day in rng.sample(days, 18) {
    opens = day.departure + rng.between(30, 90) + 400 * (index % 2)
    var stop = Stop { place: rng.between(1, 3), reward: rng.between(4, 6), visit_length: 60 }
    stop = open_between(stop, opens, opens + 60)
    if index % 2 == 1 { stop.hours.extend(stops[index - 1].hours) }
    stops.push(stop)
  }

  street_trip(stops, days)
}

test "every stop that has a day of its own is visited, however many days are free" {
  seed = each(0..5)
  problem = scattered_appointments(seed, each(18, 60, 365))
  trip = plan_trip(problem, Options { attempts: 300, seed })
  trip_model.check(problem, trip)
  expect trip.omitted.is_empty()
}

test "free days don't lose a trip, or any of its stops" {
  set_time_limit(120s)
  is_required = each(true, false)
  stops = List.filled_by(18, index => {
    t = 2880 * (index / 2)
    spells = [(t + 540, t + 600), (t + 2340, t + 2400)]
    Stop { ..call(spells[..2 - index % 2]), visit_length: 60, is_required }
  })

  problem = TripProblem { stops, travel: two_places(20), days: days_of(60, 540) }
  trip = plan_trip(problem, Options { seed: each(0..8) })
  expect trip.reward == 90
  for j in 0..9 {
    expect orders_of(trip)[2 * j..2 * j + 2] == [[2 * j + 1], [2 * j]]
  }
}
