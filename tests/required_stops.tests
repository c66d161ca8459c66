// Rule 3: every required stop is visited. Rules 11 and 12 don't cover these problems, so it's up to
// the search to fit them in.

import random
import rounds { Options, Stop, Travel, TripProblem, plan, plan_trip }
import ../planner/model
import ../planner/samples { days_of, with_appointments }
import ../planner/trip_model
import ./planning { few_attempts }

test "many appointments are all kept, when there's a way to keep them" {
  problem = with_appointments(each(0..3), 40, each(1, 300, 1500, 5000))
  model.check(problem, plan(problem, Options { attempts: 1000 }))
}

// Forty required stops within 190 of home, so a day has room for one to three of them.
fn distant_stops(seed: Int, day_count: Size) -> TripProblem {
  var rng = random.new(seed), points: List<(Int, Int)> = [(0, 0)]
  while points.size <= 40 {
    (x, y) = (rng.between(-190, 190), rng.between(-190, 190))
    if x * x + y * y <= 190 * 190 { points.push((x, y)) }
  }

  travel = Travel.measured(points.size, (from, to) => {
    ((points[from].0 - points[to].0).pow(2) + (points[from].1 - points[to].1).pow(2)).isqrt()
  })

  stops = List.filled_by(40, index => Stop {
    place: index + 1,
    reward: 5,
    visit_length: rng.between(30, 90),
    is_required: true,
  })

  days = days_of(day_count, 480)
  TripProblem { stops, travel, days }
}

test "distant stops are planned when there are days to spare, though too few for one each" (
  seed: Int,
) {
  problem = distant_stops(seed, 30)
  trip_model.check(problem, plan_trip(problem, few_attempts(seed)))
}

test "distant stops are planned with one day more than they take when they're optional" {
  seed = each(0..10)
  options = Options { attempts: 100, seed }
  var optional = distant_stops(seed, 40)
  for edit stop in optional.stops { stop.is_required = false }
  trip = plan_trip(optional, options)
  expect trip.omitted.is_empty()

  problem = distant_stops(seed, trip.days.count(day => not day.visits.is_empty()) + 1)
  trip_model.check(problem, plan_trip(problem, options))
}
