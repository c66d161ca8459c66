// Rules 1 to 6 together, on large and extreme problems. The models' `check` tries those rules, and
// most of the other files call it too.

import random
import rounds { NoRound, NoTrip, Options, Problem, Stop, Time, Travel, TripProblem }
import rounds { max_time, plan, plan_trip }
import ../planner/model { order_of }
import ../planner/samples { day_at, town, town_trip }
import ../planner/trip_model { orders_of }
import ./planning { by_search, exactly }

test "a large problem keeps the rules, however few the attempts" {
  var problem = town(7, 120, 5000, each(false, true))
  for index in [3, 40, 77] { problem.stops[index].is_required = true }
  planned = plan(problem, Options { attempts: each(0, 200) })
  expect not planned.is_exact
  model.check(problem, planned)
}

test "a large trip keeps the rules, however few the attempts, and is the same each time" {
  var problem = town_trip(7, 120, 5, 2200, each(false, true))
  for index in [3, 40, 77] { problem.stops[index].is_required = true }
  options = Options { attempts: each(0, 100) }
  trip = plan_trip(problem, options)
  trip_model.check(problem, trip)
  expect not trip.is_exact and plan_trip(problem, options) == trip
}

test "the largest times and rewards don't overflow in a round" {
  times: List<Time> = [0, 0, 1, max_time / 2, max_time - 1, max_time]
  rewards = [0, 1, Int.max_value() / 4, -(Int.max_value() / 4)]
  var rng = random.new(0)
  for _ in 0..300 {
    problem = Problem {
      stops: List.filled_by(4, place => Stop {
        place,
        reward: rewards[rng.below(4)],
        visit_length: times[rng.below(6)],
      }),
      travel: Travel.of(List.filled_by(4, _ => List.filled_by(4, _ => Int(times[rng.below(6)])))),
      allowance: times[rng.below(6)],
      departure: times[rng.below(6)],
    }

    for options in [exactly, Options { ..by_search, attempts: 30 }] {
      planned = plan(problem, options) catch NoRound(_) {
        expect model.outcome(problem, []) is none
        continue
      }

      expect model.outcome(problem, order_of(planned))?.reward == planned.reward
    }
  }
}

test "the largest times and rewards don't overflow in a trip" {
  times: List<Time> = [0, 0, 1, max_time / 2, max_time - 1, max_time]
  rewards = [0, 1, Int.max_value() / 4, -(Int.max_value() / 4)]
  var rng = random.new(0)
  for _ in 0..300 {
    split = times[rng.below(6)]
    problem = TripProblem {
      stops: List.filled_by(4, place => Stop {
        place,
        reward: rewards[rng.below(4)],
        visit_length: times[rng.below(6)],
        is_required: rng.chance(0.1),
      }),
      travel: Travel.of(List.filled_by(4, _ => List.filled_by(4, _ => Int(times[rng.below(6)])))),
      days: [day_at(0, split), day_at(split, times[rng.below(6)])],
    }

    best = trip_model.best_outcome(problem)
    for options in [exactly, Options { ..by_search, attempts: 30 }] {
      trip = plan_trip(problem, options) catch NoTrip(failure) {
        expect best is none or failure is :not_found
        continue
      }

      found = trip_model.outcome(problem, orders_of(trip))
      expect found?.reward == trip.reward and (found == best or not trip.is_exact)
    }
  }
}
