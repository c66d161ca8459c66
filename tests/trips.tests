// Compares `plan_trip` with the slow model, and with `plan`.

import random
import rounds { Day, NoRound, NoTrip, Options, Stop, Time, Travel, TripProblem }
import rounds { Problem, max_time, plan, plan_trip }
import ../planner/model
import ../planner/samples { day_at, shop, street_trip, town_trip }
import ../planner/trip_model { check, odd_problem, orders_of }
import ./planning { by_search, by_short_search, checked_trip, exactly }

test "a small problem gets the best trip there is" (seed: Int) {
  problem = odd_problem(seed, each(0..=4), each(1..=3))
  best = trip_model.best_outcome(problem) else {
    expect plan_trip(problem) fails NoTrip.impossible
    if not problem.stops.is_empty() { expect plan_trip(problem, by_search) fails NoTrip.not_found }
    return
  }

  trip = plan_trip(problem)
  check(problem, trip)
  expect trip.is_exact and trip_model.outcome(problem, orders_of(trip)) == best
}

test "the search finds a trip in odd problems that have one, and nearly always the best" {
  var possible = 0, matched = 0
  for seed in 0..400 {
    problem = odd_problem(seed, seed % 11, 2 + seed % 3)
    best = checked_trip(problem, exactly) else continue
    trip = plan_trip(problem, by_search)
    check(problem, trip)
    possible += 1
    matched += Int(trip.reward == best.reward)
  }

  expect possible >= 200 and matched * 100 >= possible * 97
}

test "by default, 16 stops over a week are solved exactly and 17 by search" {
  stop_count = each(16, 17)
  stops = List.filled_by(stop_count, index => shop(1, index + 1))
  problem = street_trip(stops, List.filled_by(7, day => day_at(100 * day, 30)))
  trip = plan_trip(problem)
  check(problem, trip)
  expect trip.is_exact == (stop_count == 16)
  expect trip.omitted.map(left => left.stop) == List.filled_by(stop_count - 14, stop => Size(stop))
}

test "a large trip keeps the rules, however few the attempts, and is the same each time" {
  var problem = town_trip(7, 120, 5, 2200, each(false, true))
  for index in [3, 40, 77] { problem.stops[index].is_required = true }
  options = Options { attempts: each(0, 100) }
  trip = plan_trip(problem, options)
  check(problem, trip)
  expect not trip.is_exact and plan_trip(problem, options) == trip
}

test "a trip earns more than planning each day from what the last one left" {
  problem = town_trip(each(0..3), 100, 4, 2200, each(false, true))
  options = Options { attempts: 1000 }
  var left = copy problem, day_by_day = 0
  for day in 0..4 {
    round = plan(trip_model.day_alone(left, day), options)
    day_by_day += round.reward
    left.stops = round.omitted.map(omission => left.stops[omission.stop])
  }

  expect plan_trip(problem, options).reward > day_by_day
}

test "a trip of one day gives the same round as planning that day" (seed: Int) {
  problem = each(model.odd_problem(seed, 7), samples.town(seed, 9, 1500, true))
  options = each(exactly, Options { ..by_short_search, seed })
  Problem { stops, travel, allowance, departure, start, finish } = problem
  one_day = TripProblem { stops, travel, days: [Day { allowance, departure, start, finish }] }
  round = plan(problem, options) catch NoRound(failure) {
    match failure {
      :impossible => expect plan_trip(one_day, options) fails NoTrip.impossible
      :not_found => expect plan_trip(one_day, options) fails NoTrip.not_found
    }

    return
  }

  trip = plan_trip(one_day, options)
  expect trip.days.map(day => (day.visits, day.finishes, day.reward))
    == [(round.visits, round.finishes, round.reward)]
  expect trip.reward == round.reward and trip.is_exact == round.is_exact
  expect trip.omitted.map(left => {
    (left.stop, left.detour, left.insertion.map(at => (at.position, at.extra_time, at.overrun)))
  })
    == round.omitted.map(left => {
      (left.stop, left.detour, left.insertion.map(at => (at.position, at.extra_time, at.overrun)))
    })
}

test "the largest times and rewards don't overflow" {
  times: List<Time> = [0, 0, 1, max_time / 2, max_time - 1, max_time]
  rewards = [0, 1, Int.max_value() / 4, -(Int.max_value() / 4)]
  var rng = random.new(0)
  for _ in 0..300 {
    split = times[rng.below(6)]
    problem = TripProblem {
      stops: List.filled_by(4, place => Stop {
        place,
        reward: rewards[rng.below(4)],
        visit_length: times[rng.below(6)],
        is_required: rng.chance(0.1),
      }),
      travel: Travel.of(List.filled_by(4, _ => List.filled_by(4, _ => Int(times[rng.below(6)])))),
      days: [day_at(0, split), day_at(split, times[rng.below(6)])],
    }

    best = trip_model.best_outcome(problem)
    for options in [exactly, Options { ..by_search, attempts: 30 }] {
      trip = plan_trip(problem, options) catch NoTrip(failure) {
        expect best is none or failure is :not_found
        continue
      }

      found = trip_model.outcome(problem, orders_of(trip))
      expect found?.reward == trip.reward and (found == best or not trip.is_exact)
    }
  }
}

// This relies on a test's own limit on its work, so it mustn't call `set_time_limit`.
test "16 stops over seven days don't take long, even if any of them fit into one day" {
  trip = plan_trip(town_trip(0, 16, 7, 9000, false))
  expect trip.is_exact and trip.omitted.is_empty()
}

test "200 stops over five days don't take long" {
  set_time_limit(60s)  // A run takes about 10 s, and this limit is what tests its speed.
  problem = town_trip(0, 200, 5, 2500, each(false, true))
  check(problem, plan_trip(problem))
}
