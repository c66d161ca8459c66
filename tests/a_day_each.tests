// Rule 12: required stops that can have a day each get a trip, however few the attempts.

import random
import rounds { NoTrip, Options, Stop, Travel, TripProblem, plan_trip }
import ../planner/model
import ../planner/samples { days_of, open_call, two_places }
import ../planner/trip_model { day_alone, orders_of, time_out }

// Whether the required stops from this one on can each have one of the `free` days to itself, and
// leave only days that reach their finishes with no visits.
fn can_have_a_day_each(problem: TripProblem, stop: Size, free: [Size]) -> Bool {
  if stop == problem.stops.size {
    return free.all(day => model.outcome(day_alone(problem, day), []) is not none)
  }

  if not problem.stops[stop].is_required { return can_have_a_day_each(problem, stop + 1, free) }
  free.any(day => {
    model.outcome(day_alone(problem, day), [stop]) is not none
      and can_have_a_day_each(problem, stop + 1, free.filter(other => other != day))
  })
}

test "an odd trip is planned whenever each required stop can have a day to itself" {
  var possible = 0
  for seed in 0..3000 {
    day_count = 1 + seed % 7
    var problem = trip_model.odd_problem(seed, 6, day_count), rng = random.new(seed)
    for edit stop in problem.stops { stop.is_required = rng.chance(0.6) }
    for edit day in problem.days { day.allowance = rng.between(5, day.allowance) }
    if not can_have_a_day_each(problem, 0, List.filled_by(day_count, day => Size(day))) { continue }
    trip_model.check(problem, plan_trip(problem, Options { exact_up_to: 0, attempts: 0 }))
    possible += 1
  }

  expect possible >= 100
}

// One of these takes 445 of a day's 480, and two would take 490.
fn distant_calls(day_count: Size) -> TripProblem {
  stops = List.filled(17, Stop { ..open_call(), visit_length: 45 })
  TripProblem { stops, travel: two_places(200), days: days_of(day_count, 480) }
}

test "distant stops get a day each, though two would nearly fit in one" {
  set_time_limit(120s)
  problem = distant_calls(each(17, 30))
  trip = plan_trip(problem, Options { seed: each(0..8) })
  expect trip.days.all(day => day.visits.size <= 1)
  expect trip.reward == 85 and time_out(trip, problem.days) == 7565
}

test "the one long day is kept for the distant stop that needs it, with no attempts" {
  var problem = distant_calls(17)
  problem.stops[16].visit_length = 80
  for edit day in problem.days[1..] { day.allowance = 450 }
  trip = plan_trip(problem, Options { attempts: 0 })
  expect orders_of(trip)[0] == [16] and trip.reward == 85
}

test "distant stops get no trip with a day too few" {
  set_time_limit(120s)
  expect plan_trip(distant_calls(16), Options { seed: each(0..8) }) fails NoTrip.not_found
}

test "a day that can't go straight to its finish gets the stop on its way, with no attempts" {
  var problem = distant_calls(17)
  problem.travel = Travel.measured(4, (from, to) => match (from, to) {
    (0, 1 | 2) | (1 | 2, 0) | (2, 3) => 200
    else => if from == to { 0 } else { 999 }
  })

  problem.stops[0].place = 2
  problem.days[16].finish = :at_place(3)
  trip = plan_trip(problem, Options { attempts: 0 })
  expect trip.days.all(day => day.visits.size == 1) and orders_of(trip)[16] == [0]
  expect trip.reward == 85 and time_out(trip, problem.days) == 7565
}
