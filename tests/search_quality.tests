// The search needn't find the best answer, but it should usually find a good one.

import rounds { NoRound, Options, Problem, Stop, Travel, TripProblem, plan, plan_trip }
import ../planner/model
import ../planner/samples { day_at, days_of, town_trip, until }
import ../planner/trip_model { time_out }
import ./planning { by_search, checked_trip, exactly, stops_on, street_plan }

test "the search finds a round in odd problems that have one, and nearly always the best" {
  var possible = 0, matched = 0
  for seed in 0..300 {
    problem = model.odd_problem(seed, seed % 10)
    best = plan(problem) catch NoRound(_) { continue }
    planned = plan(problem, by_search)
    model.check(problem, planned)
    possible += 1
    matched += Int(planned.reward == best.reward)
  }

  expect possible >= 150 and matched * 100 >= possible * 97
}

test "the search finds a trip in odd problems that have one, and nearly always the best" {
  var possible = 0, matched = 0
  for seed in 0..400 {
    problem = trip_model.odd_problem(seed, seed % 11, 2 + seed % 3)
    best = checked_trip(problem, exactly) else continue
    trip = plan_trip(problem, by_search)
    trip_model.check(problem, trip)
    possible += 1
    matched += Int(trip.reward == best.reward)
  }

  expect possible >= 200 and matched * 100 >= possible * 97
}

test "a trip earns more than planning each day from what the last one left" {
  problem = town_trip(each(0..3), 100, 4, 2200, each(false, true))
  options = Options { attempts: 1000 }
  var left = copy problem, day_by_day = 0
  for day in 0..4 {
    round = plan(trip_model.day_alone(left, day), options)
    day_by_day += round.reward
    left.stops = round.omitted.map(omission => left.stops[omission.stop])
  }

  expect plan_trip(problem, options).reward > day_by_day
}

test "the search keeps the first day for the stops that are only open then" {
  stops = List.filled_by(20, index => {
    stop = Stop { place: 1, reward: index + 1, visit_length: 20, is_required: index == 0 }
    if 10 <= stop.reward <= 13 { Stop { ..stop, hours: until(100) } } else { stop }
  })

  trip = street_plan(stops, [day_at(0, 100), day_at(1000, 100), day_at(2000, 100)])
  expect stops_on(trip.days[0]).map(index => stops[index].reward) == [10, 11, 12, 13]
  expect trip.days.map(round => round.visits.size) == [4, 4, 4]
  expect trip.reward == 166 and not trip.is_exact
  expect trip.omitted.map(omission => stops[omission.stop].reward) == [2, 3, 4, 5, 6, 7, 8, 9]
}

// These aren't the best answers. They show when a change alters what the search finds.
test "each seed finds the same round and trip as before" {
  seed = each(0..3)
  options = Options { attempts: 100, seed }
  travel = Travel.measured(61, (from, to) => {
    10 * ((from % 8 - to % 8).abs() + (from / 8 - to / 8).abs())
  })

  stops = List.filled_by(60, i => Stop {
    place: i + 1,
    reward: 1 + 7 * i % 23,
    visit_length: 10 + i % 11,
  })

  round = plan(Problem { stops, travel, allowance: 480 }, options)
  expect (round.reward, round.finishes) == [(270, 477), (286, 479), (282, 480)][seed]

  days = days_of(3, 480)
  trip = plan_trip(TripProblem { stops, travel, days }, options)
  expect (trip.reward, time_out(trip, days)) == [(675, 1430), (667, 1411), (679, 1402)][seed]
}
