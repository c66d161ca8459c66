// Rule 9: leaving late changes only the times. These tests compare it with the same plan without
// it, and with the slow model.

import rounds { NoRound, NoTrip, Options, Problem, Round, Trip, TripProblem, plan, plan_trip }
import ../planner/model
import ../planner/samples { town, town_trip }
import ../planner/trip_model
import ./planning { by_short_search, exactly }

// Only the time of setting out and the visits' times may differ, and the model says how.
fn round_leaving_late(problem: Problem, options: Options) -> Round? {
  late = Options { ..options, leave_late: true }
  usual = plan(problem, options) catch NoRound(failure) {
    match failure {
      :impossible => expect plan(problem, late) fails NoRound.impossible
      :not_found => expect plan(problem, late) fails NoRound.not_found
    }

    return none
  }

  round = plan(problem, late)
  (sets_out, visits) = model.leaving_late(problem, model.order_of(usual))
  expect round == Round { ..usual, sets_out, visits }
  round
}

test "odd rounds leave late as the model says, whether or not that saves all their waiting" {
  options = each(exactly, by_short_search)
  var saved_all = 0, saved_some = 0
  for seed in 0..2000 {
    problem = model.odd_problem(seed, seed % 9)
    round = round_leaving_late(problem, options) else continue
    if round.sets_out == problem.departure { continue }
    if round.visits.all(visit => visit.arrives == visit.begins) {
      saved_all += 1
    } else {
      saved_some += 1
    }
  }

  expect saved_all >= 200 and saved_some >= 20
}

test "a large round leaves late as the model says" (seed: Int) {
  expect round_leaving_late(town(seed, 30, 6000, true), by_short_search) is not none
}

fn trip_leaving_late(problem: TripProblem, options: Options) -> Trip? {
  late = Options { ..options, leave_late: true }
  var expected = plan_trip(problem, options) catch NoTrip(failure) {
    match failure {
      :impossible => expect plan_trip(problem, late) fails NoTrip.impossible
      :not_found => expect plan_trip(problem, late) fails NoTrip.not_found
    }

    return none
  }

  for day, order in trip_model.orders_of(expected) {
    (sets_out, visits) = model.leaving_late(trip_model.day_alone(problem, day), order)
    expected.days[day].sets_out = sets_out
    expected.days[day].visits = visits
  }

  expect plan_trip(problem, late) == expected
  expected
}

test "the days of odd trips leave late as the model says" {
  options = each(exactly, by_short_search)
  var late_days = 0
  for seed in 0..1000 {
    problem = trip_model.odd_problem(seed, seed % 9, 1 + seed % 4)
    trip = trip_leaving_late(problem, options) else continue
    for day, round in trip.days {
      late_days += Int(round.sets_out > problem.days[day].departure)
    }
  }

  expect late_days >= 100
}

test "a large trip leaves late as the model says" (seed: Int) {
  expect trip_leaving_late(town_trip(seed, 30, 3, 4000, true), by_short_search) is not none
}
