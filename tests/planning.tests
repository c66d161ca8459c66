// The options that the tests plan with, and calls that compare their answers with the slow models.

import rounds { NoRound, NoTrip, Options, Problem, Round, Trip, TripProblem, plan, plan_trip }
import ../planner/model
import ../planner/trip_model

pub const exactly = Options {}
pub const by_search = Options { exact_up_to: 0, attempts: 300 }
pub const by_short_search = Options { exact_up_to: 0, attempts: 20 }

pub fn few_attempts(seed: Int) -> Options { Options { attempts: each(0, 30), seed } }

// Returns none if there's no round.
pub fn checked_round(problem: Problem, options: Options) -> Round? {
  round = plan(problem, options) catch NoRound(_) { return none }
  model.check(problem, round)
  round
}

// Returns none if there's no trip.
pub fn checked_trip(problem: TripProblem, options: Options) -> Trip? {
  trip = plan_trip(problem, options) catch NoTrip(_) { return none }
  trip_model.check(problem, trip)
  trip
}
