// The options that the tests plan with, and helpers that plan, check and read an answer.

import rounds { Day, DayRound, NoRound, NoTrip, Options, Problem, Round, Stop, Time, Trip }
import rounds { TripProblem, plan, plan_trip }
import ../planner/model
import ../planner/samples { street_trip }
import ../planner/trip_model

pub const exactly = Options {}
pub const by_search = Options { exact_up_to: 0, attempts: 300 }
pub const by_short_search = Options { exact_up_to: 0, attempts: 20 }

pub fn few_attempts(seed: Int) -> Options { Options { attempts: each(0, 30), seed } }

// Returns none if there's no round.
pub fn checked_round(problem: Problem, options: Options) -> Round? {
  round = plan(problem, options) catch NoRound(_) { return none }
  model.check(problem, round)
  round
}

// Returns none if there's no trip.
pub fn checked_trip(problem: TripProblem, options: Options) -> Trip? {
  trip = plan_trip(problem, options) catch NoTrip(_) { return none }
  trip_model.check(problem, trip)
  trip
}

pub fn street_plan(stops: [Stop], days: [Day]) -> Trip { plan_trip(street_trip(stops, days)) }

// Each visit's stop, and when it begins and ends.
pub fn times_on(round: DayRound) -> List<(Size, Time, Time)> {
  round.visits.map(visit => (visit.stop, visit.begins, visit.leaves))
}

pub fn stops_on(round: DayRound) -> List<Size> { round.visits.map(visit => visit.stop).sorted() }

pub fn finishes_of(trip: Trip) -> List<Int> { trip.days.map(round => round.finishes) }
