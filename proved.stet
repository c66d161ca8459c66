// Laws that compare a plan with and without `leave_late`, including rule 9 of NOTES.md. This file
// is only here for its proofs, and callers can't import it.

import ./planner/rules
import ./planner/trip_rules { as_round, on }
import ./rounds { Invalid, InvalidDays, NoRound, NoTrip, Options, Problem, TripProblem }
import ./rounds { plan, plan_trip }

pub proof fn leaving_late_only_saves_waiting(problem: Problem, usual: Options) {
  spec late = Options { ..usual, leave_late: true }

  require not usual.leave_late

  claim if plan(problem, usual) returns round {
    plan(problem, late) returns other
      and rules.is_same_plan(round, other)
      and rules.saves_waiting(problem, round, other)
  }

  claim if plan(problem, usual) fails Invalid(mistake) {
    plan(problem, late) fails Invalid(other) and other == mistake
  }

  claim if plan(problem, usual) fails NoRound(reason) {
    plan(problem, late) fails NoRound(other) and other == reason
  }

  if plan(problem, usual) returns round and plan(problem, late) returns other {
    rules.latest_round_saves_waiting(problem, round, other)
  }
}

pub proof fn leaving_late_only_saves_each_days_waiting(problem: TripProblem, usual: Options) {
  spec late = Options { ..usual, leave_late: true }

  require not usual.leave_late

  claim if plan_trip(problem, usual) returns trip {
    plan_trip(problem, late) returns other
      and trip_rules.is_same_plan(trip, other)
      and every day, round in trip.days {
        rules.saves_waiting(on(problem, day), as_round(round), as_round(other.days[day]))
      }
  }

  claim if plan_trip(problem, usual) fails Invalid(mistake) {
    plan_trip(problem, late) fails Invalid(other) and other == mistake
  }

  claim if plan_trip(problem, usual) fails InvalidDays(mistake) {
    plan_trip(problem, late) fails InvalidDays(other) and other == mistake
  }

  claim if plan_trip(problem, usual) fails NoTrip(reason) {
    plan_trip(problem, late) fails NoTrip(other) and other == reason
  }

  if plan_trip(problem, usual) returns trip and plan_trip(problem, late) returns other {
    prove trip_rules.is_same_plan(trip, other)
    prove every day, round in trip.days {
      rules.saves_waiting(on(problem, day), as_round(round), as_round(other.days[day]))
    } by {
      rules.latest_round_saves_waiting(on(problem, day), as_round(round), as_round(other.days[day]))
    }
  }
}
