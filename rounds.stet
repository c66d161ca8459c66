// Chooses which stops to visit, and in what order, when there is time for only some.
//
// Describe a `Problem`, and pass it to `plan`. The `Round` that comes back has a time for each
// visit, and the extra time that each omitted stop would need. For several days at once, describe a
// `TripProblem`, and pass it to `plan_trip`.

pub module

import ./planner/exact
import ./planner/hopeless
import ./planner/hours
import ./planner/large
import ./planner/late
import ./planner/omission
import ./planner/problem as problems
import ./planner/round
import ./planner/rules
import ./planner/subset
import ./planner/timetable
import ./planner/trip
import ./planner/trip_exact
import ./planner/trip_large
import ./planner/trip_omission
import ./planner/trip_problem
import ./planner/trip_rules

pub const max_time = problems.max_time

// What goes in.
pub type Problem = problems.Problem
pub type Stop = problems.Stop
pub type Window = problems.Window
pub type Travel = problems.Travel
pub type Finish = problems.Finish
pub type Time = problems.Time
pub type TripProblem = trip_problem.TripProblem
pub type Day = trip_problem.Day

// What comes out.
pub type Round = round.Round
pub type Visit = timetable.Visit
pub type Omission = omission.Omission
pub type Insertion = omission.Insertion
pub type Invalid = problems.Invalid
pub type Trip = trip.Trip
pub type DayRound = trip.DayRound
pub type TripOmission = trip_omission.TripOmission
pub type TripInsertion = trip_omission.TripInsertion
pub type InvalidDays = trip_problem.InvalidDays

pub type ExactLimit = Int where 0 <= it <= subset.max_stops

pub data Options {
  // A problem with at most this many stops is solved exactly. Each one more doubles the time and
  // memory, and can triple the time for a trip.
  exact_up_to: ExactLimit = 16,
  // How many changes the search tries on a larger problem. A trip gets this many for each day
  // that's in use.
  attempts: Size = 10_000,
  // The same problem and options always give the same round. Another seed may find a better one.
  seed: Int = 0,
  // Whether to set out after the departure instead of waiting at stops, as far as opening hours
  // allow. The stops, their order and the finishing time stay the same.
  leave_late: Bool = false,
}

// No round was found that visits the required stops and reaches the finish in time. A small
// problem's answer is `impossible`, as it's certain that there is none. A large one's is always
// `not_found`, whether the search gave up or a required stop was ruled out before any search. More
// attempts can only help in the first case.
pub type NoRound = impossible | not_found

pub NoRound is Shown {
  fn text(self) -> Text {
    match self {
      :impossible => "no round can visit the required stops and finish in time"
      :not_found => "the search found no round that visits the required stops and finishes in time"
    }
  }
}

// Finds the round that earns the most, or for a large problem the best that the search comes to.
pub fn plan(problem: Problem, options: Options = Options {}) -> Round fails Invalid | NoRound {
  spec is_small = problem.stops.size <= options.exact_up_to

  claim if succeeds { rules.all_hold(problem, result) }
  claim never panics
  claim terminates

  claim if succeeds and not options.leave_late { result.sets_out == problem.departure }
  claim if succeeds and options.leave_late { rules.sets_out_latest(problem, result) }

  // A problem is refused as invalid just when it is, and for a mistake that it really has.
  claim (fails Invalid) == not rules.is_valid(problem)
  claim if fails Invalid(mistake) { rules.has_mistake(problem, mistake) }

  // The answer is certain for a small problem, and never called so for a large one.
  claim if succeeds { result.is_exact == is_small }
  claim if fails NoRound.impossible { is_small }
  claim if fails NoRound.not_found { not is_small }

  // If any round can be made in a small problem, it gets one. No other earns more, and none that
  // earns as much ends sooner.
  claim every other: Round {
    if is_small and rules.is_valid(problem) and rules.keeps_limits(problem, other) {
      succeeds and rules.is_as_good(result.reward, result.finishes, other.reward, other.finishes)
    }
  }

  // A problem of any size gets a round if its required stops fit in order of closing.
  claim every order: List<Size> {
    if rules.is_valid(problem)
        and rules.is_closing_order(problem, order)
        and rules.fits(problem, order) {
      succeeds
    }
  }

  proof rules.every_round_has_a_feasible_order(problem)
  problems.validate(problem)
  prove rules.is_valid(problem)  // Everything below relies on this.
  tidy = hours.tidied(problem)
  proof hours.orders_fare_alike(problem, tidy)
  proof hours.closing_order_stays(problem, tidy)

  is_exact = problem.stops.size <= options.exact_up_to
  if hopeless.spoils_round(tidy) {
    fail if is_exact { NoRound.impossible } else { NoRound.not_found }
  }

  order = if is_exact {
    exact.best_order(tidy) else fail NoRound.impossible
  } else {
    large.good_order(tidy, options.exact_up_to, options.attempts, options.seed)
      else fail NoRound.not_found
  }

  var planned = round.complete(tidy, order, is_exact)
  if options.leave_late { planned = late.round(tidy, planned) }
  proof hours.rules_still_hold(problem, tidy, planned)
  planned
}

// No trip was found that visits the required stops and reaches each day's finish in time. The two
// cases mean what `NoRound`'s do.
pub type NoTrip = impossible | not_found

pub NoTrip is Shown {
  fn text(self) -> Text {
    match self {
      :impossible => "no trip can visit the required stops and finish each day in time"
      :not_found =>
        "the search found no trip that visits the required stops and finishes each day in time"
    }
  }
}

// Finds the trip that earns the most, and then has the least time out, or for a large problem the
// best that the search comes to.
pub fn plan_trip(problem: TripProblem, options: Options = Options {}) -> Trip
    fails Invalid | InvalidDays | NoTrip {
  spec is_small = problem.stops.size <= options.exact_up_to

  claim if succeeds { trip_rules.all_hold(problem, result) }
  claim never panics
  claim terminates

  claim if succeeds {
    every day, round in result.days {
      if options.leave_late {
        rules.sets_out_latest(trip_rules.on(problem, day), trip_rules.as_round(round))
      } else {
        round.sets_out == problem.days[day].departure
      }
    }
  }

  // Nobody is still out when the next day begins, and the days' rewards add up to the trip's.
  claim if succeeds {
    every day in 1..problem.days.size {
      result.days[day - 1].finishes <= problem.days[day].departure
    }
  }

  claim if succeeds { result.reward == result.days.sum(round => round.reward) }

  // A problem is refused as invalid just when it is, and for a mistake that it really has.
  claim (fails Invalid or fails InvalidDays) == not trip_rules.is_valid(problem)
  claim if fails Invalid(mistake) { trip_rules.has_mistake_in_stops(problem, mistake) }
  claim if fails InvalidDays(mistake) { trip_rules.has_mistake_in_days(problem, mistake) }

  // The answer is certain for a small problem, and never called so for a large one.
  claim if succeeds { result.is_exact == is_small }
  claim if fails NoTrip.impossible { is_small }
  claim if fails NoTrip.not_found { not is_small }

  // If any trip can be made in a small problem, it gets one. No other earns more, and none that
  // earns as much has less time out.
  claim every other: Trip {
    if is_small and trip_rules.is_valid(problem) and trip_rules.keeps_limits(problem, other) {
      succeeds
        and rules.is_as_good(
          result.reward,
          trip_rules.time_out(problem, result),
          other.reward,
          trip_rules.time_out(problem, other),
        )
    }
  }

  // A problem of any size gets a trip if each required stop can have a day to itself.
  claim every orders: List<List<Size>> {
    if trip_rules.is_valid(problem) and trip_rules.give_a_day_each(problem, orders) { succeeds }
  }

  proof trip_rules.every_trip_has_feasible_orders(problem)
  trip_problem.validate(problem)
  prove trip_rules.is_valid(problem)  // Everything below relies on this.
  tidy = trip_problem.tidied(problem)
  proof trip_problem.orders_fare_alike(problem, tidy)

  is_exact = problem.stops.size <= options.exact_up_to
  if hopeless.spoils_trip(tidy) {
    fail if is_exact { NoTrip.impossible } else { NoTrip.not_found }
  }

  orders = if is_exact {
    trip_exact.best_orders(tidy) else fail NoTrip.impossible
  } else {
    trip_large.good_orders(tidy, options.exact_up_to, options.attempts, options.seed)
      else fail NoTrip.not_found
  }

  var planned = trip.complete(tidy, orders, is_exact)
  if options.leave_late { planned = late.trip(tidy, planned) }
  proof trip_problem.rules_still_hold(problem, tidy, planned)
  proof trip_rules.days_follow_each_other(problem, planned)
  planned
}
