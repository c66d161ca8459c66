// Looks for a required stop that fits on no day at all, even by itself or through shortcuts. The
// solvers would only give up on one after doing all their work.

import ./problem { Problem }
import ./reach { Reach, is_in_no_round }
import ./rules
import ./trip_problem { TripProblem }
import ./trip_rules { on }

pub fn spoils_round(problem: Problem) -> Bool {
  proved require rules.is_ready(problem)
  claim if result { rules.is_impossible(problem) }
  claim never panics

  required = problem.stops_where(stop => stop.is_required)
  not required.is_empty() and not out_of_reach(problem, required).is_empty()
}

pub fn spoils_trip(problem: TripProblem) -> Bool {
  proved require trip_rules.is_ready(problem)
  claim if result { trip_rules.is_impossible(problem) }
  claim never panics

  var unreached = problem.on(0).stops_where(stop => stop.is_required)

  // Looking for shortcuts on every day of a long trip would be slow. So a day is skipped if the
  // stops wouldn't fit even at best, which is the same while the start and finish are.
  var at_best: Reach? = none
  for day in 0..problem.days.size {
    invariant every stop in unreached {
      problem.stops.get(stop)?.is_required == true
        and every earlier in 0..day { is_in_no_round(on(problem, earlier), stop) }
    }

    invariant if at_best is some(known) {
      day > 0 and known.holds_at_any_time(on(problem, day - 1))
    }

    if unreached.is_empty() { return false }
    today = problem.on(day)
    if problem.days.get(day - 1) is some(previous)
        and (previous.start, previous.finish) != (today.start, today.finish) {
      at_best = none
    }

    least = (copy at_best) else Reach.instant(today)
    if not unreached.any(stop => least.has_usable_window(today, stop)) { continue }
    unreached = out_of_reach(today, unreached)
    if at_best is none and not unreached.is_empty() { at_best = Reach.at_any_time(today) }
  }

  not unreached.is_empty()
}

// Those of the stops that have no window which a round could use.
fn out_of_reach(problem: Problem, stops: [Size]) -> List<Size> {
  proved require rules.is_ready(problem), rules.are_stops(problem, stops)
  claim every stop in result { stops.has(stop) and is_in_no_round(problem, stop) }
  claim never panics

  least = Reach.of(problem)
  stops.filter(stop => not least.has_usable_window(problem, stop))
}
