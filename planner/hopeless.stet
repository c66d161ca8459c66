// Looks for a required stop that fits on no day at all, even by itself or through shortcuts. The
// solvers would only give up on one after doing all their work.

import ./day_screen { DayScreen }
import ./problem { Problem }
import ./reach { Reach, is_in_no_round }
import ./rules
import ./trip_problem { TripProblem }
import ./trip_rules { on }

pub fn spoils_round(problem: Problem) -> Bool {
  proved require rules.is_ready(problem)
  claim if result { rules.is_impossible(problem) }
  claim never panics

  required = problem.stops_where(stop => stop.is_required)
  not required.is_empty() and not out_of_reach(problem, required).is_empty()
}

// Each day in turn strikes off the required stops that it could reach.
pub fn spoils_trip(problem: TripProblem) -> Bool {
  proved require trip_rules.is_ready(problem)
  claim if result { trip_rules.is_impossible(problem) }
  claim never panics

  var unreached = problem.on(0).stops_where(stop => stop.is_required)
  if unreached.is_empty() { return false }

  var screen = DayScreen {}
  for day in 0..problem.days.size {
    invariant not unreached.is_empty() and every stop in unreached {
      problem.stops.get(stop)?.is_required == true
        and every earlier in 0..day { is_in_no_round(on(problem, earlier), stop) }
    }

    today = problem.on(day)
    if screen.rules_out(today, unreached) { continue }
    unreached = out_of_reach(today, unreached)
    if unreached.is_empty() { return false }
    screen.learn(today)
  }

  true
}

// Those of the stops that have no window which a round could use.
fn out_of_reach(problem: Problem, stops: [Size]) -> List<Size> {
  proved require rules.is_ready(problem), rules.are_stops(problem, stops)
  claim every stop in result { stops.has(stop) and is_in_no_round(problem, stop) }
  claim never panics

  least = Reach.of(problem)
  stops.filter(stop => not least.has_usable_window(problem, stop))
}
