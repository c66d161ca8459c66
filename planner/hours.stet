// Rewrites a problem's opening hours to suit the planner.

part proofs/hours

import ./problem { Problem, Stop, Window }
import ./rules

// Keeps just the windows in which a visit could be made between the departure and the deadline.
pub fn during_round(problem: Problem) -> Problem {
  proved require rules.is_valid(problem)
  claim rules.is_valid(result) and is_narrowed(problem, result)
  claim never panics

  stops = problem.stops.map(stop => Stop {
    ..stop,
    hours: stop.hours.filter(window => is_during_round(problem, stop, window)),
  })

  Problem { ..problem, stops }
}

fn is_during_round(problem: Problem, stop: Stop, window: Window) -> Bool {
  max(window.opens, problem.departure) + stop.visit_length <= min(window.closes, problem.deadline())
}
