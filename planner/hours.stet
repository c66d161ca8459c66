// Rewrites a problem's opening hours to suit the planner.

part proofs/hours

import ./problem { Problem, Stop, Time, Window }
import ./round { Round }
import ./rules

// Puts each stop's windows in order, so that they can be searched by halving.
pub fn tidied(problem: Problem) -> Problem {
  proved require rules.is_valid(problem)
  claim rules.is_ready(result) and is_equivalent(problem, result)
  claim never panics

  Problem { ..problem, stops: problem.stops.map(with_tidy_hours) }
}

// Drops any window that's too short for a visit, or lies within an earlier one.
fn with_tidy_hours(stop: Stop) -> Stop {
  claim rules.has_tidy_hours(result)
  claim is_stop_narrowed(stop, result) and loses_no_visit(stop, result)
  claim never panics

  roomy = stop.hours
    .filter(window => window.opens + stop.visit_length <= window.closes)
    .sorted_by(window => window.opens)

  var hours = List<Window>()
  for done, window in roomy {
    invariant every kept in hours { roomy[..done].has(kept) }
    invariant every seen in roomy[..done] { is_covered(seen, hours) }

    if hours.last() is some(last) and window.closes <= last.closes { continue }
    hours.push(window)
  }

  Stop { ..stop, hours }
}

// Keeps just the windows in which a visit could be made between the departure and the deadline.
pub fn during_round(problem: Problem) -> Problem {
  proved require rules.is_ready(problem)
  claim rules.is_ready(result) and is_narrowed(problem, result)
  claim keeps_usable_windows(problem, result)
  claim never panics

  stops = problem.stops.map(stop => Stop {
    ..stop,
    hours: stop.hours.filter(window => is_during_round(problem, stop, window)),
  })

  Problem { ..problem, stops }
}

fn is_during_round(problem: Problem, stop: Stop, window: Window) -> Bool {
  max(window.opens, problem.departure) + stop.visit_length <= min(window.closes, problem.deadline())
}
