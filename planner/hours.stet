// Rewrites a problem's opening hours to suit the planner.

part proofs/hours

import ./problem { Problem, Stop, Time, Window }
import ./reach { Reach }
import ./round { Round }
import ./rules

// Puts each stop's windows in order, so that they can be searched by halving.
pub fn tidied(problem: Problem) -> Problem {
  proved require rules.is_valid(problem)
  claim rules.is_ready(result) and is_equivalent(problem, result)
  claim never panics

  Problem { ..problem, stops: problem.stops.map(with_tidy_hours) }
}

// Drops any window that's too short for a visit, or lies within another.
fn with_tidy_hours(stop: Stop) -> Stop {
  claim rules.has_tidy_hours(result)
  claim is_stop_narrowed(stop, result) and loses_no_visit(stop, result)
  claim never panics

  roomy = stop.hours
    .filter(window => window.opens + stop.visit_length <= window.closes)
    .sorted_by(window => (window.opens, -window.closes))

  var hours = List<Window>()
  for done, window in roomy {
    invariant every kept in hours { roomy[..done].has(kept) }
    invariant every seen in roomy[..done] { is_covered(seen, hours) }

    if hours.last() is some(last) and window.closes <= last.closes { continue }
    hours.push(window)
  }

  Stop { ..stop, hours }
}

// Drops the windows in which no visit could be made, given the way there and on to the finish.
pub fn during_round(problem: Problem) -> Problem {
  proved require rules.is_ready(problem)
  claim rules.is_ready(result) and is_narrowed(problem, result)
  claim every order: List<Size> { rules.fits(result, order) == rules.fits(problem, order) }
  claim never panics

  least = Reach.of(problem)
  stops = List.filled_by(problem.stops.size, index => {
    stop = problem.stops[index]
    hours = stop.hours.filter(window => {
      reach.is_usable(problem, stop, window, least.there[index], least.onward[index])
    })

    Stop { ..stop, hours }
  })

  narrowed = Problem { ..problem, stops }
  proof same_orders_fit(problem, narrowed, least)
  narrowed
}
