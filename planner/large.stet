// Solves a large problem in two stages: it fits in the required stops, and then seeks rewards.

part proofs/large

import ./closing
import ./exact
import ./hours
import ./problem { Problem, Stop, Travel, max_time }
import ./route { Route }
import ./rules
import ./search
import ./subset { StopCount }

// Returns none if it finds no round, which doesn't show that there isn't one.
pub fn good_order(
  problem: Problem,
  exact_up_to: StopCount,
  attempts: Size,
  seed: Int,
) -> List<Size>? {
  proved require rules.is_ready(problem)
  claim if result is some(order) { rules.is_feasible(problem, order) }
  claim every order: List<Size> {
    if rules.is_closing_order(problem, order) and rules.fits(problem, order) { result is not none }
  }

  claim never panics

  // `gather` lifts the allowance, so with later windows it would put awkward stops off until it's
  // too late.
  narrowed = hours.during_round(problem)
  proof hours.closing_order_stays(problem, narrowed)
  first = try first_route(narrowed, exact_up_to, attempts, seed)
  search.improve(narrowed, first, attempts, seed, _ => false).order
}

// Any route that has every required stop.
fn first_route(problem: Problem, exact_up_to: StopCount, attempts: Size, seed: Int) -> Route? {
  proved require rules.is_ready(problem)
  claim if result is some(route) { route.is_feasible(problem) }
  claim every order: List<Size> {
    if rules.is_closing_order(problem, order) and rules.fits(problem, order) { result is not none }
  }

  claim never panics

  required = problem.stops_where(stop => stop.is_required)
  alone = Problem { ..problem, stops: items_at(problem.stops, required) }
  proof fewer_stops_are_valid(problem, alone, required)
  found = if required.size <= exact_up_to {
    exact.best_order(alone)
  } else {
    gather(alone, attempts, seed)
  }

  order = match found {
    some(picks) => {
      picked = items_at(required, picks)
      proof picked_stops_are_feasible(problem, alone, required, picks, picked)
      picked
    }
    // This comes second, as what `gather` finds is usually quicker, and so a better start.
    none if closing.route(problem) is some(route) => return route
    none if required.size == problem.stops.size => return none
    // The way through an optional stop may be quicker than the direct one.
    none => {
      shortened = with_short_legs(problem)
      gathered = try gather(shortened, attempts, seed)
      proof no_shortened_leg_is_taken(problem, shortened, gathered)
      gathered
    }
  }

  Route.of(problem, order) else panic("an order of the required stops didn't fit")
}

internal fn items_at<T: Copy>(items: [T], indexes: [Size]) -> List<T> {
  proved require every index in indexes { index < items.size }
  claim never panics

  indexes.map(index => items[index])
}

// Searches with a reward for just the required stops. The allowance is lifted, so that a route
// which has them all but takes too long can be shortened bit by bit.
fn gather(problem: Problem, attempts: Size, seed: Int) -> List<Size>? {
  proved require rules.is_ready(problem)
  claim if result is some(order) { rules.is_feasible(problem, order) }
  claim never panics

  relaxed = relaxed_for_gathering(problem)
  empty = Route.of(relaxed, []) else panic("one journey took more than max_time")
  best = search.improve(relaxed, empty, attempts, seed, route => is_gathered(problem, route))
  if is_gathered(problem, best) { best.order } else { none }
}

internal fn relaxed_for_gathering(problem: Problem) -> Problem {
  proved require rules.is_ready(problem)
  claim rules.is_ready(result) and result.allowance == max_time and rules.fits(result, [])
  claim result.stops.size == problem.stops.size
    and every stop in result.stops { not stop.is_required }
  claim every order: List<Size> {
    rules.finish_time(result, order) == rules.finish_time(problem, order)
  }

  claim never panics

  stops =
    problem.stops.map(stop => Stop { ..stop, reward: Int(stop.is_required), is_required: false })
  Problem { ..problem, stops, allowance: max_time }
}

fn is_gathered(problem: Problem, route: Route) -> Bool {
  route.finishes <= problem.deadline()
    and every index, stop in problem.stops { not stop.is_required or route.has(index) }
}

// A leg that's longer than the allowance is no use, however long it is. Cutting it to just over
// that lets `gather` hold a route with such legs while it looks for ways around them.
internal fn with_short_legs(problem: Problem) -> Problem {
  proved require rules.is_ready(problem)
  claim rules.is_ready(result) and is_shortened(problem, result)
  claim result.travel.rows.size == problem.travel.rows.size
  claim never panics

  travel = Travel.measured(problem.travel.rows.size, (from, to) => {
    min(problem.travel.time(from, to), problem.allowance + 1)
  }) catch _ {
    panic("a shorter time is still in range")
  }

  Problem { ..problem, travel }
}
