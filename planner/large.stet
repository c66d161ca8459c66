// Solves a large problem in two stages: it fits in the required stops, and then seeks rewards.

part proofs/large

import ./closing
import ./exact
import ./hours
import ./indexes { items_at }
import ./problem { Problem, Stop, Travel, max_time }
import ./route { Route }
import ./rules
import ./search
import ./subset { StopCount }

// Returns none if it finds no round, which doesn't show that there isn't one.
pub fn good_order(
  problem: Problem,
  exact_up_to: StopCount,
  attempts: Size,
  seed: Int,
) -> List<Size>? {
  proved require rules.is_ready(problem)
  claim if result is some(order) { rules.is_feasible(problem, order) }
  claim every order: List<Size> {
    if rules.is_closing_order(problem, order) and rules.fits(problem, order) { result is not none }
  }

  claim never panics

  // Rule 10 rests on this: the search never sees a window that can't be used, so none can sway it.
  // `gather` needs it too. That lifts the allowance, so with later windows it would put awkward
  // stops off until it's too late.
  narrowed = hours.during_round(problem)
  proof hours.closing_order_stays(problem, narrowed)
  first = try first_route(narrowed, exact_up_to, attempts, seed)
  search.improve(narrowed, first, attempts, seed, _ => false).order
}

// Any route that has every required stop. It comes from the first of three ways that works.
fn first_route(problem: Problem, exact_up_to: StopCount, attempts: Size, seed: Int) -> Route? {
  proved require rules.is_ready(problem)
  claim if result is some(route) { route.is_feasible(problem) }
  claim every order: List<Size> {
    if rules.is_closing_order(problem, order) and rules.fits(problem, order) { result is not none }
  }

  claim never panics

  // This usually gives the quickest route, and so the best start. Its search can miss, though.
  if required_alone(problem, exact_up_to, attempts, seed) is some(order) {
    return route_of(problem, order)
  }

  // Rule 11 rests on this, which needs no search.
  if closing.route(problem) is some(route) { return route }

  // This searches all of the stops, so it's the slowest. No rule rests on it.
  order = try through_shortcuts(problem, attempts, seed)
  route_of(problem, order)
}

fn route_of(problem: Problem, take order: List<Size>) -> Route {
  proved require rules.is_ready(problem), rules.is_feasible(problem, order)
  claim result.is_feasible(problem)
  claim never panics

  Route.of(problem, order) else panic("an order of the required stops didn't fit")
}

// Orders the required stops as if there were no others: exactly if they're few, or else by search.
fn required_alone(
  problem: Problem,
  exact_up_to: StopCount,
  attempts: Size,
  seed: Int,
) -> List<Size>? {
  proved require rules.is_ready(problem)
  claim if result is some(order) { rules.is_feasible(problem, order) }
  claim never panics

  required = problem.stops_where(stop => stop.is_required)
  alone = Problem { ..problem, stops: items_at(problem.stops, required) }
  proof fewer_stops_are_valid(problem, alone, required)
  picks = try if required.size <= exact_up_to {
    exact.best_order(alone)
  } else {
    gather(alone, attempts, seed)
  }

  order = items_at(required, picks)
  proof picked_stops_are_feasible(problem, alone, required, picks, order)
  order
}

// Searches with the optional stops too, since the way through one may be quicker than the direct
// one.
fn through_shortcuts(problem: Problem, attempts: Size, seed: Int) -> List<Size>? {
  proved require rules.is_ready(problem)
  claim if result is some(order) { rules.is_feasible(problem, order) }
  claim never panics

  if problem.stops.all(stop => stop.is_required) { return none }
  shortened = with_short_legs(problem)
  order = try gather(shortened, attempts, seed)
  proof no_shortened_leg_is_taken(problem, shortened, order)
  order
}

// Searches with a reward for just the required stops. The allowance is lifted, so that a route
// which has them all but takes too long can be shortened bit by bit.
fn gather(problem: Problem, attempts: Size, seed: Int) -> List<Size>? {
  proved require rules.is_ready(problem)
  claim if result is some(order) { rules.is_feasible(problem, order) }
  claim never panics

  relaxed = relaxed_for_gathering(problem)
  empty = Route.of(relaxed, []) else panic("one journey took more than max_time")
  best = search.improve(relaxed, empty, attempts, seed, route => is_gathered(problem, route))
  if is_gathered(problem, best) { best.order } else { none }
}

internal fn relaxed_for_gathering(problem: Problem) -> Problem {
  proved require rules.is_ready(problem)
  claim rules.is_ready(result) and result.allowance == max_time and rules.fits(result, [])
  claim result.stops.size == problem.stops.size
    and every stop in result.stops { not stop.is_required }
  claim every order: List<Size> {
    rules.finish_time(result, order) == rules.finish_time(problem, order)
  }

  claim never panics

  stops =
    problem.stops.map(stop => Stop { ..stop, reward: Int(stop.is_required), is_required: false })
  Problem { ..problem, stops, allowance: max_time }
}

fn is_gathered(problem: Problem, route: Route) -> Bool {
  route.finishes <= problem.deadline()
    and every index, stop in problem.stops { not stop.is_required or route.has(index) }
}

// A leg that's longer than the allowance is no use, however long it is. Cutting it to just over
// that lets `gather` hold a route with such legs while it looks for ways around them.
internal fn with_short_legs(problem: Problem) -> Problem {
  proved require rules.is_ready(problem)
  claim rules.is_ready(result) and is_shortened(problem, result)
  claim result.travel.rows.size == problem.travel.rows.size
  claim never panics

  travel = Travel.measured(problem.travel.rows.size, (from, to) => {
    min(problem.travel.time(from, to), problem.allowance + 1)
  }) catch _ {
    panic("a shorter time is still in range")
  }

  Problem { ..problem, travel }
}
