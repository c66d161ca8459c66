// Takes the required stops in order of closing, as someone planning by hand would. The search can
// miss that order, since it inserts each stop where it causes the least delay.

import ./itinerary { Itinerary, SearchDay, are_one_trip }
import ./problem { Problem, Time }
import ./route { Route }
import ./rules

// Returns none if the stops don't fit in that order.
internal fn route(problem: Problem) -> Route? {
  proved require rules.is_ready(problem)
  claim if result is some(found) { found.is_feasible(problem) }
  claim every order: List<Size> {
    if rules.is_closing_order(problem, order) and rules.fits(problem, order) { result is not none }
  }

  claim never panics

  Route.of(problem, required_in_order(problem))
}

// Each day in turn goes through the stops that are left, and takes each one that fits next. Returns
// none if any is left over.
internal fn itinerary(days: [SearchDay]) -> Itinerary? {
  proved require are_one_trip(days)
  claim if result is some(found) { found.is_feasible(days) }
  claim never panics

  var planned = try Itinerary.of(days, List.filled(days.size, List<Size>()))
  for day, today in days {
    for stop in required_in_order(today.problem) {
      if planned.has(stop) { continue }
      so_far = planned.routes[day]
      slot = so_far.slot_at(today.problem, stop, so_far.order.size) else continue
      planned.insert(days, stop, day, slot)
    }
  }

  required = days[0].problem.stops_where(stop => stop.is_required)
  if required.all(stop => planned.has(stop)) { planned } else { none }
}

// A stop with several windows goes by the first, and stops that tie keep the list's order.
fn required_in_order(problem: Problem) -> List<Size> {
  claim rules.are_stops(problem, result) and rules.has_no_repeats(result)
  claim rules.has_required_stops(problem, result)
  claim every order: List<Size> {
    if rules.is_closing_order(problem, order) { result == order }
  }

  claim never panics

  var sorted = problem.stops_where(stop => stop.is_required)
  prove sorted.all_distinct(stop => stop)
  spec listed = sorted
  sorted.sort_by(stop => (first_closing(problem, stop), stop))
  proof permutation_distinct(sorted, listed, stop => stop)
  prove every order: List<Size> {
    if rules.is_closing_order(problem, order) { sorted == order }
  } by {
    same_members_sorted(
      sorted,
      order,
      (a, b) => (rules.closing(problem, a), a) < (rules.closing(problem, b), b),
    )
  }

  sorted
}

// A stop that never opens fits in no order, so any time will do for it.
fn first_closing(problem: Problem, stop: Size) -> Time {
  proved require stop < problem.stops.size
  claim result == rules.closing(problem, stop)

  problem.stops[stop].hours.first()?.closes else 0
}
