// Solves a large trip in the same two stages as large.stet does a round: it fits in the required
// stops, and then seeks rewards.

import ./hours
import ./itinerary { Itinerary, SearchDay }
import ./large { items_at }
import ./subset { StopCount }
import ./trip_exact
import ./trip_problem { TripProblem }
import ./trip_search

// Returns none if it finds no trip, which doesn't show that there isn't one.
pub fn good_orders(
  problem: TripProblem,
  exact_up_to: StopCount,
  attempts: Size,
  seed: Int,
) -> List<List<Size>>? {
  // One day has to get the same round as from `plan`.
  if problem.days.size == 1 {
    return [try large.good_order(problem.on(0), exact_up_to, attempts, seed)]
  }

  orders = try first_orders(problem, exact_up_to, attempts, seed)
  days = List.filled_by(problem.days.size, day => SearchDay {
    problem: hours.during_round(problem.on(day)),
  })

  first = Itinerary.of(days, orders) else panic("the orders of the required stops didn't fit")
  trip_search.improve(days, first, attempts, seed, _ => false).orders()
}

// Any orders that fit, and have every required stop between them.
fn first_orders(
  problem: TripProblem,
  exact_up_to: StopCount,
  attempts: Size,
  seed: Int,
) -> List<List<Size>>? {
  required = problem.on(0).stops_where(stop => stop.is_required)
  alone = TripProblem { ..problem, stops: items_at(problem.stops, required) }
  found = if required.size <= exact_up_to {
    trip_exact.best_orders(alone)
  } else {
    gather(alone, attempts, seed)
  }

  match found {
    some(picks) => picks.map(order => items_at(required, order))
    none if required.size == problem.stops.size => none
    // The way through an optional stop may be quicker than the direct one.
    none => gather(with_short_legs(problem), attempts, seed)
  }
}

// Searches with a reward for just the required stops. The allowances are lifted, so that days which
// have them all but end late can be shortened bit by bit.
fn gather(problem: TripProblem, attempts: Size, seed: Int) -> List<List<Size>>? {
  days = List.filled_by(problem.days.size, day => {
    today = hours.during_round(problem.on(day))
    SearchDay { problem: large.relaxed_for_gathering(today), due: today.deadline() }
  })

  empty = Itinerary.of(days, List.filled(days.size, List<Size>()))
    else panic("one journey took more than max_time")

  best = trip_search.improve(days, empty, attempts, seed, found => is_gathered(problem, found))
  if is_gathered(problem, best) { best.orders() } else { none }
}

fn is_gathered(problem: TripProblem, itinerary: Itinerary) -> Bool {
  (every index, day in problem.days {
    itinerary.routes[index].finishes <= day.departure + day.allowance
  }) and every index, stop in problem.stops { not stop.is_required or itinerary.has(index) }
}

// The days share one table, so its legs are cut to suit the longest of them.
fn with_short_legs(problem: TripProblem) -> TripProblem {
  longest = problem.days.find_max_by(day => day.allowance) else panic("a trip has a day")
  TripProblem { ..problem, travel: large.with_short_legs(problem.on(longest)).travel }
}
