// Solves a large trip in the same two stages as large.stet does a round: it fits in the required
// stops, and then seeks rewards.

part proofs/trip_large

import ./closing
import ./day_each
import ./hours
import ./itinerary { Itinerary, SearchDay }
import ./large { items_at }
import ./problem { Problem }
import ./rules
import ./subset { StopCount }
import ./trip_exact
import ./trip_problem { TripProblem }
import ./trip_rules { on }
import ./trip_search

// Returns none if it finds no trip, which doesn't show that there isn't one.
pub fn good_orders(
  problem: TripProblem,
  exact_up_to: StopCount,
  attempts: Size,
  seed: Int,
) -> List<List<Size>>? {
  proved require trip_rules.is_ready(problem)
  claim if result is some(orders) { trip_rules.is_feasible(problem, orders) }
  claim every other: List<List<Size>> {
    if trip_rules.give_a_day_each(problem, other) { result is not none }
  }

  claim never panics

  // One day has to get the same round as from `plan`.
  if problem.days.size == 1 {
    order = try large.good_order(problem.on(0), exact_up_to, attempts, seed)
    return [order]
  }

  orders = try first_orders(problem, exact_up_to, attempts, seed)
  days = search_days(problem)
  first = Itinerary.of(days, orders) else panic("the orders of the required stops didn't fit")
  trip_search.improve(days, first, attempts, seed, _ => false).orders()
}

fn search_days(problem: TripProblem) -> List<SearchDay> {
  proved require trip_rules.is_ready(problem)
  claim never panics

  List.filled_by(problem.days.size, day => search_day(problem.on(day)))
}

// The search only sees the windows that a day could use, so no other can change what it finds.
fn search_day(today: Problem) -> SearchDay {
  proved require rules.is_ready(today)
  claim rules.is_ready(result.problem) and hours.is_narrowed(today, result.problem)
  claim every order: List<Size> {
    rules.fits(result.problem, order) == rules.fits(today, order)
  }

  claim never panics

  SearchDay { problem: hours.during_round(today) }
}

// Any orders that fit, and have every required stop between them.
fn first_orders(
  problem: TripProblem,
  exact_up_to: StopCount,
  attempts: Size,
  seed: Int,
) -> List<List<Size>>? {
  proved require trip_rules.is_ready(problem)
  claim if result is some(orders) { trip_rules.is_feasible(problem, orders) }
  claim every other: List<List<Size>> {
    if trip_rules.give_a_day_each(problem, other) { result is not none }
  }

  claim never panics

  required = problem.on(0).stops_where(stop => stop.is_required)
  alone = TripProblem { ..problem, stops: items_at(problem.stops, required) }
  proof fewer_stops_are_ready(problem, alone, required)
  found = if required.size <= exact_up_to {
    trip_exact.best_orders(alone)
  } else {
    gather(alone, attempts, seed)
  }

  match found {
    some(picks) => {
      picked = picks.map(order => items_at(required, order))
      proof picked_stops_are_feasible(problem, alone, required, picks, picked)
      picked
    }
    none if closing.itinerary(search_days(problem)) is some(in_order) => in_order.orders()
    none if day_each.orders(problem) is some(orders) => orders
    none if required.size == problem.stops.size => none
    // The way through an optional stop may be quicker than the direct one.
    none => {
      shortened = with_short_legs(problem)
      gathered = try gather(shortened, attempts, seed)
      proof no_shortened_leg_is_taken(problem, shortened, gathered)
      gathered
    }
  }
}

// Searches with a reward for just the required stops. The allowances are lifted, so that days which
// have them all but end late can be shortened bit by bit.
fn gather(problem: TripProblem, attempts: Size, seed: Int) -> List<List<Size>>? {
  proved require trip_rules.is_ready(problem)
  claim if result is some(orders) { trip_rules.is_feasible(problem, orders) }
  claim never panics

  days = List.filled_by(problem.days.size, day => gathering_day(problem.on(day)))
  empty = Itinerary.of(days, List.filled(days.size, List<Size>()))
    else panic("one journey took more than max_time")

  best = trip_search.improve(days, empty, attempts, seed, found => is_gathered(problem, found))
  if is_gathered(problem, best) { best.orders() } else { none }
}

fn gathering_day(today: Problem) -> SearchDay {
  proved require rules.is_ready(today)
  claim is_relaxed(today, result.problem)
  claim never panics

  SearchDay {
    problem: large.relaxed_for_gathering(search_day(today).problem),
    due: today.deadline(),
  }
}

fn is_gathered(problem: TripProblem, itinerary: Itinerary) -> Bool {
  (every index, route in itinerary.routes {
    problem.days.get(index) is some(day) and route.finishes <= day.departure + day.allowance
  }) and every index, stop in problem.stops { not stop.is_required or itinerary.has(index) }
}

// The days share one table, so its legs are cut to suit the longest of them.
fn with_short_legs(problem: TripProblem) -> TripProblem {
  proved require trip_rules.is_ready(problem)
  claim trip_rules.is_ready(result) and is_shortened(problem, result)
  claim never panics

  longest = problem.days.find_max_by(day => day.allowance) else panic("a trip has a day")
  TripProblem { ..problem, travel: large.with_short_legs(problem.on(longest)).travel }
}
