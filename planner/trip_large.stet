// Solves a large trip in the same two stages as large.stet does a round: it fits in the required
// stops, and then seeks rewards.

part proofs/trip_large

import ./closing
import ./day_each
import ./hours
import ./indexes { items_at }
import ./itinerary { Itinerary, SearchDay, are_one_trip }
import ./large
import ./problem { Problem }
import ./rules
import ./subset { StopCount }
import ./trip_exact
import ./trip_problem { TripProblem }
import ./trip_rules { on }
import ./trip_search

// Returns none if it finds no trip, which doesn't show that there isn't one.
pub fn good_orders(
  problem: TripProblem,
  exact_up_to: StopCount,
  attempts: Size,
  seed: Int,
) -> List<List<Size>>? {
  proved require trip_rules.is_ready(problem)
  claim if result is some(orders) { trip_rules.is_feasible(problem, orders) }
  claim every other: List<List<Size>> {
    if trip_rules.give_a_day_each(problem, other) { result is not none }
  }

  claim never panics

  // One day has to get the same round as from `plan`. Rule 12 then rests on the order of closing.
  if problem.days.size == 1 {
    order = try large.good_order(problem.on(0), exact_up_to, attempts, seed)
    return [order]
  }

  days = search_days(problem)
  first = try first_itinerary(problem, days, exact_up_to, attempts, seed)
  trip_search.seek_rewards(days, first, attempts, seed).orders()
}

// Rule 10 rests on this: the search only sees the windows that a day could use, so no other can
// sway it.
fn search_days(problem: TripProblem) -> List<SearchDay> {
  proved require trip_rules.is_ready(problem)
  claim are_days_of(problem, result)
  claim never panics

  List.filled_by(problem.days.size, day => search_day(problem.on(day)))
}

fn search_day(today: Problem) -> SearchDay {
  proved require rules.is_ready(today)
  claim rules.is_ready(result.problem) and hours.is_narrowed(today, result.problem)
  claim result.due is none
  claim every order: List<Size> {
    rules.fits(result.problem, order) == rules.fits(today, order)
  }

  claim never panics

  SearchDay { problem: hours.during_round(today) }
}

// Any itinerary that has every required stop. It comes from the first of four ways that works.
fn first_itinerary(
  problem: TripProblem,
  days: [SearchDay],
  exact_up_to: StopCount,
  attempts: Size,
  seed: Int,
) -> Itinerary? {
  proved require trip_rules.is_ready(problem), are_days_of(problem, days)
  claim if result is some(itinerary) { itinerary.is_feasible(days) }
  claim every other: List<List<Size>> {
    if trip_rules.give_a_day_each(problem, other) { result is not none }
  }

  claim never panics

  // This usually gives the least time out, and so the best start. Its search can miss, though.
  if required_alone(problem, exact_up_to, attempts, seed) is some(orders) {
    return itinerary_of(problem, days, orders)
  }

  // This is cheap, and can put several stops on a day. No rule rests on it in a trip.
  if closing.itinerary(days) is some(itinerary) { return itinerary }

  // Rule 12 rests on this, which needs no search. It uses the most days, so it's a poor start.
  if day_each.orders(problem) is some(orders) { return itinerary_of(problem, days, orders) }

  // This searches all of the stops, so it's the slowest. No rule rests on it.
  orders = try through_shortcuts(problem, attempts, seed)
  itinerary_of(problem, days, orders)
}

fn itinerary_of(problem: TripProblem, days: [SearchDay], orders: [List<Size>]) -> Itinerary {
  proved require are_days_of(problem, days), trip_rules.is_feasible(problem, orders)
  claim result.is_feasible(days)
  claim never panics

  Itinerary.of(days, orders) else panic("the orders of the required stops didn't fit")
}

// Plans the required stops as if there were no others: exactly if they're few, or else by search.
fn required_alone(
  problem: TripProblem,
  exact_up_to: StopCount,
  attempts: Size,
  seed: Int,
) -> List<List<Size>>? {
  proved require trip_rules.is_ready(problem)
  claim if result is some(orders) { trip_rules.is_feasible(problem, orders) }
  claim never panics

  required = problem.on(0).stops_where(stop => stop.is_required)
  alone = TripProblem { ..problem, stops: items_at(problem.stops, required) }
  proof fewer_stops_are_ready(problem, alone, required)
  picks = try if required.size <= exact_up_to {
    trip_exact.best_orders(alone)
  } else {
    gather(alone, attempts, seed)
  }

  orders = picks.map(order => items_at(required, order))
  proof picked_stops_are_feasible(problem, alone, required, picks, orders)
  orders
}

// Searches with the optional stops too, since the way through one may be quicker than the direct
// one.
fn through_shortcuts(problem: TripProblem, attempts: Size, seed: Int) -> List<List<Size>>? {
  proved require trip_rules.is_ready(problem)
  claim if result is some(orders) { trip_rules.is_feasible(problem, orders) }
  claim never panics

  if problem.stops.all(stop => stop.is_required) { return none }
  shortened = with_short_legs(problem)
  orders = try gather(shortened, attempts, seed)
  proof no_shortened_leg_is_taken(problem, shortened, orders)
  orders
}

// Searches with a reward for just the required stops. The allowances are lifted, so that days which
// have them all but end late can be shortened bit by bit.
fn gather(problem: TripProblem, attempts: Size, seed: Int) -> List<List<Size>>? {
  proved require trip_rules.is_ready(problem)
  claim if result is some(orders) { trip_rules.is_feasible(problem, orders) }
  claim never panics

  days = List.filled_by(problem.days.size, day => gathering_day(problem.on(day)))
  empty = Itinerary.of(days, List.filled(days.size, List<Size>()))
    else panic("one journey took more than max_time")

  best = trip_search.gather(days, empty, attempts, seed, found => is_gathered(problem, found))
  if not is_gathered(problem, best) { return none }

  // A route that's on time fits its real day.
  orders = best.orders()
  prove every day, order in orders { rules.fits(on(problem, day), order) } by {
    prove is_relaxed(on(problem, day), days[day].problem)
    prove rules.finish_time(days[day].problem, order) == best.routes[day].finishes
  }

  orders
}

fn gathering_day(today: Problem) -> SearchDay {
  proved require rules.is_ready(today)
  claim is_relaxed(today, result.problem) and result.due is not none
  claim never panics

  relaxed = large.relaxed_for_gathering(hours.during_round(today))
  SearchDay { problem: relaxed, due: today.deadline() }
}

fn is_gathered(problem: TripProblem, itinerary: Itinerary) -> Bool {
  (every index, route in itinerary.routes {
    problem.days.get(index) is some(day) and route.finishes <= day.departure + day.allowance
  }) and every index, stop in problem.stops { not stop.is_required or itinerary.has(index) }
}

// The days share one table, so its legs are cut to suit the longest of them.
fn with_short_legs(problem: TripProblem) -> TripProblem {
  proved require trip_rules.is_ready(problem)
  claim trip_rules.is_ready(result) and is_shortened(problem, result)
  claim never panics

  longest = problem.days.find_max_by(day => day.allowance) else panic("a trip has a day")
  TripProblem { ..problem, travel: large.with_short_legs(problem.on(longest)).travel }
}
