// Rule 7: a small problem gets the best answer there is, and a refusal only if it has none.

import random
import rounds { NoRound, NoTrip, Options, Stop, plan, plan_trip }
import ../planner/model { order_of }
import ../planner/samples { day_at, open_between, shop, street, street_trip, until }
import ../planner/trip_model { orders_of }
import ./planning { by_search, finishes_of, stops_on, street_plan, times_on }

test "a small problem gets the best round there is" (seed: Int) {
  problem = model.odd_problem(seed, each(0..=5))
  best = model.best_outcome(problem) else {
    expect plan(problem) fails NoRound.impossible
    if not problem.stops.is_empty() { expect plan(problem, by_search) fails NoRound.not_found }
    return
  }

  planned = plan(problem)
  model.check(problem, planned)
  expect planned.is_exact and planned.reward == best.reward and planned.finishes == best.finishes
}

test "a small problem gets the best trip there is" (seed: Int) {
  problem = trip_model.odd_problem(seed, each(0..=4), each(1..=3))
  best = trip_model.best_outcome(problem) else {
    expect plan_trip(problem) fails NoTrip.impossible
    if not problem.stops.is_empty() { expect plan_trip(problem, by_search) fails NoTrip.not_found }
    return
  }

  trip = plan_trip(problem)
  trip_model.check(problem, trip)
  expect trip.is_exact and trip_model.outcome(problem, orders_of(trip)) == best
}

test "16 stops, or 17 on request, get the best of every choice of stops along a street" {
  var rng = random.new(each(0..3))
  (stop_count, options) = each((16, Options {}), (17, Options { exact_up_to: 17 }))
  stops = List.filled_by(stop_count, _ => Stop {
    place: rng.between(1, 9),
    reward: rng.between(-5, 40),
    visit_length: rng.between(1, 40),
    is_required: rng.chance(0.1),
  })

  // With no opening hours, no order is quicker than calling at each stop on the way out.
  problem = street(stops, 300)
  outward = List.filled_by(stop_count, index => Size(index)).sorted_by(index => stops[index].place)
  best = List
    .filled_by(1 << stop_count, chosen => outward.filter(index => ((chosen >> index) & 1) == 1))
    .filter_map(order => model.outcome(problem, order))
    .max_by(found => (found.reward, -found.finishes))

  planned = plan(problem, options)
  model.check(problem, planned)
  expect planned.is_exact and best == model.outcome(problem, order_of(planned))
}

test "by default, 16 stops are solved exactly and 17 by search" {
  stop_count = each(16, 17)
  stops = List.filled_by(stop_count, index => shop(index + 1))
  planned = plan(street(stops, 100))
  expect planned.is_exact == (stop_count == 16)
  expect order_of(planned).sorted() == [0, 1, 2, 3]
}

test "by default, having no round is certain for 16 stops and not for 17" {
  stop_count = each(16, 17)
  var problem = street(List.filled(stop_count, open_between(shop(1), 0, 25)), 24)
  problem.stops[0].is_required = true
  if stop_count == 16 {
    expect plan(problem) fails NoRound.impossible
  } else {
    expect plan(problem) fails NoRound.not_found
  }
}

test "by default, 16 stops over a week are solved exactly and 17 by search" {
  stop_count = each(16, 17)
  stops = List.filled_by(stop_count, index => shop(1, index + 1))
  problem = street_trip(stops, List.filled_by(7, day => day_at(100 * day, 30)))
  trip = plan_trip(problem)
  trip_model.check(problem, trip)
  expect trip.is_exact == (stop_count == 16)
  expect trip.omitted.map(left => left.stop) == List.filled_by(stop_count - 14, stop => Size(stop))
}

test "the richer stop waits for the day on which the other is closed" {
  a = Stop { place: 1, reward: 5, visit_length: 30 }
  b = Stop { place: 2, reward: 4, visit_length: 10, hours: until(100) }
  trip = street_plan([a, b], [day_at(0, 60), day_at(1000, 60)])
  expect times_on(trip.days[0]) == [(1, 20, 30)] and times_on(trip.days[1]) == [(0, 1010, 1040)]
  expect finishes_of(trip) == [50, 1050] and trip.days.map(round => round.reward) == [4, 5]
  expect trip.reward == 9 and trip.omitted.is_empty() and trip.is_exact
}

test "of trips that earn the same, the one with the least time out is chosen" {
  a = Stop { place: 1, reward: 1, visit_length: 10, hours: until(100) }
  b = Stop { place: 3, reward: 1, visit_length: 10 }
  trip = street_plan([a, b, Stop { ..b, place: 4 }], [day_at(0, 100), day_at(1000, 100)])
  expect trip.days.map(stops_on) == [[0], [1, 2]] and finishes_of(trip) == [30, 1100]
}
