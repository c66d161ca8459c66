// The search's working copy of a round. It keeps the opening hours and the allowance, though it may
// lack a required stop, and it can test an insertion without timing the rest of the round again.

part proofs/route

import ./problem { Problem, Stop, Time }
import ./rewards
import ./rules
import ./timetable { Progress, set_out }

internal type Route {
  pub readonly order: List<Size>,
  // The journey to each visit, and then the one to the finish.
  pub readonly legs: List<Leg>,
  pub readonly reward: Int,
  pub readonly finishes: Int,
  is_visited: List<Bool>,
}
  claim @legs.size == @order.size + 1
  claim @order.size <= @is_visited.size
  claim rules.has_no_repeats(@order)
  claim every stop in @order { stop < @is_visited.size and @is_visited[stop] }
  claim every stop in 0..@is_visited.size {
    if @is_visited[stop] { @order.has(stop) }
  }

// Whether the route keeps this problem's opening hours and allowance, and its figures are right.
internal spec fn Route.is_for(self, problem: Problem) -> Bool {
  rules.is_ready(problem)
    and rules.fits(problem, @order)
    and rules.finish_time(problem, @order) == @finishes
    and rules.reward_of(problem, @order) == @reward
    and @is_visited.size == problem.stops.size
    and are_timed(problem, @order, @legs)
    and are_safe_from(problem, @order, @legs, 0)
}

internal spec fn Route.omitted_count(self) -> Int { @is_visited.size - @order.size }

internal spec fn Route.is_feasible(self, problem: Problem) -> Bool {
  @is_for(problem) and rules.has_required_stops(problem, @order)
}

internal spec fn Route.can_insert(self, problem: Problem, stop: Size, slot: Slot) -> Bool {
  slot.position <= @order.size and rules.fits(problem, rules.inserted(@order, slot.position, stop))
}

// An arrival after `latest_arrival` would break a limit somewhere in the rest of the round.
internal data Leg { from: Progress, arrives: Int, latest_arrival: Int }

// A position at which a stop fits, and how much later the traveler would reach whatever is next.
internal data Slot { position: Size, delay: Int }

// Returns none if the order breaks the opening hours or the allowance.
internal fn Route.of(problem: Problem, take order: List<Size>) -> Route? {
  proved require rules.is_ready(problem),
    rules.are_stops(problem, order),
    rules.has_no_repeats(order)
  claim never panics
  claim (result is not none) == rules.fits(problem, order)
  claim if result is some(route) { route.order == order and route.is_for(problem) }
  claim if result is some(route) { are_latest_from(problem, order, route.legs, 0) }

  deadline = problem.deadline()
  var legs = List<Leg>(), from = set_out(problem), reward = 0
  var is_visited = List.filled(problem.stops.size, false)
  legs.reserve(order.size + 1)
  for done, index in order {
    invariant rules.after_order(problem, order[..done]) == from
    invariant rules.reward_of(problem, order[..done]) == reward
    invariant legs.size == done and are_timed(problem, order, legs)

    proof rewards.stay_in_range(problem, order[..done + 1])
    proof rules.closed_stop_spoils_order(problem, order, done + 1)
    stop = problem.stops[index]
    arrives = from.time + problem.travel.time(from.place, stop.place)
    legs.push(Leg { from, arrives, latest_arrival: deadline })
    from = Progress { place: stop.place, time: try stop.earliest_end(arrives) }
    reward += stop.reward
    is_visited[index] = true
  }

  finishes = from.finish(problem)
  if finishes > deadline { return none }
  legs.push(Leg { from, arrives: finishes, latest_arrival: deadline })

  for position, index in reverse order {
    invariant legs.size == order.size + 1 and are_timed(problem, order, legs)
    invariant are_safe_from(problem, order, legs, position)

    onward = legs[position + 1]
    leave_by = onward.latest_arrival - (onward.arrives - onward.from.time)
    prove order[..position + 1][..position] == order[..position]
    prove can_end_by(problem.stops[index], legs[position].arrives, leave_by)
    legs[position].latest_arrival = latest_begin(problem.stops[index], leave_by)
  }

  proof rules.no_more_visits_than_stops(problem, order)
  Route { order, legs, reward, finishes, is_visited }
}

// The latest that a visit can begin, given that it can be over by `leave_by`.
internal fn latest_begin(stop: Stop, leave_by: Int) -> Int {
  proved require rules.has_tidy_hours(stop)
  proved require any window in stop.hours { window.opens + stop.visit_length <= leave_by }
  claim every arrival: Int {
    if can_end_by(stop, arrival, leave_by) {
      arrival <= result and can_end_by(stop, result, leave_by)
    }
  }

  opened = stop.hours.partition_point(window => window.opens + stop.visit_length <= leave_by)
  min(stop.hours[opened - 1].closes, leave_by) - stop.visit_length
}

// The latest that the route could set out, and still keep the opening hours and the allowance.
internal fn Route.latest_departure(self) -> Int {
  proved require 0 <= @legs[0].from.time <= @legs[0].arrives <= @legs[0].latest_arrival

  first = @legs[0]
  first.latest_arrival - (first.arrives - first.from.time)
}

internal fn Route.has(self, stop: Size) -> Bool {
  claim result == @order.has(stop)

  stop < @is_visited.size and @is_visited[stop]
}

internal fn Route.omitted(self) -> List<Size> {
  claim every stop in result { stop < @is_visited.size }
  claim every stop in 0..@is_visited.size { result.has(stop) != @order.has(stop) }

  var omitted = List<Size>()
  for stop, is_visited in @is_visited {
    if not is_visited { omitted.push(stop) }
  }

  omitted
}

internal fn Route.beats(self, other: Route) -> Bool {
  (@reward, -@finishes) > (other.reward, -other.finishes)
}

// The time from a place to the visit at this position, or to the finish if that's past the last.
internal fn Route.time_to(self, problem: Problem, from: Size, position: Size) -> Int {
  proved require @is_for(problem), rules.is_place(problem, from), position <= @order.size
  claim result == journey_to(problem, @order, from, position)

  if position == @order.size { return problem.last_leg(from) }
  problem.travel.time(from, @legs[position + 1].from.place)
}

// Returns none if the stop doesn't fit at this position.
internal fn Route.slot_at(self, problem: Problem, stop: Size, position: Size) -> Slot? {
  proved require @is_for(problem), stop < problem.stops.size, position <= @order.size
  claim if result is some(slot) {
    @can_insert(problem, stop, slot) and slot.delay <= problem.deadline()
  }

  leg = @legs[position]
  visited = try leg.from.visit(problem, stop)
  if visited.time > leg.latest_arrival { return none }
  arrives = visited.time + @time_to(problem, visited.place, position)
  if arrives > leg.latest_arrival { return none }

  // The rest of the route is reached in time from the new visit.
  prove rules.after_order(problem, @order[..position] + [stop]) == visited
  proof rest_fits(self, problem, @order[..position] + [stop], position)
  Slot { position, delay: arrives - leg.arrives }
}

internal fn Route.cheapest_slot(self, problem: Problem, stop: Size) -> Slot? {
  proved require @is_for(problem), stop < problem.stops.size
  claim if result is some(slot) {
    @can_insert(problem, stop, slot) and slot.delay <= problem.deadline()
  }

  var cheapest: Slot? = none
  for position in 0..@legs.size {
    slot = @slot_at(problem, stop, position) else continue
    if cheapest is some(other) and other.delay <= slot.delay { continue }
    cheapest = slot
  }

  cheapest
}

internal fn Route.insert(edit self, problem: Problem, stop: Size, slot: Slot) {
  require not @has(stop)
  proved require @is_for(problem), stop < problem.stops.size, @can_insert(problem, stop, slot)
  claim never panics
  claim @is_for(problem) and @order == rules.inserted(old @order, slot.position, stop)
  claim @order.has(stop) and every other in old @order { @order.has(other) }

  var order = copy @order
  order.insert(slot.position, stop)
  self = Route.of(problem, order) else panic("a stop didn't fit its slot")
}

// Returns none if the rest no longer fits, as can happen when a dropped stop was a shortcut.
internal fn Route.without(self, problem: Problem, dropped: [Size]) -> Route? {
  proved require @is_for(problem)
  claim if result is some(rest) {
    rest.is_for(problem) and rest.order == @order.filter(stop => not dropped.has(stop))
  }

  Route.of(problem, @order.filter(stop => not dropped.has(stop)))
}
