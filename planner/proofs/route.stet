// What a route's legs say about its order.

part of route

// The time from a place to the visit at this position, or to the finish if that's past the last.
internal spec fn journey_to(problem: Problem, order: [Size], from: Int, position: Int) -> Int {
  match order.get(position) {
    some(stop) => rules.journey(problem, from, rules.place_of(problem, stop))
    none => rules.journey_to_finish(problem, from)
  }
}

spec fn are_timed(problem: Problem, order: [Size], legs: [Leg]) -> Bool {
  legs.size <= order.size + 1 and every position, leg in legs {
    rules.after_order(problem, order[..position]) == leg.from
      and rules.is_place(problem, leg.from.place)
      and (position == 0 or leg.from.place == rules.place_of(problem, order[position - 1]))
      and leg.arrives == leg.from.time + journey_to(problem, order, leg.from.place, position)
  }
}

// Whether, from the leg at `first` on, each latest arrival is met, and leaves time for the next
// one.
spec fn are_safe_from(problem: Problem, order: [Size], legs: [Leg], first: Size) -> Bool {
  legs.size == order.size + 1
    and legs[order.size].latest_arrival == problem.deadline()
    and (every position in first..legs.size {
      legs[position].arrives <= legs[position].latest_arrival
    })
    and every position in first..order.size {
      problem.stops.get(order[position]) is some(stop)
        and leaves_time(stop, legs[position], legs[position + 1])
    }
}

spec fn leaves_time(stop: Stop, into: Leg, onward: Leg) -> Bool {
  can_end_by(stop, into.latest_arrival, onward.latest_arrival - (onward.arrives - onward.from.time))
}

spec fn can_end_by(stop: Stop, arrival: Int, leave_by: Int) -> Bool {
  opaque

  any window in stop.hours {
    max(arrival, window.opens) + stop.visit_length <= min(window.closes, leave_by)
  }
}

// A route's visits from `position` on can follow any others that get there by its latest arrival.
internal proof fn rest_fits(route: Route, problem: Problem, others: [Size], position: Int) {
  require route.is_for(problem), 0 <= position <= route.order.size
  require rules.after_order(problem, others) is some(from)
    and from.time + journey_to(problem, route.order, from.place, position)
      <= route.legs[position].latest_arrival
  claim rules.fits(problem, others + route.order[position..])
  decreases route.order.size - position

  if route.order.get(position) is some(stop) {
    rest_fits(route, problem, others + [stop], position + 1)
  }
}
