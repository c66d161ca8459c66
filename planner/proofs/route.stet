// What a route's legs say about its order.

part of route

// The time from a place to the visit at this position, or to the finish if that's past the last.
internal spec fn journey_to(problem: Problem, order: [Size], from: Int, position: Int) -> Int {
  match order.get(position) {
    some(stop) => rules.journey(problem, from, rules.place_of(problem, stop))
    none => rules.journey_to_finish(problem, from)
  }
}

spec fn are_timed(problem: Problem, order: [Size], legs: [Leg]) -> Bool {
  legs.size <= order.size + 1 and every position, leg in legs {
    rules.after_order(problem, order[..position]) == leg.from
      and rules.is_place(problem, leg.from.place)
      and (position == 0 or leg.from.place == rules.place_of(problem, order[position - 1]))
      and leg.arrives == leg.from.time + journey_to(problem, order, leg.from.place, position)
  }
}

// Whether, from the leg at `first` on, each latest arrival is met, and leaves time for the next
// one.
spec fn are_safe_from(problem: Problem, order: [Size], legs: [Leg], first: Size) -> Bool {
  legs.size == order.size + 1
    and legs[order.size].latest_arrival == problem.deadline()
    and (every position in first..legs.size {
      legs[position].arrives <= legs[position].latest_arrival
    })
    and every position in first..order.size {
      problem.stops.get(order[position]) is some(stop)
        and leaves_time(stop, legs[position], legs[position + 1])
    }
}

spec fn leaves_time(stop: Stop, into: Leg, onward: Leg) -> Bool {
  can_end_by(stop, into.latest_arrival, onward.latest_arrival - (onward.arrives - onward.from.time))
}

internal spec fn can_end_by(stop: Stop, arrival: Int, leave_by: Int) -> Bool {
  opaque

  any window in stop.hours {
    max(arrival, window.opens) + stop.visit_length <= min(window.closes, leave_by)
  }
}

// A route's visits from `position` on can follow any others that get there by its latest arrival.
internal proof fn rest_fits(route: Route, problem: Problem, others: [Size], position: Int) {
  require route.is_for(problem), 0 <= position <= route.order.size
  require rules.after_order(problem, others) is some(from)
    and from.time + journey_to(problem, route.order, from.place, position)
      <= route.legs[position].latest_arrival
  claim rules.fits(problem, others + route.order[position..])
  decreases route.order.size - position

  if route.order.get(position) is some(stop) {
    rest_fits(route, problem, others + [stop], position + 1)
  }
}

// Whether, from the leg at `first` on, no arrival after the latest would leave time for the next
// one.
internal spec fn are_latest_from(
  problem: Problem,
  order: [Size],
  legs: [Leg],
  first: Size,
) -> Bool {
  legs.size == order.size + 1 and every position in first..order.size {
    problem.stops.get(order[position]) is some(stop)
      and is_latest(stop, legs[position], legs[position + 1])
  }
}

spec fn is_latest(stop: Stop, into: Leg, onward: Leg) -> Bool {
  every arrival: Int {
    if can_end_by(stop, arrival, onward.latest_arrival - (onward.arrives - onward.from.time)) {
      arrival <= into.latest_arrival
    }
  }
}

// Setting out by a route's latest departure meets each of its latest arrivals, and setting out
// after it meets none.
internal proof fn latest_departure_decides(
  route: Route,
  problem: Problem,
  sets_out: Time,
  done: Int,
) {
  require route.is_for(problem), are_latest_from(problem, route.order, route.legs, 0)
  require 0 <= done <= route.order.size
  claim (sets_out <= route.latest_departure())
    == (rules.after_order(rules.leaving_at(problem, sets_out), route.order[..done]) is some(from)
      and from.time + journey_to(problem, route.order, from.place, done)
        <= route.legs[done].latest_arrival)

  if done > 0 {
    latest_departure_decides(route, problem, sets_out, done - 1)
    stop = problem.stops[route.order[done - 1]]
    if rules.after_order(rules.leaving_at(problem, sets_out), route.order[..done - 1])
        is some(from) {
      latest_arrival_decides(
        stop,
        route.legs[done - 1],
        route.legs[done],
        from.time + journey_to(problem, route.order, from.place, done - 1),
      )
    }
  }
}

proof fn latest_arrival_decides(stop: Stop, into: Leg, onward: Leg, arrival: Int) {
  spec leave_by = onward.latest_arrival - (onward.arrives - onward.from.time)

  require leaves_time(stop, into, onward), is_latest(stop, into, onward)

  claim (arrival <= into.latest_arrival)
    == (rules.earliest_end(stop, arrival) is some(end) and end <= leave_by)

  unfold can_end_by(stop, arrival, leave_by)
}
