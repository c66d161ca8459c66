// Facts about the terms in trip_rules.stet.

part of trip_rules

// All of a trip's visits, as one order.
pub spec fn joined(orders: [List<Size>]) -> [Size] {
  if orders.size == 0 { return [] }
  joined(orders[..orders.size - 1]) + orders[orders.size - 1]
}

// So what's known of one order's stops and rewards holds for a trip's.
pub proof fn joining_keeps_the_visits(problem: TripProblem, orders: [List<Size>]) {
  require fit(problem, orders), has_no_repeats(orders)
  claim rules.has_no_repeats(joined(orders)) and rules.are_stops(on(problem, 0), joined(orders))
  claim every stop: Size { joined(orders).has(stop) == is_visited(orders, stop) }
  claim rules.reward_of(on(problem, 0), joined(orders)) == reward_of(problem, orders)
  claim joined(orders).size == orders.sum(order => order.size)

  if orders.size > 0 { joining_keeps_the_visits(problem, orders[..orders.size - 1]) }
}

pub proof fn rewards_stay_in_range(problem: TripProblem, orders: [List<Size>]) {
  require rules.rewards_add_up(on(problem, 0)), fit(problem, orders), has_no_repeats(orders)
  claim Int.min_value()
    <= reward_of(problem, orders)
    <= rewards.gains(problem.stops)
    <= Int.max_value()

  joining_keeps_the_visits(problem, orders)
  rewards.stay_in_range(on(problem, 0), joined(orders))
}

pub proof fn inserting_adds_just_the_stop(
  problem: TripProblem,
  orders: [List<Size>],
  day: Int,
  position: Int,
  stop: Size,
  longer: [List<Size>],
) {
  require is_feasible(problem, orders), stop < problem.stops.size, not is_visited(orders, stop)
  require 0 <= day < orders.size, 0 <= position <= orders[day].size
  require longer.size == orders.size, longer[day] == rules.inserted(orders[day], position, stop)
  require every other in 0..orders.size { other == day or longer[other] == orders[other] }
  require rules.fits(on(problem, day), longer[day])
  claim is_feasible(problem, longer)
  claim reward_of(problem, longer) == reward_of(problem, orders) + problem.stops[stop].reward

  rules.inserting_adds_just_the_stop(orders[day], position, stop)
  prove every other in longer[day] { other == stop or orders[day].has(other) }
  prove identical(longer, orders.with_item_at(day, longer[day]))
}

// Days that end no sooner than their orders allow take at least those orders' time out, and just
// that if none of them ends later.
pub proof fn days_add_up(problem: TripProblem, orders: [List<Size>], days: [DayRound]) {
  spec total =
    days.sum(round => round.finishes) - problem.days[..days.size].sum(day => day.departure)

  require orders.size == days.size <= problem.days.size
  require every day, round in days {
    rules.finish_time(on(problem, day), orders[day]) is some(time) and time <= round.finishes
  }

  claim least_time_out(problem, orders) <= total
  claim if every day, round in days {
    rules.finish_time(on(problem, day), orders[day]) == round.finishes
  } {
    least_time_out(problem, orders) == total
  }

  if days.size > 0 {
    days_add_up(problem, orders[..days.size - 1], days[..days.size - 1])
  }
}

// Whether a trip with just this order fares as a round with it does.
pub spec fn fares_as_a_round(problem: TripProblem, orders: [List<Size>]) -> Bool {
  orders.size == 1
    and is_feasible(problem, orders) == rules.is_feasible(on(problem, 0), orders[0])
    and reward_of(problem, orders) == rules.reward_of(on(problem, 0), orders[0])
    and least_time_out(problem, orders) == time_taken(on(problem, 0), orders[0])
}

pub proof fn one_day_is_a_round(problem: TripProblem, orders: [List<Size>]) {
  require problem.days.size == 1, orders.size == 1
  claim fares_as_a_round(problem, orders)
}

pub proof fn every_trip_of_one_day_is_a_round(problem: TripProblem) {
  require problem.days.size == 1
  claim every orders: List<List<Size>> {
    if orders.size == 1 { fares_as_a_round(problem, orders) }
  } by {
    one_day_is_a_round(problem, orders)
  }
}

// So what's proved of all feasible orders holds for every trip that keeps the limits.
pub proof fn every_trip_has_feasible_orders(problem: TripProblem) {
  claim every trip: Trip {
    if keeps_limits(problem, trip) {
      is_feasible(problem, orders_of(trip))
        and least_time_out(problem, orders_of(trip)) <= time_out(problem, trip)
    }
  } by {
    prove every day, round in trip.days {
      rules.finish_time(on(problem, day), orders_of(trip)[day]) is some(time)
        and time <= round.finishes
    } by {
      rules.no_timetable_ends_sooner(on(problem, day), round.visits, round.finishes)
    }

    days_add_up(problem, orders_of(trip), trip.days)
  }
}

pub proof fn days_follow_each_other(problem: TripProblem, trip: Trip) {
  require is_valid(problem), keeps_limits(problem, trip)
  claim every day in 1..problem.days.size {
    trip.days[day - 1].finishes <= problem.days[day].departure
  } by {
    prove departs_in_turn(problem, day) and keeps_day(on(problem, day - 1), trip.days[day - 1])
  }

  claim trip.reward == trip.days.sum(round => round.reward)

  prove every round in trip.days {
    round.reward == rules.reward_of(on(problem, 0), order_of(round))
  }
}
