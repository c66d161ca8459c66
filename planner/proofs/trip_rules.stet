// Facts about the terms in trip_rules.stet.

part of trip_rules

// All of a trip's visits, as one order.
pub spec fn joined(orders: [List<Size>]) -> [Size] {
  if orders.size == 0 { return [] }
  joined(orders[..orders.size - 1]) + orders[orders.size - 1]
}

// So what's known of one order's stops and rewards holds for a trip's.
pub proof fn joining_keeps_the_visits(problem: TripProblem, orders: [List<Size>]) {
  require fit(problem, orders), has_no_repeats(orders)
  claim rules.has_no_repeats(joined(orders)) and rules.are_stops(on(problem, 0), joined(orders))
  claim every stop: Size { joined(orders).has(stop) == is_visited(orders, stop) }
  claim rules.reward_of(on(problem, 0), joined(orders)) == reward_of(problem, orders)
  claim joined(orders).size == orders.sum(order => order.size)

  if orders.size > 0 { joining_keeps_the_visits(problem, orders[..orders.size - 1]) }
}

pub proof fn rewards_stay_in_range(problem: TripProblem, orders: [List<Size>]) {
  require rules.rewards_add_up(on(problem, 0)), fit(problem, orders), has_no_repeats(orders)
  claim Int.min_value()
    <= reward_of(problem, orders)
    <= rewards.gains(problem.stops)
    <= Int.max_value()

  joining_keeps_the_visits(problem, orders)
  rewards.stay_in_range(on(problem, 0), joined(orders))
}

// Days that end no sooner than their orders allow take at least those orders' time out, and just
// that if none of them ends later.
pub proof fn days_add_up(problem: TripProblem, orders: [List<Size>], days: [DayRound]) {
  spec total =
    days.sum(round => round.finishes) - problem.days[..days.size].sum(day => day.departure)

  require orders.size == days.size <= problem.days.size
  require every day, round in days {
    rules.finish_time(on(problem, day), orders[day]) is some(time) and time <= round.finishes
  }

  claim least_time_out(problem, orders) <= total
  claim if every day, round in days {
    rules.finish_time(on(problem, day), orders[day]) == round.finishes
  } {
    least_time_out(problem, orders) == total
  }

  if days.size > 0 {
    days_add_up(problem, orders[..days.size - 1], days[..days.size - 1])
  }
}

// So what's proved of all feasible orders holds for every trip that keeps the limits.
pub proof fn every_trip_has_feasible_orders(problem: TripProblem) {
  claim every trip: Trip {
    if keeps_limits(problem, trip) {
      is_feasible(problem, orders_of(trip))
        and least_time_out(problem, orders_of(trip)) <= time_out(problem, trip)
    }
  } by {
    prove every day, round in trip.days {
      rules.finish_time(on(problem, day), orders_of(trip)[day]) is some(time)
        and time <= round.finishes
    } by {
      rules.no_late_timetable_ends_sooner(
        on(problem, day),
        round.sets_out,
        round.visits,
        round.finishes,
      )
    }
  }
}

pub proof fn days_follow_each_other(problem: TripProblem, trip: Trip) {
  require is_valid(problem), keeps_limits(problem, trip)
  claim every day in 1..problem.days.size {
    trip.days[day - 1].finishes <= problem.days[day].departure
  }

  claim trip.reward == trip.days.sum(round => round.reward)
}
