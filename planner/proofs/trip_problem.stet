// Why what's found with tidied hours holds for the trip itself.

part of trip_problem

// Whether every order has the same times and reward on each day of both trips.
spec fn are_timed_alike(problem: TripProblem, tidy: TripProblem) -> Bool {
  every day in 0..problem.days.size {
    every order: List<Size> {
      rules.after_order(on(problem, day), order) == rules.after_order(on(tidy, day), order)
        and rules.finish_time(on(problem, day), order) == rules.finish_time(on(tidy, day), order)
        and rules.reward_of(on(problem, day), order) == rules.reward_of(on(tidy, day), order)
    }
  }
}

proof fn days_are_timed_alike(problem: TripProblem, tidy: TripProblem) {
  require is_equivalent(problem, tidy)
  claim are_timed_alike(problem, tidy)

  prove every day in 0..problem.days.size {
    every order: List<Size> {
      rules.after_order(on(problem, day), order) == rules.after_order(on(tidy, day), order)
        and rules.finish_time(on(problem, day), order) == rules.finish_time(on(tidy, day), order)
        and rules.reward_of(on(problem, day), order) == rules.reward_of(on(tidy, day), order)
    }
  } by {
    hours.orders_fare_alike(on(problem, day), on(tidy, day))
  }
}

pub proof fn orders_fare_alike(problem: TripProblem, tidy: TripProblem) {
  require is_equivalent(problem, tidy), problem.days.size > 0
  claim every orders: List<List<Size>> {
    if orders.size == problem.days.size {
      trip_rules.is_feasible(problem, orders) == trip_rules.is_feasible(tidy, orders)
        and trip_rules.reward_of(problem, orders) == trip_rules.reward_of(tidy, orders)
        and trip_rules.least_time_out(problem, orders) == trip_rules.least_time_out(tidy, orders)
    }
  } by {
    days_are_timed_alike(problem, tidy)
  }
}

proof fn totals_are_alike(problem: TripProblem, tidy: TripProblem, orders: List<List<Size>>) {
  require is_equivalent(problem, tidy), orders.size <= problem.days.size
  claim trip_rules.reward_of(problem, orders) == trip_rules.reward_of(tidy, orders)
  claim trip_rules.least_time_out(problem, orders) == trip_rules.least_time_out(tidy, orders)

  if orders.last() is some(last) {
    totals_are_alike(problem, tidy, orders[..orders.size - 1])

    // Without these, the prover takes a long time.
    hours.order_is_timed_alike(on(problem, orders.size - 1), on(tidy, orders.size - 1), last)
    rewards_are_alike(on(problem, 0), on(tidy, 0), last)
  }
}

proof fn rewards_are_alike(problem: Problem, tidy: Problem, order: [Size]) {
  require hours.is_narrowed(problem, tidy)
  claim rules.reward_of(problem, order) == rules.reward_of(tidy, order)
}

pub proof fn rules_still_hold(problem: TripProblem, tidy: TripProblem, trip: Trip) {
  spec orders = trip_rules.orders_of(trip)

  require is_equivalent(problem, tidy), problem.days.size > 0, trip_rules.all_hold(tidy, trip)

  claim trip_rules.all_hold(problem, trip)
  claim every day, round in trip.days {
    if rules.sets_out_latest(on(tidy, day), trip_rules.as_round(round)) {
      rules.sets_out_latest(on(problem, day), trip_rules.as_round(round))
    }
  } by {
    hours.round_is_timed_alike(on(problem, day), on(tidy, day), trip_rules.as_round(round))
  }

  totals_are_alike(problem, tidy, orders)
  prove hours.is_equivalent(on(problem, 0), on(tidy, 0))
  prove every day, round in trip.days {
    trip_rules.keeps_day(on(problem, day), round)
      and rules.never_waits_needlessly(on(problem, day), trip_rules.as_round(round))
  } by {
    hours.round_is_timed_alike(on(problem, day), on(tidy, day), trip_rules.as_round(round))
  }

  prove trip_rules.keeps_limits(problem, trip)
  prove trip_rules.leaves_no_room(problem, orders)
  prove every omission in trip.omitted {
    trip_rules.is_least_detour(problem, orders, omission.stop, omission.detour)
      and trip_rules.is_best_insertion(problem, orders, omission.stop, omission.insertion)
  } by {
    omission_is_alike(problem, tidy, orders, omission)
  }
}

proof fn omission_is_alike(
  problem: TripProblem,
  tidy: TripProblem,
  orders: [List<Size>],
  omission: TripOmission,
) {
  spec stop = omission.stop

  require is_equivalent(problem, tidy), orders.size == problem.days.size
  require trip_rules.is_least_detour(tidy, orders, stop, omission.detour)
  require trip_rules.is_best_insertion(tidy, orders, stop, omission.insertion)

  claim trip_rules.is_least_detour(problem, orders, stop, omission.detour)
  claim trip_rules.is_best_insertion(problem, orders, stop, omission.insertion)

  prove every day, order in orders {
    rules.finish_time(on(problem, day), order) == rules.finish_time(on(tidy, day), order)
      and rules.busy_time(on(problem, day), order) == rules.busy_time(on(tidy, day), order)
  } by {
    hours.order_is_timed_alike(on(problem, day), on(tidy, day), order)
  }

  prove every day, order in orders {
    every position in 0..=order.size {
      trip_rules.ends_with(problem, day, order, position, stop)
          == trip_rules.ends_with(tidy, day, order, position, stop)
        and rules.busy_time(on(problem, day), rules.inserted(order, position, stop))
          == rules.busy_time(on(tidy, day), rules.inserted(order, position, stop))
    }
  }
}
