// Why the exact solver for trips is right. After each day, it has a time for each subset.
//
// Those times are traceable: each is the day before's time for some of the stops, plus that of a
// real round of the others. So some orders really take that time.
//
// They're also settled: no round on the latest day would improve one. So no orders take less.

part of trip_exact

spec fn time_for(times: [TimeOut], visited: Int) -> TimeOut { times.get(visited) else unreached }

// Whether this is the earlier sharing, with one share tried in each subset below `done`.
spec fn Sharing.has_tried(
  self,
  before: Sharing,
  earlier: [TimeOut],
  share: Int,
  time: Int,
  done: Int,
) -> Bool {
  @times.size == before.times.size == @latest_shares.size == before.latest_shares.size
    and every visited in 0..@times.size {
      if visited < done
          and is_within(share, visited)
          and time_for(earlier, less(visited, share)) + time < before.times[visited] {
        @times[visited] == time_for(earlier, less(visited, share)) + time
          and @latest_shares[visited] == share
      } else {
        @times[visited] == before.times[visited]
          and @latest_shares[visited] == before.latest_shares[visited]
      }
    }
}

// Whether each time follows from an earlier one, by a round of its share.
spec fn follows(today: Problem, earlier: [TimeOut], times: [TimeOut], shares: [Subset]) -> Bool {
  times.size == earlier.size and shares.size == earlier.size and every visited, time in times {
    if time < unreached {
      is_within(shares[visited], visited)
        and time_for(earlier, less(visited, shares[visited])) <= time
        and exact.can_take(
          today,
          shares[visited],
          time - time_for(earlier, less(visited, shares[visited])),
        )
    }
  }
}

// `history` has the times before any day, and then after each.
spec fn is_traceable(
  problem: TripProblem,
  history: [List<TimeOut>],
  shares: [List<Subset>],
) -> Bool {
  problem.stops.size <= subset.max_stops
    and history.size == shares.size + 1
    and (every times in history { times.size == 1 << problem.stops.size })
    and (every visited in 1..history[0].size { history[0][visited] == unreached })
    and every day in 0..shares.size {
      follows(on(problem, day), history[day], history[day + 1], shares[day])
    }
}

// Whether no round of a share below `done` would improve a time.
spec fn is_settled(today: Problem, earlier: [TimeOut], times: [TimeOut], done: Int) -> Bool {
  every order: List<Size> {
    if exact.is_round_of(today, order, subset_of(order)) and 0 <= subset_of(order) < done {
      every visited in 0..times.size {
        if is_within(subset_of(order), visited) {
          times[visited]
            <= time_for(earlier, less(visited, subset_of(order))) + time_taken(today, order)
        }
      }
    }
  }
}

// Whether no orders for the first days take less than their subset's time.
spec fn is_least(problem: TripProblem, day_count: Int, times: [TimeOut]) -> Bool {
  every orders: List<List<Size>> {
    if orders.size == day_count
        and trip_rules.fit(problem, orders)
        and trip_rules.has_no_repeats(orders) {
      time_for(times, subset_of(joined(orders))) <= least_time_out(problem, orders)
    }
  }
}

proof fn stays_least(problem: TripProblem, day: Int, earlier: [TimeOut], times: [TimeOut]) {
  require problem.stops.size <= subset.max_stops, times.size == 1 << problem.stops.size, day >= 0
  require is_least(problem, day, earlier), is_settled(on(problem, day), earlier, times, times.size)
  claim is_least(problem, day + 1, times)

  prove every orders: List<List<Size>> {
    if orders.size == day + 1
        and trip_rules.fit(problem, orders)
        and trip_rules.has_no_repeats(orders) {
      time_for(times, subset_of(joined(orders))) <= least_time_out(problem, orders)
    }
  } by {
    trip_rules.joining_keeps_the_visits(problem, orders)
    subset.order_matches_subset(on(problem, 0), joined(orders))
    subset.joined_orders_split(on(problem, 0), joined(orders[..day]), orders[day])
    prove exact.is_round_of(on(problem, day), orders[day], subset_of(orders[day]))
  }
}

spec fn is_allowed(problem: Problem, times: [TimeOut], visited: Int) -> Bool {
  time_for(times, visited) < unreached and subset.has_required(problem, visited)
}

// Whether `best` is at least as good as a trip with this reward and time out.
spec fn is_matched(
  problem: Problem,
  times: [TimeOut],
  best: Subset?,
  reward: Int,
  time: Int,
) -> Bool {
  best is some(chosen)
    and rules.is_as_good(
      subset.earnings(problem, chosen, problem.stops.size),
      time_for(times, chosen),
      reward,
      time,
    )
}

spec fn is_best_below(problem: Problem, times: [TimeOut], best: Subset?, done: Int) -> Bool {
  (if best is some(chosen) { is_allowed(problem, times, chosen) }) and every visited in 0..done {
    if is_allowed(problem, times, visited) {
      is_matched(
        problem,
        times,
        best,
        subset.earnings(problem, visited, problem.stops.size),
        time_for(times, visited),
      )
    }
  }
}

proof fn no_trip_does_better(problem: TripProblem, times: [TimeOut], best: Subset?) {
  require trip_rules.is_valid(problem), problem.stops.size <= subset.max_stops
  require is_least(problem, problem.days.size, times)
  require is_best_below(on(problem, 0), times, best, times.size)
  claim every orders: List<List<Size>> {
    if trip_rules.is_feasible(problem, orders) {
      is_matched(
        on(problem, 0),
        times,
        best,
        trip_rules.reward_of(problem, orders),
        least_time_out(problem, orders),
      )
    }
  } by {
    trip_rules.joining_keeps_the_visits(problem, orders)
    subset.order_matches_subset(on(problem, 0), joined(orders))
    days_never_overlap(problem, orders)
  }
}

// So no trip takes as long as `unreached`.
proof fn days_never_overlap(problem: TripProblem, orders: [List<Size>]) {
  require trip_rules.is_valid(problem), trip_rules.fit(problem, orders)
  require 0 < orders.size <= problem.days.size
  claim least_time_out(problem, orders)
    <= on(problem, orders.size - 1).departure + on(problem, orders.size - 1).allowance

  if orders.size > 1 { days_never_overlap(problem, orders[..orders.size - 1]) }
}

// Whether the days from `first` on have fitting orders of all the chosen stops but those `left`.
spec fn is_shared_from(
  problem: TripProblem,
  orders: [List<Size>],
  first: Int,
  chosen: Int,
  left: Int,
) -> Bool {
  orders.size == problem.days.size
    and trip_rules.has_no_repeats(orders)
    and (every day, order in orders {
      if day < first { order.size == 0 } else { rules.fits(on(problem, day), order) }
    })
    and every stop in 0..problem.stops.size {
      holds(chosen, stop) == (holds(left, stop) or trip_rules.is_visited(orders, stop))
        and not (holds(left, stop) and trip_rules.is_visited(orders, stop))
    }
}

proof fn day_takes_its_share(
  problem: TripProblem,
  later: [List<Size>],
  orders: [List<Size>],
  day: Int,
  chosen: Int,
  left: Int,
  share: Int,
) {
  require problem.stops.size <= subset.max_stops, 0 <= day < later.size, orders.size == later.size
  require is_shared_from(problem, later, day + 1, chosen, left), is_within(share, left)
  require every other in 0..later.size { other == day or orders[other] == later[other] }
  require exact.is_round_of(on(problem, day), orders[day], share)
  claim is_shared_from(problem, orders, day, chosen, less(left, share))

  subset.splitting_loses_no_stop(left, share)
  subset.order_matches_subset(on(problem, day), orders[day])
}

// The time out of the days from `first` on.
spec fn time_from(problem: TripProblem, orders: [List<Size>], first: Int) -> Int {
  if not 0 <= first <= orders.size { return 0 }
  least_time_out(problem, orders) - least_time_out(problem, orders[..first])
}

proof fn later_days_take_as_long(
  problem: TripProblem,
  a: [List<Size>],
  b: [List<Size>],
  first: Int,
) {
  require a.size == b.size, 0 <= first <= a.size, every day in first..a.size { a[day] == b[day] }
  claim time_from(problem, a, first) == time_from(problem, b, first)

  if first < a.size {
    later_days_take_as_long(problem, a[..a.size - 1], b[..a.size - 1], first)
  }
}

proof fn all_are_shared(problem: TripProblem, orders: [List<Size>], chosen: Int) {
  require problem.stops.size <= subset.max_stops, is_shared_from(problem, orders, 0, chosen, 0)
  require subset.has_required(on(problem, 0), chosen)
  claim trip_rules.is_feasible(problem, orders)
  claim trip_rules.reward_of(problem, orders)
    == subset.earnings(on(problem, 0), chosen, problem.stops.size)

  trip_rules.joining_keeps_the_visits(problem, orders)
  subset.order_matches_subset(on(problem, 0), joined(orders))
}
