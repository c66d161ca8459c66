// Solves a small trip exactly. The days only affect each other through the stops that they use up,
// so it finds each subset's least time on each day, and then shares the stops out a day at a time.

part proofs/trip_exact

import ./exact
import ./problem { Problem, Time, max_time }
import ./rules
import ./subset { Subset, difference, holds, is_within, less, next_superset, subset_of }
import ./trip_problem { TripProblem }
import ./trip_rules { joined, least_time_out, on, time_taken }

// The days don't overlap, so together they're over by the latest deadline that a day can have.
const unreached = 2 * max_time + 1

type TimeOut = Int where 0 <= it <= unreached

// The best ways to spend the days so far. For each subset, these hold the least time out in which
// to visit just those stops, and which of them that leaves for the latest day.
data Sharing { times: List<TimeOut>, latest_shares: List<Subset> }

// The orders that earn the most, and of those take the least time out. Returns none if no trip is
// possible.
pub fn best_orders(problem: TripProblem) -> List<List<Size>>? {
  proved require trip_rules.is_ready(problem), problem.stops.size <= subset.max_stops
  claim never panics
  claim match result {
    some(orders) =>
      trip_rules.is_feasible(problem, orders) and trip_rules.are_unbeaten(problem, orders)
    none => trip_rules.is_impossible(problem)
  }

  // One day has nothing to share out, and has to get the same round as from `plan`.
  if problem.days.size == 1 {
    order = try exact.best_order(problem.on(0))
    return [order]
  }

  var times: List<TimeOut> = List.filled(1 << problem.stops.size, unreached)
  times[0] = 0

  var shares = List<List<Subset>>()
  spec var history: List<List<TimeOut>> = [times]
  for day in 0..problem.days.size {
    invariant shares.size == day
      and is_traceable(problem, history, shares)
      and history[day] == times

    // No orders for the days so far take less than their subset's time.
    invariant is_least(problem, day, times)

    sharing = with_day(problem.on(day), times)
    proof stays_least(problem, day, times, sharing.times)
    times = take sharing.times
    shares.push(sharing.latest_shares)
    spec history = history + [times]
  }

  best = best_subset(problem.on(0), times)
  proof no_trip_does_better(problem, times, best)
  orders_of(problem, shares, try best, proof_only(history))
}

fn with_day(today: Problem, earlier: [TimeOut]) -> Sharing {
  proved require rules.is_ready(today), today.stops.size <= subset.max_stops
  proved require earlier.size == 1 << today.stops.size
  claim follows(today, earlier, result.times, result.latest_shares)
  claim is_settled(today, earlier, result.times, earlier.size)
  claim never panics

  var sharing = Sharing {
    times: List.filled(earlier.size, unreached),
    latest_shares: List.filled(earlier.size, 0),
  }

  for share, found in exact.least_times(today) {
    if found is some(time) { sharing.try_share(earlier, share, time) }
  }

  sharing
}

// Tries giving these stops to the latest day, in each subset that has them. Of shares that tie, the
// first wins, so a stop isn't put off to a later day for nothing.
fn Sharing.try_share(edit self, earlier: [TimeOut], share: Subset, time_taken_today: Time) {
  proved require @times.size == earlier.size, @latest_shares.size == earlier.size
  proved require share < earlier.size <= 1 << subset.max_stops
  claim @has_tried(old self, earlier, share, time_taken_today, earlier.size)
  claim never panics

  var visited: Int = share
  while visited < earlier.size {
    invariant visited >= 0 and (visited >= earlier.size or is_within(share, visited))
    invariant @has_tried(old self, earlier, share, time_taken_today, visited)

    time = earlier[difference(visited, share)] + time_taken_today
    if time < @times[visited] {
      @times[visited] = time
      @latest_shares[visited] = share
    }

    visited = next_superset(visited, share)
  }
}

// Of subsets that tie, the first wins, so a stop that brings nothing is left out.
fn best_subset(problem: Problem, times: [TimeOut]) -> Subset? {
  proved require rules.is_valid(problem), problem.stops.size <= subset.max_stops
  proved require times.size == 1 << problem.stops.size
  claim is_best_below(problem, times, result, times.size)
  claim never panics

  var best: Subset? = none, most = 0
  for visited, time in times {
    invariant if best is some(chosen) {
      most == subset.earnings(problem, chosen, problem.stops.size)
    }

    if time == unreached { continue }
    reward = subset.reward_of(problem, visited) else continue
    if best is some(other) and (most, -times[other]) >= (reward, -time) { continue }
    (best, most) = (visited, reward)
  }

  best
}

// Walks back through the days, giving each its share of the stops that are left.
fn orders_of(
  problem: TripProblem,
  shares: [List<Subset>],
  chosen: Subset,
  history: ProofOnly<List<List<TimeOut>>>,
) -> List<List<Size>> {
  proved require trip_rules.is_ready(problem), problem.stops.size <= subset.max_stops
  proved require shares.size == problem.days.size, is_traceable(problem, history, shares)
  proved require time_for(history[shares.size], chosen) < unreached
  proved require subset.has_required(on(problem, 0), chosen)
  claim trip_rules.is_feasible(problem, result)
  claim trip_rules.reward_of(problem, result)
    == subset.earnings(on(problem, 0), chosen, problem.stops.size)
  claim least_time_out(problem, result) <= time_for(history[shares.size], chosen)
  claim never panics

  var orders = List.filled(shares.size, List<Size>()), left = chosen
  for day in reverse 0..shares.size {
    invariant is_shared_from(problem, orders, day, chosen, left)
    invariant time_for(history[day], left) < unreached
    invariant time_for(history[day], left) + time_from(problem, orders, day)
      <= time_for(history[shares.size], chosen)

    prove follows(on(problem, day), history[day], history[day + 1], shares[day])
    share = shares[day][left]
    proof subset.splitting_loses_no_stop(left, share)
    prove exact.can_take(
      on(problem, day),
      share,
      history[day + 1][left] - history[day][less(left, share)],
    )
    spec later = orders
    orders[day] = exact.quickest_order(problem.on(day), share)
    proof day_takes_its_share(problem, later, orders, day, chosen, left, share)
    proof later_days_take_as_long(problem, later, orders, day + 1)
    left = difference(left, share)
  }

  proof all_are_shared(problem, orders, chosen)
  orders
}
