// Solves a small trip exactly. The days only affect each other through the stops that they use up,
// so it finds each subset's least time on each day, and then shares the stops out a day at a time.

import ./exact
import ./problem { Problem, Time, max_time }
import ./subset { StopCount, Subset }
import ./trip_problem { TripProblem }

// The days don't overlap, so together they're over by the latest deadline that a day can have.
const unreached = 2 * max_time + 1

type TimeOut = Int where 0 <= it <= unreached

// The best ways to spend the days so far. For each subset, these hold the least time out in which
// to visit just those stops, and which of them that leaves for the latest day.
data Sharing { times: List<TimeOut>, latest_shares: List<Subset> }

// The orders that earn the most, and of those take the least time out. Returns none if no trip is
// possible.
pub fn best_orders(problem: TripProblem) -> List<List<Size>>? {
  // One day has nothing to share out, and has to get the same round as from `plan`.
  if problem.days.size == 1 { return [try exact.best_order(problem.on(0))] }

  var times: List<TimeOut> = List.filled(1 << problem.stops.size, unreached)
  times[0] = 0

  var shares = List<List<Subset>>()
  for day in 0..problem.days.size {
    sharing = with_day(times, exact.least_times(problem.on(day)))
    times = take sharing.times
    shares.push(sharing.latest_shares)
  }

  var left = try best_subset(problem.on(0), times)
  var orders = List.filled(problem.days.size, List<Size>())
  for day in reverse 0..problem.days.size {
    share = shares[day][left]
    orders[day] = exact.quickest_order(problem.on(day), share)
    left &= ~share
  }

  orders
}

// Of shares that tie, the first wins, so a stop isn't put off to a later day for nothing.
fn with_day(earlier: [TimeOut], today: [Time?]) -> Sharing {
  var times: List<TimeOut> = List.filled(earlier.size, unreached)
  var latest_shares: List<Subset> = List.filled(earlier.size, 0)
  for share, found in today {
    time_today = found else continue

    // This counts down through the subsets of the other stops.
    others = (earlier.size - 1) & ~share
    var before = others
    loop {
      time = earlier[before] + time_today
      if time < times[before | share] {
        times[before | share] = time
        latest_shares[before | share] = share
      }

      if before == 0 { break }
      before = (before - 1) & others
    }
  }

  Sharing { times, latest_shares }
}

// Of subsets that tie, the first wins, so a stop that brings nothing is left out.
fn best_subset(problem: Problem, times: [TimeOut]) -> Subset? {
  var best: Subset? = none, most = 0
  for visited, time in times {
    if time == unreached { continue }
    reward = subset.reward_of(problem, visited) else continue
    if best is some(other) and (most, -times[other]) >= (reward, -time) { continue }
    (best, most) = (visited, reward)
  }

  best
}
