// Adds up rewards, and shows why no such sum overflows in a valid problem.

import ./problem { Problem, Stop }
import ./rules

internal fn total(problem: Problem, order: [Size]) -> Int {
  proved require rules.rewards_add_up(problem),
    rules.has_no_repeats(order),
    rules.are_stops(problem, order)
  claim result == rules.reward_of(problem, order)
  claim never panics

  prove every done in 0..=order.size {
    Int.min_value() <= rules.reward_of(problem, order[..done]) <= Int.max_value()
  } by {
    stay_in_range(problem, order[..done])
  }

  order.sum(index => problem.stops[index].reward)
}

internal spec fn gains(stops: [Stop]) -> Int { stops.sum(stop => max(stop.reward, 0)) }

internal spec fn losses(stops: [Stop]) -> Int { stops.sum(stop => max(-stop.reward, 0)) }

// So an order's reward fits in 64 bits, and so does its difference from another's.
internal proof fn stay_in_range(problem: Problem, order: [Size]) {
  require rules.rewards_add_up(problem),
    rules.has_no_repeats(order),
    rules.are_stops(problem, order)
  claim -losses(problem.stops) <= rules.reward_of(problem, order) <= gains(problem.stops)
  claim gains(problem.stops) >= 0 and losses(problem.stops) >= 0
  claim gains(problem.stops) + losses(problem.stops) <= Int.max_value()

  each_counts_at_most_once(problem, order, problem.stops.size)
  gains_and_losses_add_up(problem.stops)
}

proof fn gains_and_losses_add_up(stops: [Stop]) {
  claim gains(stops) + losses(stops) == stops.sum(stop => max(stop.reward, -stop.reward))

  if stops.size > 0 { gains_and_losses_add_up(stops[..stops.size - 1]) }
}

proof fn each_counts_at_most_once(problem: Problem, order: [Size], count: Int) {
  require 0 <= count <= problem.stops.size
  require rules.has_no_repeats(order), every index in order { index < count }
  claim -losses(problem.stops[..count])
    <= rules.reward_of(problem, order)
    <= gains(problem.stops[..count])

  if order.find_where(index => index == count - 1) is some(at) {
    each_counts_at_most_once(problem, order.without(at), count - 1)
  } else if count > 0 {
    each_counts_at_most_once(problem, order, count - 1)
  }
}
