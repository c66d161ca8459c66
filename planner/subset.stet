// A set of stops, with a bit for each. The lemmas here let other proofs forget about the bits.

import ./problem { Problem }
import ./rules

// The exact solver's table takes 8 * n * 2^n bytes, which at this size is 3.2 GB.
pub const max_stops = 24

internal type StopCount = Int where 0 <= it <= max_stops
internal type Subset = Int where 0 <= it < 1 << max_stops
internal type Member = Int where 0 <= it < max_stops

internal fn includes(subset: Subset, stop: Member) -> Bool {
  claim result == holds(subset, stop)

  ((subset >> stop) & 1) == 1
}

internal fn with_stop(subset: Subset, stop: Member) -> Subset {
  claim result == plus(subset, stop)

  subset | (1 << stop)
}

internal fn without_stop(subset: Subset, stop: Member) -> Subset {
  claim result == minus(subset, stop)

  subset & ~(1 << stop)
}

internal fn difference(subset: Subset, part: Subset) -> Subset {
  claim result == less(subset, part) and result <= subset

  subset & ~part
}

// The next higher number that has all of a part's bits. It may be too large for a subset.
internal fn next_superset(subset: Subset, part: Subset) -> Int {
  proved require is_within(part, subset)
  claim subset < result
  claim result >= 1 << max_stops or is_within(part, result)
  claim every between in subset + 1..result { not is_within(part, between) }

  (subset + 1) | part
}

// Returns none if the subset lacks a required stop.
internal fn reward_of(problem: Problem, subset: Subset) -> Int? {
  proved require rules.rewards_add_up(problem), problem.stops.size <= max_stops
  claim never panics
  claim (result is not none) == has_required(problem, subset)
  claim if result is some(reward) { reward == earnings(problem, subset, problem.stops.size) }

  var reward = 0
  for index, stop in problem.stops {
    invariant max(reward, -reward)
      <= problem.stops[..index].sum(other => max(other.reward, -other.reward))

    if includes(subset, index) { reward += stop.reward } else if stop.is_required { return none }
  }

  reward
}

// These three are `includes`, `with_stop` and `without_stop`, with a value for any numbers.
internal spec fn holds(subset: Int, stop: Int) -> Bool {
  opaque

  are_in_range(subset, stop) and ((subset >> stop) & 1) == 1
}

internal spec fn plus(subset: Int, stop: Int) -> Int {
  opaque

  if are_in_range(subset, stop) { subset | (1 << stop) } else { subset }
}

internal spec fn minus(subset: Int, stop: Int) -> Int {
  opaque

  if are_in_range(subset, stop) { subset & ~(1 << stop) } else { subset }
}

// This is `difference`, with a value for any numbers.
internal spec fn less(subset: Int, part: Int) -> Int {
  opaque

  if is_subset(subset) and is_subset(part) { subset & ~part } else { subset }
}

internal spec fn is_within(part: Int, subset: Int) -> Bool {
  opaque

  is_subset(subset) and is_subset(part) and (subset & part) == part
}

spec fn is_subset(subset: Int) -> Bool { 0 <= subset < 1 << max_stops }

spec fn are_in_range(subset: Int, stop: Int) -> Bool {
  0 <= subset < 1 << max_stops and 0 <= stop < max_stops
}

internal spec fn subset_of(order: [Size]) -> Int {
  last = order.last() else return 0
  plus(subset_of(order[..order.size - 1]), last)
}

internal spec fn has_required(problem: Problem, subset: Int) -> Bool {
  every index, stop in problem.stops {
    if stop.is_required { holds(subset, index) }
  }
}

// What the subset earns from the first `count` stops.
internal spec fn earnings(problem: Problem, subset: Int, count: Int) -> Int {
  if count <= 0 { return 0 }
  reward = problem.stops.get(count - 1)?.reward else 0
  earnings(problem, subset, count - 1) + if holds(subset, count - 1) { reward } else { 0 }
}

internal proof fn empty_holds_nothing(stop: Int) {
  about holds(0, stop)
  claim not holds(0, stop)
}

internal proof fn adding_keeps_the_others(subset: Int, stop: Int, other: Int) {
  about holds(plus(subset, stop), other)

  require are_in_range(subset, stop)

  claim holds(plus(subset, stop), other) == (other == stop or holds(subset, other))
}

internal proof fn adding_a_stop(stop_count: StopCount, subset: Int, stop: Int) {
  require 0 <= subset < 1 << stop_count, 0 <= stop < stop_count, not holds(subset, stop)
  claim subset < plus(subset, stop) < 1 << stop_count
  claim minus(plus(subset, stop), stop) == subset
}

// An order with no repeats has the stops and the reward of its subset.
internal proof fn order_matches_subset(problem: Problem, order: [Size]) {
  require problem.stops.size <= max_stops
  require rules.has_no_repeats(order), every stop in order { stop < problem.stops.size }
  claim order.size <= subset_of(order) < 1 << problem.stops.size
  claim every stop in 0..problem.stops.size { holds(subset_of(order), stop) == order.has(stop) }
  claim earnings(problem, subset_of(order), problem.stops.size) == rules.reward_of(problem, order)

  if order.last() is some(last) {
    before = order[..order.size - 1]
    order_matches_subset(problem, before)
    adding_a_stop(problem.stops.size, subset_of(before), last)
    adding_earns_its_reward(problem, subset_of(before), last, problem.stops.size)
  }
}

proof fn adding_earns_its_reward(problem: Problem, subset: Int, stop: Int, count: Int) {
  require are_in_range(subset, stop), not holds(subset, stop)
  claim earnings(problem, plus(subset, stop), count)
    == earnings(problem, subset, count)
      + if stop < count { problem.stops.get(stop)?.reward else 0 } else { 0 }

  if count > 0 { adding_earns_its_reward(problem, subset, stop, count - 1) }
}

internal proof fn splitting_loses_no_stop(subset: Int, part: Int) {
  require is_within(part, subset)
  claim 0 <= part <= subset and 0 <= less(subset, part) <= subset
  claim every stop in 0..max_stops {
    holds(subset, stop) == (holds(part, stop) or holds(less(subset, part), stop))
      and not (holds(part, stop) and holds(less(subset, part), stop))
  }
}

// The subset of two orders that are joined splits into theirs.
internal proof fn joined_orders_split(problem: Problem, first: [Size], second: [Size]) {
  require problem.stops.size <= max_stops
  require rules.has_no_repeats(first + second), rules.are_stops(problem, first + second)
  claim is_within(subset_of(second), subset_of(first + second))
  claim less(subset_of(first + second), subset_of(second)) == subset_of(first)

  if second.last() is some(last) {
    before = second[..second.size - 1]
    joined_orders_split(problem, first, before)
    order_matches_subset(problem, first + before)
    adding_to_a_part(subset_of(first + before), subset_of(before), last)
  } else {
    prove first + second == first
    order_matches_subset(problem, first)
  }
}

proof fn adding_to_a_part(subset: Int, part: Int, stop: Int) {
  require is_within(part, subset), are_in_range(subset, stop), not holds(subset, stop)
  claim is_within(plus(part, stop), plus(subset, stop))
  claim less(plus(subset, stop), plus(part, stop)) == less(subset, part)
}
