// The required stops are fitted in on variations of the problem. This shows that what's found there
// holds for the problem itself.

part of large

spec fn has_same_ends(a: Problem, b: Problem) -> Bool {
  a.start == b.start and a.finish == b.finish and a.departure == b.departure
}

// Whether `alone` is the problem with just the stops at these indexes.
internal spec fn is_cut_down(problem: Problem, alone: Problem, kept: [Size]) -> Bool {
  has_same_ends(problem, alone)
    and identical(problem.travel, alone.travel)
    and problem.allowance == alone.allowance
    and alone.stops.size == kept.size
    and every pick, index in kept {
      index < problem.stops.size and identical(alone.stops[pick], problem.stops[index])
    }
}

internal proof fn fewer_stops_are_valid(problem: Problem, alone: Problem, kept: [Size]) {
  require rules.is_valid(problem), is_cut_down(problem, alone, kept)
  require every i in 1..kept.size { kept[i - 1] < kept[i] }
  claim rules.is_valid(alone)

  fewer_stops_offer_less(problem, alone, kept, kept.size, problem.stops.size)
}

// The first `count` of the kept stops are all among the problem's first `limit`.
proof fn fewer_stops_offer_less(
  problem: Problem,
  alone: Problem,
  kept: [Size],
  count: Int,
  limit: Int,
) {
  require is_cut_down(problem, alone, kept), every i in 1..kept.size { kept[i - 1] < kept[i] }
  require 0 <= count <= kept.size, 0 <= limit <= problem.stops.size
  require count == 0 or kept[count - 1] < limit
  claim alone.stops[..count].sum(stop => max(stop.reward, -stop.reward))
    <= problem.stops[..limit].sum(stop => max(stop.reward, -stop.reward))
  decreases limit

  if limit > 0 {
    is_kept = count > 0 and kept[count - 1] == limit - 1
    fewer_stops_offer_less(problem, alone, kept, count - Int(is_kept), limit - 1)
  }
}

// Whether `order` is `picks`, with each stop given its index in the whole problem.
internal spec fn is_renumbered(kept: [Size], picks: [Size], order: [Size]) -> Bool {
  order.size == picks.size and every position, pick in picks { kept.get(pick) == order[position] }
}

proof fn picked_stops_are_feasible(
  problem: Problem,
  alone: Problem,
  required: [Size],
  picks: [Size],
  order: [Size],
) {
  require is_cut_down(problem, alone, required), is_renumbered(required, picks, order)
  require rules.has_no_repeats(required), rules.has_required_stops(problem, required)
  require rules.is_feasible(alone, picks), every stop in alone.stops { stop.is_required }
  claim rules.is_feasible(problem, order)

  prove every pick, index in required { order.has(index) } by { prove picks.has(pick) }
}

internal spec fn is_shortened(problem: Problem, shortened: Problem) -> Bool {
  has_same_ends(problem, shortened)
    and problem.allowance == shortened.allowance
    and identical(problem.stops, shortened.stops)
    and every from in 0..problem.travel.rows.size {
      every to in 0..problem.travel.rows.size {
        rules.journey(shortened, from, to)
          == min(rules.journey(problem, from, to), problem.allowance + 1)
      }
    }
}

// A leg that was shortened still takes longer than the allowance.
internal spec fn has_same_usable_legs(problem: Problem, shortened: Problem) -> Bool {
  has_same_ends(problem, shortened)
    and identical(problem.stops, shortened.stops)
    and every from in 0..problem.travel.rows.size {
      every to in 0..problem.travel.rows.size {
        rules.journey(shortened, from, to) == rules.journey(problem, from, to)
          or rules.journey(shortened, from, to) > problem.allowance
      }
    }
}

internal proof fn no_shortened_leg_is_taken(problem: Problem, shortened: Problem, order: [Size]) {
  require rules.is_valid(problem), has_same_usable_legs(problem, shortened)
  claim if rules.after_order(shortened, order) is some(last) {
    last.time >= problem.departure
      and rules.is_place(problem, last.place)
      and (last.time > problem.deadline() or rules.after_order(problem, order) == last)
  }

  if order.size > 0 {
    no_shortened_leg_is_taken(problem, shortened, order[..order.size - 1])
  }
}
