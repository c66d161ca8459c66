// Why no round gets to a stop, or on from it, in less time than its `Reach` says.

part of reach

internal spec fn Reach.is_for(self, problem: Problem) -> Bool {
  are_least(problem, :departure, @there) and are_least(problem, :deadline, @onward)
}

internal spec fn Reach.holds_at_any_time(self, problem: Problem) -> Bool {
  every departure: Time {
    every allowance: Time { @is_for(Problem { ..problem, departure, allowance }) }
  }
}

internal spec fn is_in_no_round(problem: Problem, stop: Size) -> Bool {
  every order: List<Size> {
    if rules.fits(problem, order) { not order.has(stop) }
  }
}

// Whether neither the direct journey nor the way through another stop would improve on any time.
spec fn are_least(problem: Problem, end: End, times: [Time]) -> Bool {
  beat_direct_times(problem, end, times)
    and every via in 0..times.size { is_no_shortcut(problem, end, times, via) }
}

spec fn beat_direct_times(problem: Problem, end: End, times: [Time]) -> Bool {
  times.size == problem.stops.size and every index, stop in problem.stops {
    times[index] <= match end {
      :departure => rules.journey(problem, problem.start, stop.place)
      :deadline => rules.journey_to_finish(problem, stop.place)
    }
  }
}

spec fn is_no_shortcut(problem: Problem, end: End, times: [Time], via: Int) -> Bool {
  times.size == problem.stops.size and 0 <= via < times.size and every passed: Int {
    if can_pass(problem, end, problem.stops[via], times[via], passed) {
      every index, stop in problem.stops {
        times[index]
          <= passed + match end {
            :departure => rules.journey(problem, problem.stops[via].place, stop.place)
            :deadline => rules.journey(problem, stop.place, problem.stops[via].place)
          }
      }
    }
  }
}

// Whether a visit can be made between these two times from one end of the round.
spec fn can_pass(problem: Problem, end: End, stop: Stop, time: Int, passed: Int) -> Bool {
  passed <= problem.allowance and match end {
    :departure => can_end_by(stop, problem.departure + time, problem.departure + passed)
    :deadline => can_end_by(stop, problem.deadline() - passed, problem.deadline() - time)
  }
}

// Whether, in this order, the stop at this position is reached and left as far from the round's
// ends as `reach` says.
internal spec fn Reach.bounds(self, problem: Problem, order: [Size], position: Int) -> Bool {
  order.get(position) is some(index)
    and @there.get(index) is some(there)
    and @onward.get(index) is some(onward)
    and arrival(problem, order, position) is some(arrives)
    and rules.after_order(problem, order[..position + 1]) is some(left)
    and problem.departure + there <= arrives
    and left.time + onward <= problem.deadline()
}

spec fn arrival(problem: Problem, order: [Size], position: Int) -> Int? {
  index = try order.get(position)
  from = try rules.after_order(problem, order[..position])
  from.time + rules.journey(problem, from.place, rules.place_of(problem, index))
}

internal proof fn bounds_every_visit(reach: Reach, problem: Problem, order: [Size], position: Int) {
  require reach.is_for(problem), rules.fits(problem, order), 0 <= position < order.size
  claim reach.bounds(problem, order, position)

  none_arrives_sooner(reach, problem, order, position)
  none_leaves_later(reach, problem, order, position)
}

proof fn none_arrives_sooner(reach: Reach, problem: Problem, order: [Size], position: Int) {
  require reach.is_for(problem), rules.fits(problem, order), 0 <= position < order.size
  claim arrival(problem, order, position) is some(arrives)
    and problem.departure + reach.there[order[position]] <= arrives

  rules.closed_stop_spoils_order(problem, order, position)
  if position > 0 and rules.after_order(problem, order[..position]) is some(left) {
    via = order[position - 1]
    none_arrives_sooner(reach, problem, order, position - 1)
    none_leaves_later(reach, problem, order, position - 1)
    unfold can_end_by(problem.stops[via], problem.departure + reach.there[via], left.time)
  }
}

proof fn none_leaves_later(reach: Reach, problem: Problem, order: [Size], position: Int) {
  require reach.is_for(problem), rules.fits(problem, order), 0 <= position < order.size
  claim rules.after_order(problem, order[..position + 1]) is some(left)
    and left.time + reach.onward[order[position]] <= problem.deadline()
  decreases order.size - position

  rules.closed_stop_spoils_order(problem, order, position + 1)
  rules.no_visit_ends_before_departure(problem, order[..position + 1])
  if arrival(problem, order, position + 1) is some(arrives) {
    via = order[position + 1]
    none_leaves_later(reach, problem, order, position + 1)
    unfold can_end_by(problem.stops[via], arrives, problem.deadline() - reach.onward[via])
  }
}

proof fn unusable_windows_allow_no_visit(reach: Reach, problem: Problem, stop: Size) {
  require reach.is_for(problem), stop < problem.stops.size
  require every window in problem.stops[stop].hours {
    not is_usable(problem, problem.stops[stop], window, reach.there[stop], reach.onward[stop])
  }

  claim every order: List<Size> {
    if rules.fits(problem, order) { not order.has(stop) }
  } by {
    if rules.fits(problem, order) and order.find(stop) is some(position) {
      bounds_every_visit(reach, problem, order, position)
    }
  }
}
