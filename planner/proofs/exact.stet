// Why the exact solver is right. A state is a subset of visited stops and the last of them, which
// is none on setting out.
//
// The table is traceable: each of its times follows from another state's by one visit. So some
// order really has that time.
//
// The table is also settled: no visit from any state would improve another's time. So no order is
// sooner than the table says.

part of exact

spec fn Table.is_for(self, problem: Problem) -> Bool {
  rules.is_ready(problem) and @stop_count == problem.stops.size
}

spec fn Table.has_state(self, visited: Int, last: Int?) -> Bool {
  0 <= visited < 1 << @stop_count and if last is some(stop) { 0 <= stop < @stop_count }
}

spec fn cell(stop_count: Int, visited: Int, last: Int) -> Int {
  opaque

  visited * stop_count + last
}

spec fn Table.entry(self, visited: Int, last: Int) -> Entry {
  @soonest.get(cell(@stop_count, visited, last)) else unreached
}

// This is `Table.progress`, with a value for any numbers.
spec fn Table.state(self, problem: Problem, visited: Int, last: Int?) -> Progress? {
  stop = last else return if visited == 0 { set_out(problem) } else { none }
  time = @entry(visited, stop)
  if time == unreached {
    none
  } else {
    Progress { place: (try problem.stops.get(stop)).place, time }
  }
}

// Whether this is the earlier table, with the visits from one state to the first `done` stops.
spec fn Table.has_gone_on(
  self,
  earlier: Table,
  problem: Problem,
  visited: Int,
  from: Progress,
  done: Int,
) -> Bool {
  @stop_count == earlier.stop_count and every stops in 0..1 << @stop_count {
    every stop in 0..@stop_count {
      @entry(stops, stop)
        == if stop < done and not holds(visited, stop) and stops == plus(visited, stop) {
          min(earlier.entry(stops, stop), time_after(problem, from, stop))
        } else {
          earlier.entry(stops, stop)
        }
    }
  }
}

spec fn time_after(problem: Problem, from: Progress?, stop: Size) -> Int {
  opaque

  if rules.after_visit(problem, from, stop) is some(next) { Int(next.time) } else { unreached }
}

// Whether each time in the table follows from a state whose subset is at most `up_to`.
spec fn Table.is_traceable(self, problem: Problem, up_to: Int) -> Bool {
  every visited in 0..1 << @stop_count {
    every last in 0..@stop_count {
      if @entry(visited, last) != unreached {
        0 <= minus(visited, last) <= up_to and @has_source(problem, visited, last)
      }
    }
  }
}

spec fn Table.has_source(self, problem: Problem, visited: Int, last: Size) -> Bool {
  @comes_from(problem, visited, last, none)
    or any previous in 0..@stop_count { @comes_from(problem, visited, last, previous) }
}

// Whether a state's time is that of visiting its last stop straight after `previous`.
spec fn Table.comes_from(self, problem: Problem, visited: Int, last: Size, previous: Int?) -> Bool {
  before = minus(visited, last)
  0 <= before < visited
    and not holds(before, last)
    and plus(before, last) == visited
    and @entry(visited, last) == time_after(problem, @state(problem, before, previous), last)
}

// Going on from a subset changes only higher ones, so no time loses its source.
proof fn stays_traceable(
  earlier: Table,
  later: Table,
  problem: Problem,
  visited: Int,
  last: Int?,
  from: Progress,
) {
  require earlier.has_state(visited, last), earlier.state(problem, visited, last) == from
  require earlier.is_traceable(problem, visited)
  require later.has_gone_on(earlier, problem, visited, from, earlier.stop_count)
  claim later.is_traceable(problem, visited)

  lower_subsets_stay(earlier, later, problem, visited, from)
  prove every stops in 0..1 << later.stop_count {
    every stop in 0..later.stop_count {
      if later.entry(stops, stop) != unreached {
        0 <= minus(stops, stop) <= visited and later.has_source(problem, stops, stop)
      }
    }
  } by {
    if later.entry(stops, stop) == earlier.entry(stops, stop) {
      // An old time keeps its source.
      prove every previous in 0..later.stop_count {
        if earlier.comes_from(problem, stops, stop, previous) {
          later.comes_from(problem, stops, stop, previous)
        }
      }
    } else {
      subset.adding_a_stop(later.stop_count, visited, stop)

      // A new one comes from the state that was just gone on from.
      prove later.comes_from(problem, stops, stop, last)
    }
  }
}

proof fn lower_subsets_stay(
  earlier: Table,
  later: Table,
  problem: Problem,
  visited: Int,
  from: Progress,
) {
  require earlier.has_state(visited, none)
  require later.has_gone_on(earlier, problem, visited, from, earlier.stop_count)
  claim every stops in 0..=visited {
    every stop in 0..later.stop_count { later.entry(stops, stop) == earlier.entry(stops, stop) }
  }
}

// Whether an order reaches a state, at just the table's time.
spec fn Table.is_way_to(self, problem: Problem, order: [Size], visited: Int, last: Int?) -> Bool {
  opaque

  rules.has_no_repeats(order)
    and subset.subset_of(order) == visited
    and rules.after_order(problem, order) is not none
    and rules.after_order(problem, order) == @state(problem, visited, last)
}

proof fn way_goes_on(
  times: Table,
  problem: Problem,
  order: [Size],
  visited: Int,
  last: Size,
  previous: Int?,
) {
  require times.stop_count == problem.stops.size, times.has_state(visited, last)
  require times.entry(visited, last) != unreached,
    times.comes_from(problem, visited, last, previous)
  require times.is_way_to(problem, order, minus(visited, last), previous)
  claim order.size < visited and times.is_way_to(problem, order + [last], visited, last)

  subset.order_matches_subset(problem, order)
  prove (order + [last])[..order.size] == order
}

// Whether an ending's figures are the table's, and keep the allowance and the required stops.
spec fn Table.allows(self, problem: Problem, ending: Ending) -> Bool {
  @has_state(ending.visited, ending.last)
    and @end_from(problem, ending.visited, ending.last) == ending.finishes
    and ending.finishes <= problem.deadline()
    and subset.has_required(problem, ending.visited)
    and ending.reward == subset.earnings(problem, ending.visited, problem.stops.size)
}

// Whether the table has taken in each visit that could follow a state.
spec fn Table.is_settled(self, problem: Problem, visited: Int, last: Int?) -> Bool {
  opaque

  every stop in 0..@stop_count {
    holds(visited, stop)
      or @entry(plus(visited, stop), stop)
        <= time_after(problem, @state(problem, visited, last), stop)
  }
}

spec fn Table.is_settled_below(self, problem: Problem, limit: Int) -> Bool {
  @is_settled(problem, 0, none) and every visited in 1..limit {
    every last in 0..@stop_count { @is_settled(problem, visited, last) }
  }
}

spec fn Table.keeps_settled(self, earlier: Table, problem: Problem, up_to: Int) -> Bool {
  (if earlier.is_settled(problem, 0, none) { @is_settled(problem, 0, none) })
    and every visited in 1..=up_to {
      every last in 0..@stop_count {
        if earlier.is_settled(problem, visited, last) { @is_settled(problem, visited, last) }
      }
    }
}

proof fn becomes_settled(
  earlier: Table,
  later: Table,
  problem: Problem,
  visited: Int,
  last: Int?,
  from: Progress,
) {
  require earlier.has_state(visited, last), earlier.state(problem, visited, last) == from
  require later.has_gone_on(earlier, problem, visited, from, earlier.stop_count)
  claim later.is_settled(problem, visited, last)
  claim later.keeps_settled(earlier, problem, visited)

  lower_subsets_stay(earlier, later, problem, visited, from)
  prove every stops in 0..=visited {
    every stop in 0..later.stop_count {
      if not holds(stops, stop) { later.has_state(plus(stops, stop), stop) }
    }
  } by {
    subset.adding_a_stop(later.stop_count, stops, stop)
  }
}

spec fn last_of(order: [Size]) -> Int? {
  if order.size == 0 { none } else { order[order.size - 1] }
}

proof fn no_order_is_sooner(times: Table, problem: Problem, order: [Size]) {
  require times.stop_count == problem.stops.size,
    times.is_settled_below(problem, 1 << times.stop_count)
  require rules.has_no_repeats(order), rules.after_order(problem, order) is not none
  claim rules.after_order(problem, order) is some(actual)
    and times.state(problem, subset.subset_of(order), last_of(order)) is some(soonest)
    and soonest.place == actual.place
    and soonest.time <= actual.time

  if order.last() is some(last) {
    before = order[..order.size - 1]
    visited = subset.subset_of(before)
    no_order_is_sooner(times, problem, before)
    subset.order_matches_subset(problem, before)
    prove times.is_settled(problem, visited, last_of(before))
    prove not holds(visited, last)
    prove time_after(problem, times.state(problem, visited, last_of(before)), last)
      <= time_after(problem, rules.after_order(problem, before), last)
  }
}

// Whether `best` is at least as good as a round with this reward and finish, if there is one.
spec fn is_matched(best: Ending?, reward: Int, finishes: Int?) -> Bool {
  if finishes is some(time) {
    best is some(ending) and rules.is_as_good(ending.reward, ending.finishes, reward, time)
  }
}

// Whether `best` is at least as good as each round of this subset, if that has the required stops.
spec fn has_no_better(problem: Problem, visited: Int, best: Ending?) -> Bool {
  reward = subset.earnings(problem, visited, problem.stops.size)
  every order: List<Size> {
    if subset.has_required(problem, visited) and is_round_of(problem, order, visited) {
      is_matched(best, reward, rules.finish_time(problem, order))
    }
  }
}

spec fn Table.is_solved(self, problem: Problem) -> Bool {
  @is_for(problem)
    and @is_traceable(problem, 1 << @stop_count)
    and @is_settled_below(problem, 1 << @stop_count)
}

// When the round ends if it goes straight on from a state, whatever rules that breaks.
spec fn Table.end_from(self, problem: Problem, visited: Int, last: Int?) -> Int? {
  from = try @state(problem, visited, last)
  from.time + rules.journey_to_finish(problem, from.place)
}

spec fn Table.ends_no_sooner(self, problem: Problem, visited: Int, last: Int?, time: Int) -> Bool {
  if @end_from(problem, visited, last) is some(end) { end >= time }
}

proof fn ending_can_be_made(
  times: Table,
  problem: Problem,
  visited: Int,
  last: Int?,
  finishes: Int,
) {
  require times.is_for(problem), times.is_traceable(problem, 1 << times.stop_count)
  require times.has_state(visited, last), times.end_from(problem, visited, last) == finishes
  require finishes <= problem.deadline()
  claim finishes >= problem.departure and can_take(problem, visited, finishes - problem.departure)

  state_has_a_way(times, problem, visited, last)
  prove every order: List<Size> {
    if times.is_way_to(problem, order, visited, last) {
      finishes >= problem.departure and can_take(problem, visited, finishes - problem.departure)
    }
  } by {
    rules.no_visit_ends_before_departure(problem, order)
  }
}

spec fn Table.has_way_to(self, problem: Problem, visited: Int, last: Int?) -> Bool {
  any order: List<Size> { @is_way_to(problem, order, visited, last) }
}

proof fn way_exists(times: Table, problem: Problem, order: List<Size>, visited: Int, last: Int?) {
  require times.is_way_to(problem, order, visited, last), order.size <= 1 << subset.max_stops
  claim times.has_way_to(problem, visited, last)
}

proof fn state_has_a_way(times: Table, problem: Problem, visited: Int, last: Int?) {
  require times.is_for(problem), times.is_traceable(problem, 1 << times.stop_count)
  require times.has_state(visited, last), times.state(problem, visited, last) is not none
  claim times.has_way_to(problem, visited, last)
  decreases visited

  stop = last else return way_exists(times, problem, [], visited, last)
  source = range_list(0, times.stop_count)
    .find_where(tried => times.comes_from(problem, visited, stop, tried))
  prove times.has_source(problem, visited, stop)
  prove times.comes_from(problem, visited, stop, source)
  state_has_a_way(times, problem, minus(visited, stop), source)
  prove every order: List<Size> {
    if times.is_way_to(problem, order, minus(visited, stop), source) {
      times.has_way_to(problem, visited, last)
    }
  } by {
    way_goes_on(times, problem, order, visited, stop, source)
  }
}

proof fn only_one_order_is_empty(problem: Problem) {
  require problem.stops.size <= subset.max_stops
  claim every order: List<Size> {
    if is_round_of(problem, order, 0) { order.size == 0 }
  }
}
