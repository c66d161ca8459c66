// Solves a small problem exactly, by dynamic programming over the subsets of its stops.
//
// Being early never hurts, since the traveler can wait. So for each set of visited stops and each
// last stop, only the soonest time of leaving matters.

part proofs/exact

import ./problem { Problem, Time, max_time }
import ./rules
import ./subset { Member, StopCount, Subset, holds, includes, minus, plus, with_stop, without_stop }
import ./timetable { Progress, set_out }
import ./trip_rules { time_taken }

const unreached = max_time + 1

type Entry = Int where 0 <= it <= unreached

type Table { stop_count: StopCount, soonest: List<Entry> }
  claim @soonest.size == @stop_count << @stop_count

// A way to end the round, and what it earns. `last` is none if no stop is visited.
data Ending { visited: Subset, last: Member?, reward: Int, finishes: Int }

// The order that earns the most, and of those ends soonest. Returns none if no round is possible.
pub fn best_order(problem: Problem) -> List<Size>? {
  require problem.stops.size <= subset.max_stops
  proved require rules.is_ready(problem)
  claim never panics
  claim match result {
    some(order) => rules.is_feasible(problem, order)
      and rules.finish_time(problem, order) is some(time)
      and rules.is_unbeaten(problem, rules.reward_of(problem, order), time)
    none => rules.is_impossible(problem)
  }

  times = Table.of(problem)
  best = times.best_ending(problem)
  prove every order: List<Size> {
    if rules.is_feasible(problem, order) {
      is_matched(best, rules.reward_of(problem, order), rules.finish_time(problem, order))
    }
  } by {
    subset.order_matches_subset(problem, order)
  }

  ending = try best
  order = times.order_of(problem, ending.visited, ending.last)
  proof subset.order_matches_subset(problem, order)
  order
}

// For each subset, the least time out of a round that visits just those stops, or none if no such
// round fits. It ignores which stops are required.
internal fn least_times(problem: Problem) -> List<Time?> {
  proved require rules.is_ready(problem), problem.stops.size <= subset.max_stops
  claim result.size == 1 << problem.stops.size
  claim every visited, time in result { is_least_time(problem, visited, time) }
  claim never panics

  times = Table.of(problem)
  List.filled_by(1 << problem.stops.size, visited => times.least_time(problem, visited))
}

// The order that takes a subset's least time. Some round has to visit just those stops.
internal fn quickest_order(problem: Problem, visited: Subset) -> List<Size> {
  proved require rules.is_ready(problem), problem.stops.size <= subset.max_stops
  proved require visited < 1 << problem.stops.size
  proved require any order: List<Size> { is_round_of(problem, order, visited) }
  claim is_round_of(problem, result, visited)
  claim none_is_quicker(problem, visited, time_taken(problem, result))
  claim never panics

  // Most days of a long trip have no visits, and needn't have their table made again.
  if visited == 0 {
    proof only_one_order_is_empty(problem)
    return []
  }

  times = Table.of(problem)
  (last, _) = times.quickest_ending(problem, visited) else panic("some round visits these stops")
  times.order_of(problem, visited, last)
}

// Whether an order fits, and visits each stop of the subset once.
internal spec fn is_round_of(problem: Problem, order: [Size], visited: Int) -> Bool {
  rules.fits(problem, order) and rules.has_no_repeats(order) and subset.subset_of(order) == visited
}

// No round of the subset takes less than this, and there's no such round if it's none.
internal spec fn none_is_quicker(problem: Problem, visited: Int, time: Int?) -> Bool {
  every order: List<Size> {
    if is_round_of(problem, order, visited) {
      time is some(least) and least <= time_taken(problem, order)
    }
  }
}

internal spec fn can_take(problem: Problem, visited: Int, time: Int) -> Bool {
  opaque

  any order: List<Size> {
    is_round_of(problem, order, visited) and time_taken(problem, order) == time
  }
}

internal spec fn is_least_time(problem: Problem, visited: Int, time: Time?) -> Bool {
  match time {
    some(least) => none_is_quicker(problem, visited, least) and can_take(problem, visited, least)
    none => none_is_quicker(problem, visited, none)
  }
}

fn Table.of(problem: Problem) -> Table {
  proved require rules.is_ready(problem), problem.stops.size <= subset.max_stops
  claim result.stop_count == problem.stops.size
  claim result.is_traceable(problem, 1 << result.stop_count)
  claim result.is_settled_below(problem, 1 << result.stop_count)

  stop_count = problem.stops.size
  var times = Table { stop_count, soonest: List.filled(stop_count << stop_count, unreached) }
  times.go_on(problem, 0, none)

  // A subset's number is lower than its supersets', so its times are final when its turn comes.
  for visited in 1..1 << stop_count {
    // Some order reaches each time so far, and no visit from a lower subset would improve one.
    invariant times.stop_count == stop_count
      and times.is_traceable(problem, visited)
      and times.is_settled_below(problem, visited)

    for last in 0..stop_count { times.go_on(problem, visited, last) }
  }

  times
}

// Records each visit that could come next.
fn Table.go_on(edit self, problem: Problem, visited: Subset, last: Member?) {
  proved require @is_for(problem), @has_state(visited, last), @is_traceable(problem, visited)
  claim @stop_count == old @stop_count and @is_traceable(problem, visited)
  claim @is_settled(problem, visited, last)
  claim @keeps_settled(old self, problem, visited)

  from = @progress(problem, visited, last) else return
  for stop in 0..@stop_count {
    invariant @has_gone_on(old self, problem, visited, from, stop)

    if includes(visited, stop) { continue }
    next = from.visit(problem, stop) else continue
    proof subset.adding_a_stop(@stop_count, visited, stop)
    @record(with_stop(visited, stop), stop, next.time)
  }

  proof stays_traceable(old self, self, problem, visited, last, from)
  proof becomes_settled(old self, self, problem, visited, last, from)
}

fn Table.record(edit self, visited: Subset, last: Member, time: Time) {
  proved require @has_state(visited, last)
  claim @stop_count == old @stop_count
  claim every stops in 0..1 << @stop_count {
    every stop in 0..@stop_count {
      @entry(stops, stop)
        == if stops == visited and stop == last {
          min((old self).entry(stops, stop), time)
        } else {
          (old self).entry(stops, stop)
        }
    }
  }

  edit soonest = @soonest[visited * @stop_count + last]
  soonest = min(soonest, time)
}

// The soonest that these stops can all be left, ending with `last`. That's none for setting out.
fn Table.progress(self, problem: Problem, visited: Subset, last: Member?) -> Progress? {
  proved require @is_for(problem), @has_state(visited, last)
  claim result == @state(problem, visited, last)

  stop = last else return if visited == 0 { set_out(problem) } else { none }
  time = @soonest[visited * @stop_count + stop]
  if time == unreached { none } else { Progress { place: problem.stops[stop].place, time } }
}

// Of endings that tie, the first wins, so a stop that brings nothing is left out.
fn Table.best_ending(self, problem: Problem) -> Ending? {
  proved require @is_solved(problem)
  claim if result is some(ending) { @allows(problem, ending) }
  claim every visited in 0..1 << @stop_count { has_no_better(problem, visited, result) }

  var best: Ending? = none
  for visited in 0..1 << @stop_count {
    invariant every done in 0..visited { has_no_better(problem, done, best) }

    reward = subset.reward_of(problem, visited) else continue
    (last, finishes) = @quickest_ending(problem, visited) else continue
    if best is some(other) and (other.reward, -other.finishes) >= (reward, -finishes) { continue }
    best = Ending { visited, last, reward, finishes }
  }

  best
}

fn Table.least_time(self, problem: Problem, visited: Subset) -> Time? {
  proved require @is_solved(problem), @has_state(visited, none)
  claim is_least_time(problem, visited, result)
  claim never panics

  (last, finishes) = try @quickest_ending(problem, visited)
  proof ending_can_be_made(self, problem, visited, last, finishes)
  finishes - problem.departure
}

// The last stop with which a subset's round ends soonest, and that time, if it's in the allowance.
fn Table.quickest_ending(self, problem: Problem, visited: Subset) -> (Member?, Int)? {
  proved require @is_solved(problem), @has_state(visited, none)
  claim match result {
    some((last, finishes)) => @has_state(visited, last)
      and @end_from(problem, visited, last) == finishes
      and finishes <= problem.deadline()
      and none_is_quicker(problem, visited, finishes - problem.departure)
    none => none_is_quicker(problem, visited, none)
  }

  var best: Member? = none, soonest = problem.deadline() + 1
  if visited == 0 { soonest = set_out(problem).finish(problem) }
  for last in 0..@stop_count {
    invariant soonest > problem.deadline() or @end_from(problem, visited, best) == soonest
    invariant @ends_no_sooner(problem, visited, none, soonest)
    invariant every done in 0..last { @ends_no_sooner(problem, visited, done, soonest) }

    finishes = @progress(problem, visited, last)?.finish(problem) else continue
    if finishes < soonest { (best, soonest) = (last, finishes) }
  }

  prove every order: List<Size> {
    if is_round_of(problem, order, visited) {
      soonest - problem.departure <= time_taken(problem, order)
    }
  } by {
    no_order_is_sooner(self, problem, order)
  }

  if soonest <= problem.deadline() { (best, soonest) } else { none }
}

// Walks back through the table, finding at each step a stop from which the next one's time follows.
fn Table.order_of(self, problem: Problem, all_visited: Subset, final: Member?) -> List<Size> {
  proved require @is_for(problem), @is_traceable(problem, 1 << @stop_count)
  proved require @has_state(all_visited, final), @state(problem, all_visited, final) is not none
  claim @is_way_to(problem, result, all_visited, final)

  var order = List<Size>(), visited = all_visited, last = final
  while last is some(stop) {
    decreases visited
    invariant @has_state(visited, last) and @state(problem, visited, last) is not none
    invariant every start: List<Size> {
      if @is_way_to(problem, start, visited, last) {
        @is_way_to(problem, start + order.reversed(), all_visited, final)
      }
    }

    spec later = visited
    spec rest = order.reversed()
    order.push(stop)
    reached = @progress(problem, visited, stop)
    visited = without_stop(visited, stop)
    last = none
    for previous in 0..@stop_count {
      invariant @comes_from(problem, later, stop, last)
        or (last is none
          and every tried in 0..previous { not @comes_from(problem, later, stop, tried) })

      if @progress(problem, visited, previous)?.visit(problem, stop) == reached { last = previous }
    }

    prove @comes_from(problem, later, stop, last)
    prove every start: List<Size> {
      if @is_way_to(problem, start, visited, last) {
        @is_way_to(problem, start + order.reversed(), all_visited, final)
      }
    } by {
      way_goes_on(self, problem, start, later, stop, last)
      prove start + order.reversed() == (start + [stop]) + rest
    }
  }

  order.reversed()
}
