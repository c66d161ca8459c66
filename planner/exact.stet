// Solves a small problem exactly, by dynamic programming over the subsets of its stops.
//
// Being early never hurts, since the traveler can wait. So for each set of visited stops and each
// last stop, only the soonest time of leaving matters.

import ./problem { Problem, max_time }
import ./subset { Subset, includes, max_stops, reward_of, with_stop, without_stop }
import ./timetable { Progress, set_out }

const unreached = max_time + 1

type Table { stop_count: Size, soonest: List<Int> }

// A way to end the round, and what it earns. `last` is none if no stop is visited.
data Ending { visited: Subset, last: Size?, reward: Int, finishes: Int }

// The order that earns the most, and of those ends soonest. Returns none if no round is possible.
pub fn best_order(problem: Problem) -> List<Size>? {
  require problem.stops.size <= max_stops

  times = Table.of(problem)
  times.order_of(problem, try times.best_ending(problem))
}

fn Table.of(problem: Problem) -> Table {
  stop_count = problem.stops.size
  var times = Table { stop_count, soonest: List.filled(stop_count << stop_count, unreached) }
  times.go_on(problem, 0, set_out(problem))

  // A subset's number is lower than its supersets', so its times are final when its turn comes.
  for visited in 1..1 << stop_count {
    for last in 0..stop_count {
      if times.progress(problem, visited, last) is some(from) {
        times.go_on(problem, visited, from)
      }
    }
  }

  times
}

// Records each visit that could come next.
fn Table.go_on(edit self, problem: Problem, visited: Subset, from: Progress) {
  for stop in 0..@stop_count {
    if includes(visited, stop) { continue }
    next = from.visit(problem, stop) else continue
    edit soonest = @soonest[with_stop(visited, stop) * @stop_count + stop]
    soonest = min(soonest, next.time)
  }
}

fn Table.progress(self, problem: Problem, visited: Subset, last: Size) -> Progress? {
  time = @soonest[visited * @stop_count + last]
  if time == unreached { none } else { Progress { place: problem.stops[last].place, time } }
}

// Of endings that tie, the first wins, so a stop that brings nothing is left out.
fn Table.best_ending(self, problem: Problem) -> Ending? {
  var best: Ending? = none
  for visited in 0..1 << @stop_count {
    reward = reward_of(problem, visited) else continue
    if visited == 0 {
      finishes = set_out(problem).finish(problem)
      keep_better(edit best, problem, Ending { visited, last: none, reward, finishes })
    }

    for last in 0..@stop_count {
      finishes = @progress(problem, visited, last)?.finish(problem) else continue
      keep_better(edit best, problem, Ending { visited, last, reward, finishes })
    }
  }

  best
}

fn keep_better(edit best: Ending?, problem: Problem, ending: Ending) {
  if ending.finishes > problem.deadline() { return }
  if best is some(other) and (other.reward, -other.finishes) >= (ending.reward, -ending.finishes) {
    return
  }

  best = ending
}

// Walks back through the table, finding at each step a stop from which the next one's time follows.
fn Table.order_of(self, problem: Problem, ending: Ending) -> List<Size> {
  var order = List<Size>(), visited = ending.visited, last = ending.last
  while last is some(stop) {
    order.push(stop)
    reached = @progress(problem, visited, stop)
    visited = without_stop(visited, stop)
    last = none
    for previous in 0..@stop_count {
      if @progress(problem, visited, previous)?.visit(problem, stop) == reached { last = previous }
    }
  }

  order.reversed()
}
