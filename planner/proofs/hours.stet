// Why what's found with rewritten hours holds for the problem itself.

part of hours

// Whether `narrowed` is the same problem, but that its hours may allow fewer visits.
pub spec fn is_narrowed(problem: Problem, narrowed: Problem) -> Bool {
  identical(narrowed, Problem { ..problem, stops: narrowed.stops })
    and narrowed.stops.size == problem.stops.size
    and every index, stop in problem.stops { is_stop_narrowed(stop, narrowed.stops[index]) }
}

spec fn is_stop_narrowed(stop: Stop, narrowed: Stop) -> Bool {
  identical(narrowed, Stop { ..stop, hours: narrowed.hours })
    and every window in narrowed.hours { stop.hours.has(window) }
}

pub proof fn stays_feasible(problem: Problem, narrowed: Problem, order: [Size]) {
  require is_narrowed(problem, narrowed), rules.is_feasible(narrowed, order)
  claim rules.is_feasible(problem, order)

  narrowing_never_saves_time(problem, narrowed, order)
}

proof fn narrowing_never_saves_time(problem: Problem, narrowed: Problem, order: [Size]) {
  require is_narrowed(problem, narrowed)
  claim if rules.after_order(narrowed, order) is some(late) {
    rules.after_order(problem, order) is some(soon)
      and soon.place == late.place
      and soon.time <= late.time
  }

  if order.size > 0 {
    narrowing_never_saves_time(problem, narrowed, order[..order.size - 1])
  }
}
