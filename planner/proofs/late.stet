// What stays true of a problem with another departure or allowance.

part of late

spec fn finishes_by(problem: Problem, sets_out: Time, order: [Size], finishes: Int) -> Bool {
  rules.finish_time(rules.leaving_at(problem, sets_out), order) is some(time) and time <= finishes
}

proof fn stays_ready(problem: Problem, other: Problem) {
  require rules.is_ready(problem)
  require identical(other, Problem {
    ..problem,
    departure: other.departure,
    allowance: other.allowance,
  })

  claim rules.is_ready(other)

  unfold rules.rewards_add_up(problem)
  unfold rules.rewards_add_up(other)
}

proof fn allowance_changes_no_time(problem: Problem, other: Problem, order: [Size]) {
  require identical(other, Problem { ..problem, allowance: other.allowance })
  claim rules.after_order(problem, order) == rules.after_order(other, order)

  if order.size > 0 {
    allowance_changes_no_time(problem, other, order[..order.size - 1])
  }
}
