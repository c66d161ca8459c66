import ./exact
import ./model
import ./samples

fn searched(problem: Problem, attempts: Size) -> Route {
  empty = Route.of(problem, []) else panic("staying put fits")
  improve(problem, empty, attempts, 0, _ => false)
}

test "it earns as much as the exact solver in small towns" {
  problem = samples.town(each(0..10), 11, 2000, each(false, true))
  best = exact.best_order(problem) else panic("staying put fits")
  expect model.outcome(problem, searched(problem, 500).order)?.reward
    == model.outcome(problem, best)?.reward
}

test "attempts earn more than inserting alone" {
  problem = samples.town(1, 80, 4000, each(false, true))
  expect searched(problem, 300).reward > searched(problem, 0).reward
}
