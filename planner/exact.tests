import ./hours
import ./model
import ./problem { Stop, Travel }
import ./samples { open_between, shop, street }

test "it does as well as trying every order" {
  for seed in 0..700 {
    problem = model.odd_problem(seed, seed % 7)
    best = model.best_outcome(problem)
    match best_order(hours.tidied(problem)) {
      some(order) => expect best is not none and model.outcome(problem, order) == best
      none => expect best is none
    }
  }
}

test "two modest stops beat one rich one" {
  rich = Stop { ..shop(1, 10), visit_length: 30 }
  expect best_order(street([rich, shop(2, 6), shop(2, 6)], 50))?.sorted() == [1, 2]
}

test "a required stop is visited even at a loss" {
  chore = Stop { ..shop(2, -5), is_required: true }
  expect best_order(street([shop(1, 9), chore], 45)) == [1]
  expect best_order(street([shop(1, 9), chore], 44)) is none
}

test "a stop with a penalty is visited if it's the only way to a better one" {
  travel = Travel.of([[0, 1, 99], [99, 0, 1], [1, 99, 0]])
  expect best_order(Problem { stops: [shop(1, -1), shop(2, 5)], travel, allowance: 20 }) == [0, 1]
}

test "a stop with no reward isn't used to fill a wait" {
  expect best_order(street([shop(1, 0), open_between(shop(2), 100, 200)], 999)) == [1]
}
