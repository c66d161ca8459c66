import ./samples
import ./trip_exact
import ./trip_model { Outcome }
import ./trip_problem { TripProblem }

fn searched(problem: TripProblem, attempts: Size) -> Outcome {
  tidy = trip_problem.tidied(problem)
  days = List.filled_by(tidy.days.size, day => SearchDay { problem: tidy.on(day) })
  empty = Itinerary.of(days, days.map(_ => List<Size>())) else panic("staying put fits")
  orders = seek_rewards(days, empty, attempts, 0).orders()
  trip_model.outcome(problem, orders) else panic("the search keeps the limits")
}

test "it does as well as the exact solver in small towns, in reward and in time out" {
  problem = samples.town_trip(each(0..10), 11, 3, 1400, each(false, true))
  best = trip_exact.best_orders(trip_problem.tidied(problem)) else panic("staying put fits")
  expect searched(problem, 500) == trip_model.outcome(problem, best)
}

test "attempts earn more than inserting alone" {
  problem = samples.town_trip(1, 80, 4, 2000, each(false, true))
  expect searched(problem, 200).reward > searched(problem, 0).reward
}
