import ./problem { Stop, Travel }
import ./samples { day_at, shop, street_trip }
import ./trip_model

test "it does as well as trying every order on every day" {
  var possible = 0
  for seed in 0..600 {
    problem = trip_model.odd_problem(seed, seed % 6, 1 + seed / 6 % 4)
    best = trip_model.best_outcome(problem)
    match best_orders(trip_problem.tidied(problem)) {
      some(orders) => expect best is not none and trip_model.outcome(problem, orders) == best
      none => expect best is none
    }

    possible += Int(best is not none)
  }

  expect possible >= 300
}

test "a stop goes on the earliest of the days that suit it equally, however many there are" {
  days = List.filled_by(1000, day => day_at(100 * day, if day < 700 { 24 } else { 25 }))
  orders = best_orders(street_trip([shop(1), shop(1)], days)) else panic("staying put fits")
  expect orders[700].size == 1 and orders[701].size == 1
}

test "two days can't use the same shortcut" {
  travel = Travel.of([[99, 1], [1, 99]])
  days = [day_at(0, 10), day_at(10, 10)]
  expect best_orders(TripProblem { stops: [shop(1, -1)], travel, days }) is none
  expect best_orders(TripProblem { stops: [shop(1, -1), shop(1, 0)], travel, days })?.sorted()
    == [[0], [1]]
}

test "the days may take twice the largest time between them" {
  travel = Travel.of([[max_time]])
  days = [day_at(0, max_time), day_at(max_time, max_time)]
  expect best_orders(TripProblem { stops: [], travel, days }) == [[], []]
}
