import ./hours
import ./model

test "a stop has a slot just where inserting it keeps the limits" {
  for seed in 0..400 {
    problem = model.odd_problem(seed, 10)
    tidy = hours.tidied(problem)
    var route = Route.of(tidy, []) else continue
    for stop in 0..10 {
      for position in 0..=route.order.size {
        order = route.order[..position] + [stop] + route.order[position..]
        fits = model.finish_time(problem, order) is some(time)
          and time - problem.departure <= problem.allowance

        expect (route.slot_at(tidy, stop, position) is not none) == fits
        expect (Route.of(tidy, order) is not none) == fits
      }

      if route.cheapest_slot(tidy, stop) is some(slot) { route.insert(tidy, stop, slot) }
      expect model.finish_time(problem, route.order) == route.finishes
    }
  }
}
