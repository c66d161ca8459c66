import ./model

test "a stop has a slot just where inserting it keeps the limits" {
  for seed in 0..400 {
    problem = model.odd_problem(seed, 10)
    var route = Route.of(problem, []) else continue
    for stop in 0..10 {
      for position in 0..=route.order.size {
        order = route.order[..position] + [stop] + route.order[position..]
        fits = model.finish_time(problem, order) is some(time)
          and time - problem.departure <= problem.allowance

        expect (route.slot_at(problem, stop, position) is not none) == fits
        expect (Route.of(problem, order) is not none) == fits
      }

      if route.cheapest_slot(problem, stop) is some(slot) { route.insert(problem, stop, slot) }
      expect model.finish_time(problem, route.order) == route.finishes
    }
  }
}
