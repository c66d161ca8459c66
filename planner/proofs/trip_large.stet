// The required stops are fitted in on variations of the trip. This shows that what's found there
// holds for the trip itself.

part of trip_large

// Whether these are the trip's days, with the same required stops, and the same orders that fit.
spec fn are_days_of(problem: TripProblem, days: [SearchDay]) -> Bool {
  are_one_trip(days) and days.size == problem.days.size and every day, today in days {
    today.due is none
      and hours.is_narrowed(on(problem, day), today.problem)
      and every order: List<Size> {
        rules.fits(today.problem, order) == rules.fits(on(problem, day), order)
      }
  }
}

// Whether `relaxed` has room for an empty round, and any round of it that's on time fits the day.
spec fn is_relaxed(today: Problem, relaxed: Problem) -> Bool {
  rules.is_ready(relaxed)
    and rules.fits(relaxed, [])
    and relaxed.stops.size == today.stops.size
    and (every stop in relaxed.stops { not stop.is_required })
    and every order: List<Size> {
      if rules.finish_time(relaxed, order) is some(time) and time <= today.deadline() {
        rules.fits(today, order)
      }
    }
}

// Whether `alone` is the trip with just the stops at these indexes.
spec fn is_cut_down(problem: TripProblem, alone: TripProblem, kept: [Size]) -> Bool {
  identical(problem.days, alone.days) and large.is_cut_down(on(problem, 0), on(alone, 0), kept)
}

proof fn fewer_stops_are_ready(problem: TripProblem, alone: TripProblem, kept: [Size]) {
  require trip_rules.is_ready(problem), is_cut_down(problem, alone, kept)
  require every i in 1..kept.size { kept[i - 1] < kept[i] }
  claim trip_rules.is_ready(alone)

  prove every day in 0..problem.days.size { rules.is_ready(on(alone, day)) } by {
    large.fewer_stops_are_valid(on(problem, day), on(alone, day), kept)
  }
}

proof fn picked_stops_are_feasible(
  problem: TripProblem,
  alone: TripProblem,
  required: [Size],
  picks: [List<Size>],
  orders: [List<Size>],
) {
  require is_cut_down(problem, alone, required), orders.size == picks.size
  require every day, order in orders { large.is_renumbered(required, picks[day], order) }
  require rules.has_no_repeats(required), rules.has_required_stops(on(problem, 0), required)
  require trip_rules.is_feasible(alone, picks), every stop in alone.stops { stop.is_required }
  claim trip_rules.is_feasible(problem, orders)

  prove every day, order in orders { rules.fits(on(problem, day), order) } by {
    picks_end_alike(on(problem, day), on(alone, day), required, picks[day], order)
  }

  prove every day, order in orders {
    every pick, index in required { order.has(index) == picks[day].has(pick) }
  }
}

proof fn picks_end_alike(
  problem: Problem,
  alone: Problem,
  kept: [Size],
  picks: [Size],
  order: [Size],
) {
  require large.is_cut_down(problem, alone, kept), large.is_renumbered(kept, picks, order)
  claim rules.after_order(problem, order) == rules.after_order(alone, picks)

  if order.size > 0 {
    picks_end_alike(problem, alone, kept, picks[..order.size - 1], order[..order.size - 1])
  }
}

spec fn is_shortened(problem: TripProblem, shortened: TripProblem) -> Bool {
  identical(problem.days, shortened.days)
    and identical(problem.stops, shortened.stops)
    and every day in 0..problem.days.size {
      large.has_same_usable_legs(on(problem, day), on(shortened, day))
    }
}

proof fn no_shortened_leg_is_taken(
  problem: TripProblem,
  shortened: TripProblem,
  orders: [List<Size>],
) {
  require trip_rules.is_valid(problem), is_shortened(problem, shortened)
  require trip_rules.is_feasible(shortened, orders)
  claim trip_rules.is_feasible(problem, orders)

  prove every day, order in orders { rules.fits(on(problem, day), order) } by {
    large.no_shortened_leg_is_taken(on(problem, day), on(shortened, day), order)
  }
}
