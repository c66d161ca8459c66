// Why what's found with rewritten hours holds for the problem itself.

part of hours

// Whether `narrowed` is the same problem, but that its hours may allow fewer visits.
pub spec fn is_narrowed(problem: Problem, narrowed: Problem) -> Bool {
  identical(narrowed, Problem { ..problem, stops: narrowed.stops })
    and narrowed.stops.size == problem.stops.size
    and every index, stop in problem.stops { is_stop_narrowed(stop, narrowed.stops[index]) }
}

spec fn is_stop_narrowed(stop: Stop, narrowed: Stop) -> Bool {
  identical(narrowed, Stop { ..stop, hours: narrowed.hours })
    and every window in narrowed.hours { stop.hours.has(window) }
}

proof fn narrowing_never_saves_time(problem: Problem, narrowed: Problem, order: [Size]) {
  require is_narrowed(problem, narrowed)
  claim if rules.after_order(narrowed, order) is some(late) {
    rules.after_order(problem, order) is some(soon)
      and soon.place == late.place
      and soon.time <= late.time
  }

  if order.size > 0 {
    narrowing_never_saves_time(problem, narrowed, order[..order.size - 1])
  }
}

spec fn keeps_usable_windows(problem: Problem, narrowed: Problem, least: Reach) -> Bool {
  least.is_for(problem) and is_narrowed(problem, narrowed) and every index, stop in problem.stops {
    every window in stop.hours {
      if reach.is_usable(problem, stop, window, least.there[index], least.onward[index]) {
        narrowed.stops[index].hours.has(window)
      }
    }
  }
}

proof fn same_orders_fit(problem: Problem, narrowed: Problem, least: Reach) {
  require keeps_usable_windows(problem, narrowed, least)
  claim every order: List<Size> { rules.fits(narrowed, order) == rules.fits(problem, order) } by {
    narrowing_never_saves_time(problem, narrowed, order)
    if rules.fits(problem, order) {
      narrowing_delays_no_visit(problem, narrowed, least, order, order.size)
    }
  }
}

proof fn narrowing_delays_no_visit(
  problem: Problem,
  narrowed: Problem,
  least: Reach,
  order: [Size],
  done: Int,
) {
  require keeps_usable_windows(problem, narrowed, least)
  require rules.fits(problem, order), 0 <= done <= order.size
  claim rules.after_order(narrowed, order[..done]) == rules.after_order(problem, order[..done])

  if done > 0 {
    reach.bounds_every_visit(least, problem, order, done - 1)
    narrowing_delays_no_visit(problem, narrowed, least, order, done - 1)
  }
}

pub proof fn closing_order_stays(problem: Problem, narrowed: Problem) {
  require is_narrowed(problem, narrowed)
  claim every order: List<Size> {
    if rules.is_closing_order(problem, order) and rules.fits(narrowed, order) {
      rules.is_closing_order(narrowed, order)
    }
  } by {
    rules.visited_stops_have_hours(narrowed, order)
  }
}

// Whether `tidy` is the same problem, with hours that allow just the same visits.
pub spec fn is_equivalent(problem: Problem, tidy: Problem) -> Bool {
  is_narrowed(problem, tidy)
    and every index, stop in problem.stops { loses_no_visit(stop, tidy.stops[index]) }
}

spec fn loses_no_visit(stop: Stop, tidy: Stop) -> Bool {
  every window in stop.hours {
    if window.opens + stop.visit_length <= window.closes { is_covered(window, tidy.hours) }
  }
}

spec fn is_covered(window: Window, hours: [Window]) -> Bool {
  any wider in hours {
    wider.opens <= window.opens and window.closes <= wider.closes
  }
}

pub proof fn orders_fare_alike(problem: Problem, tidy: Problem) {
  require is_equivalent(problem, tidy)
  claim every order: List<Size> {
    rules.is_feasible(problem, order) == rules.is_feasible(tidy, order)
      and rules.finish_time(problem, order) == rules.finish_time(tidy, order)
      and rules.reward_of(problem, order) == rules.reward_of(tidy, order)
  } by {
    visits_end_alike(problem, tidy, order)
  }
}

pub proof fn order_is_timed_alike(problem: Problem, tidy: Problem, order: [Size]) {
  require is_equivalent(problem, tidy)
  claim rules.after_order(problem, order) == rules.after_order(tidy, order)
  claim rules.finish_time(problem, order) == rules.finish_time(tidy, order)
  claim rules.busy_time(problem, order) == rules.busy_time(tidy, order)

  visits_end_alike(problem, tidy, order)
  busy_times_are_alike(problem, tidy, problem.start, order)
}

pub proof fn rules_still_hold(problem: Problem, tidy: Problem, round: Round) {
  require is_equivalent(problem, tidy), rules.all_hold(tidy, round)
  claim rules.all_hold(problem, round)
  claim if rules.sets_out_latest(tidy, round) { rules.sets_out_latest(problem, round) }

  orders_fare_alike(problem, tidy)
  round_is_timed_alike(problem, tidy, round)
  prove every order: List<Size> {
    rules.after_order(problem, order) == rules.after_order(tidy, order)
      and rules.busy_time(problem, order) == rules.busy_time(tidy, order)
  } by {
    order_is_timed_alike(problem, tidy, order)
  }
}

pub proof fn round_is_timed_alike(problem: Problem, tidy: Problem, round: Round) {
  spec later = rules.leaving_at(problem, round.sets_out)
  spec later_tidy = rules.leaving_at(tidy, round.sets_out)

  require is_equivalent(problem, tidy)
  require rules.can_be_followed(later_tidy, round.visits, round.finishes)
  require rules.never_waits_needlessly(tidy, round)

  claim rules.can_be_followed(later, round.visits, round.finishes)
  claim rules.never_waits_needlessly(problem, round)
  claim if rules.sets_out_latest(tidy, round) { rules.sets_out_latest(problem, round) }

  prove every done in 0..=round.visits.size {
    rules.after_order(later, rules.order_of(round)[..done])
      == rules.after_order(later_tidy, rules.order_of(round)[..done])
  } by {
    visits_end_alike(later, later_tidy, rules.order_of(round)[..done])
  }

  prove every time: Time {
    rules.finish_time(rules.leaving_at(problem, time), rules.order_of(round))
      == rules.finish_time(rules.leaving_at(tidy, time), rules.order_of(round))
  } by {
    order_is_timed_alike(
      rules.leaving_at(problem, time),
      rules.leaving_at(tidy, time),
      rules.order_of(round),
    )
  }
}

proof fn visits_end_alike(problem: Problem, tidy: Problem, order: [Size]) {
  require is_equivalent(problem, tidy)
  claim rules.after_order(problem, order) == rules.after_order(tidy, order)

  if order.size > 0 { visits_end_alike(problem, tidy, order[..order.size - 1]) }
}

proof fn busy_times_are_alike(problem: Problem, tidy: Problem, from: Int, order: [Size]) {
  require is_narrowed(problem, tidy)
  claim rules.busy_time_from(problem, from, order) == rules.busy_time_from(tidy, from, order)

  if order.size > 0 {
    busy_times_are_alike(problem, tidy, rules.place_of(problem, order[0]), order[1..])
  }
}
