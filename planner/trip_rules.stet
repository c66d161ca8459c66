// The terms in which the claims about trips are written. None of this is compiled.
//
// A day is known by its index. A trip's orders are a list with one order of stops for each day.

part proofs/trip_rules

import ./problem { Invalid, Problem }
import ./rewards
import ./round { Round }
import ./rules
import ./trip { DayRound, Trip }
import ./trip_omission { TripInsertion, TripOmission }
import ./trip_problem { Day, InvalidDays, TripProblem }

// Rules 1 to 6 of NOTES.md.
pub spec fn all_hold(problem: TripProblem, trip: Trip) -> Bool {
  keeps_limits(problem, trip)
    and (every day, round in trip.days {
      rules.never_waits_needlessly(on(problem, day), as_round(round))
    })
    and leaves_no_room(problem, orders_of(trip))
    and explains_omissions(problem, orders_of(trip), trip.omitted)
}

// Whether someone could make this trip, however they came by it, and however long they wait.
pub spec fn keeps_limits(problem: TripProblem, trip: Trip) -> Bool {
  trip.days.size == problem.days.size
    and (every day, round in trip.days { keeps_day(on(problem, day), round) })
    and has_no_repeats(orders_of(trip))
    and has_required_stops(problem, orders_of(trip))
    and trip.reward == reward_of(problem, orders_of(trip))
}

pub spec fn keeps_day(today: Problem, round: DayRound) -> Bool {
  round.finishes <= today.departure + today.allowance
    and round.sets_out >= today.departure
    and rules.can_be_followed(rules.leaving_at(today, round.sets_out), round.visits, round.finishes)
    and round.reward == rules.reward_of(today, order_of(round))
}

// Whether two trips differ only in when their days set out, and in their visits' times.
pub spec fn is_same_plan(trip: Trip, other: Trip) -> Bool {
  identical(other, Trip { ..trip, days: other.days })
    and other.days.size == trip.days.size
    and every day, round in trip.days {
      rules.is_same_plan(as_round(round), as_round(other.days[day]))
    }
}

// Whether a trip could take these orders, and keep rules 1 to 4.
pub spec fn is_feasible(problem: TripProblem, orders: [List<Size>]) -> Bool {
  orders.size == problem.days.size
    and fit(problem, orders)
    and has_no_repeats(orders)
    and has_required_stops(problem, orders)
}

// Rule 12: whether a trip could take these orders, in which a day has one required stop or no
// visits.
pub spec fn give_a_day_each(problem: TripProblem, orders: [List<Size>]) -> Bool {
  is_feasible(problem, orders) and every order in orders {
    order.size <= 1 and every stop in order { problem.stops.get(stop)?.is_required == true }
  }
}

// Rule 7: no orders earn more than these, and none that earn as much take less time out.
pub spec fn are_unbeaten(problem: TripProblem, orders: [List<Size>]) -> Bool {
  every others: List<List<Size>> {
    if is_feasible(problem, others) {
      rules.is_as_good(
        reward_of(problem, orders),
        least_time_out(problem, orders),
        reward_of(problem, others),
        least_time_out(problem, others),
      )
    }
  }
}

pub spec fn is_impossible(problem: TripProblem) -> Bool {
  every orders: List<List<Size>> { not is_feasible(problem, orders) }
}

pub spec fn time_out(problem: TripProblem, trip: Trip) -> Int {
  trip.days.sum(round => round.finishes) - problem.days.sum(day => day.departure)
}

// The time out of the first days, in these orders, with each visit as early as it can be.
pub spec fn least_time_out(problem: TripProblem, orders: [List<Size>]) -> Int {
  if orders.size == 0 { return 0 }
  last = orders.size - 1
  least_time_out(problem, orders[..last]) + time_taken(on(problem, last), orders[last])
}

pub spec fn time_taken(today: Problem, order: [Size]) -> Int {
  (rules.finish_time(today, order) else 0) - today.departure
}

// One day, as the problem of a round. A term needs a value for every input, even a day that the
// trip doesn't have.
pub spec fn on(problem: TripProblem, day: Int) -> Problem {
  today = problem.days.get(day) else Day { allowance: 0 }
  Problem {
    stops: problem.stops,
    travel: problem.travel,
    allowance: today.allowance,
    departure: today.departure,
    start: today.start,
    finish: today.finish,
  }
}

pub spec fn as_round(day: DayRound) -> Round {
  Round {
    sets_out: day.sets_out,
    visits: day.visits,
    finishes: day.finishes,
    reward: day.reward,
    omitted: [],
    is_exact: false,
  }
}

pub spec fn order_of(round: DayRound) -> List<Size> { round.visits.map(visit => visit.stop) }

pub spec fn orders_of(trip: Trip) -> [List<Size>] { trip.days.map(round => order_of(round)) }

// Whether each order keeps the opening hours and its day's allowance.
pub spec fn fit(problem: TripProblem, orders: [List<Size>]) -> Bool {
  every day, order in orders { rules.fits(on(problem, day), order) }
}

pub spec fn is_visited(orders: [List<Size>], stop: Size) -> Bool {
  any day in 0..orders.size { orders[day].has(stop) }
}

// No stop is visited twice on one day, or on two days.
pub spec fn has_no_repeats(orders: [List<Size>]) -> Bool {
  every day, order in orders {
    rules.has_no_repeats(order) and every earlier in 0..day {
      every stop in order { not orders[earlier].has(stop) }
    }
  }
}

pub spec fn has_required_stops(problem: TripProblem, orders: [List<Size>]) -> Bool {
  every index, stop in problem.stops {
    if stop.is_required { is_visited(orders, index) }
  }
}

pub spec fn reward_of(problem: TripProblem, orders: [List<Size>]) -> Int {
  orders.sum(order => rules.reward_of(on(problem, 0), order))
}

// Wherever a rewarding stop is inserted, it breaks the opening hours or that day's allowance.
pub spec fn leaves_no_room(problem: TripProblem, orders: [List<Size>]) -> Bool {
  every index, stop in problem.stops {
    if stop.reward > 0 and not is_visited(orders, index) {
      every day, order in orders {
        every position in 0..=order.size {
          not rules.fits(on(problem, day), rules.inserted(order, position, index))
        }
      }
    }
  }
}

// The omissions are just the stops that aren't visited, each once and in order, with its least
// detour and its best insertion.
pub spec fn explains_omissions(
  problem: TripProblem,
  orders: [List<Size>],
  omitted: [TripOmission],
) -> Bool {
  lists_omitted_stops(problem, orders, omitted) and every omission in omitted {
    is_least_detour(problem, orders, omission.stop, omission.detour)
      and is_best_insertion(problem, orders, omission.stop, omission.insertion)
  }
}

pub spec fn lists_omitted_stops(
  problem: TripProblem,
  orders: [List<Size>],
  omitted: [TripOmission],
) -> Bool {
  (every index in 0..problem.stops.size {
    is_visited(orders, index) or any i in 0..omitted.size { omitted[i].stop == index }
  })
    and (every i in 1..omitted.size { omitted[i - 1].stop < omitted[i].stop })
    and every omission in omitted {
      omission.stop < problem.stops.size and not is_visited(orders, omission.stop)
    }
}

// Whether this is the least that the stop adds to any day's travel and visits, at any position.
pub spec fn is_least_detour(
  problem: TripProblem,
  orders: [List<Size>],
  stop: Size,
  detour: Int,
) -> Bool {
  (every day, order in orders {
    every position in 0..=order.size {
      detour <= detour_at(on(problem, day), order, position, stop)
    }
  })
    and any day in 0..orders.size {
      rules.is_least_detour(on(problem, day), orders[day], stop, detour)
    }
}

pub spec fn detour_at(today: Problem, order: [Size], position: Int, stop: Size) -> Int {
  rules.busy_time(today, rules.inserted(order, position, stop)) - rules.busy_time(today, order)
}

// Whether this insertion counts, has the right figures, and ranks first of those that count. It may
// only be none if none does.
pub spec fn is_best_insertion(
  problem: TripProblem,
  orders: [List<Size>],
  stop: Size,
  insertion: TripInsertion?,
) -> Bool {
  (every day, order in orders { is_unbeaten_on(problem, day, order, stop, insertion) })
    and if insertion is some(best) {
      orders.get(best.day) is some(order) and is_insertion(problem, order, stop, best)
    }
}

pub spec fn is_unbeaten_on(
  problem: TripProblem,
  day: Int,
  order: [Size],
  stop: Size,
  insertion: TripInsertion?,
) -> Bool {
  every position in 0..=order.size {
    if ends_with(problem, day, order, position, stop) is some(time) {
      insertion is some(best)
        and (best.overrun, best.extra_time, Int(best.day))
          <= (overrun(on(problem, day), time), extra_time(on(problem, day), order, time), day)
    }
  }
}

pub spec fn is_insertion(
  problem: TripProblem,
  order: [Size],
  stop: Size,
  insertion: TripInsertion,
) -> Bool {
  insertion.position <= order.size
    and ends_with(problem, insertion.day, order, insertion.position, stop) is some(time)
    and insertion.extra_time == extra_time(on(problem, insertion.day), order, time)
    and insertion.overrun == overrun(on(problem, insertion.day), time)
}

// When a day ends with a stop inserted, or none if that insertion doesn't count.
pub spec fn ends_with(
  problem: TripProblem,
  day: Int,
  order: [Size],
  position: Int,
  stop: Size,
) -> Int? {
  time = try rules.finish_time(on(problem, day), rules.inserted(order, position, stop))
  if problem.days.get(day + 1) is some(next) and time > next.departure { none } else { time }
}

pub spec fn extra_time(today: Problem, order: [Size], time: Int) -> Int {
  time - (rules.finish_time(today, order) else 0)
}

pub spec fn overrun(today: Problem, time: Int) -> Int {
  max(time - today.departure - today.allowance, 0)
}

pub spec fn is_valid(problem: TripProblem) -> Bool {
  problem.days.size > 0
    and (every day in 0..problem.days.size { rules.is_valid(on(problem, day)) })
    and every day in 1..problem.days.size { departs_in_turn(problem, day) }
}

pub spec fn departs_in_turn(problem: TripProblem, day: Int) -> Bool {
  on(problem, day - 1).departure + on(problem, day - 1).allowance <= on(problem, day).departure
}

// What the planner's own code needs of a trip. `trip_problem.tidied` gets any valid one ready.
pub spec fn is_ready(problem: TripProblem) -> Bool {
  is_valid(problem) and every day in 0..problem.days.size { rules.is_ready(on(problem, day)) }
}

// Whether the days really have this mistake.
pub spec fn has_mistake_in_days(problem: TripProblem, mistake: InvalidDays) -> Bool {
  match mistake {
    :no_days => problem.days.size == 0
    :unknown_start(day) =>
      day < problem.days.size and rules.has_mistake(on(problem, day), :unknown_start)
    :unknown_finish(day) =>
      day < problem.days.size and rules.has_mistake(on(problem, day), :unknown_finish)
    :departs_too_soon(day) => 0 < day < problem.days.size and not departs_in_turn(problem, day)
  }
}

// An unknown start or finish has to be reported with its day.
pub spec fn has_mistake_in_stops(problem: TripProblem, mistake: Invalid) -> Bool {
  mistake is not (:unknown_start | :unknown_finish) and rules.has_mistake(on(problem, 0), mistake)
}
