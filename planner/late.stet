// Has a finished round or trip set out later, so that it waits less. Everything else about it was
// settled from the departure, and stays as it is.

import ./problem { Problem, Time }
import ./round { Round }
import ./route as routes { Route }
import ./rules
import ./timetable { Timetable, Visit }
import ./trip { DayRound, Trip }
import ./trip_problem { TripProblem }
import ./trip_rules { as_round, on }

pub fn round(problem: Problem, take planned: Round) -> Round {
  proved require rules.is_ready(problem), rules.all_hold(problem, planned)
  claim rules.all_hold(problem, result) and rules.sets_out_latest(problem, result)
  claim rules.is_same_plan(planned, result)
  claim never panics

  timetable = latest_timetable(problem, planned.visits, planned.finishes)
  Round { ..planned, sets_out: timetable.sets_out, visits: timetable.visits }
}

pub fn trip(problem: TripProblem, take planned: Trip) -> Trip {
  proved require trip_rules.is_ready(problem), trip_rules.all_hold(problem, planned)
  claim trip_rules.all_hold(problem, result)
  claim every day, round in result.days { rules.sets_out_latest(on(problem, day), as_round(round)) }
  claim trip_rules.is_same_plan(planned, result)
  claim trip_rules.time_out(problem, result) == trip_rules.time_out(problem, planned)
  claim never panics

  days = List.filled_by(planned.days.size, day => day_round(problem.on(day), planned.days[day]))
  prove days.map(round => trip_rules.order_of(round)) == trip_rules.orders_of(planned)
  Trip { ..planned, days }
}

fn day_round(today: Problem, planned: DayRound) -> DayRound {
  proved require rules.is_ready(today), trip_rules.keeps_day(today, planned)
  proved require rules.has_no_repeats(trip_rules.order_of(planned))
  proved require rules.never_waits_needlessly(today, as_round(planned))
  claim trip_rules.keeps_day(today, result)
    and rules.never_waits_needlessly(today, as_round(result))
  claim rules.sets_out_latest(today, as_round(result))
  claim rules.is_same_plan(as_round(planned), as_round(result))
  claim never panics

  timetable = latest_timetable(today, planned.visits, planned.finishes)
  DayRound { ..planned, sets_out: timetable.sets_out, visits: timetable.visits }
}

// Sets out as late as these visits can, and still finish at the same time. That's later by all of
// their waiting, unless a stop would then be closed.
fn latest_timetable(problem: Problem, visits: [Visit], finishes: Int) -> Timetable {
  spec stops = visits.map(visit => visit.stop)

  proved require rules.is_ready(problem), rules.fits(problem, stops), rules.has_no_repeats(stops)
  proved require rules.finish_time(problem, stops) == finishes
  claim result.visits.map(visit => visit.stop) == stops and result.sets_out >= problem.departure
  claim rules.can_be_followed(rules.leaving_at(problem, result.sets_out), result.visits, finishes)
  claim every done in 0..=stops.size {
    rules.after_order(rules.leaving_at(problem, result.sets_out), stops[..done])
      == rules.left_from(rules.leaving_at(problem, result.sets_out), result.visits, done)
  }

  claim every time: Time {
    if time > result.sets_out { not rules.finishes_by(problem, time, stops, finishes) }
  }

  claim never panics

  order = visits.map(visit => visit.stop)
  sets_out = latest_departure(problem, order, finishes)
  proof rules.leaving_later_saves_no_time(problem, sets_out, order)
  Timetable.of(Problem { ..problem, departure: sets_out }, order)
    else panic("leaving late broke the opening hours")
}

fn latest_departure(problem: Problem, order: [Size], finishes: Int) -> Time {
  proved require rules.is_ready(problem), rules.fits(problem, order), rules.has_no_repeats(order)
  proved require rules.finish_time(problem, order) == finishes
  claim result >= problem.departure
  claim every time: Time {
    (time <= result) == rules.finishes_by(problem, time, order, finishes)
  }

  claim never panics

  proof rules.no_visit_ends_before_departure(problem, order)
  no_time_to_spare = Problem { ..problem, allowance: finishes - problem.departure }
  route = Route.of(no_time_to_spare, order) else panic("a round didn't fit its own time")
  prove every time: Time {
    (time <= route.latest_departure()) == rules.finishes_by(problem, time, order, finishes)
  } by {
    routes.latest_departure_decides(route, no_time_to_spare, time, order.size)
  }

  route.latest_departure()
}
