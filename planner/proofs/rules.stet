// Facts about the terms in rules.stet.

part of rules

// This holds `finish_time` to the timetables that someone could follow: it never rules out the
// order of one, and none of them ends sooner.
pub proof fn no_timetable_ends_sooner(problem: Problem, visits: [Visit], finishes: Int) {
  require can_be_followed(problem, visits, finishes)
  claim finish_time(problem, visits.map(visit => visit.stop)) is some(time) and time <= finishes

  no_timetable_is_ahead(problem, visits, finishes, visits.size)
}

// The same goes for `after_order`, and the first `done` visits.
pub proof fn no_timetable_is_ahead(problem: Problem, visits: [Visit], finishes: Int, done: Int) {
  require can_be_followed(problem, visits, finishes), 0 <= done <= visits.size
  claim after_order(problem, visits.map(visit => visit.stop)[..done]) is some(soonest)
    and soonest.place == left_from(problem, visits, done).place
    and soonest.time <= left_from(problem, visits, done).time

  if done > 0 { no_timetable_is_ahead(problem, visits, finishes, done - 1) }
}

// So what's proved of every feasible order holds for every round that keeps the limits.
pub proof fn every_round_has_a_feasible_order(problem: Problem) {
  claim every round: Round {
    if keeps_limits(problem, round) {
      is_feasible(problem, order_of(round))
        and finish_time(problem, order_of(round)) is some(time)
        and time <= round.finishes
    }
  } by {
    no_late_timetable_ends_sooner(problem, round.sets_out, round.visits, round.finishes)
  }
}

// Nor does one that sets out after the departure.
pub proof fn no_late_timetable_ends_sooner(
  problem: Problem,
  sets_out: Time,
  visits: [Visit],
  finishes: Int,
) {
  require sets_out >= problem.departure
  require can_be_followed(leaving_at(problem, sets_out), visits, finishes)
  claim finish_time(problem, visits.map(visit => visit.stop)) is some(time) and time <= finishes

  no_timetable_ends_sooner(leaving_at(problem, sets_out), visits, finishes)
  leaving_later_saves_no_time(problem, sets_out, visits.map(visit => visit.stop))
}

pub proof fn leaving_later_saves_no_time(problem: Problem, sets_out: Time, order: [Size]) {
  require sets_out >= problem.departure
  claim if after_order(leaving_at(problem, sets_out), order) is some(late) {
    after_order(problem, order) is some(soon)
      and soon.place == late.place
      and soon.time <= late.time
  }

  if order.size > 0 {
    leaving_later_saves_no_time(problem, sets_out, order[..order.size - 1])
  }
}

pub proof fn latest_round_saves_waiting(problem: Problem, usual: Round, late: Round) {
  require usual.sets_out == problem.departure,
    is_same_plan(usual, late),
    sets_out_latest(problem, late)
  require can_be_followed(leaving_at(problem, usual.sets_out), usual.visits, usual.finishes)
  require can_be_followed(leaving_at(problem, late.sets_out), late.visits, late.finishes)
  claim saves_waiting(problem, usual, late)

  only_waiting_differs(problem, usual, late, usual.visits.size)
}

// Two rounds in one order spend the same time on their first `done` journeys and visits.
proof fn only_waiting_differs(problem: Problem, usual: Round, late: Round, done: Int) {
  spec usual_left = left_from(leaving_at(problem, usual.sets_out), usual.visits, done)
  spec late_left = left_from(leaving_at(problem, late.sets_out), late.visits, done)

  require order_of(usual) == order_of(late), 0 <= done <= usual.visits.size
  require can_be_followed(leaving_at(problem, usual.sets_out), usual.visits, usual.finishes)
  require can_be_followed(leaving_at(problem, late.sets_out), late.visits, late.finishes)

  claim usual_left.place == late_left.place and waiting(late.visits[..done]) >= 0
  claim usual_left.time - usual.sets_out - waiting(usual.visits[..done])
    == late_left.time - late.sets_out - waiting(late.visits[..done])

  if done > 0 { only_waiting_differs(problem, usual, late, done - 1) }
}

pub proof fn closed_stop_spoils_order(problem: Problem, order: [Size], done: Int) {
  require 0 <= done <= order.size
  claim if after_order(problem, order[..done]) is none { after_order(problem, order) is none }

  if done < order.size {
    closed_stop_spoils_order(problem, order[..order.size - 1], done)
  }
}

pub proof fn inserting_adds_just_the_stop(order: [Size], position: Int, stop: Size) {
  require has_no_repeats(order), not order.has(stop)
  claim has_no_repeats(inserted(order, position, stop))
  claim every other in order { inserted(order, position, stop).has(other) }
}

pub proof fn no_more_visits_than_stops(problem: Problem, order: [Size]) {
  require are_stops(problem, order), has_no_repeats(order)
  claim order.size <= problem.stops.size

  pigeonhole_in_range(order, index => index, 0, problem.stops.size)
}

pub proof fn no_visit_ends_before_departure(problem: Problem, order: [Size]) {
  claim if after_order(problem, order) is some(last) { last.time >= problem.departure }

  if order.size > 0 {
    no_visit_ends_before_departure(problem, order[..order.size - 1])
  }
}

pub proof fn visited_stops_have_hours(problem: Problem, order: [Size]) {
  claim if after_order(problem, order) is not none {
    every index in order {
      problem.stops.get(index) is some(stop) and stop.hours.size > 0
    }
  }

  if order.size > 0 { visited_stops_have_hours(problem, order[..order.size - 1]) }
}
