// Facts about the terms in rules.stet.

part of rules

// This holds `finish_time` to the timetables that someone could follow: it never rules out the
// order of one, and none of them ends sooner.
pub proof fn no_timetable_ends_sooner(problem: Problem, visits: [Visit], finishes: Int) {
  require can_be_followed(problem, visits, finishes)
  claim finish_time(problem, visits.map(visit => visit.stop)) is some(time) and time <= finishes

  no_timetable_is_ahead(problem, visits, finishes, visits.size)
}

// The same goes for `after_order`, and the first `done` visits.
pub proof fn no_timetable_is_ahead(problem: Problem, visits: [Visit], finishes: Int, done: Int) {
  require can_be_followed(problem, visits, finishes), 0 <= done <= visits.size
  claim after_order(problem, visits.map(visit => visit.stop)[..done]) is some(soonest)
    and soonest.place == left_from(problem, visits, done).place
    and soonest.time <= left_from(problem, visits, done).time

  if done > 0 { no_timetable_is_ahead(problem, visits, finishes, done - 1) }
}

// So what's proved of every feasible order holds for every round that keeps the limits.
pub proof fn every_round_has_a_feasible_order(problem: Problem) {
  claim every round: Round {
    if keeps_limits(problem, round) {
      is_feasible(problem, order_of(round))
        and finish_time(problem, order_of(round)) is some(time)
        and time <= round.finishes
    }
  } by {
    no_timetable_ends_sooner(problem, round.visits, round.finishes)
  }
}

pub proof fn closed_stop_spoils_order(problem: Problem, order: [Size], done: Int) {
  require 0 <= done <= order.size
  claim if after_order(problem, order[..done]) is none { after_order(problem, order) is none }

  if done < order.size {
    closed_stop_spoils_order(problem, order[..order.size - 1], done)
  }
}

pub proof fn inserting_adds_just_the_stop(order: [Size], position: Int, stop: Size) {
  require has_no_repeats(order), not order.has(stop)
  claim has_no_repeats(inserted(order, position, stop))
  claim every other in order { inserted(order, position, stop).has(other) }
}

pub proof fn no_more_visits_than_stops(problem: Problem, order: [Size]) {
  require are_stops(problem, order), has_no_repeats(order)
  claim order.size <= problem.stops.size

  pigeonhole_in_range(order, index => index, 0, problem.stops.size)
}

pub proof fn no_visit_ends_before_departure(problem: Problem, order: [Size]) {
  claim if after_order(problem, order) is some(last) { last.time >= problem.departure }

  if order.size > 0 {
    no_visit_ends_before_departure(problem, order[..order.size - 1])
  }
}
