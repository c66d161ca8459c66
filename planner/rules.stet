// The terms in which the planner's claims are written. None of this is compiled.
//
// An order is a list of stops' indexes, in the order of their visits.

part proofs/rules

import ./omission { Insertion, Omission }
import ./problem { Invalid, Problem, Stop, Time }
import ./round { Round }
import ./timetable { Progress, Visit }

// Rules 1 to 6 of NOTES.md.
pub spec fn all_hold(problem: Problem, round: Round) -> Bool {
  keeps_limits(problem, round)
    and never_waits_needlessly(problem, round)
    and leaves_no_room(problem, order_of(round))
    and explains_omissions(problem, order_of(round), round.finishes, round.omitted)
}

// Whether someone could make this round, however they came by it, and however long they wait.
pub spec fn keeps_limits(problem: Problem, round: Round) -> Bool {
  round.finishes <= problem.departure + problem.allowance
    and round.sets_out >= problem.departure
    and can_be_followed(leaving_at(problem, round.sets_out), round.visits, round.finishes)
    and has_required_stops(problem, order_of(round))
    and counts_each_reward_once(problem, order_of(round), round.reward)
}

// Whether a round could take this order, and keep rules 1 to 4.
pub spec fn is_feasible(problem: Problem, order: [Size]) -> Bool {
  fits(problem, order) and has_required_stops(problem, order) and has_no_repeats(order)
}

// Rule 7: no order earns more than this, and none that earns as much ends sooner.
pub spec fn is_unbeaten(problem: Problem, reward: Int, finishes: Int) -> Bool {
  every order: List<Size> {
    if is_feasible(problem, order) and finish_time(problem, order) is some(time) {
      is_as_good(reward, finishes, reward_of(problem, order), time)
    }
  }
}

pub spec fn is_as_good(reward: Int, finishes: Int, other_reward: Int, other_finishes: Int) -> Bool {
  reward > other_reward or (reward == other_reward and finishes <= other_finishes)
}

pub spec fn is_impossible(problem: Problem) -> Bool {
  every order: List<Size> { not is_feasible(problem, order) }
}

// Rule 11: whether the order has just the required stops, by closing time and then by index. Each
// has one closing time, as a stop with one window does, or one that's always open. With several,
// the order could change as the planner drops the windows that can't be used.
//
// A lone required stop has only one order, so it may have any hours. Rule 12 needs that for a trip
// of one day, which is planned as a round.
pub spec fn is_closing_order(problem: Problem, order: [Size]) -> Bool {
  has_required_stops(problem, order)
    and (every index in order {
      problem.stops.get(index) is some(stop)
        and stop.is_required
        and (order.size == 1
          or every window in stop.hours { window.closes == closing(problem, index) })
    })
    and every j in 0..order.size {
      every i in 0..j {
        (closing(problem, order[i]), order[i]) < (closing(problem, order[j]), order[j])
      }
    }
}

pub spec fn closing(problem: Problem, index: Size) -> Time {
  stop = problem.stops.get(index) else return 0
  stop.hours.first()?.closes else 0
}

// Whether an order keeps the opening hours and the allowance.
pub spec fn fits(problem: Problem, order: [Size]) -> Bool {
  finish_time(problem, order) is some(time) and time <= problem.departure + problem.allowance
}

pub spec fn order_of(round: Round) -> [Size] { round.visits.map(visit => visit.stop) }

// The round ends as soon as this order allows from the departure, and each visit ends as soon as it
// can once the round has set out.
pub spec fn never_waits_needlessly(problem: Problem, round: Round) -> Bool {
  later = leaving_at(problem, round.sets_out)
  finish_time(problem, order_of(round)) == round.finishes and every done in 0..=round.visits.size {
    after_order(later, order_of(round)[..done]) == left_from(later, round.visits, done)
  }
}

// This is only for timing a round. The allowance counts from the problem's own departure.
pub spec fn leaving_at(problem: Problem, time: Time) -> Problem {
  Problem { ..problem, departure: time }
}

// If the round set out any later, it would break the opening hours or finish later.
pub spec fn sets_out_latest(problem: Problem, round: Round) -> Bool {
  every time: Time {
    if time > round.sets_out {
      not finishes_by(problem, time, order_of(round), round.finishes)
    }
  }
}

pub spec fn finishes_by(problem: Problem, sets_out: Time, order: [Size], finishes: Int) -> Bool {
  finish_time(leaving_at(problem, sets_out), order) is some(time) and time <= finishes
}

// Whether two rounds differ only in when they set out, and in their visits' times.
pub spec fn is_same_plan(round: Round, other: Round) -> Bool {
  order_of(other) == order_of(round)
    and identical(other, Round { ..round, sets_out: other.sets_out, visits: other.visits })
}

// The late round sets out later by just the waiting that it saves. That's all of the usual round's,
// if setting out so much later would keep the opening hours and finish at the same time.
pub spec fn saves_waiting(problem: Problem, usual: Round, late: Round) -> Bool {
  late.sets_out - problem.departure == waiting(usual.visits) - waiting(late.visits)
    and waiting(late.visits) >= 0
    and every time: Time {
      if time == problem.departure + waiting(usual.visits)
          and finish_time(leaving_at(problem, time), order_of(usual)) == usual.finishes {
        late.sets_out == time
      }
    }
}

pub spec fn waiting(visits: [Visit]) -> Int { visits.sum(visit => visit.begins - visit.arrives) }

pub spec fn has_required_stops(problem: Problem, order: [Size]) -> Bool {
  every index, stop in problem.stops {
    if stop.is_required { order.has(index) }
  }
}

pub spec fn are_stops(problem: Problem, indexes: [Size]) -> Bool {
  every index in indexes { index < problem.stops.size }
}

pub spec fn has_no_repeats(order: [Size]) -> Bool {
  every j in 0..order.size {
    every i in 0..j { order[i] != order[j] }
  }
}

pub spec fn counts_each_reward_once(problem: Problem, order: [Size], reward: Int) -> Bool {
  has_no_repeats(order) and reward == reward_of(problem, order)
}

pub spec fn reward_of(problem: Problem, order: [Size]) -> Int {
  order.sum(index => problem.stops.get(index)?.reward else 0)
}

// Wherever a rewarding stop is inserted, it breaks the opening hours or the allowance.
pub spec fn leaves_no_room(problem: Problem, order: [Size]) -> Bool {
  every index, stop in problem.stops {
    if stop.reward > 0 and not order.has(index) {
      every position in 0..=order.size {
        if finish_time(problem, inserted(order, position, index)) is some(time) {
          time > problem.departure + problem.allowance
        }
      }
    }
  }
}

// The omissions are just the stops that aren't visited, each once, with its least detour and its
// best insertion.
pub spec fn explains_omissions(
  problem: Problem,
  order: [Size],
  finishes: Int,
  omitted: [Omission],
) -> Bool {
  (every index in 0..problem.stops.size {
    order.has(index) or any omission in omitted { omission.stop == index }
  })
    and (every i in 1..omitted.size { omitted[i - 1].stop < omitted[i].stop })
    and every omission in omitted {
      omission.stop < problem.stops.size
        and not order.has(omission.stop)
        and is_least_detour(problem, order, omission.stop, omission.detour)
        and is_best_insertion(problem, order, finishes, omission.stop, omission.insertion)
    }
}

pub spec fn is_valid(problem: Problem) -> Bool {
  is_place(problem, problem.start)
    and (if problem.finish is :at_place(place) { is_place(problem, place) })
    and (every stop in problem.stops { is_place(problem, stop.place) and runs_forward(stop) })
    and rewards_add_up(problem)
}

// What the planner's own code needs of a problem. `hours.tidied` gets any valid one ready.
pub spec fn is_ready(problem: Problem) -> Bool {
  is_valid(problem) and every stop in problem.stops { has_tidy_hours(stop) }
}

// Each window has room for a visit, and they both open and close in order.
pub spec fn has_tidy_hours(stop: Stop) -> Bool {
  every later, window in stop.hours {
    window.opens + stop.visit_length <= window.closes and every earlier in 0..later {
      stop.hours[earlier].opens <= window.opens and stop.hours[earlier].closes <= window.closes
    }
  }
}

// Whether the problem really has this mistake.
pub spec fn has_mistake(problem: Problem, mistake: Invalid) -> Bool {
  match mistake {
    :unknown_start => not is_place(problem, problem.start)
    :unknown_finish => problem.finish is :at_place(place) and not is_place(problem, place)
    :unknown_place(index) =>
      problem.stops.get(index) is some(stop) and not is_place(problem, stop.place)
    :backward_window(index) => problem.stops.get(index) is some(stop) and not runs_forward(stop)
    :rewards_too_large => not rewards_add_up(problem)
    :travel_not_square | :travel_out_of_range(_, _) => false  // No such `Travel` can be made.
  }
}

pub spec fn is_place(problem: Problem, place: Int) -> Bool { 0 <= place < problem.travel.rows.size }

pub spec fn runs_forward(stop: Stop) -> Bool {
  every window in stop.hours { window.opens <= window.closes }
}

pub spec fn rewards_add_up(problem: Problem) -> Bool {
  opaque

  problem.stops.sum(stop => max(stop.reward, -stop.reward)) <= Int.max_value()
}

// A term needs a value for every input. `validate` refuses the places for which this one is 0.
pub spec fn journey(problem: Problem, from: Int, to: Int) -> Time {
  row = problem.travel.rows.get(from) else return 0
  row.get(to) else 0
}

pub spec fn journey_to_finish(problem: Problem, from: Int) -> Time {
  match problem.finish {
    :at_start => journey(problem, from, problem.start)
    :at_place(place) => journey(problem, from, place)
    :at_last_stop => 0
  }
}

// The soonest that a visit can be over, or none if no window has room for it after this arrival.
pub spec fn earliest_end(stop: Stop, arrival: Int) -> Time? {
  claim if result is some(end) {
    any window in stop.hours {
      end == max(arrival, window.opens) + stop.visit_length and end <= window.closes
    }
  }

  claim every window in stop.hours {
    if max(arrival, window.opens) + stop.visit_length <= window.closes {
      result is some(end) and end <= max(arrival, window.opens) + stop.visit_length
    }
  }

  var earliest: Time? = none
  for window in stop.hours {
    begin = max(arrival, window.opens)
    if begin > window.closes - stop.visit_length { continue }
    end = begin + stop.visit_length
    if earliest is some(other) and other <= end { continue }
    earliest = end
  }

  earliest
}

// The progress after one more visit, made as early as it can be, or none if the stop is closed.
pub spec fn after_visit(problem: Problem, before: Progress?, index: Size) -> Progress? {
  from = try before
  stop = try problem.stops.get(index)
  time = try earliest_end(stop, from.time + journey(problem, from.place, stop.place))
  Progress { place: stop.place, time }
}

pub spec fn after_order(problem: Problem, order: [Size]) -> Progress? {
  claim if result is not none { are_stops(problem, order) }

  if order.size == 0 {
    return Progress { place: problem.start, time: problem.departure }
  }

  after_visit(problem, after_order(problem, order[..order.size - 1]), order[order.size - 1])
}

// The soonest that a round in this order can end, or none if it can't keep the opening hours.
pub spec fn finish_time(problem: Problem, order: [Size]) -> Int? {
  last = try after_order(problem, order)
  last.time + journey_to_finish(problem, last.place)
}

// Whether someone could follow this timetable. It says nothing of how one is worked out.
pub spec fn can_be_followed(problem: Problem, visits: [Visit], finishes: Int) -> Bool {
  (every i in 0..visits.size {
    can_be_made(problem, left_from(problem, visits, i), visits[i])
  })
    and finishes
      == left_from(problem, visits, visits.size).time
        + journey_to_finish(problem, left_from(problem, visits, visits.size).place)
}

// Where and when the journey to the visit at this position begins.
pub spec fn left_from(problem: Problem, visits: [Visit], position: Int) -> Progress {
  match visits.get(position - 1) {
    some(visit) => Progress { place: visit.place, time: visit.leaves }
    none => Progress { place: problem.start, time: problem.departure }
  }
}

pub spec fn can_be_made(problem: Problem, from: Progress, visit: Visit) -> Bool {
  problem.stops.get(visit.stop) is some(stop)
    and visit.place == stop.place
    and visit.arrives == from.time + journey(problem, from.place, stop.place)
    and visit.arrives <= visit.begins
    and visit.leaves == visit.begins + stop.visit_length
    and any window in stop.hours {
      window.opens <= visit.begins and visit.leaves <= window.closes
    }
}

pub spec fn inserted(order: [Size], position: Int, stop: Size) -> [Size] {
  if 0 <= position <= order.size { order[..position] + [stop] + order[position..] } else { order }
}

// Whether this insertion of the stop ends the round soonest, and has the right times. It may only
// be none if no position keeps the opening hours.
pub spec fn is_best_insertion(
  problem: Problem,
  order: [Size],
  finishes: Int,
  stop: Size,
  insertion: Insertion?,
) -> Bool {
  (every position in 0..=order.size {
    if finish_time(problem, inserted(order, position, stop)) is some(time) {
      insertion is some(best) and finishes + best.extra_time <= time
    }
  })
    and if insertion is some(best) {
      best.position <= order.size
        and finish_time(problem, inserted(order, best.position, stop)) is some(time)
        and best.extra_time == time - finishes
        and best.overrun == max(time - problem.departure - problem.allowance, 0)
    }
}

// Whether this is the least that the stop adds to the round's travel and visits, at any position.
pub spec fn is_least_detour(problem: Problem, order: [Size], stop: Size, detour: Int) -> Bool {
  (every position in 0..=order.size {
    busy_time(problem, order) + detour <= busy_time(problem, inserted(order, position, stop))
  })
    and any position in 0..=order.size {
      busy_time(problem, order) + detour == busy_time(problem, inserted(order, position, stop))
    }
}

// How long a round in this order would take if every stop were always open.
pub spec fn busy_time(problem: Problem, order: [Size]) -> Int {
  busy_time_from(problem, problem.start, order)
}

pub spec fn busy_time_from(problem: Problem, from: Int, order: [Size]) -> Int {
  first = order.first() else return journey_to_finish(problem, from)
  place = place_of(problem, first)
  journey(problem, from, place)
    + (problem.stops.get(first)?.visit_length else 0)
    + busy_time_from(problem, place, order[1..])
}

pub spec fn place_of(problem: Problem, stop: Size) -> Size { problem.stops.get(stop)?.place else 0 }
