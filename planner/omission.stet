// Works out what it would take to add one more stop to a round, with the others kept in order.

import ./problem { Problem }
import ./rules
import ./timetable { Progress, set_out }

// A stop that isn't in the round.
pub data Omission {
  stop: Size,
  // The least time that it would add in travel and in its visit, if opening hours were ignored.
  detour: Int,
  // Its best position. This is none if it would miss its own or another stop's opening hours
  // wherever it went, so that no allowance would make room for it.
  insertion: Insertion?,
}

pub data Insertion {
  // The number of visits that would come before it.
  position: Size,
  // How much later the round would end. Time that's now spent waiting can absorb some of a detour.
  extra_time: Int,
  // How much more allowance that would need, or 0 if it fits.
  overrun: Int,
}

// A round that has had the stop inserted, and how far it has got.
data Trial { position: Size, progress: Progress }

// `finishes` is when the round ends without the stop.
internal fn Omission.of(problem: Problem, order: [Size], finishes: Int, stop: Size) -> Omission {
  proved require rules.is_ready(problem), rules.are_stops(problem, order)
  proved require stop < problem.stops.size, finishes >= 0
  claim result.stop == stop
  claim rules.is_least_detour(problem, order, stop, result.detour)
  claim rules.is_best_insertion(problem, order, finishes, stop, result.insertion)

  detour = least_detour(problem, order, stop)
  (position, time) = soonest_finish(problem, order, stop)
    else return Omission { stop, detour, insertion: none }

  overrun = max(time - problem.deadline(), 0)
  Omission { stop, detour, insertion: Insertion { position, extra_time: time - finishes, overrun } }
}

fn least_detour(problem: Problem, order: [Size], index: Size) -> Int {
  proved require rules.is_valid(problem), rules.are_stops(problem, order)
  proved require index < problem.stops.size
  claim rules.is_least_detour(problem, order, index, result)

  prove every position in 0..=order.size {
    rules.busy_time(problem, rules.inserted(order, position, index))
      == rules.busy_time(problem, order) + detour_at(problem, problem.start, order, index, position)
  } by {
    only_one_leg_changes(problem, problem.start, order, index, position)
  }

  stop = problem.stops[index]
  travel = problem.travel
  var from = problem.start, least = Int.max_value()
  for done, next in order {
    invariant from
      == if done == 0 { problem.start } else { rules.place_of(problem, order[done - 1]) }
    invariant every position in 0..done {
      least + stop.visit_length <= detour_at(problem, problem.start, order, index, position)
    }

    invariant if done == 0 {
      least == Int.max_value()
    } else {
      any position in 0..done {
        least + stop.visit_length == detour_at(problem, problem.start, order, index, position)
      }
    }

    to = problem.stops[next].place
    via_stop = travel.time(from, stop.place) + travel.time(stop.place, to)
    least = min(least, via_stop - travel.time(from, to))
    from = to
  }

  via_stop = travel.time(from, stop.place) + problem.last_leg(stop.place)
  min(least, via_stop - problem.last_leg(from)) + stop.visit_length
}

// The position for a stop that ends the round soonest, and the time at which it then ends.
fn soonest_finish(problem: Problem, order: [Size], stop: Size) -> (Size, Int)? {
  proved require rules.is_ready(problem), rules.are_stops(problem, order)
  proved require stop < problem.stops.size
  claim if result is some((position, time)) {
    position <= order.size
      and rules.finish_time(problem, rules.inserted(order, position, stop)) == time
  }

  claim every position in 0..=order.size {
    if rules.finish_time(problem, rules.inserted(order, position, stop)) is some(time) {
      result is some((_, soonest)) and soonest <= time
    }
  }

  // One pass tries every position. Of two trials that have left the same stop, the later one can
  // never overtake the other, so only the leader has to be followed.
  var unchanged: Progress? = set_out(problem), leader: Trial? = none
  for done, next in order {
    invariant unchanged == rules.after_order(problem, order[..done])
    invariant if leader is some(trial) {
      trial.position < done
        and after_trial(problem, order, stop, trial.position, done) == trial.progress
    }

    invariant every position in 0..done {
      if after_trial(problem, order, stop, position, done) is some(other) {
        leader is some(trial)
          and trial.progress.place == other.place
          and trial.progress.time <= other.time
      }
    }

    newcomer = begin_trial(problem, unchanged, stop, done)
    leader = earlier(advance(problem, leader, next), advance(problem, newcomer, next))
    unchanged = unchanged?.visit(problem, next)
  }

  prove every position in 0..=order.size {
    after_trial(problem, order, stop, position, order.size)
      == rules.after_order(problem, rules.inserted(order, position, stop))
  }

  // A trial with the stop at the very end leaves from a different place, so it's compared by
  // finish.
  inside = leader.map(trial => (trial.position, trial.progress.finish(problem)))
  last = begin_trial(problem, unchanged, stop, order.size) else return inside
  finishes = last.progress.finish(problem)
  if inside is some((_, time)) and time <= finishes { inside } else { (last.position, finishes) }
}

fn begin_trial(problem: Problem, before: Progress?, stop: Size, position: Size) -> Trial? {
  proved require rules.is_ready(problem), stop < problem.stops.size
  proved require if before is some(from) { rules.is_place(problem, from.place) }

  Trial { position, progress: try before?.visit(problem, stop) }
}

fn advance(problem: Problem, trial: Trial?, stop: Size) -> Trial? {
  proved require rules.is_ready(problem), stop < problem.stops.size
  proved require if trial is some(from) { rules.is_place(problem, from.progress.place) }

  before = try trial
  Trial { ..before, progress: try before.progress.visit(problem, stop) }
}

fn earlier(first: Trial?, second: Trial?) -> Trial? {
  a = first else return second
  b = second else return first
  if a.progress.time <= b.progress.time { first } else { second }
}

// What a stop adds to the leg that it's inserted in, on a way that begins at `start`.
spec fn detour_at(problem: Problem, start: Int, order: [Size], stop: Size, position: Int) -> Int {
  from = if order.get(position - 1) is some(previous) {
    rules.place_of(problem, previous)
  } else {
    start
  }

  place = rules.place_of(problem, stop)
  onward = match order.get(position) {
    some(next) => {
      to = rules.place_of(problem, next)
      rules.journey(problem, place, to) - rules.journey(problem, from, to)
    }
    none => rules.journey_to_finish(problem, place) - rules.journey_to_finish(problem, from)
  }

  rules.journey(problem, from, place) + (problem.stops.get(stop)?.visit_length else 0) + onward
}

proof fn only_one_leg_changes(
  problem: Problem,
  start: Int,
  order: [Size],
  stop: Size,
  position: Int,
) {
  require 0 <= position <= order.size
  claim rules.busy_time_from(problem, start, rules.inserted(order, position, stop))
    == rules.busy_time_from(problem, start, order)
      + detour_at(problem, start, order, stop, position)

  if position > 0 {
    only_one_leg_changes(problem, rules.place_of(problem, order[0]), order[1..], stop, position - 1)
  }
}

// The progress after the first `done` stops of an order, with one more stop inserted among them.
spec fn after_trial(
  problem: Problem,
  order: [Size],
  stop: Size,
  position: Int,
  done: Int,
) -> Progress? {
  opaque

  if not 0 <= done <= order.size { return none }
  rules.after_order(problem, rules.inserted(order[..done], position, stop))
}
