// Puts times to an order of stops, with each visit as early as it can be.

import ./problem { Problem, Time }
import ./rules

// Any time between `arrives` and `begins` is spent waiting for the stop to open.
pub data Visit { stop: Size, place: Size, arrives: Time, begins: Time, leaves: Time }

internal data Timetable { sets_out: Time, visits: List<Visit>, finishes: Int }

// How far a round has got: where the traveler is, and when they're free to move on.
pub data Progress { place: Size, time: Time }

internal fn set_out(problem: Problem) -> Progress {
  Progress { place: problem.start, time: problem.departure }
}

// Travels to a stop and visits it. Returns none if it's closed by then.
internal fn Progress.visit(self, problem: Problem, index: Size) -> Progress? {
  proved require rules.is_ready(problem),
    rules.is_place(problem, @place),
    index < problem.stops.size
  claim result == rules.after_visit(problem, self, index)

  stop = problem.stops[index]
  time = try stop.earliest_end(@time + problem.travel.time(@place, stop.place))
  Progress { place: stop.place, time }
}

// The time at which the round ends, if there are no more visits.
internal fn Progress.finish(self, problem: Problem) -> Int {
  proved require rules.is_valid(problem), rules.is_place(problem, @place)
  claim result == @time + rules.journey_to_finish(problem, @place)

  @time + problem.last_leg(@place)
}

// Returns none if the order can't keep the opening hours. It doesn't look at the allowance.
internal fn Timetable.of(problem: Problem, order: [Size]) -> Timetable? {
  proved require rules.is_ready(problem), rules.are_stops(problem, order)
  claim (result is none) == (rules.finish_time(problem, order) is none)
  claim if result is some(timetable) {
    timetable.sets_out == problem.departure
      and timetable.visits.map(visit => visit.stop) == order
      and rules.finish_time(problem, order) == timetable.finishes
      and rules.can_be_followed(problem, timetable.visits, timetable.finishes)
      and every done in 0..=order.size {
        rules.after_order(problem, order[..done])
          == rules.left_from(problem, timetable.visits, done)
      }
  }

  var visits = List<Visit>(), progress = set_out(problem)
  for position, stop in order {
    invariant progress == rules.left_from(problem, visits, position)
    invariant every done in 0..=position {
      rules.after_order(problem, order[..done]) == rules.left_from(problem, visits, done)
    }

    proof rules.closed_stop_spoils_order(problem, order, position + 1)
    next = try progress.visit(problem, stop)
    visits.push(Visit {
      stop,
      place: next.place,
      arrives: progress.time + problem.travel.time(progress.place, next.place),
      begins: next.time - problem.stops[stop].visit_length,
      leaves: next.time,
    })

    progress = next
  }

  Timetable { sets_out: problem.departure, visits, finishes: progress.finish(problem) }
}
