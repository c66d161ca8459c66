// Turns the order that a solver proposes into a finished round. Every round is made here.

import ./omission { Omission }
import ./problem { Problem, Stop, Time }
import ./rewards
import ./rules
import ./timetable { Timetable, Visit }

pub data Round {
  // The time on the clock at which the traveler leaves the start.
  sets_out: Time,
  visits: List<Visit>,
  // The time on the clock at the end of the round.
  finishes: Int,
  reward: Int,
  // The other stops, in the order of the problem's list.
  omitted: List<Omission>,
  // Whether it was solved exactly. If not, a better round may exist.
  is_exact: Bool,
}

// Inserts any rewarding stop that still fits.
pub fn complete(problem: Problem, proposal: [Size], is_exact: Bool) -> Round {
  proved require rules.is_ready(problem), rules.is_feasible(problem, proposal)
  claim never panics
  claim rules.all_hold(problem, result)
  claim result.is_exact == is_exact
  claim result.sets_out == problem.departure
  claim rules.finish_time(problem, proposal) is some(time)
    and rules.is_as_good(result.reward, result.finishes, rules.reward_of(problem, proposal), time)

  var order = copy proposal
  loop {
    decreases problem.stops.size - order.size
    invariant rules.is_feasible(problem, order)
    invariant order == proposal
      or rules.reward_of(problem, order) > rules.reward_of(problem, proposal)

    timetable = Timetable.of(problem, order) else panic("a feasible order broke the opening hours")
    finishes = timetable.finishes
    omitted = omissions(problem, order, finishes)
    if first_to_insert(problem, omitted) is some((stop, position)) {
      proof rules.inserting_adds_just_the_stop(order, position, stop)
      order.insert(position, stop)
      proof rules.no_more_visits_than_stops(problem, order)
    } else {
      reward = rewards.total(problem, order)
      prove rules.leaves_no_room(problem, order)
      return Round {
        sets_out: timetable.sets_out,
        visits: timetable.visits,
        finishes,
        reward,
        omitted,
        is_exact,
      }
    }
  }
}

fn omissions(problem: Problem, order: [Size], finishes: Int) -> List<Omission> {
  proved require rules.is_ready(problem), rules.are_stops(problem, order), finishes >= 0
  claim rules.explains_omissions(problem, order, finishes, result)

  var omitted = List<Omission>()
  for stop in 0..problem.stops.size {
    invariant every omission in omitted {
      omission.stop < stop
        and not order.has(omission.stop)
        and rules.is_least_detour(problem, order, omission.stop, omission.detour)
        and rules.is_best_insertion(problem, order, finishes, omission.stop, omission.insertion)
    }

    if not order.has(stop) { omitted.push(Omission.of(problem, order, finishes, stop)) }
  }

  omitted
}

// A rewarding stop that fits, and its position.
fn first_to_insert(problem: Problem, omitted: [Omission]) -> (Size, Size)? {
  proved require every omission in omitted { omission.stop < problem.stops.size }

  for omission in omitted {
    insertion = omission.insertion else continue
    if must_be_inserted(problem.stops[omission.stop], insertion.overrun) {
      return (omission.stop, insertion.position)
    }
  }

  none
}

// Rule 5: a stop with a positive reward can't be left out if it fits.
internal fn must_be_inserted(stop: Stop, overrun: Int) -> Bool { overrun == 0 and stop.reward > 0 }
