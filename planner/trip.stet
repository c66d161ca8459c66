// Turns the orders that a solver proposes, one for each day, into a finished trip. Every trip is
// made here.

import ./timetable { Timetable, Visit }
import ./trip_omission { TripInsertion, TripOmission }
import ./trip_problem { TripProblem }

pub data Trip {
  // One for each of the problem's days.
  days: List<DayRound>,
  reward: Int,
  // The stops that aren't on any day, in the order of the problem's list.
  omitted: List<TripOmission>,
  // Whether it was solved exactly. If not, a better trip may exist.
  is_exact: Bool,
}

pub data DayRound {
  visits: List<Visit>,
  // The time on the clock at the end of the day.
  finishes: Int,
  reward: Int,
}

// Inserts any rewarding stop that still fits.
pub fn complete(problem: TripProblem, proposal: [List<Size>], is_exact: Bool) -> Trip {
  var orders = copy proposal
  loop {
    days = List.filled_by(orders.size, day => round_on(problem, day, orders[day]))
    omitted = trip_omission.omissions(problem, orders, days.map(day => day.finishes))
    (stop, insertion) = first_to_insert(problem, omitted)
      else return Trip { days, reward: days.sum(day => day.reward), omitted, is_exact }

    orders[insertion.day].insert(insertion.position, stop)
  }
}

fn round_on(problem: TripProblem, day: Size, order: [Size]) -> DayRound {
  timetable = Timetable.of(problem.on(problem.days[day]), order)
    else panic("a feasible order broke the opening hours")

  reward = order.sum(index => problem.stops[index].reward)
  DayRound { visits: timetable.visits, finishes: timetable.finishes, reward }
}

// A rewarding stop that fits, and where.
fn first_to_insert(problem: TripProblem, omitted: [TripOmission]) -> (Size, TripInsertion)? {
  for omission in omitted {
    insertion = omission.insertion else continue
    if insertion.overrun == 0 and problem.stops[omission.stop].reward > 0 {
      return (omission.stop, insertion)
    }
  }

  none
}
