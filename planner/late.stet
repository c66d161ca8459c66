// Has a finished round or trip set out later, so that it waits less. Everything else about it was
// settled from the departure, and stays as it is.

import ./problem { Problem }
import ./round { Round }
import ./route { Route }
import ./timetable { Timetable, Visit }
import ./trip { DayRound, Trip }
import ./trip_problem { TripProblem }

pub fn round(problem: Problem, take planned: Round) -> Round {
  timetable = latest_timetable(problem, planned.visits, planned.finishes)
  Round { ..planned, sets_out: timetable.sets_out, visits: timetable.visits }
}

pub fn trip(problem: TripProblem, take planned: Trip) -> Trip {
  days = List.filled_by(planned.days.size, day => day_round(problem.on(day), planned.days[day]))
  Trip { ..planned, days }
}

fn day_round(today: Problem, planned: DayRound) -> DayRound {
  timetable = latest_timetable(today, planned.visits, planned.finishes)
  DayRound { ..planned, sets_out: timetable.sets_out, visits: timetable.visits }
}

// Sets out as late as these visits can, and still finish at the same time. That's later by all of
// their waiting, unless a stop would then be closed.
fn latest_timetable(problem: Problem, visits: [Visit], finishes: Int) -> Timetable {
  order = visits.map(visit => visit.stop)
  no_time_to_spare = Problem { ..problem, allowance: finishes - problem.departure }
  route = Route.of(no_time_to_spare, order) else panic("a round didn't fit its own time")

  Timetable.of(Problem { ..problem, departure: route.latest_departure() }, order)
    else panic("leaving late broke the opening hours")
}
