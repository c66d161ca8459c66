// Works out what it would take to add each omitted stop to a trip, with the other visits kept on
// their days and in order.

import ./omission { Insertion, Omission }
import ./problem { Problem }
import ./rules
import ./trip_problem { TripProblem }
import ./trip_rules { on }

// A stop that isn't on any day.
pub data TripOmission {
  stop: Size,
  // The least time that it would add to any day in travel and in its visit, if opening hours were
  // ignored.
  detour: Int,
  // The one with the least overrun, then the least extra time, then the earliest day. This is none
  // if each would break the opening hours, or end its day after the next day's departure.
  insertion: TripInsertion?,
}

pub data TripInsertion {
  day: Size,
  // The number of that day's visits that would come before it.
  position: Size,
  // How much later that day would end.
  extra_time: Int,
  // How much more allowance that day would need, or 0 if it fits.
  overrun: Int,
}

// `finishes` has the time at which each day ends.
internal fn omissions(
  problem: TripProblem,
  orders: [List<Size>],
  finishes: [Int],
) -> List<TripOmission> {
  proved require trip_rules.is_ready(problem), orders.size == problem.days.size
  proved require finishes.size == orders.size
    and every day, order in orders { rules.finish_time(on(problem, day), order) == finishes[day] }
  claim trip_rules.explains_omissions(problem, orders, result)
  claim never panics

  var omitted = List<TripOmission>()
  for stop in 0..problem.stops.size {
    if orders.any(order => order.has(stop)) { continue }
    omitted.push(TripOmission { stop, detour: Int.max_value(), insertion: none })
  }

  // The days are the outer loop, since each one's problem has a copy of every stop's hours.
  for day in 0..orders.size {
    invariant trip_rules.lists_omitted_stops(problem, orders, omitted)
    invariant every omission in omitted { omission.is_best_of(problem, orders[..day]) }

    today = problem.on(day)
    omitted = omitted.map(best => best.with_day(problem, orders, day, today, finishes[day]))
  }

  omitted
}

// Takes in what one more day offers. That day's soonest finish has both its least overrun and its
// least extra time, and if it's too late to count, so is any other.
fn TripOmission.with_day(
  self,
  problem: TripProblem,
  orders: [List<Size>],
  day: Size,
  today: Problem,
  finishes: Int,
) -> TripOmission {
  proved require day < orders.size, @stop < problem.stops.size, @is_best_of(problem, orders[..day])
  proved require identical(today, on(problem, day)), rules.is_ready(today)
  proved require rules.finish_time(today, orders[day]) == finishes
  claim result.stop == @stop and result.is_best_of(problem, orders[..day + 1])
  claim never panics

  offered = Omission.of(today, orders[day], finishes, @stop)
  kept = TripOmission { ..self, detour: min(@detour, offered.detour) }
  Insertion { position, extra_time, overrun } = offered.insertion else return kept
  if problem.days.get(day + 1) is some(next) and finishes + extra_time > next.departure {
    return kept
  }

  if @insertion is some(best) and (best.overrun, best.extra_time) <= (overrun, extra_time) {
    return kept
  }

  TripOmission { ..kept, insertion: TripInsertion { day, position, extra_time, overrun } }
}

// Whether this has the least detour and the best insertion on the first days.
spec fn TripOmission.is_best_of(self, problem: TripProblem, orders: [List<Size>]) -> Bool {
  trip_rules.is_best_insertion(problem, orders, @stop, @insertion)
    and if orders.size == 0 {
      @detour == Int.max_value()
    } else {
      trip_rules.is_least_detour(problem, orders, @stop, @detour)
    }
}
