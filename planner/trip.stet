// Turns the orders that a solver proposes, one for each day, into a finished trip. Every trip is
// made here.

import ./problem { Time }
import ./rewards
import ./round { must_be_inserted }
import ./rules
import ./timetable { Timetable, Visit }
import ./trip_omission { TripInsertion, TripOmission }
import ./trip_problem { TripProblem }
import ./trip_rules { on }

pub data Trip {
  // One for each of the problem's days.
  days: List<DayRound>,
  reward: Int,
  // The stops that aren't on any day, in the order of the problem's list.
  omitted: List<TripOmission>,
  // Whether it was solved exactly. If not, a better trip may exist.
  is_exact: Bool,
}

pub data DayRound {
  // The time on the clock at which the traveler leaves the day's start.
  sets_out: Time,
  visits: List<Visit>,
  // The time on the clock at the end of the day.
  finishes: Int,
  reward: Int,
}

// Inserts any rewarding stop that still fits.
pub fn complete(problem: TripProblem, proposal: [List<Size>], is_exact: Bool) -> Trip {
  proved require trip_rules.is_ready(problem), trip_rules.is_feasible(problem, proposal)
  claim never panics
  claim trip_rules.all_hold(problem, result)
  claim result.is_exact == is_exact
  claim every day, round in result.days { round.sets_out == on(problem, day).departure }
  claim rules.is_as_good(
    result.reward,
    trip_rules.time_out(problem, result),
    trip_rules.reward_of(problem, proposal),
    trip_rules.least_time_out(problem, proposal),
  )

  var orders = copy proposal
  loop {
    decreases rewards.gains(problem.stops) - trip_rules.reward_of(problem, orders)
    invariant trip_rules.is_feasible(problem, orders)
    invariant orders == proposal
      or trip_rules.reward_of(problem, orders) > trip_rules.reward_of(problem, proposal)

    days = List.filled_by(orders.size, day => round_on(problem, day, orders[day]))
    omitted = trip_omission.omissions(problem, orders, days.map(day => day.finishes))
    proof trip_rules.rewards_stay_in_range(problem, orders)
    if first_to_insert(problem, omitted) is some((stop, insertion)) {
      insert(problem, edit orders, stop, insertion)
    } else {
      proof no_room_is_left(problem, orders, omitted)
      proof trip_rules.days_add_up(problem, orders, days)
      trip = Trip { days, reward: total_reward(problem, orders, days), omitted, is_exact }
      prove trip_rules.orders_of(trip) == orders
      return trip
    }
  }
}

fn insert(
  problem: TripProblem,
  edit orders: List<List<Size>>,
  stop: Size,
  insertion: TripInsertion,
) {
  proved require trip_rules.is_feasible(problem, orders), insertion.day < orders.size
  proved require stop < problem.stops.size, not trip_rules.is_visited(orders, stop)
  proved require trip_rules.is_insertion(problem, orders[insertion.day], stop, insertion),
    insertion.overrun == 0
  claim trip_rules.is_feasible(problem, orders)
  claim trip_rules.reward_of(problem, orders)
    == trip_rules.reward_of(problem, old orders) + problem.stops[stop].reward
  claim never panics

  TripInsertion { day, position, .. } = insertion
  orders[day].insert(position, stop)
}

fn round_on(problem: TripProblem, day: Size, order: [Size]) -> DayRound {
  proved require day < problem.days.size, rules.is_ready(on(problem, day))
  proved require rules.fits(on(problem, day), order), rules.has_no_repeats(order)
  claim trip_rules.order_of(result) == order and trip_rules.keeps_day(on(problem, day), result)
  claim rules.never_waits_needlessly(on(problem, day), trip_rules.as_round(result))
  claim rules.finish_time(on(problem, day), order) == result.finishes
  claim result.sets_out == on(problem, day).departure
  claim never panics

  today = problem.on(day)
  timetable = Timetable.of(today, order) else panic("a feasible order broke the opening hours")
  DayRound {
    sets_out: timetable.sets_out,
    visits: timetable.visits,
    finishes: timetable.finishes,
    reward: rewards.total(today, order),
  }
}

fn total_reward(problem: TripProblem, orders: [List<Size>], days: [DayRound]) -> Int {
  proved require trip_rules.is_valid(problem), trip_rules.is_feasible(problem, orders)
  proved require days.size == orders.size
  proved require every day, round in days {
    round.reward == rules.reward_of(on(problem, 0), orders[day])
  }

  claim result == trip_rules.reward_of(problem, orders)
  claim never panics

  var total = 0
  for done, round in days {
    invariant total == trip_rules.reward_of(problem, orders[..done])

    proof trip_rules.rewards_stay_in_range(problem, orders[..done + 1])
    total += round.reward
  }

  total
}

// A rewarding stop that fits, and where. This can't be round.stet's loop, since a trip's omissions
// are a public type of their own.
fn first_to_insert(problem: TripProblem, omitted: [TripOmission]) -> (Size, TripInsertion)? {
  proved require every omission in omitted { omission.stop < problem.stops.size }

  for omission in omitted {
    insertion = omission.insertion else continue
    if must_be_inserted(problem.stops[omission.stop], insertion.overrun) {
      return (omission.stop, insertion)
    }
  }

  none
}

// An insertion that fits its day also counts, since the next day departs no sooner.
proof fn no_room_is_left(problem: TripProblem, orders: [List<Size>], omitted: [TripOmission]) {
  require trip_rules.is_valid(problem), orders.size == problem.days.size
  require trip_rules.explains_omissions(problem, orders, omitted)
  require every omission in omitted {
    problem.stops[omission.stop].reward <= 0 or omission.insertion?.overrun != 0
  }

  claim trip_rules.leaves_no_room(problem, orders)

  prove every omission in omitted {
    every day, order in orders {
      every position in 0..=order.size {
        if rules.fits(on(problem, day), rules.inserted(order, position, omission.stop)) {
          omission.insertion?.overrun == 0
        }
      }
    }
  } by {
    prove trip_rules.ends_with(problem, day, order, position, omission.stop) is not none
  }
}
