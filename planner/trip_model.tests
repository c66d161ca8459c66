// A slow and plain reading of the rules for a trip, which calls none of the planner's code, and
// small problems to try it on.

import random
import ./model
import ./problem { Finish, Problem, Stop }
import ./trip { Trip }
import ./trip_omission { TripInsertion, TripOmission }
import ./trip_problem { Day, TripProblem }

pub data Outcome { reward: Int, time_out: Int }

// One day by itself, on which no stop is required.
pub fn day_alone(problem: TripProblem, day: Size) -> Problem {
  Day { allowance, departure, start, finish } = problem.days[day]
  stops = problem.stops.map(stop => Stop { ..stop, is_required: false })
  Problem { stops, travel: problem.travel, allowance, departure, start, finish }
}

// What the days' orders earn and how long they take, or none if they aren't a valid trip.
pub fn outcome(problem: TripProblem, orders: [List<Size>]) -> Outcome? {
  for index, stop in problem.stops {
    visits = orders.sum(order => order.count(visited => visited == index))
    if visits > 1 or (visits == 0 and stop.is_required) { return none }
  }

  var total = Outcome { reward: 0, time_out: 0 }
  for index, day in problem.days {
    today = try model.outcome(day_alone(problem, index), orders[index])
    total.reward += today.reward
    total.time_out += today.finishes - day.departure
  }

  total
}

pub fn best_outcome(problem: TripProblem) -> Outcome? {
  best_from(problem, List.filled(problem.days.size, List<Size>()), 0)
}

// Tries leaving out each stop from this one on, and putting it at every position on every day.
fn best_from(problem: TripProblem, orders: [List<Size>], stop: Size) -> Outcome? {
  if stop == problem.stops.size { return outcome(problem, orders) }
  var outcomes: List<Outcome?> = [best_from(problem, orders, stop + 1)]
  for day, order in orders {
    for position in 0..=order.size {
      var longer = copy orders
      longer[day].insert(position, stop)
      outcomes.push(best_from(problem, longer, stop + 1))
    }
  }

  outcomes.filter_map(found => found).max_by(found => (found.reward, -found.time_out))
}

// Tries every position on every day.
pub fn omission(problem: TripProblem, orders: [List<Size>], stop: Size) -> TripOmission {
  var detours = List<Int>(), insertions = List<TripInsertion>()
  for day, order in orders {
    today = day_alone(problem, day)
    for position in 0..=order.size {
      longer = order[..position] + [stop] + order[position..]
      detours.push(busy_time(today, longer) - busy_time(today, order))

      ends = model.finish_time(today, longer) else continue
      if day + 1 < orders.size and ends > problem.days[day + 1].departure { continue }
      extra_time = ends - (model.finish_time(today, order) else panic("the day can be followed"))
      overrun = max(ends - today.departure - today.allowance, 0)
      insertions.push(TripInsertion { day, position, extra_time, overrun })
    }
  }

  TripOmission {
    stop,
    detour: detours.min() else panic("a trip has a day"),
    insertion: insertions.min_by(found => (found.overrun, found.extra_time, found.day)),
  }
}

fn busy_time(problem: Problem, order: [Size]) -> Int {
  model.finish_time(model.always_open(problem), order) else panic("nothing closes")
}

pub fn orders_of(trip: Trip) -> List<List<Size>> {
  trip.days.map(day => day.visits.map(visit => visit.stop))
}

pub fn time_out(trip: Trip, days: [Day]) -> Int {
  trip.days.sum(day => day.finishes) - days.sum(day => day.departure)
}

// Compares a trip with what the model says of its orders, and of every insertion into them.
pub fn check(problem: TripProblem, trip: Trip) {
  orders = orders_of(trip)
  expect orders.size == problem.days.size and outcome(problem, orders)?.reward == trip.reward
  for index, day in trip.days {
    expect day.sets_out == problem.days[index].departure
    expect model.outcome(day_alone(problem, index), orders[index])
      == model.Outcome { reward: day.reward, finishes: day.finishes }
  }

  // A stop that earns nothing is only visited if the trip would be worse off without it.
  whole = outcome(problem, orders) else panic("it was just checked")
  for stop in orders.flat_map(order => order.filter(index => problem.stops[index].reward <= 0)) {
    shorter = orders.map(order => order.filter(other => other != stop))
    if outcome(problem, shorter) is some(rest) {
      expect (rest.reward, -rest.time_out) < (whole.reward, -whole.time_out)
    }
  }

  expect trip.omitted.map(left => left.stop)
    == List
      .filled_by(problem.stops.size, index => Size(index))
      .filter(stop => not orders.any(order => order.has(stop)))

  for left in trip.omitted {
    // Positions on one day may tie, so the trip's own is tried instead of compared.
    var expected = omission(problem, orders, left.stop)
    if edit expected.insertion is some(best) and left.insertion is some(given) {
      expect problem.stops[left.stop].reward <= 0 or best.overrun > 0
      best.position = given.position
      var longer = copy orders[given.day]
      longer.insert(given.position, left.stop)
      expect model.finish_time(day_alone(problem, given.day), longer)
        == trip.days[given.day].finishes + given.extra_time
    }

    expect left == expected
  }
}

// The stops and places of an odd round, on short days that often touch. Some of those can only
// reach their finish by a shortcut.
pub fn odd_problem(seed: Int, stop_count: Size, day_count: Size) -> TripProblem {
  round = model.odd_problem(seed, stop_count)
  place_count = round.travel.rows.size
  var rng = random.stream(seed, 1), days = List<Day>(), departure = 0
  for _ in 0..day_count {
    finishes: List<Finish> = [:at_start, :at_last_stop, :at_place(rng.below(place_count))]
    departure += max(rng.between(-3, 8), 0)
    allowance = rng.between(5, 24)
    days.push(Day {
      allowance,
      departure,
      start: rng.below(place_count),
      finish: finishes[rng.below(3)],
    })

    departure += allowance
  }

  TripProblem { stops: round.stops, travel: round.travel, days }
}
