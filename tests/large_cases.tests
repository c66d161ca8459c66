// Worked examples with too many stops to solve exactly, written as a caller would.

import rounds { Day, Insertion, NoRound, NoTrip, Omission, Options, Problem, Stop, Travel }
import rounds { Trip, TripProblem, Window, max_time, plan, plan_trip }
import ../planner/model { order_of }
import ../planner/samples { days_of }
import ../planner/trip_model { orders_of }

fn two_places(apart: Int) -> Travel { Travel.of([[0, apart], [apart, 0]]) }

// A required stop at place 1, with the times at which each of its windows opens and closes.
fn call(spells: [(Int, Int)]) -> Stop {
  hours = spells.map(((opens, closes)) => Window { opens, closes })
  Stop { place: 1, reward: 5, visit_length: 10, is_required: true, hours }
}

fn always_open() -> Stop { call([(0, max_time)]) }

fn time_out(trip: Trip, days: [Day]) -> Int {
  trip.days.sum(day => day.finishes) - days.sum(day => day.departure)
}

fn first_stops(count: Size) -> List<Size> { List.filled_by(count, stop => Size(stop)) }

// Seventeen stops that only fit in the list's order, and have these later hours too.
fn morning_calls(later: [(Int, Int)]) -> Problem {
  stops = List.filled_by(17, i => call([(10 * i + 30, 10 * i + 70)] + later))
  Problem { stops, travel: two_places(60), allowance: 480 }
}

test "a second window that's too late to get home from doesn't lose the round" {
  options = Options { seed: each(0..8) }
  round = plan(morning_calls([(each(411, 450, 470), 720)]), options)
  expect order_of(round) == first_stops(17) and round.reward == 85 and round.finishes == 290
  expect round == plan(morning_calls([]), options)
}

test "a window that leaves just enough time to get home is used" {
  var problem = morning_calls([(450, 720)])
  problem.stops.push(call([(410, 720)]))
  round = plan(problem, Options { seed: each(0..8) })
  expect round.visits.last().map(visit => (visit.stop, visit.begins, visit.leaves))
    == (17, 410, 420)
  expect round.reward == 90 and round.finishes == 480
}

test "a window that's too late to get home from still counts toward extra time" {
  var problem = morning_calls([(450, 720)])
  problem.stops.push(Stop { ..call([(450, 720)]), is_required: false })
  round = plan(problem, Options { seed: each(0..8) })
  expect order_of(round) == first_stops(17) and round.reward == 85 and round.finishes == 290
  insertion = Insertion { position: 17, extra_time: 230, overrun: 40 }
  expect round.omitted == [Omission { stop: 17, detour: 10, insertion }]
}

test "a stop that a shortcut brings within reach isn't too far away" {
  travel = Travel.of([[0, 10, 999], [10, 0, 10], [10, 10, 0]])
  optional = Stop { ..always_open(), is_required: false }
  stops =
    [Stop { ..always_open(), place: 2 }, optional] + List.filled(15, Stop { ..optional, place: 0 })

  round = plan(Problem { stops, travel, allowance: 480 })
  expect round.visits.size == 17 and round.reward == 85 and round.finishes == 200

  days = days_of(2, 480)
  trip = plan_trip(TripProblem { stops, travel, days })
  expect trip.reward == 85 and time_out(trip, days) == 200
}

// Stop i closes at 10i + `first_closes`.
fn closing_in_turn(count: Size, first_closes: Int) -> Problem {
  stops = List.filled_by(count, i => call([(0, 10 * i + first_closes)]))
  Problem { stops, travel: two_places(10), allowance: 1440 }
}

test "sixty stops that fit in order of closing get a round" {
  var problem = closing_in_turn(60, 50)
  if each(false, true) { problem.stops.reverse() }
  round = plan(problem, Options { seed: each(0..8), attempts: each(0, 10_000) })
  expect round.reward == 300 and round.finishes == 620
}

test "the order of closing goes by the first window, if there's a later one that few could use" {
  var problem = morning_calls([(410, 720)])
  problem.stops.reverse()
  round = plan(problem, Options { attempts: each(0, 10_000) })
  expect round.reward == 85 and round.finishes == 290
}

test "stops with no time to spare get a round in order of closing, and none with a minute less" {
  options = Options { seed: each(0..8) }
  var problem = closing_in_turn(22, 20)
  round = plan(problem, options)
  expect order_of(round) == first_stops(22) and round.reward == 110 and round.finishes == 240

  problem.stops[21].hours[0].closes = 229
  expect plan(problem, options) fails NoRound.not_found
}

// One of these takes 445 of a day's 480, and two would take 490.
fn distant_calls(day_count: Size) -> TripProblem {
  stops = List.filled(17, Stop { ..always_open(), visit_length: 45 })
  TripProblem { stops, travel: two_places(200), days: days_of(day_count, 480) }
}

test "distant stops get a day each, though two would nearly fit in one" {
  set_time_limit(120s)
  problem = distant_calls(each(17, 30))
  trip = plan_trip(problem, Options { seed: each(0..8) })
  expect trip.days.all(day => day.visits.size <= 1)
  expect trip.reward == 85 and time_out(trip, problem.days) == 7565
}

test "the one long day is kept for the distant stop that needs it, with no attempts" {
  var problem = distant_calls(17)
  problem.stops[16].visit_length = 80
  for edit day in problem.days[1..] { day.allowance = 450 }
  trip = plan_trip(problem, Options { attempts: 0 })
  expect orders_of(trip)[0] == [16] and trip.reward == 85
}

test "distant stops get no trip with a day too few" {
  set_time_limit(120s)
  expect plan_trip(distant_calls(16), Options { seed: each(0..8) }) fails NoTrip.not_found
}

test "free days don't lose a trip, or any of its stops" {
  set_time_limit(120s)
  is_required = each(true, false)
  stops = List.filled_by(18, index => {
    t = 2880 * (index / 2)
    spells = [(t + 540, t + 600), (t + 2340, t + 2400)]
    Stop { ..call(spells[..2 - index % 2]), visit_length: 60, is_required }
  })

  problem = TripProblem { stops, travel: two_places(20), days: days_of(60, 540) }
  trip = plan_trip(problem, Options { seed: each(0..8) })
  expect trip.reward == 90
  for j in 0..9 {
    expect orders_of(trip)[2 * j..2 * j + 2] == [[2 * j + 1], [2 * j]]
  }
}
