// Rule 11: required stops that fit in order of closing get a round, however few the attempts.

import random
import rounds { Day, NoRound, Options, Problem, Stop, TripProblem, plan, plan_trip }
import ../planner/model { order_of }
import ../planner/samples { call, first_stops, morning_calls, open_between, shop, town, two_places }
import ../planner/trip_model
import ./planning { few_attempts }

// Required stops that each close soon after a timetable leaves them. It has 25 visits on each of
// its days, and ends each just in time.
fn closing_soon_after(seed: Int, day_count: Size, leeway: Int) -> TripProblem {
  var town = town(seed, 25 * day_count, 1, false), days = List<Day>()
  for day in 0..day_count {
    departure = 100_000 * day
    var clock = departure, place: Size = 0
    for edit stop in town.stops[25 * day..25 * (day + 1)] {
      clock += town.travel.time(place, stop.place) + stop.visit_length
      stop = Stop { ..open_between(stop, 0, clock + leeway), is_required: true }
      place = stop.place
    }

    days.push(Day { departure, allowance: clock + town.travel.time(place, 0) - departure })
  }

  TripProblem { stops: town.stops, travel: town.travel, days }
}

test "required stops that fit in order of closing are planned, over one day or several" (
  seed: Int,
) {
  var problem = closing_soon_after(seed, each(1, 3), each(0, 15)), rng = random.new(seed)
  if each(false, true) {
    problem.stops.extend(List.filled_by(5, place => shop(place)))
  }

  rng.shuffle(edit problem.stops)
  trip_model.check(problem, plan_trip(problem, few_attempts(seed)))
}

// Stop i closes at 10i + `first_closes`.
fn closing_in_turn(count: Size, first_closes: Int) -> Problem {
  stops = List.filled_by(count, i => call([(0, 10 * i + first_closes)]))
  Problem { stops, travel: two_places(10), allowance: 1440 }
}

test "sixty stops that fit in order of closing get a round" {
  var problem = closing_in_turn(60, 50)
  if each(false, true) { problem.stops.reverse() }
  round = plan(problem, Options { seed: each(0..8), attempts: each(0, 10_000) })
  expect round.reward == 300 and round.finishes == 620
}

test "the order of closing goes by the first window, if there's a later one that few could use" {
  var problem = morning_calls([(410, 720)])
  problem.stops.reverse()
  round = plan(problem, Options { attempts: each(0, 10_000) })
  expect round.reward == 85 and round.finishes == 290
}

test "stops with no time to spare get a round in order of closing, and none with a minute less" {
  options = Options { seed: each(0..8) }
  var problem = closing_in_turn(22, 20)
  round = plan(problem, options)
  expect order_of(round) == first_stops(22) and round.reward == 110 and round.finishes == 240

  problem.stops[21].hours[0].closes = 229
  expect plan(problem, options) fails NoRound.not_found
}

test "a round in order of closing can leave late, with no attempts" {
  stops = List.filled_by(22, i => call([(100, 10 * i + 110)]))
  problem = Problem { stops, travel: two_places(10), allowance: 1440 }
  round = plan(problem, Options { attempts: 0, leave_late: true })
  expect round.sets_out == 90 and order_of(round) == first_stops(22)
  expect round.visits.all(visit => visit.arrives == visit.begins)
  expect round.reward == 110 and round.finishes == 330
}
