// The way through a stop may be quicker than the direct one. A stop that earns nothing is only
// visited for that.

import rounds { NoRound, NoTrip, Options, Problem, Stop, Travel, TripProblem }
import rounds { max_time, plan, plan_trip }
import ../planner/model { order_of }
import ../planner/samples { days_of, open_call, shop }
import ../planner/trip_model { time_out }
import ./planning { by_search, exactly }

test "a required stop, or the finish, can be reached through a stop with a penalty" {
  travel = Travel.of([[0, 1, max_time], [max_time, 0, 1], [1, max_time, 0]])
  options = each(exactly, by_search)
  stops = [shop(1, -1), Stop { ..shop(2, 0), is_required: true }]
  expect order_of(plan(Problem { stops, travel, allowance: 13 }, options)) == [0, 1]

  one_way = Problem { stops: [shop(1, -1)], travel, allowance: 7, finish: :at_place(2) }
  expect order_of(plan(one_way, options)) == [0]
}

test "a stop with a penalty is dropped once a better one serves as the shortcut" {
  // Each required stop has a shortcut with two stops on it. There's time to add just one stop, so
  // each swap has to be finished before the next can begin.
  travel = Travel.measured(25, (from, to) => match to - from {
    0 | 1 => 0
    2 => 11
    else => 999
  })

  var stops = List<Stop>()
  for place in 2..=24 by 2 {
    stops.extend([shop(place - 1, -1), shop(place - 1, 1)])
    stops.push(Stop { place, reward: 0, is_required: true })
  }

  problem = Problem { stops, travel, allowance: 65, finish: :at_last_stop }
  planned = plan(problem, Options { attempts: 100, seed: each(3, 8, 11) })
  model.check(problem, planned)
  expect planned.reward == 12
}

test "a stop that a shortcut brings within reach isn't too far away" {
  travel = Travel.of([[0, 10, 999], [10, 0, 10], [10, 10, 0]])
  optional = Stop { ..open_call(), is_required: false }
  stops =
    [Stop { ..open_call(), place: 2 }, optional] + List.filled(15, Stop { ..optional, place: 0 })

  round = plan(Problem { stops, travel, allowance: 480 })
  expect round.visits.size == 17 and round.reward == 85 and round.finishes == 200

  days = days_of(2, 480)
  trip = plan_trip(TripProblem { stops, travel, days })
  expect trip.reward == 85 and time_out(trip, days) == 200
}

test "one stop can't be the shortcut both ways, but two at its place can" {
  travel = Travel.of([[0, 10, 999], [10, 0, 10], [999, 10, 0]])
  optional = Stop { ..open_call(), is_required: false }
  stops = [Stop { ..open_call(), place: 2 }, optional]
  days = days_of(2, 480)
  expect plan(Problem { stops, travel, allowance: 480 }) fails NoRound.impossible
  expect plan_trip(TripProblem { stops, travel, days }) fails NoTrip.impossible

  many = stops + List.filled(15, Stop { ..optional, place: 0 })
  expect plan(Problem { stops: many, travel, allowance: 480 }) fails NoRound.not_found
  expect plan_trip(TripProblem { stops: many, travel, days }) fails NoTrip.not_found

  round = plan(Problem { stops: stops + [optional], travel, allowance: 480 })
  expect order_of(round)[1] == 0 and round.reward == 15 and round.finishes == 70
}
