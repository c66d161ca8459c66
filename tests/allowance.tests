// Rule 1: a round, or each day of a trip, ends within its allowance.

import rounds { NoRound, NoTrip, Problem, Round, Stop, Travel, TripInsertion, TripOmission, plan }
import ../planner/model { order_of }
import ../planner/samples { day_at, shop, street }
import ./planning { by_search, exactly, finishes_of, street_plan }

test "with no stops or no time, the round is empty" {
  planned = plan(each(street([], 100), street([shop(1)], 0)), each(exactly, by_search))
  expect planned.visits.is_empty() and planned.reward == 0 and planned.finishes == 0
}

test "unused allowance doesn't carry over" {
  stop = Stop { place: 3, reward: 1, visit_length: 10 }
  days = [day_at(0, 60), day_at(1000, 60)]
  trip = street_plan([stop], days)
  expect trip.days.all(round => round.visits.is_empty()) and finishes_of(trip) == [0, 1000]
  insertion = TripInsertion { day: 0, position: 0, extra_time: 70, overrun: 10 }
  expect trip.omitted == [TripOmission { stop: 0, detour: 70, insertion }]
  expect street_plan([Stop { ..stop, is_required: true }], days) fails NoTrip.impossible
}

test "a round may end just as its allowance does, counting the way from a place to itself" {
  first = Stop { place: 1, reward: 5, visit_length: 10 }
  travel = Travel.of([[3, 10], [10, 4]])
  problem = Problem { stops: [first, Stop { ..first, reward: 4 }], travel, allowance: 44 }
  both = plan(problem)
  expect both.reward == 9 and both.finishes == 44

  one = plan(Problem { ..problem, allowance: 43 })
  expect order_of(one) == [0] and one.finishes == 30
  expect figures(one) == [(14, 14, 1)]

  neither = plan(Problem { ..problem, allowance: 29 })
  expect neither.visits.is_empty() and neither.finishes == 3
  expect figures(neither) == [(27, 27, 1), (27, 27, 1)]

  expect plan(Problem { ..problem, allowance: 2 }) fails NoRound.impossible
}

// Each omitted stop's detour, extra time and overrun.
fn figures(round: Round) -> List<(Int, Int?, Int?)> {
  round.omitted.map(left => (left.detour, left.insertion?.extra_time, left.insertion?.overrun))
}
