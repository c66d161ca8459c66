// Rule 1: a round, or each day of a trip, ends within its allowance.

import rounds { NoTrip, Stop, TripInsertion, TripOmission, plan }
import ../planner/samples { day_at, shop, street }
import ./planning { by_search, exactly, finishes_of, street_plan }

test "with no stops or no time, the round is empty" {
  planned = plan(each(street([], 100), street([shop(1)], 0)), each(exactly, by_search))
  expect planned.visits.is_empty() and planned.reward == 0 and planned.finishes == 0
}

test "unused allowance doesn't carry over" {
  stop = Stop { place: 3, reward: 1, visit_length: 10 }
  days = [day_at(0, 60), day_at(1000, 60)]
  trip = street_plan([stop], days)
  expect trip.days.all(round => round.visits.is_empty()) and finishes_of(trip) == [0, 1000]
  insertion = TripInsertion { day: 0, position: 0, extra_time: 70, overrun: 10 }
  expect trip.omitted == [TripOmission { stop: 0, detour: 70, insertion }]
  expect street_plan([Stop { ..stop, is_required: true }], days) fails NoTrip.impossible
}
