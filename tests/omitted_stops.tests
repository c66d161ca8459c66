// Rule 6: each stop that's left out is listed, with its least detour and its best insertion.

import rounds { Stop, TripInsertion, TripOmission }
import ../planner/samples { day_at, until }
import ./planning { stops_on, street_plan }

test "the best insertion has the least overrun, even if it has more extra time" {
  b = Stop { place: 2, reward: 5, visit_length: 20 }
  a = Stop { ..b, reward: 1, is_required: true, hours: until(100) }
  trip = street_plan([a, b], [day_at(0, 60), day_at(1000, 50)])
  expect trip.days.map(stops_on) == [[0], []] and trip.days[0].finishes == 60
  insertion = TripInsertion { day: 1, position: 0, extra_time: 60, overrun: 10 }
  expect trip.omitted == [TripOmission { stop: 1, detour: 20, insertion }]
}

test "an insertion doesn't count if its day would end after the next one departs" {
  stop = Stop { place: 3, reward: 1, visit_length: 10, hours: until(50) }
  insertion = TripInsertion { day: 0, position: 0, extra_time: 70, overrun: 10 }
  expect street_plan([stop], [day_at(0, 60), day_at(70, 60)]).omitted
    == [TripOmission { stop: 0, detour: 70, insertion }]
  expect street_plan([stop], [day_at(0, 60), day_at(69, 60)]).omitted
    == [TripOmission { stop: 0, detour: 70, insertion: none }]
}
