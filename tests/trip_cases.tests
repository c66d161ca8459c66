// Worked examples of trips, written as a caller would. Places 0 to 6 lie along a street.

import rounds { Day, DayRound, InvalidDays, NoTrip, Stop, Time, Trip, TripInsertion }
import rounds { TripOmission, Window, plan_trip }
import ../planner/samples { day_at, street_trip }

fn street_plan(stops: [Stop], days: [Day]) -> Trip { plan_trip(street_trip(stops, days)) }

fn until(closes: Time) -> List<Window> { [Window { opens: 0, closes }] }

// Each visit's stop, and when it begins and ends.
fn visits(round: DayRound) -> List<(Size, Time, Time)> {
  round.visits.map(visit => (visit.stop, visit.begins, visit.leaves))
}

fn stops_on(round: DayRound) -> List<Size> { round.visits.map(visit => visit.stop).sorted() }

fn finishes(trip: Trip) -> List<Int> { trip.days.map(round => round.finishes) }

test "the richer stop waits for the day on which the other is closed" {
  a = Stop { place: 1, reward: 5, visit_length: 30 }
  b = Stop { place: 2, reward: 4, visit_length: 10, hours: until(100) }
  trip = street_plan([a, b], [day_at(0, 60), day_at(1000, 60)])
  expect visits(trip.days[0]) == [(1, 20, 30)] and visits(trip.days[1]) == [(0, 1010, 1040)]
  expect finishes(trip) == [50, 1050] and trip.days.map(round => round.reward) == [4, 5]
  expect trip.reward == 9 and trip.omitted.is_empty() and trip.is_exact
}

test "unused allowance doesn't carry over" {
  stop = Stop { place: 3, reward: 1, visit_length: 10 }
  days = [day_at(0, 60), day_at(1000, 60)]
  trip = street_plan([stop], days)
  expect trip.days.all(round => round.visits.is_empty()) and finishes(trip) == [0, 1000]
  insertion = TripInsertion { day: 0, position: 0, extra_time: 70, overrun: 10 }
  expect trip.omitted == [TripOmission { stop: 0, detour: 70, insertion }]
  expect street_plan([Stop { ..stop, is_required: true }], days) fails NoTrip.impossible
}

test "of trips that earn the same, the one with the least time out is chosen" {
  a = Stop { place: 1, reward: 1, visit_length: 10, hours: until(100) }
  b = Stop { place: 3, reward: 1, visit_length: 10 }
  trip = street_plan([a, b, Stop { ..b, place: 4 }], [day_at(0, 100), day_at(1000, 100)])
  expect trip.days.map(stops_on) == [[0], [1, 2]] and finishes(trip) == [30, 1100]
}

test "each day has its own start and finish" {
  a = Stop { place: 2, reward: 3, visit_length: 20 }
  trip = street_plan(
    [a, Stop { ..a, place: 6 }],
    [
      Day { ..day_at(0, 60), finish: :at_place(4) },
      Day { ..day_at(1000, 40), start: 4, finish: :at_last_stop },
      Day { ..day_at(2000, 40), start: 4, finish: :at_place(0) },
    ],
  )

  expect trip.days.map(visits) == [[(0, 20, 40)], [(1, 1020, 1040)], []]
  expect finishes(trip) == [60, 1040, 2040]
}

test "the best insertion has the least overrun, even if it has more extra time" {
  b = Stop { place: 2, reward: 5, visit_length: 20 }
  a = Stop { ..b, reward: 1, is_required: true, hours: until(100) }
  trip = street_plan([a, b], [day_at(0, 60), day_at(1000, 50)])
  expect trip.days.map(stops_on) == [[0], []] and trip.days[0].finishes == 60
  insertion = TripInsertion { day: 1, position: 0, extra_time: 60, overrun: 10 }
  expect trip.omitted == [TripOmission { stop: 1, detour: 20, insertion }]
}

test "an insertion doesn't count if its day would end after the next one departs" {
  stop = Stop { place: 3, reward: 1, visit_length: 10, hours: until(50) }
  insertion = TripInsertion { day: 0, position: 0, extra_time: 70, overrun: 10 }
  expect street_plan([stop], [day_at(0, 60), day_at(70, 60)]).omitted
    == [TripOmission { stop: 0, detour: 70, insertion }]
  expect street_plan([stop], [day_at(0, 60), day_at(69, 60)]).omitted
    == [TripOmission { stop: 0, detour: 70, insertion: none }]
}

test "a mistake in the days is refused, naming the day" {
  expect finishes(street_plan([], [day_at(0, 60), day_at(60, 60)])) == [0, 60]
  expect street_plan([], [day_at(0, 60), day_at(59, 60)]) fails InvalidDays.departs_too_soon(1)
  expect street_plan(
    [],
    [day_at(0, 60), Day { ..day_at(60, 60), start: 7 }],
  ) fails InvalidDays.unknown_start(1)
  expect street_plan([], []) fails InvalidDays.no_days
}

test "the search keeps the first day for the stops that are only open then" {
  stops = List.filled_by(20, index => {
    stop = Stop { place: 1, reward: index + 1, visit_length: 20, is_required: index == 0 }
    if 10 <= stop.reward <= 13 { Stop { ..stop, hours: until(100) } } else { stop }
  })

  trip = street_plan(stops, [day_at(0, 100), day_at(1000, 100), day_at(2000, 100)])
  expect stops_on(trip.days[0]).map(index => stops[index].reward) == [10, 11, 12, 13]
  expect trip.days.map(round => round.visits.size) == [4, 4, 4]
  expect trip.reward == 166 and not trip.is_exact
  expect trip.omitted.map(omission => stops[omission.stop].reward) == [2, 3, 4, 5, 6, 7, 8, 9]
}
