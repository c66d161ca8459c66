// Rule 2: the timetable can be followed.

import rounds { Day, Stop }
import ../planner/samples { day_at }
import ./planning { finishes_of, street_plan, times_on }

test "each day has its own start and finish" {
  a = Stop { place: 2, reward: 3, visit_length: 20 }
  trip = street_plan(
    [a, Stop { ..a, place: 6 }],
    [
      Day { ..day_at(0, 60), finish: :at_place(4) },
      Day { ..day_at(1000, 40), start: 4, finish: :at_last_stop },
      Day { ..day_at(2000, 40), start: 4, finish: :at_place(0) },
    ],
  )

  expect trip.days.map(times_on) == [[(0, 20, 40)], [(1, 1020, 1040)], []]
  expect finishes_of(trip) == [60, 1040, 2040]
}
