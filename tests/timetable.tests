// Rule 2: the timetable can be followed.

import rounds { Day, Omission, Problem, Round, Stop, Time, Visit, plan }
import ../planner/samples { call, day_at, two_places }
import ./planning { finishes_of, street_plan, times_on }

test "each day has its own start and finish" {
  a = Stop { place: 2, reward: 3, visit_length: 20 }
  trip = street_plan(
    [a, Stop { ..a, place: 6 }],
    [
      Day { ..day_at(0, 60), finish: :at_place(4) },
      Day { ..day_at(1000, 40), start: 4, finish: :at_last_stop },
      Day { ..day_at(2000, 40), start: 4, finish: :at_place(0) },
    ],
  )

  expect trip.days.map(times_on) == [[(0, 20, 40)], [(1, 1020, 1040)], []]
  expect finishes_of(trip) == [60, 1040, 2040]
}

fn late_evening(visit_length: Time, spells: [(Int, Int)]) -> Round {
  stop = Stop { ..call(spells), visit_length, is_required: false }
  plan(Problem { stops: [stop], travel: two_places(10), departure: 1400, allowance: 480 })
}

test "a visit lies within one window, even if the next opens as that closes" {
  touching = [(1380, 1440), (1440, 1500)]
  short = late_evening(40, touching)
  expect short.visits == [Visit { stop: 0, place: 1, arrives: 1410, begins: 1440, leaves: 1480 }]
  expect short.finishes == 1490
  expect late_evening(61, touching).omitted == [Omission { stop: 0, detour: 81, insertion: none }]

  long = late_evening(61, [(1380, 1500)])
  expect long.visits == [Visit { stop: 0, place: 1, arrives: 1410, begins: 1410, leaves: 1471 }]
  expect long.finishes == 1481
}
