import ./samples { open_between, shop, street }

test "an early arrival waits for the stop to open" {
  problem = Problem { ..street([shop(1), open_between(shop(3), 150, 200)], 999), departure: 100 }
  expect Timetable.of(problem, [1, 0]) == Timetable {
    sets_out: 100,
    visits: [
      Visit { stop: 1, place: 3, arrives: 130, begins: 150, leaves: 155 },
      Visit { stop: 0, place: 1, arrives: 175, begins: 175, leaves: 180 },
    ],
    finishes: 190,
  }
}

test "an order that reaches a stop too late has no timetable" {
  problem = street([shop(1), open_between(shop(3), 0, 35)], 999)
  expect Timetable.of(problem, [1, 0]) is not none
  expect Timetable.of(problem, [0, 1]) is none
}

test "a round can end at its start, at another place or at its last stop" {
  problem = street([shop(3)], 999)
  expect Timetable.of(problem, [0])?.finishes == 65
  expect Timetable.of(Problem { ..problem, finish: :at_place(2) }, [0])?.finishes == 45
  expect Timetable.of(Problem { ..problem, finish: :at_last_stop }, [0])?.finishes == 35
  expect Timetable.of(Problem { ..problem, finish: :at_place(2) }, [])?.finishes == 20
}
