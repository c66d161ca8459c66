// Rule 8: a problem is only refused as invalid for a mistake that it has. planner/problem.tests and
// planner/trip_problem.tests try each kind.

import rounds { Day, Invalid, InvalidDays, NoRound, NoTrip, Problem, Time, plan }
import ../planner/samples { day_at, shop, street }
import ./planning { finishes_of, street_plan }

test "a mistake in the input is reported" {
  expect plan(Problem { ..street([shop(1)], 100), start: 7 }) fails Invalid.unknown_start
}

test "a mistake in the days is refused, naming the day" {
  expect finishes_of(street_plan([], [day_at(0, 60), day_at(60, 60)])) == [0, 60]
  expect street_plan([], [day_at(0, 60), day_at(59, 60)]) fails InvalidDays.departs_too_soon(1)
  expect street_plan(
    [],
    [day_at(0, 60), Day { ..day_at(60, 60), start: 7 }],
  ) fails InvalidDays.unknown_start(1)
  expect street_plan([], []) fails InvalidDays.no_days
}

test "a caller can test whether a number is a time" {
  expect Time.of(each(-1, 1_000_000_000_000_000_001)) is none
  n = each(0, 1_000_000_000_000_000_000)
  expect Time.of(n) == n
}

test "a failure is shown in plain words" {
  expect "{NoRound.impossible}" == "no round can visit the required stops and finish in time"
  expect "{NoTrip.not_found}"
    == "the search found no trip that visits the required stops and finishes each day in time"
  expect "{Invalid.backward_window(2)}" == "stop 2 closes before it opens"
  expect "{InvalidDays.unknown_finish(1)}"
    == "the finish of day 1 isn't a place in the travel times"
}
