// Rule 8: a problem is only refused as invalid for a mistake that it has. planner/problem.tests and
// planner/trip_problem.tests try each kind.

import rounds { Day, Invalid, InvalidDays, Problem, plan }
import ../planner/samples { day_at, shop, street }
import ./planning { finishes_of, street_plan }

test "a mistake in the input is reported" {
  expect plan(Problem { ..street([shop(1)], 100), start: 7 }) fails Invalid.unknown_start
}

test "a mistake in the days is refused, naming the day" {
  expect finishes_of(street_plan([], [day_at(0, 60), day_at(60, 60)])) == [0, 60]
  expect street_plan([], [day_at(0, 60), day_at(59, 60)]) fails InvalidDays.departs_too_soon(1)
  expect street_plan(
    [],
    [day_at(0, 60), Day { ..day_at(60, 60), start: 7 }],
  ) fails InvalidDays.unknown_start(1)
  expect street_plan([], []) fails InvalidDays.no_days
}
