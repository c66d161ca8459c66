import ./problem { Window }
import ./samples { day_at, shop, street_trip }

test "a trip needs a day" {
  expect validate(street_trip([], [])) fails InvalidDays.no_days
}

test "a day may depart as the previous day's allowance ends, and no sooner" {
  validate(street_trip([], [day_at(0, 60), day_at(60, 0), day_at(60, 60)]))
  expect validate(
    street_trip([], [day_at(0, 60), day_at(59, 60)])
  ) fails InvalidDays.departs_too_soon(1)
  expect validate(
    street_trip([], [day_at(0, 60), day_at(200, 60), day_at(100, 60)])
  ) fails InvalidDays.departs_too_soon(2)
}

test "a day with an unknown start or finish is named" {
  index = each(0, 1)
  var problem = street_trip([], [day_at(0, 60), day_at(60, 60)])
  problem.days[index].finish = :at_place(7)
  expect validate(problem) fails InvalidDays.unknown_finish(index)
  problem.days[index].finish = :at_place(6)
  problem.days[index].start = 7
  expect validate(problem) fails InvalidDays.unknown_start(index)
}

test "a mistake in the stops is refused as it is for a round" {
  days = [day_at(0, 60), day_at(60, 60)]
  backward = Stop { ..shop(1), hours: [Window { opens: 22, closes: 2 }] }
  expect validate(street_trip([shop(1), shop(7)], days)) fails Invalid.unknown_place(1)
  expect validate(street_trip([backward], days)) fails Invalid.backward_window(0)
  expect validate(
    street_trip([shop(1, Int.max_value()), shop(1)], days)
  ) fails Invalid.rewards_too_large
}

expect "{InvalidDays.departs_too_soon(3)}"
  == "day 3 departs before the previous day's allowance is over"
