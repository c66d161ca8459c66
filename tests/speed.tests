// Limits on the planner's work. A test that doesn't call `set_time_limit` relies on the usual limit
// on its steps, which that call would lift.

import random
import rounds { Options, plan, plan_trip }
import runtime
import ../planner/samples { repeat_hours, town, town_trip }
import ../planner/trip_model

test "a long tour of stops with daily hours doesn't take long to plan" {
  var problem = town(0, 200, 1440, true)
  repeat_hours(edit problem, 2000, 5000)
  problem.allowance = 5000 * 2000
  expect plan(problem, Options { attempts: 2000 }).omitted.is_empty()
}

test "neither solver is slowed by thousands of windows, in any order and on any days" {
  (stop_count, is_required) = each((16, false), (60, false), (60, true))
  var problem = town(0, stop_count, 1440, true), rng = random.new(0)
  repeat_hours(edit problem, 2000, 3000)
  for edit stop in problem.stops {
    stop.is_required = is_required
    stop.hours += rng.sample(stop.hours, 1000)
    rng.shuffle(edit stop.hours)
  }

  (first_day, day_count) = each((0, 100), (0, 3000), (2900, 100))
  problem.departure = first_day * 2000
  problem.allowance = day_count * 2000
  expect plan(problem, Options { attempts: 1000 }).omitted.is_empty()
}

test "16 stops over seven days don't take long, even if any of them fit into one day" {
  trip = plan_trip(town_trip(0, 16, 7, 9000, false))
  expect trip.is_exact and trip.omitted.is_empty()
}

// This takes about 15 billion steps. A test usually gets 60 billion, but only 30 s, which is time
// for about 45 billion on a fast machine and fewer on a slow one. So this one counts its own.
test "200 stops over five days don't take long" {
  set_time_limit(60s)
  problem = town_trip(0, 200, 5, 2500, each(false, true))
  trip_model.check(problem, plan_trip(problem))
  expect runtime.read(:test_steps) is some(steps) and steps <= 40_000_000_000
}
