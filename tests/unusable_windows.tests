// Rule 10: a window that no visit could use never changes the visits.

import random
import rounds { Insertion, Omission, Options, Problem, Stop, Travel, TripProblem, Window, plan }
import ../planner/model { order_of }
import ../planner/samples { call, first_stops, morning_calls, repeat_hours }
import ../planner/samples { town, town_trip, with_appointments }
import ../planner/trip_model { day_alone }
import ./planning { by_short_search, checked_round, checked_trip, exactly }

test "windows that no visit could use in time never change the round" (seed: Int) {
  problem = each(model.odd_problem(seed, 8), with_appointments(seed, 10, 1500))
  options = each(exactly, by_short_search)
  deadline = problem.departure + problem.allowance
  var cluttered = copy problem, rng = random.new(seed)
  for edit stop in cluttered.stops {
    for _ in 0..10 {
      opens = rng.below(2 * deadline + 1)
      closes = opens + rng.below(2 * stop.visit_length + 1)
      if max(opens, problem.departure) + stop.visit_length > min(closes, deadline) {
        stop.hours.push(Window { opens, closes })
      }
    }

    rng.shuffle(edit stop.hours)
  }

  expect checked_round(cluttered, options)?.visits == checked_round(problem, options)?.visits
}

test "windows that no day could use never change the visits" (seed: Int) {
  problem = trip_model.odd_problem(seed, 8, 3)
  options = each(exactly, by_short_search)
  var cluttered = copy problem, rng = random.new(seed)
  for edit stop in cluttered.stops {
    for _ in 0..20 {
      opens = rng.below(120)
      closes = opens + rng.below(2 * stop.visit_length + 4)
      is_usable = problem.days.any(day => {
        max(opens, day.departure) + stop.visit_length <= min(closes, day.departure + day.allowance)
      })

      if not is_usable { stop.hours.push(Window { opens, closes }) }
    }

    rng.shuffle(edit stop.hours)
  }

  expect checked_trip(cluttered, options)?.days == checked_trip(problem, options)?.days
}

// Shortens each journey to the quickest way through any other places.
fn with_quickest_ways(problem: TripProblem) -> TripProblem {
  var rows = problem.travel.rows.map(row => row.map(time => Int(time)))
  for via in 0..rows.size {
    for from in 0..rows.size {
      for to in 0..rows.size {
        rows[from][to] = min(rows[from][to], rows[from][via] + rows[via][to])
      }
    }
  }

  TripProblem { ..problem, travel: Travel.of(rows) }
}

fn can_be_used_alone(problem: TripProblem, stop: Size, window: Window) -> Bool {
  var alone = TripProblem { ..problem, stops: [problem.stops[stop]] }
  alone.stops[0].hours = [window]
  any day in 0..problem.days.size { model.outcome(day_alone(alone, day), [0]) is not none }
}

// A trip of one day is planned as a round, so this covers both.
test "a window that couldn't be used even for a day's only visit never changes the visits" (
  seed: Int,
) {
  day_count = each(1, 3)
  var problem = with_quickest_ways(
    each(trip_model.odd_problem(seed, 8, day_count), town_trip(seed, 12, day_count, 3000, true))
  )

  var rng = random.new(seed)
  for edit stop in problem.stops { stop.is_required = rng.chance(0.3) }

  var cluttered = copy problem
  for index, edit stop in cluttered.stops {
    for day in problem.days {
      for _ in 0..6 {
        opens = day.departure + rng.below(day.allowance + 1)
        window = Window { opens, closes: opens + stop.visit_length + rng.below(day.allowance / 4) }
        if not can_be_used_alone(problem, index, window) { stop.hours.push(window) }
      }
    }

    rng.shuffle(edit stop.hours)
  }

  options = each(Options { exact_up_to: 8, attempts: 20 }, by_short_search)
  expect checked_trip(cluttered, options)?.days == checked_trip(problem, options)?.days
}

// Ten hours of calls in a small town, in minutes. They're all required, and a round can make them.
fn full_day(seed: Int) -> Problem {
  var problem = town(seed, 40, 600, false), rng = random.new(seed)
  problem.departure = 8 * 60
  problem.travel = Travel.of(problem.travel.rows.map(row => row.map(time => time.ceil_div(25))))
  for edit stop in problem.stops {
    opens = rng.between(8, 14) * 60
    stop.hours = [Window { opens, closes: opens + rng.between(2, 6) * 60 }]
  }

  visits = plan(problem, Options { attempts: 300 }).visits
  stops = visits.map(visit => Stop { ..problem.stops[visit.stop], is_required: true })
  Problem { ..problem, stops }
}

test "a full day of required stops is still found when they're open all week" {
  var problem = full_day(5)
  expect not plan(problem).is_exact

  repeat_hours(edit problem, 24 * 60, 7)
  model.check(problem, plan(problem))
}

test "a second window that's too late to get home from doesn't lose the round" {
  options = Options { seed: each(0..8) }
  round = plan(morning_calls([(each(411, 450, 470), 720)]), options)
  expect order_of(round) == first_stops(17) and round.reward == 85 and round.finishes == 290
  expect round == plan(morning_calls([]), options)
}

test "a window that leaves just enough time to get home is used" {
  var problem = morning_calls([(450, 720)])
  problem.stops.push(call([(410, 720)]))
  round = plan(problem, Options { seed: each(0..8) })
  expect round.visits.last().map(visit => (visit.stop, visit.begins, visit.leaves))
    == (17, 410, 420)
  expect round.reward == 90 and round.finishes == 480
}

test "a window that's too late to get home from still counts toward extra time" {
  var problem = morning_calls([(450, 720)])
  problem.stops.push(Stop { ..call([(450, 720)]), is_required: false })
  round = plan(problem, Options { seed: each(0..8) })
  expect order_of(round) == first_stops(17) and round.reward == 85 and round.finishes == 290
  insertion = Insertion { position: 17, extra_time: 230, overrun: 40 }
  expect round.omitted == [Omission { stop: 17, detour: 10, insertion }]
}
