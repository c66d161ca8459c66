// Draws problems for the search, and checks what it promises however few the attempts.

import random
import rounds { Day, Options, Stop, Travel, TripProblem, Window, plan_trip }
import ../planner/model
import ../planner/samples
import ../planner/trip_model { check, day_alone, odd_problem }
import ./planning { by_short_search, checked_trip }

// Shortens each journey to the quickest way through any other places.
fn with_quickest_ways(problem: TripProblem) -> TripProblem {
  var rows = problem.travel.rows.map(row => row.map(time => Int(time)))
  for via in 0..rows.size {
    for from in 0..rows.size {
      for to in 0..rows.size {
        rows[from][to] = min(rows[from][to], rows[from][via] + rows[via][to])
      }
    }
  }

  TripProblem { ..problem, travel: Travel.of(rows) }
}

fn can_be_used_alone(problem: TripProblem, stop: Size, window: Window) -> Bool {
  var alone = TripProblem { ..problem, stops: [problem.stops[stop]] }
  alone.stops[0].hours = [window]
  any day in 0..problem.days.size { model.outcome(day_alone(alone, day), [0]) is not none }
}

// A trip of one day is planned as a round, so this covers both.
test "a window that couldn't be used even for a day's only visit never changes the visits" (
  seed: Int,
) {
  day_count = each(1, 3)
  var problem = with_quickest_ways(
    each(odd_problem(seed, 8, day_count), samples.town_trip(seed, 12, day_count, 3000, true))
  )

  var rng = random.new(seed)
  for edit stop in problem.stops { stop.is_required = rng.chance(0.3) }

  var cluttered = copy problem
  for index, edit stop in cluttered.stops {
    for day in problem.days {
      for _ in 0..6 {
        opens = day.departure + rng.below(day.allowance + 1)
        window = Window { opens, closes: opens + stop.visit_length + rng.below(day.allowance / 4) }
        if not can_be_used_alone(problem, index, window) { stop.hours.push(window) }
      }
    }

    rng.shuffle(edit stop.hours)
  }

  options = each(Options { exact_up_to: 8, attempts: 20 }, by_short_search)
  expect checked_trip(cluttered, options)?.days == checked_trip(problem, options)?.days
}

fn few_attempts(seed: Int) -> Options { Options { attempts: each(0, 30), seed } }

// Required stops that each close soon after a timetable leaves them. It has 25 visits on each of
// its days, and ends each just in time.
fn closing_soon_after(seed: Int, day_count: Size, leeway: Int) -> TripProblem {
  var town = samples.town(seed, 25 * day_count, 1, false), days = List<Day>()
  for day in 0..day_count {
    departure = 100_000 * day
    var clock = departure, place: Size = 0
    for edit stop in town.stops[25 * day..25 * (day + 1)] {
      clock += town.travel.time(place, stop.place) + stop.visit_length
      stop = Stop { ..samples.open_between(stop, 0, clock + leeway), is_required: true }
      place = stop.place
    }

    days.push(Day { departure, allowance: clock + town.travel.time(place, 0) - departure })
  }

  TripProblem { stops: town.stops, travel: town.travel, days }
}

test "required stops that fit in order of closing are planned, over one day or several" (
  seed: Int,
) {
  var problem = closing_soon_after(seed, each(1, 3), each(0, 15)), rng = random.new(seed)
  if each(false, true) {
    problem.stops.extend(List.filled_by(5, place => samples.shop(place)))
  }

  rng.shuffle(edit problem.stops)
  check(problem, plan_trip(problem, few_attempts(seed)))
}

// Each stop has an hour's appointment on a day of its own. Every second one could take its
// neighbor's instead, which is earlier in the day and so takes less time out.
fn scattered_appointments(seed: Int, day_count: Size) -> TripProblem {
  var rng = random.new(seed), stops = List<Stop>()
  days = List.filled_by(day_count, day => Day { departure: 1440 * day, allowance: 600 })
  for index, day in rng.sample(days, 18) {
    opens = day.departure + rng.between(30, 90) + 400 * (index % 2)
    var stop = Stop { place: rng.between(1, 3), reward: rng.between(4, 6), visit_length: 60 }
    stop = samples.open_between(stop, opens, opens + 60)
    if index % 2 == 1 { stop.hours.extend(stops[index - 1].hours) }
    stops.push(stop)
  }

  samples.street_trip(stops, days)
}

test "every stop that has a day of its own is visited, however many days are free" {
  seed = each(0..5)
  problem = scattered_appointments(seed, each(18, 60, 365))
  trip = plan_trip(problem, Options { attempts: 300, seed })
  check(problem, trip)
  expect trip.omitted.is_empty()
}

// Whether the required stops from this one on can each have one of the `free` days to itself, and
// leave only days that reach their finishes with no visits.
fn can_have_a_day_each(problem: TripProblem, stop: Size, free: [Size]) -> Bool {
  if stop == problem.stops.size {
    return free.all(day => model.outcome(day_alone(problem, day), []) is not none)
  }

  if not problem.stops[stop].is_required { return can_have_a_day_each(problem, stop + 1, free) }
  free.any(day => {
    model.outcome(day_alone(problem, day), [stop]) is not none
      and can_have_a_day_each(problem, stop + 1, free.filter(other => other != day))
  })
}

test "an odd trip is planned whenever each required stop can have a day to itself" {
  var possible = 0
  for seed in 0..3000 {
    day_count = 1 + seed % 7
    var problem = odd_problem(seed, 6, day_count), rng = random.new(seed)
    for edit stop in problem.stops { stop.is_required = rng.chance(0.6) }
    for edit day in problem.days { day.allowance = rng.between(5, day.allowance) }
    if not can_have_a_day_each(problem, 0, List.filled_by(day_count, day => Size(day))) { continue }
    check(problem, plan_trip(problem, Options { exact_up_to: 0, attempts: 0 }))
    possible += 1
  }

  expect possible >= 100
}

// Forty required stops within 190 of home, so a day has room for one to three of them.
fn distant_stops(seed: Int, day_count: Size) -> TripProblem {
  var rng = random.new(seed), points: List<(Int, Int)> = [(0, 0)]
  while points.size <= 40 {
    (x, y) = (rng.between(-190, 190), rng.between(-190, 190))
    if x * x + y * y <= 190 * 190 { points.push((x, y)) }
  }

  travel = Travel.measured(points.size, (from, to) => {
    ((points[from].0 - points[to].0).pow(2) + (points[from].1 - points[to].1).pow(2)).isqrt()
  })

  stops = List.filled_by(40, index => Stop {
    place: index + 1,
    reward: 5,
    visit_length: rng.between(30, 90),
    is_required: true,
  })

  days = samples.days_of(day_count, 480)
  TripProblem { stops, travel, days }
}

test "distant stops are planned when there are days to spare, though too few for one each" (
  seed: Int,
) {
  problem = distant_stops(seed, 30)
  check(problem, plan_trip(problem, few_attempts(seed)))
}

test "distant stops are planned with one day more than they take when they're optional" {
  seed = each(0..10)
  options = Options { attempts: 100, seed }
  var optional = distant_stops(seed, 40)
  for edit stop in optional.stops { stop.is_required = false }
  trip = plan_trip(optional, options)
  expect trip.omitted.is_empty()

  problem = distant_stops(seed, trip.days.count(day => not day.visits.is_empty()) + 1)
  check(problem, plan_trip(problem, options))
}
