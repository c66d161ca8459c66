// A required stop that fits on no day has to be refused without a search. These tests ask for more
// work than could ever be done, and rely on a test's own limit, so they mustn't call
// `set_time_limit`.

import random
import rounds { Day, NoRound, NoTrip, Options, Problem, Stop, Travel, TripProblem, Window }
import rounds { plan, plan_trip }
import ../planner/samples { days_of }

const endless = Options { attempts: 1 << 50 }

type Obstacle =
  | never_open
  | open_between_days
  | open_too_early
  | open_too_late
  | too_long
  | too_far
  | shortcut_closed
  | shortcut_too_long
  | shortcut_there_opens_too_late
  | shortcut_home_closes_too_early

// A town in which the last stop is required, and can't be visited. Its place is 1,500 from the
// others, but some obstacles make one way longer than a day, except through the stop before it.
fn hopeless(seed: Int, stop_count: Size, day_count: Size) -> TripProblem {
  obstacle = each(Obstacle.all)
  town = samples.town_trip(seed, stop_count, day_count, 5000, false)
  var stops = copy town.stops, rng = random.new(seed)
  for edit stop in stops { stop.is_required = rng.chance(0.5) }

  var shortcut = stops[stop_count - 2], goal = stops[stop_count - 1], there = 1500, back = 1500
  goal.is_required = true
  match obstacle {
    :never_open => goal.hours = []
    :open_between_days => goal.hours = daily(town, 5000, 10_000)
    :open_too_early => goal.hours = daily(town, 0, 1499 + goal.visit_length)
    :open_too_late => goal.hours = daily(town, 3501 - goal.visit_length, 5000)
    :too_long => goal.visit_length = 5001
    :too_far => (there, back) = (2500, 2500)
    :shortcut_closed => (there, shortcut.hours) = (9000, [])
    :shortcut_too_long => (back, shortcut.visit_length) = (9000, 2001)
    :shortcut_there_opens_too_late => (there, shortcut.hours) = (9000, daily(town, 2000, 5000))
    :shortcut_home_closes_too_early => (back, shortcut.hours) = (9000, daily(town, 0, 3000))
  }

  travel = Travel.measured(stop_count + 1, (from, to) => {
    if from == to or (from != goal.place and to != goal.place) { return town.travel.time(from, to) }
    time = if to == goal.place { there } else { back }
    if time > 5000 and (from == shortcut.place or to == shortcut.place) { 1500 } else { time }
  })

  stops[stop_count - 2] = shortcut
  stops[stop_count - 1] = goal
  rng.shuffle(edit stops)
  TripProblem { stops, travel, days: town.days }
}

fn daily(problem: TripProblem, opens: Int, closes: Int) -> List<Window> {
  problem.days.map(day => Window { opens: day.departure + opens, closes: day.departure + closes })
}

fn first_day(problem: TripProblem) -> Problem {
  Problem { stops: problem.stops, travel: problem.travel, allowance: problem.days[0].allowance }
}

test "a large round or trip is refused without a search" (seed: Int) {
  problem = hopeless(seed, 40, each(1, 5))
  expect plan_trip(problem, endless) fails NoTrip.not_found
  expect plan(first_day(problem), endless) fails NoRound.not_found
}

test "a small one is refused without solving it, and for certain" {
  problem = hopeless(0, 20, 1000)
  expect plan_trip(problem, Options { exact_up_to: 20 }) fails NoTrip.impossible
  expect plan(first_day(problem), Options { exact_up_to: 20 }) fails NoRound.impossible
}

test "a year's trip is soon refused if a required stop fits on no day" {
  obstacle = each(Obstacle.never_open, :too_long, :too_far)
  travel = Travel.measured(501, (from, to) => {
    is_far = obstacle is :too_far and (from == 1) != (to == 1)
    if is_far { 300 } else { (from % 40 - to % 40).abs() + (from / 40 - to / 40).abs() }
  })

  var stops = List.filled_by(500, i => Stop { place: i + 1, reward: 1 + i % 9, visit_length: 30 })
  stops[0].is_required = true
  if obstacle is :never_open { stops[0].hours = [] }
  if obstacle is :too_long { stops[0].visit_length = 481 }
  expect plan_trip(TripProblem { stops, travel, days: days_of(365, 480) }) fails NoTrip.not_found
}

test "a stop that's too far on most days is planned on the one that can reach it" {
  far = Day { departure: 3000, allowance: 100 }
  last = each(
    Day { ..far, allowance: 125 },
    Day { ..far, start: 3 },
    Day { ..far, finish: :at_last_stop },
  )

  days = [samples.day_at(0, 100), samples.day_at(1000, 100), samples.day_at(2000, 100), last]
  problem = samples.street_trip([Stop { ..samples.shop(6), is_required: true }], days)
  expect plan_trip(problem, Options { exact_up_to: each(0, 1), attempts: 0 }).days[3].reward == 1
}
