// Problems for the planner's tests.

import random
import ./problem { Problem, Stop, Time, Travel, Window, max_time }
import ./trip_problem { Day, TripProblem }

// Places 0 to 6 lie along a street, ten minutes apart, as do any further ones that the stops are
// at. The round starts at place 0.
pub fn street(stops: [Stop], allowance: Time) -> Problem {
  last_place = stops.map(stop => stop.place).max() else 0
  Problem { stops, travel: along_a_street(max(last_place, 6)), allowance }
}

// This street always ends at place 6.
pub fn street_trip(stops: [Stop], days: [Day]) -> TripProblem {
  TripProblem { stops, travel: along_a_street(6), days }
}

fn along_a_street(last_place: Size) -> Travel {
  Travel.measured(last_place + 1, (from, to) => 10 * (from - to).abs())
}

pub fn day_at(departure: Time, allowance: Time) -> Day { Day { departure, allowance } }

// Days that each depart at eight, in minutes.
pub fn days_of(count: Size, allowance: Time) -> List<Day> {
  List.filled_by(count, day => Day { departure: 1440 * day + 480, allowance })
}

// A stop that takes five minutes, and is always open.
pub fn shop(place: Size, reward: Int = 1) -> Stop { Stop { place, reward, visit_length: 5 } }

pub fn open_between(stop: Stop, opens: Time, closes: Time) -> Stop {
  Stop { ..stop, hours: [Window { opens, closes }] }
}

pub fn until(closes: Time) -> List<Window> { [Window { opens: 0, closes }] }

// Stops scattered over a square that takes 1,000 to cross, each with one window if `has_hours`.
pub fn town(seed: Int, stop_count: Size, allowance: Time, has_hours: Bool) -> Problem {
  var rng = random.new(seed)
  points = List.filled_by(stop_count + 1, _ => (rng.below(1000), rng.below(1000)))
  travel = Travel.measured(points.size, (from, to) => {
    ((points[from].0 - points[to].0).pow(2) + (points[from].1 - points[to].1).pow(2)).isqrt()
  })

  stops = List.filled_by(stop_count, index => {
    stop = Stop { place: index + 1, reward: rng.between(1, 100), visit_length: rng.between(2, 40) }
    opens = rng.below(allowance)
    if has_hours { open_between(stop, opens, opens + allowance / 4) } else { stop }
  })

  Problem { stops, travel, allowance }
}

// The same town on several days, 10,000 apart. A stop with hours keeps them on two of the days.
pub fn town_trip(
  seed: Int,
  stop_count: Size,
  day_count: Size,
  allowance: Time,
  has_hours: Bool,
) -> TripProblem {
  var problem = town(seed, stop_count, allowance, has_hours), rng = random.stream(seed, 1)
  days = List.filled_by(day_count, day => day_at(10_000 * day, allowance))
  for edit stop in problem.stops {
    if not has_hours { break }
    Window { opens, closes } = stop.hours[0]
    stop.hours = rng.sample(days, 2)
      .map(day => Window { opens: day.departure + opens, closes: day.departure + closes })
  }

  TripProblem { stops: problem.stops, travel: problem.travel, days }
}

// Makes every stop required, with a window around the time at which a random order visits it.
pub fn with_appointments(seed: Int, stop_count: Size, leeway: Int) -> Problem {
  var problem = town(seed, stop_count, 1, false), rng = random.new(seed)
  var clock = 0, place = problem.start
  for edit stop in problem.stops {
    clock += problem.travel.time(place, stop.place)
    opens = max(clock - rng.below(leeway), 0)
    clock += stop.visit_length
    stop.hours = [Window { opens, closes: clock + rng.below(leeway) }]
    stop.is_required = true
    place = stop.place
  }

  problem.allowance = clock + problem.travel.time(place, problem.start)
  rng.shuffle(edit problem.stops)
  problem
}

// Repeats each stop's hours on the following days.
pub fn repeat_hours(edit problem: Problem, day_length: Time, day_count: Size) {
  for edit stop in problem.stops {
    stop.hours = stop.hours.flat_map(window => List.filled_by(day_count, day => Window {
      opens: window.opens + day * day_length,
      closes: window.closes + day * day_length,
    }))
  }
}

pub fn two_places(apart: Int) -> Travel { Travel.of([[0, apart], [apart, 0]]) }

// A required stop at place 1, with the times at which each of its windows opens and closes.
pub fn call(spells: [(Int, Int)]) -> Stop {
  hours = spells.map(((opens, closes)) => Window { opens, closes })
  Stop { place: 1, reward: 5, visit_length: 10, is_required: true, hours }
}

pub fn open_call() -> Stop { call([(0, max_time)]) }

// Seventeen stops that only fit in the list's order, and have these later hours too.
pub fn morning_calls(later: [(Int, Int)]) -> Problem {
  stops = List.filled_by(17, i => call([(10 * i + 30, 10 * i + 70)] + later))
  Problem { stops, travel: two_places(60), allowance: 480 }
}

pub fn first_stops(count: Size) -> List<Size> { List.filled_by(count, stop => Size(stop)) }
