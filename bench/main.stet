// Times the planner on random towns of growing size, and counts how often the search gives up.

import random
import rounds { Day, Options, Problem, Stop, Time, Travel, TripProblem, Window }

// With `appointments`, every stop is required, and has a window that the stops' own order meets.
type Kind = always_open | opening_hours | appointments

fn town(stop_count: Size, kind: Kind, seed: Int = 0) -> Problem {
  var rng = random.new(stop_count + 10_000 * seed)
  points = List.filled_by(stop_count + 1, _ => (rng.below(1000), rng.below(1000)))
  travel = Travel.measured(points.size, (from, to) => {
    ((points[from].0 - points[to].0).pow(2) + (points[from].1 - points[to].1).pow(2)).isqrt()
  })

  day = 2000 + 300 * stop_count.isqrt()
  var stops = List<Stop>(), clock = 0
  for place in 1..=stop_count {
    var stop = Stop { place, reward: rng.between(1, 100), visit_length: rng.between(2, 20) }
    clock += travel.time(place - 1, place) + stop.visit_length
    match kind {
      :always_open => {}
      :opening_hours => stop.hours = [window(rng.below(day), day / 4)]
      :appointments => {
        stop.hours = [window(max(clock - rng.between(20, 2000), 0), 2000)]
        stop.is_required = true
      }
    }

    stops.push(stop)
  }

  rng.shuffle(edit stops)
  allowance = if kind is :appointments { clock + travel.time(stop_count, 0) } else { day }
  Problem { stops, travel, allowance }
}

fn window(opens: Time, length: Time) -> Window { Window { opens, closes: opens + length } }

fn measure(stop_count: Size, kind: Kind, options: Options) {
  problem = town(stop_count, kind)
  began = Clock.monotonic()
  outcome = {
    round = rounds.plan(problem, options)
    "{round.visits.size} visits earn {round.reward}"
  } catch rounds.NoRound(failure) {
    "{failure}"
  }

  Console.print(
    "{stop_count} stops, {kind.name}: {outcome}, in {(Clock.monotonic() - began).ms()} ms"
  )
}

// The same town on each day. A stop with opening hours keeps them every day.
fn trip_in(
  stop_count: Size,
  kind: Kind,
  day_count: Size,
  allowance: Time,
  seed: Int = 0,
) -> TripProblem {
  var problem = town(stop_count, kind, seed)
  days = List.filled_by(day_count, day => Day { departure: day * 100_000, allowance })
  for edit stop in problem.stops {
    if kind is :always_open { break }
    opens = stop.hours[0].opens * allowance / problem.allowance
    stop.hours = days.map(day => window(day.departure + opens, allowance / 4))
  }

  TripProblem { stops: problem.stops, travel: problem.travel, days }
}

// What it earns to plan each day from the stops that the last one left.
fn day_by_day(problem: TripProblem) -> Int {
  var stops = copy problem.stops, reward = 0
  for day in problem.days {
    round = rounds.plan(Problem {
      stops: copy stops,
      travel: problem.travel,
      allowance: day.allowance,
      departure: day.departure,
    })

    reward += round.reward
    stops = round.omitted.map(omission => stops[omission.stop])
  }

  reward
}

fn measure_trip(stop_count: Size, kind: Kind, day_count: Size, allowance: Time, options: Options) {
  problem = trip_in(stop_count, kind, day_count, allowance)
  began = Clock.monotonic()
  trip = rounds.plan_trip(problem, options)
  elapsed = Clock.monotonic() - began
  visit_count = stop_count - trip.omitted.size
  Console.print(
    "{stop_count} stops, {kind.name}, {day_count} days of {allowance}: {visit_count} visits earn "
      + "{trip.reward} ({day_by_day(problem)} day by day), in {elapsed.ms()} ms"
  )
}

fn measure_trips(options: Options) {
  sizes = [
    (16, 7, 1500),
    (16, 90, 1500),
    (200, 5, 2500),
    (1000, 5, 4000),
    (1000, 30, 2000),
    (5000, 5, 8000),
  ]
  for (stop_count, day_count, allowance) in sizes {
    for kind in [Kind.always_open, Kind.opening_hours] {
      measure_trip(stop_count, kind, day_count, allowance, options)
    }
  }

  // Long days are the worst case for the exact solver, since any choice of stops fits into one.
  for (stop_count, allowance) in [
    (16, 50_000),
    (18, 1500),
    (18, 50_000),
    (20, 1500),
    (20, 50_000),
  ] {
    measure_trip(stop_count, :always_open, 7, allowance, Options { ..options, exact_up_to: 24 })
  }
}

// Plans a trip, and keeps just its stops, as required ones, so the new trip can be made. If it
// `is_tight`, each day also keeps just the time that it took. A trip of one day is planned as a
// round.
fn filled_with_required(problem: TripProblem, is_tight: Bool) -> TripProblem {
  trip = rounds.plan_trip(problem, Options { attempts: 1000, seed: 1 })
  visited = trip.days.flat_map(day => day.visits.map(visit => visit.stop)).sorted()
  var days = copy problem.days
  for index, edit day in days {
    if is_tight { day.allowance = trip.days[index].finishes - day.departure }
  }

  stops = visited.map(index => Stop { ..problem.stops[index], is_required: true })
  TripProblem { stops, travel: problem.travel, days }
}

fn count_misses(options: Options) {
  sizes = [
    (50, 1, 4000, true, 100),
    (100, 1, 6000, true, 100),
    (300, 1, 10_000, true, 20),
    (100, 4, 2200, false, 100),
    (100, 4, 2200, true, 100),
  ]
  for (stop_count, day_count, allowance, is_tight, town_count) in sizes {
    for kind in [Kind.always_open, Kind.opening_hours] {
      var required = 0, missed = 0
      for seed in 0..town_count {
        problem =
          filled_with_required(trip_in(stop_count, kind, day_count, allowance, seed), is_tight)
        required += problem.stops.size
        _ = rounds.plan_trip(problem, options) catch rounds.NoTrip(_) { missed += 1 }
      }

      days = day_count.with_noun("day", "days")
        + if is_tight { " with nothing to spare" } else { "" }
      Console.print(
        "about {required / town_count} required stops, {kind.name}, {days}: "
          + "{missed} of {town_count} not found"
      )
    }
  }
}

// Times rounds, or with the argument `trips`, trips. With `late`, they leave late. With `misses`,
// it counts the answers of `not_found` to problems that have a solution.
fn main() {
  options = Options { leave_late: Env.args().any(argument => argument == "late") }
  if Env.args().any(argument => argument == "trips") { return measure_trips(options) }
  if Env.args().any(argument => argument == "misses") { return count_misses(options) }

  for stop_count in [16, 100, 1000, 5000] {
    for kind in Kind.all { measure(stop_count, kind, options) }
  }

  for stop_count in [20, 24] {
    measure(stop_count, :always_open, Options { ..options, exact_up_to: 24 })
  }
}
