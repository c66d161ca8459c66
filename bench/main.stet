// Times the planner on random towns of growing size.

import random
import rounds { Options, Problem, Stop, Time, Travel, Window }

// With `appointments`, every stop is required, and has a window that the stops' own order meets.
type Kind = always_open | opening_hours | appointments

fn town(stop_count: Size, kind: Kind) -> Problem {
  var rng = random.new(stop_count)
  points = List.filled_by(stop_count + 1, _ => (rng.below(1000), rng.below(1000)))
  travel = Travel.measured(points.size, (from, to) => {
    ((points[from].0 - points[to].0).pow(2) + (points[from].1 - points[to].1).pow(2)).isqrt()
  })

  day = 2000 + 300 * stop_count.isqrt()
  var stops = List<Stop>(), clock = 0
  for place in 1..=stop_count {
    var stop = Stop { place, reward: rng.between(1, 100), visit_length: rng.between(2, 20) }
    clock += travel.time(place - 1, place) + stop.visit_length
    match kind {
      :always_open => {}
      :opening_hours => stop.hours = [window(rng.below(day), day / 4)]
      :appointments => {
        stop.hours = [window(max(clock - rng.between(20, 2000), 0), 2000)]
        stop.is_required = true
      }
    }

    stops.push(stop)
  }

  rng.shuffle(edit stops)
  allowance = if kind is :appointments { clock + travel.time(stop_count, 0) } else { day }
  Problem { stops, travel, allowance }
}

fn window(opens: Time, length: Time) -> Window { Window { opens, closes: opens + length } }

fn measure(stop_count: Size, kind: Kind, options: Options) {
  problem = town(stop_count, kind)
  began = Clock.monotonic()
  outcome = {
    round = rounds.plan(problem, options)
    "{round.visits.size} visits earn {round.reward}"
  } catch rounds.NoRound(failure) {
    "{failure}"
  }

  Console.print(
    "{stop_count} stops, {kind.name}: {outcome}, in {(Clock.monotonic() - began).ms()} ms"
  )
}

fn main() {
  for stop_count in [16, 100, 1000, 5000] {
    for kind in Kind.all { measure(stop_count, kind, Options {}) }
  }

  for stop_count in [20, 24] {
    measure(stop_count, :always_open, Options { exact_up_to: 24 })
  }
}
