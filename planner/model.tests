// A slow and plain reading of the spec, which calls none of the planner's code, and small problems
// to try it on.

import random
import ./problem { Finish, Problem, Stop, Time, Travel, Window, max_time }
import ./round { Round }
import ./timetable { Visit }

pub data Outcome { reward: Int, finishes: Int }

// When a round in this order ends, if it keeps the opening hours.
pub fn finish_time(problem: Problem, order: [Size]) -> Int? {
  var clock: Int = problem.departure, place = problem.start
  for index in order {
    stop = problem.stops[index]
    clock += problem.travel.rows[place][stop.place]
    while not stop.hours.any(w => w.opens <= clock and clock + stop.visit_length <= w.closes) {
      clock = try stop.hours.map(w => w.opens).filter(opens => opens > clock).min()
    }

    clock += stop.visit_length
    place = stop.place
  }

  match problem.finish {
    :at_start => clock + problem.travel.rows[place][problem.start]
    :at_place(end) => clock + problem.travel.rows[place][end]
    :at_last_stop => clock
  }
}

// The visits of an order that keeps the opening hours, each as early as it can be.
fn visits_of(problem: Problem, order: [Size]) -> List<Visit> {
  one_way = Problem { ..problem, finish: :at_last_stop }
  var visits = List<Visit>(), clock: Int = problem.departure, from = problem.start
  for position, stop in order {
    Stop { place, visit_length, .. } = problem.stops[stop]
    arrives = clock + problem.travel.rows[from][place]
    clock = finish_time(one_way, order[..position + 1]) else panic("the stop is open")
    visits.push(Visit { stop, place, arrives, begins: clock - visit_length, leaves: clock })
    from = place
  }

  visits
}

// When a round sets out if it leaves late, and its visits. That's later by all of its waiting, and
// then one unit sooner at a time, for as long as it would miss a stop or finish at another time.
pub fn leaving_late(problem: Problem, order: [Size]) -> (Time, List<Visit>) {
  var later = copy problem
  later.departure += visits_of(problem, order).sum(visit => visit.begins - visit.arrives)
  while finish_time(later, order) != finish_time(problem, order) { later.departure -= 1 }

  (later.departure, visits_of(later, order))
}

// What an order earns and when it ends, or none if it isn't a valid round.
pub fn outcome(problem: Problem, order: [Size]) -> Outcome? {
  finishes = try finish_time(problem, order)
  if finishes - problem.departure > problem.allowance { return none }
  var reward = 0
  for index, stop in problem.stops {
    visits = order.count(visited => visited == index)
    if visits > 1 or (visits == 0 and stop.is_required) { return none }
    reward += visits * stop.reward
  }

  Outcome { reward, finishes }
}

// The soonest that a round can end with one more stop, trying each position in turn.
pub fn soonest_with(problem: Problem, order: [Size], stop: Size) -> Int? {
  List
    .filled_by(order.size + 1, position => order[..position] + [stop] + order[position..])
    .filter_map(longer => finish_time(problem, longer))
    .min()
}

// Tries every order that begins with `prefix`.
pub fn best_outcome(problem: Problem, prefix: [Size] = []) -> Outcome? {
  var outcomes = [outcome(problem, prefix)].filter_map(found => found)
  for stop in 0..problem.stops.size {
    if not prefix.has(stop) and best_outcome(problem, prefix + [stop]) is some(found) {
      outcomes.push(found)
    }
  }

  outcomes.max_by(found => (found.reward, -found.finishes))
}

pub fn always_open(problem: Problem) -> Problem {
  stops = problem.stops.map(stop => Stop { ..stop, hours: [Window { opens: 0, closes: max_time }] })
  Problem { ..problem, stops }
}

pub fn order_of(round: Round) -> List<Size> { round.visits.map(visit => visit.stop) }

// Compares a round with what the model says of its order, and of every insertion into it.
pub fn check(problem: Problem, planned: Round) {
  order = order_of(planned)
  expect planned.sets_out == problem.departure
  expect outcome(problem, order) == Outcome { reward: planned.reward, finishes: planned.finishes }
  expect (order + planned.omitted.map(left => left.stop)).sorted()
    == List.filled_by(problem.stops.size, index => Size(index))

  // A stop that earns nothing is only visited if the round would be worse off without it.
  for stop in order.filter(index => problem.stops[index].reward <= 0) {
    if outcome(problem, order.filter(other => other != stop)) is some(rest) {
      expect (rest.reward, -rest.finishes) < (planned.reward, -planned.finishes)
    }
  }

  open = always_open(problem)
  without_waits = finish_time(open, order) else panic("nothing closes")
  for left in planned.omitted {
    soonest = soonest_with(problem, order, left.stop)
    expect left.insertion?.extra_time == soonest.map(time => time - planned.finishes)
    expect soonest_with(open, order, left.stop) == without_waits + left.detour
    if problem.stops[left.stop].reward > 0 and soonest is some(time) {
      expect time > problem.departure + problem.allowance
    }
  }
}

// Small numbers make ties and exact fits common. Travel is lopsided, and full of shortcuts.
pub fn odd_problem(seed: Int, stop_count: Size) -> Problem {
  var rng = random.new(seed)
  place_count = rng.between(1, stop_count + 2)
  stops = List.filled_by(stop_count, _ => odd_stop(edit rng, place_count, stop_count))
  rows = List.filled_by(place_count, _ => List.filled_by(place_count, _ => rng.below(12)))
  finishes: List<Finish> = [:at_start, :at_last_stop, :at_place(rng.below(place_count))]
  Problem {
    stops,
    travel: Travel.of(rows),
    allowance: rng.below(60),
    departure: rng.below(10),
    start: rng.below(place_count),
    finish: finishes[rng.below(3)],
  }
}

fn odd_stop(edit rng: random.Rng, place_count: Int, stop_count: Int) -> Stop {
  var stop = Stop {
    place: rng.below(place_count),
    reward: rng.between(-2, 7),
    visit_length: rng.below(5),
    is_required: rng.below(stop_count + 1) == 0,
  }

  if rng.chance(0.6) {
    stop.hours = List.filled_by(rng.below(4), _ => {
      opens = rng.below(45)
      Window { opens, closes: opens + rng.below(16) }
    })
  }

  stop
}
