import random
import ./planner/model { check, order_of }
import ./planner/samples { open_between, repeat_hours, shop, street }
import ./tests/planning { by_search, exactly }

test "a small problem gets the best round there is" (seed: Int) {
  problem = model.odd_problem(seed, each(0..=5))
  best = model.best_outcome(problem) else {
    expect plan(problem) fails NoRound.impossible
    if not problem.stops.is_empty() { expect plan(problem, by_search) fails NoRound.not_found }
    return
  }

  planned = plan(problem)
  check(problem, planned)
  expect planned.is_exact and planned.reward == best.reward and planned.finishes == best.finishes
}

test "16 stops, or 17 on request, get the best of every choice of stops along a street" {
  var rng = random.new(each(0..3))
  (stop_count, options) = each((16, Options {}), (17, Options { exact_up_to: 17 }))
  stops = List.filled_by(stop_count, _ => Stop {
    place: rng.between(1, 9),
    reward: rng.between(-5, 40),
    visit_length: rng.between(1, 40),
    is_required: rng.chance(0.1),
  })

  // With no opening hours, no order is quicker than calling at each stop on the way out.
  problem = street(stops, 300)
  outward = List.filled_by(stop_count, index => Size(index)).sorted_by(index => stops[index].place)
  best = List
    .filled_by(1 << stop_count, chosen => outward.filter(index => ((chosen >> index) & 1) == 1))
    .filter_map(order => model.outcome(problem, order))
    .max_by(found => (found.reward, -found.finishes))

  planned = plan(problem, options)
  check(problem, planned)
  expect planned.is_exact and best == model.outcome(problem, order_of(planned))
}

test "by default, 16 stops are solved exactly and 17 by search" {
  stop_count = each(16, 17)
  stops = List.filled_by(stop_count, index => shop(index + 1))
  planned = plan(street(stops, 100))
  expect planned.is_exact == (stop_count == 16)
  expect order_of(planned).sorted() == [0, 1, 2, 3]
}

test "by default, having no round is certain for 16 stops and not for 17" {
  stop_count = each(16, 17)
  var problem = street(List.filled(stop_count, open_between(shop(1), 0, 25)), 24)
  problem.stops[0].is_required = true
  if stop_count == 16 {
    expect plan(problem) fails NoRound.impossible
  } else {
    expect plan(problem) fails NoRound.not_found
  }
}

test "the search finds a round in odd problems that have one, and nearly always the best" {
  var possible = 0, matched = 0
  for seed in 0..300 {
    problem = model.odd_problem(seed, seed % 10)
    best = plan(problem) catch NoRound(_) { continue }
    planned = plan(problem, by_search)
    check(problem, planned)
    possible += 1
    matched += Int(planned.reward == best.reward)
  }

  expect possible >= 150 and matched * 100 >= possible * 97
}

test "a large problem keeps the rules, however few the attempts" {
  var problem = samples.town(7, 120, 5000, each(false, true))
  for index in [3, 40, 77] { problem.stops[index].is_required = true }
  planned = plan(problem, Options { attempts: each(0, 200) })
  expect not planned.is_exact
  check(problem, planned)
}

// These two rely on a test's own limit on its work, so they mustn't call `set_time_limit`.
test "a long tour of stops with daily hours doesn't take long to plan" {
  var problem = samples.town(0, 200, 1440, true)
  repeat_hours(edit problem, 2000, 5000)
  problem.allowance = 5000 * 2000
  expect plan(problem, Options { attempts: 2000 }).omitted.is_empty()
}

test "neither solver is slowed by thousands of windows, in any order and on any days" {
  (stop_count, is_required) = each((16, false), (60, false), (60, true))
  var problem = samples.town(0, stop_count, 1440, true), rng = random.new(0)
  repeat_hours(edit problem, 2000, 3000)
  for edit stop in problem.stops {
    stop.is_required = is_required
    stop.hours += rng.sample(stop.hours, 1000)
    rng.shuffle(edit stop.hours)
  }

  (first_day, day_count) = each((0, 100), (0, 3000), (2900, 100))
  problem.departure = first_day * 2000
  problem.allowance = day_count * 2000
  expect plan(problem, Options { attempts: 1000 }).omitted.is_empty()
}

test "with no stops or no time, the round is empty" {
  planned = plan(each(street([], 100), street([shop(1)], 0)), each(exactly, by_search))
  expect planned.visits.is_empty() and planned.reward == 0 and planned.finishes == 0
}

test "a mistake in the input is reported" {
  expect plan(Problem { ..street([shop(1)], 100), start: 7 }) fails Invalid.unknown_start
}

test "the largest times and rewards don't overflow" {
  times: List<Time> = [0, 0, 1, max_time / 2, max_time - 1, max_time]
  rewards = [0, 1, Int.max_value() / 4, -(Int.max_value() / 4)]
  var rng = random.new(0)
  for _ in 0..300 {
    problem = Problem {
      stops: List.filled_by(4, place => Stop {
        place,
        reward: rewards[rng.below(4)],
        visit_length: times[rng.below(6)],
      }),
      travel: Travel.of(List.filled_by(4, _ => List.filled_by(4, _ => Int(times[rng.below(6)])))),
      allowance: times[rng.below(6)],
      departure: times[rng.below(6)],
    }

    for options in [exactly, Options { ..by_search, attempts: 30 }] {
      planned = plan(problem, options) catch NoRound(_) {
        expect model.outcome(problem, []) is none
        continue
      }

      expect model.outcome(problem, order_of(planned))?.reward == planned.reward
    }
  }
}
