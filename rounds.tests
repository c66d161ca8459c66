import random
import ./planner/model { check, order_of }
import ./planner/samples { open_between, shop, street }
import ./tests/planning { by_search, by_short_search, checked_round, exactly }

test "a small problem gets the best round there is" (seed: Int) {
  problem = model.odd_problem(seed, each(0..=5))
  best = model.best_outcome(problem) else {
    expect plan(problem) fails NoRound.impossible
    if not problem.stops.is_empty() { expect plan(problem, by_search) fails NoRound.not_found }
    return
  }

  planned = plan(problem)
  check(problem, planned)
  expect planned.is_exact and planned.reward == best.reward and planned.finishes == best.finishes
}

test "16 stops, or 17 on request, get the best of every choice of stops along a street" {
  var rng = random.new(each(0..3))
  (stop_count, options) = each((16, Options {}), (17, Options { exact_up_to: 17 }))
  stops = List.filled_by(stop_count, _ => Stop {
    place: rng.between(1, 9),
    reward: rng.between(-5, 40),
    visit_length: rng.between(1, 40),
    is_required: rng.chance(0.1),
  })

  // With no opening hours, no order is quicker than calling at each stop on the way out.
  problem = street(stops, 300)
  outward = List.filled_by(stop_count, index => Size(index)).sorted_by(index => stops[index].place)
  best = List
    .filled_by(1 << stop_count, chosen => outward.filter(index => ((chosen >> index) & 1) == 1))
    .filter_map(order => model.outcome(problem, order))
    .max_by(found => (found.reward, -found.finishes))

  planned = plan(problem, options)
  check(problem, planned)
  expect planned.is_exact and best == model.outcome(problem, order_of(planned))
}

test "by default, 16 stops are solved exactly and 17 by search" {
  stop_count = each(16, 17)
  stops = List.filled_by(stop_count, index => shop(index + 1))
  planned = plan(street(stops, 100))
  expect planned.is_exact == (stop_count == 16)
  expect order_of(planned).sorted() == [0, 1, 2, 3]
}

test "by default, having no round is certain for 16 stops and not for 17" {
  stop_count = each(16, 17)
  var problem = street(List.filled(stop_count, open_between(shop(1), 0, 25)), 24)
  problem.stops[0].is_required = true
  if stop_count == 16 {
    expect plan(problem) fails NoRound.impossible
  } else {
    expect plan(problem) fails NoRound.not_found
  }
}

test "the search finds a round in odd problems that have one, and nearly always the best" {
  var possible = 0, matched = 0
  for seed in 0..300 {
    problem = model.odd_problem(seed, seed % 10)
    best = plan(problem) catch NoRound(_) { continue }
    planned = plan(problem, by_search)
    check(problem, planned)
    possible += 1
    matched += Int(planned.reward == best.reward)
  }

  expect possible >= 150 and matched * 100 >= possible * 97
}

test "a large problem keeps the rules, however few the attempts" {
  var problem = samples.town(7, 120, 5000, each(false, true))
  for index in [3, 40, 77] { problem.stops[index].is_required = true }
  planned = plan(problem, Options { attempts: each(0, 200) })
  expect not planned.is_exact
  check(problem, planned)
}

// Makes every stop required, with a window around the time at which a random order visits it.
fn with_appointments(seed: Int, stop_count: Size, leeway: Int) -> Problem {
  var problem = samples.town(seed, stop_count, 1, false), rng = random.new(seed)
  var clock = 0, place = problem.start
  for edit stop in problem.stops {
    clock += problem.travel.time(place, stop.place)
    opens = max(clock - rng.below(leeway), 0)
    clock += stop.visit_length
    stop.hours = [Window { opens, closes: clock + rng.below(leeway) }]
    stop.is_required = true
    place = stop.place
  }

  problem.allowance = clock + problem.travel.time(place, problem.start)
  rng.shuffle(edit problem.stops)
  problem
}

test "many appointments are all kept, when there's a way to keep them" {
  problem = with_appointments(each(0..3), 40, each(1, 300, 1500, 5000))
  check(problem, plan(problem, Options { attempts: 1000 }))
}

// Repeats each stop's hours on the following days.
fn repeat_hours(edit problem: Problem, day_length: Time, day_count: Size) {
  for edit stop in problem.stops {
    stop.hours = stop.hours.flat_map(window => List.filled_by(day_count, day => Window {
      opens: window.opens + day * day_length,
      closes: window.closes + day * day_length,
    }))
  }
}

// Ten hours of calls in a small town, in minutes. They're all required, and a round can make them.
fn full_day(seed: Int) -> Problem {
  var problem = samples.town(seed, 40, 600, false), rng = random.new(seed)
  problem.departure = 8 * 60
  problem.travel = Travel.of(problem.travel.rows.map(row => row.map(time => time.ceil_div(25))))
  for edit stop in problem.stops {
    opens = rng.between(8, 14) * 60
    stop.hours = [Window { opens, closes: opens + rng.between(2, 6) * 60 }]
  }

  visits = plan(problem, Options { attempts: 300 }).visits
  stops = visits.map(visit => Stop { ..problem.stops[visit.stop], is_required: true })
  Problem { ..problem, stops }
}

test "a full day of required stops is still found when they're open all week" {
  var problem = full_day(5)
  expect not plan(problem).is_exact

  repeat_hours(edit problem, 24 * 60, 7)
  check(problem, plan(problem))
}

test "windows that no visit could use in time never change the round" (seed: Int) {
  problem = each(model.odd_problem(seed, 8), with_appointments(seed, 10, 1500))
  options = each(exactly, by_short_search)
  deadline = problem.departure + problem.allowance
  var cluttered = copy problem, rng = random.new(seed)
  for edit stop in cluttered.stops {
    for _ in 0..10 {
      opens = rng.below(2 * deadline + 1)
      closes = opens + rng.below(2 * stop.visit_length + 1)
      if max(opens, problem.departure) + stop.visit_length > min(closes, deadline) {
        stop.hours.push(Window { opens, closes })
      }
    }

    rng.shuffle(edit stop.hours)
  }

  expect checked_round(cluttered, options)?.visits == checked_round(problem, options)?.visits
}

// These two rely on a test's own limit on its work, so they mustn't call `set_time_limit`.
test "a long tour of stops with daily hours doesn't take long to plan" {
  var problem = samples.town(0, 200, 1440, true)
  repeat_hours(edit problem, 2000, 5000)
  problem.allowance = 5000 * 2000
  expect plan(problem, Options { attempts: 2000 }).omitted.is_empty()
}

test "neither solver is slowed by thousands of windows, in any order and on any days" {
  (stop_count, is_required) = each((16, false), (60, false), (60, true))
  var problem = samples.town(0, stop_count, 1440, true), rng = random.new(0)
  repeat_hours(edit problem, 2000, 3000)
  for edit stop in problem.stops {
    stop.is_required = is_required
    stop.hours += rng.sample(stop.hours, 1000)
    rng.shuffle(edit stop.hours)
  }

  (first_day, day_count) = each((0, 100), (0, 3000), (2900, 100))
  problem.departure = first_day * 2000
  problem.allowance = day_count * 2000
  expect plan(problem, Options { attempts: 1000 }).omitted.is_empty()
}

test "a required stop, or the finish, can be reached through a stop with a penalty" {
  travel = Travel.of([[0, 1, max_time], [max_time, 0, 1], [1, max_time, 0]])
  options = each(exactly, by_search)
  stops = [shop(1, -1), Stop { ..shop(2, 0), is_required: true }]
  expect order_of(plan(Problem { stops, travel, allowance: 13 }, options)) == [0, 1]

  one_way = Problem { stops: [shop(1, -1)], travel, allowance: 7, finish: :at_place(2) }
  expect order_of(plan(one_way, options)) == [0]
}

test "a stop with a penalty is dropped once a better one serves as the shortcut" {
  // Each required stop has a shortcut with two stops on it. There's time to add just one stop, so
  // each swap has to be finished before the next can begin.
  travel = Travel.measured(25, (from, to) => match to - from {
    0 | 1 => 0
    2 => 11
    else => 999
  })

  var stops = List<Stop>()
  for place in 2..=24 by 2 {
    stops.extend([shop(place - 1, -1), shop(place - 1, 1)])
    stops.push(Stop { place, reward: 0, is_required: true })
  }

  problem = Problem { stops, travel, allowance: 65, finish: :at_last_stop }
  planned = plan(problem, Options { attempts: 100, seed: each(3, 8, 11) })
  check(problem, planned)
  expect planned.reward == 12
}

test "with no stops or no time, the round is empty" {
  planned = plan(each(street([], 100), street([shop(1)], 0)), each(exactly, by_search))
  expect planned.visits.is_empty() and planned.reward == 0 and planned.finishes == 0
}

test "a mistake in the input is reported" {
  expect plan(Problem { ..street([shop(1)], 100), start: 7 }) fails Invalid.unknown_start
}

test "the largest times and rewards don't overflow" {
  times: List<Time> = [0, 0, 1, max_time / 2, max_time - 1, max_time]
  rewards = [0, 1, Int.max_value() / 4, -(Int.max_value() / 4)]
  var rng = random.new(0)
  for _ in 0..300 {
    problem = Problem {
      stops: List.filled_by(4, place => Stop {
        place,
        reward: rewards[rng.below(4)],
        visit_length: times[rng.below(6)],
      }),
      travel: Travel.of(List.filled_by(4, _ => List.filled_by(4, _ => Int(times[rng.below(6)])))),
      allowance: times[rng.below(6)],
      departure: times[rng.below(6)],
    }

    for options in [exactly, Options { ..by_search, attempts: 30 }] {
      planned = plan(problem, options) catch NoRound(_) {
        expect model.outcome(problem, []) is none
        continue
      }

      expect model.outcome(problem, order_of(planned))?.reward == planned.reward
    }
  }
}
