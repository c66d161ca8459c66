// Works out how much of a round has to pass before each stop's visit, and after it. The direct
// journeys don't settle that, since the way through other stops may be quicker while they're open.

part proofs/reach

import ./problem { Problem, Stop, Time, Window, max_time }
import ./route { can_end_by, latest_begin }
import ./rules

// For each stop, no round gets `there` in less time from its departure, or gets `onward` to its
// finish in less time before its deadline.
internal data Reach { there: List<Time>, onward: List<Time> }

// Which end of the round a time is counted from.
type End = departure | deadline

// This takes time in proportion to the square of the number of stops.
internal fn Reach.of(problem: Problem) -> Reach {
  proved require rules.is_ready(problem)
  claim result.is_for(problem)
  claim never panics

  Reach { there: least_times(problem, :departure), onward: least_times(problem, :deadline) }
}

// The same with every stop always open, so it holds whatever the departure and the allowance.
internal fn Reach.at_any_time(problem: Problem) -> Reach {
  proved require rules.is_ready(problem)
  claim result.holds_at_any_time(problem)
  claim never panics

  stops = problem.stops.map(stop => Stop { ..stop, hours: [Window { opens: 0, closes: max_time }] })
  Reach.of(Problem { ..problem, stops, departure: 0, allowance: max_time })
}

// Whether any of a stop's windows has room for a visit.
internal fn Reach.has_usable_window(self, problem: Problem, index: Size) -> Bool {
  proved require @is_for(problem), index < problem.stops.size
  claim if not result { is_in_no_round(problem, index) }

  stop = problem.stops[index]
  fits = stop.hours.any(window => is_usable(problem, stop, window, @there[index], @onward[index]))
  prove if not fits { is_in_no_round(problem, index) } by {
    unusable_windows_allow_no_visit(self, problem, index)
  }

  fits
}

// Whether any of a stop's windows would have room for a visit if travel took no time.
internal fn is_open_long_enough(problem: Problem, index: Size) -> Bool {
  proved require index < problem.stops.size
  claim if not result { is_in_no_round(problem, index) }

  stop = problem.stops[index]
  fits = stop.hours.any(window => is_usable(problem, stop, window, 0, 0))
  prove if not fits { is_in_no_round(problem, index) } by {
    spec zeros: List<Time> = List.filled(problem.stops.size, 0)
    unusable_windows_allow_no_visit(Reach { there: zeros, onward: zeros }, problem, index)
  }

  fits
}

// Whether a window has room for a visit, after the way there and before the way onward.
internal fn is_usable(
  problem: Problem,
  stop: Stop,
  window: Window,
  there: Time,
  onward: Time,
) -> Bool {
  max(window.opens, problem.departure + there) + stop.visit_length
    <= min(window.closes, problem.deadline() - onward)
}

// Dijkstra's algorithm, in which passing through a stop takes a visit and any wait for it.
fn least_times(problem: Problem, end: End) -> List<Time> {
  proved require rules.is_ready(problem)
  claim are_least(problem, end, result)
  claim never panics

  places = problem.stops.map(stop => stop.place)
  var times = places.map(place => direct_time(problem, end, place))
  var pending = problem.stops_where(_ => true)
  while pending.find_min_by(stop => times[stop]) is some(nearest) {
    decreases pending.size
    invariant beat_direct_times(problem, end, times) and rules.are_stops(problem, pending)
    invariant every done in 0..times.size {
      pending.has(done)
        or (is_no_shortcut(problem, end, times, done)
          and every stop in pending { times[done] <= times[stop] })
    }

    via = pending.swap_remove(nearest)
    spec before = times
    passed = time_to_pass(problem, end, problem.stops[via], times[via]) else continue
    for at, stop in pending {
      invariant times.size == before.size and every index, time in times {
        time
          == if pending[..at].has(index) {
            min(before[index], passed + time_between(problem, end, places[via], places[index]))
          } else {
            before[index]
          }
      }

      time = passed + time_between(problem, end, places[via], places[stop])
      if time < times[stop] { times[stop] = time }
    }
  }

  times
}

fn direct_time(problem: Problem, end: End, place: Size) -> Time {
  proved require rules.is_valid(problem), rules.is_place(problem, place)

  match end {
    :departure => problem.travel.time(problem.start, place)
    :deadline => problem.last_leg(place)
  }
}

// The journey between two places, of which `near` is the one on this end's side.
fn time_between(problem: Problem, end: End, near: Size, far: Size) -> Time {
  proved require rules.is_place(problem, near), rules.is_place(problem, far)

  match end {
    :departure => problem.travel.time(near, far)
    :deadline => problem.travel.time(far, near)
  }
}

// The least time from this end to the far side of a visit, given the time to its near side. Returns
// none if the stop's hours allow no such visit.
fn time_to_pass(problem: Problem, end: End, stop: Stop, time: Time) -> Int? {
  proved require rules.has_tidy_hours(stop)
  claim if result is some(least) { time <= least <= problem.deadline() + max_time }
  claim every passed: Int {
    if can_pass(problem, end, stop, time, passed) { result is some(least) and least <= passed }
  }

  match end {
    :departure => (try stop.earliest_end(problem.departure + time)) - problem.departure
    :deadline => {
      leave_by = problem.deadline() - time
      if (try stop.earliest_end(problem.departure)) > leave_by { return none }
      problem.deadline() - latest_begin(stop, leave_by)
    }
  }
}
