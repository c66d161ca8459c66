// What a caller asks for: the stops, the travel times between places, and the allowance.

import ./indexes { indexes_where }
import ./rules

// Several times of this size can be added up in 64 bits.
pub const max_time = 1_000_000_000_000_000_000

// A time on the clock or a length of time, in one unit of the caller's choice, such as minutes.
pub type Time = Int where 0 <= it <= max_time

// A spell in which a stop is open. A visit may begin as it opens, and end as it closes.
pub data Window { opens: Time, closes: Time }

pub data Stop {
  // This is only for the caller. A round refers to a stop by its index in the problem's list.
  name: Text = "",
  // Its row and column in the travel times. Several stops may share a place.
  place: Size,
  reward: Int,
  visit_length: Time = 0,
  // A visit has to lie within one of these, so a stop with none is closed. They may be in any
  // order.
  hours: List<Window> = [Window { opens: 0, closes: max_time }],
  is_required: Bool = false,
}

// Where the round ends.
pub type Finish = at_start | at_place(Size) | at_last_stop

// The time from each place to each other. The two directions may differ. Copies share one table, so
// it's cheap to make variations of a problem.
pub type Travel { pub readonly rows: Frozen<List<List<Time>>> }
  claim every from in 0..@rows.size { @rows[from].size == @rows.size }

pub data Problem {
  stops: List<Stop>,
  travel: Travel,
  // The most time that may pass between departure and finish, including any waiting.
  allowance: Time,
  departure: Time = 0,
  // The place that the round leaves from.
  start: Size = 0,
  finish: Finish = :at_start,
}

// A mistake in the input. A case that's about a stop holds the stop's index.
pub type Invalid =
  | travel_not_square
  | travel_out_of_range(Size, Size)
  | unknown_start
  | unknown_finish
  | unknown_place(Size)
  | backward_window(Size)
  | rewards_too_large

pub Invalid is Shown {
  fn text(self) -> Text {
    match self {
      :travel_not_square => "the travel times need as many columns as rows"
      :travel_out_of_range(from, to) =>
        "the time from place {from} to place {to} isn't between 0 and {max_time}"
      :unknown_start => "the start isn't a place in the travel times"
      :unknown_finish => "the finish isn't a place in the travel times"
      :unknown_place(stop) => "stop {stop} isn't at a place in the travel times"
      :backward_window(stop) => "stop {stop} closes before it opens"
      :rewards_too_large => "the rewards are too large to add up in 64 bits"
    }
  }
}

// Takes a square table, in which rows[from][to] is the time from one place to another.
pub fn Travel.of(rows: [List<Int>]) -> Travel fails Invalid {
  spec is_square = every row in rows { row.size == rows.size }

  claim succeeds
    == (is_square and every row in rows {
      every time in row { 0 <= time <= max_time }
    })

  claim if succeeds {
    result.rows.size == rows.size and every from, row in rows {
      every to, time in row { result.rows[from][to] == time }
    }
  }

  claim if fails mistake {
    match mistake {
      :travel_not_square => not is_square
      :travel_out_of_range(from, to) =>
        rows.get(from)?.get(to) is some(time) and not 0 <= time <= max_time
      else => false
    }
  }

  if rows.any(row => row.size != rows.size) { fail :travel_not_square }
  Travel.measured(rows.size, (from, to) => rows[from][to])
}

// Asks `time` for the time from each place to each place, including itself.
pub fn Travel.measured(place_count: Size, time: fn(Size, Size) -> Int) -> Travel fails Invalid {
  var rows = List<List<Time>>()
  for from in 0..place_count {
    invariant rows.size == from and every i in 0..from { rows[i].size == place_count }
    invariant every i in 0..from {
      every j in 0..place_count { rows[i][j] == time(i, j) }
    }

    var row = List<Time>()
    row.reserve(place_count)
    for to in 0..place_count {
      row.push(Time.of(time(from, to)) else fail :travel_out_of_range(from, to))
    }

    rows.push(row)
  }

  Travel { rows: Frozen.of(rows) }
}

pub fn Travel.time(self, from: Size, to: Size) -> Time {
  proved require from < @rows.size, to < @rows.size

  @rows[from][to]
}

// The rest of the planner relies on this check for its lookups and its sums of rewards.
pub fn validate(problem: Problem) fails Invalid {
  claim never panics
  claim succeeds == rules.is_valid(problem)
  claim if fails mistake { rules.has_mistake(problem, mistake) }

  place_count = problem.travel.rows.size
  if problem.start >= place_count { fail :unknown_start }
  if problem.finish is :at_place(place) and place >= place_count { fail :unknown_finish }

  var rewards: i128 = 0
  for index, stop in problem.stops {
    if stop.place >= place_count { fail :unknown_place(index) }
    if stop.hours.any(window => window.closes < window.opens) { fail :backward_window(index) }
    rewards += i128(stop.reward).abs()
    if rewards > Int.max_value() { fail :rewards_too_large }
  }
}

internal fn Problem.deadline(self) -> Int { @departure + @allowance }

// The indexes of the stops that pass a test.
internal fn Problem.stops_where(self, passes: fn(Stop) -> Bool) -> List<Size> {
  claim rules.has_no_repeats(result)
  claim every i in 1..result.size { result[i - 1] < result[i] }
  claim every index in result { index < @stops.size and passes(@stops[index]) }
  claim every index, stop in @stops {
    if passes(stop) { result.has(index) }
  }

  indexes_where(@stops.size, index => passes(@stops[index]))
}

// The time from the last place that's visited to where the round ends.
internal fn Problem.last_leg(self, from: Size) -> Time {
  proved require rules.is_valid(self), rules.is_place(self, from)

  match @finish {
    :at_start => @travel.time(from, @start)
    :at_place(place) => @travel.time(from, place)
    :at_last_stop => 0
  }
}

// The soonest that a visit can be over, or none if no window has room for it after this arrival.
internal fn Stop.earliest_end(self, arrival: Int) -> Time? {
  proved require rules.has_tidy_hours(self)
  claim result == rules.earliest_end(self, arrival)

  // The solvers call this millions of times, so it mustn't look at every window.
  missed = @hours.partition_point(window => window.closes - @visit_length < arrival)
  next = try @hours.get(missed)
  max(arrival, next.opens) + @visit_length
}
