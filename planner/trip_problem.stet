// What a caller asks of a trip: the stops, the travel times between places, and the days.

part proofs/trip_problem

import ./hours
import ./problem as problems { Finish, Problem, Stop, Time, Travel, Invalid }
import ./rules
import ./trip { Trip }
import ./trip_omission { TripOmission }
import ./trip_rules { on }

// One day of a trip. Its fields mean what a `Problem`'s do.
pub data Day { allowance: Time, departure: Time = 0, start: Size = 0, finish: Finish = :at_start }

// The days and the stops' opening hours are all on one clock.
pub data TripProblem { stops: List<Stop>, travel: Travel, days: List<Day> }

// A mistake in the days. A case that's about one day holds the day's index. These aren't cases of
// `Invalid`, so that a caller who only plans rounds doesn't have to match them.
pub type InvalidDays = no_days | unknown_start(Size) | unknown_finish(Size) | departs_too_soon(Size)

pub InvalidDays is Shown {
  fn text(self) -> Text {
    match self {
      :no_days => "a trip needs at least one day"
      :unknown_start(day) => "the start of day {day} isn't a place in the travel times"
      :unknown_finish(day) => "the finish of day {day} isn't a place in the travel times"
      :departs_too_soon(day) => "day {day} departs before the previous day's allowance is over"
    }
  }
}

pub fn validate(problem: TripProblem) fails Invalid | InvalidDays {
  claim never panics
  claim succeeds == trip_rules.is_valid(problem)
  claim if fails InvalidDays(mistake) { trip_rules.has_mistake_in_days(problem, mistake) }
  claim if fails Invalid(mistake) { trip_rules.has_mistake_in_stops(problem, mistake) }

  if problem.days.is_empty() { fail InvalidDays.no_days }

  place_count = problem.travel.rows.size
  for index, day in problem.days {
    if day.start >= place_count { fail InvalidDays.unknown_start(index) }
    if day.finish is :at_place(place) and place >= place_count {
      fail InvalidDays.unknown_finish(index)
    }

    if problem.days.get(index - 1) is some(previous)
        and day.departure < previous.departure + previous.allowance {
      fail InvalidDays.departs_too_soon(index)
    }
  }

  // Any mistake that's left is in the stops, which are the same on every day.
  problems.validate(problem.on(0))
}

// The same trip, with each stop's windows in order.
pub fn tidied(problem: TripProblem) -> TripProblem {
  proved require trip_rules.is_valid(problem)
  claim trip_rules.is_ready(result) and is_equivalent(problem, result)
  claim never panics

  TripProblem { ..problem, stops: hours.tidied(problem.on(0)).stops }
}

// Whether `tidy` is the same trip, with hours that allow just the same visits.
pub spec fn is_equivalent(problem: TripProblem, tidy: TripProblem) -> Bool {
  identical(problem.days, tidy.days)
    and every day in 0..problem.days.size { hours.is_equivalent(on(problem, day), on(tidy, day)) }
}

// The problem of one day's round. Its required stops are the whole trip's, so that round needn't
// have them all.
internal fn TripProblem.on(self, day: Size) -> Problem {
  proved require day < @days.size
  claim identical(result, on(self, day))

  Day { allowance, departure, start, finish } = @days[day]
  Problem { stops: @stops, travel: @travel, allowance, departure, start, finish }
}
