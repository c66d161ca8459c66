// A trip of one day is planned as a round.

import rounds { Day, NoRound, NoTrip, Options, Problem, TripProblem, plan, plan_trip }
import ../planner/model
import ../planner/samples { town }
import ./planning { by_short_search, exactly }

test "a trip of one day gives the same round as planning that day" (seed: Int) {
  problem = each(model.odd_problem(seed, 7), town(seed, 9, 1500, true))
  options = each(exactly, Options { ..by_short_search, seed })
  Problem { stops, travel, allowance, departure, start, finish } = problem
  one_day = TripProblem { stops, travel, days: [Day { allowance, departure, start, finish }] }
  round = plan(problem, options) catch NoRound(failure) {
    match failure {
      :impossible => expect plan_trip(one_day, options) fails NoTrip.impossible
      :not_found => expect plan_trip(one_day, options) fails NoTrip.not_found
    }

    return
  }

  trip = plan_trip(one_day, options)
  expect trip.days.map(day => (day.visits, day.finishes, day.reward))
    == [(round.visits, round.finishes, round.reward)]
  expect trip.reward == round.reward and trip.is_exact == round.is_exact
  expect trip.omitted.map(left => {
    (left.stop, left.detour, left.insertion.map(at => (at.position, at.extra_time, at.overrun)))
  })
    == round.omitted.map(left => {
      (left.stop, left.detour, left.insertion.map(at => (at.position, at.extra_time, at.overrun)))
    })
}
