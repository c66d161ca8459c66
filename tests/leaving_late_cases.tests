// Rule 9: worked examples of leaving late. Places 0 to 6 lie along a street.

import rounds { Insertion, Omission, Options, Problem, Stop, Time, Visit, Window }
import rounds { Day, Trip, max_time, plan, plan_trip }
import ../planner/model { order_of }
import ../planner/samples { street, street_trip }

const late = Options { leave_late: true }

fn stop_at(place: Size) -> Stop { Stop { place, reward: 5, visit_length: 10 } }

fn open_at(place: Size, hours: [(Time, Time)]) -> Stop {
  Stop { ..stop_at(place), hours: hours.map(((opens, closes)) => Window { opens, closes }) }
}

// Each visit's stop, and when the traveler arrives, begins and leaves.
fn times(visits: [Visit]) -> List<(Size, Time, Time, Time)> {
  visits.map(visit => (visit.stop, visit.arrives, visit.begins, visit.leaves))
}

test "a round sets out later by its wait, but only on request" {
  problem = street([open_at(2, [(60, 200)])], 200)
  round = plan(problem, late)
  expect round.sets_out == 40 and times(round.visits) == [(0, 60, 60, 70)] and round.finishes == 90

  usual = plan(problem)
  expect usual.sets_out == 0 and times(usual.visits) == [(0, 20, 60, 70)] and usual.finishes == 90
}

test "the visits before a wait move later too" {
  problem = Problem { ..street([stop_at(1), open_at(3, [(100, 200)])], 200), finish: :at_place(4) }
  round = plan(problem, late)
  expect round.sets_out == 60 and round.finishes == 120
  expect times(round.visits) == [(0, 70, 70, 80), (1, 100, 100, 110)]

  usual = plan(problem)
  expect usual.sets_out == 0 and times(usual.visits) == [(0, 10, 10, 20), (1, 40, 100, 110)]
}

test "the waits at all of the stops add up" {
  stops = [open_at(1, [(530, 700)]), open_at(3, [(600, 700)])]
  round = plan(Problem { ..street(stops, 200), departure: 500, finish: :at_last_stop }, late)
  expect round.sets_out == 560 and round.finishes == 610
  expect times(round.visits) == [(0, 570, 570, 580), (1, 600, 600, 610)]
}

test "a round with no waiting, or no visits, sets out at its departure" {
  round = plan(Problem { ..street([stop_at(2)], 200), departure: 500 }, late)
  expect round.sets_out == 500 and round.finishes == 550
  expect times(round.visits) == [(0, 520, 520, 530)]

  empty = plan(Problem { ..street([], 200), departure: 500, finish: :at_place(4) }, late)
  expect empty.sets_out == 500 and empty.finishes == 540
}

test "the allowance still counts from the departure" {
  round = plan(street([open_at(2, [(60, 200)])], 80), late)
  expect round.visits.is_empty() and round.sets_out == 0 and round.finishes == 0
  insertion = Insertion { position: 0, extra_time: 90, overrun: 10 }
  expect round.omitted == [Omission { stop: 0, detour: 50, insertion }]
}

test "an omitted stop's figures still count from the departure" {
  stops = [open_at(2, [(60, 200)]), Stop { place: 1, reward: 1, visit_length: 60 }]
  problem = street(stops, 90)
  round = plan(problem, late)
  expect round.sets_out == 40 and times(round.visits) == [(0, 60, 60, 70)] and round.finishes == 90

  insertion = Insertion { position: 0, extra_time: 20, overrun: 20 }
  expect round.omitted == [Omission { stop: 1, detour: 60, insertion }]
  expect plan(problem).omitted == round.omitted
}

test "a round from the search leaves late too" {
  problem = street(List.filled(20, Stop { ..open_at(1, [(50, 500)]), visit_length: 5 }), 200)
  round = plan(problem, late)
  expect round.sets_out == 40 and round.finishes == 160 and not round.is_exact
  expect round.visits.size == 20 and round.visits[0].begins == 50 and round.visits[19].leaves == 150
  expect order_of(round) == order_of(plan(problem))
}

// From the departure, this visits a stop with these hours from 10 to 20, and then waits 60 for the
// next one.
fn before_a_wait(hours: [(Time, Time)]) -> Problem {
  Problem { ..street([open_at(1, hours), open_at(3, [(100, 200)])], 200), finish: :at_place(4) }
}

test "a stop that closes early, or opens again too late, leaves some of the waiting" {
  problem = each(before_a_wait([(0, 30)]), before_a_wait([(0, 30), (71, 200)]))
  round = plan(problem, late)
  expect round.sets_out == 10 and round.finishes == 120
  expect times(round.visits) == [(0, 20, 20, 30), (1, 50, 100, 110)]
}

test "a visit that only just ends by closing time keeps the round at its departure" {
  problem = before_a_wait([(0, 20)])
  expect plan(problem, late) == plan(problem)
}

test "a visit moves to a later window, if the round still finishes at the same time" {
  round = plan(before_a_wait([(70, 200), (0, 30)]), late)
  expect round.sets_out == 60 and round.finishes == 120
  expect times(round.visits) == [(0, 70, 70, 80), (1, 100, 100, 110)]

  // The visit has to lie within one of two windows that touch.
  expect plan(before_a_wait([(0, 30), (40, 75), (75, 200)]), late).sets_out == 55
}

test "a round can set out as the clock ends" {
  stop = Stop { ..open_at(0, [(max_time, max_time)]), visit_length: 0 }
  problem = Problem { ..street([stop], max_time), departure: 40, finish: :at_place(4) }
  round = plan(problem, late)
  expect round.sets_out == max_time and round.finishes == max_time + 40
}

fn hours_out(trip: Trip) -> List<(Time, Int)> { trip.days.map(day => (day.sets_out, day.finishes)) }

test "each day of a trip leaves late by itself" {
  stops = [open_at(2, [(60, 200)]), open_at(1, [(1030, 1100)])]
  days = List.filled_by(3, day => Day { departure: 1000 * day, allowance: 100 })
  problem = street_trip(stops, days)
  trip = plan_trip(problem, late)
  expect hours_out(trip) == [(40, 90), (1020, 1050), (2000, 2000)]
  expect trip.days.map(day => times(day.visits)) == [[(0, 60, 60, 70)], [(1, 1030, 1030, 1040)], []]
  expect hours_out(plan_trip(problem)) == [(0, 90), (1000, 1050), (2000, 2000)]
}

test "trips are still compared by their time out from the departure" {
  // Day 0 would be out for 30 once it had set out, but for 70 from its departure. Day 1 takes 50.
  stop = open_at(1, [(50, 60), (1000, 1100)])
  days = [Day { allowance: 100 }, Day { departure: 1000, allowance: 100, start: 3 }]
  trip = plan_trip(street_trip([stop], days), late)
  expect hours_out(trip) == [(0, 0), (1000, 1050)]
}
