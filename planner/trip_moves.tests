import ./problem { Problem, Stop, max_time }
import ./samples { open_between, shop, street }

fn itinerary_of(days: [SearchDay], orders: [List<Size>]) -> Itinerary {
  Itinerary.of(days, orders) else panic("the orders fit")
}

fn search_days(stops: [Stop], allowances: [Int]) -> List<SearchDay> {
  List.filled_by(allowances.size, day => SearchDay {
    problem: Problem { ..street(stops, allowances[day]), departure: 1000 * day },
  })
}

fn equally(stops: [Size]) -> List<Candidate> { stops.map(stop => Candidate { stop, weight: 1.0 }) }

test "filling puts each stop on the one day where it costs least" {
  days = search_days([shop(1), shop(5), shop(4), open_between(shop(3), 0, 99)], [200, 200])
  var planned = itinerary_of(days, [[0], [1]])
  fill(days, edit planned, equally([2, 1, 2]), [0, 1])
  expect planned.orders().map(order => order.sorted()) == [[0], [1, 2]]

  fill(days, edit planned, equally([3]), [1])
  expect not planned.has(3)
  fill(days, edit planned, equally([3]), [0, 1])
  expect planned.day_with(3) == 0
}

test "filling would rather begin another day than make one late" {
  var days = search_days([shop(1), shop(2)], [max_time, max_time])
  expect cheapest_placing(days, itinerary_of(days, [[0], []]), 1, [0, 1])?.day == 0
  days[0].due = 25
  expect cheapest_placing(days, itinerary_of(days, [[0], []]), 1, [0, 1])?.day == 1
}

test "it would do so even for a minute's lateness, and a long way out" {
  var days = search_days([shop(9), shop(9)], [max_time, max_time])
  days[0].due = 189
  expect cheapest_placing(days, itinerary_of(days, [[0], []]), 1, [0, 1])?.day == 1
}

test "stops are dropped from whichever days have them" {
  days = search_days([shop(1), shop(2), shop(3), shop(4)], [200, 200])
  var planned = itinerary_of(days, [[0, 1], [2]])
  expect planned.drop(days, [3, 2, 0])
  expect planned.orders() == [[1], []] and not planned.has(0) and not planned.has(2)
}

test "tightening frees a useless stop, and keeps a required one" {
  days = search_days([shop(1, 0), Stop { ..shop(2, -1), is_required: true }], [200])
  var planned = itinerary_of(days, [[0, 1]])
  expect tighten(days, edit planned, 0, [[1], [0]])
  expect planned.orders() == [[1]] and not planned.has(0)
  expect not tighten(days, edit planned, 0, [[1], [0]])
}
