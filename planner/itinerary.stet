// The search's working copy of a trip. It has a route for each day, and no stop on two of them,
// though it may lack a required stop.

import ./problem { Problem }
import ./route { Route, Slot }

// A day as the search sees it. Its route has to fit `problem`. If that has had its allowance
// lifted, the day is still `due` to end at some time, and lateness counts against it.
internal data SearchDay { problem: Problem, due: Int? = none }

internal fn SearchDay.lateness(self, finishes: Int) -> Int {
  if @due is some(due) { max(finishes - due, 0) } else { 0 }
}

internal type Itinerary { pub readonly routes: List<Route>, day_of: List<Size?> }

// Returns none if an order breaks its day's opening hours or allowance.
internal fn Itinerary.of(days: [SearchDay], orders: [List<Size>]) -> Itinerary? {
  var routes = List<Route>(), day_of: List<Size?> = List.filled(days[0].problem.stops.size, none)
  for day, order in orders {
    routes.push(try Route.of(days[day].problem, order))
    assign(edit day_of, order, day)
  }

  Itinerary { routes, day_of }
}

fn assign(edit day_of: List<Size?>, stops: [Size], day: Size?) {
  for stop in stops { day_of[stop] = day }
}

internal fn Itinerary.orders(self) -> List<List<Size>> { @routes.map(route => route.order) }

internal fn Itinerary.day_with(self, stop: Size) -> Size? { @day_of.get(stop) else none }

internal fn Itinerary.has(self, stop: Size) -> Bool { @day_with(stop) is not none }

// The route mustn't have a stop that's on another day.
internal fn Itinerary.set_route(edit self, day: Size, take route: Route) {
  assign(edit @day_of, @routes[day].order, none)
  assign(edit @day_of, route.order, day)
  @routes[day] = route
}

internal fn Itinerary.insert(edit self, days: [SearchDay], stop: Size, day: Size, slot: Slot) {
  @routes[day].insert(days[day].problem, stop, slot)
  @day_of[stop] = day
}

// Drops those of the stops that it has. Returns false, with only some dropped, if the rest of a day
// no longer fits, as can happen when a stop was a shortcut.
internal fn Itinerary.drop(edit self, days: [SearchDay], dropped: [Size]) -> Bool {
  for stop in dropped {
    day = @day_with(stop) else continue
    rest = @routes[day].without(days[day].problem, dropped) else return false
    @set_route(day, rest)
  }

  true
}
