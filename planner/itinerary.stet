// The search's working copy of a trip. It has a route for each day, and no stop on two of them,
// though it may lack a required stop.

import ./problem { Problem, max_time }
import ./route { Route, Slot }
import ./rules
import ./trip_rules

// A day as the search sees it. Its route has to fit `problem`. If that has had its allowance
// lifted, the day is still `due` to end at some time, and lateness counts against it.
internal data SearchDay { problem: Problem, due: Deadline? = none }

internal type Deadline = Int where 0 <= it <= 2 * max_time

internal fn SearchDay.lateness(self, finishes: Int) -> Int {
  proved require finishes >= 0

  if @due is some(due) { max(finishes - due, 0) } else { 0 }
}

internal fn SearchDay.is_open(self, stop: Size) -> Bool {
  proved require stop < @problem.stops.size

  not @problem.stops[stop].hours.is_empty()
}

internal type Itinerary { pub readonly routes: List<Route>, day_of: List<Size?> }
  claim are_assigned(@routes, @day_of)

// Whether each stop has the day whose route it's on, and none if there's no such day.
spec fn are_assigned(routes: [Route], day_of: [Size?]) -> Bool {
  (every day, route in routes {
    every stop in route.order { stop < day_of.size and day_of[stop] == day }
  })
    and every stop, found in day_of {
      if found is some(day) { day < routes.size and routes[day].order.has(stop) }
    }
}

// Whether the days agree on how many stops there are, and which are required.
internal spec fn are_one_trip(days: [SearchDay]) -> Bool {
  days.size > 0 and every day in days {
    rules.is_ready(day.problem)
      and day.problem.stops.size == days[0].problem.stops.size
      and every index, stop in day.problem.stops {
        stop.is_required == days[0].problem.stops[index].is_required
      }
  }
}

internal spec fn Itinerary.is_for(self, days: [SearchDay]) -> Bool {
  are_one_trip(days)
    and @routes.size == days.size
    and @day_of.size == days[0].problem.stops.size
    and every day, route in @routes { route.is_for(days[day].problem) }
}

internal spec fn Itinerary.is_feasible(self, days: [SearchDay]) -> Bool {
  @is_for(days) and every index, stop in days[0].problem.stops {
    if stop.is_required { @has(index) }
  }
}

internal spec fn Itinerary.omitted_count(self) -> Int { @day_of.count(day => day is none) }

// Returns none if an order breaks its day's opening hours or allowance.
internal fn Itinerary.of(days: [SearchDay], orders: [List<Size>]) -> Itinerary? {
  proved require are_one_trip(days), orders.size == days.size, trip_rules.has_no_repeats(orders)
  proved require every order in orders { rules.are_stops(days[0].problem, order) }
  claim (result is not none) == every day, order in orders { rules.fits(days[day].problem, order) }
  claim if result is some(itinerary) {
    itinerary.is_for(days) and every day, order in orders { itinerary.routes[day].order == order }
  }

  claim never panics

  var routes = List<Route>(), day_of: List<Size?> = List.filled(days[0].problem.stops.size, none)
  for day, order in orders {
    invariant routes.size == day and day_of.size == days[0].problem.stops.size
    invariant every done, route in routes {
      route.order == orders[done] and route.is_for(days[done].problem)
    }

    routes.push(try Route.of(days[day].problem, order))
    assign(edit day_of, order, day)
  }

  Itinerary { routes, day_of }
}

fn assign(edit day_of: List<Size?>, stops: [Size], day: Size?) {
  proved require every stop in stops { stop < day_of.size }
  claim day_of.size == old day_of.size
  claim every stop, found in day_of {
    found == if stops.has(stop) { day } else { (old day_of)[stop] }
  }

  for stop in stops { day_of[stop] = day }
}

internal fn Itinerary.orders(self) -> List<List<Size>> {
  claim result.size == @routes.size and every day, order in result { order == @routes[day].order }
  claim trip_rules.has_no_repeats(result)
  claim every stop: Size { trip_rules.is_visited(result, stop) == @has(stop) }

  @routes.map(route => route.order)
}

internal fn Itinerary.day_with(self, stop: Size) -> Size? { @day_of.get(stop) else none }

internal fn Itinerary.has(self, stop: Size) -> Bool { @day_with(stop) is not none }

// A day is free if it has no visits, and otherwise it's busy.
internal fn Itinerary.has_free_day(self) -> Bool { @routes.any(route => route.order.is_empty()) }

internal fn Itinerary.busy_day_count(self) -> Size {
  @routes.count(route => not route.order.is_empty())
}

internal fn Itinerary.set_route(edit self, day: Size, take route: Route) {
  proved require day < @routes.size
  proved require every stop in route.order {
    stop < @day_of.size and (not @has(stop) or @day_with(stop) == day)
  }

  claim identical(@routes, (old @routes).with_item_at(day, old route))
    and @day_of.size == old @day_of.size
  claim every stop: Size {
    @has(stop)
      == (@routes[day].order.has(stop)
        or ((old self).has(stop) and (old self).day_with(stop) != day))
  }

  assign(edit @day_of, @routes[day].order, none)
  assign(edit @day_of, route.order, day)
  @routes[day] = route
}

internal fn Itinerary.insert(edit self, days: [SearchDay], stop: Size, day: Size, slot: Slot) {
  proved require @is_for(days), day < days.size, stop < @day_of.size, not @has(stop)
  proved require @routes[day].can_insert(days[day].problem, stop, slot)
  claim @is_for(days) and @omitted_count() < (old self).omitted_count()
  claim @routes[day].order.size == (old @routes)[day].order.size + 1
  claim every other: Size { @has(other) == (other == stop or (old self).has(other)) }
  claim never panics

  @routes[day].insert(days[day].problem, stop, slot)
  @day_of[stop] = day
}

// Drops those of the stops that it has. Returns false, with only some dropped, if the rest of a day
// no longer fits, as can happen when a stop was a shortcut.
internal fn Itinerary.drop(edit self, days: [SearchDay], dropped: [Size]) -> Bool {
  proved require @is_for(days)
  claim @is_for(days)
    and if result {
      every stop in dropped { not @has(stop) }
    }

  claim never panics

  for done, stop in dropped {
    invariant @is_for(days)
    invariant every gone in dropped[..done] { not @has(gone) }

    day = @day_with(stop) else continue
    rest = @routes[day].without(days[day].problem, dropped) else return false
    @set_route(day, rest)
  }

  true
}
