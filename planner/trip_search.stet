// Improves an itinerary as search.stet does a route. An attempt may drop stops from several days,
// and refills those together, so stops move to the days that suit them.

import ./itinerary { Itinerary, SearchDay }
import ./moves
import ./search { Search, longest_dropped_run, rewarding_stops }
import ./trip_moves

// Besides the days that it changed, an attempt refills this many others. So its work hardly grows
// with the number of days.
const other_day_count = 2

// Half the time, a stop is brought into the day of one of this many nearest stops.
const close_neighbor_count = 8

// How time out and lateness count, compared with a round's time. At full weight, the search would
// give up the last days of a long trip, which take a long time for each visit.
const time_out_weight = 0.5
const lateness_weight = 5.0

type TripSearch { days: [SearchDay], every_day: List<Size>, base: Search }

// What an itinerary is judged by, added up over its days.
data Totals { reward: i128, lateness: i128, time_out: i128, visit_count: i128 }

// Returns the best itinerary that it finds, stopping early if one `is_enough`. The first has to
// have every required stop, and so will the result.
internal fn improve(
  days: [SearchDay],
  first: Itinerary,
  attempts: Size,
  seed: Int,
  is_enough: fn(Itinerary) -> Bool,
) -> Itinerary {
  if days[0].problem.stops.is_empty() { return first }
  every_day = List.filled_by(days.size, day => Size(day))
  var search = TripSearch { days, every_day, base: Search.new(days[0].problem, seed) }, best = first
  search.top_up(edit best)

  // Each day that's in use gets as many attempts as a round would. While the required stops are
  // being fitted in, any day may be needed.
  in_use = search.every_day.count(
    day => days[day].due is not none or not best.routes[day].order.is_empty()
  )
  busy_day_count = in_use.clamp(1, days[0].problem.stops.size)
  var current = best
  for attempt in 0..attempts {
    if is_enough(best) { break }
    for _ in 0..busy_day_count {
      next = search.vary(current) else continue
      if Totals.of(days, next).beats(Totals.of(days, best)) { best = next }
      if search.accepts(current, next, F64(attempt) / F64(attempts)) { current = next }
    }
  }

  search.top_up_until_stable(edit best)
  best
}

fn Totals.of(days: [SearchDay], itinerary: Itinerary) -> Totals {
  var totals = Totals { reward: 0, lateness: 0, time_out: 0, visit_count: 0 }
  for day, route in itinerary.routes {
    totals.reward += route.reward
    totals.lateness += days[day].lateness(route.finishes)
    totals.time_out += route.finishes - days[day].problem.departure
    totals.visit_count += route.order.size
  }

  totals
}

fn Totals.beats(self, other: Totals) -> Bool {
  (@reward, -@lateness, -@time_out) > (other.reward, -other.lateness, -other.time_out)
}

// Dropping a stop can make room for another, which can in turn make some shortcut needless.
fn TripSearch.top_up_until_stable(self, edit itinerary: Itinerary) {
  loop {
    // Any change earns more, or earns as much with fewer visits.
    before = Totals.of(@days, itinerary)
    @top_up(edit itinerary)
    after = Totals.of(@days, itinerary)
    if (after.reward, -after.visit_count) <= (before.reward, -before.visit_count) { return }
  }
}

fn TripSearch.top_up(self, edit itinerary: Itinerary) {
  trip_moves.fill(@days, edit itinerary, rewarding_stops(@days[0].problem), @every_day)
  for day in 0..@days.size {
    var route = itinerary.routes[day]
    moves.drop_useless(@days[day].problem, edit route)
    itinerary.set_route(day, route)
  }
}

// Makes one attempt. Returns none if it broke a limit, or lost a required stop.
fn TripSearch.vary(edit self, current: Itinerary) -> Itinerary? {
  var visited = List<Size>(), omitted = List<Size>()
  for stop in 0..@days[0].problem.stops.size {
    if current.has(stop) { visited.push(stop) } else { omitted.push(stop) }
  }

  var next = current
  focus = try @disturb(edit next, visited, omitted)
  dropped = visited.filter(stop => not next.has(stop))

  var missing = @base.required.filter(stop => not next.has(stop))
  @base.rng.shuffle(edit missing)
  for stop in missing {
    placing = try trip_moves.cheapest_placing(@days, next, stop, @every_day)
    next.insert(@days, stop, placing.day, placing.slot)
  }

  var among = @every_day.filter(day => next.routes[day].order != current.routes[day].order)
  for day in @base.rng.sample(@every_day, other_day_count) { among.push_unique(day) }
  candidates = @base.candidates(focus, dropped, omitted)
  trip_moves.fill(@days, edit next, candidates, among)

  var has_saved_time = false
  for day in among {
    if next.routes[day].order == current.routes[day].order { continue }
    if trip_moves.tighten(@days, edit next, day, @base.neighbors) { has_saved_time = true }
  }

  if has_saved_time { trip_moves.fill(@days, edit next, candidates, among) }
  next
}

// Picks a stop, and brings it in, moves it, or drops it along with some others. Returns that stop,
// or none if the attempt has failed.
fn TripSearch.disturb(
  edit self,
  edit itinerary: Itinerary,
  visited: [Size],
  omitted: [Size],
) -> Size? {
  if @find_shortcut(itinerary) is some((day, position, stop)) {
    // Its cheapest slot won't do, since that may only lead to a longer wait.
    if not itinerary.drop(@days, [stop]) { return none }
    route = itinerary.routes[day]
    if position > route.order.size { return none }
    itinerary.insert(@days, stop, day, try route.slot_at(@days[day].problem, stop, position))
    return stop
  }

  if (visited.is_empty() or @base.rng.chance(0.3)) and @base.rng.choice(omitted) is some(newcomer) {
    return @bring_in(edit itinerary, newcomer)
  }

  focus = try @base.rng.choice(visited)
  if @base.rng.chance(0.1) {
    return if itinerary.drop(@days, [focus]) { @bring_in(edit itinerary, focus) } else { none }
  }

  count = @base.rng.between(1, min(longest_dropped_run, visited.size))
  dropped = match @base.rng.below(5) {
    0 => run_from(itinerary, focus, count)
    1 => {
      // Two days that pass close to each other can trade these runs.
      nearby = @base.neighbors[focus].filter(stop => {
        itinerary.has(stop) and itinerary.day_with(stop) != itinerary.day_with(focus)
      })

      other = try (@base.rng.choice(nearby) else @base.rng.choice(visited))
      run_from(itinerary, focus, count / 2 + 1) + run_from(itinerary, other, count / 2 + 1)
    }
    2 | 3 => [focus] + @base.neighbors[focus].first_items(count)
    else => [focus] + @base.rng.sample(visited, count / 2)
  }

  if itinerary.drop(@days, dropped) { focus } else { none }
}

// A stop's visit and those that follow it on its day, up to `count` in all.
fn run_from(itinerary: Itinerary, stop: Size, count: Size) -> List<Size> {
  day = itinerary.day_with(stop) else return []
  order = itinerary.routes[day].order
  position = order.find(stop) else panic("a stop is on its day")
  copy order[position..].first_items(count)
}

// Exchanges a stop into a day that could reach it while it's open, and returns that stop.
fn TripSearch.bring_in(edit self, edit itinerary: Itinerary, newcomer: Size) -> Size? {
  var choices = if @base.rng.chance(0.5) {
    @base.neighbors[newcomer].first_items(close_neighbor_count)
      .filter_map(stop => itinerary.day_with(stop))
  } else {
    copy @every_day
  }

  choices.retain(day => {
    itinerary.routes[day].legs.any(leg => leg.from.visit(@days[day].problem, newcomer) is not none)
  })

  day = try @base.rng.choice(choices)
  if trip_moves.exchange(@days, edit itinerary, day, newcomer) { newcomer } else { none }
}

// Now and then, looks for a stop through which one leg of a late day is quicker. Several days may
// need one each, and exchanges at random would seldom hit on them all.
fn TripSearch.find_shortcut(edit self, itinerary: Itinerary) -> (Size, Size, Size)? {
  day = try @base.rng.choice(
    @every_day.filter(day => @days[day].lateness(itinerary.routes[day].finishes) > 0)
  )
  if not @base.rng.chance(0.3) { return none }
  route = itinerary.routes[day]
  position = @base.rng.below(route.legs.size)
  var shortcuts = List<Size>()
  for stop in 0..@days[day].problem.stops.size {
    if route.has(stop) { continue }
    slot = route.slot_at(@days[day].problem, stop, position) else continue
    if slot.delay < 0 { shortcuts.push(stop) }
  }

  (day, position, try @base.rng.choice(shortcuts))
}

// `elapsed` runs from 0 to 1 over the search.
fn TripSearch.accepts(edit self, current: Itinerary, next: Itinerary, elapsed: F64) -> Bool {
  before = Totals.of(@days, current)
  after = Totals.of(@days, next)
  time_per_stop = F64(before.time_out + 1) / F64(before.visit_count + @days.size)
  saved = time_out_weight * F64(before.time_out - after.time_out)
    + lateness_weight * F64(before.lateness - after.lateness)

  @base.accepts_change(F64(after.reward - before.reward), saved, time_per_stop, elapsed)
}
