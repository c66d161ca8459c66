// Chooses the change with which an attempt on a trip begins.

part of trip_search

// Of the attempts that pick a visited stop, the share that move it instead of dropping it.
const move_chance = 0.1

// How often a stop is brought into the day of one of its closest neighbors, instead of into any
// day.
const close_day_chance = 0.5
const close_neighbor_count = 8

// Which stops are dropped along with the one that's picked. These are as in a round, except that
// two days which pass close to each other can each drop a run, and so trade them.
type Drop = run | two_runs | neighbors | scattered

// Each entry is equally likely.
const drop_odds: List<Drop> = [:run, :two_runs, :neighbors, :neighbors, :scattered]

// Picks a stop, and brings it in, moves it, or drops it along with some others. Returns that stop,
// or none if the attempt has failed.
fn TripSearch.disturb(
  edit self,
  edit itinerary: Itinerary,
  visited: [Size],
  omitted: [Size],
) -> Size? {
  proved require itinerary.is_for(@days), rules.are_stops(@base.problem, visited)
  proved require every stop in omitted {
    stop < @base.problem.stops.size and not itinerary.has(stop)
  }

  claim itinerary.is_for(@days) and if result is some(focus) { focus < @base.problem.stops.size }
  claim never panics

  if @stage is :gathering
      and trip_shortcuts.find(@days, itinerary, edit @base.rng) is some(shortcut) {
    return if shortcut.take_on(@days, edit itinerary) { shortcut.stop } else { none }
  }

  if (visited.is_empty() or @base.rng.chance(newcomer_chance))
      and @base.rng.choice(omitted) is some(newcomer) {
    return @bring_in(edit itinerary, newcomer)
  }

  focus = try @base.rng.choice(visited)
  if @base.rng.chance(move_chance) {
    return if itinerary.drop(@days, [focus]) { @bring_in(edit itinerary, focus) } else { none }
  }

  count = @base.rng.between(1, min(longest_dropped_run, visited.size))
  dropped = match drop_odds[@base.rng.below(drop_odds.size)] {
    :run => run_from(itinerary, focus, count)
    :two_runs => {
      nearby = @base.neighbors[focus].filter(stop => {
        itinerary.has(stop) and itinerary.day_with(stop) != itinerary.day_with(focus)
      })

      other = try (@base.rng.choice(nearby) else @base.rng.choice(visited))
      run_from(itinerary, focus, count / 2 + 1) + run_from(itinerary, other, count / 2 + 1)
    }
    :neighbors => [focus] + @base.neighbors[focus].first_items(count)
    :scattered => [focus] + @base.rng.sample(visited, count / 2)
  }

  if itinerary.drop(@days, dropped) { focus } else { none }
}

// A stop's visit and those that follow it on its day, up to `count` in all.
fn run_from(itinerary: Itinerary, stop: Size, count: Size) -> List<Size> {
  claim never panics

  day = itinerary.day_with(stop) else return []
  order = itinerary.routes[day].order
  position = order.find(stop) else panic("a stop is on its day")
  copy order[position..].first_items(count)
}

// Exchanges a stop into a day that could reach it while it's open, and returns that stop.
fn TripSearch.bring_in(edit self, edit itinerary: Itinerary, newcomer: Size) -> Size? {
  proved require itinerary.is_for(@days),
    newcomer < @base.problem.stops.size,
    not itinerary.has(newcomer)
  claim itinerary.is_for(@days) and (result is none or result == newcomer)
  claim never panics

  choices = if @base.rng.chance(close_day_chance) {
    days_with(itinerary, @base.neighbors[newcomer].first_items(close_neighbor_count))
  } else {
    copy @every_day
  }

  day = try @base.rng.choice(days_that_reach(@days, itinerary, newcomer, choices))
  if trip_moves.exchange(@days, edit itinerary, day, newcomer) { newcomer } else { none }
}

// A day is listed once for each of the stops that it has.
fn days_with(itinerary: Itinerary, stops: [Size]) -> List<Size> {
  claim every day in result { day < itinerary.routes.size }

  stops.filter_map(stop => itinerary.day_with(stop))
}

fn days_that_reach(
  days: [SearchDay],
  itinerary: Itinerary,
  stop: Size,
  among: [Size],
) -> List<Size> {
  proved require itinerary.is_for(days), stop < days[0].problem.stops.size
  proved require every day in among { day < days.size }
  claim every day in result { day < days.size }
  claim never panics

  among.filter(day => {
    itinerary.routes[day].legs.any(leg => leg.from.visit(days[day].problem, stop) is not none)
  })
}
