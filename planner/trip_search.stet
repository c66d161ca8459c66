// Improves an itinerary as search.stet does a route. An attempt may drop stops from several days,
// and refills those together, so stops move to the days that suit them.

import ./itinerary { Itinerary, SearchDay, are_one_trip }
import ./moves { Candidate }
import ./rules
import ./search { Search, longest_dropped_run, rewarding_stops }
import ./trip_moves
import ./trip_scores { Totals }
import ./trip_shortcuts

// Besides the days that it changed, an attempt refills this many others. So its work hardly grows
// with the number of days.
const other_day_count = 2

// Half the time, a stop is brought into the day of one of this many nearest stops.
const close_neighbor_count = 8

type Stage = gathering | seeking_rewards

type TripSearch { stage: Stage, days: [SearchDay], every_day: List<Size>, base: Search }
  claim are_one_trip(@days) and identical(@base.problem, @days[0].problem)
  claim every day in @every_day { day < @days.size }

// Fits in the required stops, and stops early once an itinerary `is_gathered`. On these days, those
// stops are optional and earn the only rewards, and the allowance is lifted. So a day can be late.
internal fn gather(
  days: [SearchDay],
  first: Itinerary,
  attempts: Size,
  seed: Int,
  is_gathered: fn(Itinerary) -> Bool,
) -> Itinerary {
  proved require first.is_feasible(days), every day in days { day.due is not none }
  claim result.is_feasible(days)

  improve(:gathering, days, first, attempts, seed, is_gathered)
}

// Earns what it can on the real days, none of which can be late. The first itinerary has to have
// every required stop, and so will the result.
internal fn seek_rewards(
  days: [SearchDay],
  first: Itinerary,
  attempts: Size,
  seed: Int,
) -> Itinerary {
  proved require first.is_feasible(days), every day in days { day.due is none }
  claim result.is_feasible(days)

  improve(:seeking_rewards, days, first, attempts, seed, _ => false)
}

// Returns the best itinerary that it finds, stopping early if one `is_enough`.
fn improve(
  stage: Stage,
  days: [SearchDay],
  first: Itinerary,
  attempts: Size,
  seed: Int,
  is_enough: fn(Itinerary) -> Bool,
) -> Itinerary {
  proved require first.is_feasible(days)
  claim result.is_feasible(days)

  if days[0].problem.stops.is_empty() { return first }
  every_day = List.filled_by(days.size, day => Size(day))
  var search = TripSearch { stage, days, every_day, base: Search.new(days[0].problem, seed) }
  var best = first
  search.top_up(edit best)

  // Each day that's in use gets as many attempts as a round would.
  day_count = search.days_in_use(best)
  var current = best
  for attempt in 0..attempts {
    if is_enough(best) { break }
    for _ in 0..day_count {
      next = search.vary(current) else continue
      if Totals.of(days, next).beats(Totals.of(days, best)) { best = next }
      if search.accepts(current, next, F64(attempt) / F64(attempts)) { current = next }
    }
  }

  search.top_up_until_stable(edit best)
  best
}

fn TripSearch.days_in_use(self, itinerary: Itinerary) -> Int {
  claim never panics

  count = match @stage {
    :gathering => @days.size  // Any day may be needed, up to one for each stop.
    :seeking_rewards => itinerary.busy_day_count()
  }

  max(min(count, @base.problem.stops.size), 1)
}

// Dropping a stop can make room for another, which can in turn make some shortcut needless.
fn TripSearch.top_up_until_stable(self, edit itinerary: Itinerary) {
  proved require itinerary.is_feasible(@days)
  claim itinerary.is_feasible(@days)
  claim never panics

  var before = Totals.of(@days, itinerary)
  loop {
    decreases (@days.size * (1 << 63) - before.reward, before.visit_count)

    // Any change earns more, or earns as much with fewer visits.
    @top_up(edit itinerary)
    after = Totals.of(@days, itinerary)
    if (after.reward, -after.visit_count) <= (before.reward, -before.visit_count) { return }
    before = after
  }
}

fn TripSearch.top_up(self, edit itinerary: Itinerary) {
  proved require itinerary.is_feasible(@days)
  claim itinerary.is_feasible(@days)
  claim never panics

  trip_moves.fill(@days, edit itinerary, rewarding_stops(@days[0].problem), @every_day)
  for day in 0..@days.size { trip_moves.drop_useless(@days, edit itinerary, day) }
}

// Makes one attempt. Returns none if it broke a limit, or lost a required stop.
fn TripSearch.vary(edit self, current: Itinerary) -> Itinerary? {
  proved require current.is_for(@days)
  claim if result is some(varied) { varied.is_feasible(@days) }
  claim never panics

  var visited = List<Size>(), omitted = List<Size>()
  for stop in 0..@days[0].problem.stops.size {
    if current.has(stop) { visited.push(stop) } else { omitted.push(stop) }
  }

  var next = current
  focus = try @disturb(edit next, visited, omitted)
  dropped = visited.filter(stop => not next.has(stop))
  if not @restore_required(edit next) { return none }
  candidates = @base.candidates(focus, dropped, omitted)
  @refill(current, edit next, dropped, candidates)
  next
}

// Returns false if one of them fits nowhere.
fn TripSearch.restore_required(edit self, edit itinerary: Itinerary) -> Bool {
  proved require itinerary.is_for(@days)
  claim if result { itinerary.is_feasible(@days) }
  claim never panics

  var missing = @base.required.filter(stop => not itinerary.has(stop))
  prove missing.all_distinct(stop => stop)
  spec in_order = missing
  @base.rng.shuffle(edit missing)
  proof permutation_distinct(missing, in_order, stop => stop)
  prove rules.has_no_repeats(missing)
  for done, stop in missing {
    invariant itinerary.is_for(@days)
    invariant every index in missing[done..] { not itinerary.has(index) }
    invariant every index in @base.required { itinerary.has(index) or missing[done..].has(index) }

    placing = trip_moves.cheapest_placing(@days, itinerary, stop, @every_day) else return false
    itinerary.insert(@days, stop, placing.day, placing.slot)
  }

  true
}

// Fills and tightens the days on which `next` differs from `current`, and fills a few others.
fn TripSearch.refill(
  edit self,
  current: Itinerary,
  edit next: Itinerary,
  dropped: [Size],
  candidates: [Candidate],
) {
  proved require current.is_for(@days), next.is_feasible(@days)
  proved require rules.are_stops(@base.problem, dropped)
  proved require every candidate in candidates { candidate.stop < @base.problem.stops.size }
  claim next.is_feasible(@days)
  claim never panics

  among = @days_to_refill(current, next, dropped)
  trip_moves.fill(@days, edit next, candidates, among)

  var has_saved_time = false
  for day in among {
    if next.routes[day].order == current.routes[day].order { continue }
    if trip_moves.tighten(@days, edit next, day, @base.neighbors) { has_saved_time = true }
  }

  if has_saved_time { trip_moves.fill(@days, edit next, candidates, among) }
}

// The days that have changed, and a few others at random. Free days can crowd out the ones that
// suit a dropped stop, so if it's closed on all those others, it gets one more, on which it's open.
fn TripSearch.days_to_refill(
  edit self,
  current: Itinerary,
  next: Itinerary,
  dropped: [Size],
) -> List<Size> {
  proved require current.is_for(@days), next.is_for(@days), rules.are_stops(@base.problem, dropped)
  claim every day in result { day < @days.size }
  claim never panics

  var among = @every_day.filter(day => next.routes[day].order != current.routes[day].order)
  others = @base.rng.sample(@every_day, other_day_count)
  for day in others { among.push_unique(day) }
  if current.routes.all(route => not route.order.is_empty()) { return among }

  stranded = dropped.filter(stop => {
    not next.has(stop) and not others.any(day => @days[day].is_open(stop))
  })

  if @base.rng.choice(stranded) is some(stop) {
    open = @days_open(stop).filter(day => not among.has(day))
    if @base.rng.choice(open) is some(day) { among.push(day) }
  }

  among
}

fn TripSearch.days_open(self, stop: Size) -> List<Size> {
  proved require stop < @base.problem.stops.size
  claim every day in result { day < @days.size }
  claim never panics

  @every_day.filter(day => @days[day].is_open(stop))
}

// Picks a stop, and brings it in, moves it, or drops it along with some others. Returns that stop,
// or none if the attempt has failed.
fn TripSearch.disturb(
  edit self,
  edit itinerary: Itinerary,
  visited: [Size],
  omitted: [Size],
) -> Size? {
  proved require itinerary.is_for(@days), rules.are_stops(@base.problem, visited)
  proved require every stop in omitted {
    stop < @base.problem.stops.size and not itinerary.has(stop)
  }

  claim itinerary.is_for(@days) and if result is some(focus) { focus < @base.problem.stops.size }
  claim never panics

  if @stage is :gathering
      and trip_shortcuts.find(@days, itinerary, edit @base.rng) is some(shortcut) {
    return if shortcut.take_on(@days, edit itinerary) { shortcut.stop } else { none }
  }

  if (visited.is_empty() or @base.rng.chance(0.3)) and @base.rng.choice(omitted) is some(newcomer) {
    return @bring_in(edit itinerary, newcomer)
  }

  focus = try @base.rng.choice(visited)
  if @base.rng.chance(0.1) {
    return if itinerary.drop(@days, [focus]) { @bring_in(edit itinerary, focus) } else { none }
  }

  count = @base.rng.between(1, min(longest_dropped_run, visited.size))
  dropped = match @base.rng.below(5) {
    0 => run_from(itinerary, focus, count)
    1 => {
      // Two days that pass close to each other can trade these runs.
      nearby = @base.neighbors[focus].filter(stop => {
        itinerary.has(stop) and itinerary.day_with(stop) != itinerary.day_with(focus)
      })

      other = try (@base.rng.choice(nearby) else @base.rng.choice(visited))
      run_from(itinerary, focus, count / 2 + 1) + run_from(itinerary, other, count / 2 + 1)
    }
    2 | 3 => [focus] + @base.neighbors[focus].first_items(count)
    else => [focus] + @base.rng.sample(visited, count / 2)
  }

  if itinerary.drop(@days, dropped) { focus } else { none }
}

// A stop's visit and those that follow it on its day, up to `count` in all.
fn run_from(itinerary: Itinerary, stop: Size, count: Size) -> List<Size> {
  claim never panics

  day = itinerary.day_with(stop) else return []
  order = itinerary.routes[day].order
  position = order.find(stop) else panic("a stop is on its day")
  copy order[position..].first_items(count)
}

// Exchanges a stop into a day that could reach it while it's open, and returns that stop.
fn TripSearch.bring_in(edit self, edit itinerary: Itinerary, newcomer: Size) -> Size? {
  proved require itinerary.is_for(@days),
    newcomer < @base.problem.stops.size,
    not itinerary.has(newcomer)
  claim itinerary.is_for(@days) and (result is none or result == newcomer)
  claim never panics

  choices = if @base.rng.chance(0.5) {
    days_with(itinerary, @base.neighbors[newcomer].first_items(close_neighbor_count))
  } else {
    copy @every_day
  }

  day = try @base.rng.choice(days_that_reach(@days, itinerary, newcomer, choices))
  if trip_moves.exchange(@days, edit itinerary, day, newcomer) { newcomer } else { none }
}

// A day is listed once for each of the stops that it has.
fn days_with(itinerary: Itinerary, stops: [Size]) -> List<Size> {
  claim every day in result { day < itinerary.routes.size }

  stops.filter_map(stop => itinerary.day_with(stop))
}

fn days_that_reach(
  days: [SearchDay],
  itinerary: Itinerary,
  stop: Size,
  among: [Size],
) -> List<Size> {
  proved require itinerary.is_for(days), stop < days[0].problem.stops.size
  proved require every day in among { day < days.size }
  claim every day in result { day < days.size }
  claim never panics

  among.filter(day => {
    itinerary.routes[day].legs.any(leg => leg.from.visit(days[day].problem, stop) is not none)
  })
}

// `elapsed` runs from 0 to 1 over the search.
fn TripSearch.accepts(edit self, current: Itinerary, next: Itinerary, elapsed: F64) -> Bool {
  proved require current.is_for(@days), next.is_for(@days)
  claim never panics

  before = Totals.of(@days, current)
  after = Totals.of(@days, next)

  // If free days counted here, each would make time seem dearer, until no visit was worth its time.
  busy_days = current.busy_day_count()
  time_per_stop = F64(before.time_out + 1) / F64(before.visit_count + max(busy_days, 1))
  saved = after.time_saved_since(before)
  @base.accepts_change(F64(after.reward - before.reward), saved, time_per_stop, elapsed)
}
