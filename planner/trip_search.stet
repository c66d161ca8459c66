// Improves an itinerary as search.stet does a route. An attempt may drop stops from several days,
// and refills those together, so stops move to the days that suit them.

part trip_changes

import ./itinerary { Itinerary, SearchDay, are_one_trip }
import ./moves { Candidate }
import ./rules
import ./search { Search, longest_dropped_run, newcomer_chance, rewarding_stops }
import ./trip_moves
import ./trip_scores { Totals }
import ./trip_shortcuts

// Besides the days that it changed, an attempt refills this many others. So its work hardly grows
// with the number of days.
const other_day_count = 2

type Stage = gathering | seeking_rewards

type TripSearch { stage: Stage, days: [SearchDay], every_day: List<Size>, base: Search }
  claim are_one_trip(@days) and identical(@base.problem, @days[0].problem)
  claim every day in @every_day { day < @days.size }

// Fits in the required stops, and stops early once an itinerary `is_gathered`. On these days, those
// stops are optional and earn the only rewards, and the allowance is lifted. So a day can be late.
internal fn gather(
  days: [SearchDay],
  first: Itinerary,
  attempts: Size,
  seed: Int,
  is_gathered: fn(Itinerary) -> Bool,
) -> Itinerary {
  proved require first.is_feasible(days), every day in days { day.due is not none }
  claim result.is_feasible(days)

  improve(:gathering, days, first, attempts, seed, is_gathered)
}

// Earns what it can on the real days, none of which can be late. The first itinerary has to have
// every required stop, and so will the result.
internal fn seek_rewards(
  days: [SearchDay],
  first: Itinerary,
  attempts: Size,
  seed: Int,
) -> Itinerary {
  proved require first.is_feasible(days), every day in days { day.due is none }
  claim result.is_feasible(days)

  improve(:seeking_rewards, days, first, attempts, seed, _ => false)
}

// Returns the best itinerary that it finds, stopping early if one `is_enough`.
fn improve(
  stage: Stage,
  days: [SearchDay],
  first: Itinerary,
  attempts: Size,
  seed: Int,
  is_enough: fn(Itinerary) -> Bool,
) -> Itinerary {
  proved require first.is_feasible(days)
  claim result.is_feasible(days)

  if days[0].problem.stops.is_empty() { return first }
  every_day = List.filled_by(days.size, day => Size(day))
  var search = TripSearch { stage, days, every_day, base: Search.new(days[0].problem, seed) }
  var best = first
  search.top_up(edit best)

  // Each day that's in use gets as many attempts as a round would.
  day_count = search.days_in_use(best)
  var current = best
  for attempt in 0..attempts {
    if is_enough(best) { break }
    for _ in 0..day_count {
      next = search.vary(current) else continue
      if Totals.of(days, next).beats(Totals.of(days, best)) { best = next }
      if search.accepts(current, next, F64(attempt) / F64(attempts)) { current = next }
    }
  }

  search.top_up_until_stable(edit best)
  best
}

fn TripSearch.days_in_use(self, itinerary: Itinerary) -> Int {
  claim never panics

  count = match @stage {
    :gathering => @days.size  // Any day may be needed, up to one for each stop.
    :seeking_rewards => itinerary.busy_day_count()
  }

  max(min(count, @base.problem.stops.size), 1)
}

// Dropping a stop can make room for another, which can in turn make some shortcut needless.
fn TripSearch.top_up_until_stable(self, edit itinerary: Itinerary) {
  proved require itinerary.is_feasible(@days)
  claim itinerary.is_feasible(@days)
  claim never panics

  var before = Totals.of(@days, itinerary)
  loop {
    decreases (@days.size * (1 << 63) - before.reward, before.visit_count)

    // Any change earns more, or earns as much with fewer visits.
    @top_up(edit itinerary)
    after = Totals.of(@days, itinerary)
    if (after.reward, -after.visit_count) <= (before.reward, -before.visit_count) { return }
    before = after
  }
}

fn TripSearch.top_up(self, edit itinerary: Itinerary) {
  proved require itinerary.is_feasible(@days)
  claim itinerary.is_feasible(@days)
  claim never panics

  trip_moves.fill(@days, edit itinerary, rewarding_stops(@days[0].problem), @every_day)
  for day in 0..@days.size { trip_moves.drop_useless(@days, edit itinerary, day) }
}

// Makes one attempt. Returns none if it broke a limit, or lost a required stop.
fn TripSearch.vary(edit self, current: Itinerary) -> Itinerary? {
  proved require current.is_for(@days)
  claim if result is some(varied) { varied.is_feasible(@days) }
  claim never panics

  var visited = List<Size>(), omitted = List<Size>()
  for stop in 0..@days[0].problem.stops.size {
    if current.has(stop) { visited.push(stop) } else { omitted.push(stop) }
  }

  var next = current
  focus = try @disturb(edit next, visited, omitted)
  dropped = visited.filter(stop => not next.has(stop))
  if not @restore_required(edit next) { return none }
  candidates = @base.candidates(focus, dropped, omitted)
  @refill(current, edit next, dropped, candidates)
  next
}

// Returns false if one of them fits nowhere.
fn TripSearch.restore_required(edit self, edit itinerary: Itinerary) -> Bool {
  proved require itinerary.is_for(@days)
  claim if result { itinerary.is_feasible(@days) }
  claim never panics

  missing = @base.missing_required(stop => itinerary.has(stop))
  for done, stop in missing {
    invariant itinerary.is_for(@days)
    invariant every index in missing[done..] { not itinerary.has(index) }
    invariant every index in @base.required { itinerary.has(index) or missing[done..].has(index) }

    placing = trip_moves.cheapest_placing(@days, itinerary, stop, @every_day) else return false
    itinerary.insert(@days, stop, placing.day, placing.slot)
  }

  true
}

// Fills and tightens the days on which `next` differs from `current`, and fills a few others.
fn TripSearch.refill(
  edit self,
  current: Itinerary,
  edit next: Itinerary,
  dropped: [Size],
  candidates: [Candidate],
) {
  proved require current.is_for(@days), next.is_feasible(@days)
  proved require rules.are_stops(@base.problem, dropped)
  proved require every candidate in candidates { candidate.stop < @base.problem.stops.size }
  claim next.is_feasible(@days)
  claim never panics

  among = @days_to_refill(current, next, dropped)
  trip_moves.fill(@days, edit next, candidates, among)

  var has_saved_time = false
  for day in among {
    if next.routes[day].order == current.routes[day].order { continue }
    if trip_moves.tighten(@days, edit next, day, @base.neighbors) { has_saved_time = true }
  }

  if has_saved_time { trip_moves.fill(@days, edit next, candidates, among) }
}

// The days that have changed, and a few others at random. Free days can crowd out the ones that
// suit a dropped stop, so a trip that has any may get one more.
fn TripSearch.days_to_refill(
  edit self,
  current: Itinerary,
  next: Itinerary,
  dropped: [Size],
) -> List<Size> {
  proved require current.is_for(@days), next.is_for(@days), rules.are_stops(@base.problem, dropped)
  claim every day in result { day < @days.size }
  claim never panics

  var among = @every_day.filter(day => next.routes[day].order != current.routes[day].order)
  others = @base.rng.sample(@every_day, other_day_count)
  for day in others { among.push_unique(day) }
  if current.has_free_day()
      and @stranded_stop(next, dropped, others) is some(stop)
      and @another_open_day(stop, among) is some(day) {
    among.push(day)
  }

  among
}

// One of the dropped stops that's still left out, and is closed on all of the `others`.
fn TripSearch.stranded_stop(edit self, next: Itinerary, dropped: [Size], others: [Size]) -> Size? {
  proved require rules.are_stops(@base.problem, dropped), every day in others { day < @days.size }
  claim if result is some(stop) { stop < @base.problem.stops.size }
  claim never panics

  stranded = dropped.filter(stop => {
    not next.has(stop) and not others.any(day => @days[day].is_open(stop))
  })

  @base.rng.choice(stranded)
}

// One of the days on which a stop is open, apart from those `among` these.
fn TripSearch.another_open_day(edit self, stop: Size, among: [Size]) -> Size? {
  proved require stop < @base.problem.stops.size
  claim if result is some(day) { day < @days.size }
  claim never panics

  open = @every_day.filter(day => @days[day].is_open(stop) and not among.has(day))
  @base.rng.choice(open)
}

// `elapsed` runs from 0 to 1 over the search.
fn TripSearch.accepts(edit self, current: Itinerary, next: Itinerary, elapsed: F64) -> Bool {
  proved require current.is_for(@days), next.is_for(@days)
  claim never panics

  before = Totals.of(@days, current)
  after = Totals.of(@days, next)

  // If free days counted here, each would make time seem dearer, until no visit was worth its time.
  busy_days = current.busy_day_count()
  time_per_stop = F64(before.time_out + 1) / F64(before.visit_count + max(busy_days, 1))
  saved = after.time_saved_since(before)
  @base.accepts_change(F64(after.reward - before.reward), saved, time_per_stop, elapsed)
}
