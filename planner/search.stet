// Improves a route of any size. Each attempt drops or exchanges some stops, and refills the time
// that this frees. Early on, a slightly worse route may be kept, as a way out of a dead end.

import random
import ./moves { Candidate }
import ./problem { Problem }
import ./rewards
import ./route { Route }
import ./rules

// These keep an attempt's work in proportion to the route, however many stops are left out of it.
const neighbor_count = 20
const stranger_count = 20
internal const longest_dropped_run = 15

// The share of attempts that bring in an omitted stop. The others pick a visited one.
internal const newcomer_chance = 0.3

// Which stops are dropped along with the one that's picked: the visits that follow it, the stops
// nearest to it, or some from all over the route.
type Drop = run | neighbors | scattered

// Each entry is equally likely.
const drop_odds: List<Drop> = [:run, :run, :neighbors, :neighbors, :scattered]

// The loss that's typically accepted in the first attempt and the last, in stops' worth of reward.
const first_tolerance = 4.0
const last_tolerance = 0.08

// Saving the time of a typical stop counts for this much of its reward, as it may make room later.
const worth_of_spare_time = 0.5

// A trip's search uses one of these too, for all that doesn't depend on the day.
internal type Search {
  pub readonly problem: read Problem,
  pub readonly required: List<Size>,
  // The stops that are nearest to each stop.
  pub readonly neighbors: List<List<Size>>,
  typical_reward: F64,
  internal rng: random.Rng,
}
  claim not @problem.stops.is_empty()
  claim rules.are_stops(@problem, @required) and rules.has_no_repeats(@required)
  claim @neighbors.size == @problem.stops.size
  claim every nearest in @neighbors { rules.are_stops(@problem, nearest) }
  claim every index, stop in @problem.stops {
    if stop.is_required { @required.has(index) }
  }

// Returns the best route that it finds, stopping early if one `is_enough`. The first route has to
// have every required stop, and so will the result.
internal fn improve(
  problem: Problem,
  first: Route,
  attempts: Size,
  seed: Int,
  is_enough: fn(Route) -> Bool,
) -> Route {
  proved require first.is_feasible(problem)
  claim result.is_feasible(problem)

  if problem.stops.is_empty() { return first }
  var search = Search.new(problem, seed), best = first
  top_up(problem, edit best)

  var current = best
  for attempt in 0..attempts {
    if is_enough(best) { break }
    next = search.vary(current) else continue
    if next.beats(best) { best = next }
    if search.accepts(current, next, F64(attempt) / F64(attempts)) { current = next }
  }

  top_up_until_stable(problem, edit best)
  best
}

// Dropping a stop can make room for another, which can in turn make some shortcut needless.
fn top_up_until_stable(problem: Problem, edit route: Route) {
  proved require route.is_feasible(problem)
  claim route.is_feasible(problem)

  loop {
    decreases (rewards.gains(problem.stops) - route.reward, route.order.size)

    // Any change earns more, or earns as much with fewer visits.
    standing = (route.reward, -route.order.size)
    top_up(problem, edit route)
    proof rewards.stay_in_range(problem, route.order)
    if (route.reward, -route.order.size) <= standing { return }
  }
}

fn top_up(problem: Problem, edit route: Route) {
  proved require route.is_feasible(problem)
  claim route.is_feasible(problem)
  claim never panics

  moves.fill(problem, edit route, rewarding_stops(problem))
  moves.drop_useless(problem, edit route)
}

internal fn rewarding_stops(problem: Problem) -> List<Candidate> {
  claim every candidate in result { candidate.stop < problem.stops.size }
  claim never panics

  problem
    .stops_where(stop => stop.reward > 0)
    .map(stop => Candidate { stop, weight: F64(problem.stops[stop].reward) })
}

internal fn Search.new(problem: Problem, seed: Int) -> Search {
  proved require rules.is_valid(problem), not problem.stops.is_empty()
  claim never panics

  on_offer = problem
    .stops_where(stop => stop.reward > 0 and not stop.is_required)
    .map(stop => problem.stops[stop].reward)
    .sorted()

  Search {
    problem,
    required: problem.stops_where(stop => stop.is_required),
    neighbors: List.filled_by(problem.stops.size, stop => nearest_to(problem, stop)),
    typical_reward: if on_offer.is_empty() { 1.0 } else { F64(on_offer[on_offer.size / 2]) },
    rng: random.new(seed),
  }
}

fn nearest_to(problem: Problem, stop: Size) -> List<Size> {
  proved require rules.is_valid(problem), stop < problem.stops.size
  claim rules.are_stops(problem, result)

  // Listing from the next stop on gives stops that tie, such as those in one building, different
  // neighbors.
  count = problem.stops.size
  var others: List<Size> = List.filled_by(count - 1, offset => (stop + 1 + offset) % count)
  from = problem.stops[stop].place
  others.sort_by_int(other => problem.travel.time(from, problem.stops[other].place))
  copy others.first_items(neighbor_count)
}

// Makes one attempt. Returns none if it broke a limit, or lost a required stop.
fn Search.vary(edit self, route: Route) -> Route? {
  proved require route.is_for(@problem)
  claim if result is some(varied) { varied.is_feasible(@problem) }
  claim never panics

  omitted = route.omitted()
  var (next, focus) = try @disturb(route, omitted)
  dropped = route.order.filter(stop => not next.has(stop))
  if not @restore_required(edit next) { return none }

  candidates = @candidates(focus, dropped, omitted)
  moves.fill(@problem, edit next, candidates)
  filled_until = next.finishes
  moves.drop_useless(@problem, edit next)
  moves.untangle(@problem, edit next, @neighbors)
  if next.finishes < filled_until { moves.fill(@problem, edit next, candidates) }
  next
}

// Returns false if one of them fits nowhere.
fn Search.restore_required(edit self, edit route: Route) -> Bool {
  proved require route.is_for(@problem)
  claim if result { route.is_feasible(@problem) }
  claim never panics

  missing = @missing_required(stop => route.has(stop))
  for done, stop in missing {
    invariant route.is_for(@problem)
    invariant every index in missing[done..] { not route.order.has(index) }
    invariant every index in @required { route.order.has(index) or missing[done..].has(index) }

    slot = route.cheapest_slot(@problem, stop) else return false
    route.insert(@problem, stop, slot)
  }

  true
}

// The required stops that aren't visited, in a random order. A round and a trip each put them back
// in a loop of their own, since one edits a route and the other has to choose a day too.
internal fn Search.missing_required(edit self, is_visited: fn(Size) -> Bool) -> List<Size> {
  claim rules.has_no_repeats(result)
  claim every stop: Size {
    result.has(stop) == (@required.has(stop) and not is_visited(stop))
  }

  claim never panics

  var missing = @required.filter(stop => not is_visited(stop))
  prove missing.all_distinct(stop => stop)
  @rng.shuffle(edit missing)
  missing
}

// Picks a stop, and either brings it in or drops it along with some others. Returns that stop too.
fn Search.disturb(edit self, route: Route, omitted: [Size]) -> (Route, Size)? {
  proved require route.is_for(@problem), rules.are_stops(@problem, omitted)
  proved require every stop in 0..@problem.stops.size { omitted.has(stop) != route.order.has(stop) }
  claim if result is some((changed, _)) { changed.is_for(@problem) }
  claim never panics

  if (route.order.is_empty() or @rng.chance(newcomer_chance))
      and @rng.choice(omitted) is some(newcomer) {
    return (try moves.exchange(@problem, route, newcomer), newcomer)
  }

  position = @rng.below(route.order.size)
  focus = route.order[position]
  count = @rng.between(1, min(longest_dropped_run, route.order.size))
  dropped = match drop_odds[@rng.below(drop_odds.size)] {
    :run => copy route.order[position..].first_items(count)
    :neighbors => [focus] + @neighbors[focus].first_items(count)
    :scattered => [focus] + @rng.sample(route.order, count / 2)
  }

  (try route.without(@problem, dropped), focus)
}

// The stops to refill with. Their weights are blurred, or the same ones would always go back in.
internal fn Search.candidates(
  edit self,
  focus: Size,
  dropped: [Size],
  omitted: [Size],
) -> List<Candidate> {
  proved require focus < @problem.stops.size
  proved require rules.are_stops(@problem, dropped), rules.are_stops(@problem, omitted)
  claim every candidate in result { candidate.stop < @problem.stops.size }
  claim never panics

  var stops = dropped + @neighbors[focus]
  for stop in dropped {
    invariant rules.are_stops(@problem, stops)

    stops.extend(@rng.sample(@neighbors[stop], 3))
  }

  stops.extend(@rng.sample(omitted, stranger_count))
  prove rules.are_stops(@problem, stops)
  stops.retain(stop => @problem.stops[stop].reward > 0)
  stops.sort()
  stops.dedup()

  blur = 4.0 * @rng.float()
  stops.map(stop => Candidate {
    stop,
    weight: F64(@problem.stops[stop].reward) * (blur * @rng.float()).exp(),
  })
}

// `elapsed` runs from 0 to 1 over the search.
fn Search.accepts(edit self, current: Route, next: Route, elapsed: F64) -> Bool {
  proved require current.is_for(@problem), next.is_for(@problem)
  claim never panics

  proof rewards.stay_in_range(@problem, current.order)
  proof rewards.stay_in_range(@problem, next.order)
  time_per_stop = F64(current.finishes - @problem.departure + 1) / F64(current.legs.size)
  saved = F64(current.finishes - next.finishes)
  @accepts_change(F64(next.reward - current.reward), saved, time_per_stop, elapsed)
}

// Whether to keep a change that earns and saves this much. Either may be negative.
internal fn Search.accepts_change(
  edit self,
  earned: F64,
  saved: F64,
  time_per_stop: F64,
  elapsed: F64,
) -> Bool {
  gain = earned / @typical_reward + worth_of_spare_time * saved / time_per_stop
  tolerance = first_tolerance * (last_tolerance / first_tolerance).pow(elapsed)
  @rng.float() < (gain / tolerance).exp()
}
