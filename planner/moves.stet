// The changes that the search makes to a route: inserting, dropping, exchanging and reordering
// stops.

import ./problem { Problem }
import ./route { Route, rest_fits }
import ./rules

// A stop that may be inserted. Its weight is its reward, or whatever the caller would rank it by.
internal data Candidate { stop: Size, weight: F64 }

// A candidate's index, its delay when it was last looked at, and its weight for each unit of that.
internal data Offer { candidate: Size, delay: Int, worth: F64 }

// Inserts candidates while they fit, those with the most weight for their delay first.
// `trip_moves.fill` does the same over several days, and says why it's separate.
internal fn fill(problem: Problem, edit route: Route, candidates: [Candidate]) {
  proved require every candidate in candidates { candidate.stop < problem.stops.size }
  proved require route.is_feasible(problem)
  claim route.is_feasible(problem)
  claim never panics

  var offers = Offers.new(candidates.size)
  for index, candidate in candidates {
    if route.has(candidate.stop) { continue }
    slot = route.cheapest_slot(problem, candidate.stop) else continue
    offers.add(index, candidate.weight, slot.delay)
  }

  while offers.take_best() is some(offer) {
    decreases (route.omitted_count(), offers.room_to_rise())

    chosen = candidates[offer.candidate]
    if route.has(chosen.stop) { continue }
    slot = route.cheapest_slot(problem, chosen.stop) else continue
    if slot.delay > offer.delay {
      offers.add(offer.candidate, chosen.weight, slot.delay)
      continue
    }

    route.insert(problem, chosen.stop, slot)

    // The two new legs may pass close to other candidates.
    for index, candidate in candidates {
      if route.has(candidate.stop) { continue }
      for position in slot.position..=slot.position + 1 {
        beside = route.slot_at(problem, candidate.stop, position) else continue
        offers.add(index, candidate.weight, beside.delay)
      }
    }
  }
}

// `delays` has each candidate's current offer. Any other of its offers in the queue is out of date.
internal type Offers { queue: Heap<Offer>, pub readonly delays: List<Int?> }
  claim every offer in @queue.items() { offer.candidate < @delays.size }

internal fn Offers.new(candidate_count: Size) -> Offers {
  Offers { queue: Heap(), delays: List.filled(candidate_count, none) }
}

// Between insertions, an offer is only withdrawn, or made again with a longer delay.
internal spec fn Offers.room_to_rise(self) -> Int {
  claim result >= 0

  @delays.sum(offered => if offered is some(delay) { Int.max_value() - delay + 1 } else { 0 })
}

// Does nothing if the candidate already has an offer that's as good.
internal fn Offers.add(edit self, candidate: Size, weight: F64, delay: Int) {
  proved require candidate < @delays.size, delay < Int.max_value()

  if @delays[candidate] is some(known) and known <= delay { return }
  @delays[candidate] = delay
  @queue.push(Offer { candidate, delay, worth: weight / F64(max(delay, 0) + 1) }, is_better)
}

internal fn Offers.take_best(edit self) -> Offer? {
  claim if result is some(offer) {
    (old @delays).get(offer.candidate) is some(some(delay))
      and delay == offer.delay
      and @delays == (old @delays).with_item_at(offer.candidate, none)
  }

  loop {
    decreases @queue.items().size

    offer = try @queue.pop(is_better)
    if @delays[offer.candidate] == offer.delay {
      @delays[offer.candidate] = none
      return offer
    }
  }
}

fn is_better(a: Offer, b: Offer) -> Bool { a.worth > b.worth }

// Brings a stop into the route, whatever its reward, in exchange for a run of the stops around it.
// Those may include required ones. Returns none if it finds no room.
internal fn exchange(problem: Problem, route: Route, newcomer: Size) -> Route? {
  proved require route.is_for(problem), newcomer < problem.stops.size, not route.order.has(newcomer)
  claim if result is some(changed) {
    changed.is_for(problem)
      and every stop in changed.order { stop == newcomer or route.order.has(stop) }
  }

  claim never panics

  center = handiest_position(problem, route, newcomer)
  var reach = 0
  loop {
    decreases max(route.order.size - reach, 0)

    dropped = route.order[max(center - reach, 0)..min(center + reach, route.order.size)]
    if route.without(problem, dropped) is some(rest)
        and rest.cheapest_slot(problem, newcomer) is some(slot) {
      var changed = rest
      changed.insert(problem, newcomer, slot)
      return changed
    }

    if dropped.size == route.order.size { return none }
    reach += 1 + reach / 2
  }
}

// Where a stop would cause the least delay, whether or not the rest of the route could bear it.
fn handiest_position(problem: Problem, route: Route, stop: Size) -> Size {
  proved require route.is_for(problem), stop < problem.stops.size

  var handiest: Size = 0, least = Int.max_value()
  for position, leg in route.legs {
    visited = leg.from.visit(problem, stop) else continue
    delay = visited.time + route.time_to(problem, visited.place, position) - leg.arrives
    if delay < least { (handiest, least) = (position, delay) }
  }

  handiest
}

// Drops each optional stop that earns nothing, unless the route is worse off without it.
internal fn drop_useless(problem: Problem, edit route: Route) {
  proved require route.is_for(problem)
  claim route.is_for(problem) and is_pared_down(problem, old route.order, route.order)
  claim never panics

  var position = 0
  while route.order.get(position) is some(index) {
    decreases (route.order.size, route.order.size - position)
    invariant route.is_for(problem) and is_pared_down(problem, old route.order, route.order)

    position += 1
    stop = problem.stops[index]
    if stop.reward > 0 or stop.is_required { continue }
    if route.without(problem, [index]) is some(rest) and not route.beats(rest) {
      route = rest
      position = 0  // An earlier stop may only have been a shortcut to this one.
    }
  }
}

// Whether an order has gained no stop, and lost no required one.
internal spec fn is_pared_down(problem: Problem, before: [Size], after: [Size]) -> Bool {
  (every stop in after { before.has(stop) }) and every stop in before {
    after.has(stop) or problem.stops.get(stop)?.is_required == false
  }
}

// Reverses runs of visits where that saves time, which undoes crossed legs. It only tries a run
// that would then begin with a neighbor of the stop before it.
internal fn untangle(problem: Problem, edit route: Route, neighbors: [List<Size>]) {
  proved require neighbors.size == problem.stops.size
  proved require every nearest in neighbors { rules.are_stops(problem, nearest) }
  proved require route.is_for(problem)
  claim route.is_for(problem) and has_same_stops(old route.order, route.order)
  claim never panics

  var positions = positions_in(problem, route)
  for first in 0..route.order.size {
    // No stop comes before the first, so the first's own neighbors stand in.
    for neighbor in neighbors[route.order[max(first - 1, 0)]] {
      invariant route.order.size == old route.order.size
        and are_positions(problem, route, positions)
      invariant route.is_for(problem) and has_same_stops(old route.order, route.order)

      last = positions[neighbor] else continue
      if last <= first or not is_quicker_reversed(problem, route, first, last) { continue }
      var order = copy route.order
      order[first..=last].reverse()
      prove order == with_run_reversed(route.order, first, last)
      route = Route.of(problem, order) else panic("arriving sooner broke a limit")
      positions = positions_in(problem, route)
    }
  }
}

internal spec fn has_same_stops(before: [Size], after: [Size]) -> Bool {
  (every stop in after { before.has(stop) }) and every stop in before { after.has(stop) }
}

spec fn are_positions(problem: Problem, route: Route, positions: [Size?]) -> Bool {
  positions.size == problem.stops.size and every found in positions {
    if found is some(position) { position < route.order.size }
  }
}

fn positions_in(problem: Problem, route: Route) -> List<Size?> {
  proved require route.is_for(problem)
  claim are_positions(problem, route, result)

  var positions: List<Size?> = List.filled(problem.stops.size, none)
  for position, stop in route.order { positions[stop] = position }
  positions
}

fn is_quicker_reversed(problem: Problem, route: Route, first: Size, last: Size) -> Bool {
  proved require route.is_for(problem), first < last < route.order.size
  claim if result {
    rules.fits(problem, with_run_reversed(route.order, first, last))
  }

  into = route.legs[first]
  out = route.legs[last + 1]

  // Timing a run is slow, so it's only done if the legs at its ends get shorter.
  new_ends = problem.travel.time(into.from.place, out.from.place)
    + route.time_to(problem, route.legs[first + 1].from.place, last + 1)

  if new_ends >= (into.arrives - into.from.time) + (out.arrives - out.from.time) { return false }

  var progress = into.from
  run = route.order[first..=last]
  for at, stop in reverse run {
    invariant rules.after_order(problem, route.order[..first] + run[at..].reversed()) == progress

    spec done = route.order[..first] + run[at + 1..].reversed()
    prove (route.order[..first] + run[at..].reversed())[..done.size] == done
    progress = progress.visit(problem, stop) else return false
    if progress.time >= out.arrives { return false }  // It's already too late to save any time.
  }

  if progress.time + route.time_to(problem, progress.place, last + 1) >= out.arrives {
    return false
  }

  proof rest_fits(route, problem, route.order[..first] + run.reversed(), last + 1)
  true
}

spec fn with_run_reversed(order: [Size], first: Int, last: Int) -> [Size] {
  if not 0 <= first <= last < order.size { return order }
  order[..first] + order[first..=last].reversed() + order[last + 1..]
}
