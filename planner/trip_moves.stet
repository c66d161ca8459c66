// The changes that the search makes to an itinerary. Those within one day are in moves.stet.

import ./itinerary { Itinerary, SearchDay }
import ./moves { Candidate, Offers }
import ./rules
import ./trip_scores { Placing }

// Looks only at the days that are `among` these.
internal fn cheapest_placing(
  days: [SearchDay],
  itinerary: Itinerary,
  stop: Size,
  among: [Size],
) -> Placing? {
  proved require itinerary.is_for(days),
    stop < days[0].problem.stops.size,
    every day in among { day < days.size }
  claim if result is some(placing) {
    placing.suits(days, itinerary, stop) and placing.cost < Int.max_value()
  }

  claim never panics

  var cheapest: Placing? = none
  for day in among {
    slot = itinerary.routes[day].cheapest_slot(days[day].problem, stop) else continue
    placing = Placing.of(days, itinerary, day, slot)
    if cheapest is some(other) and not placing.beats(other) { continue }
    cheapest = placing
  }

  cheapest
}

// Inserts candidates while they fit on the days `among` these, those with the most weight for their
// cost first. The days compete for each one, so none of them gets first pick.
//
// This has the same steps as `moves.fill`, and shares its `Offers`. The loops stay apart because
// most of the search's time is spent in them: a round would be slower as an itinerary of one day,
// and each loop's proof is about its own type.
internal fn fill(
  days: [SearchDay],
  edit itinerary: Itinerary,
  candidates: [Candidate],
  among: [Size],
) {
  proved require itinerary.is_feasible(days), every day in among { day < days.size }
  proved require every candidate in candidates { candidate.stop < days[0].problem.stops.size }
  claim itinerary.is_feasible(days)
  claim never panics

  var offers = Offers.new(candidates.size)
  for index, candidate in candidates {
    if itinerary.has(candidate.stop) { continue }
    placing = cheapest_placing(days, itinerary, candidate.stop, among) else continue
    offers.add(index, candidate.weight, placing.cost)
  }

  while offers.take_best() is some(offer) {
    decreases (itinerary.omitted_count(), offers.room_to_rise())

    chosen = candidates[offer.candidate]
    if itinerary.has(chosen.stop) { continue }
    Placing { day, slot, cost, .. } =
      cheapest_placing(days, itinerary, chosen.stop, among) else continue
    if cost > offer.delay {
      offers.add(offer.candidate, chosen.weight, cost)
      continue
    }

    itinerary.insert(days, chosen.stop, day, slot)

    // The two new legs may pass close to other candidates.
    for index, candidate in candidates {
      if itinerary.has(candidate.stop) { continue }
      for position in slot.position..=slot.position + 1 {
        beside =
          itinerary.routes[day].slot_at(days[day].problem, candidate.stop, position) else continue

        offers.add(index, candidate.weight, Placing.of(days, itinerary, day, beside).cost)
      }
    }
  }
}

// Brings an omitted stop into a day, in exchange for a run of its visits. Returns false if it finds
// no room.
internal fn exchange(
  days: [SearchDay],
  edit itinerary: Itinerary,
  day: Size,
  newcomer: Size,
) -> Bool {
  proved require itinerary.is_for(days), day < days.size
  proved require newcomer < days[0].problem.stops.size, not itinerary.has(newcomer)
  claim itinerary.is_for(days)
  claim never panics

  route = moves.exchange(days[day].problem, itinerary.routes[day], newcomer) else return false
  itinerary.set_route(day, route)
  true
}

// Drops the stops that do nothing for a day, and reorders the rest. Returns whether that saved
// time.
internal fn tighten(
  days: [SearchDay],
  edit itinerary: Itinerary,
  day: Size,
  neighbors: [List<Size>],
) -> Bool {
  proved require itinerary.is_feasible(days),
    day < days.size,
    neighbors.size == days[0].problem.stops.size
  proved require every nearest in neighbors { rules.are_stops(days[0].problem, nearest) }
  claim itinerary.is_feasible(days)
  claim never panics

  finishes = itinerary.routes[day].finishes
  drop_useless(days, edit itinerary, day)
  var route = itinerary.routes[day]
  moves.untangle(days[day].problem, edit route, neighbors)
  itinerary.set_route(day, route)
  itinerary.routes[day].finishes < finishes
}

internal fn drop_useless(days: [SearchDay], edit itinerary: Itinerary, day: Size) {
  proved require itinerary.is_feasible(days), day < days.size
  claim itinerary.is_feasible(days)
  claim never panics

  var route = itinerary.routes[day]
  moves.drop_useless(days[day].problem, edit route)
  itinerary.set_route(day, route)
}
