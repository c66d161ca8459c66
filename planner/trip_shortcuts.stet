// Looks for a stop through which one leg of a late day is quicker. Several days may need one each,
// and exchanges at random would seldom hit on them all.

import random
import ./itinerary { Itinerary, SearchDay }

// The share of attempts that look for a shortcut, while some day is late.
const shortcut_chance = 0.3

// A stop through which a day's leg at this position is quicker.
internal data Shortcut { day: Size, position: Size, stop: Size }

// Only looks now and then, and at one leg, which it picks at random.
internal fn find(days: [SearchDay], itinerary: Itinerary, edit rng: random.Rng) -> Shortcut? {
  proved require itinerary.is_for(days)
  claim if result is some(shortcut) {
    shortcut.day < days.size and shortcut.stop < days[0].problem.stops.size
  }

  claim never panics

  var late_days = List<Size>()
  for day, route in itinerary.routes {
    if days[day].lateness(route.finishes) > 0 { late_days.push(day) }
  }

  day = try rng.choice(late_days)
  if not rng.chance(shortcut_chance) { return none }
  route = itinerary.routes[day]
  position = rng.below(route.legs.size)
  var shortcuts = List<Size>()
  for stop in 0..days[day].problem.stops.size {
    if route.has(stop) { continue }
    slot = route.slot_at(days[day].problem, stop, position) else continue
    if slot.delay < 0 { shortcuts.push(stop) }
  }

  Shortcut { day, position, stop: try rng.choice(shortcuts) }
}

// Moves the stop onto the leg that it shortens. Its cheapest slot won't do, since that may only
// lead to a longer wait. Returns false if the day that had it can't do without it.
internal fn Shortcut.take_on(self, days: [SearchDay], edit itinerary: Itinerary) -> Bool {
  proved require itinerary.is_for(days), @day < days.size, @stop < days[0].problem.stops.size
  claim itinerary.is_for(days)
  claim never panics

  if not itinerary.drop(days, [@stop]) { return false }
  route = itinerary.routes[@day]
  if @position > route.order.size { return false }
  slot = route.slot_at(days[@day].problem, @stop, @position) else return false
  itinerary.insert(days, @stop, @day, slot)
  true
}
