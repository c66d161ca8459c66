// How a trip's search scores a place for a stop, and a whole itinerary.
//
// A day can only be late while the required stops are being gathered, since its allowance is lifted
// then. Lateness counts in three decisions, which an attempt makes in this order:
// 1. Which day gets a stop. Any placing that's on time beats any that `adds_lateness`, since no
//    surcharge on a few late minutes would match the journey out and back on another day.
// 2. Which stop goes in next, and which day gets one that's late on all of them. Those go by cost,
//    and `lateness_surcharge` makes the late part of a delay dearer.
// 3. Whether to go on from the result. `lateness_weight` sets the lateness that it removes against
//    the time out that it adds.
//
// The best itinerary so far is chosen with no weights, by `Totals.beats`.

import ./itinerary { Itinerary, SearchDay }
import ./route { Slot }

// Delay that makes a day late counts this many more times. Any more could overflow.
const lateness_surcharge = 3

// How lateness and time out count, compared with a round's time. With time out at full weight, the
// search would give up the last days of a long trip, which take a long time for each visit.
const lateness_weight = 5.0
const time_out_weight = 0.5

// A slot on one of the days. Its cost is its delay, with any surcharge.
internal data Placing { day: Size, slot: Slot, cost: Int, adds_lateness: Bool }

internal spec fn Placing.suits(self, days: [SearchDay], itinerary: Itinerary, stop: Size) -> Bool {
  @day < days.size == itinerary.routes.size
    and itinerary.routes[@day].can_insert(days[@day].problem, stop, @slot)
}

internal fn Placing.of(days: [SearchDay], itinerary: Itinerary, day: Size, slot: Slot) -> Placing {
  proved require itinerary.is_for(days), day < days.size, slot.delay <= days[day].problem.deadline()
  claim result.day == day and result.slot == slot and result.cost < Int.max_value()
  claim never panics

  delay = max(slot.delay, 0)
  late_part = min(days[day].lateness(itinerary.routes[day].finishes + delay), delay)
  Placing {
    day,
    slot,
    cost: slot.delay + lateness_surcharge * late_part,
    adds_lateness: late_part > 0,
  }
}

internal fn Placing.beats(self, other: Placing) -> Bool {
  (@adds_lateness, @cost) < (other.adds_lateness, other.cost)
}

// What an itinerary is judged by, added up over its days.
internal data Totals { reward: i128, lateness: i128, time_out: i128, visit_count: i128 }

internal fn Totals.of(days: [SearchDay], itinerary: Itinerary) -> Totals {
  proved require itinerary.is_for(days)
  claim result.are_in_range(days.size)
  claim never panics

  var totals = Totals { reward: 0, lateness: 0, time_out: 0, visit_count: 0 }
  for day, route in itinerary.routes {
    invariant totals.are_in_range(day)

    totals.reward += route.reward
    totals.lateness += days[day].lateness(route.finishes)
    totals.time_out += route.finishes - days[day].problem.departure
    totals.visit_count += route.order.size
  }

  totals
}

// Each day adds a 64-bit number to each total.
internal spec fn Totals.are_in_range(self, day_count: Int) -> Bool {
  most = day_count * (1 << 63)
  -most <= @reward <= most
    and 0 <= @lateness <= most
    and -most <= @time_out <= most
    and 0 <= @visit_count <= most
}

internal fn Totals.beats(self, other: Totals) -> Bool {
  (@reward, other.lateness, other.time_out) > (other.reward, @lateness, @time_out)
}

// The weighted time that these totals save, which may be negative.
internal fn Totals.time_saved_since(self, before: Totals) -> F64 {
  proved require @are_in_range(1 << 56), before.are_in_range(1 << 56)

  time_out_weight * F64(before.time_out - @time_out)
    + lateness_weight * F64(before.lateness - @lateness)
}
