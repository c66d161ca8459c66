// A quick test for a day that suits none of some stops. It spares a long trip from looking for
// shortcuts on every day, which would be slow.

import ./problem { Finish, Problem }
import ./reach { Reach, is_in_no_round }
import ./rules

// It remembers the least times for one start and finish, since most trips keep those from day to
// day.
internal data DayScreen { known: KnownReach? = none }

// These times ignore opening hours, so no day with this start and finish can beat them.
internal data KnownReach { start: Size, finish: Finish, least: Reach }

// Whether what it knows is true of this day's stops and travel times.
internal spec fn DayScreen.is_for(self, day: Problem) -> Bool {
  if @known is some(known) {
    known.least.holds_at_any_time(Problem { ..day, start: known.start, finish: known.finish })
  }
}

fn KnownReach.covers(self, today: Problem) -> Bool {
  @start == today.start and @finish == today.finish
}

// If this returns false, the stops may still be out of reach.
internal fn DayScreen.rules_out(self, today: Problem, stops: [Size]) -> Bool {
  proved require @is_for(today), rules.are_stops(today, stops)
  claim if result {
    every stop in stops { is_in_no_round(today, stop) }
  }

  claim never panics

  if @known is some(known) and known.covers(today) {
    not stops.any(stop => known.least.has_usable_window(today, stop))
  } else {
    not stops.any(stop => reach.is_open_long_enough(today, stop))
  }
}

// This is as slow as looking for a day's shortcuts, unless it already knows this start and finish.
internal fn DayScreen.learn(edit self, today: Problem) {
  proved require @is_for(today), rules.is_ready(today)
  claim @is_for(today)
  claim never panics

  if @known is some(known) and known.covers(today) { return }
  @known = KnownReach { start: today.start, finish: today.finish, least: Reach.at_any_time(today) }
}
