// Problems for the planner's tests.

import ./problem { Problem, Stop, Time, Travel, Window }

// The places lie along a street, ten minutes apart, and the round starts at one end.
pub fn street(stops: [Stop], allowance: Time) -> Problem {
  last_place = stops.map(stop => stop.place).max() else 0
  travel = Travel.measured(last_place + 1, (from, to) => 10 * (from - to).abs())
  Problem { stops, travel, allowance }
}

// A stop that takes five minutes, and is always open.
pub fn shop(place: Size, reward: Int = 1) -> Stop { Stop { place, reward, visit_length: 5 } }

pub fn open_between(stop: Stop, opens: Time, closes: Time) -> Stop {
  Stop { ..stop, hours: [Window { opens, closes }] }
}
