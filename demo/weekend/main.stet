// Plans a weekend's sightseeing. Times are in minutes since midnight on Friday night.

import rounds { Day, Stop, Travel, TripProblem, Window }

fn main() {
  saturday_only: List<Window> = [Window { opens: 540, closes: 720 }]
  stops: List<Stop> = [
    Stop { name: "Museum", place: 1, reward: 9, visit_length: 90, is_required: true },
    Stop { name: "Market", place: 2, reward: 4, visit_length: 60, hours: saturday_only },
    Stop { name: "Castle", place: 3, reward: 7, visit_length: 75 },
  ]

  // Both days leave the hotel, which is place 0, at nine. Sunday ends at the station, by the
  // market.
  travel = Travel.of([[0, 10, 15, 30], [10, 0, 10, 25], [15, 10, 0, 20], [30, 25, 20, 0]])
  days: List<Day> = [
    Day { departure: 540, allowance: 120 },
    Day { departure: 1440 + 540, allowance: 120, finish: :at_place(2) },
  ]

  trip = rounds.plan_trip(TripProblem { stops, travel, days })
  for day, round in trip.days {
    for visit in round.visits {
      Console.print("Day {day}: {stops[visit.stop].name} at {visit.begins}")
    }
  }

  for omission in trip.omitted {
    insertion = omission.insertion else continue
    name = stops[omission.stop].name
    Console.print("{name} would overrun day {insertion.day} by {insertion.overrun}")
  }
}
