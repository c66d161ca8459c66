// Plans a rep's morning, with and without leaving late. Times are in minutes since midnight.

import rounds { Options, Problem, Stop, Travel, Window }

fn main() {
  from_ten: List<Window> = [Window { opens: 600, closes: 1020 }]
  stops: List<Stop> = [
    Stop { name: "Garage", place: 1, reward: 3, visit_length: 20 },
    Stop { name: "Florist", place: 2, reward: 5, visit_length: 30, hours: from_ten },
  ]

  // The rep can leave home, which is place 0, from eight.
  travel = Travel.of([[0, 10, 25], [10, 0, 15], [25, 15, 0]])
  problem = Problem { stops, travel, departure: 480, allowance: 240 }

  for leave_late in [false, true] {
    round = rounds.plan(problem, Options { leave_late })
    calls = round.visits.map(visit => "{stops[visit.stop].name} at {visit.begins}").join(", ")
    Console.print("Out at {round.sets_out}, {calls}, home at {round.finishes}")
  }
}
