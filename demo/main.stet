// Plans a morning's sightseeing from a hotel. Times are in minutes since midnight.

import rounds { Omission, Problem, Stop, Travel, Window }

fn morning() -> Problem {
  Problem {
    // Place 0 is the hotel.
    travel: Travel.of([
      [0, 15, 10, 35, 20, 10, 25],
      [15, 0, 10, 25, 15, 20, 30],
      [10, 10, 0, 30, 25, 10, 20],
      [30, 20, 25, 0, 20, 35, 45],
      [20, 15, 25, 25, 0, 30, 40],
      [10, 20, 10, 40, 30, 0, 15],
      [25, 30, 20, 50, 40, 15, 0],
    ]),
    stops: [
      Stop { name: "Museum", place: 1, reward: 9, visit_length: 90, hours: [open(10, 17)] },
      Stop { name: "Market", place: 2, reward: 4, visit_length: 30, hours: [open(7, 11)] },
      Stop { name: "Castle", place: 3, reward: 7, visit_length: 75, hours: [open(9, 18)] },
      Stop { name: "Gardens", place: 4, reward: 5, visit_length: 30 },
      Stop { name: "Ticket office", place: 5, reward: 0, visit_length: 10, is_required: true },
      Stop { name: "Fish auction", place: 6, reward: 6, visit_length: 45, hours: [open(6, 10)] },
    ],
    departure: 9 * 60,
    allowance: 4 * 60,
  }
}

fn open(from_hour: Int, to_hour: Int) -> Window {
  Window { opens: from_hour * 60, closes: to_hour * 60 }
}

fn clock(minutes: Int) -> Text { "{(minutes / 60).zero_pad(2)}:{(minutes % 60).zero_pad(2)}" }

fn explain(omission: Omission) -> Text {
  insertion = omission.insertion
    else return "a detour of {omission.detour} minutes, but the opening hours rule it out"

  "{insertion.extra_time} more minutes, which is {insertion.overrun} over the allowance"
}

fn main() {
  problem = morning()
  round = rounds.plan(problem)
  for visit in round.visits {
    Console.print("{clock(visit.begins)}-{clock(visit.leaves)}  {problem.stops[visit.stop].name}")
  }

  Console.print("Back at {clock(round.finishes)}, with a reward of {round.reward}")
  for omission in round.omitted {
    Console.print("{problem.stops[omission.stop].name} would need {explain(omission)}")
  }
}
