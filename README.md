# Most Rewarding Round

`rounds` is a Stet package for people who have more places to go than hours to spend, such as inspectors, sightseers and sales reps. You give it stops with rewards, visit lengths and opening hours, the travel times between them, and an allowance. It chooses which stops to visit and in what order, and returns a timed round, with the extra time that each omitted stop would need. It can also plan a trip of several days.

## Planning a round
Create a program, and add this package to it. DIR is the full path of the folder that holds this file.

```sh
stet new errands tool empty
cd errands
stet add DIR local/rounds
```

Replace the program's src/main.stet with this:

```stet
import local/rounds { Problem, Stop, Travel, Window }

fn main() {
  stops: List<Stop> = [
    Stop { name: "Bakery", place: 1, reward: 3, visit_length: 10, is_required: true },
    Stop { name: "Dairy", place: 2, reward: 5, visit_length: 20, hours: [Window { opens: 30, closes: 90 }] },
    Stop { name: "Mill", place: 3, reward: 4, visit_length: 20 },
  ]

  // Each row has the minutes from one place to every place. The round starts and ends at place 0.
  travel = Travel.of([[0, 10, 15, 30], [10, 0, 10, 25], [15, 10, 0, 20], [30, 25, 20, 0]])

  round = rounds.plan(Problem { stops, travel, allowance: 75 })
  for visit in round.visits { Console.print("{stops[visit.stop].name} at {visit.begins}") }
  for omission in round.omitted {
    name = stops[omission.stop].name
    match omission.insertion {
      some(insertion) => Console.print("{name} would take {insertion.extra_time} more")
      none => Console.print("{name} clashes with the opening hours")
    }
  }
}
```

Then run `stet run`, which prints:

```text
Bakery at 10
Dairy at 30
Mill would take 55 more
```

For a longer example with times of day, run `stet run demo/main.stet` in this package's folder.

### What goes in
Times are whole numbers from 0 to 10^18, in one unit of your choice. A visit has to begin and end within one window of its stop's hours. An early arrival waits, and travel, visits and waiting all use up the allowance.

| Type | What it holds |
|-|-|
| `Problem` | It has `stops`, `travel` and an `allowance`. You may add a `departure` time (0), a `start` place (0), and a `finish`: `:at_start` (the default), `:at_place(p)` or `:at_last_stop`. |
| `Stop` | It has a `place` and a `reward`, which may be negative. You may add a `name`, a `visit_length`, `is_required`, and `hours`, a list of `Window { opens, closes }`. It's always open if you leave `hours` out, and closed if the list is empty. |
| `Travel` | It has the time from each place to each other, from `Travel.of(rows)` or `Travel.measured(place_count, (from, to) => …)`. The two directions may differ. Give the time of the quickest way, since the planner doesn't find paths through a road network. |
| `Options` | This optional second argument has `exact_up_to` (16, and at most 24), `attempts` (10,000), `seed` (0) and `leave_late` (false). The same problem and options always give the same answer. |

### What comes out
A `stop` here is an index into your list.

| Type | What it holds |
|-|-|
| `Round` | It has its `visits`, when it `sets_out` and `finishes`, its `reward`, the `omitted` stops, and whether it `is_exact`. |
| `Visit` | It has the `stop` and its `place`, and when the traveler `arrives`, `begins` and `leaves`. |
| `Omission` | It has the `stop`, its least `detour` in travel and visiting with opening hours ignored, and its best `insertion`. That's none if every position would break some stop's hours. |
| `Insertion` | It has the `position`, the `extra_time` by which the round would end later, and the `overrun` past the allowance. Each is for that one stop, with the other visits kept in order. |

A problem is *small* if it has at most `exact_up_to` stops, and is then solved exactly. A larger one gets a search, which fits in the required stops and then tries `attempts` changes. More attempts or other seeds may earn more.

`Travel` and `plan` fail with `Invalid` for a mistake in the input. If `plan` can't fit in the required stops and the way to the finish, it fails with `NoRound.impossible` for a small problem, which is certain, and `NoRound.not_found` for a large one, which isn't.

## Planning a trip
Call `rounds.plan_trip(TripProblem { stops, travel, days })`, with the same options. Each `Day` has an `allowance`, and may have a `departure`, `start` and `finish`, as a `Problem` does. Days are numbered from 0, and share one clock with the opening hours. `stet run demo/weekend/main.stet` plans a weekend, and prints:

```text
Day 0: Market at 555
Day 1: Museum at 1990
Castle would overrun day 0 by 80
```

Each day is timed as a round is. It leaves from its own start, has to reach its finish even with no visits, and can't use another day's allowance. The best trip earns the most, and then has the least *time out*, which is the sum of each day's finishing time minus its departure. The search gets `attempts` changes for each day that it uses.

A `Trip` is like a `Round`, but has a `DayRound` with the visits, times and reward for each of its `days`. An omitted stop's insertion names a `day`, and is the one with the least overrun, then the least extra time, then the earliest day. One that would end its day after the next day's departure doesn't count.

`plan_trip` fails as `plan` does, with `NoTrip` in place of `NoRound`. It fails with `InvalidDays` if there are no days, or naming a day whose start or finish is unknown or that departs before the previous day's allowance is over.

## Leaving late
A round, or a day of a trip, sets out at its departure, even if it then has to wait for a stop to open. With the option `leave_late`, it sets out later by that waiting, as far as opening hours allow without finishing later. Each visit is then as early as it can be, which may be in a later window. `stet run demo/late/main.stet` plans a morning both ways:

```text
Out at 480, Garage at 490, Florist at 600, home at 655
Out at 555, Garage at 565, Florist at 600, home at 655
```

The allowance, time out and the omitted stops' figures still count from the departure. So to fit in an omitted stop, you may have to leave then.

## What's proved
These hold for rounds and trips of any size, whatever the options. The claims are in rounds.stet, proved.stet and planner/hopeless.stet, and `stet prove --thorough` checks them.

- **An answer keeps your limits.** Each round or day ends within its allowance. Every required stop is visited, none is visited twice, and the reward is the sum of the visited stops' rewards.
- **You can follow its timetable.** It never sets out before its departure, leaves time for each journey and visit, and keeps the opening hours. With the stops in that order it couldn't end sooner, and once you've set out, no visit could.
- **It leaves no room.** No omitted stop with a positive reward could be inserted anywhere without breaking the opening hours or an allowance.
- **It explains what's left out.** Each omitted stop is listed once, with its least detour, and with its best insertion and the right figures if it has one.
- **A small problem gets the best answer,** if it has any. No other earns more, or as much with less time out. An answer `is_exact` just when the problem is small. Only a small problem gets `impossible`, and only a large one gets `not_found`.
- **What plainly fits is never refused.** You get a round if your required stops each have one window or are always open, and fit in order of closing, with ties in your list's order. You get a trip if each required stop can have a day to itself, and the other days can reach their finishes in time with no visits.
- **A refusal before solving is never wrong,** even if there are shortcuts through other stops.
- **Leaving late changes only when you set out and the visits' times.** You couldn't set out later without breaking the opening hours or finishing later, and the extra time at home equals the waiting that it saves. That's all of the waiting, if hours allow. With the option off, you set out at the departure.
- **Input is refused as invalid just when it has a mistake,** and the failure names one that it has. `Travel.of` keeps your times as you gave them.
- **`plan` and `plan_trip` end, and never panic.**

For a large problem, it isn't proved that the answer is a good one, or that you get one unless it plainly fits. The search checks on every call that it has fitted in the required stops, and says `not_found` if it hasn't. Nothing is proved about time or memory, and the proofs take Stet's own libraries to work as they say.

## What's only tested
`stet test --thorough` tries these, mostly against the exact solver or a slow model.

- The search usually finds an answer when there is one, and a good one, however many days are free.
- A required stop that fits on no day, because it's closed, too long or too far away, is refused before solving. That took under a second for 5,000 stops and 365 days, though the limits below give slower cases. A stop that a shortcut brings within reach isn't too far away.
- An optional stop that earns nothing is only visited as a shortcut.
- A window never changes your visits if it has no room for one within any day's allowance. Where travel times are those of the quickest ways, the same goes if the journeys there and onward leave it none. It still counts toward an omitted stop's extra time.
- A small trip leaves the later days free, of those that suit its stops equally well.
- A trip of one day gets the same round as from `plan`.
- `Travel.measured` keeps the times that your function gives.

## Limits
- **The search may miss the best answer.** On random towns it averaged within 1% of the best round that any run found for 100 stops, and about 3% for 400. It can earn far less, as when a large cluster of stops is far off and a few richer ones are nearby.
- Trips of 100 to 200 stops earned 2 to 5% more than planning each day in turn on average, but a few earned up to 2% less. With 30 days or 5,000 stops, the two were about level.
- **The search may miss an answer that needs several shortcuts,** in a row or apart, and say `not_found` or earn much less. More attempts may not help. It can also pay a stop's penalty for a shortcut, where a free one would do.
- Stops that can't be visited make the search worse if their rewards are high, so leave those out.
- A trip of hundreds of days can take minutes, even with nothing to improve. Fewer `attempts` make it quicker. A round of 600 visits over 90 days of opening hours took about a minute.
- **Raising `exact_up_to` is costly.** Each stop more doubles the time and memory, and can triple a trip's time or worse. With 24 stops, a round takes over 3 GB and each day of a trip adds 130 MB, and a week of long days could take hours. With 16 stops, a trip of 1,000 days took a minute and 0.5 GB. The same goes for a large problem's required stops, if there are at most that many.
- Refusing a stop that's too far away takes longer if the start or finish changes daily, or if only opening hours rule out a shortcut to it. Each day then takes about a millisecond for 500 stops, and up to 0.4 s for 5,000. A stop that needs one and the same shortcut both ways is only refused after the search.
- A small trip can use a day that it could leave free, for the same reward and time out.
- Leaving late can use up a visit's whole margin before closing, and still wait later on.
- A number outside its range panics where you make the input, as a negative time or place does, or an `exact_up_to` above 24. Read a time from outside with `rounds.Time.of(n)`, which returns none instead. No visit can end after 10^18.

## Benchmarks
Run these in this package's folder. Each takes several minutes, and adding `late` turns on `leave_late`.

```sh
stet build bench/main.stet -o tmp/bench
tmp/bench         # times rounds
tmp/bench trips   # times trips
tmp/bench misses  # counts false answers of not_found
```

The search can say `not_found` when there is an answer. These are its rates on random towns whose required stops are known to fit.

| Required stops | Have to fit in | `not_found` if always open | With opening hours |
|-:|-|-:|-:|
| 20 to 70 | a round, with no time to spare | 0 of 200 | 0 of 200 |
| 100 to 200 | a round, with no time to spare | 5 of 20 | 0 of 20 |
| 45 to 80 | four full days | 1 of 100 | 0 of 100 |
| 45 to 80 | four days, with no time to spare on any | 84 of 100 | 56 of 100 |

These times are from one build, with rounds and trips run back to back on one core. More visits take longer.

| Stops | Solved | A round | A trip |
|-:|-|-|-|
| 16 | exactly | up to 0.1 s | 0.4 to 1 s for 7 days, and 6 to 8 s for 90 |
| 20 | exactly, if you ask | 2 s | 18 to 68 s for 7 days |
| 24 | exactly, if you ask | 33 s | |
| 100 | by search | 0.3 to 0.6 s | |
| 200 | by search | | 1.4 to 2.4 s for 5 days |
| 1,000 | by search | 2 to 13 s | 6 to 11 s for 5 days, and 13 to 29 s for 30 |
| 5,000 | by search | 16 to 137 s | 70 to 132 s for 5 days |
