# Most Rewarding Round

`rounds` is a Stet package that chooses which stops to visit, and in what order, when there is time for only some. You give it stops with rewards, visit lengths and opening hours, the travel times between them, and an allowance. It returns a timed round, and the extra time that each omitted stop would need. It can also plan a [trip of several days](#planning-a-trip) in one call, and have you [leave late](#leaving-late) instead of waiting.

## Using it

Add this folder to your project with `stet add DIR local/rounds`.

```stet
import local/rounds { Problem, Stop, Travel, Window }

fn main() {
  stops: List<Stop> = [
    Stop { name: "Bakery", place: 1, reward: 3, visit_length: 10, is_required: true },
    Stop { name: "Dairy", place: 2, reward: 5, visit_length: 20, hours: [Window { opens: 30, closes: 90 }] },
    Stop { name: "Mill", place: 3, reward: 4, visit_length: 20 },
  ]

  // Each row has the minutes from one place to every place. The round starts and ends at place 0.
  travel = Travel.of([[0, 10, 15, 30], [10, 0, 10, 25], [15, 10, 0, 20], [30, 25, 20, 0]])

  round = rounds.plan(Problem { stops, travel, allowance: 75 })
  for visit in round.visits { Console.print("{stops[visit.stop].name} at {visit.begins}") }
  for omission in round.omitted {
    name = stops[omission.stop].name
    match omission.insertion {
      some(insertion) => Console.print("{name} would take {insertion.extra_time} more")
      none => Console.print("{name} clashes with the opening hours")
    }
  }
}
```
```text
Bakery at 10
Dairy at 30
Mill would take 55 more
```
demo/main.stet is a longer example, with times of day.

### What goes in
Times are whole numbers from 0 to 10^18, in one unit of your choice. A `Time` outside that range panics where you make it, so read one from outside with `rounds.Time.of(n)`, which returns none.

| Type | What it holds |
|-|-|
| `Problem` | `stops`, `travel` and `allowance`. Optionally the `departure` time (0), the `start` place (0), and the `finish`: `:at_start` (the default), `:at_place(p)` or `:at_last_stop`. |
| `Stop` | Its `place` and `reward`, which may be negative. Optionally a `name`, a `visit_length`, `is_required`, and `hours`, a list of `Window { opens, closes }`. It's always open if you leave `hours` out, and closed if the list is empty. |
| `Travel` | The time from each place to each other, by `Travel.of(rows)` or `Travel.measured(place_count, (from, to) => …)`. The two directions may differ. Give the time of the quickest way, since the planner doesn't find paths through a road network. |
| `Options` | An optional second argument of `plan`: `exact_up_to` (16 stops, and at most 24), `attempts` (10,000), `seed` (0) and `leave_late` (false). The same problem and options always give the same round. |

A visit has to begin and end within one window. An early arrival waits, and waiting uses up the allowance. The clock ends at 10^18, so no visit can end after that, even at a stop that's always open.

### What comes out
A `stop` here is an index into your list.

| Type | What it holds |
|-|-|
| `Round` | Its `visits`, the times at which it `sets_out` and `finishes`, its `reward`, the `omitted` stops, and whether it `is_exact`. |
| `Visit` | The `stop` and its `place`, and when the traveler `arrives`, `begins` and `leaves`. |
| `Omission` | The `stop`, its least `detour` in travel and visiting with opening hours ignored, and its best `insertion`. That's none if every position would break some stop's opening hours. |
| `Insertion` | The `position` among the visits, the `extra_time` by which the round would end later, and the `overrun` past the allowance. Each is for that one stop alone, with the visits kept in order. |

`Travel` and `plan` fail with `Invalid` for a mistake in the input. If `plan` can't fit in the required stops and the way to the finish, it fails with `NoRound.impossible` for a small problem, where that's certain, and `NoRound.not_found` for a large one, where it isn't.

## How it works
A small problem is solved exactly, over the subsets of its stops. For a larger one, a search first fits in the required stops, and then inserts, drops, exchanges and reorders stops. It may miss the best round: on random towns it averaged within 1% of the best that any run found for 100 stops, and about 3% for 400. More attempts or other seeds can help.

The search can also say `not_found` when there is a round or a trip, unless it [plainly fits](#what-plainly-fits). `bench/main.stet misses` counts how often, on random towns whose required stops are known to fit:

| Required stops | Have to fit in | `not_found` if always open | With opening hours |
|-:|-|-:|-:|
| 20 to 70 | a round, with no time to spare | 0 of 200 | 0 of 200 |
| 100 to 200 | a round, with no time to spare | 5 of 20 | 0 of 20 |
| 45 to 80 | four full days | 1 of 100 | 0 of 100 |
| 45 to 80 | four days, with no time to spare on any | 84 of 100 | 56 of 100 |

These times are from bench/main.stet, on one core. A round with more visits takes longer.

| Stops | Solved | Time |
|-:|-|-|
| 16 | exactly | 0.1 s |
| 24 | exactly, if you ask | 30 s, and 3.2 GB |
| 100 | by search | 0.5 s |
| 1,000 | by search | 2 to 9 s |
| 5,000 | by search | 20 to 110 s |

A round over many days of opening hours is slower: 600 visits in 90 days, chosen from 1,000 stops, took about a minute. If a large problem has at most `exact_up_to` required stops, those are first ordered exactly, with the time and memory that this takes.

## Planning a trip
`plan_trip` shares the stops among several days. It takes the same stops, travel times and options, and a list of days, which are numbered from 0. The days and the opening hours are all on one clock. In this weekend, which is demo/weekend/main.stet, times are minutes since Friday's midnight.

```stet
import local/rounds { Day, Stop, Travel, TripProblem, Window }

fn main() {
  saturday_only: List<Window> = [Window { opens: 540, closes: 720 }]
  stops: List<Stop> = [
    Stop { name: "Museum", place: 1, reward: 9, visit_length: 90, is_required: true },
    Stop { name: "Market", place: 2, reward: 4, visit_length: 60, hours: saturday_only },
    Stop { name: "Castle", place: 3, reward: 7, visit_length: 75 },
  ]

  // Both days leave the hotel, which is place 0, at nine. Sunday ends at the station, by the
  // market.
  travel = Travel.of([[0, 10, 15, 30], [10, 0, 10, 25], [15, 10, 0, 20], [30, 25, 20, 0]])
  days: List<Day> = [
    Day { departure: 540, allowance: 120 },
    Day { departure: 1440 + 540, allowance: 120, finish: :at_place(2) },
  ]

  trip = rounds.plan_trip(TripProblem { stops, travel, days })
  for day, round in trip.days {
    for visit in round.visits {
      Console.print("Day {day}: {stops[visit.stop].name} at {visit.begins}")
    }
  }

  for omission in trip.omitted {
    insertion = omission.insertion else continue
    name = stops[omission.stop].name
    Console.print("{name} would overrun day {insertion.day} by {insertion.overrun}")
  }
}
```
```text
Day 0: Market at 555
Day 1: Museum at 1990
Castle would overrun day 0 by 80
```

| Type | What it holds |
|-|-|
| `TripProblem` | `stops`, `travel` and `days`. |
| `Day` | Its `allowance`, and optionally its `departure`, `start` and `finish`, as in a `Problem`. |
| `Trip` | A `DayRound` for each of its `days`, its total `reward`, the `omitted` stops, and whether it `is_exact`. |
| `DayRound` | That day's `visits`, the times at which it `sets_out` and `finishes`, and its `reward`. |
| `TripOmission` | The `stop`, its least `detour` on any day, and its best `insertion`: the one with the least overrun, then the least extra time, then the earliest day. That's none if each would break opening hours, or end its day after the next day's departure. |
| `TripInsertion` | The `day`, and the `position`, `extra_time` and `overrun` on that day. The other visits keep their days and order. |

Each day is timed as a round is. It leaves from its own start, travels to its finish even with no visits, and can't use what another day leaves of its allowance. A required stop may go on any day that its hours allow. The best trip earns the most, and then has the least *time out*, which is the sum of each day's finishing time minus its departure. A trip of one day gets the same round as from `plan`.

`plan_trip` fails with `InvalidDays` if there are no days, or naming a day whose start or finish is unknown or that departs before the previous day's departure plus allowance. A mistake in the stops is `Invalid`, as for a round. `NoTrip.impossible` is certain, and `NoTrip.not_found` isn't.

### How long a trip takes
A trip with at most `exact_up_to` stops is solved exactly, however many days it has. A larger one is searched with all the days together, and gets `attempts` changes for each day that it uses. These times are from `bench/main.stet trips`, on one core, which ran the rounds above in about two thirds of their times.

| Stops | Days | Solved | Time |
|-:|-:|-|-|
| 16 | 7 | exactly | 0.3 to 0.6 s |
| 16 | 90 | exactly | 3 to 5 s |
| 18 | 7 | exactly, if you ask | 2 to 4 s |
| 20 | 7 | exactly, if you ask | 10 to 45 s |
| 200 | 5 | by search | 1 to 2 s |
| 1,000 | 5 | by search | 4 to 8 s |
| 1,000 | 30 | by search | 15 to 25 s |
| 5,000 | 5 | by search | 1 to 2.5 minutes |

**Raising `exact_up_to` costs more than for a round.** Each stop more doubles the memory, and can triple the time or worse, most of all if a day has room for most of the stops. Each day adds as much time again, and some memory: 0.5 MB for 16 stops, so 1,000 days took a minute and 0.5 GB, and 130 MB for 24. Two short days with 24 stops took 75 s and 3.6 GB, and a week of long ones could take hours. The same goes for the required stops of a large trip, if there are at most `exact_up_to` of them.

On random towns of 100 to 200 stops, the search earned about 5% more than planning each day from what the last one left, and 2 to 3% more with narrow opening hours. It isn't sure to earn more: a few towns got up to 2% less, and with 30 days or 5,000 stops the two were about level.

## Leaving late
A round, or a day of a trip, `sets_out` at its departure, even if it then has to wait for a stop to open. With the option `leave_late`, you spend that time at home instead. This example is demo/late/main.stet.

```stet
import local/rounds { Options, Problem, Stop, Travel, Window }

fn main() {
  from_ten: List<Window> = [Window { opens: 600, closes: 1020 }]
  stops: List<Stop> = [
    Stop { name: "Garage", place: 1, reward: 3, visit_length: 20 },
    Stop { name: "Florist", place: 2, reward: 5, visit_length: 30, hours: from_ten },
  ]

  // The rep can leave home, which is place 0, from eight.
  travel = Travel.of([[0, 10, 25], [10, 0, 15], [25, 15, 0]])
  problem = Problem { stops, travel, departure: 480, allowance: 240 }

  for leave_late in [false, true] {
    round = rounds.plan(problem, Options { leave_late })
    calls = round.visits.map(visit => "{stops[visit.stop].name} at {visit.begins}").join(", ")
    Console.print("Out at {round.sets_out}, {calls}, home at {round.finishes}")
  }
}
```
```text
Out at 480, Garage at 490, Florist at 600, home at 655
Out at 555, Garage at 565, Florist at 600, home at 655
```

The visits and their order are chosen as usual. The round then sets out later by the time that it would have spent waiting at all of its stops, and each visit is as early as it can be from there. With no waiting or no visits, it sets out at its departure. `plan_trip` takes the same option, and each day does this by itself.

**Some waiting can remain,** if a stop that comes before the wait would have closed. The round then sets out as late as it can and still finish at the same time. If the garage above closed at 540, the rep would set out at 510, and wait 45 for the florist. A visit may move to a later window of its stop, if the round finishes no later for it.

Only `sets_out` and the visits' times change. The departure is still the earliest that you can leave, and the allowance, a trip's time out and the omitted stops' figures all count from it. So to fit in an omitted stop, you may have to leave at the departure. The option made no measurable difference to the times above, which `bench/main.stet late` and `bench/main.stet trips late` check.

## What plainly fits
However many stops there are, and whatever the options:
- You get a round if your required stops each have one window or are always open, and fit when visited in order of closing, with ties in your list's order.
- You get a trip if each required stop can have a day to itself, and the other days can reach their finishes in time with no visits.
- Where travel times are those of the quickest ways, a window never changes your visits if it couldn't be used on any day, even with its stop as the only visit. That counts the journeys there and on to the finish. It still counts toward an omitted stop's extra time.

If a required stop fits on no day at all, because it's closed, too long or too far away, you're told before anything is solved. That took under half a second for 5,000 stops and 365 days. A stop that a shortcut brings within reach isn't too far away.

## Limits
- **The search may miss a round or a trip that needs several shortcuts,** whether they're in a row or apart, and say `not_found` or earn much less. More attempts may not help. So give the time of the quickest way between each two places.
- It can pay a stop's penalty for a shortcut, where a free one would do.
- It can earn far less than the best, as when a large cluster of stops is far off and a few richer ones are nearby.
- Stops that can't be visited make it worse if their rewards are high, so leave those out.
- A trip of hundreds of days can take minutes, even with nothing to improve. Fewer `attempts` make it quicker.
- Refusing a stop that's too far away takes longer if the start or finish changes daily, or if only opening hours rule out a shortcut to it. Each day then takes about a millisecond for 500 stops, and up to 0.4 s for 5,000. A stop that needs one and the same shortcut both ways is only refused after the search.
- A small trip can use a day that it could leave free, for the same reward and time out.
- Leaving late can use up a visit's whole margin before closing, and still wait later on.

## What's proved and tested
The claims are on `plan` and `plan_trip` in rounds.stet, or in proved.stet if they compare two calls. planner/rules.stet and planner/trip_rules.stet define their terms.

A problem is *small* if it has at most `exact_up_to` stops. **For a larger one, it's proved that any answer keeps the rules, but not that it's a good one, and that you get one only in the two cases below.** Otherwise the search checks on every call that it has fitted in the required stops in time, and says `not_found` if it hasn't.

**Proved** of a problem of any size with no mistake in it, whatever the options:
- It gets a round if its required stops each have one window or are always open, and fit in order of closing, with ties in the list's order.
- It gets a trip if each required stop can have a day to itself, and the other days can reach their finishes in time with no visits.
- It's only refused before solving if there really is no round or trip, even through shortcuts. That claim is in planner/hopeless.stet.

**Proved** of every round that `plan` returns, of any size:
- It fits the allowance, has every required stop, and visits no stop twice. Its reward is the sum of the visited stops' rewards.
- The timetable can be followed. It leaves time for each journey and visit, and each visit lies within its stop's opening hours.
- It never waits needlessly. With the stops in that order, the round couldn't end sooner, and once you've set out, no visit could.
- No omitted stop with a positive reward could be inserted at any position without breaking the opening hours or the allowance.
- Each stop that isn't visited is listed once as omitted. Its insertion is at a position that needs the least extra time, and has the right extra time and overrun. If it has no insertion, every position would break the opening hours.
- An omitted stop's detour is the least that it would add to the round's travel and visits, at any position.

**Proved** of a small problem with no mistake in it:
- It gets a round if there is one, so `impossible` is true.
- No other round earns more, and none that earns as much ends sooner.

**Proved** of every call of `plan` or `Travel.of`:
- `plan` ends, and never panics, even with the largest numbers.
- A round `is_exact` just when the problem is small. Only a small problem gets `impossible`, and only a larger one gets `not_found`.
- `plan` and `Travel.of` fail with `Invalid` just when the input has a mistake, and they name one that it really has. `Travel.of` keeps each time as you gave it.

**Proved** of every trip that `plan_trip` returns, of any size:
- No stop is visited twice, on one day or on two, and every required stop is on some day. Each day's reward is the sum of its stops' rewards, and the trip's is the sum of the days'.
- Each day's timetable can be followed, never waits needlessly, and ends within that day's allowance, so no later than the next day departs.
- No omitted stop with a positive reward could be inserted at any position of any day without breaking the opening hours or that day's allowance.
- Each stop that isn't visited is listed once, in the stops' order, with its least detour over all days and positions.
- An omitted stop's insertion has the right figures, and is the best: the least overrun, then the least extra time, then the earliest day. It has no insertion just when each would break the opening hours, or end its day after the next day departs.

**Proved** of every call of `plan_trip`:
- A small problem with no mistake in it gets a trip if there is one. No other trip earns more, and none that earns as much has less time out.
- A trip `is_exact` just when the problem is small. Only a small problem gets `impossible`, and only a larger one gets `not_found`.
- It fails with `Invalid` or `InvalidDays` just when the input has a mistake, and names one that it really has.
- It ends, and never panics.

**Proved** of leaving late, for every round and every day of a trip:
- All of the above holds with the option on or off. The allowance, time out and the omitted stops' figures count from the departure, however late you set out.
- It never sets out before its departure, and with the option off it sets out just then.
- The option never changes which stops are visited, on which day, in what order, or the finishing time. Nor does it change the rewards, the omitted stops and their figures, `is_exact`, or any refusal or failure.
- With it on, setting out any later would break the opening hours or finish later.
- The extra time at home equals the waiting that it saves. It saves all of the waiting, unless setting out that late would break the opening hours or finish later.

Nothing is proved about how long a call takes, and it can run out of memory. Making the input can panic before the call, if a number is outside its type's range, as a negative time or place is, or an `exact_up_to` above 24. The proofs take Stet's own libraries, such as `random`, to work as they say.

**Only tested,** mostly against the exact solver or a slow model:
- That the search usually finds a round or a trip when there is one, and a good one, however many days are free.
- That a required stop which fits on no day is refused before solving.
- That a small trip leaves the later days free, of those that suit its stops equally well.
- That an optional stop which earns nothing is only visited as a shortcut.
- That a window never changes your visits if it has no room for one within any day's allowance. Where travel times are those of the quickest ways, the same goes if the journeys there and onward leave it none.
- That a trip of one day gets the same round as from `plan`.
- That `Travel.measured` keeps the times that your own function gives.
