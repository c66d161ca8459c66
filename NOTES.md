# Notes

## Rules that must always hold
Each holds for a round and for a trip, unless it names just one of them.

1. **Allowance.** My round, or each day of my trip, ends within its allowance.
2. **Timetable.** I can follow the timetable: it leaves time for each journey and visit, and never has me set out before my departure, visit a stop that's closed, or wait longer than I must.
3. **Required stops.** Every stop that I marked as required is visited, or I'm told that there's no round or trip.
4. **Each stop once.** No stop is visited twice, on one day or on two, and each reward counts exactly once.
5. **No room left.** No stop with a positive reward is left out if it could simply be inserted somewhere, on any day.
6. **Omitted stops.** Every stop that's left out is listed once, with its least detour and its best insertion over all the days. In a round, that's the one that needs the least extra time.
7. **Small problems.** In a small case, however many days it has, no other answer earns more, or as much with less time out, and I'm only told that there's none if that's true.
8. **Mistakes.** My problem is only refused as invalid for a mistake that it has.
9. **Leaving late** never changes which stops I visit, on which day, in what order, or when I finish.
10. **Unusable windows.** A window never changes my visits if it has no room for one within any day's allowance. Where travel times are those of the quickest ways, the same goes if the journeys there and on to the finish leave it none, even with its stop as the day's only visit.
11. **Order of closing.** If my required stops each have one window or are always open, and fit when visited in order of closing, with ties in my list's order, I get a round, whatever its size and the options.
12. **A day each.** If each required stop can have a day to itself, and the other days can reach their finishes in time with no visits, I get a trip, whatever its size and the options.

## Other rules
SPEC.md and README.md give the rest.

- A round with no visits is valid. It still travels from the start to the finish.
- Going from a place to itself takes the time on the table's diagonal, which needn't be 0.
- Windows that touch or overlap aren't joined.
- A stop has no last admission. For one, have its window close a visit's length after that time.
- A window that closes before it opens is refused. For one that runs past midnight, keep counting, as in 1320 to 1560.
