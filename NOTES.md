# Notes

## Open questions about the spec
**Does "within seconds" have to cover every stop that's too far away?** Such a stop is refused in under a second if the days share their start and finish. If those change daily, or only opening hours rule out a shortcut, each day is checked for shortcuts, which can take minutes for 5,000 stops over 365 days. And a stop that would need one and the same shortcut both ways is only refused after the search. I took these to be beyond the ticket, and README.md gives them as limits.

## Rules that must always hold
Of a round:
1. My round ends within my allowance.
2. I can follow the timetable: it leaves time for each journey and visit, and never has me visit a stop that's closed, or wait longer than I must.
3. Every stop that I marked as required is in the round, or I'm told that there's no round.
4. No stop is visited twice, and each reward counts exactly once.
5. No stop with a positive reward is left out if it could simply be inserted somewhere.
6. Every stop that's left out is listed, with the least extra time and the least detour that inserting it would need.
7. In a small case, no other round earns more, and I'm only told that there's no round if that's true.
8. My problem is only refused as invalid for a mistake that it has.

Of a trip of several days:

9. No stop is visited twice in my trip, each reward counts once, and every required stop is on some day, or I'm told that there's no trip.
10. I can follow every day's timetable, as in rule 2, and it ends within that day's allowance.
11. No stop with a positive reward is left out if it could simply be inserted into any day.
12. Every stop that's left out is listed once, with its least detour and its best insertion over all the days.
13. In a small case, however many days it has, no other trip earns more, or as much with less time out, and I'm only told that there's no trip if that's true.
14. My trip is only refused as invalid for a mistake that it has.

Of leaving late, in a round or a trip:

15. Leaving late never changes which stops I visit, on which day, in what order, or when I finish.
16. I never set out before my departure.

Of what plainly fits, however many stops there are:

17. Where travel times are those of the quickest ways, a window that couldn't be used on any day, even with its stop as the only visit, never changes my visits. That counts the journeys there and on to the finish.
18. If my required stops each have one window or are always open, and fit when visited in order of closing, with ties in my list's order, I get a round, whatever the options.
19. If each required stop can have a day to itself, and the other days can reach their finishes in time with no visits, I get a trip, whatever the options.

## Other rules
These hold for a round, and for each day of a trip:
- It says when it sets out. That's its departure, unless I ask to leave late.
- If I do, it sets out later by all the time that it would have spent waiting, or by as much of that as opening hours allow without finishing later, even if that uses up a visit's margin before closing. Each visit is then as early as it can be, which may be in a later window than before.
- The allowance, time out and the omitted stops' figures count from the departure, however late it sets out. So to fit in an omitted stop, I may have to leave at the departure.
- Leaving late changes no reward, refusal or failure, or whether the answer is exact.
- If a required stop fits on no day at all, because it's closed, too long or too far away, I'm told within seconds. A large problem's answer is still `not_found`. A stop that a shortcut brings within reach isn't too far away.
- A visit has to end by closing time. For a last admission, add the visit's length to the closing time.
- A travel cost is a time, and shares one allowance with the visits.
- The search needn't find its way through two optional stops in a row, since a travel time is meant to be that of the quickest way.
- Of rounds that earn the same, the one that ends sooner is preferred.
- An optional stop whose reward is zero or negative is only visited where it serves as a shortcut.
- A round with no visits is valid. It still travels from the start to the finish.
- Going from a place to itself takes the time on the table's diagonal, which needn't be 0.
- Windows that touch or overlap aren't joined: a visit has to lie within one of them.
- A window with no room for a visit between the departure and the end of the allowance never changes the visits, whatever the travel times. In a trip, that's one with no such room on any day.
- A window that can't be used, in that way or as in rule 17, still counts toward an omitted stop's extra time.
- An omitted stop's extra time is how much later the round would end with the other visits kept in order.
- A window that closes before it opens is refused. For one that runs past midnight, keep counting, as in 1320 to 1560.

These hold for a trip:
- It needs at least one day, and a day can't depart before the previous day's departure plus allowance. A refusal for a day's mistake names the day.
- Unused allowance doesn't carry over, and each day leaves from its own start, wherever the previous one ended.
- If any day can't reach its finish in time, there's no trip.
- Of trips that earn the same, the one with the least time out is preferred: the sum of each day's finishing time minus its departure.
- In a small case, of days that suit the stops equally well, the later ones are left free.
- An omitted stop's best insertion has the least overrun, then the least extra time, then the earliest day. One that would end its day after the next day's departure doesn't count.
- A trip of one day gives the same round as planning that day alone.
