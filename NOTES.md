# Notes

## Open questions about the spec
- **May the round leave later, to save waiting?** Taken as no. It leaves at the given time, and waiting uses up the allowance.
- **Must a visit end by closing time, or only begin by then?** Taken as end. For a last admission, add the visit's length to the closing time.
- **Is a travel cost a time?** Taken as yes, since it shares one allowance with the visits.
- **What is an omitted stop's extra time?** Taken as how much later the round would end with that stop inserted at its best position, and the others kept in order. Opening hours may rule out every position, so each omitted stop also gets its plain detour, which ignores them.
- **Should the search find its way through a chain of optional stops?** Taken as no, since a travel time is meant to be that of the quickest way. If a table gives a huge time for "no road", and the finish can only be reached through two optional stops in a row, 16 stops get a round but 17 can get `not_found`. The alternative is to add path finding to the search.

## Rules that must always hold
1. My round ends within my allowance.
2. I can follow the timetable: it leaves time for each journey and visit, and never has me visit a stop that's closed, or wait longer than I must.
3. Every stop that I marked as required is in the round, or I'm told that there's no round.
4. No stop is visited twice, and each reward counts exactly once.
5. No stop with a positive reward is left out if it could simply be inserted somewhere.
6. Every stop that's left out is listed, with the least extra time and the least detour that inserting it would need.
7. In a small case, no other round earns more, and I'm only told that there's no round if that's true.
8. My problem is only refused as invalid for a mistake that it has.

## Other rules
- Of rounds that earn the same, the one that ends sooner is preferred.
- An optional stop whose reward is zero or negative is only visited where it serves as a shortcut.
- A round with no visits is valid. It still travels from the start to the finish.
- Going from a place to itself takes the time on the table's diagonal, which needn't be 0.
- Windows that touch or overlap aren't joined: a visit has to lie within one of them.
- A window that no visit could use within the allowance, such as a later day's, never changes the round. It still counts toward an omitted stop's extra time.
- A window that closes before it opens is refused. For one that runs past midnight, keep counting, as in 1320 to 1560.
