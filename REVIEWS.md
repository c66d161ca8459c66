# Reviews

Bugs 1 and 3 to 6 below have since been fixed. README.md gives the other findings as limits.

## 2027-01-08, at 849f7f3
I called `plan` and `plan_trip` from a built program that isn't committed. Options are the defaults unless they're given. I found three bugs, all in the search for more than 16 stops, where nothing about finding an answer is proved. I found none in the exact solvers or in leaving late.

**Tried, with nothing wrong:**
- 6,000 odd rounds and trips of up to 9 stops, with ties, shared places, penalties and unsorted hours. Leaving late matched a separate model, windows after the last day changed no visit, and no stop that earns nothing was visited needlessly.
- 1,821 possible rounds and trips of 8 to 13 stops, with different hotels and day lengths. The search earned as much as the exact solver on each.
- Required stops built from a known timetable, over 1, 5 and 20 days. Only 6 of 132 got `not_found`, and those had 20 full days.
- One rich stop far away, 1,000 stops at one place, the largest times and rewards, and the three demos.
- 2,000 stops with `leave_late` off and on: the same order, finishes, omitted stops and running time.

### Bugs

**1. Adding free days to an easy trip makes it `not_found`, or loses stops.**
- *Input:* `Travel.of([[0, 20], [20, 0]])`, and 60 days, where day d has departure 1440d + 480 and allowance 540. There are 18 required stops at place 1, each with reward 5 and length 60. For j from 0 to 8, with t = 1440 × 2j:
  - Stop 2j is open from t + 540 to t + 600, and from t + 1440 + 900 to t + 1440 + 960.
  - Stop 2j + 1 is only open from t + 540 to t + 600.
- *Right answer:* a trip that earns 90, with stop 2j + 1 on day 2j and stop 2j on the day after. That's one hour's visit on each of 18 days, and 42 days free. The program finds it when given just the first 18 days, with each of 8 seeds, and for all 60 days with `exact_up_to: 18`. Days that can stay empty take no trip away, and README.md only reports misses where required stops fill the days.
- *What it did:* `NoTrip.not_found` with each of seeds 0 to 7, and after two minutes with `attempts: 1_000_000`. It failed for 3 of the 8 seeds with 30 days, and for 6 with 45. With the same stops optional, it earns 75, leaving out stops 1, 5 and 9 with no insertion.

**2. A round that needs two separate shortcuts is `not_found`.**
- *Input:* places 0 to 4. A place is 0 from itself. Going to place 0, 1 or 2 takes 10, as do 1 to 3 and 2 to 4, and every other journey takes 999. The allowance is 480, and each of the 17 visits takes 10. In order, the stops are:
  - one each at places 1 and 2, optional, with reward 1
  - one each at places 3 and 4, required, with reward 5, open 0 to 480
  - 13 at place 0, optional, with reward 1
- *Right answer:* a round that earns 25. Places 1, 3, 2, 4 are done by 90, and all 17 stops by 220. `exact_up_to: 17` finds it. The direct times aren't the quickest ways, but NOTES.md and README.md allow for shortcuts, and only excuse two optional stops *in a row*. This round needs no such pair.
- *What it did:* `NoRound.not_found` with each of seeds 0 to 3, and with `attempts: 1_000_000`. Nine such pairs alone, with reward 0 on the shortcuts and nothing required or closed, earn 5 where 45 fits. Eight pairs are solved exactly, and earn 40.

**3. One required stop that's closed takes a long trip minutes to refuse.**
- *Input:* 501 places, with place i at (i mod 40, i div 40), and times that are the sum of the two distances. Stop i of 500 is at place i + 1, with reward 1 + i mod 9 and length 30. Only stop 0 is required, and it has `hours: []`. There are 365 days, where day d has departure 1440d + 480 and allowance 480.
- *Right answer:* no trip, within seconds, since the one required stop never opens. Planning the whole trip with that stop open takes 27 s.
- *What it did:* `NoTrip.not_found` after 172 s, and after 218 s with 1,000 stops. A required visit that's longer than any day is as slow to refuse as a closed one: 33 s for 200 stops and 250 days, which take 7 s to plan.

### For the owner to decide
README.md or NOTES.md allows each of these, but it could hurt a user.
- **The search can miss by far more than README.md's 1 to 3%.** On a street, with allowance 480, put 200 stops with reward 10 and length 1 at 130 from home. They earn 2,000. Add 30 stops with reward 50 and length 20, at 5 the other way, and the round earns 1,150, with each of 8 seeds and with 200,000 attempts.
- **Stops that can't be visited make the search worse.** Adding 800 closed stops with 100 times the rewards to towns of 200 cost 1 to 11% of the reward. For now, a caller does better to leave them out.
- **Two optional stops in a row** on the only way to a required one gave `not_found` with 17 stops, even with 1,000,000 attempts. README.md warns of this.
- **Leaving late can use up a visit's whole margin and still wait.** In README.md's example with the garage closing at 540, its visit moves from 490–510 to 520–540, so a minute's delay misses it, and the rep then waits 45 for the florist. This bears on the open question in NOTES.md.
- **`place: -1` or `exact_up_to: 25` panics** where the value is made, and isn't `Invalid`. A caller who reads them from outside has to check them first.

## 2027-01-08, a second review, at 0ad9738
The code is the same as above, so those three bugs are still open. I called the package from a built program that isn't committed, added by `stet add` as README.md says. Options are the defaults unless they're given. I found three more bugs. Each is a false `not_found` with more than 16 required stops, and none needs a shortcut. I found no answer that breaks a proved rule.

**Tried, with nothing wrong:**
- 1,500 odd rounds and trips of 8 to 12 stops, with one-way times, days with no allowance, penalties and every kind of finish. Where the table had the quickest ways, the search earned as much as the exact solver on all 1,040 that were possible, and visited no stop needlessly.
- Towns of 100 stops, with times multiplied by up to 10^13, the clock moved on, rewards multiplied by 10^14, and the list shuffled. The reward over 8 towns moved by less than 1%.
- 2,000 stops along a street, optional or required with no time to spare, 2,000 fixed appointments, and 5,000 stops that all fit. Each got the best round.
- 1,000 stops with a window on each of 365 days, and 17 stops over 1,000 days.
- `Time.of`, `Travel.measured`, `Travel.time`, a table with no places, and the lowest reward.

### Bugs

**4. A trip with one required visit a day is `not_found`, if two would nearly fit in a day.**
- *Input:* `Travel.of([[0, 200], [200, 0]])`, and 17 days, where day d has departure 1440d + 480 and allowance 480. There are 17 required stops at place 1, each with reward 5 and length 45, and always open.
- *Right answer:* a trip that earns 85. One visit takes 445 of a day's 480, and two would take 490, so any stop on any day, one each, will do. The program finds it with `exact_up_to: 17`, and by search if the same stops are optional, or even just one of them.
- *What it did:* `NoTrip.not_found` with each of seeds 0 to 7, with 17 days or 30, and after over three minutes with `attempts: 1_000_000`. So its advice to try more attempts doesn't help. Over 30 days, lengths of 50, 55 and 60 fail too, though the *longer* 70 and 80 are planned.
- *On random input:* I put 40 always-open required stops within 190 of home, with lengths of 30 to 90, and gave them 40 such days. 4 of 20 got `not_found`, though the program visits every stop in at most 23 days when they're optional. None failed within 120 of home, or with 20 stops.

**5. Giving the stops one more window, too late to use, turns a round into `not_found`.**
- *Input:* `Travel.of([[0, 60], [60, 0]])`, with allowance 480. There are 17 required stops at place 1, each with reward 5 and length 10. Stop i is open from 10i + 30 to 10i + 70, and again from 450 to 720.
- *Right answer:* the stops in their order, home at 290, earning 85. That's what each of seeds 0 to 7 gives without the second window. A visit in it would get home at 520 at the soonest, and NOTES.md and README.md both say that a window which no visit could use within the allowance never changes the round. Even if that's only meant of a window with no room for the visit itself, longer opening hours take no round away.
- *What it did:* `NoRound.not_found` with each of seeds 0 to 7. It finds the round if the second window opens at 471, but not at 470. It also does with `attempts: 100_000`, or with the stops optional.
- *On random input:* I built rounds of required stops from a known timetable, with 30 of play in each window and 60 to spare in the allowance. All were found. With such a late window added, 12 of 20 with 25 stops got `not_found`, and all 20 with 40 stops.

**6. Required stops that only have closing times are `not_found`, though the order of closing works.**
- *Input:* `Travel.of([[0, 10], [10, 0]])`, with allowance 1440. There are 60 required stops at place 1, each with reward 5 and length 10. Stop i is open from 0 to 10i + 50.
- *Right answer:* a round that earns 300. In the order of the list, every visit ends 30 before its stop closes, and the round ends at 620, with over half of the allowance left. README.md reports at most 3% of misses at this size, and that's for rounds which fill the allowance.
- *What it did:* `NoRound.not_found` with each of seeds 0 to 7, and with `attempts: 100_000`. A million attempts find it, in about 35 s. With the stops optional, it earns 290. It also fails with all 8 seeds for 40 stops that close at 10i + 30, and for 22 that close at 10i + 20.
- *On random input:* in small towns where each stop closes 5 after a known timetable leaves it, 7 of 20 with 40 stops got `not_found`, and 18 of 20 with 60. With 30 to spare, none did.

### For the owner to decide
README.md or NOTES.md allows each of these, or may be read to, but it could hurt a user.
- **The search can pay a large penalty where a free shortcut would do.** Places 0 to 3 are 10 apart, except that 1 to 0 takes 999, and 1 to 3 takes 30. The allowance is 480, and each visit takes 10. The stops are a required one at place 1 with reward 5, one at place 2 with reward -1,000, one at place 3 with reward 0, and 14 at place 0 with reward 1. Going home by place 3 earns 19, and ends at 210. The search goes by place 2 and earns -981, with 5 of 8 seeds, and with a million attempts.
- **A long trip takes over a minute even when there's nothing to improve.** 250 stops of length 400, at one place 10 from home, over 250 days of 480, take 78 s. `attempts: 0` gets the same reward and time out in 0.02 s. 1,000 stops of length 100 took three minutes on a busy machine. README.md's times for the search stop at 30 days.
- **A small trip can use a day that it could leave free.** Take one place, three days of 100, two always-open stops of length 60, and one of length 40 that's only open on day 2. It uses all three days, though moving day 1's visit to day 2 has the same reward and time out. Should "the later ones are left free" cover that?
