# Reviews

## 2027-01-08, at 849f7f3
I called `plan` and `plan_trip` from a built program that isn't committed. Options are the defaults unless they're given. I found three bugs, all in the search for more than 16 stops, where nothing about finding an answer is proved. I found none in the exact solvers or in leaving late.

**Tried, with nothing wrong:**
- 6,000 odd rounds and trips of up to 9 stops, with ties, shared places, penalties and unsorted hours. Leaving late matched a separate model, windows after the last day changed no visit, and no stop that earns nothing was visited needlessly.
- 1,821 possible rounds and trips of 8 to 13 stops, with different hotels and day lengths. The search earned as much as the exact solver on each.
- Required stops built from a known timetable, over 1, 5 and 20 days. Only 6 of 132 got `not_found`, and those had 20 full days.
- One rich stop far away, 1,000 stops at one place, the largest times and rewards, and the three demos.
- 2,000 stops with `leave_late` off and on: the same order, finishes, omitted stops and running time.

### Bugs

**1. Adding free days to an easy trip makes it `not_found`, or loses stops.**
- *Input:* `Travel.of([[0, 20], [20, 0]])`, and 60 days, where day d has departure 1440d + 480 and allowance 540. There are 18 required stops at place 1, each with reward 5 and length 60. For j from 0 to 8, with t = 1440 × 2j:
  - Stop 2j is open from t + 540 to t + 600, and from t + 1440 + 900 to t + 1440 + 960.
  - Stop 2j + 1 is only open from t + 540 to t + 600.
- *Right answer:* a trip that earns 90, with stop 2j + 1 on day 2j and stop 2j on the day after. That's one hour's visit on each of 18 days, and 42 days free. The program finds it when given just the first 18 days, with each of 8 seeds, and for all 60 days with `exact_up_to: 18`. Days that can stay empty take no trip away, and README.md only reports misses where required stops fill the days.
- *What it did:* `NoTrip.not_found` with each of seeds 0 to 7, and after two minutes with `attempts: 1_000_000`. It failed for 3 of the 8 seeds with 30 days, and for 6 with 45. With the same stops optional, it earns 75, leaving out stops 1, 5 and 9 with no insertion.

**2. A round that needs two separate shortcuts is `not_found`.**
- *Input:* places 0 to 4. A place is 0 from itself. Going to place 0, 1 or 2 takes 10, as do 1 to 3 and 2 to 4, and every other journey takes 999. The allowance is 480, and each of the 17 visits takes 10. In order, the stops are:
  - one each at places 1 and 2, optional, with reward 1
  - one each at places 3 and 4, required, with reward 5, open 0 to 480
  - 13 at place 0, optional, with reward 1
- *Right answer:* a round that earns 25. Places 1, 3, 2, 4 are done by 90, and all 17 stops by 220. `exact_up_to: 17` finds it. The direct times aren't the quickest ways, but NOTES.md and README.md allow for shortcuts, and only excuse two optional stops *in a row*. This round needs no such pair.
- *What it did:* `NoRound.not_found` with each of seeds 0 to 3, and with `attempts: 1_000_000`. Nine such pairs alone, with reward 0 on the shortcuts and nothing required or closed, earn 5 where 45 fits. Eight pairs are solved exactly, and earn 40.

**3. One required stop that's closed takes a long trip minutes to refuse.**
- *Input:* 501 places, with place i at (i mod 40, i div 40), and times that are the sum of the two distances. Stop i of 500 is at place i + 1, with reward 1 + i mod 9 and length 30. Only stop 0 is required, and it has `hours: []`. There are 365 days, where day d has departure 1440d + 480 and allowance 480.
- *Right answer:* no trip, within seconds, since the one required stop never opens. Planning the whole trip with that stop open takes 27 s.
- *What it did:* `NoTrip.not_found` after 172 s, and after 218 s with 1,000 stops. A required visit that's longer than any day is as slow to refuse as a closed one: 33 s for 200 stops and 250 days, which take 7 s to plan.

### For the owner to decide
README.md or NOTES.md allows each of these, but it could hurt a user.
- **The search can miss by far more than README.md's 1 to 3%.** On a street, with allowance 480, put 200 stops with reward 10 and length 1 at 130 from home. They earn 2,000. Add 30 stops with reward 50 and length 20, at 5 the other way, and the round earns 1,150, with each of 8 seeds and with 200,000 attempts.
- **Stops that can't be visited make the search worse.** Adding 800 closed stops with 100 times the rewards to towns of 200 cost 1 to 11% of the reward. For now, a caller does better to leave them out.
- **Two optional stops in a row** on the only way to a required one gave `not_found` with 17 stops, even with 1,000,000 attempts. README.md warns of this.
- **Leaving late can use up a visit's whole margin and still wait.** In README.md's example with the garage closing at 540, its visit moves from 490–510 to 520–540, so a minute's delay misses it, and the rep then waits 45 for the florist. This bears on the open question in NOTES.md.
- **`place: -1` or `exact_up_to: 25` panics** where the value is made, and isn't `Invalid`. A caller who reads them from outside has to check them first.
