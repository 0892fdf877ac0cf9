# Reviews

## 2027-01-07, of 8c0c792
I called the package from a project of my own, and found one bug. It costs solves, and gives no wrong answer.

I tried README.md's examples and the demo; `set_length` after rejections and restarts, with a held step, and at 2^63 - 1; the three filters at orders 1 to 8, on problems that swing, jump, blow up or have a floor; some 175,000 searches for known roots, with up to 1,000 signals; a damped spring under a real integrator; two million stops, in three orders; and a million tied components and signals. Nothing panicked, and time grew about in step with size.

### Bug: a smooth signal with one plain root can take five times the trials that are promised
**Input.** Run from 0 to 1,000,000,000, with order 2 and `first_step` 1,000,000,000. Every error is 0, with a tolerance of 1. There's one signal, 10e^(-20s) - e^(-10s), where s is the tick / 1e9. That's the gap between two amounts that decay at different rates.

**Right answer.** The event at 230,258,510, in about a dozen trials or fewer. README.md promises that for a smooth signal, as the ticket "Find events to the tick" asked, since each trial costs a solve. Its one exception, a value that stays the same for many ticks, doesn't apply. Plain halving would take about 32.

**What it did.** It found that tick after 64 trials, the most that the bound allows for any signal. With a million ticks in place of a billion, it took 44, which is again the bound.

Others, in the same run:
- (0.3 - s)e^(-10s), a critically damped swing through zero, takes 61. With the root at each of 996 points along the step, the mean is 49. It's 24 with e^(-8s), 13 with e^(-5s), and 49 with e^(10s).
- 1e-15 + s²(0.3 - s), a body that leaves from rest just above the floor and comes back, takes 40.

The exponential cases need a step of eight time constants or more, as an exact or implicit solver can take. The spring, under an explicit method, never took over 11.

### Gaps for the owner to decide
README.md or NOTES.md names each of these, so I don't count them as bugs. Unless I say otherwise, the order is 2, errors are 0 and the tolerance is 1.

1. **A very low floor can hold a run at one tick for ever.** Run from 0 to 1,000,000,000, with order 5, `first_step` 1,000,000 and every error at 0.02. That takes 23 steps. Now add stops at 1,000,000 and 1,000,004, and have the step between them fail to converge once. After 20 million more steps it's still taking one tick at a time, and isn't called stuck. `set_length(1)` does the same. You ruled that a length which never changes isn't doubled, but the example then was a floor of 0.3. Here 0.011 is enough, though README.md only advises a floor "well under" 0.33.
2. **`set_length` can succeed without setting the length** (the two open questions in NOTES.md). Run from 0 to 100,000 with `first_step` 100, and have the second step, of 500, fail to converge. Setting 10,000 gives 125. Setting 499 gives 498, and setting 10,000 after that goes back to 125, and makes the held step stale. On a discontinuity, 10,000 gives 100. Only the step's limit tells the caller, and a rejection or a discontinuity is just where a solver is likely to switch method.
3. **Events can be missed without warning, and by default nothing bounds the step.** From 0 to 1,000,000, with `first_step` 100, the signal (t - 400,000)(t - 450,000) gives no event. In a step of 1,000 ticks, (t - 100)(t - 200)(t - 600) gives only 600, and t(500 - t), which starts at zero, gives none.
4. **One failure in a step that a stop or a search cut short ends the run for good.** With `min_step` 100 and stops at 1,000 and 1,002, a failure to converge between them gets it stuck. So does a search's trial of 50 ticks that's over tolerance, just after one of 1,000 passed.
5. **A run whose right length is just under `min_step` wastes a third of its solves.** From 0 to 1,000,000, with `min_step` and `first_step` 100 and an error of (ticks / 110)², every step of 100 passes. The doubling still brings 4,999 rejections in 10,000 steps. README.md only warns of one rejection for each tenfold fall.
6. **Events pile up,** as README.md warns. Its ball bounces 16,596 times in 13 seconds, the last two 9 ticks apart.
