# Reviews

## 2027-01-07, of 8c0c792
I called the package from a project of my own, and found one bug. It costs solves, and gives no wrong answer.

I tried README.md's examples and the demo; `set_length` after rejections and restarts, with a held step, and at 2^63 - 1; the three filters at orders 1 to 8, on problems that swing, jump, blow up or have a floor; some 175,000 searches for known roots, with up to 1,000 signals; a damped spring under a real integrator; two million stops, in three orders; and a million tied components and signals. Nothing panicked, and time grew about in step with size.

### Bug: a smooth signal with one plain root can take five times the trials that are promised
**Input.** Run from 0 to 1,000,000,000, with order 2 and `first_step` 1,000,000,000. Every error is 0, with a tolerance of 1. There's one signal, 10e^(-20s) - e^(-10s), where s is the tick / 1e9. That's the gap between two amounts that decay at different rates.

**Right answer.** The event at 230,258,510, in about a dozen trials or fewer. README.md promises that for a smooth signal, as the ticket "Find events to the tick" asked, since each trial costs a solve. Its one exception, a value that stays the same for many ticks, doesn't apply. Plain halving would take about 32.

**What it did.** It found that tick after 64 trials, the most that the bound allows for any signal. With a million ticks in place of a billion, it took 44, which is again the bound.

Others, in the same run:
- (0.3 - s)e^(-10s), a critically damped swing through zero, takes 61. With the root at each of 996 points along the step, the mean is 49. It's 24 with e^(-8s), 13 with e^(-5s), and 49 with e^(10s).
- 1e-15 + s²(0.3 - s), a body that leaves from rest just above the floor and comes back, takes 40.

The exponential cases need a step of eight time constants or more, as an exact or implicit solver can take. The spring, under an explicit method, never took over 11.

### Gaps for the owner to decide
README.md or NOTES.md names each of these, so I don't count them as bugs. Unless I say otherwise, the order is 2, errors are 0 and the tolerance is 1.

1. **A very low floor can hold a run at one tick for ever.** Run from 0 to 1,000,000,000, with order 5, `first_step` 1,000,000 and every error at 0.02. That takes 23 steps. Now add stops at 1,000,000 and 1,000,004, and have the step between them fail to converge once. After 20 million more steps it's still taking one tick at a time, and isn't called stuck. `set_length(1)` does the same. You ruled that a length which never changes isn't doubled, but the example then was a floor of 0.3. Here 0.011 is enough, though README.md only advises a floor "well under" 0.33.
2. **`set_length` can succeed without setting the length** (the two open questions in NOTES.md). Run from 0 to 100,000 with `first_step` 100, and have the second step, of 500, fail to converge. Setting 10,000 gives 125. Setting 499 gives 498, and setting 10,000 after that goes back to 125, and makes the held step stale. On a discontinuity, 10,000 gives 100. Only the step's limit tells the caller, and a rejection or a discontinuity is just where a solver is likely to switch method.
3. **Events can be missed without warning, and by default nothing bounds the step.** From 0 to 1,000,000, with `first_step` 100, the signal (t - 400,000)(t - 450,000) gives no event. In a step of 1,000 ticks, (t - 100)(t - 200)(t - 600) gives only 600, and t(500 - t), which starts at zero, gives none.
4. **One failure in a step that a stop or a search cut short ends the run for good.** With `min_step` 100 and stops at 1,000 and 1,002, a failure to converge between them gets it stuck. So does a search's trial of 50 ticks that's over tolerance, just after one of 1,000 passed.
5. **A run whose right length is just under `min_step` wastes a third of its solves.** From 0 to 1,000,000, with `min_step` and `first_step` 100 and an error of (ticks / 110)², every step of 100 passes. The doubling still brings 4,999 rejections in 10,000 steps. README.md only warns of one rejection for each tenfold fall.
6. **Events pile up,** as README.md warns. Its ball bounces 16,596 times in 13 seconds, the last two 9 ticks apart.

## 2027-01-07, of e76d21f
A second review of the same code, looking where the first didn't. I called the package from a project of my own, and found one more bug. It costs time, and gives no wrong answer.

I tried whole runs with up to 10,000 events, each from its own signal; 360,000 searches with 1 to 10 gently curved signals of mixed shapes, with the signals reversed or scaled by 2^±800, and at both ends of the ticks' range; 27,720 steady runs with one disturbance each, across the filters, `safety` and `max_growth`; van der Pol's oscillator under an implicit solver that sometimes fails to converge, with events and stops; error floors among regular stops; and 20 million stops added as the run went. Nothing panicked, each of those searches found the right tick within 18 trials, and every disturbed run settled again.

### Bug: a run with many growing signals takes minutes where seconds would do
**Input.** 10,000 amounts grow exponentially, and each has an event when it reaches its own level. Run from 0 to 10,000,000,000, with order 2, `first_step` 1,000,000 and the other settings at their defaults. Every error is 0, with a tolerance of 1. Signal i, for i from 0 to 9,999, is e^s - e^(3 + i / 10,000), where s is the tick / 1e9. Pass all of them with every trial.

**Right answer.** The 10,000 events, in a few seconds. The package itself finds the very same events in 5 s if `max_step` is 1,000,000,000, and in 4 s if the signals are written as s - (3 + i / 10,000). Those runs take about 40,000 and 35,000 trials.

**What it did.** It found them in 202 s, of which 201 s were inside `judge_with_signals` and about 1 s was the caller's own work. It took 81,628 trials, so the count of trials explains only a factor of two: each call took over 20 times as long. With 1,000 such signals, it takes 2.5 s.

It needs steps of several time constants, as an exact solver can take. 10,000 balls in free fall took 6 s. Each search here takes about 8 trials, so this isn't the first review's bug.

### Gaps for the owner to decide
README.md names the rule behind each of these, so I don't count them as bugs. They add to the first review's gaps 1 and 3.

1. **A crossing that the controller has seen can still be lost.** Run from 0 to 10,000, with order 2, `first_step` and `max_step` 1,000, and errors of 0. The signal (t - 600.5)(t - 1,100.5) gives events at 601 and 1,101. Add a second signal, t - 300, and both are lost without warning, although the trial to 1,000 showed the first signal crossing. The run stops at 300, and its next step passes over both. With (t - 600)(t - 1,100) and no `max_step`, adding a stop at 300 during the search loses both too.
2. **An event that lands exactly on zero can hide the next one.** In the same run, (t - 600)(t - 1,100.5) alone gives only 600, since the next step starts at zero. Moving that root by half a tick gives both events. Round numbers are what a user is likeliest to try. A `max_step` under the time between crossings, as README.md advises, should avoid this and the one above.
3. **Regular stops can keep a run with an error floor from growing its steps.** Run from 0 to 1,000,000,000, with order 5, `first_step` 1,000 and every error at 0.3 of its tolerance. That takes 1,290 steps. With a stop every 1,000,000 ticks it takes 57,585, though one step for each stop would pass. With those stops, floors of 0.2, 0.1 and 0.02 take 10,130, 4,065 and 2,024 steps, while a worse floor of 0.5 takes only 1,077.
