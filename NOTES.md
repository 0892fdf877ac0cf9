# Notes

## Open questions
None.

## Rules that must always hold
1. A step that's over tolerance, has an error that isn't a number, or didn't converge is never accepted.
2. A rejected step's retry is strictly shorter, whatever length I set, or I'm told that the run is stuck.
3. My accepted steps add up exactly to the distance covered.
4. No step jumps over a required stop, or the end.
5. The approach to a stop is even, and never leaves me a sliver of a step. An event counts as a stop, so it may fall however near to one. So does an event that vanishes when its trial is offered again.
6. A run is only called finished at its end, and only called stuck when a step of my minimum length or less was rejected.
7. A discontinuity stays one until the run reaches it, and the step after it is short, whatever length I set.
8. A component that's named is one that I passed in, and a verdict's reading is of the worst one.
9. Short of a restart, errors that pass never take the allowed length under a tenth of the most that it has been since the start, the last rejection, the last restart or the last length that I set.
10. The length that a restart allows doesn't depend on the stops ahead of it.
11. No step that crosses is accepted, unless it's one tick long or the trial one tick shorter didn't cross.
12. Counting the first and the last, a search takes at most 2b + 4 trials, where b is the number of binary digits in the first one's length.
13. A run without signals never searches, and no rule about events affects it.
14. No length that I set takes a step past `max_step`.
15. Setting a length never moves the run or loses a stop.
16. A run in which I set no length isn't affected by any rule about setting one.
17. A signal that crosses once in a trial has its event at the first tick where it has crossed, however the search guesses.

## Other rules
- The worst component decides, so a step is over tolerance if any one component is.
- Stuck is final. A caller who wants to go on starts a new controller at that position.
- A held step that would leave a sliver before a stop that was added since is refused as stale, and the caller loses that trial.
- The step after a discontinuity needn't be shorter than the one before. `first_step` is the caller's cap on it.
- A limit's index is into the errors that caused it, which needn't be the latest, so it may outlive its component. README.md warns of that.
- An error equal to its tolerance passes, and its sign is ignored. A tolerance may be zero or infinite. A NaN tolerance rejects the step, and a negative one is refused.
- For a component that's zero before and after a step, `tolerance` gives the absolute tolerance, even if the relative one is infinite.
- A step with no components is refused, and the number of components may change between steps.
- If components tie for worst, the first is named. One that isn't finite is named ahead of any that's over tolerance.
- The distance to the next stop is divided into as few equal steps as the allowed length permits, however far off it is.
- A step over tolerance is retried at a tenth to nine tenths of its length, and the allowed length doesn't grow when the retry is accepted.
- A step that didn't converge or wasn't finite is retried at a quarter, and the allowed length then grows by a fifth at most for eight steps, or until another rejection, a restart or a length that's set.
- The errors before such a step, or before a restart, are forgotten. Those before a step that's over tolerance are kept.
- An accepted step leaves the allowed length at a fifth of what it was, or more, unless it lands on a discontinuity.
- The allowed length keeps its fraction of a tick, so a doubled length can be one tick over twice the last. It's compared with the tenth and with `min_step` in whole ticks.
- While the length is doubling, even an error of zero only doubles it. A step that a stop cut to half or less doesn't start the doubling, add to it or end it.
- Only a cut starts the doubling. A short length that never changes isn't doubled, though longer steps might pass.
- A doubled length's limit is `:growth`, unless `max_step` or a hold on growth after a rejection bounds it.
- An error that would allow ten times the length or more doesn't shorten it, whatever trend the filter sees. If the length then stays as it was, so does the limit.
- A step's limit is `:stop` only if it lands on one and is shorter than the allowed length. A search's trials say `:event` even then.
- A retry or a restart never allows less than `min_step`, and is evened out like any other step.
- A step that a stop cut to half the allowed length or less doesn't affect later lengths, unless it's rejected.
- A restart leaves the length alone if no step has been accepted since the start or the last restart. Any accepted step counts, so two discontinuities a tick apart each take a tenth. A length that's set before the first step counts as a step too, if it comes to more than both `first_step` and `min_step`.
- A stop at the run's position is already met, one behind it is refused, and one after the end is never reached.
- A step can be judged once each time that it's offered. Outside a search, it's also refused if a restart or a length that's set calls for a shorter one, or if a stop has since been added inside it, at its end, or less than its own length, less one tick, after it.
- `first_step` is brought within `min_step` and `max_step`. Any other setting out of range is refused.
- A signal rises if it starts under zero and ends at zero or more, and falls if it starts over zero and ends at zero or less. A trial crosses if any signal does what it's watched for.
- A trial that fails on its errors is rejected whatever its signals' values. Otherwise a value that isn't finite is refused, and the first such signal is named.
- A trial that passes and crosses is set aside and starts a search. If it's one tick long it's accepted at once, with the limit that it had.
- A search's trials aren't evened out, may be under `min_step`, and are no longer than the shortest that crossed. Those that pass are set aside until one is accepted under rule 11, or is offered a second time and no longer crosses.
- Which ticks a search tries on the way isn't promised, only where it ends and how many trials it takes.
- An acceptance lists the signals that crossed in that trial, in order of index. The run goes on as if the step had landed on a stop, or on a discontinuity if a listed signal restarts. Trials that were set aside leave no trace.
- A search's rejected trial gets the run stuck if it's `min_step` or less, even if a longer trial has just passed.
- A search ends on a rejection, on a restart that takes effect, or when a stop or a discontinuity is added strictly inside the shortest trial that crossed. Its `:event` trials are then stale, unless a new search offers the very same one. Its first trial is an ordinary step, so it can be judged again if it still fits after a restart.
- During a search only the trial that's on offer can be judged. A stop added at the end of the shortest trial that crossed leaves the search going, but a held trial that ends there is stale, and is offered again as ending at a stop.
- During a search, `judge` or another number of signals is refused, even with errors that fail. Only the number is checked, so each trial goes by the start values, directions and restarts that come with it.
- A length that's set is brought within `min_step` and `max_step`, and `max_growth` doesn't bound it. Its limit is `:chosen`, or `:max_step` if more than that was asked for.
- Setting a length forgets the errors so far, any doubling and any hold on growth. That's so even where rule 2 or 7 keeps it shorter. Its limit is then the rejection's cause or `:restart`, and the length that was asked for isn't kept for later.
- A length that's set never overrides the shorter retry. Asking for the rejected step's length or more gives the usual retry, so a longer length has to be set once the retry is accepted.
- Nor does it override the short step from a discontinuity, which is still held to `first_step`. A longer length has to be set once that step is accepted.
- A length under 1 is refused, and then so is any length during a search. A stuck or finished run takes the call, and stays as it is.
- A held step that's half the length that was set, or less, leaves that length as it is when it's accepted. If it's rejected, its retry is sized from the held step.
