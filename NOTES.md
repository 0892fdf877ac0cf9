# Notes

## Open questions
None.

## Rules that must always hold
1. A step that's over tolerance, has an error that isn't a number, or didn't converge is never accepted.
2. A rejected step's retry is strictly shorter, or I'm told that the run is stuck.
3. My accepted steps add up exactly to the distance covered.
4. No step jumps over a required stop, or the end.
5. The approach to a stop is even, and never leaves me a sliver of a step. An event counts as a stop, so it may fall however near to one. So does an event that vanishes when its trial is offered again.
6. A run is only called finished at its end, and only called stuck when a step of my minimum length or less was rejected.
7. A discontinuity stays one until the run reaches it, and the step after it is short.
8. No length that I set overrides rule 2 or 7, takes a step past `max_step`, moves the run or loses a stop.
9. A component that's named is one that I passed in, and a verdict's reading is of the worst one.
10. Short of a restart, errors that pass never take the allowed length under a tenth of the most that it has been since the start, the last rejection, the last restart or the last length that I set.
11. The length that a restart allows doesn't depend on the stops ahead of it.
12. No step that crosses is accepted, unless it's one tick long or the trial one tick shorter didn't cross. So a signal that crosses once in a trial has its event at the first tick where it has crossed, however the search guesses.
13. Counting the first and the last, a search takes at most 2b + 4 trials, where b is the number of binary digits in the first one's length.
14. A run without signals never searches.

## Other rules
These are the ones that neither SPEC.md nor README.md gives.

Arguments:
- `first_step` is brought within `min_step` and `max_step`. Any other setting out of range is refused.
- A step needs at least one component, and their number may change between steps. An error's sign is ignored. A tolerance may be zero or infinite, a NaN one rejects the step, and a negative one is refused.
- If components tie for worst, the first is named. One that isn't finite is named ahead of any that's over tolerance.
- `tolerance` is NaN if either value isn't finite. If both are zero it's the absolute tolerance, even if the relative one is infinite.
- A stop at the run's position is already met, one behind it is refused, and one after the end is never reached.
- A step can be judged once each time that it's offered. A stop that's added after its end leaves it usable if that's at least its own length, less one tick, further on.

Lengths:
- A step over tolerance is retried at a tenth to nine tenths of its length, and the allowed length doesn't grow when the retry is accepted. The errors before it are kept.
- A step that didn't converge or wasn't finite is retried at a quarter, and the errors before it are forgotten. The allowed length then grows by a fifth at most for eight steps, or until another rejection, a restart or a length that's set.
- An accepted step leaves the allowed length at a fifth of what it was, or more, unless the run restarts there. An error that would allow ten times the length or more doesn't shorten it at all, and if the length then stays as it was, so does the limit.
- An accepted step of half the allowed length or less doesn't affect later lengths, or the doubling. If such a step is rejected, its retry is sized from the step itself.
- The allowed length keeps its fraction of a tick, so a doubled length can be one tick over twice the last. It's compared with the tenth and with `min_step` in whole ticks.
- While the length is doubling, even an error of zero only doubles it, and `max_step`, `max_growth` and the holds on growth after a rejection still bound it. Its limit is `:growth`, unless `max_step` or a hold does.
- A step's limit is `:stop` only if it lands on one and is shorter than the allowed length. A search's trials say `:event` even then.
- A restart only takes effect if, since the start or the last restart, a step has been accepted or a length has been set that's over both `first_step` and `min_step`. So two discontinuities a tick apart each take a tenth. The step after one needn't be shorter than the step before.
- A length that's set isn't bound by `max_growth`, and ends any doubling or hold on growth, even where rule 8 keeps it shorter. Its limit is `:chosen`, or else what kept it shorter: `:max_step`, `:restart` or the rejection's cause.
- A length under 1 is refused, ahead of any other refusal. A stuck or finished run takes a length, and stays as it is.

Events:
- A trial that fails on its errors is rejected whatever its signals' values. Otherwise a value that isn't finite is refused, and the first such signal is named.
- A trial of one tick that crosses is accepted at once, with the limit that it had. An event doesn't make `ends_at_stop` true.
- A search's trials aren't evened out, are no longer than the shortest that crossed, and leave no trace once they're set aside. Which ticks they try isn't promised. The last may be offered twice, and if it no longer crosses, it's accepted with no event.
- During a search only the trial that's on offer can be judged, and the number of signals is checked even if the errors fail. Each trial goes by the start values, directions and restarts that come with it.
- A stop at the end of the shortest trial that crossed leaves the search going, but a held trial that ends there is stale, and is offered again as ending at a stop.
- Once a search ends early, its `:event` trials are stale, unless a new search offers the very same one. Its first trial is an ordinary step, so it can be judged again if it still fits after a restart.
