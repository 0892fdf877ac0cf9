# Notes

## Open questions
- **How do several components' errors combine?** The spec doesn't say. A step is over tolerance if any one component is. A root mean square would let one bad component hide among many good ones.
- **Can a stuck run go on?** The spec doesn't say. Stuck is final, and a caller who wants to go on starts a new controller at that position.

## Rules that must always hold
1. A step that's over tolerance, has an error that isn't a number, or didn't converge is never accepted.
2. A rejected step's retry is strictly shorter, or I'm told that the run is stuck.
3. My accepted steps add up exactly to the distance covered.
4. No step jumps over a required stop, or the end.
5. The approach to a stop is even, and never leaves me a sliver of a step.
6. A run is only called finished at its end, and only called stuck when a step of my minimum length or less was rejected.
