# stepsize
A step size controller for simulators and curve tracers. You estimate a step's error. It accepts or rejects the step, chooses the next one, and lands exactly on the stops that you require. Positions and lengths are whole ticks, and you choose what a tick stands for.

In your own project, run `stet add PATH/TO/THIS/FOLDER local/stepsize`. This program then follows y' = -y for two seconds:

```stet
import local/stepsize { Controller, Settings, tolerance }

fn main() {
  // A tick is a microsecond.
  var run = Controller(0, 2_000_000, Settings { error_order: 2.0, first_step: 1000 })
  run.add_stop(1_000_000)

  var y = 1.0
  while run.next_step() is some(step) {  // This fails with Stuck if the run can't go on.
    h = F64(step.ticks()) / 1e6
    rough = y - h * y
    trial = rough + h * h * y / 2.0
    if run.judge(step, [trial - rough], [tolerance(1e-6, 1e-6, y, trial)]) is :accepted(_) {
      y = trial
      if step.ends_at_stop { Console.print("y = {y.to_fixed(4)} at tick {step.to}") }
    }
  }
}
```

It prints `y = 0.3679 at tick 1000000` and `y = 0.1353 at tick 2000000`. demo/main.stet is a longer one, with two components and a discontinuity.

## Calls
| Call | What it does |
|-|-|
| `Controller(start, end, settings)` | Starts a run. It only goes forward, so to integrate backward, let a tick stand for a negative time. |
| `next_step()` | Returns the step to try, or none at the end. It changes nothing. |
| `judge(step, errors, tolerances)` | Takes an error and a tolerance for each component. Returns `:accepted` with the worst component, or `:rejected` or `:stuck` with the cause. |
| `report_not_converged(step)` | Rejects a step whose solver failed. |
| `add_stop(tick)` | Makes the run land on that tick. Add stops at any time, in any order. |
| `add_discontinuity(tick)` | The same, and the run restarts there with a short step. Pass `position()` to restart now. |
| `position()`, `covered()`, `end()`, `is_stuck()` | Say where the run is. |
| `tolerance(absolute, relative, before, after)` | Works out the usual mixed tolerance for one component. |

A step has `from`, `to`, `ticks()`, `ends_at_stop` and `limit`, which says what keeps it from being longer. That's `:component(i)`, where i is an index into your errors, or else `:not_converged`, `:first_step`, `:restart`, `:growth`, `:max_step` or `:stop`. The index may come from several steps back, so check it if your number of components can shrink.

If a trial shows an event inside the step, don't judge it. Add a stop or a discontinuity at the event, and ask for the next step again. Do the same if you add a stop at the step's end or less than a step after it, since the step that you hold would then be refused as `:stale_step`. For a stop at its end, the new step covers the same ticks, so you can reuse your trial.

A restart allows a tenth of the length that would have been allowed without it, or `first_step` if that's less, and never less than `min_step`. The stops ahead and the end play no part in that. The step is then evened out like any other.

A call with bad arguments fails with a `Misuse`, and changes nothing.

## Settings
| Setting | Default | Meaning |
|-|-|-|
| `error_order` | required | The power of the length that your error estimate grows with, such as 5 for Dormand-Prince 5(4). |
| `first_step` | required | The length to try first, and the most to try after a discontinuity. |
| `min_step` | 1 | If a step this short is rejected, the run is stuck. Only the approach to a stop makes one shorter. |
| `max_step` | no limit | The longest step. |
| `max_growth` | 5 | How many times longer the allowed length may get at once. A step that follows one cut short by a stop can be a larger multiple of that one. |
| `safety` | 0.8 | The fraction to aim for, of the length that would just meet the tolerance. |
| `filter` | `:balanced` | How the last errors are combined. `:balanced` uses two, and suits explicit methods. `:smooth` uses three, and suits noisy estimates. `:predictive` uses three, and follows a steady trend. |

Choose a tick that's much shorter than any step you expect. A run can be 2^63 - 1 ticks long, which is 292 years of nanoseconds.

## Errors that have a floor
Some estimates never fall below a floor, such as one that counts in a solver's residual. They can pass and still ask for a shorter step every time, and the errors alone can't tell that from a problem that's getting harder.

So an accepted step never cuts the allowed length to under a tenth of the most that it has been since the start, the last rejection or the last restart, or to under `min_step`. One that would doubles it instead, and so does each accepted step after it, until a step is rejected or the run restarts. Then the errors choose the length again. `max_step`, `max_growth` and the holds on growth after a rejection still bound the doubling. Such a run isn't called stuck.

The rule has its limits. A problem that really gets harder may pay one more rejection for each tenfold fall in length. A floor that asks for about the same length again starts no doubling, so it can keep a short step short. If your errors have a floor, you do better to raise `safety` or the tolerance, until the floor is well under `safety` to the power `error_order`, times the tolerance.

## What's proved
For any errors, tolerances and order of calls, including a step that you held while adding stops:
- A step that's judged is accepted exactly when every error is finite and within its tolerance. One that didn't converge is never accepted. A step that was just offered is never refused as stale.
- After a rejection for any cause, the run is stuck, or every step is strictly shorter until one is accepted.
- Between rejections and restarts, the allowed length never falls under a tenth of what it was at any earlier point. A step can be shorter than is allowed, since it's evened out.
- Accepted steps add up exactly to the distance covered.
- No step that's offered or accepted jumps over a stop or the end, or is longer than `max_step`. Its `ends_at_stop` is true exactly when it lands on one.
- If such a step doesn't land on the next stop, it leaves at least its own length, less one tick, before it. A stop that you add after a step was accepted can be any distance on.
- A step that's offered is an equal share of the way to the next stop, in as few steps as the allowed length permits. Unless it lands there, it's over half of `min_step`.
- A discontinuity stays one until it's reached, even if you add a plain stop there. The step after it is no longer than `first_step`, or `min_step` if that's more.
- When an accepted step lands on a discontinuity, the restart allows exactly a tenth of the length that would have been allowed without it, rounded down, or `first_step` if that's less, and never less than `min_step`. Adding a later stop beforehand doesn't change that length.
- The component that a rejection blames really has that fault. The one named on acceptance is one of those passed in, its ratio is right, and no other has a greater one. The same goes for a step that's over tolerance, among the components that are over.
- A step's `limit` only names a component that some call passed in, and is `:stop` exactly when the step lands on one short of the allowed length.
- `next_step` returns none only at the end. A run only gets stuck when a step of `min_step` or less is rejected, and then stays stuck.
- `tolerance` is NaN for a value that isn't finite. Otherwise it's at least `absolute`, if that and `relative` are zero or more.
- A run starts exactly when its span and settings are in range. A call that fails changes nothing.
- The package's own code can't overflow or index out of range.

The claims are in stepsize.stet, and those about a whole run are in proved.stet. They stop at the controller: your error estimates are taken on trust, and so is the library's sorted map not running out of memory.

## What's only tested
- How the allowed length is chosen within those bounds: the filters, the limits on growth and on a single cut, when the length doubles, the size of a retry, and what a restart or a failure to converge forgets. So nothing proves that a run takes a sensible number of steps.
- That a step's `limit` gives the right component or reason, apart from `:stop`.
- Which component is named in a tie, and that one that isn't finite comes first.
- Which `Misuse` a refused call gives, what `Stuck` holds, and their messages.
- The exact value that `tolerance` gives, and the settings' defaults.

The tests include a real integrator on an orbit, a stiff problem and a solution that blows up, and generated runs in which steps are held while stops are added.

## What's checked at run time
A call's arguments: the settings and the span, that a stop isn't behind the run, that a step isn't stale, and that there are errors, each with a tolerance that isn't negative. A failed check is a `Misuse`.
