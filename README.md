# stepsize
This package chooses the step lengths for a simulator or a curve tracer. You try a step and estimate its error. The controller accepts or rejects the step, chooses the next one, and lands exactly on the stops that you require. It can also find the tick at which an event happens.

## A first run
In your own project, run `stet add PATH/TO/THIS/FOLDER local/stepsize`. This program then follows y' = -y for two seconds:

```stet
import local/stepsize { Controller, Settings, tolerance }

fn main() {
  // A tick is a microsecond.
  var run = Controller(0, 2_000_000, Settings { error_order: 2.0, first_step: 1000 })
  run.add_stop(1_000_000)

  var y = 1.0
  while run.next_step() is some(step) {  // This fails with Stuck if the run can't go on.
    h = F64(step.ticks()) / 1e6
    rough = y - h * y
    trial = rough + h * h * y / 2.0
    if run.judge(step, [trial - rough], [tolerance(1e-6, 1e-6, y, trial)]) is :accepted(_) {
      y = trial
      if step.ends_at_stop { Console.print("y = {y.to_fixed(4)} at tick {step.to}") }
    }
  }
}
```

It prints `y = 0.3679 at tick 1000000` and `y = 0.1353 at tick 2000000`. Notice that it only keeps a trial's result if the step is accepted. demo/main.stet is a longer example, with two components and a discontinuity.

## How a step is chosen
Positions and lengths are whole *ticks*, and you choose what a tick stands for. Make it much shorter than any step you expect. A run can be 2^63 - 1 ticks long, which is 292 years of nanoseconds. It only goes forward, so to integrate backward, let a tick stand for a negative time.

From your last few errors, the controller works out the *allowed length*, which is the most that the next step may be. The step is then *evened out*: the way to the next stop is divided into as few equal steps as that length permits. If 100 ticks are allowed and 101 are left, you get steps of 51 and 50, and never 100 and 1. The end counts as a stop.

A rejected step is retried shorter. If it was already `min_step` or less, the run is *stuck*. That's final, so to go on, start a new controller from there.

At a discontinuity the run *restarts*. It forgets its errors, and allows a tenth of the length that it would have, but no more than `first_step` and no less than `min_step`.

## Calls
| Call | What it does |
|-|-|
| `Controller(start, end, settings)` | Starts a run. |
| `next_step()` | Returns the step to try, or none at the end. It changes nothing. |
| `judge(step, errors, tolerances)` | Takes an error and a tolerance for each component. Returns `:accepted` with the worst component, or `:rejected` or `:stuck` with the cause. |
| `judge_with_signals(step, errors, tolerances, signals)` | Does the same, and finds events. |
| `report_not_converged(step)` | Rejects a step whose solver failed. |
| `add_stop(tick)` | Makes the run land on that tick. Add stops at any time, in any order. |
| `add_discontinuity(tick)` | Adds a stop at which the run restarts. Pass `position()` to restart now. |
| `set_length(ticks)` | Sets the allowed length, within `min_step` and `max_step`, and forgets the errors so far. Use it when your solver changes its method. |
| `position()`, `covered()`, `end()`, `is_stuck()` | Say where the run is. |
| `tolerance(absolute, relative, before, after)` | Works out the usual mixed tolerance for one component. |

A step has `from`, `to`, `ticks()`, `ends_at_stop` and `limit`, which says what keeps it from being longer. That's `:component(i)`, where i is an index into your errors, or else `:not_converged`, `:first_step`, `:restart`, `:chosen`, `:growth`, `:max_step`, `:stop` or `:event`.

Each call checks its arguments as it runs. If they're bad, it fails with a `Misuse` and changes nothing.

## Settings
| Setting | Default | Meaning |
|-|-|-|
| `error_order` | required | The power of the length that your error estimate grows with, such as 5 for Dormand-Prince 5(4). |
| `first_step` | required | The length to try first, and the most to try after a discontinuity. |
| `min_step` | 1 | The least that the allowed length can be. Only a stop or the search for an event makes a step shorter. |
| `max_step` | no limit | The longest step. |
| `max_growth` | 5 | How many times longer the allowed length may get after one step. A step that follows one cut short by a stop can be a larger multiple of that one. |
| `safety` | 0.8 | The fraction to aim for, of the length that would just meet the tolerance. |
| `filter` | `:balanced` | How the last errors are combined. `:balanced` uses two, and suits explicit methods. `:smooth` uses three, and suits noisy estimates. `:predictive` uses three, and follows a steady trend. |

## Events
If you don't know an event's tick, give the controller a signal that passes through zero there. This ball drops from ten metres:

```stet
import local/stepsize { Controller, Settings, Signal }

fn main() {
  // A tick is a microsecond. max_step is well under the time between two bounces.
  settings = Settings { error_order: 2.0, first_step: 1000, max_step: 100_000 }
  var run = Controller(0, 6_000_000, settings)

  var height = 10.0, speed = 0.0
  while run.next_step() is some(step) {
    h = F64(step.ticks()) / 1e6
    rough = height + speed * h
    trial = rough - 9.81 * h * h / 2.0
    floor = Signal { before: height, after: trial, watch: :falling, restarts: true }
    if run.judge_with_signals(step, [trial - rough], [0.01], [floor]) is :accepted(_, events) {
      height = trial
      speed -= 9.81 * h
      if not events.is_empty() {
        height = -height  // It's just under the floor, and has to start above it to fall again.
        speed *= -0.8
        Console.print("bounce at tick {step.to}")
      }
    }
  }
}
```

It prints bounces at ticks 1427844, 3712396 and 5540040.

A signal rises if it starts under zero and ends at zero or more, and falls if it starts over zero and ends at zero or less. `watch` is `:rising`, `:falling` or by default `:either`, and a trial *crosses* if any signal does what it's watched for.

If a trial of over one tick passes and crosses, it's `:set_aside`, and a *search* begins. The run stays where it is, and offers trials with the limit `:event` until one ends on the event's tick. Judge them with the same signals. `:accepted(worst, events)` then has an `Event` for each signal that crossed, in order, with its index in `signal` and its `direction`. The run goes on as if it had landed on a stop, or on a discontinuity if one of those signals `restarts`.

## What's proved
These hold for any errors, tolerances, signals and order of calls:
- **A step over tolerance is never accepted.** A step passes exactly when every error is finite and within its tolerance, and one that didn't converge never does.
- **A retry is strictly shorter, or the run is stuck.** It only gets stuck when a step of `min_step` or less is rejected.
- **Accepted steps add up exactly to the distance covered,** and `next_step` returns none only at the end.
- **No step jumps over a stop,** or is longer than `max_step`. Outside a search, each step that's offered is evened out.
- **The step from a discontinuity is short.** It's no longer than `first_step`, or `min_step` if that's more.
- **A crossing is narrowed down to one tick.** A trial that crosses is only accepted if it's one tick long, or the trial one tick shorter didn't cross. A search takes at most 2b + 4 trials, where b is the number of binary digits in the first one's length.

It's also proved that a component which is blamed really has that fault, that an acceptance lists exactly the signals that crossed, that a step onto a discontinuity leaves the allowed length described above, that a call which fails changes nothing, and that the package's own code can't overflow an integer or index out of range. Each call's claims are in stepsize.stet, and proved.stet has a function for each rule about a whole run.

The proofs take your errors and signals on trust, and only see a signal at a trial's two ends. So they don't say that every event is found, or that the one found is the first. They also assume that the standard library's sorted map doesn't run out of memory.

## What's only tested
Nothing proves that a run takes a sensible number of steps. The filters, the limits on growth and on a single cut, the doubling, the size of a retry and what a restart or a failure forgets are only tested. So are the remedies, counts and costs under Limits.

Some details are only tested too: the reason that a step's `limit` gives, apart from `:stop` and `:event`; which component is named in a tie, and that one that isn't finite comes first; which length you get if you set too long a one; the contents of a `Misuse` or a `Stuck`; the exact value of `tolerance`; and the defaults.

The tests, in tests/, run a real integrator on an orbit, a stiff problem and a solution that blows up. They also check generated runs against the rules, and generated searches against a model.

## Limits
### Steps and lengths
- **A step that you hold can go stale.** It's refused as `:stale_step` if you add a stop inside it, at its end or less than a step after it, or if a restart or `set_length` allows less than its length. Ask for the next step again. After a stop at its end, the new step covers the same ticks, so you can reuse your trial.
- **A stop just ahead of the run makes a short step.** If a step of `min_step` or less is rejected, the run is stuck, even if a stop or a search is what cut it short. So your solver has to cope with steps as short as one tick.
- **`set_length` can't lengthen a retry to the rejected length, or the step from a discontinuity past `first_step`.** If you ask for that, you get the usual retry, or the longer of `first_step` and `min_step`, and the step's `limit` says why. Your length isn't kept for later, so set it once that step is accepted.
- **The index in a `limit` may come from several steps back.** Check it if your number of components can shrink.

### Errors that have a floor
Some estimates never fall below a floor, such as one that counts in a solver's residual. They can pass and still ask for a shorter step every time. So errors that pass never cut the allowed length to under `min_step`, or to under a tenth of the most that it has been since the start or the last rejection, restart or `set_length`. Those two bounds are proved. An error that asks for less doubles the length instead, as does each step after it, until the next rejection, restart or `set_length`.

- **A problem that really gets harder** may pay one more rejection for each tenfold fall in length.
- **A run whose right length is just under `min_step` can waste a third of its solves,** since the length keeps doubling and being rejected. At order 2, with `min_step` 100 and an error of (ticks / 110)², a million ticks take 10,000 steps and 4,999 rejections. Lower `min_step` to well under the length that your errors ask for. At 50, that run has no rejections.
- **A floor can keep a short step short,** if it asks for about the same length again. At order 5, a floor of 0.011 of the tolerance holds a run at one tick for ever, and it isn't called stuck. One failure between two close stops can take it there.
- **Regular stops make a floor far more costly.** At order 5, a floor of 0.3 takes 1,290 steps to cover a billion ticks from a first step of 1,000, and 57,585 with a stop every million ticks.

To avoid the last two, raise the tolerance or `safety` until the floor is under (`safety` / 2) to the power `error_order`, times the tolerance. At order 5 with the default `safety`, 0.01 of the tolerance is enough. If you can't get it that low, call `set_length` with a length that you know will pass, whenever the steps fall well short of it.

### Finding events
A crossing can be missed in three ways. To prevent them all, set `max_step` under the shortest time between crossings.
- A signal may cross and return within one step. If it crosses several times in one, a later crossing may be the one that's found.
- An earlier event or stop can hide a crossing, even one that a trial showed, if the next step passes over both it and the signal's return. With a `max_step` of 1,000, (t - 600.5)(t - 1,100.5) has two events, but another signal's event at tick 300 hides both.
- A signal that starts a step at zero doesn't cross in it. So an event that lands exactly on zero hides that signal's next one, if that comes in the very next step.

**Events can pile up.** A ball that loses speed bounces ever more often, and the one above bounces over 16,000 times in 13 seconds. It's up to you to bring it to rest, for example by no longer watching its signal once its speed is small.

**A search can be cut short.** A rejection ends it. So does a stop that you add inside the shortest trial that crossed, or a restart, unless the run has only just started or restarted. Ask for the next step again. While a search goes on, `judge`, `set_length` and another number of signals are refused.

**No search is quick for every signal.** In a step of up to a billion ticks, these kinds usually take a dozen trials or fewer, and 16 at most. Here s goes from 0 to 1 over the step, and the event is at about r.
- A line, a parabola, or a line cubed or to the fifth power.
- An exponential that reaches a level, the gap between two exponentials, or a line times one, such as (r - s)e^(ks). The step may be up to 30 time constants long.
- A body that's thrown or leaves from rest just above its floor, such as 1e-15 + s²(r - s). That may also grow or decay, by up to five time constants.

Other smooth signals mostly do as well, but that isn't promised. Expect more trials if a signal jumps, is noisy, is flat or vertical at its root, or stays the same float for many ticks, and a few more if several cross in one step. The controller's own work on a trial grows in step with the number of signals.
