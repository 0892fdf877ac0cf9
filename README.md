# stepsize
A step size controller for simulators and curve tracers. You estimate a step's error. It accepts or rejects the step, chooses the next one, lands exactly on the stops that you require, and finds events to the tick. Positions and lengths are whole ticks, and you choose what a tick stands for.

In your own project, run `stet add PATH/TO/THIS/FOLDER local/stepsize`. This program then follows y' = -y for two seconds:

```stet
import local/stepsize { Controller, Settings, tolerance }

fn main() {
  // A tick is a microsecond.
  var run = Controller(0, 2_000_000, Settings { error_order: 2.0, first_step: 1000 })
  run.add_stop(1_000_000)

  var y = 1.0
  while run.next_step() is some(step) {  // This fails with Stuck if the run can't go on.
    h = F64(step.ticks()) / 1e6
    rough = y - h * y
    trial = rough + h * h * y / 2.0
    if run.judge(step, [trial - rough], [tolerance(1e-6, 1e-6, y, trial)]) is :accepted(_) {
      y = trial
      if step.ends_at_stop { Console.print("y = {y.to_fixed(4)} at tick {step.to}") }
    }
  }
}
```

It prints `y = 0.3679 at tick 1000000` and `y = 0.1353 at tick 2000000`. demo/main.stet is a longer one, with two components and a discontinuity.

## Calls
| Call | What it does |
|-|-|
| `Controller(start, end, settings)` | Starts a run. It only goes forward, so to integrate backward, let a tick stand for a negative time. |
| `next_step()` | Returns the step to try, or none at the end. It changes nothing. |
| `judge(step, errors, tolerances)` | Takes an error and a tolerance for each component. Returns `:accepted` with the worst component, or `:rejected` or `:stuck` with the cause. |
| `judge_with_signals(step, errors, tolerances, signals)` | The same, and finds events. It may also return `:set_aside`, and its `:accepted` lists the events too. |
| `report_not_converged(step)` | Rejects a step whose solver failed. |
| `add_stop(tick)` | Makes the run land on that tick. Add stops at any time, in any order. |
| `add_discontinuity(tick)` | The same, and the run restarts there with a short step. Pass `position()` to restart now. |
| `set_length(ticks)` | Sets the allowed length, when you know better than the errors. |
| `position()`, `covered()`, `end()`, `is_stuck()` | Say where the run is. |
| `tolerance(absolute, relative, before, after)` | Works out the usual mixed tolerance for one component. |

A step has `from`, `to`, `ticks()`, `ends_at_stop` and `limit`, which says what keeps it from being longer. That's `:component(i)`, where i is an index into your errors, or else `:not_converged`, `:first_step`, `:restart`, `:chosen`, `:growth`, `:max_step`, `:stop` or `:event`. The index may come from several steps back, so check it if your number of components can shrink.

If you add a stop inside a step that you hold, at its end or less than a step after it, ask for the next step again, since the old one would be refused as `:stale_step`. For a stop at its end, the new step covers the same ticks, so you can reuse your trial.

A restart allows a tenth of the length that would have been allowed without it, or `first_step` if that's less, and never less than `min_step`. The stops ahead and the end play no part in that. The step is then evened out like any other.

A call with bad arguments fails with a `Misuse`, and changes nothing.

## Setting the length
If your solver switches to a method that can take much longer steps, or needs shorter ones, call `set_length(ticks)`. It works before the first step too. The length is brought within `min_step` and `max_step`, and `max_growth` doesn't bound it. The next step is evened out as usual, and its limit is `:chosen`, or `:max_step` if you asked for more than that, or `:stop`.

The errors so far are forgotten, and so is any doubling or hold on growth. Later errors then choose the length as usual. A step that you hold is stale if it's longer than the new length, and otherwise you can still judge it.

Two rules still come first, until a step is accepted:
- A retry is strictly shorter than the step that was rejected. If you ask for that step's length or more, you get the usual retry, and its limit is the rejection's cause.
- The step from a discontinuity, or from an event that restarts the run, is no longer than `first_step`, or `min_step` if that's more. If you ask for more, you get that much, and its limit is `:restart`.

Your length isn't kept for later, so in those cases set it once that step is accepted.

A length under 1 is refused, and so is any length during a search for an event. A stuck or finished run stays so.

## Events
If you don't know an event's tick, give the controller a signal that passes through zero there. This ball drops from ten metres:

```stet
import local/stepsize { Controller, Settings, Signal }

fn main() {
  // A tick is a microsecond. max_step is well under the time between two bounces.
  settings = Settings { error_order: 2.0, first_step: 1000, max_step: 100_000 }
  var run = Controller(0, 6_000_000, settings)

  var height = 10.0, speed = 0.0
  while run.next_step() is some(step) {
    h = F64(step.ticks()) / 1e6
    rough = height + speed * h
    trial = rough - 9.81 * h * h / 2.0
    floor = Signal { before: height, after: trial, watch: :falling, restarts: true }
    if run.judge_with_signals(step, [trial - rough], [0.01], [floor]) is :accepted(_, events) {
      height = trial
      speed -= 9.81 * h
      if not events.is_empty() {
        height = -height  // It's just under the floor, and has to start above it to fall again.
        speed *= -0.8
        Console.print("bounce at tick {step.to}")
      }
    }
  }
}
```

It prints bounces at ticks 1427844, 3712396 and 5540040.

A signal rises if it starts under zero and ends at zero or more, and falls if it starts over zero and ends at zero or less. `watch` is `:rising`, `:falling` or by default `:either`. A trial *crosses* if any signal does what it's watched for. Errors come first, so a trial that fails on them is rejected whatever its signals' values. Otherwise a value that isn't finite is refused.

A trial that passes and crosses is `:set_aside`, unless it's one tick long. The run stays where it is, and a search begins. Its trials have the limit `:event`, aren't evened out, and may be under `min_step`. One is accepted when it crosses, and is one tick long or one tick longer than a trial that didn't. So the right trial may be offered twice, and if it no longer crosses, it's accepted with no event.

`:accepted(worst, events)` has an `Event` for each signal that crossed, in order, with its index in `signal` and its `direction`. The run goes on as if the step had landed on a stop, or on a discontinuity if one of those signals `restarts`. `ends_at_stop` is still only true at your own stops and the end.

Counting the first and the last, a search takes at most 2b + 4 trials, where b is the number of binary digits in the first one's length. No search can be quick for every signal. In a step of up to a billion ticks, a signal of these kinds usually takes a dozen trials or fewer, and 16 at most. Here s goes from 0 to 1 over the step, and the event is at about r.
- A line, a parabola, or a line cubed or to the fifth power.
- An exponential that reaches a level, the gap between two exponentials, or a line times one, such as (r - s)e^(ks). The step may be up to 30 time constants long.
- A body that's thrown or leaves from rest just above its floor, such as 1e-15 + s²(r - s). That may also grow or decay, by up to five time constants.

Other smooth signals mostly do as well, but that isn't promised. Expect more trials for one that jumps, or is flat or vertical at its root. A signal of any kind takes more if it's noisy, or if your ticks are so fine that its value, as a float, stays the same for many of them.

If several signals cross in a step, the search follows whichever seems earliest, and may take a few more trials. The controller's own work on a trial grows in step with the number of signals, whatever their shapes.

During a search, `judge` and `set_length` are refused, and so is another number of signals. A rejection ends the search. So does a restart that takes effect, or a stop or discontinuity that you add strictly inside the shortest trial that crossed, and the trial that you hold is then stale.

The search has its limits:
- A signal that crosses and returns within one step is missed. Set `max_step` under the shortest time between crossings.
- Trials that are set aside aren't remembered once their search ends. So an earlier event or stop can make a crossing go missing, even one that a trial showed, if the next step passes over both it and the signal's return. With a `max_step` of 1,000, (t - 600.5)(t - 1,100.5) has two events, but another signal's event at tick 300 hides both. The remedy is the same, and a `max_step` of 400 finds all three.
- Of several crossings by one signal in one step, a later one may be found.
- A signal that starts a step at zero neither rises nor falls in it. So an event that lands exactly on zero hides that signal's next one, if that comes in the very next step. The same bound on `max_step` prevents that too.
- A trial of `min_step` or less that's rejected gets the run stuck, like any other step. So your solver has to cope with steps as short as one tick.

**Events can pile up.** A ball that loses speed at each bounce bounces ever more often, and the controller finds every bounce. If you let the one above run for 13 seconds, it bounces over 16,000 times, and is still going. It's up to you to bring it to rest, for example by holding it on the floor and no longer watching its signal once its speed is small.

## Settings
| Setting | Default | Meaning |
|-|-|-|
| `error_order` | required | The power of the length that your error estimate grows with, such as 5 for Dormand-Prince 5(4). |
| `first_step` | required | The length to try first, and the most to try after a discontinuity. |
| `min_step` | 1 | If a step this short is rejected, the run is stuck. Only the approach to a stop, or the search for an event, makes one shorter. |
| `max_step` | no limit | The longest step. |
| `max_growth` | 5 | How many times longer the allowed length may get at once. A step that follows one cut short by a stop can be a larger multiple of that one. |
| `safety` | 0.8 | The fraction to aim for, of the length that would just meet the tolerance. |
| `filter` | `:balanced` | How the last errors are combined. `:balanced` uses two, and suits explicit methods. `:smooth` uses three, and suits noisy estimates. `:predictive` uses three, and follows a steady trend. |

Choose a tick that's much shorter than any step you expect. A run can be 2^63 - 1 ticks long, which is 292 years of nanoseconds.

## Errors that have a floor
Some estimates never fall below a floor, such as one that counts in a solver's residual. They can pass and still ask for a shorter step every time, and the errors alone can't tell that from a problem that's getting harder.

So an accepted step never cuts the allowed length to under a tenth of the most that it has been since the start, the last rejection, the last restart or the last length that you set, or to under `min_step`. One that would doubles it instead, and so does each accepted step after it, until a step is rejected, the run restarts or you set a length. Then the errors choose the length again. `max_step`, `max_growth` and the holds on growth after a rejection still bound the doubling. Such a run isn't called stuck.

The rule has its limits:
- A problem that really gets harder may pay one more rejection for each tenfold fall in length.
- A floor that asks for about the same length again starts no doubling, so it can keep a short step short. At order 5, a floor of just 0.011 of the tolerance holds a run at one tick for ever once it gets there, and the run isn't called stuck. One failure between two close stops can take it there.
- Regular stops make a floor far more costly. Evening out shortens each step, and the floor then never asks for enough to fit in one step fewer. At order 5, from a first step of 1,000, a floor of 0.3 takes 1,290 steps to cover a billion ticks. With a stop every million ticks it takes 57,585, though one step for each stop would pass.

To avoid the last two, raise the tolerance or `safety` until the floor is **under (`safety` / 2) to the power `error_order`, times the tolerance.** At order 5 with the default `safety`, 0.01 of the tolerance is enough, and the run with those stops then takes 1,029 steps. Such a floor asks for over twice the step that was taken, which outweighs any rounding or evening out. If you can't get it that low, call `set_length` with the length that you know will pass, whenever the steps fall well short of it.

## What's proved
These hold for any errors, tolerances, signals and order of calls, even if you hold a step while you add stops or set lengths. The *allowed length* is the most that the next step may be, before it's evened out. The end counts as a stop.

Verdicts:
- A step that's judged is accepted or set aside exactly when every error is finite and within its tolerance. One that didn't converge is never accepted.
- A step that was just offered is never refused as stale.
- After a rejection, the run is stuck, or every step is strictly shorter until one is accepted.
- A run only gets stuck when a step of `min_step` or less is rejected, even one that a stop or a search cut short. It then stays stuck.
- The component that a rejection blames really has that fault.
- An acceptance names the component that came nearest to its tolerance, and a rejection for being over tolerance names the one that's furthest over. Both give its true ratio of error to tolerance.

Steps and stops:
- Accepted steps add up exactly to the distance covered, and `next_step` returns none only at the end.
- No step that's offered or accepted jumps over a stop, or is longer than `max_step`. Its `ends_at_stop` is true exactly when it lands on a stop.
- Outside a search, no step leaves a sliver. It lands on the next stop, or leaves at least its own length, less one tick, to go. You can still make a short step by adding a stop just ahead of the run.
- Outside a search, a step that's offered is an equal share of the way to the next stop, in as few steps as the allowed length permits. Unless it lands there, it's over half of `min_step`.
- A step's `limit` is `:event` exactly during a search. Otherwise it's `:stop` exactly when the step lands on a stop and is shorter than the allowed length. It only names a component that some call passed in.

Lengths and restarts:
- The allowed length never falls under a tenth of the most that it has been since the start, the last rejection, the last restart or the last length that you set.
- A discontinuity stays one until it's reached, even if you add a plain stop there. The step after it is no longer than `first_step`, or `min_step` if that's more.
- When a step lands on a discontinuity, the allowed length becomes a tenth of what it would have been, rounded down. That's capped at `first_step`, and then raised to `min_step` if it's less. Later stops don't change it.
- `set_length` is refused exactly for a length under 1, or during a search. It never moves the run, loses a stop, changes a setting or frees a stuck run.
- `set_length` makes your length the allowed one, within `min_step` and `max_step`, unless that's too long for a retry or for the step from a discontinuity. Either way it forgets the errors so far, any doubling and any hold on growth.
- `set_length` makes a step that you hold stale exactly if it's longer than the new allowed length.

Events:
- A step that crosses is only accepted if it's one tick long, or the trial one tick shorter in the same search didn't cross.
- An acceptance lists exactly the signals that crossed, in order, with their directions.
- Only a trial that crosses starts a search. A search takes at most 2b + 4 trials, where b is the number of binary digits in the first one's length.
- A search ends early on a rejection, or if you add a stop strictly inside the shortest trial that crossed. A restart ends it too, unless the run has only just started or restarted. Other stops leave it going.
- A trial that's set aside changes nothing but the search. After an event, the run is as it would be if that step had landed on a stop, or on a discontinuity if the event restarts.

Calls:
- A run starts exactly when its span and settings are in range. A call that fails changes nothing.
- `tolerance` is NaN if `before` or `after` isn't finite. Otherwise it's at least `absolute`, if that and `relative` are zero or more.
- The package's own code can't overflow an integer or index out of range.

The proofs take your errors and signals on trust, and only see a signal at a trial's two ends. So they don't say that every event is found, or that the one found is the first. They also assume that the standard library's sorted map doesn't run out of memory.

The claims are in stepsize.stet, and those about a whole run are in proved.stet.

## What's only tested
- How the allowed length is chosen within those bounds: the filters, the limits on growth and on a single cut, when the length doubles, the size of a retry, and what a restart or a failure to converge forgets. So nothing proves that a run takes a sensible number of steps.
- Which length you get if the one that you set is too long for a retry or a discontinuity, and that a run goes on from a length that you set just as a new run would.
- That a run in which you set no length isn't affected by the rules for setting one.
- That a step's `limit` gives the right component or reason, apart from `:stop` and `:event`.
- That a floor under the advised bound never keeps the steps short.
- That the kinds of signal listed under Events take 16 trials at most, and how long a run with many signals takes.
- Which component is named in a tie, and that one that isn't finite comes first.
- Which `Misuse` a refused call gives, what `Stuck` holds, and their messages.
- The exact value that `tolerance` gives, and the settings' defaults.

The tests include a real integrator on an orbit, a stiff problem and a solution that blows up, generated runs in which steps are held while stops are added and lengths are set, and generated searches that are compared with a model and with a run that has no signals.

## What's checked at run time
A call's arguments: the settings and the span, that a stop isn't behind the run, that a step isn't stale, that there are errors, each with a tolerance that isn't negative, that a passing trial's signals are finite, that a search keeps its number of signals, and that a length is at least 1 and isn't set during a search. A failed check is a `Misuse`.
