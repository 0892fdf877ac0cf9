// What a step's `limit` names.

import stepsize { Controller, Filter, Limit, Settings }
import ./helpers { Outcome, far, judge_by, offer, plain }

// Judges the next step with tolerances of 1, and returns what limits the one after it.
fn limit_after(edit run: Controller, errors: [F64]) -> Limit {
  _ = run.judge(offer(run), errors, List.filled(errors.size, 1.0))
  offer(run).limit
}

test "the limiting component is named as it changes" {
  var run = Controller(0, far, plain)
  expect limit_after(edit run, [0.1, 0.9, 0.2]) == :component(1)
  expect limit_after(edit run, [0.1, 0.2, -0.9]) == :component(2)
  expect limit_after(edit run, [3.0, 2.0, 0.2]) == :component(0)

  // The rejection is still what holds the length down.
  expect limit_after(edit run, [0.1, 0.2, 0.1]) == :component(0)
  expect limit_after(edit run, [0.1, 0.9, 0.1]) == :component(1)
  expect limit_after(edit run, [0.1, 0.1, F64.nan()]) == :component(2)
}

test "a limit keeps the index that an earlier step's errors had" {
  var run = Controller(0, far, plain)
  expect limit_after(edit run, [0.1, 0.1, F64.nan()]) == :component(2)
  expect limit_after(edit run, [0.1]) == :component(2)
}

test "no component is blamed when something else sets the length" {
  var run = Controller(0, far, Settings { ..plain, max_step: 100_000 })
  expect offer(run).limit == :first_step
  expect [0.15, 0.0, 0.0, 0.0].map(error => limit_after(edit run, [error]))
    == [:growth, :growth, :growth, :max_step]

  run.add_discontinuity(run.position())
  expect offer(run).limit == :restart
  _ = run.report_not_converged(offer(run))
  expect offer(run).limit == :not_converged
  expect limit_after(edit run, [0.5]) == :not_converged
  run.add_stop(run.position() + 5)
  expect offer(run).limit == :stop
}

test "a stop is the limit only of a step that lands on it early" {
  (stop, limit) = each((999, Limit.stop), (1000, Limit.component(1)), (1001, Limit.component(1)))
  var run = Controller(-1000, far, plain)
  run.add_stop(stop)
  expect limit_after(edit run, [0.5, 1.0]) == limit
}

test "a step only gets shorter for a reason, and its limit names that reason" (
  outcomes: List<Outcome>,
) {
  // The end is so far off that each step has the full length that's allowed.
  settings = Settings {
    error_order: 2.0,
    first_step: 1 << 20,
    min_step: 100,
    max_step: 1 << 28,
    max_growth: each(1.1, 5.0, 100.0),
    filter: each(Filter.all),
  }

  var run = Controller(0, 1 << 62, settings)
  for outcome in outcomes {
    step = offer(run)
    verdict = judge_by(edit run, outcome)
    if verdict is :stuck(_) { break }
    next = offer(run)
    if next.ticks() < step.ticks() {
      // From 4 on, the step could have been over ten times as long, even with the margin.
      expect outcome is :error(-6..=3) | :not_converged
      expect next.limit == if outcome is :not_converged { :not_converged } else { :component(1) }
    }
  }
}
