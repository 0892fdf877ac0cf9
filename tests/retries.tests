// Rejected steps: the retry, the hold on growth after it, and getting stuck.

import stepsize { Cause, Controller, Filter, Reading, Settings, Stuck }
import ./helpers { far, lengths_after, offer, plain, report }

test "a retry is as short as the error asks, within a tenth and nine tenths" {
  (error, retry) = each((2.0, 500), (1.0000001, 900), (1e300, 100), (F64.nan(), 250))
  var run = Controller(0, far, plain)
  expect report(edit run, error) is :rejected(_)
  expect run.position() == 0 and offer(run).ticks() == retry
}

test "the step after a retry is no longer than it" {
  var run = Controller(0, far, plain)
  expect lengths_after(edit run, [2.0, 0.5, 0.5]) == [500, 500, 1000]
}

test "a step that didn't converge is retried at a quarter, and the length comes back slowly" {
  var run = Controller(0, far, plain)
  step = offer(run)
  expect run.report_not_converged(step) == :rejected(:not_converged)
  expect run.report_not_converged(step) fails :stale_step
  expect run.position() == 0 and offer(run).ticks() == 250
  expect lengths_after(edit run, List.filled(9, 0.0))
    == [300, 360, 432, 518, 622, 746, 895, 1074, 2700]
}

test "a breakdown clears the history of errors, whichever filter is used" {
  var run = Controller(0, far, Settings { ..plain, filter: each(Filter.all) })
  _ = lengths_after(edit run, [1.0, 1.0, 1.0])
  _ = if each(false, true) {
    report(edit run, F64.nan())
  } else {
    run.report_not_converged(offer(run))
  }

  // With no history, each length is the last one divided by its error, starting from 250.
  expect lengths_after(edit run, [0.9, 0.9]) == [277, 307]
}

test "a step over tolerance ends the slow growth that follows a breakdown" {
  var run = Controller(0, far, plain)
  _ = run.report_not_converged(offer(run))
  expect lengths_after(edit run, [2.0, 0.5, 0.5]) == [125, 125, 250]
}

test "growth after a breakdown is still held to max_growth" {
  var run = Controller(0, far, Settings { ..plain, max_growth: 1.125 })
  _ = run.report_not_converged(offer(run))
  expect lengths_after(edit run, [0.0]) == [281] and offer(run).limit == :growth
}

test "a solver that only converges up to some length wastes few steps" {
  var run = Controller(0, 1_000_000, Settings { ..plain, filter: each(Filter.all) })
  var accepted = 0, wasted = 0
  while run.next_step() is some(step) {
    if step.ticks() > 700 {
      _ = run.report_not_converged(step)
      wasted += 1
    } else {
      _ = run.judge(step, [0.0], [1.0])
      accepted += 1
    }
  }

  expect wasted * 7 < accepted
}

test "a run is stuck once min_step has been tried, and stays so" {
  var run = Controller(7, far, Settings { ..plain, min_step: 300 })
  expect lengths_after(edit run, [2.0, 2.0]) == [500, 300]
  step = offer(run)
  cause: Cause = :over_tolerance(Reading { component: 1, ratio: 2.0 })
  expect run.judge(step, [0.0, 2.0], [1.0, 1.0]) == :stuck(cause)
  expect run.next_step() fails Stuck { position: 7, ticks: 300, .. }
  expect run.judge(step, [0.0], [1.0]) fails :stale_step
  expect "{Stuck { position: 7, ticks: 300, cause }}"
    == "stuck at tick 7: component 1 is over its tolerance in a step of 300 ticks"
}

test "a solver that never converges gets the run stuck" {
  var run = Controller(0, far, plain), tried = List<Int>()
  while not run.is_stuck() {
    tried.push(offer(run).ticks())
    _ = run.report_not_converged(offer(run))
  }

  expect tried == [1000, 250, 62, 15, 3, 1]
  expect run.next_step() fails Stuck { position: 0, ticks: 1, cause: :not_converged }
}

test "a failure between two close stops gets the run stuck, and no stop or restart frees it" {
  var run = Controller(0, 10_000, Settings { error_order: 2.0, first_step: 1000, min_step: 100 })
  run.add_stop(1000)
  run.add_stop(1002)
  expect report(edit run, 0.0) is :accepted(_)
  expect run.report_not_converged(offer(run)) == :stuck(:not_converged)
  run.add_stop(5000)
  run.add_discontinuity(1000)
  _ = run.next_step() catch stuck {
    expect "{stuck}" == "stuck at tick 1000: the solver didn't converge in a step of 2 ticks"
    return
  }

  panic("the run was freed")
}

test "a stuck run says why" {
  expect "{Stuck { position: 7, ticks: 1, cause: :not_finite(2) }}"
    == "stuck at tick 7: component 2 isn't finite in a step of 1 tick"
  expect "{Stuck { position: 7, ticks: 1, cause: :not_converged }}"
    == "stuck at tick 7: the solver didn't converge in a step of 1 tick"
}
