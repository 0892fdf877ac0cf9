// With an order of 1 and no margin, half the tolerance asks for twice the length.
const plain = Settings { error_order: 1.0, first_step: 1000, safety: 1.0 }

// So far off that evening out the approach to it changes no step.
const far = 1 << 60

fn Controller.step(self) -> Step { @next_step() else panic("the run has ended") }

// Judges the next step by one error, with a tolerance of 1.
fn Controller.report(edit self, error: F64) -> Verdict { @judge(@step(), [error], [1.0]) }

// The length of the step that follows each error.
fn Controller.lengths_after(edit self, errors: [F64]) -> List<Int> {
  var lengths = List<Int>()
  for error in errors {
    _ = @report(error)
    lengths.push(@step().ticks())
  }

  lengths
}

test "a step within tolerance moves the run, and sets the next length" {
  var run = Controller(-300, far, plain)
  expect run.report(0.5) == :accepted(Reading { component: 0, ratio: 0.5 })
  expect run.position() == 700 and run.covered() == 1000
  expect run.step().ticks() == 2000
}

test "the order and the margin scale the next length" {
  var run = Controller(0, far, Settings { error_order: 2.0, first_step: 1000, safety: 0.75 })
  expect run.lengths_after([0.25]) == [1500]
}

test "one stray error moves the length less once there are others to go by" {
  (filter, length) = each((Filter.balanced, 2297), (Filter.smooth, 1189), (Filter.predictive, 1587))
  var run = Controller(0, far, Settings { ..plain, filter })
  expect run.lengths_after([1.0, 1.0, 0.25]) == [1000, 1000, length]
}

test "growth is held to max_growth and max_step" {
  var run = Controller(0, far, Settings { ..plain, max_growth: 2.0, max_step: 5000 })
  expect run.lengths_after([0.0, 0.0, 0.0, 0.0]) == [2000, 4000, 5000, 5000]
}

test "an accepted step cuts the length to a fifth at most, whatever trend the filter sees" {
  var run = Controller(0, far, Settings { ..plain, filter: :predictive })
  expect run.lengths_after([1.0, 1.0, 1e300, 1.0]) == [1000, 1000, 100, 20]
}

test "an accepted step cuts the length to a fifth at most, whatever margin is asked for" {
  var run = Controller(0, far, Settings { ..plain, first_step: 100_000_000, safety: 0.01 })

  // The rejections let the length go on falling. By the last step, the filter has three headrooms
  // of a tenth, and 0.1 ^ (2 / 5) is 0.3981.
  expect run.lengths_after([1.0, 2.0, 1.0, 2.0, 1.0])
    == [20_000_000, 2_000_000, 400_000, 40_000, 15_924]
}

test "a downward trend stops cutting the length once the errors are negligible" {
  var run = Controller(0, far, Settings { ..plain, first_step: 1_000_000, filter: :predictive })
  expect run.lengths_after([1.0, 1.0, 1e300, 1.0]) == [1_000_000, 1_000_000, 100_000, 20_000]

  // It's still the component that was rejected that keeps the step this short.
  expect run.lengths_after([0.0]) == [20_000] and run.step().limit == :component(0)
  expect run.lengths_after([0.0]) is [next] and next > 20_000 and run.step().limit == :growth
}

test "first_step is brought within the bounds" {
  expect Controller(0, far, Settings { ..plain, max_step: 10 }).step().ticks() == 10
  expect Controller(0, far, Settings { ..plain, min_step: 5000 }).step().ticks() == 5000
}

test "a step of one tick can grow a little at a time" {
  var run = Controller(0, far, Settings { ..plain, first_step: 1, max_growth: 1.5 })
  expect run.lengths_after([0.0, 0.0, 0.0, 0.0]) == [1, 2, 3, 5]
}

test "a retry is as short as the error asks, within a tenth and nine tenths" {
  (error, retry) = each((2.0, 500), (1.0000001, 900), (1e300, 100), (F64.nan(), 250))
  var run = Controller(0, far, plain)
  expect run.report(error) is :rejected(_)
  expect run.position() == 0 and run.step().ticks() == retry
}

test "a run is stuck once min_step has been tried, and stays so" {
  var run = Controller(7, far, Settings { ..plain, min_step: 300 })
  expect run.lengths_after([2.0, 2.0]) == [500, 300]
  step = run.step()
  cause: Cause = :over_tolerance(Reading { component: 1, ratio: 2.0 })
  expect run.judge(step, [0.0, 2.0], [1.0, 1.0]) == :stuck(cause)
  expect run.next_step() fails Stuck { position: 7, ticks: 300, .. }
  expect run.judge(step, [0.0], [1.0]) fails :stale_step
  expect "{Stuck { position: 7, ticks: 300, cause }}"
    == "stuck at tick 7: component 1 is over its tolerance in a step of 300 ticks"
}

test "a failure between two close stops gets the run stuck, and no stop or restart frees it" {
  var run = Controller(0, 10_000, Settings { error_order: 2.0, first_step: 1000, min_step: 100 })
  run.add_stop(1000)
  run.add_stop(1002)
  expect run.report(0.0) is :accepted(_)
  expect run.report_not_converged(run.step()) == :stuck(:not_converged)
  run.add_stop(5000)
  run.add_discontinuity(1000)
  _ = run.next_step() catch stuck {
    expect "{stuck}" == "stuck at tick 1000: the solver didn't converge in a step of 2 ticks"
    return
  }

  panic("the run was freed")
}

test "errors that can't be judged are refused" {
  var run = Controller(0, far, plain)
  expect run.judge(run.step(), [], []) fails :no_components
  expect run.judge(run.step(), [0.0, 0.0], [1.0]) fails :sizes_differ
  expect run.judge(run.step(), [0.0, 0.0], [1.0, -1.0]) fails :negative_tolerance(1)
}

test "a tolerance of zero isn't refused as negative" {
  var run = Controller(0, far, plain)
  zero = each(0.0, -0.0)
  expect run.judge(run.step(), [0.0], [zero]) is :accepted(_)
  expect run.judge(run.step(), [5e-324], [zero]) is :rejected(:over_tolerance(_))
}

test "a run may be empty, but can't go backward or be too long to count" {
  expect Controller(5, 5, plain).next_step() is none
  expect Controller(5, 4, plain) fails :bad_span
  expect Controller(-1, Int.max_value(), plain) fails :bad_span
}

fn refusal(settings: Settings) -> Text {
  _ = Controller(0, far, settings) catch misuse { return "{misuse}" }
  "none"
}

test "a bad setting is named" {
  bad = each(0.0, -1.0, F64.nan(), F64.infinity())
  expect refusal(Settings { ..plain, error_order: bad })
    == "error_order has to be finite and over 0"
  expect refusal(Settings { ..plain, max_growth: bad + 1.0 })
    == "max_growth has to be finite and over 1"
  expect refusal(Settings { ..plain, safety: bad }) == "safety has to be over 0 and at most 1"
  expect refusal(Settings { ..plain, first_step: 0 }) == "first_step has to be at least 1"
  expect refusal(Settings { ..plain, min_step: 0 }) == "min_step has to be at least 1"
  expect refusal(Settings { ..plain, min_step: 2, max_step: 1 })
    == "max_step has to be at least min_step"
}

test "the defaults are those in the README" {
  settings = Settings { error_order: 1.0, first_step: 1000 }
  expect settings.min_step == 1 and settings.max_step == Int.max_value()
  expect settings.max_growth == 5.0 and settings.safety == 0.8 and settings.filter == :balanced
}

test "a refusal says what was wrong" {
  (misuse, message) = each(
    (Misuse.bad_span, "the end has to be from 0 to 2^63 - 1 ticks after the start"),
    (Misuse.stop_is_behind(7), "the run has already passed tick 7"),
    (Misuse.stale_step, "that step no longer fits the run, so ask for the next one"),
    (Misuse.no_components, "a step needs at least one error to be judged by"),
    (Misuse.sizes_differ, "there has to be one tolerance for each error"),
    (Misuse.negative_tolerance(2), "the tolerance of component 2 is negative"),
    (Misuse.signal_not_finite(2), "signal 2 isn't finite"),
    (Misuse.search_needs_signals(1), "a trial of this search has to be judged with 1 signal"),
    (Misuse.bad_length, "a length has to be at least 1"),
    (Misuse.search_in_progress, "the length can't be set during a search for an event"),
  )
  expect "{misuse}" == message
}

test "a stuck run says why" {
  expect "{Stuck { position: 7, ticks: 1, cause: :not_finite(2) }}"
    == "stuck at tick 7: component 2 isn't finite in a step of 1 tick"
  expect "{Stuck { position: 7, ticks: 1, cause: :not_converged }}"
    == "stuck at tick 7: the solver didn't converge in a step of 1 tick"
}

test "the step after a retry is no longer than it" {
  var run = Controller(0, far, plain)
  expect run.lengths_after([2.0, 0.5, 0.5]) == [500, 500, 1000]
}

test "a step that didn't converge is retried at a quarter, and the length comes back slowly" {
  var run = Controller(0, far, plain)
  step = run.step()
  expect run.report_not_converged(step) == :rejected(:not_converged)
  expect run.report_not_converged(step) fails :stale_step
  expect run.position() == 0 and run.step().ticks() == 250
  expect run.lengths_after(List.filled(9, 0.0)) == [300, 360, 432, 518, 622, 746, 895, 1074, 2700]
}

test "a breakdown clears the history of errors, whichever filter is used" {
  var run = Controller(0, far, Settings { ..plain, filter: each(Filter.all) })
  _ = run.lengths_after([1.0, 1.0, 1.0])
  _ = if each(false, true) { run.report(F64.nan()) } else { run.report_not_converged(run.step()) }

  // With no history, each length is the last one divided by its error, starting from 250.
  expect run.lengths_after([0.9, 0.9]) == [277, 307]
}

test "a step over tolerance ends the slow growth that follows a breakdown" {
  var run = Controller(0, far, plain)
  _ = run.report_not_converged(run.step())
  expect run.lengths_after([2.0, 0.5, 0.5]) == [125, 125, 250]
}

test "growth after a breakdown is still held to max_growth" {
  var run = Controller(0, far, Settings { ..plain, max_growth: 1.125 })
  _ = run.report_not_converged(run.step())
  expect run.lengths_after([0.0]) == [281] and run.step().limit == :growth
}

test "a solver that never converges gets the run stuck" {
  var run = Controller(0, far, plain), tried = List<Int>()
  while not run.is_stuck() {
    tried.push(run.step().ticks())
    _ = run.report_not_converged(run.step())
  }

  expect tried == [1000, 250, 62, 15, 3, 1]
  expect run.next_step() fails Stuck { position: 0, ticks: 1, cause: :not_converged }
}

test "a solver that only converges up to some length wastes few steps" {
  var run = Controller(0, 1_000_000, Settings { ..plain, filter: each(Filter.all) })
  var accepted = 0, wasted = 0
  while run.next_step() is some(step) {
    if step.ticks() > 700 {
      _ = run.report_not_converged(step)
      wasted += 1
    } else {
      _ = run.judge(step, [0.0], [1.0])
      accepted += 1
    }
  }

  expect wasted * 7 < accepted
}

// Judges the next step with tolerances of 1, and returns what limits the one after it.
fn Controller.limit_after(edit self, errors: [F64]) -> Limit {
  _ = @judge(@step(), errors, List.filled(errors.size, 1.0))
  @step().limit
}

test "the limiting component is named as it changes" {
  var run = Controller(0, far, plain)
  expect run.limit_after([0.1, 0.9, 0.2]) == :component(1)
  expect run.limit_after([0.1, 0.2, -0.9]) == :component(2)
  expect run.limit_after([3.0, 2.0, 0.2]) == :component(0)

  // The rejection is still what holds the length down.
  expect run.limit_after([0.1, 0.2, 0.1]) == :component(0)
  expect run.limit_after([0.1, 0.9, 0.1]) == :component(1)
  expect run.limit_after([0.1, 0.1, F64.nan()]) == :component(2)
}

test "a limit keeps the index that an earlier step's errors had" {
  var run = Controller(0, far, plain)
  expect run.limit_after([0.1, 0.1, F64.nan()]) == :component(2)
  expect run.limit_after([0.1]) == :component(2)
}

test "no component is blamed when something else sets the length" {
  var run = Controller(0, far, Settings { ..plain, max_step: 100_000 })
  expect run.step().limit == :first_step
  expect [0.15, 0.0, 0.0, 0.0].map(error => run.limit_after([error]))
    == [:growth, :growth, :growth, :max_step]

  run.add_discontinuity(run.position())
  expect run.step().limit == :restart
  _ = run.report_not_converged(run.step())
  expect run.step().limit == :not_converged
  expect run.limit_after([0.5]) == :not_converged
  run.add_stop(run.position() + 5)
  expect run.step().limit == :stop
}

test "a stop is the limit only of a step that lands on it early" {
  (stop, limit) = each((999, Limit.stop), (1000, Limit.component(1)), (1001, Limit.component(1)))
  var run = Controller(-1000, far, plain)
  run.add_stop(stop)
  expect run.limit_after([0.5, 1.0]) == limit
}

test "a headroom that underflows to zero doesn't poison the filter" {
  var run =
    Controller(0, Int.max_value(), Settings { ..plain, first_step: 1 << 62, safety: 5e-324 })
  run.add_stop((1 << 62) + 1)
  lengths = run.lengths_after([1.0, 1.0, 1.0, 1.0])
  expect lengths.all(length => length > 1 << 40)

  // The length is doubling by now, so it takes a rejection to hear from the filter again.
  expect run.lengths_after([2.0, 1.0]) is [retry, next]
    and (F64(next) / F64(retry)).is_near(0.3981, 0.01)
}

test "a relative tolerance goes by the larger value, and rejects an overflow" {
  expect tolerance(1.0, 0.5, -8.0, 2.0) == 5.0 and tolerance(1.0, 0.5, 2.0, -8.0) == 5.0
  var run = Controller(0, far, plain)
  overflowed = tolerance(1.0, 0.5, 2.0, F64.infinity())
  expect run.judge(run.step(), [0.0], [overflowed]) == :rejected(:not_finite(0))
}

test "a relative tolerance is NaN if either value isn't finite" {
  bad = each(F64.nan(), F64.infinity(), -F64.infinity())
  expect tolerance(1.0, 0.5, bad, 2.0).is_nan() and tolerance(1.0, 0.5, 2.0, bad).is_nan()
}

test "an infinite relative tolerance doesn't reject a component that stays at zero" {
  var run = Controller(0, far, plain)
  allowed = tolerance(1e-6, F64.infinity(), 0.0, 0.0)
  expect run.judge(run.step(), [0.0], [allowed]) is :accepted(_)
  expect allowed == 1e-6
}
