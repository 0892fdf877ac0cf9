// With an order of 1 and no margin, half the tolerance asks for twice the length.
const plain = Settings { error_order: 1.0, first_step: 1000, safety: 1.0 }

// So far off that evening out the approach to it changes no step.
const far = 1 << 60

fn Controller.step(self) -> Step { @next_step() else panic("the run has ended") }

// Judges the next step by one error, with a tolerance of 1.
fn Controller.report(edit self, error: F64) -> Verdict { @judge(@step(), [error], [1.0]) }

// The length of the step that follows each error.
fn Controller.lengths_after(edit self, errors: [F64]) -> List<Int> {
  var lengths = List<Int>()
  for error in errors {
    _ = @report(error)
    lengths.push(@step().ticks())
  }

  lengths
}

test "a step within tolerance moves the run, and sets the next length" {
  var run = Controller(-300, far, plain)
  expect run.report(0.5) == :accepted(Reading { component: 0, ratio: 0.5 })
  expect run.position() == 700 and run.covered() == 1000
  expect run.step().ticks() == 2000
}

test "the order and the margin scale the next length" {
  var run = Controller(0, far, Settings { error_order: 2.0, first_step: 1000, safety: 0.75 })
  expect run.lengths_after([0.25]) == [1500]
}

test "one stray error moves the length less once there are others to go by" {
  (filter, length) = each((Filter.balanced, 2297), (Filter.smooth, 1189), (Filter.predictive, 1587))
  var run = Controller(0, far, Settings { ..plain, filter })
  expect run.lengths_after([1.0, 1.0, 0.25]) == [1000, 1000, length]
}

test "growth is held to max_growth and max_step" {
  var run = Controller(0, far, Settings { ..plain, max_growth: 2.0, max_step: 5000 })
  expect run.lengths_after([0.0, 0.0, 0.0, 0.0]) == [2000, 4000, 5000, 5000]
}

test "an accepted step cuts the length to a fifth at most, whatever trend the filter sees" {
  var run = Controller(0, far, Settings { ..plain, filter: :predictive })
  expect run.lengths_after([1.0, 1.0, 1e300, 1.0]) == [1000, 1000, 100, 20]
}

test "an accepted step cuts the length to a fifth at most, whatever margin is asked for" {
  var run = Controller(0, far, Settings { ..plain, first_step: 100_000_000, safety: 0.01 })

  // The rejections let the length go on falling. By the last step, the filter has three headrooms
  // of a tenth, and 0.1 ^ (2 / 5) is 0.3981.
  expect run.lengths_after([1.0, 2.0, 1.0, 2.0, 1.0])
    == [20_000_000, 2_000_000, 400_000, 40_000, 15_924]
}

test "a downward trend stops cutting the length once the errors are negligible" {
  var run = Controller(0, far, Settings { ..plain, first_step: 1_000_000, filter: :predictive })
  expect run.lengths_after([1.0, 1.0, 1e300, 1.0]) == [1_000_000, 1_000_000, 100_000, 20_000]

  // It's still the component that was rejected that keeps the step this short.
  expect run.lengths_after([0.0]) == [20_000] and run.step().limit == :component(0)
  expect run.lengths_after([0.0]) is [next] and next > 20_000 and run.step().limit == :growth
}

test "first_step is brought within the bounds" {
  expect Controller(0, far, Settings { ..plain, max_step: 10 }).step().ticks() == 10
  expect Controller(0, far, Settings { ..plain, min_step: 5000 }).step().ticks() == 5000
}

test "a step of one tick can grow a little at a time" {
  var run = Controller(0, far, Settings { ..plain, first_step: 1, max_growth: 1.5 })
  expect run.lengths_after([0.0, 0.0, 0.0, 0.0]) == [1, 2, 3, 5]
}

test "errors that can't be judged are refused" {
  var run = Controller(0, far, plain)
  expect run.judge(run.step(), [], []) fails :no_components
  expect run.judge(run.step(), [0.0, 0.0], [1.0]) fails :sizes_differ
  expect run.judge(run.step(), [0.0, 0.0], [1.0, -1.0]) fails :negative_tolerance(1)
}

test "a tolerance of zero isn't refused as negative" {
  var run = Controller(0, far, plain)
  zero = each(0.0, -0.0)
  expect run.judge(run.step(), [0.0], [zero]) is :accepted(_)
  expect run.judge(run.step(), [5e-324], [zero]) is :rejected(:over_tolerance(_))
}

test "a run may be empty, but can't go backward or be too long to count" {
  expect Controller(5, 5, plain).next_step() is none
  expect Controller(5, 4, plain) fails :bad_span
  expect Controller(-1, Int.max_value(), plain) fails :bad_span
}

fn refusal(settings: Settings) -> Text {
  _ = Controller(0, far, settings) catch misuse { return "{misuse}" }
  "none"
}

test "a bad setting is named" {
  bad = each(0.0, -1.0, F64.nan(), F64.infinity())
  expect refusal(Settings { ..plain, error_order: bad })
    == "error_order has to be finite and over 0"
  expect refusal(Settings { ..plain, max_growth: bad + 1.0 })
    == "max_growth has to be finite and over 1"
  expect refusal(Settings { ..plain, safety: bad }) == "safety has to be over 0 and at most 1"
  expect refusal(Settings { ..plain, first_step: 0 }) == "first_step has to be at least 1"
  expect refusal(Settings { ..plain, min_step: 0 }) == "min_step has to be at least 1"
  expect refusal(Settings { ..plain, min_step: 2, max_step: 1 })
    == "max_step has to be at least min_step"
}

test "the defaults are those in the README" {
  settings = Settings { error_order: 1.0, first_step: 1000 }
  expect settings.min_step == 1 and settings.max_step == Int.max_value()
  expect settings.max_growth == 5.0 and settings.safety == 0.8 and settings.filter == :balanced
}

test "a refusal says what was wrong" {
  (misuse, message) = each(
    (Misuse.bad_span, "the end has to be from 0 to 2^63 - 1 ticks after the start"),
    (Misuse.stop_is_behind(7), "the run has already passed tick 7"),
    (Misuse.stale_step, "that step no longer fits the run, so ask for the next one"),
    (Misuse.no_components, "a step needs at least one error to be judged by"),
    (Misuse.sizes_differ, "there has to be one tolerance for each error"),
    (Misuse.negative_tolerance(2), "the tolerance of component 2 is negative"),
    (Misuse.signal_not_finite(2), "signal 2 isn't finite"),
    (Misuse.search_needs_signals(1), "a trial of this search has to be judged with 1 signal"),
    (Misuse.bad_length, "a length has to be at least 1"),
    (Misuse.search_in_progress, "the length can't be set during a search for an event"),
  )
  expect "{misuse}" == message
}

test "a headroom that underflows to zero doesn't poison the filter" {
  var run =
    Controller(0, Int.max_value(), Settings { ..plain, first_step: 1 << 62, safety: 5e-324 })
  run.add_stop((1 << 62) + 1)
  lengths = run.lengths_after([1.0, 1.0, 1.0, 1.0])
  expect lengths.all(length => length > 1 << 40)

  // The length is doubling by now, so it takes a rejection to hear from the filter again.
  expect run.lengths_after([2.0, 1.0]) is [retry, next]
    and (F64(next) / F64(retry)).is_near(0.3981, 0.01)
}

test "a relative tolerance goes by the larger value, and rejects an overflow" {
  expect tolerance(1.0, 0.5, -8.0, 2.0) == 5.0 and tolerance(1.0, 0.5, 2.0, -8.0) == 5.0
  var run = Controller(0, far, plain)
  overflowed = tolerance(1.0, 0.5, 2.0, F64.infinity())
  expect run.judge(run.step(), [0.0], [overflowed]) == :rejected(:not_finite(0))
}

test "a relative tolerance is NaN if either value isn't finite" {
  bad = each(F64.nan(), F64.infinity(), -F64.infinity())
  expect tolerance(1.0, 0.5, bad, 2.0).is_nan() and tolerance(1.0, 0.5, 2.0, bad).is_nan()
}

test "an infinite relative tolerance doesn't reject a component that stays at zero" {
  var run = Controller(0, far, plain)
  allowed = tolerance(1e-6, F64.infinity(), 0.0, 0.0)
  expect run.judge(run.step(), [0.0], [allowed]) is :accepted(_)
  expect allowed == 1e-6
}
