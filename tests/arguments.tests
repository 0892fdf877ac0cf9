// What each call takes and refuses: spans, settings, errors and tolerances.

import stepsize { Controller, Misuse, Settings, tolerance }
import ./helpers { far, offer, plain }

test "a run may be empty, but can't go backward or be too long to count" {
  expect Controller(5, 5, plain).next_step() is none
  expect Controller(5, 4, plain) fails :bad_span
  expect Controller(-1, Int.max_value(), plain) fails :bad_span
}

test "the defaults are those in the README" {
  settings = Settings { error_order: 1.0, first_step: 1000 }
  expect settings.min_step == 1 and settings.max_step == Int.max_value()
  expect settings.max_growth == 5.0 and settings.safety == 0.8 and settings.filter == :balanced
}

test "first_step is brought within the bounds" {
  expect offer(Controller(0, far, Settings { ..plain, max_step: 10 })).ticks() == 10
  expect offer(Controller(0, far, Settings { ..plain, min_step: 5000 })).ticks() == 5000
}

fn refusal(settings: Settings) -> Text {
  _ = Controller(0, far, settings) catch misuse { return "{misuse}" }
  "none"
}

test "a bad setting is named" {
  bad = each(0.0, -1.0, F64.nan(), F64.infinity())
  expect refusal(Settings { ..plain, error_order: bad })
    == "error_order has to be finite and over 0"
  expect refusal(Settings { ..plain, max_growth: bad + 1.0 })
    == "max_growth has to be finite and over 1"
  expect refusal(Settings { ..plain, safety: bad }) == "safety has to be over 0 and at most 1"
  expect refusal(Settings { ..plain, first_step: 0 }) == "first_step has to be at least 1"
  expect refusal(Settings { ..plain, min_step: 0 }) == "min_step has to be at least 1"
  expect refusal(Settings { ..plain, min_step: 2, max_step: 1 })
    == "max_step has to be at least min_step"
}

test "errors that can't be judged are refused" {
  var run = Controller(0, far, plain)
  expect run.judge(offer(run), [], []) fails :no_components
  expect run.judge(offer(run), [0.0, 0.0], [1.0]) fails :sizes_differ
  expect run.judge(offer(run), [0.0, 0.0], [1.0, -1.0]) fails :negative_tolerance(1)
}

test "a tolerance of zero isn't refused as negative" {
  var run = Controller(0, far, plain)
  zero = each(0.0, -0.0)
  expect run.judge(offer(run), [0.0], [zero]) is :accepted(_)
  expect run.judge(offer(run), [5e-324], [zero]) is :rejected(:over_tolerance(_))
}

test "a relative tolerance goes by the larger value, and rejects an overflow" {
  expect tolerance(1.0, 0.5, -8.0, 2.0) == 5.0 and tolerance(1.0, 0.5, 2.0, -8.0) == 5.0
  var run = Controller(0, far, plain)
  overflowed = tolerance(1.0, 0.5, 2.0, F64.infinity())
  expect run.judge(offer(run), [0.0], [overflowed]) == :rejected(:not_finite(0))
}

test "a relative tolerance is NaN if either value isn't finite" {
  bad = each(F64.nan(), F64.infinity(), -F64.infinity())
  expect tolerance(1.0, 0.5, bad, 2.0).is_nan() and tolerance(1.0, 0.5, 2.0, bad).is_nan()
}

test "an infinite relative tolerance doesn't reject a component that stays at zero" {
  var run = Controller(0, far, plain)
  allowed = tolerance(1e-6, F64.infinity(), 0.0, 0.0)
  expect run.judge(offer(run), [0.0], [allowed]) is :accepted(_)
  expect allowed == 1e-6
}

test "a refusal says what was wrong" {
  (misuse, message) = each(
    (Misuse.bad_span, "the end has to be from 0 to 2^63 - 1 ticks after the start"),
    (Misuse.stop_is_behind(7), "the run has already passed tick 7"),
    (Misuse.stale_step, "that step no longer fits the run, so ask for the next one"),
    (Misuse.no_components, "a step needs at least one error to be judged by"),
    (Misuse.sizes_differ, "there has to be one tolerance for each error"),
    (Misuse.negative_tolerance(2), "the tolerance of component 2 is negative"),
    (Misuse.signal_not_finite(2), "signal 2 isn't finite"),
    (Misuse.search_needs_signals(1), "a trial of this search has to be judged with 1 signal"),
    (Misuse.bad_length, "a length has to be at least 1"),
    (Misuse.search_in_progress, "the length can't be set during a search for an event"),
  )
  expect "{misuse}" == message
}
