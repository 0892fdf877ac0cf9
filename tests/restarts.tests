// Discontinuities, and the short step that follows each.

import stepsize { Controller, Filter, Settings }
import ./helpers { Headroom, Offset, far, lengths_after, next_steps, offer, plain, report }

test "a run lands on a discontinuity, and restarts at a tenth with no memory of its errors" {
  var run = Controller(0, far, Settings { ..plain, filter: each(Filter.all) })
  if each(false, true) { run.add_stop(4000) }
  run.add_discontinuity(4000)
  if each(false, true) { run.add_stop(4000) }
  expect lengths_after(edit run, [1.0, 1.0, 1.0, 1.0, 0.5, 0.5])
    == [1000, 1000, 1000, 100, 200, 400]
}

test "a restart ends the slow growth that follows a breakdown" {
  var run = Controller(0, far, plain)
  _ = run.report_not_converged(offer(run))
  _ = report(edit run, 1.0)
  run.add_discontinuity(run.position())
  expect offer(run).ticks() == 25
  expect lengths_after(edit run, [0.5, 0.5]) == [50, 100]
}

test "a restart is no longer than first_step, and no shorter than min_step" {
  (min_step, errors, length) = each((1, [0.0, 0.0], 1000), (600, [1.0, 1.0], 600))
  var run = Controller(0, far, Settings { ..plain, min_step })
  _ = lengths_after(edit run, errors)
  run.add_discontinuity(run.position())
  expect offer(run).ticks() == length
}

test "a restart is a tenth of the allowed length, even where stops were setting the step" {
  var run = Controller(0, far, plain)
  run.add_discontinuity(100)
  run.add_stop(200)
  expect lengths_after(edit run, [0.0]) == [100] and offer(run).limit == :restart
}

// A run that's on a discontinuity at tick 1000, with a plain stop that was added at the outset or
// on getting there.
fn restarted_before(stop: Int, is_known_ahead: Bool) -> Controller {
  var run =
    Controller(0, 2_000_000, Settings { error_order: 2.0, first_step: 1000, max_step: 1000 })
  run.add_discontinuity(1000)
  if is_known_ahead { run.add_stop(stop) }
  _ = report(edit run, 0.0)
  if not is_known_ahead { run.add_stop(stop) }
  run
}

test "a stop one tick after a discontinuity doesn't shorten the restart" {
  run = restarted_before(1001, each(false, true))
  expect next_steps(run, 4) == [(1, :stop), (100, :restart), (500, :growth), (1000, :max_step)]
}

test "a restart is evened out like any other step" {
  run = restarted_before(1150, each(false, true))
  expect next_steps(run, 4) == [(75, :restart), (75, :stop), (500, :growth), (1000, :max_step)]
}

test "the end doesn't shorten a restart" {
  var run = Controller(0, 1050, plain)
  run.add_discontinuity(1000)
  expect lengths_after(edit run, [1.0]) == [50]
}

test "several discontinuities at one tick restart the run once" {
  var run = Controller(0, far, plain)
  run.add_discontinuity(0)
  run.add_discontinuity(1000)
  expect offer(run).ticks() == 1000
  expect lengths_after(edit run, [1.0]) == [100]
  run.add_discontinuity(1000)
  expect offer(run).ticks() == 100
  expect run.add_discontinuity(999) fails :stop_is_behind(999)
}

test "two discontinuities a tick apart each take a tenth" {
  var run =
    Controller(0, 1_000_000, Settings { error_order: 2.0, first_step: 1000, max_step: 1000 })
  run.add_discontinuity(1000)
  run.add_discontinuity(1001)
  expect next_steps(run, 5)
    == [(1000, :first_step), (1, :stop), (10, :restart), (50, :growth), (250, :growth)]
}

test "a discontinuity at the end just ends the run" {
  var run = Controller(0, 1000, plain)
  run.add_discontinuity(1000)
  _ = report(edit run, 1.0)
  run.add_discontinuity(1000)
  expect run.next_step() is none
}

test "a run goes on the same, whether stops were added before a restart or after it" (
  first: u8,
  gaps: List<Offset>,
  headrooms: List<Headroom>,
) {
  settings = Settings { error_order: 2.0, first_step: Int(first) + 1 }
  var early = Controller(0, 10_000, settings), late = copy early
  early.add_discontinuity(500)
  late.add_discontinuity(500)
  for gap in gaps { early.add_stop(500 + gap) }
  while early.position() < 500 {
    step = offer(early)
    _ = early.judge(step, [0.0], [1.0])
    _ = late.judge(step, [0.0], [1.0])
  }

  for gap in gaps { late.add_stop(500 + gap) }
  for headroom in headrooms {
    expect early.next_step() == late.next_step()
    step = early.next_step() else break
    verdict = early.judge(step, [0.25.powi(headroom)], [1.0])
    expect late.judge(step, [0.25.powi(headroom)], [1.0]) == verdict
    if verdict is :stuck(_) { break }
  }
}
