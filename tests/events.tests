// Finding events. For how many trials that takes, see trial_counts.tests.

import stepsize { Controller, Event, Settings, Signal, SignalVerdict, Step, Stuck }
import ./helpers { fell, lengths_and_limits, offer, rose }

const usual = Settings { error_order: 2.0, first_step: 1000, max_step: 1000 }

fn signal(step: Step, value_at: fn(Int) -> F64) -> Signal {
  Signal { before: value_at(step.from), after: value_at(step.to) }
}

// The signal t - root.
fn line(step: Step, root: F64) -> Signal { signal(step, tick => F64(tick) - root) }

// Judges a step that has no error by the signal t - root.
fn pass(edit run: Controller, step: Step, root: F64 = 2500.5) -> SignalVerdict {
  run.judge_with_signals(step, [0.0], [1.0], [line(step, root)])
}

// An accepted step, and the trials that were set aside just before it.
data Taken { step: Step, events: List<Event>, set_aside: List<Step> }

// Takes a run to its end with no errors.
fn finish(take run: Controller, signals_in: fn(Step) -> List<Signal>) -> List<Taken> {
  covered = run.covered()
  var taken = List<Taken>(), set_aside = List<Step>()
  while run.next_step() is some(step) {
    match run.judge_with_signals(step, [0.0], [1.0], signals_in(step)) {
      :accepted(_, events) =>
        taken.push(Taken { step, events, set_aside: replace(edit set_aside, []) })
      :set_aside => set_aside.push(step)
      :rejected(_) | :stuck(_) => panic("there was no error")
    }
  }

  expect run.covered() - covered == taken.sum(one => one.step.ticks())
  taken
}

fn events_by_tick(taken: [Taken]) -> List<(Int, List<Event>)> {
  taken.filter(one => not one.events.is_empty()).map(one => (one.step.to, one.events))
}

fn steps_of(taken: [Taken]) -> List<Step> { taken.map(one => one.step) }

test "an event is found to the tick, and the run goes on as from a stop" {
  taken = finish(Controller(0, 10_000, usual), step => [line(step, 2500.5)])
  expect taken[..3].map(one => one.step.to) == [1000, 2000, 2501]
  expect taken[2].set_aside[0].to == 3000 and taken[2].set_aside.size + 1 <= 6
  expect not taken[2].step.ends_at_stop
  expect lengths_and_limits(steps_of(taken[2..4])) == [(501, :event), (938, :max_step)]
  expect events_by_tick(taken) == [(2501, [rose(0)])]
}

test "an event restarts the run if its signal says so" {
  taken =
    finish(Controller(0, 10_000, usual), step => [Signal { ..line(step, 2500.5), restarts: true }])
  expect lengths_and_limits(steps_of(taken[2..5]))
    == [(501, :event), (100, :restart), (494, :growth)]
  expect taken[5].step.ticks() == 987
}

test "a signal that didn't cross doesn't restart the run at another's event" {
  taken = finish(Controller(0, 10_000, usual), step => [
    Signal { ..line(step, 2501.5), restarts: true },
    line(step, 2500.5),
  ])
  expect taken[3].set_aside[0].ticks() == 938 and taken[4].step.limit == :restart
}

test "a signal that lands on zero has one event" {
  taken = finish(Controller(0, 10_000, usual), step => [line(step, 2500.0)])
  expect events_by_tick(taken) == [(2500, [rose(0)])]
}

test "nothing is set aside for a signal that goes the other way or starts at zero, or for none" {
  kind = each(0..3)
  taken = finish(Controller(0, 10_000, usual), step => match kind {
    0 => [Signal { ..line(step, 2500.0), watch: :falling }]
    1 => [line(step, 0.0)]
    else => []
  })

  expect taken.size == 10 and events_by_tick(taken).is_empty()
  expect taken.all(one => one.step.ticks() == 1000 and one.set_aside.is_empty())
}

test "events at one tick are listed together, and a later one is found next" {
  taken = finish(Controller(0, 10_000, usual), step => [
    line(step, 2700.5),
    signal(step, tick => 2300.5 - F64(tick)),
    line(step, 2301.0),
  ])
  expect events_by_tick(taken) == [(2301, [fell(1), rose(2)]), (2701, [rose(0)])]
  expect taken[2..5].map(one => one.step.ticks()) == [301, 400, 913]
}

fn narrow_dip(step: Step) -> Signal {
  signal(step, tick => F64(tick - 400_000) * F64(tick - 450_000))
}

test "a signal that crosses and returns within a step is missed, unless max_step is short enough" {
  settings = Settings { error_order: 2.0, first_step: 100 }
  missed = finish(Controller(0, 1_000_000, settings), step => [narrow_dip(step)])
  expect events_by_tick(missed).is_empty()

  careful = Controller(0, 1_000_000, Settings { ..settings, max_step: 40_000 })
  found = finish(careful, step => [narrow_dip(step)])
  expect events_by_tick(found) == [(400_000, [fell(0)]), (450_000, [rose(0)])]
}

// A signal that falls at `first`, and comes back at 1100.5.
fn dip(step: Step, first: F64) -> Signal {
  signal(step, tick => (F64(tick) - first) * (F64(tick) - 1100.5))
}

test "an earlier event can hide a crossing that a trial showed, unless max_step is short enough" {
  alone = finish(Controller(0, 10_000, usual), step => [dip(step, 600.5)])
  expect events_by_tick(alone) == [(601, [fell(0)]), (1101, [rose(0)])]

  hidden = finish(Controller(0, 10_000, usual), step => [dip(step, 600.5), line(step, 300.0)])
  expect hidden[0].set_aside[0].to == 1000 and events_by_tick(hidden) == [(300, [rose(1)])]

  careful = Controller(0, 10_000, Settings { ..usual, max_step: 400 })
  found = finish(careful, step => [dip(step, 600.5), line(step, 300.0)])
  expect events_by_tick(found) == [(300, [rose(1)]), (601, [fell(0)]), (1101, [rose(0)])]
}

test "a stop that ends a search can hide the crossing that started it" {
  var run = Controller(0, 10_000, usual)
  step = offer(run)
  expect run.judge_with_signals(step, [0.0], [1.0], [dip(step, 600.5)]) is :set_aside
  run.add_stop(300)
  expect events_by_tick(finish(run, next => [dip(next, 600.5)])).is_empty()
}

test "an event that lands on zero can hide the next, unless max_step is short enough" {
  hidden = finish(Controller(0, 10_000, usual), step => [dip(step, 600.0)])
  expect events_by_tick(hidden) == [(600, [fell(0)])]

  careful = Controller(0, 10_000, Settings { ..usual, max_step: 500 })
  found = finish(careful, step => [dip(step, 600.0)])
  expect events_by_tick(found) == [(600, [fell(0)]), (1101, [rose(0)])]
}

test "an event may fall on a stop, or nearer than min_step to one or to the step's start" {
  (root, tick) = each((3000.0, 3000), (2999.0, 2999), (2000.5, 2001))
  var run = Controller(0, 10_000, Settings { ..usual, min_step: 100 })
  run.add_stop(3000)
  taken = finish(run, step => [line(step, root)])
  expect events_by_tick(taken) == [(tick, [rose(0)])]
  expect taken[2].step.from == 2000 and taken[2].step.to == tick and taken[2].step.limit == :event
  expect taken[2].step.ends_at_stop == (tick == 3000)
  if tick == 2999 {
    expect lengths_and_limits(steps_of(taken[3..4])) == [(1, :stop)]
  }
}

test "an event may fall on the end" {
  taken = finish(Controller(0, 10_000, usual), step => [
    Signal { ..line(step, 10_000.0), restarts: true },
  ])
  expect taken.size == 10 and taken[9].step.ends_at_stop and taken[9].events == [rose(0)]
}

test "an event is found in a run that starts at the lowest tick" {
  start = Int.min_value()
  run = Controller(start, start + 10_000, Settings { error_order: 2.0, first_step: 1000 })
  taken = finish(run, step => [signal(step, tick => F64(tick - start) - 2500.5)])
  expect events_by_tick(taken) == [(start + 2501, [rose(0)])]
  expect taken.sum(one => one.step.ticks()) == 10_000
}

test "a step of one tick that crosses is accepted at once" {
  var run = Controller(0, 10_000, Settings { ..usual, first_step: 1 })
  expect pass(edit run, offer(run), 0.5) is :accepted(_, events) and events == [rose(0)]
}

test "a jump in a huge step is found within the bound" {
  huge = 1 << 62
  run = Controller(0, huge, Settings { ..usual, first_step: huge, max_step: huge })
  taken =
    finish(run, step => [signal(step, tick => if tick < 123_456_789_012 { -1.0 } else { 1e300 })])
  expect taken[0].step.to == 123_456_789_012 and taken[0].set_aside.size + 1 <= 130
}

test "a dropped ball's landing is found to the nanosecond in a dozen trials" {
  second = 1_000_000_000
  run = Controller(0, 10 * second, Settings { ..usual, first_step: second, max_step: second })
  taken = finish(run, step => [
    Signal { ..signal(step, tick => 10.0 - 4.905 * (F64(tick) / 1e9).powi(2)), watch: :falling },
  ])
  expect taken[1].step.to == 1_427_843_123 and taken[1].events == [fell(0)]
  expect taken[1].set_aside.size + 1 <= 12
}

// A run that has got to 2000, and is about to try the step that has the event in it.
fn before_search(settings: Settings = usual) -> Controller {
  var run = Controller(0, 10_000, settings)
  for _ in 0..2 { _ = pass(edit run, offer(run)) }
  run
}

// The same, once the trial to 3000 has been set aside.
fn searching(settings: Settings = usual) -> Controller {
  var run = before_search(settings)
  _ = pass(edit run, offer(run))
  run
}

test "a trial that fails on its errors is rejected, whatever its signals" {
  var run = before_search()
  signals = [Signal { before: -500.5, after: each(F64.nan(), 499.5) }]
  expect run.judge_with_signals(offer(run), [4.0], [1.0], signals) is :rejected(:over_tolerance(_))
  taken = finish(run, step => [line(step, 2500.5)])
  expect taken[0].step.to == 2400 and events_by_tick(taken) == [(2501, [rose(0)])]
}

test "a signal that isn't finite is refused, and the step can be judged again" {
  var run = if each(false, true) { searching() } else { before_search() }
  step = offer(run)
  bad = each(F64.nan(), F64.infinity(), -F64.infinity())
  broken = each(Signal { before: -500.5, after: bad }, Signal { before: bad, after: 1.0 })
  expect run.judge_with_signals(step, [0.0], [1.0], [broken]) fails :signal_not_finite(0)
  expect offer(run) == step and pass(edit run, step) is :set_aside
}

test "of several signals that aren't finite, the first is named" {
  var run = Controller(0, 10_000, Settings { error_order: 2.0, first_step: 1000 })
  step = offer(run)
  signals = [
    Signal { before: -1.0, after: 1.0 },
    Signal { before: 1.0, after: F64.infinity() },
    Signal { before: F64.nan(), after: 1.0 },
  ]
  expect run.judge_with_signals(step, [0.0], [1.0], signals) fails :signal_not_finite(1)
  expect offer(run) == step
}

test "a search refuses another number of signals, or the old way of judging" {
  var run = searching()
  trial = offer(run)
  error = each(0.0, 4.0)
  signals = List.filled(each(0, 2), line(trial, 2500.5))
  expect run.judge_with_signals(trial, [error], [1.0], signals) fails :search_needs_signals(1)
  expect run.judge(trial, [error], [1.0]) fails :search_needs_signals(1)
  expect finish(run, step => [line(step, 2500.5)])
    == finish(searching(), step => [line(step, 2500.5)])
}

test "a stop inside the shortest trial that crossed ends the search" {
  var run = searching()
  held = offer(run)
  run.add_stop(2200)
  expect pass(edit run, held) fails :stale_step
  taken = finish(run, step => [line(step, 2500.5)])
  expect lengths_and_limits(steps_of(taken[..1])) == [(200, :stop)]
    and taken[0].set_aside.is_empty()
  expect taken[1].set_aside[0].to == 3175 and events_by_tick(taken) == [(2501, [rose(0)])]
}

test "a held trial is stale once its search has ended, even if it would fit" {
  var run = before_search()
  _ = pass(edit run, offer(run), 2010.5)
  held = offer(run)
  match each(0..3) {
    0 => run.add_stop(2999)
    1 => run.add_discontinuity(2999)
    else => run.add_discontinuity(2000)
  }

  expect held.ticks() == 10 and offer(run).limit != :event
  expect pass(edit run, held, 2010.5) fails :stale_step
  expect run.judge(held, [0.0], [1.0]) fails :stale_step
  expect run.report_not_converged(held) fails :stale_step
}

test "a search's first trial can be judged again if it still fits after a restart" {
  var run = Controller(0, 10_000, usual)
  expect pass(edit run, offer(run), 1050.5) is :accepted(_, [])
  run.add_stop(1100)  // Any sooner, and the way to it would be evened out into two steps of 550.
  first = offer(run)
  expect first.from == 1000 and first.to == 1100 and pass(edit run, first, 1050.5) is :set_aside
  run.add_discontinuity(1000)
  expect offer(run).limit != :event and pass(edit run, first, 1050.5) is :set_aside
  expect events_by_tick(finish(run, step => [line(step, 1050.5)])) == [(1051, [rose(0)])]
}

test "other stops leave the search going" {
  var run = before_search()
  _ = pass(edit run, offer(run), 2990.5)
  held = offer(run)
  run.add_stop(each(2000, 3000, 3001))
  run.add_discontinuity(each(3000, 3001))
  expect offer(run) == held and pass(edit run, held, 2990.5) is :set_aside
}

test "a restart that does nothing leaves the search going" {
  var run = Controller(0, 10_000, usual)
  _ = pass(edit run, offer(run), 500.5)
  held = offer(run)
  run.add_discontinuity(0)
  expect offer(run) == held and pass(edit run, held, 500.5) is :set_aside
}

test "a last trial that gains a stop at its end is offered again as ending at one" {
  var run = before_search()
  for _ in 0..2 { _ = pass(edit run, offer(run), 3000.0) }
  held = offer(run)
  run.add_stop(3000)
  expect pass(edit run, held, 3000.0) fails :stale_step
  again = offer(run)
  expect again.to == held.to and again.ends_at_stop and again.limit == :event
  expect pass(edit run, again, 3000.0) is :accepted(_, [_])
}

test "a trial that was set aside can't be judged again while another is on offer" {
  var run = if each(false, true) { searching() } else { before_search() }
  step = offer(run)
  expect pass(edit run, step) is :set_aside
  expect pass(edit run, step) fails :stale_step
}

test "a trial that no longer crosses the second time is accepted with no event" {
  var run = before_search()
  for _ in 0..2 {
    step = offer(run)
    _ = run.judge_with_signals(
      step,
      [0.0],
      [1.0],
      [Signal { ..line(step, 3000.0), restarts: true }],
    )
  }

  expect pass(edit run, offer(run), 3000.5) is :accepted(_, [])
  expect run.position() == 3000 and offer(run).limit == :max_step
}

test "a rejection works as usual, and ends the search" {
  var run = searching()
  trial = offer(run)
  (is_rejected, retry) = match each(0..3) {
    0 => (run.judge_with_signals(trial, [4.0], [1.0], [line(trial, 2500.5)]) is :rejected(_), 200)
    1 => (
      run.judge_with_signals(trial, [F64.nan()], [1.0], [line(trial, 2500.5)]) is :rejected(_),
      125,
    )
    else => (run.report_not_converged(trial) is :rejected(_), 125)
  }

  expect is_rejected and trial.ticks() == 500 and offer(run).ticks() == retry
  expect run.judge(offer(run), [0.0], [1.0]) is :accepted(_)
}

test "a rejected trial of min_step or less gets the run stuck" {
  var run = searching(Settings { ..usual, min_step: 600 })
  trial = offer(run)
  expect run.judge_with_signals(trial, [4.0], [1.0], [line(trial, 2500.5)]) is :stuck(_)
  expect run.next_step() fails Stuck { position: 2000, ticks: 500, .. }
}
