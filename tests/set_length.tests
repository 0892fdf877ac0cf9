// Setting the length in mid-run.

import stepsize { Controller, Filter, Limit, Settings, Signal, Stuck }
import ./helpers { next_steps, offer, report }

const usual = Settings { error_order: 2.0, first_step: 100, max_step: 20_000 }

// A run whose first step has been accepted.
fn started(settings: Settings = usual) -> Controller {
  var run = Controller(0, 100_000, settings)
  _ = report(edit run, 0.0)
  run
}

test "a length that's set is evened out, and the errors go on from it" {
  var run = started()
  run.set_length(10_000)
  expect next_steps(run, 2) == [(9990, :chosen), (17_982, :max_step)]
}

test "a length can be set before the first step" {
  var run = Controller(0, 100_000, usual)
  run.set_length(4000)
  expect next_steps(run, 1) == [(4000, :chosen)]
}

test "a length is brought within min_step and max_step" {
  (ticks, length, limit) = each(
    (Int.max_value(), 19_980, Limit.max_step),
    (1_000_000, 19_980, Limit.max_step),
    (20_001, 19_980, Limit.max_step),
    (20_000, 19_980, Limit.chosen),
    (7, 50, Limit.chosen),
    (1, 50, Limit.chosen),
  )
  var run = started(Settings { ..usual, min_step: 50 })
  run.set_length(ticks)
  expect next_steps(run, 1) == [(length, limit)]
}

test "a length under 1 is refused" {
  var run = started()
  expect run.set_length(each(0, -1, Int.min_value())) fails :bad_length
  expect next_steps(run, 1) == [(500, :growth)]
}

test "a stop cuts a length that's set short, or evens it out" {
  var near = started(), far = started()
  near.add_stop(4000)
  near.set_length(10_000)
  expect next_steps(near, 2) == [(3900, :stop), (9600, :chosen)]
  far.add_stop(12_100)
  far.set_length(10_000)
  expect next_steps(far, 1) == [(6000, :chosen)]
}

test "a held step is stale after a much shorter length is set, and the run climbs from there" {
  var run = started(Settings { ..usual, first_step: 20_000 })
  held = offer(run)
  run.set_length(100)
  expect held.to == 40_000
  expect run.judge(held, [0.0], [1.0]) fails :stale_step
  expect next_steps(run, 3) == [(100, :chosen), (500, :growth), (2482, :growth)]
}

test "a held step can be judged unless it's longer than the new length" {
  var run = started()
  held = offer(run)
  run.set_length(499)
  expect run.judge(held, [0.0], [1.0]) fails :stale_step
  run.set_length(each(500, 10_000))
  expect run.judge(held, [0.0], [1.0]) is :accepted(_) and run.position() == 600
}

test "a short held step leaves the new length as it is, unless it's rejected" {
  (error, length, limit) = each((1.0, 9940, Limit.chosen), (4.0, 200, Limit.component(0)))
  var run = started()
  held = offer(run)
  run.set_length(10_000)
  _ = run.judge(held, [error], [1.0])
  expect next_steps(run, 1) == [(length, limit)]
}

test "a step of the length that was set is rejected as usual" {
  var run = started()
  run.set_length(10_000)
  expect report(edit run, 4.0) is :rejected(_)
  expect next_steps(run, 1) == [(3996, :component(0))]
}

test "setting a length ends the slow growth that follows a breakdown" {
  var run = Controller(0, 100_000, usual)
  _ = run.report_not_converged(offer(run))
  expect report(edit run, 0.0) is :accepted(_) and run.position() == 25
  run.set_length(1000)
  expect next_steps(run, 2) == [(1000, :chosen), (4949, :growth)]
}

test "setting a length ends the doubling, and the tenth is counted from it" {
  // An error at its tolerance asks for a quarter of the length.
  var run = Controller(0, 1 << 60, Settings { error_order: 1.0, first_step: 64_000, safety: 0.25 })
  for _ in 0..2 { _ = report(edit run, 1.0) }
  expect offer(run).ticks() == 32_000 and offer(run).limit == :growth

  (ticks, cut, doubled) = each((400, 100, 200), (4_000_000, 1_000_000, 2_000_000))
  run.set_length(ticks)
  _ = report(edit run, 1.0)
  expect offer(run).ticks() == cut
  _ = report(edit run, 1.0)
  expect offer(run).ticks() == doubled
}

test "a length is refused during a search, which goes on to its event" {
  var run = started(), trials = List<Int>()
  while run.position() == 100 {
    step = offer(run)
    trials.push(step.to)
    signal = Signal { before: F64(step.from) - 300.5, after: F64(step.to) - 300.5 }
    if run.judge_with_signals(step, [0.0], [1.0], [signal]) is :set_aside {
      next = offer(run)
      expect run.set_length(10_000) fails :search_in_progress
      expect run.set_length(0) fails :bad_length
      expect offer(run) == next
    }
  }

  expect trials[0] == 600 and run.position() == 301
  expect next_steps(run, 1) == [(499, :growth)]
  run.set_length(10_000)
  expect next_steps(run, 1) == [(9970, :chosen)]
}

test "a stuck or finished run stays so" {
  var stuck = Controller(0, 100_000, Settings { ..usual, min_step: 100 })
  _ = report(edit stuck, 4.0)
  stuck.set_length(10_000)
  expect stuck.next_step() fails Stuck { position: 0, ticks: 100, .. }

  var finished = Controller(0, 100, usual)
  _ = report(edit finished, 0.0)
  finished.set_length(10_000)
  expect finished.next_step() is none
}

test "a restart takes a tenth of a length that was set, and still no more than first_step" {
  (ticks, length) = each((10_000, 100), (500, 50))
  var run = if each(false, true) { started() } else { Controller(0, 100_000, usual) }
  run.set_length(ticks)
  run.add_discontinuity(run.position())
  expect next_steps(run, 1) == [(length, :restart)]
}

test "a restart at the start only cuts a length that was set over first_step" {
  (ticks, length, limit) =
    each((50, 50, Limit.chosen), (100, 100, Limit.chosen), (101, 10, Limit.restart))
  var run = Controller(0, 100_000, Settings { error_order: 2.0, first_step: 100 })
  run.set_length(ticks)
  run.add_discontinuity(0)
  expect next_steps(run, 1) == [(length, limit)]
}

test "a retry is still strictly shorter, whatever length is set" {
  (ticks, length, limit) = each(
    (499, 498, Limit.chosen),  // It's evened out.
    (500, 200, Limit.component(0)),
    (1_000_000, 200, Limit.component(0)),
  )
  var run = started()
  rejected = offer(run)
  _ = run.judge(rejected, [4.0], [1.0])
  if each(false, true) { run.set_length(7) }
  run.set_length(ticks)
  expect run.judge(rejected, [0.0], [1.0]) fails :stale_step
  expect next_steps(run, 1) == [(length, limit)]
}

test "a length that's too long for a retry still ends the hold on growth" {
  var run = Controller(0, 100_000, usual)
  _ = run.report_not_converged(offer(run))
  run.set_length(1000)
  expect next_steps(run, 2) == [(25, :not_converged), (125, :growth)]
}

test "a restart doesn't let a retry be as long as the rejected step" {
  var run = started()
  run.set_length(50)
  _ = report(edit run, 4.0)
  run.add_discontinuity(run.position())
  run.set_length(each(50, 100, 10_000))
  expect next_steps(run, 1) == [(20, :component(0))]
}

test "a caller who sets the rejected length again and again isn't cut by a tick at a time" {
  var run = started(), tried = List<Int>()
  while not run.is_stuck() {
    run.set_length(1000)
    tried.push(offer(run).ticks())
    _ = run.report_not_converged(offer(run))
  }

  expect tried == [999, 249, 62, 15, 3, 1]
}

// A run that's on a discontinuity, which it came by in one of four ways.
fn on_discontinuity(way: Int) -> Controller {
  var run = Controller(0, 100_000, usual)
  match way {
    0 => run.add_discontinuity(0)
    1 => {
      run.add_discontinuity(100)
      _ = report(edit run, 0.0)
    }
    2 => {
      _ = report(edit run, 0.0)
      run.add_discontinuity(100)
    }
    else => while run.position() == 0 {
      step = offer(run)
      signal = Signal { before: -100.0, after: F64(step.to - 100), restarts: true }
      _ = run.judge_with_signals(step, [0.0], [1.0], [signal])
    }
  }

  run
}

test "the step after a discontinuity is still held to first_step, and the one after that isn't" {
  (ticks, length, limit) = each(
    (7, 7, Limit.chosen),
    (100, 100, Limit.chosen),
    (101, 100, Limit.restart),
    (1_000_000, 100, Limit.restart),
  )
  var run = on_discontinuity(each(0..4))
  run.set_length(ticks)
  if each(false, true) { run.add_discontinuity(run.position()) }  // It's the same one.
  expect next_steps(run, 1) == [(length, limit)]

  _ = report(edit run, 0.0)
  run.set_length(20_000)
  expect offer(run).ticks() > 19_000 and offer(run).limit == :chosen
}

test "on a discontinuity, min_step and max_step still bound a length that's set" {
  (settings, length, limit) = each(
    (Settings { ..usual, min_step: 250 }, 250, Limit.restart),
    (Settings { ..usual, max_step: 50 }, 50, Limit.max_step),
  )
  var run = Controller(0, 100_000, settings)
  run.add_discontinuity(0)
  run.set_length(10_000)
  expect next_steps(run, 1) == [(length, limit)]
}

test "a restart at the start ends a search in a step that was set too long for it" {
  var run = Controller(0, 100_000, usual)
  run.set_length(4000)
  signals = [Signal { before: -1.0, after: 1.0 }]
  expect run.judge_with_signals(offer(run), [0.0], [1.0], signals) is :set_aside
  run.add_discontinuity(0)
  expect next_steps(run, 1) == [(100, :restart)]
}

// An error in eighths of the tolerance, so some pass and some don't.
type Eighths = Int where 0 <= it <= 10

test "after a length is set, a run goes on like a new one that starts with it and has its stops" (
  earlier: List<Eighths?>,
  ticks: u16,
  stops: List<u16>,
  later: List<Eighths>,
  filter: Filter,
) {
  settings = Settings { ..usual, first_step: 10_000, safety: each(0.3, 0.8), filter }
  var run = Controller(0, 1 << 40, settings)
  for eighths in earlier {
    verdict = if eighths is some(n) {
      report(edit run, F64(n) / 8.0)
    } else {
      run.report_not_converged(offer(run))
    }

    if verdict is :stuck(_) { return }
  }

  _ = report(edit run, 0.5)
  var twin =
    Controller(run.position(), run.end(), Settings { ..settings, first_step: Int(ticks) + 1 })
  for stop in stops {
    run.add_stop(run.position() + Int(stop))
    twin.add_stop(twin.position() + Int(stop))
  }

  run.set_length(Int(ticks) + 1)
  for eighths in later {
    step = offer(run)
    expected = offer(twin)
    expect step.to == expected.to and step.ends_at_stop == expected.ends_at_stop
    expect step.limit == if expected.limit is :first_step { :chosen } else { expected.limit }
    verdict = report(edit run, F64(eighths) / 8.0)
    expect verdict == report(edit twin, F64(eighths) / 8.0)
    if verdict is :stuck(_) { break }
  }
}
