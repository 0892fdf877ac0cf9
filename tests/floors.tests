// Errors that have a floor: the tenth that they can cut the length to, the doubling that follows,
// and the limits that README.md gives.

import stepsize { Controller, Filter, Settings }
import ./helpers {
  Outcome, billion, far, judge_by, lengths_after, next_steps, offer, plain, report, take_steps,
}

// With these, half the tolerance asks for 0.92 of the length, however short that is.
const fifth_order = Settings { error_order: 5.0, first_step: 1_000_000 }
const from_min_step = Settings { ..fifth_order, first_step: 10, min_step: 10, max_step: 100 }

test "a run whose errors have a floor gets to its end" {
  var run = Controller(0, 1_000_000_000, Settings { ..fifth_order, filter: each(Filter.all) })
  steps = take_steps(edit run, 200, 0.5)
  expect run.position() == run.end()
  expect steps.all(step => step.ticks() >= 99_000)
}

test "a restart ends the doubling, and a run with a floor gets going again after each" {
  var run = Controller(0, 1_000_000_000, Settings { ..fifth_order, filter: each(Filter.all) })
  for n in 1..10 { run.add_discontinuity(n * 100_000_000) }
  steps = take_steps(edit run, 2000, 0.5)
  expect run.position() == run.end()
  for n in 1..10 {
    at = steps.find_where(step => step.from == n * 100_000_000) else panic("it was jumped")
    expect steps[at].ticks() == 1_000_000 and steps[at + 1].ticks() == 916_667
  }
}

test "an error that falls with the length settles it, and no step is rejected" {
  var run = Controller(0, 1_000_000_000, Settings { ..fifth_order, first_step: 1000 })
  var lengths = List<Int>()
  while run.next_step() is some(step) {
    expect report(edit run, (F64(step.ticks()) / 100_000.0).powi(5)) is :accepted(_)
    lengths.push(step.ticks())
  }

  expect lengths.size == 12_506 and lengths[..5] == [1000, 5000, 25_000, 31_697, 43_775]
}

// At order 5, an error of this many hundredths of the tolerance always asks for a shorter step.
type Floor = Int where 50 <= it <= 100

test "a floor under the errors never makes a run crawl, at min_step or above it" (
  floor: Floor,
  least: u16,
  above: u32,
  filter: Filter,
) {
  min_step = Int(least) + 1
  first_step = min_step + Int(above)
  settings = Settings { error_order: 5.0, first_step, min_step, filter }
  var run = Controller(0, 1000 * first_step, settings)
  for _ in 0..200 {
    step = run.next_step() else break
    expect run.judge(step, [F64(floor) / 100.0], [1.0]) is :accepted(_)
  }

  expect run.position() == run.end()
}

test "a cut to under min_step doubles the length instead, up to max_step" {
  var run = Controller(0, 1_000_000, from_min_step)
  expect next_steps(run, 6, 0.5) == [
    (10, :first_step),
    (20, :growth),
    (40, :growth),
    (80, :growth),
    (100, :max_step),
    (100, :max_step),
  ]
}

test "a rejection ends the doubling, and the errors choose the length again" {
  var run = Controller(0, 1_000_000, from_min_step)
  expect lengths_after(edit run, [0.5, 0.5, 0.5]) == [20, 40, 80]
  expect report(edit run, 10.0) is :rejected(_)
  expect next_steps(run, 3, 0.5) == [(40, :component(0)), (38, :component(0)), (37, :component(0))]
}

// With these, an error at its tolerance asks for a quarter of the length.
const wide_margin = Settings { ..plain, safety: 0.25 }

test "a cut to a tenth is made, and one to a tick less isn't" {
  (first_step, error, length) = each((1000, 0.622, 100), (1000, 0.63, 500), (1001, 0.622, 500))
  var run = Controller(0, far, Settings { ..wide_margin, first_step })
  expect lengths_after(edit run, [1.0, error]) == [250, length]
}

test "a cut to min_step is made, and one to a tick less isn't" {
  (min_step, length) = each((250, 250), (251, 2000))
  var run = Controller(0, far, Settings { ..wide_margin, min_step })
  expect lengths_after(edit run, [1.0]) == [length]
}

test "the tenth is of the most that the length has been, and not of the first" {
  var run = Controller(0, far, Settings { ..wide_margin, filter: :smooth })
  expect lengths_after(edit run, [0.0, 1.0, 1.0, 1.0]) == [5000, 1250, 1363, 784]

  // The filter now asks for 0.61 of the length, which is 477.
  expect lengths_after(edit run, [1.0]) == [1569]
}

test "the tenth is counted afresh after a rejection or a restart" {
  var run = Controller(0, far, Settings { ..wide_margin, first_step: 1 << 14 })
  expect lengths_after(edit run, [1.0]) == [4096]
  (is_restart, lengths) = each((false, [256, 307]), (true, [102, 204]))
  if is_restart { run.add_discontinuity(run.position()) } else { _ = report(edit run, F64.nan()) }

  // The first cut is made and the second isn't. After a breakdown, it only grows by a fifth.
  expect lengths_after(edit run, [1.0, 1.0]) == lengths
}

test "once the length is doubling, no error that passes changes that" {
  var run = Controller(0, far, Settings { ..wide_margin, filter: each(Filter.all) })
  expect lengths_after(edit run, [1.0, 1.0, 0.0, 0.25, 1.0, 0.0])
    == [250, 500, 1000, 2000, 4000, 8000]
  expect offer(run).limit == :growth
}

test "doubling is held to max_growth" {
  var run = Controller(0, far, Settings { ..wide_margin, min_step: 1000, max_growth: 1.5 })
  expect lengths_after(edit run, [1.0, 1.0]) == [1500, 2250] and offer(run).limit == :growth
}

test "doubling waits for the step after a retry" {
  var run = Controller(0, far, Settings { ..wide_margin, min_step: 500 })
  _ = report(edit run, 2.0)
  expect next_steps(run, 3, 1.0) == [(500, :component(0)), (500, :component(0)), (1000, :growth)]
}

test "doubling is held back for eight steps after a breakdown" {
  var run = Controller(0, far, Settings { ..wide_margin, min_step: 250 })
  _ = run.report_not_converged(offer(run))
  expect lengths_after(edit run, List.filled(8, 1.0)) == [300, 360, 432, 518, 622, 746, 895, 1074]
  expect offer(run).limit == :not_converged
  expect lengths_after(edit run, [1.0]) == [2149] and offer(run).limit == :growth
}

test "a step that a stop cut to half doesn't start the doubling, add to it or end it" {
  var run = Controller(0, far, Settings { ..wide_margin, min_step: 1000 })
  run.add_stop(500)
  expect lengths_after(edit run, [1.0, 0.125, 1.0]) == [1000, 2000, 4000]
  run.add_stop(run.position() + 2000)
  expect lengths_after(edit run, [1.0, 0.0]) == [4000, 8000]
}

test "errors that pass never take a step under a tenth of the longest since a rejection" (
  outcomes: List<Outcome>,
) {
  // With so wide a margin, even a headroom of 2 asks for a shorter step.
  settings = Settings {
    error_order: 2.0,
    first_step: 1 << 20,
    max_step: 1 << 28,
    safety: each(0.3, 0.8),
    filter: each(Filter.all),
  }

  var run = Controller(0, 1 << 62, settings), most = 0
  for outcome in outcomes {
    step = offer(run)
    most = max(most, step.ticks())
    expect 10 * step.ticks() >= most
    verdict = judge_by(edit run, outcome)
    if verdict is :stuck(_) { break }
    if verdict is :rejected(_) { most = 0 }
  }
}

// A run with a stop every million ticks.
fn with_stops(settings: Settings, end: Int) -> Controller {
  var run = Controller(0, end, settings)
  for stop in 0..end by 1_000_000 { run.add_stop(stop) }
  run
}

test "a floor just over the advised bound holds a run at one tick, and one just under doesn't" {
  var held = Controller(0, billion, fifth_order)
  held.set_length(1)
  var free = copy held
  expect take_steps(edit held, 20_000, 0.011).size == 20_000
  expect held.position() == 20_000 and not held.is_stuck()
  expect take_steps(edit free, 20_000, 0.01).size == 69
}

test "regular stops make a floor costly, unless it's under the advised bound" {
  settings = Settings { ..fifth_order, first_step: 1000 }
  var without = Controller(0, billion, settings)
  expect take_steps(edit without, 100_000, 0.3).size == 1290

  (floor, steps) = each((0.3, 57_585), (0.01, 1029))
  var run = with_stops(settings, billion)
  expect take_steps(edit run, 100_000, floor).size == steps
}

test "a run whose right length is just under min_step wastes solves, unless min_step is lowered" {
  (min_step, steps, rejections) = each((100, 10_000, 4999), (50, 11_429, 0))
  var run = Controller(0, 1_000_000, Settings { error_order: 2.0, first_step: 100, min_step })
  var accepted = 0, rejected = 0
  while run.next_step() is some(step) {
    verdict = run.judge(step, [(F64(step.ticks()) / 110.0).powi(2)], [1.0])
    if verdict is :accepted(_) { accepted += 1 } else { rejected += 1 }
  }

  expect accepted == steps and rejected == rejections
}

type Order = Int where 1 <= it <= 10
type Safety = Int where 1 <= it <= 100  // In hundredths.
type Share = Int where 0 <= it <= 99    // In hundredths of the advised bound.

test "under the advised bound, a run gets from one tick back to one step for each stop" (
  order: Order,
  safety: Safety,
  share: Share,
  filter: Filter,
  has_broken_down: Bool,
) {
  settings = Settings {
    error_order: F64(order),
    first_step: 1000,
    safety: F64(safety) / 100.0,
    max_growth: each(1.5, 5.0),
    filter,
  }

  floor = F64(share) / 100.0 * (settings.safety / 2.0).powi(order)
  var run = with_stops(settings, billion)

  // A rejection between two close stops takes the run down to one tick.
  run.add_stop(10_000)
  run.add_stop(10_002)
  while run.position() < 10_000 { _ = take_steps(edit run, 1, floor) }
  _ = if has_broken_down {
    run.report_not_converged(offer(run))
  } else {
    run.judge(offer(run), [2.0], [1.0])
  }

  expect offer(run).ticks() == 1
  _ = take_steps(edit run, 500, floor)
  for _ in 0..100 {
    expect offer(run).ticks() == 1_000_000
    _ = take_steps(edit run, 1, floor)
  }
}
