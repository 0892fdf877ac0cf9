// What README.md says of errors that have a floor, through the public interface only.

import stepsize { Controller, Filter, Settings }
import ./helpers { billion, offer, take_steps }

const fifth_order = Settings { error_order: 5.0, first_step: 1_000_000 }

// A run with a stop every million ticks.
fn with_stops(settings: Settings, end: Int) -> Controller {
  var run = Controller(0, end, settings)
  for stop in 0..end by 1_000_000 { run.add_stop(stop) }
  run
}

test "a floor just over the advised bound holds a run at one tick, and one just under doesn't" {
  var held = Controller(0, billion, fifth_order)
  held.set_length(1)
  var free = copy held
  expect take_steps(edit held, 20_000, 0.011).size == 20_000
  expect held.position() == 20_000 and not held.is_stuck()
  expect take_steps(edit free, 20_000, 0.01).size == 69
}

test "regular stops make a floor costly, unless it's under the advised bound" {
  settings = Settings { ..fifth_order, first_step: 1000 }
  var without = Controller(0, billion, settings)
  expect take_steps(edit without, 100_000, 0.3).size == 1290

  (floor, steps) = each((0.3, 57_585), (0.01, 1029))
  var run = with_stops(settings, billion)
  expect take_steps(edit run, 100_000, floor).size == steps
}

test "a run whose right length is just under min_step wastes a third of its solves" {
  var run = Controller(0, 1_000_000, Settings { error_order: 2.0, first_step: 100, min_step: 100 })
  var accepted = 0, rejected = 0
  while run.next_step() is some(step) {
    verdict = run.judge(step, [(F64(step.ticks()) / 110.0).powi(2)], [1.0])
    if verdict is :accepted(_) { accepted += 1 } else { rejected += 1 }
  }

  expect accepted == 10_000 and rejected == 4999
}

type Order = Int where 1 <= it <= 10
type Safety = Int where 1 <= it <= 100  // In hundredths.
type Share = Int where 0 <= it <= 99    // In hundredths of the advised bound.

test "under the advised bound, a run gets from one tick back to one step for each stop" (
  order: Order,
  safety: Safety,
  share: Share,
  filter: Filter,
  has_broken_down: Bool,
) {
  settings = Settings {
    error_order: F64(order),
    first_step: 1000,
    safety: F64(safety) / 100.0,
    max_growth: each(1.5, 5.0),
    filter,
  }

  floor = F64(share) / 100.0 * (settings.safety / 2.0).powi(order)
  var run = with_stops(settings, billion)

  // A rejection between two close stops takes the run down to one tick.
  run.add_stop(10_000)
  run.add_stop(10_002)
  while run.position() < 10_000 { _ = take_steps(edit run, 1, floor) }
  _ = if has_broken_down {
    run.report_not_converged(offer(run))
  } else {
    run.judge(offer(run), [2.0], [1.0])
  }

  expect offer(run).ticks() == 1
  _ = take_steps(edit run, 500, floor)
  for _ in 0..100 {
    expect offer(run).ticks() == 1_000_000
    _ = take_steps(edit run, 1, floor)
  }
}
