// How errors that pass choose the next length.

import stepsize { Controller, Filter, Reading, Settings }
import ./helpers { far, lengths_after, offer, plain, report }

test "a step within tolerance moves the run, and sets the next length" {
  var run = Controller(-300, far, plain)
  expect report(edit run, 0.5) == :accepted(Reading { component: 0, ratio: 0.5 })
  expect run.position() == 700 and run.covered() == 1000
  expect offer(run).ticks() == 2000
}

test "the order and the margin scale the next length" {
  var run = Controller(0, far, Settings { error_order: 2.0, first_step: 1000, safety: 0.75 })
  expect lengths_after(edit run, [0.25]) == [1500]
}

test "one stray error moves the length less once there are others to go by" {
  (filter, length) = each((Filter.balanced, 2297), (Filter.smooth, 1189), (Filter.predictive, 1587))
  var run = Controller(0, far, Settings { ..plain, filter })
  expect lengths_after(edit run, [1.0, 1.0, 0.25]) == [1000, 1000, length]
}

test "growth is held to max_growth and max_step" {
  var run = Controller(0, far, Settings { ..plain, max_growth: 2.0, max_step: 5000 })
  expect lengths_after(edit run, [0.0, 0.0, 0.0, 0.0]) == [2000, 4000, 5000, 5000]
}

test "a step of one tick can grow a little at a time" {
  var run = Controller(0, far, Settings { ..plain, first_step: 1, max_growth: 1.5 })
  expect lengths_after(edit run, [0.0, 0.0, 0.0, 0.0]) == [1, 2, 3, 5]
}

test "an accepted step cuts the length to a fifth at most, whatever trend the filter sees" {
  var run = Controller(0, far, Settings { ..plain, filter: :predictive })
  expect lengths_after(edit run, [1.0, 1.0, 1e300, 1.0]) == [1000, 1000, 100, 20]
}

test "an accepted step cuts the length to a fifth at most, whatever margin is asked for" {
  var run = Controller(0, far, Settings { ..plain, first_step: 100_000_000, safety: 0.01 })

  // The rejections let the length go on falling. By the last step, the filter has three headrooms
  // of a tenth, and 0.1 ^ (2 / 5) is 0.3981.
  expect lengths_after(edit run, [1.0, 2.0, 1.0, 2.0, 1.0])
    == [20_000_000, 2_000_000, 400_000, 40_000, 15_924]
}

test "a downward trend stops cutting the length once the errors are negligible" {
  var run = Controller(0, far, Settings { ..plain, first_step: 1_000_000, filter: :predictive })
  expect lengths_after(edit run, [1.0, 1.0, 1e300, 1.0]) == [1_000_000, 1_000_000, 100_000, 20_000]

  // It's still the component that was rejected that keeps the step this short.
  expect lengths_after(edit run, [0.0]) == [20_000] and offer(run).limit == :component(0)
  expect lengths_after(edit run, [0.0]) is [next] and next > 20_000 and offer(run).limit == :growth
}

test "a headroom that underflows to zero doesn't poison the filter" {
  var run =
    Controller(0, Int.max_value(), Settings { ..plain, first_step: 1 << 62, safety: 5e-324 })
  run.add_stop((1 << 62) + 1)
  lengths = lengths_after(edit run, [1.0, 1.0, 1.0, 1.0])
  expect lengths.all(length => length > 1 << 40)

  // The length is doubling by now, so it takes a rejection to hear from the filter again.
  expect lengths_after(edit run, [2.0, 1.0]) is [retry, next]
    and (F64(next) / F64(retry)).is_near(0.3981, 0.01)
}

test "extreme settings and errors never stop a run from speeding up again" {
  settings = Settings {
    error_order: each(5e-324, 1.0, 1e300),
    first_step: each(1, Int.max_value()),
    max_growth: each(1.5, 1e308),
    safety: each(5e-324, 1.0),
    filter: each(Filter.all),
  }

  var run = Controller(0, Int.max_value(), settings)
  run.add_stop(1 << 61)
  for n in 0..1000 {
    step = run.next_step() else break
    error = if n < 6 { [1.0, 5e-324, 0.0][n % 3] } else { 0.0 }
    expect run.judge(step, [error], [1.0]) is :accepted(_)
  }

  expect run.position() == Int.max_value()
}
