// Landing on stops, and what a step that one cuts short does to later lengths.

import stepsize { Controller, Filter, Settings }
import ./helpers { far, lengths_after, offer, plain, report }

test "a run lands on each stop and on its end" {
  var run = Controller(0, 3000, Settings { ..plain, max_step: 1000 }), ends = List<(Int, Bool)>()
  for stop in [9000, 1100, 0, 1101] { run.add_stop(stop) }
  while run.next_step() is some(step) {
    _ = run.judge(step, [0.0], [1.0])
    ends.push((step.to, step.ends_at_stop))
  }

  expect ends == [(550, false), (1100, true), (1101, true), (2051, false), (3000, true)]
  expect run.add_stop(2999) fails :stop_is_behind(2999)
}

test "the approach to a stop doesn't disturb the steps after it" {
  var run = Controller(0, far, Settings { ..plain, filter: each(Filter.all) })
  run.add_stop(3100)
  for _ in 0..4 { _ = report(edit run, F64(offer(run).ticks()) / 1000.5) }
  expect run.position() == 3100 and offer(run).ticks() == 1000
}

test "the noise in a tiny step between two stops doesn't slow the run" {
  var run = Controller(0, far, plain)
  run.add_stop(1)
  expect lengths_after(edit run, [0.01]) == [1000]
}

test "a step that a stop cut short sets the next length only if it's over half of what's allowed" {
  (stop, next) = each((512, 1024), (513, 513))
  var run = Controller(0, far, Settings { ..plain, first_step: 1024 })
  run.add_stop(stop)
  expect lengths_after(edit run, [1.0]) == [next]
}

test "a step that a stop cut short is still retried shorter" {
  var run = Controller(0, far, plain)
  run.add_stop(400)
  expect lengths_after(edit run, [2.0]) == [200]
}
