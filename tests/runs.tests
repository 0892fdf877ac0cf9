// Whole runs with generated settings and events, through the public interface only.

import stepsize { Controller, Filter, Settings }
import ./helpers { Offset }

type Error = small(u8) | any(F64) | nan | infinite
type Event = error(Error) | not_converged | stop(Offset) | discontinuity(Offset) | length(Offset)

fn value(error: Error) -> F64 {
  match error {
    :small(n) => F64(n) / 128.0
    :any(x) => x
    :nan => F64.nan()
    :infinite => F64.infinity()
  }
}

test "a run keeps the rules whatever happens" (
  events: List<Event>,
  first: u8,
  least: u8,
  spread: u8,
  filter: Filter,
) {
  // The second scale is one at which floats can't tell neighboring ticks apart.
  scale = each(1, (1 << 52) + 1)
  min_step = Int(least) % 8 * scale + 1
  max_step = min_step + Int(spread) * scale
  start = -500 * scale
  end = 500 * scale
  settings = Settings {
    error_order: 3.0,
    first_step: Int(first) * scale + 1,
    min_step,
    max_step,
    filter,
  }

  var run = Controller(start, end, settings)
  var position = start, stops: List<Int> = [end], rejected: Int? = none
  var discontinuities = List<Int>()
  for event in events {
    step = run.next_step() else break
    expect step.from == position and 1 <= step.ticks() <= max_step
    expect not stops.any(stop => step.from < stop < step.to)
    expect step.ends_at_stop == stops.has(step.to)
    if rejected is some(ticks) { expect step.ticks() < ticks }
    if discontinuities.has(position) { expect step.ticks() <= max(settings.first_step, min_step) }

    (verdict, is_good) = match event {
      :error(error) =>
        (run.judge(step, [0.5, value(error)], [1.0, 1.0]), -1.0 <= value(error) <= 1.0)
      :not_converged => (run.report_not_converged(step), false)
      :stop(offset) | :discontinuity(offset) => {
        tick = position + offset * scale
        if event is :stop(_) { run.add_stop(tick) } else { run.add_discontinuity(tick) }
        stops.push(tick)
        if event is :discontinuity(_) { discontinuities.push(tick) }
        continue
      }
      :length(offset) => {
        run.set_length(offset * scale + 1)
        continue
      }
    }

    expect (verdict is :accepted(_)) == is_good
    expect (verdict is :stuck(_)) == (not is_good and step.ticks() <= min_step)
    rejected = if is_good { none } else { step.ticks() }
    if is_good { position += step.ticks() }
    expect run.position() == position and run.covered() == position - start
    if verdict is :stuck(_) { break }
  }
}

test "extreme settings and errors never stop a run from speeding up again" {
  settings = Settings {
    error_order: each(5e-324, 1.0, 1e300),
    first_step: each(1, Int.max_value()),
    max_growth: each(1.5, 1e308),
    safety: each(5e-324, 1.0),
    filter: each(Filter.all),
  }

  var run = Controller(0, Int.max_value(), settings)
  run.add_stop(1 << 61)
  for n in 0..1000 {
    step = run.next_step() else break
    error = if n < 6 { [1.0, 5e-324, 0.0][n % 3] } else { 0.0 }
    expect run.judge(step, [error], [1.0]) is :accepted(_)
  }

  expect run.position() == Int.max_value()
}
