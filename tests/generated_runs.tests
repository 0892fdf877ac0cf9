// Whole runs with generated settings and calls, checked against the rules that must always hold.

import stepsize { Controller, Filter, Settings }
import ./helpers { Offset }

type Error = small(u8) | any(F64) | nan | infinite
type Call = error(Error) | not_converged | stop(Offset) | discontinuity(Offset) | length(Offset)

fn value(error: Error) -> F64 {
  match error {
    :small(n) => F64(n) / 128.0
    :any(x) => x
    :nan => F64.nan()
    :infinite => F64.infinity()
  }
}

test "a run keeps the rules whatever happens" (
  calls: List<Call>,
  first: u8,
  least: u8,
  spread: u8,
  filter: Filter,
) {
  // The second scale is one at which floats can't tell neighboring ticks apart.
  scale = each(1, (1 << 52) + 1)
  min_step = Int(least) % 8 * scale + 1
  max_step = min_step + Int(spread) * scale
  start = -500 * scale
  end = 500 * scale
  settings = Settings {
    error_order: 3.0,
    first_step: Int(first) * scale + 1,
    min_step,
    max_step,
    filter,
  }

  var run = Controller(start, end, settings)
  var position = start, stops: List<Int> = [end], rejected: Int? = none
  var discontinuities = List<Int>()
  for call in calls {
    step = run.next_step() else break
    expect step.from == position and 1 <= step.ticks() <= max_step
    expect not stops.any(stop => step.from < stop < step.to)
    expect step.ends_at_stop == stops.has(step.to)
    if rejected is some(ticks) { expect step.ticks() < ticks }
    if discontinuities.has(position) { expect step.ticks() <= max(settings.first_step, min_step) }

    (verdict, is_good) = match call {
      :error(error) =>
        (run.judge(step, [0.5, value(error)], [1.0, 1.0]), -1.0 <= value(error) <= 1.0)
      :not_converged => (run.report_not_converged(step), false)
      :stop(offset) | :discontinuity(offset) => {
        tick = position + offset * scale
        if call is :stop(_) { run.add_stop(tick) } else { run.add_discontinuity(tick) }
        stops.push(tick)
        if call is :discontinuity(_) { discontinuities.push(tick) }
        continue
      }
      :length(offset) => {
        run.set_length(offset * scale + 1)
        continue
      }
    }

    expect (verdict is :accepted(_)) == is_good
    expect (verdict is :stuck(_)) == (not is_good and step.ticks() <= min_step)
    rejected = if is_good { none } else { step.ticks() }
    if is_good { position += step.ticks() }
    expect run.position() == position and run.covered() == position - start
    if verdict is :stuck(_) { break }
  }
}
