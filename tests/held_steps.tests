// When a step that the caller holds goes stale. For one that's held in a search, or while a length
// is set, see events.tests and set_length.tests.

import stepsize { Controller, Settings }
import ./helpers { far, offer, plain, report }

test "a step goes stale once it's judged, or has a stop inside it" {
  var run = Controller(0, far, plain)
  step = offer(run)
  match each(0..3) {
    0 => _ = report(edit run, 0.5)
    1 => _ = report(edit run, 2.0)
    else => run.add_stop(999)
  }

  expect run.judge(step, [0.0], [1.0]) fails :stale_step
}

test "a stop that's added well beyond a step doesn't spoil it" {
  var run = Controller(0, far, plain)
  step = offer(run)
  run.add_stop(each(1999, 2000, 2001, 50_001))
  expect run.judge(step, [0.0], [1.0]) is :accepted(_)
}

test "a step goes stale if it would leave a sliver before a new stop" {
  (stop, evened) = each((1001, 501), (1500, 750), (1998, 999))
  var run = Controller(0, far, plain)
  held = offer(run)
  if each(false, true) { run.add_stop(stop) } else { run.add_discontinuity(stop) }
  expect run.judge(held, [0.0], [1.0]) fails :stale_step
  expect run.report_not_converged(held) fails :stale_step
  expect offer(run).to == evened
}

test "a step goes stale if a stop is added at its end, and is offered again as ending at one" {
  var run = Controller(0, far, plain)
  held = offer(run)
  run.add_stop(1000)
  expect run.judge(held, [0.0], [1.0]) fails :stale_step
  again = offer(run)
  expect again.to == 1000 and again.ends_at_stop

  // Now the step says so, and another stop there changes nothing.
  run.add_discontinuity(1000)
  expect run.judge(again, [0.0], [1.0]) is :accepted(_)
}

test "a step from a copy of the run is refused if it ends at a stop that only the copy has" {
  var run = Controller(0, far, plain), other = copy run
  other.add_stop(800)
  expect run.judge(offer(other), [0.0], [1.0]) fails :stale_step
}

test "a step goes stale if a restart calls for a shorter one" {
  var run = Controller(0, far, plain)
  _ = report(edit run, 1.0)
  held = offer(run)
  run.add_discontinuity(run.position())
  expect run.judge(held, [0.0], [1.0]) fails :stale_step
}

// With so few ticks, a new stop often falls inside the held step, at its end or just after it.
type Near = Int where 0 <= it <= 25
type Call = ask | pass | reject | stop(Near) | discontinuity(Near) | length(Near)

test "a step that's held keeps the rules, or is refused and changes nothing" (calls: List<Call>) {
  var run = Controller(0, 200, Settings { error_order: 1.0, first_step: 10, max_step: 12 })
  var stops: List<Int> = [200], held = offer(run)
  var was_judged = false
  for call in calls {
    offered = run.next_step() else break
    match call {
      :ask => {
        held = offered
        was_judged = false
      }
      :stop(offset) | :discontinuity(offset) => {
        tick = run.position() + offset
        if call is :stop(_) { run.add_stop(tick) } else { run.add_discontinuity(tick) }
        stops.push(tick)
      }
      :length(ticks) => run.set_length(ticks + 1)
      :pass | :reject => {
        verdict = run.judge(held, [if call is :pass { 0.5 } else { 1.5 }], [1.0]) catch misuse {
          expect misuse == :stale_step and held != offered and run.next_step() == offered
          continue
        }

        expect not was_judged and held.from == offered.from
        expect held.ends_at_stop == stops.has(held.to)
        expect not stops.any(stop => held.from < stop < held.to)
        expect held.ends_at_stop
          or not stops.any(stop => held.to < stop < held.to + held.ticks() - 1)
        was_judged = true
        if verdict is :stuck(_) { break }
      }
    }
  }
}
