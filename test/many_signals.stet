// Times runs that have an event for each of 2,000 signals. It compares runs with each other, so
// that the machine's speed doesn't matter.

import stepsize { Controller, Event, Settings, Signal }

const count = 2000
const second = 1_000_000_000

data Outcome { events: List<(Int, Event)>, trials: Int, seconds: F64 }

// Signal i is curve(s) - curve(first_root + i / count), where s is the tick in seconds.
fn run_once(max_step: Int, first_root: F64, curve: fn(F64) -> F64) -> Outcome {
  levels = List.filled_by(count, i => curve(first_root + F64(i) / F64(count)))
  settings = Settings { error_order: 2.0, first_step: 1_000_000, max_step }
  var run = Controller(0, 10 * second, settings), events = List<(Int, Event)>(), trials = 0
  began = Clock.monotonic()
  while run.next_step() is some(step) {
    trials += 1
    before = curve(F64(step.from) / F64(second))
    after = curve(F64(step.to) / F64(second))
    signals = levels.map(level => Signal { before: before - level, after: after - level })
    if run.judge_with_signals(step, [0.0], [1.0], signals) is :accepted(_, found) {
      for event in found { events.push((step.to, event)) }
    }
  }

  Outcome { events, trials, seconds: (Clock.monotonic() - began).float_seconds() }
}

// Returns whether long steps find the same events as short ones, in four times as long at most. In
// case both are slow, a trial also has to cost no more than twenty steps in which nothing crosses.
// A busy machine can slow any one run, so there are three tries.
fn is_quick(name: Str, curve: fn(F64) -> F64) -> Bool {
  for _ in 0..3 {
    quiet = run_once(1_000_000, 11.0, curve)
    short = run_once(second, 3.0, curve)
    long = run_once(Int.max_value(), 3.0, curve)
    is_right = long.events == short.events
      and long.events.map(((_, event)) => event)
        == List.filled_by(count, signal => Event { signal, direction: :rising })
    if not is_right {
      Console.print("{name}: the events are wrong")
      return false
    }

    cost = (long.seconds / F64(long.trials)) / (quiet.seconds / F64(quiet.trials))
    Console.print("{name}: {long.seconds.to_fixed(2)} s against {short.seconds.to_fixed(2)} s")
    Console.print("{name}: a trial costs {cost.to_fixed(1)} quiet steps")
    if long.seconds <= 4.0 * short.seconds and cost <= 20.0 { return true }
  }

  false
}

fn main() -> u8 {
  are_quick = is_quick("growth", s => s.exp())
    and is_quick("steep growth", s => (4.0 * s).exp())
    and is_quick("decay", s => -(-s).exp())
    and is_quick("cube", s => (s - 3.5).powi(3))
    and is_quick("line", s => s)
  if are_quick { 0 } else { 1 }
}
