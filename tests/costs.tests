// How many trials a search takes, through the public interface only.

import stepsize { Controller, Direction, Settings, Signal }

const billion = 1_000_000_000

// The count includes the first trial and the last.
data Found { tick: Int, direction: Direction, trials: Int }

// Finds the event in a run of one step. The signal is a function of s, which goes from 0 to 1.
fn find(length: Int, value_at: fn(F64) -> F64) -> Found {
  var run = Controller(0, length, Settings { error_order: 2.0, first_step: length }), trials = 0
  while run.next_step() is some(step) {
    trials += 1
    signal = Signal { before: value_at(0.0), after: value_at(F64(step.to) / F64(length)) }
    if run.judge_with_signals(step, [0.0], [1.0], [signal]) is :accepted(_, [event]) {
      return Found { tick: step.to, direction: event.direction, trials }
    }
  }

  panic("there was no event")
}

test "the gap between two decaying amounts takes 16 trials at most" {
  (length, tick) = each((billion, 230_258_510), (1_000_000, 230_259))
  found = find(length, s => 10.0 * (-20.0 * s).exp() - (-10.0 * s).exp())
  expect found.tick == tick and found.direction == :falling
  expect found.trials <= 16
}

test "a line times an exponential takes 16 trials at most, wherever its root is" {
  rate = each(-20.0, -10.0, -8.0, -5.0, 10.0, 20.0)
  for n in 1..200 {
    found = find(billion, s => (F64(n) / 200.0 - s) * (rate * s).exp())
    expect found.tick == n * 5_000_000 and found.direction == :falling
    expect found.trials <= 16
  }
}

test "a body that leaves from rest takes 16 trials at most" {
  found = find(billion, s => 1e-15 + s * s * (0.3 - s))
  expect found.tick == 300_000_001 and found.direction == :falling
  expect found.trials <= 16
}

test "a line takes 3 trials, and its cube 14 at most" {
  expect find(billion, s => s - 0.3) == Found { tick: 300_000_000, direction: :rising, trials: 3 }
  cube = find(billion, s => (s - 0.3).powi(3))
  expect cube.tick == 300_000_000 and cube.direction == :rising and cube.trials <= 14
}
