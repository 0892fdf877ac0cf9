// How many trials a search takes.

import stepsize { Controller, Direction, Settings, Signal }
import ./helpers { billion }

// The count includes the first trial and the last.
data Found { tick: Int, direction: Direction, trials: Int }

// Finds the event in a run of one step. The signal is a function of s, which goes from 0 to 1.
fn find(length: Int, value_at: fn(F64) -> F64) -> Found {
  var run = Controller(0, length, Settings { error_order: 2.0, first_step: length }), trials = 0
  while run.next_step() is some(step) {
    trials += 1
    signal = Signal { before: value_at(0.0), after: value_at(F64(step.to) / F64(length)) }
    if run.judge_with_signals(step, [0.0], [1.0], [signal]) is :accepted(_, [event]) {
      return Found { tick: step.to, direction: event.direction, trials }
    }
  }

  panic("there was no event")
}

test "the gap between two decaying amounts takes 16 trials at most" {
  (length, tick) = each((billion, 230_258_510), (1_000_000, 230_259))
  found = find(length, s => 10.0 * (-20.0 * s).exp() - (-10.0 * s).exp())
  expect found.tick == tick and found.direction == :falling
  expect found.trials <= 16
}

test "a line times an exponential takes 16 trials at most, wherever its root is" {
  rate = each(-20.0, -10.0, -8.0, -5.0, 10.0, 20.0)
  for n in 1..200 {
    found = find(billion, s => (F64(n) / 200.0 - s) * (rate * s).exp())
    expect found.tick == n * 5_000_000 and found.direction == :falling
    expect found.trials <= 16
  }
}

test "a body that leaves from rest takes 16 trials at most" {
  found = find(billion, s => 1e-15 + s * s * (0.3 - s))
  expect found.tick == 300_000_001 and found.direction == :falling
  expect found.trials <= 16
}

test "a line takes 3 trials, and its cube 14 at most" {
  expect find(billion, s => s - 0.3) == Found { tick: 300_000_000, direction: :rising, trials: 3 }
  cube = find(billion, s => (s - 0.3).powi(3))
  expect cube.tick == 300_000_000 and cube.direction == :rising and cube.trials <= 14
}

// The rest draw signals of each kind that README.md promises 16 trials for.

// The root is this many thousandths of the way through the step.
type Root = Int where 1 <= it <= 999

// The step is ten to this power ticks long.
type Digits = Int where 3 <= it <= 9

// An exponential's rate, in time constants for each step.
type Rate = Int where -30 <= it <= 30
type MildRate = Int where -5 <= it <= 5

// A body starts ten to this power above the floor.
type Clearance = Int where -30 <= it <= -4

// The search has to be quick whichever way up the signal is, and to end where plain halving does.
fn expect_quick(digits: Digits, value_at: fn(F64) -> F64) {
  length = 10.pow(digits)
  side = value_at(0.0).sign()
  var clear = 0, crossed = length
  while crossed - clear > 1 {
    middle = (clear + crossed) / 2
    if side * value_at(F64(middle) / F64(length)) > 0.0 { clear = middle } else { crossed = middle }
  }

  for scale in [1.0, -1e100] {
    found = find(length, s => scale * value_at(s))
    expect found.tick == crossed
    expect found.trials <= 16
  }
}

test "any gap between two exponentials is quick, and so is one that reaches a level" (
  first: Rate,
  second: Rate,
  root: Root,
  digits: Digits,
) {
  if first == second { return }  // They'd be the same amount.
  at = F64(root) / 1000.0
  for rate in [first, second] {
    if rate != 0 {
      expect_quick(digits, s => (F64(rate) * (s - at)).exp() - 1.0)
    }
  }

  expect_quick(digits, s => (F64(first) * (s - at)).exp() - (F64(second) * (s - at)).exp())
}

test "any line times an exponential is quick" (rate: Rate, root: Root, digits: Digits) {
  expect_quick(digits, s => (F64(root) / 1000.0 - s) * (F64(rate) * s).exp())
}

test "any body that leaves from rest, or is thrown, is quick" (
  clearance: Clearance,
  rate: MildRate,
  root: Root,
  digits: Digits,
) {
  height = 10.0.powi(clearance)
  at = F64(root) / 1000.0
  for power in 1..=3 { expect_quick(digits, s => height + s.powi(power) * (at - s)) }

  // If its motion decays, it may still be above the floor at the step's end.
  if height + (at - 1.0) * F64(rate).exp() <= 0.0 {
    expect_quick(digits, s => height + s * s * (at - s) * (F64(rate) * s).exp())
  }
}
