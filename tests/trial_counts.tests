// How many trials a search takes: the bound for any signal, and the count for smooth ones.

import stepsize { Controller, Event, Settings, Signal }
import ./helpers { billion, fell, offer, rose }

// The count includes the first trial and the last.
data Found { tick: Int, events: List<Event>, trials: Int }

// Finds the event in a run of one step. Each trial is known by its length.
fn find(length: Int, signals_at: fn(Int) -> List<Signal>) -> Found {
  var run = Controller(0, length, Settings { error_order: 2.0, first_step: length }), trials = 0
  loop {
    trials += 1
    step = offer(run)
    if run.judge_with_signals(step, [0.0], [1.0], signals_at(step.to)) is :accepted(_, events) {
      expect not events.is_empty()
      return Found { tick: step.to, events, trials }
    }
  }
}

fn find_one(length: Int, value_at: fn(Int) -> F64) -> Found {
  find(length, tick => [Signal { before: value_at(0), after: value_at(tick) }])
}

// The signal is a function of s, which goes from 0 to 1 over the step.
fn find_curve(length: Int, value_at: fn(F64) -> F64) -> Found {
  find_one(length, tick => value_at(F64(tick) / F64(length)))
}

test "a jump at any tick of a short trial is found within the bound" {
  before = each(-5e-324, -1.0, -1e308)
  after = each(0.0, 1.0, 1e308)
  for length in 2..=40 {
    for jump in 1..=length {
      found = find_one(length, tick => if tick < jump { before } else { after })
      expect found.tick == jump and found.trials <= 2 * length.bit_width() + 4
    }
  }
}

test "a jump in the longest trial is found within the bound" {
  jump = each(1, 123_456_789_012, Int.max_value() - 1, Int.max_value())
  after = each(0.0, 1.0, 1e308)
  found = find_one(Int.max_value(), tick => if tick < jump { -1.0 } else { after })
  expect found.tick == jump and found.trials <= 130
}

// Counts a search's trials, if each crosses or not so as to leave the larger part of the gap.
// `signals_for` is told which, and how many trials there have been.
fn count_worst_trials(length: Int, signals_for: fn(Bool, Int) -> List<Signal>) -> Int {
  var clear = 0, crossed = length, trials = 0
  found = find(length, tick => {
    trials += 1
    crosses = tick - clear > crossed - tick
    if crosses { crossed = tick } else { clear = tick }
    signals_for(crosses, trials)
  })

  found.trials
}

test "values that put the root at the very end of the gap don't break the bound" {
  length = each(1000, 1 << 40, Int.max_value())
  trials = count_worst_trials(length, (crosses, count) => [
    Signal { before: -1.0, after: if crosses { 1e300 } else { -(1.01.powi(count)) } },
  ])
  expect trials <= 2 * length.bit_width() + 4
}

test "signals that mislead every guess use up the bound, and no more" {
  length = each(1000, 1 << 40, Int.max_value())
  on_zero = Signal { before: -1.0, after: 0.0 }
  short = Signal { before: -1.0, after: -1.0 }

  // The signals take turns to land exactly on zero, so the trial that crossed always seems to be
  // the event.
  var crossing: List<Signal> = [short, on_zero]
  trials = count_worst_trials(length, (crosses, _) => {
    if not crosses { return [short, short] }
    crossing.reverse()
    crossing
  })

  expect 2 * length.bit_width() <= trials <= 2 * length.bit_width() + 4
}

test "a signal that rounds to zero for many ticks doesn't cost a halving of the whole trial" {
  // It's zero for the 64 ticks from 2^39.
  found = find_one(1_000_000_000_000, tick => F64(tick / 64 - (1 << 33)))
  expect found.tick == 1 << 39 and found.trials <= 20
}

type Shape =
  | line
  | drop
  | bounce
  | graze
  | wave
  | cooling
  | growth
  | log
  | switch
  | bent
  | cube
  | fifth

// Each is zero where x is `at`, and nowhere else from 0 to 1.
fn smooth(shape: Shape, at: F64, x: F64) -> F64 {
  match shape {
    :line => x - at
    :drop => at * at - x * x
    :bounce => (x + 1e-9) * (at - x)
    :graze => (at - x) * (1.001 - x)
    :wave => (3.0 * x).cos() - (3.0 * at).cos()
    :cooling => (-20.0 * x).exp() - (-20.0 * at).exp()
    :growth => (30.0 * x).exp() - (30.0 * at).exp()
    :log => ((x + 0.001) / (at + 0.001)).ln()
    :switch => (30.0 * (x - at)).tanh()
    :bent => (x - at).powi(3) + 0.01 * (x - at)
    :cube => (x - at).powi(3)
    :fifth => (x - at).powi(5)
  }
}

test "a smooth signal takes about a dozen trials or fewer, whatever its scale" {
  shape = each(Shape.all)
  length = each(1000, 1_000_000, 1_000_000_000)
  scale = each(1.0, -1e200, 1e-200)
  var counts = List<Int>()
  for n in 1..97 {
    at = F64(n) / 97.0
    found = find_one(length, tick => scale * smooth(shape, at, F64(tick) / F64(length)))
    expect found.tick == (n * length).ceil_div(97)
    counts.push(found.trials)
  }

  expect counts.sum() <= 12 * counts.size and counts.all(count => count <= 14)
}

test "of several signals, the earliest to cross guides the search" {
  found = find(billion, tick => [
    Signal { before: -9e18, after: 1e10 * (F64(tick) - 9e8) },
    Signal { before: -0.5, after: F64(tick) - 0.5, watch: :falling },
    Signal { before: 1234.5, after: 1234.5 - F64(tick) },
    Signal { before: 1.0, after: 1.0 },
  ])
  expect found == Found { tick: 1235, events: [fell(2)], trials: 3 }
}

test "of many signals of mixed shapes, the earliest is found in 16 trials at most" (
  roots: List<(Shape, u8)>,
) {
  signals = [(Shape.line, u8(255))] + roots
  found = find(billion, tick => signals.map(((shape, n)) => {
    at = (F64(n) + 1.0) / 257.0
    Signal { before: smooth(shape, at, 0.0), after: smooth(shape, at, F64(tick) / 1e9) }
  }))

  first = signals.map(((_, n)) => Int(n) + 1).min() else panic("there's always the line")
  expect found.tick == (first * billion).ceil_div(257) and found.trials <= 16
}

test "a steep signal that only seems to be early doesn't guide the search" {
  // The later a signal's root, the earlier a line through its two ends puts it.
  found = find(billion, tick => List.filled_by(1000, i => {
    at = 0.3 + F64(i) / 2000.0
    x = F64(tick) / 1e9
    Signal { before: at, after: (at - x) * (F64(i) * 0.03 * x).exp() }
  }))

  expect found.tick == 300_000_000 and found.trials <= 8
}

test "the gap between two decaying amounts takes 16 trials at most" {
  (length, tick) = each((billion, 230_258_510), (1_000_000, 230_259))
  found = find_curve(length, s => 10.0 * (-20.0 * s).exp() - (-10.0 * s).exp())
  expect found.tick == tick and found.events == [fell(0)]
  expect found.trials <= 16
}

test "a line times an exponential takes 16 trials at most, wherever its root is" {
  rate = each(-20.0, -10.0, -8.0, -5.0, 10.0, 20.0)
  for n in 1..200 {
    found = find_curve(billion, s => (F64(n) / 200.0 - s) * (rate * s).exp())
    expect found.tick == n * 5_000_000 and found.events == [fell(0)]
    expect found.trials <= 16
  }
}

test "a body that leaves from rest takes 16 trials at most" {
  found = find_curve(billion, s => 1e-15 + s * s * (0.3 - s))
  expect found.tick == 300_000_001 and found.events == [fell(0)]
  expect found.trials <= 16
}

test "a line takes 3 trials, and its cube 14 at most" {
  expect find_curve(billion, s => s - 0.3)
    == Found { tick: 300_000_000, events: [rose(0)], trials: 3 }
  cube = find_curve(billion, s => (s - 0.3).powi(3))
  expect cube.tick == 300_000_000 and cube.events == [rose(0)] and cube.trials <= 14
}

// The rest draw signals of each kind that README.md promises 16 trials for.

// The root is this many thousandths of the way through the step.
type Root = Int where 1 <= it <= 999

// The step is ten to this power ticks long.
type Digits = Int where 3 <= it <= 9

// An exponential's rate, in time constants for each step.
type Rate = Int where -30 <= it <= 30
type MildRate = Int where -5 <= it <= 5

// A body starts ten to this power above the floor.
type Clearance = Int where -30 <= it <= -4

// The search has to be quick whichever way up the signal is, and to end where plain halving does.
fn expect_quick(digits: Digits, value_at: fn(F64) -> F64) {
  length = 10.pow(digits)
  side = value_at(0.0).sign()
  var clear = 0, crossed = length
  while crossed - clear > 1 {
    middle = (clear + crossed) / 2
    if side * value_at(F64(middle) / F64(length)) > 0.0 { clear = middle } else { crossed = middle }
  }

  for scale in [1.0, -1e100] {
    found = find_curve(length, s => scale * value_at(s))
    expect found.tick == crossed
    expect found.trials <= 16
  }
}

test "any gap between two exponentials is quick, and so is one that reaches a level" (
  first: Rate,
  second: Rate,
  root: Root,
  digits: Digits,
) {
  if first == second { return }  // They'd be the same amount.
  at = F64(root) / 1000.0
  for rate in [first, second] {
    if rate != 0 {
      expect_quick(digits, s => (F64(rate) * (s - at)).exp() - 1.0)
    }
  }

  expect_quick(digits, s => (F64(first) * (s - at)).exp() - (F64(second) * (s - at)).exp())
}

test "any line times an exponential is quick" (rate: Rate, root: Root, digits: Digits) {
  expect_quick(digits, s => (F64(root) / 1000.0 - s) * (F64(rate) * s).exp())
}

test "any body that leaves from rest, or is thrown, is quick" (
  clearance: Clearance,
  rate: MildRate,
  root: Root,
  digits: Digits,
) {
  height = 10.0.powi(clearance)
  at = F64(root) / 1000.0
  for power in 1..=3 { expect_quick(digits, s => height + s.powi(power) * (at - s)) }

  // If its motion decays, it may still be above the floor at the step's end.
  if height + (at - 1.0) * F64(rate).exp() <= 0.0 {
    expect_quick(digits, s => height + s * s * (at - s) * (F64(rate) * s).exp())
  }
}
