import ./crossing { events_in }

data Found { tick: Int, trials: Int }

// Searches a trial of this length. The count includes the first trial and the last.
fn find(length: Int, signals_at: fn(Int) -> List<Signal>) -> Found {
  var search = Search(Trial { ticks: length, signals: signals_at(length) }), trials = 1
  loop {
    trials += 1
    signals = signals_at(search.next)
    crosses = not events_in(signals).is_empty()
    if search.is_settled_by(crosses) { return Found { tick: search.next, trials } }
    search = search.narrowed(signals, crosses)
  }
}

fn find_one(length: Int, value_at: fn(Int) -> F64) -> Found {
  find(length, tick => [Signal { before: value_at(0), after: value_at(tick) }])
}

test "a jump at any tick of a short trial is found within the bound" {
  before = each(-5e-324, -1.0, -1e308)
  after = each(0.0, 1.0, 1e308)
  for length in 2..=40 {
    for jump in 1..=length {
      found = find_one(length, tick => if tick < jump { before } else { after })
      expect found.tick == jump and found.trials <= 2 * length.bit_width() + 4
    }
  }
}

test "a jump in the longest trial is found within the bound" {
  jump = each(1, 123_456_789_012, Int.max_value() - 1, Int.max_value())
  after = each(0.0, 1.0, 1e308)
  found = find_one(Int.max_value(), tick => if tick < jump { -1.0 } else { after })
  expect found.tick == jump and found.trials <= 130
}

test "values that put the root at the very end of the gap don't break the bound" {
  length = each(1000, 1 << 40, Int.max_value())
  var search = Search(Trial { ticks: length, signals: [Signal { before: -1.0, after: 1e300 }] })
  var trials = 1

  // Each answer leaves the larger part of the gap.
  loop {
    trials += 1
    crosses = search.next - search.clear.ticks > search.crossed.ticks - search.next
    if search.is_settled_by(crosses) { break }
    after = if crosses { 1e300 } else { -(1.01.powi(trials)) }
    search = search.narrowed([Signal { before: -1.0, after }], crosses)
  }

  expect trials <= 2 * length.bit_width() + 4
}

test "signals that mislead every guess use up the bound, and no more" {
  length = each(1000, 1 << 40, Int.max_value())
  on_zero = Signal { before: -1.0, after: 0.0 }
  short = Signal { before: -1.0, after: -1.0 }
  var search = Search(Trial { ticks: length, signals: [on_zero, short] })
  var trials = 1

  // Each answer leaves the larger part of the gap. The signals take turns to land exactly on zero,
  // so the trial that crossed always seems to be the event.
  loop {
    trials += 1
    crosses = search.next - search.clear.ticks > search.crossed.ticks - search.next
    if search.is_settled_by(crosses) { break }
    last = search.crossed.signals
    search = search.narrowed(if crosses { last.reversed() } else { [short, short] }, crosses)
  }

  expect 2 * length.bit_width() <= trials <= 2 * length.bit_width() + 4
}

type Shape =
  | line
  | drop
  | bounce
  | graze
  | wave
  | cooling
  | growth
  | log
  | switch
  | bent
  | cube
  | fifth

// Each is zero where x is `at`, and nowhere else from 0 to 1.
fn smooth(shape: Shape, at: F64, x: F64) -> F64 {
  match shape {
    :line => x - at
    :drop => at * at - x * x
    :bounce => (x + 1e-9) * (at - x)
    :graze => (at - x) * (1.001 - x)
    :wave => (3.0 * x).cos() - (3.0 * at).cos()
    :cooling => (-20.0 * x).exp() - (-20.0 * at).exp()
    :growth => (30.0 * x).exp() - (30.0 * at).exp()
    :log => ((x + 0.001) / (at + 0.001)).ln()
    :switch => (30.0 * (x - at)).tanh()
    :bent => (x - at).powi(3) + 0.01 * (x - at)
    :cube => (x - at).powi(3)
    :fifth => (x - at).powi(5)
  }
}

test "a smooth signal takes about a dozen trials or fewer, whatever its scale" {
  shape = each(Shape.all)
  length = each(1000, 1_000_000, 1_000_000_000)
  scale = each(1.0, -1e200, 1e-200)
  var counts = List<Int>()
  for n in 1..97 {
    at = F64(n) / 97.0
    found = find_one(length, tick => scale * smooth(shape, at, F64(tick) / F64(length)))
    expect found.tick == (n * length).ceil_div(97)
    counts.push(found.trials)
  }

  expect counts.sum() <= 12 * counts.size and counts.all(count => count <= 14)
}

test "of several signals, the earliest to cross guides the search" {
  found = find(1_000_000_000, tick => [
    Signal { before: -9e18, after: 1e10 * (F64(tick) - 9e8) },
    Signal { before: -0.5, after: F64(tick) - 0.5, watch: :falling },
    Signal { before: 1234.5, after: 1234.5 - F64(tick) },
    Signal { before: 1.0, after: 1.0 },
  ])
  expect found == Found { tick: 1235, trials: 3 }
}

test "a signal that rounds to zero for many ticks doesn't cost a halving of the whole trial" {
  // It's zero for the 64 ticks from 2^39.
  found = find_one(1_000_000_000_000, tick => F64(tick / 64 - (1 << 33)))
  expect found.tick == 1 << 39 and found.trials <= 20
}

test "of many signals of mixed shapes, the earliest is found in 16 trials at most" (
  roots: List<(Shape, u8)>,
) {
  signals = [(Shape.line, u8(255))] + roots
  found = find(1_000_000_000, tick => signals.map(((shape, n)) => {
    at = (F64(n) + 1.0) / 257.0
    Signal { before: smooth(shape, at, 0.0), after: smooth(shape, at, F64(tick) / 1e9) }
  }))

  first = signals.map(((_, n)) => Int(n) + 1).min() else panic("there's always the line")
  expect found.tick == (first * 1_000_000_000).ceil_div(257) and found.trials <= 16
}

test "a steep signal that only seems to be early doesn't guide the search" {
  // The later a signal's root, the earlier a line through its two ends puts it.
  found = find(1_000_000_000, tick => List.filled_by(1000, i => {
    at = 0.3 + F64(i) / 2000.0
    x = F64(tick) / 1e9
    Signal { before: at, after: (at - x) * (F64(i) * 0.03 * x).exp() }
  }))

  expect found.tick == 300_000_000 and found.trials <= 8
}
