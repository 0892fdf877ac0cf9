import ./crossing { events_in }

data Found { tick: Int, trials: Int }

// Searches a trial of this length. The count includes the first trial and the last.
fn find(length: Int, signals_at: fn(Int) -> List<Signal>) -> Found {
  var search = Search(Trial { ticks: length, signals: signals_at(length) }), trials = 1
  loop {
    trials += 1
    signals = signals_at(search.next)
    crosses = not events_in(signals).is_empty()
    if search.is_settled_by(crosses) { return Found { tick: search.next, trials } }
    search = search.narrowed(signals, crosses)
  }
}

fn find_one(length: Int, value_at: fn(Int) -> F64) -> Found {
  find(length, tick => [Signal { before: value_at(0), after: value_at(tick) }])
}

test "a jump at any tick of a short trial is found within the bound" {
  before = each(-5e-324, -1.0, -1e308)
  after = each(0.0, 1.0, 1e308)
  for length in 2..=40 {
    for jump in 1..=length {
      found = find_one(length, tick => if tick < jump { before } else { after })
      expect found.tick == jump and found.trials <= 2 * length.bit_width() + 4
    }
  }
}

test "a jump in the longest trial is found within the bound" {
  jump = each(1, 123_456_789_012, Int.max_value() - 1, Int.max_value())
  after = each(0.0, 1.0, 1e308)
  found = find_one(Int.max_value(), tick => if tick < jump { -1.0 } else { after })
  expect found.tick == jump and found.trials <= 130
}
