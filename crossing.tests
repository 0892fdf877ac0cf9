test "a signal crosses when it gets to zero or beyond, if it's watched for that" {
  beyond = each(0.0, -0.0, 5e-324, 1e308)
  short = each(5e-324, 1e308)
  watch = each(Watch.all)
  rises = Signal { before: -short, after: beyond, watch }.direction()
  falls = Signal { before: short, after: -beyond, watch }.direction()
  expect if watch is :falling { rises is none } else { rises == :rising }
  expect if watch is :rising { falls is none } else { falls == :falling }
}

test "a signal that starts at zero doesn't cross" {
  expect Signal { before: each(0.0, -0.0), after: each(-1.0, 0.0, 1.0) }.direction() is none
}

test "a signal that stays on its side doesn't cross" {
  side = each(-1.0, 1.0)
  expect Signal { before: side, after: side * each(5e-324, 2.0) }.direction() is none
}

test "events are listed in order of index" {
  signals = [
    Signal { before: -2.0, after: -1.0 },
    Signal { before: 9.0, after: -1.0 },
    Signal { before: 1.0, after: -1.0, watch: :rising },
    Signal { before: -1.0, after: 9.0 },
  ]
  expect events_in(signals)
    == [Event { signal: 1, direction: :falling }, Event { signal: 3, direction: :rising }]
  expect events_in([]).is_empty()
}
