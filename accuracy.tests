const nan = F64.nan()
const infinity = F64.infinity()

fn passed(component: Size, ratio: F64) -> Assessment { :passed(Reading { component, ratio }) }

fn over(component: Size, ratio: F64) -> Assessment {
  :failed(:over_tolerance(Reading { component, ratio }))
}

test "the worst component is the one that's furthest along its own tolerance" {
  expect assess([100.0, -0.5, 0.25], [1000.0, 1.0, 1.0]) == passed(1, 0.5)
  expect assess([2.0, 900.0, -3.0], [1.0, 1000.0, 1.0]) == over(2, 3.0)
}

test "a tie goes to the first component" {
  expect assess([0.0, 1.0, 2.0], [1.0, 2.0, 4.0]) == passed(1, 0.5)
  expect assess([0.0, 4.0, 8.0], [1.0, 2.0, 4.0]) == over(1, 2.0)
}

test "an error may equal its tolerance, and not pass it by the least amount" {
  tolerance = each(5e-324, 1e-9, 0.1, 1e300)
  expect assess([tolerance], [tolerance]) == passed(0, 1.0)
  expect assess([tolerance.nextafter(infinity)], [tolerance]) is :failed(:over_tolerance(_))
}

test "a tolerance of zero allows no error, and an infinite one any finite error" {
  zero = each(0.0, -0.0)
  expect assess([0.0], [zero]) == passed(0, 0.0)
  expect assess([1e-300], [zero]) == over(0, infinity)
  expect assess([1e300, 0.5], [infinity, 1.0]) == passed(1, 0.5)
}

test "a number that isn't finite is blamed ahead of a large error" {
  expect assess([9.0, each(nan, infinity, -infinity)], [1.0, infinity]) == :failed(:not_finite(1))
  expect assess([9.0, 0.0], [1.0, nan]) == :failed(:not_finite(1))
}

test "no component is worse than the one that's named" (first: (i8, u8), rest: List<(i8, u8)>) {
  pairs = [first] + rest
  errors = pairs.map(pair => F64(pair.0))
  tolerances = pairs.map(pair => F64(pair.1) + 1.0)
  named = match assess(errors, tolerances) {
    :passed(reading) | :failed(:over_tolerance(reading)) => pairs[reading.component]
    :failed(_) => panic("every number is finite")
  }

  for (error, tolerance) in pairs {
    expect Int(error).abs() * (Int(named.1) + 1) <= Int(named.0).abs() * (Int(tolerance) + 1)
  }
}
