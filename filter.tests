// The lengths that a filter chooses, starting from 1, if step n should ideally be `ideal(n)` long.
fn track(filter: Filter, ideal: fn(Int) -> F64) -> List<F64> {
  var history = History.new(), length = 1.0, lengths = List<F64>()
  for n in 0..100 {
    lengths.push(length)
    length *= history.add(filter, length, ideal(n) / length)
  }

  lengths
}

test "every filter settles on the ideal length after it changes" {
  lengths = track(each(Filter.all), n => if n < 10 { 1.0 } else { 7.0 })
  expect 1.0 < lengths[11] < 4.0
  expect lengths[99].is_near(7.0, 1e-6)
}

test "the smooth filter cancels an error that alternates" {
  lengths = track(:smooth, n => if n % 2 == 0 { 2.0 } else { 0.5 })
  expect lengths[98].is_near(1.0, 1e-6) and lengths[99].is_near(1.0, 1e-6)
}

test "the predictive filter follows a steady trend with no lag" {
  lengths = track(:predictive, n => 0.9.powi(n))
  expect (lengths[99] / 0.9.powi(99)).is_near(1.0, 1e-6)
}

test "the balanced filter is the PI.4.2 rule" {
  var history = History.new()
  _ = history.add(:balanced, 1.0, 9.0)
  _ = history.add(:balanced, 5.0, 32.0)
  expect history.add(:balanced, 3.0, 243.0).is_near(27.0 / 2.0, 1e-9)
}

// Returns the factor for three steps whose headrooms are 2, 3 and 5, newest first, and whose
// lengths changed by 7 and by 11. Each is raised to `power`, so that every weight gives a whole
// exponent.
fn factor_from_primes(filter: Filter, power: F64) -> F64 {
  var history = History.new()
  _ = history.add(filter, 1.0, 5.0.pow(power))
  _ = history.add(filter, 11.0.pow(power), 3.0.pow(power))
  history.add(filter, 77.0.pow(power), 2.0.pow(power))
}

test "the smooth filter is the H312b rule" {
  expected = 2.0 * 3.0.powi(2) * 5.0 / 7.0.powi(3) / 11.0
  expect (factor_from_primes(:smooth, 8.0) / expected).is_near(1.0, 1e-9)
}

test "the predictive filter is the H321 rule" {
  expected = 2.0.powi(6) * 3.0 / 5.0.powi(5) * 7.0.powi(15) * 11.0.powi(3)
  expect (factor_from_primes(:predictive, 18.0) / expected).is_near(1.0, 1e-9)
}
