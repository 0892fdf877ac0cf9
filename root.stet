// Guesses where a signal is zero, between a near value and a far one on its other side. Each guess
// is a fraction of the way from near to far. A bad one only costs a trial.
//
// No one kind of curve suits every signal, and the wrong kind creeps up on a root a tick at a time.
// So several are fitted, and each is checked by how far its root moves if it's given other points.
// Roots are compared by their log odds, ln(x / (1 - x)) for the fraction x. Two roots that are both
// close to an end then only agree if they agree on how close.

// The flattest root that's fitted is like that of x to this power.
const highest_power = 10.0

// Roots are looked for far inside a tick, so that they can be compared, but short of an overflow.
const most_log_odds = 512.0

// A root is trusted if its check changes its odds by no more than a factor of about two.
const most_doubt = 0.7

// A signal's value in one trial. The near one is at 0, and the far one at 1.
pub data Point { at: F64, value: F64 }

// The points are the near one, the far one, and then any outside those two, newest first. The
// first of those lies behind the near one.
pub fn guess(points: [Point]) -> F64 {
  proved require points.size >= 2

  near = points[0].value
  far = points[1].value
  if points.get(2) is some(behind) {
    // The signal is flat here, perhaps from rounding close to its root. Nothing shows how far that
    // goes on, so try the geometric mean of the part that's known and the whole way.
    if near == behind.value { return min(behind.at.abs().sqrt(), 0.5) }

    if near != 0.0 and far != 0.0 {
      scaled = points.map(point => Point { ..point, value: point.value / near })
      return or_halfway(best_fit(scaled).fraction())
    }
  }

  or_halfway(1.0 / (1.0 - far / near))
}

// Ranks signals in the same three trials by how far from the near one their roots seem to be. The
// order is exact for lines, even if each is multiplied by an exponential of its own.
pub fn remoteness(near: F64, far: F64, behind: Point) -> F64 {
  (near / far).abs().ln() - (near / behind.value).abs().ln() / behind.at
}

// Values that overflow give no guess.
fn or_halfway(fraction: F64) -> F64 {
  if 0.0 <= fraction <= 1.0 { fraction } else { 0.5 }
}

// A curve's root, and how far that is from the root that it was checked against, both in log odds.
type Fit { root: F64, doubt: F64 }

const no_fit = Fit { root: 0.0, doubt: F64.infinity() }

// Either root may be NaN, and then the curve isn't taken.
fn Fit.consider(edit self, root: F64, check: F64) {
  doubt = (root - check).abs()
  if doubt < @doubt { self = Fit { root, doubt } }
}

// A doubtful root is moved toward halfway, where a trial is sure to be worth something. The move
// grows faster than the doubt, since a steep signal's roots can be far nearer an end than a tick.
fn Fit.fraction(self) -> F64 {
  move = if @doubt > most_doubt { min(@doubt * (2.0 + @doubt), @root.abs()) } else { 0.0 }
  1.0 / (1.0 + (move.copysign(@root) - @root).exp())
}

fn best_fit(points: [Point]) -> Fit {
  proved require points.size >= 3

  // A curve through all the points is checked against one that leaves out the oldest. Two that
  // both left it out could agree, though it shows them to be wrong.
  var best = no_fit
  for kind in Kind.all {
    check = if points.size == 3 {
      by_line(points)
    } else {
      by_curve(kind, points[..points.size - 1])
    }

    best.consider(by_curve(kind, points), check)
  }

  if points.size >= 4 {
    best.consider(by_power(points[..3]), by_power([points[0], points[1], points[3]]))
  }

  best
}

// Each `by_` function returns the log odds of its curve's root, or NaN if no such curve fits.
fn by_line(points: [Point]) -> F64 {
  proved require points.size >= 2

  (points[0].value / points[1].value).abs().ln()
}

// Each kind of curve is a line through the root, multiplied by a polynomial or by e to one. The
// second follows growth or decay, however steep it is.
type Kind = polynomial | exponential

// Finds the root for which the factors that are left, once the line is divided out, are of the
// right kind.
fn by_curve(kind: Kind, points: [Point]) -> F64 {
  weighted = with_weights(points)
  solve(-most_log_odds, most_log_odds, log_odds => {
    odds = log_odds.exp()
    weighted.sum(((point, weight)) => {
      // Distances from the root are multiplied by 1 + odds, so that rounding loses none.
      factor = point.value / (point.at + (point.at - 1.0) * odds)
      match kind {
        :polynomial => weight * factor
        :exponential => weight * factor.abs().ln()
      }
    })
  })
}

// A signal such as x^3 has no slope at its root, and other curves only creep up on that. So this
// looks for an exponent that puts three points on a line.
fn by_power(points: [Point]) -> F64 {
  proved require points.size == 3

  weighted = with_weights(points)
  flattening = solve(1.0 / highest_power, 1.0, exponent => weighted.sum(((point, weight)) => {
    weight * point.value.abs().pow(exponent).copysign(point.value)
  }))

  flattening * by_line(points)
}

// The weights of a divided difference. With them, values at n points sum to zero exactly if
// they're on a polynomial of degree n - 2 or less.
fn with_weights(points: [Point]) -> List<(Point, F64)> {
  points.map(point => {
    var product = 1.0
    for other in points {
      if other.at != point.at { product *= point.at - other.at }
    }

    (point, 1.0 / product)
  })
}

// Returns where a function is zero, or NaN if it has the same sign at both ends.
fn solve(low: F64, high: F64, value_at: fn(F64) -> F64) -> F64 {
  var older = Point { at: low, value: value_at(low) }
  var newer = Point { at: high, value: value_at(high) }
  if not (older.value * newer.value.sign() < 0.0) { return F64.nan() }

  // Halving gets to where the function is nearly straight, and the Illinois method finishes.
  for round in 0..24 {
    is_halving = round < 10
    share = if is_halving { 0.5 } else { newer.value / (newer.value - older.value) }
    at = newer.at + share * (older.at - newer.at)
    if (at - newer.at).abs() < 1e-15 { break }
    value = value_at(at)
    if (value < 0.0) != (newer.value < 0.0) {
      older = copy newer
    } else if not is_halving {
      older.value /= 2.0
    }

    newer = Point { at, value }
  }

  newer.at
}
