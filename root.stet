// Guesses where a signal is zero, between a near value and a far one on its other side. Each guess
// is a fraction of the way from near to far. A bad one only costs a trial.
//
// No one kind of curve suits every signal, and the wrong kind creeps up on a root a tick at a time.
// So several are fitted, and each is checked by how far its root moves if it's given other points.
// Roots are compared by their log odds, ln(x / (1 - x)) for the fraction x. Two roots that are both
// close to an end then only agree if they agree on how close.

// The flattest root that's fitted is like that of x to this power.
const highest_power = 10.0

// Roots are looked for far inside a tick, so that they can be compared, but short of an overflow.
const most_log_odds = 512.0

// A root is trusted if its check changes its odds by no more than a factor of about two.
const most_doubt = 0.7

// A signal's value in one trial. The near one is at 0, and the far one at 1.
pub data Point { at: F64, value: F64 }

// A signal's values on each side of its root, and in the trial that was near before, if one was.
pub data Samples { near: F64, far: F64, behind: Point? }

// Guesses how far the root is from near to far. `older` has any points from before `behind`, newest
// first. They may lie outside either end.
pub fn locate(samples: Samples, older: [Point]) -> F64 {
  Samples { near, far, .. } = samples
  if samples.behind is some(behind) {
    // The signal is flat here, perhaps from rounding close to its root. Nothing shows how far that
    // goes on, so try the geometric mean of the part that's known and the whole way.
    if near == behind.value { return min(behind.at.abs().sqrt(), 0.5) }

    if near != 0.0 and far != 0.0 {
      // Values are scaled to 1 at the near end, so that the signal's units don't matter.
      fit = best_fit(
        near: Point { at: 0.0, value: 1.0 },
        far: Point { at: 1.0, value: far / near },
        behind: behind.divided_by(near),
        older: older.map(point => point.divided_by(near)),
      )

      return or_halfway(fit.fraction())
    }
  }

  or_halfway(1.0 / (1.0 - far / near))
}

fn Point.divided_by(self, scale: F64) -> Point { Point { ..self, value: @value / scale } }

// Ranks signals in the same trials by how far from the near one their roots seem to be. With two
// trials, that's the odds of a line's root.
//
// With three, the order is exact for any signals of the form c(r - x)e^(kx). If `behind` is at b,
// which is under 0, the first term below comes to ln(r / (1 - r)) - k, and the second to
// ln(r / (r - b)) / b - k. So c and k cancel out, and what's left grows with the root r.
pub fn remoteness(samples: Samples) -> F64 {
  odds = (samples.near / samples.far).abs()
  behind = samples.behind else return odds
  odds.ln() - (samples.near / behind.value).abs().ln() / behind.at
}

// Values that overflow give no guess.
fn or_halfway(fraction: F64) -> F64 {
  if 0.0 <= fraction <= 1.0 { fraction } else { 0.5 }
}

// A curve's root, and how far that is from the root that it was checked against, both in log odds.
type Fit { root: F64, doubt: F64 }

const no_fit = Fit { root: 0.0, doubt: F64.infinity() }

// Either root may be NaN, and then the curve isn't taken.
fn Fit.consider(edit self, root: F64, check: F64) {
  doubt = (root - check).abs()
  if doubt < @doubt { self = Fit { root, doubt } }
}

// A doubtful root is moved toward halfway, where a trial is sure to be worth something. The move
// grows faster than the doubt, since a steep signal's roots can be far nearer an end than a tick.
fn Fit.fraction(self) -> F64 {
  move = if @doubt > most_doubt { min(@doubt * (2.0 + @doubt), @root.abs()) } else { 0.0 }
  1.0 / (1.0 + (move.copysign(@root) - @root).exp())
}

fn best_fit(near: Point, far: Point, behind: Point, older: [Point]) -> Fit {
  var points: List<Point> = [near, far, behind]
  points.extend(older)

  // A curve through all the points is checked against one that leaves out the oldest. Two that
  // both left it out could agree, though it shows them to be wrong.
  var best = no_fit
  for kind in Kind.all {
    check = if older.is_empty() {
      by_line(near, far)
    } else {
      by_curve(kind, points[..points.size - 1])
    }

    best.consider(by_curve(kind, points), check)
  }

  if older.first() is some(other) {
    best.consider(by_power(near, far, behind), by_power(near, far, other))
  }

  best
}

// Each `by_` function returns the log odds of its curve's root, or NaN if no such curve fits.
fn by_line(near: Point, far: Point) -> F64 { (near.value / far.value).abs().ln() }

// Each kind of curve is a line through the root, multiplied by a polynomial or by e to one. The
// second follows growth or decay, however steep it is.
type Kind = polynomial | exponential

// Finds the root for which the factors that are left, once the line is divided out, are of the
// right kind.
fn by_curve(kind: Kind, points: [Point]) -> F64 {
  weighted = with_weights(points)
  solve(-most_log_odds, most_log_odds, log_odds => {
    odds = log_odds.exp()
    weighted.sum(((point, weight)) => {
      // Distances from the root are multiplied by 1 + odds, so that rounding loses none.
      factor = point.value / (point.at + (point.at - 1.0) * odds)
      match kind {
        :polynomial => weight * factor
        :exponential => weight * factor.abs().ln()
      }
    })
  })
}

// A signal such as x^3 has no slope at its root, and other curves only creep up on that. So this
// looks for an exponent that puts three points on a line.
fn by_power(near: Point, far: Point, third: Point) -> F64 {
  weighted = with_weights([near, far, third])
  flattening = solve(1.0 / highest_power, 1.0, exponent => weighted.sum(((point, weight)) => {
    weight * point.value.abs().pow(exponent).copysign(point.value)
  }))

  flattening * by_line(near, far)
}

// The weights of a divided difference. With them, values at n points sum to zero exactly if
// they're on a polynomial of degree n - 2 or less.
fn with_weights(points: [Point]) -> List<(Point, F64)> {
  points.map(point => {
    var product = 1.0
    for other in points {
      if other.at != point.at { product *= point.at - other.at }
    }

    (point, 1.0 / product)
  })
}

// This many halvings narrow the widest range, of twice `most_log_odds`, to a width of 1.
const halving_rounds = 10

// From there the Illinois method usually converges in under ten rounds. This bounds the cost when
// it doesn't, since a rough root is still a guess.
const most_rounds = 24

// A few times the spacing of floats near 1. A smaller move than this is only rounding.
const least_move = 1e-15

// Returns where a function is zero, or NaN if it has the same sign at both ends.
fn solve(low: F64, high: F64, value_at: fn(F64) -> F64) -> F64 {
  var older = Point { at: low, value: value_at(low) }
  var newer = Point { at: high, value: value_at(high) }
  if not (older.value * newer.value.sign() < 0.0) { return F64.nan() }

  // Halving gets to where the function is nearly straight, and the Illinois method finishes.
  for round in 0..most_rounds {
    is_halving = round < halving_rounds
    share = if is_halving { 0.5 } else { newer.value / (newer.value - older.value) }
    at = newer.at + share * (older.at - newer.at)
    if (at - newer.at).abs() < least_move { break }
    value = value_at(at)
    if (value < 0.0) != (newer.value < 0.0) {
      older = copy newer
    } else if not is_halving {
      older.value /= 2.0
    }

    newer = Point { at, value }
  }

  newer.at
}
