// Guesses where a signal is zero, between a near value and a far one on its other side. Each guess
// is a fraction of the way from near to far. A bad one only costs a trial.

// The flattest root that's fitted is like that of x to this power.
const highest_power = 10.0

pub fn from_two(near: F64, far: F64) -> F64 { or_halfway(1.0 / (1.0 - far / near)) }

// The third value lies behind the near one, by `distance` times the way from near to far.
pub fn from_three(near: F64, far: F64, behind: F64, distance: F64) -> F64 {
  // The signal is flat here, perhaps from rounding close to its root. Nothing shows how far that
  // goes on, so try the geometric mean of the part that's known and the whole way.
  if near == behind { return min(distance.sqrt(), 0.5) }

  curve = Curve { near: near / behind, far: far / behind, distance }
  has_turned = curve.near > 1.0
  or_halfway(if has_turned or curve.is_gentle() { curve.by_parabola() } else { curve.by_power() })
}

// Values that overflow, or that fit no curve, give no guess.
fn or_halfway(fraction: F64) -> F64 {
  if 0.0 <= fraction <= 1.0 { fraction } else { 0.5 }
}

// A signal that's scaled to be 1 at -distance. It's `near` at 0, and `far` at 1.
type Curve { near: F64, far: F64, distance: F64 }

// Whether the points are close enough to a line to trust a parabola. The test is from
// T. Chandrupatla, Advances in Engineering Software 28 (1997).
fn Curve.is_gentle(self) -> Bool {
  along = 1.0 / (1.0 + @distance)
  up = (@near - @far) / (1.0 - @far)
  up.powi(2) < along and (1.0 - up).powi(2) < 1.0 - along
}

fn Curve.by_parabola(self) -> F64 {
  bend = (@far - @near - (@near - 1.0) / @distance) / (1.0 + @distance)
  slope = @far - @near - bend
  spread = (slope.powi(2) - 4.0 * bend * @near).sqrt()

  // These are the same root. Each avoids the difference of two close numbers.
  if slope > 0.0 { (spread + slope) / (-2.0 * bend) } else { 2.0 * @near / (spread - slope) }
}

// A signal such as x^3 has no slope at its root, and parabolas only creep up on that. So this looks
// for an exponent that puts the three points on a line, and guesses halfway if there's none.
fn Curve.by_power(self) -> F64 {
  var low = 1.0 / highest_power, high = 1.0
  if not (@kink(low) < 0.0 < @kink(high)) { return 0.5 }
  for _ in 0..53 {  // Each round settles one bit of the exponent.
    middle = (low + high) / 2.0
    if @kink(middle) < 0.0 { low = middle } else { high = middle }
  }

  from_two(@near.pow(low), -(@far.abs().pow(low)))
}

// How much the slope changes at the near point, once the values' sizes are raised to a power.
fn Curve.kink(self, exponent: F64) -> F64 {
  near = @near.pow(exponent)
  (1.0 - near) / @distance - (near + @far.abs().pow(exponent))
}
