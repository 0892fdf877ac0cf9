// Combines the last three errors into one change of length. These are linear filters on logarithms,
// from G. Söderlind, "Digital filters in adaptive time-stepping", ACM TOMS 29 (2003).

// `balanced` (PI.4.2) damps the oscillation of an explicit method at its stability limit.
// `smooth` (H312b, b = 8) averages out noisy error estimates, and is slowest to react.
// `predictive` (H321) follows a steady trend in the length, as on the way into a sharp turn.
//
// The weights apply to the headrooms, and to the changes of length between them, newest first.
pub table Filter | headroom_weights: [F64; 3]           | change_weights: [F64; 2] {
  balanced       | [3.0 / 5.0, -1.0 / 5.0, 0.0]         | [0.0, 0.0]
  smooth         | [1.0 / 8.0, 2.0 / 8.0, 1.0 / 8.0]    | [-3.0 / 8.0, -1.0 / 8.0]
  predictive     | [1.0 / 3.0, 1.0 / 18.0, -5.0 / 18.0] | [5.0 / 6.0, 1.0 / 6.0]
}

// One accepted step. Its headroom is how many times longer its error says that it could have been.
type Sample { log_length: F64, log_headroom: F64 }

pub type History { last: Sample?, before_last: Sample? }

pub fn History.new() -> History { History { last: none, before_last: none } }

// Records an accepted step, and returns what to multiply its length by. Until there are three
// steps to combine, that's just the headroom, which soon corrects a poor first step.
pub fn History.add(edit self, filter: Filter, length: F64, headroom: F64) -> F64 {
  newest = Sample { log_length: length.ln(), log_headroom: headroom.ln() }
  factor = if @last is some(middle) and @before_last is some(oldest) {
    combine(filter, newest, middle, oldest)
  } else {
    headroom
  }

  @before_last = @last
  @last = newest
  factor
}

fn combine(filter: Filter, newest: Sample, middle: Sample, oldest: Sample) -> F64 {
  from_errors = filter.headroom_weights[0] * newest.log_headroom
    + filter.headroom_weights[1] * middle.log_headroom
    + filter.headroom_weights[2] * oldest.log_headroom
  from_changes = filter.change_weights[0] * (newest.log_length - middle.log_length)
    + filter.change_weights[1] * (middle.log_length - oldest.log_length)
  (from_errors + from_changes).exp()
}
