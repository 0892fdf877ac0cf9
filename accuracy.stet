// Compares one step's errors with their tolerances.

// One component's error, as a multiple of its tolerance.
pub data Reading { component: Size, ratio: F64 }

// Why a step was rejected.
pub type Cause =
  | over_tolerance(Reading)  // Of the components that are over, this one is furthest.
  | not_finite(Size)         // This component's error is NaN or infinite, or its tolerance is NaN.
  | not_converged

// A step that passes comes with the component that was nearest to its tolerance.
pub type Assessment = passed(Reading) | failed(Cause)

pub spec fn blames(cause: Cause, suspect: Size) -> Bool {
  cause is :over_tolerance(Reading { component, .. }) | :not_finite(component)
    and component == suspect
}

// The rule for accepting a step. It compares directly, so no rounding of a ratio can affect it.
pub spec fn is_within(errors: [F64], tolerances: [F64]) -> Bool {
  errors.size == tolerances.size
    and every i in 0..errors.size { errors[i].is_finite() and errors[i].abs() <= tolerances[i] }
}

// Whether the component that's blamed really has that fault.
pub spec fn is_to_blame(cause: Cause, errors: [F64], tolerances: [F64]) -> Bool {
  match cause {
    :over_tolerance(Reading { component, .. }) => component < min(errors.size, tolerances.size)
      and errors[component].abs() > tolerances[component]
    :not_finite(component) => component < min(errors.size, tolerances.size)
      and (not errors[component].is_finite() or tolerances[component].is_nan())
    :not_converged => false
  }
}

// An error as a multiple of its tolerance. For no error it's zero, whatever the tolerance.
spec fn ratio_of(error: F64, tolerance: F64) -> F64 {
  if error == 0.0 { 0.0 } else { error.abs() / tolerance.abs() }
}

// Whether the reading is of one of the components, gives its true ratio, and no other is worse. If
// that component is over its tolerance, it's only compared with the others that are.
pub spec fn is_worst(worst: Reading, errors: [F64], tolerances: [F64]) -> Bool {
  at = worst.component
  at < errors.size == tolerances.size
    and worst.ratio == ratio_of(errors[at], tolerances[at])
    and every i in 0..errors.size {
      if errors[i].abs() > tolerances[i] or errors[at].abs() <= tolerances[at] {
        ratio_of(errors[i], tolerances[i]) <= worst.ratio
      }
    }
}

// A tie goes to the first component.
pub fn assess(errors: [F64], tolerances: [F64]) -> Assessment {
  require errors.size == tolerances.size, errors.size > 0

  claim (result is :passed(_)) == is_within(errors, tolerances)
  claim if result is :failed(cause) { is_to_blame(cause, errors, tolerances) }
  claim if result is :passed(worst) | :failed(:over_tolerance(worst)) {
    is_worst(worst, errors, tolerances)
  }

  var worst = Reading { component: 0, ratio: 0.0 }, is_over = false
  for component, error in errors {
    invariant if component == 0 {
      worst.component == 0 and worst.ratio == 0.0 and not is_over
    } else {
      worst.component < component
        and worst.ratio == ratio_of(errors[worst.component], tolerances[worst.component])
        and is_over == (errors[worst.component].abs() > tolerances[worst.component])
    }

    invariant every i in 0..component {
      if errors[i].abs() > tolerances[i] or not is_over {
        ratio_of(errors[i], tolerances[i]) <= worst.ratio
      }
    }

    invariant every i in 0..component {
      if errors[i].abs() > tolerances[i] { is_over }
    }

    tolerance = tolerances[component]

    // A relative tolerance turns NaN when the trial's values do, so that's the step's fault too.
    if not error.is_finite() or tolerance.is_nan() { return :failed(:not_finite(component)) }

    // An error of zero fits even a tolerance of zero. A tolerance may be -0.0, hence its abs.
    ratio = if error == 0.0 { 0.0 } else { error.abs() / tolerance.abs() }
    if error.abs() > tolerance {
      if not is_over or ratio > worst.ratio { worst = Reading { component, ratio } }
      is_over = true
    } else if not is_over and ratio > worst.ratio {
      worst = Reading { component, ratio }
    }
  }

  if is_over { :failed(:over_tolerance(worst)) } else { :passed(worst) }
}
