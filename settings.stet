// What a caller can choose about a run. Lengths are in ticks.

import ./filter { Filter }

pub data Settings {
  // The power of the step's length that the error estimate grows with. It's 5 for Dormand-Prince
  // 5(4), 3 for Bogacki-Shampine 3(2), and 2 for the gap between a curve and its chord.
  error_order: F64,
  // The length to try first. It's brought within min_step and max_step.
  first_step: Int,
  // Only the approach to a stop, or the search for an event, makes a step shorter than this. If a
  // step of this length or less is rejected, the run is stuck.
  min_step: Int = 1,
  max_step: Int = Int.max_value(),
  // How many times longer the allowed length may get after one accepted step. It's over 1.
  max_growth: F64 = 5.0,
  // The fraction to aim for, of the length that would just meet the tolerance. It's in (0, 1].
  safety: F64 = 0.8,
  filter: Filter = :balanced,
}

pub table Setting | rule: Str {
  error_order     | "finite and over 0"
  first_step      | "at least 1"
  min_step        | "at least 1"
  max_step        | "at least min_step"
  max_growth      | "finite and over 1"
  safety          | "over 0 and at most 1"
}

pub spec fn is_in_range(settings: Settings, setting: Setting) -> Bool {
  match setting {
    :error_order => 0.0 < settings.error_order < F64.infinity()
    :first_step => settings.first_step >= 1
    :min_step => settings.min_step >= 1
    :max_step => settings.max_step >= settings.min_step
    :max_growth => 1.0 < settings.max_growth < F64.infinity()
    :safety => 0.0 < settings.safety <= 1.0
  }
}

// Returns the first setting that's out of its range. Each test is worded so that NaN fails it.
pub fn first_bad(settings: Settings) -> Setting? {
  claim if result is some(bad) {
    not is_in_range(settings, bad)
  } else {
    every setting: Setting { is_in_range(settings, setting) }
  }

  if not (settings.error_order.is_finite() and settings.error_order > 0.0) { return :error_order }
  if settings.first_step < 1 { return :first_step }
  if settings.min_step < 1 { return :min_step }
  if settings.max_step < settings.min_step { return :max_step }
  if not (settings.max_growth.is_finite() and settings.max_growth > 1.0) { return :max_growth }
  if not (0.0 < settings.safety <= 1.0) { return :safety }
  none
}
