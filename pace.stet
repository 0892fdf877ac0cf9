// Chooses how long a step may be, from how the last ones went. Floats only propose a length. The
// bounds that the rules depend on are then applied in whole ticks.

import ./accuracy { Cause, Reading, blames }
import ./filter { History }
import ./settings { Settings }

// The range of a retry's length, as a fraction of the rejected one. A huge error says little about
// the right length, and a retry that's barely shorter is likely to be rejected too.
const shortest_retry = 0.1
const longest_retry = 0.9

// The fraction to retry at when there's no error to go by.
const blind_retry = 0.25

// An error that would allow more than this many times the length is too small to learn from.
const max_headroom = 10.0

// Keeps a headroom's logarithm finite, however small `safety` is.
const min_headroom = 0.1

// The least that an accepted step's length is multiplied by, however the filter extrapolates.
const sharpest_cut = 0.2

// Errors that pass divide the length by this at most, over any number of steps. Errors with a floor
// would go on cutting it for ever, and they look just like a problem that's getting harder. So from
// there the length is doubled, until a rejection shows what's really too long.
const deepest_fall = 10
const doubling = 2.0

// A restart divides the length by at least this.
const restart_divisor = 10

// Errors give no warning of a breakdown, and would lead straight back to the length that had one.
// So growth is held to this for enough steps to undo a blind retry.
const growth_after_breakdown = 1.2
const steps_after_breakdown = 8

// What keeps a step from being longer.
pub type Limit =
  | component(Size)  // This component's error, in the last step or in a recent one.
  | not_converged    // A recent failure to converge.
  | first_step
  | restart
  | chosen  // The caller set the length.
  | growth  // The length is on its way up. The errors allow much more, or had cut it too far.
  | max_step
  | stop   // A stop, or the end, is nearer than a full step.
  | event  // The step is a trial in the search for an event.

// What to multiply the allowed length by, and what limits it if that's done.
type Change { factor: F64, reason: Limit }

// Holds growth back for a number of accepted steps after a rejection.
type Brake { steps: Size, growth: F64, reason: Limit }

const no_brake = Brake { steps: 0, growth: 1.0, reason: :growth }

// Bounds a length that the caller sets. That's max_step, except that until a step is accepted, a
// retry has to stay shorter than the rejected step, and the step from a discontinuity has to stay
// short.
pub data Ceiling {
  most_settable: Int,
  fallback: Int,  // The allowed length, if the caller asks for more than that.
  reason: Limit,  // And its limit.
}

fn Ceiling.at(ticks: Int, reason: Limit) -> Ceiling {
  Ceiling { most_settable: ticks, fallback: ticks, reason }
}

spec fn Ceiling.suits(self, settings: Settings) -> Bool {
  settings.min_step <= @fallback <= @most_settable
    and @reason is not :stop | :event
    and if @most_settable == settings.max_step {
      @fallback == @most_settable and @reason is :max_step
    }
}

pub type Pace {
  pub readonly settings: Settings,
  // README.md's "allowed length": the most that the next step may be, before it's evened out. The
  // other lengths here only help to choose it.
  pub readonly allowed: Int,
  pub readonly limit: Limit,  // What keeps it from being more.
  // `allowed` before it was rounded down. Without the fraction, a step of one tick couldn't grow
  // by less than double.
  unrounded: F64,
  // The least that errors which pass can cut `allowed` to. That's a tenth of the most that it has
  // been since the start, a rejection, a restart or a length that was set, or min_step if that's
  // more.
  pub readonly least_allowed: Int,
  is_doubling: Bool,  // Since then, errors that passed have asked for less than `least_allowed`.
  history: History,
  brake: Brake,
  pub readonly ceiling: Ceiling,
  // Whether a restart would cut the length and forget the errors. It would if a step has been
  // accepted since the start or the last restart, or a length has been set that's too long for one.
  pub readonly restart_takes_effect: Bool,
}
  claim 1 <= @settings.min_step <= @least_allowed <= @allowed
  claim @allowed <= @ceiling.most_settable <= @settings.max_step
  claim @ceiling.suits(@settings)
  claim @allowed <= 10 * @least_allowed
  // A restart only leaves a length alone that's short enough already.
  claim @restart_takes_effect or @allowed <= max(@settings.first_step, @settings.min_step)
  // Only the controller knows of stops and events.
  claim @limit is not :stop | :event and @brake.reason is not :stop | :event

// Whether this component is named as the limit, or could be later because of the brake or the
// ceiling.
pub spec fn Pace.suspects(self, component: Size) -> Bool {
  @limit == :component(component)
    or @brake.reason == :component(component)
    or @ceiling.reason == :component(component)
}

// No error is remembered, the length isn't doubling, nothing holds its growth back, and the tenth
// is counted from where it is.
pub spec fn Pace.has_forgotten(self) -> Bool {
  identical(@history, History.new())
    and not @is_doubling
    and @brake.steps == 0
    and identical(@unrounded, F64(@allowed))
    and @least_allowed == max(@allowed.ceil_div(10), @settings.min_step)
}

pub fn Pace.new(settings: Settings) -> Pace {
  proved require 1 <= settings.min_step <= settings.max_step

  claim identical(result.settings, settings)
  claim not result.restart_takes_effect
  claim identical(result.ceiling, Ceiling.at(settings.max_step, :max_step))
  claim every component: Size { not result.suspects(component) }

  allowed = settings.first_step.clamp(settings.min_step, settings.max_step)
  limit: Limit = if settings.first_step > allowed { :max_step } else { :first_step }
  ceiling = Ceiling.at(settings.max_step, :max_step)
  Pace.starting_at(settings, allowed, limit, ceiling, restart_takes_effect: false)
}

// A pace that has learned nothing from any step.
fn Pace.starting_at(
  settings: Settings,
  allowed: Int,
  limit: Limit,
  ceiling: Ceiling,
  restart_takes_effect: Bool,
) -> Pace {
  proved require 1 <= settings.min_step <= allowed <= ceiling.most_settable <= settings.max_step
  proved require ceiling.suits(settings)
  proved require restart_takes_effect or allowed <= max(settings.first_step, settings.min_step)
  proved require limit is not :stop | :event

  Pace {
    settings,
    allowed,
    limit,
    unrounded: F64(allowed),
    least_allowed: max(allowed.ceil_div(deepest_fall), settings.min_step),
    is_doubling: false,
    history: History.new(),
    brake: no_brake,
    ceiling,
    restart_takes_effect,
  }
}

pub fn Pace.note_accepted(edit self, ticks: Int, worst: Reading) {
  claim identical(@settings, old @settings)
  claim @restart_takes_effect
  claim identical(@ceiling, Ceiling.at(@settings.max_step, :max_step))
  claim @least_allowed >= old @least_allowed
  claim every component: Size {
    if @suspects(component) {
      (old self).suspects(component) or component == worst.component
    }
  }

  @restart_takes_effect = true
  @ceiling = Ceiling.at(@settings.max_step, :max_step)

  // The error of a step that a stop cut to half or less may be all rounding noise, and scaling that
  // up to the full length would make the run crawl.
  if ticks > @allowed / 2 { @learn_from(ticks, worst) }
}

// Lets an accepted step's error choose the next length.
fn Pace.learn_from(edit self, ticks: Int, worst: Reading) {
  proved require @restart_takes_effect, @ceiling.most_settable == @settings.max_step

  // The filter is told of the unrounded length, and not the one that was evened out, so that it
  // doesn't take the approach to a stop for a trend.
  headroom = (@ideal_length(ticks, worst) / @unrounded).clamp(min_headroom, max_headroom)
  factor = @history.add(@settings.filter, @unrounded, headroom)
  is_negligible = headroom == max_headroom
  if not is_negligible and @would_fall_too_far(factor) { @is_doubling = true }
  if @wanted_change(factor, is_negligible, worst) is some(change) { @apply(change) }
  if @brake.steps > 0 { @brake.steps -= 1 }
}

fn Pace.would_fall_too_far(self, factor: F64) -> Bool {
  factor < 1.0 and (@unrounded * max(factor, sharpest_cut)).to_int_clamped() < @least_allowed
}

// What comes of the filter's factor. None leaves the length as it is, and what limited it too.
fn Pace.wanted_change(self, factor: F64, is_negligible: Bool, worst: Reading) -> Change? {
  if @is_doubling {
    Change { factor: doubling, reason: :growth }
  } else if not is_negligible {
    Change { factor, reason: :component(worst.component) }
  } else if factor <= 1.0 {
    // The filter may still see a downward trend, but so small an error is no reason to follow.
    none
  } else {
    Change { factor, reason: :growth }
  }
}

// Makes as much of a change as the bounds allow. If one of them cuts it short, that's the limit.
fn Pace.apply(edit self, change: Change) {
  proved require @restart_takes_effect, @ceiling.most_settable == @settings.max_step
  proved require change.reason is not :stop | :event

  most = @most_growth()
  length = @unrounded * change.factor.clamp(sharpest_cut, most.factor)
  @aim_for(length, @least_allowed, @settings.max_step)
  @limit = if @allowed == @settings.max_step {
    :max_step
  } else if change.factor > most.factor {
    most.reason
  } else {
    change.reason
  }
}

fn Pace.most_growth(self) -> Change {
  if @brake.steps > 0 and @brake.growth < @settings.max_growth {
    Change { factor: @brake.growth, reason: @brake.reason }
  } else {
    Change { factor: @settings.max_growth, reason: :growth }
  }
}

pub fn Pace.note_rejected(edit self, ticks: Int, cause: Cause) {
  proved require @settings.min_step < ticks <= @allowed

  claim identical(@settings, old @settings)
  claim @allowed < ticks and @ceiling.most_settable == ticks - 1
  claim @restart_takes_effect == old @restart_takes_effect
  claim every component: Size { @suspects(component) == blames(cause, component) }

  @limit = match cause {
    :over_tolerance(Reading { component, .. }) | :not_finite(component) => :component(component)
    :not_converged => :not_converged
  }

  fraction = match cause {
    :over_tolerance(worst) => {
      // A length that was just cut isn't raised again on the word of one error.
      @brake = Brake { steps: 1, growth: 1.0, reason: @limit }
      (@ideal_length(ticks, worst) / F64(ticks)).clamp(shortest_retry, longest_retry)
    }
    :not_finite(_) | :not_converged => {
      @brake = Brake {
        steps: steps_after_breakdown,
        growth: growth_after_breakdown,
        reason: @limit,
      }

      @history = History.new()  // This cut is no part of a trend in the errors.
      blind_retry
    }
  }

  @is_doubling = false
  @aim_for(F64(ticks) * fraction, @settings.min_step, ticks - 1)

  // A caller who asks for too much gets the usual retry. With the longest that's possible, one who
  // kept on asking would be rejected once for each tick.
  @ceiling = Ceiling { most_settable: ticks - 1, fallback: @allowed, reason: @limit }
}

// Forgets what the errors have shown, and goes on with a fraction of the length that was allowed.
// Nothing more is known than at the start, so the step is no longer than the first one either.
pub fn Pace.restart(edit self) {
  claim identical(@settings, old @settings)
  claim @allowed <= old @allowed
  claim @ceiling.most_settable
    == min(old @ceiling.most_settable, max(@settings.first_step, @settings.min_step))
  claim not @restart_takes_effect
  claim if old @restart_takes_effect {
    @allowed == max(min(old @allowed / 10, @settings.first_step), @settings.min_step)
      and @limit is :restart
  } else {
    identical(self, Pace { ..old self, ceiling: @ceiling })
  }

  // Several events at one tick are one discontinuity.
  if @restart_takes_effect {
    allowed = max(min(@allowed / restart_divisor, @settings.first_step), @settings.min_step)
    self = Pace.starting_at(@settings, allowed, :restart, @ceiling, restart_takes_effect: false)
  }

  most = most_after_restart(@settings)
  if most < @ceiling.most_settable { @ceiling = Ceiling.at(most, :restart) }
}

// The longest that a step from a discontinuity may be.
fn most_after_restart(settings: Settings) -> Int { max(settings.first_step, settings.min_step) }

// Forgets what the errors have shown, and goes on with the caller's length.
pub fn Pace.set_length(edit self, ticks: Int) {
  (allowed, limit) = if ticks > @ceiling.most_settable {
    (@ceiling.fallback, @ceiling.reason)
  } else {
    (max(ticks, @settings.min_step), Limit.chosen)
  }

  restart_takes_effect = @restart_takes_effect or allowed > most_after_restart(@settings)
  self = Pace.starting_at(@settings, allowed, limit, @ceiling, restart_takes_effect)
}

// The length that would have met the tolerance with the margin that `safety` asks for. It's
// infinite if there was no error.
fn Pace.ideal_length(self, ticks: Int, worst: Reading) -> F64 {
  F64(ticks) * @settings.safety * worst.ratio.pow(-1.0 / @settings.error_order)
}

// Later errors that pass can't cut the length to under `at_least` either.
fn Pace.aim_for(edit self, length: F64, at_least: Int, at_most: Int) {
  proved require @settings.min_step <= at_least <= at_most <= @ceiling.most_settable
  proved require @restart_takes_effect or at_most <= @allowed

  claim identical(@settings, old @settings)
  claim at_least <= @least_allowed and @allowed <= at_most

  @allowed = length.to_int_clamped(at_least, at_most)
  @unrounded = min(max(length, F64(at_least)), F64(at_most))
  @least_allowed = max(@allowed.ceil_div(deepest_fall), at_least)
}
