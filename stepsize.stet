// Accepts or rejects each step of a numerical process from its error estimate, and chooses the next
// step while landing exactly on required stops.
//
// Ask `next_step` what to try, try it without changing your state, and pass its errors to `judge`.
// Keep the trial's result only if the verdict is `:accepted`. Positions and lengths are whole
// ticks, and you choose what a tick stands for. To have events found, use `judge_with_signals`.
//
// This file has the public types and calls. Their private workings are in workings.stet, and the
// terms that their claims use are in terms.stet.

pub module

must only panic explicitly

part workings, terms

import ./accuracy
import ./course { Course, StopKind, even_step }
import ./crossing
import ./filter
import ./pace { Pace }
import ./search { Search, Trial }
import ./settings as options

pub type Settings = options.Settings
pub type Setting = options.Setting
pub type Filter = filter.Filter
pub type Reading = accuracy.Reading
pub type Cause = accuracy.Cause
pub type Limit = pace.Limit
pub type Signal = crossing.Signal
pub type Watch = crossing.Watch
pub type Event = crossing.Event
pub type Direction = crossing.Direction

// A step to try. Only a controller makes one.
pub type Step {
  pub readonly from: Int,
  pub readonly to: Int,
  pub readonly ends_at_stop: Bool,
  pub readonly limit: Limit,
}
  claim 1 <= @to - @from <= Int.max_value()

pub fn Step.ticks(self) -> Int { @to - @from }

pub type Verdict =
  | accepted(Reading)  // The run has moved on. This component came nearest to its tolerance.
  | rejected(Cause)    // The run is where it was, and the next step is shorter.
  | stuck(Cause)       // The step was rejected, and min_step allows no shorter one.

// A verdict on a step that was judged with signals.
pub type SignalVerdict =
  | accepted(Reading, List<Event>)  // These signals crossed at the step's last tick, if any did.
  | set_aside  // The run is where it was, and is searching for an event. Nothing was rejected.
  | rejected(Cause)
  | stuck(Cause)

// The step that couldn't be made any shorter, and why it was rejected.
pub data Stuck { position: Int, ticks: Int, cause: Cause }

Stuck is Shown {
  fn text(self) -> Text {
    why = match @cause {
      :over_tolerance(worst) => "component {worst.component} is over its tolerance"
      :not_finite(component) => "component {component} isn't finite"
      :not_converged => "the solver didn't converge"
    }

    "stuck at tick {@position}: {why} in a step of {@ticks.with_noun("tick", "ticks")}"
  }
}

// A call that was refused. It has changed nothing.
pub type Misuse =
  | bad_setting(Setting)
  | bad_span
  | stop_is_behind(Int)
  | stale_step
  | no_components
  | sizes_differ
  | negative_tolerance(Size)
  | signal_not_finite(Size)
  | search_needs_signals(Size)  // It needs this many.
  | bad_length
  | search_in_progress

Misuse is Shown {
  fn text(self) -> Text {
    match self {
      :bad_setting(setting) => "{setting.name} has to be {setting.rule}"
      :bad_span => "the end has to be from 0 to 2^63 - 1 ticks after the start"
      :stop_is_behind(tick) => "the run has already passed tick {tick}"
      :stale_step => "that step no longer fits the run, so ask for the next one"
      :no_components => "a step needs at least one error to be judged by"
      :sizes_differ => "there has to be one tolerance for each error"
      :negative_tolerance(component) => "the tolerance of component {component} is negative"
      :signal_not_finite(signal) => "signal {signal} isn't finite"
      :search_needs_signals(count) =>
        "a trial of this search has to be judged with {count.with_noun("signal", "signals")}"
      :bad_length => "a length has to be at least 1"
      :search_in_progress => "the length can't be set during a search for an event"
    }
  }
}

// One run, from its start to its end. To be able to go back, keep a copy.
pub type Controller { course: Course, pace: Pace, stuck: Stuck?, search: Search? }
  // A search stays within a step that the run could take.
  claim if @search is some(search) {
    @stuck is none
      and search.crossed.ticks <= min(@pace.allowed, @course.next_stop() - @course.position)
  }

pub fn Controller.new(start: Int, end: Int, settings: Settings) -> Controller fails Misuse {
  claim if succeeds {
    result.position() == start and result.end() == end and not result.is_stuck()
  }

  claim if succeeds { result.covered() == 0 and not result.is_searching() }
  claim if succeeds { result.ceiling() == settings.max_step }
  claim if succeeds {
    result.min_step() == settings.min_step
      and result.max_step() == settings.max_step
      and result.first_step() == settings.first_step
  }

  claim succeeds == (0 <= end - start <= Int.max_value() and options.first_bad(settings) is none)
  claim if succeeds {
    every tick: Int { result.is_stop(tick) == (start < tick and tick == end) }
  }

  claim if succeeds {
    every tick: Int { not result.is_discontinuity(tick) }
  }

  claim if succeeds {
    every component: Size { not result.suspects(component) }
  }

  if end < start or end.checked_sub(start) is none { fail :bad_span }
  if options.first_bad(settings) is some(setting) { fail :bad_setting(setting) }
  Controller { course: Course.new(start, end), pace: Pace.new(settings), stuck: none, search: none }
}

// Where the last accepted step ended.
pub fn Controller.position(self) -> Int { @course.position }

pub fn Controller.end(self) -> Int { @course.end }

// The distance from the start, in ticks.
pub fn Controller.covered(self) -> Int { @course.position - @course.start }

pub fn Controller.is_stuck(self) -> Bool { @stuck is not none }

// Makes the run land exactly on a tick. Stops can be added at any time and in any order. The run
// has already met one at its position, and never gets to one after its end.
pub fn Controller.add_stop(edit self, tick: Int) fails Misuse {
  claim fails == (tick < old @position())
  claim if fails { identical(self, old self) } else { @gains_stop(old self, tick) }
  claim every other: Int {
    @is_discontinuity(other) == (old self).is_discontinuity(other)
  }

  claim @has_same_lengths(old self)
  claim if (old self).is_inside_search(tick) {
    not @is_searching()
  } else {
    @has_same_search(old self)
  }

  if tick < @course.position { fail :stop_is_behind(tick) }
  if tick > @course.position { @add_ahead(tick, :plain) }
}

// Adds a stop at which the run restarts: it forgets the errors so far, and goes on with a tenth of
// the length that it would have allowed, or first_step if that's less, whatever stops lie ahead.
// For a discontinuity that you only find on getting there, pass the run's position.
pub fn Controller.add_discontinuity(edit self, tick: Int) fails Misuse {
  claim fails == (tick < old @position())
  claim if fails { identical(self, old self) } else { @gains_stop(old self, tick) }
  claim every other: Int {
    @is_discontinuity(other)
      == ((old self).is_discontinuity(other) or (other == tick and tick > @position()))
  }

  claim if tick == @position() {
    @is_cautious() and @ceiling() == min(old @ceiling(), max(@first_step(), @min_step()))
  } else {
    @has_same_lengths(old self)
  }

  claim if (old self).is_inside_search(tick)
      or (tick == @position() and (old self).restart_takes_effect()) {
    not @is_searching()
  } else {
    @has_same_search(old self)
  }

  if tick < @course.position { fail :stop_is_behind(tick) }
  if tick > @course.position {
    @add_ahead(tick, :discontinuity)
  } else {
    if @pace.restart_takes_effect { @search = none }
    @pace.restart()
  }
}

// Sets the allowed length, within min_step and max_step, and forgets the errors so far. Later
// errors go on from there. A retry is still shorter than the rejected step, and the step from a
// discontinuity is still held to first_step. It's refused during a search for an event.
pub fn Controller.set_length(edit self, ticks: Int) fails Misuse {
  claim fails == (ticks < 1 or (old self).is_searching())
  claim if fails { identical(self, old self) } else { @pace.has_forgotten() }

  // Only the length changes, and what has been learned about it.
  claim identical(self, Controller { ..old self, pace: @pace })
  claim identical(@pace.settings, old @pace.settings) and @ceiling() == old @ceiling()
  claim every component: Size {
    if @suspects(component) { (old self).suspects(component) }
  }

  // It's the length that was asked for, unless a rejection or a discontinuity rules that out.
  claim @allowed() <= @ceiling() <= @max_step()
  claim if succeeds and min(ticks, @max_step()) <= @ceiling() {
    @allowed() == ticks.clamp(@min_step(), @max_step())
      and if ticks > @max_step() { @pace.limit is :max_step } else { @pace.limit is :chosen }
  }

  if ticks < 1 { fail :bad_length }
  if @search is not none { fail :search_in_progress }
  @pace.set_length(ticks)
}

// Returns the step to try, or none once the run is at its end. A stuck run fails, so that no loop
// can mistake it for a finished one.
pub fn Controller.next_step(self) -> Step? fails Stuck {
  claim fails == @is_stuck()
  claim if succeeds { (result is none) == (@position() == @end()) }
  claim if succeeds and result is some(step) { @fits(step) and (@is_searching() or @is_even(step)) }
  claim if succeeds and result is some(step) and not step.ends_at_stop and not @is_searching() {
    2 * step.ticks() > @min_step()
  }

  claim if succeeds and result is some(step) {
    (step.limit is :stop)
      == (step.ends_at_stop and step.ticks() < @allowed() and not @is_searching())
  }

  claim if succeeds and result is some(step) and step.limit is :component(component) {
    @suspects(component)
  }

  if @stuck is some(stuck) { fail stuck }
  from = @course.position
  if from == @course.end { return none }

  stop = @course.next_stop()
  if @search is some(search) {
    return Step {
      from,
      to: from + search.next,
      ends_at_stop: from + search.next == stop,
      limit: :event,
    }
  }

  to = from + even_step(stop - from, @pace.allowed)
  ends_at_stop = to == stop
  is_cut_short = ends_at_stop and to - from < @pace.allowed
  Step { from, to, ends_at_stop, limit: if is_cut_short { :stop } else { @pace.limit } }
}

// Accepts a step if every component's error is finite and, ignoring its sign, within its tolerance.
// It's refused during a search for an event.
pub fn Controller.judge(edit self, step: Step, errors: [F64], tolerances: [F64]) -> Verdict
    fails Misuse {
  claim succeeds
    == ((old self).fits(step) and not (old self).is_searching() and can_assess(errors, tolerances))
  claim if fails { identical(self, old self) }
  claim if succeeds { is_right_verdict(result, errors, tolerances) }
  claim if succeeds { @follows(old self, step, result, must_restart: false) }

  if not @allows(step) { fail :stale_step }
  if @search is some(search) { fail :search_needs_signals(search.crossed.signals.size) }

  match assess(errors, tolerances) {
    :passed(worst) => {
      @accept(step, worst, must_restart: false)
      :accepted(worst)
    }
    :failed(cause) => {
      @reject(step, cause)
      if @is_stuck() { :stuck(cause) } else { :rejected(cause) }
    }
  }
}

// Judges a step's errors as `judge` does. If they pass and a signal crosses, the step is set aside,
// and `next_step` offers trials from the same position until one ends on the tick of the event.
// Judge those with the same signals.
pub fn Controller.judge_with_signals(
  edit self,
  step: Step,
  errors: [F64],
  tolerances: [F64],
  signals: [Signal],
) -> SignalVerdict fails Misuse {
  spec passes = accuracy.is_within(errors, tolerances)

  claim succeeds
    == ((old self).fits(step)
      and (old self).takes_signals(signals.size)
      and can_assess(errors, tolerances)
      and (not passes
        or every signal in signals { signal.before.is_finite() and signal.after.is_finite() }))
  claim if fails { identical(self, old self) }

  // Unless the step is set aside, all that `judge` claims holds here too.
  claim if succeeds and without_events(result) is some(verdict) {
    is_right_verdict(verdict, errors, tolerances)
      and @follows(old self, step, verdict, must_restart: restarts(signals))
  }

  claim if succeeds {
    (result is :set_aside) == (passes and not (old self).is_decided(step, crosses(signals)))
  }

  claim if succeeds and result is :set_aside {
    @sets_aside(old self, step, crosses(signals)) and @takes_signals(signals.size)
  }

  claim if succeeds and result is :accepted(_, events) { crossing.lists(events, signals) }

  if not @allows(step) { fail :stale_step }
  if @search is some(search) and signals.size != search.crossed.signals.size {
    fail :search_needs_signals(search.crossed.signals.size)
  }

  match assess(errors, tolerances) {
    :passed(worst) => {
      if signals.find_where(signal => not (signal.before.is_finite() and signal.after.is_finite()))
          is some(signal) {
        fail :signal_not_finite(signal)
      }

      @accept_or_set_aside(step, worst, signals)
    }
    :failed(cause) => {
      @reject(step, cause)
      if @is_stuck() { :stuck(cause) } else { :rejected(cause) }
    }
  }
}

// Rejects a step whose solver didn't converge, and so has no errors to judge.
pub fn Controller.report_not_converged(edit self, step: Step) -> Verdict fails Misuse {
  claim succeeds == (old self).fits(step)
  claim if fails { identical(self, old self) }
  claim if succeeds { result is :rejected(:not_converged) | :stuck(:not_converged) }
  claim if succeeds { @follows(old self, step, result, must_restart: false) }

  if not @allows(step) { fail :stale_step }
  @reject(step, :not_converged)
  if @is_stuck() { :stuck(:not_converged) } else { :rejected(:not_converged) }
}

// The usual tolerance for a component that went from `before` to `after` in a step. It's NaN if
// either isn't finite, so that a trial that overflowed is rejected, and not given unlimited room.
pub fn tolerance(absolute: F64, relative: F64, before: F64, after: F64) -> F64 {
  // A finite trial always gets at least the absolute tolerance, and so never a NaN.
  claim if before.is_finite() and after.is_finite() {
    if absolute >= 0.0 and relative >= 0.0 { result >= absolute }
  } else {
    result.is_nan()
  }

  if not (before.is_finite() and after.is_finite()) { return F64.nan() }
  size = max(before.abs(), after.abs())
  if size == 0.0 and relative == F64.infinity() { return absolute }  // Their product is NaN.
  absolute + relative * size
}
