// Accepts or rejects each step of a numerical process from its error estimate, and chooses the next
// step while landing exactly on required stops.
//
// Ask `next_step` what to try, try it without changing your state, and pass its errors to `judge`.
// Keep the trial's result only if the verdict is `:accepted`. Positions and lengths are whole
// ticks, and you choose what a tick stands for. To have events found, use `judge_with_signals`.

pub module

must only panic explicitly

import ./accuracy
import ./course { Course, StopKind, even_step }
import ./crossing
import ./filter
import ./pace { Pace }
import ./search { Search, Trial }
import ./settings as options

pub type Settings = options.Settings
pub type Setting = options.Setting
pub type Filter = filter.Filter
pub type Reading = accuracy.Reading
pub type Cause = accuracy.Cause
pub type Limit = pace.Limit
pub type Signal = crossing.Signal
pub type Watch = crossing.Watch
pub type Event = crossing.Event
pub type Direction = crossing.Direction

// A step to try. Only a controller makes one.
pub type Step {
  pub readonly from: Int,
  pub readonly to: Int,
  pub readonly ends_at_stop: Bool,
  pub readonly limit: Limit,
}
  claim 1 <= @to - @from <= Int.max_value()

pub fn Step.ticks(self) -> Int { @to - @from }

pub type Verdict =
  | accepted(Reading)  // The run has moved on. This component came nearest to its tolerance.
  | rejected(Cause)    // The run is where it was, and the next step is shorter.
  | stuck(Cause)       // The step was rejected, and min_step allows no shorter one.

// A verdict on a step that was judged with signals.
pub type SignalVerdict =
  | accepted(Reading, List<Event>)  // These signals crossed at the step's last tick, if any did.
  | set_aside  // The run is where it was, and is searching for an event. Nothing was rejected.
  | rejected(Cause)
  | stuck(Cause)

// The step that couldn't be made any shorter, and why it was rejected.
pub data Stuck { position: Int, ticks: Int, cause: Cause }

Stuck is Shown {
  fn text(self) -> Text {
    why = match @cause {
      :over_tolerance(worst) => "component {worst.component} is over its tolerance"
      :not_finite(component) => "component {component} isn't finite"
      :not_converged => "the solver didn't converge"
    }

    "stuck at tick {@position}: {why} in a step of {@ticks.with_noun("tick", "ticks")}"
  }
}

// A call that was refused. It has changed nothing.
pub type Misuse =
  | bad_setting(Setting)
  | bad_span
  | stop_is_behind(Int)
  | stale_step
  | no_components
  | sizes_differ
  | negative_tolerance(Size)
  | signal_not_finite(Size)
  | search_needs_signals(Size)  // It needs this many.
  | bad_length
  | search_in_progress

Misuse is Shown {
  fn text(self) -> Text {
    match self {
      :bad_setting(setting) => "{setting.name} has to be {setting.rule}"
      :bad_span => "the end has to be from 0 to 2^63 - 1 ticks after the start"
      :stop_is_behind(tick) => "the run has already passed tick {tick}"
      :stale_step => "that step no longer fits the run, so ask for the next one"
      :no_components => "a step needs at least one error to be judged by"
      :sizes_differ => "there has to be one tolerance for each error"
      :negative_tolerance(component) => "the tolerance of component {component} is negative"
      :signal_not_finite(signal) => "signal {signal} isn't finite"
      :search_needs_signals(count) =>
        "a trial of this search has to be judged with {count.with_noun("signal", "signals")}"
      :bad_length => "a length has to be at least 1"
      :search_in_progress => "the length can't be set during a search for an event"
    }
  }
}

// The usual tolerance for a component that went from `before` to `after` in a step. It's NaN if
// either isn't finite, so that a trial that overflowed is rejected, and not given unlimited room.
pub fn tolerance(absolute: F64, relative: F64, before: F64, after: F64) -> F64 {
  // A finite trial always gets at least the absolute tolerance, and so never a NaN.
  claim if before.is_finite() and after.is_finite() {
    if absolute >= 0.0 and relative >= 0.0 { result >= absolute }
  } else {
    result.is_nan()
  }

  if not (before.is_finite() and after.is_finite()) { return F64.nan() }
  size = max(before.abs(), after.abs())
  if size == 0.0 and relative == F64.infinity() { return absolute }  // Their product is NaN.
  absolute + relative * size
}

// One run, from its start to its end. To be able to go back, keep a copy.
pub type Controller { course: Course, pace: Pace, stuck: Stuck?, search: Search? }
  // A search stays within a step that the run could take.
  claim if @search is some(search) {
    @stuck is none
      and search.crossed.ticks <= min(@pace.longest, @course.next_stop() - @course.position)
  }

pub fn Controller.new(start: Int, end: Int, settings: Settings) -> Controller fails Misuse {
  claim if succeeds {
    result.position() == start and result.end() == end and not result.is_stuck()
  }

  claim if succeeds { result.covered() == 0 and not result.is_searching() }
  claim if succeeds { result.ceiling() == settings.max_step }
  claim if succeeds {
    result.min_step() == settings.min_step
      and result.max_step() == settings.max_step
      and result.first_step() == settings.first_step
  }

  claim succeeds == (0 <= end - start <= Int.max_value() and options.first_bad(settings) is none)
  claim if succeeds {
    every tick: Int { result.is_stop(tick) == (start < tick and tick == end) }
  }

  claim if succeeds {
    every tick: Int { not result.is_discontinuity(tick) }
  }

  claim if succeeds {
    every component: Size { not result.suspects(component) }
  }

  if end < start or end.checked_sub(start) is none { fail :bad_span }
  if options.first_bad(settings) is some(setting) { fail :bad_setting(setting) }
  Controller { course: Course.new(start, end), pace: Pace.new(settings), stuck: none, search: none }
}

// Where the last accepted step ended.
pub fn Controller.position(self) -> Int { @course.position }

pub fn Controller.end(self) -> Int { @course.end }

// The distance from the start, in ticks.
pub fn Controller.covered(self) -> Int { @course.position - @course.start }

pub fn Controller.is_stuck(self) -> Bool { @stuck is not none }

// Makes the run land exactly on a tick. Stops can be added at any time and in any order. The run
// has already met one at its position, and never gets to one after its end.
pub fn Controller.add_stop(edit self, tick: Int) fails Misuse {
  claim fails == (tick < old @position())
  claim if fails { identical(self, old self) } else { @gains_stop(old self, tick) }
  claim every other: Int {
    @is_discontinuity(other) == (old self).is_discontinuity(other)
  }

  claim @keeps_length(old self)
  claim if (old self).is_inside_search(tick) {
    not @is_searching()
  } else {
    @keeps_search(old self)
  }

  if tick < @course.position { fail :stop_is_behind(tick) }
  if tick > @course.position { @add_ahead(tick, :plain) }
}

// Adds a stop at which the run restarts: it forgets the errors so far, and goes on with a tenth of
// the length that it would have allowed, or first_step if that's less, whatever stops lie ahead.
// For a discontinuity that you only find on getting there, pass the run's position.
pub fn Controller.add_discontinuity(edit self, tick: Int) fails Misuse {
  claim fails == (tick < old @position())
  claim if fails { identical(self, old self) } else { @gains_stop(old self, tick) }
  claim every other: Int {
    @is_discontinuity(other)
      == ((old self).is_discontinuity(other) or (other == tick and tick > @position()))
  }

  claim if tick == @position() {
    @is_cautious() and @ceiling() == min(old @ceiling(), max(@first_step(), @min_step()))
  } else {
    @keeps_length(old self)
  }

  claim if (old self).is_inside_search(tick)
      or (tick == @position() and not (old self).is_fresh()) {
    not @is_searching()
  } else {
    @keeps_search(old self)
  }

  if tick < @course.position { fail :stop_is_behind(tick) }
  if tick > @course.position {
    @add_ahead(tick, :discontinuity)
  } else {
    if not @pace.is_fresh { @search = none }  // A fresh run keeps its length.
    @pace.restart()
  }
}

fn Controller.add_ahead(edit self, tick: Int, kind: StopKind) {
  proved require tick > @course.position

  if @search is some(search) and tick < @course.position + search.crossed.ticks { @search = none }
  @course.add_stop(tick, kind)
}

// Sets the allowed length, within min_step and max_step, and forgets the errors so far. Later
// errors go on from there. A retry is still shorter than the rejected step, and the step from a
// discontinuity is still held to first_step. It's refused during a search for an event.
pub fn Controller.set_length(edit self, ticks: Int) fails Misuse {
  claim fails == (ticks < 1 or (old self).is_searching())
  claim if fails { identical(self, old self) } else { @pace.has_forgotten() }

  // Only the length changes, and what has been learned about it.
  claim identical(self, Controller { ..old self, pace: @pace })
  claim identical(@pace.settings, old @pace.settings) and @ceiling() == old @ceiling()
  claim every component: Size {
    if @suspects(component) { (old self).suspects(component) }
  }

  // It's the length that was asked for, unless a rejection or a discontinuity rules that out.
  claim @longest() <= @ceiling() <= @max_step()
  claim if succeeds and min(ticks, @max_step()) <= @ceiling() {
    @longest() == ticks.clamp(@min_step(), @max_step())
      and if ticks > @max_step() { @pace.limit is :max_step } else { @pace.limit is :chosen }
  }

  if ticks < 1 { fail :bad_length }
  if @search is not none { fail :search_in_progress }
  @pace.set_length(ticks)
}

// Returns the step to try, or none once the run is at its end. A stuck run fails, so that no loop
// can mistake it for a finished one.
pub fn Controller.next_step(self) -> Step? fails Stuck {
  claim fails == @is_stuck()
  claim if succeeds { (result is none) == (@position() == @end()) }
  claim if succeeds and result is some(step) { @fits(step) and (@is_searching() or @is_even(step)) }
  claim if succeeds and result is some(step) and not step.ends_at_stop and not @is_searching() {
    2 * step.ticks() > @min_step()
  }

  claim if succeeds and result is some(step) {
    (step.limit is :stop)
      == (step.ends_at_stop and step.ticks() < @longest() and not @is_searching())
  }

  claim if succeeds and result is some(step) and step.limit is :component(component) {
    @suspects(component)
  }

  if @stuck is some(stuck) { fail stuck }
  from = @course.position
  if from == @course.end { return none }

  stop = @course.next_stop()
  if @search is some(search) {
    return Step {
      from,
      to: from + search.next,
      ends_at_stop: from + search.next == stop,
      limit: :event,
    }
  }

  to = from + even_step(stop - from, @pace.longest)
  ends_at_stop = to == stop
  is_cut_short = ends_at_stop and to - from < @pace.longest
  Step { from, to, ends_at_stop, limit: if is_cut_short { :stop } else { @pace.limit } }
}

// Accepts a step if every component's error is finite and, ignoring its sign, within its tolerance.
// It's refused during a search for an event.
pub fn Controller.judge(edit self, step: Step, errors: [F64], tolerances: [F64]) -> Verdict
    fails Misuse {
  claim succeeds
    == ((old self).fits(step) and not (old self).is_searching() and can_assess(errors, tolerances))
  claim if fails { identical(self, old self) }
  claim if succeeds {
    (result is :accepted(_)) == accuracy.is_within(errors, tolerances)
  }

  claim if succeeds and result is :rejected(cause) | :stuck(cause) {
    accuracy.is_to_blame(cause, errors, tolerances)
  }

  claim if succeeds
      and result is :accepted(worst)
        | :rejected(:over_tolerance(worst))
        | :stuck(:over_tolerance(worst)) {
    accuracy.is_worst(worst, errors, tolerances)
  }

  claim if succeeds { @follows(old self, step, result, false) }

  claim if succeeds and result is :accepted(worst) {
    identical(@pace, pace_after(old @pace, step, worst, (old self).is_discontinuity(step.to)))
  }

  if not @allows(step) { fail :stale_step }
  if @search is some(search) { fail :search_needs_signals(search.crossed.signals.size) }

  match assess(errors, tolerances) {
    :passed(worst) => @accept(step, worst)
    :failed(cause) => @reject(step, cause)
  }
}

// Judges a step's errors as `judge` does. If they pass and a signal crosses, the step is set aside,
// and `next_step` offers trials from the same position until one ends on the tick of the event.
// Judge those with the same signals.
pub fn Controller.judge_with_signals(
  edit self,
  step: Step,
  errors: [F64],
  tolerances: [F64],
  signals: [Signal],
) -> SignalVerdict fails Misuse {
  spec passes = accuracy.is_within(errors, tolerances)

  claim succeeds
    == ((old self).fits(step)
      and (old self).takes_signals(signals.size)
      and can_assess(errors, tolerances)
      and (not passes
        or every signal in signals { signal.before.is_finite() and signal.after.is_finite() }))
  claim if fails { identical(self, old self) }
  claim if succeeds { (result is :accepted(_, _) | :set_aside) == passes }
  claim if succeeds and passes {
    (result is :accepted(_, _)) == (old self).is_decided(step, crosses(signals))
  }

  claim if succeeds and result is :accepted(_, events) { crossing.lists(events, signals) }
  claim if succeeds and result is :rejected(cause) | :stuck(cause) {
    accuracy.is_to_blame(cause, errors, tolerances)
  }

  claim if succeeds
      and result is :accepted(worst, _)
        | :rejected(:over_tolerance(worst))
        | :stuck(:over_tolerance(worst)) {
    accuracy.is_worst(worst, errors, tolerances)
  }

  claim if succeeds {
    match result {
      :accepted(worst, _) => @follows(old self, step, :accepted(worst), restarts(signals))
      :set_aside => @sets_aside(old self, step, crosses(signals)) and @takes_signals(signals.size)
      :rejected(cause) => @follows(old self, step, :rejected(cause), false)
      :stuck(cause) => @follows(old self, step, :stuck(cause), false)
    }
  }

  claim if succeeds and result is :accepted(worst, _) {
    is_discontinuity = (old self).is_discontinuity(step.to) or restarts(signals)
    identical(@pace, pace_after(old @pace, step, worst, is_discontinuity))
  }

  if not @allows(step) { fail :stale_step }
  if @search is some(search) and signals.size != search.crossed.signals.size {
    fail :search_needs_signals(search.crossed.signals.size)
  }

  match assess(errors, tolerances) {
    :passed(worst) => {
      if signals.find_where(signal => not (signal.before.is_finite() and signal.after.is_finite()))
          is some(signal) {
        fail :signal_not_finite(signal)
      }

      @accept_or_set_aside(step, worst, signals)
    }
    :failed(cause) => if @reject(step, cause) is :stuck(_) {
      :stuck(cause)
    } else {
      :rejected(cause)
    }
  }
}

// Rejects a step whose solver didn't converge, and so has no errors to judge.
pub fn Controller.report_not_converged(edit self, step: Step) -> Verdict fails Misuse {
  claim succeeds == (old self).fits(step)
  claim if fails { identical(self, old self) }
  claim if succeeds { result is :rejected(:not_converged) | :stuck(:not_converged) }
  claim if succeeds { @follows(old self, step, result, false) }

  if not @allows(step) { fail :stale_step }
  @reject(step, :not_converged)
}

fn assess(errors: [F64], tolerances: [F64]) -> accuracy.Assessment fails Misuse {
  if errors.size != tolerances.size { fail :sizes_differ }
  if errors.is_empty() { fail :no_components }
  if tolerances.find_where(allowed => allowed < 0.0) is some(component) {
    fail :negative_tolerance(component)
  }

  accuracy.assess(errors, tolerances)
}

fn Controller.accept_or_set_aside(
  edit self,
  step: Step,
  worst: Reading,
  signals: [Signal],
) -> SignalVerdict {
  proved require @allows(step)
  proved require @search is not some(search) or signals.size == search.crossed.signals.size

  events = crossing.events_in(signals)
  crosses = not events.is_empty()
  if @search is some(search) {
    if not search.is_settled_by(crosses) {
      @search = search.narrowed(signals, crosses)
      return :set_aside
    }
  } else if crosses and step.ticks() > 1 {
    @search = Search(Trial { ticks: step.ticks(), signals })
    return :set_aside
  }

  _ = @accept(step, worst, events.any(event => signals[event.signal].restarts))
  :accepted(worst, events)
}

fn Controller.accept(edit self, step: Step, worst: Reading, must_restart: Bool = false) -> Verdict {
  proved require @allows(step)

  @search = none
  @pace.note_accepted(step.ticks(), worst)
  if @course.advance(step.to) == :discontinuity or must_restart { @pace.restart() }
  :accepted(worst)
}

fn Controller.reject(edit self, step: Step, cause: Cause) -> Verdict {
  proved require @allows(step)

  @search = none
  if step.ticks() <= @pace.settings.min_step {
    @stuck = Stuck { position: step.from, ticks: step.ticks(), cause }
    return :stuck(cause)
  }

  @pace.note_rejected(step.ticks(), cause)
  :rejected(cause)
}

// A step goes stale once it's judged, or if a restart or the caller asks for a shorter one. It also
// does if a stop is added inside it, at its end, or so soon after it that a sliver would be left. A
// stop that's further off would only have evened it out differently, so that doesn't count. A
// search only allows the trial that it's offering, however near to a stop that ends.
fn Controller.allows(self, step: Step) -> Bool {
  claim result == @fits(step)

  stop = @course.next_stop()
  @stuck is none
    and step.from == @course.position
    and step.ticks() <= @pace.longest
    and (step.limit is :event) == (@search is not none)
    and (@search is not some(search) or step.ticks() == search.next)
    and if step.ends_at_stop {
      step.to == stop
    } else {
      step.to < stop and (step.limit is :event or stop - step.to >= step.ticks() - 1)
    }
}

// The claims above are written in these terms.

spec fn can_assess(errors: [F64], tolerances: [F64]) -> Bool {
  errors.size == tolerances.size
    and errors.size > 0
    and not tolerances.any(allowed => allowed < 0.0)
}

// Whether the run still has to land on this tick. The end counts.
pub spec fn Controller.is_stop(self, tick: Int) -> Bool { @course.is_stop(tick) }

// Whether a discontinuity has been added at this tick, and the run hasn't got to it yet.
pub spec fn Controller.is_discontinuity(self, tick: Int) -> Bool { @course.is_discontinuity(tick) }

// The run allows no longer a step than it did at its start, whatever length is set.
pub spec fn Controller.is_cautious(self) -> Bool {
  @longest() <= @ceiling() <= max(@first_step(), @min_step())
}

// Whether a step's limit could name this component before another verdict has.
pub spec fn Controller.suspects(self, component: Size) -> Bool { @pace.suspects(component) }

spec fn names(verdict: Verdict, component: Size) -> Bool {
  match verdict {
    :accepted(worst) => worst.component == component
    :rejected(cause) | :stuck(cause) => accuracy.blames(cause, component)
  }
}

// No step that's longer than this is offered or judged.
pub spec fn Controller.longest(self) -> Int { @pace.longest }

// Short of a rejection, a restart or a length that's set, `longest` never falls under this, which
// is a tenth of it or more.
pub spec fn Controller.lowest(self) -> Int { @pace.lowest }

// Until a step is accepted, `longest` is never over this, whatever length is set. It's max_step,
// unless a step from this position was rejected or the run is on a discontinuity.
pub spec fn Controller.ceiling(self) -> Int { @pace.ceiling.ticks }

pub spec fn Controller.first_step(self) -> Int { @pace.settings.first_step }

pub spec fn Controller.min_step(self) -> Int { @pace.settings.min_step }

pub spec fn Controller.max_step(self) -> Int { @pace.settings.max_step }

// Since the start or the last restart, no step has been accepted, and no length has been set that's
// too long to restart with.
pub spec fn Controller.is_fresh(self) -> Bool { @pace.is_fresh }

// Whether the run could take this step now, however long ago it was offered. It jumps no stop, says
// truly whether it ends at one, and if it doesn't, leaves no sliver before any. During a search
// it's the trial on offer, which may leave one.
pub spec fn Controller.fits(self, step: Step) -> Bool {
  not @is_stuck()
    and step.from == @position()
    and step.to <= @end()
    and step.ticks() <= min(@longest(), @max_step())
    and step.ends_at_stop == @is_stop(step.to)
    and (step.limit is :event) == @is_searching()
    and (@search is not some(search) or step.ticks() == search.next)
    and every tick: Int {
      if @is_stop(tick) {
        step.to <= tick
          and (step.ends_at_stop or @is_searching() or tick - step.to >= step.ticks() - 1)
      }
    }
}

// Whether the step is an equal share of the way to the nearest stop, rounded up, when that's
// divided into as few steps as the allowed length permits.
pub spec fn Controller.is_even(self, step: Step) -> Bool {
  distance = @course.next_stop() - @position()
  steps = distance.ceil_div(@longest())
  (step.ticks() - 1) * steps < distance <= step.ticks() * steps
}

pub spec fn Controller.has_same_bounds(self, before: Controller) -> Bool {
  @end() == before.end()
    and @min_step() == before.min_step()
    and @max_step() == before.max_step()
    and @first_step() == before.first_step()
}

pub spec fn Controller.keeps_length(self, before: Controller) -> Bool {
  @longest() == before.longest() and @lowest() == before.lowest() and @ceiling() == before.ceiling()
}

// The run hasn't moved, and no longer a length can be set than before.
pub spec fn Controller.is_unmoved(self, before: Controller) -> Bool {
  @position() == before.position()
    and @covered() == before.covered()
    and @has_same_bounds(before)
    and @ceiling() <= before.ceiling()
}

// Nor does it allow a longer step than it did.
pub spec fn Controller.stays_put(self, before: Controller) -> Bool {
  @is_unmoved(before) and @longest() <= before.longest()
}

// What adding a stop does to the run.
pub spec fn Controller.gains_stop(self, before: Controller, stop: Int) -> Bool {
  @stays_put(before)
    and @is_stuck() == before.is_stuck()
    and (every component: Size {
      if @suspects(component) { before.suspects(component) }
    })
    and every tick: Int {
      @is_stop(tick) == (before.is_stop(tick) or (tick == stop and @position() < stop <= @end()))
    }
}

// What a verdict on a step does to the run. `must_restart` is for an event that restarts it.
pub spec fn Controller.follows(
  self,
  before: Controller,
  step: Step,
  verdict: Verdict,
  must_restart: Bool,
) -> Bool {
  @is_stuck() == (verdict is :stuck(_))
    and not @is_searching()
    and @has_same_bounds(before)
    and (every tick: Int {
      @is_stop(tick) == (before.is_stop(tick) and tick != @position())
    })
    and (every tick: Int {
      @is_discontinuity(tick) == (before.is_discontinuity(tick) and tick != @position())
    })
    and (every component: Size {
      if @suspects(component) { before.suspects(component) or names(verdict, component) }
    })
    and match verdict {
      :accepted(_) => @position() == step.to
        and @covered() == before.covered() + step.ticks()
        and if must_restart or before.is_discontinuity(step.to) {
          @is_cautious() and @ceiling() == min(@max_step(), max(@first_step(), @min_step()))
        } else {
          @lowest() >= before.lowest() and @ceiling() == @max_step()
        }
      :rejected(_) => @stays_put(before) and @longest() <= @ceiling() == step.ticks() - 1
      :stuck(_) => @stays_put(before) and step.ticks() <= before.min_step()
    }
}

// The pace after an accepted step depends on just these, whichever way the step was judged.
fn pace_after(take before: Pace, step: Step, worst: Reading, is_discontinuity: Bool) -> Pace {
  before.note_accepted(step.ticks(), worst)
  if is_discontinuity { before.restart() }
  before
}

// Whether any signal does what it's watched for.
pub spec fn crosses(signals: [Signal]) -> Bool { crossing.crosses(signals) }

// Whether one that does so restarts the run.
pub spec fn restarts(signals: [Signal]) -> Bool {
  any signal in signals {
    signal.restarts and (crossing.goes(signal, :rising) or crossing.goes(signal, :falling))
  }
}

pub spec fn Controller.is_searching(self) -> Bool { @search is not none }

pub spec fn Controller.keeps_search(self, before: Controller) -> Bool {
  identical(@search, before.search)
}

pub spec fn Controller.takes_signals(self, count: Int) -> Bool {
  @search is not some(search) or count == search.crossed.signals.size
}

// The length of the search's longest trial that didn't cross, or 0 if there's none.
pub spec fn Controller.longest_clear(self) -> Int { @search?.clear.ticks else 0 }

// The length of its shortest trial that did, or 0 outside a search.
pub spec fn Controller.shortest_crossed(self) -> Int { @search?.crossed.ticks else 0 }

// The most trials that it can still take. That's 0 only outside a search.
pub spec fn Controller.trials_left(self) -> Int { @search?.trials_left else 0 }

pub spec fn Controller.is_inside_search(self, tick: Int) -> Bool {
  @position() < tick < @position() + @shortest_crossed()
}

// Whether a trial that passes is accepted, and not set aside.
pub spec fn Controller.is_decided(self, step: Step, has_crossed: Bool) -> Bool {
  if has_crossed {
    step.ticks() == @longest_clear() + 1
  } else {
    not @is_searching() or step.ticks() == @shortest_crossed()
  }
}

// The runs differ at most in their searches. They have the same stops ahead, and have learned the
// same from their errors.
pub spec fn Controller.is_like(self, other: Controller) -> Bool {
  @stays_put(other)
    and identical(@pace, other.pace)
    and identical(@stuck, other.stuck)
    and every tick: Int {
      @is_stop(tick) == other.is_stop(tick)
        and @is_discontinuity(tick) == other.is_discontinuity(tick)
    }
}

// What setting a trial aside does to the run.
pub spec fn Controller.sets_aside(self, before: Controller, step: Step, has_crossed: Bool) -> Bool {
  @is_like(before)
    and @is_searching()
    and @longest_clear() == (if has_crossed { before.longest_clear() } else { step.ticks() })
    and @shortest_crossed() == (if has_crossed { step.ticks() } else { before.shortest_crossed() })
    and @trials_left() + 1
      == if before.is_searching() { before.trials_left() } else { 2 * step.ticks().bit_width() + 4 }
}
