// The terms that the claims in stepsize.stet and proved.stet are written in.
//
// Some look like the code that they check, as `fits` does like `allows`. Keep each such pair apart,
// since a slip would otherwise change both.

part of stepsize

// Settings and stops.

pub spec fn Controller.first_step(self) -> Int { @pace.settings.first_step }

pub spec fn Controller.min_step(self) -> Int { @pace.settings.min_step }

pub spec fn Controller.max_step(self) -> Int { @pace.settings.max_step }

// Whether the run still has to land on this tick. The end counts.
pub spec fn Controller.is_stop(self, tick: Int) -> Bool { @course.is_stop(tick) }

// Whether a discontinuity has been added at this tick, and the run hasn't got to it yet.
pub spec fn Controller.is_discontinuity(self, tick: Int) -> Bool { @course.is_discontinuity(tick) }

// Lengths, and what limits them.

// The allowed length. No step that's longer is offered or judged.
pub spec fn Controller.allowed(self) -> Int { @pace.allowed }

// Short of a rejection, a restart or a length that's set, `allowed` never falls under this, which
// is a tenth of it or more.
pub spec fn Controller.least_allowed(self) -> Int { @pace.least_allowed }

// Until a step is accepted, `allowed` is never over this, whatever length is set. It's max_step,
// unless a step from this position was rejected or the run is on a discontinuity.
pub spec fn Controller.ceiling(self) -> Int { @pace.ceiling.most_settable }

// The run allows no longer a step than it did at its start, whatever length is set.
pub spec fn Controller.is_cautious(self) -> Bool {
  @allowed() <= @ceiling() <= max(@first_step(), @min_step())
}

// Whether a restart here would cut the allowed length and end a search. It wouldn't if the run has
// only just started or restarted, unless too long a length has been set since.
pub spec fn Controller.restart_takes_effect(self) -> Bool { @pace.restart_takes_effect }

// Whether a step's limit could name this component before another verdict has.
pub spec fn Controller.suspects(self, component: Size) -> Bool { @pace.suspects(component) }

// Searches.

pub spec fn Controller.is_searching(self) -> Bool { @search is not none }

pub spec fn Controller.takes_signals(self, count: Int) -> Bool {
  @search is not some(search) or count == search.crossed.signals.size
}

// The length of the search's longest trial that didn't cross, or 0 if there's none.
pub spec fn Controller.longest_clear(self) -> Int { @search?.clear.ticks else 0 }

// The length of its shortest trial that did, or 0 outside a search.
pub spec fn Controller.shortest_crossed(self) -> Int { @search?.crossed.ticks else 0 }

// The most trials that it can still take. That's 0 only outside a search.
pub spec fn Controller.trials_left(self) -> Int { @search?.trials_left else 0 }

pub spec fn Controller.is_inside_search(self, tick: Int) -> Bool {
  @position() < tick < @position() + @shortest_crossed()
}

// Steps, and what they are judged by.

// Whether the run could take this step now, however long ago it was offered. It jumps no stop, says
// truly whether it ends at one, and if it doesn't, leaves no sliver before any. During a search
// it's the trial on offer, which may leave one.
pub spec fn Controller.fits(self, step: Step) -> Bool {
  not @is_stuck()
    and step.from == @position()
    and step.to <= @end()
    and step.ticks() <= min(@allowed(), @max_step())
    and step.ends_at_stop == @is_stop(step.to)
    and (step.limit is :event) == @is_searching()
    and (@search is not some(search) or step.ticks() == search.next)
    and every tick: Int {
      if @is_stop(tick) {
        step.to <= tick
          and (step.ends_at_stop or @is_searching() or tick - step.to >= step.ticks() - 1)
      }
    }
}

// Whether the step is an equal share of the way to the nearest stop, rounded up, when that's
// divided into as few steps as the allowed length permits.
pub spec fn Controller.is_even(self, step: Step) -> Bool {
  distance = @course.next_stop() - @position()
  steps = distance.ceil_div(@allowed())
  (step.ticks() - 1) * steps < distance <= step.ticks() * steps
}

spec fn can_assess(errors: [F64], tolerances: [F64]) -> Bool {
  errors.size == tolerances.size
    and errors.size > 0
    and not tolerances.any(allowed => allowed < 0.0)
}

// Whether any signal does what it's watched for.
pub spec fn crosses(signals: [Signal]) -> Bool { crossing.crosses(signals) }

// Whether one that does so restarts the run.
pub spec fn restarts(signals: [Signal]) -> Bool {
  any signal in signals {
    signal.restarts and (crossing.goes(signal, :rising) or crossing.goes(signal, :falling))
  }
}

// Whether a trial that passes is accepted, and not set aside.
pub spec fn Controller.is_decided(self, step: Step, has_crossed: Bool) -> Bool {
  if has_crossed {
    step.ticks() == @longest_clear() + 1
  } else {
    not @is_searching() or step.ticks() == @shortest_crossed()
  }
}

// Whether the step is accepted exactly if its errors pass, a component that's blamed really has
// that fault, and a reading is of the worst component.
spec fn is_right_verdict(verdict: Verdict, errors: [F64], tolerances: [F64]) -> Bool {
  (verdict is :accepted(_)) == accuracy.is_within(errors, tolerances) and match verdict {
    :accepted(worst) => accuracy.is_worst(worst, errors, tolerances)
    :rejected(cause) | :stuck(cause) => accuracy.is_to_blame(cause, errors, tolerances)
      and if cause is :over_tolerance(worst) { accuracy.is_worst(worst, errors, tolerances) }
  }
}

// The same verdict as `judge` would put it, or none for a step that was set aside.
spec fn without_events(verdict: SignalVerdict) -> Verdict? {
  match verdict {
    :accepted(worst, _) => Verdict.accepted(worst)
    :set_aside => none
    :rejected(cause) => Verdict.rejected(cause)
    :stuck(cause) => Verdict.stuck(cause)
  }
}

spec fn names(verdict: Verdict, component: Size) -> Bool {
  match verdict {
    :accepted(worst) => worst.component == component
    :rejected(cause) | :stuck(cause) => accuracy.blames(cause, component)
  }
}

// How two runs compare.

// The runs have the same end, and the same settings for a length.
pub spec fn Controller.has_same_bounds(self, before: Controller) -> Bool {
  @end() == before.end()
    and @min_step() == before.min_step()
    and @max_step() == before.max_step()
    and @first_step() == before.first_step()
}

// They are also at the same position, and have come as far.
pub spec fn Controller.has_same_place(self, before: Controller) -> Bool {
  @position() == before.position() and @covered() == before.covered() and @has_same_bounds(before)
}

pub spec fn Controller.has_same_lengths(self, before: Controller) -> Bool {
  @allowed() == before.allowed()
    and @least_allowed() == before.least_allowed()
    and @ceiling() == before.ceiling()
}

pub spec fn Controller.has_same_search(self, before: Controller) -> Bool {
  identical(@search, before.search)
}

// No longer a step is allowed than before, and no longer a length can be set.
pub spec fn Controller.allows_no_more_than(self, before: Controller) -> Bool {
  @allowed() <= before.allowed() and @ceiling() <= before.ceiling()
}

// The runs have the same stops ahead, and have learned the same from their errors.
pub spec fn Controller.is_same_but_for_search(self, other: Controller) -> Bool {
  @has_same_place(other)
    and identical(@pace, other.pace)
    and identical(@stuck, other.stuck)
    and every tick: Int {
      @is_stop(tick) == other.is_stop(tick)
        and @is_discontinuity(tick) == other.is_discontinuity(tick)
    }
}

// What calls do to the run.

// What adding a stop does to the run.
pub spec fn Controller.gains_stop(self, before: Controller, stop: Int) -> Bool {
  @has_same_place(before)
    and @allows_no_more_than(before)
    and @is_stuck() == before.is_stuck()
    and (every component: Size {
      if @suspects(component) { before.suspects(component) }
    })
    and every tick: Int {
      @is_stop(tick) == (before.is_stop(tick) or (tick == stop and @position() < stop <= @end()))
    }
}

// What a verdict on a step does to the run. `must_restart` is for an event that restarts it.
pub spec fn Controller.follows(
  self,
  before: Controller,
  step: Step,
  verdict: Verdict,
  must_restart: Bool,
) -> Bool {
  is_restart = must_restart or before.is_discontinuity(step.to)
  @is_stuck() == (verdict is :stuck(_))
    and not @is_searching()
    and @has_same_bounds(before)
    and (every tick: Int {
      @is_stop(tick) == (before.is_stop(tick) and tick != @position())
    })
    and (every tick: Int {
      @is_discontinuity(tick) == (before.is_discontinuity(tick) and tick != @position())
    })
    and (every component: Size {
      if @suspects(component) { before.suspects(component) or names(verdict, component) }
    })
    and match verdict {
      :accepted(worst) => @position() == step.to
        and @covered() == before.covered() + step.ticks()
        and identical(@pace, pace_after(before.pace, step, worst, is_restart))
        and if is_restart {
          @is_cautious() and @ceiling() == min(@max_step(), max(@first_step(), @min_step()))
        } else {
          @least_allowed() >= before.least_allowed() and @ceiling() == @max_step()
        }
      :rejected(_) => @has_same_place(before)
        and @allows_no_more_than(before)
        and @allowed() <= @ceiling() == step.ticks() - 1
      :stuck(_) => @has_same_place(before)
        and @allows_no_more_than(before)
        and step.ticks() <= before.min_step()
    }
}

// The pace after an accepted step depends on just these, whichever way the step was judged. It
// models `accept`, which mustn't call it.
spec fn pace_after(before: Pace, step: Step, worst: Reading, is_restart: Bool) -> Pace {
  var after = before
  after.note_accepted(step.ticks(), worst)
  if is_restart { after.restart() }
  after
}

// What setting a trial aside does to the run.
pub spec fn Controller.sets_aside(self, before: Controller, step: Step, has_crossed: Bool) -> Bool {
  @is_same_but_for_search(before)
    and @is_searching()
    and @longest_clear() == (if has_crossed { before.longest_clear() } else { step.ticks() })
    and @shortest_crossed() == (if has_crossed { step.ticks() } else { before.shortest_crossed() })
    and @trials_left() + 1
      == if before.is_searching() { before.trials_left() } else { 2 * step.ticks().bit_width() + 4 }
}
