// The private workings of the calls in stepsize.stet.

part of stepsize

// A stop inside the shortest trial that crossed ends the search.
fn Controller.add_ahead(edit self, tick: Int, kind: StopKind) {
  proved require tick > @course.position

  if @search is some(search) and tick < @course.position + search.crossed.ticks { @search = none }
  @course.add_stop(tick, kind)
}

// A step goes stale once it's judged, or if a restart or the caller asks for a shorter one. It also
// does if a stop is added inside it, at its end, or so soon after it that a sliver would be left. A
// stop that's further off would only have evened it out differently, so that doesn't count. A
// search only allows the trial that it's offering, however near to a stop that ends.
fn Controller.allows(self, step: Step) -> Bool {
  claim result == @fits(step)

  stop = @course.next_stop()
  @stuck is none
    and step.from == @course.position
    and step.ticks() <= @pace.allowed
    and (step.limit is :event) == (@search is not none)
    and (@search is not some(search) or step.ticks() == search.next)
    and if step.ends_at_stop {
      step.to == stop
    } else {
      step.to < stop and (step.limit is :event or stop - step.to >= step.ticks() - 1)
    }
}

fn assess(errors: [F64], tolerances: [F64]) -> accuracy.Assessment fails Misuse {
  if errors.size != tolerances.size { fail :sizes_differ }
  if errors.is_empty() { fail :no_components }
  if tolerances.find_where(allowed => allowed < 0.0) is some(component) {
    fail :negative_tolerance(component)
  }

  accuracy.assess(errors, tolerances)
}

// Decides on a step whose errors have passed.
fn Controller.accept_or_set_aside(
  edit self,
  step: Step,
  worst: Reading,
  signals: [Signal],
) -> SignalVerdict {
  proved require @allows(step)
  proved require @search is not some(search) or signals.size == search.crossed.signals.size

  events = crossing.events_in(signals)
  crosses = not events.is_empty()
  if @search is some(search) {
    if not search.is_settled_by(crosses) {
      @search = search.narrowed(signals, crosses)
      return :set_aside
    }
  } else if crosses and step.ticks() > 1 {
    @search = Search(Trial { ticks: step.ticks(), signals })
    return :set_aside
  }

  @accept(step, worst, must_restart: events.any(event => signals[event.signal].restarts))
  :accepted(worst, events)
}

// Moves the run to the step's end. `must_restart` is for an event that restarts it there.
fn Controller.accept(edit self, step: Step, worst: Reading, must_restart: Bool) {
  proved require @allows(step)

  @search = none
  @pace.note_accepted(step.ticks(), worst)
  if @course.advance(step.to) == :discontinuity or must_restart { @pace.restart() }
}

// Shortens the next step, or leaves the run stuck if min_step allows no shorter one.
fn Controller.reject(edit self, step: Step, cause: Cause) {
  proved require @allows(step)

  @search = none
  if step.ticks() <= @pace.settings.min_step {
    @stuck = Stuck { position: step.from, ticks: step.ticks(), cause }
  } else {
    @pace.note_rejected(step.ticks(), cause)
  }
}
