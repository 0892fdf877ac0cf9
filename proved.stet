// Rules about a whole run, proved of functions that call the package as a user would. Each
// `pub fn` is named for the rule that it proves, and returns whatever its claims need to state
// that. Nothing imports this file.

import ./stepsize { Controller, Event, Settings, Signal, Step, Verdict, crosses, restarts }

// Anything that a caller can do to a run. A step may be any at all, such as one that was held while
// stops were added, or one from another run.
pub type Action =
  | judge(Step, List<F64>, List<F64>)
  | judge_with_signals(Step, List<F64>, List<F64>, List<Signal>)
  | not_converged(Step)
  | add_stop(Int)
  | add_discontinuity(Int)
  | set_length(Int)

// Being stuck counts as rejected.
pub type Fate = accepted(List<Event>) | set_aside | rejected

// A step that got a verdict. `signals` is empty if it was judged without any.
pub data Judged { step: Step, signals: List<Signal>, fate: Fate }

spec fn passes_in(action: Action, component: Size) -> Bool {
  action is :judge(_, errors, _) | :judge_with_signals(_, errors, _, _) and component < errors.size
}

// Makes a call, and returns the step that got a verdict, if one did. A call that fails is ignored.
fn act(edit run: Controller, action: Action) -> Judged? {
  claim if result is some(Judged { step, fate: :accepted(_), .. }) {
    (old run).fits(step)
      and step.to == run.position()
      and run.covered() == old run.covered() + step.ticks()
  } else if action is :set_length(_) {
    run.has_same_place(old run) and run.ceiling() <= old run.ceiling()
  } else {
    run.has_same_place(old run) and run.allows_no_more_than(old run)
  }

  claim every tick: Int {
    if (old run).is_stop(tick) { run.is_stop(tick) or tick == run.position() }
  }

  claim every tick: Int {
    if (old run).is_discontinuity(tick) {
      run.is_discontinuity(tick) or (tick == run.position() and run.is_cautious())
    }
  }

  claim every component: Size {
    if run.suspects(component) {
      (old run).suspects(component) or passes_in(action, component)
    }
  }

  claim run.has_same_bounds(old run)
  claim if (old run).is_stuck() { run.is_stuck() and result is none }

  {
    match action {
      :judge(step, errors, tolerances) =>
        return without_signals(step, run.judge(step, errors, tolerances))
      :judge_with_signals(step, errors, tolerances, signals) => {
        fate: Fate = match run.judge_with_signals(step, errors, tolerances, signals) {
          :accepted(_, events) => :accepted(events)
          :set_aside => :set_aside
          :rejected(_) | :stuck(_) => :rejected
        }

        return Judged { step, signals, fate }
      }
      :not_converged(step) => return without_signals(step, run.report_not_converged(step))
      :add_stop(tick) => run.add_stop(tick)
      :add_discontinuity(tick) => run.add_discontinuity(tick)
      :set_length(ticks) => run.set_length(ticks)
    }
  } catch _ {}

  none
}

fn without_signals(step: Step, verdict: Verdict) -> Judged {
  Judged {
    step,
    signals: [],
    fate: if verdict is :accepted(_) { :accepted([]) } else { :rejected },
  }
}

fn accepted_step(judged: Judged?) -> Step? {
  if judged is some(Judged { step, fate: :accepted(_), .. }) { step } else { none }
}

// Whatever the caller does, the accepted steps add up to the distance covered, and every stop that
// the run has got to is where one of them ended. None leaves a sliver before a stop, unless it
// ends a search, and a stuck run stays stuck.
pub fn steps_add_up_and_land_on_stops(edit run: Controller, actions: [Action]) -> List<Step> {
  claim result.sum(step => step.to - step.from) == run.position() - old run.position()
  claim run.covered() - old run.covered() == run.position() - old run.position()
  claim every tick: Int {
    if (old run).is_stop(tick) and tick <= run.position() {
      result.any(step => step.to == tick and step.ends_at_stop)
    }
  }

  claim every tick: Int {
    if (old run).is_stop(tick) {
      every step in result {
        if step.to < tick and not step.ends_at_stop and step.limit is not :event {
          tick - step.to >= step.ticks() - 1
        }
      }
    }
  }

  claim if (old run).is_stuck() { run.is_stuck() and result.is_empty() }

  var steps = List<Step>()
  for action in actions {
    invariant every tick: Int {
      if (old run).is_stop(tick) {
        run.is_stop(tick)
          or (tick <= run.position() and steps.any(step => step.to == tick and step.ends_at_stop))
      }
    }

    if accepted_step(act(edit run, action)) is some(step) { steps.push(step) }
  }

  steps
}

// After a step is rejected for any cause, the run is stuck, or else every step that it offers or
// accepts is shorter, until one is accepted. That holds whatever stops, restarts and lengths
// come in between.
pub fn retry_is_shorter(edit run: Controller, rejection: Action, actions: [Action]) -> Bool {
  claim result

  some(Judged { step: rejected, fate: :rejected, .. }) = act(edit run, rejection) else return true
  if run.is_stuck() { return true }
  for action in actions {
    // Only an accepted step can raise the ceiling again.
    invariant run.ceiling() < rejected.ticks() and run.position() == rejected.from < run.end()

    if accepted_step(act(edit run, action)) is some(retry) { return is_shorter(retry, rejected) }
  }

  offered = run.next_step() catch _ { return run.is_stuck() }
  offered is some(retry) and is_shorter(retry, rejected)
}

fn is_shorter(retry: Step, rejected: Step) -> Bool {
  retry.from == rejected.from and retry.to < rejected.to
}

// Makes calls for as long as no step is rejected, no length is set, no event restarts the run, and
// it doesn't pass `until`. If it has no discontinuity up to there, it's left with at least a tenth
// of the length that it allowed at first. It may begin in any state, so that's a tenth of the most
// since the last rejection, restart or length that was set.
pub fn passing_errors_leave_a_tenth(edit run: Controller, until: Int, actions: [Action]) {
  spec is_smooth = every tick: Int {
    if (old run).is_discontinuity(tick) { tick > until }
  }

  claim if is_smooth { 10 * run.allowed() >= old run.allowed() }

  if run.position() > until { return }
  for action in actions {
    invariant run.position() <= until
    invariant if is_smooth {
      run.least_allowed() >= old run.least_allowed() and every tick: Int {
        if run.is_discontinuity(tick) { tick > until }
      }
    }

    if action is :set_length(_) { return }
    if action is :add_discontinuity(tick) and tick <= until { return }
    var after = copy run
    if act(edit after, action) is some(judged) {
      if judged.fate is :rejected or has_restarted(judged) or after.position() > until { return }
    }

    run = after
  }
}

fn has_restarted(judged: Judged) -> Bool {
  judged.fate is :accepted(events) and events.any(event => judged.signals[event.signal].restarts)
}

// Sets a length while a step is held, and returns whether that step is then refused. That's so
// exactly if it's longer than the new length.
pub fn set_length_only_refuses_longer_steps(edit run: Controller, held: Step, ticks: Int) -> Bool {
  claim if succeeds and (old run).fits(held) { result == (held.ticks() > run.allowed()) }

  run.set_length(ticks)
  var trial = copy run
  _ = trial.judge(held, [0.0], [1.0]) catch _ { return true }
  false
}

// Adds a discontinuity, and returns the accepted steps from then on. Whatever comes in between, the
// one that starts at the discontinuity is no longer than first_step, or min_step if that's more.
pub fn step_from_discontinuity_is_short(
  edit run: Controller,
  discontinuity: Int,
  actions: [Action],
) -> List<Step> {
  claim fails == (discontinuity < old run.position())
  claim if succeeds {
    every step in result {
      if step.from == discontinuity { step.ticks() <= max(run.first_step(), run.min_step()) }
    }
  }

  run.add_discontinuity(discontinuity)
  var steps = List<Step>()
  for action in actions {
    invariant if run.position() < discontinuity { run.is_discontinuity(discontinuity) }
    invariant if run.position() == discontinuity { run.is_cautious() }

    if accepted_step(act(edit run, action)) is some(step) { steps.push(step) }
  }

  steps
}

// Takes a step twice, once with a discontinuity at its end, and returns the run after each. The
// restart allows a tenth of what the other run does, within first_step and min_step, whether the
// discontinuity was added ahead of time or on getting there.
pub fn restart_allows_a_tenth(
  run: Controller,
  step: Step,
  errors: [F64],
  tolerances: [F64],
  is_known_ahead: Bool,
) -> (Controller, Controller)? {
  claim if succeeds and result is some((usual, cautious)) and not run.is_discontinuity(step.to) {
    cautious.allowed() == max(min(usual.allowed() / 10, run.first_step()), run.min_step())
  }

  var plain = copy run
  if plain.judge(step, errors, tolerances) is not :accepted(_) { return none }
  (plain, try restart_after(run, step, errors, tolerances, is_known_ahead))
}

// Takes a step onto a discontinuity twice, and returns the run after each. One gets a later stop
// before it restarts, and the other doesn't. They allow the same length, whatever stops they had.
pub fn restart_ignores_later_stops(
  run: Controller,
  step: Step,
  errors: [F64],
  tolerances: [F64],
  is_known_ahead: Bool,
  stop: Int,
) -> (Controller, Controller)? {
  claim if succeeds and result is some((without, crowded)) and stop > step.to {
    without.allowed() == crowded.allowed()
  }

  var near = copy run
  near.add_stop(stop)
  (
    try restart_after(run, step, errors, tolerances, is_known_ahead),
    try restart_after(near, step, errors, tolerances, is_known_ahead),
  )
}

fn restart_after(
  run: Controller,
  step: Step,
  errors: [F64],
  tolerances: [F64],
  is_known_ahead: Bool,
) -> Controller? {
  var after = copy run
  if is_known_ahead { after.add_discontinuity(step.to) }
  if after.judge(step, errors, tolerances) is not :accepted(_) { return none }
  if not is_known_ahead { after.add_discontinuity(step.to) }
  after
}

// Starts a run, and returns the step that it offers after some calls. If a component limits that
// step, it's one that a call passed in.
pub fn limit_names_a_real_component(
  start: Int,
  end: Int,
  settings: Settings,
  actions: [Action],
) -> Step? {
  claim if succeeds and result is some(step) and step.limit is :component(component) {
    actions.any(action => passes_in(action, component))
  }

  var run = Controller(start, end, settings)
  for done, action in actions {
    invariant every component: Size {
      if run.suspects(component) {
        any i in 0..done { passes_in(actions[i], component) }
      }
    }

    _ = act(edit run, action)
  }

  run.next_step()
}

// Returns the next step that gets a verdict, and if that starts a search, the rest of its trials.
// Whatever the caller does, they're within the bound, and one that crosses is only accepted if it's
// one tick long, or the trial one tick shorter didn't cross.
pub fn search_is_bounded_and_exact(edit run: Controller, actions: [Action]) -> List<Judged> {
  proved require not run.is_searching()

  claim if result.first() is some(first) {
    bound = 2 * first.step.ticks().bit_width() + 4
    if run.is_searching() { result.size < bound } else { result.size <= bound }
  }

  claim every trial in result {
    if trial.fate is :accepted(_) and crosses(trial.signals) {
      trial.step.ticks() == 1 or was_clear(result, trial.step.from, trial.step.to - 1)
    }
  }

  // Only a trial that crosses starts a search.
  claim if run.is_searching() or result.size > 1 { result.size > 0 and crosses(result[0].signals) }

  var trials = List<Judged>()
  for action in actions {
    invariant run.is_searching() == (trials.size > 0)
    invariant every trial in trials { trial.fate is not :accepted(_) }
    invariant if run.is_searching() {
      crosses(trials[0].signals)
        and trials.size + run.trials_left() == 2 * trials[0].step.ticks().bit_width() + 4
    }

    invariant run.longest_clear() == 0
      or was_clear(trials, run.position(), run.position() + run.longest_clear())

    if act(edit run, action) is some(trial) { trials.push(trial) }
    if trials.size > 0 and not offers_trial(run) { break }
  }

  trials
}

fn offers_trial(run: Controller) -> Bool {
  offered = run.next_step() catch _ { return false }
  offered is some(step) and step.limit is :event
}

spec fn was_clear(trials: [Judged], from: Int, to: Int) -> Bool {
  any trial in trials {
    trial.step.from == from and trial.step.to == to and not crosses(trial.signals)
  }
}

// Judges each trial that's offered by the next errors and signals, until one is accepted. Returns
// the run then, and one that made no search, but took that step to a stop, or to a discontinuity
// if the event restarts. They're left in the same state.
pub fn search_leaves_no_trace(
  run: Controller,
  outcomes: [(List<F64>, List<Signal>)],
  tolerances: [F64],
) -> (Controller, Controller)? {
  proved require not run.is_searching()

  claim if succeeds and result is some((at_event, at_stop)) {
    at_event.is_same_but_for_search(at_stop) and not at_event.is_searching()
  }

  var searched = copy run
  for (errors, signals) in outcomes {
    invariant searched.is_same_but_for_search(run)

    step = try searched.next_step()
    verdict = searched.judge_with_signals(step, errors, tolerances, signals)
    if verdict is :set_aside { continue }
    :accepted(worst, events) = verdict else return none

    var stopped = copy run
    if events.any(event => signals[event.signal].restarts) {
      stopped.add_discontinuity(step.to)
    } else {
      stopped.add_stop(step.to)
    }

    to_stop = try stopped.next_step()
    prove stopped.is_stop(step.to)
    prove to_stop.from == step.from and to_stop.to == step.to
    prove stopped.is_discontinuity(step.to) == (run.is_discontinuity(step.to) or restarts(signals))
    usual = stopped.judge(to_stop, errors, tolerances)
    prove usual is :accepted(same) and identical(same, worst)
    return (searched, stopped)
  }

  none
}
