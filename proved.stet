// Rules about a whole run, proved of functions that call the package as a user would. Nothing
// imports this file.

import ./stepsize { Controller, Step }

// Anything that a caller can do to a run.
pub type Action =
  | judge(List<F64>, List<F64>)
  | not_converged
  | add_stop(Int)
  | add_discontinuity(Int)

// Returns the step that was accepted, if one was. A call that fails is ignored.
fn act(edit run: Controller, action: Action) -> Step? {
  claim if result is some(step) {
    step.from == old run.position()
      and step.to == run.position()
      and run.covered() == old run.covered() + step.ticks()
  } else {
    run.stays_put(old run)
  }

  claim every tick: Int {
    if (old run).is_stop(tick) { run.is_stop(tick) or tick == run.position() }
  }

  {
    match action {
      :judge(errors, tolerances) => {
        step = try run.next_step()
        if run.judge(step, errors, tolerances) is :accepted(_) { return step }
      }
      :not_converged => _ = run.report_not_converged(try run.next_step())
      :add_stop(tick) => run.add_stop(tick)
      :add_discontinuity(tick) => run.add_discontinuity(tick)
    }
  } catch _ {}

  none
}

// Whatever the caller does, the accepted steps add up to the distance covered, and every stop that
// the run has got to is where one of them ended.
pub fn accepted_steps(edit run: Controller, actions: [Action]) -> List<Step> {
  claim result.sum(step => step.to - step.from) == run.position() - old run.position()
  claim run.covered() - old run.covered() == run.position() - old run.position()
  claim every tick: Int {
    if (old run).is_stop(tick) and tick <= run.position() { result.any(step => step.to == tick) }
  }

  var steps = List<Step>()
  for action in actions {
    invariant every tick: Int {
      if (old run).is_stop(tick) { run.is_stop(tick) or steps.any(step => step.to == tick) }
    }

    if act(edit run, action) is some(step) { steps.push(step) }
  }

  steps
}

// After a step that's over tolerance, the run is stuck, or else every step that it offers is
// shorter until one is accepted. That holds whatever stops and restarts come in between.
pub fn retry_is_shorter(
  edit run: Controller,
  step: Step,
  errors: [F64],
  tolerances: [F64],
  actions: [Action],
) -> Bool {
  claim if succeeds { result }

  if run.judge(step, errors, tolerances) is :accepted(_) { return true }
  if run.is_stuck() { return true }
  for action in actions {
    invariant run.longest() < step.ticks() and run.position() == step.from < run.end()

    if act(edit run, action) is not none { return true }
  }

  retry = run.next_step() catch _ { return run.is_stuck() }
  retry is some(shorter) and shorter.from == step.from and shorter.ticks() < step.ticks()
}
