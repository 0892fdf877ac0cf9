// What the tests in this folder share. They all use the public interface only.

import stepsize { Controller, Event, Limit, Settings, Step, Verdict }

pub const billion = 1_000_000_000

// An end so far off that evening out the approach to it changes no step.
pub const far = 1 << 60

// With an order of 1 and no margin, half the tolerance asks for twice the length.
pub const plain = Settings { error_order: 1.0, first_step: 1000, safety: 1.0 }

pub fn offer(run: Controller) -> Step { run.next_step() else panic("the run has ended") }

// Judges the next step by one error, with a tolerance of 1.
pub fn report(edit run: Controller, error: F64) -> Verdict { run.judge(offer(run), [error], [1.0]) }

// Reports each error in turn, and returns the length of the step that follows each.
pub fn lengths_after(edit run: Controller, errors: [F64]) -> List<Int> {
  var lengths = List<Int>()
  for error in errors {
    _ = report(edit run, error)
    lengths.push(offer(run).ticks())
  }

  lengths
}

// Takes up to `most` steps with an error that passes, and returns them. It stops early at the end.
pub fn take_steps(edit run: Controller, most: Size, error: F64) -> List<Step> {
  var steps = List<Step>()
  while steps.size < most and run.next_step() is some(step) {
    expect report(edit run, error) is :accepted(_)
    steps.push(step)
  }

  steps
}

pub fn lengths_and_limits(steps: [Step]) -> List<(Int, Limit)> {
  steps.map(step => (step.ticks(), step.limit))
}

// The lengths and limits of the steps that would come next. The caller's run stays where it is.
pub fn next_steps(take run: Controller, count: Size, error: F64 = 0.0) -> List<(Int, Limit)> {
  lengths_and_limits(take_steps(edit run, count, error))
}

pub fn rose(signal: Size) -> Event { Event { signal, direction: :rising } }

pub fn fell(signal: Size) -> Event { Event { signal, direction: :falling } }

// How far ahead of the run a generated stop is.
pub type Offset = Int where 0 <= it <= 300

// How many times longer a step could have been, at order 2, is 2 to this power.
pub type Headroom = Int where -6 <= it <= 6

// How a generated step turns out.
pub type Outcome = error(Headroom) | exact | not_converged

// Judges the next step. Any error is in the second of two components.
pub fn judge_by(edit run: Controller, outcome: Outcome) -> Verdict {
  step = offer(run)
  match outcome {
    :error(headroom) => run.judge(step, [0.0, 0.25.powi(headroom)], [1.0, 1.0])
    :exact => run.judge(step, [0.0, 0.0], [1.0, 1.0])
    :not_converged => run.report_not_converged(step)
  }
}
