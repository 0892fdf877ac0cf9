// What the tests in this folder share. They all use the public interface only.

import stepsize { Controller, Limit, Step, Verdict }

pub const billion = 1_000_000_000

pub fn offer(run: Controller) -> Step { run.next_step() else panic("the run has ended") }

// Judges the next step by one error, with a tolerance of 1.
pub fn report(edit run: Controller, error: F64) -> Verdict { run.judge(offer(run), [error], [1.0]) }

// Takes up to `most` steps with an error that passes, and returns them. It stops early at the end.
pub fn take_steps(edit run: Controller, most: Size, error: F64) -> List<Step> {
  var steps = List<Step>()
  while steps.size < most and run.next_step() is some(step) {
    expect report(edit run, error) is :accepted(_)
    steps.push(step)
  }

  steps
}

pub fn lengths_and_limits(steps: [Step]) -> List<(Int, Limit)> {
  steps.map(step => (step.ticks(), step.limit))
}

// The lengths and limits of the steps that would come next. The caller's run stays where it is.
pub fn next_steps(take run: Controller, count: Size, error: F64 = 0.0) -> List<(Int, Limit)> {
  lengths_and_limits(take_steps(edit run, count, error))
}
