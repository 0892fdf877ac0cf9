// The controller driving a real integrator, on problems whose answers are known.

import math { tau }
import stepsize { Controller, Filter, Settings, Stuck, tolerance }

const ticks_per_unit = 1e12

data Outcome { state: List<F64>, accepted: Int, rejected: Int }

// Integrates from time 0 by Bogacki-Shampine 3(2).
fn solve(
  initial: [F64],
  until: F64,
  accuracy: F64,
  filter: Filter,
  slope: fn([F64]) -> List<F64>,
) -> Outcome {
  end = (until * ticks_per_unit).to_int() else panic("the tests' runs are short")
  var run = Controller(0, end, Settings { error_order: 3.0, first_step: 1_000_000, filter })
  var y = copy initial, accepted = 0, rejected = 0
  while run.next_step() is some(step) {
    h = F64(step.ticks()) / ticks_per_unit
    a = slope(y)
    b = slope(List.filled_by(y.size, i => y[i] + h * 0.5 * a[i]))
    c = slope(List.filled_by(y.size, i => y[i] + h * 0.75 * b[i]))
    trial = List.filled_by(y.size, i => y[i] + h * (2.0 * a[i] + 3.0 * b[i] + 4.0 * c[i]) / 9.0)
    d = slope(trial)
    errors =
      List.filled_by(y.size, i => h * (-5.0 * a[i] + 6.0 * b[i] + 8.0 * c[i] - 9.0 * d[i]) / 72.0)
    tolerances = List.filled_by(y.size, i => tolerance(accuracy, accuracy, y[i], trial[i]))
    if run.judge(step, errors, tolerances) is :accepted(_) {
      y = trial
      accepted += 1
    } else {
      rejected += 1
    }
  }

  Outcome { state: y, accepted, rejected }
}

// One turn of an orbit with an eccentricity of 0.9, from its nearest point.
fn orbit(accuracy: F64, filter: Filter) -> Outcome {
  solve([0.1, 0.0, 0.0, 19.0.sqrt()], tau, accuracy, filter, y => {
    cubed = y[0].hypot(y[1]).powi(3)
    [y[2], y[3], -y[0] / cubed, -y[1] / cubed]
  })
}

test "a comet comes back to where it started, with hardly a step wasted" {
  outcome = orbit(1e-8, each(Filter.all))
  expect (outcome.state[0] - 0.1).hypot(outcome.state[1]) < 1e-3
  expect outcome.rejected * 100 < outcome.accepted
}

test "a thousandth of the tolerance takes ten times the steps at order 3" {
  filter = each(Filter.all)
  expect 9.0 < F64(orbit(1e-9, filter).accepted) / F64(orbit(1e-6, filter).accepted) < 11.0
}

test "the balanced filter holds an explicit method steady at its stability limit" {
  // y[1] is pulled hard toward the cosine of the time, y[0]. The limit allows about 1000 steps.
  outcome = solve([0.0, 0.0], 5.0, 1e-4, :balanced, y => [1.0, -500.0 * (y[1] - y[0].cos())])
  expect outcome.state[1].is_near(5.0.cos(), 0.01)
  expect outcome.accepted < 1100 and outcome.rejected < 10
}

test "a solution that blows up gets stuck there, and the component is named" {
  // y[1] is 1 / (1 - t).
  _ = solve([1.0, 1.0], 2.0, 1e-6, each(Filter.all), y => [-y[0], y[1] * y[1]]) catch Stuck(stuck) {
    expect (F64(stuck.position) / ticks_per_unit).is_near(1.0, 1e-4)
    expect stuck.ticks == 1 and stuck.cause is :over_tolerance(worst) and worst.component == 1
    return
  }

  panic("the run went through the singularity")
}
