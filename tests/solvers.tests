// The controller driving a real integrator, on problems whose answers are known.

import math { tau }
import stepsize { Controller, Filter, Settings, Signal, Stuck, tolerance }

const ticks_per_unit = 1e12

data Outcome { state: List<F64>, accepted: Int, rejected: Int }

// Integrates from time 0 by Bogacki-Shampine 3(2).
fn solve(
  initial: [F64],
  until: F64,
  accuracy: F64,
  filter: Filter,
  slope: fn([F64]) -> List<F64>,
) -> Outcome {
  end = (until * ticks_per_unit).to_int() else panic("the tests' runs are short")
  var run = Controller(0, end, Settings { error_order: 3.0, first_step: 1_000_000, filter })
  var y = copy initial, accepted = 0, rejected = 0
  while run.next_step() is some(step) {
    h = F64(step.ticks()) / ticks_per_unit
    a = slope(y)
    b = slope(List.filled_by(y.size, i => y[i] + h * 0.5 * a[i]))
    c = slope(List.filled_by(y.size, i => y[i] + h * 0.75 * b[i]))
    trial = List.filled_by(y.size, i => y[i] + h * (2.0 * a[i] + 3.0 * b[i] + 4.0 * c[i]) / 9.0)
    d = slope(trial)
    errors =
      List.filled_by(y.size, i => h * (-5.0 * a[i] + 6.0 * b[i] + 8.0 * c[i] - 9.0 * d[i]) / 72.0)
    tolerances = List.filled_by(y.size, i => tolerance(accuracy, accuracy, y[i], trial[i]))
    if run.judge(step, errors, tolerances) is :accepted(_) {
      y = trial
      accepted += 1
    } else {
      rejected += 1
    }
  }

  Outcome { state: y, accepted, rejected }
}

// One turn of an orbit with an eccentricity of 0.9, from its nearest point.
fn orbit(accuracy: F64, filter: Filter) -> Outcome {
  solve([0.1, 0.0, 0.0, 19.0.sqrt()], tau, accuracy, filter, y => {
    cubed = y[0].hypot(y[1]).powi(3)
    [y[2], y[3], -y[0] / cubed, -y[1] / cubed]
  })
}

test "a comet comes back to where it started, with hardly a step wasted" {
  outcome = orbit(1e-8, each(Filter.all))
  expect (outcome.state[0] - 0.1).hypot(outcome.state[1]) < 1e-3
  expect outcome.rejected * 100 < outcome.accepted
}

test "a thousandth of the tolerance takes ten times the steps at order 3" {
  filter = each(Filter.all)
  expect 9.0 < F64(orbit(1e-9, filter).accepted) / F64(orbit(1e-6, filter).accepted) < 11.0
}

test "the balanced filter holds an explicit method steady at its stability limit" {
  // y[1] is pulled hard toward the cosine of the time, y[0]. The limit allows about 1000 steps.
  outcome = solve([0.0, 0.0], 5.0, 1e-4, :balanced, y => [1.0, -500.0 * (y[1] - y[0].cos())])
  expect outcome.state[1].is_near(5.0.cos(), 0.01)
  expect outcome.accepted < 1100 and outcome.rejected < 10
}

test "a solution that blows up gets stuck there, and the component is named" {
  // y[1] is 1 / (1 - t).
  _ = solve([1.0, 1.0], 2.0, 1e-6, each(Filter.all), y => [-y[0], y[1] * y[1]]) catch Stuck(stuck) {
    expect (F64(stuck.position) / ticks_per_unit).is_near(1.0, 1e-4)
    expect stuck.ticks == 1 and stuck.cause is :over_tolerance(worst) and worst.component == 1
    return
  }

  panic("the run went through the singularity")
}

test "the README's ball bounces when it should, for a few trials each time" {
  settings = Settings { error_order: 2.0, first_step: 1000, max_step: 100_000 }
  var run = Controller(0, 6_000_000, settings)
  var height = 10.0, speed = 0.0, bounces = List<Int>(), set_aside = 0
  while run.next_step() is some(step) {
    h = F64(step.ticks()) / 1e6
    rough = height + speed * h
    trial = rough - 9.81 * h * h / 2.0
    floor = Signal { before: height, after: trial, watch: :falling, restarts: true }
    verdict = run.judge_with_signals(step, [trial - rough], [0.01], [floor])
    if verdict is :set_aside { set_aside += 1 }
    if verdict is :accepted(_, events) {
      height = trial
      speed -= 9.81 * h
      if not events.is_empty() {
        height = -height
        speed *= -0.8
        bounces.push(step.to)
      }
    }
  }

  // Each bounce is up to a tick late, which gives the ball a little more speed.
  fall = (20.0 / 9.81).sqrt() * 1e6
  expect bounces.size == 3 and set_aside <= 12
  for i, falls in [1.0, 2.6, 3.88] { expect 0.0 <= F64(bounces[i]) - falls * fall < 10.0 }
}
