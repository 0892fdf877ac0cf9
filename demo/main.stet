// Simulates a pot of water on a hot plate that's switched off after five minutes, and reports once
// a minute. A tick is a microsecond.

import stepsize { Controller, Limit, Settings, tolerance }

const second = 1_000_000
const minute = 60 * second
const switch_off = 5 * minute
const names: List<Text> = ["plate", "water"]

type Temperatures = [F64; 2]

// Degrees Celsius per second, in a room at 20.
fn warming(now: Temperatures, watts: F64) -> Temperatures {
  into_water = 25.0 * (now[0] - now[1])
  [(watts - into_water) / 300.0, (into_water - 4.0 * (now[1] - 20.0)) / 4200.0]
}

// Heun's method. Its distance from Euler's is the error estimate, which is of order 2.
fn try_step(now: Temperatures, watts: F64, seconds: F64) -> (Temperatures, Temperatures) {
  first = warming(now, watts)
  last = warming([now[0] + seconds * first[0], now[1] + seconds * first[1]], watts)
  var trial = now, errors = [0.0, 0.0]
  for i in 0..2 {
    trial[i] = now[i] + seconds * (first[i] + last[i]) / 2.0
    errors[i] = seconds * (last[i] - first[i]) / 2.0
  }

  (trial, errors)
}

fn describe(limit: Limit) -> Text {
  match limit {
    :component(i) => "the {names[i]}'s error"
    :not_converged => "the solver"
    :first_step => "the first step"
    :restart => "the restart"
    :chosen => "the length that was set"
    :growth => "the limit on growth"
    :max_step => "the longest step"
    :stop => "a stop"
    :event => "an event"
  }
}

fn main() {
  var run = Controller(0, 10 * minute, Settings { error_order: 2.0, first_step: second })
  for n in 1..10 { run.add_stop(n * minute) }
  run.add_discontinuity(switch_off)

  var now: Temperatures = [20.0, 20.0], steps = 0, retries = 0
  while run.next_step() is some(step) {
    // No step straddles the switch, so the power is the same all through it.
    watts = if step.from < switch_off { 1000.0 } else { 0.0 }
    seconds = F64(step.ticks()) / F64(second)
    (trial, errors) = try_step(now, watts, seconds)
    tolerances = List.filled_by(2, i => tolerance(0.001, 0.0001, now[i], trial[i]))
    if run.judge(step, errors, tolerances) is not :accepted(_) {
      retries += 1
      continue
    }

    now = trial
    steps += 1
    if step.ends_at_stop {
      time = "{step.to / minute}".pad_start(2)
      Console.print("{time} min: water at {now[1].to_fixed(1)} C after {steps} steps")
    } else if step.from % minute == 0 {
      Console.print("        a step of {seconds.to_fixed(2)} s, limited by {describe(step.limit)}")
    }
  }

  Console.print("{steps} steps were accepted, and {retries} rejected")
}
