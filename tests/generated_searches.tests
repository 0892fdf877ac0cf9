// Generated runs with signals, against a model that lists each search's trials, and against a twin
// run that has no signals and is given a stop wherever an event turns out to be.

import stepsize { Controller, Filter, Settings, Signal }
import ./helpers { offer }

type Near = Int where 0 <= it <= 60
type Error = Int where 0 <= it <= 8

// The signal starts at -1, and may end anywhere, whatever earlier trials showed.
type Call = pass(Error, i8, Bool) | reject | stop(Near) | discontinuity(Near)

data Seen { to: Int, crossed: Bool }

test "searches keep their rules and leave no trace, whatever happens" (
  calls: List<(Call, List<i8>)>,
  filter: Filter,
) {
  settings = Settings {
    error_order: 2.0,
    first_step: 40,
    min_step: each(1, 7),
    max_step: 60,
    filter,
  }

  var run = Controller(-100, 2000, settings), twin = copy run
  var stops: List<Int> = [2000], discontinuities = List<Int>(), seen = List<Seen>()
  var has_moved = false  // Since the start or the last restart.

  // More trials follow each call, so that searches often get to their end.
  for call in calls.flat_map(
    ((first, ends)) => [first] + ends.map(end => Call.pass(3, end, false))
  ) {
    step = run.next_step() else break
    shortest = seen.filter(trial => trial.crossed).map(trial => trial.to).min()
    expect step.ends_at_stop == stops.has(step.to)
      and not stops.any(stop => step.from < stop < step.to)
    if shortest is some(to) {
      expect step.limit == :event and step.from == twin.position() and step.to <= to
      expect seen.size + 1 <= 2 * (seen[0].to - step.from).bit_width() + 4
    } else {
      expect step == offer(twin)
    }

    match call {
      :pass(eighths, end, restarts) => {
        errors = [F64(eighths) / 8.0]
        crossed = end >= 0
        signals = [Signal { before: -1.0, after: F64(end), restarts }]
        verdict = run.judge_with_signals(step, errors, [1.0], signals)
        is_right = if crossed {
          step.ticks() == 1 or seen.has(Seen { to: step.to - 1, crossed: false })
        } else {
          seen.is_empty() or shortest == step.to
        }

        if not is_right {
          expect verdict is :set_aside
          seen.push(Seen { to: step.to, crossed })
          continue
        }

        if not seen.is_empty() { twin.add_stop(step.to) }
        if crossed and restarts { twin.add_discontinuity(step.to) }
        expected = twin.judge(offer(twin), errors, [1.0])
        expect verdict is :accepted(worst, events)
          and expected == :accepted(worst)
          and events.is_empty() != crossed
        seen.clear()
        has_moved = not (crossed and restarts) and not discontinuities.has(step.to)
      }
      :reject => {
        verdict = run.judge_with_signals(step, [1.5], [1.0], [Signal { before: -1.0, after: 1.0 }])
        expect (verdict is :stuck(_)) == (step.ticks() <= settings.min_step)
        if verdict is :stuck(_) { break }
        expect verdict is :rejected(_) and offer(run).to < step.to and offer(run).limit != :event
        seen.clear()
        twin = copy run  // A run without signals can't be given this trial to reject.
      }
      :stop(offset) | :discontinuity(offset) => {
        tick = step.from + offset
        stops.push(tick)
        if shortest is some(to) and step.from < tick < to { seen.clear() }
        if call is :stop(_) {
          run.add_stop(tick)
          twin.add_stop(tick)
        } else {
          run.add_discontinuity(tick)
          twin.add_discontinuity(tick)
          discontinuities.push(tick)
          if offset == 0 and has_moved {
            seen.clear()
            has_moved = false
          }
        }
      }
    }
  }
}
