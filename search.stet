// Narrows a trial that crossed down to the tick of its event. All the trials start at the same
// position, so each is known by its length.

import ./crossing { Signal }
import ./root { Point }

// With `clear` and `crossed`, that's six points to fit curves to. A body that leaves from rest
// needs them all, since the start and the tick after it take two.
const most_dropped = 4

// A trial that was set aside.
pub data Trial { ticks: Int, signals: List<Signal> } where ticks >= 0

pub type Search {
  // The longest trial that didn't cross. Until there is one, it's a trial of no ticks.
  pub readonly clear: Trial,
  pub readonly crossed: Trial,  // The shortest that did.
  pub readonly next: Int,       // The length to try now.
  pub readonly trials_left: Int,
  dropped: List<Frozen<Trial>>,  // The last few that have been `clear` or `crossed`, newest first.
}
  claim @clear.ticks < @next <= @crossed.ticks
  claim (@next == @crossed.ticks) == (@crossed.ticks == @clear.ticks + 1)
  claim @clear.signals.size == @crossed.signals.size
  claim every trial in @dropped { trial.signals.size == @crossed.signals.size }
  // However the next trial turns out, enough are left to finish by halving.
  claim @trials_left >= 1
  claim if @next < @crossed.ticks {
    @trials_left > trials_by_halving(@next - @clear.ticks)
      and @trials_left > trials_by_halving(@crossed.ticks - @next)
  }

// The most trials that it takes to halve a gap down to one tick, and then offer the right trial.
fn trials_by_halving(gap: Int) -> Int {
  proved require gap >= 1

  (gap - 1).bit_width() + 1
}

// Starts from a trial that crossed. That's the first of at most 2b + 4, where b is the number of
// binary digits in its length.
pub fn Search.new(take first: Trial) -> Search {
  proved require first.ticks >= 1

  claim result.clear.ticks == 0 and identical(result.crossed, old first)
  claim 1 + result.trials_left == 2 * (old first.ticks).bit_width() + 4

  at_start = first.signals.map(signal => Signal { ..signal, after: signal.before })
  trials_left = 2 * first.ticks.bit_width() + 3
  Search.between(Trial { ticks: 0, signals: at_start }, first, [], trials_left)
}

// Whether the next trial ends the search, if it passes.
pub fn Search.is_settled_by(self, crosses: Bool) -> Bool {
  @next == if crosses { @clear.ticks + 1 } else { @crossed.ticks }
}

// Returns the search after its next trial is set aside.
pub fn Search.narrowed(self, signals: [Signal], crosses: Bool) -> Search {
  proved require signals.size == @crossed.signals.size, not @is_settled_by(crosses)

  claim result.clear.ticks == if crosses { @clear.ticks } else { @next }
  claim result.crossed.ticks == if crosses { @next } else { @crossed.ticks }
  claim result.crossed.signals.size == signals.size
  claim result.trials_left == @trials_left - 1

  trial = Trial { ticks: @next, signals }
  var dropped = copy @dropped.first_items(most_dropped - 1)
  dropped.insert(0, Frozen.of(if crosses { @crossed } else { @clear }))
  if crosses {
    Search.between(@clear, trial, dropped, @trials_left - 1)
  } else {
    Search.between(trial, @crossed, dropped, @trials_left - 1)
  }
}

fn Search.between(
  take clear: Trial,
  take crossed: Trial,
  take dropped: List<Frozen<Trial>>,
  trials_left: Int,
) -> Search {
  proved require clear.ticks < crossed.ticks, clear.signals.size == crossed.signals.size
  proved require every trial in dropped { trial.signals.size == crossed.signals.size }
  proved require trials_left >= trials_by_halving(crossed.ticks - clear.ticks)

  // A guess may gain just one tick, so it's only made while there's a trial to spare.
  gap = crossed.ticks - clear.ticks
  further = if gap == 1 {
    1
  } else if trials_left > trials_by_halving(gap) {
    guess(clear, crossed, dropped)
  } else {
    gap / 2
  }

  next = clear.ticks + further
  Search { clear, crossed, next, trials_left, dropped }
}

// How many ticks after `clear` the last one before the earliest event seems to be. If that's right,
// the trial after it is accepted without being offered twice.
fn guess(clear: Trial, crossed: Trial, dropped: [Frozen<Trial>]) -> Int {
  proved require crossed.ticks - clear.ticks >= 2, clear.signals.size == crossed.signals.size
  proved require every trial in dropped { trial.signals.size == crossed.signals.size }

  claim 1 <= result < crossed.ticks - clear.ticks

  // Fitting curves costs as much as judging hundreds of signals, so it's done for one at most.
  claim root.guess.calls.size <= 1

  gap = crossed.ticks - clear.ticks
  signal = earliest_signal(clear, crossed, dropped) else return gap / 2

  // Guesses are measured from the newest trial, so that floats can tell the ticks near it apart.
  is_from_clear = dropped.first() is not some(outer) or outer.ticks < clear.ticks
  near = if is_from_clear { clear } else { crossed }
  far = if is_from_clear { crossed } else { clear }
  var points: List<Point> = [near.point(signal, near, far), far.point(signal, near, far)]
  for trial in dropped { points.push(trial.point(signal, near, far)) }

  // The tick before the event has to be one that hasn't been tried.
  ticks = root.guess(points) * F64(gap)
  event = if is_from_clear {
    ticks.ceil().to_int_clamped(2, gap)
  } else {
    gap - ticks.to_int_clamped(0, gap - 2)
  }

  event - 1
}

// The signal that seems to cross first. If it doesn't, a trial near its root will rule it out.
fn earliest_signal(clear: Trial, crossed: Trial, dropped: [Frozen<Trial>]) -> Size? {
  proved require clear.signals.size == crossed.signals.size
  proved require every trial in dropped { trial.signals.size == crossed.signals.size }

  claim if result is some(signal) { signal < crossed.signals.size }

  var earliest: Size? = none, least = F64.infinity()
  for i, signal in crossed.signals {
    if signal.direction() is none { continue }
    lateness = if dropped.first() is some(outer) {
      if outer.ticks < clear.ticks {
        root.remoteness(clear.signals[i].after, signal.after, outer.point(i, clear, crossed))
      } else {
        -root.remoteness(signal.after, clear.signals[i].after, outer.point(i, crossed, clear))
      }
    } else {
      (clear.signals[i].after / signal.after).abs()
    }

    if earliest is none or lateness < least { earliest = i }
    least = least.min_ignoring_nan(lateness)
  }

  earliest
}

// One signal's value in this trial, on a scale where `near` is at 0 and `far` is at 1.
fn Trial.point(self, signal: Size, near: Trial, far: Trial) -> Point {
  proved require signal < @signals.size

  Point {
    at: F64(@ticks - near.ticks) / F64(far.ticks - near.ticks),
    value: @signals[signal].after,
  }
}
