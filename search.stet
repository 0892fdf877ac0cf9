// Narrows a trial that crossed down to the tick of its event. All the trials start at the same
// position, so each is known by its length. The event is in the gap between two of them.

import ./crossing { Signal }
import ./root { Point, Samples }

// With `clear` and `crossed`, that's six points to fit curves to. A body that leaves from rest
// needs them all, since the start and the tick after it take two.
const most_outside = 4

// A trial that was set aside.
pub data Trial { ticks: Int, signals: List<Signal> } where ticks >= 0

// An end of the gap.
type End = clear | crossed

pub type Search {
  // The longest trial that didn't cross. Until there is one, it's a trial of no ticks.
  pub readonly clear: Trial,
  pub readonly crossed: Trial,  // The shortest that did.
  pub readonly next: Int,       // The length to try now.
  pub readonly trials_left: Int,
  // The last few trials that were ends of the gap, and now lie outside it. The latest is first.
  outside: List<Frozen<Trial>>,
}
  claim @clear.ticks < @next <= @crossed.ticks
  claim (@next == @crossed.ticks) == (@crossed.ticks == @clear.ticks + 1)
  claim @clear.signals.size == @crossed.signals.size
  claim every trial in @outside { trial.signals.size == @crossed.signals.size }
  // However the next trial turns out, enough are left to finish by halving.
  claim @trials_left >= 1
  claim if @next < @crossed.ticks {
    @trials_left > trials_by_halving(@next - @clear.ticks)
      and @trials_left > trials_by_halving(@crossed.ticks - @next)
  }

// The most trials that it takes to halve a gap down to one tick, and then offer the right trial.
fn trials_by_halving(gap: Int) -> Int {
  proved require gap >= 1

  (gap - 1).bit_width() + 1
}

// Starts from a trial that crossed. That's the first of at most 2b + 4, where b is the number of
// binary digits in its length.
pub fn Search.new(take first: Trial) -> Search {
  proved require first.ticks >= 1

  claim result.clear.ticks == 0 and identical(result.crossed, old first)
  claim 1 + result.trials_left == 2 * (old first.ticks).bit_width() + 4

  at_start = first.signals.map(signal => Signal { ..signal, after: signal.before })
  trials_left = 2 * first.ticks.bit_width() + 3
  Search.between(Trial { ticks: 0, signals: at_start }, first, [], :clear, trials_left)
}

// Whether the next trial ends the search, if it passes.
pub fn Search.is_settled_by(self, crosses: Bool) -> Bool {
  @next == if crosses { @clear.ticks + 1 } else { @crossed.ticks }
}

// Returns the search after its next trial is set aside.
pub fn Search.narrowed(self, signals: [Signal], crosses: Bool) -> Search {
  proved require signals.size == @crossed.signals.size, not @is_settled_by(crosses)

  claim result.clear.ticks == if crosses { @clear.ticks } else { @next }
  claim result.crossed.ticks == if crosses { @next } else { @crossed.ticks }
  claim result.crossed.signals.size == signals.size
  claim result.trials_left == @trials_left - 1

  trial = Trial { ticks: @next, signals }
  var outside = copy @outside.first_items(most_outside - 1)
  outside.insert(0, Frozen.of(if crosses { @crossed } else { @clear }))
  if crosses {
    Search.between(@clear, trial, outside, :crossed, @trials_left - 1)
  } else {
    Search.between(trial, @crossed, outside, :clear, @trials_left - 1)
  }
}

// `near_end` is the end that has just moved, or the start if neither has.
fn Search.between(
  take clear: Trial,
  take crossed: Trial,
  take outside: List<Frozen<Trial>>,
  near_end: End,
  trials_left: Int,
) -> Search {
  proved require clear.ticks < crossed.ticks, clear.signals.size == crossed.signals.size
  proved require every trial in outside { trial.signals.size == crossed.signals.size }
  proved require trials_left >= trials_by_halving(crossed.ticks - clear.ticks)

  // A guess may gain just one tick, so it's only made while there's a trial to spare.
  gap = crossed.ticks - clear.ticks
  further = if gap == 1 {
    1
  } else if trials_left > trials_by_halving(gap) {
    match near_end {
      :clear => View { near: clear, far: crossed, outside, near_end }.guess(gap)
      :crossed => View { near: crossed, far: clear, outside, near_end }.guess(gap)
    }
  } else {
    gap / 2
  }

  next = clear.ticks + further
  Search { clear, crossed, next, trials_left, outside }
}

// The trials as they're seen from the end of the gap that has just moved. Guesses are measured from
// there, so that floats can tell the ticks near it apart. The first trial outside the gap is where
// that end was before, and so lies behind it.
type View { near: read Trial, far: read Trial, outside: [Frozen<Trial>], near_end: End }
  claim @far.signals.size == @near.signals.size
  claim every trial in @outside { trial.signals.size == @near.signals.size }

// How many ticks into the gap the last one before the earliest event seems to be. If that's right,
// the trial after it is accepted without being offered twice.
fn View.guess(self, gap: Int) -> Int {
  proved require gap >= 2

  claim 1 <= result < gap

  // Fitting curves costs as much as judging hundreds of signals, so it's done for one at most.
  claim root.locate.calls.size <= 1

  signal = @earliest_signal() else return gap / 2
  older = @outside[min(1, @outside.size)..].map(trial => @point(trial, signal))
  from_near = root.locate(@samples(signal), older) * F64(gap)

  // The tick before the event has to be one that hasn't been tried.
  event = match @near_end {
    :clear => from_near.ceil().to_int_clamped(2, gap)
    :crossed => gap - from_near.to_int_clamped(0, gap - 2)
  }

  event - 1
}

// The signal that seems to cross first. If it doesn't, a trial near its root will rule it out.
fn View.earliest_signal(self) -> Size? {
  claim if result is some(signal) { signal < @near.signals.size }

  // Seen from the end that crossed, the further off a root is, the earlier it comes.
  (crossed, sign) = match @near_end {
    :clear => (@far.signals[..], 1.0)
    :crossed => (@near.signals[..], -1.0)
  }

  var earliest: Size? = none, least = F64.infinity()
  for i, signal in crossed {
    if signal.direction() is none { continue }
    lateness = sign * root.remoteness(@samples(i))
    if earliest is none or lateness < least { earliest = i }
    least = least.min_ignoring_nan(lateness)
  }

  earliest
}

fn View.samples(self, signal: Size) -> Samples {
  proved require signal < @near.signals.size

  Samples {
    near: @near.signals[signal].after,
    far: @far.signals[signal].after,
    behind: @outside.first().map(trial => @point(trial, signal)),
  }
}

// One signal's value in a trial, on a scale where `near` is at 0 and `far` is at 1.
fn View.point(self, trial: Trial, signal: Size) -> Point {
  proved require signal < trial.signals.size

  Point {
    at: F64(trial.ticks - @near.ticks) / F64(@far.ticks - @near.ticks),
    value: trial.signals[signal].after,
  }
}
