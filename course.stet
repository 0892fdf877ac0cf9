// The whole-tick side of a run: where it is, where it has to stop, and how a step fits in between.

import sorted

// At a discontinuity the process changes abruptly, so the steps before it say nothing of the next.
pub type StopKind = plain | discontinuity

pub type Course {
  pub readonly start: Int,
  pub readonly position: Int,
  pub readonly end: Int,
  stops: sorted.SortedMap<Int, StopKind>,
}
  claim @start <= @position <= @end and @end - @start <= Int.max_value()
  claim @stops.is_valid()
  claim every entry in @stops.entries() { entry.key > @position }

// Whether the run still has to land on this tick.
pub spec fn Course.is_stop(self, tick: Int) -> Bool {
  @position < tick <= @end and (tick == @end or @stops.has(tick))
}

// Whether a discontinuity has been added at this tick, and the run hasn't got to it yet.
pub spec fn Course.is_discontinuity(self, tick: Int) -> Bool {
  @stops.get(tick) is some(:discontinuity)
}

pub fn Course.new(start: Int, end: Int) -> Course {
  proved require start <= end, end - start <= Int.max_value()

  claim result.start == start and result.position == start and result.end == end
  claim every tick: Int { result.is_stop(tick) == (start < tick and tick == end) }
  claim every tick: Int { not result.is_discontinuity(tick) }

  Course { start, position: start, end, stops: sorted.SortedMap.new() }
}

// The nearest tick that the run has to land on, which is the end if there's no stop before it.
pub fn Course.next_stop(self) -> Int {
  claim if @position < @end { @is_stop(result) } else { result == @end }
  claim every tick: Int {
    if @is_stop(tick) { result <= tick }
  }

  if @stops.first() is some(stop) { min(stop.key, @end) } else { @end }
}

// A discontinuity stays one if a plain stop is added at the same tick.
pub fn Course.add_stop(edit self, stop: Int, kind: StopKind) {
  proved require stop > @position

  claim @start == old @start and @position == old @position and @end == old @end
  claim every tick: Int {
    @is_stop(tick) == ((old self).is_stop(tick) or (tick == stop and stop <= @end))
  }

  claim every tick: Int {
    @is_discontinuity(tick)
      == ((old self).is_discontinuity(tick) or (tick == stop and kind is :discontinuity))
  }

  if kind is :discontinuity or not @stops.has(stop) { _ = @stops.put(stop, kind) }
}

// Returns the kind of the stop that was added at the new position, if one was.
pub fn Course.advance(edit self, to: Int) -> StopKind? {
  proved require @position < to <= @next_stop()

  claim @start == old @start and @position == to and @end == old @end
  claim every tick: Int { @is_stop(tick) == ((old self).is_stop(tick) and tick != to) }
  claim (result is some(:discontinuity)) == (old self).is_discontinuity(to)
  claim every tick: Int {
    @is_discontinuity(tick) == ((old self).is_discontinuity(tick) and tick != to)
  }

  @position = to
  @stops.remove(to)
}

// Divides a distance into as few steps as `allowed` permits, as equal as whole ticks can be, and
// returns the first one's length. Going at full length instead could leave a sliver before the
// stop.
pub fn even_step(distance: Int, allowed: Int) -> Int {
  proved require distance >= 1, allowed >= 1

  claim 1 <= result <= min(distance, allowed)
  claim (result == distance) == (distance <= allowed)

  // A step that doesn't land is over half of what's allowed, and leaves about as much again.
  claim if result < distance { 2 * result > allowed and distance - result >= result - 1 }

  // What's left takes one step fewer, so evening out costs no extra step.
  claim (distance - result).ceil_div(allowed) == distance.ceil_div(allowed) - 1

  // The step is an equal share of the distance, rounded up.
  claim (result - 1) * distance.ceil_div(allowed) < distance <= result * distance.ceil_div(allowed)

  distance.ceil_div(distance.ceil_div(allowed))
}
