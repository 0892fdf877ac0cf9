// Says which of a trial's signals crossed zero.

pub type Direction = rising | falling
pub type Watch = rising | falling | either

// A value that passes through zero at an event, such as a ball's height above the floor.
pub data Signal {
  before: F64,  // At the step's start.
  after: F64,   // At its end.
  watch: Watch = :either,
  restarts: Bool = false,  // Whether its event is a discontinuity.
}

// `signal` is an index into the signals that the step was judged with.
pub data Event { signal: Size, direction: Direction }

// Whether the signal goes through zero in this direction, and is watched for that.
pub spec fn goes(signal: Signal, direction: Direction) -> Bool {
  match direction {
    :rising => signal.before < 0.0 and signal.after >= 0.0 and signal.watch is :rising | :either
    :falling => signal.before > 0.0 and signal.after <= 0.0 and signal.watch is :falling | :either
  }
}

pub spec fn crosses(signals: [Signal]) -> Bool {
  any signal in signals { goes(signal, :rising) or goes(signal, :falling) }
}

// Whether the events are all the crossings and nothing else, in order of index.
pub spec fn lists(events: [Event], signals: [Signal]) -> Bool {
  (every event in events {
    event.signal < signals.size and goes(signals[event.signal], event.direction)
  })
    and (every i in 1..events.size { events[i - 1].signal < events[i].signal })
    and every i in 0..signals.size {
      if goes(signals[i], :rising) or goes(signals[i], :falling) {
        events.any(event => event.signal == i)
      }
    }
}

// Returns none unless the signal does what it's watched for.
pub fn Signal.direction(self) -> Direction? {
  if @before < 0.0 <= @after and @watch is not :falling { return :rising }
  if @after <= 0.0 < @before and @watch is not :rising { return :falling }
  none
}

pub fn events_in(signals: [Signal]) -> List<Event> {
  claim lists(result, signals)
  claim result.is_empty() == not crosses(signals)

  var events = List<Event>()
  for index, signal in signals {
    if signal.direction() is some(direction) { events.push(Event { signal: index, direction }) }
  }

  events
}
