// What a run writes down: a trace for each channel, and one log for all of them.
import io
import ./pulse { Reading }
import ./supply { Channel, Demand, Microamps }

// A step of one channel's program. `number` counts from 1.
pub data Place { channel: Channel, number: Int, demand: Demand }

// How a step ended, and the event that this adds to the log just before the step's row is written.
pub table Outcome | event: EventKind? | ends_channel: Bool {
  ran             | none              | false
  skipped         | :skipped          | false
  cut_off         | :cut_off          | true
  stopped         | :stopped          | true
}

pub data TraceRow { place: Place, outcome: Outcome, waited: Duration, reading: Reading }

pub type EventKind = waiting | granted | skipped | cut_off | stopped

pub data Event {
  at: MonotonicTime,
  place: Place,
  kind: EventKind,
  waited: Duration,
  supply_reserved: Microamps,  // This is the total for all channels.
}

pub port Recorder {
  trace(row: TraceRow) fails io.Error
  log(event: Event) fails io.Error
}
