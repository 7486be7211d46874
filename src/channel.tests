import io
import sim
import ./cells { Cells, Rack }
import ./supply { Ledger }

shared type FakeRecorder {
  start: MonotonicTime,
  rows: List<TraceRow> = [],
  events: List<Event> = [],
}

FakeRecorder is Recorder {
  fn trace(edit self, row: TraceRow) fails io.Error {
    if sim.should_fail("trace") { fail io.error("trace", :full) }
    @rows.push(row)
  }

  fn log(edit self, event: Event) fails io.Error {
    if sim.should_fail("log") { fail io.error("log", :full) }
    @events.push(event)
  }
}

const limit = 1000

with Supply = Ledger.new(limit),
  Cells = Rack.new(Clock.monotonic()),
  Recorder = FakeRecorder { start: Clock.monotonic() }

fn steps(pairs: [(Int, Int)]) -> List<Step> {
  pairs.map(((current, duration_ms)) => Step { current, duration_ms })
}

// Runs with no scheduling delays, so that the times are exact.
fn run_exactly(programs: Programs, patience: Duration) -> List<Summary> {
  sim.set_max_delay(0ms)
  run_all(programs, Settings { patience })
}

fn ms(time: MonotonicTime) -> Int { (time - Recorder.start).ms() }

fn trace_of(channel: Channel) -> List<Text> {
  Recorder.rows
    .filter(row => row.place.channel == channel)
    .map(row => "{row.outcome.name} {ms(row.reading.start)}-{ms(row.reading.end)}")
}

fn log_of(channel: Channel) -> List<Text> {
  Recorder.events
    .filter(event => event.place.channel == channel)
    .map(event => "{event.kind.name} {ms(event.at)}")
}

test "eight pulses that exactly fill the supply run at the same time" {
  summaries = run_exactly(List.filled(8, steps([(125, 50)])), 0s)
  expect summaries == List.filled(8, Summary { ran: 1 })
  for channel in 0..8 { expect trace_of(channel) == ["ran 0-50"] }
  expect Recorder.events.is_empty()
}

test "a channel waits until there's headroom" {
  _ = run_exactly([steps([(600, 50)]), steps([(0, 10), (-401, 20)])], 100ms)
  expect trace_of(1) == ["ran 0-10", "ran 50-70"]
  expect log_of(1) == ["waiting 10", "granted 50"]
}

test "a pulse is skipped when patience runs out, and the program goes on" {
  summaries = run_exactly([steps([(600, 50)]), steps([(0, 10), (500, 20), (400, 5)])], 30ms)
  expect summaries == [Summary { ran: 1 }, Summary { ran: 2, skipped: 1 }]
  expect trace_of(1) == ["ran 0-10", "skipped 40-40", "ran 40-45"]
  expect log_of(1) == ["waiting 10", "skipped 40"]
}

test "a pulse that's larger than the whole supply waits and is skipped like any other" {
  _ = run_exactly([steps([(limit + 1, 5)])], 30ms)
  expect log_of(0) == ["waiting 0", "skipped 30"]
}

test "back-to-back pulses don't keep a waiting channel out" {
  _ = run_exactly([steps([(limit, 20), (limit, 20)]), steps([(0, 10), (limit, 5)])], 15ms)
  expect trace_of(0) == ["ran 0-20", "ran 25-45"]
  expect trace_of(1) == ["ran 0-10", "ran 20-25"]
}
