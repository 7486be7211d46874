// Works out the figures that a rehearsal reports, by adding up its traces in place of writing them.
import io
import ./output { ms_text }
import ./program { Step }
import ./records { Event, Recorder, TraceRow }
import ./rehearsal { Rehearsed }
import ./runs { Programs, Settings, Summary }
import ./supply { Microamps }

pub table TooLarge | message: Str {
  time             | "the rehearsal would last 2^60 microseconds (about 36,000 years) or more"
  unhindered_time  | "with no waits, it would last 2^60 microseconds (about 36,000 years) or more"
  unhindered_limit | "the limit for no waits is 2^63 uA or more"
  planned_charge   | "a program's planned charge reaches 2^127 nC"
}

// 1 µA for 1 µs is 1 pC. Any current for the clock's whole range fits in an i128.
pub data Totals { ended: Duration = 0s, waited: Duration = 0s, picocoulombs: i128 = 0 }

fn Totals.add(edit self, row: TraceRow) {
  @ended = row.reading.end - rehearsal.start
  @waited += row.waited
  @picocoulombs += i128(row.reading.drawn) * (row.reading.end - row.reading.start).micros()
}

type Tally { totals: List<Totals>, has_waited: Bool = false }

Tally is Recorder {
  fn trace(edit self, row: TraceRow) fails io.Error { @totals[row.place.channel].add(row) }

  fn log(edit self, event: Event) fails io.Error {
    if event.kind is :waiting { @has_waited = true }
  }
}

fn run_and_tally(programs: Programs, limit: Microamps, settings: Settings) -> (Rehearsed, Tally) {
  var tally = Tally { totals: List.filled(programs.size, Totals {}) }
  rehearsed = with Recorder = edit tally { rehearsal.run(programs, limit, settings) }
  (rehearsed, tally)
}

// Until some step has to wait, a rehearsal goes the same way at any limit. So no step waits at the
// peak of a rehearsal that has no waits, and at any lower limit the first step to pass it does.
fn no_waits_from(programs: Programs, settings: Settings) -> Microamps {
  (rehearsed, tally) = run_and_tally(programs, Int.max_value(), settings)
  if tally.has_waited { fail TooLarge.unhindered_limit }
  if rehearsed.ran_out_of_clock { fail TooLarge.unhindered_time }
  rehearsed.peak
}

fn planned_nanocoulombs(steps: [Step]) -> i128 {
  claim if succeeds { result == steps.sum(step => step.current * step.duration_ms) }

  var total: i128 = 0
  for step in steps {
    total =
      total.checked_add(i128(step.current) * step.duration_ms) else fail TooLarge.planned_charge
  }

  total
}

// If the task has been canceled, only the summaries mean anything.
pub data Forecast {
  summaries: List<Summary>,
  totals: List<Totals>,
  planned_nanocoulombs: List<i128>,
  peak: Microamps,
  no_waits_from: Microamps,
}

pub fn make(programs: Programs, limit: Microamps, settings: Settings) -> Forecast {
  // Only the limit differs between the passes, and the reported one has the limit that was given.
  claim before rehearsal.run(_, _, used) { used == settings }
  claim if succeeds {
    last rehearsal.run(_, used, _) returned reported
      and used == limit
      and result.peak == reported.peak
      and not reported.ran_out_of_clock
  }

  planned = programs.map(steps => planned_nanocoulombs(steps))
  enough = no_waits_from(programs, settings)

  // This comes last, so that the summaries show a stop that came at any time.
  (rehearsed, tally) = run_and_tally(programs, limit, settings)
  if rehearsed.ran_out_of_clock { fail TooLarge.time }

  Forecast {
    summaries: rehearsed.summaries,
    totals: tally.totals,
    planned_nanocoulombs: planned,
    peak: rehearsed.peak,
    no_waits_from: enough,
  }
}

pub fn Forecast.report(self) -> Text {
  var text = ""
  for index, totals in @totals {
    times = "ended {ms_text(totals.ended)} ms, waited {ms_text(totals.waited)} ms"
    charges = "charge {totals.picocoulombs / 1000} nC, planned {@planned_nanocoulombs[index]} nC"
    text.add("channel {index + 1}: {times}, {charges}\n")
  }

  text + "supply: peak {@peak} uA, no waits from {@no_waits_from} uA\n"
}
