import io
import ./forecast
import ./helpers { Experiment, crowded, drawn_at, joined, plain_need, reserved_at, steps }
import ./plain_rehearsal { plain_run }

const stop = tasks.Notify.new()

// Keeps what's written. A chosen write, counting from 0, can fail or can wake `stop`.
type Notebook {
  rows: List<TraceRow> = [],
  events: List<Event> = [],
  writes: Int = 0,
  failing_write: Int? = none,
  failed_channel: Channel? = none,
  stopping_write: Int? = none,
}

fn Notebook.count_write(edit self, place: Place) fails io.Error {
  if @stopping_write == @writes { stop.wake_all() }
  @writes += 1
  if @failing_write == @writes - 1 {
    @failed_channel = place.channel
    fail io.Error { path: "notebook", reason: :full }
  }
}

Notebook is Recorder {
  fn trace(edit self, row: TraceRow) fails io.Error {
    @count_write(row.place)
    @rows.push(row)
  }

  fn log(edit self, event: Event) fails io.Error {
    @count_write(event.place)
    @events.push(event)
  }
}

with Recorder = Notebook {}

fn trace_of(channel: Channel) -> List<Text> {
  Recorder.rows.filter(row => row.place.channel == channel).map(row => {
    "{row.outcome.name} {row.reading.drawn} {row.reading.start - start}-{row.reading.end - start}"
  })
}

fn whole_log() -> List<Text> {
  Recorder.events.map(event => {
    "{event.at - start} {event.place.channel} {event.kind.name} {event.supply_reserved}"
  })
}

test "a wait lasts exactly the patience, and a pulse exactly its duration" {
  programs = [steps([(800, 100)]), steps([(500, 20), (-500, 20)]), []]
  expect run(programs, 1000, Settings { patience: 99ms }) == Rehearsed {
    summaries: [Summary { ran: 1 }, Summary { ran: 1, skipped: 1 }, Summary {}],
    peak: 800,
    ran_out_of_clock: false,
  }

  expect trace_of(1) == ["skipped 0 99ms-99ms", "ran -500 100ms-120ms"]
  expect whole_log()
    == ["0s 1 waiting 800", "99ms 1 skipped 800", "99ms 1 waiting 800", "100ms 1 granted 500"]
}

test "a pulse ends before a wait runs out at the same instant, even on a higher channel" {
  _ = run([steps([(0, 10), (500, 5)]), steps([(800, 30)])], 1000, Settings { patience: 20ms })
  expect whole_log() == ["10ms 0 waiting 800", "30ms 0 granted 500"]
}

test "a wait runs out before another channel asks at the same instant" {
  _ = run(List.filled(3, steps([(600, 5)])), 1000, Settings { patience: 0s })
  expect whole_log()
    == ["0s 1 waiting 600", "0s 1 skipped 600", "0s 2 waiting 600", "0s 2 skipped 600"]
}

test "pulses that end together hand their current on one at a time" {
  programs = [steps([(500, 10)]), steps([(500, 10)]), steps([(1000, 5)]), steps([(400, 5)])]
  _ = run(programs, 1000, Settings { patience: 1s })
  expect whole_log()[2..] == ["10ms 3 granted 900", "15ms 2 granted 1000"]
}

test "a pulse that can't begin is given its current, and frees it at that instant" {
  programs = [steps([(100, 10)]), steps([(1000, 5), (1, 1)]), steps([(0, 1), (950, 1)])]
  rehearsed = run(programs, 1000, Settings { patience: 1s, cutoff: 10 })

  // 950 µA starts at 9.5 mV, and reaches 10 mV after 527.7 µs.
  expect trace_of(1) == ["cut_off 0 10ms-10ms"]
  expect trace_of(2) == ["ran 0 0s-1ms", "cut_off 950 10ms-10.527ms"]
  expect whole_log()[2..]
    == ["10ms 1 granted 1000", "10ms 1 cut_off 950", "10ms 2 granted 950", "10.527ms 2 cut_off 0"]
  expect rehearsed.peak == 1000
  expect rehearsed.summaries[1] == Summary { ending: :cut_off }
}

test "a group waits for its largest current, and then frees what the rest of it doesn't need" {
  group = joined(steps([(0, 10), (-900, 10), (100, 10), (300, 10)]))
  _ = run([steps([(500, 30)]), group, steps([(800, 5)]), steps([(700, 5)])], 1000, Settings {
    patience: 1s,
  })

  expect trace_of(1)
    == ["ran 0 30ms-40ms", "ran -900 40ms-50ms", "ran 100 50ms-60ms", "ran 300 60ms-70ms"]
  expect whole_log()[3..] == ["30ms 1 granted 900", "50ms 3 granted 1000", "70ms 2 granted 800"]
}

test "a group is skipped whole before another channel's wait runs out at the same instant" {
  group = joined(steps([(600, 10), (1001, 10), (0, 10)]))
  _ = run([group + steps([(5, 10)]), group], 1000, Settings { patience: 20ms })
  expect trace_of(0) == List<Text>.filled(3, "skipped 0 20ms-20ms") + ["ran 5 20ms-30ms"]
  expect whole_log()[2..]
    == List<Text>.filled(3, "20ms 0 skipped 0") + List<Text>.filled(3, "20ms 1 skipped 0")
}

test "a stop or a failed write ends a group that's being skipped" {
  group = joined(steps(List.filled(100, (1001, 10))))
  is_stop = each(false, true)
  if is_stop { Recorder.stopping_write = 4 } else { Recorder.failing_write = 5 }
  summary =
    tasks.cancel_on_wake(stop, () => run([group], 1000, Settings { patience: 0s })).summaries[0]
  expect summary.skipped == 2
  expect summary.ending.text() == if is_stop { "stopped" } else { "failed to write" }
}

test "a joined step's current counts from its group's start" {
  programs = [joined(steps([(300, 10), (900, 10)])), steps([(500, 5)])]
  _ = run(programs, 1000, Settings { patience: 0s })
  expect whole_log() == ["0s 1 waiting 900", "0s 1 skipped 900"]
  expect forecast.make(programs, 1000, Settings { patience: 0s }).no_waits_from == 1400
}

test "a step that's joined to a rest comes before a lower channel that asks at the same instant" {
  pairs = [(0, 10), (600, 5)]
  _ = run([steps(pairs), joined(steps(pairs))], 1000, Settings { patience: 1s })
  expect whole_log() == ["10ms 0 waiting 600", "15ms 0 granted 600"]
}

test "a joined step that would begin past the cutoff frees its current at that instant" {
  programs = [joined(steps([(500, 10), (900, 10), (1, 1)])), steps([(600, 1)])]
  _ = run(programs, 1000, Settings { patience: 1s, cutoff: 10 })
  expect trace_of(0) == ["ran 500 0s-10ms", "cut_off 0 10ms-10ms"]
  expect whole_log()[1..] == ["10ms 0 cut_off 600", "10ms 1 granted 600"]
}

test "after a failed write, the joined step takes no current from the line" {
  Recorder.failing_write = 2
  programs = [joined(steps([(900, 10), (600, 10)])), steps([(700, 5)]), steps([(400, 5)])]
  rehearsed = run(programs, 1000, Settings { patience: 1s })
  expect rehearsed.summaries[0].ending is :write_failed(_) and trace_of(0).is_empty()
  expect whole_log()[2..] == ["10ms 1 granted 700", "15ms 2 granted 400"]
}

test "the clock runs out only if something has to happen at 2^60 µs or later" {
  longest_ms = (1 << 60) / 1000
  (pairs, patience, ran_out) = each(
    ([(1, longest_ms), (2, 1)], 975us, false),
    ([(1, longest_ms), (2, 1)], 976us, true),
    ([(1, longest_ms), (1, 1)], 0s, true),
    ([(1, Int.max_value()), (1, 1)], 0s, true),
    ([(2, Int.max_value()), (1, 1)], 0s, false),
  )
  expect run([steps(pairs)], 1, Settings { patience }).ran_out_of_clock == ran_out
}

test "a wait that's granted may have any patience" {
  program = steps([(0, 1), (600, 5)])
  rehearsed = run([program, program], 1000, Settings { patience: 1us * (1 << 60) })
  expect rehearsed.summaries == List.filled(2, Summary { ran: 2 })
}

test "a failed write ends only its channel, which gives back all of its current" {
  patience = each(15ms, 1h)
  Recorder.failing_write = each(0..24)
  programs = crowded().map(program => program + steps([(0, 100_000_000), (1000, 1)]))
  summaries = run(programs, 1000, Settings { patience, cutoff: 20 }).summaries

  for channel, summary in summaries {
    outcomes = Recorder.rows.filter(row => row.place.channel == channel).map(row => row.outcome)
    expect summary.ran == outcomes.count(outcome => outcome is :ran)
    expect summary.skipped == outcomes.count(outcome => outcome is :skipped)
    expect (summary.ending is :write_failed(_)) == (Recorder.failed_channel == channel)

    // A channel's last pulse needs the whole supply.
    if summary.ending is :finished { expect outcomes.size == 4 and outcomes[3] is :ran }
  }

  expect summaries.any(summary => summary.ending is :finished)
}

test "a stop at any point is recorded by each channel that hasn't ended" {
  writes = each(0..24)
  Recorder.stopping_write = writes
  programs = crowded()
  rehearsed = tasks.cancel_on_wake(stop, () => run(programs, 1000, Settings { patience: 25ms }))

  expect not rehearsed.ran_out_of_clock
  expect rehearsed.summaries.any(summary => summary.ending is :stopped)
  expect Recorder.events.last()?.supply_reserved == 0
  expect Recorder.rows.count(row => row.outcome is not :stopped) <= writes + 1
  for channel, summary in rehearsed.summaries {
    rows = Recorder.rows.filter(row => row.place.channel == channel)
    stops =
      Recorder.events.count(event => event.place.channel == channel and event.kind is :stopped)
    expect rows.size == summary.ran + summary.skipped + stops
    if summary.ending is :stopped {
      expect stops == 1 and rows.last()?.outcome == :stopped
    } else {
      expect stops == 0 and rows.size == 2
    }
  }
}

fn micros(time: MonotonicTime) -> Int { (time - start).micros() }

test "the traces and the log agree with a plain model" (experiment: Experiment) {
  plain = plain_run(experiment.programs(), 1000, experiment.settings())
  _ = run(experiment.programs(), 1000, experiment.settings())

  expect plain.log == Recorder.events.map(event => {
    step = "{event.place.channel} {event.place.number}"
    "{micros(event.at)} {step} {event.kind.name} {event.supply_reserved}"
  })

  for channel, expected in plain.channels {
    expect expected.rows == Recorder.rows.filter(row => row.place.channel == channel).map(row => {
      times = "{row.waited.micros()} {micros(row.reading.start)} {micros(row.reading.end)}"
      "{row.place.number} {row.outcome.name} {row.reading.drawn} {times}"
    })
  }
}

test "the report agrees with a plain model" (experiment: Experiment) {
  plain = plain_run(experiment.programs(), 1000, experiment.settings())
  lines = forecast.make(experiment.programs(), 1000, experiment.settings()).report().lines()

  expect lines.size == 9 and lines[8].starts_with("supply: peak {plain.peak} uA, ")
  for channel, expected in plain.channels {
    ended = (F64(expected.due) / 1000.0).to_fixed(3)
    waited = (F64(expected.waited) / 1000.0).to_fixed(3)
    charge = expected.picocoulombs.sign() * (expected.picocoulombs.abs() / 1000)
    planned = expected.steps.sum(step => step.current * step.duration_ms)
    expect lines[channel]
      == "channel {channel + 1}: ended {ended} ms, waited {waited} ms, "
        + "charge {charge} nC, planned {planned} nC"
  }
}

test "no step waits at the limit for no waits, and some step does at 1 µA less" (
  experiment: Experiment,
  limit: u16,
) {
  enough = forecast.make(experiment.programs(), Int(limit), experiment.settings()).no_waits_from
  _ = run(experiment.programs(), enough, experiment.settings())
  expect not Recorder.events.any(event => event.kind is :waiting)

  if enough > 0 {
    _ = run(experiment.programs(), enough - 1, experiment.settings())
    expect Recorder.events.any(event => event.kind is :waiting)
  }
}

test "by the traces alone, no supply or cell is overdriven, and nobody waits for spare current" (
  experiment: Experiment,
) {
  (programs, settings) = (experiment.programs(), experiment.settings())
  _ = run(programs, 1000, settings)

  expect Recorder.events.map(event => event.at).is_sorted()
  rows = Recorder.rows
  for row in rows {
    reading = row.reading
    expect drawn_at(rows, reading.start) <= reserved_at(rows, reading.start, programs) <= 1000
    expect row.waited <= settings.patience
    if row.place.number > 1 and programs[row.place.channel][row.place.number - 1].joined == :yes {
      expect row.waited == 0s
    } else if row.outcome is :skipped {
      expect row.waited == settings.patience
    }

    if settings.cutoff is some(mv) {
      expect max(reading.start_mv.abs(), reading.end_mv.abs()) <= F64(mv)
    }

    // The reserved current only falls when a pulse ends.
    need = plain_need(programs[row.place.channel], row.place.number - 1)
    asked_at = reading.start - row.waited
    for time in rows.map(other => other.reading.end) + [asked_at] {
      if asked_at <= time < reading.start { expect reserved_at(rows, time, programs) + need > 1000 }
    }
  }
}

test "by the traces alone, no pulse is parted from its joined step" (experiment: Experiment) {
  programs = experiment.programs()
  _ = run(programs, 1000, experiment.settings())

  for channel, program in programs {
    rows = Recorder.rows.filter(row => row.place.channel == channel)
    for index, row in rows {
      next = program.get(index + 1) else continue
      if row.outcome is :ran and next.joined == :yes {
        expect rows[index + 1].outcome is :ran | :cut_off
        expect rows[index + 1].reading.start == row.reading.end
        expect not Recorder.events.any(event => {
          event.place == rows[index + 1].place and event.kind is :waiting
        })
      }
    }
  }
}

// Each pair adds up to no charge, and has a rest between its halves.
fn balanced(program: [Step]) -> List<Step> {
  program.flat_map(step => {
    [Step { ..step, joined: none }]
      + joined(steps([(0, 10), (-step.current / 2, step.duration_ms * 2)]))
  })
}

test "balanced groups leave no charge on a cell that isn't cut off, whatever is skipped" (
  experiment: Experiment,
) {
  programs = experiment.programs().map(program => balanced(program))
  predicted = forecast.make(programs, 1000, experiment.settings())
  for channel, summary in predicted.summaries {
    if summary.ending is not :cut_off { expect predicted.totals[channel].picocoulombs == 0 }
  }
}
