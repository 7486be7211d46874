import io

const stop = tasks.Notify.new()

// Keeps what's written. A chosen write, counting from 0, can fail or can wake `stop`.
type Notebook {
  rows: List<TraceRow> = [],
  events: List<Event> = [],
  writes: Int = 0,
  failing_write: Int? = none,
  failed_channel: Channel? = none,
  stopping_write: Int? = none,
}

fn Notebook.count_write(edit self, place: Place) fails io.Error {
  if @stopping_write == @writes { stop.wake_all() }
  @writes += 1
  if @failing_write == @writes - 1 {
    @failed_channel = place.channel
    fail io.Error { path: "notebook", reason: :full }
  }
}

Notebook is Recorder {
  fn trace(edit self, row: TraceRow) fails io.Error {
    @count_write(row.place)
    @rows.push(row)
  }

  fn log(edit self, event: Event) fails io.Error {
    @count_write(event.place)
    @events.push(event)
  }
}

with Recorder = Notebook {}

fn steps(pairs: [(Int, Int)]) -> List<Step> {
  pairs.map(((current, duration_ms)) => Step { current, duration_ms })
}

fn trace_of(channel: Channel) -> List<Text> {
  Recorder.rows.filter(row => row.place.channel == channel).map(row => {
    "{row.outcome.name} {row.reading.drawn} {row.reading.start - start}-{row.reading.end - start}"
  })
}

fn whole_log() -> List<Text> {
  Recorder.events.map(event => {
    "{event.at - start} {event.place.channel} {event.kind.name} {event.supply_reserved}"
  })
}

test "a wait lasts exactly the patience, and a pulse exactly its duration" {
  programs = [steps([(800, 100)]), steps([(500, 20), (-500, 20)]), []]
  expect run(programs, 1000, Settings { patience: 99ms }) == Rehearsed {
    summaries: [Summary { ran: 1 }, Summary { ran: 1, skipped: 1 }, Summary {}],
    peak: 800,
    ran_out_of_clock: false,
  }

  expect trace_of(1) == ["skipped 0 99ms-99ms", "ran -500 100ms-120ms"]
  expect whole_log()
    == ["0s 1 waiting 800", "99ms 1 skipped 800", "99ms 1 waiting 800", "100ms 1 granted 500"]
}

test "a pulse ends before a wait runs out at the same instant, even on a higher channel" {
  _ = run([steps([(0, 10), (500, 5)]), steps([(800, 30)])], 1000, Settings { patience: 20ms })
  expect whole_log() == ["10ms 0 waiting 800", "30ms 0 granted 500"]
}

test "a wait runs out before another channel asks at the same instant" {
  _ = run(List.filled(3, steps([(600, 5)])), 1000, Settings { patience: 0s })
  expect whole_log()
    == ["0s 1 waiting 600", "0s 1 skipped 600", "0s 2 waiting 600", "0s 2 skipped 600"]
}

test "pulses that end together hand their current on one at a time" {
  programs = [steps([(500, 10)]), steps([(500, 10)]), steps([(1000, 5)]), steps([(400, 5)])]
  _ = run(programs, 1000, Settings { patience: 1s })
  expect whole_log()[2..] == ["10ms 3 granted 900", "15ms 2 granted 1000"]
}

test "a pulse that can't begin is given its current, and frees it at that instant" {
  programs = [steps([(100, 10)]), steps([(1000, 5), (1, 1)]), steps([(0, 1), (950, 1)])]
  rehearsed = run(programs, 1000, Settings { patience: 1s, cutoff: 10 })

  // 950 µA starts at 9.5 mV, and reaches 10 mV after 527.7 µs.
  expect trace_of(1) == ["cut_off 0 10ms-10ms"]
  expect trace_of(2) == ["ran 0 0s-1ms", "cut_off 950 10ms-10.527ms"]
  expect whole_log()[2..]
    == ["10ms 1 granted 1000", "10ms 1 cut_off 950", "10ms 2 granted 950", "10.527ms 2 cut_off 0"]
  expect rehearsed.peak == 1000
  expect rehearsed.summaries[1] == Summary { ending: :cut_off }
}

test "the clock runs out only if something has to happen at 2^60 µs or later" {
  longest_ms = (1 << 60) / 1000
  (pairs, patience, ran_out) = each(
    ([(1, longest_ms), (2, 1)], 975us, false),
    ([(1, longest_ms), (2, 1)], 976us, true),
    ([(1, longest_ms), (1, 1)], 0s, true),
    ([(1, Int.max_value()), (1, 1)], 0s, true),
    ([(2, Int.max_value()), (1, 1)], 0s, false),
  )
  expect run([steps(pairs)], 1, Settings { patience }).ran_out_of_clock == ran_out
}

test "a wait that's granted may have any patience" {
  program = steps([(0, 1), (600, 5)])
  rehearsed = run([program, program], 1000, Settings { patience: 1us * (1 << 60) })
  expect rehearsed.summaries == List.filled(2, Summary { ran: 2 })
}

// Every channel waits, and there are grants and cutoffs.
fn crowded() -> Programs {
  List.filled_by(8, channel => steps([(100 * (channel + 1), 20), (-100 * (8 - channel), 10)]))
}

test "a failed write ends only its channel, which gives back all of its current" {
  patience = each(15ms, 1h)
  Recorder.failing_write = each(0..24)
  programs = crowded().map(program => program + steps([(0, 100_000_000), (1000, 1)]))
  summaries = run(programs, 1000, Settings { patience, cutoff: 20 }).summaries

  for channel, summary in summaries {
    outcomes = Recorder.rows.filter(row => row.place.channel == channel).map(row => row.outcome)
    expect summary.ran == outcomes.count(outcome => outcome is :ran)
    expect summary.skipped == outcomes.count(outcome => outcome is :skipped)
    expect (summary.ending is :write_failed(_)) == (Recorder.failed_channel == channel)

    // A channel's last pulse needs the whole supply.
    if summary.ending is :finished { expect outcomes.size == 4 and outcomes[3] is :ran }
  }

  expect summaries.any(summary => summary.ending is :finished)
}

test "a stop at any point is recorded by each channel that hasn't ended" {
  writes = each(0..24)
  Recorder.stopping_write = writes
  rehearsed = tasks.cancel_on_wake(stop, () => run(crowded(), 1000, Settings { patience: 25ms }))

  expect not rehearsed.ran_out_of_clock
  expect rehearsed.summaries.any(summary => summary.ending is :stopped)
  expect Recorder.events.last()?.supply_reserved == 0
  expect Recorder.rows.count(row => row.outcome is not :stopped) <= writes + 1
  for channel, summary in rehearsed.summaries {
    rows = Recorder.rows.filter(row => row.place.channel == channel)
    stops =
      Recorder.events.count(event => event.place.channel == channel and event.kind is :stopped)
    expect rows.size == summary.ran + summary.skipped + stops
    if summary.ending is :stopped {
      expect stops == 1 and rows.last()?.outcome == :stopped
    } else {
      expect stops == 0 and rows.size == 2
    }
  }
}
