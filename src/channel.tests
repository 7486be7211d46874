import clock { FakeClock }
import cores
import io
import sim
import ./cells { Cells, Rack }
import ./helpers {
  Experiment, LowCutoff, PatienceTicks, crowded, drawn_at, exactly, joined, plain_need, reserved_at,
  steps, tick,
}
import ./supply { Current, Ledger, Microamps }

shared type FakeRecorder {
  start: MonotonicTime,
  rows: List<TraceRow> = [],
  events: List<Event> = [],
  failures: Int = 0,
  is_full: Bool = false,
}

fn FakeRecorder.maybe_fail(edit self, file: Str) fails io.Error {
  if @is_full or sim.should_fail(file) {
    @failures += 1
    fail io.Error { path: file, reason: :full }
  }
}

FakeRecorder is Recorder {
  fn trace(edit self, row: TraceRow) fails io.Error {
    @maybe_fail("trace")
    @rows.push(row)
  }

  fn log(edit self, event: Event) fails io.Error {
    @maybe_fail("log")
    @events.push(event)
  }
}

const limit = 1000

with Supply = Ledger.new(limit),
  Cells = Rack.new(Clock.monotonic()),
  Recorder = FakeRecorder { start: Clock.monotonic() }

// Runs with no scheduling delays, so that the times are exact.
fn run_exactly(programs: Programs, patience: Duration) -> List<Summary> {
  sim.set_max_delay(0ms)
  run_all(programs, Settings { patience })
}

fn ms(time: MonotonicTime) -> Int { (time - Recorder.start).ms() }

fn trace_of(channel: Channel) -> List<Text> {
  Recorder.rows
    .filter(row => row.place.channel == channel)
    .map(row => "{row.outcome.name} {ms(row.reading.start)}-{ms(row.reading.end)}")
}

fn log_of(channel: Channel) -> List<Text> {
  Recorder.events
    .filter(event => event.place.channel == channel)
    .map(event => "{event.kind.name} {ms(event.at)}")
}

test "eight pulses that exactly fill the supply run at the same time" {
  summaries = run_exactly(List.filled(8, steps([(125, 50)])), 0s)
  expect summaries == List.filled(8, Summary { ran: 1 })
  for channel in 0..8 { expect trace_of(channel) == ["ran 0-50"] }
  expect Recorder.events.is_empty()
}

test "a channel waits until there's headroom" {
  _ = run_exactly([steps([(600, 50)]), steps([(0, 10), (-401, 20)])], 100ms)
  expect trace_of(1) == ["ran 0-10", "ran 50-70"]
  expect log_of(1) == ["waiting 10", "granted 50"]
}

test "a step of any size draws its own current, with or without a wait" (current: Current) {
  program = steps([(current, 10)])
  _ = with Supply = Ledger.new(current.abs()) { run_exactly([program, program], 1s) }
  expect Recorder.rows.map(row => row.reading.drawn) == [current, current]
  expect Recorder.rows.count(row => row.waited > 0s) == if current == 0 { 0 } else { 1 }
}

test "a pulse is skipped when patience runs out, and the program goes on" {
  summaries = run_exactly([steps([(600, 50)]), steps([(0, 10), (500, 20), (400, 5)])], 30ms)
  expect summaries == [Summary { ran: 1 }, Summary { ran: 2, skipped: 1 }]
  expect trace_of(1) == ["ran 0-10", "skipped 40-40", "ran 40-45"]
  expect log_of(1) == ["waiting 10", "skipped 40"]
}

test "a pulse that's larger than the whole supply waits and is skipped like any other" {
  _ = run_exactly([steps([(limit + 1, 5)])], 30ms)
  expect log_of(0) == ["waiting 0", "skipped 30"]
}

test "back-to-back pulses don't keep a waiting channel out" {
  _ = run_exactly([steps([(limit, 20), (limit, 20)]), steps([(0, 10), (limit, 5)])], 15ms)
  expect trace_of(0) == ["ran 0-20", "ran 25-45"]
  expect trace_of(1) == ["ran 0-10", "ran 20-25"]
}

test "joined steps keep their current, and give up at once what they don't need" {
  program = joined(steps([(800, 20), (-800, 20), (200, 20), (0, 20)]))
  _ = run_exactly([program, steps([(0, 5), (900, 5)]), steps([(0, 10), (700, 5)])], 1s)
  expect trace_of(0) == ["ran 0-20", "ran 20-40", "ran 40-60", "ran 60-80"]
  expect log_of(0).is_empty()
  expect log_of(1) == ["waiting 5", "granted 60"] and log_of(2) == ["waiting 10", "granted 40"]
}

test "a group's first step waits for all that the group needs, and each pulse draws its own" {
  program = steps([(0, 1)]) + steps([(300, 10)]) + joined(steps([(-900, 10), (100, 10)]))
  _ = run_exactly([program, steps([(500, 30)]), steps([(0, 35), (200, 5)])], 1s)
  expect trace_of(0) == ["ran 0-1", "ran 30-40", "ran 40-50", "ran 50-60"]
  expect log_of(0) == ["waiting 1", "granted 30"] and log_of(2) == ["waiting 35", "granted 50"]
  expect Recorder.events.map(event => event.supply_reserved) == [500, 900, 900, 300]
  expect Recorder.rows.all(row => row.reading.drawn == row.place.demand.current)
}

test "a group that can never fit is skipped whole, and the step after it asks as usual" {
  program = joined(steps([(600, 10), (limit + 1, 10), (0, 10)])) + steps([(600, 10)])
  _ = run_exactly([program, steps([(0, 5), (700, 30)])], 20ms)
  expect trace_of(0) == List<Text>.filled(3, "skipped 20-20") + ["ran 35-45"]
  expect log_of(0)
    == ["waiting 0"] + List<Text>.filled(3, "skipped 20") + ["waiting 20", "granted 35"]
}

test "a stop ends a group that's being skipped" {
  place = Place { channel: 0, number: 2, demand: exactly(-600) }
  (outcome, next) = tasks.limit_waits(1s, () => {
    _ = Timer.sleep(1h)  // The stop comes here.
    run_step(place, 10ms, Settings { patience: 1s }, true, :skipping) catch _ {
      panic("the write should work")
    }
  })

  expect outcome is :stopped and next is :asking
  release(take next)
}

test "a joined step can be cut off, and then the next doesn't ask" {
  sim.set_max_delay(0ms)
  program = joined(steps([(1000, 10), (1000, 500), (-1000, 10)]))
  expect run_program(0, program, Settings { patience: 1s, cutoff: 60 })
    == Summary { ran: 1, ending: :cut_off }
  expect trace_of(0) == ["ran 0-10", "cut_off 10-70"]
  expect Supply.exchange.calls.size == 1
  expect_nothing_left()
}

test "after a failed write, the joined step doesn't ask, and the current is freed" {
  Recorder.is_full = true
  summary = run_program(0, joined(steps([(600, 10), (-600, 10)])), Settings { patience: 1s })
  expect summary.ending is :write_failed(_)
  expect Supply.exchange never called and Cells.switch_on.calls.size == 1
  expect_nothing_left()
}

test "a stop between a pulse and its joined step frees the current, and the step doesn't run" {
  place = Place { channel: 0, number: 2, demand: exactly(-600) }
  tasks.limit_waits(1s, () => {
    (_, spent) =
      pulse.spend(Supply.try_reserve(0, exactly(600)) else panic("the supply is idle"), 10ms)
    _ = Timer.sleep(1h)  // The stop comes here.
    (none, _) =
      get_headroom(place, 1s, :holding(take spent)) else panic("the step shouldn't get current")
  })

  expect Supply.exchange never called
  expect_nothing_left()
}

// Hides a grant until the channel leaves the line, as if it had come at the last moment.
type LastMomentSupply {}

LastMomentSupply is Supply {
  forward try_reserve, release, exchange, join_line, leave_line, reserved, reserved_by

  fn is_waiting(self, _channel: Channel) -> Bool { true }
}

test "a grant that comes just after patience runs out is used" {
  // Each look at this clock takes a millisecond, so the wait is longer than the patience.
  summaries = with Supply = LastMomentSupply {}, Clock, FineClock = FakeClock { step: 1 } {
    run_exactly(List.filled(2, steps([(limit, 10)])), 30ms)
  }

  expect summaries == List.filled(2, Summary { ran: 1 })
  expect Recorder.events.map(event => event.kind) == [:waiting, :granted]
  expect Recorder.events[1].waited > 30ms
  expect_nothing_left()
}

test "a channel that reaches the cutoff partway through a pulse frees its current at once" {
  sim.set_max_delay(0ms)
  programs = [steps([(1000, 500), (10, 5)]), steps([(0, 10), (100, 5)])]
  summaries = run_all(programs, Settings { patience: 1s, cutoff: 60 })

  // The cell reaches 60 mV after 69.3 ms, and a test's clock rounds waits up.
  expect summaries == [Summary { ending: :cut_off }, Summary { ran: 2 }]
  expect trace_of(0) == ["cut_off 0-70"] and log_of(0) == ["cut_off 70"]
  expect trace_of(1) == ["ran 0-10", "ran 70-75"]
}

test "a pulse that would begin past the cutoff is released unspent" {
  summary = run_program(0, steps([(-1000, 500)]), Settings { patience: 1s, cutoff: 9 })
  expect summary == Summary { ending: :cut_off }
  expect Cells.switch_on never called
  expect_nothing_left()
}

test "a pulse that's stopped on its way to the cutoff isn't recorded as cut off" {
  sim.set_max_delay(0ms)
  summary = tasks.cancel_when(
    () => run_program(0, steps([(1000, 500)]), Settings { patience: 1s, cutoff: 60 }),
    () => sim.sleep(20ms),
  )

  expect summary == Summary { ending: :stopped }
  expect trace_of(0) == ["stopped 0-20"]
}

fn is_within_budget() -> Bool {
  channels = List.filled_by(8, channel => channel)
  0 <= Supply.reserved() <= limit
    and Supply.reserved() == channels.sum(channel => Supply.reserved_by(channel))
    and channels.sum(channel => Cells.current(channel).abs()) <= limit
    and channels.all(channel => Cells.current(channel).abs() <= Supply.reserved_by(channel))
}

fn expect_nothing_left() {
  expect Supply.reserved() == 0
  for channel in 0..8 {
    expect Cells.current(channel) == 0 and not Supply.is_waiting(channel)
  }
}

// Checks that each step of a channel that finished has one row, and the events that go with it.
fn expect_full_record(channel: Channel, program: [Step], patience: Duration, summary: Summary) {
  rows = Recorder.rows.filter(row => row.place.channel == channel)
  ran = rows.count(row => row.outcome is :ran)
  expect rows.size == program.size
  expect summary == Summary { ran, skipped: program.size - ran }

  for index, row in rows {
    step = program[index]
    demand = Demand { current: step.current, amount: plain_need(program, index) }
    expect row.place == Place { channel, number: index + 1, demand }
    events = Recorder.events.filter(event => event.place == row.place)
    kinds = events.map(event => event.kind)
    if row.outcome is :ran {
      expect row.reading.drawn == step.current
      expect row.reading.end - row.reading.start >= 1ms * step.duration_ms
      expect kinds == [:waiting, :granted] or (kinds.is_empty() and row.waited == 0s)
    } else if index > 0 and step.joined == :yes {
      expect row.outcome is :skipped and row.reading.drawn == 0 and row.waited == 0s
      expect kinds == [:skipped] and events[0].waited == 0s and rows[index - 1].outcome is :skipped
    } else {
      expect row.outcome is :skipped and row.reading.drawn == 0 and row.waited >= patience
      expect kinds == [:waiting, :skipped]
    }

    if events is [began, ended] {
      expect began.waited == 0s and ended.waited == row.waited
      expect ended.at - began.at == row.waited
    }
  }
}

test "by the traces alone, the supply is never overdrawn and nobody waits for spare current" (
  experiment: Experiment,
) {
  (programs, patience) = (experiment.programs(), experiment.patience())
  summaries = always(is_within_budget, () => run_exactly(programs, patience))

  expect_nothing_left()
  for channel, program in programs {
    expect_full_record(channel, program, patience, summaries[channel])
  }

  rows = Recorder.rows
  for row in rows {
    start = row.reading.start
    expect drawn_at(rows, start) <= reserved_at(rows, start, programs) <= limit
    expect row.waited <= patience
    for ago in 1..=row.waited.ms() {
      expect reserved_at(rows, start - 1ms * ago, programs) + row.place.demand.amount > limit
    }
  }
}

// A cell as NOTES.md describes it, worked out by adding up its charge in small steps.
type PlainCell { layer_volts: F64 = 0.0 }

fn PlainCell.pass(edit self, microamps: Int, time: Duration) {
  amps = F64(microamps) / 1e6
  for _ in 0..time.ms() * 20 {
    @layer_volts += (amps - @layer_volts / 100.0) * 50e-6 / 0.001
  }
}

fn PlainCell.mv(self, microamps: Int) -> F64 {
  (@layer_volts + F64(microamps) / 1e6 * 10.0) * 1000.0
}

const plain_cell_error_mv = 0.05

// Follows one channel's trace on a plain cell, through its pulses and the gaps between them.
fn expect_plain_potentials(channel: Channel, cutoff: Millivolts?) {
  edge = if cutoff is some(mv) { F64(mv) } else { F64.infinity() }
  var cell = PlainCell {}, now = Recorder.start
  for row in Recorder.rows.filter(row => row.place.channel == channel) {
    reading = row.reading
    cell.pass(0, reading.start - now)
    expect (reading.start_mv - cell.mv(reading.drawn)).abs() < plain_cell_error_mv

    // A test's clock rounds waits up, so a pulse may pass the cutoff in its last millisecond.
    for _ in 0..(reading.end - reading.start).ms() {
      expect cell.mv(reading.drawn).abs() < edge + plain_cell_error_mv
      cell.pass(reading.drawn, 1ms)
    }

    expect (reading.end_mv - cell.mv(reading.drawn)).abs() < plain_cell_error_mv
    if row.outcome is :ran {
      expect cell.mv(reading.drawn).abs() < edge + plain_cell_error_mv
    }

    if row.outcome is :cut_off {
      expect cell.mv(row.place.demand.current).abs() > edge - plain_cell_error_mv
    }

    now = reading.end
  }
}

test "each trace follows its own cell from step to step, and is cut off just at the cutoff" (
  experiment: Experiment,
) {
  sim.set_max_delay(0ms)
  _ = run_all(experiment.programs(), experiment.settings())
  for channel in 0..8 { expect_plain_potentials(channel, experiment.cutoff) }
}

test "however late the channels wake, each ends at the step in which its cell passes the cutoff" (
  experiment: Experiment,
  cutoff: LowCutoff,
) {
  summaries = simulate(only: [], () => {
    run_all(experiment.programs(), Settings { patience: 1s, cutoff })
  })

  for channel, summary in summaries {
    rows = Recorder.rows.filter(row => row.place.channel == channel)
    for index, row in rows {
      if max(row.reading.start_mv.abs(), row.reading.end_mv.abs()) > F64(cutoff) {
        expect row.outcome is :cut_off and index == rows.size - 1 and summary.ending is :cut_off
      }
    }
  }
}

test "a cell keeps its charge through a skip, and so reaches the cutoff sooner" {
  sim.set_max_delay(0ms)
  programs = [steps([(0, 5)]), steps([(1000, 50), (limit + 1, 5), (1000, 50)])]
  _ = run_all(programs, Settings { patience: 10ms, cutoff: 60 })

  // The last pulse begins at 45.6 mV, and needs 25.3 ms. On a fresh cell it would need 69.3 ms.
  expect trace_of(1) == ["ran 0-50", "skipped 60-60", "cut_off 60-86"]
  expect_plain_potentials(1, 60)
}

test "in any order of tasks, the budget holds and every step is recorded" (
  patience_ticks: PatienceTicks,
) {
  (programs, patience) = (crowded(), tick * patience_ticks)
  summaries = always(is_within_budget, () => {
    simulate(only: [], () => run_all(programs, Settings { patience }))
  })

  expect_nothing_left()
  expect Cells.switch_on.calls.size == summaries.sum(summary => summary.ran)
  for channel, program in programs {
    expect_full_record(channel, program, patience, summaries[channel])
  }
}

test "in any order of tasks, a step that's joined to a pulse runs, and never waits" (
  experiment: Experiment,
) {
  (programs, patience) = (experiment.programs(), experiment.patience())
  _ = always(is_within_budget, () => {
    simulate(only: [], () => run_all(programs, Settings { patience }))
  })

  expect_nothing_left()
  for row in Recorder.rows {
    next = programs[row.place.channel].get(row.place.number) else continue
    if row.outcome is :ran and next.joined == :yes {
      amount = plain_need(programs[row.place.channel], row.place.number)
      demand = Demand { current: next.current, amount }
      place = Place { ..row.place, number: row.place.number + 1, demand }
      expect Recorder.rows.any(later => later.place == place and later.outcome is :ran)
      expect not Recorder.events.any(event => event.place == place)
    }
  }
}

test "in any order of tasks, a group runs whole or is skipped whole" (experiment: Experiment) {
  (programs, patience) = (experiment.programs(), experiment.patience())
  _ = simulate(only: [], () => run_all(programs, Settings { patience }))

  for channel, program in programs {
    outcomes = Recorder.rows.filter(row => row.place.channel == channel).map(row => row.outcome)
    expect outcomes.size == program.size
    for index in 1..program.size {
      if program[index].joined == :yes { expect outcomes[index] == outcomes[index - 1] }
    }
  }
}

test "in any order of tasks, no other channel takes spare current just before a joined step" {
  // The others ask as the first pulse ends, for current that isn't drawn until the joined step
  // begins.
  program = joined(steps([(100, 10), (limit, 100)]))
  programs = [program] + List.filled(7, steps([(0, 10), (100, 100)]))
  _ = simulate(only: [], () => run_all(programs, Settings { patience: 1h }))

  // Rows are kept in the order of their pulses' ends, and a rest that ends earlier may ask earlier.
  if Recorder.rows[0].place.channel == 0 { expect log_of(0).is_empty() }
  expect not Recorder.events.any(event => event.place.channel == 0 and event.place.number == 2)
}

test "a channel that fails at any write leaves nothing reserved, and the others finish" {
  programs = crowded()
  summaries = always(is_within_budget, () => {
    simulate(() => run_all(programs, Settings { patience: 50ms }))
  })

  expect_nothing_left()
  expect summaries.count(summary => summary.ending is :write_failed(_)) == Recorder.failures
  for channel, summary in summaries {
    outcomes = Recorder.rows.filter(row => row.place.channel == channel).map(row => row.outcome)
    expect summary.ran == outcomes.count(outcome => outcome is :ran)
    expect summary.skipped == outcomes.count(outcome => outcome is :skipped)

    if summary.ending is :write_failed(_) { continue }
    expect_full_record(channel, programs[channel], 50ms, summary)
  }
}

test "channels that are cut off leave nothing reserved, and the others finish" {
  programs = crowded()
  cutoff = each(5, 12, 20)
  summaries = always(is_within_budget, () => {
    simulate(only: [], () => run_all(programs, Settings { patience: 1h, cutoff }))
  })

  expect_nothing_left()
  expect summaries.any(summary => summary.ending is :cut_off)
  for channel, summary in summaries {
    if summary.ending is :cut_off { continue }
    expect_full_record(channel, programs[channel], 1h, summary)
  }
}

// Takes a step's number, and returns that of its group's first step.
fn first_of_group(program: [Step], number: Int) -> Int {
  var first = number
  while first > 1 and program[first - 1].joined == :yes { first -= 1 }
  first
}

test "a run that's stopped at any time leaves nothing reserved, and skips nothing early" {
  programs = crowded()
  stop_after = 5ms * each(0..20)
  summaries = always(is_within_budget, () => simulate(only: [], () => {
    tasks.cancel_when(
      () => run_all(programs, Settings { patience: 50ms }),
      () => sim.sleep(stop_after),
    )
  }))

  expect_nothing_left()
  for row in Recorder.rows.filter(row => row.outcome is :skipped) {
    // Only a group's first step waits out the patience, and the rest are skipped with it.
    number = first_of_group(programs[row.place.channel], row.place.number)
    expect Recorder.rows.any(first => {
      first.place.channel == row.place.channel
        and first.place.number == number
        and first.outcome is :skipped
        and first.waited >= 50ms
    })
  }

  for channel, summary in summaries {
    if summary.ending is :stopped {
      expect trace_of(channel).last() is some(last) and last.starts_with("stopped")
      expect log_of(channel).last() is some(last) and last.starts_with("stopped")
    } else {
      expect_full_record(channel, programs[channel], 50ms, summary)
    }
  }
}

// Tasks on one core switch only at a wait, so only threads can get between two calls of the supply.
locked type LockedLedger { ledger: Ledger }

LockedLedger is Supply {
  fn try_reserve(edit self, channel: Channel, demand: Demand) -> Reservation? {
    @ledger.try_reserve(channel, demand)
  }

  fn release(edit self, take reservation: Reservation) { @ledger.release(take reservation) }

  fn exchange(edit self, take spent: Reservation, demand: Demand) -> Reservation {
    @ledger.exchange(take spent, demand)
  }

  fn join_line(edit self, channel: Channel, demand: Demand) -> Ticket {
    @ledger.join_line(channel, demand)
  }

  fn leave_line(edit self, take ticket: Ticket) -> Reservation? { @ledger.leave_line(take ticket) }
  fn is_waiting(self, channel: Channel) -> Bool { @ledger.is_waiting(channel) }
  fn reserved(self) -> Microamps { @ledger.reserved() }
  fn reserved_by(self, channel: Channel) -> Microamps { @ledger.reserved_by(channel) }
}

fn ask_and_give_back(channel: Channel) {
  match ask(Place { channel, number: 1, demand: exactly(limit) }) {
    :granted(reservation) => Supply.release(take reservation)
    :in_line(ticket) => if take Supply.leave_line(take ticket) is some(reservation) {
      Supply.release(take reservation)
    }
  }
}

test "even from another thread, no release comes between a refusal and joining the line" {
  channels: List<Channel> = [0, 1, 2]
  with Supply = LockedLedger { ledger: Ledger.new(limit) } {
    // `join_line` panics if the request fits by then.
    _ = simulate(only: [], () => cores.map(channels, channel => ask_and_give_back(channel)))
    expect_nothing_left()
  }
}
