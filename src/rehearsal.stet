// Runs the programs on an exact clock, with the same books and cells as a real run. No time really
// passes: each channel has one turn on an agenda until it ends, and the clock jumps to the next.
import tasks
import ./cells { Rack }
import ./program { Step }
import ./pulse { Reading }
import ./records { Event, EventKind, Outcome, Place, Recorder, TraceRow }
import ./runs { Programs, Settings, Summary }
import ./schedule { Schedule }
import ./supply { Channel, Ledger, Microamps, Reservation, Ticket }

// The clock covers 2^60 µs. A sum of times stops at `end_of_clock`, so only earlier ones are exact.
pub const start = MonotonicTime.distant_past()
const end_of_clock = MonotonicTime.distant_future()

// If the clock ran out, the channels that hadn't ended were stopped.
pub data Rehearsed { summaries: List<Summary>, peak: Microamps, ran_out_of_clock: Bool }

// What a channel is doing until its turn is due.
type Stage =
  | pulsing(Reservation, TraceRow)  // The row's reading is of the pulse's first instant.
  | waiting(Ticket, since: MonotonicTime)
  | asking
  | skipping  // Its group's first step has just been skipped.

type Turn { place: Place, due: MonotonicTime, stage: Stage }

// At one instant, pulses end, then waits run out, then channels ask, each from the lowest channel.
// Nothing comes between the skips of one group.
fn Turn.order(self) -> (MonotonicTime, Int, Channel) {
  kind = match @stage {
    :skipping => 0
    :pulsing(_, _) => 1
    :waiting(_, _) => 2
    :asking => 3
  }

  (@due, kind, @place.channel)
}

type Bench {
  schedules: List<Schedule>,
  settings: Settings,
  ledger: Ledger,
  rack: Rack,
  summaries: List<Summary>,
  now: MonotonicTime = start,
}

spec fn Bench.programs(self) -> [[Step]] { @schedules.map(schedule => schedule.steps) }

fn Bench.is_granted(self, turn: Turn) -> Bool {
  turn.stage is :waiting(_, _) and not @ledger.is_waiting(turn.place.channel)
}

spec fn comes_before(a: Turn, b: Turn) -> Bool {
  if a.due != b.due { return a.due < b.due }
  if (a.stage is :skipping) != (b.stage is :skipping) { return a.stage is :skipping }
  if (a.stage is :pulsing(_, _)) != (b.stage is :pulsing(_, _)) { return a.stage is :pulsing(_, _) }
  if (a.stage is :asking) != (b.stage is :asking) { return b.stage is :asking }
  a.place.channel < b.place.channel
}

// Returns the position of the next turn, and its time. A channel that was just granted current
// doesn't wait for its turn to be due. The agenda lists waiting channels from the oldest.
fn Bench.next_turn(self, agenda: [Turn]) -> (Int, MonotonicTime)? {
  claim (result is none) == agenda.is_empty()
  claim if result is some((at, time)) {
    0 <= at < agenda.size
      and if agenda.any(turn => @is_granted(turn)) {
        @is_granted(agenda[at]) and time == @now
      } else {
        time == agenda[at].due and every other in agenda { not comes_before(other, agenda[at]) }
      }
  }

  if agenda.find_where(turn => @is_granted(turn)) is some(at) { return (at, @now) }
  first = try agenda.find_min_by(turn => turn.order())
  (first, agenda[first].due)
}

fn Bench.log(self, place: Place, kind: EventKind, waited: Duration) {
  Recorder.log(Event { at: @now, place, kind, waited, supply_reserved: @ledger.total })
}

// The row of a step that begins and ends at this instant.
fn Bench.row_now(self, place: Place, outcome: Outcome, waited: Duration) -> TraceRow {
  mv = @rack.potential_mv(place.channel, @now)
  drawn = @rack.current(place.channel)
  reading = Reading { drawn, start: @now, end: @now, start_mv: mv, end_mv: mv }
  TraceRow { place, outcome, waited, reading }
}

fn Bench.record(edit self, row: TraceRow) {
  if row.outcome.event is some(kind) { @log(row.place, kind, row.waited) }
  Recorder.trace(row)
  @summaries[row.place.channel].count(row.outcome)
}

// Records a step, and returns its channel's next turn, unless the channel has ended.
fn Bench.end_step(edit self, row: TraceRow) -> Turn? {
  @record(row)
  if row.outcome.ends_channel { return none }

  schedule = @schedules[row.place.channel]
  place = try schedule.after(row.place)
  shares_skip = row.outcome is :skipped and schedule.is_next_joined(row.place)
  Turn { place, due: @now, stage: if shares_skip { :skipping } else { :asking } }
}

// A pulse that can't last a microsecond leaves its cell off, but holds its current until its turn.
fn Bench.begin_pulse(
  edit self,
  take reservation: Reservation,
  place: Place,
  waited: Duration,
) -> Turn {
  duration = @schedules[place.channel].duration(place)
  length = match @settings.cutoff {
    some(cutoff) => @rack.time_within(reservation, cutoff, duration, @now)
    none => duration
  }

  if length > 0s { @rack.switch_on(reservation, @now) }
  row = @row_now(place, if length == duration { :ran } else { :cut_off }, waited)
  Turn { place, due: @now + length, stage: :pulsing(take reservation, row) }
}

// Returns the pulse's whole row.
fn Bench.switch_off(edit self, channel: Channel, begun: TraceRow) -> TraceRow {
  end_mv = @rack.potential_mv(channel, @now)
  @rack.switch_off(channel, @now)
  TraceRow { ..begun, reading: Reading { ..begun.reading, end: @now, end_mv } }
}

// `number` counts from 1, as a place's does.
spec fn step_at(channel: Channel, number: Int, programs: [[Step]]) -> Step? {
  programs.get(channel)?.get(number - 1)
}

// A joined step begins within this same turn, so that no other channel can come between.
fn Bench.end_pulse(edit self, take spent: Reservation, begun: TraceRow) -> Turn? {
  require spent.channel == begun.place.channel

  // The exchange is made exactly when the pulse ran and the next step is joined, unless the pulse's
  // row can't be written. It's that step's own, and no current is freed or given before it.
  spec next_step = step_at(begun.place.channel, begun.place.number + 1, (old self).programs())
  spec is_joined = begun.outcome is :ran and next_step?.joined == :yes
  claim if succeeds { (Ledger.exchange called) == is_joined }
  claim before Ledger.exchange(_, given_up, demand) {
    is_joined
      and given_up.channel == begun.place.channel
      and next_step?.current == demand.current
      and Recorder.trace returned _
      and not (Ledger.release called or Ledger.try_reserve called)
  }

  // Once a group has begun, its next step follows at once, without waiting.
  claim if succeeds and is_joined { result is some(next) and next.stage is :pulsing(_, _) }

  row = @switch_off(spent.channel, begun)
  joined = @schedules[row.place.channel].joined_after(row.place)
  (:ran, some(next)) = (row.outcome, joined) else {
    @ledger.release(take spent)
    return @end_step(row)
  }

  @record(row) catch e {
    @ledger.release(take spent)
    fail e
  }

  reservation = @ledger.exchange(take spent, next.demand)
  @begin_pulse(take reservation, next, 0s)
}

fn Bench.withdraw(edit self, take ticket: Ticket) {
  // allow(slow-guard): the line holds at most one request for each channel
  if take @ledger.leave_line(take ticket) is some(unused) { @ledger.release(take unused) }
}

fn Bench.ask(edit self, place: Place) -> Turn {
  if take @ledger.try_reserve(place.channel, place.demand) is some(reservation) {
    return @begin_pulse(take reservation, place, 0s)
  }

  // allow(slow-guard): the line holds at most one request for each channel
  ticket = @ledger.join_line(place.channel, place.demand)
  @log(place, :waiting, 0s) catch e {
    @withdraw(take ticket)
    fail e
  }

  Turn { place, due: @now + @settings.patience, stage: :waiting(take ticket, @now) }
}

fn Bench.end_wait(edit self, take ticket: Ticket, place: Place, waited: Duration) -> Turn? {
  // allow(slow-guard): the line holds at most one request for each channel
  reservation =
    @ledger.leave_line(take ticket) else return @end_step(@row_now(place, :skipped, waited))

  @log(place, :granted, waited) catch e {
    @ledger.release(take reservation)
    fail e
  }

  @begin_pulse(take reservation, place, waited)
}

// A pulse that isn't cut off lasts exactly its duration. A group's first step is skipped exactly at
// the patience, and its others with no wait.
spec fn is_exact(row: TraceRow, programs: [[Step]], settings: Settings) -> Bool {
  if row.outcome is :skipped {
    return row.waited == if is_in_mid_group(row.place, programs) { 0s } else { settings.patience }
  }

  row.outcome is not :ran or row.reading.end - row.reading.start == duration_of(row.place, programs)
}

spec fn is_in_mid_group(place: Place, programs: [[Step]]) -> Bool {
  place.number > 1 and step_at(place.channel, place.number, programs)?.joined == :yes
}

spec fn duration_of(place: Place, programs: [[Step]]) -> Duration? {
  step = try step_at(place.channel, place.number, programs)
  step.duration()
}

// The turn is due when its step should end, and only a group's first step asks or waits.
spec fn is_on_time(turn: Turn, programs: [[Step]], settings: Settings) -> Bool {
  if turn.place.number < 1 { return false }
  match turn.stage {
    :pulsing(_, row) => row.outcome is :cut_off
      or (row.outcome is :ran
        and duration_of(row.place, programs) is some(duration)
        and turn.due == row.reading.start + duration)
    :waiting(ticket, since) => ticket.channel == turn.place.channel
      and turn.due == since + settings.patience
      and not is_in_mid_group(turn.place, programs)
    :asking => not is_in_mid_group(turn.place, programs)
    :skipping => is_in_mid_group(turn.place, programs)
  }
}

// Returns the channel's next turn, unless it has ended.
fn Bench.take_turn(edit self, take turn: Turn) -> Turn? {
  proved require @settings.patience >= 0s and is_on_time(turn, @programs(), @settings)
  proved require @is_granted(turn) or @now == turn.due < end_of_clock
  claim before Recorder.trace(row) { is_exact(row, (old self).programs(), old @settings) }
  claim before Recorder.log(event) {
    event.kind is not :waiting or not is_in_mid_group(event.place, (old self).programs())
  }

  claim before Recorder.log(event) {
    event.at == old @now and event.supply_reserved <= old @ledger.limit
  }

  claim if succeeds and result is some(next) {
    next.due >= @now and is_on_time(next, @programs(), @settings)
  }

  claim @now == old @now and identical(@schedules, old @schedules) and @settings == old @settings
  claim @ledger.limit == old @ledger.limit

  Turn { place, stage, .. } = take turn
  match take stage {
    :pulsing(reservation, begun) => @end_pulse(take reservation, begun)
    :waiting(ticket, since) => @end_wait(take ticket, place, @now - since)
    :asking => @ask(place)
    :skipping => @end_step(@row_now(place, :skipped, 0s))
  }
}

fn Bench.stop(edit self, take turn: Turn) {
  Turn { place, stage, .. } = take turn
  row = match take stage {
    :pulsing(reservation, begun) => {
      whole = @switch_off(reservation.channel, begun)
      @ledger.release(take reservation)
      whole
    }
    :waiting(ticket, since) => {
      @withdraw(take ticket)
      @row_now(place, :stopped, @now - since)
    }
    :asking | :skipping => @row_now(place, :stopped, 0s)
  }

  none = @end_step(TraceRow { ..row, outcome: :stopped }) else panic("a stop ends its channel")
}

// A failed write ends only its channel, so it's returned in the summary.
pub fn run(programs: Programs, limit: Microamps, settings: Settings) -> Rehearsed {
  require settings.patience >= 0s

  // Nothing from outside can change what happens, but for a stop or a failed write.
  claim never uses Clock
  claim never uses Random

  claim before Ledger.new(used) { used == limit and not Ledger.new called }
  claim before Recorder.log(event) { event.supply_reserved <= limit }
  claim result.peak <= limit
  claim before Recorder.trace(row) { is_exact(row, programs, settings) }

  // Only a group's first step ever waits.
  claim before Recorder.log(event) {
    event.kind is not :waiting or not is_in_mid_group(event.place, programs)
  }

  // The log is in time order.
  claim before Recorder.log(event) {
    every Recorder.log(earlier) returned _ { earlier.at <= event.at }
  }

  var bench = Bench {
    schedules: programs.map(steps => Schedule.new(steps)),
    settings,
    ledger: Ledger.new(limit),
    rack: Rack.new(start),
    summaries: List.filled(programs.size, Summary {}),
  }

  var agenda = List<Turn>()
  for channel, schedule in bench.schedules {
    invariant every turn in agenda { turn.due == start and turn.stage is :asking }

    if schedule.steps.is_empty() { continue }
    agenda.push(Turn { place: schedule.place(channel, 0), due: start, stage: :asking })
  }

  var peak: Microamps = 0, ran_out_of_clock = false
  while tasks.yield_now() and bench.next_turn(agenda) is some((at, time)) {
    invariant identical(bench.programs(), programs[..]) and bench.settings == settings
    invariant every turn in agenda { turn.due >= bench.now }
    invariant every turn in agenda { is_on_time(turn, bench.programs(), bench.settings) }
    invariant every Recorder.log(event) returned _ { event.at <= bench.now }

    if time == end_of_clock {
      ran_out_of_clock = true
      break
    }

    bench.now = time
    channel = agenda[at].place.channel
    next = bench.take_turn(agenda.remove(at)) catch e {
      bench.summaries[channel].ending = :write_failed("{e}")
      none
    }

    if take next is some(turn) { agenda.push(take turn) }
    peak = max(peak, bench.ledger.total)
  }

  for turn in take agenda {
    channel = turn.place.channel
    bench.stop(take turn) catch e { bench.summaries[channel].ending = :write_failed("{e}") }
  }

  Rehearsed { summaries: bench.summaries, peak, ran_out_of_clock }
}
