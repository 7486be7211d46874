// Runs one channel's program, asking the supply for headroom before each pulse.
part channel_rules

import tasks
import ./cells { Cells, Millivolts }
import ./program { Step }
import ./pulse { Reading, Spent }
import ./records { Event, EventKind, Outcome, Place, Recorder, TraceRow }
import ./runs { Programs, Settings, Summary }
import ./schedule { Schedule }
import ./supply { Channel, Demand, Reservation, Supply, Ticket }

type Answer = granted(Reservation) | in_line(Ticket)

// A release between the refusal and joining the line would pass this request by.
fn ask(place: Place) -> Answer {
  atomic Supply {
    match Supply.try_reserve(place.channel, place.demand) {
      some(reservation) => :granted(take reservation)
      none => :in_line(Supply.join_line(place.channel, place.demand))
    }
  }
}

fn log(place: Place, kind: EventKind, waited: Duration) {
  at = Clock.monotonic()
  Recorder.log(Event { at, place, kind, waited, supply_reserved: Supply.reserved() })
}

// A claim can ask what this returned, but can't ask that of `tasks.is_canceled`.
fn is_stopping() -> Bool { tasks.is_canceled() }

// Returns the reservation, unless patience runs out or the run is stopped, and how long it waited.
fn wait_in_line(take ticket: Ticket, place: Place, patience: Duration) -> (Reservation?, Duration) {
  since = Clock.monotonic()
  log(place, :waiting, 0s) catch e {
    if take Supply.leave_line(take ticket) is some(unused) { Supply.release(take unused) }
    fail e
  }

  // A grant can still come after this times out, so only `leave_line` knows how the wait ended.
  _ = supply.granted.wait_until(patience, () => not Supply.is_waiting(place.channel))
  waited = Clock.monotonic() - since
  reservation = Supply.leave_line(take ticket) else return (none, waited)

  if is_stopping() {
    Supply.release(take reservation)
    return (none, waited)
  }

  log(place, :granted, waited) catch e {
    Supply.release(take reservation)
    fail e
  }

  (reservation, waited)
}

// This lets a stop arrive too, during a long series of skips with no patience.
fn let_others_run() { _ = tasks.may_wait() }

// How a step begins. A joined step follows the one before it, and any other asks for current.
type Start = asking | holding(Spent) | skipping

fn release(take start: Start) {
  if take start is :holding(spent) { spent.release() }
}

// A step that holds its current doesn't let other channels go first. One that's skipped with its
// group does, or a long group would hold up their pulses.
fn get_headroom(place: Place, patience: Duration, take start: Start) -> (Reservation?, Duration) {
  if start is not :holding(_) { let_others_run() }
  if is_stopping() {
    release(take start)
    return (none, 0s)
  }

  match take start {
    :holding(spent) => (spent.exchange(place.demand), 0s)
    :skipping => (none, 0s)
    :asking => match ask(place) {
      :granted(reservation) => (reservation, 0s)
      :in_line(ticket) => wait_in_line(take ticket, place, patience)
    }
  }
}

// Runs as much of the pulse as keeps the cell within the cutoff. If that's none of it, the
// reservation is released unspent.
fn deliver(
  take reservation: Reservation,
  duration: Duration,
  cutoff: Millivolts?,
) -> (Outcome, Reading, Spent?) {
  var safe_time = duration
  if cutoff is some(mv) and Cells.time_to_cutoff(reservation, mv, Clock.monotonic()) is some(time) {
    safe_time = min(time, duration)
  }

  if safe_time == 0s {
    channel = reservation.channel
    Supply.release(take reservation)
    return (:cut_off, pulse.read_at_rest(channel), none)
  }

  (done, spent) = pulse.spend(take reservation, safe_time)

  // A pulse can end late, and so pass a cutoff that it would have stayed within.
  is_within_cutoff = if cutoff is some(mv) { done.reading.end_mv.abs() <= F64(mv) } else { true }
  outcome: Outcome = if done.was_interrupted {
    :stopped
  } else if safe_time == duration and is_within_cutoff {
    :ran
  } else {
    :cut_off
  }

  (outcome, done.reading, take spent)
}

// Decides how the next step begins, and frees the pulse's current unless that step is to hold it.
fn next_start(outcome: Outcome, take pulsed: Spent?, is_next_joined: Bool) -> Start {
  if take pulsed is some(spent) {
    if outcome is :ran and is_next_joined { return :holding(take spent) }
    spent.release()
  }

  if outcome is :skipped and is_next_joined { :skipping } else { :asking }
}

fn record(row: TraceRow) {
  if row.outcome.event is some(kind) { log(row.place, kind, row.waited) }
  Recorder.trace(row)
}

// Returns this step's outcome, and how the next one begins. The claims' terms are defined in
// channel_rules.stet.
fn run_step(
  place: Place,
  duration: Duration,
  settings: Settings,
  is_next_joined: Bool,
  take start: Start,
) -> (Outcome, Start) {
  proved require duration > 0s
  require if start is :holding(spent) { spent.channel() == place.channel }

  // It asks for its own demand. If current was kept for it, it exchanges that straight away.
  claim before Supply.try_reserve(channel, demand) { is_request_of(place, channel, demand) }
  claim before Supply.join_line(channel, demand) { is_request_of(place, channel, demand) }
  claim before Supply.exchange(spent, demand) { is_request_of(place, spent.channel, demand) }
  claim before Supply.try_reserve(_, _) { not Supply.exchange called }
  claim before Supply.join_line(_, _) { may_join_line() }
  claim before Supply.exchange(_, _) { old start is :holding(_) and has_done_nothing_yet() }
  claim follows_its_group(old start)

  // It has at most one pulse, on its own cell, at its own current and with the cutoff as given.
  claim Cells.switch_on.calls.size <= 1
  claim before Cells.switch_on(paid, _) { is_own_reservation(place, paid) }
  claim before Cells.potential_mv(channel, _) { is_own_cell(place, channel) }
  claim before Cells.current(channel) { is_own_cell(place, channel) }
  claim before Cells.switch_off(channel, _) { is_own_cell(place, channel) }
  claim before Cells.time_to_cutoff(_, mv, _) { settings.cutoff == mv }

  // Its outcome says what happened, and decides how a joined step begins.
  claim if succeeds { has_cause(result.0, old start, duration, settings) }
  claim if succeeds { is_start_after(result.0, is_next_joined, result.1) }

  // It writes its own events to the log, and then one row to the trace.
  claim before Recorder.log(event) { event.place == place }
  claim before Recorder.trace(row) { row.place == place and is_fully_logged(row) }
  claim before Recorder.trace(row) { old start is :asking or row.waited == 0s }
  claim before Recorder.trace(row) { row.outcome is not :ran or ends_within_cutoff(row, settings) }
  claim if succeeds { was_traced_once_as(result.0) }

  (headroom, waited) = get_headroom(place, settings.patience, take start)
  (outcome, reading, pulsed) = match take headroom {
    some(reservation) => deliver(take reservation, duration, settings.cutoff)
    none => (
      if is_stopping() { Outcome.stopped } else { Outcome.skipped },
      pulse.read_at_rest(place.channel),
      none,
    )
  }

  next = next_start(outcome, take pulsed, is_next_joined)
  record(TraceRow { place, outcome, waited, reading }) catch e {
    release(take next)
    fail e
  }

  (outcome, take next)
}

// A failure ends only this channel, so it's returned in the summary.
pub fn run_program(channel: Channel, steps: [Step], settings: Settings) -> Summary {
  // The steps are taken in order, as the program gives them, and a channel that finishes has taken
  // them all.
  claim before run_step(place, duration, used, _, _) {
    done = run_step.calls.size
    done < steps.size
      and place.channel == channel
      and place.number == done + 1
      and place.demand.current == steps[done].current
      and program.is_largest_in_rest_of_group(steps, done, place.demand.amount)
      and duration == steps[done].duration()
      and used == settings
  }

  claim if result.ending is :finished { run_step.calls.size == steps.size }

  // Each step begins as its mark and the step before it call for.
  claim before run_step(_, _, _, _, start) {
    done = run_step.calls.size
    done < steps.size and is_start_of(steps[done], start)
  }

  // No step follows a cutoff, a stop or a failed write, and the summary says which it was.
  claim before run_step(_, _, _, _, _) {
    not (run_step returned (:cut_off, _) or run_step returned (:stopped, _) or run_step failed _)
  }

  claim (result.ending is :cut_off) == (run_step returned (:cut_off, _))
  claim (result.ending is :stopped) == (run_step returned (:stopped, _))
  claim (result.ending is :write_failed(_)) == (run_step failed _)
  claim result.ran == count_traced_as(:ran)
  claim result.skipped == count_traced_as(:skipped)

  schedule = Schedule.new(steps)
  var summary = Summary {}, start: Start = :asking
  for index in 0..steps.size {
    invariant summary.ran == count_traced_as(:ran) and summary.skipped == count_traced_as(:skipped)
    invariant if index < steps.size { is_start_of(steps[index], start) }

    place = schedule.place(channel, index)
    duration = schedule.duration(place)
    is_next_joined = schedule.is_next_joined(place)
    (outcome, next) = run_step(place, duration, settings, is_next_joined, take start) catch e {
      return Summary { ..summary, ending: :write_failed("{e}") }
    }

    start = take next
    summary.count(outcome)
    if outcome.ends_channel { break }
  }

  release(take start)  // Nothing is joined to the last step, but the compiler can't tell.
  summary
}

pub fn run_all(programs: Programs, settings: Settings) -> List<Summary> {
  // A channel runs its own program.
  claim before run_program(channel, steps, used) {
    channel < programs.size and steps == programs[channel] and used == settings
  }

  // Each channel's summary is passed on, in the channel's own place.
  claim result.size == programs.size and every channel in 0..programs.size {
    any run_program(each, _, _) returned summary { each == channel and summary == result[channel] }
  }

  tasks.map_index(programs.size, channel => run_program(channel, programs[channel], settings))
}
