// The terms that the claims in channel.stet use, in the order of those claims. Those that ask about
// calls mean the calls made so far by the function whose claim uses them.
part of channel

// ---- Getting current ----

spec fn is_request_of(place: Place, channel: Channel, demand: Demand) -> Bool {
  channel == place.channel and demand == place.demand
}

// A step joins the line at most once, and only after a refusal, as holders.stet assumes.
spec fn may_join_line() -> Bool {
  Supply.try_reserve returned none and not Supply.join_line called
}

// The step hasn't yet let another channel run, slept, freed any current or asked for any.
spec fn has_done_nothing_yet() -> Bool {
  not (let_others_run called or Timer.sleep called or Supply.release called)
    and not (Supply.try_reserve called or Supply.exchange called)
}

// Only a group's first step asks for current or waits for it.
spec fn follows_its_group(start: Start) -> Bool {
  match start {
    :asking => true
    :holding(_) =>
      Supply.join_line never called and (Supply.exchange called or is_stopping returned true)
    :skipping => Supply.try_reserve never called and Cells.switch_on never called
  }
}

// ---- The pulse ----

// A pulse takes its channel and its current from its reservation, so these two rely on the supply's
// answers.
spec fn is_own_reservation(place: Place, paid: Reservation) -> Bool {
  if supply.answered_as_asked() { is_request_of(place, paid.channel, paid.demand) }
}

spec fn is_own_cell(place: Place, channel: Channel) -> Bool {
  if supply.answered_as_asked() { channel == place.channel }
}

// ---- The outcome ----

// A step that's skipped with its group can't run or be cut off.
spec fn has_cause(outcome: Outcome, start: Start, duration: Duration, settings: Settings) -> Bool {
  match outcome {
    :ran => start is not :skipping
      and pulse.spend(duration: duration) called
      and Timer.sleep(duration) returned :woke
    :skipped =>
      Cells.switch_on never called and (is_stopping returned true or got_no_current(start))
    :cut_off => start is not :skipping and settings.cutoff is not none
    :stopped => is_stopping returned true or (Timer.sleep called and not Timer.sleep returned :woke)
  }
}

// The step's group was skipped, or it waited in vain. No grant came, however late.
spec fn got_no_current(start: Start) -> Bool {
  (start is :skipping or Supply.leave_line returned none)
    and not (Supply.try_reserve returned some(_)
      or Supply.leave_line returned some(_)
      or Supply.exchange called)
}

// A joined step holds this one's current, none of which has been freed, or shares its skip.
spec fn is_start_after(outcome: Outcome, is_next_joined: Bool, next: Start) -> Bool {
  (next is :holding(_)) == (outcome is :ran and is_next_joined)
    and (next is :skipping) == (outcome is :skipped and is_next_joined)
    and (next is not :holding(_) or Supply.release never called)
}

// ---- The records ----

// The step's wait, its grant and any early end are in the log, with the row's waiting time.
spec fn is_fully_logged(row: TraceRow) -> Bool {
  (not Supply.join_line called or was_logged(:waiting, 0s)) and match row.outcome {
    :ran => not Supply.join_line called or was_logged(:granted, row.waited)
    :skipped => was_logged(:skipped, row.waited)
    :cut_off => was_logged(:cut_off, row.waited)
    :stopped => was_logged(:stopped, row.waited)
  }
}

spec fn was_logged(kind: EventKind, waited: Duration) -> Bool {
  any Recorder.log(event) returned _ { event.kind == kind and event.waited == waited }
}

spec fn ends_within_cutoff(row: TraceRow, settings: Settings) -> Bool {
  if settings.cutoff is some(mv) { row.reading.end_mv.abs() <= F64(mv) }
}

// The step has one row, with this outcome, and none of its writes failed.
spec fn was_traced_once_as(outcome: Outcome) -> Bool {
  Recorder.trace.calls.size == 1
    and Recorder.log never failed
    and Recorder.trace never failed
    and every Recorder.trace(row) returned _ { row.outcome == outcome }
}

// ---- A whole program ----

// A joined step holds its current if the step before it ran, and is skipped if that was. The others
// ask.
spec fn is_start_of(step: Step, start: Start) -> Bool {
  (start is :holding(_)) == (step.joined == :yes and was_last_traced_as(:ran))
    and (start is :skipping) == (step.joined == :yes and was_last_traced_as(:skipped))
}

spec fn was_last_traced_as(outcome: Outcome) -> Bool {
  last Recorder.trace(row) returned _ and row.outcome == outcome
}

spec fn count_traced_as(outcome: Outcome) -> Int {
  Recorder.trace.calls.count(call => call.result is not none and call.args.row.outcome == outcome)
}
