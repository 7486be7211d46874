// Spends a reservation on a pulse.
import ./cells { Cells }
import ./supply { Channel, Current, Demand, Reservation, Supply }

// What a cell did during one step.
pub data Reading {
  drawn: Current,
  start: MonotonicTime,
  end: MonotonicTime,
  start_mv: F64,
  end_mv: F64,
}

pub data Pulse { reading: Reading, was_interrupted: Bool }

// A reservation whose pulse is over. It's still on the books, but can't pay for another pulse.
pub unique type Spent { reservation: Reservation } must finish

pub fn Spent.channel(self) -> Channel { @reservation.channel }

pub fn Spent.release(take self) {
  Spent { reservation } = take self
  Supply.release(take reservation)
}

pub fn Spent.exchange(take self, demand: Demand) -> Reservation {
  Spent { reservation } = take self
  Supply.exchange(take reservation, demand)
}

pub fn spend(take reservation: Reservation, duration: Duration) -> (Pulse, Spent) {
  // The reservation pays for exactly one pulse.
  claim Cells.switch_on.calls.size == 1
  claim result.1.reservation.channel == old reservation.channel
    and result.1.reservation.demand == old reservation.demand
  claim before Cells.switch_on(paid, _) {
    paid.channel == reservation.channel and paid.demand == reservation.demand
  }

  // The cell stays on for the whole duration, unless the pulse is reported as interrupted.
  claim before Timer.sleep(time) { time == duration and Cells.switch_on called }
  claim before Cells.switch_off(_, _) { Timer.sleep called }
  claim result.0.was_interrupted == (not Timer.sleep returned :woke)

  // No other channel gets this current until the cell has stopped drawing it.
  claim never uses Supply
  claim after Cells.switch_on(paid, _) returned _ { Cells.switch_off(paid.channel) called }

  channel = reservation.channel
  start = Clock.monotonic()
  Cells.switch_on(reservation, start)
  start_mv = Cells.potential_mv(channel, start)

  was_interrupted = Timer.sleep(duration) is not :woke

  end = Clock.monotonic()
  reading = Reading {
    drawn: Cells.current(channel),
    start,
    end,
    start_mv,
    end_mv: Cells.potential_mv(channel, end),
  }

  Cells.switch_off(channel, end)
  (Pulse { reading, was_interrupted }, Spent { reservation: take reservation })
}

// The reading for a step whose pulse never began.
pub fn read_at_rest(channel: Channel) -> Reading {
  now = Clock.monotonic()
  mv = Cells.potential_mv(channel, now)
  Reading { drawn: Cells.current(channel), start: now, end: now, start_mv: mv, end_mv: mv }
}
