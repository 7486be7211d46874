// The model cells. Each is a Randles circuit: the solution's resistance, in series with the double
// layer's capacitance, which leaks through the charge-transfer resistance.
import ./supply { Channel, Current, Reservation, channel_count }

const solution_ohms = 10.0
const transfer_ohms = 100.0
const layer_farads = 0.001
const time_constant_seconds = transfer_ohms * layer_farads

pub type Millivolts = Int where it >= 1, "must be at least 1"

// `current` has been flowing from the time `since`, when the double layer was at `layer_mv`.
type Cell { current: Current = 0, since: MonotonicTime, layer_mv: F64 = 0.0 }

fn millivolts(current: Current, ohms: F64) -> F64 { F64(current) * ohms / 1000.0 }

fn Cell.layer_mv_at(self, now: MonotonicTime) -> F64 {
  settled = millivolts(@current, transfer_ohms)
  settled + (@layer_mv - settled) * (-(now - @since).float_seconds() / time_constant_seconds).exp()
}

fn Cell.potential_mv(self, now: MonotonicTime) -> F64 {
  millivolts(@current, solution_ohms) + @layer_mv_at(now)
}

fn Cell.switched_to(self, current: Current, now: MonotonicTime) -> Cell {
  Cell { current, since: now, layer_mv: @layer_mv_at(now) }
}

// Returns how long after `since` the potential passes the cutoff, in either direction, if it ever
// does.
fn Cell.time_to_cutoff(self, cutoff: Millivolts) -> Duration? {
  first = @potential_mv(@since)
  settled = millivolts(@current, solution_ohms + transfer_ohms)
  if first.abs() > F64(cutoff) { return 0s }
  if settled.abs() <= F64(cutoff) { return none }

  edge = if settled > 0.0 { F64(cutoff) } else { -F64(cutoff) }
  seconds = time_constant_seconds * ((settled - first) / (settled - edge)).ln()
  Duration.from_float_seconds(seconds) else panic("the edge lies between first and settled")
}

fn Cell.is_within(self, cutoff: Millivolts, elapsed: Duration) -> Bool {
  @potential_mv(@since + elapsed).abs() <= F64(cutoff)
}

// Returns the most whole microseconds of `duration` that keep the potential within the cutoff.
// `time_to_cutoff` is rounded either way, so this searches the potentials that a trace would show.
fn Cell.time_within(self, cutoff: Millivolts, duration: Duration) -> Duration {
  claim if duration > 0s { 0s <= result <= duration }
  claim if result > 0s { @is_within(cutoff, 0s) and @is_within(cutoff, result) }
  claim if result < duration {
    not @is_within(cutoff, 0s) or not @is_within(cutoff, result + 1us)
  }

  if not @is_within(cutoff, 0s) { return 0s }
  if @is_within(cutoff, duration) { return duration }

  // The potential only moves one way during a pulse, so it passes the cutoff just once.
  var within = 0s, past = duration
  while past - within > 1us {
    invariant not @is_within(cutoff, past)

    middle = within + (past - within) / 2
    if @is_within(cutoff, middle) { within = middle } else { past = middle }
  }

  within
}

pub shared port Cells = Rack { switch_on, switch_off, current, potential_mv, time_to_cutoff }

pub type Rack { cells: [Cell; channel_count] }

pub fn Rack.new(now: MonotonicTime) -> Rack { Rack { cells: [Cell { since: now }; channel_count] } }

// This channel's cell goes on from the charge that it has by `now`, and the others are untouched.
spec fn keeps_charge(before: Rack, after: Rack, channel: Channel, now: MonotonicTime) -> Bool {
  after.cells[channel].since == now
    and identical(after.cells[channel].layer_mv, before.cells[channel].layer_mv_at(now))
    and every other: Channel {
      if other != channel { identical(after.cells[other], before.cells[other]) }
    }
}

// The channel and the current come from the reservation, so a pulse can't ask for any others.
pub fn Rack.switch_on(edit self, reservation: Reservation, now: MonotonicTime) {
  claim every each: Channel {
    @current(each)
      == if each == reservation.channel {
        reservation.demand.current
      } else {
        (old self).current(each)
      }
  }

  claim keeps_charge(old self, self, reservation.channel, now)

  @cells[reservation.channel] =
    @cells[reservation.channel].switched_to(reservation.demand.current, now)
}

pub fn Rack.switch_off(edit self, channel: Channel, now: MonotonicTime) {
  claim every each: Channel {
    @current(each) == if each == channel { 0 } else { (old self).current(each) }
  }

  claim keeps_charge(old self, self, channel, now)

  @cells[channel] = @cells[channel].switched_to(0, now)
}

pub fn Rack.current(self, channel: Channel) -> Current { @cells[channel].current }

pub fn Rack.potential_mv(self, channel: Channel, now: MonotonicTime) -> F64 {
  @cells[channel].potential_mv(now)
}

// Returns how long this reservation's pulse could last if it began now, or none if it has no limit.
pub fn Rack.time_to_cutoff(
  self,
  reservation: Reservation,
  cutoff: Millivolts,
  now: MonotonicTime,
) -> Duration? {
  @cells[reservation.channel].switched_to(reservation.demand.current, now).time_to_cutoff(cutoff)
}

// Returns exactly how much of this reservation's pulse could run if it began now.
pub fn Rack.time_within(
  self,
  reservation: Reservation,
  cutoff: Millivolts,
  duration: Duration,
  now: MonotonicTime,
) -> Duration {
  @cells[reservation.channel].switched_to(reservation.demand.current, now)
    .time_within(cutoff, duration)
}
