// The supply's books: how much current each channel has reserved, and who is waiting for some.
import tasks

pub const channel_count = 8

// Channels count from 0 here, and from 1 wherever a user sees them.
pub type Channel = Int where 0 <= it < channel_count

// A current in microamps, which is negative for a cathodic pulse.
pub type Current = Int where it > Int.min_value(), "is too large"

// The size of a current. The supply delivers a pulse of either sign, so this is what it counts.
pub type Microamps = Int where it >= 0, "can't be negative"

// The right to run one pulse of this current on this channel.
pub unique type Reservation {
  pub readonly channel: Channel,
  pub readonly current: Current,
} must finish

// A channel's place in the line for headroom.
pub unique type Ticket { pub readonly channel: Channel, pub readonly current: Current } must finish

pub data Request { channel: Channel, amount: Microamps }

// Wakes the channels that are in line, when a request has been granted.
pub const granted = tasks.Notify.new()

// allow(slow-guard): the line holds at most one request for each channel
pub shared port Supply = Ledger {
  try_reserve,
  release,
  try_exchange,
  join_line,
  is_waiting,
  leave_line,
  reserved,
  reserved_by,
}

// Each reservation or ticket so far was for the channel and the current that were asked for. The
// Ledger's methods prove this, but a port doesn't pass their claims on to its callers.
pub spec fn answered_as_asked() -> Bool {
  (every Supply.try_reserve(channel, current) returned answer {
    if answer is some(given) { given.channel == channel and given.current == current }
  })
    and (every Supply.try_exchange(_, channel, current) returned answer {
      if answer is some(given) { given.channel == channel and given.current == current }
    })
    and (every Supply.join_line(channel, current) returned ticket {
      ticket.channel == channel and ticket.current == current
    })
    and every Supply.leave_line(ticket) returned answer {
      if answer is some(given) {
        given.channel == ticket.channel and given.current == ticket.current
      }
    }
}

pub type Ledger {
  pub readonly limit: Microamps,
  pub readonly total: Microamps = 0,
  pub readonly held: List<Microamps>,
  pub readonly line: List<Request> = [],  // The oldest request comes first.
}
  claim @held.size == channel_count
  claim @total == @held.sum()
  claim 0 <= @held.sum() <= @limit
  claim every method { @limit == old @limit }

  claim every channel: Channel { @line.count(request => request.channel == channel) <= 1 }

  // Nobody is kept waiting for current that the supply can spare.
  claim every request in @line { @total + request.amount > @limit }

pub spec fn asked_by(line: [Request], channel: Channel) -> Int {
  line.sum(request => if request.channel == channel { request.amount } else { 0 })
}

// The requests that are left if each one that fits in `spare` is granted, oldest first.
spec fn left_waiting(line: [Request], spare: Int) -> [Request] {
  newest = line.last() else return []
  older = line[..line.size - 1]
  left = left_waiting(older, spare)
  if asked(older) - asked(left) + newest.amount <= spare { left } else { left + [newest] }
}

spec fn asked(line: [Request]) -> Int { line.sum(request => request.amount) }

proof fn all_wait_if_none_fits(line: [Request], spare: Int) {
  require every request in line { request.amount > spare }
  claim left_waiting(line, spare) == line

  if line.size > 0 { all_wait_if_none_fits(line[..line.size - 1], spare) }
}

fn fits(amount: Microamps, total: Microamps, limit: Microamps) -> Bool { amount <= limit - total }

pub fn Ledger.new(limit: Microamps) -> Ledger {
  claim result.limit == limit and result.total == 0 and result.line.is_empty()

  Ledger { limit, held: List.filled(channel_count, 0) }
}

pub fn Ledger.reserved(self) -> Microamps { @total }

pub fn Ledger.reserved_by(self, channel: Channel) -> Microamps { @held[channel] }

pub fn Ledger.try_reserve(edit self, channel: Channel, current: Current) -> Reservation? {
  claim (result is not none) == (old @total + current.abs() <= @limit)
  claim if result is some(reservation) {
    reservation.channel == channel
      and reservation.current == current
      and @held[channel] == old @held[channel] + current.abs()
      and @total == old @total + current.abs()
  } else {
    identical(self, old self)
  }

  amount = current.abs()
  if not fits(amount, @total, @limit) { return none }
  @held[channel] += amount
  @total += amount
  Reservation { channel, current }
}

// Frees the reserved current, and hands it to the waiting requests that now fit, oldest first. If
// they had to wake up and ask again, a channel with back-to-back pulses could always beat them to
// it.
pub fn Ledger.release(edit self, take reservation: Reservation) {
  require reservation.current.abs() <= @held[reservation.channel]

  // Only this reservation leaves the books. Each request is either granted or still in line.
  claim every each: Channel {
    @held[each] + asked_by(@line, each)
      == old @held[each]
        + asked_by(old @line, each)
        - if each == old reservation.channel { (old reservation.current).abs() } else { 0 }
  }

  claim every request in @line { (old @line).has(request) }
  claim @line == left_waiting(old @line, @limit - old @total + (old reservation.current).abs())

  Reservation { channel, current } = take reservation
  @free(channel, current.abs())
}

fn Ledger.free(edit self, channel: Channel, amount: Microamps) {
  proved require amount <= @held[channel]
  claim every each: Channel {
    @held[each] + asked_by(@line, each)
      == old @held[each] + asked_by(old @line, each) - if each == channel { amount } else { 0 }
  }

  claim every request in @line { (old @line).has(request) }
  claim @line == left_waiting(old @line, @limit - old @total + amount)

  @held[channel] -= amount
  @total -= amount

  spec spare = @limit - @total
  waiting = replace(edit @line, [])
  for at, request in waiting {
    invariant @line == left_waiting(waiting[..at], spare)
    invariant @limit - @total == spare - (asked(waiting[..at]) - asked(@line))
    invariant every each: Channel {
      @line.count(kept => kept.channel == each) <= waiting[..at].count(seen => seen.channel == each)
    }

    if fits(request.amount, @total, @limit) {
      @held[request.channel] += request.amount
      @total += request.amount
      granted.wake_all()
    } else {
      @line.push(request)
    }
  }
}

// Releases a reservation and asks for its channel's next one, ahead of the waiting requests. They
// get whatever current is left, which is all of it if the request is refused.
pub fn Ledger.try_exchange(
  edit self,
  take spent: Reservation,
  channel: Channel,
  current: Current,
) -> Reservation? {
  require spent.channel == channel and spent.current.abs() <= @held[channel]

  // Whoever is waiting, it succeeds exactly when it fits. So one that's no larger always does.
  claim (result is not none) == (old @total - (old spent.current).abs() + current.abs() <= @limit)
  claim if current.abs() <= (old spent.current).abs() { result is not none }
  claim if result is some(reservation) {
    reservation.channel == channel and reservation.current == current
  }

  // Only the two reservations change hands, and the oldest requests that fit get what's left.
  spec change = (if result is none { 0 } else { current.abs() }) - (old spent.current).abs()
  claim every each: Channel {
    @held[each] + asked_by(@line, each)
      == old @held[each] + asked_by(old @line, each) + if each == channel { change } else { 0 }
  }

  claim every request in @line { (old @line).has(request) }
  claim @line == left_waiting(old @line, @limit - old @total - change)

  freed = spent.current.abs()
  Reservation { .. } = take spent
  amount = current.abs()
  if not fits(amount, @total - freed, @limit) {
    @free(channel, freed)
    return none
  }

  // What both pulses need stays on the books, so only the difference changes hands.
  if amount < freed {
    @free(channel, freed - amount)
  } else {
    @held[channel] += amount - freed
    @total += amount - freed
    proof all_wait_if_none_fits(@line, @limit - @total)
  }

  Reservation { channel, current }
}

pub fn Ledger.is_waiting(self, channel: Channel) -> Bool {
  claim result == any request in @line { request.channel == channel }

  @line.any(request => request.channel == channel)
}

// Puts a request that was just refused at the end of the line.
pub fn Ledger.join_line(edit self, channel: Channel, current: Current) -> Ticket {
  require not fits(current.abs(), @total, @limit), not @is_waiting(channel)
  claim result.channel == channel and result.current == current
  claim @line == old @line + [Request { channel, amount: current.abs() }]
  claim @held == old @held

  @line.push(Request { channel, amount: current.abs() })
  Ticket { channel, current }
}

// Returns the reservation if the request has been granted, and otherwise withdraws the request.
pub fn Ledger.leave_line(edit self, take ticket: Ticket) -> Reservation? {
  require @is_waiting(ticket.channel) or ticket.current.abs() <= @held[ticket.channel]
  claim (result is none) == (old self).is_waiting(old ticket.channel)
  claim if result is some(reservation) {
    reservation.channel == old ticket.channel and reservation.current == old ticket.current
  }

  claim @line == (old @line).filter(request => request.channel != old ticket.channel)
  claim @held == old @held

  Ticket { channel, current } = take ticket
  was_granted = not @is_waiting(channel)
  @line.retain(request => request.channel != channel)
  if was_granted { Reservation { channel, current } } else { none }
}
