// The supply's books: how much current each channel has reserved, and who is waiting for some.
import tasks

pub const channel_count = 8

// Channels count from 0 here, and from 1 wherever a user sees them.
pub type Channel = Int where 0 <= it < channel_count

// A current in microamps, which is negative for a cathodic pulse.
pub type Current = Int where it > Int.min_value(), "is too large"

// The size of a current. The supply delivers a pulse of either sign, so this is what it counts.
pub type Microamps = Int where it >= 0, "can't be negative"

// What a step asks of the supply: the current that its pulse draws, and the amount to reserve.
pub data Demand { current: Current, amount: Microamps } where current.abs() <= amount

// The right to run one pulse of this demand's current on this channel.
pub unique type Reservation {
  pub readonly channel: Channel,
  pub readonly demand: Demand,
} must finish

// A channel's place in the line for headroom.
pub unique type Ticket { pub readonly channel: Channel, pub readonly demand: Demand } must finish

pub data Request { channel: Channel, amount: Microamps }

// Wakes the channels that are in line, when a request has been granted.
pub const granted = tasks.Notify.new()

// allow(slow-guard): the line holds at most one request for each channel
pub shared port Supply = Ledger {
  try_reserve,
  release,
  exchange,
  join_line,
  is_waiting,
  leave_line,
  reserved,
  reserved_by,
}

// Each reservation or ticket so far was for the channel and the demand that were asked for. The
// Ledger's methods prove this, but a port doesn't pass their claims on to its callers.
pub spec fn answered_as_asked() -> Bool {
  (every Supply.try_reserve(channel, demand) returned answer {
    if answer is some(given) { given.channel == channel and given.demand == demand }
  })
    and (every Supply.exchange(spent, demand) returned given {
      given.channel == spent.channel and given.demand == demand
    })
    and (every Supply.join_line(channel, demand) returned ticket {
      ticket.channel == channel and ticket.demand == demand
    })
    and every Supply.leave_line(ticket) returned answer {
      if answer is some(given) {
        given.channel == ticket.channel and given.demand == ticket.demand
      }
    }
}

pub type Ledger {
  pub readonly limit: Microamps,
  pub readonly total: Microamps = 0,
  pub readonly held: List<Microamps>,
  pub readonly line: List<Request> = [],  // The oldest request comes first.
}
  claim @held.size == channel_count
  claim @total == @held.sum()
  claim 0 <= @held.sum() <= @limit
  claim every method { @limit == old @limit }

  claim every channel: Channel { @line.count(request => request.channel == channel) <= 1 }

  // Nobody is kept waiting for current that the supply can spare.
  claim every request in @line { @total + request.amount > @limit }

pub spec fn asked_by(line: [Request], channel: Channel) -> Int {
  line.sum(request => if request.channel == channel { request.amount } else { 0 })
}

// The requests that are left if each one that fits in `spare` is granted, oldest first.
spec fn left_waiting(line: [Request], spare: Int) -> [Request] {
  newest = line.last() else return []
  older = line[..line.size - 1]
  left = left_waiting(older, spare)
  if asked(older) - asked(left) + newest.amount <= spare { left } else { left + [newest] }
}

spec fn asked(line: [Request]) -> Int { line.sum(request => request.amount) }

// Only this amount has left the books, from this channel, and the oldest requests that fit have got
// it. Each of the others is still in line.
spec fn has_freed(before: Ledger, after: Ledger, channel: Channel, amount: Int) -> Bool {
  (every each: Channel {
    after.held[each] + asked_by(after.line, each)
      == before.held[each] + asked_by(before.line, each) - if each == channel { amount } else { 0 }
  })
    and (every request in after.line { before.line.has(request) })
    and after.line == left_waiting(before.line, before.limit - before.total + amount)
}

fn fits(amount: Microamps, total: Microamps, limit: Microamps) -> Bool { amount <= limit - total }

pub fn Ledger.new(limit: Microamps) -> Ledger {
  claim result.limit == limit and result.total == 0 and result.line.is_empty()

  Ledger { limit, held: List.filled(channel_count, 0) }
}

pub fn Ledger.reserved(self) -> Microamps { @total }

pub fn Ledger.reserved_by(self, channel: Channel) -> Microamps { @held[channel] }

pub fn Ledger.try_reserve(edit self, channel: Channel, demand: Demand) -> Reservation? {
  claim (result is not none) == (old @total + demand.amount <= @limit)
  claim if result is some(reservation) {
    reservation.channel == channel
      and reservation.demand == demand
      and @held[channel] == old @held[channel] + demand.amount
      and @total == old @total + demand.amount
  } else {
    identical(self, old self)
  }

  amount = demand.amount
  if not fits(amount, @total, @limit) { return none }
  @held[channel] += amount
  @total += amount
  Reservation { channel, demand }
}

// Frees the reserved current, and hands it to the waiting requests that now fit, oldest first. If
// they had to wake up and ask again, a channel with back-to-back pulses could always beat them to
// it.
pub fn Ledger.release(edit self, take reservation: Reservation) {
  require reservation.demand.amount <= @held[reservation.channel]
  claim has_freed(old self, self, old reservation.channel, old reservation.demand.amount)

  Reservation { channel, demand } = take reservation
  @free(channel, demand.amount)
}

fn Ledger.free(edit self, channel: Channel, amount: Microamps) {
  proved require amount <= @held[channel]
  claim has_freed(old self, self, channel, amount)

  @held[channel] -= amount
  @total -= amount

  spec spare = @limit - @total
  waiting = replace(edit @line, [])
  for at, request in waiting {
    invariant @line == left_waiting(waiting[..at], spare)
    invariant @limit - @total == spare - (asked(waiting[..at]) - asked(@line))
    invariant every each: Channel {
      @line.count(kept => kept.channel == each) <= waiting[..at].count(seen => seen.channel == each)
    }

    if fits(request.amount, @total, @limit) {
      @held[request.channel] += request.amount
      @total += request.amount
      granted.wake_all()
    } else {
      @line.push(request)
    }
  }
}

// Turns a reservation into its channel's next one, which can't be larger and so can't be refused.
// The waiting requests get the difference.
pub fn Ledger.exchange(edit self, take spent: Reservation, demand: Demand) -> Reservation {
  require demand.amount <= spent.demand.amount <= @held[spent.channel]
  claim result.channel == old spent.channel and result.demand == demand
  claim has_freed(old self, self, old spent.channel, old spent.demand.amount - demand.amount)

  Reservation { channel, demand: earlier } = take spent
  @free(channel, earlier.amount - demand.amount)
  Reservation { channel, demand }
}

pub fn Ledger.is_waiting(self, channel: Channel) -> Bool {
  claim result == any request in @line { request.channel == channel }

  @line.any(request => request.channel == channel)
}

// Puts a request that was just refused at the end of the line.
pub fn Ledger.join_line(edit self, channel: Channel, demand: Demand) -> Ticket {
  require not fits(demand.amount, @total, @limit), not @is_waiting(channel)
  claim result.channel == channel and result.demand == demand
  claim @line == old @line + [Request { channel, amount: demand.amount }]
  claim @held == old @held

  @line.push(Request { channel, amount: demand.amount })
  Ticket { channel, demand }
}

// Returns the reservation if the request has been granted, and otherwise withdraws the request.
pub fn Ledger.leave_line(edit self, take ticket: Ticket) -> Reservation? {
  require @is_waiting(ticket.channel) or ticket.demand.amount <= @held[ticket.channel]
  claim (result is none) == (old self).is_waiting(old ticket.channel)
  claim if result is some(reservation) {
    reservation.channel == old ticket.channel and reservation.demand == old ticket.demand
  }

  claim @line == (old @line).filter(request => request.channel != old ticket.channel)
  claim @held == old @held

  Ticket { channel, demand } = take ticket
  was_granted = not @is_waiting(channel)
  @line.retain(request => request.channel != channel)
  if was_granted { Reservation { channel, demand } } else { none }
}
