// The supply's books: how much current each channel has reserved.

pub const channel_count = 8

// Channels count from 0 here, and from 1 wherever a user sees them.
pub type Channel = Int where 0 <= it < channel_count

// A current in microamps, which is negative for a cathodic pulse.
pub type Current = Int where it > Int.min_value()

// The size of a current. The supply delivers a pulse of either sign, so this is what it counts.
pub type Microamps = Int where it >= 0

// The right to run one pulse of this current on this channel.
pub unique type Reservation {
  pub readonly channel: Channel,
  pub readonly current: Current,
} must finish

pub type Ledger {
  pub readonly limit: Microamps,
  pub readonly total: Microamps = 0,
  pub readonly held: List<Microamps>,
}
  claim @held.size == channel_count
  claim @total == @held.sum()
  claim 0 <= @held.sum() <= @limit
  claim every method { @limit == old @limit }

pub fn Ledger.new(limit: Microamps) -> Ledger {
  claim result.limit == limit and result.total == 0

  Ledger { limit, held: List.filled(channel_count, 0) }
}

pub fn Ledger.try_reserve(edit self, channel: Channel, current: Current) -> Reservation? {
  claim (result is not none) == (old @total + current.abs() <= @limit)
  claim if result is some(reservation) {
    reservation.channel == channel
      and reservation.current == current
      and @held[channel] == old @held[channel] + current.abs()
      and @total == old @total + current.abs()
  } else {
    identical(self, old self)
  }

  amount = current.abs()
  if amount > @limit - @total { return none }
  @held[channel] += amount
  @total += amount
  Reservation { channel, current }
}

pub fn Ledger.release(edit self, take reservation: Reservation) {
  require reservation.current.abs() <= @held[reservation.channel]
  claim @total == old @total - (old reservation.current).abs()

  Reservation { channel, current } = take reservation
  @held[channel] -= current.abs()
  @total -= current.abs()
}
