// Proves that the books cover every reservation, so that the checks in the Ledger can't fail.
//
// A proof can't follow a shared value from one task to another. So this model, which the program
// doesn't run, puts the real Ledger together with all that it has given out, and lets those be used
// in any order. That covers every run, since there's one Ledger, only it makes reservations and
// tickets, and they can't be copied. A new Ledger method that edits needs a method here too.
import ./supply { Channel, Demand, Ledger, Microamps, Request, Reservation, Ticket, asked_by }

pub type Holders { ledger: Ledger, reservations: List<Reservation>, tickets: List<Ticket> }
  // The books have exactly what's been given out, as current that's either held or asked for.
  claim every channel: Channel {
    @ledger.held[channel] + asked_by(@ledger.line, channel)
      == reserved_for(@reservations, channel) + promised_to(@tickets, channel)
  }

  // A request in the line is for the amount on its channel's only ticket.
  claim every channel: Channel { @tickets.count(ticket => ticket.channel == channel) <= 1 }
  claim every request in @ledger.line {
    @tickets.any(ticket => ticket.channel == request.channel)
      and request.amount == promised_to(@tickets, request.channel)
  }

spec fn reserved_for(reservations: [Reservation], channel: Channel) -> Int {
  reservations.sum(each => if each.channel == channel { each.demand.amount } else { 0 })
}

spec fn promised_to(tickets: [Ticket], channel: Channel) -> Int {
  tickets.sum(each => if each.channel == channel { each.demand.amount } else { 0 })
}

pub fn Holders.new(limit: Microamps) -> Holders {
  Holders { ledger: Ledger.new(limit), reservations: [], tickets: [] }
}

// A channel takes one step at a time, and no ticket outlives its step.
pub fn Holders.ask(edit self, channel: Channel, demand: Demand) {
  proved require not @tickets.any(ticket => ticket.channel == channel)
  claim never panics

  match @ledger.try_reserve(channel, demand) {
    some(reservation) => @reservations.push(take reservation)
    // allow(slow-guard): the program doesn't run this model
    none => @tickets.push(@ledger.join_line(channel, demand))
  }
}

pub fn Holders.leave_line(edit self, at: Int) {
  proved require 0 <= at < @tickets.size
  claim never panics

  spec channel = @tickets[at].channel
  proof asks_at_most_once(@ledger.line, channel, promised_to(@tickets, channel))
  prove promised_to(@tickets, channel) == @tickets[at].demand.amount

  // allow(slow-guard): the program doesn't run this model
  if take @ledger.leave_line(@tickets.remove(at)) is some(reservation) {
    @reservations.push(take reservation)
  }
}

pub fn Holders.release(edit self, at: Int) {
  proved require 0 <= at < @reservations.size
  claim never panics

  spec channel = @reservations[at].channel
  proof asks_at_most_once(@ledger.line, channel, promised_to(@tickets, channel))

  @ledger.release(@reservations.remove(at))
}

// A joined step never reserves more than the step before it.
pub fn Holders.exchange(edit self, at: Int, demand: Demand) {
  proved require 0 <= at < @reservations.size and demand.amount <= @reservations[at].demand.amount
  claim never panics

  spec channel = @reservations[at].channel
  proof asks_at_most_once(@ledger.line, channel, promised_to(@tickets, channel))

  reservation = @ledger.exchange(@reservations.remove(at), demand)
  @reservations.push(take reservation)
}

proof fn asks_at_most_once(line: [Request], channel: Channel, amount: Int) {
  require line.count(request => request.channel == channel) <= 1
  require every request in line {
    if request.channel == channel { request.amount == amount }
  }

  claim asked_by(line, channel)
    == if line.any(request => request.channel == channel) { amount } else { 0 }

  if line.size > 0 { asks_at_most_once(line[..line.size - 1], channel, amount) }
}
