const limit = 10

// These sizes make requests compete, fill the supply exactly and exceed it.
type Amount = Int where -11 <= it <= 11
type Spare = Int where 0 <= it <= 3
type Action = ask(Channel, Amount, Spare) | leave_line(u8) | release(u8) | exchange(u8, Amount)

// The books as NOTES.md describes them: a list of requests, oldest first.
data Entry { channel: Channel, amount: Int, is_granted: Bool = false }
type PlainBooks { entries: List<Entry> = [] }

fn PlainBooks.total(self) -> Int {
  @entries.sum(entry => if entry.is_granted { entry.amount } else { 0 })
}

fn PlainBooks.grant_what_fits(edit self) {
  for at in 0..@entries.size {
    if @total() + @entries[at].amount <= limit { @entries[at].is_granted = true }
  }
}

fn PlainBooks.release(edit self, channel: Channel, amount: Int) {
  entry = Entry { channel, amount, is_granted: true }
  @entries.remove(@entries.find(entry) else panic("the plain books didn't grant this"))
}

fn take_action(action: Action, edit holders: Holders, edit books: PlainBooks) {
  match action {
    :ask(channel, current, spare) => if not holders.tickets.any(
      ticket => ticket.channel == channel
    ) {
      amount = current.abs() + spare
      holders.ask(channel, Demand { current, amount })
      books.entries.push(Entry { channel, amount })
    }
    :leave_line(choice) => if holders.tickets.size > 0 {
      at = Int(choice) % holders.tickets.size
      channel = holders.tickets[at].channel
      holders.leave_line(at)
      books.entries.retain(entry => entry.is_granted or entry.channel != channel)
    }
    :release(choice) => if holders.reservations.size > 0 {
      at = Int(choice) % holders.reservations.size
      books.release(holders.reservations[at].channel, holders.reservations[at].demand.amount)
      holders.release(at)
    }
    :exchange(choice, current) => if holders.reservations.size > 0 {
      at = Int(choice) % holders.reservations.size
      channel = holders.reservations[at].channel
      held = holders.reservations[at].demand.amount
      amount = min(current.abs(), held)
      books.release(channel, held)
      holders.exchange(at, Demand { current: current.sign() * amount, amount })
      books.entries.push(Entry { channel, amount, is_granted: true })
    }
  }

  books.grant_what_fits()
}

test "in any order of calls, the Ledger agrees with a plain list" (actions: List<Action>) {
  var holders = Holders.new(limit), books = PlainBooks {}
  for action in actions {
    take_action(action, edit holders, edit books)
    expect holders.ledger.total == books.total()
    expect holders.ledger.line
      == books.entries
        .filter(entry => not entry.is_granted)
        .map(entry => Request { channel: entry.channel, amount: entry.amount })
  }

  Holders { ledger, reservations, tickets } = take holders
  var last = take ledger
  for ticket in take tickets {
    if take last.leave_line(take ticket) is some(reservation) { last.release(take reservation) }
  }

  for reservation in take reservations { last.release(take reservation) }
  expect last.total == 0 and last.line.is_empty()
}
