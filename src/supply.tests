import ./helpers { exactly }

fn Ledger.reserve(edit self, channel: Channel, current: Current) -> Reservation {
  @try_reserve(channel, exactly(current)) else panic("the test expected this to fit")
}

fn Ledger.would_grant(edit self, current: Current) -> Bool {
  reservation = @try_reserve(7, exactly(current)) else return false
  @release(take reservation)
  true
}

test "a request may use the last microamp, and no more" {
  var ledger = Ledger.new(1000)
  first = ledger.reserve(0, 600)
  expect ledger.would_grant(400)
  expect not ledger.would_grant(401)

  ledger.release(take first)
  expect ledger.total == 0
  expect ledger.would_grant(1000)
}

test "opposite currents don't cancel" {
  var ledger = Ledger.new(1000)
  cathodic = ledger.reserve(0, -600)
  expect ledger.total == 600
  expect not ledger.would_grant(600)
  ledger.release(take cathodic)
}

test "the largest currents don't overflow" {
  var ledger = Ledger.new(Int.max_value())
  all = ledger.reserve(0, -Int.max_value())
  expect not ledger.would_grant(Int.max_value())
  expect ledger.would_grant(0)
  ledger.release(take all)
}

// Ends a wait, and says whether the request had been granted.
fn Ledger.was_granted(edit self, take ticket: Ticket) -> Bool {
  reservation = @leave_line(take ticket) else return false
  @release(take reservation)
  true
}

test "released current goes to the oldest requests that fit, before anyone can ask again" {
  var ledger = Ledger.new(1000)
  first = ledger.reserve(0, 1000)
  oldest = ledger.join_line(3, exactly(700))
  too_large = ledger.join_line(1, exactly(-700))
  small = ledger.join_line(2, exactly(300))

  ledger.release(take first)
  expect ledger.held == [0, 0, 300, 700, 0, 0, 0, 0]
  expect not ledger.would_grant(1)

  expect not ledger.was_granted(take too_large)
  expect ledger.was_granted(take oldest)
  expect ledger.was_granted(take small)
  expect ledger.total == 0 and ledger.line.is_empty()
}

test "a request that fits doesn't wait behind one that doesn't" {
  var ledger = Ledger.new(1000)
  first = ledger.reserve(0, 600)
  large = ledger.join_line(1, exactly(900))
  expect ledger.would_grant(400)

  expect not ledger.was_granted(take large)
  ledger.release(take first)
  expect ledger.total == 0
}

test "an exchange comes before the line, which gets what's left" {
  // Channel 3 holds 100 µA throughout, and channels 1 and 2 wait for 700 µA and 400 µA.
  (next, held) = each(
    (exactly(-600), [600, 0, 0, 100]),
    (Demand { current: 0, amount: 600 }, [600, 0, 0, 100]),
    (exactly(500), [500, 0, 400, 100]),
    (exactly(-200), [200, 700, 0, 100]),
    (exactly(0), [0, 700, 0, 100]),
  )
  var ledger = Ledger.new(1000)
  first = ledger.reserve(0, 600)
  other = ledger.reserve(3, 100)
  older = ledger.join_line(1, exactly(700))
  newer = ledger.join_line(2, exactly(400))

  second = ledger.exchange(take first, next)
  expect ledger.held[..4] == held

  ledger.release(take second)
  ledger.release(take other)
  _ = ledger.was_granted(take older)
  _ = ledger.was_granted(take newer)
  expect ledger.total == 0
}
