fn Ledger.reserve(edit self, channel: Channel, current: Current) -> Reservation {
  @try_reserve(channel, current) else panic("the test expected this to fit")
}

fn Ledger.would_grant(edit self, current: Current) -> Bool {
  reservation = @try_reserve(7, current) else return false
  @release(take reservation)
  true
}

test "a request may use the last microamp, and no more" {
  var ledger = Ledger.new(1000)
  first = ledger.reserve(0, 600)
  expect ledger.would_grant(400)
  expect not ledger.would_grant(401)

  ledger.release(take first)
  expect ledger.total == 0
  expect ledger.would_grant(1000)
}

test "opposite currents don't cancel" {
  var ledger = Ledger.new(1000)
  cathodic = ledger.reserve(0, -600)
  expect ledger.total == 600
  expect not ledger.would_grant(600)
  ledger.release(take cathodic)
}

test "the largest currents don't overflow" {
  var ledger = Ledger.new(Int.max_value())
  all = ledger.reserve(0, -Int.max_value())
  expect not ledger.would_grant(Int.max_value())
  expect ledger.would_grant(0)
  ledger.release(take all)
}
