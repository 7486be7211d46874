test "a pulse jumps by the ohmic drop, charges the double layer, and then relaxes" {
  start = Clock.monotonic()
  pulsed = Cell { since: start }.switched_to(1000, start)
  expect pulsed.potential_mv(start).to_fixed(3) == "10.000"
  expect pulsed.potential_mv(start + 100ms).to_fixed(3) == "73.212"
  expect pulsed.potential_mv(start + 1h).to_fixed(3) == "110.000"

  resting = pulsed.switched_to(0, start + 100ms)
  expect resting.potential_mv(start + 100ms).to_fixed(3) == "63.212"
  expect resting.potential_mv(start + 200ms).to_fixed(3) == "23.254"
}

type Pulses = List<(i16, u8)> where it.size <= 5

test "the potential agrees with adding up the charge in small steps" (pulses: Pulses) {
  var now = Clock.monotonic(), volts = 0.0
  var cell = Cell { since: now }
  for (microamps, ms) in pulses {
    cell = cell.switched_to(Int(microamps), now)
    now += 1ms * Int(ms)

    amps = F64(Int(microamps)) / 1e6
    for _ in 0..Int(ms) * 100 { volts += (amps - volts / 100.0) * 10e-6 / 0.001 }
    expect (cell.potential_mv(now) - (volts + amps * 10.0) * 1000.0).abs() < 0.5
  }
}
