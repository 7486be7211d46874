test "a pulse jumps by the ohmic drop, charges the double layer, and then relaxes" {
  start = Clock.monotonic()
  pulsed = Cell { since: start }.switched_to(1000, start)
  expect pulsed.potential_mv(start).to_fixed(3) == "10.000"
  expect pulsed.potential_mv(start + 100ms).to_fixed(3) == "73.212"
  expect pulsed.potential_mv(start + 1h).to_fixed(3) == "110.000"

  resting = pulsed.switched_to(0, start + 100ms)
  expect resting.potential_mv(start + 100ms).to_fixed(3) == "63.212"
  expect resting.potential_mv(start + 200ms).to_fixed(3) == "23.254"
}

type Pulses = List<(i16, u8)> where it.size <= 5

test "the potential agrees with adding up the charge in small steps" (pulses: Pulses) {
  var now = Clock.monotonic(), volts = 0.0
  var cell = Cell { since: now }
  for (microamps, ms) in pulses {
    cell = cell.switched_to(Int(microamps), now)
    now += 1ms * Int(ms)

    amps = F64(Int(microamps)) / 1e6
    for _ in 0..Int(ms) * 100 { volts += (amps - volts / 100.0) * 10e-6 / 0.001 }
    expect (cell.potential_mv(now) - (volts + amps * 10.0) * 1000.0).abs() < 0.5
  }
}

test "a pulse stays within the cutoff until the predicted time, and is at it then" (
  before: i16,
  current: i16,
  cutoff_less_one: u8,
) {
  cutoff = Int(cutoff_less_one) + 1
  start = Clock.monotonic() + 100ms
  cell = Cell { current: Int(before), since: start - 100ms }.switched_to(Int(current), start)
  first = cell.potential_mv(start).abs()

  match cell.time_to_cutoff(cutoff) {
    none => expect max(first, cell.potential_mv(start + 1h).abs()) <= F64(cutoff) + 1e-9
    some(time) if first > F64(cutoff) => expect time == 0s
    some(time) => expect (cell.potential_mv(start + time).abs() - F64(cutoff)).abs() < 0.05
  }
}

test "the cutoff's extremes" {
  rested = Cell { since: Clock.monotonic() }
  expect rested.switched_to(1000, rested.since).time_to_cutoff(110) is none
  expect rested.switched_to(-1000, rested.since).time_to_cutoff(10) == 0s
  expect rested.switched_to(Int.max_value(), rested.since).time_to_cutoff(1) == 0s
  expect rested.switched_to(Int.max_value(), rested.since).time_to_cutoff(Int.max_value()) is none
}

fn rested_time_within(current: Current, cutoff: Millivolts, duration: Duration) -> Duration {
  now = Clock.monotonic()
  Cell { since: now }.switched_to(current, now).time_within(cutoff, duration)
}

// 1000 µA takes a rested cell from 10 mV towards 110 mV, and to 60 mV in 69,314.7 µs.
test rested_time_within {
  1000, 60, 1s       => 69_314us
  -1000, 60, 87_660h => 69_314us
  1000, 60, 69ms     => 69ms
  1000, 110, 87_660h => 87_660h
  1000, 10, 1s       => 0s
  1000, 9, 1s        => 0s
  50_000, 4200, 1s   => 134_707us
  0, 1, 1s           => 1s
}

test "the exact time within the cutoff is the predicted time, rounded down" (
  before: i16,
  current: i16,
  cutoff_less_one: u8,
) {
  cutoff = Int(cutoff_less_one) + 1
  start = Clock.monotonic() + 100ms
  cell = Cell { current: Int(before), since: start - 100ms }.switched_to(Int(current), start)
  exact = cell.time_within(cutoff, 1h)

  expect 0s <= (cell.time_to_cutoff(cutoff) else 1h) - exact <= 1us
  expect exact == 0s or cell.potential_mv(start + exact).abs() <= F64(cutoff)
}
