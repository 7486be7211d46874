import sim
import tasks
import ./cells { Rack }
import ./helpers { exactly }
import ./supply { Ledger }

with Supply = Ledger.new(1000), Cells = Rack.new(Clock.monotonic())

fn reserve(current: Current) -> Reservation {
  Supply.try_reserve(2, exactly(current)) else panic("the test expected this to fit")
}

fn spend_and_release(current: Current, duration: Duration) -> Pulse {
  (pulse, spent) = spend(reserve(current), duration)
  expect Cells.current(2) == 0 and Supply.reserved_by(2) == current.abs()
  spent.release()
  pulse
}

test "a pulse holds its reservation for as long as it draws current" {
  sim.set_max_delay(0ms)
  (pulse, _) = tasks.all(
    () => spend_and_release(-1000, 100ms),
    () => {
      sim.sleep(99ms)
      expect Cells.current(2) == -1000 and Supply.reserved_by(2) == 1000
    },
  )

  expect Cells.current(2) == 0 and Supply.reserved() == 0
  expect not pulse.was_interrupted
  expect pulse.reading.drawn == -1000
  expect pulse.reading.end - pulse.reading.start == 100ms
  expect pulse.reading.start_mv.to_fixed(3) == "-10.000"
  expect pulse.reading.end_mv.to_fixed(3) == "-73.212"
}

test "an interrupted pulse switches off and frees its current" {
  sim.set_max_delay(0ms)
  pulse = tasks.limit_waits(30ms, () => spend_and_release(1000, 1h))

  expect Cells.current(2) == 0 and Supply.reserved() == 0
  expect pulse.was_interrupted
  expect pulse.reading.end - pulse.reading.start == 30ms
}
