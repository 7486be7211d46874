import ./program_file { parse }

test "a step reserves the largest current of itself and the rest of its group" {
  rows = "100,1,yes 0,1,yes -900,1,yes 200,1,yes 300,1,yes 50,1,no 1000,1, -70,1,yes"
  steps = parse("current_ua,duration_ms,joined\n" + rows.replace(" ", "\n"))
  expect amounts_to_reserve(steps) == [900, 900, 900, 300, 300, 50, 1000, 70]
}

test "a step of any length lasts as long as it says" (more_ms: u32) {
  expect Step { current: 0, duration_ms: 1 + Int(more_ms) }.duration() == 1ms + 1ms * Int(more_ms)
}
