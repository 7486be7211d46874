// Pulses that fit the limit, wait for current or are skipped, in real runs.
import sim
import server/scenarios { run_command, write_file }
import ../main { columns, exited, log_events, with_tool }

with scenarios

test "a pulse may use all of --limit, and not a microamp more" {
  limit = each(0, 1, 999, 1001, 65_536, 999_999, 5_000_000_000, Int.max_value() - 1)
  with_tool(() => {
    write_file("edge.csv", "current_ua,duration_ms\n{limit},1\n{limit + 1},1\n{-limit},1\n")
    expect run_command("--limit {limit} --out out edge.csv").exit_code == 0
    expect columns("out/channel-1.csv", [1, 3]) == ["ran {limit}", "skipped 0", "ran {-limit}"]
  })
}

test "a pulse that can't get headroom in time is skipped and logged" {
  with_tool(() => {
    expect run_command("--limit 1000 --out out long.csv short.csv") == exited(0, [
      "channel 1: 1 ran, 0 skipped, finished",
      "channel 2: 2 ran, 1 skipped, finished",
    ])

    expect log_events() == ["2 2 waiting -500 600", "2 2 skipped -500 600"]
    expect columns("out/channel-1.csv", [0, 1, 2, 3, 7, 8]) == ["1 ran 600 600 6.000 66.000"]
    expect columns("out/channel-2.csv", [0, 1, 2, 3])
      == ["1 ran 0 0", "2 skipped -500 0", "3 ran 400 400"]
  })
}

test "with more patience, the same pulse runs" {
  with_tool(() => {
    expect run_command("--limit 1000 --patience 10s --out out long.csv short.csv").exit_code == 0
    expect log_events() == ["2 2 waiting -500 600", "2 2 granted -500 500"]
  })
}

test "a pulse waits for --patience, which is a second by default" {
  (option, waited_ms) = each(
    ("", "1000.000"),
    ("--patience 250ms", "250.000"),
    ("--patience 7m", "420000.000"),
    ("--patience 90m", "5400000.000"),
  )
  with_tool(() => {
    sim.set_max_delay(0ms)
    expect run_command("--limit 500 {option} --out out long.csv").exit_code == 0
    expect columns("out/channel-1.csv", [1, 4]) == ["skipped {waited_ms}"]
    expect columns("out/log.csv", [3, 5]) == ["waiting 0.000", "skipped {waited_ms}"]
  })
}

test "a pulse is still granted current in the last second of a patience of minutes" {
  with_tool(() => {
    sim.set_max_delay(0ms)
    write_file("hold.csv", "current_ua,duration_ms\n600,1200000\n")
    expect run_command("--limit 1000 --patience 20m --out out hold.csv short.csv").exit_code == 0
    expect columns("out/log.csv", [3, 5]) == ["waiting 0.000", "granted 1199000.000"]
  })
}

test "the log and the trace say how long a granted pulse waited" {
  with_tool(() => {
    sim.set_max_delay(0ms)
    expect run_command("--limit 1000 --patience 10s --out out long.csv short.csv").exit_code == 0
    expect columns("out/log.csv", [0, 3, 5])
      == ["1000.000 waiting 0.000", "5000.000 granted 4000.000"]
    expect columns("out/channel-2.csv", [4, 5])
      == ["0.000 0.000", "4000.000 5000.000", "0.000 6000.000"]
  })
}
