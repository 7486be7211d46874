// Cells that reach --cutoff: in real runs, in rehearsals, and in the middle of a group.
import sim
import server/scenarios { main_host, run_command, start_command, wait, write_file }
import ../main { columns, exited, log_events, with_tool, write_marked_program, write_program }

with scenarios

test "a channel that's cut off ends alone, and the exit code says so" {
  with_tool(() => {
    expect run_command("--limit 1000 --cutoff 60 --out out long.csv short.csv") == exited(1, [
      "channel 1: 0 ran, 0 skipped, cut off",
      "channel 2: 3 ran, 0 skipped, finished",
    ])

    expect log_events() == ["1 1 cut_off 600 0"]
  })
}

test "a channel that's cut off doesn't hold up a pair that fits beside it" {
  with_tool(() => {
    write_program("a.csv", "600,5000 100,10")
    write_program("b.csv", "400,50 -400,50")
    expect run_command("--limit 1000 --cutoff 60 --out results a.csv b.csv") == exited(1, [
      "channel 1: 0 ran, 0 skipped, cut off",
      "channel 2: 2 ran, 0 skipped, finished",
    ])
  })
}

test "a cutoff of several volts ends a pulse at that potential, and none below it" {
  // The first pulse ends just within the cutoff. The second reaches it, and a test's clock rounds
  // that wait up to a millisecond.
  (cutoff, current, first, second) = each(
    (4200, 38_000, "ran 2000.000 4180.000", "cut_off 2056.000 4200.094"),
    (48_000, -433_000, "ran 2000.000 -47630.000", "cut_off 2141.000 -48000.586"),
  )
  with_tool(() => {
    sim.set_max_delay(0ms)
    write_file("high.csv", "current_ua,duration_ms\n{current},2000\n{current * 101 / 100},2000\n")
    expect run_command("--limit 1000000 --cutoff {cutoff} --out out high.csv").exit_code == 1
    expect columns("out/channel-1.csv", [1, 6, 8]) == [first, second]
  })
}

test "a cell that passes the cutoff while its pulse runs late is cut off" {
  with_tool(() => {
    sim.set_max_delay(0ms)

    // On time, the pulse would end at 55.1 mV.
    write_file("near.csv", "current_ua,duration_ms\n1000,60\n")
    process = start_command("--limit 1000 --cutoff 60 --out out near.csv")
    wait(50ms)
    main_host().pause(50ms)

    expect process.wait_for_exit(1m) == 1
    expect process.stdout() == "channel 1: 0 ran, 0 skipped, cut off\n"
    expect columns("out/channel-1.csv", [1]) == ["cut_off"]
    expect columns("out/channel-1.csv", [8])[0].to_float() is some(end_mv) and end_mv > 70.0
    expect log_events() == ["1 1 cut_off 1000 0"]
  })
}

test "a rehearsal cuts a pulse off to the microsecond" {
  with_tool(() => {
    write_program("a.csv", "50000,1000 100,10")
    write_program("b.csv", "-20000,300")
    expect run_command("--rehearse --limit 60000 --cutoff 4200 a.csv b.csv") == exited(1, [
      "channel 1: 0 ran, 0 skipped, cut off",
      "channel 2: 1 ran, 0 skipped, finished",
      "channel 1: ended 134.707 ms, waited 0.000 ms, charge 6735350 nC, planned 50001000 nC",
      "channel 2: ended 434.707 ms, waited 134.707 ms, charge -6000000 nC, planned -6000000 nC",
      "supply: peak 50000 uA, no waits from 70000 uA",
    ])
  })
}

test "a rehearsal reports a pulse that's cut off partway, and one that can't begin" {
  with_tool(() => {
    write_program("a.csv", "1001,1 -1001,500")
    write_program("b.csv", "7000,10 9000,10")
    expect run_command("--rehearse --limit 10000 --cutoff 60 a.csv b.csv") == exited(1, [
      "channel 1: 1 ran, 0 skipped, cut off",
      "channel 2: 0 ran, 0 skipped, cut off",
      "channel 1: ended 71.185 ms, waited 0.000 ms, charge -69254 nC, planned -499499 nC",
      "channel 2: ended 0.000 ms, waited 0.000 ms, charge 0 nC, planned 160000 nC",
      "supply: peak 8001 uA, no waits from 8001 uA",
    ])
  })
}

test "a joined step can be cut off, and then the next doesn't run" {
  with_tool(() => {
    write_marked_program("a.csv", "500,10, 500,1000,yes -500,10,yes")
    write_program("b.csv", "700,10")
    expect run_command("--rehearse --limit 1000 --patience 200ms --cutoff 40 a.csv b.csv")
      == exited(1, [
        "channel 1: 1 ran, 0 skipped, cut off",
        "channel 2: 1 ran, 0 skipped, finished",
        "channel 1: ended 120.397 ms, waited 0.000 ms, charge 60198 nC, planned 500000 nC",
        "channel 2: ended 130.397 ms, waited 120.397 ms, charge 7000 nC, planned 7000 nC",
        "supply: peak 700 uA, no waits from 1200 uA",
      ])
  })
}

test "a cutoff frees all that its group held" {
  with_tool(() => {
    write_marked_program("a.csv", "60000,20, 70000,1000,yes -90000,10,yes")
    write_program("b.csv", "20000,10")
    expect run_command("--rehearse --limit 100000 --patience 1s --cutoff 6000 a.csv b.csv")
      == exited(1, [
        "channel 1: 1 ran, 0 skipped, cut off",
        "channel 2: 1 ran, 0 skipped, finished",
        "channel 1: ended 144.642 ms, waited 0.000 ms, charge 9924940 nC, planned 70300000 nC",
        "channel 2: ended 154.642 ms, waited 144.642 ms, charge 200000 nC, planned 200000 nC",
        "supply: peak 90000 uA, no waits from 110000 uA",
      ])
  })
}

test "a pulse that passes the cutoff by running late isn't followed by its joined step" {
  with_tool(() => {
    sim.set_max_delay(0ms)
    write_marked_program("near.csv", "1000,60, -1000,60,yes")
    process = start_command("--limit 1000 --cutoff 60 --out out near.csv")
    wait(50ms)
    main_host().pause(50ms)

    expect process.wait_for_exit(1m) == 1
    expect columns("out/channel-1.csv", [1]) == ["cut_off"]
    expect log_events() == ["1 1 cut_off 1000 0"]
  })
}
