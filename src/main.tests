// These tests run the real main on a simulated machine.
import sim
import unix { SignalKind }
import server/scenarios {
  CommandResult, DiskFault, main_host, read_file, run_command, set_disk_fault, start_command, wait,
  write_file,
}

const files: List<(Str, [u8])> = [
  ("long.csv", "current_ua,duration_ms\n600,5000\n"),
  ("short.csv", "current_ua,duration_ms\n0,1000\n-500,1000\n400,1000\n"),
  ("bad.csv", "current_ua,duration_ms\n500,soon\n"),
]

fn with_tool(scene: fn()) { scenarios.run(main, autostart: false, files: files, scene) }

// In these two, a space separates the rows.
fn write_program(name: Str, rows: Str) {
  write_file(name, "current_ua,duration_ms\n" + rows.replace(" ", "\n"))
}

fn write_marked_program(name: Str, rows: Str) {
  write_file(name, "current_ua,duration_ms,joined\n" + rows.replace(" ", "\n"))
}

// Returns the chosen cells of each row after the header.
fn columns(path: Str, chosen: [Int]) -> List<Text> {
  text = read_file(path) else panic("the run should have written this")
  text.lines()[1..].map(line => {
    cells = line.split(',').list()
    chosen.map(column => cells[column]).join(" ")
  })
}

fn log_events() -> List<Text> { columns("out/log.csv", [1, 2, 3, 4, 6]) }

// The command printed these lines and no error.
fn exited(exit_code: Int, lines: [Str]) -> CommandResult {
  CommandResult { exit_code, stdout: lines.join("\n") + "\n" }
}

fn refused(message: Str) -> CommandResult {
  CommandResult { exit_code: 2, stderr: "current-budget: {message}\n" }
}

test "a pulse that can't get headroom in time is skipped and logged" with scenarios {
  with_tool(() => {
    expect run_command("--limit 1000 --out out long.csv short.csv") == exited(0, [
      "channel 1: 1 ran, 0 skipped, finished",
      "channel 2: 2 ran, 1 skipped, finished",
    ])

    expect log_events() == ["2 2 waiting -500 600", "2 2 skipped -500 600"]
    expect columns("out/channel-1.csv", [0, 1, 2, 3, 7, 8]) == ["1 ran 600 600 6.000 66.000"]
    expect columns("out/channel-2.csv", [0, 1, 2, 3])
      == ["1 ran 0 0", "2 skipped -500 0", "3 ran 400 400"]
  })
}

test "a pulse may use all of --limit, and not a microamp more" with scenarios {
  limit = each(0, 1, 999, 1001, 65_536, 999_999, 5_000_000_000, Int.max_value() - 1)
  with_tool(() => {
    write_file("edge.csv", "current_ua,duration_ms\n{limit},1\n{limit + 1},1\n{-limit},1\n")
    expect run_command("--limit {limit} --out out edge.csv").exit_code == 0
    expect columns("out/channel-1.csv", [1, 3]) == ["ran {limit}", "skipped 0", "ran {-limit}"]
  })
}

test "a pulse waits for --patience, which is a second by default" with scenarios {
  (option, waited_ms) = each(
    ("", "1000.000"),
    ("--patience 250ms", "250.000"),
    ("--patience 7m", "420000.000"),
    ("--patience 90m", "5400000.000"),
  )
  with_tool(() => {
    sim.set_max_delay(0ms)
    expect run_command("--limit 500 {option} --out out long.csv").exit_code == 0
    expect columns("out/channel-1.csv", [1, 4]) == ["skipped {waited_ms}"]
    expect columns("out/log.csv", [3, 5]) == ["waiting 0.000", "skipped {waited_ms}"]
  })
}

test "with more patience, the same pulse runs" with scenarios {
  with_tool(() => {
    expect run_command("--limit 1000 --patience 10s --out out long.csv short.csv").exit_code == 0
    expect log_events() == ["2 2 waiting -500 600", "2 2 granted -500 500"]
  })
}

test "a pulse is still granted current in the last second of a patience of minutes" with scenarios {
  with_tool(() => {
    sim.set_max_delay(0ms)
    write_file("hold.csv", "current_ua,duration_ms\n600,1200000\n")
    expect run_command("--limit 1000 --patience 20m --out out hold.csv short.csv").exit_code == 0
    expect columns("out/log.csv", [3, 5]) == ["waiting 0.000", "granted 1199000.000"]
  })
}

test "the log and the trace say how long a granted pulse waited" with scenarios {
  with_tool(() => {
    sim.set_max_delay(0ms)
    expect run_command("--limit 1000 --patience 10s --out out long.csv short.csv").exit_code == 0
    expect columns("out/log.csv", [0, 3, 5])
      == ["1000.000 waiting 0.000", "5000.000 granted 4000.000"]
    expect columns("out/channel-2.csv", [4, 5])
      == ["0.000 0.000", "4000.000 5000.000", "0.000 6000.000"]
  })
}

test "a channel that's cut off ends alone, and the exit code says so" with scenarios {
  with_tool(() => {
    expect run_command("--limit 1000 --cutoff 60 --out out long.csv short.csv") == exited(1, [
      "channel 1: 0 ran, 0 skipped, cut off",
      "channel 2: 3 ran, 0 skipped, finished",
    ])

    expect log_events() == ["1 1 cut_off 600 0"]
  })
}

test "a cutoff of several volts ends a pulse at that potential, and none below it" with scenarios {
  // The first pulse ends just within the cutoff. The second reaches it, and a test's clock rounds
  // that wait up to a millisecond.
  (cutoff, current, first, second) = each(
    (4200, 38_000, "ran 2000.000 4180.000", "cut_off 2056.000 4200.094"),
    (48_000, -433_000, "ran 2000.000 -47630.000", "cut_off 2141.000 -48000.586"),
  )
  with_tool(() => {
    sim.set_max_delay(0ms)
    write_file("high.csv", "current_ua,duration_ms\n{current},2000\n{current * 101 / 100},2000\n")
    expect run_command("--limit 1000000 --cutoff {cutoff} --out out high.csv").exit_code == 1
    expect columns("out/channel-1.csv", [1, 6, 8]) == [first, second]
  })
}

test "a cell that passes the cutoff while its pulse runs late is cut off" with scenarios {
  with_tool(() => {
    sim.set_max_delay(0ms)

    // On time, the pulse would end at 55.1 mV.
    write_file("near.csv", "current_ua,duration_ms\n1000,60\n")
    process = start_command("--limit 1000 --cutoff 60 --out out near.csv")
    wait(50ms)
    main_host().pause(50ms)

    expect process.wait_for_exit(1m) == 1
    expect process.stdout() == "channel 1: 0 ran, 0 skipped, cut off\n"
    expect columns("out/channel-1.csv", [1]) == ["cut_off"]
    expect columns("out/channel-1.csv", [8])[0].to_float() is some(end_mv) and end_mv > 70.0
    expect log_events() == ["1 1 cut_off 1000 0"]
  })
}

test "Ctrl-C, TERM or HUP stops a pulse and a wait, and records both" with scenarios {
  (signal, exit_code) = each((SignalKind.int, 130), (SignalKind.term, 143), (SignalKind.hup, 129))
  with_tool(() => {
    process = start_command("--limit 1000 --patience 1h --out out long.csv short.csv")
    wait(3s)
    process.signal(signal)
    expect process.wait_for_exit(1s) == exit_code
    expect process.stdout()
      == "channel 1: 0 ran, 0 skipped, stopped\nchannel 2: 1 ran, 0 skipped, stopped\n"
    expect columns("out/channel-1.csv", [0, 1, 3]) == ["1 stopped 600"]
    expect columns("out/channel-2.csv", [0, 1, 3]) == ["1 ran 0", "2 stopped 0"]
    expect columns("out/log.csv", [1, 3]).sorted() == ["1 stopped", "2 stopped", "2 waiting"]
  })
}

test "a bad program stops the run before it writes anything" with scenarios {
  with_tool(() => {
    expect run_command("--limit 1000 --out out long.csv bad.csv")
      == refused("bad.csv: duration_ms: must be a whole number, on line 2")
    expect run_command("--limit 1000 --out out none.csv")
      == refused("none.csv: no such file or folder")
    expect read_file("out/log.csv") is none
  })
}

test "a bad command line is refused" with scenarios {
  (arguments, problem) = each(
    ("--limit 1000 --out out", "PROGRAM"),
    ("--limit 1000 --out out" + " long.csv".repeat(9), "must be one to eight files"),
    ("--limit=-1 --out out long.csv", "can't be negative"),
    ("--limit 1000 --patience=-1s --out out long.csv", "--patience"),
    ("--out out long.csv", "--limit"),
  )
  with_tool(() => {
    result = run_command(arguments)
    expect result.exit_code == 2 and result.stderr.contains(problem)
  })
}

test "a second run doesn't overwrite the first" with scenarios {
  with_tool(() => {
    first = start_command("--limit 1000 --out out long.csv")
    wait(1s)
    expect run_command("--limit 0 --out out short.csv") == refused("out: isn't empty")
    expect first.wait_for_exit(1m) == 0
    expect columns("out/channel-1.csv", [1, 3]) == ["ran 600"]
  })
}

test "a disk that fills during the run is reported" with scenarios {
  with_tool(() => {
    process = start_command("--limit 1000 --out out long.csv")
    wait(1s)
    set_disk_fault(:full)
    expect process.wait_for_exit(1m) == 3
    expect process.stdout() == "channel 1: 0 ran, 0 skipped, failed to write\n"
    expect process.stderr().starts_with("current-budget: channel 1: \"out/channel-1.csv\": ")
  })
}

test "a failed write gives exit code 3, whichever other channel is cut off" with scenarios {
  (programs, stdout) = each(
    (
      "short.csv late.csv",
      "channel 1: 0 ran, 0 skipped, failed to write\nchannel 2: 1 ran, 0 skipped, cut off\n",
    ),
    (
      "late.csv short.csv",
      "channel 1: 1 ran, 0 skipped, cut off\nchannel 2: 0 ran, 0 skipped, failed to write\n",
    ),
  )
  with_tool(() => {
    write_file("late.csv", "current_ua,duration_ms\n0,3000\n600,1000\n")
    process = start_command("--limit 1000 --cutoff 60 --out out {programs}")

    // The disk is full only while short.csv's first step ends.
    wait(500ms)
    set_disk_fault(:full)
    wait(1500ms)
    set_disk_fault(:ok)

    expect process.wait_for_exit(1m) == 3
    expect process.stdout() == stdout
  })
}

test "a summary that nobody reads gives exit code 3, and the files are still saved" with scenarios {
  with_tool(() => {
    process = start_command("--limit 1000 --out out long.csv", has_piped_output: true)
    process.close_output()
    expect process.wait_for_exit(1m) == 3

    main_host().power_loss()
    expect columns("out/channel-1.csv", [1, 3]) == ["ran 600"]
  })
}

test "files that can't be created or synced give exit code 3" with scenarios {
  (delay, fault) = each((0s, DiskFault.full), (1s, DiskFault.error))
  with_tool(() => {
    process = start_command("--limit 1000 --out out long.csv")
    if delay > 0s { wait(delay) }
    set_disk_fault(fault)
    expect process.wait_for_exit(1m) == 3
    expect process.stderr().starts_with("current-budget: out")
  })
}

test "whatever fails, a run that exits with 0 has written everything" with scenarios {
  with_tool(() => {
    result = simulate(() => run_command("--limit 500 --out out long.csv"))
    if result.exit_code == 0 {
      expect log_events() == ["1 1 waiting 600 0", "1 1 skipped 600 0"]
      expect columns("out/channel-1.csv", [1, 3]) == ["skipped 0"]
    }
  })
}

test "an overnight run is rehearsed without waiting" with scenarios {
  with_tool(() => {
    write_program("a.csv", "600,1800000 0,7200000 600,1800000 0,7200000")
    write_program("b.csv", "-700,1800000 0,7200000 -700,1800000 0,7200000")
    write_program("c.csv", "300,14400000")
    expect run_command("--rehearse --limit 1000 --patience 1h a.csv b.csv c.csv") == exited(0, [
      "channel 1: 4 ran, 0 skipped, finished",
      "channel 2: 4 ran, 0 skipped, finished",
      "channel 3: 1 ran, 0 skipped, finished",
      "channel 1: ended 18000000.000 ms, waited 0.000 ms, charge 2160000000 nC, planned 2160000000 nC",
      "channel 2: ended 19800000.000 ms, waited 1800000.000 ms, charge -2520000000 nC, planned -2520000000 nC",
      "channel 3: ended 14400000.000 ms, waited 0.000 ms, charge 4320000000 nC, planned 4320000000 nC",
      "supply: peak 1000 uA, no waits from 1600 uA",
    ])
  })
}

test "a rehearsal shows a skip that took half of a balanced pair" with scenarios {
  with_tool(() => {
    write_program("a.csv", "800,100")
    write_program("b.csv", "500,20 -500,20")
    expect run_command("--rehearse --limit 1000 --patience 99ms a.csv b.csv") == exited(0, [
      "channel 1: 1 ran, 0 skipped, finished",
      "channel 2: 1 ran, 1 skipped, finished",
      "channel 1: ended 100.000 ms, waited 0.000 ms, charge 80000 nC, planned 80000 nC",
      "channel 2: ended 120.000 ms, waited 100.000 ms, charge -10000 nC, planned 0 nC",
      "supply: peak 800 uA, no waits from 1300 uA",
    ])
  })
}

test "a rehearsal with --out writes the usual files, and a second one is refused" with scenarios {
  with_tool(() => {
    write_program("a.csv", "800,100")
    write_program("b.csv", "500,20 -500,20")
    command = "--rehearse --limit 1000 --patience 100ms --out results a.csv b.csv"
    expect run_command(command) == exited(0, [
      "channel 1: 1 ran, 0 skipped, finished",
      "channel 2: 2 ran, 0 skipped, finished",
      "channel 1: ended 100.000 ms, waited 0.000 ms, charge 80000 nC, planned 80000 nC",
      "channel 2: ended 140.000 ms, waited 100.000 ms, charge 0 nC, planned 0 nC",
      "supply: peak 800 uA, no waits from 1300 uA",
    ])

    expect run_command(command) == refused("results: isn't empty")
    expect read_file("results/log.csv") == """
      time_ms,channel,step,event,requested_ua,waited_ms,supply_reserved_ua
      0.000,2,1,waiting,500,0.000,800
      100.000,2,1,granted,500,100.000,500

      """
    expect read_file("results/channel-2.csv") == """
      step,outcome,requested_ua,drawn_ua,waited_ms,start_ms,end_ms,start_mv,end_mv
      1,ran,500,500,100.000,100.000,120.000,5.000,14.063
      2,ran,-500,-500,0.000,120.000,140.000,4.063,-6.643

      """
  })
}

test "in a rehearsal, a small pulse can take current that a large one was about to get"
    with scenarios {
  with_tool(() => {
    write_program("a.csv", "500,100")
    write_program("b.csv", "500,100")
    write_program("c.csv", "1000,50")
    write_program("d.csv", "0,10 400,200")
    expect run_command("--rehearse --limit 1000 --patience 250ms a.csv b.csv c.csv d.csv")
      == exited(0, [
        "channel 1: 1 ran, 0 skipped, finished",
        "channel 2: 1 ran, 0 skipped, finished",
        "channel 3: 0 ran, 1 skipped, finished",
        "channel 4: 2 ran, 0 skipped, finished",
        "channel 1: ended 100.000 ms, waited 0.000 ms, charge 50000 nC, planned 50000 nC",
        "channel 2: ended 100.000 ms, waited 0.000 ms, charge 50000 nC, planned 50000 nC",
        "channel 3: ended 250.000 ms, waited 250.000 ms, charge 0 nC, planned 50000 nC",
        "channel 4: ended 300.000 ms, waited 90.000 ms, charge 80000 nC, planned 80000 nC",
        "supply: peak 1000 uA, no waits from 2400 uA",
      ])
  })
}

test "a rehearsal counts waits of no length, and reports an empty program" with scenarios {
  with_tool(() => {
    write_program("a.csv", "300,10 700,10")
    write_program("b.csv", "-700,10 1001,5 -400,5 -300,10")
    write_program("c.csv", "")
    expect run_command("--rehearse --limit 1000 --patience 0s a.csv b.csv c.csv") == exited(0, [
      "channel 1: 2 ran, 0 skipped, finished",
      "channel 2: 2 ran, 2 skipped, finished",
      "channel 3: 0 ran, 0 skipped, finished",
      "channel 1: ended 20.000 ms, waited 0.000 ms, charge 10000 nC, planned 10000 nC",
      "channel 2: ended 20.000 ms, waited 0.000 ms, charge -10000 nC, planned -6995 nC",
      "channel 3: ended 0.000 ms, waited 0.000 ms, charge 0 nC, planned 0 nC",
      "supply: peak 1000 uA, no waits from 1701 uA",
    ])
  })
}

test "a rehearsal cuts a pulse off to the microsecond" with scenarios {
  with_tool(() => {
    write_program("a.csv", "50000,1000 100,10")
    write_program("b.csv", "-20000,300")
    expect run_command("--rehearse --limit 60000 --cutoff 4200 a.csv b.csv") == exited(1, [
      "channel 1: 0 ran, 0 skipped, cut off",
      "channel 2: 1 ran, 0 skipped, finished",
      "channel 1: ended 134.707 ms, waited 0.000 ms, charge 6735350 nC, planned 50001000 nC",
      "channel 2: ended 434.707 ms, waited 134.707 ms, charge -6000000 nC, planned -6000000 nC",
      "supply: peak 50000 uA, no waits from 70000 uA",
    ])
  })
}

test "a real run still needs --out" with scenarios {
  with_tool(() => {
    expect run_command("--limit 1000 long.csv") == refused("--out is needed (see --help)")
  })
}

test "a bad program or a figure that's too large stops a rehearsal before it writes"
    with scenarios {
  (rows, message) = each(
    ("500,0", "a.csv: duration_ms: must be at least 1, on line 2"),
    (
      "{Int.max_value()},1",
      "too large to rehearse exactly: the limit for no waits is 2^63 uA or more",
    ),
  )
  with_tool(() => {
    write_program("a.csv", rows)
    expect run_command("--rehearse --limit 1000 --out out long.csv a.csv") == refused(message)
    expect read_file("out/log.csv") is none
  })
}

test "whatever fails, a rehearsal prints its figures only if it has saved everything"
    with scenarios {
  with_tool(() => {
    result = simulate(() => run_command("--rehearse --limit 1000 --out out long.csv short.csv"))
    if result.exit_code == 0 { expect result.stdout.lines().size == 5 }
    if result.stdout.contains("ended") {
      main_host().power_loss()
      expect log_events() == ["2 2 waiting -500 600", "2 2 skipped -500 600"]
      expect columns("out/channel-1.csv", [1]) == ["ran"]
      expect columns("out/channel-2.csv", [1]) == ["ran", "skipped", "ran"]
    }
  })
}

test "a disk that fills ends a rehearsal's channel, and no figures are printed" with scenarios {
  with_tool(() => {
    write_program("many.csv", "1,1 ".repeat(100))
    write_program("one.csv", "1,1")
    main_host().edit_disk(disk => disk.free_bytes = 1000)
    result = run_command("--rehearse --limit 1000 --out out many.csv one.csv")

    ran = columns("out/channel-1.csv", [1]).size
    expect result.exit_code == 3 and 0 < ran < 100
    expect result.stdout
      == "channel 1: {ran} ran, 0 skipped, failed to write\nchannel 2: 1 ran, 0 skipped, finished\n"
  })
}

test "a rehearsal gives the same bytes whenever it's run, and however late it wakes"
    with scenarios {
  with_tool(() => {
    outputs = ["first", "second"].map(folder => {
      wait(1234567us)
      result = simulate(only: [], () => {
        run_command(
          "--rehearse --limit 1000 --cutoff 60 --out {folder} short.csv long.csv long.csv"
        )
      })

      expect result.exit_code == 1
      tables = ["log", "channel-1", "channel-2", "channel-3"].map(name => {
        read_file("{folder}/{name}.csv") else panic("the rehearsal should have written this")
      })

      (result.stdout, tables)
    })

    expect outputs[0] == outputs[1]
  })
}

test "a joined pair keeps its current between its halves" with scenarios {
  with_tool(() => {
    write_marked_program("a.csv", "600,20, -600,20,yes")
    write_program("b.csv", "700,100")
    expect run_command("--rehearse --limit 1000 --patience 50ms a.csv b.csv") == exited(0, [
      "channel 1: 2 ran, 0 skipped, finished",
      "channel 2: 1 ran, 0 skipped, finished",
      "channel 1: ended 40.000 ms, waited 0.000 ms, charge 0 nC, planned 0 nC",
      "channel 2: ended 140.000 ms, waited 40.000 ms, charge 70000 nC, planned 70000 nC",
      "supply: peak 700 uA, no waits from 1300 uA",
    ])
  })
}

test "what a joined step doesn't need goes at once to the requests that fit" with scenarios {
  with_tool(() => {
    write_file(
      "a.csv",
      "joined,note,duration_ms,current_ua\nno,strip,10,800\nyes,recover,40,-200\n",
    )
    write_program("b.csv", "700,20")
    write_program("c.csv", "900,10")
    expect run_command("--rehearse --limit 1000 --patience 100ms a.csv b.csv c.csv") == exited(0, [
      "channel 1: 2 ran, 0 skipped, finished",
      "channel 2: 1 ran, 0 skipped, finished",
      "channel 3: 1 ran, 0 skipped, finished",
      "channel 1: ended 50.000 ms, waited 0.000 ms, charge 0 nC, planned 0 nC",
      "channel 2: ended 30.000 ms, waited 10.000 ms, charge 14000 nC, planned 14000 nC",
      "channel 3: ended 60.000 ms, waited 50.000 ms, charge 9000 nC, planned 9000 nC",
      "supply: peak 900 uA, no waits from 2400 uA",
    ])
  })
}

test "any number of steps can be joined, even until another channel skips" with scenarios {
  with_tool(() => {
    write_marked_program("a.csv", "600,10, -600,10,yes 600,10,yes -600,10,yes 0,10,yes")
    write_marked_program("b.csv", "500,5, -500,5,no")
    expect run_command("--rehearse --limit 1000 --patience 25ms a.csv b.csv") == exited(0, [
      "channel 1: 5 ran, 0 skipped, finished",
      "channel 2: 1 ran, 1 skipped, finished",
      "channel 1: ended 50.000 ms, waited 0.000 ms, charge 0 nC, planned 0 nC",
      "channel 2: ended 45.000 ms, waited 40.000 ms, charge -2500 nC, planned 0 nC",
      "supply: peak 600 uA, no waits from 1100 uA",
    ])
  })
}

test "the mark means nothing on a first step, whose skip takes its group with it" with scenarios {
  with_tool(() => {
    write_program("a.csv", "800,100")
    write_marked_program("b.csv", "500,20,yes -500,20,yes 500,20,yes")
    write_program("c.csv", "0,70 600,10")
    expect run_command("--rehearse --limit 1000 --patience 60ms a.csv b.csv c.csv") == exited(0, [
      "channel 1: 1 ran, 0 skipped, finished",
      "channel 2: 0 ran, 3 skipped, finished",
      "channel 3: 2 ran, 0 skipped, finished",
      "channel 1: ended 100.000 ms, waited 0.000 ms, charge 80000 nC, planned 80000 nC",
      "channel 2: ended 60.000 ms, waited 60.000 ms, charge 0 nC, planned 10000 nC",
      "channel 3: ended 110.000 ms, waited 30.000 ms, charge 6000 nC, planned 6000 nC",
      "supply: peak 800 uA, no waits from 1400 uA",
    ])
  })
}

test "a joined step may be larger than the one before it" with scenarios {
  with_tool(() => {
    write_marked_program("a.csv", "300,30, -900,10,yes")
    write_program("b.csv", "800,20")
    expect run_command("--rehearse --limit 1000 --patience 100ms a.csv b.csv") == exited(0, [
      "channel 1: 2 ran, 0 skipped, finished",
      "channel 2: 1 ran, 0 skipped, finished",
      "channel 1: ended 40.000 ms, waited 0.000 ms, charge 0 nC, planned 0 nC",
      "channel 2: ended 60.000 ms, waited 40.000 ms, charge 16000 nC, planned 16000 nC",
      "supply: peak 900 uA, no waits from 1700 uA",
    ])
  })
}

test "a joined step can be cut off, and then the next doesn't run" with scenarios {
  with_tool(() => {
    write_marked_program("a.csv", "500,10, 500,1000,yes -500,10,yes")
    write_program("b.csv", "700,10")
    expect run_command("--rehearse --limit 1000 --patience 200ms --cutoff 40 a.csv b.csv")
      == exited(1, [
        "channel 1: 1 ran, 0 skipped, cut off",
        "channel 2: 1 ran, 0 skipped, finished",
        "channel 1: ended 120.397 ms, waited 0.000 ms, charge 60198 nC, planned 500000 nC",
        "channel 2: ended 130.397 ms, waited 120.397 ms, charge 7000 nC, planned 7000 nC",
        "supply: peak 700 uA, no waits from 1200 uA",
      ])
  })
}

test "a mark that isn't yes or no is reported with its file and line" with scenarios {
  with_tool(() => {
    write_marked_program("a.csv", "600,20, -600,20,maybe")
    expect run_command("--rehearse --limit 1000 a.csv")
      == refused("a.csv: joined: must be one of the allowed values (yes, no), on line 3")
  })
}

test "a real run joins steps too" with scenarios {
  with_tool(() => {
    write_marked_program("a.csv", "600,400, -600,400,yes")
    write_program("b.csv", "0,200 700,1800")
    expect run_command("--limit 1000 --patience 1200ms --out out a.csv b.csv") == exited(0, [
      "channel 1: 2 ran, 0 skipped, finished",
      "channel 2: 2 ran, 0 skipped, finished",
    ])

    expect log_events() == ["2 2 waiting 700 600", "2 2 granted 700 700"]
    expect columns("out/channel-1.csv", [0, 1, 3, 4]) == ["1 ran 600 0.000", "2 ran -600 0.000"]
  })
}

test "a pulse that passes the cutoff by running late isn't followed by its joined step"
    with scenarios {
  with_tool(() => {
    sim.set_max_delay(0ms)
    write_marked_program("near.csv", "1000,60, -1000,60,yes")
    process = start_command("--limit 1000 --cutoff 60 --out out near.csv")
    wait(50ms)
    main_host().pause(50ms)

    expect process.wait_for_exit(1m) == 1
    expect columns("out/channel-1.csv", [1]) == ["cut_off"]
    expect log_events() == ["1 1 cut_off 1000 0"]
  })
}

test "ditto marks in a column of notes are reported with their file and line" with scenarios {
  mode = each("--rehearse", "--out out")
  with_tool(() => {
    write_file(
      "a.csv",
      "current_ua,duration_ms,note\n600,20,pair\n-600,20,\"\n600,20,\"\n-600,20,last\n",
    )
    expect run_command("{mode} --limit 1000 --patience 50ms a.csv")
      == refused("a.csv: a cell has a line break or an unclosed quote, on line 3")
  })
}

test "a column headed Joined is reported with its file and line" with scenarios {
  mode = each("--rehearse", "--out out")
  with_tool(() => {
    write_file("a.csv", "current_ua,duration_ms,Joined\n600,20,\n-600,20,yes\n")
    write_program("b.csv", "700,100")
    expect run_command("{mode} --limit 1000 --patience 50ms a.csv b.csv")
      == refused("a.csv: joined: a heading has this name with capitals or odd spaces, on line 1")
  })
}

test "a rest between two halves keeps their current" with scenarios {
  with_tool(() => {
    write_marked_program("a.csv", "600,20, 0,5,yes -600,20,yes")
    write_program("b.csv", "700,100")
    expect run_command("--rehearse --limit 1000 --patience 50ms a.csv b.csv") == exited(0, [
      "channel 1: 3 ran, 0 skipped, finished",
      "channel 2: 1 ran, 0 skipped, finished",
      "channel 1: ended 45.000 ms, waited 0.000 ms, charge 0 nC, planned 0 nC",
      "channel 2: ended 145.000 ms, waited 45.000 ms, charge 70000 nC, planned 70000 nC",
      "supply: peak 700 uA, no waits from 1300 uA",
    ])
  })
}

test "a group holds its largest current from its start" with scenarios {
  with_tool(() => {
    write_marked_program("a.csv", "300,30, -900,10,yes")
    write_program("b.csv", "700,30")
    write_program("c.csv", "800,100")
    expect run_command("--rehearse --limit 1000 --patience 50ms a.csv b.csv c.csv") == exited(0, [
      "channel 1: 2 ran, 0 skipped, finished",
      "channel 2: 1 ran, 0 skipped, finished",
      "channel 3: 0 ran, 1 skipped, finished",
      "channel 1: ended 40.000 ms, waited 0.000 ms, charge 0 nC, planned 0 nC",
      "channel 2: ended 70.000 ms, waited 40.000 ms, charge 21000 nC, planned 21000 nC",
      "channel 3: ended 50.000 ms, waited 50.000 ms, charge 0 nC, planned 80000 nC",
      "supply: peak 900 uA, no waits from 2400 uA",
    ])
  })
}

test "a group gives up its current as it needs less, and other headings are ignored"
    with scenarios {
  with_tool(() => {
    write_file(
      "a.csv",
      """
        current_ua,duration_ms,joined,note
        200,10,,"seed, gently"
        800,10,yes,"2"" disc"
        -250,40,yes,
        """,
    )
    write_file("b.csv", "current_ua,duration_ms,join\n700,10,\n900,10,yes\n")
    expect run_command("--rehearse --limit 1000 --patience 50ms a.csv b.csv") == exited(0, [
      "channel 1: 3 ran, 0 skipped, finished",
      "channel 2: 2 ran, 0 skipped, finished",
      "channel 1: ended 60.000 ms, waited 0.000 ms, charge 0 nC, planned 0 nC",
      "channel 2: ended 70.000 ms, waited 50.000 ms, charge 16000 nC, planned 16000 nC",
      "supply: peak 950 uA, no waits from 1700 uA",
    ])
  })
}

test "a cutoff frees all that its group held" with scenarios {
  with_tool(() => {
    write_marked_program("a.csv", "60000,20, 70000,1000,yes -90000,10,yes")
    write_program("b.csv", "20000,10")
    expect run_command("--rehearse --limit 100000 --patience 1s --cutoff 6000 a.csv b.csv")
      == exited(1, [
        "channel 1: 1 ran, 0 skipped, cut off",
        "channel 2: 1 ran, 0 skipped, finished",
        "channel 1: ended 144.642 ms, waited 0.000 ms, charge 9924940 nC, planned 70300000 nC",
        "channel 2: ended 154.642 ms, waited 144.642 ms, charge 200000 nC, planned 200000 nC",
        "supply: peak 90000 uA, no waits from 110000 uA",
      ])
  })
}

test "a pair's second half is skipped with its first" with scenarios {
  with_tool(() => {
    write_program("a.csv", "700,60")
    write_marked_program("b.csv", "600,20, -600,20,yes 200,5,no")
    expect run_command("--rehearse --limit 1000 --patience 50ms --out out a.csv b.csv")
      == exited(0, [
        "channel 1: 1 ran, 0 skipped, finished",
        "channel 2: 1 ran, 2 skipped, finished",
        "channel 1: ended 60.000 ms, waited 0.000 ms, charge 42000 nC, planned 42000 nC",
        "channel 2: ended 55.000 ms, waited 50.000 ms, charge 1000 nC, planned 1000 nC",
        "supply: peak 900 uA, no waits from 1300 uA",
      ])

    expect read_file("out/log.csv") == """
      time_ms,channel,step,event,requested_ua,waited_ms,supply_reserved_ua
      0.000,2,1,waiting,600,0.000,700
      50.000,2,1,skipped,600,50.000,700
      50.000,2,2,skipped,-600,0.000,700

      """
    expect columns("out/channel-2.csv", [0, 1, 2, 3, 4, 5, 6]) == [
      "1 skipped 600 0 50.000 50.000 50.000",
      "2 skipped -600 0 0.000 50.000 50.000",
      "3 ran 200 200 0.000 50.000 55.000",
    ]
  })
}

test "a real run keeps one group whole, and skips another whole" with scenarios {
  with_tool(() => {
    write_marked_program("a.csv", "600,400, 0,200,yes -600,400,yes")
    write_program("b.csv", "0,200 700,1800")
    write_marked_program("c.csv", "100,50, -1100,50,yes 100,50,")
    expect run_command("--limit 1000 --patience 1200ms --out out a.csv b.csv c.csv") == exited(0, [
      "channel 1: 3 ran, 0 skipped, finished",
      "channel 2: 2 ran, 0 skipped, finished",
      "channel 3: 1 ran, 2 skipped, finished",
    ])

    expect log_events()[1..] == [
      "2 2 waiting 700 600",
      "2 2 granted 700 700",
      "3 1 skipped 100 700",
      "3 2 skipped -1100 700",
    ]
  })
}

test "a channel that's cut off doesn't hold up a pair that fits beside it" with scenarios {
  with_tool(() => {
    write_program("a.csv", "600,5000 100,10")
    write_program("b.csv", "400,50 -400,50")
    expect run_command("--limit 1000 --cutoff 60 --out results a.csv b.csv") == exited(1, [
      "channel 1: 0 ran, 0 skipped, cut off",
      "channel 2: 2 ran, 0 skipped, finished",
    ])
  })
}

test "a spreadsheet's byte-order mark, blank rows, padding and notes change no step"
    with scenarios {
  with_tool(() => {
    write_program("a.csv", "800,1500")
    write_file(
      "b.csv",
      "\u{feff},,,\r\nnote, current_ua ,note,\tduration_ms\r\n"
        + "plate, 500,\"a, b\",20\r\n,,,\r\n\r\nstrip,-500,,20",
    )
    expect run_command("--rehearse --limit 1000 a.csv b.csv") == exited(0, [
      "channel 1: 1 ran, 0 skipped, finished",
      "channel 2: 1 ran, 1 skipped, finished",
      "channel 1: ended 1500.000 ms, waited 0.000 ms, charge 1200000 nC, planned 1200000 nC",
      "channel 2: ended 1520.000 ms, waited 1500.000 ms, charge -10000 nC, planned 0 nC",
      "supply: peak 800 uA, no waits from 1300 uA",
    ])
  })
}

test "a rehearsal reports a pulse that's cut off partway, and one that can't begin" with scenarios {
  with_tool(() => {
    write_program("a.csv", "1001,1 -1001,500")
    write_program("b.csv", "7000,10 9000,10")
    expect run_command("--rehearse --limit 10000 --cutoff 60 a.csv b.csv") == exited(1, [
      "channel 1: 1 ran, 0 skipped, cut off",
      "channel 2: 0 ran, 0 skipped, cut off",
      "channel 1: ended 71.185 ms, waited 0.000 ms, charge -69254 nC, planned -499499 nC",
      "channel 2: ended 0.000 ms, waited 0.000 ms, charge 0 nC, planned 160000 nC",
      "supply: peak 8001 uA, no waits from 8001 uA",
    ])
  })
}

test "a heading with a zero-width space is another heading, and is ignored" with scenarios {
  with_tool(() => {
    write_file("a.csv", "current_ua,duration_ms,joined\u{200b}\n600,20,\n-600,20,yes\n")
    write_program("b.csv", "700,100")
    expect run_command("--rehearse --limit 1000 --patience 50ms a.csv b.csv") == exited(0, [
      "channel 1: 1 ran, 1 skipped, finished",
      "channel 2: 1 ran, 0 skipped, finished",
      "channel 1: ended 70.000 ms, waited 50.000 ms, charge 12000 nC, planned 0 nC",
      "channel 2: ended 120.000 ms, waited 20.000 ms, charge 70000 nC, planned 70000 nC",
      "supply: peak 700 uA, no waits from 1300 uA",
    ])
  })
}

test "two columns for joining are reported with their file and line" with scenarios {
  with_tool(() => {
    write_program("a.csv", "600,20")
    write_file("b.csv", "joined,current_ua,duration_ms,joined\nno,500,20,no\n")
    expect run_command("--limit 1000 --out results a.csv b.csv")
      == refused("b.csv: two columns have the same name, on line 1")
  })
}

test "a rehearsal takes at most eight programs" with scenarios {
  with_tool(() => {
    write_program("a.csv", "100,10")
    expect run_command("--rehearse --limit 1000" + " a.csv".repeat(9))
      == refused("PROGRAM: must be one to eight files (see --help)")
  })
}

test "a step that outlasts the clock is too large to rehearse" with scenarios {
  with_tool(() => {
    write_program("a.csv", "100,1152921504606847")
    expect run_command("--rehearse --limit 1000 a.csv") == refused(
      "too large to rehearse exactly: "
        + "with no waits, it would last 2^60 microseconds (about 36,000 years) or more"
    )
  })
}

test "a folder that can't be made gives exit code 3" with scenarios {
  with_tool(() => {
    write_program("a.csv", "100,10")
    result = run_command("--limit 1000 --out a.csv/results a.csv")
    expect result.exit_code == 3 and result.stdout == ""
    expect result.stderr.starts_with("current-budget: a.csv/results: ")
  })
}
