// Signals, and output that can't be written: in real runs, and then in rehearsals.
import unix { SignalKind }
import server/scenarios {
  DiskFault, main_host, run_command, set_disk_fault, start_command, wait, write_file,
}
import ../main { columns, log_events, with_tool, write_program }

with scenarios

test "Ctrl-C, TERM or HUP stops a pulse and a wait, and records both" {
  (signal, exit_code) = each((SignalKind.int, 130), (SignalKind.term, 143), (SignalKind.hup, 129))
  with_tool(() => {
    process = start_command("--limit 1000 --patience 1h --out out long.csv short.csv")
    wait(3s)
    process.signal(signal)
    expect process.wait_for_exit(1s) == exit_code
    expect process.stdout()
      == "channel 1: 0 ran, 0 skipped, stopped\nchannel 2: 1 ran, 0 skipped, stopped\n"
    expect columns("out/channel-1.csv", [0, 1, 3]) == ["1 stopped 600"]
    expect columns("out/channel-2.csv", [0, 1, 3]) == ["1 ran 0", "2 stopped 0"]
    expect columns("out/log.csv", [1, 3]).sorted() == ["1 stopped", "2 stopped", "2 waiting"]
  })
}

test "a folder that can't be made gives exit code 3" {
  with_tool(() => {
    write_program("a.csv", "100,10")
    result = run_command("--limit 1000 --out a.csv/results a.csv")
    expect result.exit_code == 3 and result.stdout == ""
    expect result.stderr.starts_with("current-budget: a.csv/results: ")
  })
}

test "files that can't be created or synced give exit code 3" {
  (delay, fault) = each((0s, DiskFault.full), (1s, DiskFault.error))
  with_tool(() => {
    process = start_command("--limit 1000 --out out long.csv")
    if delay > 0s { wait(delay) }
    set_disk_fault(fault)
    expect process.wait_for_exit(1m) == 3
    expect process.stderr().starts_with("current-budget: out")
  })
}

test "a disk that fills during the run is reported" {
  with_tool(() => {
    process = start_command("--limit 1000 --out out long.csv")
    wait(1s)
    set_disk_fault(:full)
    expect process.wait_for_exit(1m) == 3
    expect process.stdout() == "channel 1: 0 ran, 0 skipped, failed to write\n"
    expect process.stderr().starts_with("current-budget: channel 1: \"out/channel-1.csv\": ")
  })
}

test "a failed write gives exit code 3, whichever other channel is cut off" {
  (programs, stdout) = each(
    (
      "short.csv late.csv",
      "channel 1: 0 ran, 0 skipped, failed to write\nchannel 2: 1 ran, 0 skipped, cut off\n",
    ),
    (
      "late.csv short.csv",
      "channel 1: 1 ran, 0 skipped, cut off\nchannel 2: 0 ran, 0 skipped, failed to write\n",
    ),
  )
  with_tool(() => {
    write_file("late.csv", "current_ua,duration_ms\n0,3000\n600,1000\n")
    process = start_command("--limit 1000 --cutoff 60 --out out {programs}")

    // The disk is full only while short.csv's first step ends.
    wait(500ms)
    set_disk_fault(:full)
    wait(1500ms)
    set_disk_fault(:ok)

    expect process.wait_for_exit(1m) == 3
    expect process.stdout() == stdout
  })
}

test "a summary that nobody reads gives exit code 3, and the files are still saved" {
  with_tool(() => {
    process = start_command("--limit 1000 --out out long.csv", has_piped_output: true)
    process.close_output()
    expect process.wait_for_exit(1m) == 3

    main_host().power_loss()
    expect columns("out/channel-1.csv", [1, 3]) == ["ran 600"]
  })
}

test "whatever fails, a run that exits with 0 has written everything" {
  with_tool(() => {
    result = simulate(() => run_command("--limit 500 --out out long.csv"))
    if result.exit_code == 0 {
      expect log_events() == ["1 1 waiting 600 0", "1 1 skipped 600 0"]
      expect columns("out/channel-1.csv", [1, 3]) == ["skipped 0"]
    }
  })
}

test "a disk that fills ends a rehearsal's channel, and no figures are printed" {
  with_tool(() => {
    write_program("many.csv", "1,1 ".repeat(100))
    write_program("one.csv", "1,1")
    main_host().edit_disk(disk => disk.free_bytes = 1000)
    result = run_command("--rehearse --limit 1000 --out out many.csv one.csv")

    ran = columns("out/channel-1.csv", [1]).size
    expect result.exit_code == 3 and 0 < ran < 100
    expect result.stdout
      == "channel 1: {ran} ran, 0 skipped, failed to write\nchannel 2: 1 ran, 0 skipped, finished\n"
  })
}

test "whatever fails, a rehearsal prints its figures only if it has saved everything" {
  with_tool(() => {
    result = simulate(() => run_command("--rehearse --limit 1000 --out out long.csv short.csv"))
    if result.exit_code == 0 { expect result.stdout.lines().size == 5 }
    if result.stdout.contains("ended") {
      main_host().power_loss()
      expect log_events() == ["2 2 waiting -500 600", "2 2 skipped -500 600"]
      expect columns("out/channel-1.csv", [1]) == ["ran"]
      expect columns("out/channel-2.csv", [1]) == ["ran", "skipped", "ran"]
    }
  })
}
