// What the command accepts and refuses: options, the --out folder, programs, and sizes to rehearse.
import server/scenarios { read_file, run_command, start_command, wait, write_file }
import ../main { columns, exited, refused, with_tool, write_marked_program, write_program }

with scenarios

test "a bad command line is refused" {
  (arguments, problem) = each(
    ("--limit 1000 --out out", "PROGRAM"),
    ("--limit 1000 --out out" + " long.csv".repeat(9), "must be one to eight files"),
    ("--limit=-1 --out out long.csv", "can't be negative"),
    ("--limit 1000 --patience=-1s --out out long.csv", "--patience"),
    ("--out out long.csv", "--limit"),
  )
  with_tool(() => {
    result = run_command(arguments)
    expect result.exit_code == 2 and result.stderr.contains(problem)
  })
}

test "a real run still needs --out" {
  with_tool(() => {
    expect run_command("--limit 1000 long.csv") == refused("--out is needed (see --help)")
  })
}

test "a rehearsal takes at most eight programs" {
  with_tool(() => {
    write_program("a.csv", "100,10")
    expect run_command("--rehearse --limit 1000" + " a.csv".repeat(9))
      == refused("PROGRAM: must be one to eight files (see --help)")
  })
}

test "a second run doesn't overwrite the first" {
  with_tool(() => {
    first = start_command("--limit 1000 --out out long.csv")
    wait(1s)
    expect run_command("--limit 0 --out out short.csv") == refused("out: isn't empty")
    expect first.wait_for_exit(1m) == 0
    expect columns("out/channel-1.csv", [1, 3]) == ["ran 600"]
  })
}

test "a spreadsheet's byte-order mark, blank rows, padding and notes change no step" {
  with_tool(() => {
    write_program("a.csv", "800,1500")
    write_file(
      "b.csv",
      "\u{feff},,,\r\nnote, current_ua ,note,\tduration_ms\r\n"
        + "plate, 500,\"a, b\",20\r\n,,,\r\n\r\nstrip,-500,,20",
    )
    expect run_command("--rehearse --limit 1000 a.csv b.csv") == exited(0, [
      "channel 1: 1 ran, 0 skipped, finished",
      "channel 2: 1 ran, 1 skipped, finished",
      "channel 1: ended 1500.000 ms, waited 0.000 ms, charge 1200000 nC, planned 1200000 nC",
      "channel 2: ended 1520.000 ms, waited 1500.000 ms, charge -10000 nC, planned 0 nC",
      "supply: peak 800 uA, no waits from 1300 uA",
    ])
  })
}

test "a heading with a zero-width space is another heading, and is ignored" {
  with_tool(() => {
    write_file("a.csv", "current_ua,duration_ms,joined\u{200b}\n600,20,\n-600,20,yes\n")
    write_program("b.csv", "700,100")
    expect run_command("--rehearse --limit 1000 --patience 50ms a.csv b.csv") == exited(0, [
      "channel 1: 1 ran, 1 skipped, finished",
      "channel 2: 1 ran, 0 skipped, finished",
      "channel 1: ended 70.000 ms, waited 50.000 ms, charge 12000 nC, planned 0 nC",
      "channel 2: ended 120.000 ms, waited 20.000 ms, charge 70000 nC, planned 70000 nC",
      "supply: peak 700 uA, no waits from 1300 uA",
    ])
  })
}

test "a bad program stops the run before it writes anything" {
  with_tool(() => {
    expect run_command("--limit 1000 --out out long.csv bad.csv")
      == refused("bad.csv: duration_ms: must be a whole number, on line 2")
    expect run_command("--limit 1000 --out out none.csv")
      == refused("none.csv: no such file or folder")
    expect read_file("out/log.csv") is none
  })
}

test "a mark that isn't yes or no is reported with its file and line" {
  with_tool(() => {
    write_marked_program("a.csv", "600,20, -600,20,maybe")
    expect run_command("--rehearse --limit 1000 a.csv")
      == refused("a.csv: joined: must be one of the allowed values (yes, no), on line 3")
  })
}

test "ditto marks in a column of notes are reported with their file and line" {
  mode = each("--rehearse", "--out out")
  with_tool(() => {
    write_file(
      "a.csv",
      "current_ua,duration_ms,note\n600,20,pair\n-600,20,\"\n600,20,\"\n-600,20,last\n",
    )
    expect run_command("{mode} --limit 1000 --patience 50ms a.csv")
      == refused("a.csv: a cell has a line break or an unclosed quote, on line 3")
  })
}

test "a column headed Joined is reported with its file and line" {
  mode = each("--rehearse", "--out out")
  with_tool(() => {
    write_file("a.csv", "current_ua,duration_ms,Joined\n600,20,\n-600,20,yes\n")
    write_program("b.csv", "700,100")
    expect run_command("{mode} --limit 1000 --patience 50ms a.csv b.csv")
      == refused("a.csv: joined: a heading has this name with capitals or odd spaces, on line 1")
  })
}

test "two columns for joining are reported with their file and line" {
  with_tool(() => {
    write_program("a.csv", "600,20")
    write_file("b.csv", "joined,current_ua,duration_ms,joined\nno,500,20,no\n")
    expect run_command("--limit 1000 --out results a.csv b.csv")
      == refused("b.csv: two columns have the same name, on line 1")
  })
}

test "a bad program or a figure that's too large stops a rehearsal before it writes" {
  (rows, message) = each(
    ("500,0", "a.csv: duration_ms: must be at least 1, on line 2"),
    (
      "{Int.max_value()},1",
      "too large to rehearse exactly: the limit for no waits is 2^63 uA or more",
    ),
  )
  with_tool(() => {
    write_program("a.csv", rows)
    expect run_command("--rehearse --limit 1000 --out out long.csv a.csv") == refused(message)
    expect read_file("out/log.csv") is none
  })
}

test "a step that outlasts the clock is too large to rehearse" {
  with_tool(() => {
    write_program("a.csv", "100,1152921504606847")
    expect run_command("--rehearse --limit 1000 a.csv") == refused(
      "too large to rehearse exactly: "
        + "with no waits, it would last 2^60 microseconds (about 36,000 years) or more"
    )
  })
}
