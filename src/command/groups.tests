// Joined steps: what a group reserves, and that it runs whole or is skipped whole.
import server/scenarios { read_file, run_command, write_file }
import ../main { columns, exited, log_events, with_tool, write_marked_program, write_program }

with scenarios

test "a joined pair keeps its current between its halves" {
  with_tool(() => {
    write_marked_program("a.csv", "600,20, -600,20,yes")
    write_program("b.csv", "700,100")
    expect run_command("--rehearse --limit 1000 --patience 50ms a.csv b.csv") == exited(0, [
      "channel 1: 2 ran, 0 skipped, finished",
      "channel 2: 1 ran, 0 skipped, finished",
      "channel 1: ended 40.000 ms, waited 0.000 ms, charge 0 nC, planned 0 nC",
      "channel 2: ended 140.000 ms, waited 40.000 ms, charge 70000 nC, planned 70000 nC",
      "supply: peak 700 uA, no waits from 1300 uA",
    ])
  })
}

test "a rest between two halves keeps their current" {
  with_tool(() => {
    write_marked_program("a.csv", "600,20, 0,5,yes -600,20,yes")
    write_program("b.csv", "700,100")
    expect run_command("--rehearse --limit 1000 --patience 50ms a.csv b.csv") == exited(0, [
      "channel 1: 3 ran, 0 skipped, finished",
      "channel 2: 1 ran, 0 skipped, finished",
      "channel 1: ended 45.000 ms, waited 0.000 ms, charge 0 nC, planned 0 nC",
      "channel 2: ended 145.000 ms, waited 45.000 ms, charge 70000 nC, planned 70000 nC",
      "supply: peak 700 uA, no waits from 1300 uA",
    ])
  })
}

test "any number of steps can be joined, even until another channel skips" {
  with_tool(() => {
    write_marked_program("a.csv", "600,10, -600,10,yes 600,10,yes -600,10,yes 0,10,yes")
    write_marked_program("b.csv", "500,5, -500,5,no")
    expect run_command("--rehearse --limit 1000 --patience 25ms a.csv b.csv") == exited(0, [
      "channel 1: 5 ran, 0 skipped, finished",
      "channel 2: 1 ran, 1 skipped, finished",
      "channel 1: ended 50.000 ms, waited 0.000 ms, charge 0 nC, planned 0 nC",
      "channel 2: ended 45.000 ms, waited 40.000 ms, charge -2500 nC, planned 0 nC",
      "supply: peak 600 uA, no waits from 1100 uA",
    ])
  })
}

test "a joined step may be larger than the one before it" {
  with_tool(() => {
    write_marked_program("a.csv", "300,30, -900,10,yes")
    write_program("b.csv", "800,20")
    expect run_command("--rehearse --limit 1000 --patience 100ms a.csv b.csv") == exited(0, [
      "channel 1: 2 ran, 0 skipped, finished",
      "channel 2: 1 ran, 0 skipped, finished",
      "channel 1: ended 40.000 ms, waited 0.000 ms, charge 0 nC, planned 0 nC",
      "channel 2: ended 60.000 ms, waited 40.000 ms, charge 16000 nC, planned 16000 nC",
      "supply: peak 900 uA, no waits from 1700 uA",
    ])
  })
}

test "a group holds its largest current from its start" {
  with_tool(() => {
    write_marked_program("a.csv", "300,30, -900,10,yes")
    write_program("b.csv", "700,30")
    write_program("c.csv", "800,100")
    expect run_command("--rehearse --limit 1000 --patience 50ms a.csv b.csv c.csv") == exited(0, [
      "channel 1: 2 ran, 0 skipped, finished",
      "channel 2: 1 ran, 0 skipped, finished",
      "channel 3: 0 ran, 1 skipped, finished",
      "channel 1: ended 40.000 ms, waited 0.000 ms, charge 0 nC, planned 0 nC",
      "channel 2: ended 70.000 ms, waited 40.000 ms, charge 21000 nC, planned 21000 nC",
      "channel 3: ended 50.000 ms, waited 50.000 ms, charge 0 nC, planned 80000 nC",
      "supply: peak 900 uA, no waits from 2400 uA",
    ])
  })
}

test "what a joined step doesn't need goes at once to the requests that fit" {
  with_tool(() => {
    write_file(
      "a.csv",
      "joined,note,duration_ms,current_ua\nno,strip,10,800\nyes,recover,40,-200\n",
    )
    write_program("b.csv", "700,20")
    write_program("c.csv", "900,10")
    expect run_command("--rehearse --limit 1000 --patience 100ms a.csv b.csv c.csv") == exited(0, [
      "channel 1: 2 ran, 0 skipped, finished",
      "channel 2: 1 ran, 0 skipped, finished",
      "channel 3: 1 ran, 0 skipped, finished",
      "channel 1: ended 50.000 ms, waited 0.000 ms, charge 0 nC, planned 0 nC",
      "channel 2: ended 30.000 ms, waited 10.000 ms, charge 14000 nC, planned 14000 nC",
      "channel 3: ended 60.000 ms, waited 50.000 ms, charge 9000 nC, planned 9000 nC",
      "supply: peak 900 uA, no waits from 2400 uA",
    ])
  })
}

test "a group gives up its current as it needs less, and other headings are ignored" {
  with_tool(() => {
    write_file(
      "a.csv",
      """
        current_ua,duration_ms,joined,note
        200,10,,"seed, gently"
        800,10,yes,"2"" disc"
        -250,40,yes,
        """,
    )
    write_file("b.csv", "current_ua,duration_ms,join\n700,10,\n900,10,yes\n")
    expect run_command("--rehearse --limit 1000 --patience 50ms a.csv b.csv") == exited(0, [
      "channel 1: 3 ran, 0 skipped, finished",
      "channel 2: 2 ran, 0 skipped, finished",
      "channel 1: ended 60.000 ms, waited 0.000 ms, charge 0 nC, planned 0 nC",
      "channel 2: ended 70.000 ms, waited 50.000 ms, charge 16000 nC, planned 16000 nC",
      "supply: peak 950 uA, no waits from 1700 uA",
    ])
  })
}

test "the mark means nothing on a first step, whose skip takes its group with it" {
  with_tool(() => {
    write_program("a.csv", "800,100")
    write_marked_program("b.csv", "500,20,yes -500,20,yes 500,20,yes")
    write_program("c.csv", "0,70 600,10")
    expect run_command("--rehearse --limit 1000 --patience 60ms a.csv b.csv c.csv") == exited(0, [
      "channel 1: 1 ran, 0 skipped, finished",
      "channel 2: 0 ran, 3 skipped, finished",
      "channel 3: 2 ran, 0 skipped, finished",
      "channel 1: ended 100.000 ms, waited 0.000 ms, charge 80000 nC, planned 80000 nC",
      "channel 2: ended 60.000 ms, waited 60.000 ms, charge 0 nC, planned 10000 nC",
      "channel 3: ended 110.000 ms, waited 30.000 ms, charge 6000 nC, planned 6000 nC",
      "supply: peak 800 uA, no waits from 1400 uA",
    ])
  })
}

test "a pair's second half is skipped with its first" {
  with_tool(() => {
    write_program("a.csv", "700,60")
    write_marked_program("b.csv", "600,20, -600,20,yes 200,5,no")
    expect run_command("--rehearse --limit 1000 --patience 50ms --out out a.csv b.csv")
      == exited(0, [
        "channel 1: 1 ran, 0 skipped, finished",
        "channel 2: 1 ran, 2 skipped, finished",
        "channel 1: ended 60.000 ms, waited 0.000 ms, charge 42000 nC, planned 42000 nC",
        "channel 2: ended 55.000 ms, waited 50.000 ms, charge 1000 nC, planned 1000 nC",
        "supply: peak 900 uA, no waits from 1300 uA",
      ])

    expect read_file("out/log.csv") == """
      time_ms,channel,step,event,requested_ua,waited_ms,supply_reserved_ua
      0.000,2,1,waiting,600,0.000,700
      50.000,2,1,skipped,600,50.000,700
      50.000,2,2,skipped,-600,0.000,700

      """
    expect columns("out/channel-2.csv", [0, 1, 2, 3, 4, 5, 6]) == [
      "1 skipped 600 0 50.000 50.000 50.000",
      "2 skipped -600 0 0.000 50.000 50.000",
      "3 ran 200 200 0.000 50.000 55.000",
    ]
  })
}

test "a real run joins steps too" {
  with_tool(() => {
    write_marked_program("a.csv", "600,400, -600,400,yes")
    write_program("b.csv", "0,200 700,1800")
    expect run_command("--limit 1000 --patience 1200ms --out out a.csv b.csv") == exited(0, [
      "channel 1: 2 ran, 0 skipped, finished",
      "channel 2: 2 ran, 0 skipped, finished",
    ])

    expect log_events() == ["2 2 waiting 700 600", "2 2 granted 700 700"]
    expect columns("out/channel-1.csv", [0, 1, 3, 4]) == ["1 ran 600 0.000", "2 ran -600 0.000"]
  })
}

test "a real run keeps one group whole, and skips another whole" {
  with_tool(() => {
    write_marked_program("a.csv", "600,400, 0,200,yes -600,400,yes")
    write_program("b.csv", "0,200 700,1800")
    write_marked_program("c.csv", "100,50, -1100,50,yes 100,50,")
    expect run_command("--limit 1000 --patience 1200ms --out out a.csv b.csv c.csv") == exited(0, [
      "channel 1: 3 ran, 0 skipped, finished",
      "channel 2: 2 ran, 0 skipped, finished",
      "channel 3: 1 ran, 2 skipped, finished",
    ])

    expect log_events()[1..] == [
      "2 2 waiting 700 600",
      "2 2 granted 700 700",
      "3 1 skipped 100 700",
      "3 2 skipped -1100 700",
    ]
  })
}
