// What a rehearsal reports and writes.
import server/scenarios { read_file, run_command, wait }
import ../main { exited, refused, with_tool, write_program }

with scenarios

test "an overnight run is rehearsed without waiting" {
  with_tool(() => {
    write_program("a.csv", "600,1800000 0,7200000 600,1800000 0,7200000")
    write_program("b.csv", "-700,1800000 0,7200000 -700,1800000 0,7200000")
    write_program("c.csv", "300,14400000")
    expect run_command("--rehearse --limit 1000 --patience 1h a.csv b.csv c.csv") == exited(0, [
      "channel 1: 4 ran, 0 skipped, finished",
      "channel 2: 4 ran, 0 skipped, finished",
      "channel 3: 1 ran, 0 skipped, finished",
      "channel 1: ended 18000000.000 ms, waited 0.000 ms, charge 2160000000 nC, planned 2160000000 nC",
      "channel 2: ended 19800000.000 ms, waited 1800000.000 ms, charge -2520000000 nC, planned -2520000000 nC",
      "channel 3: ended 14400000.000 ms, waited 0.000 ms, charge 4320000000 nC, planned 4320000000 nC",
      "supply: peak 1000 uA, no waits from 1600 uA",
    ])
  })
}

test "a rehearsal shows a skip that took half of a balanced pair" {
  with_tool(() => {
    write_program("a.csv", "800,100")
    write_program("b.csv", "500,20 -500,20")
    expect run_command("--rehearse --limit 1000 --patience 99ms a.csv b.csv") == exited(0, [
      "channel 1: 1 ran, 0 skipped, finished",
      "channel 2: 1 ran, 1 skipped, finished",
      "channel 1: ended 100.000 ms, waited 0.000 ms, charge 80000 nC, planned 80000 nC",
      "channel 2: ended 120.000 ms, waited 100.000 ms, charge -10000 nC, planned 0 nC",
      "supply: peak 800 uA, no waits from 1300 uA",
    ])
  })
}

test "in a rehearsal, a small pulse can take current that a large one was about to get" {
  with_tool(() => {
    write_program("a.csv", "500,100")
    write_program("b.csv", "500,100")
    write_program("c.csv", "1000,50")
    write_program("d.csv", "0,10 400,200")
    expect run_command("--rehearse --limit 1000 --patience 250ms a.csv b.csv c.csv d.csv")
      == exited(0, [
        "channel 1: 1 ran, 0 skipped, finished",
        "channel 2: 1 ran, 0 skipped, finished",
        "channel 3: 0 ran, 1 skipped, finished",
        "channel 4: 2 ran, 0 skipped, finished",
        "channel 1: ended 100.000 ms, waited 0.000 ms, charge 50000 nC, planned 50000 nC",
        "channel 2: ended 100.000 ms, waited 0.000 ms, charge 50000 nC, planned 50000 nC",
        "channel 3: ended 250.000 ms, waited 250.000 ms, charge 0 nC, planned 50000 nC",
        "channel 4: ended 300.000 ms, waited 90.000 ms, charge 80000 nC, planned 80000 nC",
        "supply: peak 1000 uA, no waits from 2400 uA",
      ])
  })
}

test "a rehearsal counts waits of no length, and reports an empty program" {
  with_tool(() => {
    write_program("a.csv", "300,10 700,10")
    write_program("b.csv", "-700,10 1001,5 -400,5 -300,10")
    write_program("c.csv", "")
    expect run_command("--rehearse --limit 1000 --patience 0s a.csv b.csv c.csv") == exited(0, [
      "channel 1: 2 ran, 0 skipped, finished",
      "channel 2: 2 ran, 2 skipped, finished",
      "channel 3: 0 ran, 0 skipped, finished",
      "channel 1: ended 20.000 ms, waited 0.000 ms, charge 10000 nC, planned 10000 nC",
      "channel 2: ended 20.000 ms, waited 0.000 ms, charge -10000 nC, planned -6995 nC",
      "channel 3: ended 0.000 ms, waited 0.000 ms, charge 0 nC, planned 0 nC",
      "supply: peak 1000 uA, no waits from 1701 uA",
    ])
  })
}

test "a rehearsal with --out writes the usual files, and a second one is refused" {
  with_tool(() => {
    write_program("a.csv", "800,100")
    write_program("b.csv", "500,20 -500,20")
    command = "--rehearse --limit 1000 --patience 100ms --out results a.csv b.csv"
    expect run_command(command) == exited(0, [
      "channel 1: 1 ran, 0 skipped, finished",
      "channel 2: 2 ran, 0 skipped, finished",
      "channel 1: ended 100.000 ms, waited 0.000 ms, charge 80000 nC, planned 80000 nC",
      "channel 2: ended 140.000 ms, waited 100.000 ms, charge 0 nC, planned 0 nC",
      "supply: peak 800 uA, no waits from 1300 uA",
    ])

    expect run_command(command) == refused("results: isn't empty")
    expect read_file("results/log.csv") == """
      time_ms,channel,step,event,requested_ua,waited_ms,supply_reserved_ua
      0.000,2,1,waiting,500,0.000,800
      100.000,2,1,granted,500,100.000,500

      """
    expect read_file("results/channel-2.csv") == """
      step,outcome,requested_ua,drawn_ua,waited_ms,start_ms,end_ms,start_mv,end_mv
      1,ran,500,500,100.000,100.000,120.000,5.000,14.063
      2,ran,-500,-500,0.000,120.000,140.000,4.063,-6.643

      """
  })
}

test "a rehearsal gives the same bytes whenever it's run, and however late it wakes" {
  with_tool(() => {
    outputs = ["first", "second"].map(folder => {
      wait(1234567us)
      result = simulate(only: [], () => {
        run_command(
          "--rehearse --limit 1000 --cutoff 60 --out {folder} short.csv long.csv long.csv"
        )
      })

      expect result.exit_code == 1
      tables = ["log", "channel-1", "channel-2", "channel-3"].map(name => {
        read_file("{folder}/{name}.csv") else panic("the rehearsal should have written this")
      })

      (result.stdout, tables)
    })

    expect outputs[0] == outputs[1]
  })
}
