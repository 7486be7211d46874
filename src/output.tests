import sim
import system { FakeDisk }
import ./pulse { Reading }
import ./records { EventKind, Place }
import ./supply { Demand }

with Fs, Disk, FileInfo, FileControl = FakeDisk.new()

const place = Place { channel: 1, number: 3, demand: Demand { current: -500, amount: 600 } }

fn skip_in(output: Output) -> Event {
  Event { at: output.start + 40_250us, place, kind: :skipped, waited: 30ms, supply_reserved: 600 }
}

const skip_row = "40.250,2,3,skipped,-500,30.000,600\n"

test "each row goes to its own file, with times from the start of the run" {
  sim.sleep(1h)
  output = Output.create("out", 2)
  start = output.start + 1500us
  reading = Reading { drawn: -500, start, end: start + 20ms, start_mv: -5.0, end_mv: -14.0635001 }
  output.trace(TraceRow { place, outcome: :ran, waited: 1ms, reading })
  output.log(skip_in(output))
  output.sync()
  Disk.restart(each(0..10))

  expect io.read_text("out/channel-1.csv") == trace_header
  expect io.read_text("out/channel-2.csv")
    == trace_header + "3,ran,-500,-500,1.000,1.500,21.500,-5.000,-14.064\n"
  expect io.read_text("out/log.csv") == log_header + skip_row
}

test "the times count from a start that's given" {
  start = Clock.monotonic()
  sim.sleep(1h)
  output = Output.create("out", 2, start)
  output.log(Event { ..skip_in(output), at: start + 40_250us })
  expect io.read_text("out/log.csv") == log_header + skip_row
}

test "every kind of event is logged with its waiting time" {
  kind = each(EventKind.all)
  output = Output.create("out", 2)
  output.log(Event { ..skip_in(output), kind })
  expect io.read_text("out/log.csv") == log_header + "40.250,2,3,{kind.name},-500,30.000,600\n"
}

test "a folder that holds anything is refused" {
  io.make_folders("out")
  io.save("out/notes", "mine")
  expect Output.create("out", 1) fails NotEmpty {}
  expect io.list_names("out") == ["notes"]
}

test "a full disk leaves no half row" {
  output = Output.create("out", 2)
  Fs.free_bytes = 10
  expect output.log(skip_in(output)) fails io.Error { reason: :full, .. }

  Fs.free_bytes = 1000
  output.log(skip_in(output))
  expect io.read_text("out/log.csv") == log_header + skip_row
}

test ms_text {
  0s                          => "0.000"
  7us                         => "0.007"
  134_707us                   => "134.707"
  87_660h + 1us               => "315576000000.001"
  1_152_921_504_606_846_975us => "1152921504606846.975"
}
