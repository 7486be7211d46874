import cli
import io
import sockets
import system
import ./cells { Cells, Millivolts, Rack }
import ./channel { Settings, Summary }
import ./output { NotEmpty, Output }
import ./program { Step }
import ./pulse
import ./records { Recorder }
import ./supply { Ledger, Microamps, Supply }

// A cell draws current only in a pulse that a reservation has paid for.
claim never uses Cells.switch_on except [pulse.spend]

// Current is asked for only by a step, so `run_step`'s claims cover every request.
claim never uses Supply.try_reserve except [channel.run_step]
claim never uses Supply.join_line except [channel.run_step]

// There's one supply, and its limit is the one that the user gave.
claim before Ledger.new(limit) {
  not Ledger.new called
    and any cli.read<Options>(_, _, _, _, _) returned options { limit == options.limit }
}

// The channels run with the user's patience and cutoff.
claim before channel.run_all(_, settings) {
  any cli.read<Options>(_, _, _, _, _) returned options {
    settings.patience == options.patience and settings.cutoff == options.cutoff
  }
}

// Runs up to eight pulse programs at once on model cells that share one supply.
data Options {
  programs: ProgramFiles,   // a CSV file for each channel, with current_ua and duration_ms
  limit: Microamps,         // the most current that the supply can give
  out: cli.File,            // a new or empty folder for the traces and the log
  patience: Duration = 1s,  // how long a pulse waits for headroom before it's skipped
  cutoff: Millivolts?,      // end a channel whose cell passes this potential, of either sign
}

Options is cli.Cli {
  programs as "PROGRAM",
  limit as "--limit MICROAMPS",
  out as "--out FOLDER",
  cutoff as "--cutoff MILLIVOLTS"
}

type ProgramFiles = List<cli.File>
  where 1 <= it.size <= supply.channel_count, "must be one to eight files"

const channel_cut_off: u8 = 1
const bad_input: u8 = 2
const lost_output: u8 = 3

type Failure { exit_code: u8, message: Text }

fn read_program(file: cli.File) -> List<Step> {
  text = io.read_text(file.path()) catch e {
    fail Failure { exit_code: bad_input, message: e.unquoted() }
  }

  program.parse(text) catch e {
    fail Failure { exit_code: bad_input, message: "{file.text()}: {e}" }
  }
}

fn create_output(folder: cli.File, channels: Int) -> Output {
  Output.create(folder.path(), channels) catch e {
    fail match e {
      NotEmpty(_) => Failure { exit_code: bad_input, message: "{folder.text()}: isn't empty" }
      io.Error(error) => Failure { exit_code: lost_output, message: error.unquoted() }
    }
  }
}

fn report(exit_code: u8, message: Str) -> u8 {
  io.report(exit_code, "current-budget: {system.unquoted_line(message)}")
}

fn print_counts(summaries: [Summary]) {
  var text = ""
  for index, summary in summaries {
    counts = "{summary.ran} ran, {summary.skipped} skipped"
    text.add("channel {index + 1}: {counts}, {summary.ending.text()}\n")
  }

  as_cleanup(() => io.write_stdout(text))
}

// Prints a line for each channel, and returns the exit code for the worst ending.
fn report_channels(summaries: [Summary]) -> u8 {
  claim result
    == if io.write_stdout failed _ or summaries.any(summary => summary.ending is :write_failed(_)) {
      3
    } else if summaries.any(summary => summary.ending is :cut_off) {
      1
    } else {
      0
    }

  var exit_code: u8 = 0
  print_counts(summaries) catch e { exit_code = report(lost_output, e.unquoted()) }
  for index, summary in summaries {
    match summary.ending {
      :finished | :stopped => {}
      :cut_off => exit_code = max(exit_code, channel_cut_off)
      :write_failed(message) => exit_code = report(lost_output, "channel {index + 1}: {message}")
    }
  }

  exit_code
}

fn run(options: Options) -> u8 {
  // The channels' exit code is passed on, and only once the files are safely on the disk.
  claim if succeeds {
    last report_channels returned code and code == result and Output.sync returned _
  }

  claim before Output.sync(_) { channel.run_all returned _ }
  claim before report_channels(reported) {
    any channel.run_all(_, _) returned summaries { reported == summaries }
  }

  // Any code but 3 means that the summary was written, and nothing is printed in a way that could
  // hide a failure.
  claim if succeeds and result != 3 { io.write_stdout returned _ and io.write_stdout never failed }
  claim never uses Console.print except [io.write_stdout]

  // Each file gives one program, which runs just as it was parsed.
  claim before channel.run_all(programs, _) {
    programs.size == options.programs.size and every steps in programs {
      any program.parse(_) returned parsed { parsed == steps }
    }
  }

  // Every program is read first, so that a mistake in one is found before any current flows.
  programs = options.programs.map(file => read_program(file))
  files = create_output(options.out, programs.size)

  summaries = with Supply = Ledger.new(options.limit),
      Cells = Rack.new(Clock.monotonic()),
      Recorder = files {
    channel.run_all(programs, Settings { patience: options.patience, cutoff: options.cutoff })
  }

  exit_code = report_channels(summaries)
  as_cleanup(() => files.sync()) catch e {
    fail Failure { exit_code: lost_output, message: e.unquoted() }
  }

  exit_code
}

fn main() -> u8 {
  options = cli.read<Options>("current-budget") catch e { return cli.report(e) }
  (exit_code, received) = sockets.until_signal([:int, :term, :hup], 5s, () => {
    run(options) catch failure { report(failure.exit_code, failure.message) }
  })

  if received is some(signal) { Signals.exit_with_signal(signal) }
  exit_code
}
