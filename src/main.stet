import cli
import io
import sockets
import system
import tasks
import ./cells { Cells, Millivolts, Rack }
import ./channel
import ./forecast
import ./output { NotEmpty, Output }
import ./program { Step }
import ./program_file
import ./pulse
import ./records { Recorder }
import ./rehearsal
import ./runs { Programs, Settings, Summary }
import ./supply { Ledger, Microamps, Supply }

// A cell draws current only in a pulse that a reservation has paid for.
claim never uses Cells.switch_on except [pulse.spend, rehearsal.Bench.begin_pulse]

// Current is asked for only by a step, so `run_step`'s claims cover every request of a real run.
claim never uses Supply.try_reserve except [channel.run_step, rehearsal.Bench.ask]
claim never uses Supply.exchange except [channel.run_step, rehearsal.Bench.end_pulse]
claim never uses Supply.join_line except [channel.run_step, rehearsal.Bench.ask]

// A real run has one supply, and its limit is the one that the user gave.
claim before Ledger.new(limit) {
  any cli.read<Options>(_, _, _, _, _) returned options {
    options.rehearse or (not Ledger.new called and limit == options.limit)
  }
}

// The channels run with the user's patience and cutoff.
claim before channel.run_all(_, settings) {
  any cli.read<Options>(_, _, _, _, _) returned options {
    settings.patience == options.patience and settings.cutoff == options.cutoff
  }
}

// Runs up to eight pulse programs at once on model cells that share one supply.
data Options {
  programs: ProgramFiles,   // a CSV file for each channel, with current_ua and duration_ms
  limit: Microamps,         // the most current that the supply can give
  out: cli.File?,           // a new or empty folder for traces and a log (required in a real run)
  patience: Duration = 1s,  // how long a pulse waits for headroom before it's skipped
  cutoff: Millivolts?,      // end a channel whose cell passes this potential, of either sign
  rehearse: Bool,           // run on an exact clock, without waiting, and report the figures
} where rehearse or out is not none, "--out is needed"

Options is cli.Cli {
  programs as "PROGRAM",
  limit as "--limit MICROAMPS",
  out as "--out FOLDER",
  cutoff as "--cutoff MILLIVOLTS"
}

type ProgramFiles = List<cli.File>
  where 1 <= it.size <= supply.channel_count, "must be one to eight files"

const channel_cut_off: u8 = 1
const bad_input: u8 = 2
const lost_output: u8 = 3

type Failure { exit_code: u8, message: Text }

fn read_program(file: cli.File) -> List<Step> {
  text = io.read_text(file.path()) catch e {
    fail Failure { exit_code: bad_input, message: e.unquoted() }
  }

  program_file.parse(text) catch e {
    fail Failure { exit_code: bad_input, message: "{file.text()}: {e}" }
  }
}

fn create_output(folder: cli.File, channels: Int, start: MonotonicTime? = none) -> Output {
  Output.create(folder.path(), channels, start) catch e {
    fail match e {
      NotEmpty(_) => Failure { exit_code: bad_input, message: "{folder.text()}: isn't empty" }
      io.Error(error) => Failure { exit_code: lost_output, message: error.unquoted() }
    }
  }
}

fn sync_files(files: Output) {
  as_cleanup(() => files.sync()) catch e {
    fail Failure { exit_code: lost_output, message: e.unquoted() }
  }
}

fn report(exit_code: u8, message: Str) -> u8 {
  io.report(exit_code, "current-budget: {system.unquoted_line(message)}")
}

fn Failure.report(self) -> u8 { report(@exit_code, @message) }

fn print_summary(summaries: [Summary], figures: Str) {
  var text = ""
  for index, summary in summaries {
    counts = "{summary.ran} ran, {summary.skipped} skipped"
    text.add("channel {index + 1}: {counts}, {summary.ending.text()}\n")
  }

  as_cleanup(() => io.write_stdout(text + figures))
}

// Prints a line for each channel and then any figures, and returns the worst ending's exit code.
fn report_channels(summaries: [Summary], figures: Str = "") -> u8 {
  claim result
    == if io.write_stdout failed _ or summaries.any(summary => summary.ending is :write_failed(_)) {
      3
    } else if summaries.any(summary => summary.ending is :cut_off) {
      1
    } else {
      0
    }

  var exit_code: u8 = 0
  print_summary(summaries, figures) catch e { exit_code = report(lost_output, e.unquoted()) }
  for index, summary in summaries {
    match summary.ending {
      :finished | :stopped => {}
      :cut_off => exit_code = max(exit_code, channel_cut_off)
      :write_failed(message) => exit_code = report(lost_output, "channel {index + 1}: {message}")
    }
  }

  exit_code
}

fn run_in_real_time(options: Options, programs: Programs, settings: Settings) -> u8 {
  // What the claims at the top allow a rehearsal, they don't allow a real run.
  claim rehearsal.Bench.begin_pulse never called and rehearsal.Bench.ask never called
  claim rehearsal.Bench.end_pulse never called

  // The channels' exit code is passed on, and only once the files are safely on the disk.
  claim if succeeds {
    last report_channels returned code and code == result and Output.sync returned _
  }

  claim before Output.sync(_) { channel.run_all returned _ }
  claim before report_channels(reported, _) {
    any channel.run_all(_, _) returned summaries { reported == summaries }
  }

  // Any code but 3 means that the summary was written.
  claim if succeeds and result != 3 { io.write_stdout returned _ and io.write_stdout never failed }

  folder = options.out else panic("only a rehearsal can go without --out")
  files = create_output(folder, programs.size)

  summaries = with Supply = Ledger.new(options.limit),
      Cells = Rack.new(Clock.monotonic()),
      Recorder = files {
    channel.run_all(programs, settings)
  }

  exit_code = report_channels(summaries)
  sync_files(files)
  exit_code
}

// Returns the channels' summaries, and whether their files were synced.
fn write_rehearsal(
  folder: cli.File,
  programs: Programs,
  limit: Microamps,
  settings: Settings,
) -> (List<Summary>, Bool) {
  // A signal that has already come is recorded in the files.
  files = as_cleanup(() => create_output(folder, programs.size, rehearsal.start))
  rehearsed = with Recorder = files { rehearsal.run(programs, limit, settings) }

  // A rehearsal's summary is still to be printed, so this failure can't end the command yet.
  sync_files(files) catch failure {
    _ = failure.report()
    return (rehearsed.summaries, false)
  }

  (rehearsed.summaries, true)
}

// A signal is only noticed at a wait, and a claim can't ask what `tasks.yield_now` returned.
fn has_signal_come() -> Bool { not tasks.yield_now() }

fn rehearse(options: Options, programs: Programs, settings: Settings) -> u8 {
  // Without --out nothing is written, and nor is it before the figures are known to fit.
  claim before Output.create(_, _, _) { options.out is not none and forecast.make returned _ }

  // No figures are printed after a failed write or a signal.
  claim before report_channels(summaries, figures) {
    figures == ""
      or (has_signal_come returned false
        and Output.sync never failed
        and not summaries.any(summary => summary.ending is :write_failed(_)))
  }

  claim if succeeds {
    last report_channels returned code and result == if Output.sync failed _ { 3 } else { code }
  }

  // The figures come first, so that one that's too large is found before anything is written.
  predicted = forecast.make(programs, options.limit, settings) catch e {
    fail Failure { exit_code: bad_input, message: "too large to rehearse exactly: {e.message}" }
  }

  (summaries, is_synced) = match options.out {
    some(folder) => write_rehearsal(folder, programs, options.limit, settings)
    none => (copy predicted.summaries, true)
  }

  is_written = is_synced and not summaries.any(summary => summary.ending is :write_failed(_))
  figures = if is_written and not has_signal_come() { predicted.report() } else { "" }
  exit_code = report_channels(summaries, figures)
  if is_synced { exit_code } else { lost_output }
}

spec fn is_as_given(options: Options, limit: Microamps, settings: Settings) -> Bool {
  limit == options.limit
    and settings.patience == options.patience
    and settings.cutoff == options.cutoff
}

fn carry_out(options: Options) -> u8 {
  // Each file gives one program, which a real run gets just as it was parsed.
  claim before channel.run_all(programs, _) {
    programs.size == options.programs.size and every steps in programs {
      any program_file.parse(_) returned parsed { parsed == steps }
    }
  }

  // A rehearsal's figures and files are both for the user's limit, patience and cutoff.
  claim before forecast.make(_, limit, settings) { is_as_given(options, limit, settings) }
  claim before rehearsal.run(_, limit, settings) {
    if forecast.make returned _ { is_as_given(options, limit, settings) }
  }

  // Nothing is printed in a way that could hide a failure.
  claim never uses Console.print except [io.write_stdout]

  // Every program is read first, so that a mistake in one is found before any current flows.
  programs = options.programs.map(file => read_program(file))
  settings = Settings { patience: options.patience, cutoff: options.cutoff }
  if options.rehearse {
    rehearse(options, programs, settings)
  } else {
    run_in_real_time(options, programs, settings)
  }
}

fn main() -> u8 {
  options = cli.read<Options>("current-budget") catch e { return cli.report(e) }
  (exit_code, received) = sockets.until_signal([:int, :term, :hup], 5s, () => {
    carry_out(options) catch failure { failure.report() }
  })

  if received is some(signal) { Signals.exit_with_signal(signal) }
  exit_code
}
