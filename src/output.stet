// Writes the traces and the log as CSV files. Each row is written as it happens, so that a long run
// can be watched, and one that's killed leaves what it had done.
import io
import ./records { Event, Recorder, TraceRow }

const log_header = "time_ms,channel,step,event,requested_ua,waited_ms,supply_reserved_ua\n"

const trace_header =
  "step,outcome,requested_ua,drawn_ua,waited_ms,start_ms,end_ms,start_mv,end_mv\n"

pub type NotEmpty {}

pub type Output {
  folder: Path,
  log_file: io.File,
  trace_files: List<io.File>,
  start: MonotonicTime,  // The rows' times count from this.
}

// The folder has to be new or empty, so that a run can't overwrite a program or an earlier result.
// With no `start`, the rows' times count from when the files are ready.
pub fn Output.create(folder: Path, channels: Int, start: MonotonicTime? = none) -> Output {
  io.make_folders(folder)
  if not io.list_names(folder).is_empty() { fail NotEmpty {} }

  // If two runs start in one folder at once, only one of them can create the log.
  log_file = create_table("{folder}/log.csv", log_header)
  var trace_files = List<io.File>()
  for number in 1..=channels {
    trace_files.push(create_table("{folder}/channel-{number}.csv", trace_header))
  }

  Output { folder, log_file, trace_files, start: start else Clock.monotonic() }
}

pub fn Output.sync(self) {
  @log_file.sync()
  for file in @trace_files { file.sync() }
  io.sync(@folder)
}

pub Output is Recorder {
  fn trace(self, row: TraceRow) fails io.Error {
    add_row(@trace_files[row.place.channel], [
      "{row.place.number}",
      row.outcome.name,
      "{row.place.demand.current}",
      "{row.reading.drawn}",
      ms_text(row.waited),
      ms_text(row.reading.start - @start),
      ms_text(row.reading.end - @start),
      row.reading.start_mv.to_fixed(3),
      row.reading.end_mv.to_fixed(3),
    ])
  }

  fn log(self, event: Event) fails io.Error {
    add_row(@log_file, [
      ms_text(event.at - @start),
      "{event.place.channel + 1}",
      "{event.place.number}",
      event.kind.name,
      "{event.place.demand.current}",
      ms_text(event.waited),
      "{event.supply_reserved}",
    ])
  }
}

fn create_table(path: Path, header: Str) -> io.File {
  file = io.create_new(path, replacing: none)
  file.add(header)
  file
}

// Every cell is a number or a fixed word, so none needs quotes.
fn add_row(file: io.File, cells: [Text]) {
  size = file.size()
  file.write_at(size, cells.join(",") + "\n") catch e {
    // Half a row would run into the next one that another channel logs.
    file.resize(size) catch _ {}  // `e` is the failure to report.
    fail e
  }
}

pub fn ms_text(time: Duration) -> Text {
  require time >= 0s

  "{time.ms()}.{(time.micros() % 1000).zero_pad(3)}"
}
