// A channel's pulse program, which is a CSV file with a row for each step.
import csv
import ./supply { Current }

pub type Milliseconds = Int where it >= 1, "must be at least 1"

pub data Step { current: Current, duration_ms: Milliseconds }

pub Step is csv.Csv { current as "current_ua" }

pub fn Step.duration(self) -> Duration { Duration.from_ms(@duration_ms) }

pub fn parse(text: Str) -> List<Step> {
  csv.decode<Step>(text, ',', csv.RecordOptions { trim_cells: true })
}
