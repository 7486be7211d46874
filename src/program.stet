// A channel's pulse program, which is a CSV file with a row for each step.
import csv
import unicode
import ./supply { Current, Microamps }

pub type Milliseconds = Int where it >= 1, "must be at least 1"

pub type Mark = yes | no

pub data Step { current: Current, duration_ms: Milliseconds, joined: Mark? = none }

pub Step is csv.Csv { current as "current_ua" }

pub fn Step.duration(self) -> Duration { Duration.from_ms(@duration_ms) }

// A step and all the joined steps straight after it are a group.
pub fn Step.is_joined(self) -> Bool { @joined is some(:yes) }

// Whether `later` is the step at `at`, or one of the rest of its group.
spec fn is_in_rest_of_group(steps: [Step], at: Int, later: Int) -> Bool {
  0 <= at <= later < steps.size and every each in at + 1..later + 1 { steps[each].joined == :yes }
}

pub spec fn is_largest_in_rest_of_group(steps: [Step], at: Int, amount: Int) -> Bool {
  (every later in 0..steps.size {
    if is_in_rest_of_group(steps, at, later) { steps[later].current.abs() <= amount }
  })
    and any later in 0..steps.size {
      is_in_rest_of_group(steps, at, later) and steps[later].current.abs() == amount
    }
}

proof fn largest_with_one_more(steps: [Step], at: Int, rest: Int) {
  require 0 <= at < steps.size
  require if steps.get(at + 1)?.joined == :yes {
    is_largest_in_rest_of_group(steps, at + 1, rest)
  } else {
    rest == 0
  }

  claim is_largest_in_rest_of_group(steps, at, max(steps[at].current.abs(), rest))
}

pub fn amounts_to_reserve(steps: [Step]) -> List<Microamps> {
  claim result.size == steps.size
  claim every at in 0..steps.size { is_largest_in_rest_of_group(steps, at, result[at]) }

  // A joined step never needs current that the step before it doesn't already hold.
  claim every at in 1..steps.size {
    if steps[at].joined == :yes { result[at] <= result[at - 1] }
  }

  var amounts = List<Microamps>.filled(steps.size, 0), needed_later: Microamps = 0
  for at, step in reverse steps {
    invariant needed_later == if steps.get(at)?.joined == :yes { amounts[at] } else { 0 }
    invariant every each in at..steps.size {
      is_largest_in_rest_of_group(steps, each, amounts[each])
    }

    invariant every each in at + 1..steps.size {
      if steps[each].joined == :yes { amounts[each] <= amounts[each - 1] }
    }

    proof largest_with_one_more(steps, at, needed_later)
    amounts[at] = max(step.current.abs(), needed_later)
    needed_later = if step.is_joined() { amounts[at] } else { 0 }
  }

  amounts
}

const blank_row_chars = ascii_set(" \t,")

// The CSV reader skips an empty line, and still counts it in the line numbers that it reports.
fn with_blank_rows_emptied(text: Str) -> Text {
  text.lines()
    .map(line => if line.trim_chars(blank_row_chars).is_empty() { "" } else { line })
    .join("\n")
}

pub type Mistake = line_break(line: Int) | near_miss(name: Text, line: Int)

pub Mistake is Shown {
  fn text(self) -> Text {
    match self {
      :line_break(line) => "a cell has a line break or an unclosed quote, on line {line}"
      :near_miss(name, line) =>
        "{name}: a heading has this name with capitals or odd spaces, on line {line}"
    }
  }
}

// Whether a quoted cell goes on past the end of this line, or holds a CR.
fn has_broken_cell(line: Str) -> Bool {
  // Most lines needn't be parsed twice, since a closed cell has its quotes in pairs.
  if line.count(`"`) % 2 == 0 and not line.has('\r') { return false }

  // Any other mistake is reported when the rows are decoded.
  rows = csv.rows(line, ',') catch e { return e.kind is :unclosed_quote }
  rows.any(row => row.any(cell => cell.has('\r')))
}

// CSV lets a quoted cell span lines, and so two stray quotes would hide the steps between them.
fn check_lines(text: Str) {
  if text.lines().find_where(line => has_broken_cell(line)) is some(index) {
    fail Mistake.line_break(index + 1)
  }
}

// What the CSV reader's `trim_cells` removes.
const cell_padding = ascii_set(" \t")

// A heading that's nearly one of a step's own would be ignored like any other column. Those may
// share a name, but two of a step's own could disagree.
fn check_header(text: Str) {
  var reader = csv.reader(text, ',')
  if not reader.next() { return }
  for name in csv.column_names<Step>() {
    headings = reader.row.filter(heading => unicode.name_key(heading) == name)
    if headings.any(heading => heading.trim_chars(cell_padding) != name) {
      fail Mistake.near_miss(name, reader.line)
    }

    if headings.size > 1 {
      fail csv.ParseError { line: reader.line, kind: :duplicate_column }
    }
  }
}

pub fn parse(text: Str) -> List<Step> {
  rows = with_blank_rows_emptied(text)
  check_lines(rows)
  check_header(rows)

  options = csv.Options { header_rules: csv.HeaderRules { duplicate_names: :first } }
  records = csv.RecordOptions { allow_missing: ["joined"], trim_cells: true }
  csv.decode_with<Step>(rows, options, records: records)
}
