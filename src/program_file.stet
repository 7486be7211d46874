// Reads a program from a CSV file, which has a row for each step.
import csv
import unicode
import ./program { Step }

const blank_row_chars = ascii_set(" \t,")

// The CSV reader skips an empty line, and still counts it in the line numbers that it reports.
fn with_blank_rows_emptied(text: Str) -> Text {
  text.lines()
    .map(line => if line.trim_chars(blank_row_chars).is_empty() { "" } else { line })
    .join("\n")
}

pub type Mistake = line_break(line: Int) | near_miss(name: Text, line: Int)

pub Mistake is Shown {
  fn text(self) -> Text {
    match self {
      :line_break(line) => "a cell has a line break or an unclosed quote, on line {line}"
      :near_miss(name, line) =>
        "{name}: a heading has this name with capitals or odd spaces, on line {line}"
    }
  }
}

// Whether a quoted cell goes on past the end of this line, or holds a CR.
fn has_broken_cell(line: Str) -> Bool {
  // Most lines needn't be parsed twice, since a closed cell has its quotes in pairs.
  if line.count(`"`) % 2 == 0 and not line.has('\r') { return false }

  // Any other mistake is reported when the rows are decoded.
  rows = csv.rows(line, ',') catch e { return e.kind is :unclosed_quote }
  rows.any(row => row.any(cell => cell.has('\r')))
}

// CSV lets a quoted cell span lines, and so two stray quotes would hide the steps between them.
fn check_lines(text: Str) {
  if text.lines().find_where(line => has_broken_cell(line)) is some(index) {
    fail Mistake.line_break(index + 1)
  }
}

// What the CSV reader's `trim_cells` removes.
const cell_padding = ascii_set(" \t")

// A heading that's nearly one of a step's own would be ignored like any other column. Those may
// share a name, but two of a step's own could disagree.
fn check_header(text: Str) {
  var reader = csv.reader(text, ',')
  if not reader.next() { return }
  for name in csv.column_names<Step>() {
    headings = reader.row.filter(heading => unicode.name_key(heading) == name)
    if headings.any(heading => heading.trim_chars(cell_padding) != name) {
      fail Mistake.near_miss(name, reader.line)
    }

    if headings.size > 1 {
      fail csv.ParseError { line: reader.line, kind: :duplicate_column }
    }
  }
}

pub fn parse(text: Str) -> List<Step> {
  rows = with_blank_rows_emptied(text)
  check_lines(rows)
  check_header(rows)

  options = csv.Options { header_rules: csv.HeaderRules { duplicate_names: :first } }
  records = csv.RecordOptions { allow_missing: ["joined"], trim_cells: true }
  csv.decode_with<Step>(rows, options, records: records)
}
