fn problem_with(text: Str) -> Text {
  _ = parse(text) catch e { return "{e}" }
  "none"
}

test "a program has a step for each row that isn't blank" {
  expect parse("current_ua,duration_ms\n500,20\n\n,\n0,5\r\n-500, 20") == [
    Step { current: 500, duration_ms: 20 },
    Step { current: 0, duration_ms: 5 },
    Step { current: -500, duration_ms: 20 },
  ]
}

test "a row that only looks blank is ignored too" {
  text = each(
    "current_ua,duration_ms\n500,20\n  \n",
    "current_ua, duration_ms\n , \n500, 20\n",
    "\u{feff},\r\ncurrent_ua,duration_ms\r\n500,20\r\n",
  )
  expect parse(text) == [Step { current: 500, duration_ms: 20 }]
}

fn cells_of(step: Step) -> List<Text> {
  ["{step.current}", "{step.duration_ms}", step.joined?.name else ""]
}

test "any steps that are written out are read back the same" (steps: List<Step>) {
  rows = steps.map(step => cells_of(step).join(",") + "\n")
  expect parse("current_ua,duration_ms,joined\n" + rows.join("")) == steps
}

test "without a column for it, no step is joined" (steps: List<Step>) {
  rows = steps.map(step => "{step.current},{step.duration_ms}\n")
  parsed = parse("current_ua,duration_ms\n" + rows.join(""))
  expect parsed == steps.map(step => Step { ..step, joined: none })
  expect not parsed.any(step => step.is_joined())
}

test "only yes joins a step" {
  steps = parse("joined ,current_ua,duration_ms\nyes,1,1\nno,1,1\n,1,1\n yes ,1,1\n ,1,1\n")
  expect steps.map(step => step.is_joined()) == [true, false, false, true, false]
}

test "any other mark is a mistake, even on the first step" {
  mark = each("maybe", "Yes", "NO", "y", "true", "1", "0")
  expect problem_with("current_ua,duration_ms,joined\n\n600,20,{mark}\n")
    == "joined: must be one of the allowed values (yes, no), on line 3"
}

test "columns are found by name, and other columns are ignored" {
  expect parse("duration_ms, note, current_ua\n20, charge, 500\n")
    == [Step { current: 500, duration_ms: 20 }]
}

test "other columns may share a name" {
  expect parse("current_ua,note,duration_ms,note\n500,charge,20,short\n")
    == [Step { current: 500, duration_ms: 20 }]
}

table Filler | text: Str {
  nothing    | ""
  space      | " "
  tab        | "\t"
  comma      | ","
}

table Heading | text: Str {
  none_given  | ""
  spaces      | " "
  note        | "note"
  similar     | "current_ma"
  shorter     | "Join"
}

// Another column, and a blank row, each with the place where it goes.
type OtherColumn = (u8, Heading)
type BlankRow = (u8, List<Filler>)

fn lines_of(steps: [Step], columns: Int, others: [OtherColumn], blanks: [BlankRow]) -> List<Text> {
  var rows: List<List<Text>> = [["current_ua", "duration_ms", "joined"]]
  for step in steps { rows.push(cells_of(step)) }
  for edit row in rows { row.truncate(columns) }
  for (at, heading) in others {
    for index, edit row in rows {
      row.insert(Int(at) % (row.size + 1), if index == 0 { heading.text } else { "7" })
    }
  }

  var lines = rows.map(row => row.join(","))
  for (at, fillers) in blanks {
    lines.insert(Int(at) % (lines.size + 1), fillers.map(filler => filler.text).join(""))
  }

  lines
}

test "other columns and blank rows, wherever they are, never change the steps" (
  steps: List<Step>,
  others: List<OtherColumn>,
  blanks: List<BlankRow>,
) {
  (columns, expected) = each((3, steps), (2, steps.map(step => Step { ..step, joined: none })))
  expect parse(lines_of(steps, columns, others, blanks).join(each("\n", "\r\n"))) == expected
}

table Padding | text: Str   | is_accepted: Bool {
  nothing     | ""          | true
  spaces      | "  "        | true
  tab         | "\t"        | true
  form_feed   | "\u{c}"     | false
  vertical    | "\u{b}"     | false
  no_break    | "\u{a0}"    | false
  narrow      | "\u{202f}"  | false
  ideographic | " \u{3000}" | false
}

test "a heading that reads as one of the three names is used or refused, and never ignored" (
  capitals: List<u8>,
  before: Padding,
  after: Padding,
) {
  var headings: List<Text> = ["current_ua", "duration_ms", "joined"]
  var cells: List<Text> = ["5", "9", "yes"]
  column = each(0..3)
  name = copy headings[column]
  var letters = copy name.bytes
  for at in capitals {
    letters[Int(at) % name.size] = name.upper_ascii()[Int(at) % name.size]
  }

  typed = letters.utf8_lossy()

  // It takes the place of the exact name, or comes after it.
  is_extra = each(false, true)
  heading = before.text + typed + after.text
  if is_extra {
    headings.push(heading)
    cells.push(cells[column])
  } else {
    headings[column] = heading
  }

  text = "\n{headings.join(",")}\n{cells.join(",")}\n"
  if typed == name and before.is_accepted and after.is_accepted and not is_extra {
    expect parse(text) == [Step { current: 5, duration_ms: 9, joined: :yes }]
  } else {
    expect problem_with(text).ends_with(", on line 2")
  }
}

// Some of these notes open or close a quoted cell, and some are a whole one.
table Note | text: Str     | is_whole: Bool {
  empty    | ""            | true
  plain    | "pair"        | true
  quoted   | `"seed, 2"""` | true
  ditto    | `"`           | false
  opening  | `"as above`   | false
  closing  | `2"`          | false
  doubled  | `"2""`        | false
}

type NotedSteps = List<(Step, Note)> where it.size <= 4

test "whatever the notes are, each line gives its own step or the program is refused" (
  heading: Note,
  noted: NotedSteps,
) {
  var rows: List<List<Text>> = [["current_ua", "duration_ms", "joined"]]
  for (step, _) in noted { rows.push(cells_of(step)) }
  notes = [heading] + noted.map(((_, note)) => note)
  column = each(0..4)
  for index, edit row in rows { row.insert(column, notes[index].text) }

  text = rows.map(row => row.join(",")).join(each("\n", "\r\n", "\r"))
  steps = parse(text) catch _ {
    expect not notes.all(note => note.is_whole) or text.lines().size < rows.size
    return
  }

  expect steps == noted.map(((step, _)) => step)
}

test "a cell with a line break is reported on the line where it begins" {
  (text, line) = each(
    (`current_ua,duration_ms,"long|note"|1,1,`, 1),
    (`,|current_ua,duration_ms,"joined|"|1,1,yes`, 2),
    (`current_ua,duration_ms|1,1||"2|",2`, 4),
    (`current_ua,duration_ms,a,b|1,1,"whole","two|| lines"`, 2),
    (`current_ua,duration_ms,note|1,1,"|2,2,"quoted"`, 2),
    (`current_ua,duration_ms,note|1,1,|2,2,"`, 3),
  )
  expect problem_with(text.replace("|", each("\n", "\r\n")))
    == "a cell has a line break or an unclosed quote, on line {line}"
}

test "a CR on its own is a line break too" {
  expect problem_with("current_ua,duration_ms,note\n1,1,\"\r2,2,\"\n")
    == "a cell has a line break or an unclosed quote, on line 2"
}

test "a row is blank if every cell is empty, even in quotes, but not if it has a note" {
  expect parse("current_ua,duration_ms,note\n\"\",\"\",\"\"\n").is_empty()
  expect problem_with("current_ua,duration_ms,note\n,,rinse\n")
    == "current_ua: is empty, but must be a whole number, on line 2"
}

expect parse("current_ua,duration_ms\n").is_empty()

test "a program needs its header" {
  expect problem_with("") == "current_ua: there's no column with this name, on line 1"
  expect problem_with("500,20\n").starts_with("current_ua: there's no column with this name")
}

test "a program with two columns for its current or its duration is refused" {
  (name, space) = (each("current_ua", "duration_ms"), each("", " "))
  expect problem_with("current_ua,duration_ms,{space}{name}\n500,20,7\n")
    == "two columns have the same name, on line 1"
}

test "a mistake's line number counts the blank rows" {
  expect problem_with(",\ncurrent_ua,duration_ms\n \n\n500,\n")
    == "duration_ms: is empty, but must be a whole number, on line 5"
}

test "a program with two columns for joining is refused" {
  expect problem_with("joined,current_ua,duration_ms,{each("", " ")}joined\nno,500,20,no\n")
    == "two columns have the same name, on line 1"
}

fn problem_with_row(row: Str) -> Text { problem_with("current_ua,duration_ms\n{row}\n") }

test problem_with_row {
  "500"                     => "a row has a different number of cells than the header, on line 2"
  "500,2\""                 => "an unquoted cell contains a quote, on line 2 (put the whole cell in quotes, and double any quote inside it)"
  "1.5,20"                  => "current_ua: must be a whole number, on line 2"
  "500,0"                   => "duration_ms: must be at least 1, on line 2"
  "-9223372036854775808,20" => "current_ua: is too large, on line 2"
}
