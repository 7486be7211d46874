fn problem_with(text: Str) -> Text {
  _ = parse(text) catch e { return "{e}" }
  "none"
}

test "a program has a step for each row that isn't blank" {
  expect parse("current_ua,duration_ms\n500,20\n\n,\n0,5\r\n-500, 20") == [
    Step { current: 500, duration_ms: 20 },
    Step { current: 0, duration_ms: 5 },
    Step { current: -500, duration_ms: 20 },
  ]
}

test "a row that only looks blank is ignored too" {
  text = each(
    "current_ua,duration_ms\n500,20\n  \n",
    "current_ua, duration_ms\n , \n500, 20\n",
    "\u{feff},\r\ncurrent_ua,duration_ms\r\n500,20\r\n",
  )
  expect parse(text) == [Step { current: 500, duration_ms: 20 }]
}

test "any steps that are written out are read back the same" (steps: List<Step>) {
  rows = steps.map(step => "{step.current},{step.duration_ms}\n")
  expect parse("current_ua,duration_ms\n" + rows.join("")) == steps
}

test "a step of any length lasts as long as it says" (more_ms: u32) {
  expect Step { current: 0, duration_ms: 1 + Int(more_ms) }.duration() == 1ms + 1ms * Int(more_ms)
}

test "columns are found by name, and other columns are ignored" {
  expect parse("duration_ms, note, current_ua\n20, charge, 500\n")
    == [Step { current: 500, duration_ms: 20 }]
}

test "other columns may share a name" {
  expect parse("current_ua,note,duration_ms,note\n500,charge,20,short\n")
    == [Step { current: 500, duration_ms: 20 }]
}

expect parse("current_ua,duration_ms\n").is_empty()

test "a program needs its header" {
  expect problem_with("") == "current_ua: there's no column with this name, on line 1"
  expect problem_with("500,20\n").starts_with("current_ua: there's no column with this name")
}

fn problem_with_row(row: Str) -> Text { problem_with("current_ua,duration_ms\n{row}\n") }

test problem_with_row {
  "500"                     => "a row has a different number of cells than the header, on line 2"
  "1.5,20"                  => "current_ua: must be a whole number, on line 2"
  "500,0"                   => "duration_ms: must be at least 1, on line 2"
  "-9223372036854775808,20" => "current_ua: is too large, on line 2"
}
