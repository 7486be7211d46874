// Helpers that run the real main on a simulated machine. The tests that use them are in command/,
// with a file for each subject.
import server/scenarios { CommandResult, read_file, write_file }

// Every test begins with these programs.
const files: List<(Str, [u8])> = [
  ("long.csv", "current_ua,duration_ms\n600,5000\n"),
  ("short.csv", "current_ua,duration_ms\n0,1000\n-500,1000\n400,1000\n"),
  ("bad.csv", "current_ua,duration_ms\n500,soon\n"),
]

pub fn with_tool(scene: fn()) { scenarios.run(main, autostart: false, files: files, scene) }

// In these two, a space separates the rows.
pub fn write_program(name: Str, rows: Str) {
  write_file(name, "current_ua,duration_ms\n" + rows.replace(" ", "\n"))
}

pub fn write_marked_program(name: Str, rows: Str) {
  write_file(name, "current_ua,duration_ms,joined\n" + rows.replace(" ", "\n"))
}

// Returns the chosen cells of each row after the header.
pub fn columns(path: Str, chosen: [Int]) -> List<Text> {
  text = read_file(path) else panic("the run should have written this")
  text.lines()[1..].map(line => {
    cells = line.split(',').list()
    chosen.map(column => cells[column]).join(" ")
  })
}

pub fn log_events() -> List<Text> { columns("out/log.csv", [1, 2, 3, 4, 6]) }

// The command printed these lines and no error.
pub fn exited(exit_code: Int, lines: [Str]) -> CommandResult {
  CommandResult { exit_code, stdout: lines.join("\n") + "\n" }
}

pub fn refused(message: Str) -> CommandResult {
  CommandResult { exit_code: 2, stderr: "current-budget: {message}\n" }
}
