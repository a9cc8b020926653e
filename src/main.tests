// Helpers for the tests in end_to_end/, which run the real main on a simulated machine. That folder
// has a file for each topic.
import server/scenarios { CommandResult, read_file_bytes, run_command, write_file }
import ./samples { cantilever }

// Runs the scene on a machine that has this text in the file `design`.
pub fn with_design(text: Str, scene: fn()) {
  scenarios.run(main, autostart: false, files: [("design", text)], scene)
}

// A run that printed no report, and these lines on standard error.
pub fn stopped(exit_code: Int, lines: [Str]) -> CommandResult {
  CommandResult { exit_code, stderr: lines.map(line => "bridge: {line}\n").join("") }
}

pub fn moved_too_far(what: Str) -> Text {
  "the structure is unstable because its loads move it too far: {what}"
}

pub fn expect_report(design: Str, expected: Str, options: Str = "") {
  with_design(design, () => {
    result = run_command("design work {options}")
    expect result.exit_code == 0 and result.stdout == expected
  })
}

// The run ends with exit code 2 and this message, and no work file is made or changed.
pub fn expect_mistake(design: Str, message: Str, options: Str = "") {
  with_design(cantilever(1), () => {
    has_work_file = each(false, true)
    if has_work_file { expect run_command("design work").exit_code == 0 }
    before = read_file_bytes("work")
    write_file("design", design)
    expect run_command("design work {options}") == stopped(2, [message])
    expect read_file_bytes("work") == before
  })
}

// The words of the first line that begins with these.
pub fn row_of(report: Str, start: [Str]) -> List<Str> {
  report.lines()
      .map(line => line.words().list())
      .first_where(words => words.first_items(start.size) == start)
    else panic("it's reported")
}
