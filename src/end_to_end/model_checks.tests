// Compares what the program prints with the figures of frame_model.
import server/scenarios { CommandResult, run_command }
import ../frame_model { Frame, Row, largest }
import ../main { with_design }
import ../results
import ../samples { equations_of, factor_in_memory }

pub type NodeCount = Int where 2 <= it <= 30
pub type FewNodes = Int where 2 <= it <= 12

pub fn check_against_model(frame: Frame) {
  factor = stiffening_for(frame)
  with_design(frame.stiffened(factor).design(), () => {
    expect_stiffened_report_of(frame, factor, run_command("design work"))
  })
}

// The drawn frames move too far. This is the least power of four that stiffens one enough, and such
// a factor changes no digit of the arithmetic.
pub fn stiffening_for(frame: Frame) -> F64 {
  excess = frame.excess()
  var factor = 1.0
  while largest(excess.tilts + excess.turns) > 0.99 * factor { factor *= 4.0 }
  factor
}

// A stiffened frame's report has fewer digits of its movements, so those are compared unrounded
// too.
pub fn expect_stiffened_report_of(frame: Frame, factor: F64, result: CommandResult) {
  expect_report_of(frame.stiffened(factor), result)

  equations = equations_of(frame.stiffened(factor).design())
  done = factor_in_memory(equations)
  rows = frame.report()
  for joint, movement in results.find(equations, index => done[index])[0].movements {
    for at, figure in rows[joint].figures {
      if figure is some(value) { expect (movement[at] * 1000.0 * factor).is_near(value, 6e-4) }
    }
  }
}

// Each figure has to be the model's, to the last digit that's printed.
pub fn expect_report_of(frame: Frame, result: CommandResult) {
  expect result.exit_code == 0
  expect_tables(result.stdout.split_text("\n\n").list(), frame.report())
}

pub fn expect_tables(tables: [Str], rows: [Row]) {
  lines = tables.flat_map(part => copy part.lines()[2..])
  expect lines.size == rows.size
  for at, row in rows {
    words = lines[at].words().list()
    expect words[0] == row.name and words.size == 1 + row.figures.size
    for column, figure in row.figures {
      match figure {
        some(value) => expect words[1 + column].to_float() is some(it) and it.is_near(value, 6e-4)
        none => expect words[1 + column] == "-"
      }
    }
  }
}
