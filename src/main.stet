// bridge DESIGN
import cli
import io
import system
import ./design_file

// Checks a bridge's design file.
data Options { design: cli.File }

Options is cli.Cli { design as "DESIGN" }

fn run(options: Options) {
  design = design_file.parse(io.read_text(options.design.path()))
  Console.print("{design.joints.size} joints and {design.beams.size} beams")
}

fn complain(exit_code: u8, message: Str) -> u8 {
  io.report(exit_code, "bridge: {system.unquoted_line(message)}")
}

fn main() -> u8 {
  options = cli.read<Options>("bridge") catch e { return cli.report(e) }
  run(options) catch failure {
    return match failure {
      design_file.BadLine(line) => complain(2, "line {line.number}: {line.problem}")
      io.Error(error) => complain(3, "{error}")
    }
  }

  0
}
