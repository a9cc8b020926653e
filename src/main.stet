// bridge DESIGN WORK [--case NAME] [--max-blocks N]
import cli
import io
import system { Disk }
import ./blocks { State, height }
import ./cholesky
import ./design { Design }
import ./design_file
import ./equations { Equations, Unknown }
import ./factoring
import ./loose_moments
import ./report
import ./results
import ./stability
import ./work_file { WorkFile }

// No block is updated twice in a run, or at all if the file already had its result.
claim before factoring.update_block(_, _, index) {
  factoring.recover returned _
    and not factoring.was_found_finished(index)
    and not factoring.update_block(index: index) called
}

claim never uses cholesky.update except [factoring.update_block]

// Coefficients are only written where the file had nothing to keep, and before any update. The same
// goes for the blocks that are cut off to make way for them.
claim before WorkFile.assemble(_, _, indexes) {
  not factoring.update_block called
    and every index in indexes { factoring.was_found_missing(index) }
}

claim before WorkFile.cut_off(_, first) {
  not factoring.update_block called
    and every index: Int { index < first or not factoring.was_found_finished(index) }
}

// Figures are only worked out once every block has been found finished, or has been updated.
claim before results.find(equations, _) {
  every index in 0..equations.shapes.size {
    factoring.was_found_finished(index) or factoring.update_block(index: index) returned _
  }
}

claim never uses files except [files.read, work_file.open, factoring.recover, factoring.advance]

// One file is opened for writing, and it's only changed under its lock, and if it's a work file.
claim before io.open_to_write(_, _, _) { not io.open_to_write called }
claim before io.File.write_at(_, _, _) { work_file.is_ours() }
claim before io.File.resize(_, _) { work_file.is_ours() }
claim before Disk.truncate_and_reopen(_, _) { work_file.is_ours() }

claim never uses files except [
  files.read,
  io.open_to_write,
  io.File.lock,
  io.File.write_at,
  io.File.resize,
  io.File.sync,
  Disk.truncate_and_reopen,
]

// Nothing but the report, or the help, goes to standard output.
claim never uses Stdout except [run, cli.read, cli.report]

// Finds a bridge's movements and beam forces. It keeps its progress in the file WORK, so after an
// interruption or a change to DESIGN, run the same command again.
data Options {
  design: cli.File,
  work: cli.File,
  case: cli.AnyText?,  // report only this load case, without factors or an envelope
  max_blocks: Size?,   // pause after calculating N blocks
}

Options is cli.Cli {
  design as "DESIGN", work as "WORK", case as "--case NAME", max_blocks as "--max-blocks N"
}

// The ways in which a run can end without a report.
table Exit   | code: u8 {
  unstable   | 1
  bad_design | 2
  failed     | 3
  paused     | 4
}

type Stop { exit: Exit, message: Text }

// How far a run got with factoring the table.
type Progress = finished | weak_pivot(equation: Int) | paused(next_equation: Int, blocks_left: Int)

fn run(options: Options) {
  // Figures are only printed for a structure that has passed the test of its stability.
  claim before io.write_stdout(_) { stability.check returned _ }
  claim never uses Stdout except [io.write_stdout]

  // What's printed is the report of the figures that were found for the design that was read.
  claim before io.write_stdout(printed) {
    any report.text(equations, figures) returned text {
      printed == text.bytes
        and read_design returned equations
        and results.find(equations: equations) returned figures
    }
  }

  claim if succeeds { io.write_stdout returned _ }

  // The blocks' fingerprints are that design's too.
  claim before work_file.open(_, equations) { read_design returned equations }

  equations = read_design(options.design.path(), options.case?.text())
  text = solve(equations, options) catch failure {
    fail match failure {
      stability.Mechanism(mechanism) => unstable(equations.design, mechanism.unknown)
      results.Rejected(rejected) => rejection(equations.design, rejected)
      work_file.Refusal(why) => Stop {
        exit: :failed,
        message: "{options.work.path().display()}: {why.message}",
      }
      io.Error(error) => Stop { exit: :failed, message: "{error}" }
      Stop(stop) => stop
    }
  }

  io.write_stdout(text) catch e {
    fail Stop { exit: :failed, message: "the report is incomplete: {e}" }
  }
}

fn read_design(path: Path, case: Text?) -> Equations {
  // A wrong name gets no further, so it's refused before the work file is opened.
  claim if succeeds and case is some(name) {
    Design.single_out(name: system.raw_name_bytes(name)) returned true
  }

  text = io.read_text(path) catch e { fail Stop { exit: :bad_design, message: "{e}" } }
  var design = design_file.parse(text) catch e {
    fail Stop { exit: :bad_design, message: "line {e.number}: {e.problem}" }
  }

  if design.beams.is_empty() {
    fail Stop { exit: :bad_design, message: "the design has no beams" }
  }

  if case is some(name) and not design.single_out(system.raw_name_bytes(name)) {
    fail Stop { exit: :bad_design, message: "the design has no load case named {name}" }
  }

  loose_moments.drop_canceled(edit design)
  Equations(design)
}

// The work file is unlocked when this returns, so a slow reader of the report holds nobody up.
fn solve(equations: Equations, options: Options) -> Text {
  work = work_file.open(options.work.path(), equations)
  states = factoring.recover(work, equations)
  tell(starting_point(states))

  progress = factor(work, equations, states, options.max_blocks)
  if first_obstacle(equations, progress) is some(stop) { fail stop }

  report.text(equations, results.find(equations, index => work.read(index, :factored)))
}

fn factor(work: WorkFile, equations: Equations, states: [State?], most: Size?) -> Progress {
  proved require work.is_for(equations)

  left = factoring.advance(work, equations, states, most) catch cholesky.WeakPivot(weak) {
    return :weak_pivot(weak.equation)
  }

  if left == 0 { return :finished }
  next_block = factoring.unfinished(states).last_items(left)[0]
  :paused(next_block * height, left)
}

// Chooses among a loose moment, a weak pivot and a pause. A loose moment counts as a pivot of zero,
// in the place that its equation would have, and whatever comes first in that order is reported.
// So a design gets the same verdict whether it's solved in one run or in installments.
fn first_obstacle(equations: Equations, progress: Progress) -> Stop? {
  claim (result is none) == (progress is :finished and loose_moments.first(equations) is none)

  if loose_moments.first(equations) is some(loose) {
    // Its place has been passed once the equation that follows it has been tried.
    is_passed = match progress {
      :finished => true
      :weak_pivot(tried) => loose.equations_before <= tried
      :paused(untried, _) => loose.equations_before < untried
    }

    if is_passed { return unstable(equations.design, loose.unknown) }
  }

  match progress {
    :finished => none
    :weak_pivot(equation) => unstable(equations.design, equations.unknowns[equation])
    :paused(_, left) => Stop {
      exit: :paused,
      message: "paused with {left.with_noun("block", "blocks")} to go",
    }
  }
}

fn starting_point(states: [State?]) -> Text {
  pending = factoring.unfinished(states)
  kept = (states.size - pending.size).with_commas()
  summary = "keeping {kept} of {states.size.with_noun("block", "blocks")}"
  first = pending.first() else return summary
  "{summary}, and starting at block {(first + 1).with_commas()}"
}

fn unstable(design: Design, unknown: Unknown) -> Stop {
  joint = design.joints[unknown.joint].name
  Stop {
    exit: :unstable,
    message: "the structure is unstable: next to nothing holds joint {joint} in {unknown.direction.name}",
  }
}

fn rejection(design: Design, rejected: results.Rejected) -> Stop {
  stop = match rejected.fault {
    :too_far(worst) => too_far(design, worst)
    :untrustworthy(why) => Stop {
      exit: if why is :overflow { :bad_design } else { :failed },
      message: why.message,
    }
  }

  title = design.title_of(rejected.loading) else return stop
  Stop { ..stop, message: "{title}: {stop.message}" }
}

fn too_far(design: Design, worst: results.TooFar) -> Stop {
  culprit = match worst {
    :tilt(beam) => "beam {design.beams[beam].name} tilts most"
    :turn(joint) => "joint {design.joints[joint].name} turns most"
  }

  Stop {
    exit: :unstable,
    message: "the structure is unstable because its loads move it too far: {culprit}",
  }
}

fn tell(message: Str) { Log.line("bridge: {system.unquoted_line(message)}") }

fn main() -> u8 {
  options = cli.read<Options>("bridge") catch e { return cli.report(e) }
  run(options) catch stop {
    tell(stop.message)
    return stop.exit.code
  }

  0
}
