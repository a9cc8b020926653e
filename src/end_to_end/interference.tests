// Work files that aren't what a run takes them for, or that something else uses during a run.
import sim
import server/scenarios {
  CommandResult, check_concurrent, read_file, read_file_bytes, remove_file, run_command, write_file,
}
import ../fingerprints
import ../main { stopped, with_design }
import ../records
import ../results
import ../samples { cantilever, equations_of, factor_in_memory }

// Runs the program, and calls `meddle` just before this file operation. It's none if the run ends
// first.
fn run_with_meddling(operation: Int, meddle: concurrent fn()) -> CommandResult? {
  (result, meddled) =
    sim.pause_at_file_operation(operation, 1m, () => run_command("design work"), _ => meddle())
  if meddled is none { none } else { result }
}

table Meddling    | spares_header: Bool {
  emptied         | false
  cut_in_header   | false
  short_text      | false
  long_text       | false
  cut_in_block    | true
  other_work_file | true
}

// Does what a run's message says, if it ended without a report.
fn follow_advice(result: CommandResult) -> CommandResult {
  if result.exit_code == 0 { return result }
  expect result.exit_code == 3 and result.stdout == ""
  if result.stderr.contains("remove it") { remove_file("work") }
  run_command("design work")
}

test "the design isn't taken for a work file" with scenarios {
  with_design(cantilever(1), () => {
    refusal = "design: this isn't a work file of this program, so it's left alone: "
      + "choose another, or remove it if you don't need it"
    expect run_command("design design") == stopped(3, [refusal])
    expect read_file("design") == cantilever(1)
  })
}

test "a wrong block with the right checksum and fingerprint gets no figures" with scenarios {
  equations = equations_of(cantilever(8))
  var block = copy factor_in_memory(equations)[0]
  block.columns[20][20] *= 1.0001
  with_design(cantilever(8), () => {
    expect run_command("design work").exit_code == 0
    work = read_file_bytes("work") else panic("the run made it")
    record = records.encode(block, fingerprints.of_blocks(equations)[0])
    write_file("work", concat([work[..records.page_size], record]))
    expect run_command("design work")
      == stopped(3, ["keeping 1 of 1 block", results.Untrustworthy.unbalanced.message])
  })
}

test "two runs at once act as if one came after the other" with scenarios {
  with_design(cantilever(12), () => {
    write_file("changed", cantilever(12).replace("J11 glulam deck", "J11 glulam heavy"))
    check_concurrent("design work", each("design work", "changed work"), busy: ["another run"])
  })
}

test "if the work file is emptied during a run, the message says to remove it" with scenarios {
  advice = "work: the work file was emptied or written over during this run, so remove it or "
    + "choose another, and then run it again"
  with_design(cantilever(20), () => {
    expect run_with_meddling(40, () => write_file("work", ""))
      == stopped(3, ["keeping 0 of 3 blocks, and starting at block 1", advice])
  })
}

test "whenever the work file is changed during a run, following the message gets the report"
    with scenarios {
  (meddling, operation) = (each(Meddling.all), each(1..=70))
  with_design(cantilever(12), () => {
    report = run_command("design fresh").stdout
    write_file("other", cantilever(20).replace("glulam deck", "glulam heavy"))
    expect run_command("other other.work").exit_code == 0
    other = read_file_bytes("other.work") else panic("the run made it")
    contents: List<u8> = match meddling {
      :emptied => []
      :cut_in_header => other[..10]
      :short_text => concat(["Notes"])
      :long_text => concat(["Notes\n".repeat(20_000)])
      :cut_in_block => other[..5000]
      :other_work_file => other
    }

    result = run_with_meddling(operation, () => write_file("work", contents)) else return
    expect operation < 70  // So no operation was left out.
    expect follow_advice(result).stdout == report

    // A run may finish without noticing, and then it's for the next one to say what to do.
    expect follow_advice(run_command("design work")).stdout == report
    if meddling.spares_header { expect not result.stderr.contains("remove") }
  })
}
