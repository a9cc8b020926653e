// Runs that carry on after a pause, a change to the design or a run of an earlier build.
import codec
import random
import sha256
import server/scenarios { read_file_bytes, run_command, write_file }
import ../frame_model { Frame, largest }
import ../main { stopped, with_design }
import ../random_frames { Change }
import ../samples { cantilever, clamped_girder, walkway }
import ./designs { footbridge }
import ./model_checks { expect_stiffened_report_of, stiffening_for }

// Each change follows a run that was allowed this many blocks.
type Revisions = List<(Installment?, Change)> where it.size <= 4
type Installment = Int where 0 <= it <= 3

test "installments and a change end like a fresh run" with scenarios {
  with_design(cantilever(30), () => {
    expect run_command("design work --max-blocks 3")
      == stopped(4, ["keeping 0 of 4 blocks, and starting at block 1", "paused with 1 block to go"])
    write_file("design", cantilever(30).replace("J20 glulam deck", "J20 glulam heavy"))

    resumed = run_command("design work --max-blocks 2")
    expect resumed.stderr == "bridge: keeping 2 of 4 blocks, and starting at block 3\n"
    expect resumed.exit_code == 0 and resumed.stdout == run_command("design fresh").stdout
    expect read_file_bytes("work") == read_file_bytes("fresh")
  })
}

test "a lighter last beam keeps the blocks of an earlier installment" with scenarios {
  design = "{clamped_girder(18)}load J18 z -2\n"
    .replace("10000 500", "11500 650")
    .replace("rectangle 100 300", "rectangle 120 320\nsection light rectangle 100 180")
  with_design(design, () => {
    expect run_command("design work --max-blocks 2")
      == stopped(4, ["keeping 0 of 3 blocks, and starting at block 1", "paused with 1 block to go"])

    write_file("lighter", design.replace("J18 glulam deck", "J18 glulam light"))
    resumed = run_command("lighter work --max-blocks 1")
    expect resumed.stderr == "bridge: keeping 2 of 3 blocks, and starting at block 3\n"
    expect resumed.exit_code == 0 and resumed.stdout == run_command("lighter fresh").stdout
    expect resumed.stdout.contains("J18    0.000  0.000  -16.597  0.000  5.469  0.000\n")
  })
}

// It's clamped at one joint, so statics gives the reactions: the load is 13.3 m east of there, and
// 12.6 m north.
test "a bent bridge is solved, and keeps its earlier blocks when a beam changes" with scenarios {
  steps = List.filled(20, [0.7, 0.0, 0.0]) + List.filled(18, [0.0, 0.7, 0.0])
  design = "{walkway(steps)}support J0.0 x y z rx ry rz\nload J37.0 z -1\n"
  with_design(design, () => {
    first = run_command("design work")
    expect first.stdout.ends_with("J0.0   0.000  0.000  1.000  12.600  -13.300  0.000\n")

    write_file("design", design.replace("J36.0 glulam deck", "J36.0 glulam heavy"))
    resumed = run_command("design work")
    expect resumed.stderr == "bridge: keeping 27 of 29 blocks, and starting at block 28\n"
    expect resumed.stdout == run_command("design fresh").stdout
    expect read_file_bytes("work") == read_file_bytes("fresh")
  })
}

test "listing the example's beams in another order redoes no block" with scenarios {
  lines = footbridge.utf8_lossy().lines().map(line => Text(line))
  reordered = lines.filter(line => not line.starts_with("beam "))
    + lines.filter(line => line.starts_with("beam ")).sorted()
  with_design(footbridge.utf8_lossy(), () => {
    expect run_command("design work").exit_code == 0
    write_file("design", reordered.join("\n"))
    expect run_command("design work").stderr == "bridge: keeping 3 of 3 blocks\n"
  })
}

// If these bytes change, raise the format's number in work_file.stet along with this hash. That's
// not needed if only the table has changed, since the fingerprints tell tables apart.
test "the example's work file is the one that earlier builds wrote" with scenarios {
  with_design(footbridge.utf8_lossy(), () => {
    expect run_command("design work").exit_code == 0
    expect read_file_bytes("work").map(bytes => codec.hex(sha256.sha256(bytes)))
      == "c6214c2425df602370ed12be17df7b37923c3244ab9c784504be3c504a1b2420"
  })
}

test "after any changes and pauses, the report is the model's and the file is a fresh one" (
  seed: Int,
  revisions: Revisions,
) with scenarios {
  var rng = random.new(seed)
  var frame = random_frames.draw(edit rng, 30)
  var versions: List<Frame> = [frame]
  for (_, change) in revisions {
    random_frames.change(edit rng, edit frame, change)
    versions.push(frame)
  }

  // They share one factor, since a new one would spoil every block.
  factor = largest(versions.map(version => stiffening_for(version)))
  with_design(versions[0].stiffened(factor).design(), () => {
    for at, (most, _) in revisions {
      limit = most.map(blocks => " --max-blocks {blocks}") else ""
      expect run_command("design work{limit}").exit_code is 0 | 4
      write_file("design", versions[at + 1].stiffened(factor).design())
    }

    resumed = run_command("design work")
    expect_stiffened_report_of(frame, factor, resumed)
    expect resumed.stdout == run_command("design fresh").stdout
    expect read_file_bytes("work") == read_file_bytes("fresh")
  })
}
