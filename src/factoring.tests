import io
import system { FakeDisk }
import ./fingerprints
import ./records
import ./samples { cantilever, equations_of, factor_in_memory, tangle }

with Fs, Disk, FileInfo, FileControl = FakeDisk.new()

// One run of the program's factoring. It returns the blocks that it found unfinished.
fn run(path: Path, design: Str, most: Size? = none) -> List<Int> {
  equations = equations_of(design)
  work = work_file.open(path, equations)
  states = recover(work, equations)
  _ = advance(work, equations, states, most)
  unfinished(states)
}

fn expect_same_as_fresh(design: Str) {
  io.remove("fresh")
  _ = run("fresh", design)
  expect Fs.files["work"] == Fs.files["fresh"]
}

test "the file ends up holding the factor" {
  design = tangle(4, 30)
  equations = equations_of(design)
  expect run("work", design) == [0, 1, 2, 3]

  work = work_file.open("work", equations)
  for index, block in factor_in_memory(equations) { expect work.read(index, :factored) == block }
}

test "a finished file isn't written again" {
  _ = run("work", cantilever(20))
  writes = Disk.write_at.calls.size
  expect run("work", cantilever(20)).is_empty() and Disk.write_at.calls.size == writes
}

test "coefficients aren't written again after a pause, or after a stop that left a staged block" {
  design = cantilever(30)
  equations = equations_of(design)
  is_paused = each(true, false)
  _ = run("work", design, most: 0)
  if not is_paused {
    work_file.open("work", equations).commit(factor_in_memory(equations)[0])
  }

  writes = Disk.write_at.calls.size
  _ = run("work", design, most: 0)
  expect Disk.write_at.calls.size == writes + if is_paused { 0 } else { 1 }
}

test "each installment starts where the last one stopped" {
  design = cantilever(30)
  expect run("work", design, most: 0) == [0, 1, 2, 3]
  expect run("work", design, most: 1) == [0, 1, 2, 3]
  expect run("work", design, most: 2) == [1, 2, 3]
  expect run("work", design, most: 2) == [3]
  expect_same_as_fresh(design)
}

test "after a change, only the blocks that it affects are redone" {
  design = cantilever(32)
  (changed, redone) = each(
    (design.replace("J20 glulam deck", "J20 glulam heavy"), "[2, 3]"),
    ("{design}beam stay J2 J12 glulam deck pinned", "[0, 1, 2, 3]"),
    ("{design}load J5 y 3", "[]"),
    (cantilever(41), "[3, 4, 5]"),
    (cantilever(12), "[1]"),
  )

  _ = run("work", design)
  expect "{run("work", changed)}" == redone
  expect_same_as_fresh(changed)
}

test "a finished span beyond the change is kept" {
  design = "{cantilever(33)}support J17 x y z rx ry rz\n"
  changed = design.replace("J2 glulam deck", "J2 glulam heavy")
  _ = run("work", design)
  expect run("work", changed) == [0, 1]
  expect_same_as_fresh(changed)
}

test "a damaged block is the only one that's redone" {
  _ = run("work", cantilever(24))
  Fs.files["work"][Fs.files["work"].size / 2] ^= 1
  expect run("work", cantilever(24)) == [1]
  expect_same_as_fresh(cantilever(24))
}

test "damage in the header's page is mended, and no block is redone" {
  _ = run("work", cantilever(16))
  at = each("bridge work file, format 1\n".size, 2000, 4095)
  Fs.files["work"][at] = 0xff
  expect run("work", cantilever(16)).is_empty()
  expect_same_as_fresh(cantilever(16))
}

test "a design with no blocks leaves the same bytes in a used file as in a new one" {
  _ = run("work", cantilever(16))
  expect run("work", Variant.all_held.design()).is_empty()
  expect_same_as_fresh(Variant.all_held.design())
}

test "a table that can't be factored stops at the same bytes each time" {
  design = "{cantilever(20)}joint loose 3.1 0 0\n"
  expect run("work", design) fails cholesky.WeakPivot { equation: 72 }
  first = copy Fs.files["work"]
  expect run("work", design) fails cholesky.WeakPivot { equation: 72 }
  expect Fs.files["work"] == first
  expect first.size == records.page_size + equations_of(design).shapes.sum(it => records.size(it))
}

test "if lost bytes can't be cut off at all, the next run writes them again" {
  design = cantilever(16)
  equations = equations_of(design)
  {
    work = work_file.open("work", equations)
    Disk.failing_syncs = 1
    for _ in 0..3 { Disk.truncate_and_reopen.answer_next(:failed(:other)) }
    expect work.assemble(equations, [0, 1]) fails io.Error { .. }
  }

  _ = run("work", design)
  Disk.drop_cache()
  expect run("work", design).is_empty()
  expect_same_as_fresh(design)
}

// What the file may hold when a run of `clamped_spans` begins.
type Past = nothing | paused | finished | damaged_padding | shorter | other_first_span | stayed

// Each span has two blocks, and the clamp makes the second span independent of the first.
fn clamped_spans() -> Text { "{cantilever(26)}support J17 x y z rx ry rz\n" }

fn Past.arrange(self) {
  design = clamped_spans()
  _ = match self {
    :nothing => return
    :paused => run("work", design, most: 1)
    :finished | :damaged_padding => run("work", design)
    :shorter => run("work", cantilever(12))
    :other_first_span => run("work", design.replace("J2 glulam deck", "J2 glulam heavy"), most: 3)
    :stayed => run("work", "{design}beam stay J2 J20 glulam deck pinned")
  }

  if self is :damaged_padding {
    file = io.open_to_write("work")
    file.write_at(100, "damage")
    file.sync()
  }
}

// A run that stops at one of its changes to the disk, and cuts nothing off if that's a sync, as if
// it were killed just then.
fn run_to_failure(design: Str, changes: Int) {
  Disk.failing_changes = [changes]
  for _ in 0..3 { Disk.truncate_and_reopen.answer_next(:failed(:other)) }
  _ = run("work", design) catch _ { [] }
  Disk.failing_changes = []
}

// The blocks whose results read back from their places.
fn finished_blocks(design: Str) -> List<Int> {
  equations = equations_of(design)
  prints = fingerprints.of_blocks(equations)
  contents = Fs.files.get("work") else return []
  var finished = List<Int>(), offset = records.page_size
  for index, shape in equations.shapes {
    record = contents.slice(offset, offset + records.size(shape)) else break
    if records.state_of(record, shape, prints[index]) == :factored { finished.push(index) }
    offset += records.size(shape)
  }

  finished
}

// The run that follows the failures may pause, and leave coefficients as well as results.
fn check_failures(past: Past, failures: [Int], most: Size?) {
  design = clamped_spans()
  past.arrange()
  for changes in failures { run_to_failure(design, changes) }

  finished = finished_blocks(design)
  expect run("work", design, most).all(index => not finished.has(index))
  left = copy Fs.files["work"]
  Disk.restart(0)
  expect Fs.files["work"] == left

  if most is not none { _ = run("work", design) }
  expect_same_as_fresh(design)
}

test "whichever write a failed sync loses, one more run puts it on the disk and keeps the rest" {
  check_failures(each(Past.all), [each(0..36)], most: each(none, 0))
}

// The first span's coefficients lie before a finished block, so the cut after that spares them.
test "lost coefficients stay in doubt until they're safe, wherever the next run stops" {
  check_failures(:other_first_span, [each(0..12), each(0..12)], most: 0)
}

// How many of a run's changes to the disk succeed before one fails, or the power does.
type DiskChanges = Int where 0 <= it <= 30

type Failures = List<DiskChanges> where it.size <= 4

test "lost writes are mended even if the runs that mend them fail too" (
  past: Past,
  failures: Failures,
  pauses: Bool,
) {
  check_failures(past, failures.map(changes => Int(changes)), most: if pauses { 0 } else { none })
}

// This file isn't a fresh run's, so it's compared with a copy that nothing interrupts.
test "an unstable design keeps a finished span beyond its weak block, even through a power cut" {
  design = "{cantilever(33)}support J17 x y z rx ry rz\n"
  limp = design
    .replace("beam B9 J8 J9 glulam deck", "beam B9 J8 J9 glulam deck pinned")
    .replace("beam B17 J16 J17 glulam deck", "")
  _ = run("work", design)
  _ = run("calm", design)
  expect run("calm", limp) fails cholesky.WeakPivot { .. }

  Disk.power_loss_after = each(0..12)
  _ = run("work", limp) catch _ { [] }
  Disk.restart(each(0..3))
  expect run("work", limp) fails cholesky.WeakPivot { .. }
  expect Fs.files["work"] == Fs.files["calm"]
  expect run("work", design) == [0, 1]
}

// The blocks whose factored records have been written in their places or in the stage.
fn records_written(equations: Equations, to_stage: Bool) -> List<Int> {
  stage = records.page_size + equations.shapes.sum(shape => records.size(shape))
  prints = fingerprints.of_blocks(equations)
  Disk.write_at.calls
    .filter(call => call.result is :done and (call.args.at == stage) == to_stage)
    .filter_map(call => equations.shapes.find_where(shape => {
      records.state_of(call.args.data, shape, prints[shape.index]) == :factored
    }))
}

test "however often the power fails, no update is repeated once it has touched its block" {
  design = cantilever(16)
  equations = equations_of(design)
  for changes in [each(0..18), each(0, 2, 3, 4, 6)] {
    touched = records_written(equations, to_stage: false)
    staged_before = records_written(equations, to_stage: true).size
    Disk.power_loss_after = changes
    _ = run("work", design) catch _ { [] }
    expect records_written(equations, to_stage: true)[staged_before..]
      .all(index => not touched.has(index))
    Disk.restart(changes + each(0, 5))
  }

  touched = records_written(equations, to_stage: false)
  expect run("work", design).all(index => not touched.has(index))
  expect_same_as_fresh(design)
}

// These make blocks grow, shrink, move and change in place.
type Variant = plain | heavy_root | heavy_tip | stayed | longer | shorter | all_held

fn Variant.design(self) -> Text {
  match self {
    :plain => cantilever(20)
    :heavy_root => cantilever(20).replace("J1 glulam deck", "J1 glulam heavy")
    :heavy_tip => cantilever(20).replace("J20 glulam deck", "J20 glulam heavy")
    :stayed => "{cantilever(20)}beam stay J2 J14 glulam deck pinned"
    :longer => cantilever(26)
    :shorter => cantilever(10)
    :all_held => "{cantilever(1)}support J1 x y z rx ry rz"
  }
}

type History = List<(Variant, DiskChanges, u8)> where it.size <= 5

test "whatever was changed or cut off before, the file ends like a fresh one" (
  history: History,
  last: Variant,
) {
  for (variant, changes, loss) in history {
    Disk.power_loss_after = changes
    _ = run("work", variant.design()) catch _ { [] }
    Disk.restart(loss)
  }

  _ = run("work", last.design())
  expect_same_as_fresh(last.design())
}
