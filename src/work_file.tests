import system { FakeDisk }
import ./samples { cantilever, equations_of, factor_in_memory }

with Fs, Disk, FileInfo, FileControl = FakeDisk.new()

fn states(work: WorkFile) -> List<State?> {
  work.slots.map(slot => work.stored_state(slot.shape.index))
}

test "a block is assembled, and then replaced through the stage" {
  equations = equations_of(cantilever(16))
  work = open("work", equations)
  expect states(work) == [none, none]

  work.assemble(equations, [0, 1])
  expect work.read(1, :assembled) == equations.assemble(1)
  expect work.staged_block() is none

  factored = factor_in_memory(equations)[0]
  work.commit(factored)
  expect states(work) == [:factored, :assembled]
  expect work.read(0, :factored) == factored and work.staged_block() == factored
  expect work.read(0, :assembled) fails Refusal.changed

  work.trim()
  expect work.staged_block() is none and Fs.files["work"].size == work.stage_offset
}

test "a power cut during a commit leaves the whole coefficients or the whole result" {
  equations = equations_of(cantilever(16))
  factored = factor_in_memory(equations)[0]
  {
    work = open("work", equations)
    work.assemble(equations, [0, 1])
    Disk.power_loss_after = each(0..5)
    work.commit(factored) catch _ {}
  }

  Disk.restart(each(0..10))
  reopened = open("work", equations)
  if reopened.stored_state(0) is none {
    expect reopened.staged_block() == factored
    reopened.restore(factored)
    expect reopened.read(0, :factored) == factored
  }

  expect reopened.stored_state(1) == :assembled
}

test "what a failed sync lost isn't left to look finished" {
  equations = equations_of(cantilever(16))
  {
    work = open("work", equations)
    Disk.failing_syncs = 1
    expect work.assemble(equations, [0, 1]) fails io.Error { .. }
  }

  expect states(open("work", equations)) == [none, none]
}

type Step = assemble | stage | restore | trim

test "a failed sync cuts the file off where the unsaved bytes begin, and no earlier" {
  equations = equations_of(cantilever(24))
  factored = factor_in_memory(equations)
  work = open("work", equations)
  work.assemble(equations, [0, 1, 2])
  work.commit(factored[0])

  step = each(Step.all)
  Disk.failing_syncs = 1
  match step {
    :assemble => expect work.assemble(equations, [1, 2]) fails io.Error { .. }
    :stage => expect work.commit(factored[1]) fails io.Error { .. }
    :restore => expect work.restore(factored[1]) fails io.Error { .. }
    :trim => expect work.trim() fails io.Error { .. }
  }

  end = if step is :stage | :trim { work.stage_offset } else { work.slots[1].offset }
  expect Fs.files["work"].size == end
  expect open("work", equations).stored_state(0) == :factored
}

test "if the sync at the start of a run fails, nothing in the file is trusted" {
  equations = equations_of(cantilever(16))
  open("work", equations).assemble(equations, [0, 1])
  Disk.sync_yielding.answer_next(:done)  // The folder is synced first.
  Disk.sync_yielding.answer_next(:failed(:full))
  expect open("work", equations) fails io.Error { .. }
  expect Fs.files["work"].is_empty()
}

test "someone else's file is left alone" {
  contents = each("x", "joint A 0 0 0\n".repeat(9), "bridge work file, format 2\n", "\0".repeat(99))
  Fs.files["notes"] = copy contents.bytes
  expect open("notes", equations_of(cantilever(1))) fails Refusal.foreign
  expect Fs.files["notes"] == contents.bytes
}

test "a header that was cut short is written again" {
  Fs.files["work"] = copy each("", "bridge wo", "\0\0\0\0").bytes
  _ = open("work", equations_of(cantilever(1)))
  expect Fs.files["work"] == header.bytes
}

test "only one run has the file at a time" {
  equations = equations_of(cantilever(1))
  first = open("work", equations)
  started = Clock.monotonic()
  expect open("work", equations) fails Refusal.in_use
  expect 2s <= Clock.monotonic() - started < 2.1s
  first.trim()
}

// When earlier blocks shrink, the stage moves back to where an old record may begin.
test "coefficients that lie where the stage is aren't taken for an update's result" {
  equations = equations_of(cantilever(16))
  work = open("work", equations)
  work.assemble(equations, [0, 1])
  Fs.files["work"].extend(records.encode(equations.assemble(1), work.slots[1].fingerprint))
  expect work.staged_block() is none
}

test "a block that's damaged or cut off during a run isn't used" {
  equations = equations_of(cantilever(16))
  work = open("work", equations)
  work.assemble(equations, [0, 1])
  at = work.slots[1].offset + 100
  if each(false, true) { Fs.files["work"].truncate(at) } else { Fs.files["work"][at] ^= 1 }
  expect work.read(1, :assembled) fails Refusal.changed
}
