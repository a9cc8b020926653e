// Runs that are killed, lose power or meet a failing disk.
import server/scenarios { power_loss, read_file_bytes, run_command, write_file }
import ../main { with_design }
import ../samples { cantilever, clamped_girder }

// Tries a kill, a power cut and a failing disk at each file operation of a run. Then it resumes the
// run, and compares it with one that nothing interrupted.
fn check_interruptions(replay: Str = "") {
  fresh = run_command("design fresh")
  first = simulate(replay: replay, () => run_command("design work"))
  if first.exit_code == 0 { expect first.stdout == fresh.stdout }
  expect fresh.stdout.starts_with(first.stdout)

  resumed = run_command("design work")
  expect resumed.exit_code == fresh.exit_code and resumed.stdout == fresh.stdout
  expect resumed.stderr.lines()[1..] == fresh.stderr.lines()[1..]
  power_loss()
  expect read_file_bytes("work") == read_file_bytes("fresh")
}

test "an interrupted first run ends with the same bytes" with scenarios {
  with_design(cantilever(20), () => check_interruptions())
}

test "an interrupted run after a change ends with the same bytes" with scenarios {
  stayed = "{cantilever(20)}beam stay J3 J18 glulam deck pinned"
  (before, after) = each((cantilever(20), stayed), (stayed, cantilever(20)))
  with_design(before, () => {
    expect run_command("design work").exit_code == 0
    write_file("design", after)
    check_interruptions()
  })
}

test "an interrupted run with combinations ends with the same bytes" with scenarios {
  loads = "case own\nweight glulam 5\ncase wind\nline B9 y 1\n"
  combinations = "combination a 1 own\ncombination b 1 own -2 wind"
  with_design("{clamped_girder(9)}{loads}{combinations}", () => check_interruptions())
}

test "an interrupted run of an unstable structure ends with the same verdict" with scenarios {
  with_design("{cantilever(12)}joint loose 2.9 0 0", () => check_interruptions())
}

test "an interrupted run of a design with no blocks ends with the same bytes" with scenarios {
  with_design(cantilever(1), () => {
    if each(false, true) { expect run_command("design work").exit_code == 0 }
    write_file("design", "{cantilever(1)}support J1 x y z rx ry rz")
    check_interruptions()
  })
}

test "an interrupted repair of the header's page ends with the same bytes" with scenarios {
  with_design(cantilever(1), () => {
    expect run_command("design work").exit_code == 0
    var damaged = read_file_bytes("work") else panic("the run made it")
    damaged[100] = 0xff
    write_file("work", damaged)
    check_interruptions()
  })
}

test "the same bytes survive a failed sync whose cut fails too, or is killed" with scenarios {
  cut = each(
    "error(Disk.truncate_and_reopen, 1, failed(other))",
    "crash(Disk.truncate_and_reopen, 1)",
  )
  faults = "error(Disk.sync_yielding, {each(2..=8)}, failed(other)), {cut}, "
    + "late_power_loss(after_failed_sync, 1)"
  with_design(cantilever(12), () => check_interruptions(replay: faults))
}
