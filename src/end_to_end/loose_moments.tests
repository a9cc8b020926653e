// Moments on joints whose beams are all pinned. Such a joint has no angle, so nothing holds them.
import random
import server/scenarios { CommandResult, run_command, write_file }
import ../main { expect_report, stopped, with_design }
import ../samples { cantilever, clamped_girder }

// The hook hangs on a pin, so it has no angle. Its equation is in the first block.
const hook = "joint hook 0.5 0 -1\nbeam tie J2 hook glulam deck pinned\nsupport hook x y\n"
const loose_hook = "the structure is unstable: next to nothing holds joint hook in ry"

const pinned_truss = """
  material m 11500 650
  section s rectangle 200 200
  joint A 0 0 0
  joint B 4 0 0
  joint C 2 0 2
  beam AC A C m s pinned
  beam BC B C m s pinned
  support A x y z
  support B x y z
  support C y

  """

fn two_cases(first: Str, second: Str) -> Text {
  "{pinned_truss}case a\nload C z -10\n{first}case b\n{second}load C x 4\n"
}

// Whole numbers below 1.7e15, whose sum is this share of the most that counts as zero.
fn moments_within(edit rng: random.Rng, share: F64) -> List<Int> {
  var amounts = List<Int>()
  for _ in 0..rng.between(1, 3) {
    (whole, part) = (rng.between(1_500_000_000_000_000, 1_600_000_000_000_000), rng.below(1 << 50))
    amounts.extend(if rng.chance(0.5) { [whole, -whole] } else { [whole, -part, part - whole] })
  }

  amounts[0] += (share * 1e-12 * F64(amounts.sum(it => it.abs()))).to_int() else panic("it's small")
  amounts
}

test "a moment on a joint that has no angle is unstable, and redoes no block" with scenarios {
  design = cantilever(20) + hook
  with_design(design, () => {
    first = run_command("design work")
    write_file("design", "{design}load hook ry 1")
    expect run_command("design work") == stopped(1, ["keeping 3 of 3 blocks", loose_hook])

    write_file("design", "{design}load hook ry 1\nload hook ry -1")
    expect run_command("design work")
      == CommandResult { stdout: first.stdout, stderr: "bridge: keeping 3 of 3 blocks\n" }
  })
}

test "a moment on a joint that has no angle counts even with a factor of zero" with scenarios {
  with_design("{clamped_girder(2)}{hook}case a\nload hook ry 1\ncombination c 0 a", () => {
    expect run_command("design work")
      == stopped(1, ["keeping 0 of 1 block, and starting at block 1", loose_hook])
  })
}

test "a loose moment in one load case keeps another from being shown" with scenarios {
  with_design("{clamped_girder(2)}{hook}case a\nload J2 z -1\ncase b\nload hook ry 1", () => {
    expect run_command("design work{each("", " --case a")}")
      == stopped(1, ["keeping 0 of 1 block, and starting at block 1", loose_hook])
  })
}

test "a loose moment is reported unless a weak pivot or a pause comes first" with scenarios {
  (line, option, exit_code, verdict) = each(
    ("joint late 0.6 0 0", "", 1, loose_hook),
    ("joint early 0.4 0 0", "", 1, loose_hook.replace("hook in ry", "early in x")),
    ("", " --max-blocks 1", 1, loose_hook),
    ("", " --max-blocks 0", 4, "paused with 3 blocks to go"),
  )

  with_design("{cantilever(20)}{hook}load hook ry 1\nload hook rz 1\n{line}", () => {
    expect run_command("design work{option}")
      == stopped(exit_code, ["keeping 0 of 3 blocks, and starting at block 1", verdict])
  })
}

test "a loose moment is reported by the first installment that gets past its place" with scenarios {
  start = "keeping 0 of 3 blocks, and starting at block 1"
  with_design("{cantilever(18)}{hook}load hook ry 1", () => {
    expect run_command("design work --max-blocks 0")
      == stopped(4, [start, "paused with 3 blocks to go"])
    expect run_command("design work --max-blocks 1") == stopped(1, [start, loose_hook])
  })
}

// J1 to J8 fill the first block, and the hook comes next. One more support moves it into that
// block.
test "a loose moment right after a finished block waits for the next installment" with scenarios {
  (line, exit_code, verdict) =
    each(("", 4, "paused with 2 blocks to go"), ("support J1 x", 1, loose_hook))
  held_hook = "{hook.replace("0.5 0 -1", "2.1 0 -1")}support hook z\n"
  with_design("{cantilever(20)}{held_hook}load hook ry 1\n{line}", () => {
    expect run_command("design work --max-blocks 1")
      == stopped(exit_code, ["keeping 0 of 3 blocks, and starting at block 1", verdict])
  })
}

// The tie is level, so nothing holds the hook in z either.
test "a weak pivot right before a loose moment is reported in its place" with scenarios {
  with_design("{cantilever(20)}{hook.replace("0.5 0 -1", "0.5 1 0")}load hook ry 1", () => {
    expect run_command("design work") == stopped(1, [
      "keeping 0 of 3 blocks, and starting at block 1",
      loose_hook.replace("in ry", "in z"),
    ])
  })
}

test "moments that cancel on a joint that has no angle get the report" with scenarios {
  expected = """
    Movements (mm, mrad)
    joint      x      y       z  rx  ry  rz
    A      0.000  0.000   0.000   -   -   -
    B      0.000  0.000   0.000   -   -   -
    C      0.000  0.000  -0.061   -   -   -

    Beam forces (kN, kNm)
    beam       N     Vy     Vz      T    My1    My2    Mz1    Mz2
    AC    -7.071  0.000  0.000  0.000  0.000  0.000  0.000  0.000
    BC    -7.071  0.000  0.000  0.000  0.000  0.000  0.000  0.000

    Reactions (kN, kNm)
    joint       x      y      z  rx  ry  rz
    A       5.000  0.000  5.000   -   -   -
    B      -5.000  0.000  5.000   -   -   -
    C           -  0.000      -   -   -   -

    """
  moments = "load C ry 1.2\nload C ry 2.4\nload C ry -3.6\n"
  expect_report("{pinned_truss}load C z -10\n{moments}", expected)
}

test "moments that cancel are left out of every loading, and of a load case by itself"
    with scenarios {
  loads = """
    case dead
    load C z -10
    load C ry 0.1
    load C ry 0.2
    load C ry -0.1
    load C ry -0.2
    case wind
    load C x 4
    load C rx 1.2
    load C rx 2.4
    load C rx -3.6
    combination full 1.35 dead 0.9 wind
    combination storm 0.8 dead 1.5 wind
    """
  whole = """
    Loading full

    Movements (mm, mrad)
    joint      x      y       z  rx  ry  rz
    A      0.000  0.000   0.000   -   -   -
    B      0.000  0.000   0.000   -   -   -
    C      0.022  0.000  -0.083   -   -   -

    Beam forces (kN, kNm)
    beam       N1       N2    Vy1    Vy2    Vz1    Vz2      T    My1    My2    Mz1    Mz2   |My|   |Mz|
    AC     -7.000   -7.000  0.000  0.000  0.000  0.000  0.000  0.000  0.000  0.000  0.000  0.000  0.000
    BC    -12.092  -12.092  0.000  0.000  0.000  0.000  0.000  0.000  0.000  0.000  0.000  0.000  0.000

    Reactions (kN, kNm)
    joint       x      y      z  rx  ry  rz
    A       4.950  0.000  4.950   -   -   -
    B      -8.550  0.000  8.550   -   -   -
    C           -  0.000      -   -   -   -

    Loading storm

    Movements (mm, mrad)
    joint      x      y       z  rx  ry  rz
    A      0.000  0.000   0.000   -   -   -
    B      0.000  0.000   0.000   -   -   -
    C      0.037  0.000  -0.049   -   -   -

    Beam forces (kN, kNm)
    beam      N1      N2    Vy1    Vy2    Vz1    Vz2      T    My1    My2    Mz1    Mz2   |My|   |Mz|
    AC    -1.414  -1.414  0.000  0.000  0.000  0.000  0.000  0.000  0.000  0.000  0.000  0.000  0.000
    BC    -9.899  -9.899  0.000  0.000  0.000  0.000  0.000  0.000  0.000  0.000  0.000  0.000  0.000

    Reactions (kN, kNm)
    joint       x      y      z  rx  ry  rz
    A       1.000  0.000  1.000   -   -   -
    B      -7.000  0.000  7.000   -   -   -
    C           -  0.000      -   -   -   -

    Envelope (kN, kNm)
    beam  force    least  from  greatest   from
    AC        N   -7.000  full    -1.414  storm
    AC       Vy    0.000  full     0.000   full
    AC       Vz    0.000  full     0.000   full
    AC        T    0.000  full     0.000   full
    AC       My    0.000  full     0.000   full
    AC       Mz    0.000  full     0.000   full
    BC        N  -12.092  full    -9.899  storm
    BC       Vy    0.000  full     0.000   full
    BC       Vz    0.000  full     0.000   full
    BC        T    0.000  full     0.000   full
    BC       My    0.000  full     0.000   full
    BC       Mz    0.000  full     0.000   full

    """
  wind = """
    Load case wind

    Movements (mm, mrad)
    joint      x      y      z  rx  ry  rz
    A      0.000  0.000  0.000   -   -   -
    B      0.000  0.000  0.000   -   -   -
    C      0.025  0.000  0.000   -   -   -

    Beam forces (kN, kNm)
    beam      N1      N2    Vy1    Vy2    Vz1    Vz2      T    My1    My2    Mz1    Mz2   |My|   |Mz|
    AC     2.828   2.828  0.000  0.000  0.000  0.000  0.000  0.000  0.000  0.000  0.000  0.000  0.000
    BC    -2.828  -2.828  0.000  0.000  0.000  0.000  0.000  0.000  0.000  0.000  0.000  0.000  0.000

    Reactions (kN, kNm)
    joint       x      y       z  rx  ry  rz
    A      -2.000  0.000  -2.000   -   -   -
    B      -2.000  0.000   2.000   -   -   -
    C           -  0.000       -   -   -   -

    """
  with_design("{pinned_truss}{loads}", () => {
    result = run_command("design work")
    expect result.exit_code == 0 and result.stdout == whole
    expect run_command("design work --case wind")
      == CommandResult { stdout: wind, stderr: "bridge: keeping 1 of 1 block\n" }
  })
}

test "moments in two load cases don't cancel on a joint that has no angle" with scenarios {
  cases = "case a\nload J20 z -2000\ncase b\nload hook ry 1\ncase c\nload hook ry -1"
  with_design("{clamped_girder(20)}{hook}{cases}", () => {
    expect run_command("design work")
      == stopped(1, ["keeping 0 of 3 blocks, and starting at block 1", loose_hook])
  })
}

test "moments that nearly cancel, or only across load cases, are unstable" with scenarios {
  loads = each(
    "load C z -10\nload C ry 1200\nload C ry 2400\nload C ry -3599.999999\n",
    "case dead\nload C z -10\nload C ry 1.2\nload C ry 2.4\ncase crowd\nload C ry -3.6\n"
      + "combination full 1 dead 1 crowd\n",
  )

  with_design("{pinned_truss}{loads}", () => {
    expect run_command("design work") == stopped(1, [
      "keeping 0 of 1 block, and starting at block 1",
      "the structure is unstable: next to nothing holds joint C in ry",
    ])
  })
}

// The amounts get any power of ten, so some are rounded, and some overflow if they're added up or
// multiplied by a factor. Some joint, axis or load case may have the opposite of another's moments.
test "any moments on joints that have no angle are left out if they cancel, and else are unstable" (
  seed: Int,
) with scenarios {
  var rng = random.new(seed), places = List<(Int, Str)>()
  for case in 0..2 {
    for place in ["C ry", "C rz", "A ry"] { places.push((case, place)) }
  }

  rng.shuffle(edit places)
  power = [-300, -15, -13, 0, 293][rng.below(5)]
  var lines: List<List<Text>> = [[], []], amounts = List<Int>(), is_stable = true
  for (case, place) in places[..rng.between(1, 3)] {
    share = [0.0, 0.0, 0.99, -0.99, 1.01, -1.01, 1e9][rng.below(7)]
    is_opposite = not amounts.is_empty() and rng.chance(0.5)
    amounts = if is_opposite { amounts.map(it => -it) } else { moments_within(edit rng, share) }
    if amounts.sum().abs() > amounts.sum(it => it.abs()) / 1_000_000_000_000 { is_stable = false }
    for amount in amounts { lines[case].push("load {place} {amount}e{power}\n") }
  }

  for edit case in lines { rng.shuffle(edit case) }
  combinations = ["", "combination k 1 a 1 b", "combination k 1.35 a 0 b -2 b"][rng.below(3)]
  option = ["", " --case a"][rng.below(2)]
  with_design(two_cases(lines[0].join(""), lines[1].join("")) + combinations, () => {
    result = run_command("design work{option}")
    if is_stable {
      write_file("without", two_cases("", "") + combinations)
      expect result.exit_code == 0 and result == run_command("without fresh{option}")
    } else {
      expect result.exit_code == 1 and result.stdout == ""
      expect result.stderr.contains("next to nothing holds joint")
    }
  })
}
