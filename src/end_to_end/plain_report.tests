// The report of a design without load cases.
import random
import server/scenarios { CommandResult, run_command }
import ../frame_model { Frame, Member, Node }
import ../main { expect_report, with_design }
import ../random_frames
import ../samples { cantilever, timber }
import ./designs { footbridge }
import ./model_checks { NodeCount, check_against_model }

const readme: [u8] = embed "../../README.md"
const first_design: [u8] = embed "../../examples/girder.txt"

fn post_to(head: Str) -> Text {
  """
    material GL24h 11500 650
    section post rectangle 200 600
    joint foot 0 0 0
    joint head {head}
    beam post foot head GL24h post
    support foot x y z rx ry rz
    load head x 10
    """
}

// The figures are worked out by hand, from the formulas in results.tests. The tie hangs a load of
// 3 kN from the tip of a cantilever.
test "the report has movements, beam forces and reactions" with scenarios {
  design = """
    {timber}joint root 0 0 0
    joint tip 2 0 0
    joint hook 2 0 -1
    beam arm root tip glulam deck
    beam tie tip hook glulam deck pinned
    support root x y z rx ry rz
    support hook x y
    load hook z -3
    load tip y 0.3
    load tip rx 0.1
    """
  expected = """
    Movements (mm, mrad)
    joint      x      y       z     rx     ry     rz
    root   0.000  0.000   0.000  0.000  0.000  0.000
    tip    0.000  3.248  -4.036  5.062  2.667  2.400
    hook   0.000  0.000  -4.046      -      -      -

    Beam forces (kN, kNm)
    beam      N      Vy     Vz      T     My1    My2    Mz1    Mz2
    arm   0.000  -0.300  3.000  0.100  -6.000  0.000  0.600  0.000
    tie   3.000   0.000  0.000  0.000   0.000  0.000  0.000  0.000

    Reactions (kN, kNm)
    joint      x       y      z      rx      ry      rz
    root   0.000  -0.300  3.000  -0.100  -6.000  -0.600
    hook   0.000   0.000      -       -       -       -

    """
  with_design(design, () => {
    expect run_command("design work") == CommandResult {
      stdout: expected,
      stderr: "bridge: keeping 0 of 1 block, and starting at block 1\n",
    }

    expect run_command("design work")
      == CommandResult { stdout: expected, stderr: "bridge: keeping 1 of 1 block\n" }
  })
}

test "README.md's first design and its report are as shown" with scenarios {
  shown = readme.utf8_lossy().replace("\n    ", "\n")
  with_design(first_design.utf8_lossy(), () => {
    result = run_command("design work")
    expect result.exit_code == 0 and shown.contains(first_design.utf8_lossy())
    expect shown.contains(result.stdout)
  })
}

test "a structure that's held everywhere has no table" with scenarios {
  with_design("{cantilever(1)}support J1 x y z rx ry rz", () => {
    result = run_command("design work")
    expect result.exit_code == 0 and result.stderr == "bridge: keeping 0 of 0 blocks\n"
  })
}

test "the example's chords carry about the moment at midspan" with scenarios {
  with_design(footbridge.utf8_lossy(), () => {
    lines =
      run_command("design work").stdout.lines().map(line => line.words().map(word => Text(word)))
    chord = lines.first_where(line => line.first() == "L-top3") else panic("the beam is reported")

    // 243 kNm over a depth of 1.5 m is 162 kN, and the chords' own bending takes a little of that.
    expect chord[1].to_float() is some(force) and -162.0 < force < -157.0
  })
}

test "the report of any frame is an independent model's" (seed: Int, nodes: NodeCount)
    with scenarios {
  var rng = random.new(seed)
  check_against_model(random_frames.draw(edit rng, nodes))
}

// This frame has a brace that leans by 6e-7 of its length. It counts as vertical, though it isn't
// exactly so.
test "the model agrees on a frame with a brace that's all but upright" with scenarios {
  var rng = random.new(3371)
  check_against_model(random_frames.draw(edit rng, 11))
}

// The leans are shares of the length, on both sides of the limit. The post may stand or hang, and
// either end may be its start.
test "the report of a leaning post is the model's, whichever way it leans" with scenarios {
  (x, y) = (each(0.0, 0.00999, -0.00999, -0.01001), each(0.0, -0.005, 0.00999, 0.01001))
  z = each(1.0, -1.0) * (1.0 - x * x - y * y).sqrt()
  start = each(0, 1)
  check_against_model(Frame {
    nodes: [
      Node { place: [0.0; 3], is_held: [true; 6] },
      Node { place: [3.0 * x, 3.0 * y, 3.0 * z], load: [10.0, -7.0, -90.0, 3.0, 5.0, -2.0] },
    ],
    members: [
      Member {
        start,
        end: 1 - start,
        elastic: 11500.0,
        shear: 650.0,
        profile: :rectangle(200.0, 600.0),
        is_pinned: false,
      },
    ],
  })
}

test "a post that leans 15 mm in 3 m sways like an upright one" with scenarios {
  expected = """
    Movements (mm, mrad)
    joint      x      y      z     rx     ry      rz
    foot   0.000  0.000  0.000  0.000  0.000   0.000
    head   2.636  0.000  0.000  0.000  1.087  -0.005

    Beam forces (kN, kNm)
    beam      N     Vy       Vz      T     My1    My2    Mz1    Mz2
    post  0.000  0.000  -10.000  0.000  30.000  0.000  0.000  0.000

    Reactions (kN, kNm)
    joint        x      y      z     rx       ry     rz
    foot   -10.000  0.000  0.000  0.000  -30.000  0.150

    """
  expect_report(post_to("0 0.015 3"), expected)
}

test "a post may lean by nearly a hundredth in x and in y at once" with scenarios {
  expected = """
    Movements (mm, mrad)
    joint      x      y       z     rx     ry      rz
    foot   0.000  0.000   0.000  0.000  0.000   0.000
    head   2.636  0.000  -0.022  0.000  1.087  -0.009

    Beam forces (kN, kNm)
    beam      N     Vy       Vz      T     My1    My2    Mz1    Mz2
    post  0.083  0.000  -10.000  0.000  30.001  0.000  0.000  0.000

    Reactions (kN, kNm)
    joint        x      y      z     rx       ry     rz
    foot   -10.000  0.000  0.000  0.000  -30.000  0.250

    """
  expect_report(post_to("0.025 0.025 3"), expected)
}

test "a post that leans 45 mm in 3 m keeps its width level" with scenarios {
  expected = """
    Movements (mm, mrad)
    joint       x      y      z     rx     ry      rz
    foot    0.000  0.000  0.000  0.000  0.000   0.000
    head   20.033  0.000  0.000  0.000  9.784  -0.147

    Beam forces (kN, kNm)
    beam      N      Vy     Vz      T    My1    My2      Mz1    Mz2
    post  0.000  10.000  0.000  0.000  0.000  0.000  -30.003  0.000

    Reactions (kN, kNm)
    joint        x      y      z     rx       ry     rz
    foot   -10.000  0.000  0.000  0.000  -30.000  0.450

    """
  expect_report(post_to("0 0.045 3"), expected)
}
