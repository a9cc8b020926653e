// Structures that get no figures: mechanisms, and those whose loads move them too far or overflow.
import random
import server/scenarios { CommandResult, run_command, write_file }
import ../frame_model { largest }
import ../main { moved_too_far, stopped, with_design }
import ../random_frames
import ../samples { cantilever, clamped_girder, girder, swing_bridge }
import ./designs { arm }
import ./model_checks { NodeCount, expect_report_of }

type Gauge = tilt | turn

table Nearness | share: F64 {
  just_within  | 0.99999
  just_beyond  | 1.00001
  far_beyond   | 1e4
}

// Those that only rounding tells apart are tied.
fn expect_worst_named(excesses: [F64], naming: fn(Int) -> Text, result: CommandResult) {
  expect result.exit_code == 1 and result.stdout == ""
  verdicts = List.filled_by(excesses.size, n => "bridge: {moved_too_far(naming(n))}")
  named = verdicts.find_where(verdict => result.stderr.lines()[1..] == [verdict[..]])
  expect named is some(n) and excesses[n] > largest(excesses) * (1.0 - 1e-6)
}

test "an unstable structure is reported without figures, and can be mended" with scenarios {
  design = "{girder(20)}support J0 x y z rx\nsupport J20 y\nload J10 x 1\n"
  verdict = "the structure is unstable: next to nothing holds joint J20 in ry"
  with_design(design, () => {
    expect run_command("design work")
      == stopped(1, ["keeping 0 of 3 blocks, and starting at block 1", verdict])
    expect run_command("design work")
      == stopped(1, ["keeping 2 of 3 blocks, and starting at block 3", verdict])

    write_file("design", "{design}support J20 z")
    mended = run_command("design work")
    expect mended.exit_code == 0 and mended.stderr.contains("keeping 2 of 3")
  })
}

test "a swing that rounding may hide gets no figures either" with scenarios {
  with_design(swing_bridge(each(0..6), 100, "x y z rx ry"), () => {
    result = run_command("design work")
    expect result.exit_code == 1 and result.stdout == "" and result.stderr.contains("is unstable")
  })
}

// The tip moves a little further than its neighbor, but with one beam, it has less weight.
test "a movement that only the stability check finds is named" with scenarios {
  with_design(cantilever(528), () => {
    result = run_command("design work")
    expect result.exit_code == 1 and result.stdout == ""
    expect result.stderr.ends_with("next to nothing holds joint J527 in y\n")
  })
}

test "two rods whose only kink is a rounded millimeter get no figures" with scenarios {
  design = """
    material steel 210000 81000
    section rod round 24
    joint A 0 0 0
    joint B 2 0 0.667
    joint C 6 0 2
    beam AB A B steel rod pinned
    beam BC B C steel rod pinned
    support A x y z
    support C x y z
    support B y
    load B z -1
    """
  with_design(design, () => {
    expect run_command("design work") == stopped(1, [
      "keeping 0 of 1 block, and starting at block 1",
      moved_too_far("beam AB tilts most"),
    ])
  })
}

test "a girder that rolls on supports in a skew line gets no figures" with scenarios {
  design = """
    material GL24h 11500 650
    section girder rectangle 200 600
    joint A 0 0 0
    joint B 8 2.667 0
    joint C 18 6 0
    beam AB A B GL24h girder
    beam BC B C GL24h girder
    support A x y z
    support B z
    support C y z
    load B rx 0.1
    """
  with_design(design, () => {
    expect run_command("design work") == stopped(1, [
      "keeping 0 of 1 block, and starting at block 1",
      moved_too_far("joint C turns most"),
    ])
  })
}

// The spring stretches by a fifth of its length, which doesn't count.
test "a strut may tilt by just under 0.1, and lighter loads redo no block" with scenarios {
  design = """
    material GL24h 11500 650
    material soft 500 200
    section square rectangle 100 100
    section thin rectangle 10 10
    joint foot 0 0 0
    joint head 0 0 1
    joint wall 0.5 0 1
    beam spring head wall soft thin pinned
    beam strut foot head GL24h square pinned
    support foot x y z
    support wall x y z
    support head y
    load head x -10.1
    """
  expected = """
    Movements (mm, mrad)
    joint        x      y      z  rx  ry  rz
    foot     0.000  0.000  0.000   -   -   -
    head   -99.000  0.000  0.000   -   -   -
    wall     0.000  0.000  0.000   -   -   -

    Beam forces (kN, kNm)
    beam        N     Vy     Vz      T    My1    My2    Mz1    Mz2
    spring  9.900  0.000  0.000  0.000  0.000  0.000  0.000  0.000
    strut   0.000  0.000  0.000  0.000  0.000  0.000  0.000  0.000

    Reactions (kN, kNm)
    joint      x      y      z  rx  ry  rz
    foot   0.000  0.000  0.000   -   -   -
    head       -  0.000      -   -   -   -
    wall   9.900  0.000  0.000   -   -   -

    """
  with_design(design, () => {
    expect run_command("design work") == stopped(1, [
      "keeping 0 of 1 block, and starting at block 1",
      moved_too_far("beam strut tilts most"),
    ])

    write_file("design", design.replace("-10.1", "-9.9"))
    expect run_command("design work")
      == CommandResult { stdout: expected, stderr: "bridge: keeping 1 of 1 block\n" }
  })
}

test "a joint may turn by just under 100 mrad" with scenarios {
  design = """
    material GL24h 11500 650
    section pole round 200
    joint root 0 0 0
    joint tip 4 0 0
    beam arm root tip GL24h pole
    support root x y z rx ry rz
    load tip rx 2.5
    """
  expected = """
    Movements (mm, mrad)
    joint      x      y      z      rx     ry     rz
    root   0.000  0.000  0.000   0.000  0.000  0.000
    tip    0.000  0.000  0.000  97.942  0.000  0.000

    Beam forces (kN, kNm)
    beam      N     Vy     Vz      T    My1    My2    Mz1    Mz2
    arm   0.000  0.000  0.000  2.500  0.000  0.000  0.000  0.000

    Reactions (kN, kNm)
    joint      x      y      z      rx     ry     rz
    root   0.000  0.000  0.000  -2.500  0.000  0.000

    """
  with_design(design, () => {
    result = run_command("design work")
    expect result.exit_code == 0 and result.stdout == expected

    write_file("design", design.replace("2.5", "2.56"))
    expect run_command("design work")
      == stopped(1, ["keeping 1 of 1 block", moved_too_far("joint tip turns most")])
  })
}

// Each frame is made just so stiff that its largest tilt, or turn, is this share of the limit.
test "any frame is reported just when no beam tilts and no joint turns too far" (
  seed: Int,
  nodes: NodeCount,
  gauge: Gauge,
  nearness: Nearness,
) with scenarios {
  var rng = random.new(seed)
  drawn = random_frames.draw(edit rng, nodes)
  unscaled = drawn.excess()
  has_turns = largest(unscaled.turns) > 0.0  // A small frame may have every angle held.
  measured = if gauge is :turn and has_turns { unscaled.turns } else { unscaled.tilts }
  frame = drawn.stiffened(largest(measured) / nearness.share)
  excess = frame.excess()
  with_design(frame.design(), () => {
    result = run_command("design work")
    if largest(excess.tilts) > 1.0 {
      expect_worst_named(excess.tilts, n => "beam B{n} tilts most", result)
    } else if largest(excess.turns) > 1.0 {
      expect_worst_named(excess.turns, n => "joint J{n} turns most", result)
    } else {
      expect_report_of(frame, result)
    }
  })
}

// The first overflows a reaction alone, and the second a movement once it's in millimeters.
test "loads that overflow get no figures" with scenarios {
  design = each(
    "{cantilever(1)}load J0 z 1e308\nload J0 z 1e308",
    "{cantilever(1).replace("10000 500", "1e-30 1e-30")}load J1 x 1e278",
  )

  with_design(design, () => {
    expect run_command("design work") == stopped(2, [
      "keeping 0 of 1 block, and starting at block 1",
      "the loads are too large to calculate",
    ])
  })
}

// The movements and the reactions fit in floating point, but working out the shear overflows.
test "a beam's force that overflows only counts as such in a design with load cases"
    with scenarios {
  (case, exit_code, verdict) = each(
    ("", 1, moved_too_far("beam AB tilts most")),
    ("case a\n", 2, "loading a: the loads are too large to calculate"),
  )

  hard_arm = arm.replace("11500 650", "1e20 1e20")
  with_design("{hard_arm}support B ry\n{case}load B z -1e308", () => {
    expect run_command("design work")
      == stopped(exit_code, ["keeping 0 of 1 block, and starting at block 1", verdict])
  })
}

test "the first loading that fails decides the message, and none is printed" with scenarios {
  (tilting, overflowing) = ("load J1 z -2000", "load J1 x 1e308\nload J1 x 1e308")
  (second, third, exit_code, verdict) = each(
    (tilting, overflowing, 1, moved_too_far("beam B1 tilts most")),
    (overflowing, tilting, 2, "the loads are too large to calculate"),
    ("load J1 rx 50", tilting, 1, moved_too_far("joint J1 turns most")),
  )

  with_design("{clamped_girder(1)}case a\nload J1 z -1\ncase b\n{second}\ncase c\n{third}", () => {
    expect run_command("design work") == stopped(exit_code, [
      "keeping 0 of 1 block, and starting at block 1",
      "loading b: {verdict}",
    ])
  })
}

// Under `ultimate`, the plank tilts by 0.091 and its tip turns by 121 mrad.
test "the first combination that moves a plank too far is named" with scenarios {
  design = """
    material GL24h 11500 650
    section plank rectangle 200 60
    joint A 0 0 0
    joint B 2 0 0
    beam plank A B GL24h plank
    support A x y z rx ry rz
    case crowd
    line plank z -2.5
    combination service 1 crowd
    combination ultimate 1.5 crowd
    combination extreme 3 crowd
    """
  with_design(design, () => {
    expect run_command("design work") == stopped(1, [
      "keeping 0 of 1 block, and starting at block 1",
      "loading ultimate: {moved_too_far("joint B turns most")}",
    ])
  })
}

test "a load case that's only part of a loading may overflow, or move too far" with scenarios {
  huge = "case huge\nload J1 z -1e308\nload J1 z -1e308\nline B1 y 1e308\nweight glulam 1e308\n"
  terms = each("0 huge", "1e-320 huge", "1 huge -1 huge", "1 down 1 up")
  cases = "{huge}case down\nload J1 z -2000\ncase up\nload J1 z 2000\n"
  with_design(
    "{clamped_girder(1)}{cases}combination c {terms}\ncombination d 0 huge 0 down 0 up",
    () => { expect run_command("design work").exit_code == 0 },
  )
}
