// The option --case, which shows one load case by itself.
import random
import server/scenarios { CommandResult, read_file_bytes, run_command, write_file }
import ../frame_model { largest }
import ../main { expect_report, moved_too_far, row_of, stopped, with_design }
import ../random_frames
import ../samples { clamped_girder }
import ./designs { arm, footbridge_cases, stayed_girder }
import ./model_checks { FewNodes, expect_tables, stiffening_for }

const snowy_arm = """
  {arm}case snow
  line AB z -2
  case parked
  load B z -3
  load B x 4
  combination snow 1.5 snow 0 parked
  """

const arm_with_crane = """
  {arm}case walker
  load B z -1
  case wind
  line AB y 0.4
  case crane
  load B z -400
  combination all 1 walker 1.5 wind 0.01 crane
  """

test "a load case is shown without its factors, and the option redoes no block" with scenarios {
  crowd = """
    Load case crowd

    Movements (mm, mrad)
    joint       x      y       z     rx      ry     rz
    A       0.000  0.000   0.000  0.000   2.615  0.000
    B      -0.139  0.000  -5.234  0.000   0.000  0.000
    C      -0.139  0.000   0.000  0.000  -2.615  0.000
    D       0.000  0.000   0.000      -       -      -

    Beam forces (kN, kNm)
    beam       N1       N2    Vy1    Vy2     Vz1      Vz2      T    My1    My2    Mz1    Mz2    |My|   |Mz|
    AB    -31.976  -31.976  0.000  0.000  12.009  -11.991  0.000  0.000  0.036  0.000  0.000  12.018  0.000
    BC      0.000    0.000  0.000  0.000  11.991  -12.009  0.000  0.036  0.000  0.000  0.000  12.018  0.000
    stay   39.970   39.970  0.000  0.000   0.000    0.000  0.000  0.000  0.000  0.000  0.000   0.000  0.000

    Reactions (kN, kNm)
    joint        x      y       z     rx  ry  rz
    A       31.976  0.000  12.009  0.000   -   -
    C            -  0.000  12.009      -   -   -
    D      -31.976  0.000  23.982      -   -   -

    """
  dead = """
    Load case dead

    Movements (mm, mrad)
    joint       x      y       z     rx      ry     rz
    A       0.000  0.000   0.000  0.000   0.304  0.000
    B      -0.019  0.000  -0.712  0.000   0.000  0.000
    C      -0.019  0.000   0.000  0.000  -0.304  0.000
    D       0.000  0.000   0.000      -       -      -

    Beam forces (kN, kNm)
    beam      N1      N2    Vy1    Vy2    Vz1     Vz2      T    My1    My2    Mz1    Mz2   |My|   |Mz|
    AB    -4.352  -4.352  0.000  0.000  0.999  -0.601  0.000  0.000  0.796  0.000  0.000  1.248  0.000
    BC     0.000   0.000  0.000  0.000  0.601  -0.999  0.000  0.796  0.000  0.000  0.000  1.248  0.000
    stay   5.476   5.402  0.000  0.000  0.049  -0.049  0.000  0.000  0.000  0.000  0.000  0.062  0.000

    Reactions (kN, kNm)
    joint       x      y      z     rx  ry  rz
    A       4.352  0.000  0.999  0.000   -   -
    C           -  0.000  0.999      -   -   -
    D      -4.352  0.000  3.325      -   -   -

    """
  whole = """
    Loading full

    Movements (mm, mrad)
    joint       x      y       z     rx      ry     rz
    A       0.000  0.000   0.000  0.000   4.332  0.000
    B      -0.234  0.000  -8.813  0.000   0.000  0.000
    C      -0.234  0.000   0.000  0.000  -4.332  0.000
    D       0.000  0.000   0.000      -       -      -

    Beam forces (kN, kNm)
    beam       N1       N2    Vy1    Vy2     Vz1      Vz2      T    My1    My2    Mz1    Mz2    |My|   |Mz|
    AB    -53.838  -53.838  0.000  0.000  19.362  -18.798  0.000  0.000  1.129  0.000  0.000  19.649  0.000
    BC      0.000    0.000  0.000  0.000  18.798  -19.362  0.000  1.129  0.000  0.000  0.000  19.649  0.000
    stay   67.348   67.248  0.000  0.000   0.067   -0.067  0.000  0.000  0.000  0.000  0.000   0.083  0.000

    Reactions (kN, kNm)
    joint        x      y       z     rx  ry  rz
    A       53.838  0.000  19.362  0.000   -   -
    C            -  0.000  19.362      -   -   -
    D      -53.838  0.000  40.462      -   -   -

    Loading storm

    Movements (mm, mrad)
    joint       x       y       z     rx      ry      rz
    A       0.000   0.000   0.000  0.000   0.243   7.304
    B      -0.015  18.455  -0.570  0.000   0.000   0.000
    C      -0.015   0.000   0.000  0.000  -0.243  -7.304
    D       0.000   0.000   0.000      -       -       -

    Beam forces (kN, kNm)
    beam      N1      N2     Vy1    Vy2    Vz1     Vz2      T    My1    My2     Mz1     Mz2   |My|   |Mz|
    AB    -3.481  -3.481  -4.200  0.000  0.799  -0.481  0.000  0.000  0.637   0.000  -8.400  0.998  8.400
    BC     0.000   0.000   0.000  4.200  0.481  -0.799  0.000  0.637  0.000  -8.400   0.000  0.998  8.400
    stay   4.381   4.322   0.000  0.000  0.039  -0.039  0.000  0.000  0.000   0.000   0.000  0.049  0.000

    Reactions (kN, kNm)
    joint       x       y      z     rx  ry  rz
    A       3.481  -4.200  0.799  0.000   -   -
    C           -  -4.200  0.799      -   -   -
    D      -3.481   0.000  2.660      -   -   -

    Envelope (kN, kNm)
    beam  force    least   from  greatest   from
    AB        N  -53.838   full    -3.481  storm
    AB       Vy   -4.200  storm     0.000   full
    AB       Vz  -18.798   full    19.362   full
    AB        T    0.000   full     0.000   full
    AB       My    0.000   full    19.649   full
    AB       Mz   -8.400  storm     0.000   full
    BC        N    0.000   full     0.000   full
    BC       Vy    0.000   full     4.200  storm
    BC       Vz  -19.362   full    18.798   full
    BC        T    0.000   full     0.000   full
    BC       My    0.000   full    19.649   full
    BC       Mz   -8.400  storm     0.000   full
    stay      N    4.322  storm    67.348   full
    stay     Vy    0.000   full     0.000   full
    stay     Vz   -0.067   full     0.067   full
    stay      T    0.000   full     0.000   full
    stay     My    0.000   full     0.083   full
    stay     Mz    0.000   full     0.000   full

    """
  with_design(stayed_girder, () => {
    first = run_command("design work --case crowd")
    expect first.exit_code == 0 and first.stdout == crowd

    before = read_file_bytes("work")
    for (option, stdout) in [(" --case dead", dead), ("", whole), (" --case crowd", crowd)] {
      expect run_command("design work{option} --max-blocks 0")
        == CommandResult { stdout, stderr: "bridge: keeping 1 of 1 block\n" }
      expect read_file_bytes("work") == before
    }
  })
}

test "the name means the load case, and not a combination that shares it" with scenarios {
  expected = """
    Load case snow

    Movements (mm, mrad)
    joint      x      y       z     rx     ry     rz
    A      0.000  0.000   0.000  0.000  0.000  0.000
    B      0.000  0.000  -1.792  0.000  1.031  0.000

    Beam forces (kN, kNm)
    beam     N1     N2    Vy1    Vy2    Vz1    Vz2      T     My1    My2    Mz1    Mz2   |My|   |Mz|
    AB    0.000  0.000  0.000  0.000  4.000  0.000  0.000  -4.000  0.000  0.000  0.000  4.000  0.000

    Reactions (kN, kNm)
    joint      x      y      z     rx      ry     rz
    A      0.000  0.000  4.000  0.000  -4.000  0.000

    """
  expect_report(snowy_arm, expected, options: "--case snow")
}

test "a load case whose factor is zero is shown in full" with scenarios {
  expected = """
    Load case parked

    Movements (mm, mrad)
    joint      x      y       z     rx     ry     rz
    A      0.000  0.000   0.000  0.000  0.000  0.000
    B      0.023  0.000  -3.461  0.000  2.319  0.000

    Beam forces (kN, kNm)
    beam     N1     N2    Vy1    Vy2    Vz1    Vz2      T     My1    My2    Mz1    Mz2   |My|   |Mz|
    AB    4.000  4.000  0.000  0.000  3.000  3.000  0.000  -6.000  0.000  0.000  0.000  6.000  0.000

    Reactions (kN, kNm)
    joint       x      y      z     rx      ry     rz
    A      -4.000  0.000  3.000  0.000  -6.000  0.000

    """
  expect_report(snowy_arm, expected, options: "--case parked")
}

test "an empty load case shows zeros" with scenarios {
  expected = """
    Load case spare

    Movements (mm, mrad)
    joint      x      y      z     rx     ry     rz
    A      0.000  0.000  0.000  0.000  0.000  0.000
    B      0.000  0.000  0.000  0.000  0.000  0.000

    Beam forces (kN, kNm)
    beam     N1     N2    Vy1    Vy2    Vz1    Vz2      T    My1    My2    Mz1    Mz2   |My|   |Mz|
    AB    0.000  0.000  0.000  0.000  0.000  0.000  0.000  0.000  0.000  0.000  0.000  0.000  0.000

    Reactions (kN, kNm)
    joint      x      y      z     rx     ry     rz
    A      0.000  0.000  0.000  0.000  0.000  0.000

    """
  expect_report("{arm}case spare\ncase walker\nload B z -1\n", expected, options: "--case spare")
}

test "if the option is given twice, the last one counts" with scenarios {
  expected = """
    Load case wind

    Movements (mm, mrad)
    joint      x      y      z     rx     ry     rz
    A      0.000  0.000  0.000  0.000  0.000  0.000
    B      0.000  2.832  0.000  0.000  0.000  1.855

    Beam forces (kN, kNm)
    beam     N1     N2     Vy1    Vy2    Vz1    Vz2      T    My1    My2    Mz1    Mz2   |My|   |Mz|
    AB    0.000  0.000  -0.800  0.000  0.000  0.000  0.000  0.000  0.000  0.800  0.000  0.000  0.800

    Reactions (kN, kNm)
    joint      x       y      z     rx     ry      rz
    A      0.000  -0.800  0.000  0.000  0.000  -0.800

    """
  expect_report(arm_with_crane, expected, options: "--case walker --case wind")
}

test "any load case is shown as the model has it, whatever the other loads are" (
  seed: Int,
  nodes: FewNodes,
) with scenarios {
  var rng = random.new(seed)
  frame = random_frames.draw(edit rng, nodes)
  drawn = random_frames.study(edit rng, frame)
  factor = largest((drawn.cases + drawn.loadings()).map(it => stiffening_for(it)))
  study = drawn.stiffened(factor)
  with_design(study.design(), () => {
    expect run_command("design work").exit_code == 0
    before = read_file_bytes("work")
    for n, case in study.cases {
      result = run_command("design work --case C{n} --max-blocks 0")
      parts = result.stdout.split_text("\n\n").list()
      expect result.exit_code == 0 and parts.size == 4 and parts[0] == "Load case C{n}"
      expect_tables(parts[1..], case.report(:wide))

      write_file("only", "{case.structure()}case C{n}\n{case.load_lines()}")
      expect run_command("only work --case C{n} --max-blocks 0") == result
      expect read_file_bytes("work") == before
    }
  })
}

test "no load case is shown if the design gets no report without the option" with scenarios {
  (rest, exit_code, verdict) = each(
    ("case b\nload J2 z -2000", 1, "loading b: {moved_too_far("beam B2 tilts most")}"),
    ("combination a 2000 a", 1, "loading a: {moved_too_far("beam B2 tilts most")}"),
    (
      "case b\nload J2 x 1e308\nload J2 x 1e308",
      2,
      "loading b: the loads are too large to calculate",
    ),
  )

  with_design("{clamped_girder(2)}case a\nload J2 z -1\n{rest}", () => {
    expect run_command("design work{each("", " --case a")}")
      == stopped(exit_code, ["keeping 0 of 1 block, and starting at block 1", verdict])
  })
}

test "a load case that fails by itself isn't shown, and doesn't stop another" with scenarios {
  (loads, exit_code, verdict) = each(
    ("load J1 z -2000", 1, moved_too_far("beam B1 tilts most")),
    ("load J1 rx 50", 1, moved_too_far("joint J1 turns most")),
    ("load J1 x 1e308\nload J1 x 1e308", 2, "the loads are too large to calculate"),
  )

  with_design(
    "{clamped_girder(1)}case a\nload J1 z -1\ncase b\n{loads}\ncombination c 1 a 0 b",
    () => {
      expect run_command("design work --case a").exit_code == 0
      expect run_command("design work --case b")
        == stopped(exit_code, ["keeping 1 of 1 block", "load case b: {verdict}"])
    },
  )
}

test "a load case that only a small factor keeps within the limits isn't shown" with scenarios {
  with_design(arm_with_crane, () => {
    expect run_command("design work --case crane") == stopped(1, [
      "keeping 0 of 1 block, and starting at block 1",
      "load case crane: {moved_too_far("beam AB tilts most")}",
    ])
  })
}

test "installments carry on as the option is added, changed and dropped" with scenarios {
  with_design(footbridge_cases.utf8_lossy(), () => {
    expect run_command("design work --max-blocks 1 --case dead") == stopped(4, [
      "keeping 0 of 3 blocks, and starting at block 1",
      "paused with 2 blocks to go",
    ])
    expect run_command("design work --max-blocks 1")
      == stopped(4, ["keeping 1 of 3 blocks, and starting at block 2", "paused with 1 block to go"])

    last = run_command("design work --max-blocks 1 --case crowd")
    expect last.stderr == "bridge: keeping 2 of 3 blocks, and starting at block 3\n"
    expect last.exit_code == 0 and last.stdout == run_command("design fresh --case crowd").stdout
    expect read_file_bytes("work") == read_file_bytes("fresh")

    // 4 kN/m² on a deck of 18 m by 2.4 m is 172.8 kN, and each abutment takes half.
    reactions = last.stdout.split_text("Reactions").list()[1]
    for joints in [["L0", "R0"], ["L6", "R6"]] {
      total = joints.sum(joint => row_of(reactions, [joint])[3].to_float() else panic("it's held"))
      expect total.to_fixed(3) == "86.400"
    }
  })
}
