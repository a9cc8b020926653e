// The report of a design with load cases: line loads, weights, combinations and the envelope.
import random
import server/scenarios { CommandResult, read_file_bytes, run_command, write_file }
import ../frame_model { largest }
import ../loading_model { Study }
import ../main { expect_report, row_of, with_design }
import ../random_frames
import ../samples { clamped_girder }
import ./designs { continuous_girder, cross_beam, crowds, footbridge, footbridge_cases }
import ./model_checks { FewNodes, expect_tables, stiffening_for }

fn expect_report_of_study(study: Study, result: CommandResult) {
  expect result.exit_code == 0
  parts = result.stdout.split_text("\n\n").list()
  loadings = study.loadings()
  expect parts.size == 4 * loadings.size + 1
  for n, frame in loadings {
    expect parts[4 * n] == "Loading {study.name_of(n)}"
    expect_tables(parts[4 * n + 1..4 * n + 4], frame.report(:wide))
  }

  ranges = loadings.map(frame => frame.ranges())
  lines = copy parts[parts.size - 1].lines()[2..]
  expect lines.size == ranges[0].size
  for at, line in lines {
    words = line.words().list()
    expect words.size == 6 and words[0] == "B{at / 6}"
    expect words[1] == ["N", "Vy", "Vz", "T", "My", "Mz"][at % 6]
    (some(least), some(greatest)) = (words[2].to_float(), words[4].to_float()) else panic("{line}")
    expect_greatest(study, ranges.map(it => -it[at].0), -least, from: words[3])
    expect_greatest(study, ranges.map(it => it[at].1), greatest, from: words[5])
  }
}

// No loading goes beyond the figure. The named one reaches it, and no earlier one plainly does.
fn expect_greatest(study: Study, by_loading: [F64], figure: F64, from: Str) {
  expect by_loading.all(value => value < figure + 5.01e-4)
  named = List.filled_by(by_loading.size, n => study.name_of(n)).find_where(name => name == from)
  expect named is some(n)
    and by_loading[n] > figure - 5.01e-4
    and by_loading[..n].all(value => value < figure - 4.99e-4)
}

test "each load case gets its own tables" with scenarios {
  expected = """
    Loading down

    Movements (mm, mrad)
    joint      x      y       z     rx     ry     rz
    J0     0.000  0.000   0.000  0.000  0.000  0.000
    J1     0.000  0.000  -0.089  0.000  0.056  0.000

    Beam forces (kN, kNm)
    beam     N1     N2    Vy1    Vy2    Vz1    Vz2      T     My1    My2    Mz1    Mz2   |My|   |Mz|
    B1    0.000  0.000  0.000  0.000  4.000  4.000  0.000  -1.000  0.000  0.000  0.000  1.000  0.000

    Reactions (kN, kNm)
    joint      x      y      z     rx      ry     rz
    J0     0.000  0.000  4.000  0.000  -1.000  0.000

    Loading \u{fffd}pull

    Movements (mm, mrad)
    joint      x      y      z     rx     ry     rz
    J0     0.000  0.000  0.000  0.000  0.000  0.000
    J1     0.005  0.000  0.000  0.000  0.000  0.000

    Beam forces (kN, kNm)
    beam     N1     N2    Vy1    Vy2    Vz1    Vz2      T    My1    My2    Mz1    Mz2   |My|   |Mz|
    B1    6.000  6.000  0.000  0.000  0.000  0.000  0.000  0.000  0.000  0.000  0.000  0.000  0.000

    Reactions (kN, kNm)
    joint       x      y      z     rx     ry     rz
    J0     -6.000  0.000  0.000  0.000  0.000  0.000

    Envelope (kN, kNm)
    beam  force   least   from  greatest   from
    B1        N   0.000   down     6.000  \u{fffd}pull
    B1       Vy   0.000   down     0.000   down
    B1       Vz   0.000  \u{fffd}pull     4.000   down
    B1        T   0.000   down     0.000   down
    B1       My  -1.000   down     0.000   down
    B1       Mz   0.000   down     0.000   down

    """
  expect_report(
    "{clamped_girder(1)}case down\nload J1 z -4\ncase \u{1b}pull\nload J1 x 6",
    expected,
  )
}

test "a cross beam bends between its joints" with scenarios {
  design = "{cross_beam}case deck\nline cross z -15"
  expected = """
    Loading deck

    Movements (mm, mrad)
    joint      x      y      z      rx     ry     rz
    A      0.000  0.000  0.000  -2.567  0.000  0.000
    B      0.000  0.000  0.000   2.567  0.000  0.000

    Beam forces (kN, kNm)
    beam      N1     N2    Vy1    Vy2     Vz1      Vz2      T    My1    My2    Mz1    Mz2    |My|   |Mz|
    cross  0.000  0.000  0.000  0.000  18.000  -18.000  0.000  0.000  0.000  0.000  0.000  10.800  0.000

    Reactions (kN, kNm)
    joint      x      y       z  rx     ry  rz
    A      0.000  0.000  18.000   -  0.000   -
    B      0.000      -  18.000   -      -   -

    Envelope (kN, kNm)
    beam   force    least  from  greatest  from
    cross      N    0.000  deck     0.000  deck
    cross     Vy    0.000  deck     0.000  deck
    cross     Vz  -18.000  deck    18.000  deck
    cross      T    0.000  deck     0.000  deck
    cross     My    0.000  deck    10.800  deck
    cross     Mz    0.000  deck     0.000  deck

    """
  expect_report(design, expected)
}

test "pinned beams carry their own loads as simple spans" with scenarios {
  design = """
    material GL24h 11500 650
    material steel 210000 81000
    section rafter rectangle 140 220
    section rod round 24
    case own
    weight GL24h 4.2
    weight steel 78.5
    joint A 0 0 0
    joint B 8 0 0
    joint top 4 0 3
    beam up A top GL24h rafter pinned
    beam down top B GL24h rafter pinned
    beam tie A B steel rod pinned
    support A x y z
    support B y z
    support top y
    case wind
    line up x 1.12
    line down y 0.64
    combination storm 1 own 1.5 wind
    load top z -7
    """
  expected = """
    Loading storm

    Movements (mm, mrad)
    joint      x      y       z  rx  ry  rz
    A      0.000  0.000   0.000   -   -   -
    B      0.803  0.000   0.000   -   -   -
    top    0.448  0.000  -0.754   -   -   -

    Beam forces (kN, kNm)
    beam       N1       N2     Vy1    Vy2    Vz1     Vz2      T    My1    My2    Mz1    Mz2   |My|   |Mz|
    up     -3.498   -9.830   0.000  0.000  2.779  -2.779  0.000  0.000  0.000  0.000  0.000  3.473  0.000
    down  -11.720  -12.108  -2.400  2.400  0.259  -0.259  0.000  0.000  0.000  0.000  0.000  0.323  3.000
    tie     9.531    9.531   0.000  0.000  0.142  -0.142  0.000  0.000  0.000  0.000  0.000  0.284  0.000

    Reactions (kN, kNm)
    joint       x       y      z  rx  ry  rz
    A      -8.400   0.000  4.464   -   -   -
    B           -  -2.400  7.614   -   -   -
    top         -  -2.400      -   -   -   -

    Envelope (kN, kNm)
    beam  force    least   from  greatest   from
    up        N   -9.830  storm    -3.498  storm
    up       Vy    0.000  storm     0.000  storm
    up       Vz   -2.779  storm     2.779  storm
    up        T    0.000  storm     0.000  storm
    up       My    0.000  storm     3.473  storm
    up       Mz    0.000  storm     0.000  storm
    down      N  -12.108  storm   -11.720  storm
    down     Vy   -2.400  storm     2.400  storm
    down     Vz   -0.259  storm     0.259  storm
    down      T    0.000  storm     0.000  storm
    down     My    0.000  storm     0.323  storm
    down     Mz   -3.000  storm     0.000  storm
    tie       N    9.531  storm     9.531  storm
    tie      Vy    0.000  storm     0.000  storm
    tie      Vz   -0.142  storm     0.142  storm
    tie       T    0.000  storm     0.000  storm
    tie      My    0.000  storm     0.284  storm
    tie      Mz    0.000  storm     0.000  storm

    """
  expect_report(design, expected)
}

test "a post and a sloping arm take line loads along the design's axes" with scenarios {
  design = """
    material GL24h 11500 650
    section post rectangle 200 300
    section arm rectangle 160 360
    joint foot 0 0 0
    joint head 0 0 3
    joint far 4 3 4
    beam post foot head GL24h post
    beam arm far head GL24h arm
    support foot x y z rx ry rz
    support far x y z
    case dead
    weight GL24h 4.2
    line arm z -2
    line arm z -0.5
    case wind
    line post x 0.9
    line post y 1.3
    line arm y 1.7
    combination north 1.35 dead 1.5 wind
    combination south 1 dead -1 wind -0.5 wind
    """
  expected = """
    Loading north

    Movements (mm, mrad)
    joint        x       y       z      rx      ry       rz
    foot     0.000   0.000   0.000   0.000   0.000    0.000
    head   -10.320  13.946  -0.060  -7.761  -4.153    2.591
    far      0.000   0.000   0.000  -3.170  -5.220  -12.573

    Beam forces (kN, kNm)
    beam       N1       N2    Vy1     Vy2    Vz1      Vz2      T      My1     My2      Mz1     Mz2    |My|    |Mz|
    post  -14.277  -13.257  5.077  -0.773  5.737    9.787  0.264  -17.793   5.492  -10.641  -4.185  17.793  10.641
    arm   -14.680  -10.732  5.148  -5.254  8.665  -11.373  0.000    0.000  -6.904    0.000  -0.269   9.553   6.496

    Reactions (kN, kNm)
    joint       x        y       z      rx      ry      rz
    foot    5.737   -5.077  14.277  10.641  17.793  -0.264
    far    -9.787  -13.775   5.618       -       -       -

    Loading south

    Movements (mm, mrad)
    joint       x        y       z     rx     ry      rz
    foot    0.000    0.000   0.000  0.000  0.000   0.000
    head   10.252  -13.756  -0.028  5.548  5.475  -2.799
    far     0.000    0.000   0.000  4.648  1.632  12.327

    Beam forces (kN, kNm)
    beam      N1      N2     Vy1     Vy2     Vz1     Vz2       T     My1     My2     Mz1     Mz2    |My|    |Mz|
    post  -6.929  -6.173  -8.001  -2.151  -1.845  -5.895  -0.285  14.237   2.626  13.330  -1.898  14.237  13.330
    arm   12.541   2.149  -5.144   5.258   5.455  -6.725   0.000   0.000  -3.239   0.000   0.290   6.228   6.486

    Reactions (kN, kNm)
    joint       x       y      z       rx       ry     rz
    foot   -1.845   8.001  6.929  -13.330  -14.237  0.285
    far     5.895  10.852  7.808        -        -      -

    Envelope (kN, kNm)
    beam  force    least   from  greatest   from
    post      N  -14.277  north    -6.173  south
    post     Vy   -8.001  south     5.077  north
    post     Vz   -5.895  south     9.787  north
    post      T   -0.285  south     0.264  north
    post     My  -17.793  north    14.237  south
    post     Mz  -10.641  north    13.330  south
    arm       N  -14.680  north    12.541  south
    arm      Vy   -5.254  north     5.258  south
    arm      Vz  -11.373  north     8.665  north
    arm       T    0.000  north     0.000  north
    arm      My   -6.904  north     9.553  north
    arm      Mz   -6.486  south     6.496  north

    """
  expect_report(design, expected)
}

test "two spans get each combination's worst, and other load cases redo no block" with scenarios {
  combinations = """
    combination full 1.35 dead 1.5 crowd1 1.5 crowd2
    combination first 1.35 dead 1.5 crowd1
    combination second 0.8 dead 1.5 crowd2
    """
  combined = """
    Loading full

    Movements (mm, mrad)
    joint      x      y      z     rx      ry     rz
    A      0.000  0.000  0.000  0.000   2.877  0.000
    B      0.000  0.000  0.000  0.000  -0.888  0.000
    C      0.000  0.000  0.000  0.000  -0.727  0.000

    Beam forces (kN, kNm)
    beam      N1     N2    Vy1    Vy2     Vz1      Vz2      T      My1      My2    Mz1    Mz2    |My|   |Mz|
    left   0.000  0.000  0.000  0.000  28.405  -42.198  0.000    0.000  -55.169  0.000  0.000  55.169  0.000
    right  0.000  0.000  0.000  0.000  35.671  -17.281  0.000  -55.169    0.000  0.000  0.000  55.169  0.000

    Reactions (kN, kNm)
    joint      x      y       z     rx  ry  rz
    A      0.000  0.000  28.405  0.000   -   -
    B          -  0.000  77.869      -   -   -
    C          -  0.000  17.281      -   -   -

    Loading first

    Movements (mm, mrad)
    joint      x      y      z     rx      ry     rz
    A      0.000  0.000  0.000  0.000   3.281  0.000
    B      0.000  0.000  0.000  0.000  -1.774  0.000
    C      0.000  0.000  0.000  0.000   0.549  0.000

    Beam forces (kN, kNm)
    beam      N1     N2    Vy1    Vy2     Vz1      Vz2      T      My1      My2    Mz1    Mz2    |My|   |Mz|
    left   0.000  0.000  0.000  0.000  30.075  -40.528  0.000    0.000  -41.815  0.000  0.000  51.244  0.000
    right  0.000  0.000  0.000  0.000  11.845    2.093  0.000  -41.815    0.000  0.000  0.000  41.815  0.000

    Reactions (kN, kNm)
    joint      x      y       z     rx  ry  rz
    A      0.000  0.000  30.075  0.000   -   -
    B          -  0.000  52.374      -   -   -
    C          -  0.000  -2.093      -   -   -

    Loading second

    Movements (mm, mrad)
    joint      x      y      z     rx      ry     rz
    A      0.000  0.000  0.000  0.000  -0.090  0.000
    B      0.000  0.000  0.000  0.000   0.789  0.000
    C      0.000  0.000  0.000  0.000  -1.356  0.000

    Beam forces (kN, kNm)
    beam      N1     N2    Vy1    Vy2     Vz1      Vz2      T      My1      My2    Mz1    Mz2    |My|   |Mz|
    left   0.000  0.000  0.000  0.000   1.431   -6.275  0.000    0.000  -19.375  0.000  0.000  19.375  0.000
    right  0.000  0.000  0.000  0.000  27.719  -21.260  0.000  -19.375    0.000  0.000  0.000  27.685  0.000

    Reactions (kN, kNm)
    joint      x      y       z     rx  ry  rz
    A      0.000  0.000   1.431  0.000   -   -
    B          -  0.000  33.994      -   -   -
    C          -  0.000  21.260      -   -   -

    Envelope (kN, kNm)
    beam   force    least    from  greatest    from
    left       N    0.000    full     0.000    full
    left      Vy    0.000    full     0.000    full
    left      Vz  -42.198    full    30.075   first
    left       T    0.000    full     0.000    full
    left      My  -55.169    full    51.244   first
    left      Mz    0.000    full     0.000    full
    right      N    0.000    full     0.000    full
    right     Vy    0.000    full     0.000    full
    right     Vz  -21.260  second    35.671    full
    right      T    0.000    full     0.000    full
    right     My  -55.169    full    27.685  second
    right     Mz    0.000    full     0.000    full

    """
  other_cases = """
    case dead
    weight GL24h 5
    line left z -0.7
    line right z -0.7
    case empty
    case van
    load B z -40
    load C ry 3
    """
  uncombined = """
    Loading dead

    Movements (mm, mrad)
    joint      x      y      z     rx      ry     rz
    A      0.000  0.000  0.000  0.000   0.424  0.000
    B      0.000  0.000  0.000  0.000  -0.131  0.000
    C      0.000  0.000  0.000  0.000  -0.107  0.000

    Beam forces (kN, kNm)
    beam      N1     N2    Vy1    Vy2    Vz1     Vz2      T     My1     My2    Mz1    Mz2   |My|   |Mz|
    left   0.000  0.000  0.000  0.000  4.184  -6.216  0.000   0.000  -8.127  0.000  0.000  8.127  0.000
    right  0.000  0.000  0.000  0.000  5.254  -2.546  0.000  -8.127   0.000  0.000  0.000  8.127  0.000

    Reactions (kN, kNm)
    joint      x      y       z     rx  ry  rz
    A      0.000  0.000   4.184  0.000   -   -
    B          -  0.000  11.470      -   -   -
    C          -  0.000   2.546      -   -   -

    Loading empty

    Movements (mm, mrad)
    joint      x      y      z     rx     ry     rz
    A      0.000  0.000  0.000  0.000  0.000  0.000
    B      0.000  0.000  0.000  0.000  0.000  0.000
    C      0.000  0.000  0.000  0.000  0.000  0.000

    Beam forces (kN, kNm)
    beam      N1     N2    Vy1    Vy2    Vz1    Vz2      T    My1    My2    Mz1    Mz2   |My|   |Mz|
    left   0.000  0.000  0.000  0.000  0.000  0.000  0.000  0.000  0.000  0.000  0.000  0.000  0.000
    right  0.000  0.000  0.000  0.000  0.000  0.000  0.000  0.000  0.000  0.000  0.000  0.000  0.000

    Reactions (kN, kNm)
    joint      x      y      z     rx  ry  rz
    A      0.000  0.000  0.000  0.000   -   -
    B          -  0.000  0.000      -   -   -
    C          -  0.000  0.000      -   -   -

    Loading van

    Movements (mm, mrad)
    joint      x      y      z     rx      ry     rz
    A      0.000  0.000  0.000  0.000   0.017  0.000
    B      0.000  0.000  0.000  0.000  -0.037  0.000
    C      0.000  0.000  0.000  0.000   0.141  0.000

    Beam forces (kN, kNm)
    beam      N1     N2    Vy1    Vy2     Vz1     Vz2      T    My1     My2    Mz1    Mz2   |My|   |Mz|
    left   0.000  0.000  0.000  0.000   0.069   0.069  0.000  0.000   0.553  0.000  0.000  0.553  0.000
    right  0.000  0.000  0.000  0.000  -0.592  -0.592  0.000  0.553  -3.000  0.000  0.000  3.000  0.000

    Reactions (kN, kNm)
    joint      x      y       z     rx  ry  rz
    A      0.000  0.000   0.069  0.000   -   -
    B          -  0.000  39.339      -   -   -
    C          -  0.000   0.592      -   -   -

    Envelope (kN, kNm)
    beam   force   least  from  greatest  from
    left       N   0.000  dead     0.000  dead
    left      Vy   0.000  dead     0.000  dead
    left      Vz  -6.216  dead     4.184  dead
    left       T   0.000  dead     0.000  dead
    left      My  -8.127  dead     6.734  dead
    left      Mz   0.000  dead     0.000  dead
    right      N   0.000  dead     0.000  dead
    right     Vy   0.000  dead     0.000  dead
    right     Vz  -2.546  dead     5.254  dead
    right      T   0.000  dead     0.000  dead
    right     My  -8.127  dead     2.492  dead
    right     Mz   0.000  dead     0.000  dead

    """
  with_design("{continuous_girder}{crowds}{combinations}", () => {
    result = run_command("design work")
    expect result.exit_code == 0 and result.stdout == combined

    write_file("design", "{continuous_girder}{other_cases}")
    expect run_command("design work")
      == CommandResult { stdout: uncombined, stderr: "bridge: keeping 1 of 1 block\n" }
  })
}

test "the example with load cases keeps the plain one's blocks, and its cross beams bend"
    with scenarios {
  with_design(footbridge.utf8_lossy(), () => {
    expect run_command("design work").exit_code == 0
    write_file("design", footbridge_cases)
    result = run_command("design work")
    expect result.exit_code == 0 and result.stderr == "bridge: keeping 3 of 3 blocks\n"

    // In `service` it carries 15.19 kN/m over 2.4 m, and the chords hardly hold its ends.
    expect row_of(result.stdout, ["cross3"])[12].to_float() is some(it) and it.is_near(10.94, 0.1)

    // The half crowd turns the shear around in the panel before midspan, so its rod is pushed.
    rod = row_of(result.stdout, ["L-rod3", "N"])
    expect rod[2].starts_with("-") and rod[3] == "half" and rod[5] == "full"
  })
}

test "any loadings get the model's tables and envelope, and redo no block" (
  seed: Int,
  nodes: FewNodes,
) with scenarios {
  var rng = random.new(seed)
  frame = random_frames.draw(edit rng, nodes)
  drawn = random_frames.study(edit rng, frame)
  factor = largest(drawn.loadings().map(loading => stiffening_for(loading)))
  study = drawn.stiffened(factor)

  // The first run has no load cases. Its loads may move it too far, but its blocks stay.
  with_design(frame.stiffened(factor).design(), () => {
    expect run_command("design work").exit_code is 0 | 1
    before = read_file_bytes("work")
    write_file("design", study.design())
    result = run_command("design work")
    expect_report_of_study(study, result)
    expect not result.stderr.contains("starting at") and read_file_bytes("work") == before
  })
}
