import ./samples {
  cantilever, clamped_girder, equations_of, factor_in_memory, girder, joint_loads, tangle, timber,
}

// The stiffnesses of the samples' `deck` section.
const axial = 1e7 * 0.03
const upright = 1e7 * 2.25e-4
const sideways = 1e7 * 2.5e-5
const shear = 5e5 * 0.025

fn solve(design: Str) -> Results {
  equations = equations_of(design)
  done = factor_in_memory(equations)
  copy find(equations, index => done[index])[0]
}

// For a design that `glulam` would let move too far. Its movements are this many times smaller.
const stiffening = 1e6

fn solve_stiffened(design: Str) -> Results {
  solve(design.replace("glulam 10000 500", "glulam {10000.0 * stiffening} {500.0 * stiffening}"))
}

fn expect_close(found: F64, expected: F64) {
  expect found.is_near(expected, 1e-8 * expected.abs() + 1e-10)
}

test "a cantilever of 5 m bends as the textbook says" {
  results = solve_stiffened("{cantilever(20)}load J20 x 7\nload J20 y 2\nload J20 rx 0.5")
  tip = results.movements[20].map(part => part * stiffening)
  expect_close(tip[0], 7.0 * 5.0 / axial)
  expect_close(tip[1], 2.0 * (125.0 / (3.0 * sideways) + 5.0 / shear))
  expect_close(tip[2], -(125.0 / (3.0 * upright) + 5.0 / shear))
  expect_close(tip[4], 25.0 / (2.0 * upright))
  expect_close(tip[5], 2.0 * 25.0 / (2.0 * sideways))

  root = results.forces[0]
  expect_close(root.start_axial, 7.0)
  expect_close(root.torsion, 0.5)
  expect_close(root.upright.start_shear, 1.0)
  expect_close(root.upright.start_moment, -5.0)
  expect_close(root.upright.end_moment, -4.75)
  expect_close(root.sideways.start_shear, -2.0)
  expect_close(root.sideways.start_moment, 10.0)
  for at, reaction in [-7.0, -2.0, 1.0, -0.5, -5.0, -10.0] {
    expect_close(results.reactions[0][at], reaction)
  }
}

test "a sloping beam keeps its depth upright, whichever end is its start" {
  // The beam is 13 m long. The loads push 5 kN level across it, and 13 kN square to its top.
  results = solve_stiffened("""
    {timber}joint A 0 0 0
    joint B 7.2 9.6 5
    beam b {each("A B", "B A")} glulam deck
    support A x y z rx ry rz
    load B x -1
    load B y 7
    load B z -12
    """)
  across = 5.0 * (2197.0 / (3.0 * sideways) + 13.0 / shear)
  down = 13.0 * (2197.0 / (3.0 * upright) + 13.0 / shear)
  expect_close(results.movements[1][0] * stiffening, -0.8 * across + 3.0 / 13.0 * down)
  expect_close(results.movements[1][2] * stiffening, -12.0 / 13.0 * down)
  expect_close(
    results.forces[0].upright.start_moment + results.forces[0].upright.end_moment,
    -169.0,
  )
}

test "a simple span of 8 m sags as the textbook says" {
  results = solve("{girder(32)}support J0 x y z rx\nsupport J32 y z\nload J16 z -10\nload J0 z -1")
  expect_close(results.movements[16][2], -10.0 * (512.0 / (48.0 * upright) + 8.0 / (4.0 * shear)))
  expect_close(results.forces[15].upright.end_moment, 20.0)
  expect_close(results.reactions[0][2], 6.0)
  expect_close(results.reactions[32][2], 5.0)
}

test "a pinned triangle carries its load as statics says" {
  results = solve("""
    {timber}joint A 0 0 0
    joint B 8 0 0
    joint top 4 0 3
    beam left A top glulam deck pinned
    beam right top B glulam deck pinned
    beam tie A B glulam deck pinned
    support A x y z
    support B y z
    support top y
    load top z -12
    """)
  for at, force in [-10.0, -10.0, 8.0] { expect_close(results.forces[at].start_axial, force) }

  // By virtual work, the sag is the sum of N² L / (E A P).
  expect_close(results.movements[2][2], -(2.0 * 100.0 * 5.0 + 64.0 * 8.0) / (axial * 12.0))
}

test "in any frame, the supports balance the loads' force and moment" (seed: u8) {
  design = tangle(seed, 20)
  results = solve_stiffened(design)
  applied = joint_loads(equations_of(design).design)
  var total = [0.0; 6]
  for index, joint in equations_of(design).design.joints {
    for at in 0..6 {
      force = applied[index][at]
        + if joint.is_held[at] { results.reactions[index][at] } else { 0.0 }
      total[at] += force
      if at < 3 {
        total[3 + (at + 1) % 3] += force * joint.position[(at + 2) % 3]
        total[3 + (at + 2) % 3] -= force * joint.position[(at + 1) % 3]
      }
    }
  }

  expect total.all(sum => sum.abs() < 1e-5)
}

test "a stale block gives no figures" {
  design = cantilever(20)
  stale = factor_in_memory(equations_of(design.replace("J19 glulam deck", "J19 glulam heavy")))
  expect find(equations_of(design), index => stale[index]) fails Rejected {
    loading: 0,
    fault: :untrustworthy(:unbalanced),
  }
}

test "a joint may be out of balance by 1e-10 of the forces, either way, and no more" {
  design = """
    {timber}joint A 0 0 0
    joint B 2 0 0
    beam b A B glulam deck pinned
    support A x y z
    support B y z
    load B x {each(100, -100)}
    """
  var results = solve(design)
  sign = each(1.0, -1.0)
  results.reactions[1][0] = sign * 0.9e-8
  expect check_balance(equations_of(design), results) succeeds
  results.reactions[1][0] = sign * 1.1e-8
  expect check_balance(equations_of(design), results) fails Untrustworthy.unbalanced
}

test "extreme loads are calculated or refused" {
  expect solve(girder(0) + "support J0 x y z").movements == [[0.0; 6]]
  expect solve("{clamped_girder(3)}load J3 z {each("0", "1e-320")}").movements[3][2] < 1e-300
  expect solve("{cantilever(20)}load J20 y 1.7e308") fails Rejected {
    loading: 0,
    fault: :untrustworthy(:overflow),
  }
}

// Two pinned posts, of 2 m and 1 m. Soft bars hold their heads, and give 1 m under 1 kN.
fn two_posts(loads: Str) -> Text {
  var text = "{timber}material soft {1e-3 / 0.03} 500\n"
  for n, height in [2, 1] {
    text.add("""
      joint foot{n} {5 * n} 0 0
      joint head{n} {5 * n} 0 {height}
      joint wall{n} {5 * n + 1} 0 {height}
      beam post{n} foot{n} head{n} glulam deck pinned
      beam bar{n} head{n} wall{n} soft deck pinned
      support foot{n} x y z
      support wall{n} x y z
      support head{n} y

      """)
  }

  text + loads
}

test "the beam that tilts most is named, however far they move" {
  scale = each("", "e200")
  expect solve(two_posts("load head0 x 3{scale}\nload head1 x -2{scale}")) fails Rejected {
    loading: 0,
    fault: :too_far(:tilt(2)),
  }

  expect solve(two_posts("load head0 x 5{scale}\nload head1 x -2{scale}")) fails Rejected {
    loading: 0,
    fault: :too_far(:tilt(0)),
  }
}

test "stretching is no tilt, however far it goes" {
  expect solve("{clamped_girder(2)}load J2 x {each("1e6", "-1e200")}") succeeds
}

// The beam is 0.25 m long. Its tip turns by 90 mrad about each of two axes, so by 127 in all.
test "a turn counts about each axis by itself" {
  design = "{clamped_girder(1)}load J1 ry {0.09 * upright / 0.25}\n"
  expect solve("{design}load J1 rz {-0.09 * sideways / 0.25}") succeeds
  expect solve("{design}load J1 rz {-0.101 * sideways / 0.25}") fails Rejected {
    loading: 0,
    fault: :too_far(:turn(1)),
  }
}

test "a stale block isn't taken for a structure that moves too far" {
  design = "{cantilever(20)}load J20 z -1000\n"
  stale = factor_in_memory(equations_of(design.replace("J19 glulam deck", "J19 glulam heavy")))
  expect solve(design) fails Rejected { loading: 0, fault: :too_far(:tilt(_)) }
  expect find(equations_of(design), index => stale[index]) fails Rejected {
    loading: 0,
    fault: :untrustworthy(:unbalanced),
  }
}

test "a cantilever of 5 m under a line load bends as the textbook says, in one beam or many" {
  count = each(1, 20)
  var design = "{clamped_girder(count, 5.0 / F64(count))}case deck\n"
  for n in 1..=count {
    design.add("line B{n} x 3\nline B{n} y 0.02\nline B{n} z -2\n")
  }

  results = solve(design)
  tip = results.movements[count]
  expect_close(tip[0], 3.0 * 25.0 / (2.0 * axial))
  expect_close(tip[1], 0.02 * (625.0 / (8.0 * sideways) + 25.0 / (2.0 * shear)))
  expect_close(tip[2], -2.0 * (625.0 / (8.0 * upright) + 25.0 / (2.0 * shear)))
  expect_close(tip[4], 2.0 * 125.0 / (6.0 * upright))
  expect_close(results.forces[0].start_axial, 15.0)
  expect_close(results.forces[0].upright.start_moment, -25.0)
  for at, reaction in [-15.0, -0.1, 10.0, 0.0, -25.0, -0.25] {
    expect_close(results.reactions[0][at], reaction)
  }
}

test "a moment that only overflows between the joints is refused" {
  design = """
    {timber}joint A 0 0 0
    joint B 100 0 0
    beam b A B glulam deck pinned
    support A x y z
    support B x y z
    case deck
    line b {each("y", "z")} {each(1, -1)}
    """
  expect solve("{design}e305") succeeds
  expect solve("{design}e306") fails Rejected { loading: 0, fault: :untrustworthy(:overflow) }
}
