import ./samples { design_of, timber }

// A beam from the origin to `end`, with E = 1e7 kN/m², G = 5e5 kN/m² and a section of 0.1 × 0.3 m.
fn one_beam(end: Str, ending: Str = "") -> Design {
  design_of("{timber}joint A 0 0 0\njoint B {end}\nbeam b A B glulam deck {ending}")
}

fn coefficient(design: Design, row: Int, column: Int) -> F64 {
  springs(design, design.beams[0])
    .sum(spring => spring.stiffness * spring.weights[row] * spring.weights[column])
}

test "a level beam has the textbook's coefficients" {
  design = one_beam("2 0 0")
  expect coefficient(design, 0, 6).is_near(-1e7 * 0.03 / 2.0, 1e-9)
  expect coefficient(design, 3, 3)
    .is_near(5e5 * design.beams[0].section.torsion_constant / 2.0, 1e-9)

  for (shift, turn, inertia, sign) in [(1, 5, 2.5e-5, 1.0), (2, 4, 2.25e-4, -1.0)] {
    phi = 12.0 * 1e7 * inertia / (5e5 * 0.025 * 4.0)
    unit = 1e7 * inertia / (1.0 + phi)
    expect coefficient(design, shift, shift).is_near(12.0 * unit / 8.0, 1e-9)
    expect coefficient(design, shift, turn).is_near(sign * 6.0 * unit / 4.0, 1e-9)
    expect coefficient(design, turn, turn).is_near((4.0 + phi) * unit / 2.0, 1e-9)
    expect coefficient(design, turn, turn + 6).is_near((2.0 - phi) * unit / 2.0, 1e-9)
  }
}

test "a post's depth runs along x" {
  (post, level) = (one_beam(each("0 0 2", "0 0 -2", "1e-16 1e-16 2")), one_beam("2 0 0"))
  expect coefficient(post, 0, 0).is_near(coefficient(level, 2, 2), 1e-9)
  expect coefficient(post, 1, 1).is_near(coefficient(level, 1, 1), 1e-9)
}

test "a post that leans by more than a hundredth keeps its width level" {
  post = one_beam(each("0 0.021 2", "0 -0.021 -2"))
  level = one_beam("{F64(2.0).hypot(0.021)} 0 0")
  expect coefficient(post, 0, 0).is_near(coefficient(level, 1, 1), 1e-6)
}

// The first two leans are just within the limit. The last two are a few micrometers, as rounded
// coordinates leave them. A post with such a lean still has its depth along x.
test "a post that leans by less than a hundredth has its depth as near to x as it can be" {
  (x, y, z) = each((0.0, 0.019, 2.0), (0.019, -0.019, -2.0), (0.0, 1.9e-6, 2.0), (0.0, 2.1e-6, 2.0))
  length = x.hypot(y).hypot(z)
  (post, level) = (one_beam("{x} {y} {z}"), one_beam("{length} 0 0"))

  // A movement along x stretches the post by its lean, and bends it across its depth by the rest.
  share = (x / length).powi(2)
  expected = share * coefficient(level, 0, 0) + (1.0 - share) * coefficient(level, 2, 2)
  expect coefficient(post, 0, 0).is_near(expected, 1e-6)
}

type Millimeters = Int where -30 <= it <= 30

test "no lean within a hundredth changes how a post bends by a thousandth" (
  x: Millimeters,
  y: Millimeters,
  hangs: Bool,
) {
  post = one_beam("{x}e-3 {y}e-3 {if hangs { -3 } else { 3 }}")
  upright = one_beam("0 0 3")
  for turn in [3, 4] {
    expect (coefficient(post, turn, turn) / coefficient(upright, turn, turn)).is_near(1.0, 1e-3)
  }
}

test "a pinned beam only resists stretching" {
  design = one_beam("2 0 0", "pinned")
  for index in 0..12 {
    expect (coefficient(design, index, index) > 0.0) == (index % 6 == 0)
  }
}

fn vector_of(parts: [i8; 3]) -> Vector { [F64(parts[0]), F64(parts[1]), F64(parts[2])] }

test "moving a whole beam strains nothing" (end: [i8; 3], shift: [i8; 3], turn: [i8; 3]) {
  if end == [0, 0, 0] { return }
  design = one_beam("{end[0]} {end[1]} {end[2]}")
  (start_shift, rotation) = (vector_of(shift), vector_of(turn))
  var end_shift = cross(rotation, design.joints[1].position)
  for axis in 0..3 { end_shift[axis] += start_shift[axis] }

  movement = end_values(start_shift, rotation, end_shift, rotation)
  for spring in springs(design, design.beams[0]) {
    expect spring.force(movement).abs() < 1e-9 * spring.stiffness
  }
}

test "a beam's tilt is all of its ends' relative shift that isn't stretch" (
  end: [i8; 3],
  start_shift: [i8; 3],
  end_shift: [i8; 3],
  turn: [i8; 3],
) {
  if end == [0, 0, 0] { return }
  design = one_beam("{end[0]} {end[1]} {end[2]}")
  movement = end_values(vector_of(start_shift), vector_of(turn), vector_of(end_shift), zero)
  shift = [0, 1, 2].map(axis => F64(end_shift[axis]) - F64(start_shift[axis]))
  length = norm(vector_of(end))
  stretch = [0, 1, 2].sum(axis => shift[axis] * F64(end[axis])) / length
  square = tilt(design, design.beams[0], movement) * length
  expect square >= 0.0 and square.hypot(stretch).is_near(shift.sum(it => it * it).sqrt(), 1e-9)
}

test "tension and sagging are positive" {
  design = one_beam("2 0 0")
  movement = end_values(zero, [0.0, 0.001, 0.0], [0.001, 0.0, 0.0], [0.0, -0.001, 0.0])
  found = forces(design, design.beams[0], movement, zero)
  expect found.start_axial.is_near(150.0, 1e-9) and found.end_axial == found.start_axial
  expect found.upright.start_moment.is_near(2.25, 1e-9)
  expect found.upright.start_shear == 0.0 and found.upright.end_shear == 0.0
}

fn expect_range(found: Forces, force: Force, least: F64, greatest: F64) {
  range = found.range(force)
  expect range.least.is_near(least, 1e-9) and range.greatest.is_near(greatest, 1e-9)
}

test "a clamped beam under a line load has the textbook's forces" {
  design = one_beam("6 0 0")
  found = forces(design, design.beams[0], [0.0; 12], [1.0, 4.0, -2.0])
  expect found.start_axial == 3.0 and found.end_axial == -3.0
  expect found.upright.start_shear == 6.0 and found.sideways.start_shear == -12.0
  expect_range(found, :upright_moment, -2.0 * 36.0 / 12.0, 2.0 * 36.0 / 24.0)
  expect_range(found, :sideways_moment, -4.0 * 36.0 / 24.0, 4.0 * 36.0 / 12.0)
  expect end_loads(design, design.beams[0], [1.0, 4.0, -2.0])
    == [3.0, 12.0, -6.0, 0.0, 6.0, 12.0, 3.0, 12.0, -6.0, 0.0, -6.0, -12.0]
}

// Of each 5 kN, 4 act square to the beam and 3 along it.
test "a pinned beam is a simple span, however its joints turn" {
  design = one_beam("4 0 3", "pinned")
  found = forces(design, design.beams[0], end_values(zero, [0.1; 3], zero, zero), [0.0, 0.0, -5.0])
  expect found.upright.start_moment == 0.0 and found.upright.end_moment == 0.0
  expect_range(found, :axial, -7.5, 7.5)
  expect_range(found, :upright_shear, -10.0, 10.0)
  expect_range(found, :upright_moment, 0.0, 4.0 * 25.0 / 8.0)
  expect_range(found, :torsion, 0.0, 0.0)
  expect end_loads(design, design.beams[0], [0.0, 0.0, -5.0])
    == end_values([0.0, 0.0, -12.5], zero, [0.0, 0.0, -12.5], zero)
}

test "a moment's range is that of its parabola, between the ends" (turns: [i8; 2], load: i8) {
  design = one_beam("2 0 0")
  turn = turns.map(it => F64(it) * 1e-4)
  movement = end_values(zero, [0.0, turn[0], 0.0], zero, [0.0, turn[1], 0.0])
  found = forces(design, design.beams[0], movement, [0.0, 0.0, F64(load)])
  (start, end) = (found.upright.start_moment, found.upright.end_moment)
  samples = List.filled_by(2001, n => {
    x = F64(n) / 1000.0
    start + (end - start) * x / 2.0 - F64(load) * x * (2.0 - x) / 2.0
  })

  // Between two samples, the parabola gets up to 128 × 0.001² / 8 further.
  range = found.range(:upright_moment)
  expect samples.all(moment => range.least - 1e-9 <= moment <= range.greatest + 1e-9)
  expect samples.any(moment => moment.is_near(range.least, 2e-5))
  expect samples.any(moment => moment.is_near(range.greatest, 2e-5))
}

test "a peak is found even if the shears' difference overflows" {
  design = one_beam("2 0 0", "pinned")
  found = forces(design, design.beams[0], [0.0; 12], [0.0, 0.0, -1.5e308])
  expect found.range(:upright_moment).greatest == 0.75e308
}
