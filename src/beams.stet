// The mechanics of one straight, elastic beam, with shear deformation (Timoshenko's beam).
//
// A beam resists six independent ways of being deformed, each like a spring of its own. Its
// stiffness coefficients and its forces both follow from those springs. A load along the beam adds
// the forces that it would cause if both joints were held still.
import ./design { Beam, Design }
import ./vectors { Vector, cross, dot, norm, scaled, zero }

// A value for each Direction at a beam's start, and then for each at its end.
pub type EndValues = [F64; 12]

// The spring's stretch is the sum of the ends' movements, each multiplied by its weight.
pub data Spring { stiffness: F64, weights: EndValues }

// Bending in one plane. `arc` is the curve that a constant moment makes, and `sway` is the S-shape
// that shear makes.
type Bending { toward: Vector, arc: Spring, sway: Spring }

type Springs {
  length: F64,
  along: Vector,
  stretch: Spring,
  twist: Spring,
  sideways: Bending,
  upright: Bending,
}

// A moment is positive if it stretches the side that faces down the beam's own y or z axis, as
// sagging does. The shear is the moment's slope.
pub data PlaneForces {
  start_shear: F64,
  end_shear: F64,
  start_moment: F64,
  end_moment: F64,
  peak_moment: F64,  // where the shear changes sign, or else at the start
}

// The axial force is positive in tension.
pub data Forces {
  start_axial: F64,
  end_axial: F64,
  torsion: F64,
  sideways: PlaneForces,
  upright: PlaneForces,
}

pub table Force   | label: Str {
  axial           | "N"
  sideways_shear  | "Vy"
  upright_shear   | "Vz"
  torsion         | "T"
  upright_moment  | "My"
  sideways_moment | "Mz"
}

pub data Range { least: F64, greatest: F64 }

// A beam counts as vertical if it leans by less than this share of its length, in x and in y.
const vertical_lean = 0.01

// The springs through which the beam acts on its joints.
pub fn springs(design: Design, beam: Beam) -> List<Spring> {
  Springs { stretch, twist, sideways, upright, .. } = rigid_springs(design, beam)
  if beam.is_pinned { return [stretch] }
  [stretch, twist, sideways.arc, sideways.sway, upright.arc, upright.sway]
}

// Whether the beam's numbers leave room for their products in floating point. Any real beam's do.
pub fn is_computable(design: Design, beam: Beam) -> Bool {
  1e-50 < rigid_springs(design, beam).length < 1e50
    and springs(design, beam).all(spring => 1e-50 < spring.stiffness < 1e50)
}

// `line_load` is in kN per meter of the beam, along the design's axes.
pub fn forces(design: Design, beam: Beam, movement: EndValues, line_load: Vector) -> Forces {
  rigid = rigid_springs(design, beam)
  axial = rigid.stretch.force(movement)
  half_load = dot(line_load, rigid.along) * (rigid.length / 2.0)
  Forces {
    start_axial: axial + half_load,
    end_axial: axial - half_load,
    torsion: if beam.is_pinned { 0.0 } else { rigid.twist.force(movement) },
    sideways: rigid.sideways.forces(rigid.length, movement, line_load, beam.is_pinned),
    upright: rigid.upright.forces(rigid.length, movement, line_load, beam.is_pinned),
  }
}

// What a line load does to the beam's joints while they're held still. The load is symmetric, so
// shear deformation doesn't change this.
pub fn end_loads(design: Design, beam: Beam, line_load: Vector) -> EndValues {
  (length, along) = length_and_direction(design, beam)
  half = scaled(line_load, length / 2.0)
  if beam.is_pinned { return end_values(half, zero, half, zero) }
  moment = scaled(cross(along, line_load), length * length / 12.0)
  end_values(half, moment, half, scaled(moment, -1.0))
}

// The least and the greatest value anywhere along the beam. Both are NaN if any of them is.
pub fn Forces.range(self, force: Force) -> Range {
  match force {
    :axial => range_of(@start_axial, @end_axial)
    :sideways_shear => range_of(@sideways.start_shear, @sideways.end_shear)
    :upright_shear => range_of(@upright.start_shear, @upright.end_shear)
    :torsion => range_of(@torsion, @torsion)
    :upright_moment => @upright.moment_range()
    :sideways_moment => @sideways.moment_range()
  }
}

fn PlaneForces.moment_range(self) -> Range {
  ends = range_of(@start_moment, @end_moment)
  Range { least: min(ends.least, @peak_moment), greatest: max(ends.greatest, @peak_moment) }
}

fn range_of(a: F64, b: F64) -> Range { Range { least: min(a, b), greatest: max(a, b) } }

pub fn Range.largest_size(self) -> F64 { max(@least.abs(), @greatest.abs()) }

// How far one end moves relative to the other, square to the beam, as a share of its length.
pub fn tilt(design: Design, beam: Beam, movement: EndValues) -> F64 {
  (length, along) = length_and_direction(design, beam)
  shift: Vector = [movement[6] - movement[0], movement[7] - movement[1], movement[8] - movement[2]]
  square = cross(along, shift)

  // A near-mechanism's movements can be too large for `norm` to square.
  square[0].hypot(square[1]).hypot(square[2]) / length
}

pub fn Spring.force(self, movement: EndValues) -> F64 {
  var stretch = 0.0
  for index, weight in @weights { stretch += weight * movement[index] }
  @stiffness * stretch
}

fn Bending.forces(
  self,
  length: F64,
  movement: EndValues,
  line_load: Vector,
  is_pinned: Bool,
) -> PlaneForces {
  load = dot(line_load, @toward)
  (middle, rise) = if is_pinned {
    (0.0, 0.0)
  } else {
    (@arc.force(movement) + load * (length * length / 12.0), @sway.force(movement))
  }

  (shear, half_load) = (2.0 * rise / length, load * (length / 2.0))
  (start_shear, end_shear) = (shear - half_load, shear + half_load)
  (start_moment, end_moment) = (middle - rise, middle + rise)
  PlaneForces {
    start_shear,
    end_shear,
    start_moment,
    end_moment,
    peak_moment: start_moment
      + start_shear * (share_to_zero(start_shear, end_shear) * length / 2.0),
  }
}

// How far a value that changes evenly gets before it changes sign, or 0 if it never does.
fn share_to_zero(start: F64, end: F64) -> F64 {
  // Unlike the difference of the two, their ratio can't overflow to a wrong answer.
  if start < 0.0 < end or end < 0.0 < start { 1.0 / (1.0 - end / start) } else { 0.0 }
}

fn length_and_direction(design: Design, beam: Beam) -> (F64, Vector) {
  (start, end) = (design.joints[beam.start].position, design.joints[beam.end].position)
  span: Vector = [end[0] - start[0], end[1] - start[1], end[2] - start[2]]
  length = norm(span)
  (length, scaled(span, 1.0 / length))
}

fn rigid_springs(design: Design, beam: Beam) -> Springs {
  (length, along) = length_and_direction(design, beam)

  // A beam's width is level, but a vertical beam's depth runs as near to x as it can.
  is_vertical = along[0].abs() < vertical_lean and along[1].abs() < vertical_lean
  level = cross(if is_vertical { [1.0, 0.0, 0.0] } else { [0.0, 0.0, 1.0] }, along)
  across = scaled(level, 1.0 / norm(level))

  Beam { material, section, .. } = beam
  Springs {
    length,
    along,
    stretch: Spring {
      stiffness: material.elastic_modulus * section.area / length,
      weights: end_values(scaled(along, -1.0), zero, along, zero),
    },
    twist: Spring {
      stiffness: material.shear_modulus * section.torsion_constant / length,
      weights: end_values(zero, scaled(along, -1.0), zero, along),
    },
    sideways: bending(beam, length, section.inertia_z, along, across),
    upright: bending(beam, length, section.inertia_y, along, cross(along, across)),
  }
}

// The springs that resist a deflection in the direction `toward`.
fn bending(beam: Beam, length: F64, inertia: F64, along: Vector, toward: Vector) -> Bending {
  flexural = beam.material.elastic_modulus * inertia / length
  shear_ratio = 12.0 * flexural / (beam.material.shear_modulus * beam.section.shear_area * length)
  axis = cross(along, toward)
  Bending {
    toward,
    arc: Spring { stiffness: flexural, weights: end_values(zero, scaled(axis, -1.0), zero, axis) },
    sway: Spring {
      stiffness: 3.0 * flexural / (1.0 + shear_ratio),
      weights: end_values(scaled(toward, 2.0 / length), axis, scaled(toward, -2.0 / length), axis),
    },
  }
}

fn end_values(
  start_shift: Vector,
  start_turn: Vector,
  end_shift: Vector,
  end_turn: Vector,
) -> EndValues {
  parts = [start_shift, start_turn, end_shift, end_turn]
  var values = [0.0; 12]
  for index in 0..12 { values[index] = parts[index / 3][index % 3] }
  values
}
