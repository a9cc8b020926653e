// Gives each of a design's unknown movements an equation, and builds the stiffness table's blocks.
// None of this depends on the loads.
import ./beams
import ./blocks { Block, Column, Shape, height }
import ./design { Beam, Design, Direction, JointValues }
import ./joint_order

// Rounding leaves about 1e-16 of a joint's stiffness where there's really none. A structure that
// resists some movement with less than this share counts as unstable, since its figures would have
// fewer than four good digits.
pub const least_stiffness_share = 1e-12

pub data Unknown { joint: Size, direction: Direction }

pub type Equations {
  pub readonly design: Design,
  pub readonly joint_order: List<Size>,  // the joints, as they get their equations
  pub readonly unknowns: List<Unknown>,  // by equation
  pub readonly shapes: List<Shape> = [],
  numbers: List<[Int?; 6]>,  // each joint's equations, by Direction
  beams_by_block: List<List<Size>> = [],
  joint_stiffness: JointValues,
}
  claim every index, shape in @shapes { shape.index == index }

pub fn Equations.new(take design: Design) -> Equations {
  order = joint_order.along_sweep(design.joints.map(joint => joint.position))
  unknowns = find_unknowns(design, order)
  var numbers: List<[Int?; 6]> = List.filled(design.joints.size, [none; 6])
  for equation, unknown in unknowns { numbers[unknown.joint][Int(unknown.direction)] = equation }

  beam_order = order_of_sums(design)
  joint_stiffness = find_joint_stiffness(design, beam_order)
  var equations = Equations { design, joint_order: order, unknowns, numbers, joint_stiffness }
  equations.cut_into_blocks(beam_order)
  equations
}

// A joint that only has pinned beams has no angle to find.
fn find_unknowns(design: Design, order: [Size]) -> List<Unknown> {
  is_rigid = design.find_rigid_joints()
  var unknowns = List<Unknown>()
  for joint in order {
    for at, direction in Direction.all {
      if design.joints[joint].is_held[at] { continue }
      if not direction.is_rotation or is_rigid[joint] {
        unknowns.push(Unknown { joint, direction })
      }
    }
  }

  unknowns
}

// The order in which the beams' stiffnesses are added up. It decides how the sums are rounded, so
// it mustn't depend on the design file's order, or moving a line would spoil blocks.
fn order_of_sums(design: Design) -> List<Size> {
  keys = design.beams.map(beam => {
    (start, end) = (design.joints[beam.start].position, design.joints[beam.end].position)
    ends = if start < end { (start, end) } else { (end, start) }
    (ends, beam.material, beam.section, beam.is_pinned)
  })

  List.filled_by(keys.size, index => Size(index)).sorted_by(index => keys[index])
}

// Each joint's stiffness, added up over its three shifts and over its three turns. Unlike a single
// coefficient, such a total doesn't depend on which way the axes point.
fn find_joint_stiffness(design: Design, beam_order: [Size]) -> JointValues {
  var totals = List.filled(design.joints.size, [0.0; 6])
  for index in beam_order {
    beam = design.beams[index]
    for spring in beams.springs(design, beam) {
      for at, weight in spring.weights {
        first = at % 6 / 3 * 3
        for edit total in totals[beam.joint_at(at)][first..first + 3] {
          total += spring.stiffness * weight * weight
        }
      }
    }
  }

  totals
}

fn Equations.cut_into_blocks(edit self, beam_order: [Size]) {
  count = @unknowns.size.ceil_div(height)
  var first_columns = List.filled_by(count, index => index * height)
  @beams_by_block = List.filled(count, List<Size>())
  for index in beam_order {
    rows = @numbers_at_ends(@design.beams[index]).filter_map(number => number)
    lowest = rows.min() else continue
    for row in rows {
      block = row / height
      first_columns[block] = min(first_columns[block], lowest)
      if @beams_by_block[block].last() != index { @beams_by_block[block].push(index) }
    }
  }

  @shapes = List.filled_by(count, index => Shape { index, first_column: first_columns[index] })
}

fn Equations.numbers_at_ends(self, beam: Beam) -> [Int?; 12] {
  var numbers: [Int?; 12] = [none; 12]
  for at, edit number in numbers { number = @numbers[beam.joint_at(at)][at % 6] }
  numbers
}

pub fn Equations.is_unknown(self, joint: Int, direction: Direction) -> Bool {
  @numbers[joint][Int(direction)] is not none
}

// The table's rows. The last block is filled up with equations that say 1 × x = 0.
pub fn Equations.size(self) -> Int { @shapes.size * height }

pub fn Equations.assemble(self, index: Int) -> Block {
  claim result.state is :assembled and result.shape == @shapes[index]

  shape = @shapes[index]
  top = shape.first_row()
  var columns = List.filled(shape.width(), [0.0; height])
  for row in max(top, @unknowns.size)..top + height {
    columns[row - shape.first_column][row - top] = 1.0
  }

  for beam_index in @beams_by_block[index] {
    beam = @design.beams[beam_index]
    numbers = @numbers_at_ends(beam)
    springs = beams.springs(@design, beam)
    for i, row_number in numbers {
      row = row_number else continue
      if row / height != index { continue }
      for j, column_number in numbers {
        if column_number is some(column) and column <= row {
          columns[column - shape.first_column][row - top] += springs.sum(
            spring => spring.stiffness * spring.weights[i] * spring.weights[j]
          )
        }
      }
    }
  }

  Block { shape, state: :assembled, columns }
}

// How stiff the equation's joint is, as a yardstick for what counts as next to nothing there.
pub fn Equations.yardstick(self, equation: Int) -> F64 {
  unknown = @unknowns.get(equation) else return 1.0
  @joint_stiffness[unknown.joint][Int(unknown.direction)]
}

pub fn Equations.least_pivots(self, index: Int) -> Column {
  var pivots = [least_stiffness_share; height]
  for row, edit pivot in pivots { pivot *= @yardstick(index * height + row) }
  pivots
}

// Picks each equation's value from its joint's.
pub fn Equations.by_equation(self, values: JointValues) -> List<F64> {
  var picked = @unknowns.map(unknown => values[unknown.joint][Int(unknown.direction)])
  picked.grow_to(@size(), 0.0)
  picked
}

// Spreads a value for each equation over the joints, with zeros where there's no equation.
pub fn Equations.by_joint(self, values: [F64]) -> JointValues {
  var spread = List.filled(@design.joints.size, [0.0; 6])
  for equation, unknown in @unknowns {
    spread[unknown.joint][Int(unknown.direction)] = values[equation]
  }

  spread
}
