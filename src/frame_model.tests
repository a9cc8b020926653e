// A slow, plain frame analysis, which works out a whole report from README.md and NOTES.md.
//
// It shares no code with the solver, and goes another way at each step: millimeters and newtons,
// axes from angles, a beam's stiffness from a cantilever's deflections, forces from statics, and
// one dense table. Keep it so, or one slip would change both.
import math { pi }

// These have the design file's units.
pub data Node { place: [F64; 3], is_held: [Bool; 6] = [false; 6], load: [F64; 6] = [0.0; 6] }

pub type Profile = rectangle(F64, F64) | round(F64)

pub data Member {
  start: Int,
  end: Int,
  elastic: F64,
  shear: F64,
  profile: Profile,
  is_pinned: Bool,
  line: [F64; 3] = [0.0; 3],
  weight: F64 = 0.0,
}

pub data Frame { nodes: List<Node>, members: List<Member> }

// A line of the report, where none stands for a dash.
pub data Row { name: Text, figures: List<F64?> }

type Matrix = List<List<F64>>

const directions = ["x", "y", "z", "rx", "ry", "rz"]

// One of the design's kN or kNm, in N or Nmm.
const force_units = [1e3, 1e3, 1e3, 1e6, 1e6, 1e6]

// The design of a frame whose loads are all on its nodes.
pub fn Frame.design(self) -> Text { @structure() + @load_lines() }

pub fn Frame.load_lines(self) -> Text {
  var text = ""
  for n, node in @nodes {
    for at, load in node.load {
      if load != 0.0 { text.add("load J{n} {directions[at]} {load}\n") }
    }
  }

  for n, member in @members {
    if member.weight != 0.0 { text.add("weight M{n} {member.weight}\n") }
    for at, load in member.line {
      if load != 0.0 { text.add("line B{n} {directions[at]} {load}\n") }
    }
  }

  text
}

pub fn Frame.structure(self) -> Text {
  var text = ""
  for n, node in @nodes {
    text.add("joint J{n} {node.place[0]} {node.place[1]} {node.place[2]}\n")
    for at, direction in directions {
      if node.is_held[at] { text.add("support J{n} {direction}\n") }
    }
  }

  for n, member in @members {
    text.add("material M{n} {member.elastic} {member.shear}\n")
    text.add(match member.profile {
      :rectangle(width, depth) => "section S{n} rectangle {width} {depth}\n"
      :round(diameter) => "section S{n} round {diameter}\n"
    })

    ending = if member.is_pinned { " pinned" } else { "" }
    text.add("beam B{n} J{member.start} J{member.end} M{n} S{n}{ending}\n")
  }

  text
}

// The same frame, whose loads move it `factor` times less.
pub fn Frame.stiffened(self, factor: F64) -> Frame {
  Frame {
    nodes: @nodes,
    members: @members.map(it => Member {
      ..it,
      elastic: it.elastic * factor,
      shear: it.shear * factor,
    }),
  }
}

// Each member's tilt, and each node's largest turn about an axis, as multiples of their limits.
pub data Excess { tilts: List<F64>, turns: List<F64> }

pub fn Frame.excess(self) -> Excess {
  movements = @movements(@stiffness())
  tilts = @members.map(member => {
    shift = [0, 1, 2].map(k => movements[6 * member.end + k] - movements[6 * member.start + k])
    axes = @axes(member)
    math.dot(shift, axes[1]).hypot(math.dot(shift, axes[2])) / @length(member) / 0.1
  })

  turns = List.filled_by(@nodes.size, n => {
    largest(movements[6 * n + 3..6 * n + 6].map(turn => turn.abs())) * 1000.0 / 100.0
  })

  Excess { tilts, turns }
}

pub fn largest(values: [F64]) -> F64 { values.max() else panic("there are some") }

// A design that has load cases gets the wide table of beam forces.
pub type Layout = narrow | wide

// The rows of the report's three tables, one after another. The frame has to be stable.
pub fn Frame.report(self, layout: Layout = :narrow) -> List<Row> {
  (stiffness, loads) = (@stiffness(), @loads())
  movements = @movements(stiffness)
  var rows = List<Row>()
  for n, node in @nodes {
    rows.push(Row {
      name: "J{n}",
      figures: List.filled_by(6, at => {
        if not node.is_held[at] and not @is_free(n, at) { return none }
        movements[6 * n + at] * if at < 3 { 1.0 } else { 1000.0 }
      }),
    })
  }

  for n, member in @members {
    rows.push(Row { name: "B{n}", figures: @cantilever(member, movements).figures(layout) })
  }

  for n, node in @nodes {
    if not node.is_held.has(true) { continue }
    rows.push(Row {
      name: "J{n}",
      figures: List.filled_by(6, at => {
        if not node.is_held[at] { return none }
        (math.dot(stiffness[6 * n + at], movements) - loads[6 * n + at]) / force_units[at]
      }),
    })
  }

  rows
}

// The least and the greatest of N, Vy, Vz, T, My and Mz, for each member in turn.
pub fn Frame.ranges(self) -> List<(F64, F64)> {
  movements = @movements(@stiffness())
  @members.flat_map(member => {
    cantilever = @cantilever(member, movements)
    List.filled_by(6, force => cantilever.range(force))
  })
}

// A member hands its whole load to its start, as a cantilever would. Then its end is forced back.
fn Frame.loads(self) -> List<F64> {
  var loads =
    List.filled_by(6 * @nodes.size, at => @nodes[at / 6].load[at % 6] * force_units[at % 6])
  for member in @members {
    (span, total) = (@span(member), member.load().map(part => part * @length(member)))
    for k in 0..3 {
      (next, last) = ((k + 1) % 3, (k + 2) % 3)
      loads[6 * member.start + k] += total[k]
      loads[6 * member.start + 3 + k] += (span[next] * total[last] - span[last] * total[next]) / 2.0
    }

    (deformation, holding) = (@deformation(member), @holding_forces(member))
    for i, position in member.positions() {
      for k in 0..6 { loads[position] -= deformation[k][i] * holding[k] }
    }
  }

  loads
}

// In N/mm, along the design's axes.
fn Member.load(self) -> List<F64> {
  [@line[0], @line[1], @line[2] - @weight * 1e-6 * @properties().area]
}

fn Frame.own_load(self, member: Member) -> List<F64> {
  @axes(member).map(axis => math.dot(axis, member.load()))
}

// The forces on a member's end that keep its load from moving that end.
fn Frame.holding_forces(self, member: Member) -> List<F64> {
  (load, length) = (@own_load(member), @length(member))
  if member.is_pinned {
    return load.map(part => -part * length / 2.0) + [0.0, 0.0, 0.0]
  }

  solved(member.deflections(length), member.sag(length, load).map(it => [-it])).map(row => row[0])
}

// Six for each node, in millimeters and radians.
fn Frame.movements(self, stiffness: Matrix) -> List<F64> {
  loads = @loads()
  free = List.filled_by(stiffness.size, at => at).filter(at => @is_free(at / 6, at % 6))
  found = solved(free.map(i => free.map(j => stiffness[i][j])), free.map(i => [loads[i]]))
  var movements = List.filled(stiffness.size, 0.0)
  for n, at in free { movements[at] = found[n][0] }
  movements
}

fn Frame.is_free(self, node: Int, direction: Int) -> Bool {
  has_angle = @members.any(it => not it.is_pinned and (it.start == node or it.end == node))
  not @nodes[node].is_held[direction] and (direction < 3 or has_angle)
}

// Six rows and columns for each node, whether or not it's held.
fn Frame.stiffness(self) -> Matrix {
  var total = List.filled(6 * @nodes.size, List.filled(6 * @nodes.size, 0.0))
  for member in @members {
    (deformation, forces) = (@deformation(member), @tip_forces(member))
    for i, row in member.positions() {
      for j, column in member.positions() {
        for k in 0..6 { total[row][column] += deformation[k][i] * forces[k][j] }
      }
    }
  }

  total
}

// A member with its load, and the forces on its end, in its own axes.
type Cantilever { length: F64, load: List<F64>, tip: List<F64> }

fn Frame.cantilever(self, member: Member, movements: [F64]) -> Cantilever {
  ends = member.positions().map(at => movements[at])
  var tip = @holding_forces(member)
  for k, row in @tip_forces(member) { tip[k] += math.dot(row, ends) }
  Cantilever { length: @length(member), load: @own_load(member), tip }
}

// N, Vy, Vz, T, My and Mz at this share of the way along, by statics of the part beyond.
fn Cantilever.forces(self, share: F64) -> [F64; 6] {
  rest = (1.0 - share) * @length
  [
    (@tip[0] + @load[0] * rest) / 1e3,
    -(@tip[1] + @load[1] * rest) / 1e3,
    -(@tip[2] + @load[2] * rest) / 1e3,
    @tip[3] / 1e6,
    (@tip[2] * rest - @tip[4] + @load[2] * rest * rest / 2.0) / 1e6,
    (@tip[1] * rest + @tip[5] + @load[1] * rest * rest / 2.0) / 1e6,
  ]
}

fn Cantilever.figures(self, layout: Layout) -> List<F64?> {
  (a, b) = (@forces(0.0), @forces(1.0))
  if layout is :narrow { return [a[0], a[1], a[2], a[3], a[4], b[4], a[5], b[5]] }

  sizes = [@range(4), @range(5)].map(((least, greatest)) => max(-least, greatest))
  [a[0], b[0], a[1], b[1], a[2], b[2], a[3], a[4], b[4], a[5], b[5], sizes[0], sizes[1]]
}

fn Cantilever.range(self, force: Int) -> (F64, F64) {
  (-highest(share => -@forces(share)[force]), highest(share => @forces(share)[force]))
}

// Tries points from 0 to 1, and then ever closer ones around the best.
fn highest(value: fn(F64) -> F64) -> F64 {
  var best = 0.5
  for reach in [0.5, 0.05, 0.005, 5e-4, 5e-5, 5e-6] {
    points = List.filled_by(21, n => (best + reach * F64(n - 10) / 10.0).clamp(0.0, 1.0))
    best = points.max_by(point => value(point)) else panic("there are some")
  }

  value(best)
}

fn Member.positions(self) -> List<Int> {
  List.filled_by(12, at => if at < 6 { 6 * @start + at } else { 6 * @end + at - 6 })
}

fn Frame.span(self, member: Member) -> List<F64> {
  List.filled_by(3, at => (@nodes[member.end].place[at] - @nodes[member.start].place[at]) * 1000.0)
}

fn Frame.length(self, member: Member) -> F64 { @span(member).sum(part => part * part).sqrt() }

// The member's own x, y and z.
fn Frame.axes(self, member: Member) -> Matrix {
  span = @span(member)
  if max(span[0].abs(), span[1].abs()) < @length(member) / 100.0 {
    // Its z is the design's x, swung away from the member until the two are square.
    (swing, tip) = ((span[0] / @length(member)).asin(), span[1].atan2(span[2]))
    return [
      [swing.sin(), swing.cos() * tip.sin(), swing.cos() * tip.cos()],
      [0.0, -tip.cos(), tip.sin()],
      [swing.cos(), -swing.sin() * tip.sin(), -swing.sin() * tip.cos()],
    ]
  }

  heading = span[1].atan2(span[0])
  slope = span[2].atan2(span[0].hypot(span[1]))
  [
    [slope.cos() * heading.cos(), slope.cos() * heading.sin(), slope.sin()],
    [-heading.sin(), heading.cos(), 0.0],
    [-slope.sin() * heading.cos(), -slope.sin() * heading.sin(), slope.cos()],
  ]
}

// For each of the twelve movements of its nodes, how far a member's end gets from where a rigid
// member would have carried it, in the member's own axes.
fn Frame.deformation(self, member: Member) -> Matrix {
  axes = @axes(member)
  var rows = List.filled(6, List.filled(12, 0.0))
  for k in 0..3 {
    for i in 0..6 {
      column = i / 3 * 3 + k
      (rows[i][column], rows[i][6 + column]) = (-axes[i % 3][k], axes[i % 3][k])
    }

    rows[1][3 + k] = -@length(member) * axes[2][k]
    rows[2][3 + k] = @length(member) * axes[1][k]
  }

  rows
}

// For each of those movements, the forces on the member's end that it takes.
fn Frame.tip_forces(self, member: Member) -> Matrix {
  var forces = solved(member.deflections(@length(member)), @deformation(member))
  if member.is_pinned {
    for edit row in forces[1..] { row.fill(0.0) }
  }

  forces
}

type Properties { area: F64, shear_factor: F64, inertia_y: F64, inertia_z: F64, torsion: F64 }

fn Member.properties(self) -> Properties {
  (area, shear_factor, inertia_y, inertia_z, torsion) = match @profile {
    :rectangle(b, h) =>
      (b * h, 1.2, b * h.powi(3) / 12.0, h * b.powi(3) / 12.0, roark(max(b, h), min(b, h)))
    :round(d) => {
      inertia = pi * d.powi(4) / 64.0
      (pi * d * d / 4.0, 10.0 / 9.0, inertia, inertia, pi * d.powi(4) / 32.0)
    }
  }

  Properties { area, shear_factor, inertia_y, inertia_z, torsion }
}

// The textbook's movements of a cantilever's tip, under an even load.
fn Member.sag(self, length: F64, load: [F64]) -> List<F64> {
  Properties { area, shear_factor, inertia_y, inertia_z, .. } = @properties()
  sliding = shear_factor * length * length / (2.0 * @shear * area)
  [
    load[0] * length * length / (2.0 * @elastic * area),
    load[1] * (length.powi(4) / (8.0 * @elastic * inertia_z) + sliding),
    load[2] * (length.powi(4) / (8.0 * @elastic * inertia_y) + sliding),
    0.0,
    -load[2] * length.powi(3) / (6.0 * @elastic * inertia_y),
    load[1] * length.powi(3) / (6.0 * @elastic * inertia_z),
  ]
}

// The textbook's movements of a cantilever's tip, under each unit force and moment there.
fn Member.deflections(self, length: F64) -> Matrix {
  Properties { area, shear_factor, inertia_y, inertia_z, torsion } = @properties()
  var rows = List.filled(6, List.filled(6, 0.0))
  rows[0][0] = length / (@elastic * area)
  rows[3][3] = length / (@shear * torsion)
  for (shift, turn, inertia, sign) in [(1, 5, inertia_z, 1.0), (2, 4, inertia_y, -1.0)] {
    rows[shift][shift] =
      length.powi(3) / (3.0 * @elastic * inertia) + shear_factor * length / (@shear * area)
    rows[shift][turn] = sign * length * length / (2.0 * @elastic * inertia)
    rows[turn][shift] = rows[shift][turn]
    rows[turn][turn] = length / (@elastic * inertia)
  }

  rows
}

// A rectangle's torsion constant, in the handbook's own form.
fn roark(long: F64, short: F64) -> F64 {
  (a, b) = (long / 2.0, short / 2.0)
  a * b.powi(3) * (16.0 / 3.0 - 3.36 * b / a * (1.0 - b.powi(4) / (12.0 * a.powi(4))))
}

// Gauss-Jordan elimination. The table is positive definite, so no rows have to be swapped.
fn solved(take left: Matrix, take right: Matrix) -> Matrix {
  for pivot in 0..left.size {
    for row in 0..left.size {
      factor = left[row][pivot] / left[pivot][pivot]
      if row == pivot or factor == 0.0 { continue }
      for k in pivot..left.size { left[row][k] -= factor * left[pivot][k] }
      for k in 0..right[row].size { right[row][k] -= factor * right[pivot][k] }
    }
  }

  List.filled_by(left.size, row => right[row].map(value => value / left[row][row]))
}
