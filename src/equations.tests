import math { tau }
import random
import ./loose_moments { LooseMoment }
import ./samples { cantilever, equations_of, joint_loads, tangle, timber, walkway, walled_truss }

fn names(equations: Equations) -> Text {
  equations.unknowns
    .map(unknown => "{equations.design.joints[unknown.joint].name}.{unknown.direction.name}")
    .join(" ")
}

test "equations run along the span, and leave out what's held or pinned" {
  equations = equations_of("""
    {timber}joint far 0 9 0
    joint near 1 0 0
    joint middle 0 4 0
    beam a near middle glulam deck
    beam b middle far glulam deck pinned
    support near x y z rx rz
    support middle x z rx ry
    load far rz 1
    load far z 2
    """)
  expect names(equations) == "near.ry middle.y middle.rz far.x far.y far.z"
  expect equations.by_equation(joint_loads(equations.design))[..8]
    == [0.0, 0.0, 0.0, 0.0, 0.0, 2.0, 0.0, 0.0]
  expect loose_moments.first(equations)
    == LooseMoment { unknown: Unknown { joint: 0, direction: :rz }, equations_before: 6 }
}

// Renumbering would spoil every block. These are Swiss survey coordinates, and the span runs north.
test "the numbering depends on neither the order of the lines nor the origin" {
  var joints = List.filled_by(8, n => {
    "joint J{n} {2_600_000 + n % 2} {1_200_000 + n / 4 * 9} {n / 2 % 2}\nsupport J{n} x y\n"
  })

  var rng = random.new(each(0..4))
  rng.shuffle(edit joints)
  expect names(equations_of(joints.join(""))) == "J0.z J1.z J2.z J3.z J4.z J5.z J6.z J7.z"
}

test "a girder's blocks reach back by one joint" {
  expect equations_of(cantilever(20)).shapes.map(shape => shape.first_column) == [0, 42, 90]
}

// The work file grows with this, and the time to factor it with its square.
fn mean_width(design: Str) -> Int {
  shapes = equations_of(design).shapes
  shapes.sum(shape => shape.width()) / shapes.size
}

test "a ramp at a right angle to the span doesn't make the blocks wide" {
  span = List.filled(200, [0.7, 0.0, 0.0])
  ramp = List.filled(180, [0.0, 0.7, -0.04])
  expect mean_width(walkway(span + ramp)) < 2 * mean_width(walkway(span + span))
}

// Up to three straight legs of 100 to 400 steps. They're level, ramps or towers, and most follow an
// axis or a diagonal. Some designs also have a survey point that's far from the bridge.
fn winding_walkway(edit rng: random.Rng) -> Text {
  var steps = List<[F64; 3]>()
  for _ in 0..rng.between(1, 3) {
    heading = if rng.chance(0.8) { F64(rng.below(8)) * tau / 8.0 } else { rng.float() * tau }
    (run, rise) = [(0.7, 0.0), (0.7, 0.0), (0.7, -0.04), (0.0, 0.7)][rng.below(4)]
    steps.grow_by(rng.between(100, 400), [run * heading.cos(), run * heading.sin(), rise])
  }

  far = if rng.chance(0.3) { "joint far -2600000 -1200000 0\nsupport far x y z\n" } else { "" }
  "{walkway(steps)}{far}"
}

// A straight one's blocks have 84 columns. Legs that lie side by side share the same blocks.
test "whichever way a walkway winds, its blocks stay narrow" (seed: Int) {
  var rng = random.new(seed)
  expect mean_width(winding_walkway(edit rng)) < 4 * 84
}

// The truss with its wall took 72 MB and 0.6 s along x, with blocks 300 columns wide. Twice that
// width is well within the 300 MB and 6 s that it may take.
test "a slight skew or slope doesn't make the blocks of a truss with a wall wide" {
  (heading, slope) = each((0.0, 0.0), (2.0, 0.0), (1.0, 0.0), (0.0, 0.02))
  expect mean_width(walled_truss(heading, slope, wall_station: 0)) < 600
}

// Half of the headings are within 5° of an axis. The wall is at an end, or anywhere between.
test "at any heading and slope, that truss's blocks stay narrow, wherever its wall is" (seed: Int) {
  var rng = random.new(seed)
  for most_skew in [5.0, 45.0] {
    heading = 90.0 * F64(rng.below(4)) + most_skew * (2.0 * rng.float() - 1.0)
    slope = if rng.chance(0.2) { 0.0 } else { 0.06 * (2.0 * rng.float() - 1.0) }
    wall_station = [0, 1000, rng.below(1000)][rng.below(3)]
    expect mean_width(walled_truss(heading, slope, wall_station)) < 600
  }
}

// Its turns lie 3 m above each other, but no beam joins them. Swept upward, its blocks have some 60
// columns, and swept sideways some 1,500.
test "a spiral ramp isn't taken for a tower whose turns are linked" {
  var text = copy timber
  for n in 0..5000 {
    angle = tau * F64(n) / 500.0
    for (name, radius) in [("I", 18.0), ("O", 20.0)] {
      position = "{radius * angle.cos()} {radius * angle.sin()} {3.0 * angle / tau}"
      text.add("joint {name}{n} {position}\n")
      if n > 0 {
        text.add("beam {name}{n} {name}{n - 1} {name}{n} glulam deck\n")
      }
    }

    text.add("beam cross{n} I{n} O{n} glulam deck\n")
  }

  expect mean_width(text) < 100
}

test "a design with nothing to find has no blocks" {
  expect equations_of(each("", "joint A 0 0 0\nsupport A x y z")).shapes.is_empty()
}

// The coefficient that joins two unknowns, found by asking every beam in this order.
fn plain_coefficient(design: Design, order: [Size], row: Unknown, column: Unknown) -> F64 {
  var total = 0.0
  for index in order {
    beam = design.beams[index]
    ends = [beam.start, beam.end]
    i = ends.find(row.joint) else continue
    j = ends.find(column.joint) else continue
    total += beams.springs(design, beam).sum(spring => {
      spring.stiffness * spring.weights[6 * i + Int(row.direction)]
        * spring.weights[6 * j + Int(column.direction)]
    })
  }

  total
}

test "the blocks hold every coefficient of the lower triangle" {
  equations = equations_of(tangle(each(0..6), 22))
  order = order_of_sums(equations.design)
  expect order.sorted() == List.filled_by(equations.design.beams.size, index => Size(index))
  for index, shape in equations.shapes {
    block = equations.assemble(index)
    for row in shape.first_row()..min(shape.first_row() + height, equations.unknowns.size) {
      for column in 0..=row {
        found = if column < shape.first_column { 0.0 } else { block.column(column)[row % height] }
        expect found == plain_coefficient(
          equations.design,
          order,
          equations.unknowns[row],
          equations.unknowns[column],
        )
      }
    }
  }
}
