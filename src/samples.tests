// Designs that several modules' tests use.
import random
import ./blocks { Block }
import ./cholesky
import ./design { Design, JointValues }
import ./design_file
import ./equations { Equations }
import ./loads

// E is 1e7 kN/m² and G is 5e5 kN/m². `deck` has an area of 0.03 m² and an inertia of 2.25e-4 m⁴.
pub const timber = """
  material glulam 10000 500
  section deck rectangle 100 300
  section heavy rectangle 200 400

  """

pub fn design_of(text: Str) -> Design {
  design_file.parse(text) catch e { panic("{e.problem}") }
}

pub fn equations_of(text: Str) -> Equations { Equations(design_of(text)) }

// The loads of the design's first loading.
pub fn joint_loads(design: Design) -> JointValues {
  loads.of_loading(design, design.loadings[0]).on_joints
}

// Factors the whole table from scratch, with no file.
pub fn factor_in_memory(equations: Equations) -> List<Block> {
  var done = List<Block>()
  for index in 0..equations.shapes.size {
    block = cholesky.update(equations.assemble(index), equations.least_pivots(index), i => done[i])
    done.push(block)
  }

  done
}

// A straight girder along x with no supports, from J0 to J{beams}. Beam Bn ends at Jn.
pub fn girder(beams: Int, beam_length: F64 = 0.25) -> Text {
  var text = "{timber}joint J0 0 0 0\n"
  for n in 1..=beams {
    text.add("joint J{n} {F64(n) * beam_length} 0 0\nbeam B{n} J{n - 1} J{n} glulam deck\n")
  }

  text
}

// A girder that's clamped at J0, and has no loads. Every eight beams fill one block.
pub fn clamped_girder(beams: Int, beam_length: F64 = 0.25) -> Text {
  "{girder(beams, beam_length)}support J0 x y z rx ry rz\n"
}

// A clamped girder with 1 kN at its tip.
pub fn cantilever(beams: Int) -> Text { "{clamped_girder(beams)}load J{beams} z -1\n" }

// A stable design whose joints are scattered, and listed in no useful order. Beam Bn joins Jn
// rigidly to an earlier joint, and the braces join any two.
pub fn tangle(seed: Int, joints: Int) -> Text {
  var rng = random.new(seed), text = copy timber
  for n in 0..joints {
    text.add("joint J{n} {rng.float() * 12.0} {rng.float() * 3.0} {rng.float() * 3.0}\n")
    text.add("load J{n} {["x", "y", "z", "rx", "ry", "rz"][rng.below(6)]} {rng.between(-5, 5)}\n")
    if n == 0 { continue }

    text.add("beam B{n} J{rng.below(n)} J{n} glulam deck\n")
    if rng.chance(0.4) {
      text.add("beam brace{n} J{n} J{rng.below(n)} glulam deck pinned\n")
    }

    if rng.chance(0.2) {
      text.add("support J{n} {["z", "x y z", "ry"][rng.below(3)]}\n")
    }
  }

  "{text}support J0 x y z rx ry rz\n"
}

// A crooked girder that can swing about an upright hinge at J0, unless rz is held there.
pub fn swing_bridge(seed: Int, beams: Int, held: Str) -> Text {
  var rng = random.new(seed), text = "{timber}joint J0 0 0 0\nsupport J0 {held}\n"
  for n in 1..=beams {
    text.add("joint J{n} {n} {rng.float()} {rng.float()}\nbeam B{n} J{n - 1} J{n} glulam deck\n")
  }

  text
}

// A box girder, three joints wide and two deep, that takes each of these steps in turn.
pub fn walkway(steps: [[F64; 3]]) -> Text {
  var text = copy timber, place = [0.0; 3]
  for n, step in steps {
    for axis in 0..3 { place[axis] += step[axis] }

    // The cross-section is square to the step. The width of one that goes straight up runs along y.
    run = step[0].hypot(step[1])
    (east, north) = if run == 0.0 { (1.0, 0.0) } else { (step[0] / run, step[1] / run) }
    slope = step[2].atan2(run)
    across = [-north, east, 0.0]
    up = [-slope.sin() * east, -slope.sin() * north, slope.cos()]
    for at in 0..6 {
      position = [0, 1, 2].map(k => place[k] + F64(at / 2) * across[k] + F64(at % 2) * up[k])
      text.add("joint J{n}.{at} {position[0]} {position[1]} {position[2]}\n")
      if at % 2 == 1 {
        text.add("beam post{n}.{at} J{n}.{at - 1} J{n}.{at} glulam deck\n")
      }

      if at >= 2 {
        text.add("beam cross{n}.{at} J{n}.{at - 2} J{n}.{at} glulam deck\n")
      }

      if n > 0 {
        text.add("beam chord{n}.{at} J{n - 1}.{at} J{n}.{at} glulam deck\n")
      }
    }
  }

  text
}

// A box truss of 500 m, with a station every 0.5 m. Below one station hangs a wall of 4 × 4 m, on a
// grid of 125 mm. It's all turned in plan by `heading` degrees, and rounded to a millimeter.
pub fn walled_truss(heading: F64, slope: F64, wall_station: Int) -> Text {
  var joints = List<(Text, [F64; 3])>(), beams = List<(Text, Text)>()
  for i in 0..=1000 {
    for k, (y, z) in [(0.0, 0.0), (4.0, 0.0), (4.0, 3.0), (0.0, 3.0)] {
      joints.push(("T{i}.{k}", [F64(i) / 2.0, y, z]))
      beams.push(("T{i}.{k}", "T{i}.{(k + 1) % 4}"))
      if i == 0 { continue }
      for next in [k, (k + 1) % 4] { beams.push(("T{i - 1}.{k}", "T{i}.{next}")) }
    }
  }

  for i in 1..=32 {
    for j in 0..=32 {
      joints.push(("W{i}.{j}", [F64(wall_station) / 2.0, F64(j) / 8.0, F64(-i) / 8.0]))
      if j > 0 { beams.push(("W{i}.{j - 1}", "W{i}.{j}")) }
      if i > 1 { beams.push(("W{i - 1}.{j}", "W{i}.{j}")) }
    }
  }

  beams.extend([("T{wall_station}.0", "W1.0"), ("T{wall_station}.1", "W1.32")])
  (east, north) = (heading.to_radians().cos(), heading.to_radians().sin())
  var text = copy timber
  for (name, [x, y, z]) in joints {
    position = [x * east - y * north, x * north + y * east, z + slope * x]
    text.add("joint {name} {position.map(it => it.to_fixed(3)).join(" ")}\n")
  }

  for (start, end) in beams { text.add("beam {start}-{end} {start} {end} glulam deck\n") }
  text
}
