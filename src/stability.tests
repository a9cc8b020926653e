import random
import ./loose_moments
import ./samples {
  cantilever, equations_of, factor_in_memory, girder, swing_bridge, tangle, timber,
}

type Verdict = stable | weak_pivot | loose_moment | mechanism

fn verdict(design: Str) -> Verdict {
  equations = equations_of(design)
  done = factor_in_memory(equations) catch _ { return :weak_pivot }
  if loose_moments.first(equations) is not none { return :loose_moment }
  check(equations, index => done[index]) catch _ { return :mechanism }
  :stable
}

test "sound structures are stable, even very slender ones" {
  expect verdict(tangle(each(0..5), 25)) == :stable
  expect verdict(cantilever(400)) == :stable
  expect verdict("joint A 0 0 0\nsupport A x y z") == :stable
}

test "a swing is found, whether or not rounding hides its pivot" {
  var hidden = 0
  for seed in 0..12 {
    found = verdict(swing_bridge(seed, 100, "x y z rx ry"))
    expect found != :stable
    if found == :mechanism { hidden += 1 }
    expect verdict(swing_bridge(seed, 100, "x y z rx ry rz")) == :stable
  }

  expect hidden > 0
}

test "a girder needs every one of its six supports" {
  supports = ["J0 x", "J0 y", "J0 z", "J0 rx", "J30 y", "J30 z"]
  missing = each(0..=6)
  var design = girder(30)
  for at, support in supports {
    if at != missing { design.add("support {support}\n") }
  }

  expect (verdict(design) == :stable) == (missing == 6)
}

test "a pinned square needs its diagonal" {
  square = """
    {timber}joint A 0 0 0
    joint B 3 0 0.1
    joint C 3.2 0 2
    joint D 0.1 0 2.3
    beam bc B C glulam deck pinned
    beam cd C D glulam deck pinned
    beam da D A glulam deck pinned
    support A x y z
    support B x y z
    support C y
    support D y

    """
  expect verdict(square) != :stable
  expect verdict("{square}beam ac A C glulam deck pinned") == :stable
  expect verdict("{square}beam ac A C glulam deck pinned\nload C ry {each(1, -1)}") == :loose_moment
}

test "a kink that's only a rounding error doesn't hold a joint up" {
  expect verdict("""
    {timber}joint A 0 0 0.3
    joint B 1 0 0.30000000000000004
    joint C 2 0 0.3
    beam ab A B glulam deck pinned
    beam bc B C glulam deck pinned
    support A x y z
    support B y
    support C x y z
    """)
    != :stable
}

// Ten equal bars in a line, which only a soft one holds back. Sliding all of them strains just the
// soft bar, while their joints' own stiffness adds up to that of twenty bars. So this is the share
// of it that resists sliding, although no pivot's is under twenty times as much.
fn sliding_chain(share: F64) -> Text {
  var text = """
    material soft {10000.0 * 20.0 * share} 500
    joint anchor -1 5 0
    support anchor x y z

    """
  for n in 0..=10 {
    text.add("joint C{n} {n} 5 0\nsupport C{n} y z\n")
    if n > 0 { text.add("beam link{n} C{n - 1} C{n} glulam deck pinned\n") }
  }

  "{text}beam tether anchor C0 soft deck pinned\n"
}

// The larger the sound part, the less of a random push falls on the chain. One round of the check
// would then take the chain for many times stiffer than it is.
test "a movement is too soft just below 1e-12, however much sound structure is beside it" {
  sound = cantilever(each(1, 20, 100))
  expect verdict("{sound}{sliding_chain(1.05e-12)}") == :stable
  expect verdict("{sound}{sliding_chain(each(0.95e-12, 1e-13))}") == :mechanism
}

test "the joint that's named is one that moves" {
  equations = equations_of("{cantilever(each(1, 20, 100))}{sliding_chain(1e-13)}")
  done = factor_in_memory(equations)
  check(equations, index => done[index]) catch mechanism {
    unknown = mechanism.unknown
    expect equations.design.joints[unknown.joint].name.starts_with("C") and unknown.direction == :x
    return
  }

  panic("the chain slides")
}

test "a factor that isn't a number doesn't pass" {
  equations = equations_of(cantilever(8))
  var block = copy factor_in_memory(equations)[0]
  block.columns[20][20] = F64.nan()
  expect check(equations, _ => block) fails Mechanism { .. }
}

// A joint on a stiff bar along x, and on one along y that has this share of its stiffness.
fn corner(share: F64) -> Text {
  """
    {timber}material soft {10000.0 * share} 500
    joint A 0 0 0
    joint B 1 0 0
    joint C 0 1 0
    beam stiff A B glulam deck pinned
    beam soft A C soft deck pinned
    support A z
    support B x y z
    support C x y z
    """
}

test "a pivot is too weak just below 1e-12" {
  expect verdict(corner(1.05e-12)) == :stable
  expect verdict(corner(0.95e-12)) == :weak_pivot
}

// By the textbook's first mode, its share is 12.36 EI × 0.25 m / L⁴ over a joint's 2.58e6 kN/m.
// That's 1e-12 at 131.6 m. The first push nearly misses that mode at the last three lengths here.
test "a cantilever that's 100 mm wide is too slender from 132 m" {
  expect verdict(cantilever(524)) == :stable
  expect verdict(cantilever(each(528, 540, 573, 580, 652))) == :mechanism
}

test "an ordinary bridge is checked in two rounds at most" {
  equations = equations_of(each(cantilever(40), tangle(1, 25)))
  done = factor_in_memory(equations)
  var reads = 0
  check(equations, index => {
    reads += 1
    done[index]
  })

  // A round reads each block forward and backward.
  expect reads <= 2 * 2 * done.size
}

// Whether these rows are independent enough to fix every column, by exact elimination modulo a
// prime that's larger than these small trusses' determinants.
fn has_full_rank(take rows: List<List<Int>>, columns: Int) -> Bool {
  prime = 2_147_483_647
  for column in 0..columns {
    at = rows.find_where(row => row[column] != 0) else return false
    pivot = rows.swap_remove(at)
    for edit row in rows {
      factor = row[column]
      for k in 0..columns {
        row[k] = (row[k] * pivot[column] - pivot[k] * factor) % prime
      }
    }
  }

  true
}

// On a small grid, many bars line up or share a plane, which is where counting bars goes wrong.
test "a pinned truss is stable just when no movement leaves every bar's length alone" {
  var rng = random.new(1), stable_count = 0
  for _ in 0..300 {
    cells = rng.sample(List.filled_by(27, cell => cell), 7)
    places = cells.map(cell => [cell % 3, cell / 3 % 3, cell / 9])
    var design = copy timber, stretches = List<List<Int>>()
    for n, place in places {
      design.add("joint J{n} {F64(place[0]) * 1.1} {F64(place[1]) * 0.7} {F64(place[2]) * 0.3}\n")
      if n >= 4 { design.add("support J{n} x y z\n") }
    }

    for a in 0..4 {
      for b in a + 1..7 {
        if not rng.chance(0.8) { continue }
        design.add("beam {a}-{b} J{a} J{b} glulam deck pinned\n")
        var stretch = List.filled(21, 0)
        for axis in 0..3 {
          stretch[3 * a + axis] = places[a][axis] - places[b][axis]
          stretch[3 * b + axis] = places[b][axis] - places[a][axis]
        }

        stretches.push(stretch)
      }
    }

    is_rigid = has_full_rank(stretches, 12)
    expect (verdict(design) == :stable) == is_rigid
    if is_rigid { stable_count += 1 }
  }

  expect 50 < stable_count < 250
}

// The six sums that stay zero if a rigid beam moves as one piece. Joint n's movements are in the
// columns from 6n, and `span` runs from joint a to joint b.
fn rigid_constraints(a: Int, b: Int, span: [Int], columns: Int) -> List<List<Int>> {
  var rows = List.filled(6, List.filled(columns, 0))
  for at in 0..6 { (rows[at][6 * a + at], rows[at][6 * b + at]) = (-1, 1) }
  for axis in 0..3 {
    (next, last) = ((axis + 1) % 3, (axis + 2) % 3)
    (rows[axis][6 * a + 3 + next], rows[axis][6 * a + 3 + last]) = (-span[last], span[next])
  }

  rows
}

// Ten joints often take two blocks.
test "a frame with pins and partial supports is stable just when nothing can move unstrained" {
  var rng = random.new(2), stable_count = 0
  for _ in 0..200 {
    places = rng.sample(List.filled_by(27, cell => cell), 10)
      .map(cell => [cell % 3 * 11, cell / 3 % 3 * 7, cell / 9 * 3])
    var design = copy timber, rows = List<List<Int>>(), has_angle = [false; 10]
    for b, place in places {
      design.add("joint J{b} {place[0]}e-1 {place[1]}e-1 {place[2]}e-1\n")
      for a in 0..b {
        span = List.filled_by(3, axis => place[axis] - places[a][axis])
        constraints = rigid_constraints(a, b, span, 60)
        if rng.chance(0.15) {
          design.add("beam {a}-{b} J{a} J{b} glulam deck\n")
          rows.extend(constraints)
          (has_angle[a], has_angle[b]) = (true, true)
        } else if rng.chance(0.45) {
          design.add("beam {a}-{b} J{a} J{b} glulam deck pinned\n")
          rows.push(List.filled_by(60, at => [0, 1, 2].sum(k => span[k] * constraints[k][at])))
        }
      }
    }

    for column in 0..60 {
      (joint, at) = (column / 6, column % 6)
      is_held = rng.chance(0.2)
      if is_held {
        design.add("support J{joint} {["x", "y", "z", "rx", "ry", "rz"][at]}\n")
      }

      if is_held or (at >= 3 and not has_angle[joint]) {
        rows.push(List.filled_by(60, other => if other == column { 1 } else { 0 }))
      }
    }

    is_rigid = has_full_rank(rows, 60)
    expect (verdict(design) == :stable) == is_rigid
    if is_rigid { stable_count += 1 }
  }

  expect 40 < stable_count < 160
}
