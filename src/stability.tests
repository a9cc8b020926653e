import random
import ./samples {
  cantilever, equations_of, factor_in_memory, girder, random_frame, swing_bridge, timber,
}

type Verdict = stable | weak_pivot | mechanism

fn verdict(design: Str) -> Verdict {
  equations = equations_of(design)
  done = factor_in_memory(equations) catch _ { return :weak_pivot }
  check(equations, index => done[index]) catch _ { return :mechanism }
  :stable
}

test "sound structures are stable, even very slender ones" {
  expect verdict(random_frame(each(0..5), 25)) == :stable
  expect verdict(cantilever(400)) == :stable
  expect verdict("joint A 0 0 0\nsupport A x y z") == :stable
}

test "a swing is found, whether or not rounding hides its pivot" {
  var hidden = 0
  for seed in 0..12 {
    found = verdict(swing_bridge(seed, 100, "x y z rx ry"))
    expect found != :stable
    if found == :mechanism { hidden += 1 }
    expect verdict(swing_bridge(seed, 100, "x y z rx ry rz")) == :stable
  }

  expect hidden > 0
}

test "a girder needs every one of its six supports" {
  supports = ["J0 x", "J0 y", "J0 z", "J0 rx", "J30 y", "J30 z"]
  missing = each(0..=6)
  var design = girder(30)
  for at, support in supports {
    if at != missing { design.add("support {support}\n") }
  }

  expect (verdict(design) == :stable) == (missing == 6)
}

test "a pinned square needs its diagonal" {
  square = """
    {timber}joint A 0 0 0
    joint B 3 0 0.1
    joint C 3.2 0 2
    joint D 0.1 0 2.3
    beam bc B C glulam deck pinned
    beam cd C D glulam deck pinned
    beam da D A glulam deck pinned
    support A x y z
    support B x y z
    support C y
    support D y

    """
  expect verdict(square) != :stable
  expect verdict("{square}beam ac A C glulam deck pinned") == :stable
  expect verdict("{square}beam ac A C glulam deck pinned\nload C ry 1") != :stable
}

test "a kink that's only a rounding error doesn't hold a joint up" {
  expect verdict("""
    {timber}joint A 0 0 0.3
    joint B 1 0 0.30000000000000004
    joint C 2 0 0.3
    beam ab A B glulam deck pinned
    beam bc B C glulam deck pinned
    support A x y z
    support B y
    support C x y z
    """)
    != :stable
}

// Whether these rows are independent enough to fix every column, by exact elimination modulo a
// prime that's larger than these small trusses' determinants.
fn has_full_rank(take rows: List<List<Int>>, columns: Int) -> Bool {
  prime = 2_147_483_647
  for column in 0..columns {
    at = rows.find_where(row => row[column] != 0) else return false
    pivot = rows.swap_remove(at)
    for edit row in rows {
      factor = row[column]
      for k in 0..columns {
        row[k] = (row[k] * pivot[column] - pivot[k] * factor) % prime
      }
    }
  }

  true
}

// On a small grid, many bars line up or share a plane, which is where counting bars goes wrong.
test "a pinned truss is stable just when no movement leaves every bar's length alone" {
  var rng = random.new(1), stable_count = 0
  for _ in 0..300 {
    cells = rng.sample(List.filled_by(27, cell => cell), 7)
    places = cells.map(cell => [cell % 3, cell / 3 % 3, cell / 9])
    var design = copy timber, stretches = List<List<Int>>()
    for n, place in places {
      design.add("joint J{n} {F64(place[0]) * 1.1} {F64(place[1]) * 0.7} {F64(place[2]) * 0.3}\n")
      if n >= 4 { design.add("support J{n} x y z\n") }
    }

    for a in 0..4 {
      for b in a + 1..7 {
        if not rng.chance(0.8) { continue }
        design.add("beam {a}-{b} J{a} J{b} glulam deck pinned\n")
        var stretch = List.filled(21, 0)
        for axis in 0..3 {
          stretch[3 * a + axis] = places[a][axis] - places[b][axis]
          stretch[3 * b + axis] = places[b][axis] - places[a][axis]
        }

        stretches.push(stretch)
      }
    }

    is_rigid = has_full_rank(stretches, 12)
    expect (verdict(design) == :stable) == is_rigid
    if is_rigid { stable_count += 1 }
  }

  expect 50 < stable_count < 250
}
