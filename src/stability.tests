import ./samples {
  cantilever, equations_of, factor_in_memory, girder, random_frame, swing_bridge, timber,
}

type Verdict = stable | weak_pivot | mechanism

fn verdict(design: Str) -> Verdict {
  equations = equations_of(design)
  done = factor_in_memory(equations) catch _ { return :weak_pivot }
  check(equations, index => done[index]) catch _ { return :mechanism }
  :stable
}

test "sound structures are stable, even very slender ones" {
  expect verdict(random_frame(each(0..5), 25)) == :stable
  expect verdict(cantilever(400)) == :stable
  expect verdict("joint A 0 0 0\nsupport A x y z") == :stable
}

test "a swing is found, whether or not rounding hides its pivot" {
  var hidden = 0
  for seed in 0..12 {
    found = verdict(swing_bridge(seed, 100, "x y z rx ry"))
    expect found != :stable
    if found == :mechanism { hidden += 1 }
    expect verdict(swing_bridge(seed, 100, "x y z rx ry rz")) == :stable
  }

  expect hidden > 0
}

test "a girder needs every one of its six supports" {
  supports = ["J0 x", "J0 y", "J0 z", "J0 rx", "J30 y", "J30 z"]
  missing = each(0..=6)
  var design = girder(30)
  for at, support in supports {
    if at != missing { design.add("support {support}\n") }
  }

  expect (verdict(design) == :stable) == (missing == 6)
}

test "a pinned square needs its diagonal" {
  square = """
    {timber}joint A 0 0 0
    joint B 3 0 0.1
    joint C 3.2 0 2
    joint D 0.1 0 2.3
    beam bc B C glulam deck pinned
    beam cd C D glulam deck pinned
    beam da D A glulam deck pinned
    support A x y z
    support B x y z
    support C y
    support D y

    """
  expect verdict(square) != :stable
  expect verdict("{square}beam ac A C glulam deck pinned") == :stable
  expect verdict("{square}beam ac A C glulam deck pinned\nload C ry 1") != :stable
}

test "a kink that's only a rounding error doesn't hold a joint up" {
  expect verdict("""
    {timber}joint A 0 0 0.3
    joint B 1 0 0.30000000000000004
    joint C 2 0 0.3
    beam ab A B glulam deck pinned
    beam bc B C glulam deck pinned
    support A x y z
    support B y
    support C x y z
    """)
    != :stable
}
