import random
import ./cholesky
import ./frame_model { Member }
import ./random_frames
import ./samples { cantilever, equations_of, factor_in_memory, tangle, timber }

// The blocks of the new design that the old one's can't stand in for.
fn changed_blocks(old_text: Str, new_text: Str) -> List<Int> {
  before = of_blocks(equations_of(old_text))
  var changed = List<Int>()
  for index, fingerprint in of_blocks(equations_of(new_text)) {
    if before.get(index) != fingerprint { changed.push(index) }
  }

  changed
}

test "a changed beam spoils its own block and those that build on it" {
  text = cantilever(32)
  expect changed_blocks(text, text.replace("J2 glulam deck", "J2 glulam heavy")) == [0, 1, 2, 3]
  expect changed_blocks(text, text.replace("J17 glulam deck", "J17 glulam heavy")) == [1, 2, 3]
  expect changed_blocks(text, text.replace("J18 glulam deck", "J18 glulam heavy")) == [2, 3]
  expect changed_blocks(text, "{text}beam stay J12 J30 glulam deck pinned") == [1, 2, 3]
}

test "loads, comments and names spoil nothing" {
  text = cantilever(16)
  expect changed_blocks(text, "# new\n{text.replace("J", "K")}load K3 y 7").is_empty()
}

test "however the same structure is written down, nothing is spoiled" (seed: Int) {
  var rng = random.new(seed)
  var frame = random_frames.draw(edit rng, 20)

  // Several beams may join the same joints, and differ in just one thing.
  original = copy frame.members[rng.below(frame.members.size)]
  frame.members.extend([
    Member { ..original, profile: :round(123.0) },
    Member { ..original, elastic: original.elastic + 1.0 },
    Member { ..original, shear: original.shear + 1.0 },
    Member { ..original, is_pinned: not original.is_pinned },
  ])

  // The joints and beams get new names and places in the file, and either end may be the start.
  var rewritten = copy frame, places = List.filled_by(frame.nodes.size, n => n)
  rng.shuffle(edit places)
  rng.shuffle(edit rewritten.members)
  for n, node in frame.nodes { rewritten.nodes[places[n]] = node }
  for edit member in rewritten.members {
    (one, other) = (places[member.start], places[member.end])
    (member.start, member.end) = if rng.chance(0.5) { (one, other) } else { (other, one) }
  }

  expect changed_blocks(frame.design(), rewritten.design()).is_empty()
}

test "a span beyond a clamp doesn't depend on the one before it" {
  text = "{cantilever(33)}support J17 x y z rx ry rz\n"
  expect changed_blocks(text, text.replace("J2 glulam deck", "J2 glulam heavy")) == [0, 1]
}

test "a block that keeps its fingerprint keeps its factor, whichever beam changes" {
  text = tangle(each(1, 2), 26)
  n = each(1..26)
  line = text.lines().first_where(line => line.starts_with("beam B{n} ")) else panic("it's there")
  changed_text = each(
    text.replace(line, line.replace("deck", "heavy")),
    "{text}beam extra J{n} J{(n + 7) % 26} glulam deck pinned\n",
  )

  changed = changed_blocks(text, changed_text)
  expect not changed.is_empty()
  before = factor_in_memory(equations_of(text))
  for index, block in factor_in_memory(equations_of(changed_text)) {
    if not changed.has(index) { expect block == before[index] }
  }
}

// The tie only acts along x, where the tip is held. So it adds no coefficient, but it makes the
// tip so stiff that its other pivots count as next to nothing.
test "a beam that only changes the least pivots spoils their block" {
  text = """
    {cantilever(16)}material rigid 1e20 1e20
    joint wall 5 0 0
    support wall x y z
    support J16 x

    """
  tied = "{text}beam tie J16 wall rigid deck pinned"
  expect equations_of(text).assemble(1) == equations_of(tied).assemble(1)
  expect factor_in_memory(equations_of(text)) succeeds
  expect factor_in_memory(equations_of(tied)) fails cholesky.WeakPivot { .. }
  expect changed_blocks(text, tied) == [1]
}

// Each pair has the same least pivots, and coefficients that differ only in sign, in place or in
// their last bits.
test "a change that keeps every joint's own stiffness spoils the block too" {
  (before, after) =
    each(("2 1 0", "2 -1 0"), ("2 1 0", "2 0 1"), ("2 1e-20 0", "2 1.0000000000000002e-20 0"))

  expect equations_of(bar_to(before)).least_pivots(0) == equations_of(bar_to(after)).least_pivots(0)
  expect changed_blocks(bar_to(before), bar_to(after)) == [0]
}

fn bar_to(end: Str) -> Text {
  "{timber}joint A 0 0 0\njoint B {end}\nbeam b A B glulam deck pinned\nsupport A x y z"
}

test "a change reaches a later block past one that it leaves alone" {
  text = "{cantilever(25)}support J9 x y z rx ry rz\nbeam stay J3 J20 glulam deck pinned"
  expect changed_blocks(text, text.replace("J2 glulam deck", "J2 glulam heavy")) == [0, 2]
}

// Every ninth joint is clamped, so each block is a span of its own, and only the stay joins two.
test "a change reaches a block from any of the blocks that it reaches back over" {
  var text = cantilever(9 * 12 - 1)
  for span in 1..12 { text.add("support J{9 * span} x y z rx ry rz\n") }
  text.add("beam stay J3 J105 glulam deck pinned")

  span = each(0..11)
  joint = "J{9 * span + 2}"
  expect changed_blocks(text, text.replace("{joint} glulam deck", "{joint} glulam heavy"))
    == [span, 11]
}

// Only its fingerprint says which block is in the stage.
test "blocks with the same coefficients have different fingerprints" {
  equations = equations_of("{cantilever(18)}support J9 x y z rx ry rz\nsupport J18 x y z rx ry rz")
  expect equations.assemble(0).columns == equations.assemble(1).columns
  expect of_blocks(equations)[0] != of_blocks(equations)[1]
}
