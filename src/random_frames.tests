// Stable frames that use all that a design can say, for comparing the solver with frame_model.
import math { tau }
import random { Rng }
import ./frame_model { Frame, Member, Node }
import ./loading_model { Study, Term }

// A tree of rigid members grows from a clamp, with braces across it. Three more nodes, at the end
// of the list, hang on pins alone.
pub fn draw(edit rng: Rng, rigid_nodes: Int) -> Frame {
  var frame = Frame { nodes: [Node { place: [0.0; 3], is_held: [true; 6] }], members: [] }
  for n in 1..rigid_nodes {
    parent = rng.below(n)
    var node = node_near(frame.nodes[parent], step(edit rng))
    for at in 0..6 {
      node.is_held[at] = rng.chance(0.15)
      node.load[at] = load(edit rng)
    }

    frame.nodes.push(node)
    frame.members.push(member(edit rng, parent, n, is_pinned: false))
    if rng.chance(0.5) {
      (other, is_pinned) = (rng.below(n), rng.chance(0.5))
      frame.members.push(member(edit rng, other, n, is_pinned))
    }
  }

  for free_axis in 0..3 {
    (parent, n) = (rng.below(rigid_nodes), frame.nodes.size)
    var node = node_near(frame.nodes[parent], [length(edit rng), length(edit rng), -2.0])
    for at in 0..6 {
      node.is_held[at] = if at < 3 { at != free_axis } else { rng.chance(0.2) }
      if at < 3 or node.is_held[at] { node.load[at] = load(edit rng) }
    }

    frame.nodes.push(node)
    frame.members.push(member(edit rng, parent, n, is_pinned: true))
  }

  frame
}

// Up to three load cases on this frame. Half of the time, there are combinations that name them
// all.
pub fn study(edit rng: Rng, frame: Frame) -> Study {
  var cases = List<Frame>(), combinations = List<List<Term>>()
  for _ in 0..rng.between(1, 3) { cases.push(load_case(edit rng, frame)) }
  if rng.chance(0.5) { return Study { cases, combinations } }

  for _ in 0..rng.between(1, 4) { combinations.push([term(edit rng, rng.below(cases.size))]) }
  for case in 0..cases.size {
    combinations[rng.below(combinations.size)].push(term(edit rng, case))
  }

  // A repeated combination ties with the first in every figure.
  if rng.chance(0.3) { combinations.push(copy combinations[0]) }
  Study { cases, combinations }
}

fn term(edit rng: Rng, case: Int) -> Term {
  Term { factor: [1.0, 1.35, 1.5, 0.8, 0.0, -1.0, -0.3][rng.below(7)], case }
}

// It keeps some of the frame's loads, so there's no moment on a node that has no angle.
fn load_case(edit rng: Rng, take frame: Frame) -> Frame {
  (on_nodes, on_members) = ([0.0, 0.5][rng.below(2)], [0.0, 0.2, 0.9][rng.below(3)])
  for edit node in frame.nodes {
    for edit amount in node.load {
      if not rng.chance(on_nodes) { amount = 0.0 }
    }
  }

  for edit member in frame.members {
    if rng.chance(on_members) { member.weight = F64(rng.between(1, 800)) / 10.0 }
    for edit amount in member.line {
      if rng.chance(on_members) { amount = load(edit rng) }
    }
  }

  frame
}

pub type Change = section | material | nudge | move | add_brace | unpin | support | load

// One change of the kind that a designer makes. It leaves the frame stable.
pub fn change(edit rng: Rng, edit frame: Frame, kind: Change) {
  rigid_nodes = frame.nodes.size - 3
  (node, at) = (rng.between(1, rigid_nodes - 1), rng.below(frame.members.size))
  match kind {
    :section => frame.members[at].profile = :round(F64(rng.between(80, 400)))
    :material => frame.members[at].shear += 1.0
    :nudge => frame.nodes[node].place[2] += 1e-9
    :move => frame.nodes[node].place[rng.below(3)] += 4.0 + rng.float()
    :add_brace => {
      (other, is_pinned) = (rng.below(node), rng.chance(0.5))
      frame.members.push(member(edit rng, other, node, is_pinned))
    }
    :unpin => frame.members[at].is_pinned = false
    :support => frame.nodes[node].is_held[rng.below(6)] = rng.chance(0.5)
    :load => frame.nodes[node].load[rng.below(6)] = load(edit rng)
  }
}

fn node_near(other: Node, step: [F64; 3]) -> Node {
  Node { place: [other.place[0] + step[0], other.place[1] + step[1], other.place[2] + step[2]] }
}

// Most members are upright, nearly upright or level, since that's where a section can turn.
fn step(edit rng: Rng) -> [F64; 3] {
  lean = [0.0, 0.0, 1e-5, 1e-3, 0.1, 0.7, tau / 4.0, tau / 4.0][rng.below(8)]
  heading = if rng.chance(0.5) { F64(rng.below(4)) * tau / 4.0 } else { rng.float() * tau }
  size = length(edit rng) * if rng.chance(0.5) { 1.0 } else { -1.0 }
  [size * lean.sin() * heading.cos(), size * lean.sin() * heading.sin(), size * lean.cos()]
}

fn length(edit rng: Rng) -> F64 { 0.5 + 3.0 * rng.float() }

fn load(edit rng: Rng) -> F64 { F64(rng.between(-500, 500)) / 10.0 }

// Either node may be its start.
fn member(edit rng: Rng, one: Int, other: Int, is_pinned: Bool) -> Member {
  (start, end) = if rng.chance(0.5) { (one, other) } else { (other, one) }
  (width, depth) = (F64(rng.between(80, 400)), F64(rng.between(80, 400)))
  Member {
    start,
    end,
    elastic: F64(rng.between(7000, 20_000)),
    shear: F64(rng.between(400, 1200)),
    profile: if rng.chance(0.3) { :round(width) } else { :rectangle(width, depth) },
    is_pinned,
  }
}
