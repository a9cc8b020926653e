// Guesses which joints are joined by beams, from their positions alone.
//
// A wrong guess can only cost time, since it only helps to choose the order of the equations.
import ./vectors { Vector }

// Two indexes into the positions.
pub type Link = (Size, Size)

pub data Guess {
  sure: List<Link> = [],    // from each joint to its nearest
  likely: List<Link> = [],  // and to the nearest on each of its other sides too
}

// Links are only looked for within groups of at most this many joints. That's enough to reach
// across a finely divided truss, but seldom from one part of a bridge to another.
const group_size = 512

type Spot { index: Size, position: Vector }

pub fn guess(positions: [Vector]) -> Guess {
  // Sorting them keeps the order of the design's lines from settling any tie.
  spots = List.filled_by(positions.size, index => Spot { index, position: positions[index] })
  var groups: List<List<Spot>> = [spots.sorted_by(spot => spot.position)], found = Guess {}
  while groups.pop() is some(group) {
    if group.size > group_size {
      groups.append(halves(group))
    } else {
      for spot in group { found.link(spot, group) }
    }
  }

  found
}

// Cuts a group across the middle of its longest side. It has no halves if it's all in one place.
fn halves(group: [Spot]) -> List<List<Spot>> {
  var low = group[0].position, high = group[0].position
  for spot in group {
    for axis, value in spot.position {
      (low[axis], high[axis]) = (min(low[axis], value), max(high[axis], value))
    }
  }

  axis = [0, 1, 2].max_by(it => high[it] - low[it]) else panic("there are three axes")
  middle = low[axis] / 2.0 + high[axis] / 2.0
  below = group.filter(spot => spot.position[axis] < middle)
  if below.is_empty() { return [] }
  [below, group.filter(spot => spot.position[axis] >= middle)]
}

// Links a joint to the nearest, drops all that are at least as near to that one, and so on.
fn Guess.link(edit self, from: Spot, group: [Spot]) {
  var rest = group.filter(spot => spot.position != from.position), is_first = true
  while rest.find_min_by(spot => squared_distance(spot, from)) is some(at) {
    nearest = rest[at]
    if is_first { @sure.push((from.index, nearest.index)) }
    @likely.push((from.index, nearest.index))
    is_first = false
    rest.retain(spot => squared_distance(spot, from) < squared_distance(spot, nearest))
  }
}

fn squared_distance(one: Spot, other: Spot) -> F64 {
  [0, 1, 2].sum(axis => (one.position[axis] - other.position[axis]).powi(2))
}
