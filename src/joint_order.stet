// The order in which the joints get their equations: that in which a plane meets them, as it sweeps
// across the design. Neighbors then get nearby equations, which keeps the blocks narrow.
//
// The order mustn't depend on the beams, or changing one would renumber the table and spoil every
// block.

type Vector = [F64; 3]

const axes: List<Vector> = [[1.0, 0.0, 0.0], [0.0, 1.0, 0.0], [0.0, 0.0, 1.0]]

// Eight headings, first level and then rising.
const slants: List<Vector> = [0.0, 1.0].flat_map(rise => {
  [(1, 1), (1, -1), (1, 0), (0, 1), (2, 1), (2, -1), (1, 2), (1, -2)].map(((x, y)) => {
    length = (F64(x * x + y * y) + rise * rise).sqrt()
    [F64(x) / length, F64(y) / length, rise / length]
  })
})

// The indexes of these positions, in order.
pub fn along_sweep(positions: [Vector]) -> List<Size> {
  direction = sweep_direction(positions)
  lead = direction.find_max_by(part => part.abs()) else panic("there are three axes")
  List.filled_by(positions.size, index => Size(index)).sorted_by(index => {
    position = positions[index]
    (
      distance_along(direction, position),
      position[(lead + 1) % 3],
      position[(lead + 2) % 3],
      position[lead],
    )
  })
}

// The longest axis is best for a straight bridge. But the plane would meet all of a ramp or a tower
// that's square to it at once, and their blocks would be as wide as they are long. This takes the
// first direction that's good enough, since the very best could change whenever a joint moves.
fn sweep_direction(positions: [Vector]) -> Vector {
  if positions.is_empty() { return axes[0] }
  longest = axes.max_by(axis => thinnest_slice(positions, axis, positions.size))
    else panic("there are three axes")

  // A slice has to hold more joints than a straight bridge's cross-section does.
  crowd = min(8 * positions.size.isqrt(), positions.size)
  directions = [longest] + axes + slants
  room = directions.map(direction => thinnest_slice(positions, direction, crowd))
  best = room.max() else panic("there are directions")
  directions[room.find_where(it => it >= best / 2.0) else panic("the best is good enough")]
}

// The least distance in which the plane meets `count` joints.
fn thinnest_slice(positions: [Vector], direction: Vector, count: Int) -> F64 {
  require 1 <= count <= positions.size

  distances = positions.map(position => distance_along(direction, position)).sorted()
  var thinnest = F64.infinity()
  for first in 0..=distances.size - count {
    thickness = distances[first + count - 1] - distances[first]
    if thickness < thinnest { thinnest = thickness }
  }

  thinnest
}

fn distance_along(direction: Vector, position: Vector) -> F64 {
  direction[0] * position[0] + direction[1] * position[1] + direction[2] * position[2]
}
