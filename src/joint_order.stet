// The order in which the joints get their equations: that in which a plane meets them, as it sweeps
// across the design. Neighbors then get nearby equations, which keeps the blocks narrow.
//
// The order mustn't depend on the beams, or changing one would renumber the table and spoil every
// block.
import ./blocks { height }
import ./links { Link }
import ./vectors { Vector, dot }

const axes: List<Vector> = [[1.0, 0.0, 0.0], [0.0, 1.0, 0.0], [0.0, 0.0, 1.0]]

// Eight headings, first level and then rising.
const slants: List<Vector> = [0.0, 1.0].flat_map(rise => {
  [(1, 1), (1, -1), (1, 0), (0, 1), (2, 1), (2, -1), (1, 2), (1, -2)].map(((x, y)) => {
    length = (F64(x * x + y * y) + rise * rise).sqrt()
    [F64(x) / length, F64(y) / length, rise / length]
  })
})

// The indexes of these positions, in order.
pub fn along_sweep(positions: [Vector]) -> List<Size> {
  in_order(positions, sweep_direction(positions))
}

fn in_order(positions: [Vector], direction: Vector) -> List<Size> {
  lead = direction.find_max_by(part => part.abs()) else panic("there are three axes")
  List.filled_by(positions.size, index => Size(index)).sorted_by(index => {
    position = positions[index]
    (dot(direction, position), position[(lead + 1) % 3], position[(lead + 2) % 3], position[lead])
  })
}

// The work of factoring if only the sure links are beams, and if all of the likely ones are.
type Sweep { direction: Vector, least_work: Int, likely_work: Int }

// The uncrowded direction suits the most crowded part. If that's a finely divided wall, it may run
// almost square to a long span, and leave the two ends of each cross beam far apart in the order.
// So it gives way to a direction that's likely to take under a third of the work.
fn sweep_direction(positions: [Vector]) -> Vector {
  if positions.is_empty() { return axes[0] }
  guess = links.guess(positions)
  sweeps = ([uncrowded_direction(positions)] + axes + slants).map(direction => {
    var places = List.filled(positions.size, 0)
    for place, index in in_order(positions, direction) { places[index] = place }
    Sweep {
      direction,
      least_work: work(places, guess.sure),
      likely_work: work(places, guess.likely),
    }
  })

  // The turns of a spiral ramp look linked too, so a wrong guess mustn't cost much.
  safe = sweeps.filter(sweep => 2 * sweep.least_work <= 3 * sweeps[0].least_work)
  best = safe.map(sweep => sweep.likely_work).min() else panic("the first is safe")
  chosen = safe.first_where(sweep => sweep.likely_work <= 3 * best) else panic("the best will do")
  chosen.direction
}

const joints_per_block = height / 6

// Work is counted in squares of the table, as wide as a block is high. Hashing, saving and syncing
// a block take about as long as this many.
const work_per_block = 8

// Estimates the work of factoring the table, if each joint has this place in the order. A block's
// update goes through every block that it reaches back over.
fn work(places: [Int], linked: [Link]) -> Int {
  var first_needed = List.filled_by(places.size.ceil_div(joints_per_block), block => block)
  for (one, other) in linked {
    (a, b) = (places[one] / joints_per_block, places[other] / joints_per_block)
    first_needed[max(a, b)] = min(first_needed[max(a, b)], min(a, b))
  }

  var squares_before: List<Int> = [0], total = 0
  for block, first in first_needed {
    squares_before.push(squares_before[block] + block + 1 - first)
    total += squares_before[block + 1] - squares_before[first] + work_per_block
  }

  total
}

// The longest axis is best for a straight bridge. But the plane would meet all of a ramp or a tower
// that's square to it at once, and their blocks would be as wide as they are long. This takes the
// first direction that's good enough, since the very best could change whenever a joint moves.
fn uncrowded_direction(positions: [Vector]) -> Vector {
  longest = axes.max_by(axis => thinnest_slice(positions, axis, positions.size))
    else panic("there are three axes")

  // A slice has to hold more joints than a straight bridge's cross-section does.
  crowd = min(8 * positions.size.isqrt(), positions.size)
  directions = [longest] + axes + slants
  room = directions.map(direction => thinnest_slice(positions, direction, crowd))
  best = room.max() else panic("there are directions")
  directions[room.find_where(it => it >= best / 2.0) else panic("the best is good enough")]
}

// The least distance in which the plane meets `count` joints.
fn thinnest_slice(positions: [Vector], direction: Vector, count: Int) -> F64 {
  require 1 <= count <= positions.size

  distances = positions.map(position => dot(direction, position)).sorted()
  var thinnest = F64.infinity()
  for first in 0..=distances.size - count {
    thickness = distances[first + count - 1] - distances[first]
    if thickness < thinnest { thinnest = thickness }
  }

  thinnest
}
