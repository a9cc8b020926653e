// The order in which the joints get their equations: that in which a plane meets them, as it sweeps
// across the design. Neighbors then get nearby equations, which keeps the blocks narrow.
//
// The order mustn't depend on the beams, or changing one would renumber the table and spoil every
// block. So each direction is measured from the joints' positions alone. Its cost is estimated from
// a guess at which joints are joined, which links.stet makes.
//
// Any change to the directions or the limits here renumbers some designs, and spoils their blocks.
import ./blocks { height }
import ./links { Guess, Link }
import ./vectors { Vector, dot }

const axes: List<Vector> = [[1.0, 0.0, 0.0], [0.0, 1.0, 0.0], [0.0, 0.0, 1.0]]

// Eight headings, first level and then rising. The two that are axes are left out.
const slants: List<Vector> = [0.0, 1.0]
  .flat_map(rise => {
    [(1, 1), (1, -1), (1, 0), (0, 1), (2, 1), (2, -1), (1, 2), (1, -2)].map(((x, y)) => {
      length = (F64(x * x + y * y) + rise * rise).sqrt()
      [F64(x) / length, F64(y) / length, rise / length]
    })
  })
  .filter(direction => not axes.has(direction))

// A crowd is this many times the square root of the number of joints. It has to be more than a
// straight bridge's cross-section holds.
const crowd_factor = 8

// A sweep has enough room if it has this share of the most that any has.
const enough_room = 0.5

// A sweep is cheap enough if it's likely to cost at most this many times as much as the cheapest.
const most_cost_ratio = 3.0

// A sweep can only replace another if its sure cost is at most this many times the other's.
const most_risk_ratio = 1.5

// A cost is counted in squares of the table, as wide as a block is high. Hashing, saving and
// syncing a block take about as long as this many.
const cost_per_block = 8

const joints_per_block = height / 6

type Sweep {
  direction: Vector,
  length: F64,       // the distance in which the plane meets every joint
  room: F64,         // the least distance in which it meets a crowd
  sure_cost: F64,    // of factoring the table, if only the sure links are beams
  likely_cost: F64,  // and if all of the likely ones are
}

// The indexes of these positions, in order.
pub fn along_sweep(positions: [Vector]) -> List<Size> {
  if positions.is_empty() { return [] }
  in_order(positions, choose(measure_sweeps(positions)).direction)
}

// It begins with the longest axis, which is best for a straight bridge. That only gives way if it's
// far worse than another, and then to the first that's good enough, since the very best could
// change whenever a joint moves.
fn choose(sweeps: [Sweep]) -> Sweep {
  var choice = sweeps[..axes.size].max_by(sweep => sweep.length) else panic("there are three axes")

  // The plane would meet all of a ramp or a tower that's square to it at once, and their blocks
  // would be as wide as they are long.
  most_room = sweeps.map(sweep => sweep.room).max() else panic("there are sweeps")
  choice = keep_or_replace(choice, sweeps, sweep => sweep.room >= enough_room * most_room)

  // Room goes by the most crowded part. If that's a finely divided wall, the sweep may now run
  // almost square to a long span, and leave the two ends of each cross beam far apart in the order.
  // The likely cost shows that. But the turns of a spiral ramp look linked too, so a wrong guess
  // mustn't cost much.
  safe = sweeps.filter(sweep => sweep.sure_cost <= most_risk_ratio * choice.sure_cost)
  least_cost = safe.map(sweep => sweep.likely_cost).min() else panic("the choice itself is safe")
  keep_or_replace(choice, safe, sweep => sweep.likely_cost <= most_cost_ratio * least_cost)
}

fn keep_or_replace(choice: Sweep, others: [Sweep], is_good_enough: fn(Sweep) -> Bool) -> Sweep {
  if is_good_enough(choice) { return choice }
  others.first_where(sweep => is_good_enough(sweep)) else panic("the best is good enough")
}

// One for each direction, beginning with the axes.
fn measure_sweeps(positions: [Vector]) -> List<Sweep> {
  guess = links.guess(positions)
  (axes + slants).map(direction => measure(positions, direction, guess))
}

fn measure(positions: [Vector], direction: Vector, guess: Guess) -> Sweep {
  order = in_order(positions, direction)
  distances = order.map(index => dot(direction, positions[index]))
  crowd = min(crowd_factor * order.size.isqrt(), order.size)
  var places = List.filled(order.size, 0)
  for place, index in order { places[index] = place }

  Sweep {
    direction,
    length: thinnest_slice(distances, order.size),
    room: thinnest_slice(distances, crowd),
    sure_cost: cost(places, guess.sure),
    likely_cost: cost(places, guess.likely),
  }
}

fn in_order(positions: [Vector], direction: Vector) -> List<Size> {
  lead = direction.find_max_by(part => part.abs()) else panic("there are three axes")
  List.filled_by(positions.size, index => Size(index)).sorted_by(index => {
    position = positions[index]
    (dot(direction, position), position[(lead + 1) % 3], position[(lead + 2) % 3], position[lead])
  })
}

// The least distance in which the plane meets `count` joints. Their distances are in rising order.
fn thinnest_slice(distances: [F64], count: Int) -> F64 {
  require 1 <= count <= distances.size

  var thinnest = F64.infinity()
  for first in 0..=distances.size - count {
    thickness = distances[first + count - 1] - distances[first]
    if thickness < thinnest { thinnest = thickness }
  }

  thinnest
}

// Estimates the cost of factoring the table, if each joint has this place in the order. A block's
// update goes through every block that it reaches back over.
fn cost(places: [Int], linked: [Link]) -> F64 {
  var first_needed = List.filled_by(places.size.ceil_div(joints_per_block), block => block)
  for (one, other) in linked {
    (a, b) = (places[one] / joints_per_block, places[other] / joints_per_block)
    first_needed[max(a, b)] = min(first_needed[max(a, b)], min(a, b))
  }

  var squares_before: List<Int> = [0], total = 0
  for block, first in first_needed {
    squares_before.push(squares_before[block] + block + 1 - first)
    total += squares_before[block + 1] - squares_before[first] + cost_per_block
  }

  F64(total)
}
