// Four joints to a meter, along a bridge that runs this way for this many meters.
fn leg(start: Vector, heading: F64, meters: Int) -> List<Vector> {
  (east, north) = (heading.to_radians().cos(), heading.to_radians().sin())
  List.filled_by(4 * meters, n => {
    (along, across) = (F64(n / 4), F64(n % 2) * 2.4)
    [
      start[0] + along * east - across * north,
      start[1] + along * north + across * east,
      start[2] + F64(n / 2 % 2),
    ]
  })
}

fn sweep_direction(positions: [Vector]) -> Vector { choose(measure_sweeps(positions)).direction }

test "a straight bridge is swept along its longest axis, at any heading" {
  heading = F64(10 * each(0..36))
  axis = if heading.to_radians().tan().abs() < 1.0 { 0 } else { 1 }
  expect sweep_direction(leg([2.6e6, 1.2e6, 400.0], heading, each(5, 40, 300))) == axes[axis]
}

test "moving one joint of a bent bridge leaves the others in their order" {
  positions = leg([0.0; 3], 0.0, 200) + leg([201.0, 1.0, 0.0], 90.0, 200)
  expect not axes.has(sweep_direction(positions))

  var moved = copy positions
  joint = each(0, 400, 799, 800, 1599)
  moved[joint][each(0..3)] += each(-3.0, 3.0)
  expect along_sweep(moved).filter(it => it != joint)
    == along_sweep(positions).filter(it => it != joint)
}

// A wall of 4 × 4 m stands across the bridge's start.
test "the sweep of a walled bridge gives way if it's square to the span, whichever joint moves" {
  wall: List<Vector> = List.filled_by(1024, n => {
    across = F64(n % 32) / 8.0
    [-across * 2.0.to_radians().sin(), across * 2.0.to_radians().cos(), -F64(1 + n / 32) / 8.0]
  })

  var positions = leg([0.0; 3], 2.0, 1000) + wall
  positions[each(0, 2000, 4500)][each(0..3)] += each(-3.0, 0.0, 3.0)
  sweeps = measure_sweeps(positions)
  by_room_alone = choose(sweeps.map(sweep => Sweep { ..sweep, sure_cost: 0.0, likely_cost: 0.0 }))
  expect by_room_alone.direction == axes[1] and choose(sweeps).direction == axes[0]
}

type Coordinate = Int where 0 <= it < 6

const extremes = [0.0, -0.0, 1.0, 5e-324, F64.max_value(), -F64.max_value()]

fn expect_one_place_each(positions: [Vector]) {
  expect along_sweep(positions).sorted() == List.filled_by(positions.size, index => Size(index))
}

test "every joint gets one place, wherever the joints are" (places: List<[Coordinate; 3]>) {
  expect_one_place_each(places.map(it => [extremes[it[0]], extremes[it[1]], extremes[it[2]]]))
}

test "every joint gets one place, even if a great many are in the same spot" {
  (one, other) = (each(extremes), each(extremes))
  expect_one_place_each(List.filled(600, [one; 3]) + List.filled(600, [other, one, 0.0]))
}
