// Four joints to a meter, along a bridge that runs this way for this many meters.
fn leg(start: Vector, heading: F64, meters: Int) -> List<Vector> {
  (east, north) = (heading.to_radians().cos(), heading.to_radians().sin())
  List.filled_by(4 * meters, n => {
    (along, across) = (F64(n / 4), F64(n % 2) * 2.4)
    [
      start[0] + along * east - across * north,
      start[1] + along * north + across * east,
      start[2] + F64(n / 2 % 2),
    ]
  })
}

test "a straight bridge is swept along its longest axis, at any heading" {
  heading = F64(10 * each(0..36))
  axis = if heading.to_radians().tan().abs() < 1.0 { 0 } else { 1 }
  expect sweep_direction(leg([2.6e6, 1.2e6, 400.0], heading, each(5, 40, 300))) == axes[axis]
}

test "moving one joint of a bent bridge leaves the others in their order" {
  positions = leg([0.0; 3], 0.0, 200) + leg([201.0, 1.0, 0.0], 90.0, 200)
  expect not axes.has(sweep_direction(positions))

  var moved = copy positions
  joint = each(0, 400, 799, 800, 1599)
  moved[joint][each(0..3)] += each(-3.0, 3.0)
  expect along_sweep(moved).filter(it => it != joint)
    == along_sweep(positions).filter(it => it != joint)
}

type Coordinate = Int where 0 <= it < 6

test "every joint gets one place, wherever the joints are" (places: List<[Coordinate; 3]>) {
  values = [0.0, -0.0, 1.0, 5e-324, F64.max_value(), -F64.max_value()]
  positions: List<Vector> = places.map(it => [values[it[0]], values[it[1]], values[it[2]]])
  expect along_sweep(positions).sorted() == List.filled_by(places.size, index => Size(index))
}
