// The two girders of a deck 4 m wide, with a joint every `step` meters.
fn ladder(stations: Int, step: F64) -> List<Vector> {
  List.filled_by(2 * stations, n => [F64(n / 2) * step, F64(n % 2) * 4.0, 0.0])
}

fn ends_from(start: Int, found: [Link]) -> List<Size> {
  found.filter(link => link.0 == start).map(link => link.1)
}

test "a girder's joint is surely linked along it, and likely across the deck too" {
  found = guess(ladder(each(20, 2000), each(0.125, 2.0)))
  expect ends_from(10, found.sure) == [8]
  expect ends_from(10, found.likely) == [8, 12, 11]
}

test "two parts of a bridge that are far apart aren't linked" {
  near = ladder(200, 0.5)
  found = guess(near + near.map(it => [it[0], it[1] + 200.0, it[2]]))
  expect found.likely.all(((one, other)) => (one < near.size) == (other < near.size))
}

test "the order of the joints doesn't settle a tie" {
  positions = ladder(300, 4.0)
  last = positions.size - 1
  expect guess(positions.reversed()).likely.map(((one, other)) => (last - one, last - other))
    == guess(positions).likely.map(((one, other)) => (Int(one), Int(other)))
}
