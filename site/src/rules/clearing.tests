type Cell = Int where 0 <= it < 12

fn square(x: Int, y: Int, side: Int) -> Bounds { Bounds { x, y, width: side, height: side } }

test "it's as near as any clear place in the area, and none if there's no such place" (
  from: (Cell, Cell),
  others: [(Cell, Cell, Cell)],
) {
  wanted = square(from.0, from.1, 3)
  taken = others.map(((x, y, side)) => square(x, y, 1 + side / 2))
  var clear = List<Bounds>()
  for x in 0..12 {
    for y in 0..12 {
      if not taken.any(other => other.overlaps(square(x, y, 3))) { clear.push(square(x, y, 3)) }
    }
  }

  found = nearest(wanted, taken, square(0, 0, 14))
  expect (found is none) == clear.is_empty()
  if found is some(place) {
    expect clear.has(place)
    expect clear.all(other => squared_gap(wanted, other) >= squared_gap(wanted, place))
  }
}
