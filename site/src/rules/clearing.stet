// Finds a place for something that's drawn over the mockup, and that mustn't cover what's there.
import ./bounds { Bounds }

// The nearest place to `wanted` that lies within `area` and overlaps nothing that's `taken`.
pub fn nearest(wanted: Bounds, taken: [Bounds], area: Bounds) -> Bounds? {
  claim if result is some(place) {
    (place.width, place.height) == (wanted.width, wanted.height)
      and every other in taken { not other.overlaps(place) }
  }

  // Along each axis, it either stays where it is or ends up against something's edge.
  columns = by_distance(wanted.x, taken.flat_map(other => [other.x - wanted.width, other.right()]))
    .filter(x => area.x <= x <= area.right() - wanted.width)
  rows = by_distance(wanted.y, taken.flat_map(other => [other.y - wanted.height, other.bottom()]))
    .filter(y => area.y <= y <= area.bottom() - wanted.height)

  var best: Bounds? = none
  for y in rows {
    row = Bounds { ..wanted, y }
    if best is some(found) and squared_gap(wanted, found) <= squared_gap(wanted, row) { break }
    in_row = taken.filter(other => other.down().gap(row.down()) < 0)
    x = columns.first_where(x => not in_row.any(other => other.overlaps(Bounds { ..row, x })))
      else continue
    place = Bounds { ..row, x }
    if best is not some(found) or squared_gap(wanted, place) < squared_gap(wanted, found) {
      best = place
    }
  }

  best
}

fn by_distance(from: Int, edges: [Int]) -> List<Int> {
  var distinct = Set.of(edges)
  distinct.add(from)
  distinct.map(edge => edge).sorted_by(edge => (edge - from).abs())
}

fn squared_gap(a: Bounds, b: Bounds) -> Int { (a.x - b.x).pow(2) + (a.y - b.y).pow(2) }
