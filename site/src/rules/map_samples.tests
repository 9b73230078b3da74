// Focus maps for the tests of the searches.
import ./focus_map { FocusMap, Wires }
import ./keys { Key }

// A map in which every state can take the focus, and only these wires lead anywhere.
pub fn map_of(size: Size, links: [(Size, Key, Size)]) -> FocusMap {
  var wires: List<Wires> = List.filled_by(size, at => [at; 6])
  for (from, key, to) in links { wires[from][Int(key)] = to }
  FocusMap(wires, List.filled(size, true))
}

// With only a few states, generated wires often meet.
pub type Place = Size where it < 7

// The first state can always take the focus, so that it can be the start.
pub fn map_with_gaps(links: [(Place, Key, Place)], gaps: [Place]) -> FocusMap {
  wires = map_of(7, links.map(((from, key, to)) => (Size(from), key, Size(to)))).wires
  FocusMap(wires, List.filled_by(7, at => at == 0 or not gaps.any(gap => gap == at)))
}

// The fewest keys between every two states, by Floyd and Warshall's method.
pub fn distances(map: FocusMap) -> List<List<Int?>> {
  size = map.size()
  var table = List.filled(size, List<Int?>.filled(size, none))
  for from in 0..size {
    for key in Key.all { table[from][map.press(from, key)] = 1 }
    table[from][from] = 0
  }

  for via in 0..size {
    for from in 0..size {
      for to in 0..size {
        total = (table[from][via] else continue) + (table[via][to] else continue)
        table[from][to] = min(total, table[from][to] else total)
      }
    }
  }

  table
}
