import ./keys { Key }
import ./map_samples { Place, distances, map_of, map_with_gaps }

fn traps_of(map: FocusMap) -> List<Trap> { find_traps(map, 0, routes_from(map, 0)) }

test "a loop with no way back is one trap, entered at its nearest control" {
  map = map_of(4, [(0, :tab, 3), (3, :up, 0), (3, :down, 2), (2, :tab, 1), (1, :tab, 2)])
  expect traps_of(map) == [Trap { keys: [:tab, :down], entry: 2, members: [1, 2] }]
}

test "one way back, by any key, is enough" {
  expect traps_of(map_of(3, [(0, :tab, 1), (1, :tab, 2), (2, :tab, 1), (2, :left, 0)])) == []
}

test "a dead end that can't be reached isn't a trap" {
  expect traps_of(map_of(3, [(0, :tab, 1), (1, :tab, 0)])) == []
}

test "separate dead ends are separate traps" {
  traps = traps_of(map_of(3, [(0, :tab, 1), (0, :down, 2)]))
  expect traps.map(trap => trap.members) == [[1], [2]]
}

test "the traps hold just the controls with no way back" (
  links: [(Place, Key, Place)],
  gaps: [Place],
) {
  map = map_with_gaps(links, gaps)
  (traps, table) = (traps_of(map), distances(map))
  for at in 0..map.size() {
    is_stuck = table[0][at] is not none and table[at][0] is none
    expect traps.any(trap => trap.members.has(at)) == is_stuck
  }

  for trap in traps {
    trail = map.trail(0, trap.keys)
    expect trail.last() == trap.entry and table[0][trap.entry] == trap.keys.size
    expect trail[..trap.keys.size].all(at => table[at][0] is not none)
  }
}
