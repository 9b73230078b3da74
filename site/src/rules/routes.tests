import ./map_samples { Place, distances, map_of, map_with_gaps }

test "a route takes the short way, with whichever keys that needs" {
  map = map_of(5, [(0, :tab, 1), (1, :tab, 2), (2, :tab, 3), (0, :down, 2), (4, :tab, 0)])
  routes = routes_from(map, 0)
  expect routes[0] == some([]) and routes[1] == some([:tab])
  expect routes[2] == some([:down]) and routes[3] == some([:down, :tab])
  expect routes[4] is none
}

test "the counts agree with another method" (links: [(Place, Key, Place)], gaps: [Place]) {
  map = map_with_gaps(links, gaps)
  expect routes_from(map, 0).map(route => route.map(keys => Int(keys.size))) == distances(map)[0]
}
