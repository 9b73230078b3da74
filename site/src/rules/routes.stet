// The shortest run of keys from one state to each of the others. A state is a control together with
// the page that's showing (see states.stet).
import ./focus_map { FocusMap }
import ./keys { Key }

pub type Route = List<Key>

// A run of keys of any length. A Route has a limit, so a proof couldn't always add a key to one.
pub spec data Presses { keys: List<Key> }

pub spec fn can_reach(map: FocusMap, from: Size, to: Size) -> Bool {
  require from < map.size()

  any presses: Presses { map.after(from, presses.keys) == to }
}

// Pressing a route's keys really does end at its state.
pub spec fn are_real(map: FocusMap, start: Size, routes: [Route?]) -> Bool {
  require start < map.size()

  every at in 0..routes.size {
    if routes[at] is some(route) { map.after(start, route) == at }
  }
}

// Wherever a run of keys ends, that state has a route, which is no longer than the run.
pub spec fn are_shortest(map: FocusMap, start: Size, routes: [Route?]) -> Bool {
  require start < map.size() == routes.size

  every keys: Route { is_within(routes, map.after(start, keys), keys.size) }
}

// A state has a route just when some run of keys leads to it.
pub spec fn are_complete(map: FocusMap, start: Size, routes: [Route?]) -> Bool {
  require start < map.size()

  every at in 0..routes.size { can_reach(map, start, at) == (routes[at] is not none) }
}

pub spec fn is_within(routes: [Route?], at: Size, count: Int) -> Bool {
  at < routes.size and routes[at] is some(route) and route.size <= count
}

// Searches breadth first. A state that no keys lead to has no route.
pub fn routes_from(map: FocusMap, start: Size) -> List<Route?> {
  require start < map.size()
  claim result.size == map.size()
  claim are_real(map, start, result)
  claim are_shortest(map, start, result)
  claim are_complete(map, start, result)
  claim every at in 0..map.size() {
    if result[at] is not none {
      every key: Key { result[map.press(at, key)] is not none }
    }
  }

  var routes = List<Route?>.filled(map.size(), none)
  routes[start] = some([])
  var frontier: List<Size> = [start], depth = 0
  while not frontier.is_empty() {
    invariant are_real(map, start, routes) and is_frontier(frontier, routes, depth)
    invariant every at in 0..routes.size {
      if routes[at] is some(route) and route.size < depth {
        is_explored(map, routes, at, route.size)
      }
    }

    frontier = advance(map, start, edit routes, frontier, depth)
    depth += 1
  }

  prove every keys: Route { is_within(routes, map.after(start, keys), keys.size) } by {
    no_shortcut(map, start, routes, keys)
  }

  prove every presses: Presses { routes[map.after(start, presses.keys)] is not none } by {
    no_shortcut(map, start, routes, presses.keys)
  }

  prove every at in 0..routes.size {
    if routes[at] is not none { can_reach(map, start, at) }
  } by {
    if routes[at] is some(keys) { leads_to(map, start, Presses { keys }, at) }
  }

  routes
}

// Tries every key at every state of the frontier, and returns the states that are new.
fn advance(
  map: FocusMap,
  start: Size,
  edit routes: List<Route?>,
  frontier: [Size],
  depth: Int,
) -> List<Size> {
  proved require start < map.size() == routes.size and depth >= 0
  proved require are_real(map, start, routes) and is_frontier(frontier, routes, depth)
  claim only_adds(old routes, routes, depth + 1)
  claim are_real(map, start, routes) and is_frontier(result, routes, depth + 1)
  claim every from in frontier { is_explored(map, routes, from, depth) }

  var found = List<Size>()
  for from in frontier {
    route = copy routes[from] else panic("a state of the frontier has a route")
    for tried, key in Key.all {
      invariant only_adds(old routes, routes, depth + 1)
      invariant are_real(map, start, routes) and is_frontier(found, routes, depth + 1)
      invariant every other: Key {
        if Int(other) < tried { is_within(routes, map.press(from, other), depth + 1) }
      }

      to = map.press(from, key)
      if routes[to] is none {
        routes[to] = route + [key]
        found.push(to)
      }
    }
  }

  found
}

// No route is longer than `depth`, and the frontier has just the states whose routes are that long.
spec fn is_frontier(frontier: [Size], routes: [Route?], depth: Int) -> Bool {
  (every at in frontier {
    at < routes.size and routes[at] is some(route) and route.size == depth
  })
    and every at in 0..routes.size {
      if routes[at] is some(route) { route.size < depth or frontier.has(at) }
    }
}

// One key from here only leads to states whose routes are at most one longer than `count`.
spec fn is_explored(map: FocusMap, routes: [Route?], at: Size, count: Int) -> Bool {
  at < map.size() and every key: Key { is_within(routes, map.press(at, key), count + 1) }
}

// The routes that were known are unchanged, and any new ones have `count` keys.
spec fn only_adds(before: [Route?], routes: [Route?], count: Int) -> Bool {
  routes.size == before.size and every at in 0..routes.size {
    routes[at] == before[at]
      or (before[at] is none and routes[at] is some(route) and route.size == count)
  }
}

// Once every state that has a route is explored, no run of keys can beat a route.
proof fn no_shortcut(map: FocusMap, start: Size, routes: [Route?], keys: [Key]) {
  require start < map.size() == routes.size and is_within(routes, start, 0)
  require every at in 0..routes.size {
    if routes[at] is some(route) { is_explored(map, routes, at, route.size) }
  }

  claim is_within(routes, map.after(start, keys), keys.size)

  if keys.size > 0 { no_shortcut(map, start, routes, keys[..keys.size - 1]) }
}

pub proof fn leads_to(map: FocusMap, from: Size, presses: Presses, to: Size) {
  require from < map.size() and map.after(from, presses.keys) == to
  claim can_reach(map, from, to)
}
