// Finds the places that the focus can get into, and from which it can never get back to the start.
import ./focus_map { FocusMap }
import ./routes { Route, are_real, routes_from }

// `keys` lead from the start to `entry`, and from there the focus can only reach `members`.
pub data Trap { keys: Route, entry: Size, members: List<Size> }

pub spec fn is_real(map: FocusMap, start: Size, trap: Trap) -> Bool {
  require start < map.size()

  map.after(start, trap.keys) == trap.entry
    and not trap.members.has(start)
    and every more: Route { trap.members.has(map.after(trap.entry, more)) }
}

pub spec fn can_reach(map: FocusMap, from: Size, to: Size) -> Bool {
  require from < map.size()

  any keys: Route { map.after(from, keys) == to }
}

// The focus can get back to the start from this control, unless it's in one of the traps.
pub spec fn is_accounted_for(map: FocusMap, start: Size, traps: [Trap], at: Size) -> Bool {
  require at < map.size()

  can_reach(map, at, start) or any trap in traps { trap.members.has(at) }
}

// The nearest controls are tried first, so a trap's keys end at the point of no return.
pub fn find_traps(map: FocusMap, start: Size, routes: [Route?]) -> List<Trap> {
  proved require start < map.size() == routes.size and are_real(map, start, routes)
  claim every trap in result { is_real(map, start, trap) }
  claim every at in 0..map.size() {
    if routes[at] is not none { is_accounted_for(map, start, result, at) }
  }

  var traps = List<Trap>()
  entries = nearest_first(routes)
  for done, entry in entries {
    invariant every trap in traps { is_real(map, start, trap) }
    invariant every at in entries[..done] { is_accounted_for(map, start, traps, at) }

    if traps.any(trap => trap.members.has(entry)) { continue }
    onward = routes_from(map, entry)
    if onward[start] is none and routes[entry] is some(keys) {
      traps.push(Trap { keys, entry, members: reached(onward) })
    }
  }

  traps
}

fn reached(routes: [Route?]) -> List<Size> {
  claim every at in result { at < routes.size and routes[at] is not none }
  claim every at in 0..routes.size {
    if routes[at] is not none { result.has(at) }
  }

  var found = List<Size>()
  for at, route in routes {
    if route is not none { found.push(at) }
  }

  found
}

fn nearest_first(routes: [Route?]) -> List<Size> {
  claim every at in result { at < routes.size and routes[at] is not none }
  claim every at in 0..routes.size {
    if routes[at] is not none { result.has(at) }
  }

  reached(routes).sorted_by(at => routes[at]?.size else 0)
}
