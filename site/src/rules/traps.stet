// Finds the places that the focus can get into, and from which it can never get back to the start.
import ./focus_map { FocusMap }
import ./keys { Key }
import ./routes {
  Presses, Route, are_real, are_shortest, can_reach, is_within, leads_to, routes_from,
}

// `keys` lead from the start to `entry`, and from there the focus can only reach `members`.
pub data Trap { keys: Route, entry: Size, members: List<Size> }

pub spec fn is_real(map: FocusMap, start: Size, trap: Trap) -> Bool {
  require start < map.size()

  map.after(start, trap.keys) == trap.entry
    and not trap.members.has(start)
    and every more: Route { trap.members.has(map.after(trap.entry, more)) }
}

// The focus can get to each member from the entry, and none of them has a way back.
pub spec fn lists_only_the_stuck(map: FocusMap, start: Size, trap: Trap) -> Bool {
  start < map.size() and trap.entry < map.size() and every at in trap.members {
    at < map.size()
      and can_reach(map, start, at)
      and can_reach(map, trap.entry, at)
      and not can_reach(map, at, start)
  }
}

// Until the last key is pressed, there's still a way back.
pub spec fn ends_at_no_return(map: FocusMap, start: Size, keys: [Key]) -> Bool {
  require start < map.size()

  every count in 0..keys.size { can_reach(map, map.after(start, keys[..count]), start) }
}

// The focus can get back to the start from this state, unless it's in one of the traps.
pub spec fn is_accounted_for(map: FocusMap, start: Size, traps: [Trap], at: Size) -> Bool {
  require at < map.size()

  can_reach(map, at, start) or any trap in traps { trap.members.has(at) }
}

// The nearest states are tried first, so a trap's keys end at the point of no return.
pub fn find_traps(map: FocusMap, start: Size, routes: [Route?]) -> List<Trap> {
  proved require start < map.size() == routes.size and are_real(map, start, routes)
  proved require are_shortest(map, start, routes)
  claim every trap in result { is_real(map, start, trap) }
  claim every trap in result { lists_only_the_stuck(map, start, trap) }
  claim every trap in result { ends_at_no_return(map, start, trap.keys) }
  claim every trap in result { trap.entry < routes.size and routes[trap.entry] == trap.keys }

  // No trap is reported twice.
  claim every later, trap in result {
    every earlier in 0..later { not result[earlier].members.has(trap.entry) }
  }

  claim every at in 0..map.size() {
    if routes[at] is not none { is_accounted_for(map, start, result, at) }
  }

  var traps = List<Trap>(), gets_back = List.filled(map.size(), false)
  entries = nearest_first(routes)
  for done, entry in entries {
    invariant every at in entries[..done] { is_accounted_for(map, start, traps, at) }
    invariant every trap in traps { is_sealed(map, trap.members) }
    invariant gets_back.size == map.size()
    invariant every at in 0..map.size() {
      if gets_back[at] { can_reach(map, at, start) }
    }

    if traps.any(trap => trap.members.has(entry)) { continue }

    // Most states are one key from a nearer one that gets back, which saves a search.
    if Key.all.first_where(key => gets_back[map.press(entry, key)]) is some(key) {
      proof one_key_further(map, entry, key, start)
      gets_back[entry] = true
      continue
    }

    onward = routes_from(map, entry)
    if onward[start] is some(back) {
      proof leads_to(map, entry, Presses { keys: back }, start)
      gets_back[entry] = true
    } else if routes[entry] is some(keys) {
      trap = Trap { keys, entry, members: reached(onward) }

      // No key leads out of the members, and the start isn't one of them.
      prove every at in trap.members { not can_reach(map, at, start) } by {
        no_way_out(map, trap.members, at, start)
      }

      prove every at in trap.members {
        can_reach(map, entry, at) and can_reach(map, start, at)
      } by {
        if onward[at] is some(route) {
          leads_to(map, entry, Presses { keys: route }, at)
          in_two_parts(map, start, keys + route, keys.size)
        }
      }

      // A state on the way here is nearer, so it came first. Had it no way back, its trap would
      // have held this one.
      prove every count in 0..keys.size {
        can_reach(map, map.after(start, keys[..count]), start)
      } by {
        spec passed = map.after(start, keys[..count])
        prove is_within(routes, passed, count)
        prove every other in traps { not other.members.has(passed) } by {
          if other.members.has(passed) { stays_inside(map, other.members, passed, keys[count..]) }
        }
      }

      traps.push(trap)
    }
  }

  traps
}

fn reached(routes: [Route?]) -> List<Size> {
  claim every at in result { at < routes.size and routes[at] is not none }
  claim every at in 0..routes.size {
    if routes[at] is not none { result.has(at) }
  }

  var found = List<Size>()
  for at, route in routes {
    if route is not none { found.push(at) }
  }

  found
}

fn nearest_first(routes: [Route?]) -> List<Size> {
  claim every at in result { at < routes.size and routes[at] is not none }
  claim every at in 0..routes.size {
    if routes[at] is not none { result.has(at) }
  }

  claim every later in 0..result.size {
    every earlier in 0..later {
      (routes[result[earlier]]?.size else 0) <= (routes[result[later]]?.size else 0)
    }
  }

  reached(routes).sorted_by(at => routes[at]?.size else 0)
}

// No key leads from one of these states to any other.
spec fn is_sealed(map: FocusMap, members: [Size]) -> Bool {
  every at in members {
    at < map.size() and every key: Key { members.has(map.press(at, key)) }
  }
}

proof fn stays_inside(map: FocusMap, members: [Size], from: Size, keys: [Key]) {
  require is_sealed(map, members) and members.has(from)
  claim members.has(map.after(from, keys))

  if keys.size > 0 { stays_inside(map, members, from, keys[..keys.size - 1]) }
}

proof fn no_way_out(map: FocusMap, members: [Size], from: Size, to: Size) {
  require is_sealed(map, members) and members.has(from) and not members.has(to)
  claim not can_reach(map, from, to)

  prove every presses: Presses { map.after(from, presses.keys) != to } by {
    stays_inside(map, members, from, presses.keys)
  }
}

proof fn in_two_parts(map: FocusMap, from: Size, keys: [Key], count: Int) {
  require from < map.size() and 0 <= count <= keys.size
  claim map.after(from, keys) == map.after(map.after(from, keys[..count]), keys[count..])

  if keys.size > count { in_two_parts(map, from, keys[..keys.size - 1], count) }
}

proof fn one_key_further(map: FocusMap, from: Size, key: Key, to: Size) {
  require from < map.size() and can_reach(map, map.press(from, key), to)
  claim can_reach(map, from, to)

  prove every rest: Presses {
    if map.after(map.press(from, key), rest.keys) == to { can_reach(map, from, to) }
  } by {
    first_key_first(map, from, key, rest.keys)

    // The way there is that key, and then the rest.
    leads_to(map, from, Presses { keys: [key] + rest.keys }, to)
  }
}

proof fn first_key_first(map: FocusMap, from: Size, key: Key, keys: [Key]) {
  require from < map.size()
  claim map.after(from, [key] + keys) == map.after(map.press(from, key), keys)

  if keys.size > 0 { first_key_first(map, from, key, keys[..keys.size - 1]) }
}
