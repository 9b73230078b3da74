// Finds the places that the focus can get into, and from which it can never get back to the start.
import ./focus_map { FocusMap }
import ./keys { Key }
import ./routes { Route, are_real, routes_from }

// `keys` lead from the start to `entry`, and from there the focus can only reach `members`.
pub data Trap { keys: Route, entry: Size, members: List<Size> }

pub spec fn is_real(map: FocusMap, start: Size, trap: Trap) -> Bool {
  require start < map.size()

  map.after(start, trap.keys) == trap.entry
    and not trap.members.has(start)
    and every more: Route { trap.members.has(map.after(trap.entry, more)) }
}

// A run of keys of any length. A Route has a limit, so a proof couldn't always add a key to one.
pub spec data Presses { keys: List<Key> }

pub spec fn can_reach(map: FocusMap, from: Size, to: Size) -> Bool {
  require from < map.size()

  any presses: Presses { map.after(from, presses.keys) == to }
}

// The focus can get back to the start from this control, unless it's in one of the traps.
pub spec fn is_accounted_for(map: FocusMap, start: Size, traps: [Trap], at: Size) -> Bool {
  require at < map.size()

  can_reach(map, at, start) or any trap in traps { trap.members.has(at) }
}

// The nearest controls are tried first, so a trap's keys end at the point of no return.
pub fn find_traps(map: FocusMap, start: Size, routes: [Route?]) -> List<Trap> {
  proved require start < map.size() == routes.size and are_real(map, start, routes)
  claim every trap in result { is_real(map, start, trap) }
  claim every at in 0..map.size() {
    if routes[at] is not none { is_accounted_for(map, start, result, at) }
  }

  var traps = List<Trap>(), gets_back = List.filled(map.size(), false)
  entries = nearest_first(routes)
  for done, entry in entries {
    invariant every at in entries[..done] { is_accounted_for(map, start, traps, at) }
    invariant gets_back.size == map.size()
    invariant every at in 0..map.size() {
      if gets_back[at] { can_reach(map, at, start) }
    }

    if traps.any(trap => trap.members.has(entry)) { continue }

    // Most controls are one key from a nearer one that gets back, which saves a search.
    if Key.all.first_where(key => gets_back[map.press(entry, key)]) is some(key) {
      proof one_key_further(map, entry, key, start)
      gets_back[entry] = true
      continue
    }

    onward = routes_from(map, entry)
    if onward[start] is some(back) {
      proof leads_to(map, entry, Presses { keys: back }, start)
      gets_back[entry] = true
    } else if routes[entry] is some(keys) {
      traps.push(Trap { keys, entry, members: reached(onward) })
    }
  }

  traps
}

fn reached(routes: [Route?]) -> List<Size> {
  claim every at in result { at < routes.size and routes[at] is not none }
  claim every at in 0..routes.size {
    if routes[at] is not none { result.has(at) }
  }

  var found = List<Size>()
  for at, route in routes {
    if route is not none { found.push(at) }
  }

  found
}

fn nearest_first(routes: [Route?]) -> List<Size> {
  claim every at in result { at < routes.size and routes[at] is not none }
  claim every at in 0..routes.size {
    if routes[at] is not none { result.has(at) }
  }

  reached(routes).sorted_by(at => routes[at]?.size else 0)
}

proof fn one_key_further(map: FocusMap, from: Size, key: Key, to: Size) {
  require from < map.size() and can_reach(map, map.press(from, key), to)
  claim can_reach(map, from, to)

  prove every rest: Presses {
    if map.after(map.press(from, key), rest.keys) == to { can_reach(map, from, to) }
  } by {
    first_key_first(map, from, key, rest.keys)

    // The way there is that key, and then the rest.
    leads_to(map, from, Presses { keys: [key] + rest.keys }, to)
  }
}

proof fn first_key_first(map: FocusMap, from: Size, key: Key, keys: [Key]) {
  require from < map.size()
  claim map.after(from, [key] + keys) == map.after(map.press(from, key), keys)

  if keys.size > 0 { first_key_first(map, from, key, keys[..keys.size - 1]) }
}

proof fn leads_to(map: FocusMap, from: Size, presses: Presses, to: Size) {
  require from < map.size() and map.after(from, presses.keys) == to
  claim can_reach(map, from, to)
}
