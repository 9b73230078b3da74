// What happens to the focus in one mode. The page's three promises are the claims of `Report` and
// `Report.of`.
import ./design { Design, Id, Mode }
import ./focus_map { FocusMap }
import ./routes { Route, are_complete, are_real, are_shortest, can_reach, routes_from }
import ./status { may_have_focus, status_of }
import ./tabbing { can_tab_to, tab_landings }
import ./traps {
  Trap, ends_at_no_return, find_traps, is_accounted_for, is_real, lists_only_the_stuck,
}
import ./wiring { Wiring }

// `start` is none if no control can take the focus. `one_stops` has each control's group, if that's
// one Tab stop.
pub type Report {
  pub readonly map: FocusMap,
  pub readonly one_stops: List<Id?>,
  pub readonly start: Size?,
  pub readonly routes: List<Route?>,
  pub readonly traps: List<Trap>,
}
  claim @routes.size == @map.size() == @one_stops.size
  claim if @start is some(start) { start < @map.size() and @map.can_focus[start] }
  // Each route leads to its control, and no run of keys gets there sooner.
  claim if @start is some(start) {
    are_real(@map, start, @routes)
      and are_shortest(@map, start, @routes)
      and are_complete(@map, start, @routes)
  }
  claim if @start is none {
    @traps.is_empty() and every route in @routes { route is none }
  }
  // Each trap's keys lead into it, no keys lead out, and no trap is missed.
  claim if @start is some(start) {
    every trap in @traps { is_real(@map, start, trap) }
  }
  claim if @start is some(start) {
    every at in 0..@map.size() {
      if @routes[at] is not none { is_accounted_for(@map, start, @traps, at) }
    }
  }
  // A trap lists no control that has a way back, and its keys stop at the point of no return.
  claim if @start is some(start) {
    every trap in @traps {
      lists_only_the_stuck(@map, start, trap)
        and ends_at_no_return(@map, start, trap.keys)
        and @routes[trap.entry] == trap.keys
    }
  }

pub fn Report.of(design: Design, wiring: Wiring, mode: Mode) -> Report {
  require wiring.on(none).wires.size == design.controls.size
  claim result.is_about(design, wiring, mode)
  claim result.map.wires == wiring.on(none).wires

  // The focus never lands on a hidden or disabled control, and never leaves an open popup.
  claim if result.start is some(start) {
    every keys: Route {
      may_have_focus(design.controls[result.map.after(start, keys)], mode)
    }
  }

  // Nothing else is kept from it, and it has a start if any control may have it.
  claim every at, control in design.controls {
    result.map.can_focus[at] == may_have_focus(control, mode)
  }

  claim if result.start is none {
    every control in design.controls { not may_have_focus(control, mode) }
  }

  // It starts where the mode asks, or else at the first control in reading order that may have it.
  claim starts_as_asked(design, mode, result.start)
  claim starts_first_otherwise(design, mode, wiring.order, result.start)

  can_focus = design.controls.map(control => status_of(control, mode) == :enabled)
  map = FocusMap(wiring.on(none).wires, can_focus)
  one_stops = design.controls.map(control => design.one_stop_of(control))
  start = first_focus(design, wiring, mode, map) else return Report {
    map,
    one_stops,
    start: none,
    routes: List.filled(map.size(), none),
    traps: [],
  }

  routes = routes_from(map, start)
  traps = find_traps(map, start, routes)
  Report { map, one_stops, start, routes, traps }
}

// The report goes by these wires and groups, and by what this mode lets have the focus.
pub spec fn Report.is_about(self, design: Design, wiring: Wiring, mode: Mode) -> Bool {
  @map.wires == wiring.on(none).wires
    and @map.size() == design.controls.size
    and starts_as_asked(design, mode, @start)
    and (every at, control in design.controls { @one_stops[at] == design.one_stop_of(control) })
    and every at, control in design.controls { @map.can_focus[at] == may_have_focus(control, mode) }
}

// If the mode names a control that may have the focus, the start is that one.
pub spec fn starts_as_asked(design: Design, mode: Mode, start: Size?) -> Bool {
  every control in design.controls {
    if control.id == mode.start and may_have_focus(control, mode) {
      start is some(at) and at < design.controls.size and design.controls[at].id == control.id
    }
  }
}

// If it names none that may, the start is the first in `order` that may.
pub spec fn starts_first_otherwise(
  design: Design,
  mode: Mode,
  order: [Size],
  start: Size?,
) -> Bool {
  (any control in design.controls { control.id == mode.start and may_have_focus(control, mode) })
    or if order.first_where(
      at => at < design.controls.size and may_have_focus(design.controls[at], mode)
    ) is some(first) {
      start == first
    }
}

fn first_focus(design: Design, wiring: Wiring, mode: Mode, map: FocusMap) -> Size? {
  proved require map.size() == design.controls.size
  proved require every at, control in design.controls {
    map.can_focus[at] == may_have_focus(control, mode)
  }

  claim match result {
    some(at) => at < map.size() and map.can_focus[at]
    none => every can_focus in map.can_focus { not can_focus }
  }

  claim starts_as_asked(design, mode, result)
  claim starts_first_otherwise(design, mode, wiring.order, result)

  asked = design.positions_where(control => control.id == mode.start)
  if asked.first_where(at => map.can_focus[at]) is some(at) { return at }
  if wiring.order.first_where(at => map.can_focus[at]) is some(at) { return at }
  map.can_focus.find(true)
}

// Some run of keys leads from the start to this control.
pub spec fn Report.leads_to(self, at: Size) -> Bool {
  @start is some(start) and can_reach(@map, start, at)
}

// The focus can get here, and then can't get back.
pub spec fn Report.strands(self, at: Size) -> Bool {
  at < @map.size() and @leads_to(at) and @start is some(start) and not can_reach(@map, at, start)
}

// The focus can get here, and back again.
pub spec fn Report.serves(self, at: Size) -> Bool { @leads_to(at) and not @strands(at) }

// This control could take the focus, but no keys lead to it.
pub spec fn Report.cuts_off(self, at: Size) -> Bool {
  at < @map.size() and @map.can_focus[at] and not @leads_to(at)
}

// Tab alone gets from the start to this control, or to a member of its one-stop group.
pub spec fn Report.tabs_to(self, at: Size) -> Bool {
  at < @map.size() and @start is some(start) and any other in 0..@map.size() {
    can_tab_to(@map, start, other)
      and (other == at or (@one_stops[at] is not none and @one_stops[other] == @one_stops[at]))
  }
}

// Some keys lead to this control, but Tab alone doesn't.
pub spec fn Report.skips(self, at: Size) -> Bool { @leads_to(at) and not @tabs_to(at) }

// A run of this many keys leads from the start to this control, and no shorter one does.
pub spec fn Report.takes_exactly(self, at: Size, count: Int) -> Bool {
  @start is some(start)
    and (any keys: Route { keys.size == count and @map.after(start, keys) == at })
    and every keys: Route { keys.size >= count or @map.after(start, keys) != at }
}

pub fn Report.keystrokes(self, at: Size) -> Size? {
  claim match result {
    some(count) => @leads_to(at) and @takes_exactly(at, count)
    none => not @leads_to(at)
  }

  @routes[at]?.size
}

// The controls that could take the focus, but that no keys lead to.
pub fn Report.unreachable(self) -> List<Size> {
  claim every at in result {
    at < @map.size() and @map.can_focus[at] and @routes[at] is none and @cuts_off(at)
  }

  claim every at in 0..@map.size() {
    if @map.can_focus[at] and @routes[at] is none { result.has(at) }
  }

  var found = List<Size>()
  for at, route in @routes {
    if route is none and @map.can_focus[at] { found.push(at) }
  }

  found
}

pub fn Report.skipped(self) -> List<Size> {
  claim every at: Size { result.has(at) == @skips(at) }

  start = @start else return []
  landed = tab_landings(@map, start)
  var entered = Set<Id>()
  for at, group in @one_stops {
    invariant every id: Id {
      entered.has(id) == any other in 0..at { landed[other] and @one_stops[other] == id }
    }

    if landed[at] and group is some(id) { entered.add(id) }
  }

  var found = List<Size>()
  for at, route in @routes {
    invariant every other: Size { found.has(other) == (other < at and @skips(other)) }

    is_covered = landed[at] or (@one_stops[at] is some(id) and entered.has(id))
    if route is not none and not is_covered { found.push(at) }
  }

  found
}

pub fn Report.is_trapped(self, at: Size) -> Bool {
  claim result == @strands(at)

  @traps.any(trap => trap.members.has(at))
}
