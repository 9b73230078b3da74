// What happens to the focus in one mode. SPEC.md's three promises are the claims of `Report` and
// `Report.of`.
import ./design { Design, Id, Mode }
import ./focus_map { FocusMap }
import ./routes { Route, are_complete, are_real, are_shortest, can_reach, routes_from }
import ./soundness { has_sound_pages }
import ./start { first_state, starts_as_asked, starts_first_otherwise }
import ./states { Focus, States, nothing_else_is_barred }
import ./status { is_switched_off, may_have_focus }
import ./tabbing { can_tab_to, tab_landings }
import ./traps {
  Trap, ends_at_no_return, find_traps, is_accounted_for, is_real, lists_only_the_stuck,
}
import ./wiring { Wiring }

// The map, the start, the routes and the traps go by states. `start` is none if no control can take
// the focus. `pages` is in reading order, and `one_stops` has each control's group, if that's one
// Tab stop.
pub type Report {
  pub readonly states: States,
  pub readonly pages: List<Id?>,
  pub readonly map: FocusMap,
  pub readonly one_stops: List<Id?>,
  pub readonly start: Size?,
  pub readonly routes: List<Route?>,
  pub readonly traps: List<Trap>,
}
  claim @routes.size == @map.size() == @states.all.size
    and @one_stops.size == @states.of_control.size
  claim every focus in @states.all { @pages.has(focus.page) }
  claim if @start is some(start) { start < @map.size() and @map.can_focus[start] }
  // Each route leads to its state, and no run of keys gets there sooner.
  claim if @start is some(start) {
    are_real(@map, start, @routes)
      and are_shortest(@map, start, @routes)
      and are_complete(@map, start, @routes)
  }
  claim if @start is none {
    @traps.is_empty() and every route in @routes { route is none }
  }
  // Each trap's keys lead into it, no keys lead out, and no trap is missed.
  claim if @start is some(start) {
    every trap in @traps { is_real(@map, start, trap) }
  }
  claim if @start is some(start) {
    every at in 0..@map.size() {
      if @routes[at] is not none { is_accounted_for(@map, start, @traps, at) }
    }
  }
  // A trap lists no state that has a way back, and its keys stop at the point of no return.
  claim if @start is some(start) {
    every trap in @traps {
      lists_only_the_stuck(@map, start, trap)
        and ends_at_no_return(@map, start, trap.keys)
        and @routes[trap.entry] == trap.keys
    }
  }

pub fn Report.of(design: Design, wiring: Wiring, mode: Mode) -> Report {
  claim result.is_about(design, wiring, mode)

  // The focus never lands on a hidden or disabled control, and never leaves an open popup.
  claim if result.start is some(start) {
    every keys: Route {
      may_have_focus(design.controls[result.control_at(result.map.after(start, keys))], mode)
    }
  }

  // It's never on a page that isn't showing, and no page shows whose tab is disabled or hidden.
  claim if result.start is some(start) {
    every keys: Route {
      spec focus = result.states.all[result.map.after(start, keys)]
      spec control = design.controls[focus.at]
      (if control.page is some(page) { focus.page == page })
        and (if design.is_in_strip(control) { focus.page == control.id })
        and not is_switched_off(focus.page, mode)
    }
  }

  // Nothing else is kept from it, and it has a start if any control may have it.
  claim every at, control in design.controls {
    if has_sound_pages(design) { result.can_focus(at) == may_have_focus(control, mode) }
  }

  claim if result.start is none and has_sound_pages(design) {
    every control in design.controls { not may_have_focus(control, mode) }
  }

  // It starts where the mode asks, or else at the first control in reading order that may have it,
  // or at the chosen member of that one's group.
  claim if wiring.suits(design) { starts_as_asked(design, mode, result.first_focus()) }
  claim if wiring.suits(design) {
    starts_first_otherwise(design, wiring, mode, result.first_focus())
  }

  states = States.of(design)
  pages = wiring.pages.map(each => each.page)
  map = states.map(design, wiring, mode)
  prove every at, control in design.controls {
    if has_sound_pages(design) {
      may_have_focus(control, mode)
        == any state, focus in states.all { focus.at == at and map.can_focus[state] }
    }
  } by {
    if has_sound_pages(design) {
      nothing_else_is_barred(states, map, design, wiring, mode, at)
    }
  }

  one_stops = design.controls.map(control => design.one_stop_of(control))
  start = first_state(design, wiring, mode, states, map) else return Report {
    states,
    pages,
    map,
    one_stops,
    start: none,
    routes: List.filled(map.size(), none),
    traps: [],
  }

  routes = routes_from(map, start)
  traps = find_traps(map, start, routes)
  Report { states, pages, map, one_stops, start, routes, traps }
}

// The report goes by these wires and groups, and by what this mode lets have the focus.
pub spec fn Report.is_about(self, design: Design, wiring: Wiring, mode: Mode) -> Bool {
  @states.are_of(design)
    and @states.are_mapped_by(@map, design, wiring, mode)
    and (if wiring.suits(design) { starts_as_asked(design, mode, @first_focus()) })
    and every at, control in design.controls { @one_stops[at] == design.one_stop_of(control) }
}

pub fn Report.control_count(self) -> Size { @states.of_control.size }

pub fn Report.control_at(self, state: Size) -> Size { @states.all[state].at }

pub fn Report.page_at(self, state: Size) -> Id? { @states.all[state].page }

pub fn Report.first_focus(self) -> Focus? { @states.focus_at(@start) }

// Some run of keys leads from the start to this state.
pub spec fn Report.leads_to(self, state: Size) -> Bool {
  @start is some(start) and can_reach(@map, start, state)
}

// The focus can get here, and then can't get back to the start, with the starting page showing.
pub spec fn Report.strands(self, state: Size) -> Bool {
  state < @map.size()
    and @leads_to(state)
    and @start is some(start)
    and not can_reach(@map, state, start)
}

// The focus can get here, and back again.
pub spec fn Report.serves(self, state: Size) -> Bool { @leads_to(state) and not @strands(state) }

// Some run of keys leads to this control, whichever page is showing then.
pub spec fn Report.reaches(self, at: Size) -> Bool {
  any state, focus in @states.all { focus.at == at and @leads_to(state) }
}

pub spec fn Report.strands_on_some_page(self, at: Size) -> Bool {
  any state, focus in @states.all { focus.at == at and @strands(state) }
}

pub spec fn Report.serves_on_some_page(self, at: Size) -> Bool {
  any state, focus in @states.all { focus.at == at and @serves(state) }
}

// This control could take the focus, but no keys lead to it on any page.
pub spec fn Report.cuts_off(self, at: Size) -> Bool {
  at < @control_count() and @can_focus(at) and not @reaches(at)
}

// From where this page is entered, Tab alone gets to this control or to a member of its one-stop
// group. The page is still showing then, unless that's another page's tab.
pub spec fn Report.tabs_to(self, page: Id?, at: Size) -> Bool {
  at < @control_count() and @entrance(page) is some(entrance) and any other in 0..@control_count() {
    @states.landing(page, other) is some(state)
      and can_tab_to(@map, entrance, state)
      and (other == at or (@one_stops[at] is not none and @one_stops[other] == @one_stops[at]))
  }
}

// Keys can show this page, which has this control. Some keys lead to the control, on some page, but
// on this one Tab alone doesn't.
pub spec fn Report.skips(self, page: Id?, at: Size) -> Bool {
  @entrance(page) is not none
    and @states.all.has(Focus { page, at })
    and @reaches(at)
    and not @tabs_to(page, at)
}

// A run of this many keys leads from the start to this control, and no shorter one does, on any
// page.
pub spec fn Report.takes_exactly(self, at: Size, count: Int) -> Bool {
  @start is some(start)
    and (any keys: Route {
      keys.size == count and @control_at(@map.after(start, keys)) == at
    })
    and every keys: Route {
      keys.size >= count or @control_at(@map.after(start, keys)) != at
    }
}

pub fn Report.can_focus(self, at: Size) -> Bool {
  require at < @control_count()
  claim result == any state, focus in @states.all { focus.at == at and @map.can_focus[state] }

  @states.of_control[at].any(state => @map.can_focus[state])
}

// The fewest keys that lead to a control.
pub fn Report.route_to(self, at: Size) -> read Route? {
  claim match result {
    some(keys) => @reaches(at)
      and @takes_exactly(at, keys.size)
      and @start is some(start)
      and @control_at(@map.after(start, keys)) == at
    none => not @reaches(at)
  }

  nearest = try @states.of_control[at]
    .filter(state => @routes[state] is not none)
    .min_by(state => @routes[state]?.size else 0)
  @routes[nearest]
}

pub fn Report.keystrokes(self, at: Size) -> Size? {
  claim match result {
    some(count) => @reaches(at) and @takes_exactly(at, count)
    none => not @reaches(at)
  }

  @route_to(at)?.size
}

// The controls that could take the focus, but that no keys lead to.
pub fn Report.unreachable(self) -> List<Size> {
  claim every at: Size { result.has(at) == @cuts_off(at) }

  var found = List<Size>()
  for at in 0..@control_count() {
    if @can_focus(at) and @keystrokes(at) is none { found.push(at) }
  }

  found
}

// The start if this is its page, and otherwise the page's own tab. It's none if no keys show the
// page.
pub fn Report.entrance(self, page: Id?) -> Size? {
  claim if result is some(state) {
    state < @map.size() and @page_at(state) == page and @leads_to(state)
  }

  claim if @start is some(start) and @page_at(start) == page {
    result == start
  } else if result is some(state) {
    @states.opens[@control_at(state)] == page
  }

  start = try @start
  if @page_at(start) == page { return start }
  if page is none { return none }
  state = try @states.find(page, try @states.opens.find(page))
  if @routes[state] is none { none } else { state }
}

// The pages that keys can show.
pub fn Report.shown_pages(self) -> List<Id?> { @pages.filter(page => @entrance(page) is not none) }

// For each control, whether Tab alone lands on it from where this page is entered.
pub fn Report.tab_landings_on(self, page: Id?) -> List<Bool> {
  claim result.size == @control_count()
  claim every at, is_landed in result {
    is_landed
      == (@entrance(page) is some(entrance)
        and @states.landing(page, at) is some(state)
        and can_tab_to(@map, entrance, state))
  }

  entrance = @entrance(page) else return List.filled(@control_count(), false)
  landed = tab_landings(@map, entrance)
  List.filled_by(@control_count(), at => @states.landing(page, at) is some(state) and landed[state])
}

pub fn Report.skipped(self, page: Id? = none) -> List<Size> {
  claim every at: Size { result.has(at) == @skips(page, at) }

  if @entrance(page) is none { return [] }
  landed = @tab_landings_on(page)
  var entered = Set<Id>()
  for at, group in @one_stops {
    invariant every id: Id {
      entered.has(id) == any other in 0..at { landed[other] and @one_stops[other] == id }
    }

    if landed[at] and group is some(id) { entered.add(id) }
  }

  var found = List<Size>()
  for at, group in @one_stops {
    invariant every other: Size { found.has(other) == (other < at and @skips(page, other)) }

    is_covered = landed[at] or (group is some(id) and entered.has(id))
    if not is_covered and @states.find(page, at) is not none and @keystrokes(at) is not none {
      found.push(at)
    }
  }

  found
}

pub fn Report.is_stuck(self, state: Size) -> Bool {
  claim result == @strands(state)

  @traps.any(trap => trap.members.has(state))
}

pub fn Report.is_trapped(self, at: Size) -> Bool {
  claim result == @strands_on_some_page(at)

  @states.of_control[at].any(state => @is_stuck(state))
}

pub fn Report.is_usable(self, state: Size) -> Bool {
  claim result == @serves(state)

  @routes[state] is not none and not @is_stuck(state)
}

pub fn Report.is_usable_on(self, page: Id?, at: Size) -> Bool {
  @states.landing(page, at) is some(state) and @is_usable(state)
}

pub fn Report.is_usable_somewhere(self, at: Size) -> Bool {
  claim result == @serves_on_some_page(at)

  @states.of_control[at].any(state => @is_usable(state))
}
