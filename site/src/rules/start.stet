// Where a mode starts: on which page, and on which control.
import ./design { Control, Design, Id, Mode }
import ./focus_map { FocusMap }
import ./states { Focus, States, may_rest }
import ./status { can_show, is_switched_off, may_have_focus, status_of }
import ./wiring { Wiring }

// If the mode names a control that may have the focus, the start is that one.
pub spec fn starts_as_asked(design: Design, mode: Mode, start: Focus?) -> Bool {
  every control in design.controls {
    if control.id == mode.start and may_have_focus(control, mode) {
      start is some(focus) and design.controls.get(focus.at)?.id == control.id
    }
  }
}

// Unless that control has a page of its own, the page is the first that can show. If the mode names
// none that may have the focus, the start is the first in that page's reading order that may, or
// the chosen member of that one's group if it may too.
pub spec fn starts_first_otherwise(
  design: Design,
  wiring: Wiring,
  mode: Mode,
  start: Focus?,
) -> Bool {
  spec page = first_that_can_show(wiring, mode)
  match named_by(design, mode) {
    some(control) => if design.home_of(control) is none {
      start is some(focus) and focus.page == page
    }
    none => wiring.find(page) is some(own)
      and if own.reading_order().first_where(at => may_start(design, mode, page, at))
          is some(first) {
            start == Focus { page, at: chosen_beside(design, mode, page, first) else first }
          }
  }
}

spec fn chosen_beside(design: Design, mode: Mode, page: Id?, first: Size) -> Size? {
  chosen = design.group(design.controls.get(first)?.group)?.chosen
  at = try design.controls.find_where(control => control.id == chosen)
  if may_start(design, mode, page, at) { at } else { none }
}

spec fn named_by(design: Design, mode: Mode) -> Control? {
  design.controls.first_where(control => control.id == mode.start and may_have_focus(control, mode))
}

spec fn first_that_can_show(wiring: Wiring, mode: Mode) -> Id? {
  wiring.pages.first_where(
    each => each.page is not none and not is_switched_off(each.page, mode)
  )?.page
}

spec fn may_start(design: Design, mode: Mode, page: Id?, at: Size) -> Bool {
  design.controls.get(at) is some(control)
    and control.is_on(page)
    and may_rest(design, mode, Focus { page, at })
}

// It's none if there's no strip, or if no page can show.
pub fn first_page(design: Design, wiring: Wiring, mode: Mode) -> Id? {
  claim result
    == if named_by(design, mode) is some(control) and design.home_of(control) is some(page) {
      some(page)
    } else {
      first_that_can_show(wiring, mode)
    }

  claim not is_switched_off(result, mode)
  claim if wiring.suits(design) and result is some(page) { design.has_page(page) }

  named = design.controls.first_where(
    control => control.id == mode.start and status_of(control, mode) == :enabled
  )
  if named is some(control) and design.home_of(control) is some(page) { return page }
  wiring.pages.first_where(each => each.page is not none and can_show(each.page, mode))?.page
}

pub fn first_state(
  design: Design,
  wiring: Wiring,
  mode: Mode,
  states: States,
  map: FocusMap,
) -> Size? {
  proved require states.are_of(design) and states.are_mapped_by(map, design, wiring, mode)
  claim match result {
    some(state) => state < map.size() and map.can_focus[state]
    none => every can_focus in map.can_focus { not can_focus }
  }

  claim if wiring.suits(design) { starts_as_asked(design, mode, states.focus_at(result)) }
  claim if wiring.suits(design) {
    starts_first_otherwise(design, wiring, mode, states.focus_at(result))
  }

  page = first_page(design, wiring, mode)
  order = wiring.on(page).reading_order()
  asked = design.positions_where(control => control.id == mode.start)
  prove if wiring.suits(design) and named_by(design, mode) is not none {
    any at in asked { may_start(design, mode, page, at) }
  }

  if first_to_focus(design, wiring, mode, states, map, page, asked) is some(state) { return state }
  first = first_to_focus(design, wiring, mode, states, map, page, order)
    else return map.can_focus.find(true)
  id = design.chosen_for(design.controls[states.all[first].at]) else return first
  chosen = design.position_of(id) else return first
  first_to_focus(design, wiring, mode, states, map, page, [chosen]) else first
}

// The state of the first of these controls that can take the focus on this page.
fn first_to_focus(
  design: Design,
  wiring: Wiring,
  mode: Mode,
  states: States,
  map: FocusMap,
  page: Id?,
  controls: [Size],
) -> Size? {
  proved require states.are_of(design) and states.are_mapped_by(map, design, wiring, mode)
  claim if result is some(state) { state < map.size() and map.can_focus[state] }
  claim if page is not some(tab) or design.has_page(tab) {
    match controls.first_where(at => may_start(design, mode, page, at)) {
      some(at) => states.focus_at(result) == Focus { page, at }
      none => result is none
    }
  }

  for done, at in controls {
    invariant if page is not some(tab) or design.has_page(tab) {
      every earlier in controls[..done] { not may_start(design, mode, page, earlier) }
    }

    if states.find(page, at) is some(state) and map.can_focus[state] { return state }
  }

  none
}
