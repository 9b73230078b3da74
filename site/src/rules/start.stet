// Where a mode starts: on which page, and on which control.
import ./design { Design, Id, Mode }
import ./focus_map { FocusMap }
import ./soundness { has_sound_pages }
import ./states { Focus, States, may_rest }
import ./status { can_show, is_switched_off, may_have_focus, status_of }
import ./wiring { Wiring }

// If the mode names a control that may have the focus, the start is that one.
pub spec fn starts_as_asked(design: Design, mode: Mode, start: Focus?) -> Bool {
  every control in design.controls {
    if has_sound_pages(design) and control.id == mode.start and may_have_focus(control, mode) {
      start is some(focus) and design.controls[focus.at].id == control.id
    }
  }
}

// Unless that control has a page of its own, the page is the first that can show. If the mode names
// none that may have the focus, the start is the first in that page's reading order that may.
pub spec fn starts_first_otherwise(
  design: Design,
  wiring: Wiring,
  mode: Mode,
  start: Focus?,
) -> Bool {
  spec named = design.controls.first_where(
    control => control.id == mode.start and may_have_focus(control, mode)
  )
  spec page = first_that_can_show(wiring, mode)
  if has_sound_pages(design) {
    match named {
      some(control) => if design.home_of(control) is none { start?.page == page }
      none => if wiring.on(page)
            .reading_order()
            .first_where(
              at => design.controls[at].is_on(page) and may_rest(design, mode, Focus { page, at })
            )
          is some(at) {
        start == Focus { page, at }
      }
    }
  }
}

spec fn first_that_can_show(wiring: Wiring, mode: Mode) -> Id? {
  wiring.pages.first_where(
    each => each.page is not none and not is_switched_off(each.page, mode)
  )?.page
}

// It's none if there's no strip, or if no page can show.
pub fn first_page(design: Design, wiring: Wiring, mode: Mode) -> Id? {
  named = design.controls.first_where(
    control => control.id == mode.start and status_of(control, mode) == :enabled
  )
  if named is some(control) and design.home_of(control) is some(page) { return page }
  wiring.pages.first_where(each => each.page is not none and can_show(each.page, mode))?.page
}

pub fn first_state(
  design: Design,
  wiring: Wiring,
  mode: Mode,
  states: States,
  map: FocusMap,
) -> Size? {
  proved require states.are_of(design) and states.are_mapped_by(map, design, wiring, mode)
  claim match result {
    some(state) => state < map.size() and map.can_focus[state]
    none => every can_focus in map.can_focus { not can_focus }
  }

  claim starts_as_asked(design, mode, states.focus_at(result))
  claim starts_first_otherwise(design, wiring, mode, states.focus_at(result))

  page = first_page(design, wiring, mode)
  for at in design.positions_where(control => control.id == mode.start)
      + wiring.on(page).reading_order() {
    if states.find(page, at) is some(state) and map.can_focus[state] { return state }
  }

  map.can_focus.find(true)
}
