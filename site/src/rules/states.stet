// Where the keys lead depends on the control that has the focus and on the page that's showing. So
// the searches go over these pairs, which are called states, and are known by their positions in a
// list. With no strip, each control has one state, at its own position.
import ./design { Control, Design, Id, Mode }
import ./focus_map { FocusMap, Wires }
import ./keys { Key }
import ./soundness { has_sound_pages }
import ./status { can_show, is_switched_off, may_have_focus, status_of }
import ./wiring { Wiring }

pub data Focus { page: Id?, at: Size }

// `of_control` has each control's states, and `opens` has its page if it's a tab of the strip.
pub type States {
  pub readonly all: List<Focus>,
  pub readonly of_control: List<List<Size>>,
  pub readonly opens: List<Id?>,
}
  claim @opens.size == @of_control.size
  claim every later in 0..@all.size {
    every earlier in 0..later { @all[earlier] != @all[later] }
  }
  claim every state, focus in @all {
    focus.at < @of_control.size and @of_control[focus.at].has(state)
  }
  claim every at, own in @of_control {
    every state in own { state < @all.size and @all[state].at == at }
  }

pub fn States.of(design: Design) -> States {
  claim result.are_of(design)

  opens: List<Id?> = design.controls.map(control => if design.is_in_strip(control) {
    some(control.id)
  } else {
    none
  })

  every_page = pages_among(opens)
  var all = List<Focus>(), of_control = List<List<Size>>()
  for at, control in design.controls {
    invariant of_control.size == at
    invariant every state, focus in all {
      focus.at < at
        and of_control[focus.at].has(state)
        and design.controls[focus.at].is_on(focus.page)
    }

    invariant every done in 0..at { has_states(all, opens, design.controls[done], done) }

    pages: List<Id?> = if control.page is none { copy every_page } else { [control.page] }
    first = all.size
    all.append(pages.map(page => Focus { page, at }))
    of_control.push(List.filled_by(pages.size, place => first + place))
    prove every state in first..all.size { of_control[at][state - first] == state }
    prove every page in pages { all.has(Focus { page, at }) }
  }

  States { all, of_control, opens }
}

// No page comes first, and then each that a tab opens.
fn pages_among(opens: [Id?]) -> List<Id?> {
  claim every page: Id? { result.has(page) == (page is none or opens.has(page)) }
  claim every later in 0..result.size {
    every earlier in 0..later { result[earlier] != result[later] }
  }

  var pages: List<Id?> = [none]
  for page in opens {
    if not pages.has(page) { pages.push(page) }
  }

  pages
}

spec fn has_states(all: [Focus], opens: [Id?], control: Control, at: Size) -> Bool {
  all.has(Focus { page: control.page, at }) and every page in opens {
    if control.is_on(page) { all.has(Focus { page, at }) }
  }
}

// A control has a state for each page that it's on, and for no other.
pub spec fn States.are_of(self, design: Design) -> Bool {
  @opens.size == design.controls.size
    and (every focus in @all { design.controls[focus.at].is_on(focus.page) })
    and every at, control in design.controls {
      @opens[at] == (if design.is_in_strip(control) { some(control.id) } else { none })
        and has_states(@all, @opens, control, at)
    }
}

pub fn States.focus_at(self, state: Size?) -> Focus? { @all[try state] }

// It's none if the control is on another page.
pub fn States.find(self, page: Id?, at: Size) -> Size? {
  require at < @of_control.size
  claim match result {
    some(state) => state < @all.size and @all[state] == Focus { page, at }
    none => not @all.has(Focus { page, at })
  }

  @of_control[at].first_where(state => @all[state].page == page)
}

// Whether landing on a control takes the focus off this page.
pub fn States.leaves(self, page: Id?, at: Size) -> Bool {
  @opens[at] is not none and @opens[at] != page
}

// The state after landing on a control while this page is showing. A tab brings its own page.
pub fn States.landing(self, page: Id?, at: Size) -> Size? {
  require at < @of_control.size

  @find(if @opens[at] is some(own) { own } else { page }, at)
}

pub fn States.map(self, design: Design, wiring: Wiring, mode: Mode) -> FocusMap {
  proved require @are_of(design)
  claim @are_mapped_by(result, design, wiring, mode)

  is_enabled = design.controls.map(control => status_of(control, mode) == :enabled)
  can_focus = @all.map(
    focus => is_enabled[focus.at]
      and can_show(focus.page, mode)
      and not @leaves(focus.page, focus.at)
  )

  FocusMap(@all.map(focus => @wires_from(focus, wiring, is_enabled)), can_focus)
}

// Passing over a tab doesn't show its page.
fn States.wires_from(self, focus: Focus, wiring: Wiring, is_enabled: [Bool]) -> Wires {
  claim wiring.find(focus.page) is some(own) and focus.at < own.wires.size and every slot in 0..6 {
    spec to = own.wires[focus.at][slot]
    to < is_enabled.size
      and to < @opens.size
      and result[slot] < @all.size
      and @all[result[slot]] == Focus {
        page: if is_enabled[to] and @opens[to] is not none { @opens[to] } else { focus.page },
        at: to,
      }
  }

  targets = wiring.on(focus.page).wires[focus.at]
  var wires: Wires = [0; 6]
  for slot, to in targets {
    state = if is_enabled[to] { @landing(focus.page, to) } else { @find(focus.page, to) }
    wires[slot] = state else panic("no wire joins two pages")
  }

  wires
}

// The map follows each page's wires, and lets the focus be just where it may.
pub spec fn States.are_mapped_by(
  self,
  map: FocusMap,
  design: Design,
  wiring: Wiring,
  mode: Mode,
) -> Bool {
  map.size() == @all.size and every state, focus in @all {
    map.can_focus[state] == may_rest(design, mode, focus) and every key: Key {
      follows_wire(design, wiring, mode, focus, key, @all[map.wire(state, key)])
    }
  }
}

// The page can show, the control may have the focus, and if it's a tab then this is its page.
pub spec fn may_rest(design: Design, mode: Mode, focus: Focus) -> Bool {
  design.controls.get(focus.at) is some(control)
    and not is_switched_off(focus.page, mode)
    and may_have_focus(control, mode)
    and if design.is_in_strip(control) { focus.page == control.id }
}

// The page only changes at a tab that may have the focus.
spec fn follows_wire(
  design: Design,
  wiring: Wiring,
  mode: Mode,
  from: Focus,
  key: Key,
  to: Focus,
) -> Bool {
  wiring.find(from.page) is some(own)
    and from.at < own.wires.size
    and own.wires[from.at][Int(key)] == to.at
    and design.controls.get(to.at) is some(control)
    and to.page
      == if design.is_in_strip(control) and may_have_focus(control, mode) {
        some(control.id)
      } else {
        from.page
      }
}

// A control can take the focus on some page just when the mode lets it.
pub proof fn nothing_else_is_barred(
  states: States,
  map: FocusMap,
  design: Design,
  wiring: Wiring,
  mode: Mode,
  at: Size,
) {
  require states.are_of(design) and states.are_mapped_by(map, design, wiring, mode)
  require has_sound_pages(design) and at < design.controls.size
  claim may_have_focus(design.controls[at], mode)
    == any state, focus in states.all { focus.at == at and map.can_focus[state] }

  spec home = Focus { page: design.home_of(design.controls[at]), at }
  prove states.all.has(home)
}

// A key only changes the page by landing on a tab, and then it's to that tab's page.
pub proof fn only_a_tab_turns_the_page(
  states: States,
  map: FocusMap,
  design: Design,
  wiring: Wiring,
  mode: Mode,
  from: Size,
  key: Key,
) {
  require states.are_mapped_by(map, design, wiring, mode) and from < map.size()
  claim keeps_page_or_opens_its_own(design, states.all[from], states.all[map.press(from, key)])

  prove every hops in 0..=map.size() {
    if map.passes_over(from, key, hops - 1) {
      keeps_page_or_opens_its_own(design, states.all[from], states.all[map.along(from, key, hops)])
    }
  } by {
    if hops >= 1 and map.passes_over(from, key, hops - 1) {
      passing_keeps_page(states, map, design, wiring, mode, from, key, hops - 1)
    }
  }
}

spec fn keeps_page_or_opens_its_own(design: Design, from: Focus, to: Focus) -> Bool {
  to.page == from.page
    or (design.controls.get(to.at) is some(tab) and design.is_in_strip(tab) and to.page == tab.id)
}

proof fn passing_keeps_page(
  states: States,
  map: FocusMap,
  design: Design,
  wiring: Wiring,
  mode: Mode,
  from: Size,
  key: Key,
  hops: Int,
) {
  require states.are_mapped_by(map, design, wiring, mode) and from < map.size()
  require hops >= 0 and map.passes_over(from, key, hops)
  claim states.all[map.along(from, key, hops)].page == states.all[from].page

  if hops > 0 {
    passing_keeps_page(states, map, design, wiring, mode, from, key, hops - 1)
  }
}
