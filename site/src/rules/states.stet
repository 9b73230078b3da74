// Where the keys lead depends on the control that has the focus and on the page that's showing. So
// the searches go over these pairs, which are called states, and are known by their positions in a
// list. With no strip, each control has one state, at its own position.
import ./design { Design, Id, Mode }
import ./focus_map { FocusMap, Wires }
import ./keys { Key }
import ./status { can_show, is_switched_off, may_have_focus, status_of }
import ./wiring { Wiring }

pub data Focus { page: Id?, at: Size }

// `of_control` has each control's states, and `opens` has its page if it's a tab of the strip.
pub type States {
  pub readonly all: List<Focus>,
  pub readonly of_control: List<List<Size>>,
  pub readonly opens: List<Id?>,
}
  claim @opens.size == @of_control.size
  claim every state, focus in @all {
    focus.at < @of_control.size and @of_control[focus.at].has(state)
  }
  claim every at, own in @of_control {
    every state in own { state < @all.size and @all[state].at == at }
  }

pub fn States.of(design: Design) -> States {
  claim result.are_of(design)

  opens: List<Id?> = design.controls.map(control => if design.is_in_strip(control) {
    some(control.id)
  } else {
    none
  })

  every_page: List<Id?> = [none] + opens.filter(page => page is not none)
  var all = List<Focus>(), of_control = List<List<Size>>()
  for at, control in design.controls {
    pages: List<Id?> = if control.page is none { copy every_page } else { [control.page] }
    var own = List<Size>()
    for page in pages {
      own.push(all.size)
      all.push(Focus { page, at })
    }

    of_control.push(own)
  }

  States { all, of_control, opens }
}

// A control has a state for each page that it's on, and for no other.
pub spec fn States.are_of(self, design: Design) -> Bool {
  @opens.size == design.controls.size
    and (every focus in @all { design.controls[focus.at].is_on(focus.page) })
    and every at, control in design.controls {
      @opens[at] == (if design.is_in_strip(control) { some(control.id) } else { none })
        and @all.has(Focus { page: control.page, at })
        and every page in @opens {
          if control.is_on(page) { @all.has(Focus { page, at }) }
        }
    }
}

pub fn States.focus_at(self, state: Size?) -> Focus? { @all[try state] }

// It's none if the control is on another page.
pub fn States.find(self, page: Id?, at: Size) -> Size? {
  require at < @of_control.size
  claim match result {
    some(state) => state < @all.size and @all[state] == Focus { page, at }
    none => not @all.has(Focus { page, at })
  }

  @of_control[at].first_where(state => @all[state].page == page)
}

// Whether landing on a control takes the focus off this page.
pub fn States.leaves(self, page: Id?, at: Size) -> Bool {
  @opens[at] is not none and @opens[at] != page
}

// The state after landing on a control while this page is showing. A tab brings its own page.
pub fn States.landing(self, page: Id?, at: Size) -> Size? {
  require at < @of_control.size

  @find(if @opens[at] is some(own) { own } else { page }, at)
}

pub fn States.map(self, design: Design, wiring: Wiring, mode: Mode) -> FocusMap {
  proved require @are_of(design)
  claim @are_mapped_by(result, design, wiring, mode)

  is_enabled = design.controls.map(control => status_of(control, mode) == :enabled)
  can_focus = @all.map(
    focus => is_enabled[focus.at]
      and can_show(focus.page, mode)
      and not @leaves(focus.page, focus.at)
  )

  FocusMap(@all.map(focus => @wires_from(focus, wiring, is_enabled)), can_focus)
}

// Passing over a tab doesn't show its page.
fn States.wires_from(self, focus: Focus, wiring: Wiring, is_enabled: [Bool]) -> Wires {
  var wires = copy wiring.on(focus.page).wires[focus.at]
  for edit to in wires {
    state = if is_enabled[to] { @landing(focus.page, to) } else { @find(focus.page, to) }
    to = state else panic("no wire joins two pages")
  }

  wires
}

// The map follows each page's wires, and lets the focus be just where it may.
pub spec fn States.are_mapped_by(
  self,
  map: FocusMap,
  design: Design,
  wiring: Wiring,
  mode: Mode,
) -> Bool {
  map.size() == @all.size and every state, focus in @all {
    map.can_focus[state] == may_rest(design, mode, focus) and every key: Key {
      @all[map.wire(state, key)] == one_wire_on(design, wiring, mode, focus, key)
    }
  }
}

// The page can show, the control may have the focus, and if it's a tab then this is its page.
pub spec fn may_rest(design: Design, mode: Mode, focus: Focus) -> Bool {
  spec control = design.controls[focus.at]
  not is_switched_off(focus.page, mode)
    and may_have_focus(control, mode)
    and if design.is_in_strip(control) { focus.page == control.id }
}

// The page only changes at a tab that may have the focus.
spec fn one_wire_on(design: Design, wiring: Wiring, mode: Mode, focus: Focus, key: Key) -> Focus {
  spec at = wiring.on(focus.page).wires[focus.at][Int(key)]
  spec control = design.controls[at]
  if design.is_in_strip(control) and may_have_focus(control, mode) {
    Focus { page: control.id, at }
  } else {
    Focus { page: focus.page, at }
  }
}
