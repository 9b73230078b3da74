// A design is all that the designer makes and saves: a panel's controls, its wires and its modes.
import json { Json }
import ./bounds { Bounds }
import ./keys { Key }

// Controls, groups, popups and modes all draw their ids from one series.
pub type Id = Int

pub table Kind | label: Str   | width: Int | height: Int {
  button       | "Button"     | 96         | 32
  checkbox     | "Checkbox"   | 176        | 24
  radio        | "Radio"      | 176        | 24
  field        | "Text field" | 176        | 32
  dropdown     | "Dropdown"   | 176        | 32
  slider       | "Slider"     | 208        | 24
  list         | "List"       | 176        | 96
  tab          | "Page tab"   | 96         | 32
}

// A control with no `popup` is on the panel itself. A page is known by the id of its tab, and a
// control with no `page` is shared by them all, or else is in a popup.
pub data Control {
  key id: Id,
  kind: Kind,
  label: Text,
  bounds: Bounds,
  group: Id? = none,
  popup: Id? = none,
  page: Id? = none,
}

// Whether it's there while this page is showing, or while none is.
pub fn Control.is_on(self, page: Id?) -> Bool { @page is none or @page == page }

// Tab stops only once in a group that `is_one_stop`, such as a set of radios or a toolbar. It
// enters at the member that's `chosen`, if there is one.
pub data Group { key id: Id, name: Text, is_one_stop: Bool = false, chosen: Id? = none }

pub data Popup { key id: Id, name: Text }

// `popup` is the modal popup that's open, and `start` is where the designer asked the focus to
// begin.
pub data Mode {
  key id: Id,
  name: Text,
  popup: Id? = none,
  start: Id? = none,
  disabled: List<Id> = [],
  hidden: List<Id> = [],
}

// A wire from a control to itself means that the key goes nowhere. A key may have several wires,
// and hand_wires.stet says which of them holds.
pub data Wire { from: Id, key: Key, to: Id }

// `wires` has only those that were set by hand, since the rest are guessed from the layout.
// `intended` has the backward jumps that the designer has accepted. `strip` is the group whose
// tabs have pages.
pub data Design {
  title: Text = "Settings",
  width: Int = 720,
  height: Int = 480,
  controls: List<Control>,
  groups: List<Group> = [],
  popups: List<Popup> = [],
  modes: List<Mode> = [Mode { id: 1, name: "Everyday" }],
  wires: List<Wire> = [],
  intended: List<Wire> = [],
  strip: Id? = none,
}

pub Design is Json

pub fn Design.position_of(self, id: Id) -> Size? {
  @controls.find_where(control => control.id == id)
}

// For the id of a control that's known to be there.
pub fn Design.position(self, id: Id) -> Size {
  @position_of(id) else panic("the design has that control")
}

pub fn Design.control(self, id: Id) -> edit Control? {
  @controls.first_where(control => control.id == id)
}

pub fn Design.mode(self, id: Id) -> edit Mode? { @modes.first_where(mode => mode.id == id) }

pub fn Design.popup(self, id: Id?) -> edit Popup? { @popups.first_where(popup => popup.id == id) }

pub fn Design.group(self, id: Id?) -> edit Group? { @groups.first_where(group => group.id == id) }

// These are never checked, so the mode's details and the notes warn of them.
pub fn Design.unopened_popups(self) -> List<Popup> {
  @popups.filter(popup => not @modes.any(mode => mode.popup == popup.id))
}

pub fn Design.is_one_stop(self, group: Id?) -> Bool { @group(group)?.is_one_stop else false }

// A control's group, if that's one Tab stop.
pub fn Design.one_stop_of(self, control: Control) -> Id? {
  if @is_one_stop(control.group) { control.group } else { none }
}

// The chosen member of a control's group, which may be that control.
pub fn Design.chosen_for(self, control: Control) -> Id? { @group(control.group)?.chosen }

pub fn Design.is_chosen(self, control: Control) -> Bool { @chosen_for(control) == control.id }

// Its group can have a chosen member. `mark_out_of_reach` says whether that can be this control.
pub fn Design.is_in_markable_group(self, control: Control) -> Bool {
  @is_one_stop(control.group) and not @is_in_strip(control)
}

// The position of the chosen member, if this control can't take the mark from it. That's when
// taking it would change a page that this control isn't on.
pub fn Design.mark_out_of_reach(self, control: Control) -> Size? {
  at = try @position_of(try @chosen_for(control))
  if control.page is none or @controls[at].page == control.page { none } else { at }
}

pub fn Design.members_of(self, group: Id) -> List<Id> {
  @controls.filter(control => control.group == group).map(control => control.id)
}

pub fn Design.is_in_strip(self, control: Control) -> Bool {
  @strip is not none and control.group == @strip
}

pub fn Design.has_page(self, page: Id) -> Bool {
  @controls.any(control => control.id == page and @is_in_strip(control))
}

// The page that a control is on, or that it's the tab of.
pub fn Design.home_of(self, control: Control) -> Id? {
  if @is_in_strip(control) { control.id } else { control.page }
}

pub fn Design.page_of(self, id: Id) -> Id? { @control(id)?.page }

// The panel without the other pages' controls, for drawing and for placing things.
pub fn Design.on_page(self, page: Id?) -> Design {
  Design { ..self, controls: @controls.filter(control => control.is_on(page)) }
}

// The positions of the controls that pass a test.
pub fn Design.positions_where(self, passes: fn(Control) -> Bool) -> List<Size> {
  claim every at in result { at < @controls.size and passes(@controls[at]) }
  claim every at, control in @controls {
    if passes(control) { result.has(at) }
  }

  var found = List<Size>()
  for at, control in @controls {
    if passes(control) { found.push(at) }
  }

  found
}

// A wire from a tab starts on that tab's page. One to a tab joins nothing, since it turns the page.
pub fn Design.joins_two_pages(self, wire: Wire) -> Bool {
  @control(wire.from) is some(from)
    and @home_of(from) is some(one)
    and @page_of(wire.to) is some(other)
    and one != other
}

pub spec fn Design.has_control(self, id: Id) -> Bool {
  any control in @controls { control.id == id }
}

pub spec fn Design.has_group(self, id: Id) -> Bool {
  any group in @groups { group.id == id }
}

pub spec fn Design.has_popup(self, id: Id) -> Bool {
  any popup in @popups { popup.id == id }
}

pub spec fn Design.has_mode(self, id: Id) -> Bool {
  any mode in @modes { mode.id == id }
}

// No two controls share an id, and every wire joins two controls.
pub spec fn Design.is_wired_up(self) -> Bool {
  @controls.all_distinct(control => control.id)
    and every wire in @wires { @has_control(wire.from) and @has_control(wire.to) }
}

pub fn Design.ids(self) -> List<Id> {
  @controls.map(control => control.id)
    + @groups.map(group => group.id)
    + @popups.map(popup => popup.id)
    + @modes.map(mode => mode.id)
}

pub fn Design.unused_id(self) -> Id {
  claim not (@has_control(result) or @has_group(result) or @has_popup(result) or @has_mode(result))

  used = Set.of(@ids())
  var id = 1
  while used.has(id) { id += 1 }
  id
}
