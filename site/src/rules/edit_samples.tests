// The edits of a design as values, for the tests that make many of them.
import ./control_edits
import ./design { Design, Id, Kind, Wire }
import ./group_edits
import ./hand_wires
import ./jumps
import ./keys { Key }
import ./mark_edits
import ./mode_edits { Setting }
import ./page_edits
import ./placing

// A step picks its controls and its mode by number, counting round those that there are. The last
// four kinds take ids instead, which may be of things that have gone.
pub type Step =
  | add(Kind)
  | remove(List<u8>)
  | duplicate(List<u8>)
  | move(List<u8>, i16, i16)
  | stretch(u8, i16, i16)
  | resize(i16, i16)
  | group(List<u8>)
  | wire(u8, Key, u8)
  | set(List<u8>, Setting)
  | add_mode
  | remove_mode
  | add_popup
  | add_page
  | add_to_page(Kind, u8)
  | move_to_page(List<u8>, u8?)
  | join_strip(List<u8>)
  | set_kind(u8, Kind)
  | choose(List<u8>)
  | unchoose(List<u8>)
  | set_one_stop(u8, Bool)
  | regroup(List<u8>, u8)
  | set_group(List<u8>, u8?)
  | set_start(u8?)
  | open_popup(u8?)
  | intend(u8, Key, u8)

fn picked(design: Design, picks: [u8]) -> List<Id> {
  if design.controls.is_empty() { return [] }
  picks[..min(picks.size, 4)].map(pick => design.controls[Int(pick) % design.controls.size].id)
}

fn picked_page(design: Design, pick: u8?) -> Id? {
  tabs = design.members_of(try design.strip)
  tabs[Int(try pick) % tabs.size]
}

fn picked_group(design: Design, pick: u8) -> Id? {
  design.groups.get(Int(pick) % (design.groups.size + 1))?.id
}

pub fn take_step(edit design: Design, mode_number: u8, step: Step) {
  at = Int(mode_number) % design.modes.size
  (before, mode) = (copy design, copy design.modes[at])
  match step {
    :add(kind) => _ = control_edits.add_control(edit design, kind, mode.popup)
    :remove(picks) => control_edits.remove_controls(edit design, picked(before, picks))
    :duplicate(picks) => _ = control_edits.duplicate(edit design, picked(before, picks))
    :move(picks, across, down) => placing.move(edit design, picked(before, picks), across, down)
    :stretch(pick, across, down) => for id in picked(before, [pick]) {
      placing.stretch(edit design, id, across, down)
    }
    :resize(width, height) => placing.resize_panel(edit design, width, height)
    :group(picks) => group_edits.make_group(edit design, picked(before, picks))
    :wire(from, key, to) => if picked(before, [from, to]) is [source, target] {
      hand_wires.set(edit design, source, key, target)
    }
    :set(picks, setting) =>
      mode_edits.set_controls(edit design, mode.id, picked(before, picks), setting)
    :add_mode => _ = mode_edits.add_mode(edit design, mode.id)
    :remove_mode => mode_edits.remove_mode(edit design, mode.id)
    :add_popup => _ = mode_edits.add_popup(edit design, mode.id)
    :add_page => _ = page_edits.add_page(edit design)
    :add_to_page(kind, page) =>
      _ = control_edits.add_control(edit design, kind, mode.popup, page: picked_page(before, page))
    :move_to_page(picks, page) =>
      page_edits.move_to_page(edit design, picked(before, picks), picked_page(before, page))
    :join_strip(picks) => page_edits.join_strip(edit design, picked(before, picks))
    :set_kind(pick, kind) => for id in picked(before, [pick]) {
      control_edits.set_kind(edit design, id, kind)
    }
    :choose(picks) => for id in picked(before, picks) { mark_edits.choose(edit design, id) }
    :unchoose(picks) => mark_edits.unchoose(edit design, picked(before, picks))
    :set_one_stop(pick, is_one_stop) => if picked_group(before, pick) is some(id) {
      group_edits.set_one_stop(edit design, id, is_one_stop)
    }
    :regroup(picks, pick) =>
      group_edits.set_group(edit design, picked(before, picks), picked_group(before, pick))
    :set_group(picks, id) =>
      group_edits.set_group(edit design, picked(before, picks), id.map(n => Int(n)))
    :set_start(id) => mode_edits.set_start(edit design, mode.id, id.map(n => Int(n)))
    :open_popup(id) => mode_edits.open_popup(edit design, mode.id, id.map(n => Int(n)))
    :intend(from, key, to) => jumps.mark_intended(edit design, Wire { from, key, to })
  }
}

// Edits of the control at this position, and one that adds another to its page. `group` is one for
// it to join.
pub fn steps_for(design: Design, at: Size, group: Id) -> List<Step> {
  pick = u8(at)
  tabs = design.members_of(design.strip else panic("the design has pages"))
  page = tabs.find_where(tab => tab == design.controls[at].page)
  [
    :choose([pick]),
    :unchoose([pick]),
    :remove([pick]),
    :duplicate([pick]),
    if page is some(number) { :add_to_page(:list, u8(number)) } else { :add(:list) },
    :move([pick], 200, -64),
    :set_kind(pick, :list),
    :group([pick]),
    :set_group([pick], none),
    :set_group([pick], u8(group)),
  ]
}
