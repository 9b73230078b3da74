// Changes to a design's controls, groups and wires.
import ./design { Control, Design, Group, Id, Kind, Wire }
import ./guesses { Layout, other_marks_have_no_say }
import ./placing
import ./scene { differ_only_in_marks }
import ./soundness {
  has_sound_marks, has_sound_pages, has_unique_ids, is_well_formed, names_only_what_exists, suits,
}

// Every change that the page makes goes through here. The claim is proved for each function that's
// passed, so a new edit can't be released until it's known to keep the design readable.
pub fn make<R: Owned>(edit design: Design, change: fn(edit Design) -> R) -> R {
  claim if is_well_formed(old design) { is_well_formed(design) }

  change(edit design)
}

// It goes on the panel itself if the popup has gone, and is shared if the page has.
pub fn add_control(edit design: Design, kind: Kind, popup: Id?, page: Id? = none) -> Id {
  claim if is_well_formed(old design) { is_well_formed(design) }

  id = design.unused_id()
  label = numbered(kind.label, design.controls.map(control => control.label))
  home = if popup is none and page is some(tab) and design.has_page(tab) { page } else { none }
  bounds = placing.free_place(design.on_page(home), popup, kind.width, kind.height)
  design.controls.push(Control {
    id,
    kind,
    label,
    bounds,
    popup: design.popup(popup)?.id,
    page: home,
  })

  id
}

// The first of "Button 1", "Button 2" and so on that isn't taken.
pub fn numbered(noun: Str, taken: [Text]) -> Text {
  var number = 1
  while taken.has("{noun} {number}") { number += 1 }
  "{noun} {number}"
}

// The copies go below the originals, in the same groups, on the same pages and with the same states
// in each mode.
pub fn duplicate(edit design: Design, ids: [Id]) -> List<Id> {
  claim if is_well_formed(old design) { is_well_formed(design) }

  var copies = List<Id>()
  for original in design.controls.filter(control => ids.has(control.id)) {
    invariant if is_well_formed(old design) { is_well_formed(design) }
    invariant every control in (old design).controls { design.controls.has(control) }

    id = design.unused_id()
    label = numbered(original.kind.label, design.controls.map(control => control.label))
    design.controls.push(Control { ..original, id, label })
    copies.push(id)
    prove if is_well_formed(old design) { has_unique_ids(design) }
    prove if is_well_formed(old design) { names_only_what_exists(design) }
    prove if is_well_formed(old design) { has_sound_pages(design) and has_sound_marks(design) }
    for edit mode in design.modes {
      if mode.disabled.has(original.id) { mode.disabled.push(id) }
      if mode.hidden.has(original.id) { mode.hidden.push(id) }
    }
  }

  height = placing.bounds_of(design, copies)?.height else 0
  placing.move(edit design, copies, 0, height + 2 * placing.grid)
  copies
}

// A tab takes its page's controls with it. A wire that led to one of them goes back to being
// guessed.
pub fn remove_controls(edit design: Design, picked: [Id]) {
  claim if is_well_formed(old design) { is_well_formed(design) }

  ids = design.controls
    .filter(control => picked.has(control.id) or (control.page is some(page) and picked.has(page)))
    .map(control => control.id)

  unchoose(edit design, ids)
  spec unmarked = design
  design.controls.retain(control => not ids.has(control.id))
  design.wires.retain(wire => not ids.has(wire.from) and not ids.has(wire.to))
  design.intended.retain(wire => not ids.has(wire.from) and not ids.has(wire.to))
  spec before = design
  for done, edit mode in design.modes {
    invariant if is_well_formed(old design) {
      every at in 0..done { suits(design.modes[at], before) }
    }

    mode.disabled.retain(id => not ids.has(id))
    mode.hidden.retain(id => not ids.has(id))
    if mode.start is some(start) and ids.has(start) { mode.start = none }
  }

  prove if is_well_formed(old design) { has_unique_ids(design) }
  prove if is_well_formed(old design) { names_only_what_exists(design) }
  proof pages_outlast_removal(unmarked, design, ids)
  drop_empty_frames(edit design)
}

// The pages stay sound if no tab goes without its page's controls.
proof fn pages_outlast_removal(was: Design, now: Design, ids: [Id]) {
  require now.controls == was.controls.filter(control => not ids.has(control.id))
  require now.groups == was.groups and now.strip == was.strip
  require every wire in now.wires { was.wires.has(wire) }
  require if is_well_formed(was) {
    every control in was.controls {
      if control.page is some(page) and ids.has(page) { ids.has(control.id) }
    }
  }

  claim if is_well_formed(was) {
    has_sound_pages(now) and every wire in now.wires { not now.joins_two_pages(wire) }
  }

  if not is_well_formed(was) { return }

  prove every page: Id {
    if was.has_page(page) and not ids.has(page) { now.has_page(page) }
  }

  prove every control in was.controls { was.page_of(control.id) == control.page }
}

// A new group of nothing but radios, or nothing but page tabs, is one Tab stop.
pub fn make_group(edit design: Design, ids: [Id]) {
  claim if is_well_formed(old design) { is_well_formed(design) }

  kinds = design.controls
    .filter(control => ids.has(control.id) and not design.is_in_strip(control))
    .map(control => control.kind)
  if kinds.is_empty() { return }
  is_one_stop = kinds.all(kind => kind == :radio) or kinds.all(kind => kind == :tab)
  id = design.unused_id()
  name = numbered("Group", design.groups.map(group => group.name))
  design.groups.push(Group { id, name, is_one_stop })
  set_group(edit design, ids, id)
}

// No tab leaves the strip, since its page would be lost. To join it, see `page_edits`.
pub fn set_group(edit design: Design, ids: [Id], group: Id?) {
  claim if is_well_formed(old design) { is_well_formed(design) }

  strip = copy design.strip
  if group is not none and (design.group(group) is none or group == strip) { return }
  staying = design.group(group)?.chosen
  unchoose(edit design, ids.filter(id => id != staying))
  for edit control in design.controls {
    if ids.has(control.id) and (strip is none or control.group != strip) { control.group = group }
  }

  drop_empty_frames(edit design)
}

// The strip stays one Tab stop.
pub fn set_one_stop(edit design: Design, id: Id, is_one_stop: Bool) {
  claim if is_well_formed(old design) { is_well_formed(design) }

  if design.strip == id { return }
  if edit design.group(id) is some(group) {
    group.is_one_stop = is_one_stop
    if not is_one_stop { group.chosen = none }
  }
}

// Moves its group's mark to this control, if it can have one.
pub fn choose(edit design: Design, id: Id) {
  claim differ_only_in_marks(old design, design)

  // A page's control only takes the mark from a member on that page.
  claim if is_well_formed(old design)
      and (old design).control(id) is some(control)
      and (old design).can_have_mark(control) {
    design.is_chosen(control)
      == (control.page is none or every other in (old design).controls {
        if other.group == control.group and (old design).is_chosen(other) {
          other.page == control.page
        }
      })
  }

  // It changes no guess on a page that doesn't have this control.
  claim every page: Id? {
    if is_well_formed(old design)
        and not (old design).controls.any(control => control.id == id and control.is_on(page))
        and Layout.of(old design, page).guesses() returns was
        and Layout.of(design, page).guesses() returns now {
      now == was
    }
  }

  claim if is_well_formed(old design) { is_well_formed(design) }

  control = copy design.control(id) else return
  if not design.can_have_mark(control) or design.mark_out_of_reach(control) is not none { return }
  if edit design.group(control.group) is some(group) { group.chosen = id }
  proof other_marks_have_no_say(old design, design)
}

// Takes the mark off any of these controls that has it.
pub fn unchoose(edit design: Design, ids: [Id]) {
  claim differ_only_in_marks(old design, design)
  claim every at, group in (old design).groups {
    design.groups[at].chosen
      == if group.chosen is some(id) and ids.has(id) { none } else { group.chosen }
  }

  // It changes no guess on a page that has none of them.
  claim every page: Id? {
    if is_well_formed(old design)
        and not (old design).controls.any(control => ids.has(control.id) and control.is_on(page))
        and Layout.of(old design, page).guesses() returns was
        and Layout.of(design, page).guesses() returns now {
      now == was
    }
  }

  claim if is_well_formed(old design) { is_well_formed(design) }

  for edit group in design.groups {
    if group.chosen is some(id) and ids.has(id) { group.chosen = none }
  }

  proof other_marks_have_no_say(old design, design)
}

// A tab of the strip stays a tab.
pub fn set_kind(edit design: Design, id: Id, kind: Kind) {
  claim if is_well_formed(old design) { is_well_formed(design) }

  if design.has_page(id) { return }
  if edit design.control(id) is some(control) { control.kind = kind }
}

// Stops a jump from being reported.
pub fn mark_intended(edit design: Design, jump: Wire) {
  claim if is_well_formed(old design) { is_well_formed(design) }

  if design.control(jump.from) is none or design.control(jump.to) is none { return }
  design.intended.push(jump)
}

// A group, the strip or a popup goes with its last control.
pub fn drop_empty_frames(edit design: Design) {
  claim if is_well_formed(old design) { is_well_formed(design) }

  design.groups.retain(group => design.controls.any(control => control.group == group.id))
  if design.group(design.strip) is none { design.strip = none }
  design.popups.retain(popup => design.controls.any(control => control.popup == popup.id))
  for edit mode in design.modes {
    if not design.popups.any(popup => popup.id == mode.popup) { mode.popup = none }
  }
}
