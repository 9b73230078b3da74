import ./control_edits
import ./design { Kind, Popup, Wire }
import ./examples { backup_settings }
import ./group_edits
import ./hand_wires
import ./jumps
import ./keys { Key }
import ./mark_edits
import ./mode_edits { Setting }
import ./page_edits
import ./page_samples { dialog, flat_dialog, general, host, manual_proxy, network, ok, phone }
import ./sample_checks { checkups_of }

test "a design reads back as it was written" {
  expect read(write(backup_settings())) == backup_settings()
}

test "other JSON isn't taken for an empty design" {
  expect read(each("", `{}`, "[]", `{"name":"parcel"}`)) is none
}

test "a design that makes no sense is refused" {
  text = write(backup_settings())
  for (good, bad) in [
    (`"id":2,`, `"id":1,`),
    (`"x":56`, `"x":9223372036854775807`),
    (`"width":256`, `"width":-1`),
    (`"height":480`, `"height":300`),
    (`"to":10`, `"to":99`),
    (`"group":31`, `"group":41`),
    (`"popup":41`, `"popup":31`),
    (`"start":17`, `"start":99`),
    (`"disabled":[12]`, `"disabled":[99]`),
    (`"hidden":[10,`, `"hidden":[99,`),
    (`"intended":[]`, `"intended":[{"from":99,"key":"tab","to":1}]`),
  ] {
    expect text.contains(good) and read(text.replace(good, bad)) is none
  }

  expect read(write(Design { controls: [], modes: [] })) is none
}

test "pages read back, and a panel with none is written as it always was" {
  expect read(write(dialog())) == dialog()
  text = write(flat_dialog())
  expect read(text) == flat_dialog() and not text.contains(`"page"`) and not text.contains("strip")
}

test "pages that make no sense are refused" {
  text = write(Design { ..dialog(), popups: [Popup { id: 20, name: "" }] })
  expect read(text) is not none
  for (good, bad) in [
    (`"strip":10`, `"strip":99`),
    (`,"strip":10`, ""),
    (`"is_one_stop":true`, `"is_one_stop":false`),
    (`"kind":"tab"`, `"kind":"button"`),
    (`"group":10`, `"group":10,"popup":20`),
    (`"group":10`, `"group":10,"page":100`),
    (`"page":102`, `"page":103`),
    (`"page":102`, `"page":102,"popup":20`),
  ] {
    expect text.contains(good) and read(text.replace(good, bad)) is none
  }

  expect read(write(dialog(wires: [(host, :tab, phone)]))) is none
}

test "a tab's wire into another tab's page is left out, and the tab's other wires are kept" {
  kept = [
    (network, Key.tab, host),
    (network, :tab, ok),
    (network, :up, general),
    (host, :up, general),
  ]
  expect read(write(dialog(wires: kept + [(network, :tab, phone)]))) == dialog(wires: kept)
}

test "a mark reads back, and a panel with none is written as it always was" {
  expect read(write(dialog(chosen: manual_proxy))) == dialog(chosen: manual_proxy)
  expect not write(dialog()).contains("chosen")
}

test "a mark that makes no sense is refused" {
  text = write(dialog(chosen: manual_proxy))
  for (good, bad) in [
    (`"chosen":113`, `"chosen":99`),
    (`"chosen":113`, `"chosen":114`),
    (`"is_one_stop":true,"chosen"`, `"is_one_stop":false,"chosen"`),
    (`"name":"Pages"`, `"name":"Pages","chosen":101`),
  ] {
    expect text.contains(good) and read(text.replace(good, bad)) is none
  }
}

// A step picks its controls and its mode by number, counting round those that there are. The last
// four kinds take ids instead, which may be of things that have gone.
type Step =
  | add(Kind)
  | remove(List<u8>)
  | duplicate(List<u8>)
  | move(List<u8>, i16, i16)
  | stretch(u8, i16, i16)
  | resize(i16, i16)
  | group(List<u8>)
  | wire(u8, Key, u8)
  | set(List<u8>, Setting)
  | add_mode
  | remove_mode
  | add_popup
  | add_page
  | add_to_page(Kind, u8)
  | move_to_page(List<u8>, u8?)
  | join_strip(List<u8>)
  | set_kind(u8, Kind)
  | choose(List<u8>)
  | unchoose(List<u8>)
  | set_one_stop(u8, Bool)
  | regroup(List<u8>, u8)
  | set_group(List<u8>, u8?)
  | set_start(u8?)
  | open_popup(u8?)
  | intend(u8, Key, u8)

fn picked(design: Design, picks: [u8]) -> List<Id> {
  if design.controls.is_empty() { return [] }
  picks[..min(picks.size, 4)].map(pick => design.controls[Int(pick) % design.controls.size].id)
}

fn picked_page(design: Design, pick: u8?) -> Id? {
  tabs = design.members_of(try design.strip)
  tabs[Int(try pick) % tabs.size]
}

fn picked_group(design: Design, pick: u8) -> Id? {
  design.groups.get(Int(pick) % (design.groups.size + 1))?.id
}

fn take_step(edit design: Design, mode_number: u8, step: Step) {
  at = Int(mode_number) % design.modes.size
  (before, mode) = (copy design, copy design.modes[at])
  match step {
    :add(kind) => _ = control_edits.add_control(edit design, kind, mode.popup)
    :remove(picks) => control_edits.remove_controls(edit design, picked(before, picks))
    :duplicate(picks) => _ = control_edits.duplicate(edit design, picked(before, picks))
    :move(picks, across, down) => placing.move(edit design, picked(before, picks), across, down)
    :stretch(pick, across, down) => for id in picked(before, [pick]) {
      placing.stretch(edit design, id, across, down)
    }
    :resize(width, height) => placing.resize_panel(edit design, width, height)
    :group(picks) => group_edits.make_group(edit design, picked(before, picks))
    :wire(from, key, to) => if picked(before, [from, to]) is [source, target] {
      hand_wires.set(edit design, source, key, target)
    }
    :set(picks, setting) =>
      mode_edits.set_controls(edit design, mode.id, picked(before, picks), setting)
    :add_mode => _ = mode_edits.add_mode(edit design, mode.id)
    :remove_mode => mode_edits.remove_mode(edit design, mode.id)
    :add_popup => _ = mode_edits.add_popup(edit design, mode.id)
    :add_page => _ = page_edits.add_page(edit design)
    :add_to_page(kind, page) =>
      _ = control_edits.add_control(edit design, kind, mode.popup, page: picked_page(before, page))
    :move_to_page(picks, page) =>
      page_edits.move_to_page(edit design, picked(before, picks), picked_page(before, page))
    :join_strip(picks) => page_edits.join_strip(edit design, picked(before, picks))
    :set_kind(pick, kind) => for id in picked(before, [pick]) {
      control_edits.set_kind(edit design, id, kind)
    }
    :choose(picks) => for id in picked(before, picks) { mark_edits.choose(edit design, id) }
    :unchoose(picks) => mark_edits.unchoose(edit design, picked(before, picks))
    :set_one_stop(pick, is_one_stop) => if picked_group(before, pick) is some(id) {
      group_edits.set_one_stop(edit design, id, is_one_stop)
    }
    :regroup(picks, pick) =>
      group_edits.set_group(edit design, picked(before, picks), picked_group(before, pick))
    :set_group(picks, id) =>
      group_edits.set_group(edit design, picked(before, picks), id.map(n => Int(n)))
    :set_start(id) => mode_edits.set_start(edit design, mode.id, id.map(n => Int(n)))
    :open_popup(id) => mode_edits.open_popup(edit design, mode.id, id.map(n => Int(n)))
    :intend(from, key, to) => jumps.mark_intended(edit design, Wire { from, key, to })
  }
}

test "whatever is done to a design, it can be saved, read back and checked" (
  steps: [(u8, Step)],
  has_pages: Bool,
) {
  set_time_limit(120s)
  var design = if has_pages { dialog() } else { backup_settings() }
  for (mode_number, step) in steps {
    take_step(edit design, mode_number, step)
    expect is_sound(design)
  }

  expect read(write(design)) == design
  expect checkups_of(design).size == design.modes.size
}
