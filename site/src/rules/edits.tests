import ./examples { backup_settings }
import ./page_samples {
  accounts, add, cancel, dialog, dialog_with_split_group, general, host, labels_on, manual_proxy,
  network, never_ask, no_proxy, ok, phone, port, proxies, strip, system_proxy,
}

test "a removed control takes its wires and its part in each mode with it" {
  var design = backup_settings()
  remove_controls(edit design, [11, 12, 17])
  expect design.wires == [] and design.modes[0].disabled == [] and design.modes[3].hidden == [10]
  expect design.modes[4].start is none and design.modes[4].popup == 41
}

test "a popup goes with its last control, and no mode opens it any more" {
  var design = backup_settings()
  remove_controls(edit design, [16, 17, 18])
  expect design.popups == [] and design.modes[4].popup is none
}

test "a group of radios is one stop, and the group that they all left has gone" {
  var design = backup_settings()
  make_group(edit design, [4, 5, 6])
  make_group(edit design, [14, 15])
  expect design.groups.map(group => "{group.name} {group.is_one_stop}")
    == ["Schedule false", "Encryption false", "Leave out false", "Group 1 true", "Group 2 false"]
}

test "a copy is disabled and hidden wherever its original is" {
  var design = backup_settings()
  expect duplicate(edit design, [12]) == [19]
  expect design.control(19)?.bounds.y == 368 and design.control(19)?.group == 34
  expect design.modes.map(mode => mode.disabled.has(19)) == [true, false, false, false, false]
  expect design.modes.map(mode => mode.hidden.has(19)) == [false, false, false, true, false]
}

// Another tab may have deleted it a moment ago.
test "nothing joins a group or a popup that has gone" {
  var design = backup_settings()
  set_group(edit design, [14], 99)
  expect design == backup_settings()
  id = add_control(edit design, :button, 99)
  expect design.control(id) is some(added) and added.popup is none
}

test "a deleted tab takes its page's controls and their wires, and the last takes the strip" {
  var design = dialog(wires: [(cancel, :tab, add), (cancel, :tab, host)])
  design.modes[0].start = add
  remove_controls(edit design, [accounts])
  expect design.controls.size == 15 and labels_on(design, accounts) == []
  expect design.wires == [Wire { from: cancel, key: :tab, to: host }]
    and design.modes[0].start is none
  remove_controls(edit design, [general, network])
  expect design.controls.map(control => control.label) == ["Cancel", "OK"]
  expect design.strip is none and design.groups == []
}

test "a new control goes on the showing page, clear of what that shows" {
  var design = dialog()
  id = add_control(edit design, :button, none, page: general)
  expect design.page_of(id) == general and design.control(id)?.bounds.y == 272
  gone = add_control(edit design, :button, none, page: cancel)
  expect design.page_of(gone) is none
  copies = duplicate(edit design, [host, ok, network])
  expect copies.map(each => design.page_of(each)) == [none, none, network]
  expect design.has_page(copies[0]) and labels_on(design, copies[0]) == []
}

test "no change to a group or a kind spoils the strip" {
  var design = dialog()
  set_kind(edit design, general, :button)
  set_one_stop(edit design, strip, false)
  set_group(edit design, [general], each(none, some(proxies)))
  set_group(edit design, [ok], strip)
  make_group(edit design, [general, network])
  expect design == dialog()
}

fn marks(design: Design) -> List<Id> { design.groups.filter_map(group => group.chosen) }

test "choosing another member moves the mark, which can be taken off again" {
  var design = dialog()
  choose(edit design, manual_proxy)
  expect design == dialog(chosen: manual_proxy)
  choose(edit design, system_proxy)
  unchoose(edit design, [manual_proxy])
  expect design == dialog(chosen: system_proxy)
  unchoose(edit design, [system_proxy])
  expect design == dialog()
}

test "a page's control leaves the mark on another page, but a shared one takes it from anywhere" {
  var design = dialog_with_split_group(chosen: manual_proxy)
  choose(edit design, never_ask)
  expect marks(design) == [manual_proxy]
  design.controls[never_ask - 100].page = none
  choose(edit design, never_ask)
  expect marks(design) == [never_ask]
}

test "only a member of a one-stop group can be chosen, and no tab of the strip" {
  var design = dialog(chosen: manual_proxy)
  make_group(edit design, [cancel, ok])
  before = copy design
  choose(edit design, each(network, host, ok, 99))
  expect design == before
  set_one_stop(edit design, design.groups[2].id, true)
  choose(edit design, ok)
  expect marks(design) == [manual_proxy, ok]
}

test "the mark goes when its control is deleted or leaves, or its group stops being one stop" {
  var design = dialog(chosen: manual_proxy)
  match each(0..6) {
    0 => remove_controls(edit design, [manual_proxy])
    1 => remove_controls(edit design, [network])
    2 => set_group(edit design, [manual_proxy], none)
    3 => make_group(edit design, [manual_proxy])
    4 => make_group(edit design, [no_proxy, system_proxy, manual_proxy])
    else => set_one_stop(edit design, proxies, false)
  }

  expect marks(design) == []
}

test "a chosen control that joins another group doesn't bring its mark" {
  var design = dialog(chosen: manual_proxy)
  make_group(edit design, [no_proxy])
  choose(edit design, no_proxy)
  set_group(edit design, [manual_proxy], design.groups[2].id)
  expect marks(design) == [no_proxy]
}

test "the mark outlasts other changes to its control and its group, and a copy isn't chosen" {
  var design = dialog(chosen: manual_proxy)
  set_group(edit design, [manual_proxy, host], proxies)
  set_one_stop(edit design, proxies, true)
  set_kind(edit design, manual_proxy, :button)
  set_group(edit design, [system_proxy], none)
  remove_controls(edit design, [no_proxy])
  _ = duplicate(edit design, [manual_proxy])
  expect marks(design) == [manual_proxy]
}
