import ./design { Wire }
import ./examples { backup_settings }
import ./page_samples { accounts, add, cancel, dialog, general, host, labels_on, network, ok }

test "a removed control takes its wires and its part in each mode with it" {
  var design = backup_settings()
  remove_controls(edit design, [11, 12, 17])
  expect design.wires == [] and design.modes[0].disabled == [] and design.modes[3].hidden == [10]
  expect design.modes[4].start is none and design.modes[4].popup == 41
}

test "a popup goes with its last control, and no mode opens it any more" {
  var design = backup_settings()
  remove_controls(edit design, [16, 17, 18])
  expect design.popups == [] and design.modes[4].popup is none
}

test "a copy is disabled and hidden wherever its original is" {
  var design = backup_settings()
  expect duplicate(edit design, [12]) == [19]
  expect design.control(19)?.bounds.y == 368 and design.control(19)?.group == 34
  expect design.modes.map(mode => mode.disabled.has(19)) == [true, false, false, false, false]
  expect design.modes.map(mode => mode.hidden.has(19)) == [false, false, false, true, false]
}

test "a deleted tab takes its page's controls and their wires, and the last takes the strip" {
  var design = dialog(wires: [(cancel, :tab, add), (cancel, :tab, host)])
  design.modes[0].start = add
  remove_controls(edit design, [accounts])
  expect design.controls.size == 15 and labels_on(design, accounts) == []
  expect design.wires == [Wire { from: cancel, key: :tab, to: host }]
    and design.modes[0].start is none
  remove_controls(edit design, [general, network])
  expect design.controls.map(control => control.label) == ["Cancel", "OK"]
  expect design.strip is none and design.groups == []
}

test "a new control goes on the showing page, clear of what that shows" {
  var design = dialog()
  id = add_control(edit design, :button, none, page: general)
  expect design.page_of(id) == general and design.control(id)?.bounds.y == 272
  gone = add_control(edit design, :button, none, page: cancel)
  expect design.page_of(gone) is none
  copies = duplicate(edit design, [host, ok, network])
  expect copies.map(each => design.page_of(each)) == [none, none, network]
  expect design.has_page(copies[0]) and labels_on(design, copies[0]) == []
}
