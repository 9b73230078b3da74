import ./examples { backup_settings }

test "a removed control takes its wires and its part in each mode with it" {
  var design = backup_settings()
  remove_controls(edit design, [11, 12, 17])
  expect design.wires == [] and design.modes[0].disabled == [] and design.modes[3].hidden == [10]
  expect design.modes[4].start is none and design.modes[4].popup == 41
}

test "a popup goes with its last control, and no mode opens it any more" {
  var design = backup_settings()
  remove_controls(edit design, [16, 17, 18])
  expect design.popups == [] and design.modes[4].popup is none
}

test "a group of radios is one stop, and the group that they all left has gone" {
  var design = backup_settings()
  make_group(edit design, [4, 5, 6])
  make_group(edit design, [14, 15])
  expect design.groups.map(group => "{group.name} {group.is_one_stop}")
    == ["Schedule false", "Encryption false", "Leave out false", "Group 1 true", "Group 2 false"]
}

test "a key has one wire, which can go back to being guessed" {
  var design = backup_settings()
  set_wire(edit design, 11, :tab, 14)
  expect design.hand_wire(11, :tab) == 14 and design.wires.size == 2
  set_wire(edit design, 11, :tab, none)
  expect design.hand_wire(11, :tab) is none and design.wires.size == 1
}

test "a copy is disabled and hidden wherever its original is" {
  var design = backup_settings()
  expect duplicate(edit design, [12]) == [19]
  expect design.control(19)?.bounds.y == 368 and design.control(19)?.group == 34
  expect design.modes.map(mode => mode.disabled.has(19)) == [true, false, false, false, false]
  expect design.modes.map(mode => mode.hidden.has(19)) == [false, false, false, true, false]
}

test "a wire needs a control at each end" {
  var design = backup_settings()
  set_wire(edit design, 99, :tab, 1)
  set_wire(edit design, 1, :tab, 99)
  expect design == backup_settings()
}

// Another tab may have deleted it a moment ago.
test "nothing joins a group or a popup that has gone" {
  var design = backup_settings()
  set_group(edit design, [14], 99)
  expect design == backup_settings()
  id = add_control(edit design, :button, 99)
  expect design.control(id) is some(added) and added.popup is none
}
