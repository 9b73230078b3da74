import ./examples { backup_settings }

test "a mode starts on a control that exists, or else on its first" {
  var design = backup_settings()
  set_start(edit design, 55, 18)
  expect design.modes.map(mode => mode.start) == [none, none, none, none, 18]
  set_start(edit design, 55, 99)
  expect design.modes[4].start is none
}

test "opening a popup forgets the start, and one that has gone isn't opened" {
  var design = backup_settings()
  set_start(edit design, 52, 3)
  open_popup(edit design, 52, 41)
  expect design.modes[1] == Mode { id: 52, name: "Everyday", popup: 41 }
  open_popup(edit design, 52, 99)
  expect design == backup_settings()
}

test "a control that has gone isn't hidden along with the rest" {
  var design = backup_settings()
  set_controls(edit design, 53, [4, 99], :hidden)
  expect design.modes[2] == Mode { id: 53, name: "Offline", hidden: [4] }
}

test "a new mode copies the one that it's like, or the first if that has gone" {
  var design = backup_settings()
  for like in [53, 99] { _ = add_mode(edit design, like) }
  expect design.modes[5..].map(mode => mode.disabled) == [[4], [12]]
}
