import ./control_edits
import ./examples { backup_settings }
import ./page_samples { dialog, general, network, ok, proxies, strip }

test "a group of radios is one stop, and the group that they all left has gone" {
  var design = backup_settings()
  make_group(edit design, [4, 5, 6])
  make_group(edit design, [14, 15])
  expect design.groups.map(group => "{group.name} {group.is_one_stop}")
    == ["Schedule false", "Encryption false", "Leave out false", "Group 1 true", "Group 2 false"]
}

// Another tab may have deleted it a moment ago.
test "nothing joins a group or a popup that has gone" {
  var design = backup_settings()
  set_group(edit design, [14], 99)
  expect design == backup_settings()
  id = control_edits.add_control(edit design, :button, 99)
  expect design.control(id) is some(added) and added.popup is none
}

test "no change to a group or a kind spoils the strip" {
  var design = dialog()
  control_edits.set_kind(edit design, general, :button)
  set_one_stop(edit design, strip, false)
  set_group(edit design, [general], each(none, some(proxies)))
  set_group(edit design, [ok], strip)
  make_group(edit design, [general, network])
  expect design == dialog()
}
