import ./control_edits
import ./group_edits
import ./page_samples {
  cancel, dialog, dialog_with_split_group, host, manual_proxy, network, never_ask, no_proxy, ok,
  proxies, system_proxy,
}
import ./sample_ids { position_for }

test "choosing another member moves the mark, which can be taken off again" {
  var design = dialog()
  choose(edit design, manual_proxy)
  expect design == dialog(chosen: manual_proxy)
  choose(edit design, system_proxy)
  unchoose(edit design, [manual_proxy])
  expect design == dialog(chosen: system_proxy)
  unchoose(edit design, [system_proxy])
  expect design == dialog()
}

fn marks(design: Design) -> List<Id> { design.groups.filter_map(group => group.chosen) }

test "a page's control leaves the mark on another page, but a shared one takes it from anywhere" {
  var design = dialog_with_split_group(chosen: manual_proxy)
  choose(edit design, never_ask)
  expect marks(design) == [manual_proxy]
  design.controls[position_for(never_ask)].page = none
  choose(edit design, never_ask)
  expect marks(design) == [never_ask]
}

test "only a member of a one-stop group can be chosen, and no tab of the strip" {
  var design = dialog(chosen: manual_proxy)
  group_edits.make_group(edit design, [cancel, ok])
  before = copy design
  choose(edit design, each(network, host, ok, 99))
  expect design == before
  group_edits.set_one_stop(edit design, design.groups[2].id, true)
  choose(edit design, ok)
  expect marks(design) == [manual_proxy, ok]
}

test "the mark goes when its control is deleted or leaves, or its group stops being one stop" {
  var design = dialog(chosen: manual_proxy)
  match each(0..6) {
    0 => control_edits.remove_controls(edit design, [manual_proxy])
    1 => control_edits.remove_controls(edit design, [network])
    2 => group_edits.set_group(edit design, [manual_proxy], none)
    3 => group_edits.make_group(edit design, [manual_proxy])
    4 => group_edits.make_group(edit design, [no_proxy, system_proxy, manual_proxy])
    else => group_edits.set_one_stop(edit design, proxies, false)
  }

  expect marks(design) == []
}

test "a chosen control that joins another group doesn't bring its mark" {
  var design = dialog(chosen: manual_proxy)
  group_edits.make_group(edit design, [no_proxy])
  choose(edit design, no_proxy)
  group_edits.set_group(edit design, [manual_proxy], design.groups[2].id)
  expect marks(design) == [no_proxy]
}

test "the mark outlasts other changes to its control and its group, and a copy isn't chosen" {
  var design = dialog(chosen: manual_proxy)
  group_edits.set_group(edit design, [manual_proxy, host], proxies)
  group_edits.set_one_stop(edit design, proxies, true)
  control_edits.set_kind(edit design, manual_proxy, :button)
  group_edits.set_group(edit design, [system_proxy], none)
  control_edits.remove_controls(edit design, [no_proxy])
  _ = control_edits.duplicate(edit design, [manual_proxy])
  expect marks(design) == [manual_proxy]
}
