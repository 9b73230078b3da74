import ./control_edits
import ./design_samples { question }
import ./mark_edits
import ./page_samples {
  accounts, add, cancel, dialog, flat_dialog, general, host, labels_on, manual_proxy, network, ok,
  port, proxies, strip,
}

test "the first page makes the strip, and the tabs fill a row before they begin another" {
  var design = Design { controls: [], width: 400 }
  tabs = List.filled_by(4, _ => add_page(edit design))
  expect tabs.all(tab => design.has_page(tab)) and design.groups.size == 1
  expect design.controls.map(tab => "{tab.label}: {tab.bounds.x} {tab.bounds.y}")
    == ["Page 1: 40 40", "Page 2: 144 40", "Page 3: 248 40", "Page 4: 40 80"]
}

test "a one-stop group of tabs becomes the strip, and the controls are moved to their pages" {
  var design = flat_dialog()
  make_strip(edit design, strip)
  for control in dialog().controls { move_to_page(edit design, [control.id], control.page) }
  expect design == dialog()
}

test "no other group becomes the strip" {
  var design = flat_dialog(), group = strip
  match each(0..4) {
    0 => group = proxies
    1 => design.groups[0].is_one_stop = false
    2 => design.controls[0].kind = :button
    else => design.controls[0].popup = question
  }

  make_strip(edit design, group)
  expect design.strip is none
}

test "only page tabs join the strip, and they leave their page" {
  var design = dialog()
  tab = control_edits.add_control(edit design, :tab, none, page: network)
  join_strip(edit design, [tab, host])
  expect design.has_page(tab) and design.page_of(tab) is none
  expect not design.has_page(host) and design.page_of(host) == network
}

test "a tab or a popup's control goes on no page, and nothing goes on a page that has gone" {
  var design = dialog()
  design.controls[4].popup = question
  before = copy design
  move_to_page(edit design, [general, ok], network)
  move_to_page(edit design, [host], cancel)
  expect design == before
}

test "a move drops the wires that would join two pages, and no others" {
  var design =
    dialog(wires: [(host, :tab, port), (port, :down, host), (port, :tab, ok), (cancel, :up, port)])
  design.intended = design.wires
  move_to_page(edit design, [port], accounts)
  expect labels_on(design, accounts) == ["Port", "Accounts list", "Add", "Remove"]
  expect design.wires == dialog(wires: [(port, :tab, ok), (cancel, :up, port)]).wires
  expect design.intended == design.wires
}

test "a tab that joins the strip loses its wires into the page that it was on" {
  var design = dialog(wires: [(port, :up, host), (port, :down, ok), (host, :up, port)])
  control_edits.set_kind(edit design, port, :tab)
  join_strip(edit design, [port])
  expect design.wires == dialog(wires: [(port, :down, ok), (host, :up, port)]).wires
}

fn targets_after(moved: Id, page: Id?) -> List<Id> {
  var design = dialog(wires: [(cancel, :up, host), (cancel, :up, ok), (cancel, :up, add)])
  move_to_page(edit design, [moved], page)
  design.wires.map(wire => wire.to)
}

// The wire that already held on the page stays.
test targets_after {
  add, network    => [host, ok]
  add, none       => [host, ok]
  add, general    => [host, ok, add]
  ok, network     => [host, add]
  cancel, network => [host]
  cancel, general => [ok]
  port, general   => [host, ok, add]
}

test "the mark goes when its group becomes the strip, or its control joins the strip" {
  var design = flat_dialog()
  mark_edits.choose(edit design, network)
  expect design.groups[0].chosen == network
  make_strip(edit design, strip)
  expect design.strip == strip and design.groups[0].chosen is none

  design = dialog(chosen: manual_proxy)
  move_to_page(edit design, [manual_proxy], general)
  join_strip(edit design, [manual_proxy])
  expect design.groups[1].chosen == manual_proxy
  control_edits.set_kind(edit design, manual_proxy, :tab)
  join_strip(edit design, [manual_proxy])
  expect design.has_page(manual_proxy) and design.groups[1].chosen is none
}
