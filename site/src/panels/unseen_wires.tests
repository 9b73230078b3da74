// Wires that a change of page could leave out of sight.
import test_tabs { BrowserTab, css }
import ../browser_steps {
  hold_and_move, open_design, pick_from_file_menu, piece, ringed, select, select_on, selected,
  show_mode, stored, summary, wire_tone,
}
import ../rules/design { Design, Id }
import ../rules/hand_wires
import ../rules/keys { Key }
import ../rules/mode_edits
import ../rules/page_samples {
  accounts, add, cancel, dialog, email, general, host, network, no_proxy, ok, port,
}
import ../rules/sample_ids { position_for }

with test_tabs

fn open_after_moving_add() -> BrowserTab {
  tab = open_design(dialog(wires: [(accounts, :right, add)]))
  select_on(tab, accounts, add)
  tab.type("On page", "Network")
  select(tab, accounts)
  tab.click("Disabled")
  tab
}

// What those steps used to save.
fn saved_with_the_wire() -> Design {
  var design = dialog(wires: [(accounts, :right, add)])
  design.controls[position_for(add)].page = network
  design.modes[0].disabled = [accounts]
  design
}

test "the focus follows no wire from a disabled tab into another page, even in an older save" {
  tab = if each(false, true) { open_design(saved_with_the_wire()) } else { open_after_moving_add() }
  select(tab, network)
  expect tab.texts(css("#count-{add}")) == ["3"] and summary(tab, "Everyday") == "Everyday clear"
  tab.click("Try the keys")
  for id in [network, general] {
    tab.press("right")
    expect ringed(tab) == id
  }
}

test "a tab's wire goes when its target moves to another page, and Undo brings it back" {
  set_time_limit(2m)
  wired = dialog(wires: [(network, :tab, port)])
  tab = open_design(wired)
  select_on(tab, network, port)
  tab.type("On page", "Accounts")
  pick_from_file_menu(tab, "Download notes for developers")
  notes = tab.downloads()[0].text()
  expect notes.contains("| Network | No proxy |") and not notes.contains("| Network | Port |")

  tab.type("On page", "Shared by all")
  select(tab, network)
  expect wire_tone(tab, "{network} tab {no_proxy}") == "guess"
  expect summary(tab, "Everyday") == "Everyday clear"
  for _ in 0..2 { tab.click("Undo") }
  expect stored(tab) == wired

  select(tab, port)
  tab.type("On page", "Shared by all")
  expect stored(tab)?.wires == wired.wires
  expect tab.has_text(css("#findings"), "Tab skips 4 controls")
}

// The dialog with a popup, and the id of one of that popup's buttons.
fn dialog_with_popup() -> (Design, Id) {
  var design = dialog()
  _ = mode_edits.add_popup(edit design, 1)
  button = design.controls[design.controls.size - 1].id
  (design, button)
}

test "a popup's control lists its wire into a page that isn't the one behind the popup" {
  var (design, button) = dialog_with_popup()
  hand_wires.set(edit design, button, :down, host)
  tab = open_design(design)
  show_mode(tab, "Popup 1 open")
  select(tab, button)
  expect tab.value("Down arrow goes to") == "none"
  expect tab.value("With “Network” showing, Down arrow goes to") == "{host}"
  tab.type("With “Network” showing, Down arrow goes to", "Port")
  expect stored(tab)?.wires.map(wire => wire.to) == [port]
}

test "a tab that's left selected by a dropped lasso lists the wires of its own page" {
  tab = open_design(dialog(wires: [(accounts, :tab, add)]))
  hold_and_move(tab, (400, 60), (300, 40))
  tab.press("escape")
  tab.pointer_up()
  expect selected(tab) == ["Accounts"] and tab.value("Tab goes to") == "{add}"
}

// Picks the first entry of each list that shows a wire, until none does.
fn remove_listed_wires(tab: BrowserTab) {
  while tab.count(css(".wire-row.by-hand")) > 0 {
    tab.press_in(css(".wire-row:nth-child(1 of .by-hand) select"), "home")
    tab.press("enter")
  }
}

test "whatever a control is, and wherever its wires lead, its lists can remove them all" {
  set_time_limit(3m)
  var (design, button) = dialog_with_popup()
  from = [network, cancel, port, button][each(0..4)]
  for at, to in [accounts, ok, email, host, add, button] {
    for key in [Key.all[at], :down] { hand_wires.set(edit design, from, key, to) }
  }

  expect design.wires.size >= 4
  tab = open_design(design)
  for page in [general, network, accounts] {
    select(tab, page)
    if from == button { show_mode(tab, "Popup 1 open") }
    if tab.count(piece(from)) > 0 { select(tab, from) }
    remove_listed_wires(tab)
    show_mode(tab, "Everyday")
  }

  expect stored(tab)?.wires.size == 0
}
