import test_tabs { BrowserTab, css, open_tab }
import ../browser_steps { pick_from_file_menu, piece, save_in_another_tab, selected }
import ../rules/examples

with test_tabs

test "Undo past New empty panel selects nothing in the panel that comes back" {
  tab = open_tab("/")
  pick_from_file_menu(tab, "New empty panel")
  tab.click("Add a button")
  expect selected(tab) == ["Button 1"]
  for _ in 0..2 { tab.click("Undo") }
  expect tab.texts(css(".pane")) == ["Backup settings"] and selected(tab) == []
}

fn travel(tab: BrowserTab, button: Str, by_key: Bool) {
  if not by_key { return tab.click(button) }
  tab.press(if button == "Undo" { "ctrl+z" } else { "ctrl+shift+z" })
}

test "a swap in either direction selects nothing, though the panels share their controls" {
  set_time_limit(2m)
  (tab, by_key) = (open_tab("/"), each(false, true))
  tab.click("Add a list")
  pick_from_file_menu(tab, "Open the example")
  tab.click("Replace")
  for button in ["Undo", "Redo", "Undo"] {
    browser_steps.select(tab, 2)
    expect selected(tab) == ["Every evening"]
    travel(tab, button, by_key)
    expect selected(tab) == []
  }

  // The step before that one is within a panel.
  browser_steps.select(tab, 2)
  travel(tab, "Undo", by_key)
  expect selected(tab) == ["Every evening"]
}

// Each of these frees an id, which the next control to be added then takes.
test "however an id comes to be reused, Undo and Redo select only the control that I selected" {
  set_time_limit(2m)
  tab = open_tab("/")
  if each("a new panel", "a deletion") == "a new panel" {
    pick_from_file_menu(tab, "New empty panel")
  } else {
    browser_steps.select(tab, 2)
    tab.click("Delete")
  }

  tab.click("Add a button")
  tab.click("Undo")
  tab.click("Redo")
  expect selected(tab) == ["Button 1"]
  for button in ["Undo", "Undo", "Redo", "Redo"] {
    tab.click(button)
    expect selected(tab).all(label => label == "Button 1")
  }
}

test "another tab's save leaves selected only the controls that I selected" {
  set_time_limit(2m)
  (tab, is_heard) = (open_tab("/"), each(true, false))
  if not is_heard { tab.click("Add a list") }
  browser_steps.select(tab, 2)
  tab.press_in(piece(3), "shift+enter")

  var other = examples.backup_settings()
  other.controls[1].label = "A stranger"
  other.controls[2].bounds.x += 8
  save_in_another_tab(tab, other, is_heard: is_heard)
  if not is_heard { tab.click("Undo") }
  expect selected(tab) == ["Keep 90 days"]
}
