import test_tabs { css, open_tab }
import ../browser_steps {
  drag, open_finding, pick_from_file_menu, piece, save_in_another_tab, show_mode,
}
import ../rules/control_edits
import ../rules/design_samples { titled }

with test_tabs

test "a tab that missed another's save adds to that work, and doesn't erase it" {
  tab = open_tab("/")
  save_in_another_tab(tab, titled("An hour's work"), is_heard: false)
  tab.click("Add a button")
  tab.reload()
  expect tab.texts(css(".pane")) == ["An hour's work"] and tab.texts(piece(19)) == ["Button 1"]
}

// One for each way of saving.
type Act = add | rename | drag | undo | redo | fix | accept | start_again

test "whatever a tab does after missing a save, that work is kept or one Undo away" {
  set_time_limit(5m)
  tab = open_tab("/")
  for kind in ["button", "slider"] { tab.click("Add a {kind}") }
  tab.click("Undo")
  tab.press("escape")
  show_mode(tab, "Everyday")
  open_finding(tab, "Shift+Tab jumps")

  // Its controls aren't at the positions in the list that this tab knows.
  var work = titled("An hour's work")
  control_edits.remove_controls(edit work, [1, 2, 3, 4, 5, 6, 7, 8, 9])
  save_in_another_tab(tab, work, is_heard: false)

  match each(Act.all) {
    :add => tab.click("Add a list")
    :rename => tab.type("Mode name", "Guest")
    :drag => drag(tab, (650, 440), (350, 440))
    :undo => tab.click("Undo")
    :redo => tab.click("Redo")
    :fix => tab.click("Fix it")
    :accept => tab.click("It's intended")
    :start_again => {
      pick_from_file_menu(tab, "New empty panel")
      tab.click("Replace")
    }
  }

  if tab.is_enabled("Undo") { tab.click("Undo") }
  expect tab.stored(:local, "design") == saved.write(work) and tab.is_disabled("Undo")
}

test "while the browser's storage is full, one edit still builds on the last" {
  tab = open_tab("/")
  tab.click("Add a list")
  tab.set_storage_full(true)
  for kind in ["button", "slider"] { tab.click("Add a {kind}") }
  expect tab.texts(piece(20)) == ["Button 1"] and tab.texts(piece(21)) == ["Slider 1"]
  tab.click("Undo")
  expect tab.count(piece(20)) == 1 and tab.count(piece(21)) == 0
}

test "a double click on a button that takes something away is one step to undo" {
  set_time_limit(5m)
  tab = open_tab("/")
  show_mode(tab, "Everyday")
  open_finding(tab, "Shift+Tab jumps")
  button = each("Delete this mode", "Delete", "Deselect", "Fix it", "It's intended")
  if button is "Delete" | "Deselect" { tab.click(piece(15)) }
  tab.double_click(button)
  if button != "Deselect" { tab.click("Undo") }
  expect tab.is_disabled("Undo")
}
