import test_tabs { css, open_tab }
import ../browser_steps { badges, piece, select, selected, show_mode, summary, wire_tone }

with test_tabs

test "a new control is selected, wired in and saved" {
  tab = open_tab("/")
  show_mode(tab, "Confirming")
  tab.click("Add a text field")
  expect selected(tab) == ["Text field 1"] and wire_tone(tab, "18 tab 19") == "guess"
  tab.type("Label", "Type RESTORE")
  tab.reload()
  show_mode(tab, "Confirming")
  expect tab.texts(piece(19)) == ["Type RESTORE"]
}

test "a control is disabled in just the mode that's on show" {
  tab = open_tab("/")
  show_mode(tab, "Everyday")
  select(tab, 12)
  expect tab.texts(css("#distance")) == ["4 keystrokes: ⇧Tab ×4"]
  tab.click("Disabled")
  expect tab.texts(css("#distance")) == ["The focus passes over it in this mode."]
  expect summary(tab, "Everyday") == "Everyday 1 trap 3 skipped 2 jumps"
  expect summary(tab, "Offline") == "Offline 2 unreachable 4 skipped 2 jumps"
}

test "a control's details give the keys to it, or say that there are none" {
  tab = open_tab("/")
  show_mode(tab, "Offline")
  for (id, words) in [
    (1, "The focus starts here."),
    (3, "2 keystrokes: Tab ×2"),
    (5, "No keys lead here."),
  ] {
    select(tab, id)
    expect tab.texts(css("#distance")) == [words]
  }
}

test "a name that was typed is undone in one step, and can be redone" {
  tab = open_tab("/")
  select(tab, 15)
  tab.type("Label", "Apply")
  tab.click("Undo")
  expect tab.value("Label") == "Save" and tab.is_disabled("Undo")
  tab.click("Redo")
  expect tab.texts(piece(15)) == ["Apply"]
}

test "Delete removes the selection, but not while its label is being typed" {
  tab = open_tab("/")
  before = badges(tab)
  select(tab, 11)
  tab.press_in("Label", "delete")
  expect tab.count(piece(11)) == 1
  tab.press_in(piece(11), "backspace")
  expect tab.count(piece(11)) == 0 and summary(tab, "First run") == "First run clear"
  tab.press("ctrl+z")
  expect badges(tab) == before
}

test "a control behind a popup can't be selected or deleted" {
  tab = open_tab("/")
  select(tab, 1)
  show_mode(tab, "Confirming")
  select(tab, 2)
  tab.press("delete")
  expect selected(tab) == [] and tab.is_disabled("Undo")
}

test "a design with nothing in it says so" {
  tab = open_tab("/")
  tab.press("ctrl+a")
  tab.click("Delete")
  expect tab.is_visible("Nothing can take the focus in this mode.") and badges(tab) == ""
  expect summary(tab, "First run") == "First run no focus"
  expect tab.is_visible("Pick a control from the tiles below.")
  tab.click("Try the keys")
  tab.press("tab")
  expect tab.count(css(".focus-ring")) == 0
}

test "Undo in one tab can't erase what another has done since" {
  (first, second) = (open_tab("/"), open_tab("/"))
  first.click("Add a button")
  second.click("Add a slider")
  expect first.texts(piece(20)) == ["Slider 1"] and second.texts(piece(19)) == ["Button 1"]
  expect first.is_disabled("Undo")
}

test "a hidden control is passed over, and its copy is hidden too" {
  tab = open_tab("/")
  select(tab, 2)
  tab.click("Hidden")
  expect wire_tone(tab, "1 tab 3") == "guess"
  tab.click("Duplicate")
  expect tab.texts(css("[data-status=hidden]")) == ["Every evening", "Dropdown 1"]
  expect selected(tab) == ["Dropdown 1"]
}

test "a control's kind decides which arrows it keeps for itself" {
  tab = open_tab("/")
  select(tab, 14)
  tab.click("Arrows")
  expect wire_tone(tab, "14 right 15") == "guess"
  tab.type("Kind", "Text field")
  expect wire_tone(tab, "14 right 15") is none and selected(tab) == ["Cancel"]
}
