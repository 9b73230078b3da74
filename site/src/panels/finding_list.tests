import test_tabs { css, open_tab, wait }
import ../browser_steps { badges, open_design, ringed, show_mode, summary, wire_tone }
import ../rules/design { Design, Wire }
import ../rules/design_samples {
  along_the_rows, cell, design_of, down_the_columns, form, form_over_hidden_list,
}
import ../rules/walk_samples { two_traps }

with test_tabs

test "a trap is listed first, with the keys that lead into it" {
  tab = open_tab("/")
  expect tab.texts(css(".finding strong"))
    == ["Trap at “Add…”", "Tab skips 3 controls", "Shift+Tab jumps backward", "Tab jumps backward"]
  expect tab.is_visible("No key takes the focus out of “Skipped folders” and “Add…”.")
  expect tab.texts(css(".way-in kbd")) == ["⇧Tab"] and tab.has_text(css(".way-in"), "×4")
  expect tab.texts(css(".piece:has(.halo)")) == ["Skipped folders", "Add…"]
}

test "unreachable controls are named and lit up" {
  tab = open_tab("/")
  show_mode(tab, "Offline")
  expect tab.is_visible("No keys lead to “Network drive” and “External disk”.")
  expect tab.texts(css(".piece:has(.halo)")) == ["Network drive", "External disk"]
}

test "a field that Tab skips costs the tick, and can't be marked as intended" {
  tab = open_design(Design { ..form([]), wires: [Wire { from: 100, key: :tab, to: 102 }] })
  expect summary(tab, "General") == "General 1 skipped" and badges(tab) == "0 2 1 1"
  expect tab.texts(css(".finding strong")) == ["Tab skips 1 control"]
  expect tab.is_visible("Tab alone never gets to “Last name”.")
  expect tab.texts(css(".piece:has(.halo)")) == ["Last name"]
  expect tab.texts(css(".finding .row button")) == ["Fix it"]
  tab.click("Fix it")
  expect wire_tone(tab, "100 tab 101") == "guess" and summary(tab, "General") == "General clear"
}

test "opening a jump shows its key's wires, and a trap keeps its keys on show" {
  tab = open_tab("/")
  tab.click(css(".finding > button", showing: "Shift+Tab jumps"))
  expect wire_tone(tab, "10 shift_tab 11") == "jump"
  expect tab.count(css(".finding[data-kind=trap] .way-in")) == 1
}

test "opening the skipped controls shows Tab's wires" {
  tab = open_tab("/")
  tab.click("Arrows")
  tab.click(css(".finding > button", showing: "Tab skips"))
  expect wire_tone(tab, "11 tab 10") == "jump"
  expect tab.texts(css(".piece:has(.halo)")) == ["Restore defaults…", "Cancel", "Save"]
}

test "a mode with no problems says how far its farthest control is" {
  tab = open_tab("/")
  show_mode(tab, "Confirming")
  expect tab.count(css(".finding")) == 0 and tab.has_text(css(".verdict"), "within 1 keystroke of")
}

test "the farthest control needn't be the last" {
  tab = open_design(design_of(List.filled_by(6, row => cell(0, row))))
  expect badges(tab) == "0 1 2 3 2 1" and tab.has_text(css(".verdict"), "within 3 keystrokes of")
}

test "a form that's wired as it reads gets a tick, whatever is hidden in its space" {
  tab = open_design(form_over_hidden_list(along_the_rows))
  expect summary(tab, "General") == "General clear" and badges(tab) == "0 1 1 1"
  expect tab.count(css(".finding")) == 0 and wire_tone(tab, "101 tab 102") == "by_hand"
}

test "a form that's wired against how it reads has its jumps listed, counted and colored" {
  tab = open_design(form_over_hidden_list(down_the_columns))
  expect summary(tab, "General") == "General 2 jumps"
  expect tab.texts(css(".finding strong")) == ["Shift+Tab jumps backward", "Tab jumps backward"]
  expect tab.texts(css(".finding > button > span"))
    == ["It goes from “Last name” to “Email”.", "It goes from “Email” to “Last name”."]
  expect wire_tone(tab, "102 tab 101") == "jump" and wire_tone(tab, "100 tab 102") == "by_hand"
}

test "each of two traps has its own keys, and playing them ends in it" {
  tab = open_design(two_traps.design())
  expect tab.texts(css(".finding[data-kind=trap] strong")) == ["Trap at “C3”", "Trap at “C2”"]
  expect tab.texts(css(".finding[data-kind=trap] .key-run")) == ["↑", "Tab ↑"]
  expect summary(tab, "M0").starts_with("M0 2 traps 1 unreachable ")
  tab.click(css(".finding > button", showing: "Trap at “C2”"))
  tab.click("Play the keys")
  wait(3s)
  expect ringed(tab) == 102 and tab.count(css(".focus-ring.trapped")) == 1
}
