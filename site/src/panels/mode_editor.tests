import test_tabs { css, open_tab }
import ../browser_steps { badges, select, summary }

with test_tabs

test "a new mode begins as a copy, and then goes its own way" {
  tab = open_tab("/")
  tab.click("New mode")
  expect tab.is_focused("Mode name")
  tab.type("Mode name", "Guest")
  expect summary(tab, "Guest") == "Guest 1 trap 3 skipped 2 jumps"
  select(tab, 12)
  tab.click("Enabled")
  expect summary(tab, "Guest") == "Guest 4 skipped 2 jumps"
  expect summary(tab, "First run") == "First run 1 trap 3 skipped 2 jumps"
}

test "the counts begin at the mode's start, or at the first control if that's disabled" {
  tab = open_tab("/")
  tab.type("Starts on", "Save")
  expect badges(tab) == "1 2 3 7 8 8 4 5 6 4 3 2 1 0"
  select(tab, 15)
  tab.click("Disabled")
  expect badges(tab).starts_with("0 1 2 ")
}

test "a new popup comes with a mode that opens it, and is flagged once none does" {
  tab = open_tab("/")
  tab.click("Add a popup")
  tab.type("Its title", "Sign in")
  expect tab.texts(css("[data-status=enabled]")) == ["Cancel", "OK"] and badges(tab) == "0 1"
  expect tab.count(css(".alert")) == 0
  tab.type("Open popup", "None is open")
  expect tab.texts(css(".alert")) == ["No mode opens “Sign in”, so it isn't checked."]
}

test "the last mode can't be deleted" {
  tab = open_tab("/")
  for _ in 0..4 { tab.click("Delete this mode") }
  expect tab.is_disabled("Delete this mode") and tab.value("Mode name") == "Confirming"
}

test "the panel can grow, but can't shrink past its controls" {
  tab = open_tab("/")
  for (asked, given) in [("800", "800"), ("100", "696"), ("200", "696"), ("", "696")] {
    tab.type("Width", asked)
    tab.press("tab")
    expect tab.attribute(css(".pane rect"), "width") == given and tab.value("Width") == given
  }
}

test "a double click deletes one mode, and not the next as well" {
  tab = open_tab("/")
  tab.double_click("Delete this mode")
  expect tab.texts(css(".modes .name")) == ["Everyday", "Offline", "Managed by IT", "Confirming"]
}
