import test_tabs { css, open_tab }
import ../browser_steps { badges, piece, select, show_mode, summary, wire_tone }

with test_tabs

test "grouping two buttons as one stop changes the guesses" {
  tab = open_tab("/")
  select(tab, 14)
  tab.press_in(piece(15), "shift+enter")
  tab.click("New group")
  tab.type("Group name", "Actions")
  expect wire_tone(tab, "14 tab 15") == "guess"
  tab.click("One Tab stop, with arrows inside")
  expect wire_tone(tab, "14 tab 1") == "guess" and tab.has_text(css(".group"), "Actions")
  expect badges(tab).ends_with("2 1 2")
}

test "a control that leaves a one-stop group gets a Tab stop of its own" {
  tab = open_tab("/")
  show_mode(tab, "Offline")
  select(tab, 4)
  expect tab.value("Part of") == "32"
  tab.type("Part of", "No group")
  expect summary(tab, "Offline") == "Offline 4 skipped 2 jumps"
}

test "controls from several groups show as such" {
  tab = open_tab("/")
  tab.press("ctrl+a")
  expect tab.value("Part of") == "mixed" and not tab.is_visible("Group name")
}
