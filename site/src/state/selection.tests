import test_tabs { css, open_tab }
import ../page_steps { choose, selected }

with test_tabs

test "Undo past New empty panel selects nothing in the panel that comes back" {
  tab = open_tab("/")
  choose(tab, "New empty panel")
  tab.click("Add a button")
  expect selected(tab) == ["Button 1"]
  for _ in 0..2 { tab.click("Undo") }
  expect tab.texts(css(".pane")) == ["Backup settings"] and selected(tab) == []
}
