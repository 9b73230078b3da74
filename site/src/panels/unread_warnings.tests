import test_tabs { BrowserTab, css, open_tab }
import ../browser_steps { open_saved, pick_from_file_menu, piece }

with test_tabs

fn warnings(tab: BrowserTab) -> Size { tab.count(css(".stage .alert")) }

fn press(tab: BrowserTab, button: Str, warning: Int = 1) {
  tab.click(css(".stage .alert:nth-of-type({warning}) button", text: button))
}

fn downloaded(tab: BrowserTab, warning: Int = 1) -> Text? {
  press(tab, "Download its text", warning: warning)
  tab.downloads().last()?.text()
}

test "the warning and its text stay through edits and reloads, until it's dismissed" {
  tab = open_saved("broken")
  expect tab.texts(css(".pane")) == ["Backup settings"] and warnings(tab) == 1
  tab.click("Add a list")
  expect tab.is_visible("A panel that was saved here earlier couldn't be read.")
  tab.reload()
  expect tab.texts(piece(19)) == ["List 1"] and warnings(tab) == 1 and downloaded(tab) == "broken"
  press(tab, "Dismiss")
  expect warnings(tab) == 0
  tab.reload()
  expect tab.texts(piece(19)) == ["List 1"] and warnings(tab) == 0
}

test "the download is the exact text, before a new panel and after" {
  set_time_limit(2m)
  text = each("", " \{\"title\": \"Größe 😀\",\r\n\t", `{"controls":[],"width":-1}`)
  tab = open_saved(text)
  expect downloaded(tab) == text
  pick_from_file_menu(tab, "New empty panel")
  tab.reload()
  expect downloaded(tab) == text and tab.downloads().size == 2
}

test "a warning that's dismissed before any edit stays away, until a save is damaged again" {
  tab = open_saved("broken")
  press(tab, "Dismiss")
  tab.reload()
  expect warnings(tab) == 0
  tab.click("Add a list")
  tab.reload()
  expect warnings(tab) == 0
  tab.store(:local, "design", "broken")
  expect warnings(tab) == 1
}

test "a second damaged save gets its own warning, and a double click dismisses only one" {
  tab = open_saved("first")
  tab.click("Add a list")
  tab.store(:local, "design", "second", is_heard: false)
  tab.click("Add a button")
  expect warnings(tab) == 2
  tab.reload()
  expect downloaded(tab) == "first" and downloaded(tab, warning: 2) == "second"
  tab.double_click(css(".stage .alert:nth-of-type(1) button", text: "Dismiss"))
  expect warnings(tab) == 1 and downloaded(tab) == "second"
}

test "every tab shows the warning, and dismissing it erases no tab's work" {
  (first, second) = (open_saved("broken"), open_tab("/"))
  second.click("Add a list")
  expect warnings(first) == 1 and warnings(second) == 1
  press(first, "Dismiss")
  expect warnings(second) == 0 and second.is_enabled("Undo")
  first.reload()
  expect first.texts(piece(19)) == ["List 1"]
}

test "dismissing it in a tab that missed a save keeps that save" {
  tab = open_saved("broken")
  work = `{"title":"An hour's work","controls":[]}`
  tab.store(:local, "design", work, is_heard: false)
  press(tab, "Dismiss")
  tab.reload()
  expect tab.texts(css(".pane")) == ["An hour's work"] and warnings(tab) == 0
}

test "edits that there was no room to save outlast the warning" {
  tab = open_saved("broken")
  tab.set_storage_full(true)
  tab.click("Add a list")
  expect downloaded(tab) == "broken"
  tab.set_storage_full(false)
  press(tab, "Dismiss")
  tab.reload()
  expect tab.texts(piece(19)) == ["List 1"] and warnings(tab) == 0
}
