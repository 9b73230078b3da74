import test_tabs { BrowserTab, becomes_true, css, open_blank_tab, open_tab }
import ../page_steps { badges, choose, piece, summary }

with test_tabs

fn open_file(tab: BrowserTab, contents: [u8]) {
  tab.add_file("panel.json", "application/json", contents)
  choose(tab, "Open a file…")
  tab.drop_files(css(".drop-zone"), ["panel.json"])
}

test "a panel can be built from nothing, and Undo goes back to the one before" {
  tab = open_tab("/")
  choose(tab, "New empty panel")
  for kind in ["checkbox", "dropdown", "button"] { tab.click("Add a {kind}") }
  expect badges(tab) == "0 1 1" and summary(tab, "Everyday") == "Everyday clear"
  for _ in 0..4 { tab.click("Undo") }
  expect tab.texts(css(".pane")) == ["Backup settings"]
}

test "New empty panel asks before it replaces my work, so a reload doesn't lose that" {
  tab = open_tab("/")
  tab.click("Add a list")
  choose(tab, "New empty panel")
  expect tab.texts(css("dialog h2")) == ["Replace “Backup settings”?"]
  tab.click(css("dialog button", text: "Cancel"))
  tab.reload()
  expect tab.texts(piece(19)) == ["List 1"]

  choose(tab, "New empty panel")
  tab.click("Download and replace")
  expect tab.count(css(".piece")) == 0
  open_file(tab, tab.downloads()[0].body)
  expect becomes_true(2s, () => tab.texts(piece(19)) == ["List 1"])
  expect tab.count(css("dialog")) == 0
}

test "a downloaded design opens in another browser" {
  tab = open_tab("/")
  tab.click("Add a slider")
  choose(tab, "Download the design")
  choose(tab, "Download notes for developers")
  downloads = tab.downloads()
  expect downloads.map(file => file.name)
    == ["Backup settings.focus.json", "Backup settings.focus.md"]
  expect downloads[1].body.contains("| Slider 1 |")

  other = open_tab("/", browser: "other")
  open_file(other, downloads[0].body)
  expect becomes_true(2s, () => other.texts(piece(19)) == ["Slider 1"])
  expect badges(other) == badges(tab)
}

test "a file that isn't a design changes nothing" {
  tab = open_tab("/")
  open_file(tab, `{"controls":[],"modes":[]}`)
  expect becomes_true(
    2s,
    () => tab.is_visible("That file isn't a design from this page, so nothing was changed."),
  )
  expect tab.is_disabled("Undo")
}

test "a damaged save is owned up to" {
  tab = open_blank_tab()
  tab.store(:local, "design", `{"controls":[],"width":-1}`)
  tab.visit("/")
  expect tab.is_visible("The panel that was saved here couldn't be read, so this is the example.")
}

test "keys in the File menu don't reach the mockup" {
  tab = open_tab("/")
  tab.press_in(piece(1), "enter")
  tab.click("File")
  for key in ["down", "t", "delete"] { tab.press(key) }
  expect tab.is_visible("New empty panel")
    and tab.is_visible("Try the keys")
    and tab.is_disabled("Undo")
}
