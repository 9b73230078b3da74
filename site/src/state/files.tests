import test_tabs { BrowserTab, becomes_true, css, open_tab }
import ../browser_steps {
  badges, open_design, open_saved, pick_from_file_menu, piece, save_in_another_tab, select,
  selected, summary,
}
import ../rules/design_samples { titled }
import ../rules/examples

with test_tabs

fn open_file(tab: BrowserTab, contents: [u8]) {
  tab.add_file("panel.json", "application/json", contents)
  pick_from_file_menu(tab, "Open a file…")
  tab.drop_files(css(".drop-zone"), ["panel.json"])
}

test "a panel can be built from nothing, and Undo goes back to the one before" {
  tab = open_tab("/")
  pick_from_file_menu(tab, "New empty panel")
  for kind in ["checkbox", "dropdown", "button"] { tab.click("Add a {kind}") }
  expect badges(tab) == "0 1 1" and summary(tab, "Everyday") == "Everyday clear"
  for _ in 0..4 { tab.click("Undo") }
  expect tab.texts(css(".pane")) == ["Backup settings"]
}

test "New empty panel asks before it replaces my work, so a reload doesn't lose that" {
  tab = open_tab("/")
  tab.click("Add a list")
  pick_from_file_menu(tab, "New empty panel")
  expect tab.texts(css("dialog h2")) == ["Replace “Backup settings”?"]
  tab.click(css("dialog button", text: "Cancel"))
  tab.reload()
  expect tab.texts(piece(19)) == ["List 1"]

  pick_from_file_menu(tab, "New empty panel")
  tab.click("Download and replace")
  expect tab.count(css(".piece")) == 0
  open_file(tab, tab.downloads()[0].body)
  expect becomes_true(2s, () => tab.texts(piece(19)) == ["List 1"])
  expect tab.count(css("dialog")) == 0
}

type Way = new_panel | example | file

// The design that's asked for.
fn Way.design(self) -> Design {
  match self {
    :new_panel => Design { controls: [] }
    :example => examples.backup_settings()
    :file => titled("From a file")
  }
}

fn Way.ask(self, tab: BrowserTab) {
  match self {
    :new_panel => pick_from_file_menu(tab, "New empty panel")
    :example => pick_from_file_menu(tab, "Open the example")
    :file => open_file(tab, saved.write(@design()))
  }
}

fn is_saved(tab: BrowserTab, design: Design) -> Bool {
  tab.stored(:local, "design") == saved.write(design)
}

fn asks_about(tab: BrowserTab, title: Str) -> Bool {
  becomes_true(2s, () => tab.texts(css("dialog h2")) == ["Replace “{title}”?"])
}

test "whichever tab saved my work, nothing in the File menu replaces it until I agree" {
  set_time_limit(5m)
  (tab, way, work) = (open_tab("/"), each(Way.all), titled("An hour's work"))
  match each("this tab", "another tab", "another tab, unheard") {
    "this tab" => tab.type("Title", work.title)
    saver => save_in_another_tab(tab, work, is_heard: saver == "another tab")
  }

  way.ask(tab)
  expect asks_about(tab, work.title) and is_saved(tab, work)
  tab.press("escape")
  expect tab.count(css("dialog")) == 0 and is_saved(tab, work)

  for answer in ["Replace", "Download and replace"] {
    way.ask(tab)
    expect asks_about(tab, work.title) and tab.downloads().is_empty()
    tab.click(answer)
    expect tab.count(css("dialog")) == 0 and is_saved(tab, way.design())
    tab.click("Undo")
    expect is_saved(tab, work)
  }

  expect tab.downloads().map(file => saved.read(file.text())) == [some(work)]
}

test "my answer doesn't cover what another tab saved after the question" {
  set_time_limit(3m)
  (tab, later) = (open_design(titled("Morning")), titled("Afternoon"))
  pick_from_file_menu(tab, "New empty panel")
  save_in_another_tab(tab, later, is_heard: each(true, false))
  tab.double_click(each("Replace", "Download and replace"))
  expect asks_about(tab, later.title) and is_saved(tab, later) and tab.downloads().is_empty()
  tab.click("Download and replace")
  expect tab.downloads().map(file => saved.read(file.text())) == [some(later)]
  expect is_saved(tab, Way.new_panel.design())
}

test "nothing is asked if what's saved now has no controls, or is the untouched example" {
  set_time_limit(3m)
  (tab, way) = (open_design(titled("Long gone")), each(Way.all))
  spare = each(Design { title: "Only a title", controls: [] }, examples.backup_settings())
  save_in_another_tab(tab, spare, is_heard: false)
  way.ask(tab)
  expect becomes_true(2s, () => is_saved(tab, way.design())) and tab.count(css("dialog")) == 0
}

test "Cancel keeps the selection and the history, and Enter alone cancels" {
  tab = open_tab("/")
  for kind in ["list", "button"] { tab.click("Add a {kind}") }
  tab.click("Undo")
  select(tab, 19)
  pick_from_file_menu(tab, "Open the example")
  expect asks_about(tab, "Backup settings")
  tab.press("enter")
  expect tab.count(css("dialog")) == 0 and selected(tab) == ["List 1"] and tab.is_enabled("Redo")
}

test "a downloaded design opens in another browser" {
  tab = open_tab("/")
  tab.click("Add a slider")
  pick_from_file_menu(tab, "Download the design")
  pick_from_file_menu(tab, "Download notes for developers")
  downloads = tab.downloads()
  expect downloads.map(file => file.name)
    == ["Backup settings.focus.json", "Backup settings.focus.md"]
  expect downloads[1].body.contains("| Slider 1 |")

  other = open_tab("/", browser: "other")
  open_file(other, downloads[0].body)
  expect becomes_true(2s, () => other.texts(piece(19)) == ["Slider 1"])
  expect badges(other) == badges(tab)
}

test "a file that isn't a design changes nothing, and raises no question" {
  tab = open_design(titled("An hour's work"))
  open_file(tab, `{"controls":[],"modes":[]}`)
  expect becomes_true(
    2s,
    () => tab.is_visible("That file isn't a design from this page, so nothing was changed."),
  )
  expect tab.is_disabled("Undo") and tab.count(css("dialog")) == 0
}

test "a damaged save is owned up to" {
  tab = open_saved(`{"controls":[],"width":-1}`)
  expect tab.is_visible("The panel that was saved here couldn't be read, so this is the example.")
}

test "keys in the File menu don't reach the mockup" {
  tab = open_tab("/")
  tab.press_in(piece(1), "enter")
  tab.click("File")
  for key in ["down", "t", "delete"] { tab.press(key) }
  expect tab.is_visible("New empty panel")
    and tab.is_visible("Try the keys")
    and tab.is_disabled("Undo")
}
